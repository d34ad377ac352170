expect parse_probe_command("oxygen 5") == :oxygen(5)
expect parse_probe_command(" oxygen  5.2 ") == :oxygen(5.2)
expect parse_probe_command("oxygen 2.9999999999999999999999") == :oxygen(2.99)
expect parse_probe_command("oxygen -0.03") == :oxygen(-0.03)

test "a fault code isn't a reading" {
  value =
    each("-99", "-5.01", "100.01", "999", "nan", "inf", ".", "-", "5.", "5,2", "1.25e3", "1e1")
  expect parse_probe_command("oxygen {value}") fails :bad_oxygen
}

test "a line that isn't a command is refused" {
  expect parse_probe_command(each("", "oxygen", "oxygen 1 2", "OXYGEN 1")) fails :bad_command
  expect parse_probe_command([0xff]) fails :bad_command
}

test "a reading is parsed as it was written" (oxygen: Oxygen) {
  expect parse_probe_command("oxygen {oxygen}") == :oxygen(oxygen)
}

expect is_pond_name("north-2")
expect not is_pond_name("north 2")
expect not is_pond_name("")
