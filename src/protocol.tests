expect parse_probe_command("oxygen 5") == :oxygen(5)
expect parse_probe_command(" oxygen  5.2 ") == :oxygen(5.2)
expect parse_probe_command("oxygen 2.9999999999999999999999") == :oxygen(2.99)
expect parse_probe_command("oxygen -0.03") == :oxygen(-0.03)

test "a fault code isn't a reading" {
  value = each(
    "-99",
    "-5.01",
    "100.01",
    "999",
    "nan",
    "inf",
    ".",
    "-",
    "5.",
    "5,2",
    "1.25e3",
    "1e1",
    "1e-05",
  )
  expect parse_probe_command("oxygen {value}") fails :bad_oxygen
}

test "a line that isn't a command is refused" {
  expect parse_probe_command(each("", "oxygen", "oxygen 1 2", "OXYGEN 1")) fails :bad_command
  expect parse_probe_command([0xff]) fails :bad_command
}

test "a reading is parsed as it was written" (oxygen: Oxygen) {
  expect parse_probe_command("oxygen {oxygen}") == :oxygen(oxygen)
}

expect parse_worker_command("subscribe north 3.5 25") == :subscribe("north", 3.5, 25m)
expect parse_worker_command("subscribe north 0.01 0") == :subscribe("north", 0.01, 0s)
expect parse_worker_command("subscribe north 100 1440") == :subscribe("north", 100, 24h)
expect parse_worker_command("oxygen 5") fails :bad_command

test "a subscription's numbers are checked" {
  level = each("0", "-1", "100.01", "3.001", "low")
  expect parse_worker_command("subscribe north {level} 10") fails :bad_level
  minutes = each("-1", "1441", "1.5", "10m", "9223372036854775807")
  expect parse_worker_command("subscribe north 3 {minutes}") fails :bad_lead_time
}

expect parse_probe_command("aerator 2 on") == :aerator(AeratorReport { number: 2, is_on: true })

expect parse_worker_command("aerator north 0 off")
  == :aerator("north", AeratorReport { number: 0, is_on: false })

test "an aerator's number and state are checked" {
  expect parse_probe_command(
    "aerator {each("1 ON", "1 1", "-1 on", "1000 on", "a on")}"
  ) fails :bad_aerator
}

expect is_pond_name("north-2")
expect not is_pond_name("north 2")
expect not is_pond_name("")

expect parse_worker_command("going north 0") == :trip("north", :going(0s))
expect parse_worker_command("going north 120") == :trip("north", :going(2h))

test "a trip's minutes are checked" {
  minutes = each("-1", "121", "1.5", "10m", "9223372036854775807", "99999999999999999999")
  expect parse_worker_command("going north {minutes}") fails :bad_minutes
}

test "trips and following take just the right number of words, and are only for workers" {
  wrong = each(
    "going",
    "going north",
    "going north 999 1",
    "arrived",
    "arrived north 1",
    "leaving",
    "leaving north 1",
    "follow north south",
    "unfollow north south",
  )
  expect parse_worker_command(wrong) fails :bad_command
  right = each("going north 10", "arrived north", "leaving north", "follow", "unfollow north")
  expect parse_probe_command(right) fails :bad_command
}

test "an eta is rounded down, and is 0 once it's overdue" {
  at = Clock.monotonic()
  (left, eta) = each((2h, 7200), (1m - 1us, 59), (0s, 0), (0s - 4m, 0))
  expect cover_line(CoverLine { pond_name: "north", cover: :coming("Dee Lee", at + left), at })
    == "cover north coming eta={eta} by=Dee Lee\n"
}

test "a quiet time is from 0 to 60 whole minutes" {
  for minutes in 0..=60 {
    expect parse_worker_command("quiet {minutes}") == :quiet(1m * minutes)
  }

  wrong = each("-1", "61", "2.5", "5m", "north", "9223372036854775807", "99999999999999999999")
  expect parse_worker_command("quiet {wrong}") fails :bad_minutes
}
