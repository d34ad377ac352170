import ./units { Oxygen }

fn time_to_three(oxygen: Oxygen, rate: Rate?, age: Duration = 0s) -> Duration? {
  at = Clock.monotonic()
  Outlook {
    reading: Reading { oxygen, at },
    rate,
    has_fresh_trend: rate is not none,
  }.time_to_cross(3, at + age)
}

test "the crossing comes nearer as the reading ages" {
  expect time_to_three(4, -2) == 30m
  expect time_to_three(4, -2, age: 4m) == 26m
  expect time_to_three(3.1, -2, age: 4m) == 0s
  expect time_to_three(100, -0.001) == 97_000h
}

test "a pond that isn't falling has no crossing ahead, even at the level" {
  expect time_to_three(each(3, 4), each(none, 0, 0.001)) is none
  expect time_to_three(3, -0.001) == 0s
}

test "a pond below the level has crossed, whatever the trend says" {
  expect time_to_three(2.99, each(none, -1, 0, 50)) == 0s
}
