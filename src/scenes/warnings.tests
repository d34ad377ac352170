// Who is warned of a low or falling pond, and when, and what a switch does to the trend.
import server/scenarios { wait }
import /src/units { Oxygen }
import ./farm {
  connect_probe, connect_worker, publish, receive, send, starts_of_lines, subscribe, with_server,
}
import ./night { Night }

with scenarios

test "a probe publishes readings, and carries on after a bad one" {
  with_server(() => {
    connect_probe("north")
    publish("north", "5.2")
    expect send("north", "oxygen 999\nhello\n") == "error bad_oxygen\nerror bad_command\n"
    wait(5m)
    publish("north", "5.1")
  })
}

test "every reading below a worker's level is forwarded, and no other pond's" {
  with_server(() => {
    connect_probe("north")
    connect_probe("south")
    publish("north", "5")
    expect subscribe("ann", "north 3 20")
      == "unsure north oxygen=5.00 age=0 trend=none crossing=none\n"
    _ = subscribe("bob", "north 2 20")

    publish("north", "3")
    publish("south", "1")
    expect receive("ann") == "unsure north oxygen=3.00 age=0 trend=none crossing=none\n"

    for _ in 0..2 {
      publish("north", "2.999")
      expect receive("ann") == "low north oxygen=2.99 age=0 trend=none crossing=0\n"
    }

    expect starts_of_lines(receive("bob"))
      == ["3.00", "2.99", "2.99"].map(oxygen => "unsure north oxygen={oxygen}")
  })
}

test "a notice gives the trend once there is one" {
  with_server(() => {
    connect_probe("north")
    publish("north", "5")
    wait(4m)
    publish("north", "5")
    expect subscribe("ann", "north 3 20")
      == "clear north oxygen=5.00 age=0 trend=0.000 crossing=none\n"
  })
}

// North reads 4.2 at 0:00 and 4 at 4:00, so it will reach 3 at 24:00.
fn begin_falling() -> Night {
  var night = Night()
  publish("north", "4.2")
  night.wait_until(4m)
  publish("north", "4")
  night
}

test "workers are warned at their own lead times, though no reading arrives just then" {
  with_server(() => {
    var night = begin_falling()
    expect subscribe("ann", "north 3 19")
      == "clear north oxygen=4.00 age=0 trend=-3.000 crossing=1199\n"
    _ = subscribe("bob", "north 3 17")

    night.expect_just_after(
      5m,
      "ann",
      "falling north oxygen=4.00 age=60 trend=-3.000 crossing=1139",
    )
    night.expect_just_after(
      7m,
      "bob",
      "falling north oxygen=4.00 age=180 trend=-3.000 crossing=1019",
    )
    expect receive("ann") == ""
  })
}

test "a probe or a worker can report a switch, and low readings still get through after it" {
  with_server(() => {
    connect_worker("bob")
    _ = begin_falling()
    expect subscribe("ann", "north 3 30").starts_with("falling north ")

    (reporter, line) = each(("north", "aerator 1 on\n"), ("bob", "aerator north 1 on\n"))
    expect send(reporter, line) == "ok\n"
    expect receive("ann") == "easing north oxygen=4.00 age=0 trend=none crossing=none\n"
    publish("north", "2.5")
    expect receive("ann") == "low north oxygen=2.50 age=0 trend=none crossing=0\n"
  })
}

test "a switch at one pond leaves another pond's trend and warnings alone" {
  with_server(() => {
    connect_probe("south")
    connect_worker("bob")
    _ = begin_falling()
    expect subscribe("ann", "north 3 30").starts_with("falling north ")

    (reporter, line) = each(("south", "aerator 1 on\n"), ("bob", "aerator south 1 on\n"))
    expect send(reporter, line) == "ok\n"
    publish("north", "4")
    expect receive("ann") == "falling north oxygen=4.00 age=0 trend=-3.000 crossing=1200\n"
  })
}

test "a pond is unsure until it has a trend, at first and after a switch" {
  with_server(() => {
    var night = Night.subscribed()
    for minute in 0..=2 {
      expect night.report(1m * minute, "oxygen 6")
        == "unsure north oxygen=6.00 age=0 trend=none crossing=none\n"
    }

    night.expect_reading(3m, "6.00", "clear")
    expect night.report(3m + 10s, "aerator 1 on")
      == "unsure north oxygen=6.00 age=10 trend=none crossing=none\n"
    night.expect_each_minute(4m, 6m, "6.00", "unsure")
    night.expect_reading(7m, "6.00", "clear")
    expect night.report(7m + 10s, "aerator 1 on") == ""
  })
}

test "a worker can watch a pond fall while frequent switches keep it from having a trend" {
  with_server(() => {
    var night = Night.subscribed()
    for minute in 0..=10 {
      night.expect_reading(1m * minute, Oxygen.units(410 - 11 * minute).text(), "unsure")
      night.switch_after(minute)
    }

    night.expect_reading(11m, "2.89", "low")
  })
}
