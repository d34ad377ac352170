// A silent probe's pond is unknown, and needs a fresh trend once the probe is back.
import server/scenarios { close, wait }
import /src/units { Oxygen }
import ./farm { Farm, connect_probe, publish, receive, send, subscribe, with_farm, with_server }
import ./night { Night }

with scenarios

test "a probe that sends no valid reading for five minutes is unknown, connected or not" {
  with_server(() => {
    connect_probe("north")
    publish("north", "6")
    _ = subscribe("ann", "north 3 20")
    wait(298s)
    expect send("north", "oxygen -99\naerator 1 on\n") == "error bad_oxygen\nok\n"
    hangs_up = each(true, false)
    if hangs_up { close("north") }
    expect receive("ann") == ""
    wait(3s)
    expect receive("ann") == "unknown north\n"
    expect subscribe("bob", "north 3 20") == "unknown north\n"

    if hangs_up { connect_probe("north") }
    publish("north", "6")
    expect receive("ann") == "unsure north oxygen=6.00 age=0 trend=none crossing=none\n"
  })
}

test "a farm can set how long a probe may be silent, and the probe stays connected meanwhile" {
  minutes = each(1, 30)
  with_farm(Farm { flags: ["--silence", "{minutes}m"] }, () => {
    connect_probe("north")
    publish("north", "6")
    _ = subscribe("ann", "north 3 20")
    wait(1m * minutes - 2s)
    expect receive("ann") == ""
    wait(3s)
    expect receive("ann") == "unknown north\n"

    wait(59m - 1m * minutes)
    publish("north", "6")
    expect receive("ann") == "unsure north oxygen=6.00 age=0 trend=none crossing=none\n"
    wait(61m)
    expect receive("north") == "bye idle\n"
  })
}

// The probe reads every minute until `last_minute`, starting at `first` and losing `loss`
// hundredths each time. It's then silent until Ann has been told so.
fn Night.fall_silent_after(edit self, last_minute: Int, first: Oxygen, loss: Int = 0) {
  for minute in 0..=last_minute {
    _ = @report(1m * minute, "oxygen {Oxygen.units(first.units - loss * minute)}")
  }

  @expect_just_after(1m * last_minute + 5m, "ann", "unknown north")
}

test "a pond that comes back from a silence falling is never called clear" {
  with_server(() => {
    var night = Night.subscribed()
    night.fall_silent_after(11, 5)
    for i, oxygen in ["3.35", "3.24", "3.13"] {
      expect night.report(18m + 70s * i, "oxygen {oxygen}")
        == "unsure north oxygen={oxygen} age=0 trend=0.000 crossing=none\n"
    }

    expect night.report(21m + 30s, "oxygen 3.02")
      == "falling north oxygen=3.02 age=0 trend=-5.658 crossing=12\n"
    night.expect_reading(22m + 40s, "2.91", "low")
  })
}

test "three minutes of readings after a silence show a new fall, whatever came before" {
  with_server(() => {
    var night = Night.subscribed()
    night.fall_silent_after(30, 4.5)
    for i, oxygen in ["4.14", "4.07", "4.00"] {
      night.expect_reading(36m + 70s * i, oxygen, "unsure")
    }

    expect night.report(39m + 30s, "oxygen 3.93")
      == "falling north oxygen=3.93 age=0 trend=-3.600 crossing=930\n"
  })
}

test "a pond that's steady after a silence is clear once those readings span three minutes" {
  with_server(() => {
    var night = Night.subscribed()
    night.fall_silent_after(30, 4.5)
    for i in 0..3 { night.expect_reading(36m + 70s * i, "4.50", "unsure") }
    night.expect_reading(39m + 30s, "4.50", "clear")
    expect night.report(40m + 40s, "oxygen 4.50") == ""
  })
}

test "the usual trend still warns after a silence, for as long as it's the lower" {
  with_server(() => {
    var night = Night.subscribed()
    night.fall_silent_after(30, 5, loss: 3)
    for i in 0..4 {
      expect night.report(36m + 70s * i, "oxygen 3.62")
        == "falling north oxygen=3.62 age=0 trend=-1.800 crossing=1240\n"
    }
  })
}

// North reads 6, which brings Ann just one notice, with this status and trend.
fn Night.expect_six(edit self, elapsed: Duration, status: Str, trend: Str) {
  expect @report(elapsed, "oxygen 6")
    == "{status} north oxygen=6.00 age=0 trend={trend} crossing=none\n"
}

test "a probe whose every gap is a silence never brings clear" {
  with_farm(Farm { flags: ["--silence", "1m"] }, () => {
    var night = Night.followed(6, each_minute: none, "watched")
    for i in 1..=6 {
      night.expect_just_after(70s * i - 10s, "ann", "unknown north")
      night.expect_six(70s * i, "unsure", trend: if i < 3 { "none" } else { "0.000" })
    }
  })
}

test "a switch after a silence starts both trends afresh" {
  with_server(() => {
    var night = Night.followed(6, each_minute: none, "watched")
    for i in 1..=2 { night.expect_six(70s * i, "unsure", trend: "none") }
    night.expect_six(3m + 30s, "clear", trend: "0.000")
    night.expect_just_after(8m + 30s, "ann", "unknown north")

    night.expect_six(10m, "unsure", trend: "0.000")
    expect night.report(10m + 30s, "aerator 1 on") == ""
    for i in 1..=3 { night.expect_six(10m + 70s * i, "unsure", trend: "none") }
    night.expect_six(14m + 40s, "clear", trend: "0.000")
  })
}
