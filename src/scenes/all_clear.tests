// After a warning, `clear` needs ten minutes of good readings, however the worker comes and goes.
import server/scenarios { close }
import ./farm {
  Farm, publish, receive, send, starts_of_lines, subscribe, token_of, with_farm, with_server,
}
import ./night { Night }

with scenarios

test "the all-clear comes after ten minutes of good readings, which a switch doesn't start over" {
  with_server(() => {
    var night = Night.subscribed()
    night.expect_reading(0m, "2.90", "low")
    night.expect_each_minute(1m, 4m, "8.00", "easing")
    if each(false, true) { expect night.report(4m + 30s, "aerator 1 on") == "" }
    night.expect_each_minute(5m, 10m, "8.00", "easing")
    night.expect_reading(11m, "8.00", "clear")
    expect night.report(12m, "oxygen 8") == ""
  })
}

test "after a late switch, the all-clear waits for the new trend" {
  with_server(() => {
    var night = Night.subscribed()
    night.expect_reading(0m, "2.90", "low")
    night.expect_each_minute(1m, 9m, "8.00", "easing")
    expect night.report(9m + 30s, "aerator 1 on") == ""
    night.expect_each_minute(10m, 12m, "8.00", "easing")
    night.expect_reading(13m, "8.00", "clear")
  })
}

test "one high reading after a silence doesn't turn a warned worker back" {
  with_server(() => {
    var night = Night.subscribed()
    night.expect_reading(0m, "2.90", "low")
    night.expect_just_after(5m, "ann", "unknown north")
    night.expect_each_minute(10m + 10s, 19m + 10s, "8.00", "easing")
    night.expect_reading(20m + 10s, "8.00", "clear")
  })
}

test "being told that the pond is unknown starts the ten minutes over" {
  with_server(() => {
    var night = Night.subscribed()
    night.expect_reading(0m, "2.90", "low")
    night.expect_each_minute(1m, 5m, "8.00", "easing")
    night.expect_just_after(10m, "ann", "unknown north")
    night.expect_each_minute(11m, 20m, "8.00", "easing")
    night.expect_reading(21m, "8.00", "clear")
  })
}

test "a probe that reads every ten minutes needs two good readings for an all-clear" {
  with_farm(Farm { flags: ["--silence", "20m"] }, () => {
    var night = Night.subscribed()
    night.expect_reading(0m, "2.90", "low")
    night.expect_reading(10m, "8.00", "easing")
    night.expect_reading(20m, "8.00", "clear")
  })
}

test "subscribing again neither brings the all-clear early nor starts its ten minutes over" {
  with_server(() => {
    var night = Night.subscribed()
    night.expect_reading(0m, "2.90", "low")
    night.expect_each_minute(1m, 4m, "8.00", "easing")
    terms = each("3 25", "3 10", "3.5 25")
    expect starts_of_lines(send("ann", "subscribe north {terms}\n"))
      == ["ok", "easing north oxygen=8.00"]
    night.expect_each_minute(5m, 10m, "8.00", "easing")
    night.expect_reading(11m, "8.00", "clear")
  })
}

test "lowering a level doesn't call off a warning, unless the worker unsubscribes first" {
  with_server(() => {
    var night = Night.subscribed()
    night.expect_reading(0m, "2.50", "low")
    night.wait_until(30s)
    (status, clear_at) = each(("easing", 11m), ("unsure", 3m))
    if status == "unsure" { expect send("ann", "unsubscribe north\n") == "ok\n" }
    expect starts_of_lines(send("ann", "subscribe north 2 25\n"))
      == ["ok", "{status} north oxygen=2.50"]
    night.expect_each_minute(1m, clear_at - 1m, "2.50", status)
    night.expect_reading(clear_at, "2.50", "clear")
  })
}

test "losing a connection neither brings the all-clear early nor starts its ten minutes over" {
  with_server(() => {
    var night = Night.subscribed()
    night.expect_reading(0m, "2.90", "low")
    close("ann")
    for minute in 1..=6 {
      night.wait_until(1m * minute)
      publish("north", "8")
    }

    night.wait_until(6m + 10s)
    expect starts_of_lines(subscribe("ann", "north 3 25")) == ["easing north oxygen=8.00"]
    night.expect_each_minute(7m, 10m, "8.00", "easing")
    night.expect_reading(11m, "8.00", "clear")
  })
}

test "a warned worker who reconnects just after a switch still awaits the all-clear" {
  with_server(() => {
    var night = Night.subscribed()
    for minute, oxygen in ["4.20", "4.15", "4.10"] {
      night.expect_reading(1m * minute, oxygen, "unsure")
    }

    night.expect_reading(3m, "4.05", "falling")
    expect night.report(3m + 10s, "aerator 1 off")
      == "easing north oxygen=4.05 age=10 trend=none crossing=none\n"
    if each(false, true) { close("ann") }
    expect night.send(3m + 20s, "new phone", "worker {token_of("ann")}\nsubscribe north 3 25")
      == "ok\nok\neasing north oxygen=4.05 age=20 trend=none crossing=none\n"
    expect subscribe("bob", "north 3 25")
      == "unsure north oxygen=4.05 age=20 trend=none crossing=none\n"
  })
}

test "a worker's two connections can disagree, until one subscribes again and inherits the warning" {
  with_server(() => {
    var night = Night.followed(4.20, each_minute: none, "watched")
    expect starts_of_lines(
      night.send(10s, "ann 2", "worker {token_of("ann")}\nsubscribe north 3 5")
    ) == ["ok", "ok", "unsure north oxygen=4.20"]
    night.expect_reading(1m + 10s, "4.13", "unsure")
    night.expect_reading(2m + 20s, "4.06", "unsure")
    expect starts_of_lines(receive("ann 2"))
      == ["unsure north oxygen=4.13", "unsure north oxygen=4.06"]

    figures = "north oxygen=3.99 age=0 trend=-3.600 crossing=990\n"
    expect night.report(3m + 30s, "oxygen 3.99") == "falling {figures}"
    expect receive("ann 2") == "clear {figures}"
    expect starts_of_lines(night.send(3m + 40s, "ann 2", "subscribe north 3 5"))
      == ["ok", "easing north oxygen=3.99"]
  })
}
