// Which repeats a quiet worker goes without, and all that she still gets.
import tasks
import server/scenarios { close }
import /src/units { Oxygen }
import ./farm {
  connect_probe, connect_worker, publish, receive, send, starts_of_lines, subscribe, token_of,
  with_server,
}
import ./night { Night, expect_new_reading }

with scenarios

// The worker subscribes just after a reading, and is told of it by a notice with this start.
fn expect_subscribed(name: Str, pond: Str, start: Str) {
  notice = send(name, "subscribe {pond} 3 25\n").strip_prefix("ok\n") else panic("it was refused")
  expect_new_reading(notice, start)
}

// Ann sends her `quiet`, north gives its first reading at 0:00, and she and Bob subscribe.
fn begin_quiet(minutes: Int, oxygen: Str, status: Str) -> Night {
  for name in ["ann", "bob"] { connect_worker(name) }
  expect send("ann", "quiet {minutes}\n") == "ok\n"
  night = Night()
  publish("north", oxygen)
  for name in ["ann", "bob"] {
    expect_subscribed(name, "north", "{status} north oxygen={oxygen}")
  }

  night
}

// In the fall that these scenes share, a pond reads 3.60 at first, and 0.04 less every 70 seconds,
// until 3.08 at 15:10. It's `unsure` until 3:30, and `falling` from then on.
const fall_steps = 13

fn begin_fall(quiet_minutes: Int) -> Night { begin_quiet(quiet_minutes, "3.60", "unsure") }

// Publishes one of the fall's readings, and returns the start of the notice that it makes.
fn publish_fall(pond: Str, step: Int) -> Text {
  oxygen = Oxygen.units(360 - 4 * step).text()
  publish(pond, oxygen)
  "{if step < 3 { "unsure" } else { "falling" }} {pond} oxygen={oxygen}"
}

fn expect_only_if(is_due: Bool, name: Str, start: Str) {
  if is_due { expect_new_reading(receive(name), start) } else { expect receive(name) == "" }
}

// Plays the part of north's fall that's between `from` and `to`. Ann gets just the readings at the
// times listed, and the others get them all.
fn Night.expect_fall(
  edit self,
  ann_gets: [Duration],
  from: Duration = 0s,
  to: Duration = 16m,
  others: [Str] = ["bob"],
) {
  var played = List<Duration>()
  for step in 1..=fall_steps {
    elapsed = 70s * step
    if not (from < elapsed < to) { continue }
    @wait_until(elapsed)
    notice = publish_fall("north", step)
    expect_only_if(ann_gets.has(elapsed), "ann", notice)
    for name in others { expect_new_reading(receive(name), notice) }
    played.push(elapsed)
  }

  expect ann_gets.all(elapsed => played.has(elapsed))
}

// Ann has been `quiet 5` through the first five minutes of the fall, and so went without 4:40.
fn five_minutes_into_fall() -> Night {
  var night = begin_fall(quiet_minutes: 5)
  night.expect_fall(ann_gets: [1m + 10s, 2m + 20s, 3m + 30s], to: 5m)
  night
}

// A subscription at 5:00 is told of the reading at 4:40.
fn Night.expect_subscribed_at_five(edit self, name: Str) {
  lines =
    @send(5m, name, "subscribe north 3 25").lines().map(line => "{line.cut_text(" trend=").0}")
  expect lines == ["ok", "falling north oxygen=3.44 age=20"]
}

test "only a worker can be quiet, for 0 to 60 whole minutes" {
  with_server(() => {
    connect_probe("north")
    connect_worker("ann")
    for (name, line, reply) in [
      ("ann", "quiet 0", "ok"),
      ("ann", "quiet 60", "ok"),
      ("ann", "quiet 61", "error bad_minutes"),
      ("ann", "quiet -1", "error bad_minutes"),
      ("ann", "quiet 2.5", "error bad_minutes"),
      ("ann", "quiet", "error bad_command"),
      ("ann", "quiet north 5", "error bad_command"),
      ("north", "quiet 5", "error bad_command"),
    ] {
      expect send(name, "{line}\n") == "{reply}\n"
    }
  })
}

test "a quiet worker gets a repeat only once her time is up, and others get every reading" {
  with_server(() => {
    var night = begin_fall(quiet_minutes: 5)
    night.expect_fall(ann_gets: [1m + 10s, 2m + 20s, 3m + 30s, 9m + 20s, 15m + 10s])
  })
}

test "a new quiet time runs from the last notice, and a refused one changes nothing" {
  with_server(() => {
    (minutes, reply, ann_gets) = each<(Int, Str, List<Duration>)>(
      (61, "error bad_minutes", [9m + 20s, 15m + 10s]),
      (0, "ok", List.filled_by(9, i => 5m + 50s + 70s * i)),
      (3, "ok", [7m, 10m + 30s, 14m]),
    )
    var night = five_minutes_into_fall()
    expect night.send(5m, "ann", "quiet {minutes}") == "{reply}\n"
    night.expect_fall(ann_gets, from: 5m)
  })
}

test "a first quiet time also runs from the last notice" {
  with_server(() => {
    var night = begin_fall(quiet_minutes: 0)
    night.expect_fall(ann_gets: [1m + 10s, 2m + 20s, 3m + 30s, 4m + 40s], to: 5m)
    expect night.send(5m, "ann", "quiet 5") == "ok\n"
    night.expect_fall(ann_gets: [10m + 30s], from: 5m)
  })
}

test "a quiet worker gets the notice on subscribing again, and her time runs from it" {
  with_server(() => {
    var night = five_minutes_into_fall()
    night.expect_subscribed_at_five("ann")
    night.expect_fall(ann_gets: [10m + 30s], from: 5m)
  })
}

test "a worker's second connection is neither quiet nor timed with her first" {
  with_server(() => {
    expect send("ann 2", "worker {token_of("ann")}\n") == "ok\n"
    var night = five_minutes_into_fall()
    night.expect_subscribed_at_five("ann 2")
    night.expect_fall(ann_gets: [9m + 20s, 15m + 10s], from: 5m, others: ["bob", "ann 2"])
  })
}

test "each pond's quiet time runs separately" {
  with_server(() => {
    connect_probe("south")
    var night = begin_fall(quiet_minutes: 5)
    night.wait_until(35s)
    expect_subscribed("ann", "south", publish_fall("south", step: 0))
    for step in 1..=fall_steps {
      for (pond, delay) in [("north", 0s), ("south", 35s)] {
        night.wait_until(70s * step + delay)
        expect_only_if(step is 1..=3 | 8 | 13, "ann", publish_fall(pond, step))
      }
    }
  })
}

test "readings that are left out still count toward the all-clear, which ends the call" {
  with_server(() => {
    connect_worker("cat")
    var night = begin_quiet(60, "2.90", "low")
    expect send("cat", "follow north\n") == "ok\ncover north waiting\n"
    night.expect_reading(1m + 10s, "8.00", "easing")
    for i in 2..=9 { expect night.report(70s * i, "oxygen 8") == "" }
    _ = receive("bob")
    expect night.listen(11m + 39s, "cat") == ""

    night.expect_reading(11m + 40s, "8.00", "clear")
    expect_new_reading(receive("bob"), "clear north oxygen=8.00")
    expect receive("cat") == "cover north watched\n"
    expect night.report(12m + 50s, "oxygen 8") == ""
    for name in ["bob", "cat"] { expect receive(name) == "" }
  })
}

test "a quiet worker is told of a silence, and of its end" {
  with_server(() => {
    var night = begin_quiet(60, "6.00", "unsure")
    night.expect_reading(1m + 10s, "6.00", "unsure")
    night.expect_just_after(6m + 10s, "ann", "unknown north")
    night.expect_reading(9m + 20s, "6.00", "unsure")
  })
}

test "a reading that's left out for being quiet still counts toward the trend" {
  with_server(() => {
    var night = begin_quiet(60, "2.90", "low")
    night.expect_reading(10s, "3.60", "easing")
    expect night.report(20s, "aerator 1 on") == ""
    expect night.report(1m, "oxygen 3.6") == ""
    night.expect_reading(4m + 10s, "3.40", "falling")
  })
}

test "a quiet worker still gets every reading that's below her level" {
  with_server(() => {
    var night = begin_quiet(60, "2.90", "low")
    night.expect_reading(10s, "2.90", "low")
    night.expect_reading(1m + 10s, "1.50", "low")
  })
}

test "a quiet worker can watch a pond fall while frequent switches keep it from having a trend" {
  with_server(() => {
    var night = begin_quiet(30, "4.00", "unsure")
    for minute in 1..=20 {
      night.switch_after(minute - 1)
      night.expect_reading(1m * minute, Oxygen.units(400 - 5 * minute).text(), "unsure")
    }

    night.switch_after(20)
    night.expect_reading(21m, "2.95", "low")
  })
}

test "a worker who reconnects is no longer quiet" {
  with_server(() => {
    var night = Night.subscribed()
    expect send("ann", "quiet 60\n") == "ok\n"
    night.expect_reading(0m, "2.90", "low")
    night.expect_reading(1m, "8.00", "easing")
    expect night.report(2m, "oxygen 8") == ""
    close("ann")
    expect starts_of_lines(subscribe("ann", "north 3 25")) == ["easing north oxygen=8.00"]
    night.expect_reading(3m, "8.00", "easing")
  })
}

test "workers who go quiet as readings arrive lose only their own repeats, and none before the ok" {
  with_server(() => {
    connect_probe("north")
    publish("north", "2")
    for name in ["ann", "bob", "cy"] { _ = subscribe(name, "north 3 20") }
    publish("north", "6")
    for name in ["ann", "bob", "cy"] { expect receive(name).starts_with("easing north ") }
    (ann, bob, _) = simulate(
      only: [],
      () => tasks.all(
        () => send("ann", "quiet 5\n"),
        () => send("bob", "quiet 5\n"),
        () => expect send("north", "oxygen 5\noxygen 5\n") == "ok\nok\n",
      ),
    )

    expect send("north", "oxygen 5\noxygen 2\n") == "ok\nok\n"
    repeat = "easing north oxygen=5.00 age=0 trend=none crossing=none\n"
    low = "low north oxygen=2.00 age=0 trend=none crossing=0\n"
    expect receive("cy") == repeat.repeat(3) + low
    for text in [ann + receive("ann"), bob + receive("bob")] {
      expect [0, 1, 2].any(count => text == "{repeat.repeat(count)}ok\n{low}")
    }
  })
}

test "a quiet worker who's easing goes without a second fall that has no trend, until it's low" {
  with_server(() => {
    var night = Night.followed(2.9, each_minute: none, "waiting")
    expect night.send(5s, "ann", "quiet 30") == "ok\n"
    night.switch_after(0)
    night.expect_reading(1m, "4.00", "easing")
    for minute in 2..=11 {
      expect night.report(1m * minute, "oxygen {Oxygen.units(410 - 10 * minute)}") == ""
      night.switch_after(minute)
    }

    expect night.listen(11m + 59s, "cat") == ""
    night.expect_reading(12m, "2.90", "low")
    expect receive("cat") == "cover north unanswered\n"
  })
}
