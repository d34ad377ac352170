// Calls, trips and lost subscriptions, as Cat sees them by following the north pond.
import tasks
import server/scenarios { close, wait }
import /src/units { Oxygen }
import ./farm {
  connect_probe, connect_worker, publish, receive, send, starts_of_lines, subscribe, token_of,
  with_server,
}
import ./night { Night, expect_new_reading }

with scenarios

fn Night.expect_cover(edit self, elapsed: Duration, cover: Str) {
  @expect_just_after(elapsed, "cat", "cover north {cover}")
}

// Someone sends a line, and this is all that Cat has been told since the last, if anything.
fn Night.act(edit self, elapsed: Duration, name: Str, line: Str, cover: Str) {
  expect @listen(elapsed - 200ms, "cat") == ""
  expect @send(elapsed, name, line).lines().has("ok")
  expect receive("cat") == if cover == "" { "" } else { "cover north {cover}\n" }
}

test "a follower is told which ponds are watched, until they unfollow" {
  with_server(() => {
    connect_probe("north")
    connect_worker("cat")
    expect send("cat", "follow\n") == "ok\ncover north unwatched\ncover south unwatched\n"
    publish("north", "6")
    _ = subscribe("ann", "north 3 25")
    expect receive("cat") == "cover north watched\n"

    connect_worker("bob")
    for (line, reply) in [
      ("going north 10", "error no_call"),
      ("arrived north", "error no_call"),
      ("going east 10", "error no_such_pond"),
      ("going east 121", "error bad_minutes"),
      ("going north", "error bad_command"),
      ("leaving north", "ok"),
      ("leaving east", "error no_such_pond"),
    ] {
      expect send("bob", "{line}\n") == "{reply}\n"
    }

    expect send("cat", "unfollow south\n") == "ok\n"
    expect send("bob", "subscribe south 3 25\n") == "ok\nunknown south\n"
    expect receive("cat") == ""
    close("ann")
    expect receive("cat") == "cover north unwatched\n"

    expect send("cat", "follow north\nfollow east\nunfollow east\nunfollow\n")
      == "ok\ncover north unwatched\nerror no_such_pond\nerror no_such_pond\nok\n"
    _ = subscribe("ann", "north 3 25")
    expect receive("cat") == ""
  })
}

test "a cover line follows the notice with the same cause" {
  with_server(() => {
    connect_probe("north")
    connect_worker("ann")
    expect send("ann", "follow north\nsubscribe north 3 25\n")
      == "ok\ncover north unwatched\nok\nunknown north\ncover north waiting\n"
    publish("north", "6")
    expect starts_of_lines(receive("ann")) == ["unsure north oxygen=6.00", "cover north watched"]
    wait(5m + 2s)
    expect receive("ann") == "unknown north\ncover north waiting\n"
  })
}

test "a call runs from opening to end as README.md shows" {
  with_server(() => {
    var night = Night.followed(4.20, each_minute: none, "watched")
    night.act(1m, "north", "oxygen 4.15", "")
    night.act(2m, "north", "oxygen 4.10", "")
    night.act(3m, "north", "oxygen 4.05", "waiting")
    for minute in 4..=17 {
      night.each_minute = Oxygen.units(420 - 5 * minute).text()
      if minute == 8 {
        night.expect_cover(8m, "unanswered")
        night.act(8m + 10s, "bob", "going north 10", "coming eta=600 by=bob")
      }

      night.wait_until(1m * minute)
    }

    night.act(17m + 10s, "bob", "arrived north", "attended by=bob")
    night.act(17m + 30s, "bob", "aerator north 1 on", "")
    night.each_minute = "5"
    night.expect_cover(28m, "watched")
  })
}

test "a silent probe opens a call, and a call's end ends its trips" {
  with_server(() => {
    var night = Night.followed(6, each_minute: none, "watched")
    night.expect_cover(5m, "waiting")
    night.expect_cover(10m, "unanswered")
    night.act(11m, "bob", "going north 60", "coming eta=3600 by=bob")
    night.act(12m, "north", "oxygen 6", "watched")
    night.act(13m, "north", "oxygen 2.9", "waiting")
  })
}

test "a lost subscription keeps its call open until the all-clear, even if she lowers her level" {
  with_server(() => {
    var night = Night.followed(2.9, each_minute: "8", "waiting")
    night.wait_until(30s)
    close("ann")
    expect night.listen(6m + 10s, "cat") == ""
    match each<Str?>(none, "3", "2.5") {
      none => night.expect_cover(11m, "unwatched")
      some(level) => {
        expect subscribe("ann", "north {level} 25").starts_with("easing north ")
        night.expect_cover(11m, "watched")
        expect starts_of_lines(receive("ann"))
          == List<Text>.filled(4, "easing north oxygen=8.00") + ["clear north oxygen=8.00"]
      }
    }
  })
}

test "a mistaken subscription stays lost until someone signs in as its worker and unsubscribes" {
  with_server(() => {
    var night = Night.followed(6, each_minute: "6", "watched")
    night.act(10s, "ann", "subscribe north 30 25", "waiting")
    close("ann")
    night.expect_cover(5m + 10s, "unanswered")
    night.act(3h + 10s, "bob", "unsubscribe north", "")
    expect send("office", "worker {token_of("ann")}\nunsubscribe north\n") == "ok\nok\n"
    expect receive("cat") == "cover north unwatched\n"
  })
}

test "a typing slip that's put right doesn't end the warning, its call or a trip" {
  with_server(() => {
    var night = Night.followed(2.9, each_minute: "3.1", "waiting")
    night.act(1m + 10s, "bob", "going north 20", "coming eta=1200 by=bob")
    _ = receive("ann")
    for (elapsed, level, status) in [(1m + 20s, 30, "low"), (1m + 30s, 3, "easing")] {
      expect starts_of_lines(night.send(elapsed, "ann", "subscribe north {level} 25"))
        == ["ok", "{status} north oxygen=3.10"]
    }

    night.expect_cover(12m, "watched")
    expect starts_of_lines(receive("ann"))
      == List<Text>.filled(10, "easing north oxygen=3.10") + ["clear north oxygen=3.10"]
  })
}

test "a worker who reconnects doesn't start the call's five minutes over" {
  with_server(() => {
    var night = Night.followed(2.9, each_minute: "2.9", "waiting")
    close("ann")
    night.wait_until(4m + 10s)
    expect subscribe("ann", "north 3 25").starts_with("low north ")
    night.expect_cover(5m, "unanswered")
  })
}

test "a warned worker who reconnects keeps the same call open" {
  with_server(() => {
    var night = Night.followed(4.20, each_minute: none, "watched")
    night.act(1m, "north", "oxygen 4.15", "")
    night.act(2m, "north", "oxygen 4.10", "")
    night.act(3m, "north", "oxygen 4.05", "waiting")
    night.act(3m + 10s, "north", "aerator 1 off", "")
    if each(false, true) { close("ann") }
    expect night.send(3m + 20s, "new phone", "worker {token_of("ann")}\nsubscribe north 3 25")
      == "ok\nok\neasing north oxygen=4.05 age=20 trend=none crossing=none\n"
    expect receive("cat") == ""
  })
}

test "the cover names whoever is due first, and a worker who never arrives can't hide the call" {
  with_server(() => {
    var night = Night.followed(2.9, each_minute: "2.9", "waiting")
    night.expect_cover(5m, "unanswered")
    _ = receive("ann")
    night.act(6m + 10s, "ann", "going north 20", "coming eta=1200 by=ann")
    night.act(7m + 10s, "bob", "going north 10", "coming eta=600 by=bob")
    night.act(8m + 10s, "bob", "leaving north", "coming eta=1080 by=ann")
    night.expect_cover(31m + 10s, "unanswered")
    expect starts_of_lines(receive("ann")) == List<Text>.filled(25, "low north oxygen=2.90")
  })
}

test "a trip and a call both outlast their worker's connection" {
  with_server(() => {
    var night = Night.followed(2.9, each_minute: "2.9", "waiting")
    night.act(1m + 10s, "ann", "going north 20", "coming eta=1200 by=ann")
    night.wait_until(2m + 10s)
    close("ann")
    night.wait_until(20m)
    connect_worker("ann")
    night.act(20m + 10s, "ann", "arrived north", "attended by=ann")
    night.expect_cover(50m + 10s, "unanswered")
    night.act(51m + 10s, "ann", "unsubscribe north", "unwatched")
  })
}

test "several arrivals go to the first name in byte order, which may have spaces" {
  with_server(() => {
    connect_worker("Dee Lee")
    var night = Night.followed(2.9, each_minute: "2.9", "waiting")
    night.act(1m + 10s, "bob", "arrived north", "attended by=bob")
    night.act(1m + 20s, "Dee Lee", "going north 0", "")
    night.act(1m + 30s, "Dee Lee", "arrived north", "attended by=Dee Lee")
    night.act(1m + 40s, "Dee Lee", "leaving north", "attended by=bob")
    night.act(1m + 50s, "bob", "leaving north", "waiting")
    night.expect_cover(5m, "unanswered")
  })
}

test "a follower who keeps up gets every line, though workers act at the same time" {
  with_server(() => {
    connect_probe("north")
    publish("north", "2.9")
    _ = subscribe("ann", "north 3 25")
    for name in ["bob", "cat", "cy"] { connect_worker(name) }
    expect send("cat", "follow north\n") == "ok\ncover north waiting\n"
    workers = ["bob", "cy"]
    replies = simulate(
      only: [],
      () => tasks.map_index(2, i => send(workers[i], "going north {10 + i}\narrived north\n")),
    )
    expect replies.all(reply => reply == "ok\nok\n")
    lines = receive("cat").lines().map(line => copy line)
    expect lines[0].starts_with("cover north coming ")
      and lines.last() == "cover north attended by=bob"

    expect send("cy", "leaving north\n") == "ok\n"
    expect send("bob", "leaving north\narrived north\n".repeat(100)) == "ok\n".repeat(200)
    expect receive("cat") == "cover north waiting\ncover north attended by=bob\n".repeat(100)
  })
}

test "unsubscribing on one connection doesn't keep another's subscription from being lost" {
  with_server(() => {
    var night = Night.followed(2, each_minute: "2", "waiting")
    expect night.send(30s, "ann 2", "worker {token_of("ann")}\nunsubscribe north") == "ok\nok\n"
    expect_new_reading(night.listen(1m, "ann"), "low north oxygen=2.00")
    night.wait_until(1m + 30s)
    close("ann")
    night.expect_cover(5m, "unanswered")
    night.act(5m + 30s, "ann 2", "unsubscribe north", "unwatched")
  })
}

test "a replaced connection's subscription is lost, and keeps its warning and its call" {
  with_server(() => {
    var night = Night.followed(2.9, each_minute: none, "waiting")
    for i in 1..=8 {
      expect night.send(10s * i, "phone-{i}", "worker {token_of("ann")}") == "ok\n"
      expect receive("ann") == if i == 8 { "bye replaced\n" } else { "" }
    }

    night.act(2m, "north", "oxygen 8", "")
    expect starts_of_lines(night.send(2m + 10s, "phone-8", "subscribe north 3 25"))
      == ["ok", "easing north oxygen=8.00"]
    expect receive("cat") == ""
  })
}

test "a connection that ends while it isn't alarmed leaves nothing to open a call" {
  with_server(() => {
    var night = Night.followed(6, each_minute: none, "watched")
    night.wait_until(10s)
    close("ann")
    expect receive("cat") == "cover north unwatched\n"
    night.act(1m, "north", "oxygen 1", "")
    expect night.send(1m + 30s, "bob", "going north 5") == "error no_call\n"
    expect receive("cat") == ""
  })
}
