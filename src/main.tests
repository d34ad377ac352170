// These tests run the real main on a simulated network and clock, so a wait takes no time and a
// race can be repeated.
import tasks
import server/scenarios { checkpoint, close, wait }
import ./units { Oxygen }
import ./scenes/farm {
  connect_probe, connect_worker, publish, receive, send, starts_of_lines, subscribe, token_of,
  with_server,
}

with scenarios

// A scene with exact times, in which Ann is 25 minutes from the north pond and wants it kept at 3.
type Night { start: Moment }

fn scene_time() -> Moment { Moment.from_ms(checkpoint().at) }

fn Night.begin() -> Night {
  connect_probe("north")
  expect subscribe("ann", "north 3 25") == "unknown north\n"
  Night { start: scene_time() }
}

fn Night.wait_until(self, elapsed: Duration) { wait(@start + elapsed - scene_time()) }

// Each of these returns all that Ann has been sent since the last.
fn Night.listen(self, elapsed: Duration) -> Text {
  @wait_until(elapsed)
  receive("ann")
}

fn Night.report(self, elapsed: Duration, line: Str) -> Text {
  @wait_until(elapsed)
  expect send("north", "{line}\n") == "ok\n"
  receive("ann")
}

// The probe gives this reading every minute, and each brings Ann just one notice, with this status.
fn Night.expect_each_minute(self, from: Duration, to: Duration, oxygen: Str, status: Str) {
  for minute in 0..=(to - from).seconds() / 60 {
    @expect_reading(from + 1m * minute, oxygen, status)
  }
}

fn Night.expect_reading(self, elapsed: Duration, oxygen: Str, status: Str) {
  expect starts_of_lines(@report(elapsed, "oxygen {oxygen}")) == ["{status} north oxygen={oxygen}"]
}

test "only a worker can be quiet, for 0 to 60 whole minutes" {
  with_server(() => {
    connect_probe("north")
    connect_worker("ann")
    for (name, line, reply) in [
      ("ann", "quiet 0", "ok"),
      ("ann", "quiet 60", "ok"),
      ("ann", "quiet 61", "error bad_minutes"),
      ("ann", "quiet -1", "error bad_minutes"),
      ("ann", "quiet 2.5", "error bad_minutes"),
      ("ann", "quiet", "error bad_command"),
      ("ann", "quiet north 5", "error bad_command"),
      ("north", "quiet 5", "error bad_command"),
    ] {
      expect send(name, "{line}\n") == "{reply}\n"
    }
  })
}

// A line that's sent on the named connection, this long into a scene. An empty one only listens.
data Cue { at: Duration, name: Text, line: Text }

fn reading(at: Duration, oxygen: Str) -> Cue { Cue { at, name: "north", line: "oxygen {oxygen}" } }

// An age is rounded down, so this keeps off the edge of one.
fn at_five_minutes(name: Str, line: Str) -> Cue { Cue { at: 5m + 500ms, name, line } }

// The pond reads 3.60 at `start`, and 0.04 less every 70 seconds, until 3.08.
fn fall(pond: Str, start: Duration) -> List<Cue> {
  List.filled_by(14, i => Cue {
    at: start + 70s * i,
    name: pond,
    line: "oxygen {Oxygen.units(360 - 4 * i)}",
  })
}

// Ann sends her `quiet`, north gives the first cue's reading, and Ann and Bob subscribe. The other
// cues follow in order of time. Returns the lines that each phone gets from then on, after the time
// of the cue that brought them, and without the trend, the crossing or an age of 0.
fn play_quiet(minutes: Int, cues: [Cue]) -> Map<Text, List<Text>> {
  phones: List<Text> = ["ann", "ann 2", "bob", "cat"]
  for pond in ["north", "south"] { connect_probe(pond) }
  for phone in phones {
    expect send(phone, "worker {token_of(worker_of(phone))}\n") == "ok\n"
  }

  expect send("ann", "quiet {minutes}\n") == "ok\n"

  subscriptions = ["ann", "bob"].map(name => Cue { at: 0s, name, line: "subscribe north 3 25" })
  var heard = Map.of(phones, phone => (copy phone, List<Text>()))
  start = scene_time()
  for cue in (cues[..1] + subscriptions + cues[1..]).sorted_by(cue => cue.at) {
    wait(max(start + cue.at - scene_time(), 0s))
    reply = send(cue.name, if cue.line == "" { "" } else { "{cue.line}\n" })
    if not phones.has(cue.name) { expect reply == "ok\n" }

    time = "{cue.at.seconds() / 60}:{(cue.at.seconds() % 60).zero_pad(2)}"
    texts = tasks.map(phones, phone => if phone == cue.name { reply } else { receive(phone) })
    for i, phone in phones {
      for line in texts[i].lines() {
        heard[phone].push("{time} {line.cut_text(" trend=").0.trim_suffix(" age=0")}")
      }
    }
  }

  heard
}

// What a subscriber who isn't quiet gets in north's fall.
const whole_fall: List<Text> = [
  "0:00 ok",
  "0:00 unsure north oxygen=3.60",
  "1:10 unsure north oxygen=3.56",
  "2:20 unsure north oxygen=3.52",
  "3:30 falling north oxygen=3.48",
  "4:40 falling north oxygen=3.44",
  "5:50 falling north oxygen=3.40",
  "7:00 falling north oxygen=3.36",
  "8:10 falling north oxygen=3.32",
  "9:20 falling north oxygen=3.28",
  "10:30 falling north oxygen=3.24",
  "11:40 falling north oxygen=3.20",
  "12:50 falling north oxygen=3.16",
  "14:00 falling north oxygen=3.12",
  "15:10 falling north oxygen=3.08",
]

fn fall_at(times: [Str]) -> List<Text> { whole_fall.filter(line => times.has(line.cut(' ').0)) }

fn fall_from(time: Str) -> List<Text> {
  copy whole_fall[
    (whole_fall.find_where(line => line.starts_with(time)) else panic("no such time"))..
  ]
}

test "a quiet worker gets a repeat only once her time is up, and others get every reading" {
  with_server(() => {
    heard = play_quiet(5, fall("north", 0s))
    expect heard["ann"] == fall_at(["0:00", "1:10", "2:20", "3:30", "9:20", "15:10"])
    expect heard["bob"] == whole_fall
  })
}

test "a new quiet time runs from the last notice, and a refused one changes nothing" {
  with_server(() => {
    (minutes, reply, later) = each(
      (61, "error bad_minutes", fall_at(["9:20", "15:10"])),
      (0, "ok", fall_from("5:50")),
      (3, "ok", fall_at(["7:00", "10:30", "14:00"])),
    )
    heard = play_quiet(5, fall("north", 0s) + [at_five_minutes("ann", "quiet {minutes}")])
    expect heard["ann"] == fall_at(["0:00", "1:10", "2:20", "3:30"]) + ["5:00 {reply}"] + later
    expect heard["bob"] == whole_fall
  })
}

test "a first quiet time also runs from the last notice" {
  with_server(() => {
    heard = play_quiet(0, fall("north", 0s) + [at_five_minutes("ann", "quiet 5")])
    expect heard["ann"]
      == fall_at(["0:00", "1:10", "2:20", "3:30", "4:40"]) + ["5:00 ok"] + fall_at(["10:30"])
  })
}

test "a quiet worker gets the notice on subscribing again, and her time runs from it" {
  with_server(() => {
    heard = play_quiet(5, fall("north", 0s) + [at_five_minutes("ann", "subscribe north 3 25")])
    expect heard["ann"]
      == fall_at(["0:00", "1:10", "2:20", "3:30"])
        + ["5:00 ok", "5:00 falling north oxygen=3.44 age=20"]
        + fall_at(["10:30"])
  })
}

test "a worker's second connection is neither quiet nor timed with her first" {
  with_server(() => {
    heard = play_quiet(5, fall("north", 0s) + [at_five_minutes("ann 2", "subscribe north 3 25")])
    expect heard["ann"] == fall_at(["0:00", "1:10", "2:20", "3:30", "9:20", "15:10"])
    expect heard["ann 2"]
      == ["5:00 ok", "5:00 falling north oxygen=3.44 age=20"] + fall_from("5:50")
  })
}

test "each pond's quiet time runs separately" {
  with_server(() => {
    subscription = Cue { at: 35s, name: "ann", line: "subscribe south 3 25" }
    heard = play_quiet(5, fall("north", 0s) + fall("south", 35s) + [subscription])
    expect heard["ann"] == [
      "0:00 ok",
      "0:00 unsure north oxygen=3.60",
      "0:35 ok",
      "0:35 unsure south oxygen=3.60",
      "1:10 unsure north oxygen=3.56",
      "1:45 unsure south oxygen=3.56",
      "2:20 unsure north oxygen=3.52",
      "2:55 unsure south oxygen=3.52",
      "3:30 falling north oxygen=3.48",
      "4:05 falling south oxygen=3.48",
      "9:20 falling north oxygen=3.28",
      "9:55 falling south oxygen=3.28",
      "15:10 falling north oxygen=3.08",
      "15:45 falling south oxygen=3.08",
    ]
  })
}

test "readings that are left out still count toward the all-clear, which ends the call" {
  with_server(() => {
    heard = play_quiet(
      60,
      [reading(0s, "2.9"), Cue { at: 0s, name: "cat", line: "follow north" }]
        + List.filled_by(11, i => reading(70s * (i + 1), "8")),
    )
    expect heard["ann"] == [
      "0:00 ok",
      "0:00 low north oxygen=2.90",
      "1:10 easing north oxygen=8.00",
      "11:40 clear north oxygen=8.00",
    ]
    expect heard["bob"].last() == "11:40 clear north oxygen=8.00"
    expect heard["cat"] == ["0:00 ok", "0:00 cover north waiting", "11:40 cover north watched"]
  })
}

test "a quiet worker is told of a silence, and of its end" {
  with_server(() => {
    heard = play_quiet(60, [
      reading(0s, "6"),
      reading(1m + 10s, "6"),
      Cue { at: 6m + 9s, name: "ann", line: "" },
      Cue { at: 6m + 12s, name: "ann", line: "" },
      reading(9m + 20s, "6"),
    ])
    expect heard["ann"] == [
      "0:00 ok",
      "0:00 unsure north oxygen=6.00",
      "1:10 unsure north oxygen=6.00",
      "6:12 unknown north",
      "9:20 unsure north oxygen=6.00",
    ]
  })
}

test "a reading that's left out for being quiet still counts toward the trend" {
  with_server(() => {
    heard = play_quiet(60, [
      reading(0s, "2.9"),
      reading(10s, "3.6"),
      Cue { at: 20s, name: "north", line: "aerator 1 on" },
      reading(1m, "3.6"),
      reading(4m + 10s, "3.4"),
    ])
    expect heard["ann"] == [
      "0:00 ok",
      "0:00 low north oxygen=2.90",
      "0:10 easing north oxygen=3.60",
      "4:10 falling north oxygen=3.40",
    ]
  })
}

test "a quiet worker still gets every reading that's below her level" {
  with_server(() => {
    heard = play_quiet(60, [reading(0s, "2.9"), reading(10s, "2.9"), reading(1m + 10s, "1.5")])
    expect heard["ann"] == [
      "0:00 ok",
      "0:00 low north oxygen=2.90",
      "0:10 low north oxygen=2.90",
      "1:10 low north oxygen=1.50",
    ]
  })
}

test "a quiet worker can watch a pond fall while frequent switches keep it from having a trend" {
  with_server(() => {
    readings = List.filled_by(22, minute => Oxygen.units(400 - 5 * minute).text())
    switches = List.filled_by(11, i => Cue {
      at: 30s + 2m * i,
      name: "north",
      line: "aerator 1 {if i % 2 == 0 { "on" } else { "off" }}",
    })

    heard = play_quiet(30, List.filled_by(22, i => reading(1m * i, readings[i])) + switches)
    expect heard["ann"]
      == ["0:00 ok"]
        + List.filled_by(21, i => "{i}:00 unsure north oxygen={readings[i]}")
        + ["21:00 low north oxygen=2.95"]
  })
}

test "a worker who reconnects is no longer quiet" {
  with_server(() => {
    night = Night.begin()
    expect send("ann", "quiet 60\n") == "ok\n"
    night.expect_reading(0m, "2.90", "low")
    night.expect_reading(1m, "8.00", "easing")
    expect night.report(2m, "oxygen 8") == ""
    close("ann")
    expect starts_of_lines(subscribe("ann", "north 3 25")) == ["easing north oxygen=8.00"]
    night.expect_reading(3m, "8.00", "easing")
  })
}

test "workers who go quiet as readings arrive lose only their own repeats, and none before the ok" {
  with_server(() => {
    connect_probe("north")
    publish("north", "2")
    for name in ["ann", "bob", "cy"] { _ = subscribe(name, "north 3 20") }
    publish("north", "6")
    for name in ["ann", "bob", "cy"] { expect receive(name).starts_with("easing north ") }
    (ann, bob, _) = simulate(
      only: [],
      () => tasks.all(
        () => send("ann", "quiet 5\n"),
        () => send("bob", "quiet 5\n"),
        () => expect send("north", "oxygen 5\noxygen 5\n") == "ok\nok\n",
      ),
    )

    expect send("north", "oxygen 5\noxygen 2\n") == "ok\nok\n"
    repeat = "easing north oxygen=5.00 age=0 trend=none crossing=none\n"
    low = "low north oxygen=2.00 age=0 trend=none crossing=0\n"
    expect receive("cy") == repeat.repeat(3) + low
    for text in [ann + receive("ann"), bob + receive("bob")] {
      expect [0, 1, 2].any(count => text == "{repeat.repeat(count)}ok\n{low}")
    }
  })
}

fn worker_of(phone: Str) -> Str { phone.cut(' ').0 }
