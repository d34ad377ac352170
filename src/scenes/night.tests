// The one way to play a scene in which it matters just when each line is sent. Each step is given
// its time since the start of the night, and waits until then.
//
// A night's network has no jitter, so readings that are sent ten minutes apart arrive ten minutes
// apart, and figures can be compared exactly. A step still takes about 100 ms, so one that's given
// the same time as the last comes that much later.
import fake_net { Network }
import server/scenarios { checkpoint, wait }
import /src/units { Oxygen }
import ./farm { connect_probe, connect_worker, publish, receive, send, starts_of_lines, subscribe }

with scenarios

pub type Night {
  start: Moment,
  pub each_minute: Text? = none,  // what north's probe reads on every minute, without being asked
  next_minute: Int = 1,
}

fn scene_time() -> Moment { Moment.from_ms(checkpoint().at) }

// Connects north's probe, and starts the clock.
pub fn Night.new() -> Night {
  Network.set_faults(fake_net.no_faults)
  connect_probe("north")
  Night { start: scene_time() }
}

// Before the night starts, Ann asks for north to be kept at 3. She's 25 minutes from it.
pub fn Night.subscribed() -> Night {
  expect subscribe("ann", "north 3 25") == "unknown north\n"
  Night()
}

// North gives its first reading at 0:00. Ann then subscribes as above and is told of it, and Cat
// follows north and is told this cover. Bob has only signed in.
pub fn Night.followed(oxygen: Oxygen, each_minute: Text?, cover: Str) -> Night {
  for name in ["ann", "bob", "cat"] { connect_worker(name) }
  night = Night { ..Night(), each_minute }
  publish("north", oxygen.text())
  status = if oxygen < 3 { "low" } else { "unsure" }
  expect starts_of_lines(send("ann", "subscribe north 3 25\n"))
    == ["ok", "{status} north oxygen={oxygen}"]
  expect send("cat", "follow north\n") == "ok\ncover north {cover}\n"
  night
}

pub fn Night.wait_until(edit self, elapsed: Duration) {
  while 1m * @next_minute <= elapsed {
    @skip_to(1m * @next_minute)
    if @each_minute is some(oxygen) { publish("north", oxygen) }
    @next_minute += 1
  }

  @skip_to(elapsed)
}

fn Night.skip_to(self, elapsed: Duration) { wait(max(@start + elapsed - scene_time(), 0s)) }

// Returns all that the named connection has been sent since it last listened or sent.
pub fn Night.listen(edit self, elapsed: Duration, name: Str) -> Text {
  @wait_until(elapsed)
  receive(name)
}

// This returns the same, and the reply.
pub fn Night.send(edit self, elapsed: Duration, name: Str, line: Str) -> Text {
  @wait_until(elapsed)
  send(name, "{line}\n")
}

// North's probe sends the line, and then Ann listens.
pub fn Night.report(edit self, elapsed: Duration, line: Str) -> Text {
  expect @send(elapsed, "north", line) == "ok\n"
  receive("ann")
}

// North gives this reading, which brings Ann just one notice, with this status.
pub fn Night.expect_reading(edit self, elapsed: Duration, oxygen: Str, status: Str) {
  expect_new_reading(@report(elapsed, "oxygen {oxygen}"), "{status} north oxygen={oxygen}")
}

pub fn Night.expect_each_minute(edit self, from: Duration, to: Duration, oxygen: Str, status: Str) {
  for minute in 0..=(to - from).seconds() / 60 {
    @expect_reading(from + 1m * minute, oxygen, status)
  }
}

// If the minute is even, aerator 1 switches half a minute after it, which brings Ann nothing.
// Called for every minute, this keeps north from having a trend.
pub fn Night.switch_after(edit self, minute: Int) {
  if minute % 2 == 1 { return }
  state = if minute % 4 == 0 { "on" } else { "off" }
  expect @report(1m * minute + 30s, "aerator 1 {state}") == ""
}

// This is for what time alone brings. The line has to be the only one since the last, and to come
// within two seconds, which allows for the check's second and for the steps' own time.
pub fn Night.expect_just_after(edit self, elapsed: Duration, name: Str, line: Str) {
  expect @listen(elapsed - 200ms, name) == ""
  expect @listen(elapsed + 2s, name) == "{line}\n"
}

// The text has to be just one notice, with this start, for a reading that has only now arrived.
pub fn expect_new_reading(text: Str, start: Str) {
  expect text.lines().map(line => "{line.cut_text(" trend=").0}") == ["{start} age=0"]
}
