// Signing in, the limits on a line, and which connection a ninth one replaces.
import random
import server/scenarios { checkpoint, close, send_sigterm, wait, write_bytes }
import ./farm {
  connect_probe, connect_worker, publish, receive, send, starts_of_lines, subscribe, token_of,
  with_server,
}
import ./night { Night }

with scenarios

test "a client that doesn't sign in is disconnected" {
  with_server(() => {
    (line, goodbye) = each(
      ("oxygen 5", "bye sign_in_first\n"),
      ("probe north", "bye bad_token\n"),
      ("probe ann-0123456789abcdef", "bye bad_token\n"),
      ("worker north-0123456789abcdef", "bye bad_token\n"),
      ("x".repeat(600)[..], "bye line_too_long\n"),
    )
    reply = write_bytes("stranger", "{line}\noxygen 5\n", 1s)
    expect reply.bytes() == goodbye
    expect reply.is_closed()
  })
}

test "a line may end in a carriage return, and have up to 512 bytes before its line feed" {
  with_server(() => {
    connect_probe("north")
    _ = subscribe("ann", "north 3 25")
    expect send("north", "oxygen 2\r\n") == "ok\n"
    expect starts_of_lines(receive("ann")) == ["low north oxygen=2.00"]
    expect send("north", "{"oxygen 1".pad_end(512)}\n") == "ok\n"
    expect starts_of_lines(receive("ann")) == ["low north oxygen=1.00"]
    expect send("north", "{"oxygen 1".pad_end(513)}\n") == "bye line_too_long\n"
    expect receive("ann") == ""
  })
}

test "a line has a minute to arrive, however steadily its bytes trickle in" {
  with_server(() => {
    match each("stranger", "probe", "worker") {
      "stranger" => {}
      "probe" => expect send("slow", "probe {token_of("north")}\n") == "ok\n"
      else => expect send("slow", "worker {token_of("ann")}\n") == "ok\n"
    }

    for _ in 0..3 {
      expect send("slow", "p") == ""
      wait(19s)
    }

    expect send("slow", "p") == ""
    wait(4s)
    expect receive("slow") == "bye idle\n"
  })
}

test "a reading that's cut off by a lost connection isn't published" {
  with_server(() => {
    connect_probe("north")
    _ = subscribe("ann", "north 3 20")
    expect send("north", "oxygen 1") == ""  // It was going to be 12.5.
    close("north")
    expect receive("ann") == ""
  })
}

test "a worker who only listens is still there hours later" {
  with_server(() => {
    _ = subscribe("ann", "north 3 20")
    wait(8h)
    connect_probe("north")
    publish("north", "2")
    expect receive("ann") == "low north oxygen=2.00 age=0 trend=none crossing=0\n"
  })
}

test "a probe's ninth connection replaces its oldest, if none has spoken since" {
  with_server(() => {
    connect_probe("north")
    for i in 1..=9 {
      expect send("modem-{i}", "probe {token_of("south")}\n") == "ok\n"
    }

    expect receive("modem-1") == "bye replaced\n"
    for name in ["modem-2", "modem-9", "north"] { expect send(name, "oxygen 6\n") == "ok\n" }
  })
}

test "a worker's ninth connection replaces their oldest, if none has spoken since" {
  with_server(() => {
    connect_worker("bob")
    for i in 1..=9 {
      expect send("phone-{i}", "worker {token_of("ann")}\n") == "ok\n"
    }

    expect receive("phone-1") == "bye replaced\n"
    for name in ["phone-2", "phone-9", "bob"] { expect send(name, "ping\n") == "ok\n" }
  })
}

test "a phone that keeps reconnecting doesn't cut off a tablet that pings" {
  with_server(() => {
    var night = Night.subscribed()
    night.expect_reading(0s, "6.00", "unsure")
    pings = each(true, false)
    for i in 1..=8 {
      if pings and i == 5 { expect night.send(45s, "ann", "ping") == "ok\n" }

      expect night.send(10s * i, "phone-{i}", "worker {token_of("ann")}") == "ok\n"
    }

    expect receive("ann") == if pings { "" } else { "bye replaced\n" }
    expect receive("phone-1") == if pings { "bye replaced\n" } else { "" }
    if pings { night.expect_reading(1m + 30s, "1.00", "low") }
  })
}

test "a ninth connection replaces whichever has gone longest without a whole line" (seed: u64) {
  set_time_limit(120s)
  with_server(() => {
    (sign_in, lines) = each(
      ("probe {token_of("south")}\n", ["oxygen 6", "aerator 1 on", "oxygen 999", ""]),
      ("worker {token_of("bob")}\n", ["ping", "quiet 5", "going south 10", "hello"]),
    )

    // These are the open connections, in the order of their last whole lines.
    var rng = random.new(seed), open = List<Text>()
    for i in 0..50 {
      match if open.is_empty() { 0 } else { rng.below(5) } {
        0..=1 => {
          expect send("link-{i}", sign_in) == "ok\n"
          open.push("link-{i}")
          if open.size > 8 { expect receive(open.remove(0)) == "bye replaced\n" }
        }
        2 => expect send(open[rng.below(open.size)], " ") == ""
        else => {
          name = open.remove(rng.below(open.size))
          expect send(name, "{lines[rng.below(lines.size)]}\n").cut(' ').0 is "ok\n" | "error"
          open.push(name)
        }
      }
    }

    for name in open { expect send(name, "hello\n") == "error bad_command\n" }
  })
}

// How a client leaves a connection that it has no more use for.
type Neglect = silent | partway_through_a_line | not_reading

test "one token holds eight connections at most, however it left the older ones" (seed: u64) {
  set_time_limit(120s)
  with_server(() => {
    (sign_in, command) =
      each(("probe {token_of("south")}\n", "oxygen 6\n"), ("worker {token_of("bob")}\n", "ping\n"))
    connect_probe("north")
    _ = subscribe("ann", "north 3 20")

    var rng = random.new(seed)
    neglected = 1 + rng.below(12)
    for i in 0..neglected + 8 {
      expect send("line-{i}", sign_in) == "ok\n"
      if i >= neglected { continue }
      match Neglect.all[rng.below(Neglect.all.size)] {
        :silent => {}
        :partway_through_a_line => expect send("line-{i}", "pi") == ""
        :not_reading => {
          _ = write_bytes("line-{i}", "\n".repeat(8000), 0s)
          wait(100ms)  // Or the broker would still be reading these after the next sign-in.
        }
      }
    }

    wait(2s)
    for i in neglected..neglected + 8 { expect send("line-{i}", command) == "ok\n" }
    publish("north", "2")
    expect receive("ann") == "low north oxygen=2.00 age=0 trend=none crossing=0\n"

    // A shutdown would wait for a connection that was still stuck, and say goodbye to an idle one.
    since = checkpoint()
    send_sigterm()
    expect checkpoint().at - since.at < 1000
    for i in 0..neglected { expect not receive("line-{i}").contains("bye shutdown") }
  })
}

test "a connection that has ended doesn't count toward a worker's eight" {
  with_server(() => {
    connect_probe("north")
    _ = subscribe("ann", "north 3 20")
    hangs_up = each(true, false)
    for _ in 0..8 {
      expect send("phone", "worker {token_of("ann")}\nsubscribe north 3 20\n")
        == "ok\nok\nunknown north\n"
      if not hangs_up {
        expect send("phone", "{"x".repeat(600)}\n") == "bye line_too_long\n"
      }

      close("phone")
      wait(3s)
    }

    publish("north", "2")
    expect receive("ann") == "low north oxygen=2.00 age=0 trend=none crossing=0\n"
  })
}
