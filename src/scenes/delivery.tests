// A notice reaches its worker once and in order, whatever the other clients are doing.
import tasks
import server/scenarios { close, write_bytes_until }
import ./farm { connect_probe, connect_worker, publish, receive, send, subscribe, with_server }

with scenarios

// With `only: []` there are no faults, and just the order of the server's tasks changes.
test "workers who subscribe as a low reading arrives each get it once" {
  with_server(() => {
    connect_probe("north")
    workers = ["ann", "bob", "cy"]
    for name in workers { connect_worker(name) }
    replies = simulate(only: [], () => tasks.map_index(4, i => {
      if i == 3 { send("north", "oxygen 2\n") } else { send(workers[i], "subscribe north 3 20\n") }
    }))

    for i, name in workers { expect (replies[i] + receive(name)).count("low north") == 1 }
  })
}

test "a reply comes after the notices that were waiting, and before those that it causes" {
  with_server(() => {
    connect_worker("ann")
    expect send("ann", "subscribe north 3 20\nsubscribe south 3 20\nhello\nunsubscribe south\n")
      == "ok\nunknown north\nok\nunknown south\nerror bad_command\nok\n"
  })
}

test "a worker is told how the pond stands, though their next line ends the connection" {
  with_server(() => {
    connect_probe("north")
    publish("north", "2")
    connect_worker("ann")
    expect send("ann", "subscribe north 3 20\n{"x".repeat(600)}\n")
      == "ok\nlow north oxygen=2.00 age=0 trend=none crossing=0\nbye line_too_long\n"
  })
}

test "a low reading gets through while workers ping, send bad input and hang up" {
  with_server(() => {
    connect_probe("north")
    for name in ["ann", "bob", "cy"] { _ = subscribe(name, "north 3 20") }
    (_, ann, bob, _) = simulate(
      only: [],
      () => tasks.all(
        () => publish("north", "2"),
        () => send("ann", "ping\n".repeat(5)),
        () => send("bob", "hello\n".repeat(5)),
        () => close("cy"),
      ),
    )

    low = "low north oxygen=2.00 age=0 trend=none crossing=0\n"
    for (text, reply) in [
      (ann + receive("ann"), "ok\n"),
      (bob + receive("bob"), "error bad_command\n"),
    ] {
      expect text.count(low) == 1 and text.replace(low, "") == reply.repeat(5)
    }
  })
}

test "a line that's only half sent holds up nobody's warning, not even its sender's" {
  with_server(() => {
    connect_probe("north")
    connect_probe("south")
    _ = subscribe("ann", "north 3 20")
    expect send("stranger", "probe no") == "" and send("south", "oxy") == ""
    expect send("ann", "ping\npi") == "ok\n"
    publish("north", "2")
    expect receive("ann") == "low north oxygen=2.00 age=0 trend=none crossing=0\n"
    expect send("ann", "ng\n") == "ok\n"
  })
}

test "a worker who stops reading delays nobody, and gets no gaps before being dismissed" {
  set_time_limit(120s)
  with_server(() => {
    connect_probe("north")
    _ = subscribe("ann", "north 3 20")
    _ = subscribe("bob", "north 3 20")

    var expected = ""
    for batch in 0..25 {
      expect send("north", "oxygen 2.{batch.zero_pad(2)}\n".repeat(500)) == "ok\n".repeat(500)
      notices = "low north oxygen=2.{batch.zero_pad(2)} age=0 trend=none crossing=0\n".repeat(500)
      expect receive("bob") == notices
      expected.add(notices)
    }

    reply = write_bytes_until("ann", "", 10s, _ => false)
    expect reply.is_closed()
    text = reply.bytes().utf8_lossy()
    received = text.strip_suffix("bye too_slow\n") else panic("Ann wasn't dismissed")
    expect expected.starts_with(received)
    expect received.count("\n") > 10_000
  })
}
