// What clients are told as the broker shuts down.
import tasks
import server/scenarios { checkpoint, send_sigterm, wait, write_bytes_until }
import ./farm { connect_probe, receive, send, subscribe, with_server }

with scenarios

test "a shutdown tells its clients, and doesn't wait for them" {
  with_server(() => {
    connect_probe("north")
    since = checkpoint()
    send_sigterm()
    expect since.exit_codes() == [0]
    expect checkpoint().at - since.at < 1000
    expect receive("north") == "bye shutdown\n"
  })
}

test "a worker who was behind at a shutdown still gets every low reading" {
  with_server(() => {
    connect_probe("north")
    _ = subscribe("ann", "north 3 20")
    expect send("north", "oxygen 2\n".repeat(2000)) == "ok\n".repeat(2000)
    (_, reply) = tasks.all(
      () => send_sigterm(),
      () => {
        wait(100ms)
        write_bytes_until("ann", "", 3s, _ => false)
      },
    )

    text = reply.bytes().utf8_lossy()
    expect text.count("low north") == 2000 and text.ends_with("\nbye shutdown\n")
  })
}

test "readings that arrive with a shutdown are forwarded just if they're answered with ok" {
  with_server(() => {
    connect_probe("north")
    _ = subscribe("ann", "north 3 20")
    (replies, _) = simulate(
      only: [],
      () => tasks.all(() => send("north", "oxygen 2\n".repeat(3)), () => send_sigterm()),
    )

    low = "low north oxygen=2.00 age=0 trend=none crossing=0\n"
    expect receive("ann") == "{low.repeat(replies.count("ok\n"))}bye shutdown\n"
  })
}
