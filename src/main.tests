// These tests run the real main on a simulated network and clock, so a wait takes no time and a
// race can be repeated.
import server/scenarios { checkpoint, send_sigterm, wait, write_bytes }

with scenarios

fn token_of(name: Str) -> Text { "{name}-0123456789abcdef" }

fn token_list(names: [Str]) -> Text { names.map(name => "{name}:{token_of(name)}").join(",") }

fn with_server(scenario: fn()) {
  probes = "PROBE_TOKENS={token_list(["north", "south"])}"
  scenarios.run(main, settings: ["--listen", "127.0.0.1:8090", probes], scenario)
}

// Sends text on the named connection, which stays open, and returns what arrives at once.
fn send(connection: Str, text: Str) -> Text {
  write_bytes(connection, text, 100ms).bytes().utf8_lossy()
}

fn receive(connection: Str) -> Text { send(connection, "") }

// Opens a connection that's named after the pond.
fn connect_probe(pond: Str) { expect send(pond, "probe {token_of(pond)}\n") == "ok\n" }

fn publish(pond: Str, oxygen: Str) { expect send(pond, "oxygen {oxygen}\n") == "ok\n" }

test "a probe publishes readings, and carries on after a bad one" {
  with_server(() => {
    connect_probe("north")
    publish("north", "5.2")
    expect send("north", "oxygen 999\nhello\n") == "error bad_oxygen\nerror bad_command\n"
    wait(5m)
    publish("north", "5.1")
  })
}

test "a client that doesn't sign in is disconnected" {
  with_server(() => {
    (line, goodbye) = each(
      ("oxygen 5", "bye sign_in_first\n"),
      ("probe north", "bye bad_token\n"),
      ("x".repeat(600)[..], "bye line_too_long\n"),
    )
    reply = write_bytes("stranger", "{line}\noxygen 5\n", 1s)
    expect reply.bytes() == goodbye
    expect reply.is_closed()
  })
}

test "a shutdown tells its clients, and doesn't wait for them" {
  with_server(() => {
    connect_probe("north")
    since = checkpoint()
    send_sigterm()
    expect since.exit_codes() == [0]
    expect checkpoint().at - since.at < 1000
    expect receive("north") == "bye shutdown\n"
  })
}

test "a pond's name that couldn't be subscribed to stops the broker from starting" {
  settings: List<Str> = ["--listen", "127.0.0.1:8090", "PROBE_TOKENS=big pond:0123456789abcdef"]
  scenarios.run(main, autostart: false, settings, () => {
    since = checkpoint()
    _ = scenarios.start([])
    expect since.exit_codes() == [2]
  })
}
