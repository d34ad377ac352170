// Runs the built broker with few file descriptors, and has one probe try to use them all up.
import exec
import net
import settings
import server/listener { Connection }

const max_files = 256

fn token_of(name: Str) -> Text { "{name}-0123456789abcdef" }

// Sends the lines on a new connection, and checks the replies.
fn exchange(socket: net.Conn, lines: Str, replies: [Str]) -> Connection {
  var connection = listener.wrap_outgoing(socket.id(), 60s)
  connection.send(lines)
  for reply in replies { expect_line(edit connection, reply) }
  connection
}

fn expect_line(edit connection: Connection, start: Str) {
  line = connection.read_line(512).utf8_lossy()
  if not line.starts_with(start) { panic("expected `{start}`, and got `{line}`") }
}

fn main() {
  program = Env.get("PROGRAM") else panic("PROGRAM isn't set")
  port = settings.port("PORT") else panic("PORT isn't set")
  command = exec.any_program("sh", [
    "-c",
    `ulimit -n "$0" && exec env "$@"`,
    "{max_files}",
    "PROBE_TOKENS=north:{token_of("north")},south:{token_of("south")}",
    "WORKER_TOKENS=ann:{token_of("ann")}",
    "{program}",
    "--listen=127.0.0.1:{port}",
  ])
  :started(server) =
    exec.start(command, exec.Start { output: :pipe }) else panic("the server didn't start")
  if Exec.stream(server, :output)?.next() is none { panic("the server didn't start") }

  // The south pond's probe opens a connection for each reading, and never closes one.
  var leaked = List<net.Conn>()
  for _ in 0..2 * max_files {
    socket = net.connect("127.0.0.1", port)
    _ = exchange(socket, "probe {token_of("south")}\noxygen 6\n", ["ok", "ok"])
    leaked.push(socket)
  }

  phone = net.connect("127.0.0.1", port)
  var ann = exchange(phone, "worker {token_of("ann")}\nsubscribe north 3 20\n", [
    "ok", "ok", "unknown north",
  ])
  probe = net.connect("127.0.0.1", port)
  _ = exchange(probe, "probe {token_of("north")}\noxygen 2\n", ["ok", "ok"])
  expect_line(edit ann, "low north")

  if exec.stop(server, :term, 10s) is not :exited(0) { panic("the server didn't stop cleanly") }
}
