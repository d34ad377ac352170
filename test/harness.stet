// What the scripts in this folder share. It has no main, so it isn't run by itself.
import exec
import net
import settings
import server/listener { Connection }

pub fn token_of(name: Str) -> Text { "{name}-0123456789abcdef" }

fn token_list(names: [Text]) -> Text { names.map(name => "{name}:{token_of(name)}").join(",") }

fn port() -> net.Port { settings.port("PORT") else panic("PORT isn't set") }

// Starts the built broker, and waits until it listens. `launcher` is a command that ends by running
// its other arguments as `env` does.
pub fn start_broker(
  ponds: [Text],
  workers: [Text],
  flags: [Text] = [],
  launcher: [Text] = ["env"],
) -> exec.Child {
  program = Env.get("PROGRAM") else panic("PROGRAM isn't set")
  arguments: List<Text> = [
    "PROBE_TOKENS={token_list(ponds)}",
    "WORKER_TOKENS={token_list(workers)}",
    "{program}",
    "--listen=127.0.0.1:{port()}",
  ]
  command = exec.any_program(launcher[0], launcher[1..] + arguments + flags)
  :started(server) = exec.start(command, exec.Start { output: :pipe, error: :pipe })
    else panic("the server didn't start")
  if Exec.stream(server, :output)?.next() is none { panic("the server didn't start") }
  server
}

pub fn stop_broker(server: exec.Child) {
  if exec.stop(server, :term, 10s) is not :exited(0) { panic("the server didn't stop cleanly") }
}

pub fn connect() -> net.Conn { net.connect("127.0.0.1", port()) }

// Sends the first lines on a new socket, and checks how each reply starts.
pub fn exchange(socket: net.Conn, lines: Str, replies: [Str]) -> Connection {
  var connection = listener.wrap_outgoing(socket.id(), 60s)
  connection.send(lines)
  for reply in replies { expect_line(edit connection, reply) }
  connection
}

pub fn next_line(edit connection: Connection) -> Text { connection.read_line(512).utf8_lossy() }

pub fn expect_line(edit connection: Connection, start: Str) {
  line = next_line(edit connection)
  if not line.starts_with(start) { panic("expected `{start}`, and got `{line}`") }
}
