// Runs the built broker on real sockets and a real clock, at the size of a very large farm.
import exec
import net
import settings
import server/listener { Connection }

const pond_count = 500
const worker_count = 400

fn token_of(name: Str) -> Text { "{name}-0123456789abcdef" }

fn token_list(names: [Text]) -> Text { names.map(name => "{name}:{token_of(name)}").join(",") }

fn ask(socket: net.Conn, line: Str) -> Connection {
  var connection = listener.wrap_outgoing(socket.id(), 60s)
  connection.send("{line}\n")
  expect_line(edit connection, "ok")
  connection
}

fn next_line(edit connection: Connection) -> Text { connection.read_line(512).utf8_lossy() }

fn expect_line(edit connection: Connection, start: Str) {
  line = next_line(edit connection)
  if not line.starts_with(start) { panic("expected `{start}`, and got `{line}`") }
}

// Every worker has to get one notice with this status for each pond, in any order.
fn expect_all(edit workers: List<Connection>, status: Str, ponds: [Text]) {
  expected = ponds.sorted()
  for edit worker in workers {
    var seen = List<Text>()
    for _ in ponds {
      line = next_line(edit worker)
      rest = line.strip_prefix("{status} ") else panic("expected `{status}`, and got `{line}`")
      seen.push(rest.cut(' ').0)
    }

    if seen.sorted() != expected { panic("a worker missed a pond's `{status}`") }
  }
}

// The worker has to get this line for each pond, in the order given.
fn expect_cover(edit worker: Connection, state: Str, ponds: [Text]) {
  for pond in ponds { expect_line(edit worker, "cover {pond} {state}") }
}

// Everyone follows every pond, each of which has a call open, and the first worker goes to them
// all.
fn answer_calls(edit workers: List<Connection>, ponds: [Text]) {
  in_order = ponds.sorted()
  for edit worker in workers {
    worker.send("follow\n")
    expect_line(edit worker, "ok")
    expect_cover(edit worker, "waiting", in_order)
  }

  began = Clock.monotonic()
  for pond in in_order {
    workers[0].send("going {pond} 20\n")
    expect_line(edit workers[0], "ok")
    expect_line(edit workers[0], "cover {pond} coming eta=1200 by=worker-0")
  }

  for edit worker in workers[1..] {
    expect_cover(edit worker, "coming eta=1200 by=worker-0", in_order)
  }

  Log.line("{pond_count * worker_count} cover lines took {Clock.monotonic() - began}")
}

fn main() {
  program = Env.get("PROGRAM") else panic("PROGRAM isn't set")
  port = settings.port("PORT") else panic("PORT isn't set")
  ponds = List.filled_by(pond_count, i => "pond-{i}")
  names = List.filled_by(worker_count, i => "worker-{i}")

  command = exec.any_program("env", [
    "PROBE_TOKENS={token_list(ponds)}",
    "WORKER_TOKENS={token_list(names)}",
    "{program}",
    "--listen=127.0.0.1:{port}",
    "--silence=10s",
  ])
  :started(server) = exec.start(command, exec.Start { output: :pipe, error: :pipe })
    else panic("the server didn't start")
  if Exec.stream(server, :output)?.next() is none { panic("the server didn't start") }

  var sockets = List<net.Conn>(), probes = List<Connection>(), workers = List<Connection>()
  for pond in ponds {
    socket = net.connect("127.0.0.1", port)
    probes.push(ask(socket, "probe {token_of(pond)}"))
    sockets.push(socket)
  }

  for name in names {
    socket = net.connect("127.0.0.1", port)
    var worker = ask(socket, "worker {token_of(name)}")
    worker.send(ponds.map(pond => "subscribe {pond} 3 30\n").join(""))
    for pond in ponds {
      expect_line(edit worker, "ok")
      expect_line(edit worker, "unknown {pond}")
    }

    workers.push(worker)
    sockets.push(socket)
  }

  // Everyone is quiet, so the second `easing` is left out, and the second `unsure` and `low`
  // aren't.
  for edit worker in workers {
    worker.send("quiet 60\n")
    expect_line(edit worker, "ok")
  }

  for (oxygen, due) in [
    ("6", some("unsure")),
    ("6", some("unsure")),
    ("2.5", some("low")),
    ("2.5", some("low")),
    ("6", some("easing")),
    ("6", none),
  ] {
    began = Clock.monotonic()
    for edit probe in probes { probe.send("oxygen {oxygen}\n") }
    for edit probe in probes { expect_line(edit probe, "ok") }
    status = due else continue
    expect_all(edit workers, status, ponds)
    Log.line("{pond_count * worker_count} {status} notices took {Clock.monotonic() - began}")
  }

  expect_all(edit workers, "unknown", ponds)
  answer_calls(edit workers, ponds)

  // The last worker hangs up, which leaves a lost subscription at every pond. The rest see a
  // shutdown.
  _ = workers.pop()
  _ = sockets.pop()
  probes[0].send("oxygen 6\n")
  expect_all(edit workers, "easing", ponds[..1])

  if exec.stop(server, :term, 10s) is not :exited(0) { panic("the server didn't stop cleanly") }
  for edit worker in workers { expect_line(edit worker, "bye shutdown") }

  var log = ""
  while Exec.stream(server, :error)?.next() is some(bytes) { log.add(bytes.utf8_lossy()) }
  if log.contains("task stopped") { panic("a connection's task was stopped: {log}") }
}
