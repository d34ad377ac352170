// Runs the built broker on real sockets and a real clock, at the size of a very large farm.
import net
import server/listener { Connection }
import ./harness { exchange, expect_line, next_line, token_of }

const pond_count = 500
const worker_count = 400

// Every worker has to get one notice with this status for each pond, in any order.
fn expect_all(edit workers: List<Connection>, status: Str, ponds: [Text]) {
  expected = ponds.sorted()
  for edit worker in workers {
    var seen = List<Text>()
    for _ in ponds {
      line = next_line(edit worker)
      rest = line.strip_prefix("{status} ") else panic("expected `{status}`, and got `{line}`")
      seen.push(rest.cut(' ').0)
    }

    if seen.sorted() != expected { panic("a worker missed a pond's `{status}`") }
  }
}

// The worker has to get this line for each pond, in the order given.
fn expect_cover(edit worker: Connection, state: Str, ponds: [Text]) {
  for pond in ponds { expect_line(edit worker, "cover {pond} {state}") }
}

// Everyone follows every pond, each of which has a call open, and the first worker goes to them
// all.
fn answer_calls(edit workers: List<Connection>, ponds: [Text]) {
  in_order = ponds.sorted()
  for edit worker in workers {
    worker.send("follow\n")
    expect_line(edit worker, "ok")
    expect_cover(edit worker, "waiting", in_order)
  }

  began = Clock.monotonic()
  for pond in in_order {
    workers[0].send("going {pond} 20\n")
    expect_line(edit workers[0], "ok")
    expect_line(edit workers[0], "cover {pond} coming eta=1200 by=worker-0")
  }

  for edit worker in workers[1..] {
    expect_cover(edit worker, "coming eta=1200 by=worker-0", in_order)
  }

  Log.line("{pond_count * worker_count} cover lines took {Clock.monotonic() - began}")
}

fn main() {
  ponds = List.filled_by(pond_count, i => "pond-{i}")
  names = List.filled_by(worker_count, i => "worker-{i}")
  server = harness.start_broker(ponds, names, flags: ["--silence=10s"])

  var sockets = List<net.Conn>(), probes = List<Connection>(), workers = List<Connection>()
  for pond in ponds {
    socket = harness.connect()
    probes.push(exchange(socket, "probe {token_of(pond)}\n", ["ok"]))
    sockets.push(socket)
  }

  for name in names {
    socket = harness.connect()
    var worker = exchange(socket, "worker {token_of(name)}\n", ["ok"])
    worker.send(ponds.map(pond => "subscribe {pond} 3 30\n").join(""))
    for pond in ponds {
      expect_line(edit worker, "ok")
      expect_line(edit worker, "unknown {pond}")
    }

    workers.push(worker)
    sockets.push(socket)
  }

  // Everyone is quiet, so the second `easing` is left out, and the second `unsure` and `low`
  // aren't.
  for edit worker in workers {
    worker.send("quiet 60\n")
    expect_line(edit worker, "ok")
  }

  for (oxygen, due) in [
    ("6", some("unsure")),
    ("6", some("unsure")),
    ("2.5", some("low")),
    ("2.5", some("low")),
    ("6", some("easing")),
    ("6", none),
  ] {
    began = Clock.monotonic()
    for edit probe in probes { probe.send("oxygen {oxygen}\n") }
    for edit probe in probes { expect_line(edit probe, "ok") }
    status = due else continue
    expect_all(edit workers, status, ponds)
    Log.line("{pond_count * worker_count} {status} notices took {Clock.monotonic() - began}")
  }

  expect_all(edit workers, "unknown", ponds)
  answer_calls(edit workers, ponds)

  // The last worker hangs up, which leaves a lost subscription at every pond. The rest see a
  // shutdown.
  _ = workers.pop()
  _ = sockets.pop()
  probes[0].send("oxygen 6\n")
  expect_all(edit workers, "easing", ponds[..1])

  harness.stop_broker(server)
  for edit worker in workers { expect_line(edit worker, "bye shutdown") }

  var log = ""
  while Exec.stream(server, :error)?.next() is some(bytes) { log.add(bytes.utf8_lossy()) }
  if log.contains("task stopped") { panic("a connection's task was stopped: {log}") }
}
