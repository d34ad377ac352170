// Runs the built broker with few file descriptors, and has one probe try to use them all up.
import net
import ./harness { exchange, expect_line, token_of }

const max_files = 256

fn main() {
  server = harness.start_broker(["north", "south"], ["ann"], launcher: [
    "sh",
    "-c",
    `ulimit -n "$0" && exec env "$@"`,
    "{max_files}",
  ])

  // The south pond's probe opens a connection for each reading, and never closes one.
  var leaked = List<net.Conn>()
  for _ in 0..2 * max_files {
    socket = harness.connect()
    _ = exchange(socket, "probe {token_of("south")}\noxygen 6\n", ["ok", "ok"])
    leaked.push(socket)
  }

  phone = harness.connect()
  var ann = exchange(phone, "worker {token_of("ann")}\nsubscribe north 3 20\n", [
    "ok", "ok", "unknown north",
  ])
  probe = harness.connect()
  _ = exchange(probe, "probe {token_of("north")}\noxygen 2\n", ["ok", "ok"])
  expect_line(edit ann, "low north")

  harness.stop_broker(server)
}
