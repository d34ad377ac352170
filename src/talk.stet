// Handles one connection: it signs the client in, and then answers each line.
import net
import shared_state
import tasks
import server/auth_throttle
import server/config
import server/listener { Connection }
import ./broker { Shared }
import ./protocol { max_line_size }
import ./units { Reading }

const probe_idle_timeout = 1h

pub const options: listener.Options = listener.Options {
  read_timeout: 60s,
  shutdown_timeout: 4s,
  files_per_connection: 0,
  limits: tasks.Limits { cpu: :per_slice(10s), memory: 4 << 20 },
}

// A probe's token is listed under the name of its pond.
pub data Credentials { probes: config.Tokens }

pub fn handle_connection(edit connection: Connection, credentials: Credentials) {
  connection.mark_idle()  // A shutdown doesn't wait for a connection that is between requests.

  // A bad first line closes the connection, since the client may be speaking some other protocol.
  sign_in = protocol.parse_sign_in(connection.read_line(max_line_size))
    else return connection.send("bye sign_in_first\n")
  match sign_in {
    :probe(token) => {
      pond_name = verify(edit connection, token, credentials.probes) else return
      serve_probe(edit connection, pond_name)
    }
  }
}

// Tells the client whether its token is good, and if so returns the name that it's listed under.
fn verify(edit connection: Connection, token: Str, tokens: config.Tokens) -> Text? {
  match auth_throttle.verify_token_text(connection.socket, token, tokens) {
    :valid(name) => {
      connection.send("ok\n")
      return name
    }
    :invalid => connection.send("bye bad_token\n")
    :try_later => connection.send("bye try_later\n")
  }

  none
}

fn serve_probe(edit connection: Connection, pond_name: Str) {
  connection.idle_timeout = probe_idle_timeout
  loop {
    connection.mark_idle()
    line = connection.read_line(max_line_size)
    connection.send(answer_probe(pond_name, line) catch refusal { "error {refusal.name}\n" })
  }
}

fn answer_probe(pond_name: Str, line: [u8]) -> Text {
  command = protocol.parse_probe_command(line)
  now = Clock.monotonic()
  shared_state.change(Shared, (state, _) => match command {
    :oxygen(oxygen) => state.publish(pond_name, Reading { oxygen, at: now })
  })

  "ok\n"
}

// The listener calls this whenever a connection ends, unless handle_connection returned normally.
pub fn send_goodbye(socket: net.Conn, reason: listener.EndReason) {
  word = match reason {
    :full => "full"
    :idle => "idle"
    :draining => "shutdown"
    :too_long => "line_too_long"
    :stopped(_) | :closed | :aborted => return
  }

  _ = Net.write(socket, "bye {word}\n")
}
