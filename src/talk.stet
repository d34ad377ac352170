// Handles one connection: it signs the client in, and then answers each line.
import net
import shared_state
import tasks
import server/auth_throttle
import server/config
import server/listener { Connection }
import ./broker { Broker, Shared }
import ./cover_pacer { CoverPacer }
import ./protocol { max_line_size }
import ./session { Client, Pickup, SessionId, mail_signal }
import ./watch { NoCall }

const probe_idle_timeout = 1h

// A replaced connection has this long to say goodbye. One that's stuck in a write is then cut off.
const time_to_leave = 1s

pub const options: listener.Options = listener.Options {
  read_timeout: 60s,
  request_read_timeout: 60s,
  shutdown_timeout: 4s,
  files_per_connection: 0,
  limits: tasks.Limits { cpu: :per_slice(10s), memory: 16 << 20 },  // room for a full outbox
}

// A probe's token is listed under the name of its pond.
pub data Credentials { probes: config.Tokens, workers: config.Tokens }

pub fn handle_connection(edit connection: Connection, credentials: Credentials) {
  // Only a pond's own probe can publish its readings.
  claim before Broker.publish(pond_name: name) {
    any auth_throttle.verify_token_text(_, _, tokens) returned :valid(owner) {
      owner == name and identical(tokens, credentials.probes)
    }
  }

  // A session is opened only for the client whose token was given.
  claim before Broker.open_session(client: client) {
    any auth_throttle.verify_token_text(_, _, tokens) returned :valid(owner) {
      match client {
        :probe(name) => owner == name and identical(tokens, credentials.probes)
        :worker(name) => owner == name and identical(tokens, credentials.workers)
      }
    }
  }

  connection.mark_idle()  // A shutdown doesn't wait for a connection that is between requests.

  // A bad first line closes the connection, since the client may be speaking some other protocol.
  sign_in = protocol.parse_sign_in(connection.read_line(max_line_size))
    else return connection.send("bye sign_in_first\n")
  match sign_in {
    :probe(token) => {
      pond_name = verify(edit connection, token, credentials.probes) else return
      serve(edit connection, :probe(pond_name))
    }
    :worker(token) => {
      worker = verify(edit connection, token, credentials.workers) else return
      serve(edit connection, :worker(worker))
    }
  }
}

// Tells the client whether its token is good, and if so returns the name that it's listed under.
fn verify(edit connection: Connection, token: Str, tokens: config.Tokens) -> Text? {
  match auth_throttle.verify_token_text(connection.socket, token, tokens) {
    :valid(name) => {
      connection.send("ok\n")
      return name
    }
    :invalid => connection.send("bye bad_token\n")
    :try_later => connection.send("bye try_later\n")
  }

  none
}

// However a connection ends, even in a panic, dropping this ends its session.
unique type OpenSession { id: SessionId } cleanup close_session(id)

// In a shutdown the state is about to go, and tidying it would hold up the other goodbyes.
fn close_session(id: SessionId) {
  if not listener.is_draining() { broker.close_session(id) }
}

fn serve(edit connection: Connection, client: Client) {
  // A connection can't take another's mail, or change another's subscriptions.
  claim before Broker.take_mail(id: id) {
    any Broker.open_session returned own { own == id }
  }

  claim before Broker.subscribe(id: id) {
    any Broker.open_session returned own { own == id }
  }

  claim before Broker.unsubscribe(id: id) {
    any Broker.open_session returned own { own == id }
  }

  // Nor can it speak for another worker's trip, or change what another follows or how quiet it is.
  claim before Broker.report_trip(id: id) {
    any Broker.open_session returned own { own == id }
  }

  claim before Broker.follow(id: id) {
    any Broker.open_session returned own { own == id }
  }

  claim before Broker.unfollow(id: id) {
    any Broker.open_session returned own { own == id }
  }

  claim before Broker.set_quiet(id: id) {
    any Broker.open_session returned own { own == id }
  }

  claim before Broker.take_cover_lines(id: id) {
    any Broker.open_session returned own { own == id }
  }

  // Nor can it keep another from being replaced.
  claim before Broker.note_line(id: id) {
    any Broker.open_session returned own { own == id }
  }

  now = Clock.monotonic()
  session = OpenSession {
    id: shared_state.change(Shared, (state, tx) => state.open_session(edit tx, client, now)),
  }

  tasks.cancel_when(
    () => {
      match client {
        :probe(pond_name) => serve_probe(edit connection, session.id, pond_name)
        :worker(_) => serve_worker(edit connection, session.id)
      }

      connection.flush()  // This may get stuck too, so it isn't left to the listener.
    },
    () => if broker.wait_until_replaced(session.id) { _ = tasks.sleep(time_to_leave) },
  )
}

// Reads a line, and notes that the client was heard just now, which puts off its being replaced.
// Returns none if the session has mail first, or is dismissed, or `has_other_news` is true.
fn read_and_note_line(
  edit connection: Connection,
  id: SessionId,
  has_other_news: concurrent nonblocking fn() -> Bool,
) -> List<u8>? {
  claim after Connection.read_line_or returned some(_) { Broker.note_line called }

  connection.mark_idle()
  line = try connection.read_line_or(
    max_line_size,
    mail_signal(id),
    () => shared_state.read(Shared, state => state.has_mail(id)) or has_other_news(),
  )

  // This is a change of its own, since a refused command's is undone.
  now = Clock.monotonic()
  shared_state.change(Shared, (state, _) => state.note_line(id, now))
  line
}

fn serve_probe(edit connection: Connection, id: SessionId, pond_name: Str) {
  // Workers are sent away as a shutdown begins, so a reading that's accepted later is lost.
  claim before Broker.publish { last listener.is_draining returned false }

  // Until then, no line is skipped.
  claim after Connection.read_line_or returned some(line) {
    answer_probe(line: line) called or listener.is_draining returned true
  }

  connection.idle_timeout = probe_idle_timeout
  while read_and_note_line(edit connection, id, () => false) is some(line) {
    if listener.is_draining() { fail listener.EndReason.draining }
    connection.send(answer_probe(pond_name, line) catch refusal { "error {refusal.name}\n" })
  }

  connection.send("bye replaced\n")  // A probe gets no mail, so nothing else ends the loop.
}

fn answer_probe(pond_name: Str, line: [u8]) -> Text {
  // Every valid reading is published, as it was parsed.
  claim if protocol.parse_probe_command(line) returns :oxygen(value) {
    any Broker.publish(pond_name: name, oxygen: given) returned _ {
      name == pond_name and given == value
    }
  }

  // Nothing else is, so no reading is made up.
  claim before Broker.publish(oxygen: given) {
    protocol.parse_probe_command(line) returns :oxygen(value) and given == value
  }

  claim if protocol.parse_probe_command(line) returns :aerator(report) {
    any Broker.report_aerator(pond_name: name, report: given) returned _ {
      name == pond_name and given == report
    }
  }

  command = protocol.parse_probe_command(line)
  now = Clock.monotonic()
  shared_state.change(Shared, (state, tx) => match command {
    :oxygen(oxygen) => state.publish(edit tx, pond_name, oxygen, now)
    :aerator(report) => state.report_aerator(edit tx, pond_name, report, now)
  }) catch broker.NoSuchPond(_) {
    panic("every probe's token names a pond")
  }

  "ok\n"
}

// Only this task writes to the worker's socket, so a slow worker delays nobody else.
fn serve_worker(edit connection: Connection, id: SessionId) {
  // However a read ends, the mail that's waiting by then is picked up, so it precedes any goodbye.
  claim after Connection.read_line_or returned _ { Broker.take_mail called }
  claim after Connection.read_line_or failed _ { Broker.take_mail called }

  connection.idle_timeout = forever  // A worker may only listen. TCP keepalive drops a dead one.
  pacer = CoverPacer(connection.socket, id)
  loop {
    request = pacer.wait(
      wait => read_and_note_line(edit connection, id, () => wait.is_over())
    ) catch reason {
      connection.send(last_output(take_mail(id), pacer))
      connection.mark_idle()
      fail reason
    }

    // Nothing waits between taking the mail and running the command. So a reply comes after every
    // earlier notice, and before any that the command causes.
    pickup = take_mail(id)
    if pickup.dismissal is some(reason) {
      return connection.send("{last_output(pickup, pacer)}bye {reason.name}\n")
    }

    // Cover lines come after the notices, so that each follows any notice with the same cause.
    var output = notice_lines(pickup)
    cover = pacer.take_what_fits()
    output.add(cover)
    if request is some(line) {
      output.add(answer_worker(id, line) catch refusal { "error {refusal.name}\n" })
    }

    connection.send(output)

    // `send` keeps its output while more requests are waiting, and that would pass for room.
    if not cover.is_empty() { connection.flush() }
  }
}

// All that's still waiting for a worker, which comes before their goodbye.
fn last_output(pickup: Pickup, pacer: CoverPacer) -> Text {
  notice_lines(pickup) + pacer.take_all()
}

fn take_mail(id: SessionId) -> Pickup {
  shared_state.change(Shared, (state, _) => state.take_mail(id))
}

fn notice_lines(pickup: Pickup) -> Text {
  pickup.mail.map(mail => protocol.notice_line(mail.pond_name, mail.notice)).join("")
}

fn answer_worker(id: SessionId, line: [u8]) -> Text {
  // A command that's answered `ok` has reached the broker as it was parsed.
  claim if succeeds and protocol.parse_worker_command(line) returns :subscribe(pond, level, lead) {
    any Broker.subscribe(pond_name: name, level: given_level, lead_time: given_lead) returned _ {
      name == pond and given_level == level and given_lead == lead
    }
  }

  claim if succeeds and protocol.parse_worker_command(line) returns :unsubscribe(pond) {
    any Broker.unsubscribe(pond_name: name) returned _ { name == pond }
  }

  claim if succeeds and protocol.parse_worker_command(line) returns :aerator(pond, report) {
    any Broker.report_aerator(pond_name: name, report: given) returned _ {
      name == pond and given == report
    }
  }

  claim if succeeds and protocol.parse_worker_command(line) returns :trip(pond, report) {
    any Broker.report_trip(pond_name: name, report: given) returned _ {
      name == pond and given == report
    }
  }

  claim if succeeds and protocol.parse_worker_command(line) returns :quiet(quiet_time) {
    any Broker.set_quiet(quiet_time: given) returned _ { given == quiet_time }
  }

  // Nothing else makes a worker quiet.
  claim before Broker.set_quiet(quiet_time: given) {
    protocol.parse_worker_command(line) returns :quiet(quiet_time) and given == quiet_time
  }

  command = protocol.parse_worker_command(line)
  now = Clock.monotonic()
  shared_state.change(Shared, (state, tx) => match command {
    :subscribe(pond_name, level, lead_time) => {
      state.subscribe(edit tx, pond_name, id, level, lead_time, now)
    }
    :unsubscribe(pond_name) => state.unsubscribe(edit tx, pond_name, id, now)
    :aerator(pond_name, report) => state.report_aerator(edit tx, pond_name, report, now)
    :trip(pond_name, report) => state.report_trip(edit tx, pond_name, id, report, now)
    :follow(pond_name) => state.follow(pond_name, id, now)
    :unfollow(pond_name) => state.unfollow(pond_name, id)
    :quiet(quiet_time) => state.set_quiet(id, quiet_time)
    :ping => {}
  }) catch failure {
    fail match failure {
      broker.NoSuchPond(_) => protocol.Refusal.no_such_pond
      NoCall(_) => protocol.Refusal.no_call
    }
  }

  "ok\n"
}

// The listener calls this whenever a connection ends, unless handle_connection returned normally.
pub fn send_goodbye(socket: net.Conn, reason: listener.EndReason) {
  word = match reason {
    :full => "full"
    :idle => "idle"
    :draining => "shutdown"
    :too_long => "line_too_long"
    :stopped(_) | :closed | :aborted => return
  }

  _ = Net.write(socket, "bye {word}\n")
}
