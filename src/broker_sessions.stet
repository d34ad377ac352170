// A session's life in the broker: it's opened, it sends lines and collects its mail, and it's
// replaced or closed.
part of broker

// This keeps one probe or worker from using up the connections that everyone shares.
const max_sessions_per_client = 8

const session_replaced = tasks.Notify.new()

// A phone or a probe that loses its signal leaves a dead session behind. So a client that has too
// many loses the one that has gone longest without a line, and is never refused the new one.
pub fn Broker.open_session(
  edit self,
  edit tx: Tx,
  client: Client,
  now: MonotonicTime,
) -> SessionId {
  claim not (old @sessions).has(result)
  claim @sessions.get(result) is some(added)
    and added.client == client
    and added.last_heard == now
    and added.waiting.is_empty()
    and added.dismissal is none
  claim @repeat_filter.quiet_time(result) == 0s and identical(@repeat_filter, old @repeat_filter)
  claim identical(@ponds, old @ponds)

  // Signing in can only ever cost the same client a session, and loses none of its mail.
  claim every id: SessionId {
    match (old @sessions).get(id) {
      some(earlier) => @sessions.get(id) is some(later)
        and later.waiting == earlier.waiting
        and later.last_heard == earlier.last_heard
        and (earlier.client == client or identical(later, earlier))
      none => id == result or not @sessions.has(id)
    }
  }

  // No session is replaced while another of the client's has gone longer without a line, or as long
  // and is older.
  claim every id: SessionId {
    every other: SessionId {
      if (old @sessions).get(id) is some(earlier)
          and @sessions.get(id)?.dismissal != earlier.dismissal
          and (old @sessions).get(other) is some(rival)
          and rival.client == client
          and rival.dismissal is none {
        earlier.last_heard < rival.last_heard
          or (earlier.last_heard == rival.last_heard and id <= other)
      }
    }
  }

  open =
    @sessions.keys_where((_, session) => session.client == client and session.dismissal is none)
  prove every id in open {
    @sessions.get(id) is some(session) and session.client == client
  }

  prove every id: SessionId {
    if @sessions.get(id) is some(session)
        and session.client == client
        and session.dismissal is none {
      open.has(id)
    }
  }

  if open.size >= max_sessions_per_client
      and open.min_by(id => (@sessions.at(id).last_heard, id)) is some(stalest) {
    prove every id in open {
      (@sessions.at(stalest).last_heard, stalest) <= (@sessions.at(id).last_heard, id)
    }

    @sessions.at_to_edit(stalest).dismiss(:replaced)
    tx.wake_all(mail_signal(stalest))
    tx.wake_all(session_replaced.derive(Int(stalest)))
  }

  id = @next_session
  @next_session += 1
  @sessions.put(id, Session(client, now))
  id
}

fn Broker.worker_id(self, id: SessionId) -> WorkerId { @worker_ids.at(@worker_name(id)) }

fn Broker.worker_name(self, id: SessionId) -> Text {
  :worker(name) = @sessions.at(id).client else panic("a probe can't send a worker's commands")
  name
}

pub fn Broker.note_line(edit self, id: SessionId, now: MonotonicTime) {
  claim (old @sessions).get(id) is some(earlier)
    and @sessions.get(id) is some(later)
    and later.was_heard(earlier, now)
  claim every other: SessionId {
    other == id or identical(@sessions.get(other), (old @sessions).get(other))
  }

  claim identical(self, Broker { ..old self, sessions: @sessions })

  @sessions.at_to_edit(id).note_line(now)
}

pub fn Broker.set_quiet(edit self, id: SessionId, quiet_time: QuietTime) {
  require @sessions.has(id)
  claim @repeat_filter.quiet_time(id) == quiet_time
  claim @repeat_filter.keeps_others(old @repeat_filter, id)
  claim identical(@repeat_filter.last_notices, old @repeat_filter.last_notices)

  // It brings no notice, and leaves every subscription, call and follower as it was.
  claim identical(self, Broker { ..old self, repeat_filter: @repeat_filter })

  @repeat_filter.set_quiet(id, quiet_time)
}

pub fn Broker.has_mail(self, id: SessionId) -> Bool { @sessions.at(id).has_mail() }

pub fn Broker.take_mail(edit self, id: SessionId) -> Pickup {
  claim (old @sessions).get(id) is some(earlier)
    and @sessions.get(id) is some(later)
    and result.mail == earlier.waiting
    and later.waiting.is_empty()
    and later.last_heard == earlier.last_heard
    and result.dismissal == later.dismissal == earlier.dismissal
  claim every other: SessionId {
    other == id or identical(@sessions.get(other), (old @sessions).get(other))
  }

  claim identical(@ponds, old @ponds) and identical(@repeat_filter, old @repeat_filter)

  @sessions.at_to_edit(id).take_mail()
}

// Returns false if the task is canceled first.
pub fn wait_until_replaced(id: SessionId) -> Bool {
  session_replaced.derive(Int(id)).wait_until(
    forever,
    () => shared_state.read(Shared, broker => broker.sessions.at(id).dismissal == :replaced),
  )
}

// Each pond gets a change of its own first. A change copies the rows that it edits, and on a large
// farm all of them at once wouldn't fit in a connection's memory.
pub fn close_session(id: SessionId) {
  claim Broker.end_session(id: id) returned _
  claim before Broker.end_session(id: ended) { ended == id }
  claim before Pond.disconnect(id: ended) { ended == id }

  now = Clock.monotonic()
  for name in shared_state.read(Shared, broker => broker.ponds_of(id)) {
    shared_state.change(Shared, (broker, tx) => broker.disconnect(edit tx, name, id, now))
  }

  shared_state.change(Shared, (broker, tx) => broker.end_session(edit tx, id, now))
}

fn Broker.disconnect(edit self, edit tx: Tx, pond_name: Str, id: SessionId, now: MonotonicTime) {
  claim @has_lost(old self, pond_name, id) and @has_updated_cover(old self, pond_name, now)
  claim @keeps_other_ponds(old self, pond_name) and identical(@sessions, old @sessions)
  claim @keeps_readings(old self) and @keeps_other_subscriptions(old self, id)
  claim @subscription(pond_name, id) is none
  claim @repeat_filter.has_forgotten(old @repeat_filter, id, pond_name)

  edit pond = @ponds.at_to_edit(pond_name)
  pond.disconnect(id)
  @repeat_filter.forget(id, pond_name)
  @board.update(edit tx, pond_name, pond.alert(), now)
}

fn Broker.ponds_of(self, id: SessionId) -> List<Text> {
  claim every name: Text { @subscription(name, id) is none or result.has(name) }

  @ponds.keys_where((_, pond) => pond.subscriptions.has(id))
}

// Any subscriptions that are left are disconnected too, since a notice for one would be a panic.
fn Broker.end_session(edit self, edit tx: Tx, id: SessionId, now: MonotonicTime) {
  claim not @sessions.has(id)
  claim every other: SessionId {
    other == id or identical(@sessions.get(other), (old @sessions).get(other))
  }

  claim @keeps_readings(old self)
  claim @keeps_other_subscriptions(old self, id)
  claim @repeat_filter.keeps_others(old @repeat_filter, id)

  // Losing a connection never ends a warning, a call or a trip.
  claim every name: Text { @has_lost(old self, name, id) }

  names = @ponds_of(id)
  for i, name in names {
    invariant @keeps_readings(old self) and @keeps_other_subscriptions(old self, id)
    invariant @repeat_filter.keeps_others(old @repeat_filter, id)
    invariant every other: Text { @subscription(other, id) is none or names[i..].has(other) }
    invariant every other: Text {
      if @subscription(other, id) is none {
        @has_lost(old self, other, id)
      } else {
        @keeps_pond(old self, other)
      }
    }

    @disconnect(edit tx, name, id, now)
  }

  @board.remove_follower(id)
  @repeat_filter.set_quiet(id, 0s)
  @sessions.remove(id)
}
