// The state that all connections share: the ponds, their cover, and the mail that waits for each
// worker. A change runs on a draft, so if it fails or panics, the state stays as it was and the
// other connections carry on.
//
// This file has the state, and the commands that change a pond. The parts below have the rest.
part broker_check, broker_cover, broker_lemmas, broker_sessions, broker_terms

import shared_state { SharedState, Table, Tx, Visitor }
import tasks
import ./board { Board }
import ./follower { CoverLine }
import ./monitor { SilenceLimit }
import ./pond { Notices, Pond, is_judged }
import ./repeat_filter { RepeatFilter }
import ./session { Client, Mail, Pickup, Session, SessionId, mail_signal, max_outbox_size }
import ./subscription { Notice, Subscription, WorkerId }
import ./trip { TripReport, is_nobody_coming }
import ./units { AeratorReport, LeadTime, Level, Oxygen, QuietTime, Reading }
import ./watch { Alert, Call }

pub shared port Shared = SharedState<Broker>

pub data NoSuchPond {}

pub type Broker {
  ponds: Table<Text, Pond> = Table(),
  board: Board = Board([]),
  repeat_filter: RepeatFilter = RepeatFilter(),
  worker_ids: Table<Text, WorkerId> = Table(),
  sessions: Table<SessionId, Session> = Table(),
  next_session: SessionId = 0,
}
  // Every subscription has a session to send its notices to, and no id is given out twice.
  claim every name: Text {
    every id: SessionId {
      if @ponds.get(name) is some(pond) and pond.subscriptions.has(id) { @sessions.has(id) }
    }
  }

  claim every id: SessionId {
    if @sessions.has(id) { id < @next_session }
  }

  // A quiet time ends with its session, so no other can inherit it.
  claim every id: SessionId { @sessions.has(id) or @repeat_filter.quiet_time(id) == 0s }

  // The board has every pond's alert. So a call is open just while a subscription is alarmed.
  claim every name: Text { @board.watches.get(name)?.alert == @ponds.get(name)?.alert() }

fn Broker.visit_tables(edit self, edit visitor: Visitor) {
  @ponds.visit(edit visitor)
  @board.visit_tables(edit visitor)
  @repeat_filter.visit_tables(edit visitor)
  @worker_ids.visit(edit visitor)
  @sessions.visit_with_rows(edit visitor, Session.visit_tables)
}

pub fn new(
  pond_names: [Text],
  worker_names: [Text],
  silence_limit: SilenceLimit,
) -> SharedState<Broker> {
  var ponds = Table<Text, Pond>()
  for i, name in pond_names {
    // Without this, the proof that the board starts with every pond's alert takes a minute.
    invariant every other: Text {
      ponds.get(other)?.alert()
        == if pond_names[..i].has(other) { some(Alert.unwatched) } else { none }
    }

    ponds.put(name, Pond(silence_limit))
  }

  var broker = Broker { ponds, board: Board(pond_names) }
  for i, name in worker_names { broker.worker_ids.put(name, WorkerId(i)) }
  shared_state.new(broker, Broker.visit_tables)
}

pub fn Broker.publish(edit self, edit tx: Tx, pond_name: Str, oxygen: Oxygen, now: MonotonicTime) {
  claim never panics except [shared_state.Table.put]
  claim fails == not (old @ponds).has(pond_name)
  claim @keeps_other_ponds(old self, pond_name)
  claim if (old @ponds).get(pond_name) is some(before) {
    @ponds.get(pond_name) is some(pond)
      and pond.monitor.has_taken(before.monitor, Reading { oxygen, at: now })
      and pond.has_judged_lost(before, true, now)
  }

  claim if succeeds { @has_updated_cover(old self, pond_name, now) }
  claim if succeeds {
    every id: SessionId {
      @has_told(old self, id, pond_name, (old self).subscription(pond_name, id), true, now)
    }
  }

  // However quiet a worker is, a change in their status goes straight to their outbox.
  claim every id: SessionId {
    if (old self).has_room(id)
        and @subscription(pond_name, id)?.last_status is some(status)
        and (old self).subscription(pond_name, id)?.last_status != status {
      @added_notice(old self, id, pond_name)?.status == status
    }
  }

  // So does a low reading, however far behind the other workers are.
  claim every id: SessionId {
    if (old self).has_room(id)
        and (old self).subscription(pond_name, id) is some(terms)
        and oxygen < terms.level {
      @added_notice(old self, id, pond_name) is some(notice)
        and notice.status is :low
        and notice.figures?.oxygen == oxygen
    }
  }

  // A worker only ever goes without a reading if they're clear, or have a warning to act on.
  claim every id: SessionId {
    if (old self).has_room(id)
        and @subscription(pond_name, id) is some(terms)
        and terms.last_status != :clear
        and terms.recovery is :not_needed {
      @added_notice(old self, id, pond_name)?.figures?.oxygen == oxygen
    }
  }

  @change_pond(edit tx, pond_name, now, pond => pond.publish(oxygen, now))
}

pub fn Broker.report_aerator(
  edit self,
  edit tx: Tx,
  pond_name: Str,
  report: AeratorReport,
  now: MonotonicTime,
) {
  claim fails == not (old @ponds).has(pond_name)
  claim @keeps_other_ponds(old self, pond_name)
  claim if (old @ponds).get(pond_name) is some(before) {
    @ponds.get(pond_name) is some(pond)
      and pond.monitor.has_noted(before.monitor, report)
      and pond.has_judged_lost(before, false, now)
  }

  claim if succeeds { @has_updated_cover(old self, pond_name, now) }
  claim if succeeds {
    every id: SessionId {
      @has_told(old self, id, pond_name, (old self).subscription(pond_name, id), false, now)
    }
  }

  @change_pond(edit tx, pond_name, now, pond => pond.report_aerator(report, now))
}

pub fn Broker.subscribe(
  edit self,
  edit tx: Tx,
  pond_name: Str,
  id: SessionId,
  level: Level,
  lead_time: LeadTime,
  now: MonotonicTime,
) {
  require @sessions.has(id)
  claim fails == not (old @ponds).has(pond_name)
  claim @keeps_other_ponds(old self, pond_name)
  claim @keeps_readings(old self)
  claim if succeeds { @has_updated_cover(old self, pond_name, now) }
  claim if (old @ponds).get(pond_name) is some(before) {
    @ponds.get(pond_name) is some(pond) and every other: SessionId {
      is_judged(
        pond.lost.get(other),
        before.lost_unless((old self).worker_id(id), other),
        pond.monitor.outlook(now),
        false,
        now,
      )
    }
  }

  claim if succeeds {
    worker = (old self).worker_id(id)
    forerunner = (old @ponds).at(pond_name).forerunner(worker)
    added = Subscription(worker, level, lead_time, forerunner)
    @has_told(old self, id, pond_name, added, false, now) and every other: SessionId {
      other == id
        or @has_told(
          old self,
          other,
          pond_name,
          (old self).subscription(pond_name, other),
          false,
          now,
        )
    }
  }

  worker = @worker_id(id)
  @change_pond(edit tx, pond_name, now, pond => pond.subscribe(id, worker, level, lead_time, now))
}

pub fn Broker.unsubscribe(
  edit self,
  edit tx: Tx,
  pond_name: Str,
  id: SessionId,
  now: MonotonicTime,
) {
  claim fails == not (old @ponds).has(pond_name)
  claim @keeps_other_ponds(old self, pond_name)
  claim @keeps_readings(old self)
  claim identical(@sessions, old @sessions)
  claim if succeeds {
    @repeat_filter.has_forgotten(old @repeat_filter, id, pond_name)
  }

  claim if succeeds { @has_updated_cover(old self, pond_name, now) }
  claim if (old @ponds).get(pond_name) is some(before) {
    @ponds.get(pond_name) is some(pond) and every other: SessionId {
      pond.lost.get(other) == before.lost_unless((old self).worker_id(id), other)
    }
  }

  claim every other: SessionId {
    @subscription(pond_name, other)
      == if other == id { none } else { (old self).subscription(pond_name, other) }
  }

  worker = @worker_id(id)
  edit pond = @ponds.get_to_edit(pond_name) else fail NoSuchPond {}
  pond.unsubscribe(id, worker)
  @repeat_filter.forget(id, pond_name)
  @board.update(edit tx, pond_name, pond.alert(), now)
}

// Every event that can bring notices goes through here, so that the board hears of it too.
inline fn Broker.change_pond(
  edit self,
  edit tx: Tx,
  pond_name: Str,
  now: MonotonicTime,
  event: fn(edit Pond) -> Notices,
) {
  edit pond = @ponds.get_to_edit(pond_name) else fail NoSuchPond {}
  notices = event(edit pond)
  @board.update(edit tx, pond_name, pond.alert(), now)
  @post(edit tx, pond_name, notices, now)
}

fn Broker.post(edit self, edit tx: Tx, pond_name: Str, take notices: Notices, now: MonotonicTime) {
  proved require every id, _ in notices { @sessions.has(id) }
  claim never panics except [shared_state.Table.put]
  claim identical(@ponds, old @ponds)
  claim every id: SessionId {
    @has_offered(old self, id, pond_name, (old notices).get(id), now)
  }

  wanted = @repeat_filter.thin(pond_name, notices, now)
  for id, notice in wanted {
    invariant every other: SessionId {
      @has_sent(old self, other, pond_name, if _rest.has(other) { none } else { wanted.get(other) })
    }

    @sessions.at_to_edit(id).send(Mail { pond_name, notice })
    tx.wake_all(mail_signal(id))
  }
}
