// Leaves out the routine repeats that quiet workers have asked to do without. It's given a pond's
// notices once the pond has judged them, so nothing here can change a status or a call.
import shared_state { Table, Visitor }
import ./pond { Notices }
import ./session { SessionId }
import ./subscription { Notice }
import ./units { QuietTime }

pub type RepeatFilter {
  pub readonly quiet_times: Table<SessionId, QuietTime> = Table(),

  // When each subscriber's last notice was caused. It's kept for everyone, since they may go quiet
  // later, and by pond, so that a reading edits one row however many it goes to.
  pub readonly last_notices: Table<Text, Map<SessionId, MonotonicTime>> = Table(),
}
  claim every id: SessionId { @quiet_times.get(id) != 0s }

pub spec fn RepeatFilter.quiet_time(self, id: SessionId) -> Duration {
  @quiet_times.get(id) else 0s
}

pub spec fn RepeatFilter.last_notice(self, id: SessionId, pond_name: Text) -> MonotonicTime? {
  @last_notices.get(pond_name)?.get(id)
}

// The notice, unless it's a routine repeat that comes too soon for the session.
pub spec fn RepeatFilter.let_through(
  self,
  id: SessionId,
  pond_name: Text,
  notice: Notice?,
  now: MonotonicTime,
) -> Notice? {
  is_too_soon = @quiet_time(id) > 0s
    and @last_notice(id, pond_name) is some(last)
    and now - last < @quiet_time(id)
  if is_too_soon and notice is some(given) and given.is_routine { none } else { notice }
}

// Whether the session's time for this pond has started over just if it was sent a notice. Its other
// times and its setting are as they were.
pub spec fn RepeatFilter.has_timed(
  self,
  before: RepeatFilter,
  id: SessionId,
  pond_name: Text,
  sent: Notice?,
  now: MonotonicTime,
) -> Bool {
  @quiet_time(id) == before.quiet_time(id) and every name: Text {
    @last_notice(id, name)
      == if name == pond_name and sent is not none {
        some(now)
      } else {
        before.last_notice(id, name)
      }
  }
}

// Whether every other session's setting and times are as they were.
pub spec fn RepeatFilter.keeps_others(self, before: RepeatFilter, id: SessionId) -> Bool {
  every other: SessionId {
    other == id
      or (@quiet_time(other) == before.quiet_time(other)
        and every name: Text { @last_notice(other, name) == before.last_notice(other, name) })
  }
}

// Whether nothing has changed but that the session has no time for this pond.
pub spec fn RepeatFilter.has_forgotten(
  self,
  before: RepeatFilter,
  id: SessionId,
  pond_name: Text,
) -> Bool {
  @keeps_others(before, id) and @quiet_time(id) == before.quiet_time(id) and every name: Text {
    @last_notice(id, name) == if name == pond_name { none } else { before.last_notice(id, name) }
  }
}

pub fn RepeatFilter.new() -> RepeatFilter {
  claim every id: SessionId { result.quiet_time(id) == 0s }

  RepeatFilter {}
}

pub fn RepeatFilter.visit_tables(edit self, edit visitor: Visitor) {
  @quiet_times.visit(edit visitor)
  @last_notices.visit(edit visitor)
}

pub fn RepeatFilter.set_quiet(edit self, id: SessionId, quiet_time: QuietTime) {
  claim @quiet_time(id) == quiet_time and @keeps_others(old self, id)
  claim identical(@last_notices, old @last_notices)

  if quiet_time == 0s { @quiet_times.remove(id) } else { @quiet_times.put(id, quiet_time) }
}

// Returns the notices that are to be sent, and times their sessions' next repeats from now.
pub fn RepeatFilter.thin(
  edit self,
  pond_name: Str,
  take notices: Notices,
  now: MonotonicTime,
) -> Notices {
  claim every id: SessionId {
    result.get(id) == (old self).let_through(id, pond_name, (old notices).get(id), now)
      and @has_timed(old self, id, pond_name, result.get(id), now)
  }

  if notices.is_empty() { return notices }

  edit times = @last_notices.get_or_insert(pond_name, Map())
  notices.retain(
    (id, notice) => not (notice.is_routine
      and @quiet_times.get(id) is some(quiet_time)
      and times.get(id) is some(last)
      and now - last < quiet_time)
  )
  spec earlier = times
  for id, _ in notices {
    invariant every other: SessionId {
      times.get(other)
        == if notices.has(other) and not _rest.has(other) { some(now) } else { earlier.get(other) }
    }

    times[id] = now
  }

  notices
}

// The session is no longer subscribed to the pond.
pub fn RepeatFilter.forget(edit self, id: SessionId, pond_name: Str) {
  claim @has_forgotten(old self, id, pond_name)

  if edit @last_notices.get_to_edit(pond_name) is some(times) { times.swap_remove(id) }
}
