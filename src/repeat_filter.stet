// Leaves out the routine repeats that quiet workers have asked to do without. It's given a pond's
// notices once the pond has judged them, so nothing here can change a status or a call.
import shared_state { Table, Visitor }
import ./pond { Notices, SessionId }
import ./units { QuietTime }

pub type RepeatFilter {
  pub readonly quiet_times: Table<SessionId, QuietTime> = Table(),

  // When each subscriber's last notice was caused. It's kept for everyone, since they may go quiet
  // later, and by pond, so that a reading edits one row however many it goes to.
  pub readonly last_notices: Table<Text, Map<SessionId, MonotonicTime>> = Table(),
}

pub fn RepeatFilter.new() -> RepeatFilter { RepeatFilter {} }

pub fn RepeatFilter.visit_tables(edit self, edit visitor: Visitor) {
  @quiet_times.visit(edit visitor)
  @last_notices.visit(edit visitor)
}

pub fn RepeatFilter.set_quiet(edit self, id: SessionId, quiet_time: QuietTime) {
  if quiet_time == 0s { @quiet_times.remove(id) } else { @quiet_times.put(id, quiet_time) }
}

// Returns the notices that are to be sent, and times their sessions' next repeats from now.
pub fn RepeatFilter.thin(
  edit self,
  pond_name: Str,
  take notices: Notices,
  now: MonotonicTime,
) -> Notices {
  if notices.is_empty() { return notices }

  edit times = @last_notices.get_or_insert(pond_name, Map())
  notices.retain(
    (id, notice) => not (notice.is_routine
      and @quiet_times.get(id) is some(quiet_time)
      and times.get(id) is some(last)
      and now - last < quiet_time)
  )
  for id, _ in notices { times[id] = now }
  notices
}

// The session is no longer subscribed to the pond.
pub fn RepeatFilter.forget(edit self, id: SessionId, pond_name: Str) {
  if edit @last_notices.get_to_edit(pond_name) is some(times) { times.swap_remove(id) }
}
