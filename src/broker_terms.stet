// The terms that the broker's claims are written in. None of this is built.
part of broker

spec fn Broker.subscription(self, pond_name: Str, id: SessionId) -> Subscription? {
  @ponds.get(pond_name)?.subscriptions.get(id)
}

// Whether every pond but this one is just as it was, with its trend and all its subscriptions.
spec fn Broker.keeps_other_ponds(self, before: Broker, pond_name: Str) -> Bool {
  every name: Text {
    name == pond_name or identical(@ponds.get(name), before.ponds.get(name))
  }
}

// Whether the ponds are the same ones, and only their subscriptions may have changed.
spec fn Broker.keeps_readings(self, before: Broker) -> Bool {
  every name: Text {
    match before.ponds.get(name) {
      some(earlier) => @ponds.get(name) is some(pond) and identical(pond.monitor, earlier.monitor)
      none => not @ponds.has(name)
    }
  }
}

spec fn Broker.keeps_other_subscriptions(self, before: Broker, id: SessionId) -> Bool {
  every name: Text {
    every other: SessionId {
      other == id or @subscription(name, other) == before.subscription(name, other)
    }
  }
}

spec fn Broker.call(self, pond_name: Str) -> Call? { @board.watches.get(pond_name)?.call }

// Whether the pond's call has been opened, kept or ended as its subscriptions now need, and its
// followers told of any change in its cover.
spec fn Broker.has_updated_cover(
  self,
  before: Broker,
  pond_name: Text,
  now: MonotonicTime,
) -> Bool {
  @ponds.get(pond_name) is some(pond)
    and @board.has_updated(before.board, pond_name, pond.alert(), now)
}

// Whether the pond's lost subscriptions have been judged, and a call that's still needed has kept
// its age and its trips.
spec fn Broker.has_checked(self, before: Broker, pond_name: Text, now: MonotonicTime) -> Bool {
  earlier = before.ponds.get(pond_name) else return true
  @ponds.get(pond_name) is some(pond)
    and pond.has_judged_lost(earlier, false, now)
    and @board.watches.get(pond_name) is some(watch)
    and before.board.watches.get(pond_name) is some(was)
    and watch.continues(was, now)
}

// Whether the pond's call is as it was, and the session's subscription is lost if it was alarmed.
spec fn Broker.has_lost(self, before: Broker, pond_name: Text, id: SessionId) -> Bool {
  earlier = before.ponds.get(pond_name) else return true
  @ponds.get(pond_name) is some(pond)
    and pond.has_lost(earlier, id)
    and identical(@call(pond_name), before.call(pond_name))
}

spec fn Broker.keeps_pond(self, before: Broker, pond_name: Text) -> Bool {
  identical(@ponds.get(pond_name), before.ponds.get(pond_name))
    and identical(@board.watches.get(pond_name), before.board.watches.get(pond_name))
}

// Whether every pond, subscription, outbox and quiet time is just as it was. Notices come from
// nothing else.
spec fn Broker.keeps_notices(self, before: Broker) -> Bool {
  identical(@ponds, before.ponds)
    and identical(@sessions, before.sessions)
    and identical(@repeat_filter, before.repeat_filter)
}

// Whether the session can be sent a notice, since it isn't being ended and its outbox isn't full.
spec fn Broker.has_room(self, id: SessionId) -> Bool {
  @sessions.get(id) is some(session)
    and session.dismissal is none
    and session.waiting.size < max_outbox_size
}

// The notice at the back of the session's outbox, if that has grown by just one, for this pond.
spec fn Broker.added_notice(self, before: Broker, id: SessionId, pond_name: Text) -> Notice? {
  earlier = try before.sessions.get(id)
  later = try @sessions.get(id)
  mail = try later.waiting.last()
  is_added = later.waiting.size == earlier.waiting.size + 1 and mail.pond_name == pond_name
  if is_added { mail.notice } else { none }
}

// Whether the session was sent this notice under the pond's name, and nothing else.
spec fn Broker.has_sent(
  self,
  before: Broker,
  id: SessionId,
  pond_name: Text,
  notice: Notice?,
) -> Bool {
  sent = notice else return identical(@sessions.get(id), before.sessions.get(id))
  @sessions.get(id) is some(later)
    and before.sessions.get(id) is some(earlier)
    and later.was_sent(earlier, Mail { pond_name, notice: sent })
}

// Whether the session was sent this notice, unless it's a repeat that the worker is too quiet for.
spec fn Broker.has_offered(
  self,
  before: Broker,
  id: SessionId,
  pond_name: Text,
  notice: Notice?,
  now: MonotonicTime,
) -> Bool {
  wanted = before.repeat_filter.let_through(id, pond_name, notice, now)
  @has_sent(before, id, pond_name, wanted)
    and @repeat_filter.has_timed(before.repeat_filter, id, pond_name, wanted, now)
}

// Whether the session was offered just what takes its subscription at this pond from `earlier` to
// the truth. One that had no subscription still has none, and was sent nothing.
spec fn Broker.has_told(
  self,
  before: Broker,
  id: SessionId,
  pond_name: Text,
  earlier: Subscription?,
  is_new_reading: Bool,
  now: MonotonicTime,
) -> Bool {
  pond = @ponds.get(pond_name) else return false
  was = earlier
    else return not pond.subscriptions.has(id) and @has_offered(before, id, pond_name, none, now)
  later = pond.subscriptions.get(id) else return false
  later.is_informed(pond.monitor.outlook(now), now) and any notice: Notice? {
    later.results_from(was, notice, pond.monitor.outlook(now), is_new_reading, now)
      and @has_offered(before, id, pond_name, notice, now)
  }
}

// Whether the sessions are the same ones, and each has only had mail added.
spec fn Broker.keeps_mail(self, before: Broker) -> Bool {
  every id: SessionId {
    match before.sessions.get(id) {
      some(earlier) => @sessions.get(id) is some(later) and later.continues(earlier)
      none => not @sessions.has(id)
    }
  }
}

// Like `has_told`, for a step that may also have sent the session other ponds' notices.
spec fn Broker.has_caught_up(
  self,
  before: Broker,
  id: SessionId,
  pond_name: Text,
  now: MonotonicTime,
) -> Bool {
  session = @sessions.get(id) else return true
  if session.dismissal is not none { return true }
  earlier = before.sessions.get(id) else return false
  news = session.news_since(earlier, pond_name)
  started = if news.is_empty() {
    before.repeat_filter.last_notice(id, pond_name)
  } else {
    some(now)
  }

  if @repeat_filter.last_notice(id, pond_name) != started { return false }
  if @repeat_filter.quiet_time(id) != before.repeat_filter.quiet_time(id) { return false }
  was = before.subscription(pond_name, id)
    else return @subscription(pond_name, id) is none and news.is_empty()
  pond = @ponds.get(pond_name) else return false
  pond.subscriptions.get(id) is some(later)
    and news.size <= 1
    and later.results_from(was, news.first()?.notice, pond.monitor.outlook(now), false, now)
}

// Whether a check that's under way has dealt with the pond, or has yet to and has left it alone.
spec fn Broker.is_untouched_or_checked(
  self,
  before: Broker,
  pond_name: Text,
  now: MonotonicTime,
) -> Bool {
  pond = @ponds.get(pond_name) else return not before.ponds.has(pond_name)
  if pond.is_everyone_informed(now) {
    @has_checked(before, pond_name, now)
  } else {
    @keeps_pond(before, pond_name)
  }
}
