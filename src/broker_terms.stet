// The terms that the broker's claims are written in. None of this is built.
part of broker

spec fn Broker.subscription(self, pond_name: Str, id: SessionId) -> Subscription? {
  @ponds.get(pond_name)?.subscriptions.get(id)
}

// Whether every pond but this one is just as it was, with its trend and all its subscriptions.
spec fn Broker.keeps_other_ponds(self, before: Broker, pond_name: Str) -> Bool {
  every name: Text {
    name == pond_name or identical(@ponds.get(name), before.ponds.get(name))
  }
}

// Whether the ponds are the same ones, and only their subscriptions may have changed.
spec fn Broker.keeps_readings(self, before: Broker) -> Bool {
  every name: Text {
    match before.ponds.get(name) {
      some(earlier) => @ponds.get(name) is some(pond) and pond.keeps_readings(earlier)
      none => not @ponds.has(name)
    }
  }
}

spec fn Broker.keeps_other_subscriptions(self, before: Broker, id: SessionId) -> Bool {
  every name: Text {
    every other: SessionId {
      other == id or @subscription(name, other) == before.subscription(name, other)
    }
  }
}

// Whether the session was sent this notice under the pond's name, and nothing else.
spec fn Broker.has_sent(
  self,
  before: Broker,
  id: SessionId,
  pond_name: Text,
  notice: Notice?,
) -> Bool {
  sent = notice else return identical(@sessions.get(id), before.sessions.get(id))
  @sessions.get(id) is some(later)
    and before.sessions.get(id) is some(earlier)
    and later.was_sent(earlier, Mail { pond_name, notice: sent })
}

// Whether the session was sent just what takes its subscription at this pond from `earlier` to the
// truth. One that had no subscription still has none, and was sent nothing.
spec fn Broker.has_told(
  self,
  before: Broker,
  id: SessionId,
  pond_name: Text,
  earlier: Subscription?,
  is_new_reading: Bool,
  now: MonotonicTime,
) -> Bool {
  pond = @ponds.get(pond_name) else return false
  was = earlier
    else return not pond.subscriptions.has(id) and @has_sent(before, id, pond_name, none)
  later = pond.subscriptions.get(id) else return false
  later.is_informed(pond.outlook(now), now) and any notice: Notice? {
    later.follows(was, notice, pond.outlook(now), is_new_reading, now)
      and @has_sent(before, id, pond_name, notice)
  }
}

// Whether the sessions are the same ones, and each has only had mail added.
spec fn Broker.keeps_mail(self, before: Broker) -> Bool {
  every id: SessionId {
    match before.sessions.get(id) {
      some(earlier) => @sessions.get(id) is some(later) and later.continues(earlier)
      none => not @sessions.has(id)
    }
  }
}

// Like `has_told`, for a step that may also have sent the session other ponds' notices.
spec fn Broker.has_caught_up(
  self,
  before: Broker,
  id: SessionId,
  pond_name: Text,
  now: MonotonicTime,
) -> Bool {
  session = @sessions.get(id) else return true
  if session.dismissal is not none { return true }
  earlier = before.sessions.get(id) else return false
  news = session.news_since(earlier, pond_name)
  was = before.subscription(pond_name, id)
    else return @subscription(pond_name, id) is none and news.is_empty()
  pond = @ponds.get(pond_name) else return false
  pond.subscriptions.get(id) is some(later)
    and news.size <= 1
    and later.follows(was, news.first()?.notice, pond.outlook(now), false, now)
}

proof fn stays_caught_up(
  first: Broker,
  before: Broker,
  after: Broker,
  name: Text,
  other: Text,
  id: SessionId,
  now: MonotonicTime,
) {
  require before.keeps_mail(first), before.has_caught_up(first, id, other, now)
  require after.keeps_other_ponds(before, name), after.keeps_readings(before)
  require after.has_told(before, id, name, before.subscription(name, id), false, now)
  claim after.has_caught_up(first, id, other, now)

  earliest = first.sessions.get(id) else return
  earlier = before.sessions.get(id) else return
  later = after.sessions.get(id) else return
  prove later.waiting[earliest.waiting.size..]
    == earlier.waiting[earliest.waiting.size..] + later.waiting[earlier.waiting.size..]
  prove later.news_since(earliest, other)
    == earlier.news_since(earliest, other) + later.news_since(earlier, other)
}
