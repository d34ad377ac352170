// The lemmas that prove the invariants of the loop in `Broker.check_subscriptions`, which checks
// one pond after another. `first` is the broker as the loop began, and `before` and `after` are on
// either side of one turn. None of this is built.
part of broker

// `is_untouched_or_checked` holds before the loop has done anything. That takes a proof for a pond
// with no news, which the loop skips, and so has to count as checked already.
proof fn starts_untouched(broker: Broker, name: Text, now: MonotonicTime) {
  claim broker.is_untouched_or_checked(broker, name, now)

  pond = broker.ponds.get(name) else return
  if not pond.is_everyone_informed(now) { return }
  prove pond.has_judged_lost(pond, false, now) by {
    prove every id: SessionId {
      is_judged(pond.lost.get(id), pond.lost.get(id), pond.monitor.outlook(now), false, now)
    } by {
      needs_no_judging(pond, id, now)
    }
  }
}

// Checking the pond `name` keeps `is_untouched_or_checked` true of any pond `other`. The hard case
// is a pond that's checked a second time, which has to be left as it was.
proof fn stays_checked(
  first: Broker,
  before: Broker,
  after: Broker,
  name: Text,
  other: Text,
  now: MonotonicTime,
) {
  require before.is_untouched_or_checked(first, other, now), before.ponds.has(name)
  require after.keeps_other_ponds(before, name), after.keeps_readings(before)
  require after.has_checked(before, name, now), after.has_updated_cover(before, name, now)
  require after.ponds.get(name) is some(pond) and pond.is_everyone_informed(now)
  require every id: SessionId {
    after.has_told(before, id, name, before.subscription(name, id), false, now)
  }

  claim after.is_untouched_or_checked(first, other, now)

  if other != name {
    prove after.keeps_pond(before, other)
    return
  }

  earlier = before.ponds.get(name) else return
  later = after.ponds.get(name) else return
  prove later.monitor.outlook(now) == earlier.monitor.outlook(now)
  if not earlier.is_everyone_informed(now) { return }
  prove every id: SessionId { later.lost.get(id) == earlier.lost.get(id) } by {
    needs_no_judging(earlier, id, now)
  }

  prove every id: SessionId { later.subscriptions.get(id) == earlier.subscriptions.get(id) }
  prove later.alert().needs_call == earlier.alert().needs_call
  prove identical(after.call(name), before.call(name))
}

// Checking the pond `name` keeps `has_caught_up` true of any pond `other`. So however many ponds
// one check covers, a session's outbox gains at most one notice for each, and it's the one that was
// due.
proof fn stays_caught_up(
  first: Broker,
  before: Broker,
  after: Broker,
  name: Text,
  other: Text,
  id: SessionId,
  now: MonotonicTime,
) {
  require before.keeps_mail(first), before.has_caught_up(first, id, other, now)
  require after.keeps_other_ponds(before, name), after.keeps_readings(before)
  require after.has_told(before, id, name, before.subscription(name, id), false, now)
  claim after.has_caught_up(first, id, other, now)

  earliest = first.sessions.get(id) else return
  earlier = before.sessions.get(id) else return
  later = after.sessions.get(id) else return
  prove later.waiting[earliest.waiting.size..]
    == earlier.waiting[earliest.waiting.size..] + later.waiting[earlier.waiting.size..]
  prove later.news_since(earliest, other)
    == earlier.news_since(earliest, other) + later.news_since(earlier, other)
}

// Judging a lost subscription that's up to date leaves it as it is.
proof fn needs_no_judging(pond: Pond, id: SessionId, now: MonotonicTime) {
  require pond.is_everyone_informed(now)
  claim is_judged(pond.lost.get(id), pond.lost.get(id), pond.monitor.outlook(now), false, now)
  claim every later: Subscription? {
    if is_judged(later, pond.lost.get(id), pond.monitor.outlook(now), false, now) {
      later == pond.lost.get(id)
    }
  }

  lost = pond.lost.get(id) else return
  prove lost.results_from(lost, none, pond.monitor.outlook(now), false, now)
}
