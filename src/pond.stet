// One pond and its subscribers. Each event returns the notices that it causes.
import ./monitor { Monitor, SilenceLimit }
import ./outlook { Outlook }
import ./session { SessionId }
import ./subscription { Notice, Status, Subscription, WorkerId }
import ./units { AeratorReport, LeadTime, Level, Oxygen, Reading }
import ./watch { Alert }

pub type Subscriptions = Map<SessionId, Subscription>
pub type Notices = Map<SessionId, Notice>

pub type Pond {
  pub readonly monitor: Monitor,
  pub readonly subscriptions: Subscriptions = Map(),
  pub readonly lost: Subscriptions = Map(),  // those whose sessions ended while they were alarmed
}
  // At the same level, nobody is under a warning unless all who have a longer lead time are too.
  claim every _, near in @subscriptions {
    every _, far in @subscriptions {
      if far.level == near.level and far.lead_time >= near.lead_time and is_warned(near) {
        is_warned(far)
      }
    }
  }

  // Nobody's last word is `clear` while the pond has no trend.
  claim every _, subscription in @subscriptions {
    if subscription.last_status == :clear { @monitor.trend.usual_rate is not none }
  }

  // Nor is it until the readings since the latest silence span three minutes.
  claim every _, subscription in @subscriptions {
    if subscription.last_status == :clear and @monitor.trend.silence_ended is some(start) {
      any first in @monitor.trend.samples {
        any last in @monitor.trend.samples { first.at >= start and last.at - first.at >= 3m }
      }
    }
  }

  claim every _, subscription in @lost { subscription.is_alarmed() }
  claim every method { @monitor.silence_limit == old @monitor.silence_limit }

pub fn Pond.new(silence_limit: SilenceLimit) -> Pond {
  claim result.subscriptions.is_empty() and result.lost.is_empty()

  Pond { monitor: Monitor(silence_limit) }
}

spec fn is_warned(subscription: Subscription) -> Bool {
  subscription.last_status is some(status) and status.is_warning
}

// Whether this is one of the pond's subscriptions, lost or connected.
pub spec fn Pond.holds(self, subscription: Subscription) -> Bool {
  any id: SessionId {
    @subscriptions.get(id) == subscription or @lost.get(id) == subscription
  }
}

// Whether any subscription, lost or connected, has such a status.
pub spec fn Pond.has_status(self, test: fn(Status) -> Bool) -> Bool {
  (any _, subscription in @subscriptions {
    subscription.last_status is some(status) and test(status)
  }) or any _, subscription in @lost { subscription.last_status is some(status) and test(status) }
}

// Whether the latest notice of each subscription, lost or connected, is true now.
pub spec fn Pond.is_everyone_informed(self, now: MonotonicTime) -> Bool {
  (every _, subscription in @subscriptions { subscription.is_informed(@monitor.outlook(now), now) })
    and every _, subscription in @lost { subscription.is_informed(@monitor.outlook(now), now) }
}

// Whether everyone in `before` is still subscribed, and `notices` has all that was made for them
// since. Nobody else has one.
spec fn accounts_for(
  notices: Notices,
  before: Subscriptions,
  after: Subscriptions,
  outlook: Outlook?,
  is_new_reading: Bool,
  now: MonotonicTime,
) -> Bool {
  every id: SessionId {
    match before.get(id) {
      some(earlier) => after.get(id) is some(later)
        and later.results_from(earlier, notices.get(id), outlook, is_new_reading, now)
      none => not after.has(id) and not notices.has(id)
    }
  }
}

// Whether a lost subscription has changed just as a connected one would have, or else has ended
// because it would be `clear` or `unsure`.
pub spec fn is_judged(
  after: Subscription?,
  before: Subscription?,
  outlook: Outlook?,
  is_new_reading: Bool,
  now: MonotonicTime,
) -> Bool {
  earlier = before else return after is none
  is_over = earlier.is_true(:clear, outlook, now) or earlier.is_true(:unsure, outlook, now)
  later = after else return is_over
  not is_over and any notice: Notice? {
    later.results_from(earlier, notice, outlook, is_new_reading, now)
  }
}

pub spec fn Pond.has_judged_lost(
  self,
  before: Pond,
  is_new_reading: Bool,
  now: MonotonicTime,
) -> Bool {
  every id: SessionId {
    is_judged(@lost.get(id), before.lost.get(id), @monitor.outlook(now), is_new_reading, now)
  }
}

// The session's lost subscription, unless it's this worker's.
pub spec fn Pond.lost_unless(self, worker: WorkerId, id: SessionId) -> Subscription? {
  if @lost.get(id)?.worker == worker { none } else { @lost.get(id) }
}

// Whether the session's subscription is now lost if it was alarmed, just as it stood, and the other
// lost ones are as they were.
pub spec fn Pond.has_lost(self, before: Pond, id: SessionId) -> Bool {
  ended = before.subscriptions.get(id)
  is_alarmed = ended?.last_status is some(:low | :falling | :easing | :unknown)
  every other: SessionId {
    @lost.get(other) == if other == id and is_alarmed { ended } else { before.lost.get(other) }
  }
}

pub fn Pond.publish(edit self, oxygen: Oxygen, now: MonotonicTime) -> Notices {
  claim @monitor.has_taken(old @monitor, Reading { oxygen, at: now })
  claim @is_everyone_informed(now)
  claim accounts_for(result, old @subscriptions, @subscriptions, @monitor.outlook(now), true, now)
  claim @has_judged_lost(old self, true, now)

  // A reading below someone's level goes to them, whatever the trend and whatever came before.
  claim every id, subscription in old @subscriptions {
    if oxygen < subscription.level {
      result.get(id) is some(notice) and notice.status is :low and notice.figures?.oxygen == oxygen
    }
  }

  // What the pond did before a silence never shows that it's fine now. This says nothing of a clock
  // that has gone backward.
  claim if old @monitor.latest is some(last)
      and now - last.at > @monitor.silence_limit
      and (every sample in old @monitor.trend.samples { sample.at <= now }) {
    every _, subscription in @subscriptions { subscription.last_status != :clear }
  }

  @monitor.add(Reading { oxygen, at: now })
  judge(edit @subscriptions, edit @lost, @monitor, is_new_reading: true, now)
}

pub fn Pond.report_aerator(edit self, report: AeratorReport, now: MonotonicTime) -> Notices {
  claim @monitor.has_noted(old @monitor, report)
  claim @is_everyone_informed(now)
  claim accounts_for(result, old @subscriptions, @subscriptions, @monitor.outlook(now), false, now)
  claim @has_judged_lost(old self, false, now)

  // A switch takes the projection away, but that never turns back a worker who's on their way.
  claim every id, subscription in old @subscriptions {
    if is_warned(subscription) and (old @monitor.aerators).get(report.number) != report.is_on {
      @subscriptions[id].last_status != :clear
    }
  }

  @monitor.note_aerator(report)
  judge(edit @subscriptions, edit @lost, @monitor, is_new_reading: false, now)
}

// This replaces any subscription that the session already has here, and the worker's lost ones.
pub fn Pond.subscribe(
  edit self,
  id: SessionId,
  worker: WorkerId,
  level: Level,
  lead_time: LeadTime,
  now: MonotonicTime,
) -> Notices {
  claim result.has(id)
  claim @subscriptions.get(id) is some(added)
    and added.results_from(
      Subscription(worker, level, lead_time, (old self).forerunner(worker)),
      result.get(id),
      @monitor.outlook(now),
      false,
      now,
    )
  claim every other: SessionId {
    other == id or match (old @subscriptions).get(other) {
      some(earlier) => @subscriptions.get(other) is some(later)
        and later.results_from(earlier, result.get(other), @monitor.outlook(now), false, now)
      none => not @subscriptions.has(other) and not result.has(other)
    }
  }

  claim every other: SessionId {
    is_judged(
      @lost.get(other),
      (old self).lost_unless(worker, other),
      @monitor.outlook(now),
      false,
      now,
    )
  }

  // A worker's earlier warnings still count toward what they may be told, however they change their
  // terms. So the all-clear comes no sooner than it would have for any earlier subscription.
  claim every earlier: Subscription {
    if (old self).holds(earlier) and earlier.worker == worker {
      @subscriptions.get(id) is some(later) and later.waits_for(earlier, @monitor.outlook(now))
    }
  }

  claim identical(@monitor, old @monitor)
  claim @is_everyone_informed(now)

  @subscriptions[id] = Subscription(worker, level, lead_time, @forerunner(worker))
  @lost.retain((_, subscription) => subscription.worker != worker)
  judge(edit @subscriptions, edit @lost, @monitor, is_new_reading: false, now)
}

// A worker's warnings outlast a subscription, or a phone that repeated or corrected its terms would
// get an early all-clear. A new one inherits from this, the worker's furthest from its all-clear.
pub fn Pond.forerunner(self, worker: WorkerId) -> Subscription? {
  claim if result is some(found) { @holds(found) and found.worker == worker }

  claim every earlier: Subscription {
    if @holds(earlier) and earlier.worker == worker {
      result is some(found) and not earlier.recovery.is_behind(found.recovery)
    }
  }

  furthest_behind(@lost, worker, furthest_behind(@subscriptions, worker, none))
}

fn furthest_behind(
  subscriptions: Subscriptions,
  worker: WorkerId,
  so_far: Subscription?,
) -> Subscription? {
  claim result == so_far
    or (result is some(found)
      and found.worker == worker
      and any _, earlier in subscriptions { earlier == found })
  claim if so_far is some(earlier) {
    result is some(found) and not earlier.recovery.is_behind(found.recovery)
  }

  claim every _, earlier in subscriptions {
    if earlier.worker == worker {
      result is some(found) and not earlier.recovery.is_behind(found.recovery)
    }
  }

  var furthest = so_far
  for _, earlier in subscriptions {
    if earlier.worker != worker { continue }
    if furthest is not some(found) or earlier.recovery.is_behind(found.recovery) {
      furthest = earlier
    }
  }

  furthest
}

// This ends the worker's lost subscriptions too.
pub fn Pond.unsubscribe(edit self, id: SessionId, worker: WorkerId) {
  claim not @subscriptions.has(id)
  claim every other: SessionId {
    other == id or @subscriptions.get(other) == (old @subscriptions).get(other)
  }

  claim every other: SessionId { @lost.get(other) == (old self).lost_unless(worker, other) }
  claim identical(@monitor, old @monitor)

  @subscriptions.swap_remove(id)
  @lost.retain((_, subscription) => subscription.worker != worker)
}

// The session has ended. If its subscription is alarmed, that's now lost, and otherwise forgotten.
pub fn Pond.disconnect(edit self, id: SessionId) {
  claim not @subscriptions.has(id)
  claim every other: SessionId {
    other == id or @subscriptions.get(other) == (old @subscriptions).get(other)
  }

  claim @has_lost(old self, id)
  claim identical(@monitor, old @monitor)

  if @subscriptions.swap_remove(id) is some(ended) and ended.is_alarmed() { @lost[id] = ended }
}

// This is called between readings, since time alone can bring a crossing within someone's lead
// time, or show that the probe is silent.
pub fn Pond.check(edit self, now: MonotonicTime) -> Notices {
  claim identical(@monitor, old @monitor)
  claim @is_everyone_informed(now)
  claim accounts_for(result, old @subscriptions, @subscriptions, @monitor.outlook(now), false, now)
  claim @has_judged_lost(old self, false, now)

  judge(edit @subscriptions, edit @lost, @monitor, is_new_reading: false, now)
}

// Whether `check` has anything to say.
pub fn Pond.has_news(self, now: MonotonicTime) -> Bool {
  claim result != @is_everyone_informed(now)

  outlook = @monitor.outlook(now)
  @any_subscription(subscription => subscription.last_status != subscription.status(outlook, now))
}

pub fn Pond.alert(self) -> Alert {
  claim (result is :urgent) == @has_status(status => status is :low | :falling | :unknown)
  claim result.needs_call == @has_status(status => status is :low | :falling | :easing | :unknown)
  claim (result is :unwatched) == (@subscriptions.is_empty() and @lost.is_empty())

  if @any_subscription(
    subscription => subscription.last_status is some(:low | :falling | :unknown)
  ) {
    return :urgent
  }

  if @any_subscription(subscription => subscription.is_alarmed()) { return :easing }
  if @subscriptions.is_empty() { :unwatched } else { :watched }
}

fn Pond.any_subscription(self, test: fn(Subscription) -> Bool) -> Bool {
  @subscriptions.any((_, subscription) => test(subscription))
    or @lost.any((_, subscription) => test(subscription))
}

// Brings every subscription up to date, and returns the notices for the connected ones. This takes
// the fields and not the pond, whose claims don't hold between an event and its notices.
fn judge(
  edit subscriptions: Subscriptions,
  edit lost: Subscriptions,
  monitor: Monitor,
  is_new_reading: Bool,
  now: MonotonicTime,
) -> Notices {
  outlook = monitor.outlook(now)
  judge_lost(edit lost, outlook, is_new_reading, now)
  notify(edit subscriptions, outlook, is_new_reading, now)
}

// A lost subscription is judged like any other, but its notices go nowhere.
fn judge_lost(
  edit lost: Subscriptions,
  outlook: Outlook?,
  is_new_reading: Bool,
  now: MonotonicTime,
) {
  claim every _, subscription in lost {
    subscription.is_alarmed() and subscription.is_informed(outlook, now)
  }

  claim every id: SessionId {
    is_judged(lost.get(id), (old lost).get(id), outlook, is_new_reading, now)
  }

  _ = notify(edit lost, outlook, is_new_reading, now)
  lost.retain((_, subscription) => subscription.is_alarmed())
}

// All subscribers are judged together, on the same facts at the same time.
fn notify(
  edit subscriptions: Subscriptions,
  outlook: Outlook?,
  is_new_reading: Bool,
  now: MonotonicTime,
) -> Notices {
  claim every _, subscription in subscriptions { subscription.is_informed(outlook, now) }
  claim accounts_for(result, old subscriptions, subscriptions, outlook, is_new_reading, now)

  var notices = Notices()
  for id, edit subscription in subscriptions {
    invariant every other: SessionId {
      match (old subscriptions).get(other) {
        some(earlier) => subscriptions.get(other) is some(later)
          and if _rest.has(other) {
            later == earlier and not notices.has(other)
          } else {
            later.results_from(earlier, notices.get(other), outlook, is_new_reading, now)
          }
        none => not subscriptions.has(other) and not notices.has(other)
      }
    }

    if subscription.update(outlook, is_new_reading, now) is some(notice) { notices[id] = notice }
  }

  notices
}
