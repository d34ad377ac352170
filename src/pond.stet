// One pond and its subscribers. Each event returns the notices that it causes.
import ./outlook { Outlook }
import ./subscription { Notice, Subscription }
import ./trend { Trend }
import ./units { AeratorNumber, AeratorReport, Oxygen, Reading }

// Names one connection of a worker.
pub type SessionId = distinct Int

pub type Notices = Map<SessionId, Notice>

// How old a pond's latest reading may get before the pond is unknown. It's no longer than the
// trend's window, or a probe could count as live while its pond never had a trend.
pub type SilenceLimit = Duration where 1s <= it <= trend.window

pub type Pond {
  pub readonly silence_limit: SilenceLimit,
  pub readonly latest: Reading? = none,
  pub readonly trend: Trend = Trend(),
  pub readonly aerators: Map<AeratorNumber, Bool> = Map(),  // whether each was last reported on
  pub readonly subscriptions: Map<SessionId, Subscription> = Map(),
}

pub fn Pond.new(silence_limit: SilenceLimit) -> Pond { Pond { silence_limit } }

pub fn Pond.publish(edit self, oxygen: Oxygen, now: MonotonicTime) -> Notices {
  reading = Reading { oxygen, at: now }
  @latest = reading
  @trend.add(reading)
  @notify(is_new_reading: true, now)
}

// A switch starts the trend afresh. A report that repeats the last one isn't a switch, or a
// controller that sent its state with every reading would keep the pond from ever having a trend.
pub fn Pond.report_aerator(edit self, report: AeratorReport, now: MonotonicTime) -> Notices {
  if @aerators.get(report.number) != report.is_on {
    @aerators[report.number] = report.is_on
    @trend = Trend()
  }

  @notify(is_new_reading: false, now)
}

// This replaces any subscription that the session already has here.
pub fn Pond.subscribe(
  edit self,
  session: SessionId,
  take subscription: Subscription,
  now: MonotonicTime,
) -> Notices {
  @subscriptions[session] = subscription
  @notify(is_new_reading: false, now)
}

pub fn Pond.unsubscribe(edit self, session: SessionId) { @subscriptions.swap_remove(session) }

// This is called between readings, since time alone can bring a crossing within someone's lead
// time, or show that the probe is silent.
pub fn Pond.check(edit self, now: MonotonicTime) -> Notices { @notify(is_new_reading: false, now) }

// Whether `check` has anything to say.
pub fn Pond.has_news(self, now: MonotonicTime) -> Bool {
  outlook = @outlook(now)
  @subscriptions.any(
    (_, subscription) => subscription.last_told != subscription.status(outlook, now)
  )
}

// It's none while the probe is silent, so nothing can be projected from a stale reading.
pub fn Pond.outlook(self, now: MonotonicTime) -> Outlook? {
  reading = try @latest
  if now - reading.at > @silence_limit { return none }
  Outlook { reading, rate: @trend.rate }
}

// All subscribers are judged together, on the same facts at the same time.
fn Pond.notify(edit self, is_new_reading: Bool, now: MonotonicTime) -> Notices {
  outlook = @outlook(now)
  var notices = Notices()
  for session, edit subscription in @subscriptions {
    if subscription.update(outlook, is_new_reading, now) is some(notice) {
      notices[session] = notice
    }
  }

  notices
}
