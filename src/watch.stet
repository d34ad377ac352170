// How one pond is looked after: whether it has a call open, and what its followers are told.
import ./trip {
  Trip, TripReport, Trips, first_to_answer, is_first_due, is_first_there, is_nobody_coming,
}

// How long a call may wait for someone to answer it.
const time_to_answer = 5m

// What a pond's subscriptions come to, lost or connected.
pub table Alert | needs_call: Bool {
  unwatched     | false  // There are none.
  watched       | false  // None is alarmed.
  easing        | true   // Those that are alarmed are all easing.
  urgent        | true   // One is low, falling or unknown.
}

pub type Cover =
  | attended(by: Text)
  | coming(by: Text, due: MonotonicTime)
  | unanswered
  | waiting
  | watched
  | unwatched

pub data Call { opened_at: MonotonicTime, trips: Trips = Map() }
pub data NoCall {}

pub type Watch {
  pub readonly alert: Alert = :unwatched,
  pub readonly call: Call? = none,
  pub readonly cover: Cover = :unwatched,  // as of the last change
}
  claim (@call is not none) == @alert.needs_call

pub fn Watch.new() -> Watch { Watch {} }

// Whether the cover is the first line of README.md's table that applies now.
pub spec fn Watch.is_current(self, now: MonotonicTime) -> Bool {
  is_true(@cover, @alert, @call, now)
}

spec fn is_true(cover: Cover, alert: Alert, open_call: Call?, now: MonotonicTime) -> Bool {
  call = open_call
    else return cover == if alert is :unwatched { Cover.unwatched } else { Cover.watched }
  is_overdue = alert is :urgent and now - call.opened_at >= 5m
  match cover {
    :attended(worker) => is_first_there(call.trips, worker, now)
    :coming(worker, due) => is_first_due(call.trips, worker, due, now)
    :unanswered => is_nobody_coming(call.trips, now) and is_overdue
    :waiting => is_nobody_coming(call.trips, now) and not is_overdue
    :watched | :unwatched => false
  }
}

// Whether a call that was open before and still is has kept its age and its trips, and one that's
// new has opened now, with none.
pub spec fn Watch.continues(self, before: Watch, now: MonotonicTime) -> Bool {
  call = @call else return true
  earlier = before.call else return call.opened_at == now and call.trips.is_empty()
  identical(call, earlier)
}

// Whether this is `before` with the worker's trip as they've reported it, and nothing else changed
// but the cover.
pub spec fn Watch.has_noted(
  self,
  before: Watch,
  worker: Text,
  report: TripReport,
  now: MonotonicTime,
) -> Bool {
  @alert == before.alert
    and @call?.opened_at == before.call?.opened_at
    and match report {
      :going(travel_time) => @trip(worker) is some(:going(due)) and due == now + travel_time
      :arrived => @trip(worker) == :arrived(now)
      :leaving => @trip(worker) is none
    }
    and every other: Text { other == worker or @trip(other) == before.trip(other) }
}

spec fn Watch.trip(self, worker: Text) -> Trip? { @call?.trips.get(worker) }

// Opens or ends the call as the alert needs, and brings the cover up to date.
pub fn Watch.update(edit self, alert: Alert, now: MonotonicTime) {
  claim never panics
  claim @alert == alert and @continues(old self, now) and @is_current(now)

  @alert = alert
  if not alert.needs_call { @call = none } else if @call is none { @call = Call { opened_at: now } }

  @cover = cover_of(@alert, @call, now)
}

pub fn Watch.report_trip(edit self, worker: Str, report: TripReport, now: MonotonicTime) {
  claim fails == (old @call is none and report is not :leaving)
  claim if fails { identical(self, old self) }
  claim if succeeds {
    @has_noted(old self, worker, report, now) and @is_current(now)
  }

  match report.trip(now) {
    some(trip) => {
      edit call = @call else fail NoCall {}
      call.trips[worker] = trip
    }
    none => if edit @call is some(call) { call.trips.swap_remove(worker) }
  }

  @cover = cover_of(@alert, @call, now)
}

// Whether time alone has changed the cover.
pub fn Watch.has_news(self, now: MonotonicTime) -> Bool {
  claim never panics
  claim result or @is_current(now)

  @cover != cover_of(@alert, @call, now)
}

fn cover_of(alert: Alert, open_call: Call?, now: MonotonicTime) -> Cover {
  claim never panics
  claim is_true(result, alert, open_call, now)

  call = open_call else return if alert is :unwatched { :unwatched } else { :watched }
  if first_to_answer(call.trips, now) is some((worker, trip)) {
    return match trip {
      :arrived(_) => :attended(worker)
      :going(due) => :coming(worker, due)
    }
  }

  if alert is :urgent and now - call.opened_at >= time_to_answer { :unanswered } else { :waiting }
}
