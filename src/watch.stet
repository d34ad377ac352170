// How one pond is looked after: whether it has a call open, and what its followers are told.
import ./trip { TripReport, Trips, first_to_answer }

// How long a call may wait for someone to answer it.
const time_to_answer = 5m

// What a pond's subscriptions come to, lost or connected.
pub table Alert | needs_call: Bool {
  unwatched     | false  // There are none.
  watched       | false  // None is alarmed.
  easing        | true   // Those that are alarmed are all easing.
  urgent        | true   // One is low, falling or unknown.
}

pub type Cover =
  | attended(by: Text)
  | coming(by: Text, due: MonotonicTime)
  | unanswered
  | waiting
  | watched
  | unwatched

pub data Call { opened_at: MonotonicTime, trips: Trips = Map() }
pub data NoCall {}

pub type Watch {
  pub readonly alert: Alert = :unwatched,
  pub readonly call: Call? = none,
  pub readonly cover: Cover = :unwatched,  // as of the last change
}

pub fn Watch.new() -> Watch { Watch {} }

// Opens or ends the call as the alert needs, and brings the cover up to date.
pub fn Watch.update(edit self, alert: Alert, now: MonotonicTime) {
  @alert = alert
  if not alert.needs_call { @call = none } else if @call is none { @call = Call { opened_at: now } }

  @cover = cover_of(@alert, @call, now)
}

pub fn Watch.report_trip(edit self, worker: Str, report: TripReport, now: MonotonicTime) {
  match report.trip(now) {
    some(trip) => {
      edit call = @call else fail NoCall {}
      call.trips[worker] = trip
    }
    none => if edit @call is some(call) { call.trips.swap_remove(worker) }
  }

  @cover = cover_of(@alert, @call, now)
}

// Whether time alone has changed the cover.
pub fn Watch.has_news(self, now: MonotonicTime) -> Bool { @cover != cover_of(@alert, @call, now) }

fn cover_of(alert: Alert, open_call: Call?, now: MonotonicTime) -> Cover {
  call = open_call else return if alert is :unwatched { :unwatched } else { :watched }
  if first_to_answer(call.trips, now) is some(worker) {
    return match call.trips[worker] {
      :arrived(_) => :attended(worker)
      :going(due) => :coming(worker, due)
    }
  }

  if alert is :urgent and now - call.opened_at >= time_to_answer { :unanswered } else { :waiting }
}
