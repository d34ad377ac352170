// Who is going to a pond, or is there.
import ./units { TravelTime }

// A trip lapses, so that a worker who never gets there, or has gone home, can't hide a call.
const overdue_limit = 5m
const stay_limit = 30m

// What a worker says of their trip.
pub type TripReport = going(TravelTime) | arrived | leaving

pub type Trip = going(due: MonotonicTime) | arrived(at: MonotonicTime)

// Each worker's trip, by name. One that has lapsed stays until it's replaced or its call ends.
pub type Trips = Map<Text, Trip>

// The trip that the worker has once they've said this.
pub fn TripReport.trip(self, now: MonotonicTime) -> Trip? {
  match self {
    :going(travel_time) => :going(now + travel_time)
    :arrived => :arrived(now)
    :leaving => none
  }
}

fn Trip.has_lapsed(self, now: MonotonicTime) -> Bool {
  match self {
    :going(due) => now - due >= overdue_limit
    :arrived(at) => now - at >= stay_limit
  }
}

// The worker whom the cover line names: someone who has arrived, or else whoever is due first.
pub fn first_to_answer(trips: Trips, now: MonotonicTime) -> Text? {
  var first: Text? = none
  for worker, trip in trips {
    if trip.has_lapsed(now) { continue }
    if first is not some(rival) or comes_before(worker, trip, rival, trips[rival]) {
      first = worker
    }
  }

  first
}

fn comes_before(worker: Str, trip: Trip, rival: Str, rivals_trip: Trip) -> Bool {
  match (trip, rivals_trip) {
    (:arrived(_), :going(_)) => true
    (:going(_), :arrived(_)) => false
    (:going(due), :going(rivals_due)) if due != rivals_due => due < rivals_due
    else => worker < rival
  }
}
