// Who is going to a pond, or is there.
import ./units { TravelTime }

// A trip lapses, so that a worker who never gets there, or has gone home, can't hide a call.
const overdue_limit = 5m
const stay_limit = 30m

// What a worker says of their trip.
pub type TripReport = going(TravelTime) | arrived | leaving

pub type Trip = going(due: MonotonicTime) | arrived(at: MonotonicTime)

// Each worker's trip, by name. One that has lapsed stays until it's replaced or its call ends.
pub type Trips = Map<Text, Trip>

// The trip that the worker has once they've said this.
pub fn TripReport.trip(self, now: MonotonicTime) -> Trip? {
  match self {
    :going(travel_time) => :going(now + travel_time)
    :arrived => :arrived(now)
    :leaving => none
  }
}

fn Trip.has_lapsed(self, now: MonotonicTime) -> Bool {
  match self {
    :going(due) => now - due >= overdue_limit
    :arrived(at) => now - at >= stay_limit
  }
}

// Whether the trip still counts.
pub spec fn Trip.stands(self, now: MonotonicTime) -> Bool {
  match self {
    :going(due) => now - due < 5m
    :arrived(at) => now - at < 30m
  }
}

pub spec fn is_nobody_coming(trips: Trips, now: MonotonicTime) -> Bool {
  every _, trip in trips { not trip.stands(now) }
}

// Whether the worker is there, and nobody else who's there has an earlier name.
pub spec fn is_first_there(trips: Trips, worker: Text, now: MonotonicTime) -> Bool {
  trips.get(worker) is some(own)
    and own is :arrived(_)
    and own.stands(now)
    and every other, trip in trips {
      if trip is :arrived(_) and trip.stands(now) { worker <= other }
    }
}

// Whether the worker is due then, nobody is there, and nobody else is due sooner or wins a tie.
pub spec fn is_first_due(
  trips: Trips,
  worker: Text,
  due: MonotonicTime,
  now: MonotonicTime,
) -> Bool {
  trips.get(worker) is some(own)
    and own == :going(due)
    and own.stands(now)
    and every other, trip in trips {
      if trip.stands(now) {
        trip is :going(later) and (due < later or (due == later and worker <= other))
      }
    }
}

// The trip that the cover line names: that of someone who has arrived, or else the one due first.
pub fn first_to_answer(trips: Trips, now: MonotonicTime) -> (Text, Trip)? {
  claim never panics
  claim match result {
    some((worker, :arrived(_))) => is_first_there(trips, worker, now)
    some((worker, :going(due))) => is_first_due(trips, worker, due, now)
    none => is_nobody_coming(trips, now)
  }

  var first: (Text, Trip)? = none
  for worker, trip in trips {
    invariant if first is some((name, own)) { trips.get(name) == own and own.stands(now) }
    invariant every other, theirs in trips {
      if not _rest.has(other) and theirs.stands(now) {
        first is some((name, own)) and not comes_before(other, theirs, name, own)
      }
    }

    if trip.has_lapsed(now) { continue }
    if first is not some((rival, rivals_trip)) or comes_before(worker, trip, rival, rivals_trip) {
      first = (worker, trip)
    }
  }

  first
}

fn comes_before(worker: Str, trip: Trip, rival: Str, rivals_trip: Trip) -> Bool {
  match (trip, rivals_trip) {
    (:arrived(_), :going(_)) => true
    (:going(_), :arrived(_)) => false
    (:going(due), :going(rivals_due)) if due != rivals_due => due < rivals_due
    else => worker < rival
  }
}
