// Compares the lines that followers get with a plain model that's written from README.md.
import random
import ./protocol
import ./watch { NoCall }

const ponds: List<Text> = ["north", "South"]
const workers: List<Text> = ["ann", "anna", "bob", "Dee Lee"]

// Times are in seconds. An arrival has no `due`.
data PlainTrip { worker: Text, due: Int?, lapses: Int }

// `heading` is the state, the name and the due time.
type PlainPond {
  alert: Alert = :unwatched,
  opened: Int? = none,
  trips: List<PlainTrip> = [],
  heading: (Text, Text, Int) = ("unwatched", "", 0),
}

// Returns whether the line has changed.
fn PlainPond.judge(edit self, second: Int) -> Bool {
  @opened = if @alert is :easing | :urgent { @opened else second } else { none }
  @trips.retain(trip => @opened is not none and second < trip.lapses)
  by_name = @trips.sorted_by(trip => trip.worker[..])
  heading: (Text, Text, Int) = if by_name.first_where(trip => trip.due is none) is some(trip) {
    ("attended", trip.worker, 0)
  } else if by_name.sorted_by(trip => trip.due else 0).first() is some(trip) {
    ("coming", trip.worker, trip.due else 0)
  } else if @opened is some(opened) {
    (if second - opened >= 300 and @alert is :urgent { "unanswered" } else { "waiting" }, "", 0)
  } else {
    (if @alert is :watched { "watched" } else { "unwatched" }, "", 0)
  }

  replace(edit @heading, heading) != heading
}

fn PlainPond.line(self, name: Str, second: Int) -> Text {
  (state, worker, due) = @heading
  eta = if state == "coming" { " eta={max(due - second, 0)}" } else { "" }
  "cover {name} {state}{eta}{if worker == "" { "" } else { " by={worker}" }}\n"
}

test "followers get just the lines of a plain model through a random night" (seed: u64) {
  var rng = random.new(seed), tx = Tx.for_test(), board = Board(ponds)
  var plain = Map.of(ponds, name => (name, PlainPond {})), followed = Set<(Int, Text)>(), second = 0
  start = Clock.monotonic()
  for _ in 0..200 {
    second += [0, 0, 1, 59, 60, 60, 120, 300][rng.below(8)]
    now = start + 1s * second
    (name, actor) = (ponds[rng.below(ponds.size)], rng.below(3))
    named: List<Text> = if rng.below(3) == 0 { ponds } else { [name] }
    var judged: List<Text> = [], asked: List<Text> = []
    match rng.below(20) {
      0..=1 => {
        alert = [Alert.unwatched, :watched, :easing, :urgent, :urgent, :urgent][rng.below(6)]
        plain[name].alert = alert
        judged = [name]
        board.update(edit tx, name, alert, now)
      }
      2..=7 => {
        (worker, minutes) = (workers[rng.below(workers.size)], rng.below(12))
        due = second + 60 * minutes
        (report, trip): (TripReport, PlainTrip?) = match rng.below(6) {
          0 => (TripReport.arrived, some(PlainTrip { worker, due: none, lapses: second + 1800 }))
          1..=2 => (TripReport.leaving, none)
          else =>
            (TripReport.going(1m * minutes), some(PlainTrip { worker, due, lapses: due + 300 }))
        }

        if plain[name].opened is none and trip is not none {
          expect board.report_trip(edit tx, name, worker, report, now) fails NoCall {}
        } else {
          plain[name].trips.retain(earlier => earlier.worker != worker)
          if trip is some(added) { plain[name].trips.push(added) }
          judged = [name]
          board.report_trip(edit tx, name, worker, report, now)
        }
      }
      8..=9 => {
        for pond in named { _ = followed.add((actor, pond)) }
        asked = named
        board.follow(SessionId(actor), named, now)
      }
      10 => {
        for pond in named { _ = followed.swap_remove((actor, pond)) }
        board.unfollow(SessionId(actor), named)
      }
      else => {
        judged = ponds
        board.check(edit tx, now)
      }
    }

    var changed = List<Text>()
    for pond in judged {
      if plain[pond].judge(second) { changed.push(pond) }
    }

    for id in 0..3 {
      due = ["South", "north"].filter(
        pond => followed.has((id, copy pond))
          and (changed.has(pond) or (id == actor and asked.has(pond)))
      )
      expect board.has_lines(SessionId(id)) == not due.is_empty()
      expect board
          .take_lines(SessionId(id), room: 100, _ => 1)
          .map(line => protocol.cover_line(line))
        == due.map(pond => plain[pond].line(pond, second))
    }
  }
}
