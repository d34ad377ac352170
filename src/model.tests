// Compares a Pond with a plain model that's written from SPEC.md and NOTES.md. The model keeps the
// whole history, works in floating point, and calls none of the real code.
import random
import ./pond { Notices, Pond }
import ./session { SessionId }
import ./subscription { WorkerId }
import ./units { AeratorReport, LeadTime, Level, Oxygen, Rate }

data Point { second: Int, oxygen: F64 }

// One subscription. Its place in the model's list is its session, and several may share a name.
data Worker {
  name: Int,
  level: Level,
  lead_time: LeadTime,
  told: Text = "",
  awaits_all_clear: Bool = false,
  good_readings: List<Int> = [],  // when each came, since the last warning or `unknown`
  first_warned: Int? = none,
  link: Link = :connected,
}

type Link = connected | lost | ended

// These come first in the list, and keep their connections and their terms all night.
const steady_workers = 6

fn is_alarmed(status: Str) -> Bool { status is not "clear" | "unsure" }

type Model {
  start: MonotonicTime,
  second: Int = 0,
  latest: Point? = none,
  silence_ended: Int = 0,
  since_switch: List<Point> = [],
  aerators: List<Bool?> = [none, none],
  workers: List<Worker>,
}

// In mg/L per hour, from those of the trend's readings that came at `from` or later.
fn Model.trend(self, from: Int) -> F64? {
  var spaced = List<Point>()
  for point in @since_switch {
    if spaced.is_empty() or point.second >= spaced[spaced.size - 1].second + 30 {
      spaced.push(point)
    }
  }

  newest = (try spaced.last()).second
  points = spaced.filter(point => point.second >= newest - 1800 and point.second >= from)
  if newest - (try points.first()).second < 180 { return none }

  var slopes = List<F64>()
  for a in points {
    for b in points {
      if a.second < b.second {
        slopes.push(3600 * (b.oxygen - a.oxygen) / F64(b.second - a.second))
      }
    }
  }

  slopes.sort_by(slope => slope)
  middle = slopes.size / 2
  if slopes.size % 2 == 1 { slopes[middle] } else { (slopes[middle - 1] + slopes[middle]) / 2 }
}

fn Model.status(self, worker: Worker, trend: F64?, may_be_clear: Bool, is_reading: Bool) -> Text {
  latest = @latest else return "unknown"
  if @second - latest.second > 300 { return "unknown" }
  if latest.oxygen < F64(worker.level) { return "low" }

  // The true projection is a multiple of 1 / 3,600,000, so the allowance only settles exact ties.
  hours = F64(@second - latest.second + worker.lead_time.seconds()) / 3600
  if trend is some(rate) and rate < 0 and latest.oxygen + rate * hours <= F64(worker.level) + 1e-8 {
    return "falling"
  }

  if not worker.awaits_all_clear {
    return if may_be_clear { "clear" } else { "unsure" }
  }

  has_ten_minutes = worker.good_readings.any(second => second <= @second - 600)
  if is_reading and has_ten_minutes and may_be_clear { "clear" } else { "easing" }
}

// A real trend is rounded down twice, to thousandths. Once it's checked, the model uses it.
fn checked(real: Rate?, exact: F64?) -> F64? {
  trend = real.map(rate => F64(rate))
  match exact {
    some(rate) => expect trend is some(rounded) and -1e-8 < rate - rounded < 0.0015
    none => expect trend is none
  }

  trend
}

fn Model.compare(edit self, real: Pond, notices: Notices, is_reading: Bool) {
  usual = checked(real.monitor.trend.usual_rate, @trend(from: 0))
  since_silence = @trend(from: @silence_ended)
  lower = if usual is some(a) and since_silence is some(b) { some(min(a, b)) } else { usual }
  trend = if real.monitor.outlook(@start + 1s * @second) is some(known) {
    checked(known.rate, lower)
  } else {
    none
  }

  for i in 0..@workers.size {
    status = @status(@workers[i], trend, may_be_clear: since_silence is not none, is_reading)

    // Whatever the rule, a silence never brings an early `clear` or a late warning.
    if status == "clear" {
      expect @latest is some(last) and last.second - @silence_ended >= 180
    }

    if @status(@workers[i], usual, may_be_clear: true, is_reading) == "falling" {
      expect status == "falling"
    }

    edit worker = @workers[i]
    if worker.link is :lost and not is_alarmed(status) { worker.link = :ended }
    is_news = status != worker.told or (is_reading and status != "clear")
    is_sent = is_news and worker.link is :connected
    expect (notices.get(SessionId(i))?.status.name else "") == if is_sent { status } else { "" }
    if not is_news { continue }

    if is_sent {
      expect notices[SessionId(i)].is_routine
        == (status == worker.told and status is "falling" | "easing")
    }

    worker.told = status
    if status is "low" | "falling" | "unknown" {
      worker.good_readings.clear()
    } else if is_reading {
      worker.good_readings.push(@second)
    }

    if status == "clear" { worker.awaits_all_clear = false }
    if status == "low" or status == "falling" {
      worker.awaits_all_clear = true
      worker.first_warned = worker.first_warned else @second
    }
  }

  @compare_subscriptions(real)
  steady = @workers.first_items(steady_workers)
  for near in steady {
    first = near.first_warned else continue
    for far in steady.filter(far => far.level == near.level and far.lead_time > near.lead_time) {
      expect far.first_warned is some(second) and second <= first
    }
  }
}

fn Model.compare_subscriptions(self, real: Pond) {
  for i, worker in @workers {
    expect (real.lost.get(SessionId(i))?.last_status?.name else "")
      == if worker.link is :lost { worker.told } else { "" }
  }

  statuses = @workers.filter(worker => worker.link is not :ended).map(worker => worker.told)
  expect real.alert().needs_call == statuses.any(status => is_alarmed(status))
  expect (real.alert() is :urgent)
    == statuses.any(status => status is "low" | "falling" | "unknown")
}

fn Model.end_lost(edit self, name: Int) {
  for edit worker in @workers {
    if worker.name == name and worker.link is :lost { worker.link = :ended }
  }
}

// One of two other workers subscribes, unsubscribes or hangs up, on an old connection or a new one.
fn Model.roam(edit self, edit real: Pond, edit rng: random.Rng, now: MonotonicTime) {
  name = steady_workers + rng.below(2)
  var sessions: List<Int> = [@workers.size]
  for i, worker in @workers {
    if worker.name == name and worker.link is :connected { sessions.push(i) }
  }

  i = sessions[rng.below(sessions.size)]
  var added = Worker {
    name,
    level: Level.units(300 + 50 * rng.below(3)),
    lead_time: 1m * rng.below(120),
  }

  if i == @workers.size { @workers.push(Worker { ..added, link: :ended }) }
  match rng.below(7) {
    0 => {
      @workers[i].link = :ended
      @end_lost(name)
      real.unsubscribe(SessionId(i), WorkerId(name))
    }
    1..=3 => {
      edit worker = @workers[i]
      worker.link = if worker.link is :connected and is_alarmed(worker.told) {
        :lost
      } else {
        :ended
      }

      real.disconnect(SessionId(i))
    }
    else => {
      warned = @workers.filter(
        worker => worker.name == name and worker.link is not :ended and worker.awaits_all_clear
      )
      if warned.min_by(worker => worker.good_readings.size) is some(least) {
        added.awaits_all_clear = true
        added.good_readings = least.good_readings
      }

      @end_lost(name)
      @workers[i] = added
      notices = real.subscribe(SessionId(i), WorkerId(name), added.level, added.lead_time, now)
      @compare(real, notices, is_reading: false)
    }
  }

  @compare_subscriptions(real)
}

// A night of wandering oxygen, with bursts, gaps, wild readings, switches, repeated subscriptions
// and lost connections.
test "a pond agrees with a plain model through a random night" (seed: u64) {
  start = Clock.monotonic()
  var rng = random.new(seed), real = Pond(5m), model = Model { start, workers: [] }
  for i in 0..steady_workers {
    level = Level.units(300 + 50 * (i % 2))
    lead_time = 1m * rng.below(120)
    model.workers.push(Worker { name: i, level, lead_time })
    notices = real.subscribe(SessionId(i), WorkerId(i), level, lead_time, start)
    model.compare(real, notices, is_reading: false)
  }

  gaps = [0, 1, 29, 30, 30, 60, 60, 60, 60, 60, 120, 180, 300, 301]
  var hundredths = 300 + rng.below(300), drift = 0
  for _ in 0..120 {
    model.second += if rng.below(100) == 0 { 1800 } else { gaps[rng.below(gaps.size)] }
    now = start + 1s * model.second
    if rng.below(20) == 0 { drift = rng.below(13) - 7 }
    if rng.below(4) == 0 { model.roam(edit real, edit rng, now) }
    match rng.below(40) {
      0 => {
        report = AeratorReport { number: rng.below(2), is_on: rng.below(2) == 0 }
        if model.aerators[report.number] != report.is_on { model.since_switch.clear() }
        model.aerators[report.number] = report.is_on
        notices = real.report_aerator(report, now)
        model.compare(real, notices, is_reading: false)
      }
      1 => {
        i = rng.below(steady_workers)
        worker = model.workers[i]
        model.workers[i].told = ""
        notices = real.subscribe(SessionId(i), WorkerId(i), worker.level, worker.lead_time, now)
        model.compare(real, notices, is_reading: false)
      }
      2..=11 => {
        notices = if real.has_news(now) { real.check(now) } else { Notices() }
        model.compare(real, notices, is_reading: false)
      }
      else => {
        hundredths = max(hundredths + drift + rng.below(5) - 2, 0)
        oxygen = Oxygen.units(if rng.below(30) == 0 { rng.below(10_501) - 500 } else { hundredths })
        point = Point { second: model.second, oxygen: F64(oxygen) }
        if model.latest is some(last) and point.second - last.second > 300 {
          model.silence_ended = point.second
        }

        model.latest = point
        model.since_switch.push(point)
        notices = real.publish(oxygen, now)
        model.compare(real, notices, is_reading: true)
      }
    }
  }
}
