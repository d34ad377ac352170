import ./subscription { Status }
import ./units { AeratorNumber }

const ann: SessionId = 1
const bob: SessionId = 2
const ann_id: WorkerId = 1
const bob_id: WorkerId = 2

fn at(elapsed: Duration) -> MonotonicTime { MonotonicTime.distant_past() + elapsed }

fn told(notices: Notices, id: SessionId) -> Status? { notices.get(id)?.status }

// After five minutes it's at 4.5 mg/L and losing 1.2 an hour, so it will reach 3 at minute 80.
// Ann needs 70 minutes to get there, and Bob 68.
fn falling_pond() -> Pond {
  var pond = Pond(5m)
  _ = pond.publish(4.6, at(0m))
  _ = pond.subscribe(ann, ann_id, 3, 70m, at(0m))
  _ = pond.subscribe(bob, bob_id, 3, 68m, at(0m))
  notices = pond.publish(4.5, at(5m))
  expect told(notices, ann) == :clear and told(notices, bob) == :clear
  pond
}

test "each worker's readings start when the crossing comes within their own lead time" {
  var pond = falling_pond()
  expect pond.publish(4.42, at(9m)).is_empty()

  first = pond.publish(4.4, at(10m))
  expect told(first, ann) == :falling and told(first, bob) is none
  expect first[ann].figures?.time_to_cross == 70m

  second = pond.publish(4.36, at(12m))
  expect told(second, ann) == :falling and told(second, bob) == :falling
}

test "a warning that falls due between readings doesn't wait for the next, and is sent once" {
  var pond = falling_pond()
  _ = pond.publish(4.44, at(8m))
  expect not pond.has_news(at(10m - 1us))
  expect pond.has_news(at(10m))
  expect pond.check(at(10m)).keys() == [ann]
  expect pond.check(at(11m)).is_empty()
  expect pond.check(at(12m)).keys() == [bob]
}

test "a low reading is forwarded while the trend is rising" {
  var pond = Pond(5m)
  _ = pond.subscribe(ann, ann_id, 3, 0s, at(0m))
  for minute in 0..10 {
    _ = pond.publish(Oxygen.units(400 + 10 * minute), at(1m * minute))
  }

  notices = pond.publish(2.5, at(9m + 1s))
  expect told(notices, ann) == :low
  expect notices[ann].figures?.rate == 6
}

test "a repeat is routine, unless it's low or unsure, or comes from subscribing" {
  var pond = falling_pond()
  expect not pond.publish(4.4, at(10m))[ann].is_routine
  expect pond.publish(4.38, at(11m))[ann].is_routine
  expect not pond.subscribe(ann, ann_id, 3, 70m, at(11m))[ann].is_routine
  expect pond.publish(3, at(12m))[ann].is_routine
  for minute in 13..=14 {
    expect not pond.publish(2.99, at(1m * minute))[ann].is_routine
  }

  var new_pond = Pond(5m)
  _ = new_pond.subscribe(ann, ann_id, 3, 70m, at(0m))
  for minute in 0..=1 {
    notice = new_pond.publish(6, at(1m * minute))[ann]
    expect notice.status is :unsure and not notice.is_routine
  }
}

test "the readings go on until they've been good for ten minutes, and end with an all-clear" {
  var pond = Pond(5m)
  _ = pond.subscribe(ann, ann_id, 3, 20m, at(0m))
  expect told(pond.publish(2.9, at(0m)), ann) == :low
  for minute in 1..10 {
    expect told(pond.publish(3.1, at(1m * minute)), ann) == :easing
  }

  expect pond.check(at(11m)).is_empty()
  expect told(pond.publish(3.1, at(11m)), ann) == :clear
  expect pond.publish(3.1, at(12m)).is_empty()
}

fn switch(edit pond: Pond, number: AeratorNumber, is_on: Bool, elapsed: Duration) -> Notices {
  pond.report_aerator(AeratorReport { number, is_on }, at(elapsed))
}

test "a switch discards the trend, and the crossing that was projected from it" {
  var pond = falling_pond()
  _ = pond.publish(4.44, at(8m))
  notices = switch(edit pond, 1, is_on: each(true, false), 9m)
  expect told(notices, ann) == :unsure and told(notices, bob) == :unsure
  expect pond.check(at(12m)).is_empty()

  _ = pond.publish(4.5, at(12m))
  expect pond.monitor.trend.usual_rate is none
  _ = pond.publish(4.6, at(15m))
  expect pond.monitor.trend.usual_rate == 2
}

test "repeating an aerator's state keeps the trend, and any other report restarts it" {
  var pond = Pond(5m)
  _ = switch(edit pond, 1, is_on: true, 0m)
  _ = pond.publish(5, at(0m))
  _ = switch(edit pond, 1, is_on: true, 1m)
  _ = pond.publish(4.9, at(3m))
  expect pond.monitor.trend.usual_rate == -2

  (number, is_on) = each((1, false), (2, true))
  _ = switch(edit pond, number, is_on, 4m)
  expect pond.monitor.trend.usual_rate is none
}

test "a switch isn't an all-clear, which waits for a new trend however long that takes" {
  var pond = falling_pond()
  expect told(pond.publish(4.4, at(10m)), ann) == :falling
  expect told(switch(edit pond, 1, is_on: true, 11m), ann) == :easing
  expect told(pond.publish(5, at(12m)), ann) == :easing
  expect told(pond.publish(5, at(17m)), ann) == :easing
  expect told(switch(edit pond, 1, is_on: false, 18m), ann) is none
  expect told(pond.publish(5, at(22m)), ann) == :easing
  expect told(pond.publish(5, at(25m)), ann) == :clear
}

test "the ten minutes start at a good reading, and not at a switch that ends the warnings" {
  var pond = falling_pond()
  expect told(pond.publish(4.4, at(10m)), ann) == :falling
  expect told(switch(edit pond, 1, is_on: true, 11m), ann) == :easing
  for minute in 12..=21 {
    expect told(pond.publish(5, at(1m * minute)), ann) == :easing
  }

  expect told(pond.publish(5, at(22m - 1us)), ann) == :easing
  expect told(pond.publish(5, at(22m)), ann) == :clear
}

test "another warning starts the ten minutes over" {
  var pond = Pond(5m)
  _ = pond.subscribe(ann, ann_id, 3, 20m, at(0m))
  for minute in 0..=19 {
    (oxygen, status) = if minute is 0 | 9 {
      (Oxygen(2.9), Status.low)
    } else {
      (Oxygen(8), Status.easing)
    }

    expect told(pond.publish(oxygen, at(1m * minute)), ann) == status
  }

  expect told(pond.publish(8, at(20m)), ann) == :clear
}

test "a silent probe is reported once, and so is its return" {
  var pond = falling_pond()
  _ = pond.publish(9, at(6m))
  expect not pond.has_news(at(11m))

  silent = pond.check(at(11m + 1us))
  expect silent[ann] == Notice { status: :unknown, figures: none } and told(silent, bob) == :unknown
  expect pond.check(at(5h)).is_empty()
  expect told(pond.publish(9, at(6h)), ann) == :unsure
}

test "a pond that returns from a silence is unsure, and shows the old trend if it still has one" {
  var pond = falling_pond()
  _ = pond.publish(9, at(6m))
  expect told(pond.check(at(12m)), ann) == :unknown
  (back_at, has_trend) = each((35m, true), (37m, false))
  notice = pond.publish(9, at(back_at))[ann]
  expect notice.status is :unsure and (notice.figures?.rate is not none) == has_trend
}

test "a gap is a silence once it's over the limit, whether or not a check has seen it" {
  var pond = falling_pond()
  (gap, status) = each<(Duration, Status?)>((5m, none), (5m + 1us, :unsure))
  expect told(pond.publish(9, at(5m + gap)), ann) == status
}

test "an all-clear that's due waits for three minutes of readings since a silence" {
  var pond = Pond(5m)
  _ = pond.subscribe(ann, ann_id, 3, 20m, at(0m))
  _ = pond.publish(2.9, at(0m))
  for minute in 1..=6 { _ = pond.publish(8, at(1m * minute)) }

  // No check comes in this silence, so the ten minutes don't start over.
  for minute in 12..=14 {
    expect told(pond.publish(8, at(1m * minute)), ann) == :easing
  }

  expect told(pond.publish(8, at(15m)), ann) == :clear
}

test "a silence counts though the trend leaves out the reading that ends it" {
  var pond = Pond(10s)
  _ = pond.subscribe(ann, ann_id, 3, 20m, at(0m))
  for i in 0..=18 { _ = pond.publish(6, at(10s * i)) }
  expect pond.subscriptions[ann].last_status == :clear

  // The trend's first reading since is the one at 3:30.
  for i in 20..39 { expect told(pond.publish(6, at(10s * i)), ann) == :unsure }
  expect told(pond.publish(6, at(6m + 30s)), ann) == :clear
}

test "a clear pond becomes unsure when a reading finds the others too old for a trend" {
  var pond = Pond(30m)
  _ = pond.subscribe(ann, ann_id, 3, 20m, at(0m))
  _ = pond.publish(6, at(0m))
  expect told(pond.publish(6, at(3m)), ann) == :clear
  expect pond.publish(6, at(3m + 20s)).is_empty()  // The trend leaves this one out.
  expect told(pond.publish(6, at(33m + 10s)), ann) == :unsure
}

test "silence doesn't end a warning" {
  var pond = falling_pond()
  expect told(pond.publish(4.4, at(10m)), ann) == :falling
  expect told(pond.check(at(16m)), ann) == :unknown
  expect told(pond.publish(9, at(6h)), ann) == :easing
}

test "a new subscription inherits the least progress of the worker's own, whatever the levels" {
  var pond = Pond(5m)
  for i, level in [2, 3, 4] {
    _ = pond.subscribe(SessionId(10 + i), ann_id, Level.units(100 * level), 0m, at(0m))
  }

  // The good readings start at minute 1 for a level of 2, at minute 2 for 3, and at minute 3 for 4.
  _ = pond.subscribe(bob, bob_id, 3, 0m, at(0m))
  for minute in 0..=4 {
    _ = pond.publish(Oxygen.units(150 + 100 * minute), at(1m * minute))
  }

  (worker, level, clear_at) = each(
    (ann_id, Level(1.99), 13),
    (ann_id, Level(2), 13),
    (ann_id, Level(3.99), 13),
    (ann_id, Level(4), 13),
    (bob_id, Level(4), 12),
    (WorkerId(3), Level(4), 4),
  )
  var notices = pond.subscribe(ann, worker, level, 0m, at(4m))
  for minute in 5..=clear_at {
    expect told(notices, ann) == :easing
    notices = pond.publish(5.5, at(1m * minute))
  }

  expect told(notices, ann) == :clear
}

test "a lost subscription is judged but sent nothing, until it would be clear" {
  var pond = Pond(5m)
  _ = pond.subscribe(ann, ann_id, 3, 20m, at(0m))
  _ = pond.publish(2.9, at(0m))
  pond.disconnect(ann)
  expect pond.has_news(at(6m)) and pond.check(at(6m)).is_empty()
  expect pond.lost[ann].last_status == :unknown

  for minute in 7..17 {
    expect pond.publish(8, at(1m * minute)).is_empty()
    expect pond.lost[ann].last_status == :easing
  }

  expect pond.publish(8, at(17m)).is_empty() and pond.lost.is_empty()
}

test "a subscription with no warning is lost only for as long as the pond is unknown" {
  var pond = Pond(5m)
  _ = pond.subscribe(ann, ann_id, 3, 20m, at(0m))
  _ = pond.subscribe(bob, bob_id, 3, 20m, at(0m))
  pond.disconnect(ann)
  expect pond.lost.keys() == [ann]

  expect pond.publish(6, at(1m)).keys() == [bob]
  pond.disconnect(bob)
  expect pond.lost.is_empty() and pond.subscriptions.is_empty()
}

test "subscribing or unsubscribing ends all of a worker's lost subscriptions, and nobody else's" {
  var pond = Pond(5m)
  (tablet, new_phone) = (SessionId(3), SessionId(4))
  _ = pond.subscribe(ann, ann_id, 3, 20m, at(0m))
  _ = pond.subscribe(tablet, ann_id, 4, 20m, at(0m))
  _ = pond.subscribe(bob, bob_id, 3, 20m, at(0m))
  for id in [ann, tablet, bob] { pond.disconnect(id) }
  expect pond.lost.size == 3

  if each(true, false) {
    _ = pond.subscribe(new_phone, ann_id, 2, 20m, at(0m))
  } else {
    pond.unsubscribe(new_phone, ann_id)
  }

  expect pond.lost.keys() == [bob]
}
