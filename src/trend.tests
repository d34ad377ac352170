import ./units { Oxygen }

// Each point is the time since the start, and the oxygen.
fn trend_of(points: [(Duration, Oxygen)]) -> Trend {
  start = Clock.monotonic()
  var trend = Trend()
  for (elapsed, oxygen) in points {
    trend.add(Reading { oxygen, at: start + elapsed }, ends_silence: false)
  }

  trend
}

test "there's no trend until the readings span three minutes" {
  expect trend_of([]).usual_rate is none
  expect trend_of([(0s, 6), (1m, 5), (179s, 4)]).usual_rate is none
  expect trend_of([(0s, 6), (3m, 5.9)]).usual_rate == -2
}

test "the trend is the middle slope, or halfway between the middle two" {
  // The slopes are -6, -3 and -1.5.
  expect trend_of([(0m, 6), (10m, 5), (30m, 4.5)]).usual_rate == -3

  // The slopes are -6, -4.5, -3, -3, -1.5 and 0, and then -6, -4.5, -4, -3, -3 and -3.
  expect trend_of([(0m, 6), (10m, 5), (20m, 4.5), (30m, 4.5)]).usual_rate == -3
  expect trend_of([(0m, 6), (10m, 5), (20m, 4.5), (30m, 4)]).usual_rate == -3.5
}

test "one wild reading among five doesn't move the trend" {
  var points: List<(Duration, Oxygen)> = [(0m, 6), (1m, 5.98), (2m, 5.96), (3m, 5.94), (4m, 5.92)]
  points[each(0..5)].1 = each(-5, 0, 100)
  expect trend_of(points).usual_rate == -1.2
}

test "readings over half an hour old are forgotten" {
  expect trend_of([(0m, 9), (30m, 8)]).usual_rate == -2
  expect trend_of([(0m, 9), (21m, 5), (31m, 5)]).usual_rate == 0
  expect trend_of([(0m, 9), (5m, 8), (10h, 5)]).usual_rate is none
}

test "a burst of readings counts as one" {
  expect trend_of([(0s, 6), (0s, 9), (1ms, 1), (29s, 1), (6m, 5.9)]).usual_rate == -1
}

test "a probe that publishes every second still shows a slow fall" {
  // It loses 0.01 mg/L a minute, so nearly every reading equals the one before.
  points = List.filled_by(3600, i => (1s * i, Oxygen.units(600 - i / 60)))
  trend = trend_of(points)
  expect trend.samples.size == 61
  expect trend.usual_rate == -0.6
}

test "the steepest slopes that a probe can report still give a trend" {
  expect trend_of([(0s, 100), (30s, -5), (3m, -5)]).usual_rate == -2100
  expect trend_of([(0s, -5), (30s, 100), (3m, 100)]).usual_rate == 2100
}
