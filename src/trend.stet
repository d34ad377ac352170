// Fits a trend to a pond's recent readings. It's the median of the slopes between all pairs of them
// (the Theil-Sen estimator), so a few wild readings can't drag it far.
//
// The *usual* trend is fitted to all of those readings. After a silence the old ones would outvote
// the new, so a second trend is fitted to just those that came since. Other modules go by the trend
// *in use*, which is the lower of the two. That's *fresh* once there's a second trend.
import ./units { Rate, Reading }

// How far back the readings go. A longer window is steadier, but slower to notice a turn.
pub const window = 30m

// A reading that comes sooner than this after the last sample is left out. That keeps a fit to 61
// samples, however fast a probe publishes, and no slope is taken over a mere instant.
const min_spacing = 30s

// Over less time than this, a probe's noise would pass for a steep trend.
const min_span = 3m

pub type Trend {
  pub readonly samples: List<Reading> = [],  // oldest first
  pub readonly usual_rate: Rate? = none,  // none until the samples span enough time
  pub readonly silence_ended: MonotonicTime? = none,  // when the latest one did
  pub readonly rate_since_silence: Rate? = none,  // the usual rate, if there has been no silence
}
  // No slope is taken over an instant, or over more than the window.
  claim is_spaced(@samples)
  claim is_trend_of(@samples, @usual_rate)
  claim is_trend_of(taken_since(@samples, @silence_ended), @rate_since_silence)

spec fn taken_since(samples: [Reading], start: MonotonicTime?) -> [Reading] {
  first = start else return samples
  samples.filter(sample => sample.at >= first)
}

spec fn is_spaced(samples: [Reading]) -> Bool {
  every j in 0..samples.size {
    every i in 0..j { min_spacing <= samples[j].at - samples[i].at <= window }
  }
}

// The change from one reading to a later one, in thousandths of a mg/L per hour, rounded down.
spec fn slope_between(earlier: Reading, later: Reading) -> Int {
  micros = (later.at - earlier.at).micros()
  if micros <= 0 { return 0 }
  ((later.oxygen.units - earlier.oxygen.units) * 36_000_000_000).floor_div(micros)
}

// The slope between each pair of samples, with every pair taken once.
spec fn slopes_of(samples: [Reading]) -> [Int] {
  newest = samples.last() else return []
  rest = samples[..samples.size - 1]
  slopes_of(rest) + rest.map(earlier => slope_between(earlier, newest))
}

// Whether `value` would be at index `rank` if the values were sorted.
spec fn has_rank(values: [Int], value: Int, rank: Int) -> Bool {
  values.count(other => other < value) <= rank < values.count(other => other <= value)
}

// Whether `middle` is the middle value, or halfway between the middle two and rounded down.
spec fn is_median(values: [Int], middle: Int) -> Bool {
  any lower: Int {
    any upper: Int {
      has_rank(values, lower, (values.size - 1) / 2)
        and has_rank(values, upper, values.size / 2)
        and 0 <= lower + upper - 2 * middle <= 1
    }
  }
}

// There's a trend exactly when the samples span enough time, and it's the median of their slopes.
spec fn is_trend_of(samples: [Reading], trend: Rate?) -> Bool {
  is_long_enough = samples.last() is some(newest) and newest.at - samples[0].at >= min_span
  rate = trend else return not is_long_enough
  is_long_enough and is_median(slopes_of(samples), rate.units)
}

spec fn keeps_falling(samples: [Reading]) -> Bool {
  every j in 0..samples.size {
    every i in 0..j { samples[j].oxygen < samples[i].oxygen }
  }
}

// Whether this is `before` once it has been given the reading. Unless that came too soon after the
// last sample, it's the newest, and the others are all those within the window of it.
pub spec fn Trend.has_taken(self, before: Trend, reading: Reading, ends_silence: Bool) -> Bool {
  if @silence_ended != if ends_silence { some(reading.at) } else { before.silence_ended } {
    return false
  }

  if before.samples.last() is some(last) and reading.at - last.at < min_spacing {
    return @samples == before.samples
      and @usual_rate == before.usual_rate
      and (ends_silence or self == before)
  }

  @samples == before.samples.filter(sample => reading.at - sample.at <= window) + [reading]
}

pub fn Trend.new() -> Trend { Trend {} }

// The lower rate is the one that warns sooner.
pub fn Trend.rate_in_use(self) -> Rate? {
  usual = try @usual_rate
  if @rate_since_silence is some(since_silence) { min(usual, since_silence) } else { usual }
}

// A trend that isn't fresh rests on readings from before a silence, so it can warn but not
// reassure.
pub fn Trend.is_fresh(self) -> Bool { @rate_since_silence is not none }

pub fn Trend.add(edit self, reading: Reading, ends_silence: Bool) {
  claim never panics
  claim @has_taken(old self, reading, ends_silence)
  claim every sample in @samples { sample == reading or (old @samples).has(sample) }

  // The trend never goes stale while readings arrive, and never loses a recent sample.
  claim @samples.last() is some(newest) and reading.at - newest.at < min_spacing
  claim every sample in old @samples { reading.at - sample.at > window or @samples.has(sample) }

  // This comes first, since a silence limit can be so short that the reading is then left out.
  if ends_silence {
    @silence_ended = reading.at
    @rate_since_silence = fit_since(@samples, reading.at)
  }

  if @samples.last() is some(last) and reading.at - last.at < min_spacing { return }

  @samples.retain(sample => reading.at - sample.at <= window)
  @samples.push(reading)
  @usual_rate = fit(@samples)

  // If no sample is from before a silence, a second fit would only repeat the first, at the same
  // cost.
  @rate_since_silence = match @silence_ended {
    some(start) if @samples[0].at < start => fit_since(@samples, start)
    else => @usual_rate
  }
}

fn fit_since(samples: [Reading], start: MonotonicTime) -> Rate? {
  proved require is_spaced(samples)

  fit(samples.filter(sample => sample.at >= start))
}

fn fit(samples: [Reading]) -> Rate? {
  proved require is_spaced(samples)
  claim never panics
  claim terminates
  claim is_trend_of(samples, result)

  // However slow a steady fall is, rounding never hides it.
  claim if keeps_falling(samples) and result is some(rate) { rate < 0 }

  if (try samples.last()).at - samples[0].at < min_span { return none }
  median(pairwise_slopes(samples))
}

fn pairwise_slopes(samples: [Reading]) -> List<Rate> {
  proved require is_spaced(samples)
  claim 2 * result.size == samples.size * (samples.size - 1)
  claim result.map(rate => rate.units) == slopes_of(samples)
  claim if keeps_falling(samples) {
    every rate in result { rate < 0 }
  }

  var slopes = List<Rate>()
  for i, later in samples {
    for earlier in samples[..i] { slopes.push(slope(earlier, later)) }
  }

  slopes
}

// Slopes are rounded down, here and in `median`, so that rounding never makes a warning late.
fn slope(earlier: Reading, later: Reading) -> Rate {
  proved require later.at - earlier.at >= min_spacing
  claim result.units == slope_between(earlier, later)

  thousandths = (later.oxygen.units - earlier.oxygen.units) * 10
  Rate.units((thousandths * 1h.micros()).floor_div((later.at - earlier.at).micros()))
}

fn median(slopes: [Rate]) -> Rate {
  require not slopes.is_empty()
  claim is_median(slopes.map(rate => rate.units), result.units)
  claim 2 * slopes.count(rate => rate < result) <= slopes.size
  claim 2 * slopes.count(rate => rate > result) <= slopes.size

  sorted = slopes.sorted()
  lower = sorted[(sorted.size - 1) / 2]
  upper = sorted[sorted.size / 2]
  proof sorting_gives_rank(slopes, (slopes.size - 1) / 2)
  proof sorting_gives_rank(slopes, slopes.size / 2)
  Rate.units((lower.units + upper.units).floor_div(2))
}

proof fn sorting_gives_rank(slopes: [Rate], rank: Int) {
  require 0 <= rank < slopes.size <= 1 << 48
  claim has_rank(slopes.map(rate => rate.units), slopes.sorted()[rank].units, rank)
}
