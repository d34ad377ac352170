// Fits a trend to a pond's recent readings. It's the median of the slopes between all pairs of them
// (the Theil-Sen estimator), so a few wild readings can't drag it far.
import ./units { Rate, Reading }

// How far back the readings go. A longer window is steadier, but slower to notice a turn.
pub const window = 30m

// A reading that comes sooner than this after the last sample is left out. That keeps a fit to 61
// samples, however fast a probe publishes, and no slope is taken over a mere instant.
const min_spacing = 30s

// Over less time than this, a probe's noise would pass for a steep trend.
const min_span = 3m

// No slope is steeper than a probe's whole range, 105 mg/L, in `min_spacing`.
type Slope = Rate where -12_600 <= it <= 12_600

pub type Trend {
  pub readonly samples: List<Reading> = [],  // oldest first
  pub readonly rate: Rate? = none,           // none until the samples span enough time
}
  // No slope is taken over an instant, or over more than the window.
  claim is_spaced(@samples)
  claim @rate == fit(@samples)

spec fn is_spaced(samples: [Reading]) -> Bool {
  every j in 0..samples.size {
    every i in 0..j { min_spacing <= samples[j].at - samples[i].at <= window }
  }
}

spec fn keeps_falling(samples: [Reading]) -> Bool {
  every j in 0..samples.size {
    every i in 0..j { samples[j].oxygen < samples[i].oxygen }
  }
}

pub fn Trend.new() -> Trend { Trend {} }

pub fn Trend.add(edit self, reading: Reading) {
  claim every sample in @samples { sample == reading or (old @samples).has(sample) }

  if @samples.last() is some(last) and reading.at - last.at < min_spacing { return }
  @samples.retain(sample => reading.at - sample.at <= window)
  @samples.push(reading)
  @rate = fit(@samples)
}

fn fit(samples: [Reading]) -> Rate? {
  proved require is_spaced(samples)
  claim never panics
  claim terminates
  claim (result is none)
    == (samples.is_empty() or samples[samples.size - 1].at - samples[0].at < min_span)

  // However slow a steady fall is, rounding never hides it.
  claim if keeps_falling(samples) and result is some(rate) { rate < 0 }

  if (try samples.last()).at - samples[0].at < min_span { return none }
  median(pairwise_slopes(samples))
}

fn pairwise_slopes(samples: [Reading]) -> List<Slope> {
  proved require is_spaced(samples)
  claim 2 * result.size == samples.size * (samples.size - 1)
  claim if keeps_falling(samples) {
    every rate in result { rate < 0 }
  }

  var slopes = List<Slope>()
  for i, later in samples {
    for earlier in samples[..i] { slopes.push(slope(earlier, later)) }
  }

  slopes
}

// Slopes are rounded down, here and in `median`, so that rounding never makes a warning late.
fn slope(earlier: Reading, later: Reading) -> Slope {
  proved require later.at - earlier.at >= min_spacing

  thousandths = (later.oxygen.units - earlier.oxygen.units) * 10
  Rate.units((thousandths * 1h.micros()).floor_div((later.at - earlier.at).micros()))
}

fn median(slopes: [Slope]) -> Rate {
  require not slopes.is_empty()
  claim 2 * slopes.count(rate => rate < result) <= slopes.size
  claim 2 * slopes.count(rate => rate > result) <= slopes.size

  sorted = slopes.sorted()
  lower = sorted[(sorted.size - 1) / 2]
  upper = sorted[sorted.size / 2]
  Rate.units((lower.units + upper.units).floor_div(2))
}
