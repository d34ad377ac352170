// Fits a trend to a pond's recent readings. It's the median of the slopes between all pairs of them
// (the Theil-Sen estimator), so a few wild readings can't drag it far.
import ./units { Rate, Reading }

// How far back the readings go. A longer window is steadier, but slower to notice a turn.
pub const window = 30m

// A reading that comes sooner than this after the last sample is left out. That keeps a fit to 61
// samples, however fast a probe publishes, and no slope is taken over a mere instant.
const min_spacing = 30s

// Over less time than this, a probe's noise would pass for a steep trend.
const min_span = 3m

pub type Trend {
  pub readonly samples: List<Reading> = [],  // oldest first
  pub readonly rate: Rate? = none,           // none until the samples span enough time
}

pub fn Trend.new() -> Trend { Trend {} }

pub fn Trend.add(edit self, reading: Reading) {
  if @samples.last() is some(last) and reading.at - last.at < min_spacing { return }
  @samples.retain(sample => reading.at - sample.at <= window)
  @samples.push(reading)
  @rate = fit(@samples)
}

fn fit(samples: [Reading]) -> Rate? {
  if (try samples.last()).at - samples[0].at < min_span { return none }
  median(pairwise_slopes(samples))
}

fn pairwise_slopes(samples: [Reading]) -> List<Rate> {
  var slopes = List<Rate>()
  for i, later in samples {
    for earlier in samples[..i] { slopes.push(slope(earlier, later)) }
  }

  slopes
}

// Slopes are rounded down, here and in `median`, so that rounding never makes a warning late.
fn slope(earlier: Reading, later: Reading) -> Rate {
  thousandths = (later.oxygen.units - earlier.oxygen.units) * 10
  Rate.units((thousandths * 1h.micros()).floor_div((later.at - earlier.at).micros()))
}

fn median(slopes: [Rate]) -> Rate {
  sorted = slopes.sorted()
  lower = sorted[(sorted.size - 1) / 2]
  upper = sorted[sorted.size / 2]
  Rate.units((lower.units + upper.units).floor_div(2))
}
