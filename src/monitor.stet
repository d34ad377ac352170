// What a pond's probe and aerators have reported, and the outlook that comes of it. It's the same
// for every subscriber.
import ./outlook { Outlook }
import ./trend { Trend }
import ./units { AeratorNumber, AeratorReport, LeadTime, Level, Reading }

// How old a pond's latest reading may get before the pond is unknown. It's no longer than the
// trend's window, or a probe could count as live while its pond never had a trend.
pub type SilenceLimit = Duration where 1s <= it <= trend.window

pub type Monitor {
  pub readonly silence_limit: SilenceLimit,
  pub readonly latest: Reading? = none,
  pub readonly trend: Trend = Trend(),
  pub readonly aerators: Map<AeratorNumber, Bool> = Map(),  // whether each was last reported on
}
  claim every method { @silence_limit == old @silence_limit }

pub fn Monitor.new(silence_limit: SilenceLimit) -> Monitor { Monitor { silence_limit } }

// Whether this is `before` with a new latest reading, which has been given to the trend.
pub spec fn Monitor.has_taken(self, before: Monitor, reading: Reading) -> Bool {
  ends_silence = before.latest is some(last) and reading.at - last.at > before.silence_limit
  @latest == reading
    and @trend.has_taken(before.trend, reading, ends_silence)
    and identical(@aerators, before.aerators)
}

// Whether this is `before` with the aerator's state noted, and an empty trend if that's a switch.
pub spec fn Monitor.has_noted(self, before: Monitor, report: AeratorReport) -> Bool {
  is_switch = before.aerators.get(report.number) != report.is_on
  @latest == before.latest
    and if is_switch {
      @trend.samples.is_empty()
        and @trend.usual_rate is none
        and @trend.rate_since_silence is none
        and @trend.silence_ended is none
    } else {
      @trend == before.trend
    }
    and every number: AeratorNumber {
      @aerators.get(number)
        == if number == report.number { some(report.is_on) } else { before.aerators.get(number) }
    }
}

// A silence is a gap after a reading that's longer than the limit.
fn Monitor.has_fallen_silent(self, now: MonotonicTime) -> Bool {
  @latest is some(last) and now - last.at > @silence_limit
}

pub fn Monitor.add(edit self, reading: Reading) {
  claim @has_taken(old self, reading)

  @trend.add(reading, ends_silence: @has_fallen_silent(reading.at))
  @latest = reading
}

// A switch starts the trend afresh. A report that repeats the last one isn't a switch, or a
// controller that sent its state with every reading would keep the pond from ever having a trend.
pub fn Monitor.note_aerator(edit self, report: AeratorReport) {
  claim @has_noted(old self, report)

  if @aerators.get(report.number) != report.is_on {
    @aerators[report.number] = report.is_on
    @trend = Trend()
  }
}

// It's none while the probe is silent, so nothing can be projected from a stale reading.
pub fn Monitor.outlook(self, now: MonotonicTime) -> Outlook? {
  claim (result is none) == (@latest is not some(latest) or now - latest.at > @silence_limit)
  claim if result is some(known) {
    @latest == known.reading
      and known.has_fresh_trend == (@trend.rate_since_silence is not none)
      and match @trend.rate_since_silence {
        some(since_silence) =>
          @trend.usual_rate is some(usual) and known.rate == min(usual, since_silence)
        none => known.rate == @trend.usual_rate
      }
  }

  // A silence never makes a warning later than the usual trend alone would.
  claim if result is some(known) and known.reading.at <= now {
    every level: Level {
      every lead_time: LeadTime {
        if Outlook { ..known, rate: @trend.usual_rate }.crosses_within(level, lead_time, now) {
          known.crosses_within(level, lead_time, now)
        }
      }
    }
  }

  reading = try @latest
  if @has_fallen_silent(now) { return none }
  Outlook { reading, rate: @trend.rate_in_use(), has_fresh_trend: @trend.is_fresh() }
}
