// Projects when a pond's oxygen will cross a level.
import ./units { LeadTime, Level, Rate, Reading }

// What's known of a pond: its latest reading, the rate of the trend in use if there's one yet, and
// whether that trend is fresh. src/trend.stet explains those terms.
pub data Outlook { reading: Reading, rate: Rate?, has_fresh_trend: Bool }

// Whether the pond is below the level, or falling along a line that's at or below it by `ahead`
// from now. The sides are in thousandths of a mg/L, times the microseconds in an hour.
pub spec fn Outlook.crosses_within(
  self,
  level: Level,
  ahead: Duration,
  now: MonotonicTime,
) -> Bool {
  if @reading.oxygen < level { return true }
  rate = @rate else return false
  elapsed = (now - @reading.at).micros() + ahead.micros()
  rate < 0
    and @reading.oxygen.units * 36_000_000_000 + rate.units * elapsed
      <= level.units * 36_000_000_000
}

// Whether `left` is the shortest time within which the pond crosses the level, or is none because
// it never will. The clock doesn't go backward, so this says nothing of a time before the reading.
pub spec fn Outlook.crosses_in(self, level: Level, left: Duration?, now: MonotonicTime) -> Bool {
  if now < @reading.at { return true }
  ahead = left else return @reading.oxygen >= level and not (@rate is some(rate) and rate < 0)
  ahead >= 0s
    and @crosses_within(level, ahead, now)
    and (ahead == 0s or not @crosses_within(level, ahead - 1us, now))
}

// How long until the oxygen reaches the level. It's zero if that time has come, and none if the
// pond isn't heading there. The projection starts from the latest reading and not from the middle
// of the fitted ones, so a sudden drop counts at once.
pub fn Outlook.time_to_cross(self, level: Level, now: MonotonicTime) -> Duration? {
  claim @crosses_in(level, result, now)
  claim every lead_time: LeadTime {
    (result is some(left) and left <= lead_time) == @crosses_within(level, lead_time, now)
  }

  if @reading.oxygen < level { return 0s }
  rate = try @rate
  if rate >= 0 { return none }

  thousandths = (@reading.oxygen.units - level.units) * 10
  after_reading = 1us * (thousandths * 1h.micros()).ceil_div(-rate.units)
  max(after_reading - (now - @reading.at), 0s)
}
