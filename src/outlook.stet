// Projects when a pond's oxygen will cross a level.
import ./units { Level, Rate, Reading }

// What's known of a pond: its latest reading, and its trend if it has one yet.
pub data Outlook { reading: Reading, rate: Rate? }

// How long until the oxygen reaches the level. It's zero if that time has come, and none if the
// pond isn't heading there. The projection starts from the latest reading and not from the middle
// of the fitted ones, so a sudden drop counts at once.
pub fn Outlook.time_to_cross(self, level: Level, now: MonotonicTime) -> Duration? {
  if @reading.oxygen < level { return 0s }
  rate = try @rate
  if rate >= 0 { return none }

  thousandths = (@reading.oxygen.units - level.units) * 10
  after_reading = 1us * (thousandths * 1h.micros()).ceil_div(-rate.units)
  max(after_reading - (now - @reading.at), 0s)
}
