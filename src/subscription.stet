// One worker's interest in one pond, and the rules for what they're told.
import ./units { LeadTime, Level, Oxygen, Reading }

pub type Status =
  | unknown  // There's no reading to go by.
  | low      // The reading is below the level.
  | clear

pub data Figures { oxygen: Oxygen, age: Duration }
pub data Notice { status: Status, figures: Figures? }  // An unknown pond has no figures.

pub type Subscription {
  pub readonly level: Level,
  pub readonly lead_time: LeadTime,
  pub readonly last_told: Status? = none,
}

pub fn Subscription.new(level: Level, lead_time: LeadTime) -> Subscription {
  Subscription { level, lead_time }
}

pub fn Subscription.status(self, latest: Reading?) -> Status {
  reading = latest else return :unknown
  if reading.oxygen < @level { :low } else { :clear }
}

// Returns what the worker has to be told now. They hear of every change of status, and get every
// new reading unless the pond is clear.
pub fn Subscription.update(
  edit self,
  latest: Reading?,
  is_new_reading: Bool,
  now: MonotonicTime,
) -> Notice? {
  status = @status(latest)
  if @last_told == status and (status is :clear or not is_new_reading) { return none }
  @last_told = status
  figures = latest.map(reading => Figures { oxygen: reading.oxygen, age: now - reading.at })
  Notice { status, figures }
}
