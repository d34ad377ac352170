// One worker's interest in one pond, and the rules for what they're told.
import ./units { LeadTime, Level, Oxygen, Rate, Reading }

pub type Status =
  | unknown  // There's no reading to go by.
  | low      // The reading is below the level.
  | clear

// What's known of a pond: its latest reading, and its trend if it has one yet.
pub data Outlook { reading: Reading, rate: Rate? }

pub data Figures { oxygen: Oxygen, age: Duration, rate: Rate? }
pub data Notice { status: Status, figures: Figures? }  // An unknown pond has no figures.

pub type Subscription {
  pub readonly level: Level,
  pub readonly lead_time: LeadTime,
  pub readonly last_told: Status? = none,
}

pub fn Subscription.new(level: Level, lead_time: LeadTime) -> Subscription {
  Subscription { level, lead_time }
}

pub fn Subscription.status(self, outlook: Outlook?) -> Status {
  known = outlook else return :unknown
  if known.reading.oxygen < @level { :low } else { :clear }
}

// Returns what the worker has to be told now. They hear of every change of status, and get every
// new reading unless the pond is clear.
pub fn Subscription.update(
  edit self,
  outlook: Outlook?,
  is_new_reading: Bool,
  now: MonotonicTime,
) -> Notice? {
  status = @status(outlook)
  if @last_told == status and (status is :clear or not is_new_reading) { return none }
  @last_told = status
  figures = outlook.map(known => Figures {
    oxygen: known.reading.oxygen,
    age: now - known.reading.at,
    rate: known.rate,
  })

  Notice { status, figures }
}
