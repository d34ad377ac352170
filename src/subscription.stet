// One worker's interest in one pond, and the rules for what they're told.
import ./outlook { Outlook }
import ./units { LeadTime, Level, Oxygen, Rate }

// How long after a warning the all-clear has to wait. Without it, a noisy reading could turn a
// worker back halfway to the pond.
const all_clear_delay = 10m

pub table Status | is_warning: Bool {
  unknown        | false  // The probe is silent, or has yet to be heard from.
  low            | true   // The reading is below the level.
  falling        | true   // The projected crossing is within the lead time.
  easing         | false  // Neither is so, but it's too soon after a warning to be sure.
  clear          | false
}

pub data Figures { oxygen: Oxygen, age: Duration, rate: Rate?, time_to_cross: Duration? }
pub data Notice { status: Status, figures: Figures? }  // An unknown pond has no figures.

pub type Subscription {
  pub readonly level: Level,
  pub readonly lead_time: LeadTime,
  pub readonly last_told: Status? = none,
  pub readonly warned_at: MonotonicTime? = none,  // the latest warning since the last all-clear
}

pub fn Subscription.new(level: Level, lead_time: LeadTime) -> Subscription {
  Subscription { level, lead_time }
}

pub fn Subscription.status(self, outlook: Outlook?, now: MonotonicTime) -> Status {
  known = outlook else return :unknown
  if known.reading.oxygen < @level { return :low }
  if known.time_to_cross(@level, now) is some(left) and left <= @lead_time { return :falling }

  // The delay runs to the reading and not to now, so that only a new reading can end a warning.
  warned_at = @warned_at else return :clear
  if known.rate is none or known.reading.at - warned_at < all_clear_delay {
    :easing
  } else {
    :clear
  }
}

// Returns what the worker has to be told now. They hear of every change of status, and get every
// new reading unless the pond is clear.
pub fn Subscription.update(
  edit self,
  outlook: Outlook?,
  is_new_reading: Bool,
  now: MonotonicTime,
) -> Notice? {
  status = @status(outlook, now)
  if @last_told == status and (status is :clear or not is_new_reading) { return none }

  @last_told = status
  if status.is_warning { @warned_at = now }
  if status is :clear { @warned_at = none }
  figures = outlook.map(known => Figures {
    oxygen: known.reading.oxygen,
    age: now - known.reading.at,
    rate: known.rate,
    time_to_cross: known.time_to_cross(@level, now),
  })

  Notice { status, figures }
}
