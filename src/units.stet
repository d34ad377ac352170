// The quantities that the other modules share.

// Dissolved oxygen, in mg/L.
pub type Concentration = Decimal(2)

// What a probe may report. One that has drifted can read a little under zero in water with no
// oxygen, and that reading matters most of all. Anything outside this range is a fault code.
pub type Oxygen = Concentration where -5 <= it <= 100

// The concentration that a worker doesn't want a pond to fall below.
pub type Level = Concentration where 0 < it <= 100

// How long a worker needs to reach a pond.
pub type LeadTime = Duration where 0s <= it <= 24h

// How soon a worker who's going to a pond is due there.
pub type TravelTime = Duration where 0s <= it <= 2h

// How long a worker wants to go without a routine repeat after each notice for a pond.
pub type QuietTime = Duration where 0s <= it <= 1h

// How fast the oxygen changes, in mg/L per hour. It's negative when the oxygen falls. No slope is
// steeper than a probe's whole range, 105 mg/L, in the 30 seconds between a trend's samples.
pub type Rate = Decimal(3) where -12_600 <= it <= 12_600

// A pond's aerators are numbered by the farm.
pub type AeratorNumber = Int where 0 <= it <= 999
pub data AeratorReport { number: AeratorNumber, is_on: Bool }

// A reading is timed by the broker as it arrives, so a probe needs no clock.
pub data Reading { oxygen: Oxygen, at: MonotonicTime }
