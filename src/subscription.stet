// One worker's interest in one pond, and the rules for its notices. A notice is made here whether
// or not it's then sent: a lost subscription's go nowhere, and a quiet worker does without some.
import ./outlook { Outlook }
import ./units { LeadTime, Level, Oxygen, Rate }

// How long the readings have to stay good before the all-clear. Without it, a noisy reading, or a
// probe that's out of the water, could turn a worker back halfway to the pond.
const all_clear_delay = 10m

// Stands for a worker's name. Every change to a pond copies its subscriptions, and that's several
// times slower if each holds a text.
pub type WorkerId = distinct Int

pub table Status | is_warning: Bool | is_alarmed: Bool {
  unknown        | false            | true  // The probe is silent, or has yet to be heard from.
  low            | true             | true  // The reading is below the level.
  falling        | true             | true  // The projected crossing is within the lead time.
  easing         | false            | true  // Neither is so, but it's too soon after a warning to be sure.
  unsure         | false            | false  // No warning stands, but no fresh trend shows that none is near.
  clear          | false            | false
}

pub data Figures { oxygen: Oxygen, age: Duration, rate: Rate?, time_to_cross: Duration? }

pub data Notice {
  status: Status,
  figures: Figures?,         // An unknown pond has none.
  is_routine: Bool = false,  // It's a repeat that a quiet worker can do without.
}

// How far a worker is from the all-clear. A good reading is one that brings them no warning.
pub type Recovery =
  | not_needed            // No warning awaits its all-clear.
  | not_begun             // There's been no good reading since the last warning or `unknown`.
  | begun(MonotonicTime)  // The first good reading since then was taken at this time.

// Whether this has made less progress toward the all-clear than `other` has.
pub fn Recovery.is_behind(self, other: Recovery) -> Bool {
  match self {
    :not_needed => false
    :not_begun => other is not :not_begun
    :begun(start) => other is :not_needed or (other is :begun(earlier) and earlier < start)
  }
}

// A notice that was made, sent or not, and when the reading in it was taken.
pub data PastNotice { status: Status, reading_at: MonotonicTime?, is_new_reading: Bool }

pub type Subscription {
  pub readonly worker: WorkerId,
  pub readonly level: Level,
  pub readonly lead_time: LeadTime,
  pub readonly last_status: Status? = none,  // that of its latest notice
  pub readonly recovery: Recovery = :not_needed,
  pub readonly history: ProofOnly<List<PastNotice>> = proof_only([]),  // every notice, for claims
}
  // Nobody is told `clear` until each of their warnings has been followed by ten good minutes.
  claim if @last_status == :clear { has_recovered(@history) }

  // A warning isn't forgotten before its all-clear.
  claim if @last_status is some(:low | :falling | :easing) { @recovery is not :not_needed }
  claim match @recovery {
    :not_needed => has_recovered(@history)
    :not_begun => true
    :begun(start) => any first in 0..@history.size {
      is_good_run(@history, first, @history.size - 1, start)
    }
  }

// Whether the notice at `first` was for a new reading taken at `start`, and none from there to
// `last` was a warning or `unknown`.
spec fn is_good_run(history: [PastNotice], first: Int, last: Int, start: MonotonicTime) -> Bool {
  0 <= first <= last < history.size
    and history[first].is_new_reading
    and history[first].reading_at == start
    and every i in first..=last { history[i].status is not :low | :falling | :unknown }
}

// Whether every warning is followed by good readings that span ten minutes.
spec fn has_recovered(history: [PastNotice]) -> Bool {
  every warning in 0..history.size {
    if history[warning].status.is_warning {
      any first in warning..history.size {
        any last in first..history.size {
          history[first].reading_at is some(start)
            and is_good_run(history, first, last, start)
            and history[last].reading_at is some(end)
            and end - start >= 10m
        }
      }
    }
  }
}

// A new subscription takes over its forerunner's warnings, and its progress toward the all-clear.
pub fn Subscription.new(
  worker: WorkerId,
  level: Level,
  lead_time: LeadTime,
  forerunner: Subscription?,
) -> Subscription {
  claim result.worker == worker and result.level == level and result.lead_time == lead_time
  claim result.last_status is none
  claim match forerunner {
    some(earlier) => result.recovery == earlier.recovery and result.history == earlier.history
    none => result.recovery is :not_needed
  }

  match forerunner {
    some(earlier) => Subscription { ..earlier, worker, level, lead_time, last_status: none }
    none => Subscription { worker, level, lead_time }
  }
}

pub fn Subscription.is_alarmed(self) -> Bool { @last_status is some(status) and status.is_alarmed }

// Whether an earlier warning still stands in the way of the all-clear.
spec fn Subscription.is_too_soon(self, known: Outlook) -> Bool {
  @recovery is not :not_needed
    and not (@recovery is :begun(start)
      and known.has_fresh_trend
      and known.reading.at - start >= all_clear_delay)
}

// Whether this is no nearer its all-clear than `earlier` is, or else that one's is due.
pub spec fn Subscription.waits_for(self, earlier: Subscription, outlook: Outlook?) -> Bool {
  match earlier.recovery {
    :not_needed => true
    :not_begun => @recovery is :not_begun
    :begun(first) => match @recovery {
      :not_needed => outlook is some(known) and not earlier.is_too_soon(known)
      :not_begun => true
      :begun(start) => start >= first
    }
  }
}

// Whether this is a true thing to tell the worker. A warning is true exactly when the crossing is
// within their lead time, so `easing`, `unsure` and `clear` never are then.
pub spec fn Subscription.is_true(
  self,
  status: Status,
  outlook: Outlook?,
  now: MonotonicTime,
) -> Bool {
  known = outlook else return status is :unknown
  status is not :unknown
    and (status is :low) == (known.reading.oxygen < @level)
    and status.is_warning == known.crosses_within(@level, @lead_time, now)
    and (status.is_warning or (status is :easing) == @is_too_soon(known))
    and (status.is_warning or status is :easing or (status is :clear) == known.has_fresh_trend)
}

pub spec fn Subscription.is_informed(self, outlook: Outlook?, now: MonotonicTime) -> Bool {
  @last_status is some(status) and @is_true(status, outlook, now)
}

// Whether these are the pond's latest reading, its age, the trend, and the crossing of `level`.
pub spec fn describes(
  figures: Figures?,
  outlook: Outlook?,
  level: Level,
  now: MonotonicTime,
) -> Bool {
  known = outlook else return figures is none
  figures is some(given)
    and given.oxygen == known.reading.oxygen
    and given.age == now - known.reading.at
    and given.rate == known.rate
    and known.crosses_in(level, given.time_to_cross, now)
}

// Whether `notice` accounts for the step from `before` to this: a subscription changes only by a
// notice, which is true in every part, and has a new status or a new reading. A new reading brings
// one unless the pond was clear and still is.
pub spec fn Subscription.results_from(
  self,
  before: Subscription,
  notice: Notice?,
  outlook: Outlook?,
  is_new_reading: Bool,
  now: MonotonicTime,
) -> Bool {
  made = notice else return self == before and (@last_status == :clear or not is_new_reading)
  @worker == before.worker
    and @level == before.level
    and @lead_time == before.lead_time
    and @last_status == made.status
    and (before.last_status != made.status or (is_new_reading and made.status is not :clear))
    and made.is_routine == (before.last_status == made.status and made.status is :falling | :easing)
    and match made.status {
      :low | :falling => @recovery is :not_begun
      :unknown => @recovery
        == if before.recovery is :not_needed { before.recovery } else { :not_begun }
      :easing if is_new_reading and before.recovery is :not_begun =>
        @recovery is :begun(start) and outlook?.reading.at == start
      :easing => @recovery == before.recovery
      :unsure | :clear => @recovery is :not_needed
    }
    and @history
      == before.history
        + [PastNotice { status: made.status, reading_at: outlook?.reading.at, is_new_reading }]
    and before.is_true(made.status, outlook, now)
    and describes(made.figures, outlook, @level, now)
}

pub fn Subscription.status(self, outlook: Outlook?, now: MonotonicTime) -> Status {
  claim @is_true(result, outlook, now)

  known = outlook else return :unknown
  if known.reading.oxygen < @level { return :low }
  if known.time_to_cross(@level, now) is some(left) and left <= @lead_time { return :falling }

  // The delay runs to the reading and not to now, so that only a new reading can end a warning.
  match @recovery {
    :not_needed => if known.has_fresh_trend { :clear } else { :unsure }
    :begun(start) if known.has_fresh_trend and known.reading.at - start >= all_clear_delay => :clear
    :not_begun | :begun(_) => :easing
  }
}

// Returns the notice that's due now, if any. There's one for every change of status, and for every
// new reading unless the pond is clear.
pub fn Subscription.update(
  edit self,
  outlook: Outlook?,
  is_new_reading: Bool,
  now: MonotonicTime,
) -> Notice? {
  claim @is_informed(outlook, now)
  claim @results_from(old self, result, outlook, is_new_reading, now)

  status = @status(outlook, now)
  if @last_status == status and (status is :clear or not is_new_reading) { return none }

  // A reading below the level is always forwarded, so it's never routine. Nor is `unsure`, since
  // the numbers are then all that a worker has to go by.
  is_routine = @last_status == status and status is :falling | :easing
  @last_status = status
  @history =
    proof_only(@history + [PastNotice { status, reading_at: outlook?.reading.at, is_new_reading }])
  match status {
    :low | :falling => @recovery = :not_begun
    :unknown => if @recovery is :begun(_) { @recovery = :not_begun }
    :easing => if is_new_reading and @recovery is :not_begun and outlook is some(known) {
      @recovery = :begun(known.reading.at)
    }
    :unsure => {}
    :clear => @recovery = :not_needed
  }

  figures = outlook.map(known => Figures {
    oxygen: known.reading.oxygen,
    age: now - known.reading.at,
    rate: known.rate,
    time_to_cross: known.time_to_cross(@level, now),
  })

  Notice { status, figures, is_routine }
}
