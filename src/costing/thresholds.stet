// Finds the moments at which a shift's pay changes.
import ./pay_rules
import ./periods
import ./sheets { Shift }
import ./spans { Time }

// The time before a shift's straight time and after it is overtime.
pub type Stage = early | straight | late

// Straight time runs from `start` to `end`, as far as the machinist is clocked in and paid.
pub data Thresholds { start: Time, end: Time }

pub fn Thresholds.stage_at(self, time: Time) -> Stage {
  if time < @start { :early } else if time < @end { :straight } else { :late }
}

pub fn of_shift(shift: Shift) -> Thresholds {
  claim if periods.is_possible_shift(shift) { pay_rules.are_thresholds_of(result, shift) }

  Thresholds { start: max(shift.start(), shift.clocked.start), end: shift.scheduled_end }
}
