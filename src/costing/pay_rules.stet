// The README's rules on how each second is paid, written for claims. The code can't call any of
// this.
import ./sheets { Shift }
import ./thresholds { Thresholds }

pub spec fn is_paid_at(time: Int, shift: Shift) -> Bool {
  shift.clocked.covers(time)
    and not any rest in shift.breaks { rest.span.covers(time) and not rest.is_paid }
}

pub spec fn is_straight_at(time: Int, shift: Shift) -> Bool {
  (shift.scheduled_start else shift.clocked.start) <= time < shift.scheduled_end
}

pub spec fn are_thresholds_of(thresholds: Thresholds, shift: Shift) -> Bool {
  thresholds.start == max(shift.scheduled_start else shift.clocked.start, shift.clocked.start)
    and thresholds.start <= thresholds.end
    and every time in shift.clocked.start..shift.clocked.end {
      (thresholds.start <= time < thresholds.end) == is_straight_at(time, shift)
    }
}
