// The README's rules on how each second is paid, written for claims. The code can't call any of
// this.
import ./sheets { Policy, Shift }
import ./thresholds { Thresholds }

pub spec fn is_paid_at(time: Int, shift: Shift) -> Bool {
  shift.clocked.covers(time)
    and not any rest in shift.breaks { rest.span.covers(time) and not rest.is_paid }
}

pub spec fn paid_between(start: Int, end: Int, shift: Shift) -> Int {
  range_list(start, end).count(time => is_paid_at(time, shift))
}

pub spec fn is_double_at(time: Int, shift: Shift, policy: Policy) -> Bool {
  policy.double_time_after is some(hours)
    and paid_between(shift.clocked.start, time, shift) >= 36 * hours.units
}

pub spec fn is_straight_at(time: Int, shift: Shift, policy: Policy) -> Bool {
  (shift.scheduled_start else shift.clocked.start) <= time < shift.scheduled_end
    and not is_double_at(time, shift, policy)
}

pub spec fn are_thresholds_of(thresholds: Thresholds, shift: Shift, policy: Policy) -> Bool {
  thresholds.start == max(shift.scheduled_start else shift.clocked.start, shift.clocked.start)
    and thresholds.start <= thresholds.end
    and every time in shift.clocked.start..shift.clocked.end {
      (thresholds.start <= time < thresholds.end) == is_straight_at(time, shift, policy)
        and (thresholds.double_from <= time) == is_double_at(time, shift, policy)
    }
}
