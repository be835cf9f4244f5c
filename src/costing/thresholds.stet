// Finds the moments at which a shift's pay changes.
import ./pay_rules { are_thresholds_of, paid_between }
import ./periods
import ./sheet_rules { is_possible_shift }
import ./sheets { Policy, Shift, seconds_in }
import ./spans { Time }

// The time before a shift's straight time and after it is overtime.
pub type Stage = early | straight | late

// Straight time runs from `start` to `end`, as far as the machinist is paid. The week's hours or
// double time can bring that `end` before the shift's own. A shift with no double time has
// `double_from` at the end of its extent.
pub data Thresholds { start: Time, end: Time, double_from: Time }

pub fn Thresholds.stage_at(self, time: Time) -> Stage {
  if time < @start { :early } else if time < @end { :straight } else { :late }
}

// Returns the first moment at which that many seconds have been paid since `start`, or else the
// end of the shift's extent.
fn time_when_paid(seconds: Int, start: Time, shift: Shift, policy: Policy) -> Time {
  proved require is_possible_shift(shift)
  claim if seconds > 0 {
    every time in shift.extent(policy).start..shift.extent(policy).end {
      (result <= time) == (paid_between(start, time, shift, policy) >= seconds)
    }
  }

  // Once the seconds have been paid, they stay paid.
  prove every later: Int {
    every sooner: Int {
      if sooner <= later {
        paid_between(start, sooner, shift, policy) <= paid_between(start, later, shift, policy)
      }
    }
  }

  var left = seconds
  parts = periods.of_shift(shift, policy)
  for index, period in parts {
    spec reached = if index == 0 { shift.extent(policy).start } else { parts[index - 1].span.end }

    invariant left == seconds - paid_between(start, reached, shift, policy)
      and (seconds <= 0 or left > 0)

    prove every time in period.span.start..=period.span.end {
      paid_between(start, time, shift, policy)
        == seconds
          - left
          + if period.duty is :off_duty_unpaid {
            0
          } else {
            max(time - max(period.span.start, start), 0)
          }
    } by {
      pay_rules.paid_in_period(start, time, period, shift, policy)
    }

    from = max(period.span.start, start)
    if period.duty is :off_duty_unpaid or period.span.end <= from { continue }
    if left <= period.span.end - from { return from + left }
    left -= period.span.end - from
  }

  shift.extent(policy).end
}

// Whether a shift's thresholds can depend on how many of its hours are paid.
pub spec fn counts_hours(policy: Policy, carried: Int) -> Bool {
  policy.workweek is not none
    or (policy.double_time_after is some(hours) and carried < 36 * hours.units)
}

// `earlier` is the straight time that the machinist already has in the shift's week, and `carried`
// is the paid time that they already have in its run.
pub fn of_shift(shift: Shift, policy: Policy, earlier: Int = 0, carried: Int = 0) -> Thresholds {
  proved require is_possible_shift(shift) or not counts_hours(policy, carried)
  claim are_thresholds_of(result, shift, policy, earlier, carried)

  double_from = if policy.double_time_after is some(hours) {
    (left, first) = (seconds_in(hours) - carried, shift.extent(policy).start)
    if left > 0 { time_when_paid(left, first, shift, policy) } else { first }
  } else {
    shift.extent(policy).end
  }

  start = max(shift.start(), shift.paid_span(policy).start)
  var end = min(shift.scheduled_end, double_from)
  if policy.workweek is some(workweek) {
    left = seconds_in(workweek.hours) - earlier
    end = if left > 0 { min(end, time_when_paid(left, start, shift, policy)) } else { start }
  }

  Thresholds { start, end: max(end, start), double_from }
}
