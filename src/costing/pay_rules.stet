// The README's rules on how each second is paid, written for claims. The code can't call any of
// this.
part pay_proofs

import ./payroll { PaidTime }
import ./sheets { Policy, Shift }
import ./spans { Span }
import ./thresholds { Thresholds }

pub spec fn is_paid_at(time: Int, shift: Shift, policy: Policy) -> Bool {
  shift.paid_span(policy).covers(time)
    and not any rest in shift.breaks { rest.span.covers(time) and not rest.is_paid }
}

pub spec fn paid_between(start: Int, end: Int, shift: Shift, policy: Policy) -> Int {
  range_list(start, end).count(time => is_paid_at(time, shift, policy))
}

spec fn is_before(one: Shift, other: Shift) -> Bool { one.clocked.start < other.clocked.start }

// The shift's pay begins at most an hour after the previous one's ended. Here and below, `shifts`
// are all those of the shift's machinist, in any order.
spec fn continues_a_run(shift: Shift, shifts: [Shift], policy: Policy) -> Bool {
  any previous in shifts {
    is_before(previous, shift)
      and shift.paid_span(policy).start - previous.paid_span(policy).end <= 3600
      and not any other in shifts { is_before(previous, other) and is_before(other, shift) }
  }
}

spec fn runs_into(first: Shift, last: Shift, shifts: [Shift], policy: Policy) -> Bool {
  is_before(first, last) and every shift in shifts {
    if is_before(first, shift) and not is_before(last, shift) {
      continues_a_run(shift, shifts, policy)
    }
  }
}

// The paid time of those shifts that came before this one in its run.
pub spec fn carried_into(shift: Shift, shifts: [Shift], policy: Policy) -> Int {
  opaque

  shifts.sum(other => if runs_into(other, shift, shifts, policy) {
    other.paid_seconds(policy)
  } else {
    0
  })
}

// `carried` is the paid time that the shift's run already had. Hours are counted in hundredths, of
// 36 seconds each.
pub spec fn is_double_at(time: Int, shift: Shift, policy: Policy, carried: Int) -> Bool {
  policy.double_time_after is some(hours)
    and carried + paid_between(shift.extent(policy).start, time, shift, policy) >= 36 * hours.units
}

// Regular time is what would be straight time if the week had no limit.
pub spec fn is_regular_at(time: Int, shift: Shift, policy: Policy, carried: Int) -> Bool {
  (shift.scheduled_start else shift.clocked.start) <= time < shift.scheduled_end
    and not is_double_at(time, shift, policy, carried)
}

pub spec fn regular_seconds(shift: Shift, shifts: [Shift], policy: Policy) -> Int {
  carried = carried_into(shift, shifts, policy)
  range_list(shift.extent(policy).start, shift.extent(policy).end)
    .count(time => is_paid_at(time, shift, policy) and is_regular_at(time, shift, policy, carried))
}

pub spec fn has_a_week(shift: Shift, policy: Policy) -> Bool {
  workweek = policy.workweek else return true
  any week in workweek.weeks { week.covers(shift.start()) }
}

pub spec fn share_a_week(one: Shift, other: Shift, policy: Policy) -> Bool {
  policy.workweek is some(workweek)
    and any week in workweek.weeks { week.covers(one.start()) and week.covers(other.start()) }
}

// The regular time of those shifts that came before this one in its week.
pub spec fn earlier_in_week(shift: Shift, shifts: [Shift], policy: Policy) -> Int {
  shifts.sum(other => if is_before(other, shift) and share_a_week(other, shift, policy) {
    regular_seconds(other, shifts, policy)
  } else {
    0
  })
}

// `earlier` is the regular time that the machinist already had in the shift's week.
pub spec fn is_straight_at(
  time: Int,
  shift: Shift,
  policy: Policy,
  earlier: Int,
  carried: Int,
) -> Bool {
  start = max(shift.scheduled_start else shift.clocked.start, shift.paid_span(policy).start)
  is_regular_at(time, shift, policy, carried)
    and if policy.workweek is some(workweek) {
      earlier + paid_between(start, time, shift, policy) < 36 * workweek.hours.units
    } else {
      true
    }
}

pub spec type Pay = straight | overtime | double

pub spec fn pay_at(time: Int, shift: Shift, shifts: [Shift], policy: Policy) -> Pay {
  carried = carried_into(shift, shifts, policy)
  if is_double_at(time, shift, policy, carried) { return :double }
  if is_straight_at(time, shift, policy, earlier_in_week(shift, shifts, policy), carried) {
    :straight
  } else {
    :overtime
  }
}

pub spec fn seconds_paid_as(pay: Pay, shift: Shift, shifts: [Shift], policy: Policy) -> Int {
  range_list(shift.extent(policy).start, shift.extent(policy).end)
    .count(time => is_paid_at(time, shift, policy) and pay_at(time, shift, shifts, policy) == pay)
}

pub spec fn seconds_in_week(pay: Pay, week: Span, shifts: [Shift], policy: Policy) -> Int {
  shifts.sum(shift => if week.covers(shift.start()) {
    seconds_paid_as(pay, shift, shifts, policy)
  } else {
    0
  })
}

// There's a row for just the weeks that have a shift, and none is over the week's hours.
pub spec fn are_weeks_of(rows: Map<Span, PaidTime>, shifts: [Shift], policy: Policy) -> Bool {
  opaque

  workweek = policy.workweek else return rows.is_empty()
  (every week: Span {
    rows.has(week)
      == (workweek.weeks.has(week) and any shift in shifts { week.covers(shift.start()) })
  })
    and every week, row in rows {
      row.straight_seconds == seconds_in_week(:straight, week, shifts, policy)
        and row.overtime_seconds == seconds_in_week(:overtime, week, shifts, policy)
        and row.double_seconds == seconds_in_week(:double, week, shifts, policy)
        and row.straight_seconds <= 36 * workweek.hours.units
    }
}

pub spec fn are_thresholds_of(
  thresholds: Thresholds,
  shift: Shift,
  policy: Policy,
  earlier: Int,
  carried: Int,
) -> Bool {
  thresholds.start
      == max(shift.scheduled_start else shift.clocked.start, shift.paid_span(policy).start)
    and thresholds.start <= thresholds.end
    and every time in shift.extent(policy).start..shift.extent(policy).end {
      (thresholds.start <= time < thresholds.end)
          == is_straight_at(time, shift, policy, earlier, carried)
        and (thresholds.double_from <= time) == is_double_at(time, shift, policy, carried)
    }
}

pub spec fn are_thresholds_among(
  thresholds: Thresholds,
  shift: Shift,
  shifts: [Shift],
  policy: Policy,
) -> Bool {
  opaque

  earlier = earlier_in_week(shift, shifts, policy)
  are_thresholds_of(thresholds, shift, policy, earlier, carried_into(shift, shifts, policy))
}
