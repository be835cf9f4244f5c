// What the loops in payroll.stet keep true.
part of payroll

// The row has gained the shift's paid time, as far as `until`.
spec fn has_gained(
  now: PaidTime,
  was: PaidTime,
  until: Int,
  shift: Shift,
  thresholds: Thresholds,
  policy: Policy,
) -> Bool {
  straight = now.straight_seconds - was.straight_seconds
  double = now.double_seconds - was.double_seconds
  straight == paid_between(thresholds.start, min(until, thresholds.end), shift, policy)
    and double == paid_between(thresholds.double_from, until, shift, policy)
    and straight + double + now.overtime_seconds - was.overtime_seconds
      == paid_between(shift.extent(policy).start, until, shift, policy)
}

spec fn done_in_week(pay: Pay, week: Span, done: [Shift], shifts: [Shift], policy: Policy) -> Int {
  done.sum(shift => if week.covers(shift.start()) {
    seconds_paid_as(pay, shift, shifts, policy)
  } else {
    0
  })
}

// The row is right for the shifts that are done, out of all the machinist's shifts.
spec fn is_row_after(
  row: PaidTime,
  week: Span,
  done: [Shift],
  shifts: [Shift],
  policy: Policy,
  workweek: Workweek,
) -> Bool {
  row.straight_seconds == done_in_week(:straight, week, done, shifts, policy)
    and row.overtime_seconds == done_in_week(:overtime, week, done, shifts, policy)
    and row.double_seconds == done_in_week(:double, week, done, shifts, policy)
    and row.straight_seconds
      == min(regular_in_week(week, done, shifts, policy), 36 * workweek.hours.units)
}
