// Counts a machinist's straight time week by week, since that can bring a shift's end forward.
pub module

part payroll_proofs

import ./pay_rules {
  Pay, are_thresholds_among, are_weeks_of, carried_into, has_a_week, paid_between, regular_in_week,
  seconds_paid_as,
}
import ./periods
import ./runs
import ./schedules { WorkedShift }
import ./sheet_rules { is_possible_shift }
import ./sheets { Policy, Shift, Workweek }
import ./spans { Span, Time, are_in_order }
import ./thresholds { Thresholds, counts_hours }

// Each paid second is in just one of these, so `overtime_seconds` leaves out double time.
pub data PaidTime { straight_seconds: Int = 0, overtime_seconds: Int = 0, double_seconds: Int = 0 }

// `thresholds` has one item for each shift, in the same order.
internal data Payroll { thresholds: List<Thresholds> = [], weeks: Map<Span, PaidTime> = Map() }

internal fn find_week(shift: Shift, workweek: Workweek) -> Span? {
  claim (result is not none) == any week in workweek.weeks { week.covers(shift.start()) }
  claim if result is some(week) { workweek.weeks.has(week) and week.covers(shift.start()) }

  start = shift.start()
  week = try workweek.weeks.get(workweek.weeks.partition_point(listed => listed.end <= start))
  if week.start <= start { week } else { none }
}

fn week_of(shift: Shift, workweek: Workweek) -> Span {
  proved require any week in workweek.weeks { week.covers(shift.start()) }
  claim workweek.weeks.has(result) and result.covers(shift.start())

  find_week(shift, workweek) else panic("a shift that's been checked has a week")
}

// The weeks need sorting, since a shift may be worked before one that belongs to an earlier week.
fn empty_weeks(worked_shifts: [WorkedShift], workweek: Workweek) -> Map<Span, PaidTime> {
  proved require every worked in worked_shifts {
    any week in workweek.weeks { week.covers(worked.shift.start()) }
  }

  claim every week: Span {
    result.has(week)
      == (workweek.weeks.has(week)
        and any worked in worked_shifts { week.covers(worked.shift.start()) })
  }

  claim every _, row in result { row == PaidTime {} }

  proof pay_rules.weeks_are_in_order(workweek, workweek.weeks.size)
  weeks = worked_shifts.map(worked => week_of(worked.shift, workweek))
  Map.of(weeks.sorted_by(week => week.start), week => (week, PaidTime {}))
}

fn seconds_between(start: Time, end: Time, span: Span) -> Int {
  max(min(span.end, end) - max(span.start, start), 0)
}

fn PaidTime.add_shift(edit self, shift: Shift, thresholds: Thresholds, policy: Policy) {
  proved require is_possible_shift(shift)
  claim has_gained(self, old self, shift.extent(policy).end, shift, thresholds, policy)

  parts = periods.of_shift(shift, policy)
  for index, period in parts {
    spec reached = if index == 0 { shift.extent(policy).start } else { parts[index - 1].span.end }

    invariant has_gained(self, old self, reached, shift, thresholds, policy)

    // The period adds to the straight time, to the double time and to all that's paid.
    proof pay_rules.paid_in_period(
      thresholds.start,
      min(thresholds.end, period.span.end),
      period,
      shift,
      policy,
    )
    proof pay_rules.paid_in_period(thresholds.double_from, period.span.end, period, shift, policy)
    proof pay_rules.paid_in_period(
      shift.extent(policy).start,
      period.span.end,
      period,
      shift,
      policy,
    )
    if period.duty is :off_duty_unpaid { continue }

    straight = seconds_between(thresholds.start, thresholds.end, period.span)
    double = seconds_between(thresholds.double_from, period.span.end, period.span)
    @straight_seconds += straight
    @overtime_seconds += period.span.seconds() - straight - double
    @double_seconds += double
  }
}

// Each shift has a week, and is possible if its hours have to be counted.
internal spec fn can_be_counted(shifts: [Shift], policy: Policy) -> Bool {
  every shift in shifts {
    has_a_week(shift, policy)
      and (is_possible_shift(shift)
        or not counts_hours(policy, carried_into(shift, shifts, policy)))
  }
}

// The shifts are one machinist's, earliest first.
internal fn of_shifts(worked_shifts: [WorkedShift], policy: Policy) -> Payroll {
  spec shifts = worked_shifts.map(worked => worked.shift)

  proved require are_in_order(shifts.map(shift => shift.clocked))
  proved require can_be_counted(shifts, policy)
  claim result.thresholds.size == shifts.size
  claim are_weeks_of(result.weeks, shifts, policy) and every i, shift in shifts {
    are_thresholds_among(result.thresholds[i], shift, shifts, policy)
  }

  carried = runs.carried_seconds(worked_shifts, policy)
  workweek = policy.workweek else return Payroll {
    thresholds: List.filled_by(
      worked_shifts.size,
      i => thresholds.of_shift(worked_shifts[i].shift, policy, earlier: 0, carried: carried[i]),
    ),
  }

  var payroll = Payroll { weeks: empty_weeks(worked_shifts, workweek) }
  proof pay_rules.weeks_are_in_order(workweek, workweek.weeks.size)
  for index, worked in worked_shifts {
    invariant payroll.thresholds.size == index and every i, shift in shifts[..index] {
      are_thresholds_among(payroll.thresholds[i], shift, shifts, policy)
    }

    invariant every span: Span {
      payroll.weeks.has(span)
        == (workweek.weeks.has(span) and any shift in shifts { span.covers(shift.start()) })
    }

    invariant every span in workweek.weeks {
      is_row_after(
        payroll.weeks.get(span) else PaidTime {},
        span,
        shifts[..index],
        shifts,
        policy,
        workweek,
      )
    }

    own = week_of(worked.shift, workweek)
    proof pay_rules.earlier_come_first(index, own, shifts, policy, workweek)
    edit week = payroll.weeks[own]
    thresholds = thresholds.of_shift(worked.shift, policy, week.straight_seconds, carried[index])
    week.add_shift(worked.shift, thresholds, policy)
    proof pay_rules.counts_of_shift(thresholds, worked.shift, shifts, policy, workweek)
    payroll.thresholds.push(thresholds)
  }

  payroll
}
