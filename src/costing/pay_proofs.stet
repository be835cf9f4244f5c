// Lemmas about the rules in pay_rules.stet: how paid seconds add up over a period, a shift, a run
// and a week, and that the order in which shifts are listed changes none of it.
part of pay_rules

import ./periods { Period }
import ./sheet_rules { is_possible_shift }
import ./sheets { Workweek }
import ./spans { are_in_order }

proof fn paid_grows(start: Int, sooner: Int, later: Int, shift: Shift, policy: Policy) {
  require sooner <= later
  claim paid_between(start, later, shift, policy)
    == paid_between(start, sooner, shift, policy)
      + paid_between(max(start, sooner), later, shift, policy)
}

pub proof fn paid_in_period(start: Int, end: Int, period: Period, shift: Shift, policy: Policy) {
  spec span = period.span

  require is_possible_shift(shift),
    period.is_true_to(shift, policy),
    span.is_within(shift.extent(policy))
  require end <= span.end

  claim paid_between(start, end, shift, policy)
    == paid_between(start, min(span.start, end), shift, policy)
      + if period.duty is :off_duty_unpaid { 0 } else { max(end - max(span.start, start), 0) }

  prove every time in span.start..span.end {
    is_paid_at(time, shift, policy) == (period.duty is not :off_duty_unpaid)
  }
}

proof fn counts_until(
  end: Int,
  thresholds: Thresholds,
  shift: Shift,
  shifts: [Shift],
  policy: Policy,
) {
  require are_thresholds_among(thresholds, shift, shifts, policy)
  require shift.extent(policy).start <= end <= shift.extent(policy).end
  decreases end - shift.extent(policy).start
  claim paid_as_until(end, :straight, shift, shifts, policy)
    == paid_between(thresholds.start, min(end, thresholds.end), shift, policy)
  claim paid_as_until(end, :double, shift, shifts, policy)
    == paid_between(thresholds.double_from, end, shift, policy)
  claim paid_as_until(end, :straight, shift, shifts, policy)
      + paid_as_until(end, :overtime, shift, shifts, policy)
      + paid_as_until(end, :double, shift, shifts, policy)
    == paid_between(shift.extent(policy).start, end, shift, policy)

  if end > shift.extent(policy).start {
    counts_until(end - 1, thresholds, shift, shifts, policy)
    paid_grows(thresholds.start, end - 1, end, shift, policy)
    paid_grows(thresholds.double_from, end - 1, end, shift, policy)
    paid_grows(shift.extent(policy).start, end - 1, end, shift, policy)
  }
}

spec fn paid_as_until(end: Int, pay: Pay, shift: Shift, shifts: [Shift], policy: Policy) -> Int {
  range_list(shift.extent(policy).start, end)
    .count(time => is_paid_at(time, shift, policy) and pay_at(time, shift, shifts, policy) == pay)
}

spec fn regular_until(end: Int, shift: Shift, policy: Policy, carried: Int) -> Int {
  range_list(shift.extent(policy).start, end)
    .count(time => is_paid_at(time, shift, policy) and is_regular_at(time, shift, policy, carried))
}

// Regular time is unbroken, so all that was paid since the shift's start is regular too.
proof fn regular_since_start(end: Int, shift: Shift, policy: Policy, carried: Int) {
  spec start = max(shift.scheduled_start else shift.clocked.start, shift.paid_span(policy).start)

  require shift.extent(policy).start <= end,
    end <= start or is_regular_at(end, shift, policy, carried)
  decreases end - shift.extent(policy).start

  claim regular_until(end, shift, policy, carried) == paid_between(start, end, shift, policy)

  if end > shift.extent(policy).start { regular_since_start(end - 1, shift, policy, carried) }
}

proof fn straight_until(
  end: Int,
  shift: Shift,
  shifts: [Shift],
  policy: Policy,
  workweek: Workweek,
) {
  spec carried = carried_into(shift, shifts, policy)

  require policy.workweek == workweek, shift.extent(policy).start <= end
  decreases end - shift.extent(policy).start

  claim paid_as_until(end, :straight, shift, shifts, policy) == min(
    regular_until(end, shift, policy, carried),
    max(36 * workweek.hours.units - earlier_in_week(shift, shifts, policy), 0),
  )

  if end > shift.extent(policy).start {
    straight_until(end - 1, shift, shifts, policy, workweek)
    if is_regular_at(end - 1, shift, policy, carried) {
      regular_since_start(end - 1, shift, policy, carried)
    }
  }
}

// A shift's thresholds divide its paid time as the rules do, and its straight time is as much of
// its regular time as the week has room for.
pub proof fn counts_of_shift(
  thresholds: Thresholds,
  shift: Shift,
  shifts: [Shift],
  policy: Policy,
  workweek: Workweek,
) {
  spec earlier = earlier_in_week(shift, shifts, policy)
  spec end = shift.extent(policy).end
  spec straight = seconds_paid_as(:straight, shift, shifts, policy)
  spec double = seconds_paid_as(:double, shift, shifts, policy)

  require policy.workweek == workweek, are_thresholds_among(thresholds, shift, shifts, policy)

  claim straight == paid_between(thresholds.start, min(end, thresholds.end), shift, policy)
  claim double == paid_between(thresholds.double_from, end, shift, policy)
  claim straight + seconds_paid_as(:overtime, shift, shifts, policy) + double
    == paid_between(shift.extent(policy).start, end, shift, policy)
  claim straight
    == min(regular_seconds(shift, shifts, policy), max(36 * workweek.hours.units - earlier, 0))

  counts_until(end, thresholds, shift, shifts, policy)
  straight_until(end, shift, shifts, policy, workweek)
}

pub proof fn weeks_are_in_order(workweek: Workweek, count: Int) {
  require 0 <= count <= workweek.weeks.size
  decreases count
  claim are_in_order(workweek.weeks[..count])

  if count > 0 { weeks_are_in_order(workweek, count - 1) }
}

pub spec fn regular_in_week(week: Span, done: [Shift], shifts: [Shift], policy: Policy) -> Int {
  done.sum(shift => if week.covers(shift.start()) {
    regular_seconds(shift, shifts, policy)
  } else {
    0
  })
}

pub proof fn earlier_come_first(
  index: Int,
  week: Span,
  shifts: [Shift],
  policy: Policy,
  workweek: Workweek,
) {
  require policy.workweek == workweek, are_in_order(shifts.map(shift => shift.clocked))
  require 0 <= index < shifts.size, workweek.weeks.has(week), week.covers(shifts[index].start())
  claim earlier_in_week(shifts[index], shifts, policy)
    == regular_in_week(week, shifts[..index], shifts, policy)

  prove every other in shifts[index..] { not is_before(other, shifts[index]) }
}

// Where the shifts are in order, each one's count follows from that of the one before.
pub proof fn carried_from_previous(index: Int, shifts: [Shift], policy: Policy) {
  require are_in_order(shifts.map(shift => shift.clocked)), 0 <= index < shifts.size
  claim carried_into(shifts[index], shifts, policy)
    == if shifts.get(index - 1) is some(previous)
        and shifts[index].paid_span(policy).start - previous.paid_span(policy).end <= 3600 {
          carried_into(previous, shifts, policy) + previous.paid_seconds(policy)
        } else {
          0
        }

  shift = shifts[index]
  if index > 0 and continues_a_run(shift, shifts, policy) {
    last = shifts[index - 1]
    prove every i, other in shifts {
      runs_into(other, shift, shifts, policy)
        == (i == index - 1 or runs_into(other, last, shifts, policy))
    }
  }
}

proof fn carried_in_any_order(shift: Shift, shifts: [Shift], reordered: [Shift], policy: Policy) {
  require is_permutation(shifts, reordered)
  claim carried_into(shift, shifts, policy) == carried_into(shift, reordered, policy)

  prove every other: Shift {
    runs_into(other, shift, shifts, policy) == runs_into(other, shift, reordered, policy)
  }
}

pub proof fn counts_in_any_order(
  shift: Shift,
  shifts: [Shift],
  reordered: [Shift],
  policy: Policy,
) {
  require is_permutation(shifts, reordered)
  claim carried_into(shift, shifts, policy) == carried_into(shift, reordered, policy)
  claim earlier_in_week(shift, shifts, policy) == earlier_in_week(shift, reordered, policy)

  carried_in_any_order(shift, shifts, reordered, policy)
}

proof fn week_in_any_order(
  pay: Pay,
  week: Span,
  shifts: [Shift],
  reordered: [Shift],
  policy: Policy,
) {
  require is_permutation(shifts, reordered)
  claim seconds_in_week(pay, week, shifts, policy) == seconds_in_week(pay, week, reordered, policy)

  prove every shift in shifts {
    seconds_paid_as(pay, shift, shifts, policy) == seconds_paid_as(pay, shift, reordered, policy)
  } by {
    counts_in_any_order(shift, shifts, reordered, policy)
  }
}

pub proof fn weeks_in_any_order(
  rows: Map<Span, PaidTime>,
  shifts: [Shift],
  reordered: [Shift],
  policy: Policy,
) {
  require is_permutation(shifts, reordered), are_weeks_of(rows, shifts, policy)
  claim are_weeks_of(rows, reordered, policy)

  prove every week: Span {
    every pay: Pay {
      seconds_in_week(pay, week, shifts, policy) == seconds_in_week(pay, week, reordered, policy)
    }
  } by {
    week_in_any_order(pay, week, shifts, reordered, policy)
  }
}
