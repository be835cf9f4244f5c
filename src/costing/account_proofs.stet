// Lemmas for the claims in accounts.stet.
part of accounts

import ./account_rules { worth_of }
import ./overtime_rules { is_overtime_of, paid_overtime }
import ./shares { is_share }
import ./sheets { Operation }
import ./thresholds { Stage, Thresholds }

proof fn worth_adds_up(lines: [OvertimeCharge], machinist: Machinist) {
  claim lines.sum(line => worth_of(line, machinist)) == money.worth(
    lines.sum(line => line.charged_seconds),
    lines.sum(line => line.double_seconds),
    machinist.overtime_premium,
  )

  if lines.size > 0 { worth_adds_up(lines[..lines.size - 1], machinist) }
}

proof fn shared_by_worth(
  cents: [Int],
  weights: [Int],
  total: Int,
  lines: [OvertimeCharge],
  machinist: Machinist,
) {
  spec scale = if machinist.overtime_premium >= 100 { machinist.overtime_premium } else { 1 }
  spec whole = lines.sum(line => worth_of(line, machinist))

  require cents.size == lines.size, weights.size == lines.size
  require every i, line in lines {
    weights[i] * scale == worth_of(line, machinist)
      and is_share(cents[i], total, weights[i], weights.sum())
  }

  claim every i, line in lines { is_share(cents[i], total, worth_of(line, machinist), whole) }

  sum_scaled(weights, scale, weight => weight, weight => weight * scale)
  prove every i, line in lines { is_share(cents[i], total, worth_of(line, machinist), whole) } by {
    shares.scaling_changes_nothing(total, weights[i], weights.sum(), scale)
  }
}

// Every paid second of overtime is charged once.
internal proof fn stage_is_charged(
  overtime: Overtime,
  slices: [TimeSlice],
  stage: Stage,
  rush_jobs: Set<Text>,
) {
  spec double = paid_overtime(slices, stage, true)

  require is_overtime_of(overtime, slices, stage, rush_jobs)

  claim seconds_of(overtime) == paid_overtime(slices, stage, false) + double
  claim overtime.charges.sum(charge => charge.double) + overtime.idle_double == double
}

proof fn overtime_is_limited(
  sliced: [TimeSlice],
  shift: Shift,
  thresholds: Thresholds,
  operations: [Operation],
  shifts: [Shift],
  policy: Policy,
) {
  spec double = paid_overtime(sliced, :early, true) + paid_overtime(sliced, :late, true)
  spec plain = paid_overtime(sliced, :early, false) + paid_overtime(sliced, :late, false)
  spec paid = sliced.sum(slice => slice.period.paid_seconds())

  require are_slices_of(sliced, shift, policy, thresholds, operations),
    are_thresholds_among(thresholds, shift, shifts, policy)

  claim 0 <= plain + double <= paid
  claim if policy.double_time_after is none { double == 0 }

  if policy.double_time_after is none {
    prove every slice in sliced { not slice.is_double }
  }
}

proof fn premium_is_limited(
  lines: [OvertimeCharge],
  shift: Shift,
  machinist: Machinist,
  policy: Policy,
) {
  spec seconds = lines.sum(line => line.charged_seconds)
  spec double = lines.sum(line => line.double_seconds)

  require 0 <= double <= seconds <= shift.paid_span(policy).seconds()
  require double == 0 or policy.double_time_after is not none

  claim 0 <= premium_due(lines, machinist) <= most_premium(machinist, shift, policy)

  worth_adds_up(lines, machinist)
}

proof fn premiums_are_part_of_pay(schedule: Schedule, index: Int, policy: Policy) {
  spec machinist = schedule.machinist

  require 0 <= index < schedule.worked_shifts.size

  claim schedule.worked_shifts[..index].sum(worked => most_premium(machinist, worked.shift, policy))
      + most_premium(machinist, schedule.worked_shifts[index].shift, policy)
    <= most_pay(machinist, schedule.worked_shifts.map(worked => worked.shift), policy)
}
