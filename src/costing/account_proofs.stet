// Lemmas for the claims on accounts, and what stays true as their shifts are added.
part of accounts

import ./account_rules { are_costed_from, has_no_extra_tending, has_work_of, seconds_of, worth_of }
import ./overtime_rules { is_overtime_of, paid_overtime }
import ./shares { is_share }
import ./sheets { Operation }
import ./thresholds { Stage }

proof fn worth_adds_up(lines: [OvertimeCharge], machinist: Machinist) {
  claim lines.sum(line => worth_of(line, machinist)) == money.worth(
    lines.sum(line => line.charged_seconds),
    lines.sum(line => line.double_seconds),
    machinist.overtime_premium,
  )

  if lines.size > 0 { worth_adds_up(lines[..lines.size - 1], machinist) }
}

proof fn shared_by_worth(
  cents: [Int],
  weights: [Int],
  total: Int,
  lines: [OvertimeCharge],
  machinist: Machinist,
) {
  spec scale = if machinist.overtime_premium >= 100 { machinist.overtime_premium } else { 1 }
  spec whole = lines.sum(line => worth_of(line, machinist))

  require cents.size == lines.size, weights.size == lines.size
  require every i, line in lines {
    weights[i] * scale == worth_of(line, machinist)
      and is_share(cents[i], total, weights[i], weights.sum())
  }

  claim every i, line in lines { is_share(cents[i], total, worth_of(line, machinist), whole) }

  sum_scaled(weights, scale, weight => weight, weight => weight * scale)
  prove every i, line in lines { is_share(cents[i], total, worth_of(line, machinist), whole) } by {
    shares.scaling_changes_nothing(total, weights[i], weights.sum(), scale)
  }
}

// Every paid second of overtime is charged once.
internal proof fn stage_is_charged(
  overtime: Overtime,
  slices: [TimeSlice],
  stage: Stage,
  rush_jobs: Set<Text>,
) {
  spec double = paid_overtime(slices, stage, true)

  require is_overtime_of(overtime, slices, stage, rush_jobs)

  claim seconds_of(overtime) == paid_overtime(slices, stage, false) + double
  claim overtime.charges.sum(charge => charge.double) + overtime.idle_double == double
}

// There's double time only if the policy has it.
spec fn has_no_stray_double(thresholds: Thresholds, shift: Shift, policy: Policy) -> Bool {
  policy.double_time_after is not none or thresholds.double_from >= shift.extent(policy).end
}

proof fn overtime_is_limited(
  sliced: [TimeSlice],
  shift: Shift,
  thresholds: Thresholds,
  operations: [Operation],
  policy: Policy,
) {
  spec double = paid_overtime(sliced, :early, true) + paid_overtime(sliced, :late, true)
  spec plain = paid_overtime(sliced, :early, false) + paid_overtime(sliced, :late, false)
  spec paid = sliced.sum(slice => slice.period.paid_seconds())

  require are_slices_of(sliced, shift, policy, thresholds, operations),
    has_no_stray_double(thresholds, shift, policy)

  claim 0 <= plain + double <= paid
  claim if policy.double_time_after is none { double == 0 }

  if policy.double_time_after is none {
    prove every slice in sliced { not slice.is_double }
  }
}

proof fn premium_is_limited(
  lines: [OvertimeCharge],
  shift: Shift,
  machinist: Machinist,
  policy: Policy,
) {
  spec seconds = lines.sum(line => line.charged_seconds)
  spec double = lines.sum(line => line.double_seconds)

  require 0 <= double <= seconds <= shift.paid_span(policy).seconds()
  require double == 0 or policy.double_time_after is not none

  claim 0 <= premium_due(lines, machinist) <= most_premium(machinist, shift, policy)

  worth_adds_up(lines, machinist)
}

proof fn shift_premium_is_limited(
  costed: CostedShift,
  operations: [Operation],
  machinist: Machinist,
  rush_jobs: Set<Text>,
  policy: Policy,
) {
  spec shift = costed.shift
  spec lines = costed.early_lines + costed.late_lines

  require are_slices_of(costed.slices, shift, policy, costed.thresholds, operations)
  require costed.slices.sum(slice => slice.period.paid_seconds()) == shift.paid_seconds(policy)
  require has_no_stray_double(costed.thresholds, shift, policy)
  require is_overtime_of(costed.early, costed.slices, :early, rush_jobs)
  require is_overtime_of(costed.late, costed.slices, :late, rush_jobs)
  require are_lines_of(costed.early_lines, costed.early, shift, shift.clocked.start, is_early: true)
  require are_lines_of(costed.late_lines, costed.late, shift, costed.thresholds.end, false)

  claim 0 <= premium_due(lines, machinist) <= most_premium(machinist, shift, policy)

  overtime_is_limited(costed.slices, shift, costed.thresholds, operations, policy)
  stage_is_charged(costed.early, costed.slices, :early, rush_jobs)
  stage_is_charged(costed.late, costed.slices, :late, rush_jobs)
  prove shift.paid_seconds(policy) <= shift.paid_span(policy).seconds()
  prove lines.sum(line => line.charged_seconds)
    == seconds_of(costed.early) + seconds_of(costed.late)
  premium_is_limited(lines, shift, machinist, policy)
}

// The account has gained one shift's time, labor and lines of overtime.
spec fn has_gained(now: Account, was: Account, costed: CostedShift, policy: Policy) -> Bool {
  seconds = now.paid_seconds - was.paid_seconds
  seconds == costed.shift.paid_seconds(policy)
    and seconds == costed.slices.sum(slice => slice.period.paid_seconds())
    and 0 <= seconds <= costed.shift.paid_span(policy).seconds()
    and now.overtime == was.overtime + costed.lines
    and 0
      <= now.premium.units - was.premium.units
      <= most_premium(was.machinist, costed.shift, policy)
    and (if has_no_wages(was) { has_no_wages(now) })
    and (every work: Work {
      every job: Text {
        work_due_in(costed.slices, work, job, :down)
          <= seconds_charged(now.jobs, work, job) - seconds_charged(was.jobs, work, job)
          <= work_due_in(costed.slices, work, job, :up)
      }
    })
    and every job: Text {
      seconds_charged(now.jobs, :tending, job) - seconds_charged(was.jobs, :tending, job)
        <= costed.slices.sum(slice => seconds_tended(job, slice))
    }
}

spec fn has_no_wages(account: Account) -> Bool {
  account.wages == 0 and every _, labor in account.jobs { labor.wages == 0 }
}

// The account holds the schedule's first shifts, which `done` describes, but no wages yet.
spec fn is_account_so_far(
  account: Account,
  done: [CostedShift],
  schedule: Schedule,
  rush_jobs: Set<Text>,
  policy: Policy,
) -> Bool {
  if done.size > schedule.worked_shifts.size { return false }

  first = schedule.worked_shifts[..done.size]
  are_costed_from(done, first, schedule.worked_shifts.map(worked => worked.shift), policy)
    and (every costed in done { costed.follows_rules(schedule.machinist, rush_jobs) })
    and account.paid_seconds == first.sum(worked => worked.shift.paid_seconds(policy))
    and account.paid_seconds
      == done.sum(costed => costed.slices.sum(slice => slice.period.paid_seconds()))
    and has_work_of(account.jobs, done, :setup)
    and has_work_of(account.jobs, done, :tending)
    and has_no_extra_tending(account.jobs, done)
    and has_no_wages(account)
    and account.overtime == done.flat_map(costed => costed.lines)
    and 0 <= account.paid_seconds <= first.sum(worked => worked.shift.paid_span(policy).seconds())
    and 0
      <= account.premium.units
      <= first.sum(worked => most_premium(schedule.machinist, worked.shift, policy))
}

proof fn wages_are_part_of_pay(
  account: Account,
  done: [CostedShift],
  schedule: Schedule,
  rush_jobs: Set<Text>,
  policy: Policy,
) {
  require is_account_so_far(account, done, schedule, rush_jobs, policy)
  require done.size == schedule.worked_shifts.size
  claim money.cents_for(account.paid_seconds, schedule.machinist.wage, 100) + account.premium.units
    <= most_pay(schedule.machinist, schedule.worked_shifts.map(worked => worked.shift), policy)

  money.longer_costs_no_less(
    account.paid_seconds,
    schedule.worked_shifts.sum(worked => worked.shift.paid_span(policy).seconds()),
    schedule.machinist.wage,
    100,
  )
}
