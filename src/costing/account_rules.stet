// What a machinist's account has to hold, given their shifts and operations. The code can't call
// any of this.
import ./accounts { Account, Labor, OvertimeCharge }
import ./attention { call_of, labor_due }
import ./money { cents_for, worth }
import ./overtime { Overtime }
import ./overtime_rules { is_overtime_of }
import ./pay_rules { are_thresholds_among, are_weeks_of }
import ./schedules { Schedule, WorkedShift }
import ./shares { Rounding, is_share }
import ./sheets { Machinist, Operation, Policy, Sheet, Shift }
import ./slices { TimeSlice, are_slices_of, overlapping }
import ./thresholds { Thresholds }

pub spec type Work = setup | tending

// The labor of one kind that some of a slice's operations give a job.
pub spec fn work_due(
  work: Work,
  job: Text,
  operations: [Operation],
  slice: TimeSlice,
  rounding: Rounding,
) -> Int {
  operations.sum(
    operation => if operation.job == job and (operation.attention is :setup) == (work is :setup) {
      labor_due(operation, slice, rounding)
    } else {
      0
    }
  )
}

// The line is for the charge at that index, or else for the idle time.
pub spec fn is_line_of(line: OvertimeCharge, index: Int, overtime: Overtime) -> Bool {
  if overtime.charges.get(index) is some(charge) {
    line.job == charge.job
      and line.worked_seconds == charge.worked
      and line.charged_seconds == charge.charged
      and line.double_seconds == charge.double
  } else {
    line.job is none
      and line.worked_seconds == overtime.idle
      and line.charged_seconds == overtime.idle
      and line.double_seconds == overtime.idle_double
  }
}

pub spec fn seconds_of(overtime: Overtime) -> Int {
  overtime.charges.sum(charge => charge.charged) + overtime.idle
}

// There's a line for each charge, and then one for any idle time.
pub spec fn are_lines_of(
  lines: [OvertimeCharge],
  overtime: Overtime,
  shift: Shift,
  after: Int,
  is_early: Bool,
) -> Bool {
  lines.size == overtime.charges.size + (if overtime.idle > 0 { 1 } else { 0 })
    and lines.sum(line => line.charged_seconds) == seconds_of(overtime)
    and lines.sum(line => line.double_seconds)
      == overtime.charges.sum(charge => charge.double) + overtime.idle_double
    and every i, line in lines {
      is_line_of(line, i, overtime)
        and line.scheduled_end == shift.scheduled_end
        and line.after == after
        and line.is_early == is_early
    }
}

pub spec fn worth_of(line: OvertimeCharge, machinist: Machinist) -> Int {
  worth(line.charged_seconds, line.double_seconds, machinist.overtime_premium)
}

pub spec fn premium_due(lines: [OvertimeCharge], machinist: Machinist) -> Int {
  cents_for(lines.sum(line => worth_of(line, machinist)), machinist.wage, 1)
}

// A shift's premium is rounded once, and shared by what each line's seconds are worth.
pub spec fn are_priced(
  lines: [OvertimeCharge],
  unpriced: [OvertimeCharge],
  machinist: Machinist,
) -> Bool {
  opaque

  cents = premium_due(unpriced, machinist)
  whole = unpriced.sum(line => worth_of(line, machinist))
  lines.size == unpriced.size
    and lines.sum(line => line.premium.units) == cents
    and every i, line in lines {
      line == OvertimeCharge { ..unpriced[i], premium: line.premium }
        and is_share(line.premium.units, cents, worth_of(line, machinist), whole)
    }
}

// What's worked out for one shift. Of this, an account keeps only the lines.
pub spec data CostedShift {
  shift: Shift,
  thresholds: Thresholds,
  slices: List<TimeSlice>,
  early: Overtime,
  late: Overtime,
  early_lines: List<OvertimeCharge>,
  late_lines: List<OvertimeCharge>,
  lines: List<OvertimeCharge> = [],
}

pub spec fn CostedShift.follows_rules(self, machinist: Machinist, rush_jobs: Set<Text>) -> Bool {
  opaque

  is_overtime_of(@early, @slices, :early, rush_jobs)
    and is_overtime_of(@late, @slices, :late, rush_jobs)
    and are_lines_of(@early_lines, @early, @shift, @shift.clocked.start, is_early: true)
    and are_lines_of(@late_lines, @late, @shift, @thresholds.end, is_early: false)
    and are_priced(@lines, @early_lines + @late_lines, machinist)
}

// `shifts` are all those of the machinist.
pub spec fn are_costed_from(
  costed_shifts: [CostedShift],
  worked_shifts: [WorkedShift],
  shifts: [Shift],
  policy: Policy,
) -> Bool {
  costed_shifts.size == worked_shifts.size and every i, costed in costed_shifts {
    costed.shift == worked_shifts[i].shift
      and are_thresholds_among(costed.thresholds, costed.shift, shifts, policy)
      and are_slices_of(
        costed.slices,
        costed.shift,
        policy,
        costed.thresholds,
        worked_shifts[i].operations,
      )
  }
}

pub spec fn operations_in(shift: Shift, sheet: Sheet) -> [Operation] {
  overlapping(sheet.operations_of(shift.machinist), shift.clocked)
}

pub spec fn CostedShift.is_true_to(self, sheet: Sheet) -> Bool {
  are_thresholds_among(@thresholds, @shift, sheet.shifts_of(@shift.machinist), sheet.policy)
    and are_slices_of(@slices, @shift, sheet.policy, @thresholds, operations_in(@shift, sheet))
}

pub spec fn work_due_in(slices: [TimeSlice], work: Work, job: Text, rounding: Rounding) -> Int {
  slices.sum(slice => work_due(work, job, slice.operations, slice, rounding))
}

pub spec fn seconds_charged(jobs: Map<Text, Labor>, work: Work, job: Text) -> Int {
  labor = jobs.get(job) else return 0
  match work {
    :setup => labor.setup_seconds
    :tending => labor.tending_seconds
  }
}

pub spec fn has_work_of(jobs: Map<Text, Labor>, costed_shifts: [CostedShift], work: Work) -> Bool {
  every job: Text {
    costed_shifts.sum(costed => work_due_in(costed.slices, work, job, :down))
      <= seconds_charged(jobs, work, job)
      <= costed_shifts.sum(costed => work_due_in(costed.slices, work, job, :up))
  }
}

// How long a job had someone tending it in a slice, however many machines it ran on.
pub spec fn seconds_tended(job: Text, slice: TimeSlice) -> Int {
  is_tended = any operation in slice.operations {
    operation.job == job and operation.attention is :tending(_) and call_of(operation, slice) > 0
  }

  if is_tended { slice.period.span.seconds() } else { 0 }
}

// Rounding each of a job's shares up never gives it more than the time that it was tended.
pub spec fn has_no_extra_tending(jobs: Map<Text, Labor>, costed_shifts: [CostedShift]) -> Bool {
  every job: Text {
    seconds_charged(jobs, :tending, job)
      <= costed_shifts.sum(costed => costed.slices.sum(slice => seconds_tended(job, slice)))
  }
}

// The wages are rounded once, and shared by the seconds.
pub spec fn has_fair_wages(account: Account) -> Bool {
  account.wages.units == cents_for(account.paid_seconds, account.machinist.wage, 100)
    and is_share(
      account.idle_wages.units, account.wages.units, account.idle_seconds, account.paid_seconds,
    )
    and every _, labor in account.jobs {
      is_share(
        labor.wages.units,
        account.wages.units,
        labor.setup_seconds + labor.tending_seconds,
        account.paid_seconds,
      )
    }
}

pub spec fn most_premium(machinist: Machinist, shift: Shift, policy: Policy) -> Int {
  claim result >= 0

  percent = max(machinist.overtime_premium, if policy.double_time_after is none { 0 } else { 100 })
  cents_for(shift.paid_span(policy).seconds(), machinist.wage, percent)
}

// What the shifts would earn, in cents, if all of each paid span were at the highest premium.
pub spec fn most_pay(machinist: Machinist, shifts: [Shift], policy: Policy) -> Int {
  opaque

  claim result >= 0

  cents_for(shifts.sum(shift => shift.paid_span(policy).seconds()), machinist.wage, 100)
    + shifts.sum(shift => most_premium(machinist, shift, policy))
}

pub spec data History { costed_shifts: List<CostedShift>, rush_jobs: Set<Text> }

pub spec fn History.is_true_to(self, sheet: Sheet, machinist: Text) -> Bool {
  (every name: Text { @rush_jobs.has(name) == sheet.is_rush(name) })
    and is_permutation(@costed_shifts.map(costed => costed.shift), sheet.shifts_of(machinist))
    and every costed in @costed_shifts { costed.is_true_to(sheet) }
}

pub spec fn History.explains(self, account: Account) -> Bool {
  opaque

  has_work_of(account.jobs, @costed_shifts, :setup)
    and has_work_of(account.jobs, @costed_shifts, :tending)
    and has_no_extra_tending(account.jobs, @costed_shifts)
    and account.paid_seconds
      == @costed_shifts.sum(costed => costed.slices.sum(slice => slice.period.paid_seconds()))
    and has_fair_wages(account)
    and account.overtime == @costed_shifts.flat_map(costed => costed.lines)
    and every costed in @costed_shifts { costed.follows_rules(account.machinist, @rush_jobs) }
}

// All that's known of an account, in terms of its schedule. costs.stet restates it for the sheet.
pub spec fn is_account_of(
  account: Account,
  schedule: Schedule,
  rush_jobs: Set<Text>,
  policy: Policy,
) -> Bool {
  shifts = schedule.worked_shifts.map(worked => worked.shift)
  account.machinist == schedule.machinist
    and account.paid_seconds
      == schedule.worked_shifts.sum(worked => worked.shift.paid_seconds(policy))
    and are_weeks_of(account.weeks, shifts, policy)
    and account.wages >= 0
    and account.premium >= 0
    and account.wages.units + account.premium.units <= most_pay(schedule.machinist, shifts, policy)
    and any history: History {
      identical(history.rush_jobs, rush_jobs)
        and are_costed_from(history.costed_shifts, schedule.worked_shifts, shifts, policy)
        and history.explains(account)
    }
}

pub spec fn follows_rules(account: Account, sheet: Sheet) -> Bool {
  opaque

  any history: History {
    history.is_true_to(sheet, account.machinist.name) and history.explains(account)
  }
}
