// Adds up where one machinist's paid time went, and what it cost.
pub module

part account_entries, account_proofs

import ./account_rules { CostedShift, History, is_account_of, most_pay, most_premium }
import ./checks
import ./money
import ./overtime { Overtime }
import ./pay_rules { has_a_week }
import ./payroll { PaidTime }
import ./schedules { Schedule, WorkedShift }
import ./sheet_rules { is_possible_shift }
import ./sheets { Machinist, Money, Policy, Shift }
import ./slices { TimeSlice, are_slices_of }
import ./spans { Span, Time, are_in_order }
import ./thresholds { Thresholds }

// What a job took from its machinists. `watched_seconds` is machine time and not labor: it's how
// long the job ran while someone was tending it.
pub data Labor {
  setup_seconds: Int = 0,
  tending_seconds: Int = 0,
  watched_seconds: Int = 0,
  wages: Money = 0,
}

// A job's part in the overtime of the shift that was to end at `scheduled_end`. With no job, it's
// the overtime that was idle, which the shop pays for. Early overtime was worked `after` clocking
// in, and the rest `after` the shift's straight time ended. `double_seconds` is the part of
// `charged_seconds` that's double time.
pub data OvertimeCharge {
  scheduled_end: Time,
  after: Time,
  is_early: Bool = false,
  job: Text?,
  worked_seconds: Int,
  charged_seconds: Int,
  double_seconds: Int = 0,
  premium: Money = 0,
}

// `wages` pays for every second at the plain rate, and `premium` is the extra for overtime. With a
// workweek, `weeks` has each week that holds a shift's start, earliest first.
pub type Account {
  pub readonly machinist: Machinist,
  pub readonly paid_seconds: Int = 0,
  pub readonly idle_seconds: Int = 0,
  pub readonly jobs: Map<Text, Labor> = Map(),
  pub readonly wages: Money = 0,
  pub readonly idle_wages: Money = 0,
  pub readonly premium: Money = 0,
  pub readonly overtime: List<OvertimeCharge> = [],
  pub readonly weeks: Map<Span, PaidTime> = Map(),
}
  // Job labor plus idle time equals the paid seconds exactly.
  claim @jobs.values().sum(labor => labor.setup_seconds + labor.tending_seconds) + @idle_seconds
    == @paid_seconds
  // Every cent is charged once.
  claim @jobs.values().sum(labor => labor.wages.units) + @idle_wages.units == @wages.units
  claim @overtime.sum(charge => charge.premium.units) == @premium.units

pub spec fn Account.labor_on(self, job: Text) -> Labor { @jobs.get(job) else Labor {} }

pub fn Account.job_seconds(self) -> Int {
  @jobs.values().sum(labor => labor.setup_seconds + labor.tending_seconds)
}

pub fn Account.overtime_seconds(self) -> Int { @overtime.sum(charge => charge.worked_seconds) }

pub spec fn premium_cents(charges: [OvertimeCharge], job: Text?) -> Int {
  charges.sum(charge => if charge.job == job { charge.premium.units } else { 0 })
}

// The pay that no job is charged for.
pub fn Account.idle_cost(self) -> Money {
  claim result.units == @idle_wages.units + premium_cents(@overtime, none)

  @idle_wages + @overtime.filter(charge => charge.job is none).sum(charge => charge.premium)
}

internal fn of_schedule(schedule: Schedule, rush_jobs: Set<Text>, policy: Policy) -> Account {
  spec shifts = schedule.worked_shifts.map(worked => worked.shift)
  spec most = most_pay(schedule.machinist, shifts, policy)
  spec is_possible = every worked in schedule.worked_shifts {
    is_possible_shift(worked.shift) and has_a_week(worked.shift, policy)
  }

  proved require are_in_order(shifts.map(shift => shift.clocked))
  claim if is_possible { succeeds or fails :amount_too_large } else { fails }
  claim if is_possible and money.fits(most) { succeeds }
  claim if succeeds { is_account_of(result, schedule, rush_jobs, policy) }

  checks.check_for_payroll(schedule.worked_shifts, policy)
  counted = payroll.of_shifts(schedule.worked_shifts, policy)
  var account = Account { machinist: schedule.machinist, weeks: take counted.weeks }
  spec var done: List<CostedShift> = []
  for index, worked in schedule.worked_shifts {
    invariant done.size == index and is_account_so_far(account, done, schedule, rush_jobs, policy)

    checks.check_shift(worked.shift)
    costed = account.add_shift(worked, counted.thresholds[index], rush_jobs, policy)
    spec done = done + [costed]
  }

  proof wages_are_part_of_pay(account, done, schedule, rush_jobs, policy)
  account.share_wages()
  prove History { costed_shifts: done, rush_jobs }.explains(account)
  account
}

// Slices a shift, finds who caused its overtime, and enters both. What it returns is only for the
// proofs.
fn Account.add_shift(
  edit self,
  worked: WorkedShift,
  thresholds: Thresholds,
  rush_jobs: Set<Text>,
  policy: Policy,
) -> ProofOnly<CostedShift> {
  spec most = old @premium.units + most_premium(old @machinist, worked.shift, policy)

  proved require is_possible_shift(worked.shift), @premium >= 0
  proved require has_no_stray_double(thresholds, worked.shift, policy)
  claim succeeds or (fails :amount_too_large and not money.fits(most))
  claim if succeeds {
    result.shift == worked.shift
      and result.thresholds == thresholds
      and are_slices_of(result.slices, worked.shift, policy, thresholds, worked.operations)
      and result.follows_rules(@machinist, rush_jobs)
      and has_gained(self, old self, result, policy)
  }

  shift = worked.shift
  sliced = slices.of_shift(shift, policy, thresholds, worked.operations)
  early = overtime.of_shift(sliced, :early, rush_jobs)
  late = overtime.of_shift(sliced, :late, rush_jobs)
  early_lines = lines_of(early, shift, shift.clocked.start, is_early: true)
  late_lines = lines_of(late, shift, thresholds.end, is_early: false)

  spec unpriced = CostedShift {
    shift,
    thresholds,
    slices: sliced,
    early,
    late,
    early_lines,
    late_lines,
  }

  proof shift_premium_is_limited(unpriced, worked.operations, @machinist, rush_jobs, policy)

  @add_slices(sliced)
  @add_overtime(early_lines + late_lines)
  proof_only(CostedShift { ..unpriced, lines: @overtime[(old @overtime).size..] })
}
