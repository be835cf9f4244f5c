// Adds up where one machinist's paid time went, and what it cost.
pub module

part account_entries, account_proofs

import ./account_rules {
  CostedShift, History, has_no_extra_tending, has_work_of, most_pay, most_premium, seconds_of,
}
import ./checks
import ./money
import ./overtime { Overtime }
import ./pay_rules { are_thresholds_among, are_weeks_of, has_a_week }
import ./payroll { PaidTime }
import ./schedules { Schedule, WorkedShift }
import ./sheet_rules { is_possible_shift }
import ./sheets { Machinist, Money, Policy, Shift }
import ./slices { TimeSlice, are_slices_of }
import ./spans { Span, Time, are_in_order }

// What a job took from its machinists. `watched_seconds` is machine time and not labor: it's how
// long the job ran while someone was tending it.
pub data Labor {
  setup_seconds: Int = 0,
  tending_seconds: Int = 0,
  watched_seconds: Int = 0,
  wages: Money = 0,
}

// A job's part in the overtime of the shift that was to end at `scheduled_end`. With no job, it's
// the overtime that was idle, which the shop pays for. Early overtime was worked `after` clocking
// in, and the rest `after` the moment that stands for the shift's end. `double_seconds` is the part
// of `charged_seconds` that's double time.
pub data OvertimeCharge {
  scheduled_end: Time,
  after: Time,
  is_early: Bool = false,
  job: Text?,
  worked_seconds: Int,
  charged_seconds: Int,
  double_seconds: Int = 0,
  premium: Money = 0,
}

// `wages` pays for every second at the plain rate, and `premium` is the extra for overtime. With a
// workweek, `weeks` has each week that holds a shift's start, earliest first.
pub type Account {
  pub readonly machinist: Machinist,
  pub readonly paid_seconds: Int = 0,
  pub readonly idle_seconds: Int = 0,
  pub readonly jobs: Map<Text, Labor> = Map(),
  pub readonly wages: Money = 0,
  pub readonly idle_wages: Money = 0,
  pub readonly premium: Money = 0,
  pub readonly overtime: List<OvertimeCharge> = [],
  pub readonly weeks: Map<Span, PaidTime> = Map(),
}
  // Job labor plus idle time equals the paid seconds exactly.
  claim @jobs.values().sum(labor => labor.setup_seconds + labor.tending_seconds) + @idle_seconds
    == @paid_seconds
  // Every cent is charged once.
  claim @jobs.values().sum(labor => labor.wages.units) + @idle_wages.units == @wages.units
  claim @overtime.sum(charge => charge.premium.units) == @premium.units

pub spec fn Account.labor_on(self, job: Text) -> Labor { @jobs.get(job) else Labor {} }

pub fn Account.job_seconds(self) -> Int {
  @jobs.values().sum(labor => labor.setup_seconds + labor.tending_seconds)
}

pub fn Account.overtime_seconds(self) -> Int { @overtime.sum(charge => charge.worked_seconds) }

pub spec fn premium_cents(charges: [OvertimeCharge], job: Text?) -> Int {
  charges.sum(charge => if charge.job == job { charge.premium.units } else { 0 })
}

// The pay that no job is charged for.
pub fn Account.idle_cost(self) -> Money {
  claim result.units == @idle_wages.units + premium_cents(@overtime, none)

  @idle_wages + @overtime.filter(charge => charge.job is none).sum(charge => charge.premium)
}

internal spec fn are_costed_from(
  costed_shifts: [CostedShift],
  worked_shifts: [WorkedShift],
  shifts: [Shift],
  policy: Policy,
) -> Bool {
  costed_shifts.size == worked_shifts.size and every i, costed in costed_shifts {
    costed.shift == worked_shifts[i].shift
      and are_thresholds_among(costed.thresholds, costed.shift, shifts, policy)
      and are_slices_of(
        costed.slices,
        costed.shift,
        policy,
        costed.thresholds,
        worked_shifts[i].operations,
      )
  }
}

internal fn of_schedule(schedule: Schedule, rush_jobs: Set<Text>, policy: Policy) -> Account {
  claim if succeeds {
    result.machinist == schedule.machinist
      and result.paid_seconds
        == schedule.worked_shifts.sum(worked => worked.shift.paid_seconds(policy))
  }

  spec shifts = schedule.worked_shifts.map(worked => worked.shift)
  proved require are_in_order(shifts.map(shift => shift.clocked))

  spec is_possible = every worked in schedule.worked_shifts {
    is_possible_shift(worked.shift) and has_a_week(worked.shift, policy)
  }

  claim if is_possible { succeeds or fails :amount_too_large } else { fails }

  claim if succeeds { are_weeks_of(result.weeks, shifts, policy) }

  spec most = most_pay(schedule.machinist, shifts, policy)
  claim if is_possible and money.fits(most) { succeeds }
  claim if succeeds {
    result.wages >= 0 and result.premium >= 0 and result.wages.units + result.premium.units <= most
  }

  claim if succeeds {
    any history: History {
      identical(history.rush_jobs, rush_jobs)
        and are_costed_from(history.costed_shifts, schedule.worked_shifts, shifts, policy)
        and history.explains(result)
    }
  }

  checks.check_for_payroll(schedule.worked_shifts, policy)
  counted = payroll.of_shifts(schedule.worked_shifts, policy)
  var account = Account { machinist: schedule.machinist, weeks: take counted.weeks }
  spec var costed_shifts: List<CostedShift> = []
  for index, worked in schedule.worked_shifts {
    invariant account.paid_seconds
      == schedule.worked_shifts[..index].sum(done => done.shift.paid_seconds(policy))
    invariant are_costed_from(costed_shifts, schedule.worked_shifts[..index], shifts, policy)
    invariant account.paid_seconds
      == costed_shifts.sum(done => done.slices.sum(slice => slice.period.paid_seconds()))
    invariant has_work_of(account.jobs, costed_shifts, :setup)
      and has_work_of(account.jobs, costed_shifts, :tending)
    invariant has_no_extra_tending(account.jobs, costed_shifts)
    invariant account.overtime == costed_shifts.flat_map(done => done.lines)
    invariant every done in costed_shifts { done.follows_rules(schedule.machinist, rush_jobs) }
    invariant 0
      <= account.paid_seconds
      <= schedule.worked_shifts[..index].sum(done => done.shift.paid_span(policy).seconds())
    invariant 0
      <= account.premium.units
      <= schedule.worked_shifts[..index].sum(
        done => most_premium(schedule.machinist, done.shift, policy)
      )

    prove if is_possible { is_possible_shift(worked.shift) }
    checks.check_shift(worked.shift)
    thresholds = counted.thresholds[index]
    sliced = slices.of_shift(worked.shift, policy, thresholds, worked.operations)
    account.add_slices(sliced)
    proof overtime_is_limited(sliced, worked.shift, thresholds, worked.operations, shifts, policy)
    early = overtime.of_shift(sliced, :early, rush_jobs)
    late = overtime.of_shift(sliced, :late, rush_jobs)
    proof stage_is_charged(early, sliced, :early, rush_jobs)
    proof stage_is_charged(late, sliced, :late, rush_jobs)
    early_lines = lines_of(early, worked.shift, worked.shift.clocked.start, is_early: true)
    late_lines = lines_of(late, worked.shift, thresholds.end, is_early: false)
    spec unpriced = (early_lines, late_lines)
    prove worked.shift.paid_seconds(policy) <= worked.shift.paid_span(policy).seconds()
    prove (early_lines + late_lines).sum(line => line.charged_seconds)
      == seconds_of(early) + seconds_of(late)
    proof premium_is_limited(early_lines + late_lines, worked.shift, schedule.machinist, policy)
    prove schedule.worked_shifts[..index].sum(
      done => most_premium(schedule.machinist, done.shift, policy)
    ) + most_premium(schedule.machinist, worked.shift, policy) <= most by {
      premiums_are_part_of_pay(schedule, index, policy)
    }

    spec first_line = account.overtime.size
    account.add_overtime(early_lines + late_lines)
    spec costed_shifts = costed_shifts + [
      CostedShift {
        shift: worked.shift,
        thresholds: thresholds,
        slices: sliced,
        early,
        late,
        early_lines: unpriced.0,
        late_lines: unpriced.1,
        lines: account.overtime[first_line..],
      },
    ]
  }

  proof money.longer_costs_no_less(
    account.paid_seconds,
    schedule.worked_shifts.sum(worked => worked.shift.paid_span(policy).seconds()),
    schedule.machinist.wage,
    100,
  )
  account.share_wages()
  prove History { costed_shifts, rush_jobs }.explains(account)
  account
}
