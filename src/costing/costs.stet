// The library's entry point: `of_sheet` works out what each prototype cost. It makes each
// machinist's account, prices the machine time, and then charges both to the jobs.
pub module

part cost_proofs, job_costs

import ./account_rules { History, are_costed_from, follows_rules, most_pay }
import ./accounts { Account, Labor, premium_cents }
import ./money
import ./pay_rules { are_weeks_of }
import ./payroll { PaidTime }
import ./problems { Problem }
import ./promises
import ./schedules { Schedule }
import ./sheet_rules { can_be_scheduled, is_possible }
import ./sheets { Job, Machine, Money, Operation, Sheet, Shift }
import ./spans { Span, are_apart }

// `machine_seconds` includes setups. `unattended_seconds` is the part of it that was spent cutting
// with nobody tending, whether that was planned or the machinist was away or setting up.
pub data Cost {
  setup_seconds: Int = 0,
  tending_seconds: Int = 0,
  machine_seconds: Int = 0,
  unattended_seconds: Int = 0,
  wages: Money = 0,
  premium: Money = 0,
  machines: Money = 0,
}

pub fn Cost.total(self) -> Money {
  claim result.units == @wages.units + @premium.units + @machines.units

  @wages + @premium + @machines
}

spec fn Cost.labor_seconds(self) -> Int { @setup_seconds + @tending_seconds }

spec fn Cost.pay_cents(self) -> Int { @wages.units + @premium.units }

pub data JobCost { job: Job, cost: Cost }
pub data Prototype { name: Text, jobs: List<JobCost> }

pub fn Prototype.cost(self) -> Cost {
  claim result.setup_seconds == @jobs.sum(line => line.cost.setup_seconds)
  claim result.tending_seconds == @jobs.sum(line => line.cost.tending_seconds)
  claim result.wages.units == @jobs.sum(line => line.cost.wages.units)
  claim result.premium.units == @jobs.sum(line => line.cost.premium.units)
  claim result.machines.units == @jobs.sum(line => line.cost.machines.units)

  costs = @jobs.map(line => line.cost)
  Cost {
    setup_seconds: costs.sum(cost => cost.setup_seconds),
    tending_seconds: costs.sum(cost => cost.tending_seconds),
    machine_seconds: costs.sum(cost => cost.machine_seconds),
    unattended_seconds: costs.sum(cost => cost.unattended_seconds),
    wages: costs.sum(cost => cost.wages),
    premium: costs.sum(cost => cost.premium),
    machines: costs.sum(cost => cost.machines),
  }
}

// `total` is all of the pay and the machine time. The lists are in the sheet's order.
pub data Report { prototypes: List<Prototype>, accounts: List<Account>, total: Money }

// The pay that no prototype is charged for.
pub fn Report.idle_cost(self) -> Money {
  claim result.units == idle_cents(@accounts)

  @accounts.sum(account => account.idle_cost())
}

spec fn idle_cents(staff: [Account]) -> Int {
  staff.sum(account => account.idle_wages.units + premium_cents(account.overtime, none))
}

spec fn paid_cents(staff: [Account]) -> Int {
  staff.sum(account => account.wages.units + account.premium.units)
}

spec fn sum_over_jobs(prototypes: [Prototype], part: fn(Cost) -> Int) -> Int {
  prototypes.sum(prototype => prototype.jobs.sum(line => part(line.cost)))
}

// A job's labor and premium are what the machinists' accounts charge to it.
spec fn Cost.is_charged_by(self, staff: [Account], job: Text) -> Bool {
  @setup_seconds == staff.sum(account => account.labor_on(job).setup_seconds)
    and @tending_seconds == staff.sum(account => account.labor_on(job).tending_seconds)
    and @wages.units == staff.sum(account => account.labor_on(job).wages.units)
    and @premium.units == staff.sum(account => premium_cents(account.overtime, job))
}

// A job's machine time is that of its operations, and each is priced at its own machine's rate.
spec fn Cost.has_machines_of(
  self,
  job: Text,
  operations: [Operation],
  machines: [Machine],
) -> Bool {
  @machine_seconds == operations.sum(operation => if operation.job == job {
    operation.span.seconds()
  } else {
    0
  })
    and @machines.units == operations.sum(operation => if operation.job == job {
      machine_cents(operation, machines)
    } else {
      0
    })
}

spec fn machine_cents(operation: Operation, machines: [Machine]) -> Int {
  claim result >= 0

  used = machines.first_where(machine => machine.name == operation.machine) else return 0
  money.cents_for(operation.span.end - operation.span.start, used.rate, 100)
}

spec fn are_machine_prices(prices: [Money], sheet: Sheet) -> Bool {
  prices.size == sheet.operations.size and every i, operation in sheet.operations {
    prices[i].units == machine_cents(operation, sheet.machines)
  }
}

// What the sheet would cost, in cents, if all of each paid span were at the highest premium.
spec fn most_cost(sheet: Sheet) -> Int {
  sheet.machinists.sum(
    machinist => most_pay(machinist, sheet.shifts_of(machinist.name), sheet.policy)
  ) + sheet.operations.sum(operation => machine_cents(operation, sheet.machines))
}

pub fn of_sheet(sheet: Sheet) -> Report fails Problem {
  // A sheet that can't have happened is refused, and any other is costed unless it overflows.
  claim if is_possible(sheet) { succeeds or fails :amount_too_large } else { fails }
  claim if is_possible(sheet) and money.fits(most_cost(sheet)) { succeeds }

  // The next three follow from the first. They stay because they state a harm without
  // `is_possible`, so they'd catch a mistake in it.
  //
  // A sheet is never costed if someone tends an operation for none of which they were clocked in.
  claim if succeeds {
    every operation in sheet.operations {
      if operation.attention is :tending(_) { promises.has_its_machinist(operation, sheet) }
    }
  }

  // A sheet is never costed if two of one shift's four times are 24 hours or more apart, and so no
  // shift is paid for that long.
  claim if succeeds {
    every shift in sheet.shifts {
      not shift.has_times_a_day_apart() and shift.paid_span(sheet.policy).seconds() < 86_400
    }
  }

  // Nobody is paid for two shifts at once.
  claim if succeeds {
    every machinist in sheet.machinists {
      are_apart(sheet.shifts_of(machinist.name).map(shift => shift.paid_span(sheet.policy)))
    }
  }

  // Job labor plus idle time equals the seconds on each machinist's time cards.
  claim if succeeds {
    result.accounts.size == sheet.machinists.size and every i, account in result.accounts {
      account.machinist == sheet.machinists[i]
        and account.jobs.values().sum(labor => labor.setup_seconds + labor.tending_seconds)
            + account.idle_seconds
          == sheet.paid_seconds(account.machinist.name)
    }
  }

  // Each machinist's labor, overtime and pay are shared as the rules say, for the sheet's slices.
  claim if succeeds {
    every account in result.accounts { follows_rules(account, sheet) }
  }

  // Each week has the straight time, overtime and double time of the shifts that were to start in
  // it, whatever their punches, and no more straight time than its hours.
  claim if succeeds {
    every account in result.accounts {
      are_weeks_of(account.weeks, sheet.shifts_of(account.machinist.name), sheet.policy)
    }
  }

  // Counted second by second, no job is charged for time that it can't have taken. This follows
  // from `follows_rules`, and stays as a check on those rules.
  claim if succeeds {
    every account in result.accounts { promises.are_kept(account, sheet) }
  }

  // The prototypes and the idle time account for every paid second, every cent of pay and the
  // total.
  claim if succeeds {
    sum_over_jobs(result.prototypes, cost => cost.labor_seconds())
        == result.accounts.sum(account => account.paid_seconds - account.idle_seconds)
      and sum_over_jobs(result.prototypes, cost => cost.pay_cents()) + idle_cents(result.accounts)
        == paid_cents(result.accounts)
      and sum_over_jobs(result.prototypes, cost => cost.machines.units)
          + paid_cents(result.accounts)
        == result.total.units
  }

  // Each job is listed under its own prototype, with its machines and what the accounts charge it.
  claim if succeeds {
    every job in sheet.jobs {
      any prototype in result.prototypes {
        any line in prototype.jobs { line.job == job }
      }
    }
  }

  claim if succeeds {
    every prototype in result.prototypes {
      every line in prototype.jobs {
        line.job.prototype == prototype.name
          and line.cost.is_charged_by(result.accounts, line.job.name)
          and line.cost.has_machines_of(line.job.name, sheet.operations, sheet.machines)
      }
    }
  }

  staff = accounts_for(sheet)
  proof promises_are_kept(staff, sheet)
  prices = machine_prices(sheet)

  // Every other amount in the report is a part of this one, so none can overflow if this doesn't.
  total = total_of(prices, staff)
  lines = job_costs(sheet, prices, staff)
  Report { prototypes: by_prototype(lines), accounts: staff, total }
}

fn accounts_for(sheet: Sheet) -> List<Account> {
  claim if succeeds {
    result.size == sheet.machinists.size and every i, machinist in sheet.machinists {
      result[i].machinist == machinist
        and result[i].paid_seconds == sheet.paid_seconds(machinist.name)
    }
  }

  claim if is_possible(sheet) { succeeds or fails :amount_too_large } else { fails }
  claim if succeeds {
    every account in result {
      follows_rules(account, sheet)
        and are_weeks_of(account.weeks, sheet.shifts_of(account.machinist.name), sheet.policy)
    }
  }

  claim if is_possible(sheet) and money.fits(most_cost(sheet)) { succeeds }
  claim if succeeds {
    every account in result {
      account.wages >= 0
        and account.premium >= 0
        and account.wages.units + account.premium.units
          <= most_pay(account.machinist, sheet.shifts_of(account.machinist.name), sheet.policy)
    }
  }

  rush_jobs = Set.of(sheet.jobs.filter(job => job.is_rush).map(job => job.name))
  scheduled = schedules.of_sheet(sheet)
  proof schedules_have_the_shifts(sheet, scheduled)
  proof accounts_are_the_sheets(sheet, scheduled, rush_jobs)
  scheduled.map(schedule => accounts.of_schedule(schedule, rush_jobs, sheet.policy))
}

fn machine_prices(sheet: Sheet) -> List<Money> {
  proved require sheet.machines.all_distinct(machine => machine.name)
  claim succeeds or fails :amount_too_large
  claim if money.fits(most_cost(sheet)) { succeeds }
  claim if succeeds { are_machine_prices(result, sheet) }

  rates = Map.of(sheet.machines, machine => (machine.name, machine.rate))
  sheet.operations.map(operation => money.price(operation.span.seconds(), rates[operation.machine]))
}

fn total_of(prices: [Money], staff: [Account]) -> Money {
  proved require every price in prices { price >= 0 }
  proved require every account in staff { account.wages >= 0 and account.premium >= 0 }

  spec cents = prices.sum(price => price.units) + paid_cents(staff)
  claim if money.fits(cents) { succeeds and result.units == cents } else { fails :amount_too_large }

  var total: Money = 0
  for price in prices { total = money.add(total, price) }

  for account in staff {
    total = money.add(total, money.add(account.wages, account.premium))
  }

  total
}
