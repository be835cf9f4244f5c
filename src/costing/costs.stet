// The library's entry point: `of_sheet` works out what each prototype cost.
import ./accounts { Account }
import ./money
import ./schedules
import ./sheets { Job, Money, Operation, Sheet }

// `machine_seconds` includes setups. `unattended_seconds` is the part of it that was spent cutting
// with nobody tending, whether that was planned or the machinist was away or setting up.
pub data Cost {
  setup_seconds: Int = 0,
  tending_seconds: Int = 0,
  machine_seconds: Int = 0,
  unattended_seconds: Int = 0,
  wages: Money = 0,
  premium: Money = 0,
  machines: Money = 0,
}

pub fn Cost.total(self) -> Money { @wages + @premium + @machines }

pub data JobCost { job: Job, cost: Cost }
pub data Prototype { name: Text, jobs: List<JobCost> }

pub fn Prototype.cost(self) -> Cost {
  costs = @jobs.map(line => line.cost)
  Cost {
    setup_seconds: costs.sum(cost => cost.setup_seconds),
    tending_seconds: costs.sum(cost => cost.tending_seconds),
    machine_seconds: costs.sum(cost => cost.machine_seconds),
    unattended_seconds: costs.sum(cost => cost.unattended_seconds),
    wages: costs.sum(cost => cost.wages),
    premium: costs.sum(cost => cost.premium),
    machines: costs.sum(cost => cost.machines),
  }
}

// `total` is all of the pay and the machine time. The lists are in the sheet's order.
pub data Report { prototypes: List<Prototype>, accounts: List<Account>, total: Money }

// The pay that no prototype is charged for.
pub fn Report.idle_cost(self) -> Money { @accounts.sum(account => account.idle_cost()) }

fn accounts_for(sheet: Sheet) -> List<Account> {
  claim if succeeds {
    result.size == sheet.machinists.size and every i, machinist in sheet.machinists {
      result[i].machinist == machinist
        and result[i].paid_seconds == sheet.paid_seconds(machinist.name)
    }
  }

  rush_jobs = Set.of(sheet.jobs.filter(job => job.is_rush).map(job => job.name))
  schedules.of_sheet(sheet).map(schedule => accounts.of_schedule(schedule, rush_jobs))
}

// A cut counts as unattended until `charge_labor` takes off the time that it was watched.
fn Cost.charge_machine(edit self, operation: Operation, price: Money) {
  @machines += price
  @machine_seconds += operation.span.seconds()
  if operation.attention is not :setup { @unattended_seconds += operation.span.seconds() }
}

fn charge_labor(edit costs: Map<Text, Cost>, account: Account) {
  for job, labor in account.jobs {
    edit cost = costs[job]
    cost.setup_seconds += labor.setup_seconds
    cost.tending_seconds += labor.tending_seconds
    cost.unattended_seconds -= labor.watched_seconds
    cost.wages += labor.wages
  }

  for charge in account.overtime {
    if charge.job is some(job) { costs[job].premium += charge.premium }
  }
}

// Fails with a `problems.Problem` if the sheet can't have happened.
pub fn of_sheet(sheet: Sheet) -> Report {
  // Job labor plus idle time equals the seconds on each machinist's time cards.
  claim if succeeds {
    result.accounts.size == sheet.machinists.size and every i, account in result.accounts {
      account.machinist == sheet.machinists[i]
        and account.jobs.values().sum(labor => labor.setup_seconds + labor.tending_seconds)
            + account.idle_seconds
          == sheet.paid_seconds(account.machinist.name)
    }
  }

  staff = accounts_for(sheet)
  rates = Map.of(sheet.machines, machine => (machine.name, machine.rate))
  prices = sheet.operations.map(
    operation => money.price(operation.span.seconds(), rates[operation.machine])
  )

  // Every other amount in the report is a part of this one, so none can overflow if this doesn't.
  var total: Money = 0
  for price in prices { total = money.add(total, price) }
  for account in staff {
    total = money.add(total, money.add(account.wages, account.premium))
  }

  var costs = Map.of(sheet.jobs, job => (job.name, Cost {}))
  for index, operation in sheet.operations {
    costs[operation.job].charge_machine(operation, prices[index])
  }

  for account in staff { charge_labor(edit costs, account) }

  lines = sheet.jobs.map(job => JobCost { job, cost: costs[job.name] })
  prototypes =
    lines.group_by(line => line.job.prototype).map((name, jobs) => Prototype { name, jobs })
  Report { prototypes, accounts: staff, total }
}
