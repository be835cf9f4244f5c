// Charges the machine time and the machinists' accounts to the jobs, and groups those by prototype.
part of costs

// Returns the jobs in the sheet's order.
fn job_costs(sheet: Sheet, prices: [Money], staff: [Account]) -> List<JobCost> {
  proved require sheet.jobs.all_distinct(job => job.name), are_machine_prices(prices, sheet)
  claim result.size == sheet.jobs.size and every i, job in sheet.jobs { result[i].job == job }
  claim every line in result {
    line.cost.is_charged_by(staff, line.job.name)
      and line.cost.has_machines_of(line.job.name, sheet.operations, sheet.machines)
  }

  claim result.sum(line => line.cost.pay_cents()) + idle_cents(staff) == paid_cents(staff)
  claim result.sum(line => line.cost.machines.units) == prices.sum(price => price.units)
  claim result.sum(line => line.cost.labor_seconds())
    == staff.sum(account => account.paid_seconds - account.idle_seconds)

  var costs = Map.of(sheet.jobs, job => (job.name, Cost {}))
  for index, operation in sheet.operations {
    invariant costs.keys() == sheet.jobs.map(job => job.name)
    invariant costs.values().sum(cost => cost.pay_cents()) == 0
    invariant costs.values().sum(cost => cost.labor_seconds()) == 0
    invariant costs.values().sum(cost => cost.machines.units)
      == prices[..index].sum(price => price.units)
    invariant every job, cost in costs { cost.is_charged_by([], job) }
    invariant every job, cost in costs {
      cost.has_machines_of(job, sheet.operations[..index], sheet.machines)
    }

    costs[operation.job].charge_machine(operation, prices[index])
  }

  for index, account in staff {
    invariant costs.keys() == sheet.jobs.map(job => job.name)
    invariant costs.values().sum(cost => cost.pay_cents()) + idle_cents(staff[..index])
      == paid_cents(staff[..index])
    invariant costs.values().sum(cost => cost.labor_seconds())
      == staff[..index].sum(done => done.paid_seconds - done.idle_seconds)
    invariant costs.values().sum(cost => cost.machines.units) == prices.sum(price => price.units)
    invariant every job, cost in costs { cost.is_charged_by(staff[..index], job) }
    invariant every job, cost in costs {
      cost.has_machines_of(job, sheet.operations, sheet.machines)
    }

    charge_labor(edit costs, account)
  }

  lines = sheet.jobs.map(job => JobCost { job, cost: costs[job.name] })
  prove lines.map(line => line.cost) == costs.values()
  prove lines.sum(line => line.cost.pay_cents()) == costs.values().sum(cost => cost.pay_cents())
  prove lines.sum(line => line.cost.machines.units)
    == costs.values().sum(cost => cost.machines.units)
  lines
}

// A cut counts as unattended until `charge_labor` takes off the time that it was watched.
fn Cost.charge_machine(edit self, operation: Operation, price: Money) {
  @machines += price
  @machine_seconds += operation.span.seconds()
  if operation.attention is not :setup { @unattended_seconds += operation.span.seconds() }
}

fn charge_labor(edit costs: Map<Text, Cost>, account: Account) {
  claim costs.keys() == (old costs).keys()
  claim costs.values().sum(cost => cost.pay_cents())
      + account.idle_wages.units
      + premium_cents(account.overtime, none)
    == (old costs).values().sum(cost => cost.pay_cents())
      + account.wages.units
      + account.premium.units
  claim costs.values().sum(cost => cost.labor_seconds()) + account.idle_seconds
    == (old costs).values().sum(cost => cost.labor_seconds()) + account.paid_seconds
  claim costs.values().sum(cost => cost.machines.units)
    == (old costs).values().sum(cost => cost.machines.units)

  claim every job, cost in costs {
    (was, labor) = ((old costs)[job], account.labor_on(job))
    cost.setup_seconds == was.setup_seconds + labor.setup_seconds
      and cost.tending_seconds == was.tending_seconds + labor.tending_seconds
      and cost.wages.units == was.wages.units + labor.wages.units
      and cost.premium.units == was.premium.units + premium_cents(account.overtime, job)
      and cost.machine_seconds == was.machine_seconds
      and cost.machines == was.machines
  }

  spec entries = account.jobs.entry_list()
  spec var done = 0
  for job, labor in account.jobs {
    invariant 0 <= done <= entries.size and _rest.entry_list() == entries[done..]
    invariant costs.values().sum(cost => cost.pay_cents())
      == (old costs).values().sum(cost => cost.pay_cents())
        + entries[..done].sum(entry => entry.value.wages.units)
    invariant costs.values().sum(cost => cost.labor_seconds())
      == (old costs).values().sum(cost => cost.labor_seconds())
        + entries[..done].sum(entry => entry.value.setup_seconds + entry.value.tending_seconds)
    invariant every name, now in costs {
      added = if _rest.has(name) { Labor {} } else { account.labor_on(name) }
      (old costs).get(name) is some(was)
        and now.setup_seconds == was.setup_seconds + added.setup_seconds
        and now.tending_seconds == was.tending_seconds + added.tending_seconds
        and now.wages.units == was.wages.units + added.wages.units
        and now.premium == was.premium
        and now.machine_seconds == was.machine_seconds
        and now.machines == was.machines
    }

    spec done += 1
    edit cost = costs[job]
    cost.setup_seconds += labor.setup_seconds
    cost.tending_seconds += labor.tending_seconds
    cost.unattended_seconds -= labor.watched_seconds
    cost.wages += labor.wages
  }

  spec with_wages = costs
  for index, charge in account.overtime {
    invariant costs.values().sum(cost => cost.pay_cents())
        + premium_cents(account.overtime[..index], none)
      == with_wages.values().sum(cost => cost.pay_cents())
        + account.overtime[..index].sum(each => each.premium.units)
    invariant every name, now in costs {
      with_wages.get(name) is some(was)
        and now == Cost { ..was, premium: now.premium }
        and now.premium.units == was.premium.units + premium_cents(account.overtime[..index], name)
    }

    if charge.job is some(job) { costs[job].premium += charge.premium }
  }
}

fn by_prototype(lines: [JobCost]) -> List<Prototype> {
  claim sum_over_jobs(result, cost => cost.pay_cents()) == lines.sum(line => line.cost.pay_cents())
  claim sum_over_jobs(result, cost => cost.labor_seconds())
    == lines.sum(line => line.cost.labor_seconds())
  claim sum_over_jobs(result, cost => cost.machines.units)
    == lines.sum(line => line.cost.machines.units)

  claim every prototype in result {
    every line in prototype.jobs { lines.has(line) and line.job.prototype == prototype.name }
  }

  claim every line in lines {
    any prototype in result { prototype.jobs.has(line) }
  }

  groups = lines.group_by(line => line.job.prototype)
  proof sum_by_groups(lines, line => line.job.prototype, groups, line => line.cost.pay_cents())
  proof sum_by_groups(lines, line => line.job.prototype, groups, line => line.cost.labor_seconds())
  proof sum_by_groups(lines, line => line.job.prototype, groups, line => line.cost.machines.units)
  groups.map((name, jobs) => Prototype { name, jobs })
}
