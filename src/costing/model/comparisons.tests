// Compares the library's answer for a sheet with the slow model's.
import ../accounts { Account, Labor, OvertimeCharge }
import ../costs { JobCost }
import ../sheets { Machinist, Money, Sheet }
import ./slow_model {
  PaidShift, PaidTick, Stage, Timecard, has_fault, is_possible, rush_job, timecard_of, worth,
}

pub fn expect_true_refusal(sheet: Sheet, unit: Int) {
  expect costs.of_sheet(sheet) fails _
  _ = costs.of_sheet(sheet) catch problem { expect has_fault(sheet, problem, unit) }
}

pub fn expect_costed_if_possible(sheet: Sheet, unit: Int) {
  if is_possible(sheet, unit) {
    _ = costs.of_sheet(sheet)
  } else {
    expect_true_refusal(sheet, unit)
  }
}

// No share of a tick may need rounding.
pub fn expect_as_modeled(sheet: Sheet, unit: Int) {
  report = costs.of_sheet(sheet)
  var ticks = List<PaidTick>()
  for index, machinist in sheet.machinists {
    card = timecard_of(machinist.name, sheet, unit)
    own = card.shifts.flat_map(paid => paid.ticks)
    account = report.accounts[index]
    expect account.weeks.entry_list() == card.weeks.entry_list()
    expect_labor(account, own, sheet, unit)
    expect_overtime(account.overtime, card, machinist, sheet, unit)
    expect account.overtime_seconds() == unit * own.count(tick => tick.stage is not :straight)
    expect account.premium.units == card.shifts.sum(paid => paid.premium_cents(machinist, unit))
    ticks.append(own)
  }

  for prototype in report.prototypes {
    for line in prototype.jobs { expect_job_cost(line, ticks, sheet, unit) }
  }
}

fn expect_labor(account: Account, ticks: [PaidTick], sheet: Sheet, unit: Int) {
  expect account.paid_seconds == unit * ticks.size
  for job in sheet.jobs {
    labor = account.jobs.get(job.name) else Labor {}
    expect labor.setup_seconds + labor.tending_seconds
      == ticks.sum(tick => tick.labor(job.name, unit))
    expect labor.watched_seconds == ticks.sum(tick => tick.watched(job.name, unit))
  }
}

// The ticks are every machinist's.
fn expect_job_cost(line: JobCost, ticks: [PaidTick], sheet: Sheet, unit: Int) {
  (job, cost) = (line.job.name, line.cost)
  own = sheet.operations.filter(operation => operation.job == job)
  cuts = own.filter(operation => operation.attention is not :setup)
  watched = ticks.sum(tick => tick.watched(job, unit))

  expect cost.setup_seconds + cost.tending_seconds == ticks.sum(tick => tick.labor(job, unit))
  expect cost.machine_seconds == own.sum(operation => operation.span.end - operation.span.start)
  expect cost.unattended_seconds == cuts.sum(cut => cut.span.end - cut.span.start) - watched

  // Each machine in the sample shop costs a dollar a minute.
  expect cost.machines == Money(cost.machine_seconds / 60)
}

// The lines come shift by shift, and each shift's early ones come first.
fn expect_overtime(
  lines: [OvertimeCharge],
  card: Timecard,
  machinist: Machinist,
  sheet: Sheet,
  unit: Int,
) {
  var in_order = List<OvertimeCharge>()
  for paid in card.shifts {
    own = lines.filter(line => paid.pay.start <= line.after < paid.pay.end)
    early = own.filter(line => line.is_early and line.after == paid.shift.clocked.start)
    late = own.filter(line => not line.is_early and line.after == paid.end)
    expect_charges(early, paid, :early, sheet, unit)
    expect_charges(late, paid, :late, sheet, unit)
    expect_premiums(own, paid, machinist, unit)
    in_order += early + late
  }

  expect lines == in_order
}

// The model doesn't say which share gets an odd second or cent.
fn expect_share(share: Int, total: Int, weight: Int, whole: Int) {
  expect total * weight / max(whole, 1) <= share <= (total * weight).ceil_div(max(whole, 1))
}

// A job's line, as its seconds worked, charged and double.
fn line_for(job: Str, lines: [OvertimeCharge]) -> (Int, Int, Int) {
  expect lines.count(line => line.job == job) <= 1
  line = lines.first_where(line => line.job == job) else return (0, 0, 0)
  (line.worked_seconds, line.charged_seconds, line.double_seconds)
}

fn expect_charges(lines: [OvertimeCharge], paid: PaidShift, stage: Stage, sheet: Sheet, unit: Int) {
  // The ordinary jobs share the relief by their overtime, and give up their double time first.
  (ordinary, pushed) = paid.ordinary_and_pushed(stage, sheet, unit)
  var given_up = 0
  for job in sheet.jobs.map(job => job.name).filter(name => name != rush_job) {
    (worked, double) = (paid.worked(job, stage, unit), paid.double_worked(job, stage, unit))
    relief = worked - line_for(job, lines).1
    expect_share(relief, pushed, worked, ordinary)
    expect line_for(job, lines) == (worked, worked - relief, max(double - relief, 0))
    given_up += min(relief, double)
  }

  (worked, double) = (paid.worked(rush_job, stage, unit), paid.double_worked(rush_job, stage, unit))
  expect line_for(rush_job, lines) == (worked, worked + pushed, double + given_up)

  // The shop pays for the rest.
  expect lines.sum(line => line.charged_seconds)
    == unit * paid.ticks.count(tick => tick.stage == stage)
  expect lines.sum(line => line.double_seconds)
    == unit * paid.ticks.count(tick => tick.stage == stage and tick.is_double)
}

fn expect_premiums(lines: [OvertimeCharge], paid: PaidShift, machinist: Machinist, unit: Int) {
  cents = paid.premium_cents(machinist, unit)
  expect lines.sum(line => line.premium.units) == cents
  for line in lines {
    own = worth(line.charged_seconds, line.double_seconds, machinist)
    expect_share(line.premium.units, cents, own, paid.worth(machinist, unit))
  }
}
