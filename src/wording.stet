// Words the library's reports and refusals for the foreman.
import unicode { Align }
import zone { Zone }
import ./costing/accounts { Account, OvertimeCharge }
import ./costing/costs { Cost, Report }
import ./costing/problems { Problem }
import ./costing/sheets { Money, Policy }
import ./shop_clock { date_of, show }

fn hours(seconds: Int) -> Text {
  "{seconds / 3600}:{(seconds / 60 % 60).zero_pad(2)}:{(seconds % 60).zero_pad(2)}"
}

expect hours(90_061) == "25:01:01"

fn amount(money: Money) -> Text { money.text().with_commas() }

// The first columns hold words, and the rest hold numbers.
fn aligned(rows: [List<Text>], word_columns: Int) -> Text {
  alignments =
    List.filled_by(rows[0].size, i => if i < word_columns { Align.left } else { Align.right })
  unicode.format_table(rows, alignments)
}

fn cost_row(name: Str, cost: Cost) -> List<Text> {
  [
    name,
    hours(cost.setup_seconds),
    hours(cost.tending_seconds),
    hours(cost.unattended_seconds),
    amount(cost.wages),
    amount(cost.premium),
    amount(cost.machines),
    amount(cost.total()),
  ]
}

fn prototype_table(report: Report) -> Text {
  var rows: List<List<Text>> = [
    ["Prototype", "Setup", "Tending", "Unattended", "Labor", "Premium", "Machines", "Total"],
  ]
  for prototype in report.prototypes {
    rows.push(cost_row(prototype.name, prototype.cost()))
    for line in prototype.jobs {
      rows.push(
        cost_row("  {line.job.name}{if line.job.is_rush { " (rush)" } else { "" }}", line.cost)
      )
    }
  }

  rows.push(["Idle time", "", "", "", "", "", "", amount(report.idle_cost())])
  rows.push(["Whole shop", "", "", "", "", "", "", amount(report.total)])
  aligned(rows, word_columns: 1)
}

fn machinist_table(staff: [Account]) -> Text {
  var rows: List<List<Text>> = [
    ["Machinist", "On jobs", "Idle", "Paid", "Overtime", "Wages", "Premium"],
  ]
  for account in staff {
    rows.push([
      account.machinist.name,
      hours(account.job_seconds()),
      hours(account.idle_seconds),
      hours(account.paid_seconds),
      hours(account.overtime_seconds()),
      amount(account.wages),
      amount(account.premium),
    ])
  }

  aligned(rows, word_columns: 1)
}

fn reason(charge: OvertimeCharge) -> Str {
  if charge.job is none { return "idle" }
  if charge.is_early { return "came early" }
  if charge.charged_seconds > charge.worked_seconds { return "pushed others" }
  if charge.charged_seconds < charge.worked_seconds { return "was pushed" }
  "own work"
}

fn overtime_table(staff: [Account], shop_zone: Zone, policy: Policy) -> Text {
  if staff.all(account => account.overtime.is_empty()) { return "No overtime.\n" }

  has_double = policy.double_time_after is not none
  var heading: List<Text> = ["Overtime", "After", "Job", "Why", "Worked", "Charged", "Premium"]
  double_column = heading.size - 1
  if has_double { heading.insert(double_column, "Double") }

  var rows: List<List<Text>> = [heading]
  for account in staff {
    for charge in account.overtime {
      var row: List<Text> = [
        account.machinist.name,
        show(charge.after, shop_zone),
        charge.job else "(shop)",
        reason(charge),
        hours(charge.worked_seconds),
        hours(charge.charged_seconds),
        amount(charge.premium),
      ]
      if has_double { row.insert(double_column, hours(charge.double_seconds)) }
      rows.push(row)
    }
  }

  aligned(rows, word_columns: 4)
}

fn payroll_table(staff: [Account], shop_zone: Zone) -> Text {
  var rows: List<List<Text>> = [["Payroll", "Week of", "Straight", "Overtime", "Double"]]
  for account in staff {
    for week, paid in account.weeks {
      rows.push([
        account.machinist.name,
        "{date_of(week.start, shop_zone)}",
        hours(paid.straight_seconds),
        hours(paid.overtime_seconds),
        hours(paid.double_seconds),
      ])
    }
  }

  aligned(rows, word_columns: 2)
}

pub fn of_report(report: Report, shop_zone: Zone, policy: Policy) -> Text {
  var tables: List<Text> = [
    prototype_table(report),
    machinist_table(report.accounts),
    overtime_table(report.accounts, shop_zone, policy),
  ]
  if policy.workweek is not none { tables.push(payroll_table(report.accounts, shop_zone)) }
  tables.join("\n")
}

pub fn of_problem(problem: Problem, shop_zone: Zone) -> Text {
  match problem {
    :listed_twice(kind, name) => "the {kind.name} \"{name}\" is listed twice"
    :not_listed(kind, name) => "the {kind.name} \"{name}\" isn't listed"
    :shifts_overlap(who, at) => "{who} has two shifts at {show(at, shop_zone)}"
    :breaks_overlap(who, at) => "{who} has two breaks at {show(at, shop_zone)}"
    :setups_overlap(who, at) => "{who} has two setups at {show(at, shop_zone)}"
    :machine_double_booked(machine, at) => "{machine} has two operations at {show(at, shop_zone)}"
    :shift_too_long(who, at) =>
      "{who}'s shift at {show(at, shop_zone)} has times that are 24 hours or more apart"
    :shift_ends_before_start(who, at) =>
      "{who}'s shift at {show(at, shop_zone)} ends before it starts"
    :clock_in_after_end(who, at) =>
      "{who} clocks in at {show(at, shop_zone)}, after the shift's end"
    :shift_outside_weeks(who, at) => "{who}'s shift at {show(at, shop_zone)} isn't in any week"
    :break_outside_shift(who, at) => "{who}'s break at {show(at, shop_zone)} isn't within its shift"
    :setup_outside_shift(who, at) => "{who}'s setup at {show(at, shop_zone)} isn't within one shift"
    :setup_inside_break(who, at) => "{who}'s setup at {show(at, shop_zone)} is all within a break"
    :tending_outside_shift(who, at) =>
      "{who}'s tending at {show(at, shop_zone)} isn't during a shift"
    :amount_too_large => "the costs are too large to count"
  }
}
