// Tries the library on generated sheets, and on all the small ones of several kinds.
import ../accounts { Labor, OvertimeCharge }
import ../costs
import ../payroll { PaidTime }
import ../samples { shop, work }
import ../sheets { Break, Hours, Job, Machine, Operation, Policy, Sheet, Shift, Workweek }
import ../spans { Span }
import ./comparisons { expect_costed_if_possible }
import ./generators {
  Ticket, LooseShift, Need, Part, SlottedShift, every_span_until, extend_if_possible, late_day,
  loose_sheet, span_of, tick,
}
import ./slow_model { covers, is_on_duty, ticks, time_paid }

// A generated sheet gets its faults one at a time, so this tries them together.
test "any two breaks and a setup are costed, or refused for a fault that they have" {
  choices = every_span_until(6)
  breaks = [each(choices), each(choices)].map(span => Break { span, is_paid: false })
  shift = Shift { machinist: "Ana", clocked: span_of(1, 4, 1), scheduled_end: 5, breaks }
  sheet = shop([shift], [Operation { ..work("Frame", 0, 1, :setup), span: each(choices) }])
  expect_costed_if_possible(sheet, 1)
}

// The cut comes before, between, after and across the shifts, of which one may be Ben's.
test "any two shifts and a cut are costed, or refused for a fault that they have" {
  choices = every_span_until(5)
  shifts = [("Ana", each(choices)), (each("Ana", "Ben"), each(choices))].map(
    ((machinist, clocked)) => Shift { machinist, clocked, scheduled_end: clocked.start + 2 }
  )
  for need in [Need.quarter, :nobody] {
    for span in choices {
      sheet = shop(shifts, [Operation { ..work("Frame", 0, 1, need.attention), span }])
      expect_costed_if_possible(sheet, 1)
    }
  }
}

test "with a grace, any two shifts are costed, or refused for a fault that they have" {
  choices = every_span_until(4).map(span => span_of(span.start, span.seconds(), 60))
  shifts = choices.flat_map(
    clocked => choices.filter(due => clocked.start <= due.end).map(due => Shift {
      machinist: "Ana",
      clocked,
      scheduled_start: due.start,
      scheduled_end: due.end,
    })
  )
  (first, policy) = (each(shifts), Policy { grace_minutes: each(1, 2) })
  for second in shifts {
    sheet = Sheet { ..shop([first, second], []), policy }
    expect_costed_if_possible(sheet, 60)
  }
}

// Seconds for each job. Spool is the only rush job, and `crowding` is its labor in each tick that
// left no attention to spare, by the tick's time.
data Tally {
  labor: Map<Text, Int> = Map(),
  watched: Map<Text, Int> = Map(),
  early: Map<Text, Int> = Map(),
  late: Map<Text, Int> = Map(),
  crowding: Map<Int, Int> = Map(),
}

fn tally_of(shift: Shift, operations: [Operation], unit: Int = tick) -> Tally {
  var tally = Tally {}
  for time in 0..ticks * unit by unit {
    if not is_on_duty(shift, time) { continue }

    running = operations.filter(
      operation => operation.machinist == shift.machinist and covers(operation.span, time)
    )
    has_setup = running.any(operation => operation.attention is :setup)
    var calls = List<(Text, Int)>()
    for operation in running {
      if operation.attention is :setup { calls.push((operation.job, 100)) }
      if operation.attention is :tending(percent) and not has_setup {
        calls.push((operation.job, percent))
        tally.watched.get_or_insert(operation.job, 0) += unit
      }
    }

    needed = calls.sum(call => call.1)
    is_early = shift.scheduled_start is some(start) and time < start
    is_late = time >= shift.scheduled_end
    for (job, percent) in calls {
      tally.labor.get_or_insert(job, 0) += unit * percent / max(needed, 100)
      if is_early { tally.early.get_or_insert(job, 0) += unit * percent / needed }
      if is_late { tally.late.get_or_insert(job, 0) += unit * percent / needed }
      if job == "Spool" and needed >= 100 {
        tally.crowding.get_or_insert(time, 0) += unit * percent / needed
      }
    }
  }

  tally
}

test "each job's time matches the model" (shifts: [LooseShift; 4], tickets: [Ticket; 16]) {
  sheet = loose_sheet(shifts, tickets, tick)
  tallies = sheet.shifts.map(shift => tally_of(shift, sheet.operations))
  for line in costs.of_sheet(sheet).prototypes.flat_map(prototype => prototype.jobs) {
    (job, cost) = (line.job.name, line.cost)
    own = sheet.operations.filter(operation => operation.job == job)
    cuts = own.filter(operation => operation.attention is not :setup)
    watched = tallies.sum(tally => tally.watched.get(job) else 0)

    expect cost.setup_seconds + cost.tending_seconds
      == tallies.sum(tally => tally.labor.get(job) else 0)
    expect cost.machine_seconds == own.sum(operation => operation.span.end - operation.span.start)
    expect cost.unattended_seconds == cuts.sum(cut => cut.span.end - cut.span.start) - watched
    expect cost.machines == sheets.Money(cost.machine_seconds / 60)
  }
}

fn is_late_job(job: Str, tally: Tally) -> Bool { job != "Spool" and tally.late.has(job) }

// How far Spool had put the shift behind when it ended.
fn delay_of(shift: Shift, operations: [Operation], tally: Tally, unit: Int = tick) -> Int {
  own = operations.filter(operation => operation.machinist == shift.machinist)
  in_the_way = own.filter(
    operation => own.any(
      next => is_late_job(next.job, tally)
        and next.machine == operation.machine
        and operation.span.end <= next.span.start < shift.clocked.end
    )
  )

  var delay = 0
  for time in Int(shift.scheduled_start else 0)..Int(shift.scheduled_end) by unit {
    if not is_on_duty(shift, time) { continue }

    running = own.filter(operation => covers(operation.span, time))
    is_free = running.all(
      operation => operation.attention is :unattended
        and not is_late_job(operation.job, tally)
        and not in_the_way.has(operation)
    )
    if running.any(operation => operation.job == "Spool" and in_the_way.has(operation)) {
      delay += unit
    } else if is_free {
      delay = max(delay - unit, 0)
    } else {
      delay += tally.crowding.get(time) else 0
    }
  }

  delay
}

// Only the sheet's first shift has overtime.
fn expect_model_overtime(sheet: Sheet) {
  tally = tally_of(sheet.shifts[0], sheet.operations)
  ordinary = (tally.late.get("Frame") else 0) + (tally.late.get("Crank") else 0)
  pushed = min(ordinary, delay_of(sheet.shifts[0], sheet.operations, tally))

  charges = costs.of_sheet(sheet).accounts.flat_map(account => account.overtime)
  for part in Part.all {
    own = charges.filter(charge => charge.job == part.text)
    worked = tally.late.get(part.text) else 0
    charged = own.sum(charge => charge.charged_seconds)
    expect own.sum(charge => charge.worked_seconds) == worked
    if part is :spool {
      expect charged == worked + pushed
    } else if pushed == 0 {
      expect charged == worked
    } else {
      expect pushed * worked / ordinary <= worked - charged <= (pushed * worked).ceil_div(ordinary)
    }
  }
}

test "a shift's overtime matches the model" (shift: LooseShift, tickets: [Ticket; 16]) {
  sheet =
    loose_sheet([shift], tickets.map(ticket => Ticket { ..ticket, person: shift.person }), tick)
  if sheet.shifts.size == 1 { expect_model_overtime(sheet) }
}

test "a late day on shared machines matches the model" (
  breaks: List<(u8, Bool)>,
  tickets: [Ticket; 16],
) {
  // Adding the operations one at a time tries quiet days as well as busy ones.
  day = late_day(breaks, tickets, tick)
  for count in 1..=day.operations.size {
    expect_model_overtime(shop(day.shifts, day.operations[..count]))
  }
}

test "a rush job that holds a machine until late work gets it pays, whatever else is running" (
  need: Need,
  length: u8,
  others: [Ticket; 12],
) {
  held = 1 + length % 4
  spool = Ticket {
    person: :ana,
    job: :spool,
    machine: :frame,
    start: 6 - held,
    length: held - 1,
    need,
  }

  frame = Ticket { ..spool, job: :frame, start: 6, length: 2, need: :setup }
  day = late_day([], [spool, frame][..] + others[..], tick)

  charges = costs.of_sheet(day).accounts[0].overtime.filter(charge => charge.job == "Spool")
  expect charges.sum(charge => charge.charged_seconds - charge.worked_seconds)
    >= min(Int(held), 3) * tick
}

// The day begins with two rush jobs, so that free time is shared between delays. It's also tried
// with ticks of a few seconds, so that those shares need rounding.
test "a job that only cuts unattended, on a machine of its own, changes nobody's overtime" (
  breaks: List<(u8, Bool)>,
  others: [Ticket; 3],
  seconds: u8,
  is_rush: Bool,
  start: u8,
  length: u8,
) {
  unit = each(tick, Int(seconds) + 1)
  spool = Ticket { person: :ana, job: :spool, machine: :spool, start: 1, length: 0, need: :setup }
  crank = Ticket { ..spool, job: :crank, machine: :crank, start: 2, length: each(0, 1) }
  frame = Ticket { ..spool, job: :frame, machine: :frame, start: 6, length: 3 }
  var day = late_day(breaks, [spool, crank, frame][..] + others[..], unit)
  for edit job in day.jobs { job.is_rush = job.name != "Frame" }
  before = costs.of_sheet(day).accounts[0].overtime

  // Labor is rounded in each slice, so slicing two jobs' tending may pass an odd second between
  // them.
  span = span_of(Int(start) % 8, 1 + Int(length) % 8, unit)
  tended = day.operations.filter(cut => cut.machinist == "Ana" and cut.attention is :tending(_))
  for time in [span.start, span.end] {
    if unit != tick and tended.count(cut => cut.span.start < time < cut.span.end) > 1 { return }
  }

  day.jobs.push(Job { name: "Pawl", prototype: "Brook", is_rush })
  day.machines.push(Machine { name: "EDM", rate: 60 })
  day.operations.push(Operation {
    job: "Pawl",
    machine: "EDM",
    machinist: "Ana",
    span,
    attention: :unattended,
  })

  expect costs.of_sheet(day).accounts[0].overtime == before
}

// Generated sheets seldom have a delay that's only partly made up, so this tries every short day.
test "every day of three ticks and two more of overtime matches the model" {
  choices: List<List<(Part, Need)>> = [
    [],
    [(:spool, :setup)],
    [(:frame, :setup)],
    [(:frame, :nobody)],
    [(:spool, :half), (:frame, :half), (:crank, :quarter)],
  ]
  shift = Shift { machinist: "Ana", clocked: span_of(0, 5, tick), scheduled_end: 3 * tick }
  for day in 0..choices.size.pow(5) {
    var operations = List<Operation>()
    for start in 0..5 {
      for (job, need) in choices[day / choices.size.pow(start) % choices.size] {
        ticket = Ticket { person: :ana, job, machine: job, start: u8(start), length: 0, need }
        operations.push(ticket.operation(tick))
      }
    }

    expect_model_overtime(shop([shift], operations))
  }
}

// Spool puts Ana one tick behind, and Frame keeps her two ticks late, so the charges show whether
// the tick between them added to the delay, made it up or did neither.
test "every operation before the shift's end, with every one after it, matches the model" {
  spool = Ticket { person: :ana, job: :spool, machine: :spool, start: 0, length: 0, need: :setup }
  frame = Ticket { ..spool, job: :frame, machine: :frame, start: 2, length: 1 }
  var choices = List<Ticket>()
  for job in Part.all {
    for machine in Part.all {
      for need in Need.all { choices.push(Ticket { ..spool, job, machine, need }) }
    }
  }

  shift = Shift { machinist: "Ana", clocked: span_of(0, 5, tick), scheduled_end: 2 * tick }
  for before in choices {
    for after in choices {
      tickets = [spool, Ticket { ..before, start: 1 }, frame, Ticket { ..after, start: 4 }]
      expect_model_overtime(shop([shift], tickets.map(ticket => ticket.operation(tick))))
    }
  }
}

// Ticks of a few odd seconds make nearly every share need rounding.
test "rounding loses no second and no cent, and the sheet's order changes nothing" (
  shifts: [LooseShift; 4],
  tickets: [Ticket; 16],
  seconds: u8,
) {
  var sheet = loose_sheet(shifts, tickets, Int(seconds) + 1)
  report = costs.of_sheet(sheet)
  totals = report.prototypes.map(prototype => prototype.cost())

  expect totals.sum(cost => cost.setup_seconds + cost.tending_seconds)
    == report.accounts.sum(account => account.job_seconds())
  expect totals.sum(cost => cost.wages + cost.premium) + report.idle_cost()
    == report.accounts.sum(account => account.wages + account.premium)
  expect totals.sum(cost => cost.total()) + report.idle_cost() == report.total

  sheet.shifts.reverse()
  sheet.operations.reverse()
  expect costs.of_sheet(sheet) == report
}

test "the premium is paid on every paid second after a shift's end" (
  shifts: [LooseShift; 4],
  tickets: [Ticket; 16],
) {
  sheet = loose_sheet(shifts, tickets, tick)
  var late = 0
  for shift in sheet.shifts.filter(shift => shift.machinist == "Ana") {
    for time in Int(shift.scheduled_end)..ticks * tick by tick {
      is_unpaid = shift.breaks.any(rest => covers(rest.span, time) and not rest.is_paid)
      if covers(shift.clocked, time) and not is_unpaid { late += tick }
    }
  }

  // Ana's premium is half a cent a second.
  ana = costs.of_sheet(sheet).accounts[0]
  expect ana.overtime_seconds() == late and ana.premium.units == late / 2
}

// The limits count ticks, of `unit` seconds each. The second week begins at `new_week`, which may
// be within a shift.
data Rules { week: Int?, double_after: Int?, new_week: Int, grace_minutes: Int, unit: Int }

fn Rules.hours_of(self, count: Int) -> Hours { Hours.units(count * @unit / 36) }

fn Rules.weeks(self) -> List<Span> {
  [span_of(@new_week - ticks, ticks, @unit), span_of(@new_week, ticks, @unit)]
}

fn Rules.policy(self) -> Policy {
  Policy {
    workweek: @week.map(count => Workweek { hours: @hours_of(count), weeks: @weeks() }),
    double_time_after: @double_after.map(count => @hours_of(count)),
    grace_minutes: @grace_minutes,
  }
}

// The ticks that a shift pays a premium on, by their times, and the moment that stands for its end.
data Premiums { early: List<Int> = [], late: List<Int> = [], double: List<Int> = [], end: Int }

// The ticks that count toward double time, and when the last shift's pay ended.
data Run { paid: Int = 0, end: Int = 0 }

// Walks through a shift as payroll would, and adds its ticks to those of its week and its run.
fn walk(shift: Shift, rules: Rules, edit week: PaidTime, edit run: Run) -> Premiums {
  (unit, pay) = (rules.unit, time_paid(shift, rules.grace_minutes, rules.unit))
  start = max(shift.scheduled_start else 0, pay.start)
  if pay.start > run.end + 3600 { run.paid = 0 }
  run.end = pay.end

  var found = Premiums { end: max(shift.scheduled_end, start) }
  for time in Int(pay.start)..Int(pay.end) by unit {
    is_double = rules.double_after is some(count) and run.paid >= count
    is_full = rules.week is some(count) and week.straight_seconds >= count * unit
    if is_double or is_full { found.end = min(found.end, max(time, start)) }
    if shift.breaks.any(rest => covers(rest.span, time) and not rest.is_paid) { continue }

    run.paid += 1
    if time < start { found.early.push(time) } else if time >= found.end { found.late.push(time) }
    if is_double {
      found.double.push(time)
      week.double_seconds += unit
    } else if start <= time < found.end {
      week.straight_seconds += unit
    } else {
      week.overtime_seconds += unit
    }
  }

  found
}

// The line of a job, or of the shop, as its seconds worked, charged and double.
fn line_for(job: Text?, lines: [OvertimeCharge]) -> (Int, Int, Int) {
  expect lines.count(line => line.job == job) <= 1
  line = lines.first_where(line => line.job == job) else return (0, 0, 0)
  (line.worked_seconds, line.charged_seconds, line.double_seconds)
}

// `double` is the part of `worked` that's double time.
fn expect_lines(
  lines: [OvertimeCharge],
  worked: Map<Text, Int>,
  double: Map<Text, Int>,
  delay: Int,
) {
  ordinary = (worked.get("Frame") else 0) + (worked.get("Crank") else 0)
  pushed = min(ordinary, delay)
  var given_up = 0
  for job in [Part.frame, :crank].map(part => part.text) {
    (own, own_double) = (worked.get(job) else 0, double.get(job) else 0)
    relief = own - line_for(job, lines).1
    expect pushed * own / max(ordinary, 1) <= relief <= (pushed * own).ceil_div(max(ordinary, 1))
    expect line_for(job, lines) == (own, own - relief, max(own_double - relief, 0))
    given_up += min(relief, own_double)
  }

  rush = worked.get("Spool") else 0
  expect line_for("Spool", lines) == (rush, rush + pushed, (double.get("Spool") else 0) + given_up)
}

// Labor needs the machinist to be both clocked in and paid.
fn as_worked(shift: Shift, pay: Span) -> Shift {
  (start, end) = (max(shift.clocked.start, pay.start), min(shift.clocked.end, pay.end))
  Shift { ..shift, clocked: Span { start, end } }
}

fn expect_premiums(
  lines: [OvertimeCharge],
  shift: Shift,
  operations: [Operation],
  found: Premiums,
  pay: Span,
  unit: Int,
) {
  ended = Shift { ..shift, scheduled_end: found.end }
  worked = as_worked(ended, pay)
  tally = tally_of(worked, operations, unit)
  double = if found.double.first() is some(start) and start < worked.clocked.end {
    clocked = Span { ..worked.clocked, start: max(start, worked.clocked.start) }
    tally_of(Shift { ..ended, clocked }, operations, unit)
  } else {
    Tally {}
  }

  (early, late) = (lines.filter(line => line.is_early), lines.filter(line => not line.is_early))
  expect lines == early + late
  expect early.all(line => line.after == shift.clocked.start)
  expect late.all(line => line.after == found.end)
  expect_lines(early, tally.early, double.early, delay: 0)
  expect_lines(late, tally.late, double.late, delay_of(ended, operations, tally, unit))

  // The shop pays for the rest.
  for (own, times) in [(early, found.early), (late, found.late)] {
    expect own.sum(line => line.charged_seconds) == times.size * unit
    expect own.sum(line => line.double_seconds)
      == times.count(time => found.double.has(time)) * unit
  }

  // Ana's premium is half a cent a second, and a cent for double time.
  expect 2 * lines.sum(line => line.premium.units)
    == (found.early.size + found.late.size + found.double.size) * unit
  for line in lines {
    expect (2 * line.premium.units - line.charged_seconds - line.double_seconds).abs() <= 1
  }
}

fn expect_model_pay(
  shifts: [SlottedShift],
  tickets: [Ticket],
  limits: (u8, u8, u8),
  grace_minutes: Int,
  unit: Int,
) {
  var sheet = shop(List.filled_by(shifts.size, i => shifts[i].shift(8 * i, unit)), [])
  for index, ticket in tickets {
    span = span_of((index + Int(ticket.start)) % (ticks - 2), 1 + Int(ticket.length) % 3, unit)
    operation = Operation { ..ticket.operation(unit), machinist: "Ana", span }
    extend_if_possible(edit sheet, shop(sheet.shifts, sheet.operations + [operation]), unit)
  }

  (week, double_after, new_week) = limits
  rules = Rules {
    week: each(none, 1 + Int(week) % 10),
    double_after: each(none, 1 + Int(double_after) % 7),
    new_week: ticks - Int(new_week) % ticks,
    grace_minutes,
    unit,
  }

  sheet.policy = rules.policy()
  ana = costs.of_sheet(sheet).accounts[0]
  var weeks = Map<Span, PaidTime>(), run = Run {}, rest = ana.overtime[..]
  for shift in sheet.shifts {
    pay = time_paid(shift, grace_minutes, unit)
    start = shift.scheduled_start else panic("it has a start")
    span = rules.weeks().first_where(own => covers(own, start)) else panic("it has a week")
    edit paid = weeks.get_or_insert(span, PaidTime {})
    found = walk(shift, rules, edit paid, edit run)
    lines = ana.overtime.filter(line => covers(pay, line.after))
    expect_premiums(lines, shift, sheet.operations, found, pay, unit)
    expect rest.first_items(lines.size) == lines
    rest = rest[lines.size..]
  }

  expect rest.is_empty()
  expect ana.paid_seconds
    == weeks.values().sum(row => row.straight_seconds + row.overtime_seconds + row.double_seconds)
  tallies = sheet.shifts.map(
    shift => tally_of(
      as_worked(shift, time_paid(shift, grace_minutes, unit)),
      sheet.operations,
      unit,
    )
  )
  for job in Part.all.map(part => part.text) {
    labor = ana.jobs.get(job) else Labor {}
    expect labor.setup_seconds + labor.tending_seconds
      == tallies.sum(tally => tally.labor.get(job) else 0)
    expect labor.watched_seconds == tallies.sum(tally => tally.watched.get(job) else 0)
  }

  expect ana.weeks.entry_list() == if rules.week is none { [] } else { weeks.entry_list() }
}

test "early hours, weeks and double time match the model" (
  shifts: [SlottedShift; 3],
  tickets: [Ticket; 24],
  limits: (u8, u8, u8),
) {
  expect_model_pay(shifts, tickets, limits, grace_minutes: 0, unit: tick)
}

// The usual tick is longer than any grace. Those of 6 and 30 minutes divide evenly if nothing needs
// less than half a person. With the longer, the grace can decide whether a gap is over an hour.
test "the grace matches the model" (
  shifts: [SlottedShift; 3],
  tickets: [Ticket; 24],
  limits: (u8, u8, u8),
) {
  halves = tickets.map(ticket => Ticket {
    ..ticket,
    need: if ticket.need is :quarter { :half } else { ticket.need },
  })

  (grace_minutes, unit) = each((6, 360), (17, 360), (30, 360), (30, 1800))
  expect_model_pay(shifts, halves, limits, grace_minutes, unit)
}
