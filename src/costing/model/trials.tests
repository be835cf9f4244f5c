// Tries the library on generated sheets, and on all the small ones of several kinds.
import ../costs
import ../samples { shop, work }
import ../sheets { Break, Job, Machine, Operation, Policy, Sheet, Shift }
import ./comparisons { expect_as_modeled, expect_costed_if_possible }
import ./generators {
  Limits, LooseShift, Need, Part, SlottedShift, Ticket, every_span_until, late_day, loose_sheet,
  slotted_sheet, span_of, tick,
}
import ./slow_model { ticks }

// --- Refusals, against the model ---

// A generated sheet gets its faults one at a time, so this tries them together.
test "any two breaks and a setup are costed, or refused for a fault that they have" {
  choices = every_span_until(6)
  breaks = [each(choices), each(choices)].map(span => Break { span, is_paid: false })
  shift = Shift { machinist: "Ana", clocked: span_of(1, 4, 1), scheduled_end: 5, breaks }
  sheet = shop([shift], [Operation { ..work("Frame", 0, 1, :setup), span: each(choices) }])
  expect_costed_if_possible(sheet, 1)
}

// The cut comes before, between, after and across the shifts, of which one may be Ben's.
test "any two shifts and a cut are costed, or refused for a fault that they have" {
  choices = every_span_until(5)
  shifts = [("Ana", each(choices)), (each("Ana", "Ben"), each(choices))].map(
    ((machinist, clocked)) => Shift { machinist, clocked, scheduled_end: clocked.start + 2 }
  )
  for need in [Need.quarter, :nobody] {
    for span in choices {
      sheet = shop(shifts, [Operation { ..work("Frame", 0, 1, need.attention), span }])
      expect_costed_if_possible(sheet, 1)
    }
  }
}

test "with a grace, any two shifts are costed, or refused for a fault that they have" {
  choices = every_span_until(4).map(span => span_of(span.start, span.seconds(), 60))
  shifts = choices.flat_map(
    clocked => choices.filter(due => clocked.start <= due.end).map(due => Shift {
      machinist: "Ana",
      clocked,
      scheduled_start: due.start,
      scheduled_end: due.end,
    })
  )
  (first, policy) = (each(shifts), Policy { grace_minutes: each(1, 2) })
  for second in shifts {
    sheet = Sheet { ..shop([first, second], []), policy }
    expect_costed_if_possible(sheet, 60)
  }
}

// --- Reports, against the model ---

test "two machinists' shifts match the model" (shifts: [LooseShift; 4], tickets: [Ticket; 16]) {
  expect_as_modeled(loose_sheet(shifts, tickets, tick), tick)
}

test "a shift's overtime matches the model" (shift: LooseShift, tickets: [Ticket; 16]) {
  sheet =
    loose_sheet([shift], tickets.map(ticket => Ticket { ..ticket, person: shift.person }), tick)
  if sheet.shifts.size == 1 { expect_as_modeled(sheet, tick) }
}

test "a late day on shared machines matches the model" (
  breaks: List<(u8, Bool)>,
  tickets: [Ticket; 16],
) {
  // Adding the operations one at a time tries quiet days as well as busy ones.
  day = late_day(breaks, tickets, tick)
  for count in 1..=day.operations.size {
    expect_as_modeled(shop(day.shifts, day.operations[..count]), tick)
  }
}

// Generated sheets seldom have a delay that's only partly made up, so this tries every short day.
test "every day of three ticks and two more of overtime matches the model" {
  choices: List<List<(Part, Need)>> = [
    [],
    [(:spool, :setup)],
    [(:frame, :setup)],
    [(:frame, :nobody)],
    [(:spool, :half), (:frame, :half), (:crank, :quarter)],
  ]
  shift = Shift { machinist: "Ana", clocked: span_of(0, 5, tick), scheduled_end: 3 * tick }
  for day in 0..choices.size.pow(5) {
    var operations = List<Operation>()
    for start in 0..5 {
      for (job, need) in choices[day / choices.size.pow(start) % choices.size] {
        ticket = Ticket { person: :ana, job, machine: job, start: u8(start), length: 0, need }
        operations.push(ticket.operation(tick))
      }
    }

    expect_as_modeled(shop([shift], operations), tick)
  }
}

// Spool puts Ana one tick behind, and Frame keeps her two ticks late, so the charges show whether
// the tick between them added to the delay, made it up or did neither.
test "every operation before the shift's end, with every one after it, matches the model" {
  spool = Ticket { person: :ana, job: :spool, machine: :spool, start: 0, length: 0, need: :setup }
  frame = Ticket { ..spool, job: :frame, machine: :frame, start: 2, length: 1 }
  var choices = List<Ticket>()
  for job in Part.all {
    for machine in Part.all {
      for need in Need.all { choices.push(Ticket { ..spool, job, machine, need }) }
    }
  }

  shift = Shift { machinist: "Ana", clocked: span_of(0, 5, tick), scheduled_end: 2 * tick }
  for before in choices {
    for after in choices {
      tickets = [spool, Ticket { ..before, start: 1 }, frame, Ticket { ..after, start: 4 }]
      expect_as_modeled(shop([shift], tickets.map(ticket => ticket.operation(tick))), tick)
    }
  }
}

test "early hours, weeks and double time match the model" (
  shifts: [SlottedShift; 3],
  tickets: [Ticket; 24],
  limits: Limits,
) {
  var sheet = slotted_sheet(shifts, tickets, tick)
  sheet.policy = limits.each_policy(grace_minutes: 0, unit: tick)
  expect_as_modeled(sheet, tick)
}

// The usual tick is longer than any grace. Those of 6 and 30 minutes divide evenly if nothing needs
// less than half a person. With the longer, the grace can decide whether a gap is over an hour.
test "the grace matches the model" (
  shifts: [SlottedShift; 3],
  tickets: [Ticket; 24],
  limits: Limits,
) {
  halves = tickets.map(ticket => Ticket {
    ..ticket,
    need: if ticket.need is :quarter { :half } else { ticket.need },
  })

  (grace_minutes, unit) = each((6, 360), (17, 360), (30, 360), (30, 1800))
  var sheet = slotted_sheet(shifts, halves, unit)
  sheet.policy = limits.each_policy(grace_minutes, unit)
  expect_as_modeled(sheet, unit)
}

// --- Rules that need no model ---

test "a rush job that holds a machine until late work gets it pays, whatever else is running" (
  need: Need,
  length: u8,
  others: [Ticket; 12],
) {
  held = 1 + length % 4
  spool = Ticket {
    person: :ana,
    job: :spool,
    machine: :frame,
    start: 6 - held,
    length: held - 1,
    need,
  }

  frame = Ticket { ..spool, job: :frame, start: 6, length: 2, need: :setup }
  day = late_day([], [spool, frame][..] + others[..], tick)

  charges = costs.of_sheet(day).accounts[0].overtime.filter(charge => charge.job == "Spool")
  expect charges.sum(charge => charge.charged_seconds - charge.worked_seconds)
    >= min(Int(held), 3) * tick
}

// The day begins with two rush jobs, so that free time is shared between delays. It's also tried
// with ticks of a few seconds, so that those shares need rounding.
test "a job that only cuts unattended, on a machine of its own, changes nobody's overtime" (
  breaks: List<(u8, Bool)>,
  others: [Ticket; 3],
  seconds: u8,
  is_rush: Bool,
  start: u8,
  length: u8,
) {
  unit = each(tick, Int(seconds) + 1)
  spool = Ticket { person: :ana, job: :spool, machine: :spool, start: 1, length: 0, need: :setup }
  crank = Ticket { ..spool, job: :crank, machine: :crank, start: 2, length: each(0, 1) }
  frame = Ticket { ..spool, job: :frame, machine: :frame, start: 6, length: 3 }
  var day = late_day(breaks, [spool, crank, frame][..] + others[..], unit)
  for edit job in day.jobs { job.is_rush = job.name != "Frame" }
  before = costs.of_sheet(day).accounts[0].overtime

  // Labor is rounded in each slice, so slicing two jobs' tending may pass an odd second between
  // them.
  span = span_of(Int(start) % 8, 1 + Int(length) % 8, unit)
  tended = day.operations.filter(cut => cut.machinist == "Ana" and cut.attention is :tending(_))
  for time in [span.start, span.end] {
    if unit != tick and tended.count(cut => cut.span.start < time < cut.span.end) > 1 { return }
  }

  day.jobs.push(Job { name: "Pawl", prototype: "Brook", is_rush })
  day.machines.push(Machine { name: "EDM", rate: 60 })
  day.operations.push(Operation {
    job: "Pawl",
    machine: "EDM",
    machinist: "Ana",
    span,
    attention: :unattended,
  })

  expect costs.of_sheet(day).accounts[0].overtime == before
}

// Ticks of a few odd seconds make nearly every share need rounding.
test "rounding loses no second and no cent, and the sheet's order changes nothing" (
  shifts: [LooseShift; 4],
  tickets: [Ticket; 16],
  seconds: u8,
) {
  var sheet = loose_sheet(shifts, tickets, Int(seconds) + 1)
  report = costs.of_sheet(sheet)
  totals = report.prototypes.map(prototype => prototype.cost())

  expect totals.sum(cost => cost.setup_seconds + cost.tending_seconds)
    == report.accounts.sum(account => account.job_seconds())
  expect totals.sum(cost => cost.wages + cost.premium) + report.idle_cost()
    == report.accounts.sum(account => account.wages + account.premium)
  expect totals.sum(cost => cost.total()) + report.idle_cost() == report.total

  sheet.shifts.reverse()
  sheet.operations.reverse()
  expect costs.of_sheet(sheet) == report
}

test "the premium is paid on every paid second after a shift's end" (
  shifts: [LooseShift; 4],
  tickets: [Ticket; 16],
) {
  sheet = loose_sheet(shifts, tickets, tick)
  var late = 0
  for shift in sheet.shifts.filter(shift => shift.machinist == "Ana") {
    for time in Int(shift.scheduled_end)..ticks * tick by tick {
      is_unpaid =
        shift.breaks.any(rest => rest.span.start <= time < rest.span.end and not rest.is_paid)
      if shift.clocked.start <= time < shift.clocked.end and not is_unpaid { late += tick }
    }
  }

  // Ana's premium is half a cent a second.
  ana = costs.of_sheet(sheet).accounts[0]
  expect ana.overtime_seconds() == late and ana.premium.units == late / 2
}
