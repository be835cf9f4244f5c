// Builds sheets from generated values. Their numbers count ticks, and are brought into range where
// they're used.
import ../samples { shop }
import ../sheets { Attention, Break, Hours, Operation, Policy, Sheet, Shift, Workweek }
import ../spans { Span }
import ./comparisons { expect_true_refusal }
import ./slow_model { is_possible, ticks }

// Up to three machines need 1 to 12 quarters of a person, though never 11. A tick of this many
// seconds divides evenly by all of those, so the model has nothing to round.
pub const tick = 2520

pub table Person | text: Str {
  ana            | "Ana"
  ben            | "Ben"
}

pub table Part | text: Str {
  spool        | "Spool"
  frame        | "Frame"
  crank        | "Crank"
}

pub table Need | attention: Attention {
  setup        | :setup
  quarter      | :tending(25)
  half         | :tending(50)
  full         | :tending(100)
  nobody       | :unattended
}

pub fn span_of(start: Int, length: Int, unit: Int) -> Span {
  Span { start: start * unit, end: (start + length) * unit }
}

pub fn every_span_until(end: Int) -> List<Span> {
  var found = List<Span>()
  for start in 0..end {
    for length in 1..=end - start { found.push(span_of(start, length, 1)) }
  }

  found
}

// One operation.
pub data Ticket { person: Person, job: Part, machine: Part, start: u8, length: u8, need: Need }

pub fn Ticket.operation(self, unit: Int) -> Operation {
  Operation {
    job: @job.text,
    machine: "{@machine.text} mill",
    machinist: @person.text,
    span: span_of(Int(@start) % 16, 1 + Int(@length) % 8, unit),
    attention: @need.attention,
  }
}

// Takes the longer sheet if it's possible, and otherwise expects the library to refuse it.
fn extend_if_possible(edit sheet: Sheet, take longer: Sheet, unit: Int) {
  if is_possible(longer, unit) { sheet = longer } else { expect_true_refusal(longer, unit) }
}

// A shift of either person's, at any time, which starts at its punch. It may clash with another
// shift, and its breaks may clash or lie outside it.
pub data LooseShift { person: Person, start: u8, length: u8, regular: u8, breaks: List<(u8, Bool)> }

fn LooseShift.shift(self, unit: Int) -> Shift {
  start = Int(@start) % 12
  length = 12 - Int(@length) % 12
  Shift {
    machinist: @person.text,
    clocked: span_of(start, length, unit),
    scheduled_end: (start + (Int(@regular) + 4) % 12) * unit,
    breaks: @breaks.first_items(2).map(((offset, is_paid)) => Break {
      span: span_of(start + Int(offset) % 12, 1, unit),
      is_paid,
    }),
  }
}

pub fn loose_sheet(shifts: [LooseShift], tickets: [Ticket], unit: Int) -> Sheet {
  var sheet = shop([], [])
  for shift in shifts {
    extend_if_possible(edit sheet, shop(sheet.shifts + [shift.shift(unit)], []), unit)
  }

  for ticket in tickets {
    longer = shop(sheet.shifts, sheet.operations + [ticket.operation(unit)])
    extend_if_possible(edit sheet, longer, unit)
  }

  sheet
}

// Ana's shift of five ticks and five more of overtime, with short operations on shared machines.
// Some of them are Ben's, and some start before she clocks in or as she clocks out.
pub fn late_day(breaks: [(u8, Bool)], tickets: [Ticket], unit: Int) -> Sheet {
  shift = Shift {
    machinist: "Ana",
    clocked: span_of(1, 10, unit),
    scheduled_end: 6 * unit,
    breaks: breaks.first_items(1)
      .map(((offset, is_paid)) => Break { span: span_of(1 + Int(offset) % 10, 1, unit), is_paid }),
  }

  // Ben is clocked in throughout, so that he can tend at any time.
  bens = Shift { machinist: "Ben", clocked: span_of(0, ticks, unit), scheduled_end: ticks * unit }
  var sheet = shop([shift, bens], [])
  for index, ticket in tickets {
    person = if index % 3 == 0 { ticket.person } else { Person.ana }
    short = Ticket { ..ticket, person, start: ticket.start % 12, length: ticket.length % 4 }
    longer = shop(sheet.shifts, sheet.operations + [short.operation(unit)])
    extend_if_possible(edit sheet, longer, unit)
  }

  sheet
}

// A shift of Ana's in a slot of eight ticks, which is always possible. She may come early or late,
// and leave before the start or after the end. Some shifts are call-ins, which end as they start.
pub data SlottedShift { clock_in: u8, start: u8, end: u8, clock_out: u8, rest: (u8, Bool)? }

fn SlottedShift.shift(self, first_tick: Int, unit: Int) -> Shift {
  (clock_in, start) = (Int(@clock_in) % 3, Int(@start) % 4)
  end = if @end % 7 == 6 { start } else { max(clock_in, start) + (Int(@end) + 3) % 6 }
  longest = 8 - clock_in
  length = longest - if @clock_out % 2 == 0 { 0 } else { Int(@clock_out) / 2 % longest }
  var shift = Shift {
    machinist: "Ana",
    clocked: span_of(first_tick + clock_in, length, unit),
    scheduled_start: (first_tick + start) * unit,
    scheduled_end: (first_tick + end) * unit,
  }

  if @rest is some((offset, is_paid)) {
    span = span_of(first_tick + clock_in + Int(offset) % length, 1, unit)
    shift.breaks.push(Break { span, is_paid })
  }

  shift
}

// Ana's shifts in slots that follow each other, with short operations of hers spread over them.
pub fn slotted_sheet(shifts: [SlottedShift], tickets: [Ticket], unit: Int) -> Sheet {
  var sheet = shop(List.filled_by(shifts.size, i => shifts[i].shift(8 * i, unit)), [])
  for index, ticket in tickets {
    span = span_of((index + Int(ticket.start)) % (ticks - 2), 1 + Int(ticket.length) % 3, unit)
    operation = Operation { ..ticket.operation(unit), machinist: "Ana", span }
    extend_if_possible(edit sheet, shop(sheet.shifts, sheet.operations + [operation]), unit)
  }

  sheet
}

// A week's hours, the hours before double time, and when a second week begins, which may be within
// a shift.
pub data Limits { week: u8, double_after: u8, new_week: u8 }

// Tries each of the two limits both on and off.
pub fn Limits.each_policy(self, grace_minutes: Int, unit: Int) -> Policy {
  new_week = ticks - Int(@new_week) % ticks
  workweek = Workweek {
    hours: hours_in(1 + Int(@week) % 10, unit),
    weeks: [span_of(new_week - ticks, ticks, unit), span_of(new_week, ticks, unit)],
  }

  Policy {
    workweek: each(none, workweek),
    double_time_after: each(none, hours_in(1 + Int(@double_after) % 7, unit)),
    grace_minutes,
  }
}

fn hours_in(count: Int, unit: Int) -> Hours { Hours.units(count * unit / 36) }
