// Refuses a sheet that can't have happened.
import ./problems { Kind, Problem }
import ./sheet_rules { are_booked_apart, can_be_done_in, can_be_worked, has_known_names }
import ./sheets { Operation, Policy, Sheet, Shift, are_within_a_day }
import ./spans { Span, are_apart, are_in_order, first_overlap }

pub fn check_sheet(sheet: Sheet) {
  claim succeeds
    == (has_known_names(sheet)
      and (every shift in sheet.shifts { not shift.has_times_a_day_apart() })
      and are_booked_apart(sheet.operations))

  check_references(sheet)

  // A wrong date can cause any of the later faults, so it's looked for first.
  check_dates(sheet.shifts)
  check_bookings(sheet.operations)
}

fn check_references(sheet: Sheet) {
  claim succeeds == has_known_names(sheet)

  check_names(
    :machinist,
    sheet.machinists.map(machinist => machinist.name),
    sheet.shifts.map(shift => shift.machinist)
      + sheet.operations.map(operation => operation.machinist),
  )
  check_names(
    :machine,
    sheet.machines.map(machine => machine.name),
    sheet.operations.map(operation => operation.machine),
  )
  check_names(
    :job,
    sheet.jobs.map(job => job.name),
    sheet.operations.map(operation => operation.job),
  )
}

fn check_names(kind: Kind, listed: [Text], used: [Text]) {
  claim succeeds == (listed.all_distinct(name => name) and every name in used { listed.has(name) })

  var known = Set<Text>()
  for index, name in listed {
    invariant every other: Text { known.has(other) == listed[..index].has(other) }

    if known.has(name) { fail Problem.listed_twice(kind, name) }
    known.add(name)
  }

  for name in used {
    if not known.has(name) { fail Problem.not_listed(kind, name) }
  }
}

fn check_dates(shifts: [Shift]) {
  claim succeeds == every shift in shifts { not shift.has_times_a_day_apart() }

  for shift in shifts {
    (start, clocked) = (shift.start(), shift.clocked)
    if not are_within_a_day(start, shift.scheduled_end, clocked.start, clocked.end) {
      fail Problem.shift_too_long(shift.machinist, start)
    }
  }
}

fn check_bookings(operations: [Operation]) {
  claim succeeds == are_booked_apart(operations)

  for machine, booked in operations.group_by(operation => operation.machine) {
    if first_overlap(booked.map(operation => operation.span)) is some(at) {
      fail Problem.machine_double_booked(machine, at)
    }
  }
}

// The shifts and the operations are all of this machinist's.
pub fn check_machinist(machinist: Str, shifts: [Shift], operations: [Operation], policy: Policy) {
  proved require every j in 0..shifts.size {
    every i in 0..j { shifts[i].clocked.start <= shifts[j].clocked.start }
  }

  claim succeeds == can_be_worked(shifts, operations, policy)

  clocked = shifts.map(shift => shift.clocked)
  if first_overlap(clocked) is some(at) { fail Problem.shifts_overlap(machinist, at) }

  // The grace can stretch a shift into another, though their punches are apart.
  paid = shifts.map(shift => shift.paid_span(policy))
  if first_overlap(paid) is some(at) { fail Problem.shifts_overlap(machinist, at) }

  setups = operations.filter(operation => operation.attention is :setup)
  check_setups(machinist, setups.map(setup => setup.span), shifts)
  tended = operations.filter(operation => operation.attention is :tending(_))
  check_tending(machinist, tended.map(cut => cut.span), shifts)
}

// A machine can cut with nobody there, but a setup with nobody there would be unpaid work.
fn check_setups(machinist: Str, setups: [Span], shifts: [Shift]) {
  proved require are_in_order(shifts.map(shift => shift.clocked))
  claim succeeds
    == (are_apart(setups) and every setup in setups {
      any shift in shifts { can_be_done_in(setup, shift) }
    })

  if first_overlap(setups) is some(at) { fail Problem.setups_overlap(machinist, at) }

  for setup in setups {
    index = shifts.partition_point(shift => shift.clocked.end < setup.end)
    if index == shifts.size or not shifts[index].clocked.contains(setup) {
      fail Problem.setup_outside_shift(machinist, setup.start)
    }

    breaks = shifts[index].breaks.map(rest => rest.span)
    if setup.first_gap(breaks) is none { fail Problem.setup_inside_break(machinist, setup.start) }
  }
}

// A tended cut may outlast a shift, but one that meets none has a wrong date or a forgotten shift.
fn check_tending(machinist: Str, cuts: [Span], shifts: [Shift]) {
  proved require are_in_order(shifts.map(shift => shift.clocked))
  claim succeeds == every cut in cuts {
    any shift in shifts { cut.overlaps(shift.clocked) }
  }

  for cut in cuts {
    index = shifts.partition_point(shift => shift.clocked.end <= cut.start)
    if index == shifts.size or cut.end <= shifts[index].clocked.start {
      fail Problem.tending_outside_shift(machinist, cut.start)
    }
  }
}
