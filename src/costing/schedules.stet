// Checks that a sheet could have happened, and sorts it into each machinist's shifts.
import ./problems { Kind, Problem }
import ./sheets {
  Machinist, Operation, Policy, Sheet, Shift, are_within_a_day, setup_spans, tended_spans,
}
import ./slices { are_sorted_by_start, operations_during, overlapping }
import ./spans { Span, apart_in_any_order, are_apart, are_in_order, first_overlap }

// A shift, and its machinist's operations that overlap it.
pub type WorkedShift { pub readonly shift: Shift, pub readonly operations: List<Operation> }
  claim are_sorted_by_start(@operations)

pub data Schedule { machinist: Machinist, worked_shifts: List<WorkedShift> }

// The schedule has the machinist's shifts in order, each with the operations that overlap it.
pub spec fn Schedule.is_made_of(self, shifts: [Shift], operations: [Operation]) -> Bool {
  is_permutation(@worked_shifts.map(worked => worked.shift), shifts)
    and are_in_order(@worked_shifts.map(worked => worked.shift).map(shift => shift.clocked))
    and every worked in @worked_shifts {
      is_permutation(worked.operations, overlapping(operations, worked.shift.clocked))
    }
}

spec fn has_known_names(sheet: Sheet) -> Bool {
  sheet.machinists.all_distinct(machinist => machinist.name)
    and sheet.machines.all_distinct(machine => machine.name)
    and sheet.jobs.all_distinct(job => job.name)
    and (every shift in sheet.shifts {
      any machinist in sheet.machinists { machinist.name == shift.machinist }
    })
    and every operation in sheet.operations {
      sheet.machinists.any(machinist => machinist.name == operation.machinist)
        and sheet.machines.any(machine => machine.name == operation.machine)
        and sheet.jobs.any(job => job.name == operation.job)
    }
}

spec fn are_booked_apart(operations: [Operation]) -> Bool {
  every machine: Text {
    are_apart(
      operations.filter(operation => operation.machine == machine).map(operation => operation.span)
    )
  }
}

spec fn can_be_done_in(setup: Span, shift: Shift) -> Bool {
  setup.is_within(shift.clocked) and not setup.is_covered_by(shift.breaks.map(rest => rest.span))
}

spec fn can_be_worked(shifts: [Shift], operations: [Operation], policy: Policy) -> Bool {
  are_apart(shifts.map(shift => shift.clocked))
    and are_apart(shifts.map(shift => shift.paid_span(policy)))
    and are_apart(setup_spans(operations))
    and (every setup in setup_spans(operations) {
      any shift in shifts { can_be_done_in(setup, shift) }
    })
    and every cut in tended_spans(operations) {
      any shift in shifts { cut.overlaps(shift.clocked) }
    }
}

// All that makes a sheet possible, apart from each shift's own end and breaks.
pub spec fn can_be_scheduled(sheet: Sheet) -> Bool {
  has_known_names(sheet)
    and (every shift in sheet.shifts { not shift.has_times_a_day_apart() })
    and are_booked_apart(sheet.operations)
    and every machinist in sheet.machinists {
      can_be_worked(
        sheet.shifts_of(machinist.name),
        sheet.operations_of(machinist.name),
        sheet.policy,
      )
    }
}

fn check_names(kind: Kind, listed: [Text], used: [Text]) {
  claim succeeds == (listed.all_distinct(name => name) and every name in used { listed.has(name) })

  var known = Set<Text>()
  for index, name in listed {
    invariant every other: Text { known.has(other) == listed[..index].has(other) }

    if known.has(name) { fail Problem.listed_twice(kind, name) }
    known.add(name)
  }

  for name in used {
    if not known.has(name) { fail Problem.not_listed(kind, name) }
  }
}

fn check_references(sheet: Sheet) {
  claim succeeds == has_known_names(sheet)

  check_names(
    :machinist,
    sheet.machinists.map(machinist => machinist.name),
    sheet.shifts.map(shift => shift.machinist)
      + sheet.operations.map(operation => operation.machinist),
  )
  check_names(
    :machine,
    sheet.machines.map(machine => machine.name),
    sheet.operations.map(operation => operation.machine),
  )
  check_names(
    :job,
    sheet.jobs.map(job => job.name),
    sheet.operations.map(operation => operation.job),
  )
}

fn check_dates(shifts: [Shift]) {
  claim succeeds == every shift in shifts { not shift.has_times_a_day_apart() }

  for shift in shifts {
    (start, clocked) = (shift.start(), shift.clocked)
    if not are_within_a_day(start, shift.scheduled_end, clocked.start, clocked.end) {
      fail Problem.shift_too_long(shift.machinist, start)
    }
  }
}

fn check_bookings(operations: [Operation]) {
  claim succeeds == are_booked_apart(operations)

  for machine, booked in operations.group_by(operation => operation.machine) {
    if first_overlap(booked.map(operation => operation.span)) is some(at) {
      fail Problem.machine_double_booked(machine, at)
    }
  }
}

// A machine can cut with nobody there, but a setup with nobody there would be unpaid work.
fn check_setups(machinist: Str, setups: [Span], shifts: [Shift]) {
  proved require are_in_order(shifts.map(shift => shift.clocked))
  claim succeeds
    == (are_apart(setups) and every setup in setups {
      any shift in shifts { can_be_done_in(setup, shift) }
    })

  if first_overlap(setups) is some(at) { fail Problem.setups_overlap(machinist, at) }

  for setup in setups {
    index = shifts.partition_point(shift => shift.clocked.end < setup.end)
    if index == shifts.size or not shifts[index].clocked.contains(setup) {
      fail Problem.setup_outside_shift(machinist, setup.start)
    }

    breaks = shifts[index].breaks.map(rest => rest.span)
    if setup.first_gap(breaks) is none { fail Problem.setup_inside_break(machinist, setup.start) }
  }
}

// A tended cut may outlast a shift, but one that meets none has a wrong date or a forgotten shift.
fn check_tending(machinist: Str, cuts: [Span], shifts: [Shift]) {
  proved require are_in_order(shifts.map(shift => shift.clocked))
  claim succeeds == every cut in cuts {
    any shift in shifts { cut.overlaps(shift.clocked) }
  }

  for cut in cuts {
    index = shifts.partition_point(shift => shift.clocked.end <= cut.start)
    if index == shifts.size or cut.end <= shifts[index].clocked.start {
      fail Problem.tending_outside_shift(machinist, cut.start)
    }
  }
}

fn of_machinist(
  machinist: Machinist,
  take shifts: List<Shift>,
  take operations: List<Operation>,
  policy: Policy,
) -> Schedule {
  claim if succeeds {
    result.machinist == machinist
      and result.worked_shifts.sum(worked => worked.shift.paid_seconds(policy))
        == (old shifts).sum(shift => shift.paid_seconds(policy))
  }

  claim if succeeds { result.is_made_of(old shifts, old operations) }
  claim succeeds == can_be_worked(old shifts, old operations, policy)

  shifts.sort_by(shift => shift.clocked.start)
  clocked = shifts.map(shift => shift.clocked)
  if first_overlap(clocked) is some(at) { fail Problem.shifts_overlap(machinist.name, at) }

  // The grace can stretch a shift into another, though their punches are apart.
  paid = shifts.map(shift => shift.paid_span(policy))
  proof permutation_map(shifts, old shifts, shift => shift.paid_span(policy))
  proof apart_in_any_order(paid, (old shifts).map(shift => shift.paid_span(policy)))
  if first_overlap(paid) is some(at) { fail Problem.shifts_overlap(machinist.name, at) }

  setups = operations.filter(operation => operation.attention is :setup)
  check_setups(machinist.name, setups.map(setup => setup.span), shifts)
  tended = operations.filter(operation => operation.attention is :tending(_))
  check_tending(machinist.name, tended.map(cut => cut.span), shifts)

  // The machine breaks ties, so that the order of the sheet never decides who gets an odd second.
  operations.sort_by(operation => (operation.span.start, operation.machine[..]))
  active = operations_during(clocked, operations)
  prove every during in active { are_sorted_by_start(during) }
  worked_shifts =
    List.filled_by(shifts.size, i => WorkedShift { shift: shifts[i], operations: active[i] })
  prove worked_shifts.map(worked => worked.shift) == shifts

  // This step makes the proof of the paid seconds quick and steady.
  prove worked_shifts.sum(worked => worked.shift.paid_seconds(policy))
    == shifts.sum(shift => shift.paid_seconds(policy))
  prove every worked in worked_shifts {
    is_permutation(worked.operations, overlapping(old operations, worked.shift.clocked))
  } by {
    permutation_filter(
      operations,
      old operations,
      operation => operation.span.overlaps(worked.shift.clocked),
    )
  }

  Schedule { machinist, worked_shifts }
}

// Returns a schedule for each machinist, in the sheet's order.
pub fn of_sheet(sheet: Sheet) -> List<Schedule> {
  claim if succeeds {
    result.size == sheet.machinists.size and every i, machinist in sheet.machinists {
      result[i].machinist == machinist
        and result[i].worked_shifts.sum(worked => worked.shift.paid_seconds(sheet.policy))
          == sheet.paid_seconds(machinist.name)
    }
  }

  claim if succeeds {
    every i, machinist in sheet.machinists {
      result[i].is_made_of(sheet.shifts_of(machinist.name), sheet.operations_of(machinist.name))
    }
  }

  claim succeeds == can_be_scheduled(sheet)

  check_references(sheet)

  // A wrong date can cause any of the later faults, so it's looked for first.
  check_dates(sheet.shifts)
  check_bookings(sheet.operations)

  shifts = sheet.shifts.group_by(shift => shift.machinist)
  operations = sheet.operations.group_by(operation => operation.machinist)
  var schedules = List<Schedule>()
  for index, machinist in sheet.machinists {
    // This invariant makes the proof quick and steady.
    invariant schedules.size == index and every i, done in sheet.machinists[..index] {
      schedules[i].machinist == done
        and schedules[i].worked_shifts.sum(worked => worked.shift.paid_seconds(sheet.policy))
          == sheet.paid_seconds(done.name)
        and schedules[i].is_made_of(sheet.shifts_of(done.name), sheet.operations_of(done.name))
        and can_be_worked(sheet.shifts_of(done.name), sheet.operations_of(done.name), sheet.policy)
    }

    name = machinist.name
    prove (shifts.get(name) else []) == sheet.shifts_of(name)
    prove (operations.get(name) else []) == sheet.operations_of(name)
    schedules.push(
      of_machinist(machinist, shifts.get(name) else [], operations.get(name) else [], sheet.policy)
    )
  }

  schedules
}
