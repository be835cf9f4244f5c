// Checks that a sheet could have happened, and sorts it into each machinist's working days.
import ./problems { Kind, Problem }
import ./sheets { Machinist, Operation, Sheet, Shift }
import ./slices { are_sorted_by_start, operations_during, overlapping }
import ./spans { Span, first_overlap }

// A shift, and its machinist's operations that overlap it.
pub type Workday { pub readonly shift: Shift, pub readonly operations: List<Operation> }
  claim are_sorted_by_start(@operations)

pub data Schedule { machinist: Machinist, workdays: List<Workday> }

fn check_names(kind: Kind, listed: [Text], used: [Text]) {
  claim succeeds == (listed.all_distinct(name => name) and every name in used { listed.has(name) })

  var known = Set<Text>()
  for index, name in listed {
    invariant every other: Text { known.has(other) == listed[..index].has(other) }

    if known.has(name) { fail Problem.listed_twice(kind, name) }
    known.add(name)
  }

  for name in used {
    if not known.has(name) { fail Problem.not_listed(kind, name) }
  }
}

fn check_references(sheet: Sheet) {
  claim if succeeds { sheet.jobs.all_distinct(job => job.name) }

  check_names(
    :machinist,
    sheet.machinists.map(machinist => machinist.name),
    sheet.shifts.map(shift => shift.machinist)
      + sheet.operations.map(operation => operation.machinist),
  )
  check_names(
    :machine,
    sheet.machines.map(machine => machine.name),
    sheet.operations.map(operation => operation.machine),
  )
  check_names(
    :job,
    sheet.jobs.map(job => job.name),
    sheet.operations.map(operation => operation.job),
  )
}

fn check_bookings(operations: [Operation]) {
  for machine, booked in operations.group_by(operation => operation.machine) {
    if first_overlap(booked.map(operation => operation.span)) is some(at) {
      fail Problem.machine_double_booked(machine, at)
    }
  }
}

// A machine can cut with nobody there, but a setup with nobody there would be unpaid work. The
// shifts are in order.
fn check_setups(machinist: Str, setups: [Span], shifts: [Shift]) {
  if first_overlap(setups) is some(at) { fail Problem.setups_overlap(machinist, at) }

  for setup in setups {
    index = shifts.partition_point(shift => shift.clocked.end < setup.end)
    if index == shifts.size or not shifts[index].clocked.contains(setup) {
      fail Problem.setup_outside_shift(machinist, setup.start)
    }

    paused = shifts[index].breaks.sum(rest => rest.span.seconds_shared_with(setup))
    if paused == setup.seconds() { fail Problem.setup_inside_break(machinist, setup.start) }
  }
}

fn of_machinist(
  machinist: Machinist,
  take shifts: List<Shift>,
  take operations: List<Operation>,
) -> Schedule {
  claim if succeeds {
    result.machinist == machinist
      and result.workdays.sum(day => day.shift.paid_seconds())
        == (old shifts).sum(shift => shift.paid_seconds())
  }

  shifts.sort_by(shift => shift.clocked.start)
  clocked = shifts.map(shift => shift.clocked)
  if first_overlap(clocked) is some(at) { fail Problem.shifts_overlap(machinist.name, at) }

  setups = operations.filter(operation => operation.attention is :setup)
  check_setups(machinist.name, setups.map(setup => setup.span), shifts)

  // The machine breaks ties, so that the order of the sheet never decides who gets an odd second.
  operations.sort_by(operation => (operation.span.start, operation.machine[..]))
  active = operations_during(clocked, operations)
  workdays = List.filled_by(shifts.size, i => Workday { shift: shifts[i], operations: active[i] })
  Schedule { machinist, workdays }
}

// Returns a schedule for each machinist, in the sheet's order.
pub fn of_sheet(sheet: Sheet) -> List<Schedule> {
  claim if succeeds {
    result.size == sheet.machinists.size and every i, machinist in sheet.machinists {
      result[i].machinist == machinist
        and result[i].workdays.sum(day => day.shift.paid_seconds())
          == sheet.paid_seconds(machinist.name)
    }
  }

  claim if succeeds { sheet.jobs.all_distinct(job => job.name) }

  check_references(sheet)
  check_bookings(sheet.operations)

  shifts = sheet.shifts.group_by(shift => shift.machinist)
  operations = sheet.operations.group_by(operation => operation.machinist)
  var schedules = List<Schedule>()
  for machinist in sheet.machinists {
    name = machinist.name
    schedules.push(of_machinist(machinist, shifts.get(name) else [], operations.get(name) else []))
  }

  schedules
}
