// Refuses a sheet that can't have happened. Every refusal of the library's is made here, except
// that money.stet refuses an amount that's too large.
//
// A sheet is refused for the first fault that's found, so this order decides the reason:
//
// 1. `check_sheet`: the names, then each shift's 24 hours, then the machines' bookings.
// 2. `check_machinist`, for each machinist: shifts that overlap, then setups, then tending.
// 3. For each machinist again, as their turn comes to be costed:
//    a. `check_for_payroll`: their shifts' weeks, and `check_shift` on those that payroll counts.
//    b. `check_shift`, just before each shift is costed: the order of its times, then its breaks.
//
// schedules.stet calls for steps 1 and 2, and `accounts.of_schedule` for step 3. Step 3b checks
// again the shifts that 3a did, which is simpler than remembering which those were. Checking all of
// them in 3a would change the reason that some sheets get, as checks.tests shows.
//
// The command checks a shift's four times before any of this. sheet_file.stet says why.
import ./pay_rules { has_a_week }
import ./payroll { can_be_counted, find_week }
import ./problems { Kind, Problem }
import ./runs
import ./schedules { WorkedShift }
import ./sheet_rules {
  are_booked_apart, can_be_done_in, can_be_worked, has_known_names, is_possible_shift,
}
import ./sheets {
  Operation, Policy, Sheet, Shift, Workweek, are_within_a_day, seconds_in, setup_spans,
  tended_spans,
}
import ./spans { Span, are_apart, are_in_order, first_overlap }

pub fn check_sheet(sheet: Sheet) {
  claim succeeds
    == (has_known_names(sheet)
      and (every shift in sheet.shifts { not shift.has_times_a_day_apart() })
      and are_booked_apart(sheet.operations))

  check_references(sheet)

  // A wrong date can cause any of the later faults, so it's looked for first.
  check_dates(sheet.shifts)
  check_bookings(sheet.operations)
}

fn check_references(sheet: Sheet) {
  claim succeeds == has_known_names(sheet)

  check_names(
    :machinist,
    sheet.machinists.map(machinist => machinist.name),
    sheet.shifts.map(shift => shift.machinist)
      + sheet.operations.map(operation => operation.machinist),
  )
  check_names(
    :machine,
    sheet.machines.map(machine => machine.name),
    sheet.operations.map(operation => operation.machine),
  )
  check_names(
    :job,
    sheet.jobs.map(job => job.name),
    sheet.operations.map(operation => operation.job),
  )
}

fn check_names(kind: Kind, listed: [Text], used: [Text]) {
  claim succeeds == (listed.all_distinct(name => name) and every name in used { listed.has(name) })

  var known = Set<Text>()
  for index, name in listed {
    invariant every other: Text { known.has(other) == listed[..index].has(other) }

    if known.has(name) { fail Problem.listed_twice(kind, name) }
    known.add(name)
  }

  for name in used {
    if not known.has(name) { fail Problem.not_listed(kind, name) }
  }
}

fn check_dates(shifts: [Shift]) {
  claim succeeds == every shift in shifts { not shift.has_times_a_day_apart() }

  for shift in shifts {
    (start, clocked) = (shift.start(), shift.clocked)
    if not are_within_a_day(start, shift.scheduled_end, clocked.start, clocked.end) {
      fail Problem.shift_too_long(shift.machinist, start)
    }
  }
}

fn check_bookings(operations: [Operation]) {
  claim succeeds == are_booked_apart(operations)

  for machine, booked in operations.group_by(operation => operation.machine) {
    if first_overlap(booked.map(operation => operation.span)) is some(at) {
      fail Problem.machine_double_booked(machine, at)
    }
  }
}

// The shifts and the operations are all of this machinist's.
pub fn check_machinist(machinist: Str, shifts: [Shift], operations: [Operation], policy: Policy) {
  proved require every j in 0..shifts.size {
    every i in 0..j { shifts[i].clocked.start <= shifts[j].clocked.start }
  }

  claim succeeds == can_be_worked(shifts, operations, policy)

  clocked = shifts.map(shift => shift.clocked)
  if first_overlap(clocked) is some(at) { fail Problem.shifts_overlap(machinist, at) }

  // The grace can stretch a shift into another, though their punches are apart.
  paid = shifts.map(shift => shift.paid_span(policy))
  if first_overlap(paid) is some(at) { fail Problem.shifts_overlap(machinist, at) }

  var setups = List<Span>(), cuts = List<Span>()
  for index, operation in operations {
    invariant setups == setup_spans(operations[..index])
      and cuts == tended_spans(operations[..index])

    if operation.attention is :setup { setups.push(operation.span) }
    if operation.attention is :tending(_) { cuts.push(operation.span) }
  }

  check_setups(machinist, setups, shifts)
  check_tending(machinist, cuts, shifts)
}

// A machine can cut with nobody there, but a setup with nobody there would be unpaid work.
fn check_setups(machinist: Str, setups: [Span], shifts: [Shift]) {
  proved require are_in_order(shifts.map(shift => shift.clocked))
  claim succeeds
    == (are_apart(setups) and every setup in setups {
      any shift in shifts { can_be_done_in(setup, shift) }
    })

  if first_overlap(setups) is some(at) { fail Problem.setups_overlap(machinist, at) }

  for setup in setups {
    index = shifts.partition_point(shift => shift.clocked.end < setup.end)
    if index == shifts.size or not shifts[index].clocked.contains(setup) {
      fail Problem.setup_outside_shift(machinist, setup.start)
    }

    breaks = shifts[index].breaks.map(rest => rest.span)
    if setup.first_gap(breaks) is none { fail Problem.setup_inside_break(machinist, setup.start) }
  }
}

// A tended cut may outlast a shift, but one that meets none has a wrong date or a forgotten shift.
fn check_tending(machinist: Str, cuts: [Span], shifts: [Shift]) {
  proved require are_in_order(shifts.map(shift => shift.clocked))
  claim succeeds == every cut in cuts {
    any shift in shifts { cut.overlaps(shift.clocked) }
  }

  for cut in cuts {
    index = shifts.partition_point(shift => shift.clocked.end <= cut.start)
    if index == shifts.size or cut.end <= shifts[index].clocked.start {
      fail Problem.tending_outside_shift(machinist, cut.start)
    }
  }
}

// Checks what payroll has to count before any shift is costed. The shifts are one machinist's.
pub fn check_for_payroll(worked_shifts: [WorkedShift], policy: Policy) {
  spec shifts = worked_shifts.map(worked => worked.shift)

  proved require are_in_order(shifts.map(shift => shift.clocked))
  claim if succeeds { can_be_counted(shifts, policy) }
  claim if every shift in shifts { is_possible_shift(shift) and has_a_week(shift, policy) } {
    succeeds
  }

  // A shift's paid time is carried into the next one in its run.
  for index, worked in worked_shifts {
    if worked_shifts.get(index + 1) is some(next)
        and runs.are_in_one_run(worked.shift, next.shift, policy) {
      check_shift(worked.shift)
    }
  }

  // Every shift counts toward a week. Toward double time, a shift counts until its run reaches it.
  if policy.workweek is some(workweek) {
    for worked in worked_shifts { check_week(worked.shift, workweek) }
    for worked in worked_shifts { check_shift(worked.shift) }
  } else if policy.double_time_after is some(hours) {
    carried = runs.carried_seconds(worked_shifts, policy)
    for index, worked in worked_shifts {
      if carried[index] < seconds_in(hours) { check_shift(worked.shift) }
    }
  }
}

fn check_week(shift: Shift, workweek: Workweek) {
  claim succeeds == any week in workweek.weeks { week.covers(shift.start()) }

  if find_week(shift, workweek) is none {
    fail Problem.shift_outside_weeks(shift.machinist, shift.start())
  }
}

pub fn check_shift(shift: Shift) {
  claim succeeds == is_possible_shift(shift)

  // An end with the wrong date would otherwise make the whole shift overtime.
  if shift.scheduled_end < shift.start() {
    fail Problem.shift_ends_before_start(shift.machinist, shift.start())
  }

  // A call-in ends as it starts, so any late punch is after its end.
  if shift.start() < shift.scheduled_end < shift.clocked.start {
    fail Problem.clock_in_after_end(shift.machinist, shift.clocked.start)
  }

  if shift.breaks.is_empty() { return }

  breaks = shift.breaks.sorted_by(rest => rest.span.start)
  proof permutation_map(breaks, shift.breaks, rest => rest.span)
  for index, rest in breaks {
    invariant are_in_order(breaks[..index].map(taken => taken.span))
    invariant every taken in breaks[..index] { taken.span.is_within(shift.clocked) }

    if not shift.clocked.contains(rest.span) {
      fail Problem.break_outside_shift(shift.machinist, rest.span.start)
    }

    if index > 0 and rest.span.start < breaks[index - 1].span.end {
      fail Problem.breaks_overlap(shift.machinist, rest.span.start)
    }
  }
}
