// A slow model of the README's rules. It walks through time a tick at a time, and shares none of
// the library's logic. All of a sheet's times have to fall on ticks, which last `unit` seconds.
import ../problems { Problem }
import ../sheets { Operation, Sheet, Shift }
import ../spans { Span }

// No sheet lasts longer than this.
pub const ticks = 24

pub fn covers(span: Span, time: Int) -> Bool { span.start <= time < span.end }

pub fn is_on_duty(shift: Shift, time: Int) -> Bool {
  covers(shift.clocked, time) and not shift.breaks.any(rest => covers(rest.span, time))
}

pub fn time_paid(shift: Shift, grace_minutes: Int, unit: Int) -> Span {
  (start, end) = (shift.scheduled_start else shift.clocked.start, shift.scheduled_end)
  var was_there = false
  for time in Int(start)..Int(end) by unit { was_there = was_there or covers(shift.clocked, time) }

  grace = if was_there { grace_minutes * 60 } else { 0 }
  (clock_in, clock_out) = (shift.clocked.start, shift.clocked.end)
  Span {
    start: if start - grace <= clock_in <= start + grace { start } else { clock_in },
    end: if end - grace <= clock_out <= end + grace { end } else { clock_out },
  }
}

fn shifts_by(machinist: Str, sheet: Sheet) -> List<Shift> {
  sheet.shifts.filter(shift => shift.machinist == machinist)
}

pub fn is_possible(sheet: Sheet, unit: Int) -> Bool {
  times = List.filled_by(ticks, i => i * unit)
  for time in times {
    present = sheet.shifts.filter(shift => covers(shift.clocked, time))
    running = sheet.operations.filter(operation => covers(operation.span, time))
    setups = running.filter(operation => operation.attention is :setup)
    if Set.of(present.map(shift => shift.machinist)).size < present.size { return false }
    if Set.of(running.map(operation => operation.machine)).size < running.size { return false }
    if Set.of(setups.map(setup => setup.machinist)).size < setups.size { return false }
    if sheet.machinists.any(who => is_paid_twice(who.name, time, sheet, unit)) { return false }
    for shift in sheet.shifts {
      allowed = if covers(shift.clocked, time) { 1 } else { 0 }
      if shift.breaks.count(rest => covers(rest.span, time)) > allowed { return false }
    }
  }

  if sheet.operations.any(operation => is_tended_by_absentee(operation, sheet, unit)) {
    return false
  }

  sheet.operations.filter(operation => operation.attention is :setup).all(setup => {
    during = times.filter(time => covers(setup.span, time))
    sheet.shifts.any(
      shift => shift.machinist == setup.machinist
        and during.all(time => covers(shift.clocked, time))
        and during.any(time => is_on_duty(shift, time))
    )
  })
}

// Whether the sheet has the fault that a refusal names, at the time that it gives.
pub fn has_fault(sheet: Sheet, problem: Problem, unit: Int) -> Bool {
  match problem {
    :shifts_overlap(who, at) => shifts_by(who, sheet).count(shift => covers(shift.clocked, at)) > 1
      or is_paid_twice(who, at, sheet, unit)
    :breaks_overlap(who, at) =>
      shifts_by(who, sheet).any(shift => shift.breaks.count(rest => covers(rest.span, at)) > 1)
    :break_outside_shift(who, at) => shifts_by(who, sheet).any(
      shift => shift.breaks.any(rest => rest.span.start == at and not is_clocked(rest.span, shift))
    )
    :setups_overlap(who, at) => setups_by(who, sheet).count(setup => covers(setup, at)) > 1
    :setup_outside_shift(who, at) => setups_by(who, sheet).any(
      setup => setup.start == at
        and not shifts_by(who, sheet).any(shift => is_clocked(setup, shift))
    )
    :setup_inside_break(who, at) => setups_by(who, sheet).any(
      setup => setup.start == at
        and shifts_by(who, sheet).any(shift => is_all_break(setup, shift, unit))
    )
    :tending_outside_shift(who, at) => sheet.operations.any(
      cut => cut.machinist == who
        and cut.span.start == at
        and is_tended_by_absentee(cut, sheet, unit)
    )
    :machine_double_booked(machine, at) =>
      sheet.operations.count(booked => booked.machine == machine and covers(booked.span, at)) > 1

    // No generated sheet has these faults.
    :listed_twice(_, _)
      | :not_listed(_, _)
      | :shift_too_long(_, _)
      | :shift_ends_before_start(_, _)
      | :clock_in_after_end(_, _)
      | :shift_outside_weeks(_, _)
      | :amount_too_large => false
  }
}

fn is_paid_twice(who: Str, time: Int, sheet: Sheet, unit: Int) -> Bool {
  sheet.shifts.count(
    shift => shift.machinist == who
      and covers(time_paid(shift, sheet.policy.grace_minutes, unit), time)
  ) > 1
}

fn setups_by(machinist: Str, sheet: Sheet) -> List<Span> {
  own = sheet.operations.filter(operation => operation.machinist == machinist)
  own.filter(operation => operation.attention is :setup).map(setup => setup.span)
}

fn is_clocked(span: Span, shift: Shift) -> Bool {
  covers(shift.clocked, span.start) and covers(shift.clocked, span.end - 1)
}

fn is_all_break(span: Span, shift: Shift, unit: Int) -> Bool {
  times = List.filled_by(ticks, i => i * unit).filter(time => covers(span, time))
  times.all(time => shift.breaks.any(rest => covers(rest.span, time)))
}

fn is_tended_by_absentee(operation: Operation, sheet: Sheet, unit: Int) -> Bool {
  if operation.attention is not :tending(_) { return false }

  shifts = shifts_by(operation.machinist, sheet)
  times = List.filled_by(ticks, i => i * unit).filter(time => covers(operation.span, time))
  not times.any(time => shifts.any(shift => covers(shift.clocked, time)))
}
