// A slow model of the README's rules. It walks through time a tick at a time, and shares none of
// the library's logic. All of a sheet's times have to fall on ticks, which last `unit` seconds.
import ../payroll { PaidTime }
import ../problems { Problem }
import ../sheets { Hours, Machinist, Operation, Policy, Sheet, Shift }
import ../spans { Span }

// No sheet lasts longer than this.
pub const ticks = 24

fn covers(span: Span, time: Int) -> Bool { span.start <= time < span.end }

fn is_on_duty(shift: Shift, time: Int) -> Bool {
  covers(shift.clocked, time) and not shift.breaks.any(rest => covers(rest.span, time))
}

fn time_paid(shift: Shift, grace_minutes: Int, unit: Int) -> Span {
  (start, end) = (shift.scheduled_start else shift.clocked.start, shift.scheduled_end)
  var was_there = false
  for time in Int(start)..Int(end) by unit { was_there = was_there or covers(shift.clocked, time) }

  grace = if was_there { grace_minutes * 60 } else { 0 }
  (clock_in, clock_out) = (shift.clocked.start, shift.clocked.end)
  Span {
    start: if start - grace <= clock_in <= start + grace { start } else { clock_in },
    end: if end - grace <= clock_out <= end + grace { end } else { clock_out },
  }
}

fn shifts_by(machinist: Str, sheet: Sheet) -> List<Shift> {
  sheet.shifts.filter(shift => shift.machinist == machinist)
}

// --- Which sheets are refused ---

pub fn is_possible(sheet: Sheet, unit: Int) -> Bool {
  times = List.filled_by(ticks, i => i * unit)
  for time in times {
    present = sheet.shifts.filter(shift => covers(shift.clocked, time))
    running = sheet.operations.filter(operation => covers(operation.span, time))
    setups = running.filter(operation => operation.attention is :setup)
    if Set.of(present.map(shift => shift.machinist)).size < present.size { return false }
    if Set.of(running.map(operation => operation.machine)).size < running.size { return false }
    if Set.of(setups.map(setup => setup.machinist)).size < setups.size { return false }
    if sheet.machinists.any(who => is_paid_twice(who.name, time, sheet, unit)) { return false }
    for shift in sheet.shifts {
      allowed = if covers(shift.clocked, time) { 1 } else { 0 }
      if shift.breaks.count(rest => covers(rest.span, time)) > allowed { return false }
    }
  }

  if sheet.operations.any(operation => is_tended_by_absentee(operation, sheet, unit)) {
    return false
  }

  sheet.operations.filter(operation => operation.attention is :setup).all(setup => {
    during = times.filter(time => covers(setup.span, time))
    sheet.shifts.any(
      shift => shift.machinist == setup.machinist
        and during.all(time => covers(shift.clocked, time))
        and during.any(time => is_on_duty(shift, time))
    )
  })
}

// Whether the sheet has the fault that a refusal names, at the time that it gives.
pub fn has_fault(sheet: Sheet, problem: Problem, unit: Int) -> Bool {
  match problem {
    :shifts_overlap(who, at) => shifts_by(who, sheet).count(shift => covers(shift.clocked, at)) > 1
      or is_paid_twice(who, at, sheet, unit)
    :breaks_overlap(who, at) =>
      shifts_by(who, sheet).any(shift => shift.breaks.count(rest => covers(rest.span, at)) > 1)
    :break_outside_shift(who, at) => shifts_by(who, sheet).any(
      shift => shift.breaks.any(rest => rest.span.start == at and not is_clocked(rest.span, shift))
    )
    :setups_overlap(who, at) => setups_by(who, sheet).count(setup => covers(setup, at)) > 1
    :setup_outside_shift(who, at) => setups_by(who, sheet).any(
      setup => setup.start == at
        and not shifts_by(who, sheet).any(shift => is_clocked(setup, shift))
    )
    :setup_inside_break(who, at) => setups_by(who, sheet).any(
      setup => setup.start == at
        and shifts_by(who, sheet).any(shift => is_all_break(setup, shift, unit))
    )
    :tending_outside_shift(who, at) => sheet.operations.any(
      cut => cut.machinist == who
        and cut.span.start == at
        and is_tended_by_absentee(cut, sheet, unit)
    )
    :machine_double_booked(machine, at) =>
      sheet.operations.count(booked => booked.machine == machine and covers(booked.span, at)) > 1

    // No generated sheet has these faults.
    :listed_twice(_, _)
      | :not_listed(_, _)
      | :shift_too_long(_, _)
      | :shift_ends_before_start(_, _)
      | :clock_in_after_end(_, _)
      | :shift_outside_weeks(_, _)
      | :amount_too_large => false
  }
}

fn is_paid_twice(who: Str, time: Int, sheet: Sheet, unit: Int) -> Bool {
  sheet.shifts.count(
    shift => shift.machinist == who
      and covers(time_paid(shift, sheet.policy.grace_minutes, unit), time)
  ) > 1
}

fn setups_by(machinist: Str, sheet: Sheet) -> List<Span> {
  own = sheet.operations.filter(operation => operation.machinist == machinist)
  own.filter(operation => operation.attention is :setup).map(setup => setup.span)
}

fn is_clocked(span: Span, shift: Shift) -> Bool {
  covers(shift.clocked, span.start) and covers(shift.clocked, span.end - 1)
}

fn is_all_break(span: Span, shift: Shift, unit: Int) -> Bool {
  times = List.filled_by(ticks, i => i * unit).filter(time => covers(span, time))
  times.all(time => shift.breaks.any(rest => covers(rest.span, time)))
}

fn is_tended_by_absentee(operation: Operation, sheet: Sheet, unit: Int) -> Bool {
  if operation.attention is not :tending(_) { return false }

  shifts = shifts_by(operation.machinist, sheet)
  times = List.filled_by(ticks, i => i * unit).filter(time => covers(operation.span, time))
  not times.any(time => shifts.any(shift => covers(shift.clocked, time)))
}

// --- How each tick is paid ---

pub type Stage = early | straight | late

// `running` has the machinist's own operations.
pub data PaidTick { stage: Stage, is_double: Bool, is_on_duty: Bool, running: List<Operation> }

// `end` is when the shift's straight time ends.
pub data PaidShift { shift: Shift, pay: Span, end: Int, ticks: List<PaidTick> = [] }

// One machinist's shifts in the order worked, and their weeks if there's a workweek.
pub data Timecard { shifts: List<PaidShift> = [], weeks: Map<Span, PaidTime> = Map() }

pub fn timecard_of(who: Str, sheet: Sheet, unit: Int) -> Timecard {
  operations = sheet.operations.filter(operation => operation.machinist == who)
  var card = Timecard {}, run = Run {}
  for shift in shifts_by(who, sheet).sorted_by(shift => shift.clocked.start) {
    start = shift.scheduled_start else shift.clocked.start
    weeks = sheet.policy.workweek?.weeks else []
    span = weeks.first_where(week => covers(week, start))
    var week = if span is some(own) { card.weeks.get(own) else PaidTime {} } else { PaidTime {} }
    card.shifts.push(walk(shift, operations, sheet.policy, unit, edit week, edit run))
    if span is some(own) { card.weeks[own] = week }
  }

  card
}

// The seconds that count toward double time, and when the last shift's pay ended.
data Run { paid: Int = 0, end: Int = 0 }

fn has_reached(seconds: Int, limit: Hours?) -> Bool {
  limit is some(hours) and 100 * seconds >= 3600 * hours.units
}

// Walks through a shift as payroll would, and adds its time to that of its week and its run.
fn walk(
  shift: Shift,
  operations: [Operation],
  policy: Policy,
  unit: Int,
  edit week: PaidTime,
  edit run: Run,
) -> PaidShift {
  pay = time_paid(shift, policy.grace_minutes, unit)
  start = max(shift.scheduled_start else 0, pay.start)
  if pay.start > run.end + 3600 { run.paid = 0 }
  run.end = pay.end

  var paid = PaidShift { shift, pay, end: max(shift.scheduled_end, start) }
  for time in Int(pay.start)..Int(pay.end) by unit {
    is_double = has_reached(run.paid, policy.double_time_after)
    is_full = has_reached(week.straight_seconds, policy.workweek?.hours)
    if is_double or is_full { paid.end = min(paid.end, max(time, start)) }
    if shift.breaks.any(rest => covers(rest.span, time) and not rest.is_paid) { continue }

    stage: Stage = if time < start { :early } else if time < paid.end { :straight } else { :late }
    running = operations.filter(operation => covers(operation.span, time))
    paid.ticks.push(PaidTick { stage, is_double, is_on_duty: is_on_duty(shift, time), running })

    run.paid += unit
    if is_double {
      week.double_seconds += unit
    } else if stage is :straight {
      week.straight_seconds += unit
    } else {
      week.overtime_seconds += unit
    }
  }

  paid
}

// --- Which jobs have the machinist ---

// The percentage of the machinist that one of the tick's operations calls for.
fn PaidTick.call_of(self, operation: Operation) -> Int {
  if not @is_on_duty { return 0 }
  if operation.attention is :setup { return 100 }
  if @running.any(other => other.attention is :setup) { return 0 }
  if operation.attention is :tending(percent) { percent } else { 0 }
}

fn PaidTick.all_calls(self) -> Int { @running.sum(operation => @call_of(operation)) }

fn PaidTick.calls_by(self, job: Str) -> Int {
  @running.sum(operation => if operation.job == job { @call_of(operation) } else { 0 })
}

pub fn PaidTick.labor(self, job: Str, unit: Int) -> Int {
  unit * @calls_by(job) / max(@all_calls(), 100)
}

pub fn PaidTick.watched(self, job: Str, unit: Int) -> Int {
  unit * @running.count(cut => cut.job == job and cut.attention is not :setup and @call_of(cut) > 0)
}

// The jobs that keep a machinist in overtime share all of it, however little they need.
fn PaidTick.overtime_worked(self, job: Str, unit: Int) -> Int {
  unit * @calls_by(job) / max(@all_calls(), 1)
}

// --- Who pays the premium ---

// The model has just this one rush job.
pub const rush_job: Str = "Spool"

pub fn PaidShift.worked(self, job: Str, stage: Stage, unit: Int) -> Int {
  @ticks.sum(tick => if tick.stage == stage { tick.overtime_worked(job, unit) } else { 0 })
}

pub fn PaidShift.double_worked(self, job: Str, stage: Stage, unit: Int) -> Int {
  double = @ticks.filter(tick => tick.stage == stage and tick.is_double)
  double.sum(tick => tick.overtime_worked(job, unit))
}

// How far the rush job had put the machinist behind when straight time ended.
fn PaidShift.delay(self, late_jobs: [Text], sheet: Sheet, unit: Int) -> Int {
  own = sheet.operations.filter(operation => operation.machinist == @shift.machinist)
  in_the_way = own.filter(
    operation => own.any(
      next => late_jobs.has(next.job)
        and next.machine == operation.machine
        and operation.span.end <= next.span.start < @shift.clocked.end
    )
  )

  var delay = 0
  for tick in @ticks {
    if tick.stage is not :straight or not tick.is_on_duty { continue }

    is_free = tick.running.all(
      operation => operation.attention is :unattended
        and not late_jobs.has(operation.job)
        and not in_the_way.has(operation)
    )
    if tick.running.any(operation => operation.job == rush_job and in_the_way.has(operation)) {
      delay += unit
    } else if is_free {
      delay = max(delay - unit, 0)
    } else if tick.all_calls() >= 100 {
      delay += tick.labor(rush_job, unit)
    }
  }

  delay
}

// Returns the ordinary jobs' overtime, and how much of it the rush job takes over.
pub fn PaidShift.ordinary_and_pushed(self, stage: Stage, sheet: Sheet, unit: Int) -> (Int, Int) {
  names = sheet.jobs.map(job => job.name)
  jobs = names.filter(job => job != rush_job and @worked(job, stage, unit) > 0)
  ordinary = jobs.sum(job => @worked(job, stage, unit))
  (ordinary, if stage is :late { min(ordinary, @delay(jobs, sheet, unit)) } else { 0 })
}

// The premium on some overtime, of which `double` is double time, in seconds times percent.
pub fn worth(seconds: Int, double: Int, machinist: Machinist) -> Int {
  (seconds - double) * machinist.overtime_premium + double * max(machinist.overtime_premium, 100)
}

pub fn PaidShift.worth(self, machinist: Machinist, unit: Int) -> Int {
  overtime = @ticks.count(tick => tick.stage is not :straight)
  unit * worth(overtime, @ticks.count(tick => tick.is_double), machinist)
}

pub fn PaidShift.premium_cents(self, machinist: Machinist, unit: Int) -> Int {
  (machinist.wage.units * @worth(machinist, unit) + 180_000) / 360_000
}
