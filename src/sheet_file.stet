// Reads the foreman's sheet from JSON.
import json { Json }
import tzdata
import zone { Zone }
import ./costing/sheets {
  Attention, Break, GraceMinutes, Hours, Job, Machine, Machinist, Operation, Policy, Sheet, Shift,
  Workweek, are_within_a_day,
}
import ./costing/spans { Span, Time }
import ./shop_clock
import ./wording

data BreakEntry { start: Text, end: Text, paid: Bool }

data ShiftEntry {
  machinist: Text,
  start: Text,
  end: Text,
  clock_in: Text?,
  clock_out: Text?,
  breaks: List<BreakEntry> = [],
}

data OperationEntry {
  job: Text,
  machine: Text,
  machinist: Text,
  start: Text,
  end: Text,
  attention: Attention,
}

data WorkweekEntry { starts: Text, hours: Hours }

data Entries {
  time_zone: Text,
  workweek: WorkweekEntry?,
  double_time_after: Hours?,
  grace_minutes: GraceMinutes = 0,
  machinists: List<Machinist>,
  machines: List<Machine>,
  jobs: List<Job>,
  shifts: List<ShiftEntry>,
  operations: List<OperationEntry>,
}

Entries is Json

pub data SheetFile { sheet: Sheet, shop_zone: Zone }

pub data Unreadable { message: Text }

// Here and below, `path` says where the value is in the file, for the error message.
fn bad_value(path: Str, reason: Str) -> Unreadable {
  Unreadable { message: "\"{path}\": {reason}" }
}

fn read_time(text: Str, shop_zone: Zone, path: Str) -> Time {
  shop_clock.read(text, shop_zone) catch e { fail bad_value(path, e.message()) }
}

fn read_span(start_text: Str, end_text: Str, shop_zone: Zone, path: Str) -> Span {
  start = read_time(start_text, shop_zone, "{path}.start")
  end = read_time(end_text, shop_zone, "{path}.end")
  if end <= start { fail bad_value("{path}.end", "must be after the start") }
  Span { start, end }
}

// A punch that's left out is at its scheduled time.
data ShiftTimes { start: Time, end: Time, clock_in: Time, clock_out: Time }

// If several times are wrong, the one that's read first is named.
fn ShiftEntry.read_times(self, shop_zone: Zone, path: Str) -> ShiftTimes {
  start = read_time(@start, shop_zone, "{path}.start")
  clock_out = @clock_out.map(text => read_time(text, shop_zone, "{path}.clock_out"))
  end = read_time(@end, shop_zone, "{path}.end")
  clock_in = @clock_in.map(text => read_time(text, shop_zone, "{path}.clock_in"))
  ShiftTimes { start, end, clock_in: clock_in else start, clock_out: clock_out else end }
}

// Only the command checks that the punches are in order, since a Shift can't be built otherwise.
// costing/checks.stet makes the other checks again, for the library's own callers.
fn ShiftEntry.check_times(self, times: ShiftTimes, shop_zone: Zone, path: Str) {
  ShiftTimes { start, end, clock_in, clock_out } = times

  // A wrong date gets this reason even if it puts the times out of order, so it can't be left to
  // the library.
  if not are_within_a_day(start, end, clock_in, clock_out) {
    fail Unreadable { message: wording.of_problem(:shift_too_long(@machinist, start), shop_zone) }
  }

  // A reason has to name a field that the foreman wrote. So with no `clock_in`, punches that are
  // out of order are blamed on whichever field gave the time of clocking out.
  if @clock_in is none and clock_out <= start {
    field = if @clock_out is none { "end" } else { "clock_out" }
    fail bad_value("{path}.{field}", "must be after the start")
  }

  // The library would refuse these two, but couldn't name the field.
  if end < start { fail bad_value("{path}.end", "can't be before the start") }
  if start < end < clock_in { fail bad_value("{path}.clock_in", "can't be after the end") }

  if clock_out <= clock_in {
    fail bad_value("{path}.clock_in", "must be before clocking out")
  }
}

fn ShiftEntry.shift(self, shop_zone: Zone, path: Str) -> Shift {
  times = @read_times(shop_zone, path)
  @check_times(times, shop_zone, path)

  var breaks = List<Break>()
  for index, entry in @breaks {
    span = read_span(entry.start, entry.end, shop_zone, "{path}.breaks[{index}]")
    breaks.push(Break { span, is_paid: entry.paid })
  }

  Shift {
    machinist: @machinist,
    clocked: Span { start: times.clock_in, end: times.clock_out },
    scheduled_start: times.start,
    scheduled_end: times.end,
    breaks,
  }
}

fn OperationEntry.operation(self, shop_zone: Zone, path: Str) -> Operation {
  span = read_span(@start, @end, shop_zone, path)
  Operation { job: @job, machine: @machine, machinist: @machinist, span, attention: @attention }
}

const day_names: [Str; 7] = [
  "Monday", "Tuesday", "Wednesday", "Thursday", "Friday", "Saturday", "Sunday",
]

fn WorkweekEntry.workweek(self, shifts: [Shift], shop_zone: Zone) -> Workweek {
  index = day_names.find(@starts)
    else fail bad_value("workweek.starts", "must be a day's full name, such as Monday")
  weeks = Set.of(shifts.map(shift => shop_clock.week_of(shift.start(), index + 1, shop_zone)))
  Workweek { hours: @hours, weeks: weeks.keys().sorted_by(week => week.start) }
}

// The JSON reader's reasons don't always say what an attention must be, as for a bare "tending".
fn bad_json(error: json.Error) -> Unreadable {
  if error.path.cut_text(".attention") is (operation, some(_))
      and error.cause is :invalid
      and not "{error.reason}".contains("must be") {
    return bad_value(
      "{operation}.attention",
      `must be "setup", "unattended" or a percentage, as in {"tending": 25}`,
    )
  }

  Unreadable { message: "{error}" }
}

pub fn read(source: [u8]) -> SheetFile {
  entries = json.decode_strict<Entries>(source) catch e { fail bad_json(e) }
  shop_zone = tzdata.load(entries.time_zone)
    else fail Unreadable { message: `"time_zone": must be a name such as America/Denver` }

  var shifts = List<Shift>(), operations = List<Operation>()
  for index, entry in entries.shifts { shifts.push(entry.shift(shop_zone, "shifts[{index}]")) }
  for index, entry in entries.operations {
    operations.push(entry.operation(shop_zone, "operations[{index}]"))
  }

  var policy = Policy {
    double_time_after: entries.double_time_after,
    grace_minutes: entries.grace_minutes,
  }

  if entries.workweek is some(entry) { policy.workweek = entry.workweek(shifts, shop_zone) }

  sheet = Sheet {
    machinists: entries.machinists,
    machines: entries.machines,
    jobs: entries.jobs,
    shifts,
    operations,
    policy,
  }

  SheetFile { sheet, shop_zone }
}
