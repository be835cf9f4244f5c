// Reads the foreman's sheet from JSON.
import json { Json }
import tzdata
import zone { Zone }
import ./costing/sheets { Attention, Break, Job, Machine, Machinist, Operation, Sheet, Shift }
import ./costing/spans { Span, Time }
import ./shop_clock

data BreakEntry { start: Text, end: Text, paid: Bool }

data ShiftEntry {
  machinist: Text,
  start: Text,
  end: Text,
  clock_out: Text?,
  breaks: List<BreakEntry> = [],
}

data OperationEntry {
  job: Text,
  machine: Text,
  machinist: Text,
  start: Text,
  end: Text,
  attention: Attention,
}

data Entries {
  time_zone: Text,
  machinists: List<Machinist>,
  machines: List<Machine>,
  jobs: List<Job>,
  shifts: List<ShiftEntry>,
  operations: List<OperationEntry>,
}

Entries is Json

pub data SheetFile { sheet: Sheet, shop_zone: Zone }

pub data Unreadable { message: Text }

// Here and below, `path` says where the value is in the file, for the error message.
fn read_time(text: Str, shop_zone: Zone, path: Str) -> Time {
  shop_clock.read(text, shop_zone) catch e {
    fail Unreadable { message: "\"{path}\": {e.message()}" }
  }
}

fn read_span(
  start_text: Str,
  end_text: Str,
  shop_zone: Zone,
  path: Str,
  end_field: Str = "end",
) -> Span {
  start = read_time(start_text, shop_zone, "{path}.start")
  end = read_time(end_text, shop_zone, "{path}.{end_field}")
  if end <= start {
    fail Unreadable { message: "\"{path}.{end_field}\": must be after the start" }
  }

  Span { start, end }
}

fn ShiftEntry.shift(self, shop_zone: Zone, path: Str) -> Shift {
  clocked = if @clock_out is some(clock_out) {
    read_span(@start, clock_out, shop_zone, path, end_field: "clock_out")
  } else {
    read_span(@start, @end, shop_zone, path)
  }

  // A night shift whose end was given the wrong date would otherwise be all overtime.
  scheduled_end = read_time(@end, shop_zone, "{path}.end")
  if scheduled_end < clocked.start {
    fail Unreadable { message: "\"{path}.end\": can't be before the start" }
  }

  var breaks = List<Break>()
  for index, entry in @breaks {
    span = read_span(entry.start, entry.end, shop_zone, "{path}.breaks[{index}]")
    breaks.push(Break { span, is_paid: entry.paid })
  }

  Shift { machinist: @machinist, clocked, scheduled_end, breaks }
}

fn OperationEntry.operation(self, shop_zone: Zone, path: Str) -> Operation {
  span = read_span(@start, @end, shop_zone, path)
  Operation { job: @job, machine: @machine, machinist: @machinist, span, attention: @attention }
}

pub fn read(source: [u8]) -> SheetFile {
  entries = json.decode_strict<Entries>(source) catch e { fail Unreadable { message: "{e}" } }
  shop_zone = tzdata.load(entries.time_zone)
    else fail Unreadable { message: `"time_zone": must be a name such as America/Denver` }

  var shifts = List<Shift>(), operations = List<Operation>()
  for index, entry in entries.shifts { shifts.push(entry.shift(shop_zone, "shifts[{index}]")) }
  for index, entry in entries.operations {
    operations.push(entry.operation(shop_zone, "operations[{index}]"))
  }

  sheet = Sheet {
    machinists: entries.machinists,
    machines: entries.machines,
    jobs: entries.jobs,
    shifts,
    operations,
  }

  SheetFile { sheet, shop_zone }
}
