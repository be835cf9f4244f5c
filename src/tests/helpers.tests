// What the tests of the command share. These write a sheet in JSON, run the real main on it on a
// simulated machine, and read what it printed.
import server/scenarios { CommandResult, run_command }
import /src/main

// --- Writing a sheet ---

pub const example: Str = embed "../../examples/thursday.json"

pub fn january(day: Int, time: Str) -> Text { "2027-01-{day.zero_pad(2)} {time}" }

// Here and below, a time with no date is on Thursday 2027-01-07.
pub fn dated(time: Str) -> Text {
  if time[2] == ':' { january(7, time) } else { time }
}

fn span_fields(start: Str, end: Str) -> Text {
  "\"start\": \"{dated(start)}\", \"end\": \"{dated(end)}\""
}

// Each of `others` is one more field, such as `clock_in` or `lunch` returns.
pub fn shift_of(who: Str, start: Str = "07:00", end: Str = "15:00", others: [Text] = []) -> Text {
  "\{\"machinist\": \"{who}\", {([span_fields(start, end)] + others).join(", ")}}"
}

pub fn anas_shift(start: Str = "07:00", end: Str = "15:00", others: [Text] = []) -> Text {
  shift_of("Ana", start, end, others)
}

// Ana's shift on another day in January.
pub fn shift_on(day: Int, start: Str = "07:00", end: Str = "15:00", others: [Text] = []) -> Text {
  anas_shift(january(day, start), january(day, end), others)
}

// Ana's usual shift, with these punches.
pub fn punched(first: Str, last: Str, others: [Text] = []) -> Text {
  anas_shift(others: [clock_in(first), clock_out(last)] + others)
}

pub fn clock_in(time: Str) -> Text { "\"clock_in\": \"{dated(time)}\"" }

pub fn clock_out(time: Str) -> Text { "\"clock_out\": \"{dated(time)}\"" }

pub fn rest(start: Str, end: Str, is_paid: Bool) -> Text {
  "\{\"paid\": {is_paid}, {span_fields(start, end)}}"
}

pub fn breaks(rests: [Text]) -> Text { "\"breaks\": [{rests.join(", ")}]" }

// A shift's only break, which is unpaid.
pub fn lunch(start: Str, end: Str) -> Text { breaks([rest(start, end, is_paid: false)]) }

pub const setup: Str = `"setup"`
pub const unattended: Str = `"unattended"`

pub fn tending(percent: Int) -> Text { "\{\"tending\": {percent}}" }

// One of Ana's operations.
pub fn operation(job: Str, machine: Str, start: Str, end: Str, attention: Str) -> Text {
  "\{\"job\": \"{job}\", \"machine\": \"{machine}\", \"machinist\": \"Ana\", "
    + "\"attention\": {attention}, {span_fields(start, end)}}"
}

// Ana's operation for Frame, on the Mill.
pub fn frame(start: Str, end: Str, attention: Str = `{"tending": 100}`) -> Text {
  operation("Frame", "Mill", start, end, attention)
}

// Ana's operation for the rush job Spool, on the Lathe.
pub fn spool(start: Str, end: Str, attention: Str = setup) -> Text {
  operation("Spool", "Lathe", start, end, attention)
}

// The numbers in these three are JSON, so that a test can give a wrong one.
pub fn grace(minutes: Str = "7") -> Text { "\"grace_minutes\": {minutes}" }

pub fn double_time(after: Str = "12") -> Text { "\"double_time_after\": {after}" }

pub fn workweek(starts: Str = "Monday", hours: Str = "40") -> Text {
  "\"workweek\": \{\"starts\": \"{starts}\", \"hours\": {hours}}"
}

const usual_machines: List<Text> = [
  `{"name": "Mill", "rate": 55.00}`,
  `{"name": "Lathe", "rate": 40.00}`,
  `{"name": "EDM", "rate": 70.00}`,
]

const usual_jobs: List<Text> = [
  `{"name": "Frame", "prototype": "Brook"}`,
  `{"name": "Pawl", "prototype": "Brook"}`,
  `{"name": "Drag", "prototype": "Tarpon", "rush": true}`,
  `{"name": "Spool", "prototype": "Tarpon", "rush": true}`,
]

// --- Running the command ---

// `premium` is Ana's. A file whose tests call this needs the line `with scenarios`.
pub fn run_sheet(
  shifts: [Text],
  operations: [Text] = [],
  zone: Str = "America/Denver",
  policy: [Text] = [],
  premium: Int = 50,
  machines: [Text] = usual_machines,
  jobs: [Text] = usual_jobs,
) -> CommandResult {
  sheet = """
    \{
      "time_zone": "{zone}", {policy.map(field => "{field},").join(" ")}
      "machinists": [
        \{"name": "Ana", "wage": 36.00, "overtime_premium": {premium}},
        \{"name": "Ben", "wage": 28.50}
      ],
      "machines": [{machines.join(", ")}],
      "jobs": [{jobs.join(", ")}],
      "shifts": [{shifts.join(", ")}],
      "operations": [{operations.join(", ")}]
    }
    """
  run_json(sheet)
}

pub fn run_json(sheet: Str) -> CommandResult {
  var run = CommandResult {}
  scenarios.run(main.main, autostart: false, () => { run = run_command("", input: sheet) })
  run
}

// --- Reading what it printed ---

pub fn refusal(message: Str) -> CommandResult {
  CommandResult { exit_code: 1, stderr: "shoptime: {message}\n" }
}

pub fn unpadded(line: Str) -> Text { line.words().list().join(" ") }

// The report's first line that starts with `name`, without the name or the padding.
pub fn row(run: CommandResult, name: Str) -> Text? {
  rows = run.stdout.lines().filter_map(line => line.trim().strip_prefix(name))
  unpadded(try rows.first())
}

// The rows of the table whose heading starts with `title`, without the padding.
pub fn table_of(run: CommandResult, title: Str) -> List<Text> {
  found = run.stdout.split_text("\n\n").first_where(text => text.starts_with(title)) else return []
  found.lines()[1..].map(line => unpadded(line))
}
