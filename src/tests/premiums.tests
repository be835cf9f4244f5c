// Who pays the premium when a rush job may have pushed other work. Ana's shift is 7:00 to 15:00,
// and she stays until 17:00. Spool is the rush job.
import server/scenarios { CommandResult }
import ./helpers {
  anas_shift, breaks, clock_out, operation, rest, row, run_sheet, setup, table_of, tending,
  unattended,
}

with scenarios

fn frames_late_setup() -> Text { operation("Frame", "Mill", "15:00", "17:00", setup) }

fn late_day(operations: [Text], rests: [Text] = []) -> CommandResult {
  run_sheet([anas_shift(others: [clock_out("17:00"), breaks(rests)])], operations)
}

// Each line has the job, why it's charged, the time worked, the time charged and the premium.
fn overtime_lines(run: CommandResult) -> List<Text> {
  table_of(run, "Overtime").map(line => copy line.trim_prefix("Ana 2027-01-07 15:00 "))
}

const frame_pays: List<Text> = ["Frame own work 2:00:00 2:00:00 36.00"]

const spool_pays: List<Text> = [
  "Frame was pushed 2:00:00 0:00:00 0.00",
  "Spool pushed others 0:00:00 2:00:00 36.00",
]

test "a rush job that fills the late job's machine pays, though it left attention to spare" {
  run = late_day([operation("Spool", "Mill", "07:00", "15:00", tending(95)), frames_late_setup()])
  expect overtime_lines(run) == spool_pays
  expect row(run, "Spool (rush)") == "0:00:00 7:36:00 0:00:00 273.60 36.00 440.00 749.60"
}

test "a rush job that fills another machine doesn't pay" {
  run = late_day([operation("Spool", "Lathe", "07:00", "15:00", tending(95)), frames_late_setup()])
  expect overtime_lines(run) == frame_pays
}

test "an unattended rush job pays for its time in the way, less breaks, and for no labor" {
  day = [operation("Spool", "Mill", "13:30", "15:00", unattended), frames_late_setup()]
  run = late_day(day, [rest("14:00", "14:15", is_paid: true)])
  expect overtime_lines(run)
    == ["Frame was pushed 2:00:00 0:45:00 13.50", "Spool pushed others 0:00:00 1:15:00 22.50"]
  expect row(run, "Spool (rush)") == "0:00:00 0:00:00 1:30:00 0.00 22.50 82.50 105.00"
}

test "a second in the way counts once, though the rush job is also being set up" {
  run = late_day([
    operation("Spool", "Mill", "13:00", "14:30", unattended),
    operation("Spool", "Lathe", "13:00", "14:30", setup),
    frames_late_setup(),
  ])
  expect overtime_lines(run)
    == ["Frame was pushed 2:00:00 1:00:00 18.00", "Spool pushed others 0:00:00 1:00:00 18.00"]
}

test "a rush job isn't in the way of a job that isn't late" {
  run = late_day([
    operation("Frame", "Lathe", "07:00", "17:00", tending(25)),
    operation("Spool", "Mill", "07:00", "12:00", tending(25)),
    operation("Pawl", "Mill", "12:00", "13:00", tending(25)),
  ])
  expect overtime_lines(run) == frame_pays
}

test "free hours make up a delay, though a third job is cutting unattended" {
  run = late_day([
    operation("Spool", "Lathe", "07:00", "09:00", setup),
    operation("Pawl", "EDM", "07:00", "15:00", unattended),
    frames_late_setup(),
  ])
  expect overtime_lines(run) == frame_pays
}

test "nothing is made up while an unattended job is in the way" {
  run = late_day([
    operation("Spool", "Lathe", "07:00", "09:00", setup),
    operation("Pawl", "Mill", "09:00", "15:00", unattended),
    frames_late_setup(),
  ])
  expect overtime_lines(run) == spool_pays
}

test "nothing is made up while the late job itself cuts unattended" {
  run = late_day([
    operation("Spool", "Lathe", "07:00", "09:00", setup),
    operation("Frame", "EDM", "09:00", "15:00", unattended),
    frames_late_setup(),
  ])
  expect overtime_lines(run) == spool_pays
}

test "a single second of pushed work is named as such" {
  cut = operation("Spool", "Mill", "14:59:59", "15:00", unattended)
  expect overtime_lines(late_day([cut, frames_late_setup()]))
    == ["Frame was pushed 2:00:00 1:59:59 36.00", "Spool pushed others 0:00:00 0:00:01 0.00"]
}

test "all late jobs share the relief, though the rush job was in the way of only one" {
  run = late_day([
    operation("Spool", "Mill", "14:00", "15:00", unattended),
    operation("Frame", "Mill", "15:00", "16:00", setup),
    operation("Pawl", "Lathe", "16:00", "17:00", setup),
  ])
  expect overtime_lines(run) == [
    "Frame was pushed 1:00:00 0:30:00 9.00",
    "Pawl was pushed 1:00:00 0:30:00 9.00",
    "Spool pushed others 0:00:00 1:00:00 18.00",
  ]
}
