// Who pays the premium, as the foreman reads it in the report. Ana's shift is 7:00 to 15:00, and
// she stays until 17:00. Spool is the rush job.
import zone { Zone }
import ./costing/costs { Report }
import ./costing/samples { coffee, day_shift, on, shop }
import ./costing/sheets { Break, Job, Machine, Operation, Policy }
import ./wording

fn frames_late_setup() -> Operation { on("Mill", "Frame", 1500, 1700, :setup) }

fn report_of(day: [Operation], breaks: [Break] = []) -> Report {
  var sheet = shop([day_shift(1700, breaks)], day)
  sheet.jobs.push(Job { name: "Pawl", prototype: "Brook" })
  sheet.machines = ["Mill", "Lathe", "EDM"].map(name => Machine { name, rate: 60 })
  costs.of_sheet(sheet)
}

// Each line has the job, why it's charged, the time worked, the time charged and the premium.
fn overtime_lines(report: Report) -> List<Text> {
  printed = wording.of_report(report, Zone.new_utc(), Policy {})
  printed.lines().filter_map(line => (try line.cut_text(" 15:00 ").1).words().list().join(" "))
}

const frame_pays: List<Text> = ["Frame own work 2:00:00 2:00:00 36.00"]

const spool_pays: List<Text> = [
  "Frame was pushed 2:00:00 0:00:00 0.00",
  "Spool pushed others 0:00:00 2:00:00 36.00",
]

test "a rush job that fills the late job's machine pays, though it left attention to spare" {
  report = report_of([on("Mill", "Spool", 700, 1500, :tending(95)), frames_late_setup()])
  expect overtime_lines(report) == spool_pays
  expect report.accounts[0].jobs["Spool"].wages == 273.60
}

test "a rush job that fills another machine doesn't pay" {
  report = report_of([on("Lathe", "Spool", 700, 1500, :tending(95)), frames_late_setup()])
  expect overtime_lines(report) == frame_pays
}

test "an unattended rush job pays for its time in the way, less breaks, and for no labor" {
  day = [on("Mill", "Spool", 1330, 1500, :unattended), frames_late_setup()]
  report = report_of(day, [coffee(1400, 1415)])
  expect overtime_lines(report)
    == ["Frame was pushed 2:00:00 0:45:00 13.50", "Spool pushed others 0:00:00 1:15:00 22.50"]
  expect report.accounts[0].jobs["Spool"].wages == 0
}

test "a second in the way counts once, though the rush job is also being set up" {
  report = report_of([
    on("Mill", "Spool", 1300, 1430, :unattended),
    on("Lathe", "Spool", 1300, 1430, :setup),
    frames_late_setup(),
  ])
  expect overtime_lines(report)
    == ["Frame was pushed 2:00:00 1:00:00 18.00", "Spool pushed others 0:00:00 1:00:00 18.00"]
}

test "a rush job isn't in the way of a job that isn't late" {
  report = report_of([
    on("Lathe", "Frame", 700, 1700, :tending(25)),
    on("Mill", "Spool", 700, 1200, :tending(25)),
    on("Mill", "Pawl", 1200, 1300, :tending(25)),
  ])
  expect overtime_lines(report) == frame_pays
}

test "free hours make up a delay, though a third job is cutting unattended" {
  report = report_of([
    on("Lathe", "Spool", 700, 900, :setup),
    on("EDM", "Pawl", 700, 1500, :unattended),
    frames_late_setup(),
  ])
  expect overtime_lines(report) == frame_pays
}

test "nothing is made up while an unattended job is in the way" {
  report = report_of([
    on("Lathe", "Spool", 700, 900, :setup),
    on("Mill", "Pawl", 900, 1500, :unattended),
    frames_late_setup(),
  ])
  expect overtime_lines(report) == spool_pays
}

test "nothing is made up while the late job itself cuts unattended" {
  report = report_of([
    on("Lathe", "Spool", 700, 900, :setup),
    on("EDM", "Frame", 900, 1500, :unattended),
    frames_late_setup(),
  ])
  expect overtime_lines(report) == spool_pays
}

test "a single second of pushed work is named as such" {
  var spool = on("Mill", "Spool", 1459, 1500, :unattended)
  spool.span.start += 59
  expect overtime_lines(report_of([spool, frames_late_setup()]))
    == ["Frame was pushed 2:00:00 1:59:59 36.00", "Spool pushed others 0:00:00 0:00:01 0.00"]
}

test "all late jobs share the relief, though the rush job was in the way of only one" {
  report = report_of([
    on("Mill", "Spool", 1400, 1500, :unattended),
    on("Mill", "Frame", 1500, 1600, :setup),
    on("Lathe", "Pawl", 1600, 1700, :setup),
  ])
  expect overtime_lines(report) == [
    "Frame was pushed 1:00:00 0:30:00 9.00",
    "Pawl was pushed 1:00:00 0:30:00 9.00",
    "Spool pushed others 0:00:00 1:00:00 18.00",
  ]
}
