// Double time: when it begins, in one shift or a run of them, and which jobs pay for it.
import server/scenarios { CommandResult }
import ./helpers {
  anas_shift, clock_in, clock_out, double_time, frame, grace, january, lunch, operation, punched,
  row, run_sheet, setup, shift_on, spool, table_of, workweek,
}

with scenarios

// Ana's usual shift, when she stays until 21:00 and has double time from 19:00.
fn long_day(operations: [Text]) -> CommandResult {
  run_sheet([anas_shift(others: [clock_out("21:00")])], operations, policy: [
    workweek(),
    double_time(),
  ])
}

test "double time is paid at 100% or the machinist's own premium, and never both" {
  shift = anas_shift("05:00", "19:00", [lunch("12:00", "12:30")])
  for (premium, cost) in [(0, "54.00"), (50, "54.00"), (100, "54.00"), (150, "81.00")] {
    expect table_of(run_sheet([shift], policy: [double_time()], premium: premium), "Overtime")
      == ["Ana 2027-01-07 17:30 (shop) idle 1:30:00 1:30:00 1:30:00 {cost}"]
  }
}

test "early hours count toward double time" {
  shift = anas_shift(others: [clock_in("05:00"), clock_out("18:00")])
  expect table_of(run_sheet([shift], policy: [double_time()]), "Overtime") == [
    "Ana 2027-01-07 05:00 (shop) idle 2:00:00 2:00:00 0:00:00 36.00",
    "Ana 2027-01-07 15:00 (shop) idle 3:00:00 3:00:00 1:00:00 72.00",
  ]
}

test "double time begins after 0.01 to 168 hours, with two decimals at most" {
  for hours in ["0", "-1", "168.01", "12.125", `"twelve"`] {
    run = run_sheet([anas_shift()], policy: [double_time(hours)])
    expect run.exit_code == 1 and run.stdout.is_empty()
    expect run.stderr.starts_with(`shoptime: "double_time_after": `)
  }

  expect table_of(run_sheet([anas_shift()], policy: [double_time("0.01")]), "Overtime")
    == ["Ana 2027-01-07 07:00:36 (shop) idle 7:59:24 7:59:24 7:59:24 287.64"]
  expect row(run_sheet([anas_shift()], policy: [double_time("168")]), "No") == "overtime."
}

test "double time counts on into a shift whose pay begins within an hour" {
  from_eight = "20:00 (shop) idle 3:00:00 3:00:00 3:00:00 108.00"
  for (last, second, line) in [
    ("15:00", anas_shift("15:00", "23:00"), "19:00 (shop) idle 4:00:00 4:00:00 4:00:00 144.00"),
    ("15:00", anas_shift("16:00", "23:00"), from_eight),
    ("15:00", anas_shift("16:00", "23:00", [clock_in("16:05")]), from_eight),
    (
      "15:05",
      anas_shift("15:05", "15:05", [clock_out("21:05")]),
      "15:05 (shop) idle 6:00:00 6:00:00 2:00:00 144.00",
    ),
  ] {
    run = run_sheet([punched("07:00", last), second], policy: [grace(), double_time()])
    expect table_of(run, "Overtime") == ["Ana 2027-01-07 {line}"]
  }

  rested =
    run_sheet([anas_shift(), anas_shift("16:00:01", "23:00")], policy: [grace(), double_time()])
  expect rested.stdout.ends_with("\nNo overtime.\n")
}

test "double time counts on through three shifts, but a delay stays in its own" {
  shifts = [anas_shift(), anas_shift("15:00", "23:00"), anas_shift("23:00", january(8, "01:00"))]
  day = [spool("07:00", "09:00"), spool("15:00", "16:00"), frame("09:00", january(8, "01:00"))]
  expect table_of(run_sheet(shifts, day, policy: [grace(), double_time()]), "Overtime") == [
    "Ana 2027-01-07 19:00 Frame was pushed 4:00:00 3:00:00 3:00:00 108.00",
    "Ana 2027-01-07 19:00 Spool pushed others 0:00:00 1:00:00 1:00:00 36.00",
    "Ana 2027-01-07 23:00 Frame own work 2:00:00 2:00:00 2:00:00 72.00",
  ]
}

test "an unpaid break at a shift's start doesn't widen the gap before it" {
  second = anas_shift("16:00", "23:00", [lunch("16:00", "16:30")])
  expect table_of(run_sheet([anas_shift(), second], policy: [double_time()]), "Overtime")
    == ["Ana 2027-01-07 20:30 (shop) idle 2:30:00 2:30:00 2:30:00 90.00"]
}

test "double time counts on into a new week, however its midnight is written" {
  sunday = shift_on(10, "16:00", each("24:00", "23:59:60"))
  run = run_sheet([sunday, shift_on(11, "00:00", "08:00")], policy: [double_time(), workweek()])
  expect table_of(run, "Overtime")
    == ["Ana 2027-01-11 04:00 (shop) idle 4:00:00 4:00:00 4:00:00 144.00"]
  expect table_of(run, "Payroll")
    == ["Ana 2027-01-04 8:00:00 0:00:00 0:00:00", "Ana 2027-01-11 4:00:00 0:00:00 4:00:00"]
}

test "a late job gives up its double time first" {
  run = long_day([spool("07:00", "10:00"), frame("10:00", "21:00")])
  expect row(run, "Ana") == "14:00:00 0:00:00 14:00:00 6:00:00 504.00 144.00"
  expect row(run, "Overtime") == "After Job Why Worked Charged Double Premium"
  expect table_of(run, "Overtime") == [
    "Ana 2027-01-07 15:00 Frame was pushed 6:00:00 3:00:00 0:00:00 54.00",
    "Ana 2027-01-07 15:00 Spool pushed others 0:00:00 3:00:00 2:00:00 90.00",
  ]
}

test "rush jobs share double time by the seconds that they take over" {
  drag = operation("Drag", "Lathe", "09:00", "10:00", setup)
  run = long_day([spool("07:00", "09:00"), drag, frame("10:00", "21:00")])
  expect table_of(run, "Overtime") == [
    "Ana 2027-01-07 15:00 Frame was pushed 6:00:00 3:00:00 0:00:00 54.00",
    "Ana 2027-01-07 15:00 Spool pushed others 0:00:00 2:00:00 1:20:00 60.00",
    "Ana 2027-01-07 15:00 Drag pushed others 0:00:00 1:00:00 0:40:00 30.00",
  ]
}

test "a late job gives up no more double time than it's relieved of" {
  pawl = operation("Pawl", "EDM", "19:00", "21:00", setup)
  run = long_day([spool("07:00", "10:00"), frame("10:00", "19:00"), pawl])
  expect table_of(run, "Overtime") == [
    "Ana 2027-01-07 15:00 Frame was pushed 4:00:00 2:00:00 0:00:00 36.00",
    "Ana 2027-01-07 15:00 Pawl was pushed 2:00:00 1:00:00 1:00:00 36.00",
    "Ana 2027-01-07 15:00 Spool pushed others 0:00:00 3:00:00 1:00:00 72.00",
  ]
}
