// These tests run the real main on a simulated machine.
import server/scenarios { CommandResult, run_command, start_command }
import ./tests/helpers {
  anas_shift, breaks, clock_in, clock_out, dated, double_time, frame, grace, january, lunch,
  operation, punched, refusal, rest, row, run_json, run_sheet, setup, shift_of, shift_on, spool,
  table_of, tending, unattended, unpadded, workweek,
}

with scenarios

const example: Str = embed "../examples/thursday.json"
const example_report: Str = embed "../examples/thursday.txt"

fn with_tool(scene: fn()) {
  scenarios.run(main, autostart: false, files: [("sheet", example)], scene)
}

test "the example is costed from a file or from standard input" {
  with_tool(() => {
    expect run_command("sheet") == CommandResult { stdout: example_report }
    expect run_command("", input: example) == CommandResult { stdout: example_report }
  })
}

test "the report says why each premium is charged" {
  no_rush = run_json(example.replace(`"rush": true`, `"rush": false`))
  expect no_rush.stdout.ends_with("Frame  own work  2:00:00  2:00:00    36.00\n")

  lingering = run_json(example.replace(`17:00"`, `17:00", "clock_out": "2027-01-07 18:00"`))
  expect lingering.stdout.ends_with("(shop)  idle           1:00:00  1:00:00    28.50\n")
  expect lingering.stdout.contains(
    "\nBen        2:48:00  2:12:00   5:00:00   1:00:00  142.50    28.50\n"
  )

  on_time = run_json(example.replace("15:30", "17:30"))
  expect on_time.stdout.ends_with("\nNo overtime.\n")
}

const two_days: Str = embed "../examples/two_days.json"

test "the report has every job, and every line of each shift's overtime" {
  printed = run_json(two_days).stdout
  expect printed.lines().map(line => unpadded(line)) == [
    "Prototype Setup Tending Unattended Labor Premium Machines Total",
    "Tarpon 2:00:00 0:00:00 0:00:00 72.00 36.00 120.00 228.00",
    "Spool (rush) 2:00:00 0:00:00 0:00:00 72.00 36.00 120.00 228.00",
    "Brook 2:30:00 0:00:00 5:00:00 90.00 27.00 450.00 567.00",
    "Frame 2:30:00 0:00:00 0:00:00 90.00 27.00 150.00 267.00",
    "Pawl 0:00:00 0:00:00 5:00:00 0.00 0.00 300.00 300.00",
    "Idle time 531.00",
    "Whole shop 1,326.00",
    "",
    "Machinist On jobs Idle Paid Overtime Wages Premium",
    "Ana 4:30:00 14:30:00 19:00:00 4:00:00 684.00 72.00",
    "",
    "Overtime After Job Why Worked Charged Premium",
    "Ana 2027-01-07 15:00 Spool pushed others 1:00:00 2:00:00 36.00",
    "Ana 2027-01-07 15:00 Frame was pushed 1:30:00 0:30:00 9.00",
    "Ana 2027-01-07 15:00 (shop) idle 0:30:00 0:30:00 9.00",
    "Ana 2027-01-08 15:00 Frame own work 1:00:00 1:00:00 18.00",
  ]
}

// One change to the example, and why it's then refused.
const mistakes: List<(Text, Text, Text)> = [
  ("Ben", "Ana", `the machinist "Ana" is listed twice`),
  (`"name": "Lathe"`, `"name": "Saw"`, `the machine "Lathe" isn't listed`),
  (`"Ben", "start"`, `"Ana", "start"`, "Ana has two shifts at 2027-01-07 13:00"),
  ("09:15", "12:15", "Ana has two breaks at 2027-01-07 12:00"),
  ("11:00", "08:30", "Ana has two setups at 2027-01-07 08:30"),
  (`"machine": "Lathe"`, `"machine": "Mill 2"`, "Mill 2 has two operations at 2027-01-07 11:00"),
  ("12:30", "18:00", "Ana's setup at 2027-01-07 15:00 is all within a break"),
  ("07 12:", "08 12:", "Ana's break at 2027-01-08 12:00 isn't within its shift"),
  (
    `"clock_out": "2027-01-07 17:30",`,
    "",
    "Ana's setup at 2027-01-07 15:00 isn't within one shift",
  ),
  ("55.00", "90000000000000000", "the costs are too large to count"),
  ("01-08", "01-07", `"operations[7].end": must be after the start`),
]

test "a refused sheet exits with 1, and prints only the reason" {
  for (from, to, message) in mistakes {
    expect run_json(example.replace(from, to)) == refusal(message)
  }
}

test "a missing file exits with 2" {
  with_tool(() => {
    expect run_command("x")
      == CommandResult { exit_code: 2, stderr: "shoptime: \"x\": no such file or folder\n" }
  })
}

test "a sheet with a wrong digit is refused or still balances" (position: u16, digit: u8) {
  var source = copy example.bytes
  digits = List.filled_by(source.size, i => i).filter(i => source[i].is_digit())
  source[digits[Int(position) % digits.size]] = '0' + digit % 10

  file = sheet_file.read(source) catch _ { return }
  report = costs.of_sheet(file.sheet) catch _ { return }
  expect report.prototypes.sum(prototype => prototype.cost().total()) + report.idle_cost()
    == report.total
}

test "a reader that goes away ends the tool with 141" {
  with_tool(() => {
    process = start_command("sheet")
    process.close_output()
    expect process.wait_for_exit(1m) == 141
  })
}

test "tending on a day when its machinist has no shift is refused" {
  (start, end) = ("2027-01-08 07:00", "2027-01-08 15:00")
  bens_shift = shift_of("Ben", start, end)
  choices: List<List<Text>> = [[anas_shift()], [], [anas_shift(), bens_shift], [bens_shift]]
  for shifts in choices {
    expect run_sheet(shifts, [frame(start, end)])
      == refusal("Ana's tending at 2027-01-08 07:00 isn't during a shift")
  }
}

test "an unattended cut needs no shift" {
  run = run_sheet([anas_shift()], [frame("2027-01-08 07:00", "2027-01-08 15:00", unattended)])
  expect row(run, "Frame") == "0:00:00 0:00:00 8:00:00 0.00 0.00 440.00 440.00"
  expect row(run, "Whole shop") == "728.00"
}

test "tending needs one second of a shift, and touching it isn't enough" {
  for (start, end) in [("15:00", "17:00"), ("05:00", "07:00")] {
    expect run_sheet([anas_shift()], [frame(start, end)])
      == refusal("Ana's tending at 2027-01-07 {start} isn't during a shift")
  }

  run = run_sheet([anas_shift()], [frame("14:59:59", "17:00")])
  expect row(run, "Frame") == "0:00:00 0:00:01 2:00:00 0.01 0.00 110.02 110.03"
}

test "a machinist can tend until clocking out, whenever the shift was to end" {
  expect run_sheet([anas_shift(others: [clock_out("12:00")])], [frame("13:00", "14:00")])
    == refusal("Ana's tending at 2027-01-07 13:00 isn't during a shift")

  late = run_sheet([anas_shift(others: [clock_out("17:00")])], [frame("15:00", "17:00")])
  expect row(late, "Frame") == "0:00:00 2:00:00 0:00:00 72.00 36.00 110.00 218.00"
}

test "tending may be all within a break, or outlast its shift at both ends" {
  at_lunch = run_sheet([anas_shift(others: [lunch("12:00", "12:30")])], [frame("12:00", "12:30")])
  expect row(at_lunch, "Frame") == "0:00:00 0:00:00 0:30:00 0.00 0.00 27.50 27.50"

  long_cut = frame("2027-01-06 22:00", "2027-01-08 02:00", tending(50))
  expect row(run_sheet([anas_shift()], [long_cut]), "Frame")
    == "0:00:00 4:00:00 20:00:00 144.00 0.00 1,540.00 1,684.00"
}

fn wrong_offset(path: Str) -> CommandResult {
  refusal("\"{path}\": the offset must be the shop's own at that time, or UTC")
}

test "an offset that isn't the shop's is refused, on every time in the sheet" {
  expect run_sheet([anas_shift(end: "15:00-17:00")]) == wrong_offset("shifts[0].end")
  for (field, shift) in [
    ("start", anas_shift("07:00-06:00")),
    ("end", anas_shift(end: "15:00-06:00", others: [clock_out("17:00")])),
    ("clock_in", anas_shift(others: [clock_in("05:00-06:00")])),
    ("clock_out", anas_shift(others: [clock_out("17:00-06:00")])),
    ("breaks[0].start", anas_shift(others: [lunch("12:00-06:00", "12:30")])),
    ("breaks[0].end", anas_shift(others: [lunch("12:00", "12:30-06:00")])),
  ] {
    expect run_sheet([shift]) == wrong_offset("shifts[0].{field}")
  }

  day = [anas_shift()]
  expect run_sheet(day, [frame("08:00-06:00", "15:00")]) == wrong_offset("operations[0].start")
  expect run_sheet(day, [frame("08:00", "15:00-06:00")]) == wrong_offset("operations[0].end")
}

test "a wrong offset is refused in summer, and as the clocks change" {
  for (field, start, end) in [
    ("start", "2027-07-07 07:00-07:00", "2027-07-07 15:00"),
    ("end", "2027-11-06 22:00", "2027-11-07 01:30-05:00"),
    ("end", "2027-03-13 22:00", "2027-03-14 02:30-07:00"),
    ("end", "2027-03-13 22:00", "2027-03-14 02:30-06:00"),
  ] {
    expect run_sheet([anas_shift(start, end)]) == wrong_offset("shifts[0].{field}")
  }
}

fn time_paid(start: Str, end: Str, zone: Str = "America/Denver") -> Text? {
  line = try row(run_sheet([anas_shift(start, end)], [], zone), "Ana")
  line.words().get(2)
}

test "a time may be in UTC, or have the shop's own offset" {
  expect time_paid("07:00-07:00", "22:00Z") == "8:00:00"
  expect time_paid("07:00-07:00", "22:00+00:00") == "8:00:00"
  expect time_paid("2027-07-07 07:00-06:00", "2027-07-07 15:00") == "8:00:00"
  expect time_paid("07:00+05:30", "15:00", "Asia/Kolkata") == "8:00:00"
  expect time_paid("2027-11-06 22:00", "2027-11-07 01:30-06:00") == "3:30:00"
  expect time_paid("2027-11-06 22:00", "2027-11-07 01:30-07:00") == "4:30:00"
}

test "an offset of minus zero is refused, even where it's the shop's own" {
  for zone in ["America/Denver", "UTC"] {
    for end in ["15:00-00:00", "15:00-0000", "15:00-00"] {
      expect run_sheet([anas_shift(end: end)], [], zone)
        == refusal(`"shifts[0].end": the offset can't be minus zero: write Z for UTC`)
    }
  }
}

test "early overtime has its own lines, and adds nothing to a rush job's delay" {
  shift = anas_shift(others: [clock_in("05:00"), clock_out("17:00")])
  run = run_sheet([shift], [spool("05:00", "08:00"), frame("08:00", "17:00")])
  expect row(run, "Ana") == "12:00:00 0:00:00 12:00:00 4:00:00 432.00 72.00"
  expect table_of(run, "Overtime") == [
    "Ana 2027-01-07 05:00 Spool came early 2:00:00 2:00:00 36.00",
    "Ana 2027-01-07 15:00 Frame was pushed 2:00:00 1:00:00 18.00",
    "Ana 2027-01-07 15:00 Spool pushed others 0:00:00 1:00:00 18.00",
  ]
}

test "early overtime is never pushed, and the shop pays for what's idle" {
  day = [frame("05:30", "07:00", setup), spool("07:00", "15:00", tending(100))]
  expect table_of(run_sheet([anas_shift(others: [clock_in("05:00")])], day), "Overtime") == [
    "Ana 2027-01-07 05:00 Frame came early 1:30:00 1:30:00 27.00",
    "Ana 2027-01-07 05:00 (shop) idle 0:30:00 0:30:00 9.00",
  ]
}

test "pay, breaks, operations and overlaps count from clocking in" {
  late = anas_shift(others: [clock_in("08:00")])
  expect row(run_sheet([late]), "Ana") == "0:00:00 7:00:00 7:00:00 0:00:00 252.00 0.00"
  expect run_sheet([late], [frame("07:30", "09:00", setup)])
    == refusal("Ana's setup at 2027-01-07 07:30 isn't within one shift")
  expect run_sheet([late], [frame("07:00", "08:00")])
    == refusal("Ana's tending at 2027-01-07 07:00 isn't during a shift")
  expect run_sheet([anas_shift(others: [clock_in("08:00"), lunch("07:30", "08:30")])])
    == refusal("Ana's break at 2027-01-07 07:30 isn't within its shift")
  expect run_sheet([late, anas_shift("01:00", "08:00")]).exit_code == 0

  early = anas_shift(others: [clock_in("05:00"), lunch("06:30", "07:30")])
  expect row(run_sheet([early]), "Ana") == "0:00:00 9:00:00 9:00:00 1:30:00 324.00 27.00"
  expect run_sheet([early, anas_shift("01:00", "06:00")])
    == refusal("Ana has two shifts at 2027-01-07 05:00")
}

test "a machinist who comes early may leave before the shift starts" {
  for shift in [
    anas_shift(others: [clock_in("05:00"), clock_out("06:00")]),
    anas_shift("06:00", "06:00", [clock_in("05:00")]),
  ] {
    expect table_of(run_sheet([shift]), "Overtime")
      == ["Ana 2027-01-07 05:00 (shop) idle 1:00:00 1:00:00 18.00"]
  }
}

test "a clock-in can't be after the end, and must be before clocking out" {
  for time in ["15:30", "15:00:01"] {
    expect run_sheet([anas_shift(others: [clock_in(time), clock_out("17:00")])])
      == refusal(`"shifts[0].clock_in": can't be after the end`)
  }

  too_late = refusal(`"shifts[0].clock_in": must be before clocking out`)
  expect run_sheet([anas_shift(others: [clock_in("15:00")])]) == too_late
  expect run_sheet([anas_shift(others: [clock_in("05:00"), clock_out("05:00")])]) == too_late
  expect row(run_sheet([anas_shift(others: [clock_in("15:00"), clock_out("17:00")])]), "Ana")
    == "0:00:00 2:00:00 2:00:00 2:00:00 72.00 36.00"
}

// Ana's usual shift, when she stays until 21:00 and has double time from 19:00.
fn long_day(operations: [Text]) -> CommandResult {
  run_sheet([anas_shift(others: [clock_out("21:00")])], operations, policy: [
    workweek(),
    double_time(),
  ])
}

test "a late job gives up its double time first" {
  run = long_day([spool("07:00", "10:00"), frame("10:00", "21:00")])
  expect row(run, "Ana") == "14:00:00 0:00:00 14:00:00 6:00:00 504.00 144.00"
  expect row(run, "Overtime") == "After Job Why Worked Charged Double Premium"
  expect table_of(run, "Overtime") == [
    "Ana 2027-01-07 15:00 Frame was pushed 6:00:00 3:00:00 0:00:00 54.00",
    "Ana 2027-01-07 15:00 Spool pushed others 0:00:00 3:00:00 2:00:00 90.00",
  ]
}

test "rush jobs share double time by the seconds that they take over" {
  drag = operation("Drag", "Lathe", "09:00", "10:00", setup)
  run = long_day([spool("07:00", "09:00"), drag, frame("10:00", "21:00")])
  expect table_of(run, "Overtime") == [
    "Ana 2027-01-07 15:00 Frame was pushed 6:00:00 3:00:00 0:00:00 54.00",
    "Ana 2027-01-07 15:00 Spool pushed others 0:00:00 2:00:00 1:20:00 60.00",
    "Ana 2027-01-07 15:00 Drag pushed others 0:00:00 1:00:00 0:40:00 30.00",
  ]
}

test "a late job gives up no more double time than it's relieved of" {
  pawl = operation("Pawl", "EDM", "19:00", "21:00", setup)
  run = long_day([spool("07:00", "10:00"), frame("10:00", "19:00"), pawl])
  expect table_of(run, "Overtime") == [
    "Ana 2027-01-07 15:00 Frame was pushed 4:00:00 2:00:00 0:00:00 36.00",
    "Ana 2027-01-07 15:00 Pawl was pushed 2:00:00 1:00:00 1:00:00 36.00",
    "Ana 2027-01-07 15:00 Spool pushed others 0:00:00 3:00:00 1:00:00 72.00",
  ]
}

test "double time is paid at 100% or the machinist's own premium, and never both" {
  shift = anas_shift("05:00", "19:00", [lunch("12:00", "12:30")])
  for (premium, cost) in [(0, "54.00"), (50, "54.00"), (100, "54.00"), (150, "81.00")] {
    expect table_of(run_sheet([shift], policy: [double_time()], premium: premium), "Overtime")
      == ["Ana 2027-01-07 17:30 (shop) idle 1:30:00 1:30:00 1:30:00 {cost}"]
  }
}

test "early hours count toward double time" {
  shift = anas_shift(others: [clock_in("05:00"), clock_out("18:00")])
  expect table_of(run_sheet([shift], policy: [double_time()]), "Overtime") == [
    "Ana 2027-01-07 05:00 (shop) idle 2:00:00 2:00:00 0:00:00 36.00",
    "Ana 2027-01-07 15:00 (shop) idle 3:00:00 3:00:00 1:00:00 72.00",
  ]
}

test "double time begins after 0.01 to 168 hours, with two decimals at most" {
  for hours in ["0", "-1", "168.01", "12.125", `"twelve"`] {
    run = run_sheet([anas_shift()], policy: [double_time(hours)])
    expect run.exit_code == 1 and run.stdout.is_empty()
    expect run.stderr.starts_with(`shoptime: "double_time_after": `)
  }

  expect table_of(run_sheet([anas_shift()], policy: [double_time("0.01")]), "Overtime")
    == ["Ana 2027-01-07 07:00:36 (shop) idle 7:59:24 7:59:24 7:59:24 287.64"]
  expect row(run_sheet([anas_shift()], policy: [double_time("168")]), "No") == "overtime."
}

fn run_six_days(week: Str) -> CommandResult {
  saturday = frame("2027-01-09 07:00", "2027-01-09 15:00", tending(50))
  run_sheet([4, 5, 6, 7, 8, 9].map(day => shift_on(day)), [saturday], policy: [week])
}

test "a sixth day is all overtime, and the last table shows the week" {
  run = run_six_days(workweek())
  expect table_of(run, "Overtime") == ["Ana 2027-01-09 07:00 Frame own work 8:00:00 8:00:00 144.00"]
  expect run.stdout.ends_with(
    "144.00\n\n"
      + "Payroll  Week of     Straight  Overtime   Double\n"
      + "Ana      2027-01-04  40:00:00   8:00:00  0:00:00\n"
  )
}

test "a week may start on any day" {
  run = run_six_days(workweek(starts: "Saturday"))
  expect run.stdout.contains("\nNo overtime.\n\nPayroll")
  expect table_of(run, "Payroll")
    == ["Ana 2027-01-02 40:00:00 0:00:00 0:00:00", "Ana 2027-01-09 8:00:00 0:00:00 0:00:00"]

  for index, day in ["Friday", "Saturday", "Sunday", "Monday", "Tuesday", "Wednesday", "Thursday"] {
    expect table_of(run_sheet([anas_shift()], policy: [workweek(starts: day)]), "Payroll")
      == ["Ana 2027-01-0{index + 1} 8:00:00 0:00:00 0:00:00"]
  }
}

test "Monday's overtime doesn't bring Friday's end forward" {
  monday = shift_on(4, others: [clock_out(january(4, "17:00"))])
  run = run_sheet([monday] + [5, 6, 7, 8].map(day => shift_on(day)), policy: [workweek()])
  expect table_of(run, "Payroll") == ["Ana 2027-01-04 40:00:00 2:00:00 0:00:00"]
  expect table_of(run, "Overtime") == ["Ana 2027-01-04 15:00 (shop) idle 2:00:00 2:00:00 36.00"]
}

test "a rush job pushes work past the moment when the week's hours are reached" {
  nine_hour_days = [4, 5, 6, 7].map(day => {
    morning = rest(january(day, "09:00"), january(day, "09:15"), is_paid: true)
    noon = rest(january(day, "12:00"), january(day, "12:30"), is_paid: false)
    shift_on(day, end: "16:30", others: [breaks([morning, noon])])
  })

  shifts = nine_hour_days + [shift_on(8)]
  friday = [
    spool("2027-01-08 07:00", "2027-01-08 10:00"),
    frame("2027-01-08 10:00", "2027-01-08 15:00"),
  ]
  expect table_of(run_sheet(shifts, friday, policy: [workweek()]), "Overtime") == [
    "Ana 2027-01-08 11:00 Frame was pushed 4:00:00 1:00:00 18.00",
    "Ana 2027-01-08 11:00 Spool pushed others 0:00:00 3:00:00 54.00",
  ]

  shorter = run_sheet(shifts, friday, policy: [workweek(hours: "37.5")])
  expect table_of(shorter, "Overtime") == [
    "Ana 2027-01-08 08:30 Spool pushed others 1:30:00 3:00:00 54.00",
    "Ana 2027-01-08 08:30 Frame was pushed 5:00:00 3:30:00 63.00",
  ]
}

test "the week's overtime leaves out double time" {
  expect table_of(long_day([spool("07:00", "10:00"), frame("10:00", "21:00")]), "Payroll")
    == ["Ana 2027-01-04 8:00:00 4:00:00 2:00:00"]
}

test "a week begins by the shop's clocks, and a shift is in that of its start" {
  (start, end) = ("2027-03-15 00:00", "2027-03-15 08:00")
  expect table_of(run_sheet([anas_shift(start, end)], policy: [workweek()]), "Payroll")
    == ["Ana 2027-03-15 8:00:00 0:00:00 0:00:00"]

  early = anas_shift(start, end, [clock_in("2027-03-14 23:30")])
  expect table_of(run_sheet([early], policy: [workweek()]), "Payroll")
    == ["Ana 2027-03-15 8:00:00 0:30:00 0:00:00"]
}

test "payroll lists the machinists in the sheet's order, and their weeks by date" {
  shifts = [shift_of("Ben"), anas_shift("2027-02-07 07:00", "2027-02-07 15:00"), shift_on(17)]
  expect table_of(run_sheet(shifts, policy: [workweek()]), "Payroll") == [
    "Ana 2027-01-11 8:00:00 0:00:00 0:00:00",
    "Ana 2027-02-01 8:00:00 0:00:00 0:00:00",
    "Ben 2027-01-04 8:00:00 0:00:00 0:00:00",
  ]
  expect run_sheet([], policy: [workweek()]).stdout
    .ends_with("\nPayroll  Week of  Straight  Overtime  Double\n")
}

test "a workweek needs a day's full name, and 0.01 to 168 hours" {
  expect run_sheet([anas_shift()], policy: [workweek(starts: "Mon")])
    == refusal(`"workweek.starts": must be a day's full name, such as Monday`)

  for hours in ["0", "168.01", "37.125"] {
    run = run_sheet([anas_shift()], policy: [workweek(hours: hours)])
    expect run.exit_code == 1 and run.stdout.is_empty()
    expect run.stderr.starts_with(`shoptime: "workweek.hours": `)
  }

  for (hours, paid) in [("0.01", "0:00:36 7:59:24"), ("168", "8:00:00 0:00:00")] {
    expect table_of(run_sheet([anas_shift()], policy: [workweek(hours: hours)]), "Payroll")
      == ["Ana 2027-01-04 {paid} 0:00:00"]
  }
}

test "punches within the grace are paid as on time" {
  for (first, last) in [
    ("06:54", "15:04"),
    ("07:03", "14:56"),
    ("06:53", "15:07"),
    ("07:07", "14:53"),
  ] {
    run = run_sheet([punched(first, last)], policy: [grace()])
    expect row(run, "Ana") == "0:00:00 8:00:00 8:00:00 0:00:00 288.00 0.00"
    expect run.stdout.ends_with("\nNo overtime.\n")
  }
}

test "a grace of 0 is the same as none" {
  run = run_sheet([punched("06:54", "15:04")], policy: [grace("0")])
  expect row(run, "Ana") == "0:00:00 8:10:00 8:10:00 0:10:00 294.00 3.00"
  expect run == run_sheet([punched("06:54", "15:04")])
}

test "a punch beyond the grace counts in full, and each is judged by itself" {
  early = run_sheet([punched("06:52:59", "15:04")], policy: [grace()])
  expect row(early, "Ana") == "0:00:00 8:07:01 8:07:01 0:07:01 292.21 2.11"
  expect table_of(early, "Overtime") == ["Ana 2027-01-07 06:52:59 (shop) idle 0:07:01 0:07:01 2.11"]

  late = run_sheet([punched("07:08", "15:04")], policy: [grace()])
  expect row(late, "Ana") == "0:00:00 7:52:00 7:52:00 0:00:00 283.20 0.00"
  expect late.stdout.ends_with("\nNo overtime.\n")
}

test "minutes that are dropped carry no labor, and machines cost what they did" {
  day = [frame("06:55", "09:00", setup), frame("09:00", "15:05", tending(50))]
  run = run_sheet([punched("06:55", "15:05")], day, policy: [grace()])
  expect row(run, "Frame") == "2:00:00 3:00:00 0:05:00 180.00 0.00 449.16 629.16"
  expect row(run, "Ana") == "5:00:00 3:00:00 8:00:00 0:00:00 288.00 0.00"
}

test "operations and breaks may lie in minutes that are dropped" {
  day = [frame("06:55", "07:00", setup), frame("15:00", "15:05")]
  run = run_sheet([punched("06:55", "15:05", [lunch("15:01", "15:03")])], day, policy: [grace()])
  expect row(run, "Frame") == "0:00:00 0:00:00 0:05:00 0.00 0.00 9.16 9.16"
  expect row(run, "Ana") == "0:00:00 8:00:00 8:00:00 0:00:00 288.00 0.00"

  across = run_sheet([punched("06:55", "15:05", [lunch("06:56", "07:10")])], policy: [grace()])
  expect row(across, "Ana") == "0:00:00 7:50:00 7:50:00 0:00:00 282.00 0.00"
}

test "no job has labor in minutes that are added, since nobody is clocked in" {
  run = run_sheet([punched("07:03", "14:56")], [frame("07:00", "15:00")], policy: [grace()])
  expect row(run, "Frame") == "0:00:00 7:53:00 0:07:00 283.80 0.00 440.00 723.80"
  expect row(run, "Ana") == "7:53:00 0:07:00 8:00:00 0:00:00 288.00 0.00"
}

test "the grace doesn't excuse a setup, a break or tending that's off the clock" {
  day = [punched("07:03", "14:56")]
  expect run_sheet(day, [frame("07:00", "09:00", setup)], policy: [grace()])
    == refusal("Ana's setup at 2027-01-07 07:00 isn't within one shift")
  expect run_sheet(day, [frame("14:56", "15:00")], policy: [grace()])
    == refusal("Ana's tending at 2027-01-07 14:56 isn't during a shift")
  expect run_sheet([punched("07:03", "14:56", [lunch("14:30", "15:00")])], policy: [grace()])
    == refusal("Ana's break at 2027-01-07 14:30 isn't within its shift")
}

test "double time and a rush job's delay leave out minutes that are dropped" {
  day = [spool("06:55", "08:00"), frame("08:00", "20:00")]
  run = run_sheet([punched("06:55", "20:00")], day, policy: [grace(), double_time()])
  expect row(run, "Ana") == "13:00:00 0:00:00 13:00:00 5:00:00 468.00 108.00"
  expect table_of(run, "Overtime") == [
    "Ana 2027-01-07 15:00 Frame was pushed 5:00:00 4:00:00 0:00:00 72.00",
    "Ana 2027-01-07 15:00 Spool pushed others 0:00:00 1:00:00 1:00:00 36.00",
  ]
}

test "a clock-out is judged against the scheduled end, and not what stands for it" {
  for (last, paid) in [
    ("19:04", "0:04:00 0:04:00 0:04:00 2.40"),
    ("19:56", "1:00:00 1:00:00 1:00:00 36.00"),
  ] {
    shift = anas_shift("07:00", "20:00", [clock_out(last)])
    run = run_sheet([shift], policy: [grace(), double_time()])
    expect table_of(run, "Overtime") == ["Ana 2027-01-07 19:00 (shop) idle {paid}"]
  }
}

test "a call-in gets no grace, and nor does a shift that's left before it starts" {
  call_in = anas_shift("18:00", "18:00", [clock_in("17:55"), clock_out("20:00")])
  expect row(run_sheet([call_in], policy: [grace()]), "Ana")
    == "0:00:00 2:05:00 2:05:00 2:05:00 75.00 37.50"
  expect row(run_sheet([punched("06:54", "06:58")], policy: [grace()]), "Ana")
    == "0:00:00 0:04:00 0:04:00 0:04:00 2.40 1.20"
}

test "the grace is a whole number of minutes from 0 to 30" {
  for minutes in ["-1", "31", "7.5", `"seven"`] {
    run = run_sheet([anas_shift()], policy: [grace(minutes)])
    expect run.exit_code == 1 and run.stdout.is_empty()
    expect run.stderr.starts_with(`shoptime: "grace_minutes": `)
  }

  expect row(run_sheet([punched("06:30", "14:30")], policy: [grace("30")]), "Ana")
    == "0:00:00 8:00:00 8:00:00 0:00:00 288.00 0.00"
}

test "the week's hours count the time that's paid" {
  weekdays = [4, 5, 6, 7, 8].map(day => shift_on(day, others: [
    clock_in(january(day, "07:05")),
    clock_out(january(day, "15:00")),
  ]))
  for (first, last) in [("06:56", "11:06"), ("07:04", "10:54")] {
    saturday =
      shift_on(9, "07:00", "11:00", [clock_in(january(9, first)), clock_out(january(9, last))])
    run = run_sheet(weekdays + [saturday], policy: [grace(), workweek()])
    expect table_of(run, "Payroll") == ["Ana 2027-01-04 40:00:00 4:00:00 0:00:00"]
    expect table_of(run, "Overtime") == ["Ana 2027-01-09 07:00 (shop) idle 4:00:00 4:00:00 72.00"]
  }
}

test "a punch within the grace leaves a shift in the week of its start" {
  monday = shift_on(11, "00:00", "08:00", [clock_in(january(10, "23:55"))])
  run = run_sheet([monday], policy: [grace(), workweek()])
  expect table_of(run, "Payroll") == ["Ana 2027-01-11 8:00:00 0:00:00 0:00:00"]
  expect run.stdout.contains("\nNo overtime.\n")

  sunday = anas_shift(january(10, "23:58"), january(11, "07:58"), [clock_in(january(11, "00:03"))])
  expect table_of(run_sheet([sunday], policy: [grace(), workweek()]), "Payroll")
    == ["Ana 2027-01-04 8:00:00 0:00:00 0:00:00"]
}

test "the grace never pays for two shifts at once" {
  first = punched("07:00", "14:55")
  for second in [anas_shift("14:58", "18:00"), anas_shift("14:58", "18:00", [clock_in("15:02")])] {
    expect run_sheet([second, first]).exit_code == 0
    expect run_sheet([second, first], policy: [grace()])
      == refusal("Ana has two shifts at 2027-01-07 14:58")
  }
}

test "minutes that one shift drops may be added to the next, but not clocked in both" {
  first = punched("07:00", "15:04")
  second = anas_shift("15:00", "18:00", [clock_in("15:05")])
  run = run_sheet([first, second], [frame("14:00", "16:00")], policy: [grace()])
  expect row(run, "Ana") == "1:55:00 9:05:00 11:00:00 0:00:00 396.00 0.00"
  expect run_sheet([first, anas_shift("15:00", "18:00")], policy: [grace()])
    == refusal("Ana has two shifts at 2027-01-07 15:00")
}

test "a rush job is in the way of late work that starts before the punch" {
  held = spool("07:00", "14:00", unattended)
  policy = [grace(), workweek(hours: "7")]
  for (last, next, line) in [
    ("15:05", "15:02", "Spool pushed others 0:00:00 0:30:00 9.00"),
    ("14:55", "14:58", "Frame own work 0:30:00 0:30:00 9.00"),
  ] {
    day = [held, frame("14:00", "14:30"), operation("Frame", "Lathe", next, "18:00", unattended)]
    run = run_sheet([punched("07:00", last)], day, policy: policy)
    expect table_of(run, "Overtime").has("Ana 2027-01-07 14:00 {line}")
  }
}

fn too_long(start: Str) -> CommandResult {
  refusal("Ana's shift at {dated(start)} has times that are 24 hours or more apart")
}

test "a shift with a mistyped date is refused" {
  for (start, shift) in [
    ("07:00", punched("2027-01-06 06:58", "15:02")),
    ("07:00", anas_shift("07:00", "2027-01-08 15:00", [clock_out("19:00")])),
    ("07:00", punched("2027-01-06 06:58", "2027-01-06 15:02")),
    ("18:00", anas_shift("18:00", "2027-01-08 18:00", [clock_out("20:00")])),
  ] {
    expect run_sheet([shift], policy: [grace()]) == too_long(start)
    expect run_sheet([shift]) == too_long(start)
  }
}

test "a shift may last a second less than 24 hours, in elapsed time" {
  longest = run_sheet([punched("07:00", "2027-01-08 06:59:59")], policy: [grace()])
  expect row(longest, "Ana") == "0:00:00 23:59:59 23:59:59 15:59:59 863.99 288.00"
  expect run_sheet([punched("07:00", "2027-01-08 07:00")], policy: [grace()]) == too_long("07:00")

  expect run_sheet([anas_shift("2027-11-06 07:00", "2027-11-07 06:00")], policy: [grace()])
    == too_long("2027-11-06 07:00")
  spring = run_sheet([anas_shift("2027-03-13 07:00", "2027-03-14 07:00")], policy: [grace()])
  expect row(spring, "Ana") == "0:00:00 23:00:00 23:00:00 0:00:00 828.00 0.00"
}

// A wrong date can also put the times out of order, overlap another shift or strand the setup.
test "any two times that are 24 hours apart get that reason, before any other" {
  usual = [7, 15, 7, each(15, 19)]
  hours = usual.map(hour => hour + 24 * each(6, 7, 8))
  written = hours.map(hour => "2027-01-0{hour / 24} {(hour % 24).zero_pad(2)}:00")
  shift = anas_shift(written[0], written[1], [clock_in(written[2]), clock_out(written[3])])
  shifts = [shift_on(4), shift_on(5), shift_on(6), shift]
  run = run_sheet(shifts, [frame("08:00", "09:00", setup)], policy: [grace(), workweek()])
  expect (run == too_long(written[0])) == hours.any(one => hours.any(other => one - other >= 24))
}

test "clocking in on Sunday leaves Monday's shift in its own week" {
  monday = shift_on(11, "00:00", "08:00", [clock_in(january(10, "23:52"))])
  others = [4, 5, 6, 7, 8, 12, 13, 14, 15, 16].map(day => shift_on(day, "00:00", "08:00"))

  two_weeks = run_sheet([monday] + others[..9], policy: [grace(), workweek()])
  expect table_of(two_weeks, "Payroll")
    == ["Ana 2027-01-04 40:00:00 0:00:00 0:00:00", "Ana 2027-01-11 40:00:00 0:08:00 0:00:00"]
  expect table_of(two_weeks, "Overtime")
    == ["Ana 2027-01-10 23:52 (shop) idle 0:08:00 0:08:00 2.40"]

  six_days = run_sheet([monday] + others[5..], policy: [grace(), workweek()])
  expect table_of(six_days, "Payroll") == ["Ana 2027-01-11 40:00:00 8:08:00 0:00:00"]
  expect row(six_days, "Ana") == "0:00:00 48:08:00 48:08:00 8:08:00 1,732.80 146.40"
}

test "clocking in on Monday leaves Sunday's shift in its own week" {
  sunday = anas_shift(january(10, "23:30"), january(11, "07:30"), [clock_in(january(11, "00:05"))])
  others = [6, 7, 8, 9, 13, 14, 15, 16, 17].map(
    day => anas_shift(january(day, "23:30"), january(day + 1, "07:30"))
  )

  run = run_sheet([sunday] + others, policy: [workweek()])
  expect run.stdout.contains("\nNo overtime.\n")
  expect table_of(run, "Payroll")
    == ["Ana 2027-01-04 39:25:00 0:00:00 0:00:00", "Ana 2027-01-11 40:00:00 0:00:00 0:00:00"]
}

test "double time counts on into a shift whose pay begins within an hour" {
  from_eight = "20:00 (shop) idle 3:00:00 3:00:00 3:00:00 108.00"
  for (last, second, line) in [
    ("15:00", anas_shift("15:00", "23:00"), "19:00 (shop) idle 4:00:00 4:00:00 4:00:00 144.00"),
    ("15:00", anas_shift("16:00", "23:00"), from_eight),
    ("15:00", anas_shift("16:00", "23:00", [clock_in("16:05")]), from_eight),
    (
      "15:05",
      anas_shift("15:05", "15:05", [clock_out("21:05")]),
      "15:05 (shop) idle 6:00:00 6:00:00 2:00:00 144.00",
    ),
  ] {
    run = run_sheet([punched("07:00", last), second], policy: [grace(), double_time()])
    expect table_of(run, "Overtime") == ["Ana 2027-01-07 {line}"]
  }

  rested =
    run_sheet([anas_shift(), anas_shift("16:00:01", "23:00")], policy: [grace(), double_time()])
  expect rested.stdout.ends_with("\nNo overtime.\n")
}

test "double time counts on through three shifts, but a delay stays in its own" {
  shifts = [anas_shift(), anas_shift("15:00", "23:00"), anas_shift("23:00", january(8, "01:00"))]
  day = [spool("07:00", "09:00"), spool("15:00", "16:00"), frame("09:00", january(8, "01:00"))]
  expect table_of(run_sheet(shifts, day, policy: [grace(), double_time()]), "Overtime") == [
    "Ana 2027-01-07 19:00 Frame was pushed 4:00:00 3:00:00 3:00:00 108.00",
    "Ana 2027-01-07 19:00 Spool pushed others 0:00:00 1:00:00 1:00:00 36.00",
    "Ana 2027-01-07 23:00 Frame own work 2:00:00 2:00:00 2:00:00 72.00",
  ]
}

test "a call-in that's punched late is paid from the punch, as overtime" {
  call_in = anas_shift("18:00", "18:00", [clock_in("18:02"), clock_out("20:00")])
  run = run_sheet([call_in], [frame("18:02", "20:00", setup)], policy: [grace()])
  expect row(run, "Ana") == "1:58:00 0:00:00 1:58:00 1:58:00 70.80 35.40"
  expect table_of(run, "Overtime") == ["Ana 2027-01-07 18:02 Frame own work 1:58:00 1:58:00 35.40"]
  expect run_sheet([call_in], [frame("18:02", "20:00", setup)]) == run

  expect run_sheet([call_in], [frame("18:00", "20:00", setup)], policy: [grace()])
    == refusal("Ana's setup at 2027-01-07 18:00 isn't within one shift")
  expect run_sheet([punched("15:30", "17:00")], policy: [grace()])
    == refusal(`"shifts[0].clock_in": can't be after the end`)
}

test "tending with no percentage is refused, and shown the right form" {
  expect run_sheet([anas_shift()], [frame("07:00", "15:00", `"tending"`)], policy: [grace()])
    == refusal(
      `"operations[0].attention": `
        + `must be "setup", "unattended" or a percentage, as in {"tending": 25}`
    )
}
