// These tests run the real main on a simulated machine.
import server/scenarios { CommandResult, run_command, start_command }
import ./tests/helpers {
  anas_shift, clock_in, clock_out, dated, frame, grace, lunch, punched, refusal, row, run_json,
  run_sheet, setup, shift_of, shift_on, spool, table_of, tending, unattended, unpadded, workweek,
}

with scenarios

const example: Str = embed "../examples/thursday.json"
const example_report: Str = embed "../examples/thursday.txt"

fn with_tool(scene: fn()) {
  scenarios.run(main, autostart: false, files: [("sheet", example)], scene)
}

test "the example is costed from a file or from standard input" {
  with_tool(() => {
    expect run_command("sheet") == CommandResult { stdout: example_report }
    expect run_command("", input: example) == CommandResult { stdout: example_report }
  })
}

test "the report says why each premium is charged" {
  no_rush = run_json(example.replace(`"rush": true`, `"rush": false`))
  expect no_rush.stdout.ends_with("Frame  own work  2:00:00  2:00:00    36.00\n")

  lingering = run_json(example.replace(`17:00"`, `17:00", "clock_out": "2027-01-07 18:00"`))
  expect lingering.stdout.ends_with("(shop)  idle           1:00:00  1:00:00    28.50\n")
  expect lingering.stdout.contains(
    "\nBen        2:48:00  2:12:00   5:00:00   1:00:00  142.50    28.50\n"
  )

  on_time = run_json(example.replace("15:30", "17:30"))
  expect on_time.stdout.ends_with("\nNo overtime.\n")
}

const two_days: Str = embed "../examples/two_days.json"

test "the report has every job, and every line of each shift's overtime" {
  printed = run_json(two_days).stdout
  expect printed.lines().map(line => unpadded(line)) == [
    "Prototype Setup Tending Unattended Labor Premium Machines Total",
    "Tarpon 2:00:00 0:00:00 0:00:00 72.00 36.00 120.00 228.00",
    "Spool (rush) 2:00:00 0:00:00 0:00:00 72.00 36.00 120.00 228.00",
    "Brook 2:30:00 0:00:00 5:00:00 90.00 27.00 450.00 567.00",
    "Frame 2:30:00 0:00:00 0:00:00 90.00 27.00 150.00 267.00",
    "Pawl 0:00:00 0:00:00 5:00:00 0.00 0.00 300.00 300.00",
    "Idle time 531.00",
    "Whole shop 1,326.00",
    "",
    "Machinist On jobs Idle Paid Overtime Wages Premium",
    "Ana 4:30:00 14:30:00 19:00:00 4:00:00 684.00 72.00",
    "",
    "Overtime After Job Why Worked Charged Premium",
    "Ana 2027-01-07 15:00 Spool pushed others 1:00:00 2:00:00 36.00",
    "Ana 2027-01-07 15:00 Frame was pushed 1:30:00 0:30:00 9.00",
    "Ana 2027-01-07 15:00 (shop) idle 0:30:00 0:30:00 9.00",
    "Ana 2027-01-08 15:00 Frame own work 1:00:00 1:00:00 18.00",
  ]
}

// One change to the example, and why it's then refused.
const mistakes: List<(Text, Text, Text)> = [
  ("Ben", "Ana", `the machinist "Ana" is listed twice`),
  (`"name": "Lathe"`, `"name": "Saw"`, `the machine "Lathe" isn't listed`),
  (`"Ben", "start"`, `"Ana", "start"`, "Ana has two shifts at 2027-01-07 13:00"),
  ("09:15", "12:15", "Ana has two breaks at 2027-01-07 12:00"),
  ("11:00", "08:30", "Ana has two setups at 2027-01-07 08:30"),
  (`"machine": "Lathe"`, `"machine": "Mill 2"`, "Mill 2 has two operations at 2027-01-07 11:00"),
  ("12:30", "18:00", "Ana's setup at 2027-01-07 15:00 is all within a break"),
  ("07 12:", "08 12:", "Ana's break at 2027-01-08 12:00 isn't within its shift"),
  (
    `"clock_out": "2027-01-07 17:30",`,
    "",
    "Ana's setup at 2027-01-07 15:00 isn't within one shift",
  ),
  ("55.00", "90000000000000000", "the costs are too large to count"),
  ("01-08", "01-07", `"operations[7].end": must be after the start`),
]

test "a refused sheet exits with 1, and prints only the reason" {
  for (from, to, message) in mistakes {
    expect run_json(example.replace(from, to)) == refusal(message)
  }
}

test "a missing file exits with 2" {
  with_tool(() => {
    expect run_command("x")
      == CommandResult { exit_code: 2, stderr: "shoptime: \"x\": no such file or folder\n" }
  })
}

test "a sheet with a wrong digit is refused or still balances" (position: u16, digit: u8) {
  var source = copy example.bytes
  digits = List.filled_by(source.size, i => i).filter(i => source[i].is_digit())
  source[digits[Int(position) % digits.size]] = '0' + digit % 10

  file = sheet_file.read(source) catch _ { return }
  report = costs.of_sheet(file.sheet) catch _ { return }
  expect report.prototypes.sum(prototype => prototype.cost().total()) + report.idle_cost()
    == report.total
}

test "a reader that goes away ends the tool with 141" {
  with_tool(() => {
    process = start_command("sheet")
    process.close_output()
    expect process.wait_for_exit(1m) == 141
  })
}

test "tending on a day when its machinist has no shift is refused" {
  (start, end) = ("2027-01-08 07:00", "2027-01-08 15:00")
  bens_shift = shift_of("Ben", start, end)
  choices: List<List<Text>> = [[anas_shift()], [], [anas_shift(), bens_shift], [bens_shift]]
  for shifts in choices {
    expect run_sheet(shifts, [frame(start, end)])
      == refusal("Ana's tending at 2027-01-08 07:00 isn't during a shift")
  }
}

test "an unattended cut needs no shift" {
  run = run_sheet([anas_shift()], [frame("2027-01-08 07:00", "2027-01-08 15:00", unattended)])
  expect row(run, "Frame") == "0:00:00 0:00:00 8:00:00 0.00 0.00 440.00 440.00"
  expect row(run, "Whole shop") == "728.00"
}

test "tending needs one second of a shift, and touching it isn't enough" {
  for (start, end) in [("15:00", "17:00"), ("05:00", "07:00")] {
    expect run_sheet([anas_shift()], [frame(start, end)])
      == refusal("Ana's tending at 2027-01-07 {start} isn't during a shift")
  }

  run = run_sheet([anas_shift()], [frame("14:59:59", "17:00")])
  expect row(run, "Frame") == "0:00:00 0:00:01 2:00:00 0.01 0.00 110.02 110.03"
}

test "a machinist can tend until clocking out, whenever the shift was to end" {
  expect run_sheet([anas_shift(others: [clock_out("12:00")])], [frame("13:00", "14:00")])
    == refusal("Ana's tending at 2027-01-07 13:00 isn't during a shift")

  late = run_sheet([anas_shift(others: [clock_out("17:00")])], [frame("15:00", "17:00")])
  expect row(late, "Frame") == "0:00:00 2:00:00 0:00:00 72.00 36.00 110.00 218.00"
}

test "tending may be all within a break, or outlast its shift at both ends" {
  at_lunch = run_sheet([anas_shift(others: [lunch("12:00", "12:30")])], [frame("12:00", "12:30")])
  expect row(at_lunch, "Frame") == "0:00:00 0:00:00 0:30:00 0.00 0.00 27.50 27.50"

  long_cut = frame("2027-01-06 22:00", "2027-01-08 02:00", tending(50))
  expect row(run_sheet([anas_shift()], [long_cut]), "Frame")
    == "0:00:00 4:00:00 20:00:00 144.00 0.00 1,540.00 1,684.00"
}

fn wrong_offset(path: Str) -> CommandResult {
  refusal("\"{path}\": the offset must be the shop's own at that time, or UTC")
}

test "an offset that isn't the shop's is refused, on every time in the sheet" {
  expect run_sheet([anas_shift(end: "15:00-17:00")]) == wrong_offset("shifts[0].end")
  for (field, shift) in [
    ("start", anas_shift("07:00-06:00")),
    ("end", anas_shift(end: "15:00-06:00", others: [clock_out("17:00")])),
    ("clock_in", anas_shift(others: [clock_in("05:00-06:00")])),
    ("clock_out", anas_shift(others: [clock_out("17:00-06:00")])),
    ("breaks[0].start", anas_shift(others: [lunch("12:00-06:00", "12:30")])),
    ("breaks[0].end", anas_shift(others: [lunch("12:00", "12:30-06:00")])),
  ] {
    expect run_sheet([shift]) == wrong_offset("shifts[0].{field}")
  }

  day = [anas_shift()]
  expect run_sheet(day, [frame("08:00-06:00", "15:00")]) == wrong_offset("operations[0].start")
  expect run_sheet(day, [frame("08:00", "15:00-06:00")]) == wrong_offset("operations[0].end")
}

test "a wrong offset is refused in summer, and as the clocks change" {
  for (field, start, end) in [
    ("start", "2027-07-07 07:00-07:00", "2027-07-07 15:00"),
    ("end", "2027-11-06 22:00", "2027-11-07 01:30-05:00"),
    ("end", "2027-03-13 22:00", "2027-03-14 02:30-07:00"),
    ("end", "2027-03-13 22:00", "2027-03-14 02:30-06:00"),
  ] {
    expect run_sheet([anas_shift(start, end)]) == wrong_offset("shifts[0].{field}")
  }
}

fn time_paid(start: Str, end: Str, zone: Str = "America/Denver") -> Text? {
  line = try row(run_sheet([anas_shift(start, end)], [], zone), "Ana")
  line.words().get(2)
}

test "a time may be in UTC, or have the shop's own offset" {
  expect time_paid("07:00-07:00", "22:00Z") == "8:00:00"
  expect time_paid("07:00-07:00", "22:00+00:00") == "8:00:00"
  expect time_paid("2027-07-07 07:00-06:00", "2027-07-07 15:00") == "8:00:00"
  expect time_paid("07:00+05:30", "15:00", "Asia/Kolkata") == "8:00:00"
  expect time_paid("2027-11-06 22:00", "2027-11-07 01:30-06:00") == "3:30:00"
  expect time_paid("2027-11-06 22:00", "2027-11-07 01:30-07:00") == "4:30:00"
}

test "an offset of minus zero is refused, even where it's the shop's own" {
  for zone in ["America/Denver", "UTC"] {
    for end in ["15:00-00:00", "15:00-0000", "15:00-00"] {
      expect run_sheet([anas_shift(end: end)], [], zone)
        == refusal(`"shifts[0].end": the offset can't be minus zero: write Z for UTC`)
    }
  }
}

test "early overtime has its own lines, and adds nothing to a rush job's delay" {
  shift = anas_shift(others: [clock_in("05:00"), clock_out("17:00")])
  run = run_sheet([shift], [spool("05:00", "08:00"), frame("08:00", "17:00")])
  expect row(run, "Ana") == "12:00:00 0:00:00 12:00:00 4:00:00 432.00 72.00"
  expect table_of(run, "Overtime") == [
    "Ana 2027-01-07 05:00 Spool came early 2:00:00 2:00:00 36.00",
    "Ana 2027-01-07 15:00 Frame was pushed 2:00:00 1:00:00 18.00",
    "Ana 2027-01-07 15:00 Spool pushed others 0:00:00 1:00:00 18.00",
  ]
}

test "early overtime is never pushed, and the shop pays for what's idle" {
  day = [frame("05:30", "07:00", setup), spool("07:00", "15:00", tending(100))]
  expect table_of(run_sheet([anas_shift(others: [clock_in("05:00")])], day), "Overtime") == [
    "Ana 2027-01-07 05:00 Frame came early 1:30:00 1:30:00 27.00",
    "Ana 2027-01-07 05:00 (shop) idle 0:30:00 0:30:00 9.00",
  ]
}

test "pay, breaks, operations and overlaps count from clocking in" {
  late = anas_shift(others: [clock_in("08:00")])
  expect row(run_sheet([late]), "Ana") == "0:00:00 7:00:00 7:00:00 0:00:00 252.00 0.00"
  expect run_sheet([late], [frame("07:30", "09:00", setup)])
    == refusal("Ana's setup at 2027-01-07 07:30 isn't within one shift")
  expect run_sheet([late], [frame("07:00", "08:00")])
    == refusal("Ana's tending at 2027-01-07 07:00 isn't during a shift")
  expect run_sheet([anas_shift(others: [clock_in("08:00"), lunch("07:30", "08:30")])])
    == refusal("Ana's break at 2027-01-07 07:30 isn't within its shift")
  expect run_sheet([late, anas_shift("01:00", "08:00")]).exit_code == 0

  early = anas_shift(others: [clock_in("05:00"), lunch("06:30", "07:30")])
  expect row(run_sheet([early]), "Ana") == "0:00:00 9:00:00 9:00:00 1:30:00 324.00 27.00"
  expect run_sheet([early, anas_shift("01:00", "06:00")])
    == refusal("Ana has two shifts at 2027-01-07 05:00")
}

test "a machinist who comes early may leave before the shift starts" {
  for shift in [
    anas_shift(others: [clock_in("05:00"), clock_out("06:00")]),
    anas_shift("06:00", "06:00", [clock_in("05:00")]),
  ] {
    expect table_of(run_sheet([shift]), "Overtime")
      == ["Ana 2027-01-07 05:00 (shop) idle 1:00:00 1:00:00 18.00"]
  }
}

test "a clock-in can't be after the end, and must be before clocking out" {
  for time in ["15:30", "15:00:01"] {
    expect run_sheet([anas_shift(others: [clock_in(time), clock_out("17:00")])])
      == refusal(`"shifts[0].clock_in": can't be after the end`)
  }

  too_late = refusal(`"shifts[0].clock_in": must be before clocking out`)
  expect run_sheet([anas_shift(others: [clock_in("15:00")])]) == too_late
  expect run_sheet([anas_shift(others: [clock_in("05:00"), clock_out("05:00")])]) == too_late
  expect row(run_sheet([anas_shift(others: [clock_in("15:00"), clock_out("17:00")])]), "Ana")
    == "0:00:00 2:00:00 2:00:00 2:00:00 72.00 36.00"
}

fn too_long(start: Str) -> CommandResult {
  refusal("Ana's shift at {dated(start)} has times that are 24 hours or more apart")
}

test "a shift with a mistyped date is refused" {
  for (start, shift) in [
    ("07:00", punched("2027-01-06 06:58", "15:02")),
    ("07:00", anas_shift("07:00", "2027-01-08 15:00", [clock_out("19:00")])),
    ("07:00", punched("2027-01-06 06:58", "2027-01-06 15:02")),
    ("18:00", anas_shift("18:00", "2027-01-08 18:00", [clock_out("20:00")])),
  ] {
    expect run_sheet([shift], policy: [grace()]) == too_long(start)
    expect run_sheet([shift]) == too_long(start)
  }
}

test "a shift may last a second less than 24 hours, in elapsed time" {
  longest = run_sheet([punched("07:00", "2027-01-08 06:59:59")], policy: [grace()])
  expect row(longest, "Ana") == "0:00:00 23:59:59 23:59:59 15:59:59 863.99 288.00"
  expect run_sheet([punched("07:00", "2027-01-08 07:00")], policy: [grace()]) == too_long("07:00")

  expect run_sheet([anas_shift("2027-11-06 07:00", "2027-11-07 06:00")], policy: [grace()])
    == too_long("2027-11-06 07:00")
  spring = run_sheet([anas_shift("2027-03-13 07:00", "2027-03-14 07:00")], policy: [grace()])
  expect row(spring, "Ana") == "0:00:00 23:00:00 23:00:00 0:00:00 828.00 0.00"
}

// A wrong date can also put the times out of order, overlap another shift or strand the setup.
test "any two times that are 24 hours apart get that reason, before any other" {
  usual = [7, 15, 7, each(15, 19)]
  hours = usual.map(hour => hour + 24 * each(6, 7, 8))
  written = hours.map(hour => "2027-01-0{hour / 24} {(hour % 24).zero_pad(2)}:00")
  shift = anas_shift(written[0], written[1], [clock_in(written[2]), clock_out(written[3])])
  shifts = [shift_on(4), shift_on(5), shift_on(6), shift]
  run = run_sheet(shifts, [frame("08:00", "09:00", setup)], policy: [grace(), workweek()])
  expect (run == too_long(written[0])) == hours.any(one => hours.any(other => one - other >= 24))
}

test "a call-in that's punched late is paid from the punch, as overtime" {
  call_in = anas_shift("18:00", "18:00", [clock_in("18:02"), clock_out("20:00")])
  run = run_sheet([call_in], [frame("18:02", "20:00", setup)], policy: [grace()])
  expect row(run, "Ana") == "1:58:00 0:00:00 1:58:00 1:58:00 70.80 35.40"
  expect table_of(run, "Overtime") == ["Ana 2027-01-07 18:02 Frame own work 1:58:00 1:58:00 35.40"]
  expect run_sheet([call_in], [frame("18:02", "20:00", setup)]) == run

  expect run_sheet([call_in], [frame("18:00", "20:00", setup)], policy: [grace()])
    == refusal("Ana's setup at 2027-01-07 18:00 isn't within one shift")
  expect run_sheet([punched("15:30", "17:00")], policy: [grace()])
    == refusal(`"shifts[0].clock_in": can't be after the end`)
}

test "tending with no percentage is refused, and shown the right form" {
  expect run_sheet([anas_shift()], [frame("07:00", "15:00", `"tending"`)], policy: [grace()])
    == refusal(
      `"operations[0].attention": `
        + `must be "setup", "unattended" or a percentage, as in {"tending": 25}`
    )
}
