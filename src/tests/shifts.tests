// A shift's four times: coming early or late, call-ins, and the shifts that are refused.
import server/scenarios { CommandResult }
import ./helpers {
  anas_shift, clock_in, clock_out, dated, frame, grace, lunch, punched, refusal, row, run_sheet,
  setup, shift_on, spool, table_of, tending, workweek,
}

with scenarios

fn too_long(start: Str) -> CommandResult {
  refusal("Ana's shift at {dated(start)} has times that are 24 hours or more apart")
}

test "pay, breaks, operations and overlaps count from clocking in" {
  late = anas_shift(others: [clock_in("08:00")])
  expect row(run_sheet([late]), "Ana") == "0:00:00 7:00:00 7:00:00 0:00:00 252.00 0.00"
  expect run_sheet([late], [frame("07:30", "09:00", setup)])
    == refusal("Ana's setup at 2027-01-07 07:30 isn't within one shift")
  expect run_sheet([late], [frame("07:00", "08:00")])
    == refusal("Ana's tending at 2027-01-07 07:00 isn't during a shift")
  expect run_sheet([anas_shift(others: [clock_in("08:00"), lunch("07:30", "08:30")])])
    == refusal("Ana's break at 2027-01-07 07:30 isn't within its shift")
  expect run_sheet([late, anas_shift("01:00", "08:00")]).exit_code == 0

  early = anas_shift(others: [clock_in("05:00"), lunch("06:30", "07:30")])
  expect row(run_sheet([early]), "Ana") == "0:00:00 9:00:00 9:00:00 1:30:00 324.00 27.00"
  expect run_sheet([early, anas_shift("01:00", "06:00")])
    == refusal("Ana has two shifts at 2027-01-07 05:00")
}

test "early overtime has its own lines, and adds nothing to a rush job's delay" {
  shift = anas_shift(others: [clock_in("05:00"), clock_out("17:00")])
  run = run_sheet([shift], [spool("05:00", "08:00"), frame("08:00", "17:00")])
  expect row(run, "Ana") == "12:00:00 0:00:00 12:00:00 4:00:00 432.00 72.00"
  expect table_of(run, "Overtime") == [
    "Ana 2027-01-07 05:00 Spool came early 2:00:00 2:00:00 36.00",
    "Ana 2027-01-07 15:00 Frame was pushed 2:00:00 1:00:00 18.00",
    "Ana 2027-01-07 15:00 Spool pushed others 0:00:00 1:00:00 18.00",
  ]
}

test "early overtime is never pushed, and the shop pays for what's idle" {
  day = [frame("05:30", "07:00", setup), spool("07:00", "15:00", tending(100))]
  expect table_of(run_sheet([anas_shift(others: [clock_in("05:00")])], day), "Overtime") == [
    "Ana 2027-01-07 05:00 Frame came early 1:30:00 1:30:00 27.00",
    "Ana 2027-01-07 05:00 (shop) idle 0:30:00 0:30:00 9.00",
  ]
}

test "a machinist who comes early may leave before the shift starts" {
  for shift in [
    anas_shift(others: [clock_in("05:00"), clock_out("06:00")]),
    anas_shift("06:00", "06:00", [clock_in("05:00")]),
  ] {
    expect table_of(run_sheet([shift]), "Overtime")
      == ["Ana 2027-01-07 05:00 (shop) idle 1:00:00 1:00:00 18.00"]
  }
}

test "a call-in that's punched late is paid from the punch, as overtime" {
  call_in = anas_shift("18:00", "18:00", [clock_in("18:02"), clock_out("20:00")])
  run = run_sheet([call_in], [frame("18:02", "20:00", setup)], policy: [grace()])
  expect row(run, "Ana") == "1:58:00 0:00:00 1:58:00 1:58:00 70.80 35.40"
  expect table_of(run, "Overtime") == ["Ana 2027-01-07 18:02 Frame own work 1:58:00 1:58:00 35.40"]
  expect run_sheet([call_in], [frame("18:02", "20:00", setup)]) == run

  expect run_sheet([call_in], [frame("18:00", "20:00", setup)], policy: [grace()])
    == refusal("Ana's setup at 2027-01-07 18:00 isn't within one shift")
  expect run_sheet([punched("15:30", "17:00")], policy: [grace()])
    == refusal(`"shifts[0].clock_in": can't be after the end`)
}

test "a clock-in can't be after the end, and must be before clocking out" {
  for time in ["15:30", "15:00:01"] {
    expect run_sheet([anas_shift(others: [clock_in(time), clock_out("17:00")])])
      == refusal(`"shifts[0].clock_in": can't be after the end`)
  }

  too_late = refusal(`"shifts[0].clock_in": must be before clocking out`)
  expect run_sheet([anas_shift(others: [clock_in("15:00")])]) == too_late
  expect run_sheet([anas_shift(others: [clock_in("05:00"), clock_out("05:00")])]) == too_late
  expect row(run_sheet([anas_shift(others: [clock_in("15:00"), clock_out("17:00")])]), "Ana")
    == "0:00:00 2:00:00 2:00:00 2:00:00 72.00 36.00"
}

test "a shift with a mistyped date is refused" {
  for (start, shift) in [
    ("07:00", punched("2027-01-06 06:58", "15:02")),
    ("07:00", anas_shift("07:00", "2027-01-08 15:00", [clock_out("19:00")])),
    ("07:00", punched("2027-01-06 06:58", "2027-01-06 15:02")),
    ("18:00", anas_shift("18:00", "2027-01-08 18:00", [clock_out("20:00")])),
  ] {
    expect run_sheet([shift], policy: [grace()]) == too_long(start)
    expect run_sheet([shift]) == too_long(start)
  }
}

test "a shift may last a second less than 24 hours, in elapsed time" {
  longest = run_sheet([punched("07:00", "2027-01-08 06:59:59")], policy: [grace()])
  expect row(longest, "Ana") == "0:00:00 23:59:59 23:59:59 15:59:59 863.99 288.00"
  expect run_sheet([punched("07:00", "2027-01-08 07:00")], policy: [grace()]) == too_long("07:00")

  expect run_sheet([anas_shift("2027-11-06 07:00", "2027-11-07 06:00")], policy: [grace()])
    == too_long("2027-11-06 07:00")
  spring = run_sheet([anas_shift("2027-03-13 07:00", "2027-03-14 07:00")], policy: [grace()])
  expect row(spring, "Ana") == "0:00:00 23:00:00 23:00:00 0:00:00 828.00 0.00"
}

// A wrong date can also put the times out of order, overlap another shift or strand the setup.
test "any two times that are 24 hours apart get that reason, before any other" {
  usual = [7, 15, 7, each(15, 19)]
  hours = usual.map(hour => hour + 24 * each(6, 7, 8))
  written = hours.map(hour => "2027-01-0{hour / 24} {(hour % 24).zero_pad(2)}:00")
  shift = anas_shift(written[0], written[1], [clock_in(written[2]), clock_out(written[3])])
  shifts = [shift_on(4), shift_on(5), shift_on(6), shift]
  run = run_sheet(shifts, [frame("08:00", "09:00", setup)], policy: [grace(), workweek()])
  expect (run == too_long(written[0])) == hours.any(one => hours.any(other => one - other >= 24))
}
