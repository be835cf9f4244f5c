// The workweek: when its hours are reached, which week a shift is in, and the Payroll table.
import server/scenarios { CommandResult }
import ./helpers {
  anas_shift, breaks, clock_in, clock_out, double_time, frame, grace, january, refusal, rest, row,
  run_sheet, shift_of, shift_on, spool, table_of, tending, workweek,
}

with scenarios

fn run_six_days(week: Str) -> CommandResult {
  saturday = frame("2027-01-09 07:00", "2027-01-09 15:00", tending(50))
  run_sheet([4, 5, 6, 7, 8, 9].map(day => shift_on(day)), [saturday], policy: [week])
}

test "a sixth day is all overtime, and the last table shows the week" {
  run = run_six_days(workweek())
  expect table_of(run, "Overtime") == ["Ana 2027-01-09 07:00 Frame own work 8:00:00 8:00:00 144.00"]
  expect run.stdout.ends_with(
    "144.00\n\n"
      + "Payroll  Week of     Straight  Overtime   Double\n"
      + "Ana      2027-01-04  40:00:00   8:00:00  0:00:00\n"
  )
}

test "a week may start on any day" {
  run = run_six_days(workweek(starts: "Saturday"))
  expect run.stdout.contains("\nNo overtime.\n\nPayroll")
  expect table_of(run, "Payroll")
    == ["Ana 2027-01-02 40:00:00 0:00:00 0:00:00", "Ana 2027-01-09 8:00:00 0:00:00 0:00:00"]

  for index, day in ["Friday", "Saturday", "Sunday", "Monday", "Tuesday", "Wednesday", "Thursday"] {
    expect table_of(run_sheet([anas_shift()], policy: [workweek(starts: day)]), "Payroll")
      == ["Ana 2027-01-0{index + 1} 8:00:00 0:00:00 0:00:00"]
  }
}

test "a workweek needs a day's full name, and 0.01 to 168 hours" {
  expect run_sheet([anas_shift()], policy: [workweek(starts: "Mon")])
    == refusal(`"workweek.starts": must be a day's full name, such as Monday`)

  for hours in ["0", "168.01", "37.125"] {
    run = run_sheet([anas_shift()], policy: [workweek(hours: hours)])
    expect run.exit_code == 1 and run.stdout.is_empty()
    expect run.stderr.starts_with(`shoptime: "workweek.hours": `)
  }

  for (hours, paid) in [("0.01", "0:00:36 7:59:24"), ("168", "8:00:00 0:00:00")] {
    expect table_of(run_sheet([anas_shift()], policy: [workweek(hours: hours)]), "Payroll")
      == ["Ana 2027-01-04 {paid} 0:00:00"]
  }
}

test "Monday's overtime doesn't bring Friday's end forward" {
  monday = shift_on(4, others: [clock_out(january(4, "17:00"))])
  run = run_sheet([monday] + [5, 6, 7, 8].map(day => shift_on(day)), policy: [workweek()])
  expect table_of(run, "Payroll") == ["Ana 2027-01-04 40:00:00 2:00:00 0:00:00"]
  expect table_of(run, "Overtime") == ["Ana 2027-01-04 15:00 (shop) idle 2:00:00 2:00:00 36.00"]
}

test "a rush job pushes work past the moment when the week's hours are reached" {
  nine_hour_days = [4, 5, 6, 7].map(day => {
    morning = rest(january(day, "09:00"), january(day, "09:15"), is_paid: true)
    noon = rest(january(day, "12:00"), january(day, "12:30"), is_paid: false)
    shift_on(day, end: "16:30", others: [breaks([morning, noon])])
  })

  shifts = nine_hour_days + [shift_on(8)]
  friday = [
    spool("2027-01-08 07:00", "2027-01-08 10:00"),
    frame("2027-01-08 10:00", "2027-01-08 15:00"),
  ]
  expect table_of(run_sheet(shifts, friday, policy: [workweek()]), "Overtime") == [
    "Ana 2027-01-08 11:00 Frame was pushed 4:00:00 1:00:00 18.00",
    "Ana 2027-01-08 11:00 Spool pushed others 0:00:00 3:00:00 54.00",
  ]

  shorter = run_sheet(shifts, friday, policy: [workweek(hours: "37.5")])
  expect table_of(shorter, "Overtime") == [
    "Ana 2027-01-08 08:30 Spool pushed others 1:30:00 3:00:00 54.00",
    "Ana 2027-01-08 08:30 Frame was pushed 5:00:00 3:30:00 63.00",
  ]
}

test "the week's overtime leaves out double time" {
  day = [spool("07:00", "10:00"), frame("10:00", "21:00")]
  shift = anas_shift(others: [clock_out("21:00")])
  run = run_sheet([shift], day, policy: [workweek(), double_time()])
  expect table_of(run, "Payroll") == ["Ana 2027-01-04 8:00:00 4:00:00 2:00:00"]
}

test "the week's hours count the time that's paid" {
  weekdays = [4, 5, 6, 7, 8].map(day => shift_on(day, others: [
    clock_in(january(day, "07:05")),
    clock_out(january(day, "15:00")),
  ]))
  for (first, last) in [("06:56", "11:06"), ("07:04", "10:54")] {
    saturday =
      shift_on(9, "07:00", "11:00", [clock_in(january(9, first)), clock_out(january(9, last))])
    run = run_sheet(weekdays + [saturday], policy: [grace(), workweek()])
    expect table_of(run, "Payroll") == ["Ana 2027-01-04 40:00:00 4:00:00 0:00:00"]
    expect table_of(run, "Overtime") == ["Ana 2027-01-09 07:00 (shop) idle 4:00:00 4:00:00 72.00"]
  }
}

test "a week begins by the shop's clocks, and a shift is in that of its start" {
  (start, end) = ("2027-03-15 00:00", "2027-03-15 08:00")
  expect table_of(run_sheet([anas_shift(start, end)], policy: [workweek()]), "Payroll")
    == ["Ana 2027-03-15 8:00:00 0:00:00 0:00:00"]

  early = anas_shift(start, end, [clock_in("2027-03-14 23:30")])
  expect table_of(run_sheet([early], policy: [workweek()]), "Payroll")
    == ["Ana 2027-03-15 8:00:00 0:30:00 0:00:00"]
}

test "a punch within the grace leaves a shift in the week of its start" {
  monday = shift_on(11, "00:00", "08:00", [clock_in(january(10, "23:55"))])
  run = run_sheet([monday], policy: [grace(), workweek()])
  expect table_of(run, "Payroll") == ["Ana 2027-01-11 8:00:00 0:00:00 0:00:00"]
  expect run.stdout.contains("\nNo overtime.\n")

  sunday = anas_shift(january(10, "23:58"), january(11, "07:58"), [clock_in(january(11, "00:03"))])
  expect table_of(run_sheet([sunday], policy: [grace(), workweek()]), "Payroll")
    == ["Ana 2027-01-04 8:00:00 0:00:00 0:00:00"]
}

test "clocking in on Sunday leaves Monday's shift in its own week" {
  monday = shift_on(11, "00:00", "08:00", [clock_in(january(10, "23:52"))])
  others = [4, 5, 6, 7, 8, 12, 13, 14, 15, 16].map(day => shift_on(day, "00:00", "08:00"))

  two_weeks = run_sheet([monday] + others[..9], policy: [grace(), workweek()])
  expect table_of(two_weeks, "Payroll")
    == ["Ana 2027-01-04 40:00:00 0:00:00 0:00:00", "Ana 2027-01-11 40:00:00 0:08:00 0:00:00"]
  expect table_of(two_weeks, "Overtime")
    == ["Ana 2027-01-10 23:52 (shop) idle 0:08:00 0:08:00 2.40"]

  six_days = run_sheet([monday] + others[5..], policy: [grace(), workweek()])
  expect table_of(six_days, "Payroll") == ["Ana 2027-01-11 40:00:00 8:08:00 0:00:00"]
  expect row(six_days, "Ana") == "0:00:00 48:08:00 48:08:00 8:08:00 1,732.80 146.40"
}

test "clocking in on Monday leaves Sunday's shift in its own week" {
  sunday = anas_shift(january(10, "23:30"), january(11, "07:30"), [clock_in(january(11, "00:05"))])
  others = [6, 7, 8, 9, 13, 14, 15, 16, 17].map(
    day => anas_shift(january(day, "23:30"), january(day + 1, "07:30"))
  )

  run = run_sheet([sunday] + others, policy: [workweek()])
  expect run.stdout.contains("\nNo overtime.\n")
  expect table_of(run, "Payroll")
    == ["Ana 2027-01-04 39:25:00 0:00:00 0:00:00", "Ana 2027-01-11 40:00:00 0:00:00 0:00:00"]
}

test "payroll lists the machinists in the sheet's order, and their weeks by date" {
  shifts = [shift_of("Ben"), anas_shift("2027-02-07 07:00", "2027-02-07 15:00"), shift_on(17)]
  expect table_of(run_sheet(shifts, policy: [workweek()]), "Payroll") == [
    "Ana 2027-01-11 8:00:00 0:00:00 0:00:00",
    "Ana 2027-02-01 8:00:00 0:00:00 0:00:00",
    "Ben 2027-01-04 8:00:00 0:00:00 0:00:00",
  ]
  expect run_sheet([], policy: [workweek()]).stdout
    .ends_with("\nPayroll  Week of  Straight  Overtime  Double\n")
}
