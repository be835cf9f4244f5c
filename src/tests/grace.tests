// The grace at the time clock, and the minutes that it drops or adds.
import server/scenarios
import ./helpers {
  anas_shift, clock_in, clock_out, double_time, frame, grace, lunch, operation, punched, refusal,
  row, run_sheet, setup, spool, table_of, tending, unattended, workweek,
}

with scenarios

test "punches within the grace are paid as on time" {
  for (first, last) in [
    ("06:54", "15:04"),
    ("07:03", "14:56"),
    ("06:53", "15:07"),
    ("07:07", "14:53"),
  ] {
    run = run_sheet([punched(first, last)], policy: [grace()])
    expect row(run, "Ana") == "0:00:00 8:00:00 8:00:00 0:00:00 288.00 0.00"
    expect run.stdout.ends_with("\nNo overtime.\n")
  }
}

test "a grace of 0 is the same as none" {
  run = run_sheet([punched("06:54", "15:04")], policy: [grace("0")])
  expect row(run, "Ana") == "0:00:00 8:10:00 8:10:00 0:10:00 294.00 3.00"
  expect run == run_sheet([punched("06:54", "15:04")])
}

test "the grace is a whole number of minutes from 0 to 30" {
  for minutes in ["-1", "31", "7.5", `"seven"`] {
    run = run_sheet([anas_shift()], policy: [grace(minutes)])
    expect run.exit_code == 1 and run.stdout.is_empty()
    expect run.stderr.starts_with(`shoptime: "grace_minutes": `)
  }

  expect row(run_sheet([punched("06:30", "14:30")], policy: [grace("30")]), "Ana")
    == "0:00:00 8:00:00 8:00:00 0:00:00 288.00 0.00"
}

test "a punch beyond the grace counts in full, and each is judged by itself" {
  early = run_sheet([punched("06:52:59", "15:04")], policy: [grace()])
  expect row(early, "Ana") == "0:00:00 8:07:01 8:07:01 0:07:01 292.21 2.11"
  expect table_of(early, "Overtime") == ["Ana 2027-01-07 06:52:59 (shop) idle 0:07:01 0:07:01 2.11"]

  late = run_sheet([punched("07:08", "15:04")], policy: [grace()])
  expect row(late, "Ana") == "0:00:00 7:52:00 7:52:00 0:00:00 283.20 0.00"
  expect late.stdout.ends_with("\nNo overtime.\n")
}

test "a clock-out is judged against the scheduled end, and not what stands for it" {
  for (last, paid) in [
    ("19:04", "0:04:00 0:04:00 0:04:00 2.40"),
    ("19:56", "1:00:00 1:00:00 1:00:00 36.00"),
  ] {
    shift = anas_shift("07:00", "20:00", [clock_out(last)])
    run = run_sheet([shift], policy: [grace(), double_time()])
    expect table_of(run, "Overtime") == ["Ana 2027-01-07 19:00 (shop) idle {paid}"]
  }
}

test "a call-in gets no grace, and nor does a shift that's left before it starts" {
  call_in = anas_shift("18:00", "18:00", [clock_in("17:55"), clock_out("20:00")])
  expect row(run_sheet([call_in], policy: [grace()]), "Ana")
    == "0:00:00 2:05:00 2:05:00 2:05:00 75.00 37.50"
  expect row(run_sheet([punched("06:54", "06:58")], policy: [grace()]), "Ana")
    == "0:00:00 0:04:00 0:04:00 0:04:00 2.40 1.20"
}

test "minutes that are dropped carry no labor, and machines cost what they did" {
  day = [frame("06:55", "09:00", setup), frame("09:00", "15:05", tending(50))]
  run = run_sheet([punched("06:55", "15:05")], day, policy: [grace()])
  expect row(run, "Frame") == "2:00:00 3:00:00 0:05:00 180.00 0.00 449.16 629.16"
  expect row(run, "Ana") == "5:00:00 3:00:00 8:00:00 0:00:00 288.00 0.00"
}

test "operations and breaks may lie in minutes that are dropped" {
  day = [frame("06:55", "07:00", setup), frame("15:00", "15:05")]
  run = run_sheet([punched("06:55", "15:05", [lunch("15:01", "15:03")])], day, policy: [grace()])
  expect row(run, "Frame") == "0:00:00 0:00:00 0:05:00 0.00 0.00 9.16 9.16"
  expect row(run, "Ana") == "0:00:00 8:00:00 8:00:00 0:00:00 288.00 0.00"

  across = run_sheet([punched("06:55", "15:05", [lunch("06:56", "07:10")])], policy: [grace()])
  expect row(across, "Ana") == "0:00:00 7:50:00 7:50:00 0:00:00 282.00 0.00"
}

test "minutes stay dropped even if a call-in follows at once" {
  call_in = anas_shift("15:05", "15:05", [clock_out("17:00")])
  run = run_sheet([anas_shift(others: [clock_out("15:05")]), call_in], policy: [grace()])
  expect row(run, "Ana") == "0:00:00 9:55:00 9:55:00 1:55:00 357.00 34.50"
}

test "double time and a rush job's delay leave out minutes that are dropped" {
  day = [spool("06:55", "08:00"), frame("08:00", "20:00")]
  run = run_sheet([punched("06:55", "20:00")], day, policy: [grace(), double_time()])
  expect row(run, "Ana") == "13:00:00 0:00:00 13:00:00 5:00:00 468.00 108.00"
  expect table_of(run, "Overtime") == [
    "Ana 2027-01-07 15:00 Frame was pushed 5:00:00 4:00:00 0:00:00 72.00",
    "Ana 2027-01-07 15:00 Spool pushed others 0:00:00 1:00:00 1:00:00 36.00",
  ]
}

test "a rush job is in the way of late work that starts before the punch" {
  held = spool("07:00", "14:00", unattended)
  policy = [grace(), workweek(hours: "7")]
  for (last, next, line) in [
    ("15:05", "15:02", "Spool pushed others 0:00:00 0:30:00 9.00"),
    ("14:55", "14:58", "Frame own work 0:30:00 0:30:00 9.00"),
  ] {
    day = [held, frame("14:00", "14:30"), operation("Frame", "Lathe", next, "18:00", unattended)]
    run = run_sheet([punched("07:00", last)], day, policy: policy)
    expect table_of(run, "Overtime").has("Ana 2027-01-07 14:00 {line}")
  }
}

test "no job has labor in minutes that are added, since nobody is clocked in" {
  run = run_sheet([punched("07:03", "14:56")], [frame("07:00", "15:00")], policy: [grace()])
  expect row(run, "Frame") == "0:00:00 7:53:00 0:07:00 283.80 0.00 440.00 723.80"
  expect row(run, "Ana") == "7:53:00 0:07:00 8:00:00 0:00:00 288.00 0.00"
}

test "the grace doesn't excuse a setup, a break or tending that's off the clock" {
  day = [punched("07:03", "14:56")]
  expect run_sheet(day, [frame("07:00", "09:00", setup)], policy: [grace()])
    == refusal("Ana's setup at 2027-01-07 07:00 isn't within one shift")
  expect run_sheet(day, [frame("14:56", "15:00")], policy: [grace()])
    == refusal("Ana's tending at 2027-01-07 14:56 isn't during a shift")
  expect run_sheet([punched("07:03", "14:56", [lunch("14:30", "15:00")])], policy: [grace()])
    == refusal("Ana's break at 2027-01-07 14:30 isn't within its shift")
}

test "the grace never pays for two shifts at once" {
  first = punched("07:00", "14:55")
  for second in [anas_shift("14:58", "18:00"), anas_shift("14:58", "18:00", [clock_in("15:02")])] {
    expect run_sheet([second, first]).exit_code == 0
    expect run_sheet([second, first], policy: [grace()])
      == refusal("Ana has two shifts at 2027-01-07 14:58")
  }
}

test "minutes that one shift drops may be added to the next, but not clocked in both" {
  first = punched("07:00", "15:04")
  second = anas_shift("15:00", "18:00", [clock_in("15:05")])
  run = run_sheet([first, second], [frame("14:00", "16:00")], policy: [grace()])
  expect row(run, "Ana") == "1:55:00 9:05:00 11:00:00 0:00:00 396.00 0.00"
  expect run_sheet([first, anas_shift("15:00", "18:00")], policy: [grace()])
    == refusal("Ana has two shifts at 2027-01-07 15:00")
}
