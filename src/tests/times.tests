// How a sheet's times are read: zones, offsets and changes of the clocks.
import server/scenarios { CommandResult }
import ./helpers { anas_shift, clock_in, clock_out, frame, lunch, refusal, row, run_sheet }

with scenarios

fn wrong_offset(path: Str) -> CommandResult {
  refusal("\"{path}\": the offset must be the shop's own at that time, or UTC")
}

fn time_paid(start: Str, end: Str, zone: Str = "America/Denver") -> Text? {
  line = try row(run_sheet([anas_shift(start, end)], [], zone), "Ana")
  line.words().get(2)
}

test "the night that the clocks go back is an hour longer, unless the zone has no summer time" {
  night = anas_shift("2027-11-06 22:00", "2027-11-07 06:00")
  expect row(run_sheet([night]), "Ana") == "0:00:00 9:00:00 9:00:00 0:00:00 324.00 0.00"
  expect row(run_sheet([night], zone: "MST"), "Ana")
    == "0:00:00 8:00:00 8:00:00 0:00:00 288.00 0.00"
}

test "a time may be in UTC, or have the shop's own offset" {
  expect time_paid("07:00-07:00", "22:00Z") == "8:00:00"
  expect time_paid("07:00-07:00", "22:00+00:00") == "8:00:00"
  expect time_paid("2027-07-07 07:00-06:00", "2027-07-07 15:00") == "8:00:00"
  expect time_paid("07:00+05:30", "15:00", "Asia/Kolkata") == "8:00:00"
  expect time_paid("2027-11-06 22:00", "2027-11-07 01:30-06:00") == "3:30:00"
  expect time_paid("2027-11-06 22:00", "2027-11-07 01:30-07:00") == "4:30:00"
}

test "an offset that isn't the shop's is refused, on every time in the sheet" {
  expect run_sheet([anas_shift(end: "15:00-17:00")]) == wrong_offset("shifts[0].end")
  for (field, shift) in [
    ("start", anas_shift("07:00-06:00")),
    ("end", anas_shift(end: "15:00-06:00", others: [clock_out("17:00")])),
    ("clock_in", anas_shift(others: [clock_in("05:00-06:00")])),
    ("clock_out", anas_shift(others: [clock_out("17:00-06:00")])),
    ("breaks[0].start", anas_shift(others: [lunch("12:00-06:00", "12:30")])),
    ("breaks[0].end", anas_shift(others: [lunch("12:00", "12:30-06:00")])),
  ] {
    expect run_sheet([shift]) == wrong_offset("shifts[0].{field}")
  }

  day = [anas_shift()]
  expect run_sheet(day, [frame("08:00-06:00", "15:00")]) == wrong_offset("operations[0].start")
  expect run_sheet(day, [frame("08:00", "15:00-06:00")]) == wrong_offset("operations[0].end")
}

test "a wrong offset is refused in summer, and as the clocks change" {
  for (field, start, end) in [
    ("start", "2027-07-07 07:00-07:00", "2027-07-07 15:00"),
    ("end", "2027-11-06 22:00", "2027-11-07 01:30-05:00"),
    ("end", "2027-03-13 22:00", "2027-03-14 02:30-07:00"),
    ("end", "2027-03-13 22:00", "2027-03-14 02:30-06:00"),
  ] {
    expect run_sheet([anas_shift(start, end)]) == wrong_offset("shifts[0].{field}")
  }
}

test "an offset of minus zero is refused, even where it's the shop's own" {
  for zone in ["America/Denver", "UTC"] {
    for end in ["15:00-00:00", "15:00-0000", "15:00-00"] {
      expect run_sheet([anas_shift(end: end)], [], zone)
        == refusal(`"shifts[0].end": the offset can't be minus zero: write Z for UTC`)
    }
  }
}
