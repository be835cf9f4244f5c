// Setups, tending and unattended cuts: when each needs a shift, and what it costs.
import server/scenarios
import ./helpers {
  anas_shift, clock_out, frame, grace, lunch, refusal, row, run_sheet, setup, shift_of, tending,
  unattended,
}

with scenarios

test "an unattended cut needs no shift" {
  run = run_sheet([anas_shift()], [frame("2027-01-08 07:00", "2027-01-08 15:00", unattended)])
  expect row(run, "Frame") == "0:00:00 0:00:00 8:00:00 0.00 0.00 440.00 440.00"
  expect row(run, "Whole shop") == "728.00"
}

test "tending on a day when its machinist has no shift is refused" {
  (start, end) = ("2027-01-08 07:00", "2027-01-08 15:00")
  bens_shift = shift_of("Ben", start, end)
  choices: List<List<Text>> = [[anas_shift()], [], [anas_shift(), bens_shift], [bens_shift]]
  for shifts in choices {
    expect run_sheet(shifts, [frame(start, end)])
      == refusal("Ana's tending at 2027-01-08 07:00 isn't during a shift")
  }
}

test "tending needs one second of a shift, and touching it isn't enough" {
  for (start, end) in [("15:00", "17:00"), ("05:00", "07:00")] {
    expect run_sheet([anas_shift()], [frame(start, end)])
      == refusal("Ana's tending at 2027-01-07 {start} isn't during a shift")
  }

  run = run_sheet([anas_shift()], [frame("14:59:59", "17:00")])
  expect row(run, "Frame") == "0:00:00 0:00:01 2:00:00 0.01 0.00 110.02 110.03"
}

test "a machinist can tend until clocking out, whenever the shift was to end" {
  expect run_sheet([anas_shift(others: [clock_out("12:00")])], [frame("13:00", "14:00")])
    == refusal("Ana's tending at 2027-01-07 13:00 isn't during a shift")

  late = run_sheet([anas_shift(others: [clock_out("17:00")])], [frame("15:00", "17:00")])
  expect row(late, "Frame") == "0:00:00 2:00:00 0:00:00 72.00 36.00 110.00 218.00"
}

test "tending may be all within a break, or outlast its shift at both ends" {
  at_lunch = run_sheet([anas_shift(others: [lunch("12:00", "12:30")])], [frame("12:00", "12:30")])
  expect row(at_lunch, "Frame") == "0:00:00 0:00:00 0:30:00 0.00 0.00 27.50 27.50"

  long_cut = frame("2027-01-06 22:00", "2027-01-08 02:00", tending(50))
  expect row(run_sheet([anas_shift()], [long_cut]), "Frame")
    == "0:00:00 4:00:00 20:00:00 144.00 0.00 1,540.00 1,684.00"
}

test "tending with no percentage is refused, and shown the right form" {
  expect run_sheet([anas_shift()], [frame("07:00", "15:00", `"tending"`)], policy: [grace()])
    == refusal(
      `"operations[0].attention": `
        + `must be "setup", "unattended" or a percentage, as in {"tending": 25}`
    )
}

test "a setup's labor pauses for a break, and its machine's cost doesn't" {
  run = run_sheet([anas_shift(others: [lunch("12:00", "12:30")])], [frame("11:00", "13:00", setup)])
  expect row(run, "Frame") == "1:30:00 0:00:00 0:00:00 54.00 0.00 110.00 164.00"
}

test "machine cost is rounded for each operation" {
  whole = run_sheet([anas_shift()], [frame("07:00", "07:01", unattended)])
  expect row(whole, "Frame") == "0:00:00 0:00:00 0:01:00 0.00 0.00 0.92 0.92"

  thirds = [
    frame("07:00", "07:00:20", unattended),
    frame("07:00:20", "07:00:40", unattended),
    frame("07:00:40", "07:01", unattended),
  ]
  expect row(run_sheet([anas_shift()], thirds), "Frame")
    == "0:00:00 0:00:00 0:01:00 0.00 0.00 0.93 0.93"
}
