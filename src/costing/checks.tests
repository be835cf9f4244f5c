import ./costs
import ./samples { at, between, coffee, day_shift, lunch, shift_from, shop, work }

test "a break that's off the clock or inside another is refused" {
  for (start, end) in [(645, 715), (1445, 1501)] {
    shift = day_shift(breaks: [lunch(start, end)])
    expect check_shift(shift) fails Problem.break_outside_shift("Ana", at(start))
  }

  nested = day_shift(breaks: [lunch(1200, 1300), coffee(1215, 1230)])
  expect check_shift(nested) fails Problem.breaks_overlap("Ana", at(1215))
}

// --- Which reason a sheet gets when it has several faults ---

// A shift with a break that begins as it ends.
fn faulty(start: Int, end: Int) -> Shift {
  Shift { ..shift_from(start, end), breaks: [lunch(end, end + 30)] }
}

test "every machinist's setups are checked before anyone's breaks" {
  bens = Operation { ..work("Frame", 700, 800, :setup), machinist: "Ben" }
  sheet = shop([faulty(700, 1500)], [bens])
  expect costs.of_sheet(sheet) fails Problem.setup_outside_shift("Ben", at(700))
}

test "the earliest faulty shift is named, unless a later one runs into another" {
  var sheet = shop([faulty(3100, 3900), faulty(700, 1500)], [])
  expect costs.of_sheet(sheet) fails Problem.break_outside_shift("Ana", at(1500))

  sheet.shifts.push(shift_from(4000, 4100))
  expect costs.of_sheet(sheet) fails Problem.break_outside_shift("Ana", at(3900))
}

test "a missing week is named before a shift's own fault, unless that shift runs into another" {
  var sheet = shop([faulty(700, 1500), shift_from(3100, 3900)], [])
  sheet.policy.workweek = Workweek { hours: 40, weeks: [between(0, 2400)] }
  expect costs.of_sheet(sheet) fails Problem.shift_outside_weeks("Ana", at(3100))

  sheet.shifts.push(shift_from(1600, 1700))
  expect costs.of_sheet(sheet) fails Problem.break_outside_shift("Ana", at(1500))
}

test "with no workweek, a shift that's all double time is checked after the others" {
  var sheet = shop([day_shift(), faulty(1500, 1700), faulty(3100, 3900)], [])
  sheet.policy.double_time_after = 8.01
  expect costs.of_sheet(sheet) fails Problem.break_outside_shift("Ana", at(1700))

  sheet.policy.double_time_after = 8
  expect costs.of_sheet(sheet) fails Problem.break_outside_shift("Ana", at(3900))

  sheet.policy.workweek = Workweek { hours: each(1, 40), weeks: [between(0, 4800)] }
  expect costs.of_sheet(sheet) fails Problem.break_outside_shift("Ana", at(1700))
}

test "a premium that's too large is named before a later shift's fault, unless hours are counted" {
  var sheet = shop([day_shift(1900), faulty(3100, 3900)], [])
  sheet.machinists[0].wage = 90_000_000_000_000_000
  expect costs.of_sheet(sheet) fails Problem.amount_too_large

  sheet.policy.double_time_after = 12
  expect costs.of_sheet(sheet) fails Problem.break_outside_shift("Ana", at(3900))
}

test "wages that are too large are named after their machinist's breaks, and before the next's" {
  var sheet = shop([day_shift(), faulty(3100, 3900)], [])
  sheet.machinists[0].wage = 90_000_000_000_000_000
  expect costs.of_sheet(sheet) fails Problem.break_outside_shift("Ana", at(3900))

  sheet.shifts[1].machinist = "Ben"
  expect costs.of_sheet(sheet) fails Problem.amount_too_large
}
