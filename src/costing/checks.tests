import ./costs
import ./samples {
  at, between, coffee, day_shift, hour, lunch, punched_shift, shift_from, shop, work,
}

fn next_day() -> Shift { shift_from(3100, 3900) }

fn night(clock_out: Int) -> Shift {
  Shift { machinist: "Ana", clocked: between(2300, clock_out), scheduled_end: at(3000) }
}

test "a name that's listed twice is refused" {
  var sheet = shop([], [])
  kind = each(Kind.all)
  match kind {
    :machinist => for edit machinist in sheet.machinists { machinist.name = "Twin" }
    :machine => for edit machine in sheet.machines { machine.name = "Twin" }
    :job => for edit job in sheet.jobs { job.name = "Twin" }
  }

  expect schedules.of_sheet(sheet) fails Problem.listed_twice(kind, "Twin")
}

test "an operation with a name that isn't listed is refused" {
  var operation = work("Spool", 700, 800, :unattended)
  kind = each(Kind.all)
  match kind {
    :machinist => operation.machinist = "Typo"
    :machine => operation.machine = "Typo"
    :job => operation.job = "Typo"
  }

  expect schedules.of_sheet(shop([], [operation])) fails Problem.not_listed(kind, "Typo")
}

test "a stranger's shift is refused" {
  shift = Shift { ..day_shift(), machinist: "Anna" }
  expect schedules.of_sheet(shop([shift], [])) fails Problem.not_listed(:machinist, "Anna")
}

test "shifts may touch but not overlap" {
  expect schedules.of_sheet(shop([next_day(), night(3100)], []))[0].worked_shifts.size == 2
  sheet = shop([next_day(), night(3101)], [])
  expect schedules.of_sheet(sheet) fails Problem.shifts_overlap("Ana", at(3100))
}

test "a machine runs one operation at a time, whoever started it" {
  first = work("Spool", 700, 900, :unattended)
  second = Operation { ..first, job: "Frame", machinist: "Ben", span: between(830, 845) }
  sheet = shop([], [second, first])
  expect schedules.of_sheet(sheet) fails Problem.machine_double_booked("Spool mill", at(830))
}

test "nobody does two setups at once" {
  setups = [work("Spool", 700, 900, :setup), work("Frame", 859, 1000, :setup)]
  sheet = shop([day_shift()], setups)
  expect schedules.of_sheet(sheet) fails Problem.setups_overlap("Ana", at(859))
}

test "a setup lies within one shift" {
  (start, end) = each((659, 800), (1400, 1501), (1400, 3200), (2000, 2100), (3900, 4000))
  sheet = shop([day_shift(), next_day()], [work("Spool", start, end, :setup)])
  expect schedules.of_sheet(sheet) fails Problem.setup_outside_shift("Ana", at(start))
}

test "a setup that runs straight into the next shift has to be entered as two" {
  shifts = [night(3100), next_day()]
  whole = shop(shifts, [work("Spool", 3000, 3200, :setup)])
  expect schedules.of_sheet(whole) fails Problem.setup_outside_shift("Ana", at(3000))

  halves = shop(shifts, [work("Spool", 3000, 3100, :setup), work("Spool", 3100, 3200, :setup)])
  expect schedules.of_sheet(halves)[0].worked_shifts.map(worked => worked.operations.size) == [1, 1]
}

test "a setup may pause for a break, but can't be done during one" {
  shift = day_shift(breaks: [coffee(1145, 1200), lunch(1200, 1230)])
  expect schedules.of_sheet(shop([shift], [work("Spool", 1150, 1231, :setup)])).size == 2
  sheet = shop([shift], [work("Spool", 1150, 1230, :setup)])
  expect schedules.of_sheet(sheet) fails Problem.setup_inside_break("Ana", at(1150))
}

test "a machinist with no shift tends nothing" {
  sheet = shop([], [work("Frame", 700, 900, :tending(100))])
  expect schedules.of_sheet(sheet) fails Problem.tending_outside_shift("Ana", at(700))
}

test "the tending that meets no shift is the one that's named" {
  (start, end) = each((500, 700), (1500, 3100), (3900, 4000))
  sheet = shop(
    [next_day(), day_shift()],
    [
      work("Frame", 100, 4500, :tending(50)),
      work("Spool", start, end, :tending(1)),
      work("Crank", 3200, 3300, :tending(50)),
    ],
  )
  expect schedules.of_sheet(sheet) fails Problem.tending_outside_shift("Ana", at(start))
}

test "a shift that ends before it starts is refused, and not costed as all overtime" {
  sheet = shop([Shift { ..day_shift(), scheduled_end: at(700) - each(1, 16 * hour - 1) }], [])
  expect costs.of_sheet(sheet) fails Problem.shift_ends_before_start("Ana", at(700))

  a_day_out = Shift { ..day_shift(), scheduled_end: at(700) - 16 * hour }
  expect costs.of_sheet(shop([a_day_out], [])) fails Problem.shift_too_long("Ana", at(700))
}

test "a shift can't end before its start or its clock-in, whichever comes first" {
  backward = Shift { ..punched_shift(500), scheduled_end: at(700) - 1 }
  expect costs.of_sheet(shop([backward], [])) fails Problem.shift_ends_before_start("Ana", at(700))
  expect costs.of_sheet(shop([punched_shift(1501, 1700)], [])) fails Problem.clock_in_after_end(
    "Ana",
    at(1501),
  )
  expect costs.of_sheet(shop([punched_shift(1500, 1700)], [])).accounts[0].premium == 36
}

test "a break that's off the clock or inside another is refused" {
  for (start, end) in [(645, 715), (1445, 1501)] {
    shift = day_shift(breaks: [lunch(start, end)])
    expect check_shift(shift) fails Problem.break_outside_shift("Ana", at(start))
  }

  nested = day_shift(breaks: [lunch(1200, 1300), coffee(1215, 1230)])
  expect check_shift(nested) fails Problem.breaks_overlap("Ana", at(1215))
}

// --- Which reason a sheet gets when it has several faults ---

// A shift with a break that begins as it ends.
fn faulty(start: Int, end: Int) -> Shift {
  Shift { ..shift_from(start, end), breaks: [lunch(end, end + 30)] }
}

test "a wrong date is refused as that, and not blamed on the shift that it runs into" {
  mistyped = Shift { ..day_shift(3900), scheduled_start: at(3100), scheduled_end: at(3900) }
  expect costs.of_sheet(shop([day_shift(), mistyped], [])) fails Problem.shift_too_long(
    "Ana",
    at(3100),
  )
}

test "a break that's entered twice is refused as that, and not blamed on a setup" {
  shift = day_shift(breaks: [lunch(1200, 1230), lunch(1200, 1230)])
  sheet = shop([shift], [work("Frame", 1130, 1230, :setup)])
  expect costs.of_sheet(sheet) fails Problem.breaks_overlap("Ana", at(1200))
}

test "every machinist's setups are checked before anyone's breaks" {
  bens = Operation { ..work("Frame", 700, 800, :setup), machinist: "Ben" }
  sheet = shop([faulty(700, 1500)], [bens])
  expect costs.of_sheet(sheet) fails Problem.setup_outside_shift("Ben", at(700))
}

test "the earliest faulty shift is named, unless a later one runs into another" {
  var sheet = shop([faulty(3100, 3900), faulty(700, 1500)], [])
  expect costs.of_sheet(sheet) fails Problem.break_outside_shift("Ana", at(1500))

  sheet.shifts.push(shift_from(4000, 4100))
  expect costs.of_sheet(sheet) fails Problem.break_outside_shift("Ana", at(3900))
}

test "a missing week is named before a shift's own fault, unless that shift runs into another" {
  var sheet = shop([faulty(700, 1500), shift_from(3100, 3900)], [])
  sheet.policy.workweek = Workweek { hours: 40, weeks: [between(0, 2400)] }
  expect costs.of_sheet(sheet) fails Problem.shift_outside_weeks("Ana", at(3100))

  sheet.shifts.push(shift_from(1600, 1700))
  expect costs.of_sheet(sheet) fails Problem.break_outside_shift("Ana", at(1500))
}

test "with no workweek, a shift that's all double time is checked after the others" {
  var sheet = shop([day_shift(), faulty(1500, 1700), faulty(3100, 3900)], [])
  sheet.policy.double_time_after = 8.01
  expect costs.of_sheet(sheet) fails Problem.break_outside_shift("Ana", at(1700))

  sheet.policy.double_time_after = 8
  expect costs.of_sheet(sheet) fails Problem.break_outside_shift("Ana", at(3900))

  sheet.policy.workweek = Workweek { hours: each(1, 40), weeks: [between(0, 4800)] }
  expect costs.of_sheet(sheet) fails Problem.break_outside_shift("Ana", at(1700))
}

test "a premium that's too large is named before a later shift's fault, unless hours are counted" {
  var sheet = shop([day_shift(1900), faulty(3100, 3900)], [])
  sheet.machinists[0].wage = 90_000_000_000_000_000
  expect costs.of_sheet(sheet) fails Problem.amount_too_large

  sheet.policy.double_time_after = 12
  expect costs.of_sheet(sheet) fails Problem.break_outside_shift("Ana", at(3900))
}

test "wages that are too large are named after their machinist's breaks, and before the next's" {
  var sheet = shop([day_shift(), faulty(3100, 3900)], [])
  sheet.machinists[0].wage = 90_000_000_000_000_000
  expect costs.of_sheet(sheet) fails Problem.break_outside_shift("Ana", at(3900))

  sheet.shifts[1].machinist = "Ben"
  expect costs.of_sheet(sheet) fails Problem.amount_too_large
}
