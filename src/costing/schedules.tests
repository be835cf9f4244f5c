import ./problems { Kind, Problem }
import ./samples { at, between, coffee, day_shift, lunch, shop, work }

fn next_day() -> Shift {
  Shift { machinist: "Ana", clocked: between(3100, 3900), scheduled_end: at(3900) }
}

fn night(clock_out: Int) -> Shift {
  Shift { machinist: "Ana", clocked: between(2300, clock_out), scheduled_end: at(3000) }
}

test "each shift gets its own machinist's operations, and an overnight run is in both shifts" {
  overnight = work("Frame", 1400, 3200, :tending(10))
  morning = work("Spool", 700, 800, :setup)
  bens = Operation { ..work("Crank", 700, 800, :unattended), machinist: "Ben" }
  schedules = of_sheet(shop([next_day(), day_shift()], [overnight, bens, morning]))

  expect schedules[0].worked_shifts == [
    WorkedShift { shift: day_shift(), operations: [morning, overnight] },
    WorkedShift { shift: next_day(), operations: [overnight] },
  ]
  expect schedules[1].machinist.name == "Ben" and schedules[1].worked_shifts.is_empty()
}

test "a name that's listed twice is refused" {
  var sheet = shop([], [])
  kind = each(Kind.all)
  match kind {
    :machinist => for edit machinist in sheet.machinists { machinist.name = "Twin" }
    :machine => for edit machine in sheet.machines { machine.name = "Twin" }
    :job => for edit job in sheet.jobs { job.name = "Twin" }
  }

  expect of_sheet(sheet) fails Problem.listed_twice(kind, "Twin")
}

test "an operation with a name that isn't listed is refused" {
  var operation = work("Spool", 700, 800, :unattended)
  kind = each(Kind.all)
  match kind {
    :machinist => operation.machinist = "Typo"
    :machine => operation.machine = "Typo"
    :job => operation.job = "Typo"
  }

  expect of_sheet(shop([], [operation])) fails Problem.not_listed(kind, "Typo")
}

test "a stranger's shift is refused" {
  shift = Shift { ..day_shift(), machinist: "Anna" }
  expect of_sheet(shop([shift], [])) fails Problem.not_listed(:machinist, "Anna")
}

test "shifts may touch but not overlap" {
  expect of_sheet(shop([next_day(), night(3100)], []))[0].worked_shifts.size == 2
  expect of_sheet(shop([next_day(), night(3101)], [])) fails Problem.shifts_overlap("Ana", at(3100))
}

test "a machine runs one operation at a time, whoever started it" {
  first = work("Spool", 700, 900, :unattended)
  second = Operation { ..first, job: "Frame", machinist: "Ben", span: between(830, 845) }
  expect of_sheet(shop([], [second, first])) fails Problem.machine_double_booked(
    "Spool mill",
    at(830),
  )
}

test "nobody does two setups at once" {
  setups = [work("Spool", 700, 900, :setup), work("Frame", 859, 1000, :setup)]
  expect of_sheet(shop([day_shift()], setups)) fails Problem.setups_overlap("Ana", at(859))
}

test "a setup lies within one shift" {
  (start, end) = each((659, 800), (1400, 1501), (1400, 3200), (2000, 2100), (3900, 4000))
  sheet = shop([day_shift(), next_day()], [work("Spool", start, end, :setup)])
  expect of_sheet(sheet) fails Problem.setup_outside_shift("Ana", at(start))
}

test "a setup that runs straight into the next shift has to be entered as two" {
  shifts = [night(3100), next_day()]
  whole = shop(shifts, [work("Spool", 3000, 3200, :setup)])
  expect of_sheet(whole) fails Problem.setup_outside_shift("Ana", at(3000))

  halves = shop(shifts, [work("Spool", 3000, 3100, :setup), work("Spool", 3100, 3200, :setup)])
  expect of_sheet(halves)[0].worked_shifts.map(worked => worked.operations.size) == [1, 1]
}

test "a setup may pause for a break, but can't be done during one" {
  shift = day_shift(breaks: [coffee(1145, 1200), lunch(1200, 1230)])
  expect of_sheet(shop([shift], [work("Spool", 1150, 1231, :setup)])).size == 2
  expect of_sheet(
    shop([shift], [work("Spool", 1150, 1230, :setup)])
  ) fails Problem.setup_inside_break("Ana", at(1150))
}

test "a machinist with no shift tends nothing" {
  sheet = shop([], [work("Frame", 700, 900, :tending(100))])
  expect of_sheet(sheet) fails Problem.tending_outside_shift("Ana", at(700))
}

test "the tending that meets no shift is the one that's named" {
  (start, end) = each((500, 700), (1500, 3100), (3900, 4000))
  sheet = shop(
    [next_day(), day_shift()],
    [
      work("Frame", 100, 4500, :tending(50)),
      work("Spool", start, end, :tending(1)),
      work("Crank", 3200, 3300, :tending(50)),
    ],
  )
  expect of_sheet(sheet) fails Problem.tending_outside_shift("Ana", at(start))
}
