import ./samples { day_shift, shift_from, shop, work }

test "each shift gets its own machinist's operations, and an overnight run is in both shifts" {
  next_day = shift_from(3100, 3900)
  overnight = work("Frame", 1400, 3200, :tending(10))
  morning = work("Spool", 700, 800, :setup)
  bens = Operation { ..work("Crank", 700, 800, :unattended), machinist: "Ben" }
  schedules = of_sheet(shop([next_day, day_shift()], [overnight, bens, morning]))

  expect schedules[0].worked_shifts == [
    WorkedShift { shift: day_shift(), operations: [morning, overnight] },
    WorkedShift { shift: next_day, operations: [overnight] },
  ]
  expect schedules[1].machinist.name == "Ben" and schedules[1].worked_shifts.is_empty()
}
