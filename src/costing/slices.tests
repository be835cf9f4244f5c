import ./samples { between, day_shift, lunch, work }

test "a shift is sliced at each operation, each break and its scheduled end" {
  earlier = work("Crank", 100, 700, :unattended)
  frame = work("Frame", 600, 900, :unattended)
  spool = work("Spool", 800, 3000, :tending(25))
  later = work("Crank", 1600, 1700, :unattended)
  slices = of_shift(day_shift(1600, [lunch(1200, 1230)]), [earlier, frame, spool, later])

  expect slices.map(slice => (slice.period.span, slice.period.duty, slice.is_overtime)) == [
    (between(700, 800), :on_duty, false),
    (between(800, 900), :on_duty, false),
    (between(900, 1200), :on_duty, false),
    (between(1200, 1230), :unpaid_break, false),
    (between(1230, 1500), :on_duty, false),
    (between(1500, 1600), :on_duty, true),
  ]
  expect slices[0].operations == [frame] and slices[1].operations == [frame, spool]
  expect slices[2..].all(slice => slice.operations == [spool])
}

test "clocking out early ends the shift" {
  expect of_shift(day_shift(1100), []).map(slice => (slice.period.span, slice.is_overtime))
    == [(between(700, 1100), false)]
}
