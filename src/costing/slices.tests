import ./samples { between, day_shift, lunch, punched_shift, work }
import ./sheets { Policy }

fn slices_of(shift: Shift, operations: [Operation], policy: Policy = Policy {}) -> List<TimeSlice> {
  of_shift(shift, policy, thresholds.of_shift(shift, policy), operations)
}

test "a shift is sliced at each operation, each break and its scheduled end" {
  earlier = work("Crank", 100, 700, :unattended)
  frame = work("Frame", 600, 900, :unattended)
  spool = work("Spool", 800, 3000, :tending(25))
  later = work("Crank", 1600, 1700, :unattended)
  slices = slices_of(day_shift(1600, [lunch(1200, 1230)]), [earlier, frame, spool, later])

  expect slices.map(slice => (slice.period.span, slice.period.duty, slice.stage)) == [
    (between(700, 800), :on_duty, :straight),
    (between(800, 900), :on_duty, :straight),
    (between(900, 1200), :on_duty, :straight),
    (between(1200, 1230), :off_duty_unpaid, :straight),
    (between(1230, 1500), :on_duty, :straight),
    (between(1500, 1600), :on_duty, :late),
  ]
  expect slices[0].operations == [frame] and slices[1].operations == [frame, spool]
  expect slices[2..].all(slice => slice.operations == [spool])
}

test "clocking out early ends the shift" {
  expect slices_of(day_shift(1100), []).map(slice => (slice.period.span, slice.stage))
    == [(between(700, 1100), :straight)]
}

test "a shift is sliced at its start, if the machinist clocked in before it" {
  expect slices_of(punched_shift(500), []).map(slice => (slice.period.span, slice.stage))
    == [(between(500, 700), :early), (between(700, 1500), :straight)]
}

test "double time that begins before the shift's end stands for that end" {
  slices = slices_of(day_shift(1700), [], Policy { double_time_after: 7.5 })
  expect slices.map(slice => (slice.period.span, slice.stage, slice.is_double))
    == [(between(700, 1430), :straight, false), (between(1430, 1700), :late, true)]
}
