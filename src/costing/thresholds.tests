import ./samples { at, coffee, day_shift, lunch, punched_shift }
import ./sheets { Hours }

fn with_double_after(hours: Hours, shift: Shift) -> Thresholds {
  of_shift(shift, Policy { double_time_after: hours })
}

test "early hours and paid breaks count toward double time, and unpaid breaks don't" {
  shift = punched_shift(500, 2100, [lunch(1200, 1230), coffee(900, 915), lunch(1900, 1930)])
  expect with_double_after(12, shift)
    == Thresholds { start: at(700), end: at(1500), double_from: at(1730) }
}

test "double time may begin before the shift starts, but its end is never put there" {
  expect with_double_after(1, punched_shift(500))
    == Thresholds { start: at(700), end: at(700), double_from: at(600) }
}

test "hours that are reached as an unpaid break starts end the shift then" {
  expect with_double_after(5, day_shift(breaks: [lunch(1200, 1230)])).end == at(1200)
}
