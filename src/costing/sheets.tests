import ./samples { at, between, day_shift, punched_shift }

const with_grace = Policy { grace_minutes: 7 }

test "a punch within the grace is on time, whether it's early or late" {
  shift = punched_shift(each(653, 654, 700, 703, 707), each(1453, 1456, 1500, 1504, 1507))
  expect shift.paid_span(with_grace) == between(700, 1500)
  expect shift.paid_span(Policy {}) == shift.clocked
}

test "a second beyond the grace, a punch counts in full, and the other is still on time" {
  beyond = each(-421, 421)
  var shift = punched_shift(700)
  shift.clocked = Span { start: at(700) + beyond, end: at(1504) }
  expect shift.paid_span(with_grace) == Span { ..shift.clocked, end: at(1500) }

  shift.clocked = Span { start: at(654), end: at(1500) + beyond }
  expect shift.paid_span(with_grace) == Span { ..shift.clocked, start: at(700) }
}

test "the grace needs a second on the clock between the shift's start and its end" {
  call_in = Shift { ..punched_shift(655, 705), scheduled_end: at(700) }
  for shift in [punched_shift(654, 700), punched_shift(1500, 1504), call_in] {
    expect shift.paid_span(with_grace) == shift.clocked
  }

  brief = Shift { ..punched_shift(700), clocked: Span { start: at(654), end: at(700) + 1 } }
  expect brief.paid_span(with_grace) == Span { ..brief.clocked, start: at(700) }
}

test "a shift with no scheduled start has grace at its end" {
  expect day_shift(1504).paid_span(with_grace) == between(700, 1500)
}
