// Divides a shift into its breaks and the time on duty between them.
import ./problems { Problem }
import ./sheets { Shift }
import ./spans { Span, apart_in_any_order, are_apart, fill }

pub type Duty = on_duty | paid_break | unpaid_break

pub data Period { span: Span, duty: Duty }

pub fn Period.paid_seconds(self) -> Int {
  if @duty is :unpaid_break { 0 } else { @span.seconds() }
}

// The time card agrees with the period's duty, all through it.
pub spec fn Period.is_true_to(self, shift: Shift) -> Bool {
  if @duty is :on_duty {
    return every rest in shift.breaks { not rest.span.overlaps(@span) }
  }

  any rest in shift.breaks {
    @span.is_within(rest.span) and rest.is_paid == (@duty is :paid_break)
  }
}

pub spec fn duty_changes_at(time: Int, shift: Shift) -> Bool {
  time == shift.clocked.end or any rest in shift.breaks { rest.span.has_edge(time) }
}

pub spec fn is_possible_shift(shift: Shift) -> Bool {
  shift.clocked.start <= shift.scheduled_end
    and (if shift.scheduled_start is some(start) { start <= shift.scheduled_end })
    and are_apart(shift.breaks.map(rest => rest.span))
    and every rest in shift.breaks { rest.span.is_within(shift.clocked) }
}

pub fn of_shift(shift: Shift) -> List<Period> {
  claim succeeds == is_possible_shift(shift)
  claim if succeeds {
    result.sum(period => period.paid_seconds()) == shift.paid_seconds()
  }

  claim if succeeds {
    fill(result.map(period => period.span), shift.clocked.start, shift.clocked.end)
  }

  claim if succeeds {
    every period in result {
      period.is_true_to(shift) and duty_changes_at(period.span.end, shift)
    }
  }

  // An end with the wrong date would otherwise make the whole shift overtime.
  if shift.scheduled_end < shift.start() {
    fail Problem.shift_ends_before_start(shift.machinist, shift.start())
  }

  if shift.scheduled_end < shift.clocked.start {
    fail Problem.clock_in_after_end(shift.machinist, shift.clocked.start)
  }

  breaks = shift.breaks.sorted_by(rest => rest.span.start)
  proof permutation_map(breaks, shift.breaks, rest => rest.span)
  proof apart_in_any_order(breaks.map(rest => rest.span), shift.breaks.map(rest => rest.span))
  var periods = List<Period>(), start = shift.clocked.start
  for index, rest in breaks {
    invariant periods.sum(period => period.paid_seconds())
      == start - shift.clocked.start - breaks[..index].sum(taken => taken.unpaid_seconds())
    invariant fill(periods.map(period => period.span), shift.clocked.start, start)
      and start <= shift.clocked.end
    invariant every taken in breaks[..index] { taken.span.end <= start }
    invariant every period in periods {
      period.is_true_to(shift) and duty_changes_at(period.span.end, shift)
    }

    invariant are_apart(breaks[..index].map(taken => taken.span))
    invariant start == if index == 0 { shift.clocked.start } else { breaks[index - 1].span.end }

    end = rest.span.start
    prove shift.breaks.has(rest)
    if not shift.clocked.contains(rest.span) {
      fail Problem.break_outside_shift(shift.machinist, end)
    }

    if end < start { fail Problem.breaks_overlap(shift.machinist, end) }

    if start < end {
      periods.push(Period { span: Span { start, end }, duty: :on_duty })
    }

    periods.push(Period {
      span: rest.span,
      duty: if rest.is_paid { :paid_break } else { :unpaid_break },
    })

    start = rest.span.end
  }

  if start < shift.clocked.end {
    periods.push(Period { span: Span { start, end: shift.clocked.end }, duty: :on_duty })
  }

  periods
}
