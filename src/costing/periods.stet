// Divides a shift into its breaks and the time on duty between them.
import ./problems { Problem }
import ./sheets { Shift }
import ./spans { Span }

pub type Duty = on_duty | paid_break | unpaid_break

pub data Period { span: Span, duty: Duty }

pub fn Period.paid_seconds(self) -> Int {
  if @duty is :unpaid_break { 0 } else { @span.seconds() }
}

pub fn of_shift(shift: Shift) -> List<Period> {
  claim if succeeds {
    result.sum(period => period.paid_seconds()) == shift.paid_seconds()
  }

  breaks = shift.breaks.sorted_by(rest => rest.span.start)
  var periods = List<Period>(), start = shift.clocked.start
  for index, rest in breaks {
    invariant periods.sum(period => period.paid_seconds())
      == start - shift.clocked.start - breaks[..index].sum(taken => taken.unpaid_seconds())

    end = rest.span.start
    if not shift.clocked.contains(rest.span) {
      fail Problem.break_outside_shift(shift.machinist, end)
    }

    if end < start { fail Problem.breaks_overlap(shift.machinist, end) }

    if start < end {
      periods.push(Period { span: Span { start, end }, duty: :on_duty })
    }

    periods.push(Period {
      span: rest.span,
      duty: if rest.is_paid { :paid_break } else { :unpaid_break },
    })

    start = rest.span.end
  }

  if start < shift.clocked.end {
    periods.push(Period { span: Span { start, end: shift.clocked.end }, duty: :on_duty })
  }

  periods
}
