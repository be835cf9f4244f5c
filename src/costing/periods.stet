// Divides a shift into its time on duty and its time off duty.
import ./sheet_rules { is_possible_shift }
import ./sheets { Policy, Shift }
import ./spans { Span, are_apart, fill }

// A machinist is off duty in a break, in minutes that the grace adds, which are paid, and in those
// that it drops, which aren't.
pub type Duty = on_duty | off_duty_paid | off_duty_unpaid

pub data Period { span: Span, duty: Duty }

pub fn Period.paid_seconds(self) -> Int {
  if @duty is :off_duty_unpaid { 0 } else { @span.seconds() }
}

// The time card agrees with the period's duty, all through it.
pub spec fn Period.is_true_to(self, shift: Shift, policy: Policy) -> Bool {
  paid = shift.paid_span(policy)
  if not @span.is_within(paid) {
    return @duty is :off_duty_unpaid and not @span.overlaps(paid)
  }

  if not @span.is_within(shift.clocked) {
    return @duty is :off_duty_paid and not @span.overlaps(shift.clocked)
  }

  if @duty is :on_duty {
    return every rest in shift.breaks { not rest.span.overlaps(@span) }
  }

  any rest in shift.breaks {
    @span.is_within(rest.span) and rest.is_paid == (@duty is :off_duty_paid)
  }
}

pub spec fn duty_changes_at(time: Int, shift: Shift, policy: Policy) -> Bool {
  shift.clocked.has_edge(time)
    or shift.paid_span(policy).has_edge(time)
    or any rest in shift.breaks { rest.span.has_edge(time) }
}

spec fn Period.is_part_of(self, whole: Span, duty: Duty, paid: Span) -> Bool {
  @span.is_within(whole)
    and (@span.end == whole.end or paid.has_edge(@span.end))
    and if @span.is_within(paid) {
      @duty == duty
    } else {
      @duty is :off_duty_unpaid and not @span.overlaps(paid)
    }
}

// Adds time on the clock, of which any that's outside `paid` is dropped.
fn add_clocked(edit periods: List<Period>, span: Span, duty: Duty, paid: Span) {
  claim periods.sum(period => period.paid_seconds())
    == (old periods).sum(period => period.paid_seconds())
      + if duty is :off_duty_unpaid { 0 } else { span.seconds_shared_with(paid) }
  claim every start: Int {
    if fill((old periods).map(period => period.span), start, span.start) {
      fill(periods.map(period => period.span), start, span.end)
    }
  }

  claim every period in periods {
    (old periods).has(period) or period.is_part_of(span, duty, paid)
  }

  if paid.contains(span) {
    periods.push(Period { span, duty })
    return
  }

  pieces = span.cut_at([paid.start, paid.end])
  for index, piece in pieces {
    spec reached = if index == 0 { span.start } else { pieces[index - 1].end }

    invariant periods.sum(period => period.paid_seconds())
      == (old periods).sum(period => period.paid_seconds())
        + if duty is :off_duty_unpaid {
          0
        } else {
          max(min(reached, paid.end) - max(span.start, paid.start), 0)
        }

    invariant every start: Int {
      if fill((old periods).map(period => period.span), start, span.start) {
        fill(periods.map(period => period.span), start, reached)
      }
    }

    periods.push(Period {
      span: piece,
      duty: if paid.contains(piece) { duty } else { :off_duty_unpaid },
    })
  }
}

pub fn of_shift(shift: Shift, policy: Policy) -> List<Period> {
  proved require is_possible_shift(shift)
  claim result.sum(period => period.paid_seconds()) == shift.paid_seconds(policy)

  claim fill(
    result.map(period => period.span),
    shift.extent(policy).start,
    shift.extent(policy).end,
  )

  claim every period in result {
    period.is_true_to(shift, policy) and duty_changes_at(period.span.end, shift, policy)
  }

  breaks = shift.breaks.sorted_by(rest => rest.span.start)
  prove are_apart(breaks.map(rest => rest.span))
  paid = shift.paid_span(policy)
  var periods = List<Period>(), start = shift.clocked.start
  if paid.start < start {
    periods.push(Period { span: Span { start: paid.start, end: start }, duty: :off_duty_paid })
  }

  for index, rest in breaks {
    invariant periods.sum(period => period.paid_seconds())
      == max(min(start, paid.end) - paid.start, 0)
        - breaks[..index].sum(taken => taken.unpaid_seconds(paid))
    invariant fill(periods.map(period => period.span), shift.extent(policy).start, start)
      and start <= shift.clocked.end
    invariant every taken in breaks[..index] { taken.span.end <= start }
    invariant every period in periods {
      period.is_true_to(shift, policy) and duty_changes_at(period.span.end, shift, policy)
    }

    invariant start == if index == 0 { shift.clocked.start } else { breaks[index - 1].span.end }

    end = rest.span.start
    if start < end {
      add_clocked(edit periods, Span { start, end }, :on_duty, paid)
    }

    duty: Duty = if rest.is_paid { :off_duty_paid } else { :off_duty_unpaid }
    add_clocked(edit periods, rest.span, duty, paid)
    start = rest.span.end
  }

  clock_out = shift.clocked.end
  if start < clock_out {
    add_clocked(edit periods, Span { start, end: clock_out }, :on_duty, paid)
  }

  if clock_out < paid.end {
    periods.push(Period { span: Span { start: clock_out, end: paid.end }, duty: :off_duty_paid })
  }

  periods
}
