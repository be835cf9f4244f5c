// Slices a shift wherever anything starts or stops.
import ./periods { Period, duty_changes_at }
import ./sheet_rules { is_possible_shift }
import ./sheets { Operation, Policy, Shift }
import ./spans { Span, Time, are_in_order, fill, fill_joins }
import ./thresholds { Stage, Thresholds }

// A stretch of one machinist's shift in which nothing changes. Each operation lasts all through it.
pub data TimeSlice { period: Period, stage: Stage, is_double: Bool, operations: List<Operation> }

pub spec fn overlapping(operations: [Operation], span: Span) -> [Operation] {
  operations.filter(operation => operation.span.overlaps(span))
}

pub spec fn are_sorted_by_start(operations: [Operation]) -> Bool {
  every j in 0..operations.size {
    every i in 0..j { operations[i].span.start <= operations[j].span.start }
  }
}

// The slice has just the operations that run in it, and is all on one side of each threshold.
pub spec fn TimeSlice.is_true_to(self, thresholds: Thresholds, operations: [Operation]) -> Bool {
  span = @period.span
  is_permutation(@operations, overlapping(operations, span))
    and (every operation in @operations { span.is_within(operation.span) })
    and (if @is_double {
      thresholds.double_from <= span.start
    } else {
      span.end <= thresholds.double_from
    })
    and match @stage {
      :early => span.end <= thresholds.start
      :straight => thresholds.start <= span.start and span.end <= thresholds.end
      :late => thresholds.start <= span.start and thresholds.end <= span.start
    }
}

pub spec fn work_changes_at(time: Int, thresholds: Thresholds, operations: [Operation]) -> Bool {
  time == thresholds.start
    or time == thresholds.end
    or time == thresholds.double_from
    or any operation in operations { operation.span.has_edge(time) }
}

pub spec fn TimeSlice.is_cut_from(
  self,
  shift: Shift,
  policy: Policy,
  thresholds: Thresholds,
  operations: [Operation],
) -> Bool {
  end = @period.span.end
  @period.is_true_to(shift, policy)
    and @is_true_to(thresholds, operations)
    and (duty_changes_at(end, shift, policy) or work_changes_at(end, thresholds, operations))
}

// The slices are the whole shift, cut wherever anything starts or stops and nowhere else. This
// leaves open only the order of each slice's operations.
pub spec fn are_slices_of(
  slices: [TimeSlice],
  shift: Shift,
  policy: Policy,
  thresholds: Thresholds,
  operations: [Operation],
) -> Bool {
  fill(slices.map(slice => slice.period.span), shift.extent(policy).start, shift.extent(policy).end)
    and every slice in slices { slice.is_cut_from(shift, policy, thresholds, operations) }
}

// Returns the operations that overlap each span, in one pass over both lists.
pub fn operations_during(spans: [Span], operations: [Operation]) -> List<List<Operation>> {
  proved require are_in_order(spans), are_sorted_by_start(operations)
  claim result.size == spans.size
  claim every i, span in spans { result[i] == overlapping(operations, span) }

  var found = List<List<Operation>>(), active = List<Operation>(), next = 0
  for index, span in spans {
    invariant 0 <= next <= operations.size and found.size == index
    invariant every i in index..spans.size {
      every started in operations[..next] { started.span.start < spans[i].end }
    }

    invariant every operation in active { operations[..next].has(operation) }

    while next < operations.size and operations[next].span.start < span.end {
      invariant every i in index..spans.size {
        overlapping(active, spans[i]) == overlapping(operations[..next], spans[i])
      }

      active.push(operations[next])
      next += 1
    }

    spec started = active
    active.retain(operation => operation.span.end > span.start)
    prove active == overlapping(started, span) by {
      filter_same(
        started,
        operation => operation.span.end > span.start,
        operation => operation.span.overlaps(span),
      )
    }

    prove active == overlapping(operations, span)

    prove every i in index..spans.size {
      overlapping(active, spans[i]) == overlapping(started, spans[i])
    } by {
      narrowing(started, span, spans[i])
    }

    found.push(active)
  }

  found
}

proof fn narrowing(operations: [Operation], wide: Span, narrow: Span) {
  require every operation in operations {
    if operation.span.overlaps(narrow) { operation.span.overlaps(wide) }
  }

  claim overlapping(overlapping(operations, wide), narrow) == overlapping(operations, narrow)

  if operations.size > 0 { narrowing(operations[..operations.size - 1], wide, narrow) }
}

// The operations that don't overlap a span have no bearing on the slices within it.
proof fn others_change_nothing(
  slice: TimeSlice,
  thresholds: Thresholds,
  nearby: [Operation],
  all: [Operation],
  span: Span,
) {
  require is_permutation(nearby, overlapping(all, span)), slice.period.span.is_within(span)
  require slice.is_true_to(thresholds, nearby)
  claim slice.is_true_to(thresholds, all)
  claim if work_changes_at(slice.period.span.end, thresholds, nearby) {
    work_changes_at(slice.period.span.end, thresholds, all)
  }
}

pub proof fn order_changes_nothing(
  slice: TimeSlice,
  thresholds: Thresholds,
  operations: [Operation],
  reordered: [Operation],
) {
  require is_permutation(operations, reordered), slice.is_true_to(thresholds, operations)
  claim slice.is_true_to(thresholds, reordered)
  claim if work_changes_at(slice.period.span.end, thresholds, operations) {
    work_changes_at(slice.period.span.end, thresholds, reordered)
  }
}

fn of_period(period: Period, thresholds: Thresholds, operations: [Operation]) -> List<TimeSlice> {
  proved require are_sorted_by_start(operations)
  claim result.sum(slice => slice.period.paid_seconds()) == period.paid_seconds()
  claim fill(result.map(slice => slice.period.span), period.span.start, period.span.end)
  claim every slice in result {
    end = slice.period.span.end
    slice.period.duty == period.duty
      and slice.period.span.is_within(period.span)
      and slice.is_true_to(thresholds, operations)
      and (end == period.span.end or work_changes_at(end, thresholds, operations))
  }

  var changes: List<Time> = [thresholds.start, thresholds.end, thresholds.double_from]
  for index, operation in operations {
    invariant every time in changes { work_changes_at(time, thresholds, operations) }
    invariant changes.has(thresholds.start)
      and changes.has(thresholds.end)
      and changes.has(thresholds.double_from)
    invariant every done in operations[..index] {
      changes.has(done.span.start) and changes.has(done.span.end)
    }

    changes.extend([operation.span.start, operation.span.end])
  }

  pieces = period.span.cut_at(changes)
  active = operations_during(pieces, operations)
  var slices = List<TimeSlice>()
  for index, span in pieces {
    invariant slices.map(slice => slice.period.span) == pieces[..index]
    invariant every slice in slices {
      slice.period.duty == period.duty and slice.is_true_to(thresholds, operations)
    }

    prove every operation in active[index] { span.is_within(operation.span) }
    slices.push(TimeSlice {
      period: Period { ..period, span },
      stage: thresholds.stage_at(span.start),
      is_double: span.start >= thresholds.double_from,
      operations: active[index],
    })
  }

  slices
}

// The operations have to be this machinist's, and to overlap their time on the clock.
pub fn of_shift(
  shift: Shift,
  policy: Policy,
  thresholds: Thresholds,
  operations: [Operation],
) -> List<TimeSlice> {
  proved require are_sorted_by_start(operations)
  proved require is_possible_shift(shift)
  claim are_slices_of(result, shift, policy, thresholds, operations)
  claim result.sum(slice => slice.period.paid_seconds()) == shift.paid_seconds(policy)

  parts = periods.of_shift(shift, policy)
  active = operations_during(parts.map(period => period.span), operations)
  prove every during in active { are_sorted_by_start(during) }
  var slices = List<TimeSlice>()
  for index, period in parts {
    spec reached = if index == 0 { shift.extent(policy).start } else { parts[index - 1].span.end }

    invariant fill(slices.map(slice => slice.period.span), shift.extent(policy).start, reached)
    invariant slices.sum(slice => slice.period.paid_seconds())
      == parts[..index].sum(done => done.paid_seconds())

    more = of_period(period, thresholds, active[index])
    proof fill_joins(
      slices.map(slice => slice.period.span),
      more.map(slice => slice.period.span),
      shift.extent(policy).start,
      period.span.start,
      period.span.end,
    )
    prove every slice in more { slice.is_cut_from(shift, policy, thresholds, operations) } by {
      others_change_nothing(slice, thresholds, active[index], operations, period.span)
    }

    slices.append(more)
  }

  slices
}
