// Slices a shift wherever anything starts or stops.
import ./periods { Period }
import ./sheets { Operation, Shift }
import ./spans { Span, Time }

// A stretch of one machinist's shift in which nothing changes. Each operation lasts all through it.
pub data TimeSlice { period: Period, is_overtime: Bool, operations: List<Operation> }

// Returns the operations that overlap each span, in one pass over both lists. Both have to be
// sorted by their starts, and the spans can't overlap each other.
pub fn operations_during(spans: [Span], operations: [Operation]) -> List<List<Operation>> {
  var found = List<List<Operation>>(), active = List<Operation>(), next = 0
  for span in spans {
    while next < operations.size and operations[next].span.start < span.end {
      active.push(operations[next])
      next += 1
    }

    active.retain(operation => operation.span.end > span.start)
    found.push(active)
  }

  found
}

fn of_period(period: Period, scheduled_end: Time, operations: [Operation]) -> List<TimeSlice> {
  claim result.sum(slice => slice.period.paid_seconds()) == period.paid_seconds()

  var changes: List<Time> = [scheduled_end]
  for operation in operations { changes.extend([operation.span.start, operation.span.end]) }

  pieces = period.span.cut_at(changes)
  active = operations_during(pieces, operations)
  var slices = List<TimeSlice>()
  for index, span in pieces {
    slices.push(TimeSlice {
      period: Period { ..period, span },
      is_overtime: span.start >= scheduled_end,
      operations: active[index],
    })
  }

  slices
}

// The operations have to be this machinist's, sorted by their starts.
pub fn of_shift(shift: Shift, operations: [Operation]) -> List<TimeSlice> {
  claim if succeeds {
    result.sum(slice => slice.period.paid_seconds()) == shift.paid_seconds()
  }

  parts = periods.of_shift(shift)
  active = operations_during(parts.map(period => period.span), operations)
  var slices = List<TimeSlice>()
  for index, period in parts {
    slices.append(of_period(period, shift.scheduled_end, active[index]))
  }

  slices
}
