// Shares one slice of a machinist's time among the operations that are active in it.
import ./shares { Rounding, apportion, share }
import ./sheets { Attention, Operation, whole_attention }
import ./slices { TimeSlice }

// `labor` has the seconds for each of the slice's operations, in the same order.
pub data Division { labor: List<Int>, idle: Int }

// The percentage of the machinist that one of a slice's operations calls for.
pub spec fn call_of(operation: Operation, slice: TimeSlice) -> Int {
  claim result >= 0

  if slice.period.duty is not :on_duty { return 0 }

  match operation.attention {
    :setup => 100
    :tending(percent) => if slice.operations.any(other => other.attention is :setup) {
      0
    } else {
      percent
    }
    :unattended => 0
  }
}

pub spec fn all_calls(slice: TimeSlice) -> Int {
  claim result >= 0

  slice.operations.sum(operation => call_of(operation, slice))
}

pub spec fn labor_due(operation: Operation, slice: TimeSlice, rounding: Rounding) -> Int {
  share(
    slice.period.span.seconds(),
    call_of(operation, slice),
    max(all_calls(slice), 100),
    rounding,
  )
}

table percent_needed(attention: Attention, is_setting_up: Bool) -> Int {
  :setup            | _     => whole_attention
  :tending(percent) | false => percent
  :tending(_)       | true  => 0
  :unattended       | _     => 0
}

// Returns each operation's call on the machinist, in percent. They may add up to more than 100.
pub fn demands(slice: TimeSlice) -> List<Int> {
  claim result.size == slice.operations.size and result.sum() == all_calls(slice)
  claim every i, operation in slice.operations { result[i] == call_of(operation, slice) }

  if slice.period.duty is not :on_duty { return List.filled(slice.operations.size, 0) }

  is_setting_up = slice.operations.any(operation => operation.attention is :setup)
  slice.operations.map(operation => percent_needed(operation.attention, is_setting_up))
}

// Each operation gets the attention that it needs, and the rest is idle. If they need more than one
// person has, all of them are scaled down alike.
pub fn divide(slice: TimeSlice) -> Division {
  claim result.labor.size == slice.operations.size
  claim result.labor.sum() + result.idle == slice.period.paid_seconds()
  claim result.idle >= 0 and every seconds in result.labor { seconds >= 0 }

  // Each operation gets its due, to within the second that's rounded.
  claim every i, operation in slice.operations {
    labor_due(operation, slice, :down) <= result.labor[i] <= labor_due(operation, slice, :up)
  }

  // The next two say the brief's rules without `labor_due`, so they'd catch a mistake in it.
  // Unattended running carries no labor, and no job pays for a break.
  claim every i, operation in slice.operations {
    if operation.attention is :unattended or slice.period.duty is not :on_duty {
      result.labor[i] == 0
    }
  }

  // A setup leaves nothing for idling or for any operation that isn't a setup.
  claim if slice.period.duty is :on_duty
      and slice.operations.any(operation => operation.attention is :setup) {
    result.idle == 0 and every i, operation in slice.operations {
      operation.attention is :setup or result.labor[i] == 0
    }
  }

  needed = demands(slice)
  spare = max(whole_attention - needed.sum(), 0)
  seconds = apportion(slice.period.paid_seconds(), needed + [spare])
  Division { labor: seconds[..needed.size], idle: seconds[needed.size] }
}
