// The README's rules on overtime, written for claims. The code can't call any of this.
import ./attention { all_calls, call_of }
import ./shares { Rounding, share }
import ./sheets { Operation }
import ./slices { TimeSlice }

// What some of a slice's operations give a job, when the whole slice is shared by attention.
pub spec fn stay_due(
  job: Text,
  operations: [Operation],
  slice: TimeSlice,
  rounding: Rounding,
) -> Int {
  operations.sum(operation => if operation.job == job {
    share(slice.period.span.seconds(), call_of(operation, slice), all_calls(slice), rounding)
  } else {
    0
  })
}

pub spec fn overtime_due(job: Text, slices: [TimeSlice], rounding: Rounding) -> Int {
  slices.sum(slice => if slice.is_overtime {
    stay_due(job, slice.operations, slice, rounding)
  } else {
    0
  })
}

pub spec fn idle_overtime(slices: [TimeSlice]) -> Int {
  slices.sum(slice => if slice.is_overtime and all_calls(slice) == 0 {
    slice.period.paid_seconds()
  } else {
    0
  })
}

pub spec fn paid_overtime(slices: [TimeSlice]) -> Int {
  slices.sum(slice => if slice.is_overtime { slice.period.paid_seconds() } else { 0 })
}

// `worked` has the overtime that the machinist stayed for each job, and only the jobs that have
// some.
pub spec fn is_overtime_worked(worked: Map<Text, Int>, slices: [TimeSlice]) -> Bool {
  worked.values().sum() == paid_overtime(slices) - idle_overtime(slices)
    and (every _, seconds in worked { seconds > 0 })
    and every job: Text {
      overtime_due(job, slices, :down) <= (worked.get(job) else 0) <= overtime_due(job, slices, :up)
    }
}
