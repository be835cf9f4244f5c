// Counts the overtime that a machinist worked for each job, before any of it is moved to another.
import ./attention { all_calls }
import ./overtime_rules { idle_overtime, is_overtime_worked, seconds_needed, stay_due }
import ./shares { apportion }
import ./slices { TimeSlice }
import ./thresholds { Stage }

// Returns the overtime of one kind that the machinist worked for each job, and what was idle.
pub fn overtime_worked(
  slices: [TimeSlice],
  stage: Stage,
  is_double: Bool,
) -> (Map<Text, Int>, Int) {
  claim is_overtime_worked(result.0, slices, stage, is_double)
  claim result.1 == idle_overtime(slices, stage, is_double)

  var worked = Map<Text, Int>(), idle = 0
  for index, slice in slices {
    invariant is_overtime_worked(worked, slices[..index], stage, is_double)
      and idle == idle_overtime(slices[..index], stage, is_double)

    if slice.stage == stage and slice.is_double == is_double {
      idle += stay_late(edit worked, slice)
    }
  }

  (worked, idle)
}

// The jobs that keep a machinist late answer for the whole slice, however little tending they need.
// Returns the seconds that no job answers for.
fn stay_late(edit worked: Map<Text, Int>, slice: TimeSlice) -> Int {
  claim worked.values().sum() + result == (old worked).values().sum() + slice.period.paid_seconds()

  claim result == if all_calls(slice) == 0 { slice.period.paid_seconds() } else { 0 }
  claim if every _, seconds in old worked { seconds > 0 } {
    every _, seconds in worked { seconds > 0 }
  }

  claim every job: Text {
    stay_due(job, slice.operations, slice, :down)
      <= (worked.get(job) else 0) - ((old worked).get(job) else 0)
      <= stay_due(job, slice.operations, slice, :up)
  }

  claim every job: Text {
    (worked.get(job) else 0) - ((old worked).get(job) else 0) <= seconds_needed(job, slice)
  }

  demands = attention.demands(slice)
  if demands.sum() == 0 { return slice.period.paid_seconds() }

  parts = apportion(slice.period.paid_seconds(), demands)
  for index, seconds in parts {
    invariant every job: Text {
      (worked.get(job) else 0) - ((old worked).get(job) else 0)
        <= if seconds_needed(job, slice) > 0 { parts[..index].sum() } else { 0 }
    }

    invariant every job: Text {
      stay_due(job, slice.operations[..index], slice, :down)
        <= (worked.get(job) else 0) - ((old worked).get(job) else 0)
        <= stay_due(job, slice.operations[..index], slice, :up)
    }

    if seconds > 0 {
      worked.get_or_insert(slice.operations[index].job, 0) += seconds
    }
  }

  0
}
