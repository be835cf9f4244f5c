// Tells which of a shift's operations its late jobs may have been waiting for.
import ./overtime_rules as rules
import ./sheets { Operation }
import ./slices { TimeSlice }
import ./spans { Time }

// `last_starts` has the last time that an operation of a late job started on each machine.
pub type LateWork { jobs: Set<Text>, last_starts: Map<Text, Time> }

pub spec fn LateWork.describes(self, slices: [TimeSlice], late_jobs: Set<Text>) -> Bool {
  identical(@jobs, late_jobs) and every operation: Operation {
    @is_in_the_way(operation) == rules.is_in_the_way(operation, slices, late_jobs)
  }
}

// The slices are those of one shift, so they hold only its machinist's operations, and none that
// starts after clocking out. The late jobs are the ordinary ones with overtime worked in it.
pub fn LateWork.new(slices: [TimeSlice], take late_jobs: Set<Text>) -> LateWork {
  claim result.describes(slices, old late_jobs)

  var last_starts = Map<Text, Time>()
  for index, slice in slices {
    for done, operation in slice.operations {
      invariant every held: Operation {
        (last_starts.get(held.machine) is some(start) and held.span.end <= start)
          == (rules.is_in_the_way(held, slices[..index], late_jobs)
            or rules.holds_up(held, slice.operations[..done], late_jobs))
      }

      if late_jobs.has(operation.job) {
        edit last = last_starts.get_or_insert(operation.machine, operation.span.start)
        last = max(last, operation.span.start)
      }
    }
  }

  LateWork { jobs: late_jobs, last_starts }
}

pub fn LateWork.is_in_the_way(self, operation: Operation) -> Bool {
  @last_starts.get(operation.machine) is some(start) and operation.span.end <= start
}

// Whether the machinist could have used a slice to get on with late work. Waiting on a late job's
// own cut isn't such a chance, since the cut may have started late.
pub fn LateWork.is_free(self, slice: TimeSlice) -> Bool {
  slice.period.duty is :on_duty
    and slice.operations.all(
      operation => operation.attention is :unattended
        and not @jobs.has(operation.job)
        and not @is_in_the_way(operation)
    )
}
