// The README's rules on overtime, written for claims. The code can't call any of this.
import ./attention { all_calls, call_of, labor_due }
import ./charges { Charge }
import ./overtime { Overtime }
import ./shares { Rounding, is_share, share }
import ./sheets { Operation }
import ./slices { TimeSlice }
import ./thresholds { Stage }

// What some of a slice's operations give a job, when the whole slice is shared by attention.
pub spec fn stay_due(
  job: Text,
  operations: [Operation],
  slice: TimeSlice,
  rounding: Rounding,
) -> Int {
  operations.sum(operation => if operation.job == job {
    share(slice.period.span.seconds(), call_of(operation, slice), all_calls(slice), rounding)
  } else {
    0
  })
}

// A slice's kind is its stage, and whether it's double time.
pub spec fn is_of_kind(slice: TimeSlice, stage: Stage, is_double: Bool) -> Bool {
  slice.stage == stage and slice.is_double == is_double
}

pub spec fn overtime_due(
  job: Text,
  slices: [TimeSlice],
  stage: Stage,
  is_double: Bool,
  rounding: Rounding,
) -> Int {
  slices.sum(slice => if is_of_kind(slice, stage, is_double) {
    stay_due(job, slice.operations, slice, rounding)
  } else {
    0
  })
}

pub spec fn idle_overtime(slices: [TimeSlice], stage: Stage, is_double: Bool) -> Int {
  slices.sum(slice => if is_of_kind(slice, stage, is_double) and all_calls(slice) == 0 {
    slice.period.paid_seconds()
  } else {
    0
  })
}

pub spec fn paid_overtime(slices: [TimeSlice], stage: Stage, is_double: Bool) -> Int {
  slices.sum(slice => if is_of_kind(slice, stage, is_double) {
    slice.period.paid_seconds()
  } else {
    0
  })
}

// How long a job called for the machinist in a slice, however many machines it ran on.
pub spec fn seconds_needed(job: Text, slice: TimeSlice) -> Int {
  is_needed = any operation in slice.operations {
    operation.job == job and call_of(operation, slice) > 0
  }

  if is_needed { slice.period.span.end - slice.period.span.start } else { 0 }
}

pub spec fn overtime_needed(job: Text, slices: [TimeSlice], stage: Stage, is_double: Bool) -> Int {
  claim result >= 0

  slices.sum(slice => if is_of_kind(slice, stage, is_double) {
    seconds_needed(job, slice)
  } else {
    0
  })
}

// `worked` has the overtime of one kind that the machinist worked for each job, and only the jobs
// that have some.
pub spec fn is_overtime_worked(
  worked: Map<Text, Int>,
  slices: [TimeSlice],
  stage: Stage,
  is_double: Bool,
) -> Bool {
  worked.values().sum()
      == paid_overtime(slices, stage, is_double) - idle_overtime(slices, stage, is_double)
    and (every _, seconds in worked { seconds > 0 })
    and (every job: Text {
      (worked.get(job) else 0) <= overtime_needed(job, slices, stage, is_double)
    })
    and every job: Text {
      overtime_due(job, slices, stage, is_double, :down)
        <= (worked.get(job) else 0)
        <= overtime_due(job, slices, stage, is_double, :up)
    }
}

pub spec fn holds_up(operation: Operation, others: [Operation], late_jobs: Set<Text>) -> Bool {
  any next in others {
    late_jobs.has(next.job)
      and next.machine == operation.machine
      and next.span.start >= operation.span.end
  }
}

pub spec fn is_in_the_way(operation: Operation, slices: [TimeSlice], late_jobs: Set<Text>) -> Bool {
  any slice in slices { holds_up(operation, slice.operations, late_jobs) }
}

pub spec fn is_free(slice: TimeSlice, slices: [TimeSlice], late_jobs: Set<Text>) -> Bool {
  slice.period.duty is :on_duty and every operation in slice.operations {
    operation.attention is :unattended
      and not late_jobs.has(operation.job)
      and not is_in_the_way(operation, slices, late_jobs)
  }
}

// The labor that some of a slice's operations give a job, unless there was attention to spare.
pub spec fn crowding(
  job: Text,
  operations: [Operation],
  slice: TimeSlice,
  rounding: Rounding,
) -> Int {
  if all_calls(slice) < 100 { return 0 }

  operations.sum(operation => if operation.job == job {
    labor_due(operation, slice, rounding)
  } else {
    0
  })
}

// What a slice on duty adds to a rush job's delay.
pub spec fn delay_gained(
  job: Text,
  slice: TimeSlice,
  slices: [TimeSlice],
  late_jobs: Set<Text>,
  rounding: Rounding,
) -> Int {
  blocks = any operation in slice.operations {
    operation.job == job and is_in_the_way(operation, slices, late_jobs)
  }

  if blocks {
    slice.period.span.seconds()
  } else {
    crowding(job, slice.operations, slice, rounding)
  }
}

// How far some rush jobs have put the machinist behind after `count` slices, if all of the free
// time goes to making up for them.
pub spec fn delay_after(
  count: Int,
  jobs: [Text],
  slices: [TimeSlice],
  late_jobs: Set<Text>,
  rounding: Rounding,
) -> Int {
  decreases max(count, 0)

  slice = slices.get(count - 1) else return 0
  before = delay_after(count - 1, jobs, slices, late_jobs, rounding)
  if slice.stage is not :straight or slice.period.duty is not :on_duty { return before }
  if is_free(slice, slices, late_jobs) { return max(before - slice.period.span.seconds(), 0) }

  before + jobs.sum(job => delay_gained(job, slice, slices, late_jobs, rounding))
}

// The most delay that a rush job has gained in `count` slices, before any of it is made up.
pub spec fn most_delay(count: Int, job: Text, slices: [TimeSlice], late_jobs: Set<Text>) -> Int {
  require 0 <= count <= slices.size

  slices[..count].sum(
    slice => if slice.stage is not :straight or slice.period.duty is not :on_duty {
      0
    } else {
      delay_gained(job, slice, slices, late_jobs, :up)
    }
  )
}

// The rush jobs' delays add up to what's left at the shift's end. They share the free time, so each
// has at least the delay that it would have had alone, and at most what it gained.
pub spec fn are_delays_left(
  delays: Map<Text, Int>,
  slices: [TimeSlice],
  rush_jobs: Set<Text>,
  late_jobs: Set<Text>,
) -> Bool {
  (every job, seconds in delays { rush_jobs.has(job) and seconds > 0 })
    and delay_after(slices.size, rush_jobs.keys(), slices, late_jobs, :down)
      <= delays.values().sum()
    and delays.values().sum() <= delay_after(slices.size, rush_jobs.keys(), slices, late_jobs, :up)
    and every job in rush_jobs {
      delay_after(slices.size, [job], slices, late_jobs, :down)
        <= (delays.get(job) else 0)
        <= most_delay(slices.size, job, slices, late_jobs)
    }
}

// The rush jobs take over as much ordinary overtime as their delays explain. They share it by their
// delays, and the ordinary jobs are relieved of it by their overtime.
pub spec fn are_settled(
  charges: [Charge],
  worked: Map<Text, Int>,
  delays: Map<Text, Int>,
  rush_jobs: Set<Text>,
) -> Bool {
  ordinary = charges.sum(charge => if rush_jobs.has(charge.job) { 0 } else { charge.worked })
  behind = delays.values().sum()
  pushed = min(ordinary, behind)

  charges.all_distinct(charge => charge.job)
    and charges.sum(charge => charge.worked) == worked.values().sum()
    and charges.sum(charge => charge.charged) == worked.values().sum()
    and charges.sum(charge => if rush_jobs.has(charge.job) { 0 } else { charge.charged })
      == ordinary - pushed
    and every charge in charges {
      charge.worked == (worked.get(charge.job) else 0)
        and if rush_jobs.has(charge.job) {
          is_share(charge.charged - charge.worked, pushed, delays.get(charge.job) else 0, behind)
        } else {
          is_share(charge.worked - charge.charged, pushed, charge.worked, ordinary)
        }
    }
}

// The double time that a job gives up with the overtime that it's relieved of.
pub spec fn double_given_up(charge: Charge, double: Map<Text, Int>) -> Int {
  min(max(charge.worked - charge.charged, 0), double.get(charge.job) else 0)
}

pub spec fn taken_over(charge: Charge) -> Int { max(charge.charged - charge.worked, 0) }

// Each late job gives up its double time first, and the rush jobs share those seconds by the
// seconds that they take over. `double` has the double time that was worked for each job.
pub spec fn is_double_settled(charges: [Charge], double: Map<Text, Int>) -> Bool {
  given_up = charges.sum(charge => double_given_up(charge, double))
  pushed = charges.sum(charge => taken_over(charge))

  charges.sum(charge => charge.double) == double.values().sum() and every charge in charges {
    kept = (double.get(charge.job) else 0) - double_given_up(charge, double)
    0 <= charge.double <= charge.charged
      and is_share(charge.double - kept, given_up, taken_over(charge), pushed)
  }
}

// What's worked out on the way to a shift's charges, and isn't kept.
pub spec data Findings {
  plain: Map<Text, Int>,
  double: Map<Text, Int>,
  worked: Map<Text, Int>,
  late_jobs: Set<Text>,
  delays: Map<Text, Int>,
}

pub spec fn Findings.explain(
  self,
  charges: [Charge],
  slices: [TimeSlice],
  stage: Stage,
  rush_jobs: Set<Text>,
) -> Bool {
  is_overtime_worked(@plain, slices, stage, is_double: false)
    and is_overtime_worked(@double, slices, stage, is_double: true)
    and @worked.values().sum() == @plain.values().sum() + @double.values().sum()
    and (every job: Text {
      (@worked.get(job) else 0) == (@plain.get(job) else 0) + (@double.get(job) else 0)
        and @late_jobs.has(job) == ((@worked.get(job) else 0) > 0 and not rush_jobs.has(job))
    })
    and (if stage is :late {
      are_delays_left(@delays, slices, rush_jobs, @late_jobs)
    } else {
      @delays.is_empty()
    })
    and are_settled(charges, @worked, @delays, rush_jobs)
    and is_double_settled(charges, @double)
}

// How long a job ran in a slice, if the machinist was on duty in straight time.
pub spec fn seconds_running(job: Text, slice: TimeSlice) -> Int {
  counts = slice.period.duty is :on_duty
    and slice.stage is :straight
    and slice.operations.any(operation => operation.job == job)
  if counts { slice.period.span.end - slice.period.span.start } else { 0 }
}

pub spec fn is_overtime_of(
  overtime: Overtime,
  slices: [TimeSlice],
  stage: Stage,
  rush_jobs: Set<Text>,
) -> Bool {
  opaque

  overtime.idle_double == idle_overtime(slices, stage, is_double: true)
    and overtime.idle == overtime.idle_double + idle_overtime(slices, stage, is_double: false)
    and (every charge in overtime.charges {
      charge.charged - charge.worked
        <= if stage is :late and rush_jobs.has(charge.job) {
          slices.sum(slice => seconds_running(charge.job, slice))
        } else {
          0
        }
    })
    and (every charge in overtime.charges {
      double = overtime_needed(charge.job, slices, stage, is_double: true)
      plain = overtime_needed(charge.job, slices, stage, is_double: false)
      rush_jobs.has(charge.job) or (charge.double <= double and charge.charged <= plain + double)
    })
    and any findings: Findings { findings.explain(overtime.charges, slices, stage, rush_jobs) }
}
