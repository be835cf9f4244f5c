// Works out which jobs caused a shift's overtime.
import ./attention { all_calls, call_of }
import ./late_work { LateWork }
import ./overtime_rules { idle_overtime, is_overtime_worked, paid_overtime, stay_due }
import ./shares { apportion, share }
import ./sheets { whole_attention }
import ./slices { TimeSlice }

// One job's part in a shift. `worked` is the overtime that the machinist stayed for it, and `delay`
// is how far a rush job had put them behind when the shift ended.
data Cause { job: Text, is_rush: Bool, worked: Size, delay: Size }

// `charged` is the overtime whose premium the job pays. It differs from `worked` by what the job
// pushed past the shift's end, or had pushed there.
pub data Charge { job: Text, worked: Int, charged: Int }

// `idle` is the overtime in which no job needed the machinist.
pub data Overtime { charges: List<Charge>, idle: Int }

// How long a job ran in a slice, if the machinist was on duty and the shift hadn't ended.
spec fn seconds_running(job: Text, slice: TimeSlice) -> Int {
  counts = slice.period.duty is :on_duty
    and not slice.is_overtime
    and slice.operations.any(operation => operation.job == job)
  if counts { slice.period.span.end - slice.period.span.start } else { 0 }
}

// Returns what a slice on duty adds to each rush job's delay. A job that's in the way gains the
// whole slice, once. Any other gains its labor, if the machinist had no attention to spare.
fn delays_during(slice: TimeSlice, rush_jobs: Set<Text>, late: LateWork) -> Map<Text, Int> {
  claim every operation in slice.operations {
    if rush_jobs.has(operation.job) and late.is_in_the_way(operation) {
      result.get(operation.job) == slice.period.span.seconds()
    }
  }

  claim every job, seconds in result {
    seconds <= slice.period.span.seconds()
      and slice.operations.any(operation => operation.job == job)
  }

  var in_the_way = Set<Text>(), gains = Map<Text, Int>()
  for operation in slice.operations {
    if rush_jobs.has(operation.job) and late.is_in_the_way(operation) {
      in_the_way.add(operation.job)
    }
  }

  prove every operation in slice.operations {
    if rush_jobs.has(operation.job) and late.is_in_the_way(operation) {
      in_the_way.has(operation.job)
    }
  }

  is_occupied = attention.demands(slice).sum() >= whole_attention
  if in_the_way.is_empty() and not is_occupied { return gains }

  labor = attention.divide(slice).labor
  for index, seconds in labor {
    invariant every operation in slice.operations[..index] {
      if in_the_way.has(operation.job) { gains.has(operation.job) }
    }

    invariant every name, gain in gains {
      slice.operations.any(operation => operation.job == name)
        and if in_the_way.has(name) {
          gain == slice.period.span.seconds()
        } else {
          gain <= labor[..index].sum()
        }
    }

    job = slice.operations[index].job
    if in_the_way.has(job) {
      gains[job] = slice.period.span.seconds()
    } else if is_occupied and seconds > 0 and rush_jobs.has(job) {
      gains.get_or_insert(job, 0) += seconds
    }
  }

  gains
}

fn fall_behind(edit delays: Map<Text, Int>, gains: Map<Text, Int>) {
  claim every job: Text {
    (delays.get(job) else 0) == ((old delays).get(job) else 0) + (gains.get(job) else 0)
  }

  for job, seconds in gains { delays.get_or_insert(job, 0) += seconds }
}

fn catch_up(edit delays: Map<Text, Int>, free_seconds: Int) {
  claim every job, seconds in delays { (old delays).has(job) and seconds <= (old delays)[job] }

  if free_seconds == 0 { return }

  behind = delays.values()
  made_up = apportion(min(free_seconds, behind.sum()), behind)
  for index, job in delays.keys() { delays[job] -= made_up[index] }
  delays.retain((_, seconds) => seconds > 0)
}

fn delays_at_shift_end(
  slices: [TimeSlice],
  rush_jobs: Set<Text>,
  late: LateWork,
) -> Map<Text, Int> {
  claim every job: Text {
    (result.get(job) else 0) <= slices.sum(slice => seconds_running(job, slice))
  }

  // A free stretch is shared out whole. If each of its slices were rounded, an unrelated cut could
  // move the blame between rush jobs just by starting or stopping.
  var delays = Map<Text, Int>(), free_seconds = 0
  for index, slice in slices {
    invariant every job: Text {
      (delays.get(job) else 0) <= slices[..index].sum(earlier => seconds_running(job, earlier))
    }

    if slice.is_overtime { continue }

    if late.is_free(slice) {
      free_seconds += slice.period.span.seconds()
      continue
    }

    catch_up(edit delays, free_seconds)
    free_seconds = 0
    if slice.period.duty is :on_duty {
      fall_behind(edit delays, delays_during(slice, rush_jobs, late))
    }
  }

  catch_up(edit delays, free_seconds)
  delays
}

// The jobs that keep a machinist late answer for the whole slice, however little tending they need.
// Returns the seconds that no job answers for.
fn stay_late(edit worked: Map<Text, Int>, slice: TimeSlice) -> Int {
  claim worked.values().sum() + result == (old worked).values().sum() + slice.period.paid_seconds()

  claim result == if all_calls(slice) == 0 { slice.period.paid_seconds() } else { 0 }
  claim if every _, seconds in old worked { seconds > 0 } {
    every _, seconds in worked { seconds > 0 }
  }

  claim every job: Text {
    stay_due(job, slice.operations, slice, :down)
      <= (worked.get(job) else 0) - ((old worked).get(job) else 0)
      <= stay_due(job, slice.operations, slice, :up)
  }

  demands = attention.demands(slice)
  if demands.sum() == 0 { return slice.period.paid_seconds() }

  for index, seconds in apportion(slice.period.paid_seconds(), demands) {
    invariant every job: Text {
      stay_due(job, slice.operations[..index], slice, :down)
        <= (worked.get(job) else 0) - ((old worked).get(job) else 0)
        <= stay_due(job, slice.operations[..index], slice, :up)
    }

    if seconds > 0 {
      worked.get_or_insert(slice.operations[index].job, 0) += seconds
    }
  }

  0
}

// Returns the overtime that the machinist stayed for each job, and the overtime that was idle.
fn overtime_worked(slices: [TimeSlice]) -> (Map<Text, Int>, Int) {
  claim is_overtime_worked(result.0, slices) and result.1 == idle_overtime(slices)

  var worked = Map<Text, Int>(), idle = 0
  for index, slice in slices {
    invariant is_overtime_worked(worked, slices[..index]) and idle == idle_overtime(slices[..index])

    if slice.is_overtime { idle += stay_late(edit worked, slice) }
  }

  (worked, idle)
}

// Moves ordinary overtime to the rush jobs, as far as their delays explain it, and returns the
// seconds that each job is then charged for.
fn settle(causes: [Cause]) -> List<Int> {
  claim result.size == causes.size and result.sum() == causes.sum(cause => cause.worked)

  // An ordinary job never pays for another's overtime. A rush job pays for its own, and for no more
  // of the others' than it delayed them.
  claim every i, cause in causes {
    if cause.is_rush {
      cause.worked <= result[i] <= cause.worked + cause.delay
    } else {
      0 <= result[i] <= cause.worked
    }
  }

  // The rush jobs aren't let off: ordinary jobs pay only for what the delays don't explain.
  claim range_list(0, causes.size).sum(i => if causes[i].is_rush { 0 } else { result[i] }) == max(
    causes.sum(cause => if cause.is_rush { 0 } else { cause.worked })
      - causes.sum(cause => if cause.is_rush { cause.delay } else { 0 }),
    0,
  )

  ordinary: List<Int> = causes.map(cause => if cause.is_rush { 0 } else { cause.worked })
  delays: List<Int> = causes.map(cause => if cause.is_rush { cause.delay } else { 0 })
  pushed = min(ordinary.sum(), delays.sum())
  relieved = apportion(pushed, ordinary)
  blamed = apportion(pushed, delays)
  charged = List.filled_by(causes.size, i => causes[i].worked - relieved[i] + blamed[i])
  prove range_list(0, causes.size).sum(i => if causes[i].is_rush { 0 } else { charged[i] })
    == range_list(0, causes.size).sum(i => ordinary[i] - relieved[i])
  prove range_list(0, causes.size).sum(i => ordinary[i] - relieved[i]) == ordinary.sum() - pushed
  charged
}

// The slices are those of one shift, in order.
pub fn of_shift(slices: [TimeSlice], rush_jobs: Set<Text>) -> Overtime {
  // Every paid second of overtime is charged once.
  claim result.charges.sum(charge => charge.charged) + result.idle == paid_overtime(slices)

  // Blame only ever moves from ordinary jobs to rush jobs.
  claim every charge in result.charges {
    if rush_jobs.has(charge.job) {
      charge.charged >= charge.worked
    } else {
      0 <= charge.charged <= charge.worked
    }
  }

  // No job pays for more of the others' overtime than the time that it ran in the shift.
  claim every charge in result.charges {
    charge.charged - charge.worked <= slices.sum(slice => seconds_running(charge.job, slice))
  }

  var (worked, idle) = overtime_worked(slices)
  late_jobs = Set.of(worked.keys().filter(job => not rush_jobs.has(job)))
  delays = delays_at_shift_end(slices, rush_jobs, LateWork(slices, late_jobs))
  spec all_worked = worked.values().sum()
  for job, _ in delays {
    invariant worked.values().sum() == all_worked

    if not worked.has(job) { worked[job] = 0 }
  }

  causes = worked.map((job, seconds) => Cause {
    job,
    is_rush: rush_jobs.has(job),
    worked: seconds,
    delay: delays.get(job) else 0,
  })

  var charges = List<Charge>()
  prove causes.sum(cause => cause.worked) == all_worked
  settled = settle(causes)
  for index, charged in settled {
    invariant charges.sum(charge => charge.charged) == settled[..index].sum()

    cause = causes[index]
    if cause.worked > 0 or charged > 0 {
      charges.push(Charge { job: cause.job, worked: cause.worked, charged })
    }
  }

  Overtime { charges, idle }
}
