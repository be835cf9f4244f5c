// Finds how far each rush job had put the machinist behind when a shift's straight time ended.
import ./attention
import ./job_seconds { add_seconds, sum_by_keys }
import ./overtime_rules {
  are_delays_left, crowding, delay_after, delay_gained, most_delay, seconds_running,
}
import ./shares { apportion, is_share }
import ./sheets { Operation, whole_attention }
import ./slices { TimeSlice }
import ./spans { Time }

pub fn delays_at_shift_end(
  slices: [TimeSlice],
  rush_jobs: Set<Text>,
  late_jobs: Set<Text>,
) -> Map<Text, Int> {
  claim are_delays_left(result, slices, rush_jobs, late_jobs)

  // No delay is longer than its job ran. The rule doesn't imply that, as it lets every share round
  // up.
  claim every job: Text {
    (result.get(job) else 0) <= slices.sum(slice => seconds_running(job, slice))
  }

  late = LateWork(slices, late_jobs)

  // A free stretch is shared out whole. If each of its slices were rounded, an unrelated cut could
  // move the blame between rush jobs just by starting or stopping.
  var delays = Map<Text, Int>(), free_seconds = 0
  for index, slice in slices {
    invariant every job in rush_jobs {
      (delays.get(job) else 0) <= most_delay(index, job, slices, late_jobs)
    }

    invariant every job: Text {
      (delays.get(job) else 0) <= slices[..index].sum(earlier => seconds_running(job, earlier))
    }

    invariant free_seconds >= 0
      and every job, seconds in delays { rush_jobs.has(job) and seconds > 0 }
    invariant delay_after(index, rush_jobs.keys(), slices, late_jobs, :down)
      <= max(delays.values().sum() - free_seconds, 0)
      <= delay_after(index, rush_jobs.keys(), slices, late_jobs, :up)
    invariant every job in rush_jobs {
      delay_after(index, [job], slices, late_jobs, :down)
        <= max((delays.get(job) else 0) - free_seconds, 0)
    }

    prove late.is_free(slice) == overtime_rules.is_free(slice, slices, late_jobs)
    if slice.stage is not :straight { continue }

    if late.is_free(slice) {
      free_seconds += slice.period.span.seconds()
      continue
    }

    catch_up(edit delays, free_seconds)
    free_seconds = 0
    if slice.period.duty is :on_duty {
      spec before = delays
      add_seconds(edit delays, delays_during(slice, rush_jobs, late))
      proof gains_add_up(before, delays, slice, slices, rush_jobs, late_jobs)
    }
  }

  catch_up(edit delays, free_seconds)
  delays
}

// `last_starts` has the last time that an operation of a late job started on each machine.
type LateWork { jobs: Set<Text>, last_starts: Map<Text, Time> }

spec fn LateWork.describes(self, slices: [TimeSlice], late_jobs: Set<Text>) -> Bool {
  identical(@jobs, late_jobs) and every operation: Operation {
    @is_in_the_way(operation) == overtime_rules.is_in_the_way(operation, slices, late_jobs)
  }
}

// The slices are those of one shift, so they hold only its machinist's operations, and none that
// starts after clocking out. The late jobs are the ordinary ones with overtime worked in it.
fn LateWork.new(slices: [TimeSlice], take late_jobs: Set<Text>) -> LateWork {
  claim result.describes(slices, old late_jobs)

  var last_starts = Map<Text, Time>()
  for index, slice in slices {
    for done, operation in slice.operations {
      invariant every held: Operation {
        (last_starts.get(held.machine) is some(start) and held.span.end <= start)
          == (overtime_rules.is_in_the_way(held, slices[..index], late_jobs)
            or overtime_rules.holds_up(held, slice.operations[..done], late_jobs))
      }

      if late_jobs.has(operation.job) {
        edit last = last_starts.get_or_insert(operation.machine, operation.span.start)
        last = max(last, operation.span.start)
      }
    }
  }

  LateWork { jobs: late_jobs, last_starts }
}

fn LateWork.is_in_the_way(self, operation: Operation) -> Bool {
  @last_starts.get(operation.machine) is some(start) and operation.span.end <= start
}

// Whether the machinist could have used a slice to get on with late work. Waiting on a late job's
// own cut isn't such a chance, since the cut may have started late.
fn LateWork.is_free(self, slice: TimeSlice) -> Bool {
  slice.period.duty is :on_duty
    and slice.operations.all(
      operation => operation.attention is :unattended
        and not @jobs.has(operation.job)
        and not @is_in_the_way(operation)
    )
}

// Returns what a slice on duty adds to each rush job's delay. A job that's in the way gains the
// whole slice, once. Any other gains its labor, if the machinist had no attention to spare.
fn delays_during(slice: TimeSlice, rush_jobs: Set<Text>, late: LateWork) -> Map<Text, Int> {
  claim every operation in slice.operations {
    if rush_jobs.has(operation.job) and late.is_in_the_way(operation) {
      result.get(operation.job) == slice.period.span.seconds()
    }
  }

  claim every job, seconds in result {
    seconds <= slice.period.span.seconds()
      and slice.operations.any(operation => operation.job == job)
  }

  claim every job, seconds in result { rush_jobs.has(job) and seconds > 0 }
  claim every job in rush_jobs {
    slice.operations.any(operation => operation.job == job and late.is_in_the_way(operation))
      or crowding(job, slice.operations, slice, :down)
        <= (result.get(job) else 0)
        <= crowding(job, slice.operations, slice, :up)
  }

  var in_the_way = Set<Text>(), gains = Map<Text, Int>()
  for operation in slice.operations {
    if rush_jobs.has(operation.job) and late.is_in_the_way(operation) {
      in_the_way.add(operation.job)
    }
  }

  prove every operation in slice.operations {
    if rush_jobs.has(operation.job) and late.is_in_the_way(operation) {
      in_the_way.has(operation.job)
    }
  }

  prove every job in in_the_way {
    rush_jobs.has(job)
      and slice.operations.any(operation => operation.job == job and late.is_in_the_way(operation))
  }

  is_occupied = attention.demands(slice).sum() >= whole_attention
  if in_the_way.is_empty() and not is_occupied { return gains }

  labor = attention.divide(slice).labor
  for index, seconds in labor {
    invariant every operation in slice.operations[..index] {
      if in_the_way.has(operation.job) { gains.has(operation.job) }
    }

    invariant every name, gain in gains {
      slice.operations.any(operation => operation.job == name)
        and if in_the_way.has(name) {
          gain == slice.period.span.seconds()
        } else {
          gain <= labor[..index].sum()
        }
    }

    invariant every name, gain in gains { rush_jobs.has(name) and gain > 0 }
    invariant every name in rush_jobs {
      in_the_way.has(name)
        or crowding(name, slice.operations[..index], slice, :down)
          <= (gains.get(name) else 0)
          <= crowding(name, slice.operations[..index], slice, :up)
    }

    job = slice.operations[index].job
    if in_the_way.has(job) {
      gains[job] = slice.period.span.seconds()
    } else if is_occupied and seconds > 0 and rush_jobs.has(job) {
      gains.get_or_insert(job, 0) += seconds
    }
  }

  gains
}

fn catch_up(edit delays: Map<Text, Int>, free_seconds: Size) {
  proved require every _, seconds in delays { seconds > 0 }
  claim every job, seconds in delays { (old delays).has(job) and 0 < seconds <= (old delays)[job] }
  claim delays.values().sum() == max((old delays).values().sum() - free_seconds, 0)
  claim every job, seconds in old delays { seconds - free_seconds <= (delays.get(job) else 0) }

  // The rush jobs share the free time by their delays.
  claim every job, seconds in old delays {
    whole = (old delays).values().sum()
    is_share(seconds - (delays.get(job) else 0), min(free_seconds, whole), seconds, whole)
  }

  if free_seconds == 0 { return }

  behind = delays.values()
  made_up = apportion(min(free_seconds, behind.sum()), behind)
  for index, job in delays.keys() {
    invariant delays.keys() == (old delays).keys()
    invariant every i, name in (old delays).keys() {
      delays.get(name) == behind[i] - if i < index { made_up[i] } else { 0 }
    }

    invariant delays.values().sum() == behind.sum() - made_up[..index].sum()

    delays[job] -= made_up[index]
  }

  prove every _, seconds in delays { seconds >= 0 }
  delays.retain((_, seconds) => seconds > 0)
}

proof fn gains_add_up(
  before: Map<Text, Int>,
  after: Map<Text, Int>,
  slice: TimeSlice,
  slices: [TimeSlice],
  rush_jobs: Set<Text>,
  late_jobs: Set<Text>,
) {
  require every job, _ in before { rush_jobs.has(job) }
  require every job, _ in after { rush_jobs.has(job) }
  require every job in rush_jobs {
    delay_gained(job, slice, slices, late_jobs, :down)
      <= (after.get(job) else 0) - (before.get(job) else 0)
      <= delay_gained(job, slice, slices, late_jobs, :up)
  }

  claim rush_jobs.keys().sum(job => delay_gained(job, slice, slices, late_jobs, :down))
    <= after.values().sum() - before.values().sum()
    <= rush_jobs.keys().sum(job => delay_gained(job, slice, slices, late_jobs, :up))

  sum_by_keys(before, rush_jobs.keys())
  sum_by_keys(after, rush_jobs.keys())
}
