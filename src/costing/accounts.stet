// Adds up where one machinist's paid time went.
import ./attention
import ./schedules { Schedule }
import ./sheets { Machinist }
import ./slices { TimeSlice }

// What a job took from its machinists. `watched_seconds` is machine time and not labor: it's how
// long the job ran while someone was tending it.
pub data Labor { setup_seconds: Int = 0, tending_seconds: Int = 0, watched_seconds: Int = 0 }

pub type Account {
  pub readonly machinist: Machinist,
  pub readonly paid_seconds: Int = 0,
  pub readonly idle_seconds: Int = 0,
  pub readonly jobs: Map<Text, Labor> = Map(),
}
  // Job labor plus idle time equals the paid seconds exactly.
  claim @jobs.values().sum(labor => labor.setup_seconds + labor.tending_seconds) + @idle_seconds
    == @paid_seconds

fn Account.add_slice(edit self, slice: TimeSlice) {
  claim @paid_seconds == old @paid_seconds + slice.period.paid_seconds()

  demands = attention.demands(slice)
  division = attention.divide(slice)
  for index, operation in slice.operations {
    invariant @jobs.values().sum(labor => labor.setup_seconds + labor.tending_seconds)
        + @idle_seconds
      == @paid_seconds + division.labor[..index].sum()

    edit labor = @jobs.get_or_insert(operation.job, Labor {})
    if operation.attention is :setup {
      labor.setup_seconds += division.labor[index]
    } else {
      labor.tending_seconds += division.labor[index]
      if demands[index] > 0 { labor.watched_seconds += slice.period.span.seconds() }
    }
  }

  @idle_seconds += division.idle
  @paid_seconds += slice.period.paid_seconds()
}

pub fn of_schedule(schedule: Schedule) -> Account {
  claim if succeeds {
    result.machinist == schedule.machinist
      and result.paid_seconds == schedule.workdays.sum(day => day.shift.paid_seconds())
  }

  var account = Account { machinist: schedule.machinist }
  for day in schedule.workdays {
    for slice in slices.of_shift(day.shift, day.operations) { account.add_slice(slice) }
  }

  account
}
