// Settles which jobs pay for a shift's overtime, given what was worked for each and the delays.
part charge_proofs

import ./overtime_rules { are_settled, is_double_settled }
import ./shares { apportion, is_share }

// `charged` is the overtime whose premium the job pays. It differs from `worked` by what the job
// pushed past the shift's end, or had pushed there. `double` is the part of `charged` that's double
// time.
pub data Charge { job: Text, worked: Int, charged: Int, double: Int = 0 }

// One job's part in a shift. `worked` is the overtime that the machinist stayed for it, and `delay`
// is how far a rush job had put them behind when the shift ended.
data Cause { job: Text, is_rush: Bool, worked: Size, delay: Size }

pub fn charges_for(
  take worked: Map<Text, Int>,
  delays: Map<Text, Int>,
  rush_jobs: Set<Text>,
) -> List<Charge> {
  proved require every job, _ in delays { rush_jobs.has(job) }
  claim are_settled(result, old worked, delays, rush_jobs)

  // That's the rule. The rest are steps, which `settle_double` and `is_overtime_of` need.
  claim every charge in result { charge.double == 0 }
  claim every job, seconds in old worked {
    if seconds > 0 {
      any charge in result { charge.job == job }
    }
  }

  claim every charge in result {
    if rush_jobs.has(charge.job) {
      0 <= charge.charged - charge.worked <= (delays.get(charge.job) else 0)
    } else {
      0 <= charge.charged <= charge.worked
    }
  }

  causes = causes_of(worked, delays, rush_jobs)
  prove causes.sum(cause => if cause.is_rush { cause.delay } else { 0 }) == delays.values().sum()
  settled = settle(causes)
  var charges = List<Charge>()
  for index, charged in settled {
    invariant charges.sum(charge => charge.charged) == settled[..index].sum()
    invariant charges.sum(charge => charge.worked) == causes[..index].sum(done => done.worked)
    invariant charges.sum(charge => if rush_jobs.has(charge.job) { 0 } else { charge.worked })
      == causes[..index].sum(done => if done.is_rush { 0 } else { done.worked })
    invariant charges.sum(charge => if rush_jobs.has(charge.job) { 0 } else { charge.charged })
      == range_list(0, index).sum(i => if causes[i].is_rush { 0 } else { settled[i] })
    invariant charges.all_distinct(charge => charge.job)
    invariant every done in causes[..index] {
      if done.worked > 0 {
        any charge in charges { charge.job == done.job }
      }
    }

    invariant every charge in charges {
      any i in 0..index {
        charge.job == causes[i].job
          and charge.worked == causes[i].worked
          and charge.charged == settled[i]
      }
    }

    cause = causes[index]
    if cause.worked > 0 or charged > 0 {
      charges.push(Charge { job: cause.job, worked: cause.worked, charged })
    }
  }

  charges
}

// Lists the jobs that worked overtime, and then those that only have a delay.
fn causes_of(
  take worked: Map<Text, Int>,
  delays: Map<Text, Int>,
  rush_jobs: Set<Text>,
) -> List<Cause> {
  claim result.all_distinct(cause => cause.job)
  claim result.sum(cause => cause.worked) == (old worked).values().sum()
  claim result.sum(cause => cause.delay) == delays.values().sum()
  claim every job, _ in old worked { result.map(cause => cause.job).has(job) }

  claim every cause in result {
    cause.is_rush == rush_jobs.has(cause.job)
      and cause.worked == ((old worked).get(cause.job) else 0)
      and cause.delay == (delays.get(cause.job) else 0)
  }

  for job, _ in delays {
    invariant worked.values().sum() == (old worked).values().sum()
    invariant every name: Text { (worked.get(name) else 0) == ((old worked).get(name) else 0) }

    invariant every name, _ in old worked { worked.has(name) }

    if not worked.has(job) { worked[job] = 0 }
  }

  proof sum_by_keys(delays, worked.keys())
  worked.map((job, seconds) => Cause {
    job,
    is_rush: rush_jobs.has(job),
    worked: seconds,
    delay: delays.get(job) else 0,
  })
}

// Moves ordinary overtime to the rush jobs, as far as their delays explain it, and returns the
// seconds that each job is then charged for.
fn settle(causes: [Cause]) -> List<Int> {
  claim result.size == causes.size and result.sum() == causes.sum(cause => cause.worked)

  // An ordinary job never pays for another's overtime. A rush job pays for its own, and for no more
  // of the others' than it delayed them.
  claim every i, cause in causes {
    if cause.is_rush {
      cause.worked <= result[i] <= cause.worked + cause.delay
    } else {
      0 <= result[i] <= cause.worked
    }
  }

  // The rush jobs aren't let off: ordinary jobs pay only for what the delays don't explain.
  claim range_list(0, causes.size).sum(i => if causes[i].is_rush { 0 } else { result[i] }) == max(
    causes.sum(cause => if cause.is_rush { 0 } else { cause.worked })
      - causes.sum(cause => if cause.is_rush { cause.delay } else { 0 }),
    0,
  )

  // The rush jobs share the blame by their delays, and the others the relief by their overtime.
  spec all_ordinary = causes.sum(cause => if cause.is_rush { 0 } else { cause.worked })
  spec all_delays = causes.sum(cause => if cause.is_rush { cause.delay } else { 0 })
  claim every i, cause in causes {
    moved = min(all_ordinary, all_delays)
    if cause.is_rush {
      is_share(result[i] - cause.worked, moved, cause.delay, all_delays)
    } else {
      is_share(cause.worked - result[i], moved, cause.worked, all_ordinary)
    }
  }

  ordinary: List<Int> = causes.map(cause => if cause.is_rush { 0 } else { cause.worked })
  delays: List<Int> = causes.map(cause => if cause.is_rush { cause.delay } else { 0 })
  pushed = min(ordinary.sum(), delays.sum())
  relieved = apportion(pushed, ordinary)
  blamed = apportion(pushed, delays)
  charged = List.filled_by(causes.size, i => causes[i].worked - relieved[i] + blamed[i])
  prove range_list(0, causes.size).sum(i => if causes[i].is_rush { 0 } else { charged[i] })
    == range_list(0, causes.size).sum(i => ordinary[i] - relieved[i])
  prove range_list(0, causes.size).sum(i => ordinary[i] - relieved[i]) == ordinary.sum() - pushed
  charged
}

// Each late job gives up its double time first, and the rush jobs share those seconds by the
// seconds that they take over. `double` has the double time that was worked for each job.
pub fn settle_double(edit charges: List<Charge>, double: Map<Text, Int>) {
  proved require charges.all_distinct(charge => charge.job)
  proved require charges.sum(charge => charge.charged) == charges.sum(charge => charge.worked)
  proved require every job, _ in double {
    any charge in charges { charge.job == job }
  }

  proved require every charge in charges {
    charge.double == 0
      and charge.charged >= 0
      and 0 <= (double.get(charge.job) else 0) <= charge.worked
  }

  claim is_double_settled(charges, double)
  claim differ_only_in_double(charges, old charges)

  if double.is_empty() { return }

  proof as_much_taken_as_given(charges)
  worked = charges.map(charge => double.get(charge.job) else 0)
  relieved = charges.map(charge => max(charge.worked - charge.charged, 0))
  given_up = List.filled_by(charges.size, i => min(relieved[i], worked[i]))
  prove given_up.sum() <= relieved.sum()
  prove relieved.sum() == charges.map(charge => max(charge.charged - charge.worked, 0)).sum()
  blamed = apportion(given_up.sum(), charges.map(charge => max(charge.charged - charge.worked, 0)))
  charges = List.filled_by(charges.size, i => Charge {
    ..charges[i],
    double: worked[i] - given_up[i] + blamed[i],
  })

  proof double_is_settled(charges, old charges, double, given_up, blamed)
}
