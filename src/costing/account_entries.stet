// Enters a shift's slices and its overtime in an account, and at last the wages.
part of accounts

import ./account_rules {
  Work, are_lines_of, are_priced, has_fair_wages, premium_due, seconds_charged, seconds_tended,
  work_due, work_due_in,
}
import ./attention
import ./shares { apportion }

fn Account.add_slice(edit self, slice: TimeSlice) {
  claim @paid_seconds == old @paid_seconds + slice.period.paid_seconds()
  claim if every _, labor in old @jobs { labor.wages == 0 } {
    every _, labor in @jobs { labor.wages == 0 }
  }

  claim every work: Work {
    every job: Text {
      work_due(work, job, slice.operations, slice, :down)
        <= seconds_charged(@jobs, work, job) - seconds_charged(old @jobs, work, job)
        <= work_due(work, job, slice.operations, slice, :up)
    }
  }

  claim every job: Text {
    seconds_charged(@jobs, :tending, job) - seconds_charged(old @jobs, :tending, job)
      <= seconds_tended(job, slice)
  }

  demands = attention.demands(slice)
  division = attention.divide(slice)
  for index, operation in slice.operations {
    invariant @jobs.values().sum(labor => labor.setup_seconds + labor.tending_seconds)
        + @idle_seconds
      == @paid_seconds + division.labor[..index].sum()
    invariant every work: Work {
      every job: Text {
        work_due(work, job, slice.operations[..index], slice, :down)
          <= seconds_charged(@jobs, work, job) - seconds_charged(old @jobs, work, job)
          <= work_due(work, job, slice.operations[..index], slice, :up)
      }
    }

    invariant every job: Text {
      seconds_charged(@jobs, :tending, job) - seconds_charged(old @jobs, :tending, job)
        <= if seconds_tended(job, slice) > 0 { division.labor[..index].sum() } else { 0 }
    }

    edit labor = @jobs.get_or_insert(operation.job, Labor {})
    if operation.attention is :setup {
      labor.setup_seconds += division.labor[index]
    } else {
      labor.tending_seconds += division.labor[index]
      if demands[index] > 0 { labor.watched_seconds += slice.period.span.seconds() }
    }
  }

  @idle_seconds += division.idle
  @paid_seconds += slice.period.paid_seconds()
}

fn Account.add_slices(edit self, sliced: [TimeSlice]) {
  claim @paid_seconds == old @paid_seconds + sliced.sum(slice => slice.period.paid_seconds())
  claim if every _, labor in old @jobs { labor.wages == 0 } {
    every _, labor in @jobs { labor.wages == 0 }
  }

  claim every work: Work {
    every job: Text {
      work_due_in(sliced, work, job, :down)
        <= seconds_charged(@jobs, work, job) - seconds_charged(old @jobs, work, job)
        <= work_due_in(sliced, work, job, :up)
    }
  }

  claim every job: Text {
    seconds_charged(@jobs, :tending, job) - seconds_charged(old @jobs, :tending, job)
      <= sliced.sum(slice => seconds_tended(job, slice))
  }

  for slice in sliced { @add_slice(slice) }
}

// The lines have no premium yet.
fn lines_of(overtime: Overtime, shift: Shift, after: Time, is_early: Bool) -> List<OvertimeCharge> {
  proved require 0 <= overtime.idle_double <= overtime.idle
  claim are_lines_of(result, overtime, shift, after, is_early)

  idle = OvertimeCharge {
    scheduled_end: shift.scheduled_end,
    after,
    is_early,
    job: none,
    worked_seconds: overtime.idle,
    charged_seconds: overtime.idle,
    double_seconds: overtime.idle_double,
  }

  var lines = overtime.charges.map(charge => OvertimeCharge {
    ..idle,
    job: charge.job,
    worked_seconds: charge.worked,
    charged_seconds: charge.charged,
    double_seconds: charge.double,
  })

  if overtime.idle > 0 { lines.push(idle) }
  lines
}

// Prices all the lines of one shift together, so that its premium is rounded once.
fn Account.add_overtime(edit self, take lines: List<OvertimeCharge>) {
  proved require every line in lines { 0 <= line.double_seconds <= line.charged_seconds }
  claim succeeds or fails :amount_too_large
  claim if succeeds {
    (old @overtime).is_prefix_of(@overtime)
      and are_priced(@overtime[(old @overtime).size..], old lines, @machinist)
  }

  spec due = premium_due(old lines, old @machinist)
  claim if succeeds { @premium.units == old @premium.units + due }
  claim if old @premium >= 0 { succeeds == money.fits(old @premium.units + due) }

  percent = @machinist.overtime_premium
  seconds = lines.sum(line => line.charged_seconds)
  double = lines.sum(line => line.double_seconds)
  premium = money.premium(seconds, double, @machinist.wage, percent)
  weights =
    lines.map(line => money.premium_weight(line.charged_seconds, line.double_seconds, percent))
  cents = apportion(premium.units, weights)
  proof worth_adds_up(lines, @machinist)
  proof shared_by_worth(cents, weights, premium.units, lines, @machinist)

  @premium = money.add(@premium, premium)
  spec first = (old @overtime).size
  for index, line in take lines {
    invariant @overtime.size == first + index and (old @overtime).is_prefix_of(@overtime)
    invariant @overtime[first..].sum(done => done.premium.units) == cents[..index].sum()
    invariant every i in 0..index {
      @overtime[first + i] == OvertimeCharge { ..(old lines)[i], premium: Money.units(cents[i]) }
    }

    @overtime.push(OvertimeCharge { ..line, premium: Money.units(cents[index]) })
  }
}

// The wages are rounded once and then shared, since rounding each job's part would lose cents.
fn Account.share_wages(edit self) {
  proved require @wages == 0, every _, labor in @jobs { labor.wages == 0 }
  claim succeeds or fails :amount_too_large
  claim if @paid_seconds >= 0 {
    succeeds == money.fits(money.cents_for(@paid_seconds, @machinist.wage, 100))
  }

  claim if succeeds { has_fair_wages(self) }
  claim every work: Work {
    every job: Text {
      seconds_charged(@jobs, work, job) == seconds_charged(old @jobs, work, job)
    }
  }

  wages = money.price(@paid_seconds, @machinist.wage)
  seconds = @jobs.values().map(labor => labor.setup_seconds + labor.tending_seconds)
  cents = apportion(wages.units, seconds + [@idle_seconds])

  for index, job in @jobs.keys() {
    invariant @jobs.keys() == (old @jobs).keys()
    invariant every i, name in (old @jobs).keys() {
      @jobs.get(name) is some(now)
        and now == Labor { ..(old @jobs).values()[i], wages: now.wages }
        and now.wages.units == if i < index { cents[i] } else { 0 }
    }

    @jobs[job].wages += Money.units(cents[index])
  }

  @idle_wages += Money.units(cents[seconds.size])
  @wages += wages
}
