// Proves that an account which follows the rules keeps the promises.
part of promises

import ./account_rules {
  Day, History, follows_rules, has_no_extra_tending, seconds_tended, work_due, work_due_in,
}
import ./attention { all_calls, call_of }
import ./overtime_rules { paid_overtime, seconds_running }
import ./periods { is_possible_shift }
import ./shares { Rounding }
import ./sheets { Machinist, setup_spans }
import ./slices { TimeSlice, are_slices_of, overlapping }
import ./spans { are_apart, fill }

spec fn Activity.seconds_in_slice(self, slice: TimeSlice) -> Int {
  match self {
    :setting_up(job) => if slice.period.duty is :on_duty
        and slice.operations.any(
          operation => operation.job == job and operation.attention is :setup
        ) {
      slice.period.span.seconds()
    } else {
      0
    }
    :tending(job) => seconds_tended(job, slice)
    :running_in_straight_time(job) => seconds_running(job, slice)
    :paid_double => if slice.stage is not :straight and slice.is_double {
      slice.period.paid_seconds()
    } else {
      0
    }
    :paid_overtime => if slice.stage is not :straight { slice.period.paid_seconds() } else { 0 }
  }
}

proof fn nothing_changes_in(
  slice: TimeSlice,
  activity: Activity,
  time: Int,
  day: Day,
  sheet: Sheet,
) {
  require day.is_true_to(sheet), is_possible_shift(day.shift)
  require day.slices.has(slice), slice.period.span.covers(time)
  claim activity.seconds_in_slice(slice)
    == if activity.happens_at(time, day.shift, sheet) { slice.period.span.seconds() } else { 0 }

  running =
    sheet.operations_of(day.shift.machinist).filter(operation => operation.span.covers(time))
  prove every operation in running { slice.operations.has(operation) }
  prove every operation in slice.operations { running.has(operation) }
}

proof fn count_by_slices(count: Int, activity: Activity, day: Day, sheet: Sheet) {
  require day.is_true_to(sheet), is_possible_shift(day.shift), 0 < count <= day.slices.size
  decreases count
  claim range_list(day.shift.clocked.start, day.slices[count - 1].period.span.end)
      .count(time => activity.happens_at(time, day.shift, sheet))
    == day.slices[..count].sum(slice => activity.seconds_in_slice(slice))

  last = day.slices[count - 1]
  span = last.period.span
  prove every time in span.start..span.end {
    activity.happens_at(time, day.shift, sheet) == (activity.seconds_in_slice(last) > 0)
  } by {
    nothing_changes_in(last, activity, time, day, sheet)
  }

  prove range_list(span.start, span.end).count(time => activity.happens_at(time, day.shift, sheet))
    == activity.seconds_in_slice(last)
  if count > 1 { count_by_slices(count - 1, activity, day, sheet) }
}

proof fn count_by_days(activity: Activity, history: History, who: Text, sheet: Sheet) {
  require history.is_true_to(sheet, who), every shift in sheet.shifts { is_possible_shift(shift) }
  claim seconds_spent(activity, who, sheet)
    == history.days.sum(day => day.slices.sum(slice => activity.seconds_in_slice(slice)))

  permutation_sum(
    history.days.map(day => day.shift),
    sheet.shifts_of(who),
    shift => activity.seconds_in(shift, sheet),
  )
  prove every day in history.days {
    activity.seconds_in(day.shift, sheet)
      == day.slices.sum(slice => activity.seconds_in_slice(slice))
  } by {
    count_by_slices(day.slices.size, activity, day, sheet)
  }
}

proof fn one_setup_at_a_time(slice: TimeSlice, day: Day, operations: [Operation]) {
  require slice.is_cut_from(day.shift, day.thresholds, operations),
    are_apart(setup_spans(operations))
  claim slice.operations.count(operation => operation.attention is :setup) <= 1

  span = slice.period.span
  permutation_filter(
    slice.operations,
    overlapping(operations, span),
    operation => operation.attention is :setup,
  )
  prove every operation in overlapping(operations, span) { operation.span.covers(span.start) }

  prove setup_spans(operations).count(setup => setup.covers(span.start)) <= 1
}

proof fn setup_takes_the_slice(job: Text, slice: TimeSlice, rounding: Rounding) {
  require slice.operations.count(operation => operation.attention is :setup) <= 1
  claim work_due(:setup, job, slice.operations, slice, rounding)
    == Activity.setting_up(job).seconds_in_slice(slice)

  if slice.period.duty is :on_duty
      and slice.operations.find_where(operation => operation.attention is :setup) is some(at) {
    prove every i, operation in slice.operations { i == at or operation.attention is not :setup }
  }
}

proof fn setups_take_their_slices(
  job: Text,
  day: Day,
  operations: [Operation],
  rounding: Rounding,
) {
  require are_slices_of(day.slices, day.shift, day.thresholds, operations),
    are_apart(setup_spans(operations))
  claim work_due_in(day.slices, :setup, job, rounding)
    == day.slices.sum(slice => Activity.setting_up(job).seconds_in_slice(slice))

  prove every slice in day.slices {
    work_due(:setup, job, slice.operations, slice, rounding)
      == Activity.setting_up(job).seconds_in_slice(slice)
  } by {
    one_setup_at_a_time(slice, day, operations)
    setup_takes_the_slice(job, slice, rounding)
  }
}

proof fn blame_is_limited(job: Text, day: Day, machinist: Machinist, rush_jobs: Set<Text>) {
  require day.follows_rules(machinist, rush_jobs)
  claim paid_for_others(job, day.lines)
    <= if rush_jobs.has(job) { day.slices.sum(slice => seconds_running(job, slice)) } else { 0 }

  prove day.late.charges.all_distinct(charge => charge.job)

  if day.lines.find_where(line => line.job == job) is some(at) {
    prove every i, line in day.lines { i == at or line.job != job }
  }
}

proof fn sum_by_days(days: [Day], part: fn(OvertimeCharge) -> Int) {
  claim days.flat_map(day => day.lines).sum(part) == days.sum(day => day.lines.sum(part))
}

spec fn is_history_of(history: History, account: Account, sheet: Sheet) -> Bool {
  who = account.machinist.name
  history.is_true_to(sheet, who)
    and history.explains(account)
    and are_apart(setup_spans(sheet.operations_of(who)))
    and every shift in sheet.shifts { is_possible_shift(shift) }
}

proof fn setups_are_whole(job: Text, history: History, account: Account, sheet: Sheet) {
  spec who = account.machinist.name

  require is_history_of(history, account, sheet)

  claim account.labor_on(job).setup_seconds == seconds_spent(:setting_up(job), who, sheet)

  count_by_days(:setting_up(job), history, who, sheet)
  prove every rounding: Rounding {
    every day in history.days {
      work_due_in(day.slices, :setup, job, rounding)
        == day.slices.sum(slice => Activity.setting_up(job).seconds_in_slice(slice))
    }
  } by {
    setups_take_their_slices(job, day, sheet.operations_of(who), rounding)
  }

  prove every rounding: Rounding {
    history.days.sum(day => work_due_in(day.slices, :setup, job, rounding))
      == seconds_spent(:setting_up(job), who, sheet)
  }
}

proof fn tending_is_limited(job: Text, history: History, account: Account, sheet: Sheet) {
  spec who = account.machinist.name

  require is_history_of(history, account, sheet)

  claim account.labor_on(job).tending_seconds <= seconds_spent(:tending(job), who, sheet)

  count_by_days(:tending(job), history, who, sheet)
  prove every day in history.days {
    day.slices.sum(slice => seconds_tended(job, slice))
      == day.slices.sum(slice => Activity.tending(job).seconds_in_slice(slice))
  }

  prove has_no_extra_tending(account.jobs, history.days) by { unfold history.explains(account) }
  sum_same(
    history.days,
    day => day.slices.sum(slice => seconds_tended(job, slice)),
    day => day.slices.sum(slice => Activity.tending(job).seconds_in_slice(slice)),
  )
}

proof fn all_blame_is_limited(job: Text, history: History, account: Account, sheet: Sheet) {
  spec who = account.machinist.name

  require is_history_of(history, account, sheet)

  claim paid_for_others(job, account.overtime)
    <= if sheet.is_rush(job) {
      seconds_spent(:running_in_straight_time(job), who, sheet)
    } else {
      0
    }

  count_by_days(:running_in_straight_time(job), history, who, sheet)
  sum_by_days(history.days, line => if line.job == job {
    max(line.charged_seconds - line.worked_seconds, 0)
  } else {
    0
  })

  prove every day in history.days {
    paid_for_others(job, day.lines)
      <= if sheet.is_rush(job) {
        day.slices.sum(slice => Activity.running_in_straight_time(job).seconds_in_slice(slice))
      } else {
        0
      }
  } by {
    blame_is_limited(job, day, account.machinist, history.rush_jobs)
  }

  prove account.overtime == history.days.flat_map(day => day.lines) by {
    unfold history.explains(account)
  }

  prove paid_for_others(job, account.overtime)
    == history.days.sum(day => paid_for_others(job, day.lines))
  if sheet.is_rush(job) {
    sum_le(
      history.days,
      day => paid_for_others(job, day.lines),
      day => day.slices.sum(
        slice => Activity.running_in_straight_time(job).seconds_in_slice(slice)
      ),
    )
  } else {
    sum_le(history.days, day => paid_for_others(job, day.lines), _ => 0)
  }
}

proof fn kept_by(history: History, account: Account, sheet: Sheet) {
  spec who = account.machinist.name

  require is_history_of(history, account, sheet)

  claim are_kept(account, sheet)

  prove every job: Text { are_kept_for(job, account, sheet) } by {
    setups_are_whole(job, history, account, sheet)
    tending_is_limited(job, history, account, sheet)
    all_blame_is_limited(job, history, account, sheet)
  }

  count_by_days(:paid_overtime, history, who, sheet)
  sum_by_days(history.days, line => line.charged_seconds)
  prove every day in history.days {
    day.lines.sum(line => line.charged_seconds)
      == day.slices.sum(slice => Activity.paid_overtime.seconds_in_slice(slice))
  } by {
    all_overtime_is_charged(day, account.machinist, history.rush_jobs)
  }
}

proof fn all_overtime_is_charged(day: Day, machinist: Machinist, rush_jobs: Set<Text>) {
  require day.follows_rules(machinist, rush_jobs)
  claim day.lines.sum(line => line.charged_seconds)
    == day.slices.sum(slice => Activity.paid_overtime.seconds_in_slice(slice))
}

pub proof fn follow_from_rules(account: Account, sheet: Sheet) {
  spec who = account.machinist.name

  require follows_rules(account, sheet)
  require are_apart(setup_spans(sheet.operations_of(who))),
    every shift in sheet.shifts { is_possible_shift(shift) }

  claim are_kept(account, sheet)

  prove every history: History {
    if history.is_true_to(sheet, who) and history.explains(account) { are_kept(account, sheet) }
  } by {
    kept_by(history, account, sheet)
  }
}
