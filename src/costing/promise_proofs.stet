// Proves that an account which follows the rules keeps the promises.
part of promises

import ./account_rules {
  CostedShift, History, follows_rules, has_no_extra_tending, seconds_tended, work_due, work_due_in,
}
import ./accounts { stage_is_charged }
import ./overtime_rules { overtime_needed, paid_overtime, seconds_needed, seconds_running }
import ./shares { Rounding }
import ./sheet_rules { is_possible_shift }
import ./sheets { Machinist, Policy, setup_spans }
import ./slices { TimeSlice, are_slices_of, overlapping }
import ./spans { Span, are_apart }
import ./thresholds { Stage }

spec fn Activity.seconds_in_slice(self, slice: TimeSlice) -> Int {
  match self {
    :setting_up(job) => if slice.period.duty is :on_duty
        and slice.operations.any(
          operation => operation.job == job and operation.attention is :setup
        ) {
      slice.period.span.seconds()
    } else {
      0
    }
    :tending(job) => seconds_tended(job, slice)
    :running_in_straight_time(job) => seconds_running(job, slice)
    :needed_in_overtime(job) => if slice.stage is :straight {
      0
    } else {
      seconds_needed(job, slice)
    }
    :needed_in_double_time(job) => if pay_in(slice) is :double {
      seconds_needed(job, slice)
    } else {
      0
    }
    :paid_as(kind) => if pay_in(slice) == kind { slice.period.paid_seconds() } else { 0 }
  }
}

spec fn pay_in(slice: TimeSlice) -> Pay {
  if slice.stage is :straight { :straight } else if slice.is_double { :double } else { :overtime }
}

spec fn Activity.seconds_in_slices(self, slices: [TimeSlice]) -> Int {
  slices.sum(slice => @seconds_in_slice(slice))
}

proof fn pay_is_the_slices(slice: TimeSlice, time: Int, costed: CostedShift, sheet: Sheet) {
  require costed.is_true_to(sheet), costed.slices.has(slice), slice.period.span.covers(time)
  claim pay_in(slice)
    == pay_at(time, costed.shift, sheet.shifts_of(costed.shift.machinist), sheet.policy)

  prove costed.shift.extent(sheet.policy).covers(time)
}

proof fn nothing_changes_in(
  slice: TimeSlice,
  activity: Activity,
  time: Int,
  costed: CostedShift,
  sheet: Sheet,
) {
  require costed.is_true_to(sheet), is_possible_shift(costed.shift)
  require costed.slices.has(slice), slice.period.span.covers(time)
  claim activity.seconds_in_slice(slice)
    == if activity.happens_at(time, costed.shift, sheet) { slice.period.span.seconds() } else { 0 }

  running =
    sheet.operations_of(costed.shift.machinist).filter(operation => operation.span.covers(time))
  prove if costed.shift.clocked.covers(time) {
    every operation in running { slice.operations.has(operation) }
  }

  prove every operation in slice.operations { running.has(operation) }
  pay_is_the_slices(slice, time, costed, sheet)

  // These steps make the proof quick and steady.
  prove (slice.period.duty is :on_duty)
    == (costed.shift.clocked.covers(time)
      and costed.shift.paid_span(sheet.policy).covers(time)
      and not costed.shift.breaks.any(rest => rest.span.covers(time)))
  prove is_paid_at(time, costed.shift, sheet.policy) == (slice.period.duty is not :off_duty_unpaid)
  prove activity.seconds_in_slice(slice)
      == if activity.happens_at(time, costed.shift, sheet) {
        slice.period.span.seconds()
      } else {
        0
      } by {
    cases activity
  }
}

proof fn count_by_slices(count: Int, activity: Activity, costed: CostedShift, sheet: Sheet) {
  require costed.is_true_to(sheet), is_possible_shift(costed.shift), 0 < count <= costed.slices.size
  decreases count
  claim range_list(
    costed.shift.extent(sheet.policy).start,
    costed.slices[count - 1].period.span.end,
  ).count(time => activity.happens_at(time, costed.shift, sheet))
    == costed.slices[..count].sum(slice => activity.seconds_in_slice(slice))

  last = costed.slices[count - 1]
  span = last.period.span
  prove every time in span.start..span.end {
    activity.happens_at(time, costed.shift, sheet) == (activity.seconds_in_slice(last) > 0)
  } by {
    nothing_changes_in(last, activity, time, costed, sheet)
  }

  prove range_list(span.start, span.end)
      .count(time => activity.happens_at(time, costed.shift, sheet))
    == activity.seconds_in_slice(last)
  if count > 1 { count_by_slices(count - 1, activity, costed, sheet) }
}

proof fn count_by_shifts(activity: Activity, history: History, who: Text, sheet: Sheet) {
  require history.is_true_to(sheet, who), every shift in sheet.shifts { is_possible_shift(shift) }
  claim seconds_spent(activity, who, sheet)
    == history.costed_shifts.sum(costed => activity.seconds_in_slices(costed.slices))

  permutation_sum(
    history.costed_shifts.map(costed => costed.shift),
    sheet.shifts_of(who),
    shift => activity.seconds_in(shift, sheet),
  )
  prove every costed in history.costed_shifts {
    activity.seconds_in(costed.shift, sheet)
      == costed.slices.sum(slice => activity.seconds_in_slice(slice))
  } by {
    count_by_slices(costed.slices.size, activity, costed, sheet)
  }
}

proof fn fewer_setups_nearby(operations: [Operation], span: Span, time: Int) {
  claim setup_spans(overlapping(operations, span)).count(setup => setup.covers(time))
    <= setup_spans(operations).count(setup => setup.covers(time))

  if operations.size > 0 {
    fewer_setups_nearby(operations[..operations.size - 1], span, time)
  }
}

proof fn setups_cover_the_start(operations: [Operation], span: Span) {
  require every operation in overlapping(operations, span) { operation.span.covers(span.start) }
  claim overlapping(operations, span).count(operation => operation.attention is :setup)
    <= setup_spans(operations).count(setup => setup.covers(span.start))

  if operations.size > 0 {
    setups_cover_the_start(operations[..operations.size - 1], span)
  }
}

proof fn one_setup_at_a_time(slice: TimeSlice, costed: CostedShift, operations: [Operation]) {
  spec nearby = overlapping(operations, costed.shift.clocked)

  require slice.is_true_to(costed.thresholds, nearby), are_apart(setup_spans(operations))

  claim slice.operations.count(operation => operation.attention is :setup) <= 1

  span = slice.period.span
  prove setup_spans(operations).count(setup => setup.covers(span.start)) <= 1
  fewer_setups_nearby(operations, costed.shift.clocked, span.start)
  setups_cover_the_start(nearby, span)
}

proof fn setup_takes_the_slice(job: Text, slice: TimeSlice, rounding: Rounding) {
  require slice.operations.count(operation => operation.attention is :setup) <= 1
  claim work_due(:setup, job, slice.operations, slice, rounding)
    == Activity.setting_up(job).seconds_in_slice(slice)

  if slice.period.duty is :on_duty
      and slice.operations.find_where(operation => operation.attention is :setup) is some(at) {
    prove every i, operation in slice.operations { i == at or operation.attention is not :setup }
  }
}

proof fn setups_take_their_slices(
  job: Text,
  costed: CostedShift,
  policy: Policy,
  operations: [Operation],
  rounding: Rounding,
) {
  require are_slices_of(
    costed.slices,
    costed.shift,
    policy,
    costed.thresholds,
    overlapping(operations, costed.shift.clocked),
  ),
    are_apart(setup_spans(operations))
  claim work_due_in(costed.slices, :setup, job, rounding)
    == costed.slices.sum(slice => Activity.setting_up(job).seconds_in_slice(slice))

  prove every slice in costed.slices {
    work_due(:setup, job, slice.operations, slice, rounding)
      == Activity.setting_up(job).seconds_in_slice(slice)
  } by {
    one_setup_at_a_time(slice, costed, operations)
    setup_takes_the_slice(job, slice, rounding)
  }
}

// The activity whose seconds a job never pays for more than.
spec fn Part.limit(self, job: Text) -> Activity {
  match self {
    :whole => :needed_in_overtime(job)
    :double => :needed_in_double_time(job)
    :for_others => :running_in_straight_time(job)
  }
}

proof fn stage_is_limited(
  job: Text,
  costed: CostedShift,
  stage: Stage,
  machinist: Machinist,
  rush_jobs: Set<Text>,
) {
  spec lines = if stage is :early { costed.early_lines } else { costed.late_lines }
  spec double = overtime_needed(job, costed.slices, stage, is_double: true)
  spec plain = overtime_needed(job, costed.slices, stage, is_double: false)

  require costed.follows_rules(machinist, rush_jobs), stage is not :straight

  claim Part.for_others.paid_by(job, lines)
    <= if stage is :late and rush_jobs.has(job) {
      costed.slices.sum(slice => seconds_running(job, slice))
    } else {
      0
    }

  claim rush_jobs.has(job)
    or (Part.double.paid_by(job, lines) <= double
      and Part.whole.paid_by(job, lines) <= plain + double)

  overtime = if stage is :early { costed.early } else { costed.late }
  prove overtime.charges.all_distinct(charge => charge.job)

  if lines.find_where(line => line.job == job) is some(at) {
    prove every i, line in lines { i == at or line.job != job }
  }
}

proof fn pricing_keeps_seconds(
  job: Text,
  part: Part,
  costed: CostedShift,
  machinist: Machinist,
  rush_jobs: Set<Text>,
) {
  require costed.follows_rules(machinist, rush_jobs)
  claim part.paid_by(job, costed.lines)
    == part.paid_by(job, costed.early_lines) + part.paid_by(job, costed.late_lines)

  prove costed.lines.map(line => if line.job == job { part.of(line) } else { 0 })
    == (costed.early_lines + costed.late_lines).map(line => if line.job == job {
      part.of(line)
    } else {
      0
    })
}

proof fn shift_is_limited(
  job: Text,
  part: Part,
  costed: CostedShift,
  machinist: Machinist,
  rush_jobs: Set<Text>,
) {
  require costed.follows_rules(machinist, rush_jobs), part is :for_others or not rush_jobs.has(job)
  claim part.paid_by(job, costed.lines)
    <= if part is :for_others and not rush_jobs.has(job) {
      0
    } else {
      part.limit(job).seconds_in_slices(costed.slices)
    }

  pricing_keeps_seconds(job, part, costed, machinist, rush_jobs)
  stage_is_limited(job, costed, :early, machinist, rush_jobs)
  stage_is_limited(job, costed, :late, machinist, rush_jobs)
  needed_by_stages(job, costed.slices)
}

proof fn needed_by_stages(job: Text, slices: [TimeSlice]) {
  spec double =
    overtime_needed(job, slices, :early, true) + overtime_needed(job, slices, :late, true)
  spec plain =
    overtime_needed(job, slices, :early, false) + overtime_needed(job, slices, :late, false)

  claim Activity.needed_in_double_time(job).seconds_in_slices(slices) == double
  claim Activity.needed_in_overtime(job).seconds_in_slices(slices) == plain + double

  if slices.size > 0 { needed_by_stages(job, slices[..slices.size - 1]) }
}

proof fn sum_by_shifts(costed_shifts: [CostedShift], part: fn(OvertimeCharge) -> Int) {
  claim costed_shifts.flat_map(costed => costed.lines).sum(part)
    == costed_shifts.sum(costed => costed.lines.sum(part))
}

spec fn is_history_of(history: History, account: Account, sheet: Sheet) -> Bool {
  who = account.machinist.name
  history.is_true_to(sheet, who)
    and history.explains(account)
    and are_apart(setup_spans(sheet.operations_of(who)))
    and every shift in sheet.shifts { is_possible_shift(shift) }
}

proof fn setups_are_whole(job: Text, history: History, account: Account, sheet: Sheet) {
  spec who = account.machinist.name

  require is_history_of(history, account, sheet)

  claim account.labor_on(job).setup_seconds == seconds_spent(:setting_up(job), who, sheet)

  count_by_shifts(:setting_up(job), history, who, sheet)
  prove every rounding: Rounding {
    every costed in history.costed_shifts {
      work_due_in(costed.slices, :setup, job, rounding)
        == costed.slices.sum(slice => Activity.setting_up(job).seconds_in_slice(slice))
    }
  } by {
    setups_take_their_slices(job, costed, sheet.policy, sheet.operations_of(who), rounding)
  }

  prove every rounding: Rounding {
    history.costed_shifts.sum(costed => work_due_in(costed.slices, :setup, job, rounding))
      == seconds_spent(:setting_up(job), who, sheet)
  }
}

proof fn tending_is_limited(job: Text, history: History, account: Account, sheet: Sheet) {
  spec who = account.machinist.name

  require is_history_of(history, account, sheet)

  claim account.labor_on(job).tending_seconds <= seconds_spent(:tending(job), who, sheet)

  count_by_shifts(:tending(job), history, who, sheet)
  prove every costed in history.costed_shifts {
    costed.slices.sum(slice => seconds_tended(job, slice))
      == costed.slices.sum(slice => Activity.tending(job).seconds_in_slice(slice))
  }

  prove has_no_extra_tending(account.jobs, history.costed_shifts) by {
    unfold history.explains(account)
  }

  sum_same(
    history.costed_shifts,
    costed => costed.slices.sum(slice => seconds_tended(job, slice)),
    costed => costed.slices.sum(slice => Activity.tending(job).seconds_in_slice(slice)),
  )
}

proof fn charges_are_limited(
  job: Text,
  part: Part,
  history: History,
  account: Account,
  sheet: Sheet,
) {
  spec who = account.machinist.name
  spec is_never_paid = part is :for_others and not sheet.is_rush(job)

  require is_history_of(history, account, sheet), part is :for_others or not sheet.is_rush(job)

  claim part.paid_by(job, account.overtime)
    <= if is_never_paid { 0 } else { seconds_spent(part.limit(job), who, sheet) }

  count_by_shifts(part.limit(job), history, who, sheet)
  sum_by_shifts(history.costed_shifts, line => if line.job == job { part.of(line) } else { 0 })

  prove every costed in history.costed_shifts {
    part.paid_by(job, costed.lines)
      <= if is_never_paid { 0 } else { part.limit(job).seconds_in_slices(costed.slices) }
  } by {
    shift_is_limited(job, part, costed, account.machinist, history.rush_jobs)
  }

  prove account.overtime == history.costed_shifts.flat_map(costed => costed.lines) by {
    unfold history.explains(account)
  }

  prove part.paid_by(job, account.overtime)
    == history.costed_shifts.sum(costed => part.paid_by(job, costed.lines))
  if is_never_paid {
    sum_le(history.costed_shifts, costed => part.paid_by(job, costed.lines), _ => 0)
  } else {
    sum_le(
      history.costed_shifts,
      costed => part.paid_by(job, costed.lines),
      costed => part.limit(job).seconds_in_slices(costed.slices),
    )
  }
}

proof fn paid_by_stages(slices: [TimeSlice]) {
  spec double = paid_overtime(slices, :early, true) + paid_overtime(slices, :late, true)
  spec plain = paid_overtime(slices, :early, false) + paid_overtime(slices, :late, false)

  claim Activity.paid_as(:double).seconds_in_slices(slices) == double
  claim Activity.paid_as(:overtime).seconds_in_slices(slices) == plain
  claim Activity.paid_as(:straight).seconds_in_slices(slices) + plain + double
    == slices.sum(slice => slice.period.paid_seconds())

  if slices.size > 0 { paid_by_stages(slices[..slices.size - 1]) }
}

proof fn shift_is_paid_once(costed: CostedShift, machinist: Machinist, rush_jobs: Set<Text>) {
  spec charged = costed.lines.sum(line => line.charged_seconds)
  spec double = costed.lines.sum(line => line.double_seconds)

  require costed.follows_rules(machinist, rush_jobs)

  claim costed.slices.sum(slice => slice.period.paid_seconds()) - charged
    == Activity.paid_as(:straight).seconds_in_slices(costed.slices)
  claim charged - double == Activity.paid_as(:overtime).seconds_in_slices(costed.slices)
  claim double == Activity.paid_as(:double).seconds_in_slices(costed.slices)

  unpriced = costed.early_lines + costed.late_lines
  prove costed.lines.map(line => line.charged_seconds) == unpriced.map(line => line.charged_seconds)
  paid_by_stages(costed.slices)
  stage_is_charged(costed.early, costed.slices, :early, rush_jobs)
  stage_is_charged(costed.late, costed.slices, :late, rush_jobs)
  sum_join(costed.early_lines, costed.late_lines, line => line.charged_seconds)
  sum_join(costed.early_lines, costed.late_lines, line => line.double_seconds)
}

proof fn all_is_paid_once(history: History, account: Account, sheet: Sheet) {
  spec who = account.machinist.name

  require is_history_of(history, account, sheet)

  claim is_each_second_paid_once(account, sheet)

  // Each kind of pay is counted by slices, and then matched with the lines a shift at a time.
  count_by_shifts(:paid_as(:straight), history, who, sheet)
  count_by_shifts(:paid_as(:overtime), history, who, sheet)
  count_by_shifts(:paid_as(:double), history, who, sheet)
  sum_by_shifts(history.costed_shifts, line => line.charged_seconds)
  sum_by_shifts(history.costed_shifts, line => line.double_seconds)
  shifts_are_paid_once(history.costed_shifts, account.machinist, history.rush_jobs)
}

proof fn shifts_are_paid_once(
  costed_shifts: [CostedShift],
  machinist: Machinist,
  rush_jobs: Set<Text>,
) {
  spec charged = costed_shifts.sum(costed => costed.lines.sum(line => line.charged_seconds))
  spec double = costed_shifts.sum(costed => costed.lines.sum(line => line.double_seconds))

  require every costed in costed_shifts { costed.follows_rules(machinist, rush_jobs) }

  claim costed_shifts.sum(costed => costed.slices.sum(slice => slice.period.paid_seconds()))
      - charged
    == costed_shifts.sum(costed => Activity.paid_as(:straight).seconds_in_slices(costed.slices))
  claim charged - double
    == costed_shifts.sum(costed => Activity.paid_as(:overtime).seconds_in_slices(costed.slices))
  claim double
    == costed_shifts.sum(costed => Activity.paid_as(:double).seconds_in_slices(costed.slices))

  if costed_shifts.last() is some(last) {
    shift_is_paid_once(last, machinist, rush_jobs)
    shifts_are_paid_once(costed_shifts[..costed_shifts.size - 1], machinist, rush_jobs)
  }
}

proof fn kept_by(history: History, account: Account, sheet: Sheet) {
  require is_history_of(history, account, sheet)
  claim are_kept(account, sheet)

  prove every job: Text { are_kept_for(job, account, sheet) } by {
    setups_are_whole(job, history, account, sheet)
    tending_is_limited(job, history, account, sheet)
    charges_are_limited(job, :for_others, history, account, sheet)
    if not sheet.is_rush(job) {
      charges_are_limited(job, :whole, history, account, sheet)
      charges_are_limited(job, :double, history, account, sheet)
    }
  }

  all_is_paid_once(history, account, sheet)
}

pub proof fn follow_from_rules(account: Account, sheet: Sheet) {
  spec who = account.machinist.name

  require follows_rules(account, sheet)
  require are_apart(setup_spans(sheet.operations_of(who))),
    every shift in sheet.shifts { is_possible_shift(shift) }

  claim are_kept(account, sheet)

  prove every history: History {
    if history.is_true_to(sheet, who) and history.explains(account) { are_kept(account, sheet) }
  } by {
    kept_by(history, account, sheet)
  }
}
