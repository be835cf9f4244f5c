// The harms that a report must never do, stated second by second from the sheet. They don't depend
// on how a shift is sliced or shared, so they're also a check on account_rules and overtime_rules.
part promise_proofs

import ./accounts { Account, OvertimeCharge }
import ./pay_rules { Pay, is_paid_at, pay_at }
import ./sheets { Operation, Policy, Sheet, Shift }

pub spec type Activity =
  | setting_up(Text)
  | tending(Text)
  | running_in_straight_time(Text)
  | needed_in_overtime(Text)
  | needed_in_double_time(Text)
  | paid_as(Pay)

spec fn Activity.happens_at(self, time: Int, shift: Shift, sheet: Sheet) -> Bool {
  running = sheet.operations_of(shift.machinist).filter(operation => operation.span.covers(time))
  is_on_duty = shift.clocked.covers(time)
    and shift.paid_span(sheet.policy).covers(time)
    and not shift.breaks.any(rest => rest.span.covers(time))
  pay = pay_at(time, shift, sheet.shifts_of(shift.machinist), sheet.policy)
  match self {
    :setting_up(job) => is_on_duty and is_set_up(job, running)
    :tending(job) => is_on_duty and is_tended(job, running)
    :running_in_straight_time(job) =>
      is_on_duty and pay is :straight and running.any(operation => operation.job == job)
    :needed_in_overtime(job) =>
      is_on_duty and pay is not :straight and (is_set_up(job, running) or is_tended(job, running))
    :needed_in_double_time(job) =>
      is_on_duty and pay is :double and (is_set_up(job, running) or is_tended(job, running))
    :paid_as(kind) => is_paid_at(time, shift, sheet.policy) and pay == kind
  }
}

spec fn is_set_up(job: Text, running: [Operation]) -> Bool {
  running.any(operation => operation.job == job and operation.attention is :setup)
}

spec fn is_tended(job: Text, running: [Operation]) -> Bool {
  running.any(operation => operation.job == job and operation.attention is :tending(_))
    and not running.any(operation => operation.attention is :setup)
}

spec fn Activity.seconds_in(self, shift: Shift, sheet: Sheet) -> Int {
  extent = shift.extent(sheet.policy)
  range_list(extent.start, extent.end).count(time => @happens_at(time, shift, sheet))
}

spec fn seconds_spent(activity: Activity, machinist: Text, sheet: Sheet) -> Int {
  sheet.shifts_of(machinist).sum(shift => activity.seconds_in(shift, sheet))
}

// A part of what a line is charged for.
spec type Part = whole | double | for_others

spec fn Part.of(self, line: OvertimeCharge) -> Int {
  match self {
    :whole => line.charged_seconds
    :double => line.double_seconds
    :for_others => max(line.charged_seconds - line.worked_seconds, 0)
  }
}

spec fn Part.paid_by(self, job: Text, lines: [OvertimeCharge]) -> Int {
  lines.sum(line => if line.job == job { @of(line) } else { 0 })
}

spec fn are_kept_for(job: Text, account: Account, sheet: Sheet) -> Bool {
  who = account.machinist.name
  labor = account.labor_on(job)

  // It pays for each second of its setups, in full.
  has_whole_setups = labor.setup_seconds == seconds_spent(:setting_up(job), who, sheet)

  // It doesn't pay for another job's setup, for unattended running, for a break or for the night.
  has_no_extra_labor = labor.tending_seconds <= seconds_spent(:tending(job), who, sheet)

  // Only a rush job pays for others' overtime, and for no longer than it ran in straight time.
  most_blame = if sheet.is_rush(job) {
    seconds_spent(:running_in_straight_time(job), who, sheet)
  } else {
    0
  }

  // An ordinary job pays for no more overtime, or double time, than it had the machinist for.
  has_only_its_own = sheet.is_rush(job)
    or (Part.whole.paid_by(job, account.overtime)
        <= seconds_spent(:needed_in_overtime(job), who, sheet)
      and Part.double.paid_by(job, account.overtime)
        <= seconds_spent(:needed_in_double_time(job), who, sheet))

  has_whole_setups
    and has_no_extra_labor
    and Part.for_others.paid_by(job, account.overtime) <= most_blame
    and has_only_its_own
}

// Each paid second is straight time, plain overtime or double time, and a premium on it is charged
// once.
spec fn is_each_second_paid_once(account: Account, sheet: Sheet) -> Bool {
  who = account.machinist.name
  charged = account.overtime.sum(line => line.charged_seconds)
  double = account.overtime.sum(line => line.double_seconds)

  account.paid_seconds - charged == seconds_spent(:paid_as(:straight), who, sheet)
    and charged - double == seconds_spent(:paid_as(:overtime), who, sheet)
    and double == seconds_spent(:paid_as(:double), who, sheet)
}

pub spec fn are_kept(account: Account, sheet: Sheet) -> Bool {
  opaque

  is_each_second_paid_once(account, sheet) and every job: Text { are_kept_for(job, account, sheet) }
}

// The operation's own machinist is clocked in for at least one of its seconds.
pub spec fn has_its_machinist(operation: Operation, sheet: Sheet) -> Bool {
  any shift in sheet.shifts {
    shift.machinist == operation.machinist
      and any time: Int { operation.span.covers(time) and shift.clocked.covers(time) }
  }
}

// Where the grace covers both of a shift's punches, it's paid from its start to its end exactly,
// less the unpaid breaks in that time.
pub proof fn on_time_is_paid_as_scheduled(shift: Shift, policy: Policy) {
  require shift.has_grace_for(shift.clocked.start, shift.start(), policy)
  require shift.has_grace_for(shift.clocked.end, shift.scheduled_end, policy)
  claim every time: Int {
    (shift.extent(policy).covers(time) and is_paid_at(time, shift, policy))
      == (shift.start() <= time < shift.scheduled_end
        and every rest in shift.breaks { rest.is_paid or not rest.span.covers(time) })
  }
}

// A call-in is paid by its punches, however late they are, and none of it is straight time.
pub proof fn call_in_is_all_overtime(shift: Shift, shifts: [Shift], policy: Policy) {
  require shift.start() == shift.scheduled_end
  claim shift.paid_span(policy) == shift.clocked
  claim every time: Int { pay_at(time, shift, shifts, policy) is not :straight }
}
