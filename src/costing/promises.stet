// The harms that a report must never do, stated second by second from the sheet. They don't depend
// on how a shift is sliced or shared, so they're also a check on account_rules and overtime_rules.
part promise_proofs

import ./accounts { Account, OvertimeCharge }
import ./pay_rules { is_paid_at, pay_at }
import ./sheets { Operation, Sheet, Shift }

pub spec type Activity =
  | setting_up(Text)
  | tending(Text)
  | running_in_straight_time(Text)
  | paid_overtime
  | paid_double

spec fn Activity.happens_at(self, time: Int, shift: Shift, sheet: Sheet) -> Bool {
  running = sheet.operations_of(shift.machinist).filter(operation => operation.span.covers(time))
  is_on_duty = not shift.breaks.any(rest => rest.span.covers(time))
  pay = pay_at(time, shift, sheet.shifts_of(shift.machinist), sheet.policy)
  match self {
    :setting_up(job) => is_on_duty
      and running.any(operation => operation.job == job and operation.attention is :setup)
    :tending(job) => is_on_duty
      and running.any(operation => operation.job == job and operation.attention is :tending(_))
      and not running.any(operation => operation.attention is :setup)
    :running_in_straight_time(job) =>
      is_on_duty and pay is :straight and running.any(operation => operation.job == job)
    :paid_overtime => is_paid_at(time, shift) and pay is not :straight
    :paid_double => is_paid_at(time, shift) and pay is :double
  }
}

spec fn Activity.seconds_in(self, shift: Shift, sheet: Sheet) -> Int {
  range_list(shift.clocked.start, shift.clocked.end).count(time => @happens_at(time, shift, sheet))
}

spec fn seconds_spent(activity: Activity, machinist: Text, sheet: Sheet) -> Int {
  sheet.shifts_of(machinist).sum(shift => activity.seconds_in(shift, sheet))
}

spec fn paid_for_others(job: Text, lines: [OvertimeCharge]) -> Int {
  lines.sum(line => if line.job == job {
    max(line.charged_seconds - line.worked_seconds, 0)
  } else {
    0
  })
}

spec fn are_kept_for(job: Text, account: Account, sheet: Sheet) -> Bool {
  who = account.machinist.name
  labor = account.labor_on(job)

  // It pays for each second of its setups, in full.
  has_whole_setups = labor.setup_seconds == seconds_spent(:setting_up(job), who, sheet)

  // It doesn't pay for another job's setup, for unattended running, for a break or for the night.
  has_no_extra_labor = labor.tending_seconds <= seconds_spent(:tending(job), who, sheet)

  // Only a rush job pays for others' overtime, and for no longer than it ran in straight time.
  most_blame = if sheet.is_rush(job) {
    seconds_spent(:running_in_straight_time(job), who, sheet)
  } else {
    0
  }

  has_whole_setups and has_no_extra_labor and paid_for_others(job, account.overtime) <= most_blame
}

pub spec fn are_kept(account: Account, sheet: Sheet) -> Bool {
  opaque

  // Each paid second that isn't straight time is charged once, and as double time just if it is.
  account.overtime.sum(line => line.charged_seconds)
      == seconds_spent(:paid_overtime, account.machinist.name, sheet)
    and account.overtime.sum(line => line.double_seconds)
      == seconds_spent(:paid_double, account.machinist.name, sheet)
    and every job: Text { are_kept_for(job, account, sheet) }
}

// The operation's own machinist is clocked in for at least one of its seconds.
pub spec fn has_its_machinist(operation: Operation, sheet: Sheet) -> Bool {
  any shift in sheet.shifts {
    shift.machinist == operation.machinist
      and any time: Int { operation.span.covers(time) and shift.clocked.covers(time) }
  }
}
