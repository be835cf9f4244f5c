// Lemmas for the claims in costs.stet.
part of costs

import ./account_rules { operations_in }
import ./slices { are_slices_of, order_changes_nothing }

proof fn schedules_have_the_shifts(sheet: Sheet, scheduled: [Schedule]) {
  require every shift in sheet.shifts {
    any machinist in sheet.machinists { machinist.name == shift.machinist }
  }

  require scheduled.size == sheet.machinists.size
  require every i, machinist in sheet.machinists {
    is_permutation(
      scheduled[i].worked_shifts.map(worked => worked.shift),
      sheet.shifts_of(machinist.name),
    )
  }

  claim every schedule in scheduled {
    every worked in schedule.worked_shifts { sheet.shifts.has(worked.shift) }
  }

  claim every shift in sheet.shifts {
    any schedule in scheduled {
      any worked in schedule.worked_shifts { worked.shift == shift }
    }
  }
}

proof fn paid_time_is_the_sheets(schedule: Schedule, sheet: Sheet) {
  spec name = schedule.machinist.name

  require schedule.is_made_of(sheet.shifts_of(name), sheet.operations_of(name))

  claim schedule.worked_shifts.sum(worked => worked.shift.paid_seconds(sheet.policy))
    == sheet.paid_seconds(name)

  shifts = schedule.worked_shifts.map(worked => worked.shift)
  permutation_sum(shifts, sheet.shifts_of(name), shift => shift.paid_seconds(sheet.policy))
}

proof fn history_is_the_sheets(history: History, schedule: Schedule, sheet: Sheet) {
  spec name = schedule.machinist.name

  require schedule.is_made_of(sheet.shifts_of(name), sheet.operations_of(name))
  require are_costed_from(
    history.costed_shifts,
    schedule.worked_shifts,
    schedule.worked_shifts.map(worked => worked.shift),
    sheet.policy,
  )
  require every job: Text { history.rush_jobs.has(job) == sheet.is_rush(job) }

  claim history.is_true_to(sheet, name)

  prove history.costed_shifts.map(costed => costed.shift)
    == schedule.worked_shifts.map(worked => worked.shift)
  prove every costed in history.costed_shifts {
    pay_rules.are_thresholds_among(
      costed.thresholds,
      costed.shift,
      sheet.shifts_of(name),
      sheet.policy,
    )
  } by {
    pay_rules.counts_in_any_order(
      costed.shift,
      schedule.worked_shifts.map(worked => worked.shift),
      sheet.shifts_of(name),
      sheet.policy,
    )
  }

  prove every i, costed in history.costed_shifts {
    are_slices_of(
      costed.slices,
      costed.shift,
      sheet.policy,
      costed.thresholds,
      operations_in(costed.shift, sheet),
    )
  } by {
    prove every slice in costed.slices {
      slice.is_cut_from(
        costed.shift,
        sheet.policy,
        costed.thresholds,
        operations_in(costed.shift, sheet),
      )
    } by {
      order_changes_nothing(
        slice,
        costed.thresholds,
        schedule.worked_shifts[i].operations,
        operations_in(costed.shift, sheet),
      )
    }
  }
}

proof fn pay_is_part_of_cost(sheet: Sheet, index: Int, shifts: [Shift]) {
  require 0 <= index < sheet.machinists.size

  spec machinist = sheet.machinists[index]

  require is_permutation(shifts, sheet.shifts_of(machinist.name))

  claim most_pay(machinist, shifts, sheet.policy)
    == most_pay(machinist, sheet.shifts_of(machinist.name), sheet.policy)
  claim most_pay(machinist, shifts, sheet.policy) <= most_cost(sheet)
}

proof fn tending_has_its_machinist(sheet: Sheet, operation: Operation) {
  require can_be_scheduled(sheet), sheet.operations.has(operation)
  claim if operation.attention is :tending(_) { promises.has_its_machinist(operation, sheet) }

  if operation.attention is :tending(_) {
    (who, cut) = (operation.machinist, operation.span)
    prove sheet.operations_of(who).has(operation)
    prove sheets.tended_spans(sheet.operations_of(who)).has(cut)
    prove any shift in sheet.shifts_of(who) { cut.overlaps(shift.clocked) }
    prove any shift in sheet.shifts {
      first = max(cut.start, shift.clocked.start)
      shift.machinist == who and cut.covers(first) and shift.clocked.covers(first)
    }
  }
}

// What `is_account_of` says in terms of a schedule holds in terms of the sheet.
proof fn accounts_are_the_sheets(sheet: Sheet, scheduled: [Schedule], rush_jobs: Set<Text>) {
  require every job: Text { rush_jobs.has(job) == sheet.is_rush(job) }
  require scheduled.size == sheet.machinists.size
  require every i, machinist in sheet.machinists {
    scheduled[i].machinist == machinist
      and scheduled[i].is_made_of(
        sheet.shifts_of(machinist.name),
        sheet.operations_of(machinist.name),
      )
  }

  claim every schedule in scheduled {
    every history: History {
      if identical(history.rush_jobs, rush_jobs)
          and are_costed_from(
            history.costed_shifts,
            schedule.worked_shifts,
            schedule.worked_shifts.map(worked => worked.shift),
            sheet.policy,
          ) {
        history.is_true_to(sheet, schedule.machinist.name)
      }
    }
  } by {
    history_is_the_sheets(history, schedule, sheet)
  }

  claim every i, schedule in scheduled {
    most_pay(schedule.machinist, schedule.worked_shifts.map(worked => worked.shift), sheet.policy)
        == most_pay(schedule.machinist, sheet.shifts_of(schedule.machinist.name), sheet.policy)
      and most_pay(
        schedule.machinist,
        schedule.worked_shifts.map(worked => worked.shift),
        sheet.policy,
      ) <= most_cost(sheet)
  } by {
    pay_is_part_of_cost(sheet, i, schedule.worked_shifts.map(worked => worked.shift))
  }

  claim every schedule in scheduled {
    every rows: Map<Span, PaidTime> {
      if are_weeks_of(rows, schedule.worked_shifts.map(worked => worked.shift), sheet.policy) {
        are_weeks_of(rows, sheet.shifts_of(schedule.machinist.name), sheet.policy)
      }
    }
  } by {
    pay_rules.weeks_in_any_order(
      rows,
      schedule.worked_shifts.map(worked => worked.shift),
      sheet.shifts_of(schedule.machinist.name),
      sheet.policy,
    )
  }

  claim every schedule in scheduled {
    schedule.worked_shifts.sum(worked => worked.shift.paid_seconds(sheet.policy))
      == sheet.paid_seconds(schedule.machinist.name)
  } by {
    paid_time_is_the_sheets(schedule, sheet)
  }
}

proof fn promises_are_kept(staff: [Account], sheet: Sheet) {
  require is_possible(sheet)
  require every account in staff {
    sheet.machinists.has(account.machinist) and follows_rules(account, sheet)
  }

  claim every account in staff { promises.are_kept(account, sheet) } by {
    promises.follow_from_rules(account, sheet)
  }

  claim every operation in sheet.operations {
    if operation.attention is :tending(_) { promises.has_its_machinist(operation, sheet) }
  } by {
    tending_has_its_machinist(sheet, operation)
  }
}
