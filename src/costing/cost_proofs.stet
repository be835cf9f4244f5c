// Lemmas for the claims in costs.stet.
part of costs

import ./account_rules { operations_in }
import ./slices { are_slices_of, order_changes_nothing }

proof fn schedules_have_the_shifts(sheet: Sheet, scheduled: [Schedule]) {
  require every shift in sheet.shifts {
    any machinist in sheet.machinists { machinist.name == shift.machinist }
  }

  require scheduled.size == sheet.machinists.size
  require every i, machinist in sheet.machinists {
    is_permutation(scheduled[i].workdays.map(day => day.shift), sheet.shifts_of(machinist.name))
  }

  claim every schedule in scheduled {
    every day in schedule.workdays { sheet.shifts.has(day.shift) }
  }

  claim every shift in sheet.shifts {
    any schedule in scheduled {
      any day in schedule.workdays { day.shift == shift }
    }
  }
}

proof fn history_is_the_sheets(history: History, schedule: Schedule, sheet: Sheet) {
  spec name = schedule.machinist.name

  require schedule.is_made_of(sheet.shifts_of(name), sheet.operations_of(name))
  require are_days_of(
    history.days,
    schedule.workdays,
    schedule.workdays.map(day => day.shift),
    sheet.policy,
  )
  require every job: Text { history.rush_jobs.has(job) == sheet.is_rush(job) }

  claim history.is_true_to(sheet, name)

  prove history.days.map(day => day.shift) == schedule.workdays.map(day => day.shift)
  prove every day in history.days {
    pay_rules.are_thresholds_among(day.thresholds, day.shift, sheet.shifts_of(name), sheet.policy)
  } by {
    pay_rules.counts_in_any_order(
      day.shift,
      schedule.workdays.map(workday => workday.shift),
      sheet.shifts_of(name),
      sheet.policy,
    )
  }

  prove every i, day in history.days {
    are_slices_of(
      day.slices,
      day.shift,
      sheet.policy,
      day.thresholds,
      operations_in(day.shift, sheet),
    )
  } by {
    prove every slice in day.slices {
      slice.is_cut_from(day.shift, sheet.policy, day.thresholds, operations_in(day.shift, sheet))
    } by {
      order_changes_nothing(
        slice,
        day.thresholds,
        schedule.workdays[i].operations,
        operations_in(day.shift, sheet),
      )
    }
  }
}

proof fn pay_is_part_of_cost(sheet: Sheet, index: Int, shifts: [Shift]) {
  require 0 <= index < sheet.machinists.size

  spec machinist = sheet.machinists[index]

  require is_permutation(shifts, sheet.shifts_of(machinist.name))

  claim most_pay(machinist, shifts, sheet.policy)
    == most_pay(machinist, sheet.shifts_of(machinist.name), sheet.policy)
  claim most_pay(machinist, shifts, sheet.policy) <= most_cost(sheet)
}

proof fn tending_has_its_machinist(sheet: Sheet, operation: Operation) {
  require can_be_scheduled(sheet), sheet.operations.has(operation)
  claim if operation.attention is :tending(_) { promises.has_its_machinist(operation, sheet) }

  if operation.attention is :tending(_) {
    (who, cut) = (operation.machinist, operation.span)
    prove sheet.operations_of(who).has(operation)
    prove sheets.tended_spans(sheet.operations_of(who)).has(cut)
    prove any shift in sheet.shifts_of(who) { cut.overlaps(shift.clocked) }
    prove any shift in sheet.shifts {
      first = max(cut.start, shift.clocked.start)
      shift.machinist == who and cut.covers(first) and shift.clocked.covers(first)
    }
  }
}
