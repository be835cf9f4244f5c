// The README's rules on which sheets could have happened, written for claims. The code can't call
// any of this.
import ./pay_rules { has_a_week }
import ./sheets { Operation, Policy, Sheet, Shift, setup_spans, tended_spans }
import ./spans { Span, apart_in_any_order, are_apart }

pub spec fn has_known_names(sheet: Sheet) -> Bool {
  sheet.machinists.all_distinct(machinist => machinist.name)
    and sheet.machines.all_distinct(machine => machine.name)
    and sheet.jobs.all_distinct(job => job.name)
    and (every shift in sheet.shifts {
      any machinist in sheet.machinists { machinist.name == shift.machinist }
    })
    and every operation in sheet.operations {
      sheet.machinists.any(machinist => machinist.name == operation.machinist)
        and sheet.machines.any(machine => machine.name == operation.machine)
        and sheet.jobs.any(job => job.name == operation.job)
    }
}

pub spec fn are_booked_apart(operations: [Operation]) -> Bool {
  every machine: Text {
    are_apart(
      operations.filter(operation => operation.machine == machine).map(operation => operation.span)
    )
  }
}

pub spec fn can_be_done_in(setup: Span, shift: Shift) -> Bool {
  setup.is_within(shift.clocked) and not setup.is_covered_by(shift.breaks.map(rest => rest.span))
}

pub spec fn can_be_worked(shifts: [Shift], operations: [Operation], policy: Policy) -> Bool {
  are_apart(shifts.map(shift => shift.clocked))
    and are_apart(shifts.map(shift => shift.paid_span(policy)))
    and are_apart(setup_spans(operations))
    and (every setup in setup_spans(operations) {
      any shift in shifts { can_be_done_in(setup, shift) }
    })
    and every cut in tended_spans(operations) {
      any shift in shifts { cut.overlaps(shift.clocked) }
    }
}

// All that makes a sheet possible, apart from each shift's own times, breaks and week.
pub spec fn can_be_scheduled(sheet: Sheet) -> Bool {
  has_known_names(sheet)
    and (every shift in sheet.shifts { not shift.has_times_a_day_apart() })
    and are_booked_apart(sheet.operations)
    and every machinist in sheet.machinists {
      can_be_worked(
        sheet.shifts_of(machinist.name),
        sheet.operations_of(machinist.name),
        sheet.policy,
      )
    }
}

pub spec fn is_possible_shift(shift: Shift) -> Bool {
  (shift.clocked.start <= shift.scheduled_end or shift.start() == shift.scheduled_end)
    and (if shift.scheduled_start is some(start) { start <= shift.scheduled_end })
    and are_apart(shift.breaks.map(rest => rest.span))
    and every rest in shift.breaks { rest.span.is_within(shift.clocked) }
}

pub spec fn is_possible(sheet: Sheet) -> Bool {
  can_be_scheduled(sheet)
    and every shift in sheet.shifts { is_possible_shift(shift) and has_a_week(shift, sheet.policy) }
}

pub proof fn workable_in_any_order(
  shifts: [Shift],
  reordered: [Shift],
  operations: [Operation],
  policy: Policy,
) {
  require is_permutation(shifts, reordered)
  claim can_be_worked(shifts, operations, policy) == can_be_worked(reordered, operations, policy)

  // Only `are_apart` looks at the order: once for the punches, and once for the pay.
  permutation_map(shifts, reordered, shift => shift.clocked)
  apart_in_any_order(shifts.map(shift => shift.clocked), reordered.map(shift => shift.clocked))
  permutation_map(shifts, reordered, shift => shift.paid_span(policy))
  apart_in_any_order(
    shifts.map(shift => shift.paid_span(policy)),
    reordered.map(shift => shift.paid_span(policy)),
  )
}
