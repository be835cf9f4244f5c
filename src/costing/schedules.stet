// Sorts a sheet into each machinist's shifts, and gives each shift its operations.
import ./checks
import ./sheet_rules { can_be_scheduled, can_be_worked }
import ./sheets { Machinist, Operation, Policy, Sheet, Shift }
import ./slices { are_sorted_by_start, operations_during, overlapping }
import ./spans { are_in_order }

// A shift, and its machinist's operations that overlap it.
pub type WorkedShift { pub readonly shift: Shift, pub readonly operations: List<Operation> }
  claim are_sorted_by_start(@operations)

pub data Schedule { machinist: Machinist, worked_shifts: List<WorkedShift> }

// The schedule has the machinist's shifts in order, each with the operations that overlap it.
pub spec fn Schedule.is_made_of(self, shifts: [Shift], operations: [Operation]) -> Bool {
  is_permutation(@worked_shifts.map(worked => worked.shift), shifts)
    and are_in_order(@worked_shifts.map(worked => worked.shift).map(shift => shift.clocked))
    and every worked in @worked_shifts {
      is_permutation(worked.operations, overlapping(operations, worked.shift.clocked))
    }
}

fn of_machinist(
  machinist: Machinist,
  take shifts: List<Shift>,
  take operations: List<Operation>,
  policy: Policy,
) -> Schedule {
  claim if succeeds {
    result.machinist == machinist and result.is_made_of(old shifts, old operations)
  }

  claim succeeds == can_be_worked(old shifts, old operations, policy)

  shifts.sort_by(shift => shift.clocked.start)
  proof sheet_rules.workable_in_any_order(shifts, old shifts, operations, policy)
  checks.check_machinist(machinist.name, shifts, operations, policy)

  // The machine breaks ties, so that the order of the sheet never decides who gets an odd second.
  operations.sort_by(operation => (operation.span.start, operation.machine[..]))
  active = operations_during(shifts.map(shift => shift.clocked), operations)
  prove every during in active { are_sorted_by_start(during) }
  worked_shifts =
    List.filled_by(shifts.size, i => WorkedShift { shift: shifts[i], operations: active[i] })
  prove worked_shifts.map(worked => worked.shift) == shifts

  Schedule { machinist, worked_shifts }
}

// Returns a schedule for each machinist, in the sheet's order.
pub fn of_sheet(sheet: Sheet) -> List<Schedule> {
  claim if succeeds {
    result.size == sheet.machinists.size and every i, machinist in sheet.machinists {
      result[i].machinist == machinist
        and result[i].is_made_of(
          sheet.shifts_of(machinist.name),
          sheet.operations_of(machinist.name),
        )
    }
  }

  claim succeeds == can_be_scheduled(sheet)

  checks.check_sheet(sheet)

  shifts = sheet.shifts.group_by(shift => shift.machinist)
  operations = sheet.operations.group_by(operation => operation.machinist)
  var schedules = List<Schedule>()
  for index, machinist in sheet.machinists {
    // This invariant makes the proof quick and steady.
    invariant schedules.size == index and every i, done in sheet.machinists[..index] {
      schedules[i].machinist == done
        and schedules[i].is_made_of(sheet.shifts_of(done.name), sheet.operations_of(done.name))
        and can_be_worked(sheet.shifts_of(done.name), sheet.operations_of(done.name), sheet.policy)
    }

    name = machinist.name
    prove (shifts.get(name) else []) == sheet.shifts_of(name)
    prove (operations.get(name) else []) == sheet.operations_of(name)
    schedules.push(
      of_machinist(machinist, shifts.get(name) else [], operations.get(name) else [], sheet.policy)
    )
  }

  schedules
}
