// Follows a machinist's paid time through shifts that are too close together to rest between.
import ./pay_rules { carried_into }
import ./periods
import ./schedules { WorkedShift }
import ./sheet_rules { is_possible_shift }
import ./sheets { Policy, seconds_per_hour }
import ./spans { are_in_order }

const longest_gap = seconds_per_hour

// Returns, for each shift, the seconds already paid in its run, which count toward double time.
pub fn carried_seconds(worked_shifts: [WorkedShift], policy: Policy) -> List<Int> {
  spec shifts = worked_shifts.map(worked => worked.shift)

  proved require are_in_order(shifts.map(shift => shift.clocked))
  claim if every shift in shifts { is_possible_shift(shift) } { succeeds }
  claim if succeeds {
    result.size == shifts.size
      and every i, shift in shifts { result[i] == carried_into(shift, shifts, policy) }
  }

  var carried = List<Int>()
  for index, worked in worked_shifts {
    proof pay_rules.carried_from_previous(index, shifts, policy)
    if worked_shifts.get(index - 1) is some(previous)
        and worked.shift.paid_span(policy).start - previous.shift.paid_span(policy).end
          <= longest_gap {
      paid = periods.of_shift(previous.shift, policy).sum(period => period.paid_seconds())
      carried.push(carried[index - 1] + paid)
    } else {
      carried.push(0)
    }
  }

  carried
}
