// Follows a machinist's paid time through shifts that are too close together to rest between.
import ./pay_rules { carried_into }
import ./schedules { WorkedShift }
import ./sheets { Policy, Shift, seconds_per_hour }
import ./spans { are_in_order }

const longest_gap = seconds_per_hour

pub fn are_in_one_run(shift: Shift, next: Shift, policy: Policy) -> Bool {
  next.paid_span(policy).start - shift.paid_span(policy).end <= longest_gap
}

fn seconds_paid(shift: Shift, policy: Policy) -> Int {
  claim result == shift.paid_seconds(policy)

  paid = shift.paid_span(policy)
  unpaid =
    shift.breaks.sum(rest => if rest.is_paid { 0 } else { rest.span.seconds_shared_with(paid) })
  paid.seconds() - unpaid
}

// Returns, for each shift, the seconds already paid in its run, which count toward double time.
pub fn carried_seconds(worked_shifts: [WorkedShift], policy: Policy) -> List<Int> {
  spec shifts = worked_shifts.map(worked => worked.shift)

  proved require are_in_order(shifts.map(shift => shift.clocked))
  claim result.size == shifts.size
    and every i, shift in shifts { result[i] == carried_into(shift, shifts, policy) }

  var carried = List<Int>()
  for index, worked in worked_shifts {
    proof pay_rules.carried_from_previous(index, shifts, policy)
    if worked_shifts.get(index - 1) is some(previous)
        and are_in_one_run(previous.shift, worked.shift, policy) {
      carried.push(carried[index - 1] + seconds_paid(previous.shift, policy))
    } else {
      carried.push(0)
    }
  }

  carried
}
