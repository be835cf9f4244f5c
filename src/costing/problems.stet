pub module

import ./spans { Time }

pub type Kind = machinist | machine | job

// Why a sheet is refused.
pub type Problem =
  | listed_twice(kind: Kind, name: Text)
  | not_listed(kind: Kind, name: Text)
  | shifts_overlap(machinist: Text, at: Time)
  | shift_too_long(machinist: Text, at: Time)
  | shift_ends_before_start(machinist: Text, at: Time)
  | clock_in_after_end(machinist: Text, at: Time)
  | shift_outside_weeks(machinist: Text, at: Time)
  | break_outside_shift(machinist: Text, at: Time)
  | breaks_overlap(machinist: Text, at: Time)
  | setups_overlap(machinist: Text, at: Time)
  | setup_outside_shift(machinist: Text, at: Time)
  | setup_inside_break(machinist: Text, at: Time)
  | tending_outside_shift(machinist: Text, at: Time)
  | machine_double_booked(machine: Text, at: Time)
  | amount_too_large
