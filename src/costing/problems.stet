import ./spans { Time }

// Why a sheet is refused.
pub type Problem =
  | break_outside_shift(machinist: Text, at: Time)
  | breaks_overlap(machinist: Text, at: Time)
