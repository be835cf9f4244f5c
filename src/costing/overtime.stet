// Works out which jobs caused a shift's overtime.
import ./charges { Charge, charges_for, settle_double, still_settled }
import ./delays { delays_at_shift_end }
import ./job_seconds { add_seconds }
import ./overtime_rules { Findings, is_overtime_of }
import ./overtime_worked { overtime_worked }
import ./slices { TimeSlice }
import ./thresholds { Stage }

// `idle` is the overtime in which no job needed the machinist, and it includes `idle_double`.
pub data Overtime { charges: List<Charge>, idle: Int, idle_double: Int = 0 }

// Returns a shift's early overtime or its late overtime. The slices are the whole shift's, in
// order.
pub fn of_shift(slices: [TimeSlice], stage: Stage, rush_jobs: Set<Text>) -> Overtime {
  // This is the whole rule.
  claim is_overtime_of(result, slices, stage, rush_jobs)

  // These two follow from it. They stay so that pricing the lines needn't look inside the rule.
  claim every charge in result.charges { 0 <= charge.double <= charge.charged }
  claim 0 <= result.idle_double <= result.idle

  (plain, idle_plain) = overtime_worked(slices, stage, is_double: false)
  (double, idle_double) = overtime_worked(slices, stage, is_double: true)
  spec only_plain = plain
  var worked = plain
  add_seconds(edit worked, double)

  late_jobs = Set.of(worked.keys().filter(job => not rush_jobs.has(job)))
  delays = if stage is :late {
    delays_at_shift_end(slices, rush_jobs, late_jobs)
  } else {
    Map<Text, Int>()
  }

  spec findings = Findings { plain: only_plain, double, worked, late_jobs, delays }
  var charges = charges_for(worked, delays, rush_jobs)
  spec settled = charges
  settle_double(edit charges, double)
  proof still_settled(charges, settled, findings.worked, delays, rush_jobs)
  prove findings.explain(charges, slices, stage, rush_jobs)
  Overtime { charges, idle: idle_plain + idle_double, idle_double }
}
