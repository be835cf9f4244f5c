// Lemmas for the claims in charges.stet.
part of charges

import ./job_seconds { sum_by_keys }
import ./overtime_rules { double_given_up, taken_over }

pub spec fn differ_only_in_double(charges: [Charge], before: [Charge]) -> Bool {
  charges.size == before.size and every i, charge in charges {
    charge.job == before[i].job
      and charge.worked == before[i].worked
      and charge.charged == before[i].charged
  }
}

pub proof fn still_settled(
  charges: [Charge],
  before: [Charge],
  worked: Map<Text, Int>,
  delays: Map<Text, Int>,
  rush_jobs: Set<Text>,
) {
  require differ_only_in_double(charges, before), are_settled(before, worked, delays, rush_jobs)
  claim are_settled(charges, worked, delays, rush_jobs)
}

proof fn as_much_taken_as_given(charges: [Charge]) {
  claim charges.sum(charge => taken_over(charge))
      - charges.sum(charge => max(charge.worked - charge.charged, 0))
    == charges.sum(charge => charge.charged) - charges.sum(charge => charge.worked)

  if charges.size > 0 { as_much_taken_as_given(charges[..charges.size - 1]) }
}

proof fn double_is_settled(
  charges: [Charge],
  before: [Charge],
  double: Map<Text, Int>,
  given_up: [Int],
  blamed: [Int],
) {
  spec taken = before.map(charge => taken_over(charge))

  require differ_only_in_double(charges, before), before.all_distinct(charge => charge.job)
  require every job, _ in double {
    any charge in before { charge.job == job }
  }

  require given_up == before.map(charge => double_given_up(charge, double))
  require blamed.size == before.size, blamed.sum() == given_up.sum()
  require every i, charge in charges {
    worked = double.get(charge.job) else 0
    charge.double == worked - given_up[i] + blamed[i]
      and charge.charged >= 0
      and 0 <= worked <= charge.worked
      and 0 <= blamed[i] <= taken[i]
      and is_share(blamed[i], given_up.sum(), taken[i], taken.sum())
  }

  claim is_double_settled(charges, double)

  sum_by_keys(double, before.map(charge => charge.job))
  worked = before.map(charge => double.get(charge.job) else 0)
  prove charges.map(charge => double_given_up(charge, double)) == given_up
  prove charges.map(charge => taken_over(charge)) == taken
  prove charges.map(charge => charge.double)
    == range_list(0, charges.size).map(i => worked[i] - given_up[i] + blamed[i])
  prove range_list(0, charges.size).sum(i => worked[i] - given_up[i] + blamed[i]) == worked.sum()
}
