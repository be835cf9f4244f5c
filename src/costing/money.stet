// Prices time. Rates have no upper limit, so an amount that Money can't hold refuses the sheet.
import ./problems { Problem }
import ./sheets { HourlyRate, Money, Percent, seconds_per_hour }

// The premium for double time, in percent, unless the machinist's own is higher.
const double_premium = 100

// A percentage of an hourly rate, for that many seconds, rounded half up.
pub spec fn cents_for(seconds: Int, rate: HourlyRate, percent: Int) -> Int {
  opaque

  claim if seconds >= 0 and percent >= 0 { result >= 0 }

  (rate.units * (seconds * percent) + 180_000) / 360_000
}

// The premium on some overtime, of which `double` is double time, in seconds times percent.
pub spec fn worth(seconds: Int, double: Int, percent: Int) -> Int {
  (seconds - double) * percent + double * max(percent, 100)
}

pub proof fn longer_costs_no_less(short: Int, long: Int, rate: HourlyRate, percent: Int) {
  require 0 <= short <= long, percent >= 0
  claim cents_for(short, rate, percent) <= cents_for(long, rate, percent)
}

pub spec fn fits(cents: Int) -> Bool { cents <= Int.max_value() }

fn in_cents(percent_seconds: i128, rate: HourlyRate) -> Money {
  cents = i128(rate.units).mul_div(percent_seconds, seconds_per_hour * 100, :half_up)
    else fail Problem.amount_too_large
  Money.units(Int.of(cents) else fail Problem.amount_too_large)
}

// Returns what the time costs, to the nearest cent.
pub fn price(seconds: Int, rate: HourlyRate) -> Money {
  claim if succeeds and seconds >= 0 { result.units == cents_for(seconds, rate, 100) }
  claim if seconds >= 0 { succeeds == fits(cents_for(seconds, rate, 100)) }

  in_cents(i128(seconds) * 100, rate)
}

// Returns the premium on some overtime, of which `double` is double time, to the nearest cent.
pub fn premium(seconds: Int, double: Int, wage: HourlyRate, percent: Percent) -> Money {
  spec cents = cents_for(worth(seconds, double, percent), wage, 1)
  claim if 0 <= double <= seconds {
    if fits(cents) { succeeds and result.units == cents } else { fails }
  }

  in_cents(i128(seconds - double) * percent + i128(double) * max(percent, double_premium), wage)
}

// Returns a number in proportion to that premium. From 100% up, every second is worth the same, so
// the percentage can be left out, however large it is.
pub fn premium_weight(seconds: Int, double: Int, percent: Percent) -> Int {
  claim result * (if percent >= 100 { percent } else { 1 }) == worth(seconds, double, percent)

  if percent >= double_premium { return seconds }
  (seconds - double) * percent + double * double_premium
}

pub fn add(a: Money, b: Money) -> Money { a.checked_add(b) else fail Problem.amount_too_large }

expect price(5400, 27.35) == 41.03
expect premium(3600, 0, 36, percent: 50) == 18
expect premium(7200, 3600, 36, percent: 50) == 54
expect premium(7200, 3600, 36, percent: 150) == 108
expect price(7200, Money.units(Int.max_value())) fails Problem.amount_too_large
expect premium(7200, 0, 36, Int.max_value()) fails Problem.amount_too_large
expect add(Money.units(Int.max_value()), 0.01) fails Problem.amount_too_large
