// Prices time. Rates have no upper limit, so an amount that Money can't hold refuses the sheet.
import ./problems { Problem }
import ./sheets { HourlyRate, Money, Percent }

const seconds_per_hour = 3600

// A percentage of an hourly rate, for that many seconds, rounded half up.
pub spec fn cents_for(seconds: Int, rate: HourlyRate, percent: Int) -> Int {
  opaque

  claim if seconds >= 0 and percent >= 0 { result >= 0 }

  (rate.units * (seconds * percent) + 180_000) / 360_000
}

pub proof fn longer_costs_no_less(short: Int, long: Int, rate: HourlyRate, percent: Int) {
  require 0 <= short <= long, percent >= 0
  claim cents_for(short, rate, percent) <= cents_for(long, rate, percent)
}

pub spec fn fits(cents: Int) -> Bool { cents <= Int.max_value() }

// Returns a percentage of what the time costs, to the nearest cent.
pub fn price(seconds: Int, rate: HourlyRate, percent: Percent = 100) -> Money {
  claim if succeeds and seconds >= 0 { result.units == cents_for(seconds, rate, percent) }
  claim if seconds >= 0 { succeeds == fits(cents_for(seconds, rate, percent)) }

  cents = i128(rate.units).mul_div(i128(seconds) * percent, seconds_per_hour * 100, :half_up)
    else fail Problem.amount_too_large
  Money.units(Int.of(cents) else fail Problem.amount_too_large)
}

pub fn add(a: Money, b: Money) -> Money { a.checked_add(b) else fail Problem.amount_too_large }

expect price(5400, 27.35) == 41.03
expect price(3600, 36, percent: 50) == 18
expect price(7200, Money.units(Int.max_value())) fails Problem.amount_too_large
expect price(7200, 36, Int.max_value()) fails Problem.amount_too_large
expect add(Money.units(Int.max_value()), 0.01) fails Problem.amount_too_large
