// Converts between the library's seconds and the times on the shop's wall clock.
import time { Date, DayNumber }
import zone { Zone }
import ./costing/spans { Span, Time }

pub type BadTime =
  | unreadable
  | skipped
  | repeated(first_offset: Text, second_offset: Text)
  | wrong_offset
  | minus_zero

pub fn BadTime.message(self) -> Text {
  match self {
    :unreadable => "must be a date and time such as 2027-01-07 15:30, in whole seconds"
    :skipped => "never happened, as the clocks went forward"
    :repeated(first, second) => "happened twice, as the clocks went back, so it needs an offset: "
      + "{first} for the first time, or {second} for the second"
    :wrong_offset => "the offset must be the shop's own at that time, or UTC"
    :minus_zero => "the offset can't be minus zero: write Z for UTC"
  }
}

// 15:00-00:00 is more likely a stay until midnight than a time in UTC. The parser drops the sign of
// a zero, and allows tags in brackets after the offset.
fn ends_with_minus_zero(text: Str) -> Bool {
  stamp = text.cut('[').0
  stamp.ends_with("-00:00") or stamp.ends_with("-0000") or stamp.ends_with("-00")
}

pub fn read(text: Str, shop_zone: Zone) -> Time {
  // Every time that's accepted is in UTC, or is what the shop's clocks showed at that moment.
  claim if succeeds {
    zone.parse_iso8601(text) is some(written)
      and (written.offset == 0
        or shop_zone.shows(Moment.from_seconds(result), written.local_time()))
  }

  // A date alone would be taken for midnight.
  if not text.contains(":") { fail BadTime.unreadable }

  parsed = zone.parse_iso8601(text) else fail BadTime.unreadable
  if parsed.local_time().time.ms != 0 or parsed.extra_nanos != 0 { fail BadTime.unreadable }
  if ends_with_minus_zero(text) { fail BadTime.minus_zero }

  match parsed.moment_in(shop_zone) {
    :unique(moment) => {
      if parsed.offset is some(offset)
          and offset != 0
          and offset != shop_zone.offset_at(moment).seconds {
        fail BadTime.wrong_offset
      }

      Time.of(moment.seconds()) else fail BadTime.unreadable
    }
    :ambiguous(first, second) =>
      fail BadTime.repeated(shop_zone.format("%:z", first), shop_zone.format("%:z", second))
    :skipped(_, _) => fail BadTime.skipped
  }
}

pub fn show(at: Time, shop_zone: Zone) -> Text {
  shop_zone.format("%F %T", Moment.from_seconds(at)).trim_suffix(":00")
}

pub fn date_of(at: Time, shop_zone: Zone) -> Date {
  shop_zone.to_local(Moment.from_seconds(at)).date
}

// A week that runs past either end of the years 0 to 9999 is cut short there.
fn start_of_day(day: Int, shop_zone: Zone) -> Time {
  limit: Time = if day <= 0 { time.min_millis / 1000 } else { time.max_millis / 1000 }
  number = DayNumber.of(day) else return limit
  Time.of(shop_zone.start_of_day(Date.from_day_number(number)).seconds()) else limit
}

// Returns the week that a time is in, if weeks begin on `first_day`, where 1 is Monday.
pub fn week_of(at: Time, first_day: Int, shop_zone: Zone) -> Span {
  date = date_of(at, shop_zone)
  var day: Int = date.day_number() - (date.weekday() - first_day).floor_mod(7)

  // The date can mislead, as when the clocks go back past midnight after a week has begun.
  if at < start_of_day(day, shop_zone) { day -= 7 }
  if at >= start_of_day(day + 7, shop_zone) { day += 7 }
  Span { start: start_of_day(day, shop_zone), end: start_of_day(day + 7, shop_zone) }
}
