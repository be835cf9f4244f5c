import tzdata

fn denver() -> Zone {
  tzdata.load("America/Denver") else panic("Denver has a zone")
}

test "a time is shown as it was written" {
  text = each("2027-01-07 15:00", "2027-07-07 00:00:09")
  expect show(read(text, denver()), denver()) == text
}

test "the night that the clocks go forward is an hour shorter" {
  expect read("2027-03-14 06:00", denver()) - read("2027-03-13 22:00", denver()) == 7 * 3600
  expect read("2027-03-14 02:30", denver()) fails BadTime.skipped
}

test "a time that the clocks show twice needs an offset" {
  expect read("2027-11-07 01:30", denver()) fails BadTime.repeated("-06:00", "-07:00")
  expect read("2027-11-07 01:30-07:00", denver()) - read("2027-11-07 01:30-06:00", denver()) == 3600
}

test "a time needs a real date, a time of day and whole seconds" {
  text = each("", "15:30", "2027-01-07", "2027-02-30 07:00", "2027-01-07 07:00:00.5")
  expect read(text, denver()) fails BadTime.unreadable
}

test "a time is refused if it's a fraction of a millisecond off, or after the year 9999 in UTC" {
  text = each("2027-01-07 07:00:00.0001", "9999-12-31 17:00")
  expect read(text, denver()) fails BadTime.unreadable
}

// The offsets that a refusal tells the foreman to add.
fn offsets_offered(text: Str, shop_zone: Zone) -> List<Text> {
  _ = read(text, shop_zone) catch e {
    return e.message().words().filter(word => word[0] is '+' | '-').map(word => copy word)
  }

  []
}

test "in every zone, the offsets offered for a repeated time give its two moments, in order" {
  shop_zone = tzdata.load(each(tzdata.names())) else panic("a listed zone loads")
  var change = Moment.from_seconds(read("2027-01-01 00:00Z", shop_zone))
  for _ in 0..2 {
    change = shop_zone.next_change(change) else return
    :ambiguous(first, second) = shop_zone.to_moment(shop_zone.to_local(change)) else continue

    text = shop_zone.format("%F %R", change)
    expect offsets_offered(text, shop_zone).map(offset => Int(read(text + offset, shop_zone)))
      == [first.seconds(), second.seconds()]
  }
}

// The start of 2027, and the second on either side of the clocks' next two changes.
fn telling_moments(shop_zone: Zone) -> List<Moment> {
  var latest = Moment.from_seconds(read("2027-01-01 00:00Z", shop_zone))
  var moments: List<Moment> = [latest]
  for _ in 0..2 {
    latest = shop_zone.next_change(latest) else break
    moments.extend([latest - 1s, latest])
  }

  moments
}

test "in every zone, a time with an offset is read just if it's in UTC or the clocks showed it" {
  shop_zone = tzdata.load(each(tzdata.names())) else panic("a listed zone loads")
  for moment in telling_moments(shop_zone) {
    on_the_wall = shop_zone.format("%F %T", moment)
    for quarter_hours in -95..=95 {
      text = zone.Offset { seconds: quarter_hours * 900, name: "" }.format("%F %T%:z", moment)
      if quarter_hours == 0 or text.starts_with(on_the_wall) {
        expect read(text, shop_zone) == moment.seconds()
      } else {
        expect read(text, shop_zone) fails BadTime.wrong_offset
      }
    }
  }
}

test "an offset of minus zero is refused in every zone, however it's written" {
  shop_zone = tzdata.load(each(tzdata.names())) else panic("a listed zone loads")
  for zero in ["00:00", "0000", "00", "00:00[UTC]"] {
    for time in ["2027-01-07 15:00", "2027-01-07T15:00:00 "] {
      expect read("{time}-{zero}", shop_zone) fails BadTime.minus_zero
      expect read("{time}+{zero}", shop_zone) == read("2027-01-07 15:00Z", shop_zone)
    }
  }
}

test "an offset of less than an hour west of UTC isn't minus zero" {
  shop_zone = zone.parse_posix("AAA0:30") else panic("that's a zone")
  expect read("2027-01-07 15:00-00:30", shop_zone) == read("2027-01-07 15:30Z", shop_zone)
}

test "a week runs from midnight to midnight, however the clocks change in it" {
  (start, end) =
    each(("2027-03-08 00:00", "2027-03-15 00:00"), ("2027-11-01 00:00", "2027-11-08 00:00"))
  week = Span { start: read(start, denver()), end: read(end, denver()) }
  expect week_of(each(week.start, week.end - 1), 1, denver()) == week
}

test "a week that has begun doesn't stop when the clocks go back to the day before" {
  st_johns = tzdata.load("America/St_Johns") else panic("St John's has a zone")
  expect week_of(read("2010-11-06 23:30-03:30", st_johns), 7, st_johns).start
    == read("2010-11-07 00:00-02:30", st_johns)
}

test "in every zone, a time's week has that time in it, and begins as its first day does" {
  shop_zone = tzdata.load(each(tzdata.names())) else panic("a listed zone loads")
  for moment in telling_moments(shop_zone) {
    for index, name in ["Mon", "Tue", "Wed", "Thu", "Fri", "Sat", "Sun"] {
      week = week_of(moment.seconds(), index + 1, shop_zone)
      expect week.start <= moment.seconds() < week.end and 166 <= week.seconds() / 3600 <= 170
      for edge in [week.start, week.end] {
        expect shop_zone.format("%a", Moment.from_seconds(edge)) == name
        expect shop_zone.format("%a", Moment.from_seconds(edge - 1)) != name
      }
    }
  }
}

test "the calendar's first and last times have a week" {
  shop_zone = tzdata.load(each("UTC", "America/Denver", "Asia/Tokyo")) else panic("it has a zone")
  at = read(each("0000-01-01 00:00Z", "9999-12-31 23:59:58Z"), shop_zone)
  week = week_of(at, each(1..8), shop_zone)
  expect week.start <= at < week.end
}
