import ./costs
import ./problems { Problem }
import ./samples { at, between, day_shift, hour, lunch, punched_shift, shift_from, shop }
import ./sheets { Hours, Sheet }

// Weeks are short here: each has two days, and the first begins at 0:00.
const first_week = Span { start: 0, end: 48 * hour }
const second_week = Span { start: 48 * hour, end: 96 * hour }

fn with_weeks_of(hours: Hours, shifts: [Shift]) -> Sheet {
  workweek = Workweek { hours, weeks: [first_week, second_week] }
  Sheet { ..shop(shifts, []), policy: Policy { workweek } }
}

// The week and its hours of straight time, overtime and double time, for each of Ana's rows.
fn anas_weeks(sheet: Sheet) -> List<(Span, F64, F64, F64)> {
  costs.of_sheet(sheet).accounts[0].weeks.map(
    (week, paid) => (
      week,
      F64(paid.straight_seconds) / 3600,
      F64(paid.overtime_seconds) / 3600,
      F64(paid.double_seconds) / 3600,
    )
  )
}

test "straight time stops at the week's hours, and starts again in the next week" {
  shifts = [shift_from(5500, 6300), shift_from(3100, 3900), day_shift()]
  sheet = with_weeks_of(10, shifts)
  expect anas_weeks(sheet) == [(first_week, 10.0, 6.0, 0.0), (second_week, 8.0, 0.0, 0.0)]
  expect costs.of_sheet(sheet).accounts[0].overtime.map(line => (line.after, line.scheduled_end))
    == [(at(3300), at(3900))]
}

test "early, late and double time don't count toward the week's hours" {
  var sheet = with_weeks_of(16, [punched_shift(500, 2000), shift_from(3100, 3900)])
  sheet.policy.double_time_after = 12
  expect anas_weeks(sheet) == [(first_week, 16.0, 4.0, 3.0)]
}

test "a shift belongs whole to the week of its start" {
  expect anas_weeks(with_weeks_of(10, [day_shift(), shift_from(4759, 5559)]))
    == [(first_week, 10.0, 6.0, 0.0)]
  expect anas_weeks(with_weeks_of(10, [shift_from(4800, 5600)])) == [(second_week, 8.0, 0.0, 0.0)]
}

test "each machinist has their own hours" {
  bens = Shift { ..shift_from(100, 900), machinist: "Ben" }
  expect anas_weeks(with_weeks_of(8, [bens, day_shift()])) == [(first_week, 8.0, 0.0, 0.0)]
}

test "in a week that's already full, a shift ends as it starts, even if that's in a break" {
  second = Shift { ..shift_from(3100, 3900), breaks: [lunch(3100, 3130)] }
  expect costs.of_sheet(with_weeks_of(8, [day_shift(), second])).accounts[0].overtime[0].after
    == at(3100)
}

test "a shift in a week that the caller left out is refused" {
  start = each(-100, 9600)
  expect costs.of_sheet(with_weeks_of(40, [
    shift_from(start, start + 800),
  ])) fails Problem.shift_outside_weeks("Ana", at(start))
}

test "with no workweek, an account has no weeks" {
  expect anas_weeks(shop([day_shift()], [])).is_empty()
}

test "the caller lists the week of the start, and needn't list that of the punch" {
  var sheet = with_weeks_of(40, [Shift { ..shift_from(-5, 800), scheduled_start: 0 }])
  expect anas_weeks(sheet) == [(first_week, 8.0, 5.0 / 60.0, 0.0)]

  sheet.policy.grace_minutes = 7
  expect anas_weeks(sheet) == [(first_week, 8.0, 0.0, 0.0)]

  sheet.shifts = [Shift { ..shift_from(0, 800), scheduled_start: at(-5) }]
  expect costs.of_sheet(sheet) fails Problem.shift_outside_weeks("Ana", at(-5))
}

test "a week's hours that are reached as an unpaid break starts end the shift then" {
  sheet = with_weeks_of(5, [day_shift(breaks: [lunch(1200, 1230)])])
  expect costs.of_sheet(sheet).accounts[0].overtime[0].after == at(1200)
}

// The shifts may be worked in either order, and on either side of the week's end.
test "whatever the punches, each shift is in the row of its start, and the rows are by date" {
  (one, other) = (each(4400, 4700, 4800, 5100), each(4000, 4500, 4900, 5200))
  sunday = Shift {
    ..shift_from(4700, 5500),
    clocked: between(one, one + 100),
    scheduled_start: at(4700),
  }

  monday = Shift { ..sunday, clocked: between(other, other + 200), scheduled_start: at(4800) }
  rows = anas_weeks(with_weeks_of(40, [monday, sunday]))
  expect rows.map(row => (row.0, row.1 + row.2)) == [(first_week, 1.0), (second_week, 2.0)]
}

// A shift's hours, whether it's a call-in, and the seconds of rest before it.
data Stint { hours: u8, is_call_in: Bool, gap: u16 }

test "however a run is cut into shifts, its double time is all that's beyond its first hours" (
  stints: [Stint; 6],
  limit: u8,
) {
  var sheet = with_weeks_of(each(5, 40), []), time = 40 * hour, paid = 0
  for stint in stints {
    (start, hours) = (time + hour - Int(stint.gap) % (hour + 1), 1 + Int(stint.hours) % 8)
    time = start + hours * hour
    paid += hours
    sheet.shifts.insert(0, Shift {
      machinist: "Ana",
      clocked: Span { start, end: time },
      scheduled_end: if stint.is_call_in { start } else { time },
    })
  }

  first_hours = 1 + Int(limit) % 30
  sheet.policy.double_time_after = Hours(first_hours)
  expect anas_weeks(sheet).sum(row => row.3) == F64(max(paid - first_hours, 0))
}

test "another machinist's shift neither adds to a run nor bridges a gap" {
  bens = Shift { ..shift_from(1500, 1700), machinist: "Ben" }
  var sheet = with_weeks_of(40, [day_shift(), bens, shift_from(1700, 2500)])
  sheet.policy.double_time_after = 8
  expect anas_weeks(sheet) == [(first_week, 16.0, 0.0, 0.0)]
}

test "an unpaid break that ends a shift isn't counted, and doesn't widen the gap after it" {
  var sheet = with_weeks_of(40, [day_shift(breaks: [lunch(1400, 1500)]), shift_from(1530, 2330)])
  sheet.policy.double_time_after = 12
  expect anas_weeks(sheet) == [(first_week, 12.0, 0.0, 3.0)]
}
