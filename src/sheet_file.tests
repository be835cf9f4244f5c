const example: [u8] = embed "../examples/thursday.json"

// What's wrong with the example after one change.
fn complaint(from: Str, to: Str) -> Text {
  _ = read(example.replace(from, to)) catch e { return e.message }
  "nothing"
}

test "the example is read, with its defaults" {
  sheet = read(example).sheet
  expect sheet.machinists.map(machinist => machinist.overtime_premium) == [50, 100]
  expect sheet.jobs.map(job => job.is_rush) == [false, false, true]
  expect sheet.shifts.map(shift => shift.clocked.end - shift.scheduled_end) == [7200, 0]
  expect sheet.shifts[0].breaks.map(rest => (rest.span.seconds(), rest.is_paid))
    == [(900, true), (1800, false)]
  expect sheet.operations[1].attention == :tending(25)
}

test "a bad time is reported with its place" {
  expect complaint("Denver", "Boulder") == `"time_zone": must be a name such as America/Denver`
  expect complaint("01-08 03:30", "01-07 03:30") == `"operations[7].end": must be after the start`
  expect complaint("09:15", "09:00") == `"shifts[0].breaks[0].end": must be after the start`
  expect complaint("17:30", "05:30") == `"shifts[0].clock_out": must be after the start`
  expect complaint("15:30", "03:30") == `"shifts[0].end": can't be before the start`
  expect complaint("11:00", "11:60").starts_with(`"operations[4].start": must be a date and time`)
}

test "a shift that ends as it starts is a call-in" {
  expect complaint("15:30", "07:00") == "nothing"
}

test "a shift can't end even a second before it starts" {
  expect complaint("15:30", each("06:59:59", "06:59"))
    == `"shifts[0].end": can't be before the start`
}

test "every span may last one second, and no less" {
  (path, end, start, just_before) = each(
    ("shifts[0].breaks[0].end", "09:15", "09:00", "08:59:59"),
    ("shifts[1].end", "17:00", "13:00", "12:59:59"),
    ("operations[5].end", "16:30", "13:00", "12:59:59"),
    (
      "shifts[0].clock_out",
      `out": "2027-01-07 17:30`,
      `out": "2027-01-07 07:00`,
      `out": "2027-01-07 06:59:59`,
    ),
  )
  expect complaint(end, "{start}:01") == "nothing"
  expect complaint(end, each(start, just_before)) == "\"{path}\": must be after the start"
}

test "a misspelled field or a number out of range is reported with its place" {
  expect complaint("rush", "rsuh")
    == `"jobs[2]": line 15: rsuh isn't allowed here. Did you mean rush?`
  expect complaint("36.00", each("-1", "36.001")).starts_with(`"machinists[0].wage": `)
  expect complaint(": 25", each(": 0", ": 101")).starts_with(`"operations[1].attention.tending": `)
}

test "a machinist who clocks out early keeps the scheduled end, and isn't clocked in until then" {
  shift =
    read(example.replace(`out": "2027-01-07 17:30`, `out": "2027-01-07 14:30`)).sheet.shifts[0]
  expect shift.clocked.seconds() == 27_000 and shift.scheduled_end - shift.clocked.end == 3600
}

test "a number at either end of its range is read" {
  expect complaint(each("36.00", "55.00", "100"), "0") == "nothing"
  expect complaint(": 25", each(": 1", ": 100")) == "nothing"
}

test "a negative rate or premium is refused" {
  expect complaint("55.00", "-0.01").starts_with(`"machines[1].rate": `)
  expect complaint("100", "-1").starts_with(`"machinists[1].overtime_premium": `)
}

test "a break has to say whether it's paid" {
  expect complaint(`, "paid": true`, "").starts_with(`"shifts[0].breaks[0]`)
}

test "a shop in New York is offered its own offsets for a time that happened twice" {
  sheet = example.replace("Denver", "New_York").replace("01-08 03:30", "11-07 01:30")
  expect read(sheet) fails Unreadable {
    message: `"operations[7].end": happened twice, as the clocks went back, so it needs an offset: `
      + "-04:00 for the first time, or -05:00 for the second",
  }
}

test "an attention of any wrong shape is told what it must be" {
  name = each(`"setup"`, `"tending"`, `"unattended"`, `"tend"`)
  value = each("25", "null", "true", `"25"`, "[]", "[25]", `{}`, `25, "setup": 1`)
  written = each("{name}", "[{name}]", "\{{name}: {value}}", "null", "25", "\{}")
  reason = complaint(`{"tending": 25}`, written)
  if written is `"setup"` | `"unattended"` | `{"tending": 25}` {
    expect reason == "nothing"
  } else {
    expect reason.starts_with(`"operations[1].attention`) and reason.contains("must be")
  }
}

test "an attention that's repeated or out of range is refused for that" {
  expect complaint(`25}`, `25}, "attention": "setup"`) == `"operations[1].attention": appears twice`
  expect complaint(`25}`, `0}`) == `"operations[1].attention.tending": must be 1 to 100`
}
