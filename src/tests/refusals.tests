// The reason that a refused sheet is given.
import server/scenarios
import ./helpers {
  anas_shift, clock_in, clock_out, example, frame, lunch, punched, refusal, run_json, run_sheet,
  setup,
}

with scenarios

// One change to the example, and why it's then refused.
const mistakes: List<(Text, Text, Text)> = [
  ("Ben", "Ana", `the machinist "Ana" is listed twice`),
  (`"name": "Lathe"`, `"name": "Saw"`, `the machine "Lathe" isn't listed`),
  (`"Ben", "start"`, `"Ana", "start"`, "Ana has two shifts at 2027-01-07 13:00"),
  ("09:15", "12:15", "Ana has two breaks at 2027-01-07 12:00"),
  ("11:00", "08:30", "Ana has two setups at 2027-01-07 08:30"),
  (`"machine": "Lathe"`, `"machine": "Mill 2"`, "Mill 2 has two operations at 2027-01-07 11:00"),
  ("12:30", "18:00", "Ana's setup at 2027-01-07 15:00 is all within a break"),
  ("07 12:", "08 12:", "Ana's break at 2027-01-08 12:00 isn't within its shift"),
  (
    `"clock_out": "2027-01-07 17:30",`,
    "",
    "Ana's setup at 2027-01-07 15:00 isn't within one shift",
  ),
  ("55.00", "90000000000000000", "the costs are too large to count"),
  ("01-08", "01-07", `"operations[7].end": must be after the start`),
]

test "a refused sheet exits with 1, and prints only the reason" {
  for (from, to, message) in mistakes {
    expect run_json(example.replace(from, to)) == refusal(message)
  }
}

test "a shift that's out of order is refused by the name of a field that it has" {
  for (shift, reason) in [
    (anas_shift(others: [clock_out("06:00")]), `"shifts[0].clock_out": must be after the start`),
    (punched("07:00", "06:00"), `"shifts[0].clock_in": must be before clocking out`),
    (anas_shift(end: "06:00"), `"shifts[0].end": must be after the start`),
    (
      anas_shift("07:00", "06:00", [clock_in("07:00")]),
      `"shifts[0].end": can't be before the start`,
    ),
  ] {
    expect run_sheet([shift]) == refusal(reason)
  }
}

test "a setup that's outside its shift is named before a break that is" {
  shift = anas_shift(others: [lunch("16:00", "16:30")])
  expect run_sheet([shift], [frame("14:00", "17:00", setup)])
    == refusal("Ana's setup at 2027-01-07 14:00 isn't within one shift")
}
