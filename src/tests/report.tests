// What the report lists, and that it adds up.
import server/scenarios
import /src/costing/costs
import /src/sheet_file
import ./helpers {
  anas_shift, example, frame, operation, run_json, run_sheet, table_of, unattended, unpadded,
}

with scenarios

const two_days: Str = embed "../../examples/two_days.json"

test "the report has every job, and every line of each shift's overtime" {
  printed = run_json(two_days).stdout
  expect printed.lines().map(line => unpadded(line)) == [
    "Prototype Setup Tending Unattended Labor Premium Machines Total",
    "Tarpon 2:00:00 0:00:00 0:00:00 72.00 36.00 120.00 228.00",
    "Spool (rush) 2:00:00 0:00:00 0:00:00 72.00 36.00 120.00 228.00",
    "Brook 2:30:00 0:00:00 5:00:00 90.00 27.00 450.00 567.00",
    "Frame 2:30:00 0:00:00 0:00:00 90.00 27.00 150.00 267.00",
    "Pawl 0:00:00 0:00:00 5:00:00 0.00 0.00 300.00 300.00",
    "Idle time 531.00",
    "Whole shop 1,326.00",
    "",
    "Machinist On jobs Idle Paid Overtime Wages Premium",
    "Ana 4:30:00 14:30:00 19:00:00 4:00:00 684.00 72.00",
    "",
    "Overtime After Job Why Worked Charged Premium",
    "Ana 2027-01-07 15:00 Spool pushed others 1:00:00 2:00:00 36.00",
    "Ana 2027-01-07 15:00 Frame was pushed 1:30:00 0:30:00 9.00",
    "Ana 2027-01-07 15:00 (shop) idle 0:30:00 0:30:00 9.00",
    "Ana 2027-01-08 15:00 Frame own work 1:00:00 1:00:00 18.00",
  ]
}

test "the report says why each premium is charged" {
  no_rush = run_json(example.replace(`"rush": true`, `"rush": false`))
  expect no_rush.stdout.ends_with("Frame  own work  2:00:00  2:00:00    36.00\n")

  lingering = run_json(example.replace(`17:00"`, `17:00", "clock_out": "2027-01-07 18:00"`))
  expect lingering.stdout.ends_with("(shop)  idle           1:00:00  1:00:00    28.50\n")
  expect lingering.stdout.contains(
    "\nBen        2:48:00  2:12:00   5:00:00   1:00:00  142.50    28.50\n"
  )

  on_time = run_json(example.replace("15:30", "17:30"))
  expect on_time.stdout.ends_with("\nNo overtime.\n")
}

test "names that differ only by case or by a space are different names" {
  machines: List<Text> = [`{"name": "Mill", "rate": 55.00}`, `{"name": "mill", "rate": 40.00}`]
  jobs: List<Text> = [
    `{"name": "Frame", "prototype": "Brook"}`,
    `{"name": "Pawl", "prototype": "Brook "}`,
  ]
  day = [
    frame("07:00", "08:00", unattended),
    operation("Pawl", "mill", "07:00", "08:00", unattended),
  ]
  run = run_sheet([anas_shift()], day, machines: machines, jobs: jobs)
  expect table_of(run, "Prototype").filter(line => line.starts_with("Brook")) == [
    "Brook 0:00:00 0:00:00 1:00:00 0.00 0.00 55.00 55.00",
    "Brook 0:00:00 0:00:00 1:00:00 0.00 0.00 40.00 40.00",
  ]
}

test "a sheet with a wrong digit is refused or still balances" (position: u16, digit: u8) {
  var source = copy example.bytes
  digits = List.filled_by(source.size, i => i).filter(i => source[i].is_digit())
  source[digits[Int(position) % digits.size]] = '0' + digit % 10

  file = sheet_file.read(source) catch _ { return }
  report = costs.of_sheet(file.sheet) catch _ { return }
  expect report.prototypes.sum(prototype => prototype.cost().total()) + report.idle_cost()
    == report.total
}
