import ./problems { Problem }
import ./samples { at, day_shift, hour, punched_shift, shop, work }
import ./sheets { Shift }
import ./spans { Span }

test "a prototype adds up its jobs, across machinists and through the night" {
  shifts: List<Shift> = [day_shift(1700), Shift { ..day_shift(900), machinist: "Ben" }]
  report = of_sheet(shop(shifts, [
    work("Spool", 700, 900, :setup),
    Operation { ..work("Frame", 700, 900, :setup), machinist: "Ben" },
    work("Frame", 900, 3000, :tending(25)),
    work("Crank", 2000, 2200, :unattended),
  ]))

  expect report.prototypes.map(prototype => prototype.name).join(", ") == "Tarpon, Brook"
  expect report.prototypes[0].cost() == Cost {
    setup_seconds: 2 * hour,
    machine_seconds: 2 * hour,
    wages: 72,
    premium: 36,
    machines: 120,
  }

  expect report.prototypes[1].cost() == Cost {
    setup_seconds: 2 * hour,
    tending_seconds: 2 * hour,
    machine_seconds: 25 * hour,
    unattended_seconds: 15 * hour,
    wages: 126.70,
    machines: 1500,
  }

  expect report.idle_cost() == 216 and report.total == 2070.70
}

test "a job with no operations is listed at no cost" {
  report = of_sheet(shop([], []))
  expect report.total == 0
    and report.prototypes[1].jobs.map(line => line.cost) == [Cost {}, Cost {}]
}

test "costs that only overflow together are refused" {
  var sheet = shop([], [work("Frame", 700, 800, :unattended), work("Crank", 700, 800, :unattended)])
  for edit machine in sheet.machines { machine.rate = 50_000_000_000_000_000 }
  expect of_sheet(sheet) fails Problem.amount_too_large
}

test "machine time counts to the second, and the lightest tending still isn't unattended" {
  span = Span { start: at(1500) - 7, end: at(1500) + 11 }
  cut = Operation { ..work("Spool", 1400, 1600, :tending(1)), span }
  expect of_sheet(shop([day_shift()], [cut])).prototypes[0].cost()
    == Cost { machine_seconds: 18, unattended_seconds: 11, machines: 0.30 }
}

test "prototypes and their jobs are listed once each, in the sheet's order" {
  var sheet = shop([], [])
  sheet.jobs.push(Job { name: "Drag", prototype: "Tarpon" })
  listed =
    of_sheet(sheet).prototypes.map(prototype => prototype.jobs.map(line => line.job.name).join(" "))
  expect listed.join(", ") == "Spool Drag, Frame Crank"
}

test "a huge premium on a tiny wage is costed, since the amount fits" {
  (wage, premium): (Money, Money) = each((0, 0), (0.01, 400_000_000_000))
  var sheet = shop([day_shift(1700)], [])
  sheet.machinists[0].wage = wage
  sheet.machinists[0].overtime_premium = 2_000_000_000_000_000
  expect of_sheet(sheet).accounts[0].premium == premium
}

test "a shift's early and late overtime are rounded together" {
  var shift = punched_shift(700)
  shift.clocked = Span { start: at(700) - 1, end: at(1500) + 1 }

  // Each second's premium is half a cent.
  lines = of_sheet(shop([shift], [])).accounts[0].overtime
  expect lines.map(line => (line.is_early, line.premium.units)) == [(true, 1), (false, 0)]
}
