import ./samples { coffee, day_shift, hour, lunch, minute, shop, work }
import ./sheets { Sheet }

fn anas_account(sheet: Sheet) -> Account { of_schedule(schedules.of_sheet(sheet)[0]) }

test "a day is divided into setup, tending and idle time" {
  shift = day_shift(breaks: [coffee(930, 1000), lunch(1200, 1300)])
  account = anas_account(
    shop(
      [shift],
      [
        work("Frame", 700, 3000, :tending(50)),
        work("Crank", 700, 3000, :unattended),
        work("Spool", 900, 1100, :setup),
      ],
    )
  )

  expect account.paid_seconds == 7 * hour and account.idle_seconds == 3 * hour
  expect account.jobs.map(
    (job, labor) => (job, labor.setup_seconds, labor.tending_seconds, labor.watched_seconds)
  ) == [("Crank", 0, 0, 0), ("Frame", 0, 150 * minute, 5 * hour), ("Spool", 90 * minute, 0, 0)]
}

test "a machinist with no shift is paid for nothing, whatever they left running" {
  account = anas_account(shop([], [work("Frame", 700, 900, :tending(100))]))
  expect account.paid_seconds == 0 and account.jobs.is_empty()
}
