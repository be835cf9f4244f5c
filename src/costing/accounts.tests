import ./samples { at, between, coffee, day_shift, hour, lunch, minute, on, shop, work }
import ./sheets { Operation, Sheet, Shift }
import ./spans { Span }

fn anas_account(sheet: Sheet) -> Account {
  rush_jobs: List<Text> = ["Spool"]
  of_schedule(schedules.of_sheet(sheet)[0], Set.of(rush_jobs), sheet.policy)
}

test "a day is divided into setup, tending and idle time" {
  shift = day_shift(breaks: [coffee(930, 1000), lunch(1200, 1300)])
  account = anas_account(
    shop(
      [shift],
      [
        work("Frame", 700, 3000, :tending(50)),
        work("Crank", 700, 3000, :unattended),
        work("Spool", 900, 1100, :setup),
      ],
    )
  )

  expect account.paid_seconds == 7 * hour and account.idle_seconds == 3 * hour
  expect account.jobs.map(
    (job, labor) => (job, labor.setup_seconds, labor.tending_seconds, labor.watched_seconds)
  ) == [("Crank", 0, 0, 0), ("Frame", 0, 150 * minute, 5 * hour), ("Spool", 90 * minute, 0, 0)]
}

test "a machinist with no shift is paid for nothing, whatever they left running" {
  account = anas_account(shop([], [work("Frame", 700, 900, :unattended)]))
  expect account.paid_seconds == 0 and account.jobs.is_empty()
}

test "pushed work keeps its wages, and only the premium moves to the rush job" {
  day = [work("Spool", 700, 900, :setup), work("Frame", 900, 1600, :setup)]
  account = anas_account(shop([day_shift(1630)], day))

  expect account.wages == 342 and account.premium == 27 and account.idle_wages == 18
  expect account.jobs["Spool"].wages == 72 and account.jobs["Frame"].wages == 252
  expect account.overtime.map(charge => "{charge.job else "idle"} {charge.premium}").join(", ")
    == "Frame 0.00, Spool 18.00, idle 9.00"
}

test "yesterday's rush job doesn't pay for a call-in that's all overtime" {
  call_in = Shift { machinist: "Ana", clocked: between(3100, 3300), scheduled_end: at(3100) }
  days = [work("Spool", 700, 1500, :setup), work("Frame", 3100, 3300, :setup)]
  expect anas_account(shop([day_shift(), call_in], days)).overtime == [
    OvertimeCharge {
      scheduled_end: at(3100),
      after: at(3100),
      job: "Frame",
      worked_seconds: 2 * hour,
      charged_seconds: 2 * hour,
      premium: 36,
    },
  ]
}

test "a dollar shared three ways loses no cent" {
  jobs: List<Text> = ["Crank", "Frame", "Spool"]
  var sheet = shop([day_shift(800)], jobs.map(job => work(job, 700, 800, :tending(50))))
  sheet.machinists[0].wage = 1
  expect anas_account(sheet).jobs.values().map(labor => labor.wages.units) == [34, 33, 33]
}

// Who gets the odd second, when two operations share a shift of 61 seconds alike.
fn job_with_odd_second(operations: [Operation]) -> Text {
  var shift = day_shift()
  shift.clocked.end = at(701) + 1
  jobs = anas_account(shop([shift], operations)).jobs
  jobs.keys().filter(job => jobs[job].tending_seconds == 31).join(", ")
}

test "an odd second goes to the operation that started first, whatever the names" {
  (first, second) = each(("Crank", "Frame"), ("Frame", "Crank"))
  day = [work(second, 600, 800, :tending(50)), work(first, 559, 900, :tending(50))]
  expect job_with_odd_second(day) == first and job_with_odd_second(day.reversed()) == first
}

test "operations that start together get an odd second by their machines' names" {
  (first, second) = each(("Crank", "Frame"), ("Frame", "Crank"))
  day = [
    on("Spool mill", second, 700, 900, :tending(50)),
    on("Crank mill", first, 700, each(800, 900, 1000), :tending(50)),
  ]
  expect job_with_odd_second(day) == first and job_with_odd_second(day.reversed()) == first
}

test "an odd second goes to a job before idle time" {
  expect job_with_odd_second([work("Frame", 700, 800, :tending(50))]) == "Frame"
}

test "each slice is rounded by itself, and no fraction of a second carries over" {
  var day: List<Operation> = [work("Frame", 700, 1500, :tending(2))]
  expect anas_account(shop([day_shift()], day)).jobs["Frame"].tending_seconds == 9 * minute + 36

  for start in 7 * hour..15 * hour by 20 {
    day.push(Operation {
      ..work("Crank", 0, 1, :unattended),
      span: Span { start, end: start + 20 },
    })
  }

  expect anas_account(shop([day_shift()], day)).jobs["Frame"].tending_seconds == 0
}
