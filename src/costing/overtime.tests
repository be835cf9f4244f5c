import ./samples { at, coffee, day_shift, hour, lunch, minute, on, punched_shift, work }
import ./sheets { Break, Operation, Policy, Shift }
import ./slices as slicing
import ./spans { Span }

// Spool, Drag and Bail are the rush jobs.
fn overtime_in(shift: Shift, operations: [Operation], policy: Policy = Policy {}) -> Overtime {
  rush_jobs: List<Text> = ["Spool", "Drag", "Bail"]
  of_shift(
    slicing.of_shift(shift, policy, thresholds.of_shift(shift, policy), operations),
    :late,
    Set.of(rush_jobs),
  )
}

// The minutes that each job pays for, when Ana stays two hours late.
fn minutes_charged(operations: [Operation], shift: Shift = day_shift(1700)) -> Text {
  charges = overtime_in(shift, operations).charges
  charges.map(charge => "{charge.job} {F64(charge.charged) / 60}").sorted().join(", ")
}

test "with no rush job, ordinary work pays for its own overtime" {
  day = [work("Crank", 700, 900, :setup), work("Frame", 900, 1700, :setup)]
  expect minutes_charged(day) == "Frame 120"
}

test "a morning's rush job pays for the work that it pushed into the evening" {
  day = [work("Spool", 700, 1000, :setup), work("Frame", 1000, 1700, :tending(25))]
  expect minutes_charged(day) == "Frame 0, Spool 120"
}

test "a rush job pays for no more than the time that it took" {
  day = [work("Spool", 700, 730, :setup), work("Frame", 730, 1700, :setup)]
  expect minutes_charged(day) == "Frame 90, Spool 30"
}

test "free time after a rush job makes up its delay, and free time before it doesn't" {
  frame = work("Frame", 1100, 1700, :setup)
  expect minutes_charged([work("Spool", 700, 800, :setup), frame]) == "Frame 120"
  expect minutes_charged([work("Spool", 940, 1040, :setup), frame]) == "Frame 80, Spool 40"
  expect minutes_charged([work("Spool", 1000, 1100, :setup), frame]) == "Frame 60, Spool 60"
}

test "neither a break nor waiting on a late job's cut is a chance to catch up" {
  day = [
    work("Spool", 700, 900, :setup),
    work("Frame", 1000, 1500, :unattended),
    work("Frame", 1500, 1700, :setup),
  ]
  shift = day_shift(1700, [coffee(900, 930), lunch(930, 1000)])
  expect minutes_charged(day, shift) == "Frame 0, Spool 120"
}

test "a free stretch is shared by the delays, however many unattended cuts slice it" {
  rush: List<Operation> = [work("Spool", 700, 710, :setup), work("Drag", 710, 810, :setup)]
  cuts = List.filled_by(each(0, 1, 35), i => work("Crank", 810 + i, 811 + i, :unattended))
  day = rush + cuts + [work("Frame", 845, 1700, :setup)]
  expect minutes_charged(day) == "Drag 30, Frame 85, Spool 5"
}

test "free time is shared by the delays as they stand when it comes" {
  day = [
    work("Spool", 700, 800, :setup),
    work("Drag", 830, 930, :setup),
    work("Frame", 1015, 1700, :setup),
  ]
  expect minutes_charged(day) == "Drag 30, Frame 75, Spool 15"
}

// What Ana does for one tick before the shift's end. In a free tick, an unrelated job cuts alone.
type Step = setup(Part) | free | rest

table Part | job: Str {
  spool    | "Spool"
  drag     | "Drag"
  bail     | "Bail"
  frame    | "Frame"
}

// Shares a free stretch as NOTES.md says: by the delays, with the odd seconds going to the largest
// remainders.
fn make_up(edit delays: Map<Text, Int>, free: Int) {
  (jobs, behind) = (delays.keys(), delays.values())
  whole = behind.sum()
  due = behind.map(seconds => seconds * min(free, whole))
  for i, job in jobs { delays[job] -= due[i] / whole }

  odd_seconds = due.sum(part => part % whole) / max(whole, 1)
  by_remainder = List.filled_by(jobs.size, i => i).sorted_by(i => -(due[i] % whole))
  for i in by_remainder[..odd_seconds] { delays[jobs[i]] -= 1 }
  delays.retain((_, seconds) => seconds > 0)
}

test "three rush jobs pay for the delays that each free stretch leaves them" (
  later: [Step; 8],
  seconds: u8,
) {
  tick = 1 + Int(seconds)
  steps = [Part.spool, :drag, :bail].map(part => Step.setup(part)) + later[..]
  var shift = day_shift(1700), day = List<Operation>(), delays = Map<Text, Int>(), free = 0
  for index, step in steps {
    start = at(1500) - (steps.size - index) * tick
    span = Span { start, end: start + tick }
    if step is :free {
      day.push(Operation { ..work("Crank", 0, 1, :unattended), span })
      free += tick
      continue
    }

    make_up(edit delays, replace(edit free, 0))
    if step is :setup(part) {
      day.push(Operation { ..work(part.job, 0, 1, :setup), span })
      if part is not :frame { delays.get_or_insert(part.job, 0) += tick }
    } else {
      shift.breaks.push(Break { span, is_paid: true })
    }
  }

  make_up(edit delays, free)
  charges = overtime_in(shift, day + [work("Frame", 1500, 1700, :setup)]).charges
  expect Map.of(charges[1..], charge => (charge.job, charge.charged)) == delays
}

// Shared together, the two free seconds would make up one for each job.
test "a break ends a free stretch, so each side of it is rounded by itself" {
  rest = Break { span: Span { start: at(730) + 1, end: at(800) - 1 }, is_paid: each(false, true) }
  day = [
    work("Spool", 700, 710, :setup),
    work("Drag", 710, 730, :setup),
    work("Frame", 800, 1700, :setup),
  ]
  expect overtime_in(day_shift(1700, [rest]), day).charges[1..] == [
    Charge { job: "Spool", worked: 0, charged: 10 * minute },
    Charge { job: "Drag", worked: 0, charged: 20 * minute - 2 },
  ]
}

test "a rush job on its own machine that left attention to spare pushed nothing" {
  need: sheets.Attention = each(:unattended, :tending(74))
  day = [work("Spool", 700, 1500, need), work("Frame", 700, 1700, :tending(25))]
  expect minutes_charged(day) == "Frame 120"
}

test "tending a rush job delays a fully occupied machinist by its share" {
  day = [work("Spool", 700, 800, :tending(75)), work("Frame", 700, 1700, :tending(25))]
  expect minutes_charged(day) == "Frame 75, Spool 45"
}

test "a rush job that begins after the shift's end pays only for itself" {
  day = [work("Spool", 1500, 1600, :setup), work("Frame", 1600, 1700, :setup)]
  expect minutes_charged(day) == "Frame 60, Spool 60"
}

test "one rush job doesn't pay for another" {
  day = [work("Spool", 700, 900, :setup), work("Drag", 900, 1700, :setup)]
  expect minutes_charged(day) == "Drag 120"
}

test "rush jobs share the blame by their delays" {
  day = [
    work("Spool", 700, 1000, :setup),
    work("Drag", 1000, 1100, :setup),
    work("Frame", 1100, 1700, :setup),
  ]
  expect minutes_charged(day) == "Drag 30, Frame 0, Spool 90"
}

test "each rush job that's in the way gains the whole second, and gains it once" {
  day = [
    on("EDM", "Spool", 1430, 1500, :unattended),
    on("Lathe", "Drag", 1430, 1500, :tending(50)),
    on("Mill", "Spool", 1430, 1500, :tending(50)),
    on("EDM", "Frame", 1500, 1530, :setup),
    on("Lathe", "Frame", 1530, 1600, :setup),
    on("Mill", "Frame", 1600, 1700, :setup),
  ]
  expect minutes_charged(day) == "Drag 30, Frame 60, Spool 30"
}

test "one rush job's labor still counts while another is in the way" {
  day = [
    on("Lathe", "Drag", 1400, 1500, :tending(75)),
    on("Mill", "Spool", 1400, 1500, :tending(25)),
    on("Mill", "Frame", 1500, 1700, :setup),
  ]
  expect minutes_charged(day) == "Drag 45, Frame 15, Spool 60"
}

test "a rush job is only in the way of late work that starts after it and before clocking out" {
  (start, end, charged) = each(
    (1300, 1400, "Frame 120"),
    (1500, 1600, "Frame 60, Spool 60"),
    (1659, 3000, "Frame 60, Spool 60"),
    (1700, 3000, "Frame 120"),
  )
  day = [
    on("Mill", "Spool", 1400, 1500, :unattended),
    on("Lathe", "Frame", 1500, 1700, :setup),
    on("Mill", "Frame", start, end, :unattended),
  ]
  expect minutes_charged(day.sorted_by(operation => operation.span.start)) == charged
}

test "neither a rush job nor a job that only cuts unattended after the shift's end is late" {
  day = [
    on("Mill", "Spool", 1400, 1500, :unattended),
    on("Mill", "Drag", 1500, 1600, :setup),
    on("Lathe", "Frame", 1600, 1700, :setup),
    on("Mill", "Crank", 1600, 1700, :unattended),
  ]
  expect minutes_charged(day) == "Drag 60, Frame 60"
}

test "ordinary jobs share the relief by their overtime" {
  day = [
    work("Spool", 700, 800, :setup),
    work("Frame", 800, 1700, :tending(30)),
    work("Crank", 800, 1700, :tending(10)),
  ]
  expect minutes_charged(day) == "Crank 15, Frame 45, Spool 60"
}

test "no job pays for overtime in which none needed the machinist" {
  day = [work("Spool", 700, 1500, :setup), work("Frame", 1500, 3000, :unattended)]
  shift = day_shift(1700, [coffee(1500, 1515), lunch(1600, 1630)])
  expect overtime_in(shift, day) == Overtime { charges: [], idle: hour + 30 * minute }
}

test "a job that only had early overtime isn't late, so a rush job isn't in its way" {
  day = [
    on("Mill", "Crank", 500, 700, :setup),
    on("Mill", "Spool", 1300, 1400, :unattended),
    on("Mill", "Crank", 1400, 1500, :tending(10)),
    on("Lathe", "Frame", 1500, 1700, :setup),
  ]
  expect minutes_charged(day, punched_shift(500, 1700)) == "Frame 120"
}
