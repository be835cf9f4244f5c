// A small shop for the tests. Times are written as on a 24-hour clock, so 1530 is half past three,
// and 3000 is six the next morning.
import ./sheets { Attention, Break, Job, Machine, Machinist, Operation, Sheet, Shift }
import ./spans { Span, Time }

pub const minute = 60
pub const hour = 3600

pub fn at(clock: Int) -> Time { clock / 100 * hour + clock % 100 * minute }

pub fn between(start: Int, end: Int) -> Span { Span { start: at(start), end: at(end) } }

pub fn lunch(start: Int, end: Int) -> Break { Break { span: between(start, end), is_paid: false } }

pub fn coffee(start: Int, end: Int) -> Break { Break { span: between(start, end), is_paid: true } }

// Ana's shift, which is scheduled from 7:00 to 15:00.
pub fn day_shift(clock_out: Int = 1500, breaks: [Break] = []) -> Shift {
  Shift { machinist: "Ana", clocked: between(700, clock_out), scheduled_end: at(1500), breaks }
}

// The same shift, with punches that may be early or late.
pub fn punched_shift(clock_in: Int, clock_out: Int = 1500, breaks: [Break] = []) -> Shift {
  Shift {
    ..day_shift(breaks: breaks),
    clocked: between(clock_in, clock_out),
    scheduled_start: at(700),
  }
}

// A shift of Ana's that's worked just as it was scheduled.
pub fn shift_from(start: Int, end: Int) -> Shift {
  Shift { machinist: "Ana", clocked: between(start, end), scheduled_end: at(end) }
}

// One of Ana's operations. Each job has a machine of its own.
pub fn work(job: Str, start: Int, end: Int, attention: Attention) -> Operation {
  Operation { job, machine: "{job} mill", machinist: "Ana", span: between(start, end), attention }
}

// The same, on a machine that jobs can share.
pub fn on(machine: Str, job: Str, start: Int, end: Int, attention: Attention) -> Operation {
  Operation { ..work(job, start, end, attention), machine }
}

// Ana earns a cent a second, and each machine costs a dollar a minute.
pub fn shop(shifts: [Shift], operations: [Operation]) -> Sheet {
  jobs: List<Job> = [
    Job { name: "Spool", prototype: "Tarpon", is_rush: true },
    Job { name: "Frame", prototype: "Brook" },
    Job { name: "Crank", prototype: "Brook" },
  ]

  Sheet {
    machinists: [
      Machinist { name: "Ana", wage: 36 },
      Machinist { name: "Ben", wage: 27.35, overtime_premium: 100 },
    ],
    machines: jobs.map(job => Machine { name: "{job.name} mill", rate: 60 }),
    jobs,
    shifts,
    operations,
  }
}
