// What the foreman supplies. The parts refer to each other by name, and may be in any order.
pub module

import json { Json }
import ./spans { Span, Time }

pub type Money = Decimal(2)
pub type HourlyRate = Money where it >= 0
pub type Percent = Int where it >= 0

pub const whole_attention = 100
pub type TendingPercent = Int where 1 <= it <= whole_attention

// An overtime premium of 50 is time and a half.
pub data Machinist { name: Text, wage: HourlyRate, overtime_premium: Percent = 50 }

pub data Machine { name: Text, rate: HourlyRate }

pub data Job { name: Text, prototype: Text, is_rush: Bool = false }
pub Job is Json { is_rush as "rush" }

pub data Break { span: Span, is_paid: Bool }

// `clocked` runs from clocking in to clocking out. Any of it before the shift's start or after its
// end is overtime. With no `scheduled_start`, the shift starts at clocking in.
pub data Shift {
  machinist: Text,
  clocked: Span,
  scheduled_start: Time? = none,
  scheduled_end: Time,
  breaks: List<Break> = [],
}

pub fn Shift.start(self) -> Time { @scheduled_start else @clocked.start }

// Times that are 24 hours or more apart can't be one shift's, so one of them has the wrong date.
pub fn are_within_a_day(start: Time, end: Time, clock_in: Time, clock_out: Time) -> Bool {
  earliest = min(min(start, end), min(clock_in, clock_out))
  latest = max(max(start, end), max(clock_in, clock_out))
  latest - earliest < 24 * seconds_per_hour
}

pub spec fn Shift.has_times_a_day_apart(self) -> Bool {
  times = [@start(), @scheduled_end, @clocked.start, @clocked.end]
  any one in times {
    any other in times { one - other >= 86_400 }
  }
}

// How much of the machinist an operation needs while they're on duty.
pub type Attention = setup | tending(TendingPercent) | unattended

// One span of a job on a machine. The machinist is whoever sets it up, tends it or left it running.
pub data Operation { job: Text, machine: Text, machinist: Text, span: Span, attention: Attention }

pub type Hours = Decimal(2) where 0.01 <= it <= 168

pub const seconds_per_hour = 3600

pub fn seconds_in(hours: Hours) -> Int { hours.units * seconds_per_hour / 100 }

// The library has no calendar, so `weeks` says when each week begins and ends, earliest first. It
// needs only those that hold a shift's `start`. `hours` is the most straight time in a week.
pub data Workweek { hours: Hours, weeks: List<Span> }
  where every i in 1..weeks.size { weeks[i - 1].end <= weeks[i].start }

pub type GraceMinutes = Int where 0 <= it <= 30

// The shop's optional rules on pay. `double_time_after` counts the paid hours in a run of shifts
// whose pay is at most an hour apart. A punch within `grace_minutes` of its scheduled time is paid
// as if it were on time.
pub data Policy {
  workweek: Workweek? = none,
  double_time_after: Hours? = none,
  grace_minutes: GraceMinutes = 0,
}

fn Policy.time_counted(self, punch: Time, scheduled: Time) -> Time {
  if (punch - scheduled).abs() <= @grace_minutes * 60 { scheduled } else { punch }
}

// The punch is near enough, and the machinist was clocked in for some scheduled second.
pub spec fn Shift.has_grace_for(self, punch: Int, scheduled: Int, policy: Policy) -> Bool {
  -60 * policy.grace_minutes <= punch - scheduled <= 60 * policy.grace_minutes
    and @start() < @scheduled_end
    and @start() < @clocked.end
    and @clocked.start < @scheduled_end
}

// When the shift's pay begins and ends, with its breaks left in.
pub fn Shift.paid_span(self, policy: Policy) -> Span {
  claim result.start
    == if @has_grace_for(@clocked.start, @start(), policy) { @start() } else { @clocked.start }
  claim result.end
    == if @has_grace_for(@clocked.end, @scheduled_end, policy) {
      @scheduled_end
    } else {
      @clocked.end
    }

  // With no grace, pay goes by the punches.
  claim if policy.grace_minutes == 0 { result == @clocked }

  // Nobody loses a scheduled second that they were there for, or gains one that wasn't scheduled.
  claim every time: Int {
    if result.covers(time) != @clocked.covers(time) {
      result.covers(time) == (@start() <= time < @scheduled_end)
    }
  }

  if min(@clocked.end, @scheduled_end) <= max(@clocked.start, @start()) { return @clocked }

  Span {
    start: policy.time_counted(@clocked.start, @start()),
    end: policy.time_counted(@clocked.end, @scheduled_end),
  }
}

// All the time that's on the clock or in the paid span.
pub fn Shift.extent(self, policy: Policy) -> Span {
  claim every time: Int {
    result.covers(time) == (@clocked.covers(time) or @paid_span(policy).covers(time))
  }

  paid = @paid_span(policy)
  Span { start: min(@clocked.start, paid.start), end: max(@clocked.end, paid.end) }
}

pub data Sheet {
  machinists: List<Machinist>,
  machines: List<Machine>,
  jobs: List<Job>,
  shifts: List<Shift>,
  operations: List<Operation>,
  policy: Policy = Policy {},
}

pub spec fn Break.unpaid_seconds(self, within: Span) -> Int {
  if @is_paid {
    0
  } else {
    max(min(@span.end, within.end) - max(@span.start, within.start), 0)
  }
}

// What the time card says. Claims measure the code against this, and the code can't call it.
pub spec fn Shift.paid_seconds(self, policy: Policy) -> Int {
  paid = @paid_span(policy)
  paid.end - paid.start - @breaks.sum(rest => rest.unpaid_seconds(paid))
}

pub spec fn Sheet.is_rush(self, name: Text) -> Bool {
  any job in @jobs { job.name == name and job.is_rush }
}

pub spec fn Sheet.shifts_of(self, machinist: Str) -> [Shift] {
  @shifts.filter(shift => shift.machinist == machinist)
}

pub spec fn Sheet.operations_of(self, machinist: Str) -> [Operation] {
  @operations.filter(operation => operation.machinist == machinist)
}

pub spec fn Sheet.paid_seconds(self, machinist: Str) -> Int {
  @shifts_of(machinist).sum(shift => shift.paid_seconds(@policy))
}

pub spec fn setup_spans(operations: [Operation]) -> [Span] {
  operations.filter(operation => operation.attention is :setup).map(setup => setup.span)
}

pub spec fn tended_spans(operations: [Operation]) -> [Span] {
  operations.filter(operation => operation.attention is :tending(_)).map(cut => cut.span)
}
