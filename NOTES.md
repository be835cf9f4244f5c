# Notes

## Rules that must always hold
1. Job labor plus idle time equals each machinist's paid seconds exactly.
2. Hands-on setup takes the person's whole attention: no other job is charged for that time.
3. Unattended running carries no labor, and nor does a break or the night after clocking out.
   Minutes that the grace drops carry neither labor nor a premium.
4. A rush job pays the overtime premium for ordinary work that it pushed past the end of straight
   time, by taking the machinist or by keeping late work off its machine. It pays up to the delay
   that's left then, and never for longer than it ran while the machinist was on duty in straight
   time. Straight time ends at the shift's `end`, or sooner if the week's hours are reached or
   double time begins. All late jobs share the relief by their overtime, even if the rush job was in
   the way of only one, because one machinist's late jobs also wait for each other.
5. An ordinary job never pays for another job's overtime: it pays for no more overtime, and no more
   double time, than was worked for it.
6. Each paid second is exactly one of straight time, plain overtime or double time, and every cent
   of wages and premium is charged once: to a job, or else to the shop.
7. A sheet that can't have happened is refused with the reason, and never costed by a guess. That
   includes one in which a machinist tends an operation for none of which they were clocked in,
   someone would be paid for two shifts at once, or two of a shift's four times are 24 hours or more
   apart.
8. Every time that's accepted is one that the shop's clocks showed, or is in UTC.
9. With a workweek, nobody has more straight time in a week than its hours, and no punch changes the
   week that a shift belongs to.
10. With no grace, a shift is paid by its punches. Where the grace covers both of them, it's paid
    from `start` to `end` exactly, less the unpaid breaks in that time.
11. In a run of shifts whose pay is at most an hour apart, double time is exactly the paid time
    beyond the run's first `double_time_after` hours.

## Other rules
- An unpaid break at a shift's very start or end doesn't widen the gap between two shifts. The gap
  runs between the punches, once the grace has moved them.
- A shift with times 24 hours apart is refused for that, even if they're also out of order or it
  overlaps another shift.
- Two shifts whose punches overlap are refused, even if the grace drops the minutes that they share.
- A week's shifts use up its hours in the order in which they were worked, whatever their `start`.
- A week that runs past either end of the years 0 to 9999 is cut short there.
- A machinist who clocks in early may clock out before the shift's `start`. All of that is early.
- Where straight time ends before a shift's scheduled `end`, the shift isn't sliced at that `end`.
- Names are compared exactly, so "Mill 1" and "mill 1" are two machines.
- `24:00` is the midnight that ends a day, and a second written as `:60` starts the next minute.
- A second that won't divide goes to the share with the largest remainder. In a tie within a slice,
  it goes to the operation that started first, then by the machine's name, and to idle time last.
- Several rush jobs share pushed overtime, and each unbroken stretch of free time, by their delays.
  A break ends a stretch. One rush job never pays for another's overtime.
- Money is rounded half up to a cent: a machinist's wages once for the sheet, and their premium once
  for each shift, early overtime included. Wages are then shared by seconds.
- A machine's rate runs for an operation's whole span, even while a setup pauses for a break.
