# Notes

## Open questions
1. **Does an unpaid break at a shift's very start or end widen the gap between two shifts?** It
   doesn't: the gap runs between the punches, once the grace has moved them. So if Ana's shift ends
   with an unpaid hour from 14:00 to 15:00, the count toward double time goes on into one at 15:30.

## Rules that must always hold
1. Job labor plus idle time equals each machinist's paid seconds exactly.
2. Hands-on setup takes the person's whole attention: no other job is charged for that time.
3. Unattended running carries no labor, and nor does a break or the night after clocking out.
4. A rush job pays the overtime premium for ordinary work that it pushed past the shift's end, by
   taking the machinist or by keeping late work off its machine, up to the delay that's left then.
   All late jobs share the relief by their overtime, even if the rush job was in the way of only
   one, because one machinist's late jobs also wait for each other. If the week's hours are reached
   or double time begins before a shift's end, the first such moment stands for its end, here and
   below.
5. A rush job never pays for more of other jobs' overtime than the time during which it was running
   while the machinist was on duty between the shift's start and its end.
6. An ordinary job never pays for another job's overtime: it pays for no more overtime, and no more
   double time, than was worked for it.
7. Every cent of a machinist's pay is charged once: to a job, or else to the shop.
8. A sheet that can't have happened is refused with the reason, and never costed by a guess.
9. A sheet is never costed if it has a machinist tending an operation for none of which they were
   clocked in.
10. Every time that's accepted is one that the shop's clocks showed, or is in UTC.
11. Each paid second is exactly one of straight time, plain overtime or double time, and any premium
    on it is charged once.
12. With a workweek, nobody has more straight time in a week than its hours.
13. Where the grace covers both of a shift's punches, it's paid from `start` to `end` exactly, less
    the unpaid breaks in that time.
14. A sheet with no grace is paid by its punches.
15. Minutes that the grace drops carry no labor or premium, and nobody is paid for two shifts at
    once.
16. No sheet is costed if two of one shift's four times are 24 hours or more apart.
17. No punch changes the week that a shift belongs to.
18. In a run of shifts whose pay is at most an hour apart, double time is exactly the paid time
    beyond the run's first `double_time_after` hours.

## Other rules
- A shift with times 24 hours apart is refused for that, even if they're also out of order or it
  overlaps another shift.
- Two shifts whose punches overlap are refused, even if the grace drops the minutes that they share.
- A week's shifts use up its hours in the order in which they were worked, whatever their `start`.
- A week that runs past either end of the years 0 to 9999 is cut short there.
- A machinist who clocks in early may clock out before the shift's `start`. All of that is early.
- Where an earlier moment stands for a shift's end, the shift isn't sliced at its scheduled `end`.
- Names are compared exactly, so "Mill 1" and "mill 1" are two machines.
- A setup must lie within one shift, even if the same machinist's next shift starts as that one ends.
- `24:00` is the midnight that ends a day, and a second written as `:60` starts the next minute.
- Each slice is rounded by itself, and no fraction of a second carries over.
- A second that won't divide goes to the share with the largest remainder. In a tie within a slice,
  it goes to the operation that started first, then by the machine's name, and to idle time last.
- Several rush jobs share each unbroken stretch of free time by their delays. A break ends a stretch.
- Several rush jobs share pushed overtime by their delays. One never pays for another's overtime.
- Money is rounded half up to a cent: a machinist's wages once for the sheet, and their premium once
  for each shift, early overtime included. Wages are then shared by seconds, and a premium by what
  each line's seconds are worth.
- A machine's rate runs for an operation's whole span, even while a setup pauses for a break.
