# Notes

## Open questions
1. **Should an offset of `-00:00` be refused?** It's zero, so it's accepted as UTC. But a foreman who
   types a shift's end as `15:00-00:00`, for a stay until midnight, gets 08:00 in Denver's winter
   with no warning. Some logs write UTC that way, and refusing it would turn those away.

## Rules that must always hold
1. Job labor plus idle time equals each machinist's paid seconds exactly.
2. Hands-on setup takes the person's whole attention: no other job is charged for that time.
3. Unattended running carries no labor, and nor does a break or the night after clocking out.
4. A rush job pays the overtime premium for ordinary work that it pushed past the shift's end, by
   taking the machinist or by keeping late work off its machine, up to the delay that's left then.
   All late jobs share the relief by their overtime, even if the rush job was in the way of only one,
   because one machinist's late jobs also wait for each other.
5. A rush job never pays for more of other jobs' overtime than the time during which it was running
   while the machinist was on duty before the shift's end.
6. An ordinary job never pays for another job's overtime.
7. Every cent of a machinist's pay is charged once: to a job, or else to the shop.
8. A sheet that can't have happened is refused with the reason, and never costed by a guess.
9. A sheet is never costed if it has a machinist tending an operation for none of which they were
   clocked in.
10. Every time that's accepted is one that the shop's clocks showed, or is in UTC.

## Other rules
- Overtime is paid time after the shift's end. There's no weekly threshold or double time.
- Names are compared exactly, so "Mill 1" and "mill 1" are two machines.
- A setup must lie within one shift, even if the same machinist's next shift starts as that one ends.
- `24:00` is the midnight that ends a day, and a second written as `:60` starts the next minute.
- Each slice is rounded by itself, and no fraction of a second carries over.
- A second that won't divide goes to the share with the largest remainder. In a tie within a slice,
  it goes to the operation that started first, then by the machine's name, and to idle time last.
- Several rush jobs share each unbroken stretch of free time by their delays. A break ends a stretch.
- Several rush jobs share pushed overtime by their delays. One never pays for another's overtime.
- Money is rounded half up to a cent: a machinist's wages once for the sheet, and their premium once
  for each shift. Those cents are then shared by seconds.
- A machine's rate runs for an operation's whole span, even while a setup pauses for a break, and is
  rounded to a cent for each operation.
