# Notes

## Open questions
1. **Which late job is relieved, when a rush job was in the way of only one?** All of them, by their
   overtime, since the owner asked that the sharing stay as it was. The rush job pays the same either
   way, but a late job that never waited for its machine gets part of the relief. Say that Spool keeps
   Frame off the Mill for an hour, and Frame and Pawl then each have an hour of overtime, at a
   premium of 18.00. Each still pays 9.00, and both read "was pushed". Relieving the job that waited
   first would have Frame pay nothing and Pawl 18.00, which is closer to rule 4.
2. **Should a fraction of a second carry over to the next slice?** It doesn't, since the spec shares
   each slice and the owner asked that labor seconds stay as they were. But short slices can all
   round the same way. Eight hours at 2% is 0:09:36, and becomes 0:00:00 if the machinist also has
   an unattended cut entered every 20 seconds. Carrying the fractions would keep it at 0:09:36.
3. **May a setup run from one shift straight into the same machinist's next?** It's refused, though
   it could have happened, and has to be entered as two.

## Rules that must always hold
1. Job labor plus idle time equals each machinist's paid seconds exactly.
2. Hands-on setup takes the person's whole attention: no other job is charged for that time.
3. Unattended running carries no labor, and nor does a break or the night after clocking out.
4. A rush job pays the overtime premium for ordinary work that it pushed past the shift's end, by
   taking the machinist or by keeping late work off its machine, up to the delay that's left then.
5. A rush job never pays for more of other jobs' overtime than the time during which it was running
   while the machinist was on duty before the shift's end.
6. An ordinary job never pays for another job's overtime.
7. Every cent of a machinist's pay is charged once: to a job, or else to the shop.
8. A sheet that can't have happened is refused with the reason, and never costed by a guess.
9. A sheet is never costed if it has a machinist tending an operation for none of which they were
   clocked in.
10. Every time that's accepted is one that the shop's clocks showed, or is in UTC.

## Other rules
- Overtime is paid time after the shift's end. There's no weekly threshold or double time.
- Names are compared exactly, so "Mill 1" and "mill 1" are two machines.
- A second that won't divide goes to the share with the largest remainder. In a tie within a slice,
  it goes to the operation that started first, then by the machine's name, and to idle time last.
- Several rush jobs share each unbroken stretch of free time by their delays. A break ends a stretch.
- Several rush jobs share pushed overtime by their delays, and the ordinary jobs are relieved of it
  by their overtime. One rush job never pays for another's overtime.
- Money is rounded half up to a cent: a machinist's wages once for the sheet, and their premium once
  for each shift. Those cents are then shared by seconds.
- A machine's rate runs for an operation's whole span, even while a setup pauses for a break, and is
  rounded to a cent for each operation.
