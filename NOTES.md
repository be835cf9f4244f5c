# Notes

## Open questions
1. **Which late job is relieved, when a rush job was in the way of only one?** All of them, by their
   overtime, since the owner asked that the sharing stay as it was. The rush job pays the same either
   way, but a late job that never waited for its machine gets part of the relief.

## Rules that must always hold
1. Job labor plus idle time equals each machinist's paid seconds exactly.
2. Hands-on setup takes the person's whole attention: no other job is charged for that time.
3. Unattended running carries no labor, and nor does a break or the night after clocking out.
4. A rush job pays the overtime premium for ordinary work that it pushed past the shift's end, by
   taking the machinist or by keeping late work off its machine, up to the delay that's left then.
5. A rush job never pays for more of other jobs' overtime than the time during which it was running
   while the machinist was on duty before the shift's end.
6. An ordinary job never pays for another job's overtime.
7. Every cent of a machinist's pay is charged once: to a job, or else to the shop.
8. A sheet that can't have happened is refused with the reason, and never costed by a guess.

## Other rules
- Overtime is paid time after the shift's end. There's no weekly threshold or double time.
- Names are compared exactly, so "Mill 1" and "mill 1" are two machines.
- A second that won't divide goes to the share with the largest remainder. In a tie within a slice,
  it goes to the operation that started first, then by the machine's name, and to idle time last.
- Several rush jobs share each unbroken stretch of free time by their delays. A break ends a stretch.
- Several rush jobs share pushed overtime by their delays, and the ordinary jobs are relieved of it
  by their overtime. One rush job never pays for another's overtime.
- Money is rounded half up to a cent: a machinist's wages once for the sheet, and their premium once
  for each shift. Those cents are then shared by seconds.
- A machine's rate runs for an operation's whole span, even while a setup pauses for a break, and is
  rounded to a cent for each operation.
