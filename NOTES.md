# Notes

## Open questions
SPEC.md is a short brief. These are the answers that the program gives today.

1. **Who pays for attention that no job needs?** A machinist who tends one mill at 25% is 75% idle,
   and the job pays for the 25%. To have the jobs share every second, give each of them 100%.
2. **When has a rush job "pushed" ordinary work?** Its labor before the shift's end delays the
   machinist by that long, unless they had attention to spare at the time. Any later time on duty
   with nothing of theirs running makes the delay up. The rush job pays the premium on ordinary
   overtime up to the delay that's left.
3. **Can it push work in other ways?** Not today. Holding a machine unattended delays nobody, and a
   delay doesn't pass to another machinist or to a later shift.
4. **What is overtime?** Paid time after the shift's end. There's no weekly threshold or double time.

## Rules that must always hold
1. Job labor plus idle time equals each machinist's paid seconds exactly.
2. Hands-on setup takes the person's whole attention: no other job is charged for that time.
3. Unattended running carries no labor, and nor does a break or the night after clocking out.
4. A rush job pays the overtime premium for ordinary work that it pushed past the shift's end, and
   never for more time than it took out of the shift.
5. An ordinary job never pays for another job's overtime.
6. Every cent of a machinist's pay is charged once: to a job, or else to the shop.
7. A sheet that can't have happened is refused with the reason, and never costed by a guess.

## Other rules
- Names are compared exactly, so "Mill 1" and "mill 1" are two machines.
- A second that won't divide goes to the share with the largest remainder. In a tie within a slice,
  it goes to the operation that started first, then by the machine's name, and to idle time last.
- Several rush jobs share pushed overtime by their delays, and the ordinary jobs are relieved of it
  by their overtime. One rush job never pays for another's overtime.
- Money is rounded half up to a cent: a machinist's wages once for the sheet, and their premium once
  for each shift. Those cents are then shared by seconds.
- A machine's rate runs for an operation's whole span, even while a setup pauses for a break, and is
  rounded to a cent for each operation.
