# Reviews

## 2027-01-08, after the grace at the time clock (ce8088a)
**No bug found.**

### What was tried
- Each edge of the grace to the second, with breaks, call-ins, back-to-back shifts, double time and
  the week's first minutes.
- 10,000 random sheets through the built command, against a separate minute-by-minute model, in five
  zones and across clock changes. All four tables agreed: paid time, wages, setups, Unattended,
  machines and Payroll exactly, and rounded shares to a few seconds or cents. So did the 959
  refusals for overlapping shifts. Shuffling the shifts and operations changed no report.
- Odd times, numbers and names, the years 0 and 9999, and amounts at the limit. A sheet that's cut
  short, given twice, nested or behind a link, a report piped back in, and a full disk.
- The library from another project, with several graces and weeks.
- 100,000 shifts and 200,000 jobs, among 1, 50 and 50,000 machinists. Each took 1.4 s and under
  550 MB.

### For the owner to decide
Each of these follows the written rules or a gap that they name, but could hurt. Ana earns 36.00,
her shift is 07:00 to 15:00 on 2027-01-07 in Denver, and the grace is 7 minutes.

1. **Should a shift have a longest length?** With a `clock_in` mistyped as `2027-01-06 06:58` and a
   `clock_out` of 15:02, she's paid 1,585.80 for 32:02:00, where 288.00 was meant. With last year's
   date, `2026-01-07 06:58`, she's paid for 8768:02:00. Neither gets a warning, though NOTES.md's
   rule 8 refuses a sheet that can't have happened.
2. **Should the grace drop minutes when the work goes straight on?** She clocks out at 15:05, and
   has a call-in from 15:05 to 17:00. She's on the clock for ten unbroken hours, and is paid for
   9:55:00. That's 4.50 less than if it were entered as one shift.
3. **Should dropped minutes decide who pays a premium?** (NOTES.md, question 2.) Her week's hours are
   reached at 11:00. The rush job Spool runs unattended on the Mill from 07:00 to 11:00. She tends
   Frame on the Lathe at 50% all shift, and it starts an unattended cut on the Mill at 15:02. If she
   punches out at 15:05, Spool pays the 72.00 of premium. If at 15:00, Frame does. Her pay is the same.
4. **Should a setup be allowed in added minutes?** (NOTES.md, question 1.) With a punch at 07:03, a
   setup from 07:00 gets the whole sheet refused, so that still needs correcting by hand.
5. **Should punches that overlap only in dropped minutes be refused?** Clocking out at 15:04, with a
   second shift from 15:00, gives "Ana has two shifts at 2027-01-07 15:00". If the second's
   `clock_in` is corrected to 15:04, four minutes in which she was there and tending become idle.
6. **Should back-to-back shifts count together toward double time?** With double time after 12,
   07:00 to 23:00 earns 144.00 of premium as one shift, and none as two that meet at 15:00.
7. **Should the library refuse a bad grace by name, as the command does?** A caller that builds a
   `Policy` with a grace of 31 is stopped there with "The value doesn't meet its type's `where`
   clause". It gets no `Problem`, and the field isn't named.
