# Reviews
The owner has since ruled on questions 1 to 14 below. README.md and NOTES.md say what holds today.

## 2027-01-08, after the grace at the time clock (ce8088a)
**No bug found.**

### What was tried
- Each edge of the grace to the second, with breaks, call-ins, back-to-back shifts, double time and
  the week's first minutes.
- 10,000 random sheets through the built command, against a separate minute-by-minute model, in five
  zones and across clock changes. All four tables agreed: paid time, wages, setups, Unattended,
  machines and Payroll exactly, and rounded shares to a few seconds or cents. So did the 959
  refusals for overlapping shifts. Shuffling the shifts and operations changed no report.
- Odd times, numbers and names, the years 0 and 9999, and amounts at the limit. A sheet that's cut
  short, given twice, nested or behind a link, a report piped back in, and a full disk.
- The library from another project, with several graces and weeks.
- 100,000 shifts and 200,000 jobs, among 1, 50 and 50,000 machinists. Each took 1.4 s and under
  550 MB.

### For the owner to decide
Each of these follows the written rules or a gap that they name, but could hurt. Ana earns 36.00,
her shift is 07:00 to 15:00 on 2027-01-07 in Denver, and the grace is 7 minutes.

1. **Should a shift have a longest length?** With a `clock_in` mistyped as `2027-01-06 06:58` and a
   `clock_out` of 15:02, she's paid 1,585.80 for 32:02:00, where 288.00 was meant. With last year's
   date, `2026-01-07 06:58`, she's paid for 8768:02:00. Neither gets a warning, though NOTES.md's
   rule 8 refuses a sheet that can't have happened.
2. **Should the grace drop minutes when the work goes straight on?** She clocks out at 15:05, and
   has a call-in from 15:05 to 17:00. She's on the clock for ten unbroken hours, and is paid for
   9:55:00. That's 4.50 less than if it were entered as one shift.
3. **Should dropped minutes decide who pays a premium?** (NOTES.md, question 2.) Her week's hours are
   reached at 11:00. The rush job Spool runs unattended on the Mill from 07:00 to 11:00. She tends
   Frame on the Lathe at 50% all shift, and it starts an unattended cut on the Mill at 15:02. If she
   punches out at 15:05, Spool pays the 72.00 of premium. If at 15:00, Frame does. Her pay is the same.
4. **Should a setup be allowed in added minutes?** (NOTES.md, question 1.) With a punch at 07:03, a
   setup from 07:00 gets the whole sheet refused, so that still needs correcting by hand.
5. **Should punches that overlap only in dropped minutes be refused?** Clocking out at 15:04, with a
   second shift from 15:00, gives "Ana has two shifts at 2027-01-07 15:00". If the second's
   `clock_in` is corrected to 15:04, four minutes in which she was there and tending become idle.
6. **Should back-to-back shifts count together toward double time?** With double time after 12,
   07:00 to 23:00 earns 144.00 of premium as one shift, and none as two that meet at 15:00.
7. **Should the library refuse a bad grace by name, as the command does?** A caller that builds a
   `Policy` with a grace of 31 is stopped there with "The value doesn't meet its type's `where`
   clause". It gets no `Problem`, and the field isn't named.

## 2027-01-08, a second look at the same code (3ee9c2c)
**No bug found.**

### What was tried
- 20,000 random sheets with odd seconds, against a separate model that has the tie rules in
  NOTES.md. Setup, Tending, Unattended, overtime worked, wages and each machinist's premium agreed
  exactly. Charged and Double were within a second of their exact fractions, also on the 2,843
  sheets where several rush jobs shared the blame.
- The 7,974 of those with no grace, through the program as it was before the grace (ce44b7d). Every
  report was the same, byte for byte.
- Weeks that start on each of the seven days, in 598 zones, at every half hour around each clock
  change from 2011 to 2024. Each shift was in the right week.
- About 110 near misses in the JSON and the times, such as repeated or misspelled keys, nulls, a
  third decimal, numbers that would wrap, zone tags and other encodings. Each was refused or read
  as written. Also a folder, closed input and output, and a pipe that stalls for 35 s.
- Busy shifts: a year of ten machines on two-minute cycles (747,500 operations) took 3.6 s, and 100
  machines at once took under a second. Time grows with the square of the rush jobs in one shift,
  which README.md doesn't say, but even 14,000 of them took only 4.6 s.
- The gaps that the owner has ruled on: rounding very short slices, and a rush job that's entered
  under another machinist. Both are as README.md says.

### For the owner to decide
The seven questions above are still open, and these have the same shift, wage and grace.

8. **Should a shift's scheduled times have to be near its punches?** She clocks out at 19:00, and
   `end` is mistyped as `2027-01-08 15:00`. The report says "No overtime.", and she loses 72.00 of
   premium. With the right schedule, but punches of 06:58 and 15:02 dated the day before, all
   8:04:00 is early, for 145.20 of premium. Neither gets a warning. A limit on the time between
   punches (question 1) would catch neither.
9. **Should an early punch move a whole shift into the week before?** Weeks start on Monday and have
   40 hours, and she works 00:00 to 08:00, Monday to Friday, for two weeks. If she clocks in for
   2027-01-11 at 23:53 on the Sunday, there's no overtime. At 23:52, that whole shift joins the full
   week before it, and the premium is 146.40, of which the eight early minutes are 2.40.
10. **Should a call-in allow a late punch?** With a `start` and an `end` of 18:00, a clock-in at
    18:02 gets the whole sheet refused, as it "can't be after the end". One at 17:55 is accepted. So
    every late punch on a call-in still needs correcting by hand.
11. **Should an operation have a longest length?** She tends Frame all shift on a Mill at 55.00, and
    its `end` is mistyped as `2027-02-07 15:00`. Frame's machine cost is 41,360.00, where 440.00 was
    meant. Unless the Mill is booked again in that month, there's no warning.
12. **Should a prototype's name be checked?** Unlike other names, it's in no list. If one job has
    `"Brook"` and another `"Brook "`, the report has two prototypes that look the same, each with
    584.00 of the 1,168.00.
13. **Should `MST` be accepted as a shop's zone?** It has no summer time. A Denver foreman who writes
    it pays 288.00 for the night of 2027-11-06, from 22:00 to 06:00, when 324.00 is owed.
14. **Should machine time be rounded for each operation?** Eight hours at 55.00 cost 440.00 as one
    operation, and 446.40 as cuts of 20 seconds each.
