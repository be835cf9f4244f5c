# shoptime

In a prototype shop, one machinist may set up a lathe while two mills cut other parts. shoptime
divides each machinist's paid time among the jobs that they run at once. The foreman gives it a
*sheet* of shifts and operations, and it reports each prototype's labor and machine cost, including
who caused the overtime. It's a library, with a small command that drives it.

## Costing a sheet
This sheet is [examples/rush_job.json](examples/rush_job.json). Ana begins her shift by setting up
a rush job, Spool. She then tends an ordinary job, Frame, which keeps her two hours late, and she
leaves it cutting.

```json
{
  "time_zone": "America/Denver",
  "machinists": [{"name": "Ana", "wage": 36.00}],
  "machines": [{"name": "Lathe", "rate": 40.00}, {"name": "Mill", "rate": 55.00}],
  "jobs": [
    {"name": "Frame", "prototype": "Brook"},
    {"name": "Spool", "prototype": "Tarpon", "rush": true}
  ],
  "shifts": [
    {"machinist": "Ana", "start": "2027-01-07 07:00", "end": "2027-01-07 15:00",
     "clock_out": "2027-01-07 17:00"}
  ],
  "operations": [
    {"job": "Spool", "machine": "Lathe", "machinist": "Ana", "attention": "setup",
     "start": "2027-01-07 07:00", "end": "2027-01-07 08:30"},
    {"job": "Frame", "machine": "Mill", "machinist": "Ana", "attention": {"tending": 50},
     "start": "2027-01-07 08:30", "end": "2027-01-07 20:00"}
  ]
}
```

Build the command, and run it on the sheet:

    stet build
    tmp/main examples/rush_job.json

It prints this report:

```text
Prototype         Setup  Tending  Unattended   Labor  Premium  Machines     Total
Brook           0:00:00  4:15:00     3:00:00  153.00     9.00    632.50    794.50
  Frame         0:00:00  4:15:00     3:00:00  153.00     9.00    632.50    794.50
Tarpon          1:30:00  0:00:00     0:00:00   54.00    27.00     60.00    141.00
  Spool (rush)  1:30:00  0:00:00     0:00:00   54.00    27.00     60.00    141.00
Idle time                                                                  153.00
Whole shop                                                               1,088.50

Machinist  On jobs     Idle      Paid  Overtime   Wages  Premium
Ana        5:45:00  4:15:00  10:00:00   2:00:00  360.00    36.00

Overtime  After             Job    Why             Worked  Charged  Premium
Ana       2027-01-07 15:00  Frame  was pushed     2:00:00  0:30:00     9.00
Ana       2027-01-07 15:00  Spool  pushed others  0:00:00  1:30:00    27.00
```

The first table shows what each prototype and each of its jobs cost. Setup and Tending are the
machinist's time, Labor is what they cost at the plain wage, and Premium is the extra pay for
overtime. Unattended is machine time spent cutting with nobody tending. The second table shows where
each machinist's paid time went. The third shows who pays for the overtime. Ana stayed two hours for
Frame, but Spool had put her an hour and a half behind, so Spool pays the premium on that much.

With no file, the command reads standard input. It exits with 1 if the sheet is refused, 2 if the
arguments are wrong or the file can't be read, and 3 if the report can't be written. If it's piped
to a program that stops reading, it exits with 141.

The library is proved to charge every paid second and every cent just once, to give a setup the
machinist's whole attention, and to charge no labor for unattended running. Reading the JSON and
printing the report are only tested. [The last section](#whats-proved-and-whats-tested) has both
lists in full.

## Writing a sheet
A sheet is a JSON object with these keys. Those in brackets may be left out.
[examples/thursday.json](examples/thursday.json) is a fuller one, with breaks and two machinists.

| Key | What it holds |
|-|-|
| `time_zone` | The shop's zone, such as `America/Denver` |
| [`workweek`] | The day that it `starts`, such as `Monday`, and the `hours` in a week after which overtime begins |
| [`double_time_after`] | The paid hours after which double time begins |
| [`grace_minutes`] | How far from its scheduled time a punch is still on time: a whole number from 0, the default, to 30 |
| `machinists` | `name`, `wage` for an hour, [`overtime_premium` in percent, 50 by default] |
| `machines` | `name`, `rate` for an hour |
| `jobs` | `name`, `prototype`, [`rush`] |
| `shifts` | `machinist`, scheduled `start` and `end`, [`clock_in` and `clock_out` if they differ], [`breaks`, each with `start`, `end` and `paid`] |
| `operations` | `job`, `machine`, `machinist`, `start`, `end`, `attention` |

An *operation* is one span of a job on a machine. Its `attention` says how much of the machinist it
needs, and is `"setup"`, `"unattended"` or a percentage, as in `{"tending": 25}`.

A shift's *punches* are its `clock_in` and `clock_out`, which are its `start` and `end` unless you
give them. Pay, breaks, operations and overlaps go by the punches, though a grace may move the pay.

A *call-in* is work outside any scheduled shift, and is all overtime. Enter it as a shift whose
`end` equals its `start`, and give a `clock_out`. It's paid from its clock-in, early or late.

Times are written as `2027-01-07 15:30`, with seconds if you like. Any time may have an offset,
which must be zero, such as `Z` or `+00:00`, or the one that the shop's zone had at that moment. A
time that the clocks show twice needs one, as in Denver's `2027-11-07 01:30-06:00`.

## How time is shared
Each shift is sliced wherever anything starts or stops, including a break or a rate of pay. Each
slice is then shared by `attention`:

- `"setup"` takes the whole slice, and the machinist's other machines run unattended meanwhile.
- `{"tending": 25}` takes 25% of it. If the operations need over 100% together, they're scaled down
  alike. During a break or outside a shift, they run unattended.
- `"unattended"` takes none.

The rest is idle time, as are paid breaks, and the shop pays for it.

## What's overtime
*Straight time* is paid time that isn't overtime. It runs from a shift's `start` to its `end`,
unless the week's hours or double time end it sooner.

**Staying late.** Paid time after straight time ends is overtime. The report's After column shows
when it ended.

**Coming in early.** Paid time before `start` is overtime. It has its own lines in the report, where
After is the clock-in and Why is `came early`, or `idle` for the shop.

**The week.** With `"workweek": {"starts": "Monday", "hours": 40}`, once a machinist has 40 hours of
straight time in a week, the rest is overtime. Overtime doesn't count toward those hours. Weeks
begin when that day does, by the shop's clocks, and a shift belongs whole, early time included, to
the week that holds its scheduled `start`. The report then ends with a row for each machinist and
each week in which they have a shift, earliest first. Its Overtime leaves out double time, which the
machinists' table includes.

```text
Payroll  Week of     Straight  Overtime   Double
Ana      2027-01-04  40:00:00   8:00:00  0:00:00
```

**Double time.** A *run* is one or more of a machinist's shifts, call-ins included, where each one's
pay begins at most an hour after the last one's ended. It may cross a week's end, and its gaps
aren't paid or counted. In all else they remain separate shifts.

With `"double_time_after": 12`, paid time beyond a run's first 12 paid hours, early ones included,
is overtime at a premium of 100%, or the machinist's own if that's higher. Premiums never stack. The
report's Double column then shows how much of Charged is double time.

If the week's hours are reached or double time begins before a shift's `end`, its straight time ends
at the first such moment, though never before `start` or before pay begins. If the hours are reached
just as an unpaid break starts, it ends at the break's start.

## Who pays for overtime
The premium for a slice of overtime goes whole to the jobs that kept the machinist there, by their
attention, or to the shop if none did. But if a rush job had put the machinist behind by the end of
straight time, it has *pushed* other work. It then pays the premium on that much of the overtime for
which ordinary jobs kept the machinist late.

How far a rush job put the machinist behind is its *delay*. That's an estimate, since a sheet can't
always show who was waiting, and it uses three terms:

- A machinist is *on duty* while they're clocked in and being paid, except on a break.
- A *late job* is an ordinary job that has overtime worked after straight time ends.
- An operation is *in the way* if an operation of a late job starts on the same machine at or after
  its end, and before the machinist's actual `clock_out`.

Each rush job has its own delay, and in each second on duty in straight time:

- If it has an operation in the way, its delay grows by one second, whatever the attention and
  however many operations it has.
- Otherwise its delay grows by its labor, unless the machinist had attention to spare.

Such a second is *free* if nothing is running, or if the only operations running are marked
`"unattended"`, aren't a late job's and aren't in the way. Each free second makes up one second of
earlier delay. Breaks neither add to a delay nor make it up. Nor does the time before `start`, and
early overtime is never pushed.

All late jobs share the relief by their overtime, even if the rush job was in the way of only one.
Each gives up its double time first, and the rush jobs share those double seconds by the seconds
that they take over.

## Grace at the time clock
With `"grace_minutes": 7`, pay runs from `start` if the clock-in is within seven minutes of it,
before or after, and until `end` if the clock-out is within seven of that. A second more, and the
punch counts in full. Each punch is judged by itself, against the scheduled time, even if straight
time ended sooner. A shift gets no grace unless its machinist was clocked in for some second
between `start` and `end`, so a call-in gets none.

- Minutes on the clock that go unpaid are *dropped*. Like an unpaid break, they carry no labor or
  premium, but operations and breaks may lie in them. They stay dropped even if a call-in follows at
  once.
- Minutes off the clock that are paid are *added*. Like a paid break, they're idle. A setup or a
  break can't reach into them, and tending can't lie only in them.

Tending in either shows as Unattended, and machines cost the same. The week's hours and double time
count the time that's paid.

## Why a sheet is refused
A sheet that can't have happened gets one reason, and no report. It's refused for any of these
faults:

- A name is unknown, or is listed twice.
- A machine has two operations at once.
- A machinist has two shifts, breaks or setups at once, or the grace would pay for two shifts at
  once. A shift counts from clocking in until clocking out, with its breaks.
- Two of a shift's `start`, `end`, `clock_in` and `clock_out` are 24 hours or more apart, in elapsed
  time. That catches most mistyped dates. Enter longer work as several shifts.
- A shift ends before it starts, or one that isn't a call-in ends before clocking in.
- A break or a setup isn't within one shift. Enter a setup as two where it runs into the next shift.
- A setup is all within a break.
- A tended operation has no second in common with any of its own machinist's shifts. An operation
  marked `"unattended"` needs no shift.

The command also refuses a bad value, and names its field:

- A break or an operation must end after it starts, and clocking out must come after clocking in.
- A time must be in UTC, or be one that the shop's clocks showed. If they showed it twice and it has
  no offset, the refusal gives your zone's two offsets. An offset of minus zero, as in
  `15:00-00:00`, is always refused.
- The week's `hours` and `double_time_after` go from 0.01 to 168, with two decimals at most. The
  grace goes from 0 to 30 minutes, and tending from 1% to 100%. No wage, rate or premium may be
  negative.

Last, a sheet is refused if its costs are too large to count.

## Limits
None of these gets a warning:

- Only the sheet's own shifts count toward a week, so give it whole weeks.
- A delay is found from one machinist's operations in one shift. It doesn't pass to another
  machinist or to a later shift, so Monday's rush job doesn't pay for Saturday's overtime.
- An operation has no longest length, so a mistyped date there may be costed as it's written.
- Prototypes' names are compared exactly, spaces included.
- A zone such as `MST` has no summer time.
- Machine cost is rounded for each operation, which can add up over many short ones.
- Each slice is rounded to whole seconds by itself, and no fraction carries over. So the rounding of
  very many short slices can add up to minutes in a day. Eight hours at 2% is 0:09:36, but it's
  0:00:00 if the machinist also has an unattended cut entered every 20 seconds.
- Running time and memory grow with a shift's slices times the machines that its machinist runs at
  once. Time also grows with the square of the rush jobs in one shift.

## The library
Build a `Sheet` (src/costing/sheets.stet) and pass it to `costs.of_sheet`, which returns a `Report`
or fails with a `Problem`. [examples/library.stet](examples/library.stet) is a short program to
start from. The library reads no files and no clock.

A sheet's `policy` holds `grace_minutes`, `double_time_after` and the `workweek`. The library has no
calendar, so a `Workweek` lists its `weeks` as spans, earliest first and not overlapping. A sheet is
refused if a shift's scheduled start is outside them. Each account's `weeks` has its rows of the
Payroll table. A `Shift` has a `scheduled_start` if that differs from clocking in. With none, it's
scheduled to start at the punch.

The types of a sheet's values hold the ranges of times, hours, the grace, rates and percentages.
They also require that a span ends after it starts, and that the weeks are in order. Check your own
values first, since building a sheet with a bad one is a panic, and not a `Problem`.

To use the library in another project, run this there, where DIR is this project's folder:

    stet add DIR/src/costing shoptime/costs

Then import `shoptime/costs`, and its types from `shoptime/costs/sheets`, `spans`, `accounts`,
`payroll` and `problems`.

## What's proved, and what's tested
These are proved of `costs.of_sheet`, for every sheet, whenever it returns a report or a refusal.

**Time.** These are counted from the sheet, and most are stated in src/costing/promises.stet.

- Each machinist's job labor plus idle time equals their paid time. That's the time between their
  punches, once the grace has moved them, less unpaid breaks.
- Where the grace covers both of a shift's punches, it's paid from `start` to `end` exactly, less
  the unpaid breaks in that time. With no grace, it's paid by its punches. So is a call-in, and none
  of that is straight time.
- The grace never drops a second between `start` and `end`, or adds one outside them, and nobody is
  paid for two shifts at once. No job has labor in minutes that it drops or adds.
- A job's setup time is exactly the seconds that its setups ran while their machinist was on duty.
- A job's tending time is at most the seconds in which it needed tending and its machinist was on
  duty and not setting up. So it has none for unattended running, a setup, a break or the night.
- Each paid second is exactly one of straight time, plain overtime or double time, as "What's
  overtime" says (pay_rules.stet). It's double time just when its run has already been paid for
  `double_time_after` hours. Each second of overtime is charged once, and the seconds charged as
  double time add up to the double time.
- With a workweek, a machinist has a Payroll row for just the weeks that hold a shift's `start`,
  whatever the punches, with those shifts' straight time, plain overtime and double time. No row has
  more straight time than the week's hours.
- An ordinary job never pays for another's overtime. It pays for no more overtime, and no more
  double time, than the seconds of each in which it was being set up or tended.
- A rush job pays for no more of others' overtime than the time that it ran while the machinist was
  on duty in straight time.

**Shares.** Each job's share is proved to be its exact proportion, rounded either down or up, and
idle time is what's left. So a sum of shares may be off by a second for each of them. These rules
are stated in account_rules.stet and overtime_rules.stet.

- Each shift is sliced just where something starts or stops, and each job's labor and overtime
  worked follow "How time is shared" and "Who pays for overtime".
- The late jobs, the operations in the way and the free time are those described above, and the rush
  jobs' delays add up to the delay that's left when straight time ends. Each has at least the delay
  that it would have had with all the free time set against it, and at most the delay that it
  gained.
- Rush jobs take over as much ordinary overtime as those delays explain. They share it by their
  delays, and the late jobs are relieved of it by their overtime. Early overtime is never pushed.
- Each late job gives up its double time first, and the rush jobs share that by the seconds that
  they take over.

**Money.** These are stated in account_rules.stet and costs.stet.

- Wages, each shift's premium and each operation's machine time are priced at the sheet's rates, to
  the nearest cent. Wages are shared by the seconds charged, and a shift's premium by what each
  line's seconds are worth, each share to a cent.
- Each job is listed under its own prototype, with its own labor, premium and machine cost.
- The prototypes' labor and premiums, with the idle cost, add up to what the machinists are paid.
  With the machines, they add up to the report's total.

**Refusals.** A sheet with any of the faults in the first list of "Why a sheet is refused" is
refused. So none is costed if it has a machinist tending an operation for none of which they were
clocked in, and no shift is paid for 24 hours or more. A sheet is also refused if it has a workweek
and a shift that starts in none of its weeks. The library's only other refusal is for an amount too
large to count. A sheet never gets that if its total would be under 92 quadrillion even with every
clocked second, as the grace counts them, paid at its machinist's highest premium.

One thing is proved of the command: each time that `shop_clock.read` accepts was written in UTC, or
is read as a moment at which the shop's clocks showed it. That goes by the time zone rules built
into the program, which won't know of a later change in the law.

These are only tested:

- Which share gets an odd second or cent, and that the order of shifts and operations doesn't
  matter.
- Where each of several rush jobs' delays falls between its two limits. Sharing one free stretch by
  their delays is proved, but finding those stretches isn't.
- The Unattended column, and adding up the machinists' On jobs and Overtime columns.
- That each prototype is listed just once, and the order of jobs, prototypes and weeks.
- The reason that a refusal gives.
- That each of a sheet's times goes through `shop_clock.read`, that every good time is accepted, and
  that one in UTC is read as the right moment.
- That minus zero is refused, and that the command's weeks begin when the shop's clocks say.
- Reading the JSON, printing the report, the exit codes and examples/library.stet.
- That another project can add the library, and reach all of a sheet, a report and a refusal.
- That the library finishes without a panic.

The tests include a slow model of the time rules, run on generated sheets, and a sheet of 200,000
operations.
