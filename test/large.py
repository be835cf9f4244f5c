#!/usr/bin/env python3
"""Costs seven large sheets with the built program, $PROGRAM, and checks their totals."""
import json
import os
import subprocess
from datetime import datetime, timedelta

HOUR = 3600
LONGEST_SHIFT = 24 * HOUR - 1


def span(start, end):
    first_day = datetime(2027, 1, 1)
    return {
        "start": str(first_day + timedelta(seconds=start)),
        "end": str(first_day + timedelta(seconds=end)),
    }


def operation(who, machine, job, attention, start, end):
    return {"machinist": who, "machine": f"{who} {machine}", "job": job, "attention": attention,
            **span(start, end)}


def report_rows(people, shifts, operations, **policy):
    """Returns the words of the report's last line that starts with each word."""
    sheet = {
        "time_zone": "UTC",
        "machinists": [{"name": who, "wage": 36} for who in people],
        "machines": [{"name": f"{who} {machine}", "rate": 36}
                     for who in people for machine in ("lathe", "mill")],
        "jobs": [{"name": "Spool", "prototype": "Tarpon", "rush": True},
                 {"name": "Frame", "prototype": "Brook"}],
        "shifts": shifts,
        "operations": operations,
        **policy,
    }
    output = subprocess.check_output([os.environ["PROGRAM"]], input=json.dumps(sheet), text=True)
    return {words[0]: words[1:] for words in map(str.split, output.splitlines()) if words}


def a_thousand_days_of_fifty_machinists():
    people = [f"P{number}" for number in range(50)]
    shifts, operations = [], []
    for day in range(1000):
        at = lambda hour: (24 * day + hour) * HOUR
        for who in people:
            shifts.append({"machinist": who, **span(at(7), at(15)),
                           "clock_out": span(at(7), at(17))["end"]})
            operations += [
                operation(who, "lathe", "Spool", "setup", at(7), at(8)),
                operation(who, "lathe", "Spool", "unattended", at(8), at(12)),
                operation(who, "mill", "Frame", "setup", at(8), at(9)),
                operation(who, "mill", "Frame", {"tending": 25}, at(9), at(28)),
            ]

    rows = report_rows(people, shifts, operations)
    assert rows["Tarpon"][3:6] == ["1,800,000.00", "900,000.00", "9,000,000.00"], rows["Tarpon"]
    assert rows["Brook"][3:6] == ["5,400,000.00", "900,000.00", "36,000,000.00"], rows["Brook"]
    assert rows["Whole"] == ["shop", "64,800,000.00"], rows["Whole"]


def a_shift_with_a_new_operation_every_second():
    operations = [operation("Ana", "lathe", "Spool", "setup", second, second + 1)
                  for second in range(LONGEST_SHIFT)]
    rows = report_rows(["Ana"], [{"machinist": "Ana", **span(0, LONGEST_SHIFT)}], operations)
    assert rows["Ana"] == ["23:59:59", "0:00:00", "23:59:59", "0:00:00", "863.99", "0.00"], rows


def a_rush_job_in_the_way_two_seconds_in_three():
    end, clock_out = 15 * HOUR, LONGEST_SHIFT
    operations = [operation("Ana", "mill" if second % 3 < 2 else "lathe", "Spool", "unattended",
                            second, second + 1) for second in range(end)]
    operations += [operation("Ana", "mill", "Frame", "setup", second, second + 1)
                   for second in range(end, clock_out)]
    shift = {"machinist": "Ana", **span(0, end), "clock_out": span(0, clock_out)["end"]}

    # Spool's 10 hours on the mill are in the way, and its 5 on the lathe leave Ana free.
    rows = report_rows(["Ana"], [shift], operations)
    assert (rows["Tarpon"][4], rows["Brook"][4]) == ("90.00", "72.00"), rows


def a_hundred_and_fifty_long_weeks_of_fifty_machinists():
    people = [f"P{number}" for number in range(50)]
    shifts, operations = [], []
    for day in range(150 * 7):
        at = lambda hour: (24 * day + hour) * HOUR
        for who in people:
            clocked = span(at(5), at(19))
            shifts.append({"machinist": who, **span(at(7), at(15)),
                           "clock_in": clocked["start"], "clock_out": clocked["end"]})
            operations += [operation(who, "lathe", "Spool", "setup", at(7), at(8)),
                           operation(who, "mill", "Frame", "setup", at(8), at(19))]

    rows = report_rows(people, shifts, operations, double_time_after=12,
                       workweek={"starts": "Friday", "hours": 40})
    assert rows["P49"] == ["2029-11-09", "40:00:00", "44:00:00", "14:00:00"], rows["P49"]

    # Each week, Spool takes over five double hours and works two plain ones. Frame has the other
    # nine double hours, and 28 plain ones.
    assert (rows["Tarpon"][4], rows["Brook"][4]) == ("1,620,000.00", "6,210,000.00"), rows


def a_shift_with_an_unpaid_break_every_other_second():
    breaks = [{"paid": False, **span(second, second + 1)} for second in range(1, LONGEST_SHIFT, 2)]
    shift = {"machinist": "Ana", **span(0, LONGEST_SHIFT), "breaks": breaks}
    rows = report_rows(["Ana"], [shift], [], double_time_after=10,
                       workweek={"starts": "Monday", "hours": 7.5})
    assert rows["Ana"] == ["2026-12-28", "7:30:00", "2:30:00", "2:00:00"], rows


def a_hundred_and_fifty_weeks_of_punches_within_the_grace():
    people = [f"P{number}" for number in range(50)]
    shifts, operations = [], []
    for day in range(150 * 7):
        at = lambda hour: (24 * day + hour) * HOUR
        for who in people:
            clocked = span(at(6.5), at(14.5))
            shifts.append({"machinist": who, **span(at(7), at(15)),
                           "clock_in": clocked["start"], "clock_out": clocked["end"]})
            operations.append(operation(who, "mill", "Frame", {"tending": 100}, at(6), at(16)))

    # Each day's first half hour is dropped, and its last is added as idle time.
    rows = report_rows(people, shifts, operations, grace_minutes=30,
                       workweek={"starts": "Friday", "hours": 40})
    assert rows["P49"] == ["2029-11-09", "40:00:00", "16:00:00", "0:00:00"], rows["P49"]
    assert rows["Brook"][3:5] == ["14,175,000.00", "2,025,000.00"], rows["Brook"]
    assert rows["Idle"] == ["time", "1,080,000.00"], rows["Idle"]


def a_run_of_a_hundred_thousand_shifts():
    shifts = [{"machinist": "Ana", **span(hour * HOUR, (hour + 1) * HOUR)}
              for hour in range(0, 200_000, 2)]

    # All but the first 12 paid hours are double time.
    rows = report_rows(["Ana"], shifts, [], double_time_after=12,
                       workweek={"starts": "Friday", "hours": 40})
    assert rows["Whole"] == ["shop", "7,199,568.00"], rows["Whole"]


a_thousand_days_of_fifty_machinists()
a_shift_with_a_new_operation_every_second()
a_rush_job_in_the_way_two_seconds_in_three()
a_hundred_and_fifty_long_weeks_of_fifty_machinists()
a_shift_with_an_unpaid_break_every_other_second()
a_hundred_and_fifty_weeks_of_punches_within_the_grace()
a_run_of_a_hundred_thousand_shifts()
