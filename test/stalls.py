#!/usr/bin/env python3
"""Runs the built program on kinds of small roster that are hard to settle."""
import os
import random
import re
import subprocess
from collections import namedtuple
from datetime import datetime, timedelta

Shift = namedtuple("Shift", "start hours least most priority skill", defaults=["", ""])
Person = namedtuple("Person", "max_shifts max_hours scores skill", defaults=[""])


def at(hours):
    return f"{datetime(2027, 3, 1) + timedelta(hours=hours):%F %R}"


def run(shifts, people, *options, time_limit="10s"):
    """Returns the exit code, the satisfactions and the number of gaps."""
    with open("shifts.csv", "w") as file:
        print("name,start,end,min,max,priority,skills", file=file)
        for i, (start, hours, *others) in enumerate(shifts):
            print(f"s{i}", at(start), at(start + hours), *others, sep=",", file=file)

    with open("people.csv", "w") as file:
        print("name,available,max_shifts,max_hours,preferences,skills", file=file)
        for i, person in enumerate(people):
            scores = ";".join(f"s{shift}={score}" for shift, score in person.scores.items())
            print(f"p{i}", "always", *person._replace(scores=scores), sep=",", file=file)

    command = [os.environ["PROGRAM"], "shifts.csv", "people.csv", "--rest", "8h", "--zone", "UTC"]
    result = subprocess.run([*command, "--time-limit", time_limit, *options], capture_output=True, text=True)
    assert result.stderr == "", result.stderr
    satisfactions = [int(found) for found in re.findall(r"^p\d+ +(-?\d+)", result.stdout, re.M)]
    return result.returncode, satisfactions, sum(map(int, re.findall(r"it has (\d+) gap", result.stdout)))


def by_time_of_day(crews, likes, max_shifts):
    """Each person has one score for the early shifts, one for the middle ones, and so on."""
    per_day = len(likes[0])
    shifts = [Shift(8 + i // per_day * 24 + i % per_day * 4, 8, n, n) for i, n in enumerate(crews)]
    return shifts, [Person(max_shifts, "", {i: own[i % per_day] for i in range(len(crews))}) for own in likes]


def all_alike(count, lengths, scores, max_shifts, max_hours):
    """There's one shift a day, and everyone has the same scores and limits."""
    shifts = [Shift(8 + 24 * day, hours, 1, 3) for day, hours in enumerate(lengths)]
    return shifts, [Person(max_shifts, max_hours, dict(enumerate(scores)))] * count


likes = [[5, 2, 1], [2, 0, 2], [5, -1, 1], [4, 3, 5], [-2, 4, -1], [-2, 4, 3], [1, 4, 3], [1, 3, 4]]
found = run(*by_time_of_day([*map(int, "221121111212111211211111")], likes, 5))
assert found == (0, [10, 15, 15, 15, 15, 16, 16, 20], 0), found

found = run(*all_alike(4, map(int, "4433455334545453554"), "0131432142440344352", 5, 20))
assert found == (0, [12, 12, 13, 13], 0), found
