#!/usr/bin/env python3
"""Runs the built program on kinds of small roster that are hard to settle."""
import os
import random
import re
import subprocess
from collections import namedtuple
from datetime import datetime, timedelta

Shift = namedtuple("Shift", "start hours least most priority skill", defaults=["", ""])
Person = namedtuple("Person", "max_shifts max_hours scores skill", defaults=[""])


def at(hours):
    return f"{datetime(2027, 3, 1) + timedelta(hours=hours):%F %R}"


def run(shifts, people, *options, time_limit="10s"):
    """Returns the exit code, the satisfactions and the number of gaps."""
    with open("shifts.csv", "w") as file:
        print("name,start,end,min,max,priority,skills", file=file)
        for i, (start, hours, *others) in enumerate(shifts):
            print(f"s{i}", at(start), at(start + hours), *others, sep=",", file=file)

    with open("people.csv", "w") as file:
        print("name,available,max_shifts,max_hours,preferences,skills", file=file)
        for i, person in enumerate(people):
            scores = ";".join(f"s{shift}={score}" for shift, score in person.scores.items())
            print(f"p{i}", "always", *person._replace(scores=scores), sep=",", file=file)

    command = [os.environ["PROGRAM"], "shifts.csv", "people.csv", "--rest", "8h", "--zone", "UTC"]
    result = subprocess.run([*command, "--time-limit", time_limit, *options], capture_output=True, text=True)
    assert result.stderr == "", result.stderr
    satisfactions = [int(found) for found in re.findall(r"^p\d+ +(-?\d+)", result.stdout, re.M)]
    return result.returncode, satisfactions, sum(map(int, re.findall(r"it has (\d+) gap", result.stdout)))


def by_time_of_day(crews, likes, max_shifts):
    """Each person has one score for the early shifts, one for the middle ones, and so on."""
    per_day = len(likes[0])
    shifts = [Shift(8 + i // per_day * 24 + i % per_day * 4, 8, n, n) for i, n in enumerate(crews)]
    return shifts, [Person(max_shifts, "", {i: own[i % per_day] for i in range(len(crews))}) for own in likes]


def all_alike(count, lengths, scores, max_shifts, max_hours):
    """There's one shift a day, and everyone has the same scores and limits."""
    shifts = [Shift(8 + 24 * day, hours, 1, 3) for day, hours in enumerate(lengths)]
    return shifts, [Person(max_shifts, max_hours, dict(enumerate(scores)))] * count


likes = [[5, 2, 1], [2, 0, 2], [5, -1, 1], [4, 3, 5], [-2, 4, -1], [-2, 4, 3], [1, 4, 3], [1, 3, 4]]
found = run(*by_time_of_day([*map(int, "221121111212111211211111")], likes, 5))
assert found == (0, [10, 15, 15, 15, 15, 16, 16, 20], 0), found

found = run(*all_alike(4, map(int, "4433455334545453554"), "0131432142440344352", 5, 20))
assert found == (0, [12, 12, 13, 13], 0), found


def draw_by_time_of_day(rng):
    count, per_day = rng.randint(5, 12), rng.randint(2, 4)
    crews = [rng.choice([1, 1, 2]) for _ in range(per_day * rng.randint(5, 8))]
    likes = [[rng.randint(-2, 5) for _ in range(per_day)] for _ in range(count)]
    return by_time_of_day(crews, likes, sum(crews) // count + rng.randint(1, 2))


def draw_all_alike(rng):
    count, max_shifts = rng.randint(3, 5), rng.randint(3, 5)
    lengths = [rng.randint(3, 5) for _ in range(count * max_shifts - rng.randint(1, 2))]
    scores = [rng.randint(0, 5) for _ in lengths]
    return all_alike(count, lengths, scores, max_shifts, sum(lengths) // count + 1)


# Every roster of those kinds is settled, with gaps too, and is as good in either order.
for draw, count in [(draw_by_time_of_day, 400), (draw_all_alike, 60)]:
    for seed in range(count):
        shifts, people = draw(random.Random(seed))
        found = run(shifts, people)
        assert found[0] in [0, 1], (draw.__name__, seed, found)
        assert run(shifts, people[::-1]) == found, (draw.__name__, seed)
        found = run(shifts, people[1:], "--gaps")
        assert found[0] in [0, 6], (draw.__name__, seed, found)
