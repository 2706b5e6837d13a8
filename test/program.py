"""Writes a roster's two files and runs the built program on them, for large.py and stalls.py."""
import os
import subprocess
from collections import namedtuple
from datetime import datetime

FIRST_DAY = datetime(2027, 3, 1)

Shift = namedtuple("Shift", "start end least most priority skill", defaults=["", ""])

# `scores` go by the shift's name. A limit may be blank, and someone with no `days` is always free.
Person = namedtuple("Person", "max_shifts max_hours scores skills days", defaults=[(), None])


def write_files(shifts, people):
    with open("shifts.csv", "w") as file:
        print("name,start,end,min,max,priority,skills", file=file)
        for name, shift in shifts.items():
            print(name, *shift, sep=",", file=file)

    with open("people.csv", "w") as file:
        print("name,skills,available,max_shifts,max_hours,preferences", file=file)
        for name, person in people.items():
            days = "always" if person.days is None else ";".join(map(str, sorted(person.days)))
            scores = ";".join(f"{shift}={score}" for shift, score in person.scores.items())
            skills = ";".join(person.skills)
            print(name, skills, days, person.max_shifts, person.max_hours, scores, sep=",", file=file)


def run_program(shifts, people, rest_hours, time_limit, *options):
    """Both the shifts and the people are dicts, by name."""
    write_files(shifts, people)
    command = [os.environ["PROGRAM"], "shifts.csv", "people.csv", "--rest", f"{rest_hours}h", "--zone", "UTC"]
    return subprocess.run([*command, "--time-limit", time_limit, *options], capture_output=True, text=True)


def run_for_report(*arguments):
    """Returns the exit code and the report, of a run that has nothing to warn of."""
    result = run_program(*arguments)
    assert result.stderr == "", result.stderr
    assert ("Short shift" in result.stdout) == (result.returncode in [6, 7])
    return result.returncode, result.stdout
