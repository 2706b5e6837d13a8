#!/usr/bin/env python3
"""Runs the built program on rosters of a real size, and checks what it prints against the input."""
import csv
import random
import re
import time
from datetime import timedelta

from program import FIRST_DAY, Person, Shift, run_for_report, run_program

REST_HOURS = 10


def generate(people_count, shift_count, load):
    """The shifts' minimums come to about `load` times what the people can work."""
    rng = random.Random(1)
    days = [FIRST_DAY + timedelta(days=day) for day in range(15)]
    average = 3 * people_count * load / shift_count
    shifts = {}
    for i in range(shift_count):
        start = rng.choice(days[:-1]) + timedelta(hours=rng.choice([6, 9, 13, 18, 22]))
        end = start + timedelta(hours=rng.choice([2, 4, 6]))
        least = int(average + rng.random())
        skill = rng.choice(["", "", "van", "cook"])
        shifts[f"s{i}"] = Shift(start, end, least, least + rng.randrange(3), skill=skill)

    people = {}
    for i in range(people_count):
        people[f"p{i}"] = Person(
            skills=[skill for skill in ["van", "cook"] if rng.random() < 0.6],
            days={day.date() for day in rng.sample(days, 12)},
            max_shifts=3,
            max_hours=rng.choice([12, 18]),
            scores={name: rng.randint(-1, 5) for name in rng.sample(sorted(shifts), 15)},
        )

    return shifts, people


def run(shifts, people, time_limit, *options):
    return run_for_report(shifts, people, REST_HOURS, time_limit, *options)


def run_csv(shifts, people, time_limit, *options):
    """Returns the exit code, each shift's crew and standard error."""
    result = run_program(shifts, people, REST_HOURS, time_limit, *options, "--csv")
    header, *rows = csv.reader(result.stdout.splitlines(), strict=True)
    assert header == ["shift", "start", "end", "volunteer"], header
    crews = {name: [] for name in shifts}
    for name, start, end, person in rows:
        assert (start, end) == (f"{shifts[name].start:%F %R}", f"{shifts[name].end:%F %R}"), name
        crews[name].append(person)

    return result.returncode, crews, result.stderr


def rows_for(names, report):
    rows = (re.split(r"  +", line) for line in report.splitlines())
    return {row[0]: row for row in rows if row[0] in names}


def check_roster(shifts, people, report):
    headline, shift_table, person_table, *gap_table = report.split("\n\n")
    gaps = {name: int(row[2]) for name, row in rows_for(shifts, "".join(gap_table)).items()}
    assert re.findall(r"(\d+) gap", headline) == ([str(sum(gaps.values()))] if gaps else []), headline
    schedules = {name: [] for name in people}
    shift_rows = rows_for(shifts, shift_table)
    for name, shift in shifts.items():
        crew = re.findall(r"p\d+", shift_rows[name][3])
        assert len(set(crew)) == len(crew) <= shift.most, name
        assert gaps.get(name, 0) == max(shift.least - len(crew), 0), name
        for member in crew:
            schedules[member].append(name)

    person_rows = rows_for(people, person_table)
    for name, person in people.items():
        assert sorted(re.findall(r"s\d+", person_rows[name][3])) == sorted(schedules[name]), name
        assert int(person_rows[name][1]) == sum(person.scores.get(s, 0) for s in schedules[name]), name
        worked = sorted(shifts[shift] for shift in schedules[name])
        assert len(worked) <= person.max_shifts, name
        assert sum((s.end - s.start).seconds for s in worked) <= 3600 * person.max_hours, name
        assert all(b.start - a.end >= timedelta(hours=REST_HOURS) for a, b in zip(worked, worked[1:])), name
        for shift in worked:
            assert shift.skill in ["", *person.skills], name
            assert {shift.start.date(), (shift.end - timedelta(minutes=1)).date()} <= person.days, name


# It settles the fairest roster for 100 people, and gives the same one every time.
shifts, people = generate(100, 80, load=0.6)
code, report = run(shifts, people, "5m")
assert code == 0, report[:100]
check_roster(shifts, people, report)
assert run(shifts, people, "5m") == (code, report)
assert run(shifts, people, "5m", "--gaps") == (code, report)

# With too few people, the shifts that it names are impossible alone, and possible without any one.
shifts, people = generate(40, 50, load=1.1)
people = {name: person._replace(scores={}) for name, person in people.items()}
code, report = run(shifts, people, "5m")
assert code == 1, report[:100]
named = {name: shifts[name] for name in rows_for(shifts, report)}
assert run(named, people, "5m")[0] == 1
for dropped in named:
    others = {name: shift for name, shift in named.items() if name != dropped}
    code, report = run(others, people, "5m")
    assert code == 0, dropped
    check_roster(others, people, report)

# With far too many to settle, it stops on time with a roster that keeps the rules.
shifts, people = generate(2000, 1000, load=0.6)
started = time.monotonic()
code, report = run(shifts, people, "5s")
assert code == 3 and report.startswith("Time ran out."), report[:100]
assert time.monotonic() - started < 30
check_roster(shifts, people, report)

# It settles a short-handed month and festival, with and without priorities.
for people_count, shift_count, load in [(24, 64, 1.15), (66, 60, 1.05)]:
    shifts, people = generate(people_count, shift_count, load)
    for priorities in [[""], ["high", "", "normal", "low"]]:
        for i, name in enumerate(shifts):
            shifts[name] = shifts[name]._replace(priority=priorities[i % len(priorities)])

        code, report = run(shifts, people, "5m", "--gaps")
        assert code == 6, report[:100]
        check_roster(shifts, people, report)

# With far too many to settle, it stops on time, and nearly everyone works all that they can.
shifts, people = generate(2000, 1000, load=1.1)
started = time.monotonic()
code, report = run(shifts, people, "5s", "--gaps")
assert code == 7 and report.startswith("Time ran out."), report[:100]
assert time.monotonic() - started < 30
check_roster(shifts, people, report)
unavoidable = sum(shift.least for shift in shifts.values()) - 3 * len(people)
assert int(re.search(r"(\d+) gaps", report)[1]) <= unavoidable + 0.05 * 3 * len(people), report[:100]

# With --csv, a festival has the report's roster.
shifts, people = generate(66, 60, load=1.05)
code, report = run(shifts, people, "5m", "--gaps")
headline, shift_table, _, gap_table = report.split("\n\n")
crews = {name: re.findall(r"p\d+", row[3]) for name, row in rows_for(shifts, shift_table).items()}
assert run_csv(shifts, people, "5m", "--gaps") == (code, crews, f"{headline}\n\n{gap_table}")

# When time runs out, it prints the roster so far, and reports just the gaps that the rows leave.
for load, options, expected_code in [(0.6, [], 3), (1.1, ["--gaps"], 7)]:
    shifts, people = generate(2000, 1000, load)
    code, crews, notice = run_csv(shifts, people, "5s", *options)
    assert code == expected_code and notice.startswith("Time ran out."), notice[:100]
    assert any(crews.values())
    gaps = {name: int(row[2]) for name, row in rows_for(shifts, notice).items()}
    for name, shift in shifts.items():
        assert gaps.get(name, 0) == max(shift.least - len(crews[name]), 0), name
