#!/usr/bin/env python3
"""Runs the built program on kinds of small roster that are hard to settle."""
import random
import re
from datetime import timedelta

from program import FIRST_DAY, Person, Shift, run_for_report


def run(shifts, people, *options):
    """Returns the exit code, the satisfactions and the number of gaps. The people are a list."""
    named = {f"p{i}": person for i, person in enumerate(people)}
    code, report = run_for_report(shifts, named, 8, "10s", *options)
    satisfactions = [int(found) for found in re.findall(r"^p\d+ +(-?\d+)", report, re.M)]
    return code, satisfactions, sum(map(int, re.findall(r"it has (\d+) gap", report)))


def written_team(shift_rows, person_rows):
    """A shift is (starting hour, hours, min, max), and may have a priority after those. A person is
    (max_shifts, max_hours, a score for each shift)."""
    shifts = {}
    for i, (hour, hours, *others) in enumerate(shift_rows):
        start = FIRST_DAY + timedelta(hours=hour)
        shifts[f"s{i}"] = Shift(start, start + timedelta(hours=hours), *others)

    return shifts, [Person(*limits, dict(zip(shifts, scores))) for *limits, scores in person_rows]


def by_time_of_day(crews, likes, max_shifts):
    """Each person has one score for the early shifts, one for the middle ones, and so on."""
    per_day = len(likes[0])
    shifts = [(8 + i // per_day * 24 + i % per_day * 4, 8, n, n) for i, n in enumerate(crews)]
    people = [(max_shifts, "", [own[i % per_day] for i in range(len(crews))]) for own in likes]
    return written_team(shifts, people)


def all_alike(count, lengths, scores, max_shifts, max_hours):
    """There's one shift a day, and everyone has the same scores and limits."""
    shifts = [(8 + 24 * day, hours, 1, 3) for day, hours in enumerate(lengths)]
    return written_team(shifts, [(max_shifts, max_hours, scores)] * count)


# These two have many tied scores. Without splits on counts, each ran out of five minutes.
likes = [[5, 2, 1], [2, 0, 2], [5, -1, 1], [4, 3, 5], [-2, 4, -1], [-2, 4, 3], [1, 4, 3], [1, 3, 4]]
found = run(*by_time_of_day([*map(int, "221121111212111211211111")], likes, 5))
assert found == (0, [10, 15, 15, 15, 15, 16, 16, 20], 0), found

found = run(*all_alike(4, map(int, "4433455334545453554"), "0131432142440344352", 5, 20))
assert found == (0, [12, 12, 13, 13], 0), found


def draw_by_time_of_day(rng):
    count, per_day = rng.randint(5, 12), rng.randint(2, 4)
    crews = [rng.choice([1, 1, 2]) for _ in range(per_day * rng.randint(5, 8))]
    likes = [[rng.randint(-2, 5) for _ in range(per_day)] for _ in range(count)]
    return by_time_of_day(crews, likes, sum(crews) // count + rng.randint(1, 2))


def draw_all_alike(rng):
    count, max_shifts = rng.randint(3, 5), rng.randint(3, 5)
    lengths = [rng.randint(3, 5) for _ in range(count * max_shifts - rng.randint(1, 2))]
    scores = [rng.randint(0, 5) for _ in lengths]
    return all_alike(count, lengths, scores, max_shifts, sum(lengths) // count + 1)


# Every roster of those kinds is settled, with gaps too, and is as good in either order.
for draw, count in [(draw_by_time_of_day, 400), (draw_all_alike, 60)]:
    for seed in range(count):
        shifts, people = draw(random.Random(seed))
        found = run(shifts, people)
        assert found[0] in [0, 1], (draw.__name__, seed, found)
        assert run(shifts, people[::-1]) == found, (draw.__name__, seed)
        found = run(shifts, people[1:], "--gaps")
        assert found[0] in [0, 6], (draw.__name__, seed, found)


def together(teams):
    """Gives each team a skill of its own, so that they share nobody."""
    all_shifts, all_people = {}, []
    for team, (shifts, people) in enumerate(teams):
        skill = f"t{team}"
        all_shifts.update({skill + name: shift._replace(skill=skill) for name, shift in shifts.items()})
        for person in people:
            scores = {skill + name: score for name, score in person.scores.items()}
            all_people.append(person._replace(scores=scores, skills=[skill]))

    return all_shifts, all_people


def draw_team(rng):
    size, count, days = rng.randint(3, 6), rng.randint(4, 10), rng.randint(2, 7)
    shifts = [
        (24 * rng.randrange(days) + rng.choice([8, 10, 12, 14, 18]), rng.choice([2, 3, 4, 6]),
         least, least + rng.choice([0, 0, 1]), rng.choice(["", "", "high", "low"]))
        for least in [rng.choice([1, 1, 2]) for _ in range(count)]
    ]
    people = [
        (rng.choice(["", 2, 3, 4]), rng.choice(["", 8, 10, 12]), [rng.randint(0, 5) for _ in range(count)])
        for _ in range(size)
    ]
    return written_team(shifts, people)


festival = [
    written_team(
        [(56, 2, 1, 2, "high"), (84, 4, 2, 2), (8, 6, 2, 2, "high"), (10, 2, 2, 2, "low"),
         (42, 2, 2, 2), (42, 4, 1, 1, "high"), (56, 3, 2, 2, "low"), (156, 6, 1, 2)],
        [(3, "", "53351340"), (4, 12, "52043210"), (4, "", "00033443"), (2, 10, "43012445")],
    ),
    written_team(
        [(12, 4, 1, 2, "low"), (10, 3, 1, 1), (34, 6, 2, 2), (62, 3, 2, 2, "low"),
         (56, 2, 2, 2, "high"), (62, 3, 2, 2, "high"), (38, 4, 2, 3, "high"), (58, 2, 1, 2, "high"),
         (38, 2, 1, 1, "high")],
        [(2, 10, "452101003"), (2, 12, "550023112"), (3, 8, "050123342"), (2, "", "421032342"),
         (2, 12, "012041420"), (3, 10, "155310210")],
    ),
    written_team(
        [(104, 2, 1, 1, "high"), (14, 4, 2, 2), (12, 2, 2, 2), (12, 2, 2, 2), (108, 6, 2, 2),
         (38, 3, 2, 3), (110, 6, 2, 2), (128, 2, 2, 2, "high"), (80, 4, 2, 2)],
        [(3, 12, "045333213"), (3, 8, "112202404"), (4, 10, "313245254"), (3, "", "050232115"),
         (3, 10, "325205452")],
    ),
    written_team(
        [(86, 2, 2, 2, "low"), (84, 3, 2, 2, "low"), (56, 4, 1, 1, "low"), (42, 6, 2, 2, "high"),
         (132, 3, 2, 3, "high"), (132, 6, 1, 1, "low"), (110, 2, 1, 1)],
        [(3, 10, "1254333"), (2, 10, "4113100"), (3, 10, "4504013"), (4, 10, "4100311")],
    ),
    written_team(
        [(32, 2, 2, 2, "high"), (34, 2, 1, 1), (14, 2, 1, 1, "high"), (58, 3, 2, 2, "low"),
         (34, 3, 2, 2, "low"), (56, 6, 2, 2), (60, 2, 2, 3), (32, 2, 1, 1, "high"),
         (38, 6, 2, 2, "high"), (34, 4, 2, 2, "high")],
        [(4, "", "4232214342"), (2, 10, "5005133105"), (2, "", "3213540301"), (3, 10, "0311041435")],
    ),
]
found = run(*together(festival), "--gaps")
assert found == (6, [5, 5, 5, 5, 6, 6, 6, 6, 7, 7, 7, 7, 8, 8, 8, 9, 9, 10, 11, 11, 12, 13, 14], 12), found

# Each of these is settled at once alone. Searched as one team, they ran out of five minutes.
six_teams = [
    written_team(
        [(10, 3, 1, 1, "high"), (82, 3, 2, 3, "low"), (32, 4, 1, 1, "high"), (38, 2, 1, 1, "high"),
         (12, 4, 2, 3, "low"), (12, 4, 2, 3, "low"), (108, 6, 1, 2), (12, 4, 2, 2),
         (84, 3, 1, 1, "high"), (34, 4, 2, 2, "low")],
        [(2, 8, "4403232040"), (3, 10, "2544431130"), (3, 8, "3322415320")],
    ),
    written_team(
        [(84, 4, 2, 3), (32, 4, 1, 2, "high"), (56, 4, 1, 2), (60, 4, 1, 2, "high"), (90, 6, 2, 2),
         (38, 2, 1, 1), (8, 4, 2, 2), (84, 3, 1, 1), (32, 2, 2, 2, "low"), (80, 2, 2, 3, "high")],
        [(4, 8, "3314453050"), ("", "", "4152002540"), (2, 8, "2320431432"), (4, "", "0402410113"),
         (2, 8, "0135411304")],
    ),
    written_team(
        [(110, 2, 1, 1, "low"), (86, 6, 1, 1), (114, 4, 1, 1, "low"), (80, 2, 2, 2), (58, 6, 2, 2)],
        [("", 12, "41001"), (4, 8, "51421"), ("", 12, "32331"), (3, 12, "30220"), (2, 10, "30053")],
    ),
    written_team(
        [(104, 6, 1, 2, "high"), (108, 3, 1, 1), (108, 6, 2, 3), (86, 4, 1, 1, "high"),
         (80, 3, 1, 2), (134, 6, 2, 3), (12, 2, 1, 2, "high")],
        [(2, 10, "0513042"), ("", "", "1302314"), (2, 8, "0232305"), (2, 8, "4342330")],
    ),
    written_team(
        [(86, 6, 1, 2), (34, 2, 1, 1, "low"), (80, 3, 1, 2, "high"), (84, 2, 2, 3, "high"),
         (8, 3, 1, 1), (18, 2, 1, 2), (38, 4, 1, 2, "high"), (66, 2, 1, 1, "low"),
         (84, 2, 1, 2, "high")],
        [(4, 10, "350530114"), (3, 12, "152100314"), (4, 12, "413544451"), (2, 8, "401431454"),
         (3, 8, "452453332")],
    ),
    written_team(
        [(84, 6, 2, 2, "low"), (12, 3, 1, 1), (62, 3, 1, 1), (36, 3, 1, 2), (56, 4, 1, 1, "high"),
         (82, 6, 1, 1), (82, 4, 1, 1)],
        [(4, "", "5504050"), (3, 8, "0405324"), (2, 8, "1205512"), (3, 8, "1513352"),
         (3, "", "3534000"), ("", "", "4545420")],
    ),
]
found = run(*together(six_teams), "--gaps")
assert found == (6, [0, 2, 2, 3, 4, *[5] * 5, 6, 6, 7, 7, 7, *[8] * 5, *[9] * 4, 10, 10, 11, 11], 9), found

# However many teams there are, together they get just what they get alone.
for seed in range(12):
    rng = random.Random(seed)
    draws = [draw_team] * rng.randint(10, 50) + [draw_by_time_of_day, draw_all_alike] * rng.randint(0, 2)
    teams = [draw(rng) for draw in draws]
    alone = [run(*together([team]), "--gaps") for team in teams]
    found = run(*together(teams), "--gaps")
    assert found == (6, sorted(s for _, own, _ in alone for s in own), sum(gaps for *_, gaps in alone)), (seed, found[0])

    full = [(team, own) for team, (code, own, _) in zip(teams, alone) if code == 0]
    found = run(*together([team for team, _ in full]))
    assert found == (0, sorted(s for _, own in full for s in own), 0), (seed, found[0])
    assert run(*together(teams))[0] == 1, seed
