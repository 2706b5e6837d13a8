# Reviews

## 2027-01-06, at 4e9a69d, after `--csv`

One bug was found, and it's one of speed. No roster was wrong, nothing panicked, and `--csv` has no
fault beyond those that NOTES.md gives.

### What was tried
- 63,000 small cases against a separate program that tries every roster, each with and without `--csv`,
  and half with `--gaps`. They had awkward names, 32-bit scores and 10 zones, mostly around a change of
  the clocks. The exit codes, the rosters' gaps and fairness, and the CSV's bytes all agreed.
- 94,000 cases with up to 14 people and 28 shifts, and many ties, looking for panics and stalls. All but
  109 were settled in 5 seconds. Eight of those were given 4 minutes, and the quickest took 103 seconds.
- By hand: the edges of times, hours and options, files that are empty, cut short or piped in, the CSV
  fed back in, lost output, a year of shifts, and 20,000 volunteers, which took 5 GB.

### Bug: some small rosters with many tied scores take minutes
This writes two inputs. Run each as `tmp/main a-shifts.csv a-people.csv --rest 8h --zone UTC --time-limit 5m`.

```python
from datetime import datetime, timedelta

def write(tag, shifts, limits, scores):
    at = lambda hours: f"{datetime(2027, 3, 1, 8) + timedelta(hours=hours):%F %R}"
    with open(f"{tag}-shifts.csv", "w") as file:
        print("name,start,end,skills,min,max", file=file)
        for i, (start, hours, least, most) in enumerate(shifts):
            print(f"s{i},{at(start)},{at(start + hours)},,{least},{most}", file=file)
    with open(f"{tag}-people.csv", "w") as file:
        print("name,skills,available,max_shifts,max_hours,preferences", file=file)
        for p, own in enumerate(scores):
            print(f"p{p},,always,{limits}," + ";".join(f"s{i}={s}" for i, s in enumerate(own)), file=file)

# 8 people and 8 days. Each person has one score for early shifts, one for middle and one for late.
likes = [[5, 2, 1], [2, 0, 2], [5, -1, 1], [4, 3, 5], [-2, 4, -1], [-2, 4, 3], [1, 4, 3], [1, 3, 4]]
write("a", [(i // 3 * 24 + i % 3 * 4, 8, n, n) for i, n in enumerate("221121111212111211211111")],
      "5,", [own * 8 for own in likes])

# 4 people with the same scores and limits, and one shift a day for 19 days.
write("b", [(24 * i, int(hours), 1, 3) for i, hours in enumerate("4433455334545453554")],
      "5,20", ["0131432142440344352"] * 4)
```

**The right answer** is "This is the fairest roster", with exit code 0, in seconds. The satisfactions are:
- For a, 10, 15, 15, 15, 15, 16, 16 and 20. No sharing out of the 12 early, 10 middle and 9 late places
  does better, even ignoring rest. A few lines of Python show that in 3 seconds.
- For b, 12, 12, 13 and 13. Python takes 7 seconds to list all the totals of hours, shifts and scores
  that the four can reach, a day at a time.

**The program** used all 5 minutes on each. It printed a roster with just those satisfactions, but said
"Time ran out" and "there may be a fairer one", with exit code 3. README.md warns of fine scores and of
12 people sharing 100 shifts, but these are smaller than the 30 and 30 that "took under a second".

### For the owner to decide
Each of these was seen. All but the Turkish case are in README.md or NOTES.md already.
- A volunteer called `=1+1` or `=HYPERLINK(…)` goes into the CSV as that, with no warning, and a
  spreadsheet may run it. The ticket asks for names as they were read. Should such a name get a warning?
- With `--gaps` and the heading `priorty`, a low shift was staffed and a high one left empty. That was
  called the best roster, with no warning.
- One person who's listed twice can fill two places on a shift, with no warning, if one `Ann Lee` has a
  no-break space. So can the Turkish `Işık` and `IŞIK`, though README.md says that case doesn't matter.
  The skills `İlk yardım` and `ilk yardım` don't match either, but those get warnings.
- A slip that spells another skill in use, such as `car` for `bar`, puts that person on the van unnoticed.
- Someone who scores a shift -1000 still gets it if nobody else can take it.
- Two kinds of time that no real roster has are misprinted. `9999-12-31 20:00Z` in Asia/Tokyo comes out
  as `9999-12-31 20:00:00`, and `1883-11-18 16:58Z` in America/New_York is 2 seconds out.

## 2027-01-07, at 933d74e, a second look

Two bugs were found, both with `--gaps`: more time can give a worse roster, and a small roster can stall.
No roster broke a rule or was wrongly called the fairest or the best, and nothing panicked.

### What was tried
- One input under a range of time limits: about 330 short-handed rosters with `--gaps`, and 160 without
  it, of 100 to 1,000 people. Only `--gaps` ever got worse.
- 2,500 rosters made of 2 to 6 teams that share nothing, against the teams' own answers. The gaps and
  satisfactions all agreed, and all but one were settled in 5 seconds.
- 6,000 tight rosters with no scores, with and without `--gaps`. The two always agreed, within 3 seconds.
- Both changes of the clocks in 2027 and 2045, in the 201 zones that have any, against Python's
  `zoneinfo`: the CSV's times, and who's available on each whole day. See the first question below.
- By hand: rosters one person or a few hours short, round-the-clock cover, 5,000 people at one event, a
  year of hourly shifts, odd times and periods, stray quotes, CR and UTF-16 files, links and swapped files.

This writes the inputs for both bugs.

```python
import random
from datetime import datetime, timedelta

def write(tag, shifts, people):
    at = lambda hours: f"{datetime(2027, 3, 1) + timedelta(hours=hours):%F %R}"
    with open(f"{tag}-shifts.csv", "w") as file:
        print("name,start,end,skills,min,max,priority", file=file)
        for i, (start, hours, *others) in enumerate(shifts):
            print(f"s{i}", at(start), at(start + hours), *others, sep=",", file=file)
    with open(f"{tag}-people.csv", "w") as file:
        print("name,skills,available,max_shifts,max_hours,preferences", file=file)
        for p, (skill, most, hours, scores) in enumerate(people):
            liked = ";".join(f"s{i}={score}" for i, score in scores.items())
            print(f"p{p}", skill, "always", most, hours, liked, sep=",", file=file)

# 800 people and 400 shifts of 8, over two weeks.
r = random.Random(4)
write("c",
      [(24 * r.randrange(14) + r.choice([6, 9, 13, 18]), r.choice([2, 3, 4, 6]), "", 8, 8,
        r.choice(["high", "", "low"])) for _ in range(400)],
      [("", r.choice([3, 4]), r.choice([10, 12, 16]),
        {i: r.randint(0, 5) for i in r.sample(range(400), 15)}) for _ in range(800)])

# Six teams, each with its own skill, as d0 to d5 and all together as d.
r = random.Random(432)
r.randint(2, 6), r.choice([0, 1])
shifts, people = [], []
for team in range(6):
    size, count, days = r.randint(3, 6), r.randint(4, 10), r.randint(2, 7)
    own = [(24 * r.randrange(days) + r.choice([8, 10, 12, 14, 18]), r.choice([2, 3, 4, 6]), f"t{team}",
            least, least + r.choice([0, 0, 1]), r.choice(["", "", "high", "low"]))
           for least in [r.choice([1, 1, 2]) for _ in range(count)]]
    crew = [(f"t{team}", r.choice(["", 2, 3, 4]), r.choice(["", 8, 10, 12]),
             {i: r.randint(0, 5) for i in range(count)}) for _ in range(size)]
    write(f"d{team}", own, crew)
    people += [(*rest, {len(shifts) + i: s for i, s in scores.items()}) for *rest, scores in crew]
    shifts += own
write("d", shifts, people)
```

### Bug 1: with `--gaps`, more time can give a roster with more gaps
Run `tmp/main c-shifts.csv c-people.csv --rest 8h --zone UTC --gaps --time-limit 4s`, and then with other
limits. The times depend on the machine, so try each second from 2 to 20.

**The right answer** is never worse than an earlier one. NOTES.md says "More time never gives a less
fair roster, or with `--gaps` a worse one by rule 11's steps", and README.md lists that as tested.

**The program** exited with 7 each time. Every gap was on a low shift, so fewer is better:

| Limit | 3s | 4s | 6s | 8s | 10s | 12s | 15s |
|-|-|-|-|-|-|-|-|
| Gaps | 544 | **535** | 543 | 545 | 547 | 546 | 519 |

Two more series gave 531 at 5s and then 547 at 12s, and, on a busier machine, 531 at 6s and then 547 at 15s.

So someone who allows longer can be left with more places to fill. It isn't rare: more time did worse
in 12 of 240 mixed rosters of 100 to 400 people, and in 24 of 36 like this one with 400 people. Those
were given under 3 seconds. Some got worse on normal shifts, as from 311 gaps there to 312.

### Bug 2: with `--gaps`, small teams that are each settled at once take minutes together
Run `tmp/main d-shifts.csv d-people.csv --rest 8h --zone UTC --gaps --time-limit 5m`. That's 28 people and
48 shifts in one week, with scores from 0 to 5.

**The right answer** is "This is the best roster, and it has 9 gaps", with exit code 6, in seconds. Nobody
can work another team's shift, so the best roster is the six teams' best rosters put together. The
program settles d0 to d5 in about 0.01 seconds in all. Their satisfactions are 0, 2, 2, 3, 4, five 5s,
two 6s, three 7s, five 8s, four 9s, two 10s and two 11s.

**The program** used all 5 minutes, and said "Time ran out" and "there may be a better one", with exit
code 7. It had 9 gaps and just those satisfactions within 5 seconds. The first four teams alone, with 17
people and 32 shifts, took 92 seconds. README.md warns that a few larger rosters are slow, and this was
1 in 2,500. Unlike the last review's slow cases, the people here all have their own random scores.

### For the owner to decide
Each of these was seen, and none is in the last review's list.
- `--zone` uses time zone data that's built in (2026f), and the default uses the computer's (2025b here).
  The two disagreed for 15 zone names, in Canada, Cuba, Moldova, Morocco and Western Sahara, and README.md
  doesn't say that they can. With `--rest 8h`, one person can work until `2027-03-13 23:00` and from
  `2027-03-14 07:00` with `--zone America/Vancouver`, but with `TZ=America/Vancouver` no roster exists.
- In a file typed by hand, a lone `"` as a ditto mark on two rows of an unused last column swallows the
  second row. That shift was left out of "the fairest roster" with no warning. It's valid CSV.
- A range with seconds is still read as an offset, as NOTES.md allows. A shift from `2027-03-06 09:00` to
  `17:00:00-18:00` in London was staffed as ending at 11:00 the next day.
- A line break or a tab in a name is printed in the report as `�`, so two volunteers can look the same.
- 1,095 shifts for 20 people with at most 54 each ran out of 30 seconds with "There may or may not be
  one", though they have only 1,080 places between them. README.md warns of long schedules.
