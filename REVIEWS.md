# Reviews

## 2027-01-06, at 4e9a69d, after `--csv`

One bug was found, and it's one of speed. No roster was wrong, nothing panicked, and `--csv` has no
fault beyond those that NOTES.md gives.

### What was tried
- 63,000 small cases against a separate program that tries every roster, each with and without `--csv`,
  and half with `--gaps`. They had awkward names, 32-bit scores and 10 zones, mostly around a change of
  the clocks. The exit codes, the rosters' gaps and fairness, and the CSV's bytes all agreed.
- 94,000 cases with up to 14 people and 28 shifts, and many ties, looking for panics and stalls. All but
  109 were settled in 5 seconds. Eight of those were given 4 minutes, and the quickest took 103 seconds.
- By hand: the edges of times, hours and options, files that are empty, cut short or piped in, the CSV
  fed back in, lost output, a year of shifts, and 20,000 volunteers, which took 5 GB.

### Bug: some small rosters with many tied scores take minutes
This writes two inputs. Run each as `tmp/main a-shifts.csv a-people.csv --rest 8h --zone UTC --time-limit 5m`.

```python
from datetime import datetime, timedelta

def write(tag, shifts, limits, scores):
    at = lambda hours: f"{datetime(2027, 3, 1, 8) + timedelta(hours=hours):%F %R}"
    with open(f"{tag}-shifts.csv", "w") as file:
        print("name,start,end,skills,min,max", file=file)
        for i, (start, hours, least, most) in enumerate(shifts):
            print(f"s{i},{at(start)},{at(start + hours)},,{least},{most}", file=file)
    with open(f"{tag}-people.csv", "w") as file:
        print("name,skills,available,max_shifts,max_hours,preferences", file=file)
        for p, own in enumerate(scores):
            print(f"p{p},,always,{limits}," + ";".join(f"s{i}={s}" for i, s in enumerate(own)), file=file)

# 8 people and 8 days. Each person has one score for early shifts, one for middle and one for late.
likes = [[5, 2, 1], [2, 0, 2], [5, -1, 1], [4, 3, 5], [-2, 4, -1], [-2, 4, 3], [1, 4, 3], [1, 3, 4]]
write("a", [(i // 3 * 24 + i % 3 * 4, 8, n, n) for i, n in enumerate("221121111212111211211111")],
      "5,", [own * 8 for own in likes])

# 4 people with the same scores and limits, and one shift a day for 19 days.
write("b", [(24 * i, int(hours), 1, 3) for i, hours in enumerate("4433455334545453554")],
      "5,20", ["0131432142440344352"] * 4)
```

**The right answer** is "This is the fairest roster", with exit code 0, in seconds. The satisfactions are:
- For a, 10, 15, 15, 15, 15, 16, 16 and 20. No sharing out of the 12 early, 10 middle and 9 late places
  does better, even ignoring rest. A few lines of Python show that in 3 seconds.
- For b, 12, 12, 13 and 13. Python takes 7 seconds to list all the totals of hours, shifts and scores
  that the four can reach, a day at a time.

**The program** used all 5 minutes on each. It printed a roster with just those satisfactions, but said
"Time ran out" and "there may be a fairer one", with exit code 3. README.md warns of fine scores and of
12 people sharing 100 shifts, but these are smaller than the 30 and 30 that "took under a second".

### For the owner to decide
Each of these was seen. All but the Turkish case are in README.md or NOTES.md already.
- A volunteer called `=1+1` or `=HYPERLINK(…)` goes into the CSV as that, with no warning, and a
  spreadsheet may run it. The ticket asks for names as they were read. Should such a name get a warning?
- With `--gaps` and the heading `priorty`, a low shift was staffed and a high one left empty. That was
  called the best roster, with no warning.
- One person who's listed twice can fill two places on a shift, with no warning, if one `Ann Lee` has a
  no-break space. So can the Turkish `Işık` and `IŞIK`, though README.md says that case doesn't matter.
  The skills `İlk yardım` and `ilk yardım` don't match either, but those get warnings.
- A slip that spells another skill in use, such as `car` for `bar`, puts that person on the van unnoticed.
- Someone who scores a shift -1000 still gets it if nobody else can take it.
- Two kinds of time that no real roster has are misprinted. `9999-12-31 20:00Z` in Asia/Tokyo comes out
  as `9999-12-31 20:00:00`, and `1883-11-18 16:58Z` in America/New_York is 2 seconds out.
