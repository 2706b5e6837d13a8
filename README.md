# fair-shifts

Assigns volunteers to skilled shifts as fairly as possible, or names shifts that can't all be staffed.
With `--gaps`, it gives the best roster that it can when there aren't enough people.

A volunteer's satisfaction is the sum of their scores for the shifts that they get. The fairest roster
makes the least satisfied person as well off as possible, then the second least, and so on, even if
another roster has a higher total.

## Running it

    stet build -o tmp/fair-shifts
    tmp/fair-shifts example/shifts.csv example/volunteers.csv --rest 8h

```
This is the fairest roster.

Shift          When                                          Needs  Volunteers
Kitchen        Sat 2027-03-06 08:00 to 12:00                 1-2    Ann; Cy
Deliveries     Sat 2027-03-06 13:00 to 17:00                 1      Bo
Night shelter  Sat 2027-03-06 22:00 to Sun 2027-03-07 06:00  1      Ann
Front desk     Sun 2027-03-07 09:00 to 13:00                 2-3    Bo; Cy; Dee

Volunteer  Satisfaction  Hours  Shifts
Cy                    3   8:00  Kitchen; Front desk
Ann                   4  12:00  Kitchen; Night shelter
Dee                   4   4:00  Front desk
Bo                    7   8:00  Deliveries; Front desk
```

With `--rest 24h` there's no roster, and it names the shifts at fault.

| Option | Meaning |
|-|-|
| `--rest 8h` | The least time from the end of one of a person's shifts to the start of their next. It's required, and `0s` allows shifts back to back. |
| `--gaps` | Lets shifts fall below their minimum, as described below. |
| `--csv` | Prints the roster as CSV in place of the report, as described below. |
| `--time-limit 2m` | How long to search. The default is 30s. |
| `--zone Europe/London` | The time zone of the files. The default is the computer's. `--zone` uses zone data that's built in, which may differ from the computer's. |

| Exit code | Meaning |
|-|-|
| 0 | It printed the fairest roster. |
| 1 | No roster exists. It named shifts that can't be staffed together, but could be without any one of them. |
| 2 | A file or an option has a mistake. |
| 3 | Time ran out. It printed a roster that keeps every rule, but there may be a fairer one. |
| 4 | Time ran out with no roster. There may or may not be one. |
| 5 | Standard output couldn't be written. |
| 6 | With `--gaps`, not every shift can be staffed. It printed the best roster. |
| 7 | With `--gaps`, time ran out. It printed a roster with gaps, and there may be a better one. |
| 141 | Whatever was reading the output stopped early, as `head` does. |

## When you're short of people

With `--gaps`, shifts may fall below their minimum, and every other rule still holds. Each person that
a shift lacks is a gap, and extra people elsewhere don't offset it. The best roster is chosen by these
steps, and each only settles the ties that the earlier ones leave.
1. The fewest gaps on high shifts.
2. The fewest high shifts that need someone and have nobody.
3. The same two steps for normal shifts, and then for low ones.
4. The fairest.

So one high gap outweighs any number of normal ones, and someone gets a shift that they dislike if
that closes a gap. If every minimum can be met, a finished search prints just what it would without
the option. There's always a roster, so it never exits with 1 or 4. One with gaps has a third table:

```
Short shift  Priority  Gaps  Could ask
Deliveries   high      1     -
Sorting      normal    1     Bo; Ann; Cy
```

`Could ask` lists those who could join that shift if their own limits were lifted: they have the
skills, are available and would keep their rest. The highest score for the shift comes first. Each row
is judged on its own, so someone who's in two may not be able to do both.

The shifts may have one `priority` column, with `high`, `normal` or `low` in any case. A blank, or no
column, means normal, so **a misspelled heading leaves every shift normal.** Any other value is
refused. Without `--gaps`, the column is ignored.

## Opening the roster in a spreadsheet

With `--csv`, standard output holds a header, one row for each person on each shift, and nothing else,
so `> roster.csv` saves it. A finished search gives the same roster as it does without the option.

```
shift,start,end,volunteer
Kitchen,2027-03-06 08:00,2027-03-06 12:00,Ann
Kitchen,2027-03-06 08:00,2027-03-06 12:00,"Lee, Cy"
Night shelter,2027-03-06 22:00,2027-03-07 06:00,Ann
```

Shifts come in the report's order, and the people on each in the volunteers' order. Times are in the
run's zone, and one that a change of the clocks repeats has its offset, as in `2027-10-31 01:30+01:00`.
The text is UTF-8 with no byte order mark, so choose UTF-8 when you import it.

Two kinds of time at the calendar's extremes are accepted but misprinted, here and in the report: one
that its offset carries outside the years 0000 to 9999, and a repeated time whose offset has seconds,
as in four minutes of 1883 in New York.

The exit codes are the same, and what the rows can't say goes to standard error, after any warnings:

| Exit code | Standard output | Standard error |
|-|-|-|
| 0 | The CSV | Nothing more |
| 3 | The CSV | The line that says that time ran out |
| 6, 7 | The CSV | The report's opening line, and its table of short shifts |
| 1, 4 | Nothing | The whole of the usual answer |

Names are written just as they were read. **A spreadsheet may run a name such as `=1+1` as a formula,**
so if other people typed the names, import the columns as text.

## The files

Both are UTF-8 CSV with a header row. Every column below has to be there, in any order, and others
are ignored. Lists are separated by semicolons. A skill with a comma or a line break inside it is
refused, since it may be two.

Case doesn't matter in names and skills, except for the Turkish dotted and dotless i: `Işık` and `IŞIK`
are different, and so are `İlk` and `ilk`. Each run of white space between words, such as a no-break
space, a tab or a line break, counts as one space, and the report's tables print it as one. Warnings
and refusals quote it as it was written.

Don't type a lone `"` as a ditto mark, since two of them quote all that lies between. So in any column,
a quoted cell is refused if it holds both a comma and a line break (LF or CR) and, other white space
aside, both begins and ends with one of those. A real note of that shape is refused too, so start it
with a word. Any other cell of several lines is read as one. So other stray quotes can still join rows
unnoticed, such as `"same` on one row and `same"` on a later one.

These invisible marks, which come with pasted text, are dropped from every cell and heading: U+00AD,
U+061C, U+200B, U+200E, U+200F, U+202A to U+202E, U+2060, U+2066 to U+2069 and U+FEFF. All other
characters stay, including the joiners U+200C and U+200D. So other look-alikes, such as a Latin and a
Cyrillic A, count as different.

| Shifts | |
|-|-|
| `name` | A unique name, with no semicolon. |
| `start`, `end` | Such as `2027-03-06 09:00`. An end on the same day can be just `17:00`. |
| `skills` | The skills that everyone on the shift needs, if any. For one driver and three helpers, write two shifts. |
| `min`, `max` | How many people it takes. |

| Volunteers | |
|-|-|
| `name` | A unique name. |
| `skills` | The skills that they have, if any. |
| `available` | `always`, `never`, or a list of days and periods, such as `2027-03-06; 2027-03-08..2027-03-10; 2027-03-12 09:00..17:00`. They have to be available for the whole of a shift. |
| `max_shifts`, `max_hours` | Their limits for the whole roster, such as `3` and `7.5`. Blank means no limit. |
| `preferences` | Whole-number scores, such as `Kitchen=5; Night shelter=-1`. Higher is better, and a shift that isn't listed scores 0. |

Scores are compared between people, so ask everyone to use the same scale.

A skill that's in only one of the two files may be misspelled, so it gets a warning on standard error
before the search starts:

    fair-shifts: shifts.csv: line 3: warning: no volunteer has the skill "cook"
    fair-shifts: volunteers.csv: line 2: warning: no shift needs the skill "cok"

It may also be a skill that this week doesn't need, so the answer and the exit code stay the same. A
slip that spells another skill in use goes unnoticed.

## How large a roster it can settle

A local search finds a good roster quickly, and an exact search (branch and price) improves it until
no fairer one exists. On generated rosters, with scores from 0 to 5 and a few shifts for each person:
- 30 volunteers and 30 shifts took under a second, and 100 and 50 usually took a few seconds.
- 300 and 200 took a second when each person scored six shifts, and ran out of a minute when everyone
  scored every shift.
- 3,000 and 2,000 ran out of a minute with a valid roster, and used 730 MB.

Finely graded scores are slower, and so are long schedules: 12 people sharing 100 shifts may run out
of time. So may naming the shifts at fault, if that's a hundred or more for one person.

With `--gaps`, 340 short-handed rosters were generated, mostly with 5 to 25 gaps, and half with
priorities. All but 10 were settled within the default 30 seconds, and most within a second or two:
- 166 of 170 months, with 64 shifts and 96 places for 24 people.
- 164 of 170 festivals, with 60 shifts and 192 places for 66 people.

The slow ones mostly have shifts of mixed lengths and tight `max_hours`. In those that were looked
into, the gaps were settled early, and the time went on fairness. 2,000 volunteers and 1,000 shifts ran
out of 5 seconds, with a valid roster whose gaps were as few as the headcount allowed.

**Teams that share nobody** are searched apart, whether skills, availability or limits separate them.
They take turns, so several slow teams may take a few times as long together as one by one. 340 generated
rosters of 5 to 60 small teams, and one of 1,000, were each settled within a second.

**Tied scores** are handled by first settling how many shifts of each kind people take. 21,000 small
rosters were generated in which people are alike, or score by the time of day or the weekday, with up
to 16 people and mostly under 40 shifts. All were settled within 10 seconds, and most at once.

**What still stalls,** besides the large and finely scored rosters above:
- Teams that are only nearly separate. One person who could work in all of them makes them one team,
  and 2 of 300 such rosters ran out of 10 seconds.
- Long schedules with tight `max_hours` and shifts of mixed lengths, even if scores are tied. Three or
  four people sharing 28 shifts took up to 8 seconds, and longer ones may run out of time.
- Any roster with one team that stalls, since it's only settled once every team is.

## What's proved, and what's tested

The proofs start from the shifts, volunteers and rest that were read, and end at the answer that's worked
out. Reading the files and printing that answer are only tested, and so is getting an answer at all.

The rules are in src/rules.stet, src/fairness.stet and src/gaps.stet. The main claims are on `allocate`
in src/allocation.stet, and the lemmas are in src/proofs/.

**Proved, for inputs of any size:**
- When a roster is called the fairest, no roster that keeps the rules is fairer. No gain for others
  makes up for a loss to the least satisfied person.
- When shifts are named as impossible, no roster staffs them together, and so none staffs every shift.
- When a roster is called the best or the fairest, no roster beats it by the steps for `--gaps`. So it
  has no gap that could be closed without opening one of the same priority or a higher one.
- When it says that not every shift can be staffed, no roster staffs them all.
- With `--gaps` the outcome always has a roster, and without it, never one with a gap.
- If the timer tells the search that time is up, the outcome is "time ran out", and never "fairest",
  "best" or "no roster exists".
- The timer is set once, and is given just the time that was read from `--time-limit`.
- Someone who lists periods is available for a shift exactly when, together, they cover all of it.
- The report starts with the right one of "This is the fairest roster", "No roster exists", "Not every
  shift can be staffed" and "Time ran out". The words after those are only tested.
- The exit code matches the outcome, or else is 5. That 5 is given just for lost output is only tested.
  A file that's refused gives 2.
- The report works out just the people whom the roster puts on each shift.
- The report works out the right total of gaps, and just the shifts that have any, with the right
  counts. It picks just the people who could join each, with higher scores first.
- The CSV is empty just when there's no roster. Otherwise, after its header, it reads back as exactly
  one row for each person on each shift, with both names unaltered. That the row's times are right, and
  in the run's zone, is only tested.
- With `--csv`, unless the roster is the fairest, the program first tries to write a notice to standard
  error, which starts with the same words as the report.
- Comparing one list of skills with another picks each skill that only the first has, once, and no
  others (src/skills.stet). The step that prints warnings comes before the search, and is never
  reached if a file is refused.

The first four rest on proofs that the searches' model allows each person just the schedules that the
rules do, that the exact search never rules out a roster wrongly, whatever its floating-point
arithmetic advises, and that the best rosters of separate teams are together the best.

**Checked on every run,** by checks that are themselves proved, and that no answer can skip. If one
failed, the program would stop with exit code 101 and print no answer.
- Every shift has at most its maximum of people, all qualified and available. Some shift is below its
  minimum if the exit code is 6 or 7, and none is if it's 0 or 3.
- Everyone gets their rest, is within their limits, and is never in two places at once.
- When shifts are named as impossible, each is a real shift that's named once, and dropping any one
  leaves a set that can be staffed. The program holds a roster for each.
- The proof of "fairest" leans on two checks: no finished turn of a search left the roster less fair,
  and the roster has the satisfactions that the search thought, going by the volunteers' own scores.
  It and the proof of "impossible" also lean on checks that each split and each set of prices that
  the exact search is advised to use is well formed.
- The proofs of "fairest" and "impossible" lean on a check that nobody could take another team's shift.
- The proofs of "best" and "not every shift can be staffed" lean on all of those, and on a check that
  the roster has the gaps and the empty shifts that the search thought.

**Only tested:**
- That the search finishes, and that those checks never fail. Generated small cases are compared with
  trying every roster, and test/large.py runs larger ones. test/stalls.py runs separate teams and
  tied scores.
- Reading the files, including dates, time zones, scores and priorities, and turning the answer into
  the printed tables, with the order of their rows and of ties.
  Generated small cases go from CSV to the printed report, which is read back and compared
  with trying every roster. Generated times, around changes of the clocks, are written and read back.
- Refusing a skill with a comma or a line break, and dropping invisible marks. Generated files read the
  same with marks scattered through them.
- Refusing rows that ditto marks joined, and counting a run of white space as one space. Generated files
  get ditto marks, and generated names get every kind of white space.
- Gathering each file's list of skills, comparing the lists both ways, and printing the warnings with
  the right words, lines and order. Generated files are run through the whole command, and
  test/run.sh tries warnings that can't be written.
- That the search stops when the timer's time has passed, and not before. The whole command is timed
  by a simulated clock.
- That `--gaps` changes nothing in a finished search when every minimum can be met.
- With `--csv`: the header's words, the order of the rows, how times are written, which cells get
  quotes, the rest of the notice, and that standard output gets the CSV and nothing else. Generated
  small cases are run with and without the option, and must give the same roster and gaps.
- That more time never gives a worse roster. Generated cases are stopped by a timer that counts work,
  so the machine's speed doesn't matter.
- That a finished search always gives the same answer, how ties are broken, and the exit codes for a
  wrong option and for lost output.
