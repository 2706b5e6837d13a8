# fair-shifts

fair-shifts is a command for volunteer coordinators. It reads a file of shifts and a file of
volunteers, and prints the fairest roster. Every shift gets enough qualified people, and everyone gets
their rest and stays within their limits. If no roster can do that, it names the shifts that can't be
staffed together.

Volunteers score the shifts, and a person's satisfaction is the sum of their scores for the shifts that
they get. The fairest roster makes the least satisfied person as well off as possible, then the second
least, and so on, even if another roster has a higher total.

## An example

The shifts are in example/shifts.csv:

```
name,start,end,skills,min,max
Kitchen,2027-03-06 08:00,12:00,cooking,1,2
Deliveries,2027-03-06 13:00,17:00,driving,1,1
Night shelter,2027-03-06 22:00,2027-03-07 06:00,first aid,1,1
Front desk,2027-03-07 09:00,13:00,,2,3
```

The volunteers are in example/volunteers.csv:

```
name,skills,available,max_shifts,max_hours,preferences
Ann,cooking; first aid,always,2,,Kitchen=5; Night shelter=-1; Front desk=2
Bo,driving; first aid,2027-03-06..2027-03-07,,12,Deliveries=4; Night shelter=1; Front desk=3
Cy,cooking; driving,2027-03-06 08:00..18:00; 2027-03-07,2,,Kitchen=2; Deliveries=5; Front desk=1
Dee,,2027-03-07 08:00..14:00,1,,Front desk=4
```

Build the program, and ask for a roster with 8 hours of rest between a person's shifts:

    stet build -o tmp/fair-shifts
    tmp/fair-shifts example/shifts.csv example/volunteers.csv --rest 8h

```
This is the fairest roster.

Shift          When                                          Needs  Volunteers
Kitchen        Sat 2027-03-06 08:00 to 12:00                 1-2    Ann; Cy
Deliveries     Sat 2027-03-06 13:00 to 17:00                 1      Bo
Night shelter  Sat 2027-03-06 22:00 to Sun 2027-03-07 06:00  1      Ann
Front desk     Sun 2027-03-07 09:00 to 13:00                 2-3    Bo; Cy; Dee

Volunteer  Satisfaction  Hours  Shifts
Cy                    3   8:00  Kitchen; Front desk
Ann                   4  12:00  Kitchen; Night shelter
Dee                   4   4:00  Front desk
Bo                    7   8:00  Deliveries; Front desk
```

With `--rest 24h` there's no roster, and it names the shifts at fault.

## Writing the two files

Both files are UTF-8 CSV with a header row. Every column below has to be there, in any order, and
others are ignored. Lists are separated by semicolons.

| Shifts | |
|-|-|
| `name` | A unique name, with no semicolon. |
| `start`, `end` | Such as `2027-03-06 09:00`. An end on the same day can be just `17:00`. |
| `skills` | The skills that everyone on the shift needs, if any. For one driver and three helpers, write two shifts. |
| `min`, `max` | How many people it takes. |

| Volunteers | |
|-|-|
| `name` | A unique name. |
| `skills` | The skills that they have, if any. |
| `available` | `always`, `never`, or a list of days and periods, such as `2027-03-06; 2027-03-08..2027-03-10; 2027-03-12 09:00..17:00`. They have to be available for the whole of a shift. |
| `max_shifts`, `max_hours` | Their limits for the whole roster, such as `3` and `7.5`. Blank means no limit. |
| `preferences` | Whole-number scores, such as `Kitchen=5; Night shelter=-1`. Higher is better, and a shift that isn't listed scores 0. |

Scores are compared between people, so ask everyone to use the same scale.

### Slips to watch for

**A misspelled skill.** A skill that's in only one of the two files gets a warning on standard error
before the search starts:

    fair-shifts: shifts.csv: line 3: warning: no volunteer has the skill "cook"
    fair-shifts: volunteers.csv: line 2: warning: no shift needs the skill "cok"

It may just be a skill that this week doesn't need, so the answer and the exit code stay the same. A
slip that spells another skill in use goes unnoticed. A skill with a comma or a line break inside it is
refused, since it may be two.

**Names that look alike.** Case doesn't matter in names and skills, except for the Turkish dotted and
dotless i: `Işık` and `IŞIK` are different, and so are `İlk` and `ilk`. Each run of white space between
words, such as a no-break space, a tab or a line break, counts as one space. The report's tables print
it as one, while warnings and refusals quote it as it was written.

These invisible marks, which come with pasted text, are dropped from every cell and heading: U+00AD,
U+061C, U+200B, U+200E, U+200F, U+202A to U+202E, U+2060, U+2066 to U+2069 and U+FEFF. All other
characters stay, including the joiners U+200C and U+200D. So other look-alikes, such as a Latin and a
Cyrillic A, count as different.

**Ditto marks.** Don't type a lone `"` as a ditto mark, since two of them quote all that lies between.
So in any column, a quoted cell is refused if it holds both a comma and a line break (LF or CR) and,
other white space aside, both begins and ends with one of those. A real note of that shape is refused
too, so start it with a word. Any other cell of several lines is read as one. So other stray quotes can
still join rows unnoticed, such as `"same` on one row and `same"` on a later one.

## Options and exit codes

| Option | Meaning |
|-|-|
| `--rest 8h` | The least time from the end of one of a person's shifts to the start of their next. It's required, and `0s` allows shifts back to back. |
| `--gaps` | Lets shifts fall below their minimum, as described below. |
| `--csv` | Prints the roster as CSV in place of the report, as described below. |
| `--time-limit 2m` | How long to search. The default is 30s. |
| `--zone Europe/London` | The time zone of the files. The default is the computer's. `--zone` uses zone data that's built in, which may differ from the computer's. |

| Exit code | Meaning |
|-|-|
| 0 | It printed the fairest roster. |
| 1 | No roster exists. It named shifts that can't be staffed together, but could be without any one of them. |
| 2 | A file or an option has a mistake. |
| 3 | Time ran out. It printed a roster that keeps every rule, but there may be a fairer one. |
| 4 | Time ran out with no roster. There may or may not be one. |
| 5 | Standard output couldn't be written. |
| 6 | With `--gaps`, not every shift can be staffed. It printed the best roster. |
| 7 | With `--gaps`, time ran out. It printed a roster with gaps, and there may be a better one. |
| 141 | Whatever was reading the output stopped early, as `head` does. |

### When you're short of people

With `--gaps`, shifts may fall below their minimum, and every other rule still holds. Each person that
a shift lacks is a gap, and extra people elsewhere don't offset it. The best roster is chosen by these
steps, and each only settles the ties that the earlier ones leave.
1. It has the fewest gaps on high shifts.
2. It has the fewest high shifts that need someone and have nobody.
3. The same two steps follow for normal shifts, and then for low ones.
4. It's the fairest.

So one high gap outweighs any number of normal ones, and someone gets a shift that they dislike if
that closes a gap. If every minimum can be met, a finished search prints just what it would without
the option. There's always a roster, so it never exits with 1 or 4.

The shifts may have one `priority` column, with `high`, `normal` or `low` in any case. A blank, or no
column, means normal, so **a misspelled heading leaves every shift normal.** Any other value is
refused. Without `--gaps`, the column is ignored.

A roster with gaps has a third table. For the example, `--rest 24h --gaps` ends with this one:

```
Short shift  Priority  Gaps  Could ask
Front desk   normal    1     -
```

`Could ask` lists those who could join that shift if their own limits were lifted: they have the
skills, are available and would keep their rest. Here there's nobody. The highest score for the shift
comes first. Each row is judged on its own, so someone who's in two may not be able to do both.

### Opening the roster in a spreadsheet

With `--csv`, standard output holds a header, one row for each person on each shift, and nothing else,
so `> roster.csv` saves it. A finished search gives the same roster as it does without the option. For
the example, `--rest 8h --csv` begins like this:

```
shift,start,end,volunteer
Kitchen,2027-03-06 08:00,2027-03-06 12:00,Ann
Kitchen,2027-03-06 08:00,2027-03-06 12:00,Cy
Deliveries,2027-03-06 13:00,2027-03-06 17:00,Bo
```

The text is UTF-8 with no byte order mark, so choose UTF-8 when you import it. Names are written just
as they were read, with quotes where CSV needs them. **A spreadsheet may run a name such as `=1+1` as a
formula,** so if other people typed the names, import the columns as text.

Shifts come in the report's order, and the people on each in the volunteers' order. Times are in the
run's zone, and one that a change of the clocks repeats has its offset, as in `2027-10-31 01:30+01:00`.
Two kinds of time at the calendar's extremes are accepted but misprinted, here and in the report: one
that its offset carries outside the years 0000 to 9999, and a repeated time whose offset has seconds,
as in four minutes of 1883 in New York.

The exit codes are the same, and what the rows can't say goes to standard error, after any warnings:

| Exit code | Standard output | Standard error |
|-|-|-|
| 0 | The CSV | Nothing more |
| 3 | The CSV | The line that says that time ran out |
| 6, 7 | The CSV | The report's opening line, and its table of short shifts |
| 1, 4 | Nothing | The whole of the usual answer |

## How large a roster it can settle

A quick search finds a good roster, and an exact one improves it until no fairer one exists. The roster
is then settled. These times are for generated rosters, with scores from 0 to 5 and a few shifts for
each person:
- 30 volunteers and 30 shifts took under a second, and 100 and 50 usually took a few seconds.
- 300 and 200 took a second when each person scored six shifts, and ran out of a minute when everyone
  scored every shift.
- 3,000 and 2,000 ran out of a minute with a valid roster, and used 730 MB.
- Tied scores are quick. In 21,000 small rosters, with up to 16 people and mostly under 40 shifts,
  people were alike or scored by the time of day or the weekday. All were settled within 10 seconds,
  and most at once.
- Teams that share nobody are searched apart, whether skills, availability or limits separate them.
  340 rosters of 5 to 60 small teams, and one of 1,000, were each settled within a second.

With `--gaps`, 340 short-handed rosters were tried, mostly with 5 to 25 gaps, and half with priorities.
All but 10 were settled within the default 30 seconds, and most within a second or two. That was 166 of
170 months, with 64 shifts and 96 places for 24 people, and 164 of 170 festivals, with 60 shifts and
192 places for 66 people. 2,000 volunteers and 1,000 shifts ran out of 5 seconds, with a valid roster
whose gaps were as few as the headcount allowed.

Besides large rosters, these are slow and may run out of time:
- Finely graded scores take longer than coarse ones.
- Long schedules are slow, such as 12 people sharing 100 shifts. So is naming the shifts at fault, if
  that's a hundred or more for one person.
- Shifts of mixed lengths with tight `max_hours` are slow, even if scores are tied. Three or four people
  sharing 28 such shifts took up to 8 seconds, and longer schedules may run out. Most of the slow
  rosters with `--gaps` were of this kind. In those that were looked into, the gaps were settled early,
  and the time went on fairness.
- Teams that are only nearly separate are searched as one, even if just one person could work in all
  of them. 2 of 300 such rosters ran out of 10 seconds.
- A roster is only settled once every team is. Teams take turns, so several slow ones may take a few
  times as long together as one by one.

## What's proved, and what's only tested

The proofs hold for inputs of any size. They start from the shifts, volunteers and rest that were read,
and end at the answer that's worked out. Reading the files and printing that answer are mostly only
tested, and so is getting an answer at all.

### Proved

**When it says "fairest" or "best", that's true.** No roster that keeps the rules is fairer, and none
is better by the steps for `--gaps`. So no gain for others ever makes up for a loss to the least
satisfied person, and no gap is left that could be closed without opening one of the same priority or a
higher one. With `--gaps` there's always a roster, and without it there's never one with a gap.

**When it says that shifts can't be staffed, that's true.** No roster staffs the named shifts together,
and so none staffs every shift. The same goes for "Not every shift can be staffed".

**When time runs out, it claims neither.** The timer is set once, for just the time that `--time-limit`
gives. If it tells the search that time is up, the answer is "Time ran out".

**The opening words and the exit code match the answer.** The report starts with the right one of "This
is the fairest roster", "No roster exists", "Not every shift can be staffed" and "Time ran out". With
`--csv`, unless the roster is the fairest, it first tries to write a notice that starts the same way to
standard error. The exit code is the answer's or else 5, and a file that's refused gives 2.

**The report works from the right facts.** It works out just who is on each shift, the total of gaps,
and just the shifts that have any, with the right counts. For each of those it picks just the people
who could join, with higher scores first.

**The CSV loses nobody.** It's empty just when there's no roster. Otherwise, after its header, it reads
back as exactly one row for each person on each shift, with both names unaltered.

**Two parts of reading are right.** Someone who lists periods is available for a shift exactly when,
together, they cover all of it. Comparing one list of skills with another picks each skill that only
the first has, once, and no others. The step that prints warnings about them comes before the search,
and is never reached if a file is refused.

### Checked on every run

Some rules hold because the program checks its own answer, by checks that are proved right and that no
answer can skip. If one failed, it would stop with exit code 101 and print no answer.
- Every shift has at most its maximum of people, all qualified and available. Some shift is below its
  minimum if the exit code is 6 or 7, and none is if it's 0 or 3.
- Everyone gets their rest, is within their limits, and is never in two places at once.
- When shifts are named as impossible, each is a real shift that's named once, and dropping any one
  leaves a set that can be staffed.

The proofs of "fairest", "best" and "can't be staffed" lean on more checks of that kind. Those make sure
that separate teams really share nobody, that no finished part of the search leaves the roster less
fair, that it only follows well-formed advice, and that the roster has the satisfactions, gaps and empty
shifts that the search thought. The proofs don't lean on floating-point arithmetic being accurate.

### Only tested

- **That the search finishes, and that those checks never fail.** Generated small cases go from the two
  files to the printed report, and are compared with trying every roster. Scripts run large rosters,
  separate teams and tied scores.
- **The rest of reading the files.** That covers dates, time zones, scores and priorities, invisible
  marks and white space, and refusing ditto marks or a skill with a comma or a line break.
- **The rest of printing.** That covers all of the report and the notice after their opening words, the
  order of rows and ties, and the CSV's header, times and quotes. It also covers that standard output
  gets the CSV and nothing else.
- **The warnings,** from gathering both files' skills and comparing them both ways to their words, lines
  and order, and that one which can't be written does no harm.
- **Time.** The search stops when the limit has passed and not before, and more time never gives a worse
  roster.
- **That answers repeat.** A finished search always gives the same answer, with ties broken the same
  way. `--csv` doesn't change its roster, and nor does `--gaps` if every minimum can be met.
- **The other exit codes,** for a wrong option and for lost output, and that 5 is only given for that.

The rules are stated in src/rules.stet, src/fairness.stet and src/gaps.stet. The main claims are on
`allocate` in src/allocation.stet, and the lemmas are in src/proofs/. The whole command is tested in
src/main.tests and src/command/, and the scripts are in test/. To check it all, run
`stet prove --thorough` and then `stet test --thorough --scripts`.
