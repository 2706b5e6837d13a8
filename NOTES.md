# Notes

## Open questions
None.

## Rules that must always hold
1. Every shift in a roster has at most its maximum of people, and at least its minimum. With `--gaps`,
   only minimums give way, and every gap in a printed roster is reported, with the right count. Each
   person that a shift lacks is a gap, and extra people elsewhere don't offset it.
2. Nobody is given a shift that they lack a skill for or aren't available for, or more work than
   their limits allow. Everyone on a shift needs all of its skills, and limits are maximums.
3. Everyone gets the required rest between any two of their shifts.
4. When a roster is called the fairest or the best, none beats it. The steps are the fewest gaps on
   high shifts, the fewest high shifts that need someone and have nobody, the same two for normal and
   then for low shifts, and last fairness: the best for the least satisfied person, then for the
   second least, and so on. Each step only settles the ties that the earlier ones leave. So no gap is
   left for the sake of a preference or a lower priority, and a higher total never outweighs fairness.
5. It says that shifts can't all be staffed only when that's true. Any that it names as impossible
   together could be staffed if any one of them were dropped.
6. A search that runs out of time says so, and claims neither that its roster is the fairest nor that
   none exists, even if it was only narrowing down a conflict. More time never gives a worse roster
   by rule 4's steps.
7. A search that finishes gives the same answer for the same files and options, on every run. If every
   minimum can be met, `--gaps` makes no difference to that answer.
8. With `--csv`, standard output holds only the header and the rows, or nothing if there's no roster.
   Read back as CSV, the rows give just who is on each shift, with every name and time intact, apart
   from the times at the calendar's extremes that README.md gives as a limit.
9. Adding any of the invisible marks that README.md lists to a cell never changes what's read, even
   just outside the cell's quotes. Names that differ only in the kind or amount of white space between
   words are the same name.
10. A pair of ditto marks never silently loses a row.
11. A skill that's in only one of the two files always gets a warning, and one that's in both never
    does. Only the two skills columns count, and not availability or headcounts.
12. A warning never changes the answer or the exit code. Nor does standard error that can't be
    written, with or without `--csv`.

## Other rules that a user would notice
Searching:
- The time limit starts once the files have been read and any warnings printed.
- With `--gaps`, the search starts from a roster with nobody on it, so that's what `--time-limit 0s`
  prints. If time runs out on a roster with gaps, the exit code is 7, even if only fairness was left
  to settle.
- In the fairest or the best roster, a shift has more than its minimum only if everyone on it scored it
  above 0. Other ties are broken arbitrarily.
- A negative score is a dislike and not a refusal. To rule a shift out, use `available`.
- The named shifts are one such set, and not always the smallest. There may be other conflicts too.

Times:
- Rest and hours are real elapsed time, across a change of the clocks. A time that the change skips
  is refused, and so is one that it repeats, unless it has an offset such as `+01:00`.
- A time may have an offset from UTC. One that looks like a range, as `09:00-17:00` does, is refused
  unless it's the zone's own offset. With seconds, as in `09:00:00-05:00`, any offset is accepted.
- An end with no date is on the date that's written in the start. If the start has another zone's
  offset, that end needs an offset too, since it could be on either clock.
- A period that ends with a date includes that whole day, and periods that touch count as one.

Reading the files:
- Times are whole minutes, `max_hours` has at most two decimal places, and scores fit in 32 bits.
- A blank `available` is refused, since it could mean always or never. So is a score for an unknown
  shift, or a second score for the same one. Blank rows are skipped.
- With `--gaps`, a priority is checked even on a shift whose minimum is 0.
- A line break beside a semicolon is just white space. Inside a skill, any of Unicode's is refused:
  LF, CR, vertical tab, form feed, U+0085, U+2028 and U+2029.
- A cell that may be joined rows is refused before any other mistake in its row, and in the header too.
- If a row takes several lines, a message about one of its cells gives the line that the row starts on.

Printing:
- A skill gets one warning, however often it appears and in whatever case or spacing, with the line and
  spelling of its first appearance. The shifts' warnings come first, and each file's are in the order
  written. A run that's refused prints only its error.
- In the report's lists, a name is put in quotes if it has a semicolon, starts with a quote or is just
  `-`. So `"Ann; Bo"` is one volunteer.
- The report shows a time that a change of the clocks repeats with its offset, as the CSV does.
- `Could ask` lifts both of a person's limits, even a limit of 0, and lists people who dislike the
  shift too, last.
- With `--csv`, gaps and running out of time are reported on standard error before any row is printed.
- With `--csv`, a time has seconds if it isn't on the minute in the run's zone. That takes a zone whose
  offset has seconds, as Liberia's did until 1972.
