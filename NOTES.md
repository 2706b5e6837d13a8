# Notes

## Open questions
None.

## Rules that must always hold
1. Every shift in a roster has at most its maximum of people, and without `--gaps`, at least its minimum.
2. Nobody is given a shift that they lack a skill for or aren't available for, or more work than
   their limits allow. Everyone on a shift needs all of its skills, and limits are maximums.
3. Everyone gets the required rest between any two of their shifts.
4. When a roster is called the fairest, no other is better for the least satisfied person, or as good
   for them and better for the second least, and so on. A higher total never counts against that.
5. When shifts are named as impossible, they really can't be staffed together, and they could be if
   any one of them were dropped.
6. A search that runs out of time says so, and claims neither that its roster is the fairest nor
   that none exists. It claims nothing even if it was only narrowing down a conflict.
7. Adding any of the invisible marks that README.md lists to a cell never changes what's read, even
   just outside the cell's quotes.
8. A skill that's in only one of the two files is always reported, and one that's in both never is.
   Only the two skills columns count, and not availability or headcounts.
9. A warning never changes the answer or the exit code, even if it can't be written.
10. With `--gaps`, only minimums give way, and every gap in a printed roster is reported, with the
    right count. Each person that a shift lacks is a gap, and extra people elsewhere don't offset it.
11. When a roster is called the best, none beats it. The steps are the fewest gaps on high shifts, the
    fewest high shifts that need someone and have nobody, the same two for normal and then for low
    shifts, and last the fairest. Each only settles the ties that the earlier ones leave, so no gap is
    ever left for the sake of anyone's preferences, or of a lower priority.
12. It says that not every shift can be staffed only when that's true.
13. If every minimum can be met, a finished search prints the same with `--gaps` as without.
14. A finished search gives the same roster with `--csv` as without it.
15. With `--csv`, standard output holds only the header and the rows, or nothing if there's no roster.
    Read back as CSV, the rows give just who is on each shift, with every name and time intact,
    apart from the times at the calendar's extremes that README.md gives as a limit.
16. A pair of ditto marks never silently loses a row.
17. Names that differ only in the kind or amount of white space between words are the same name.
18. Whenever time runs out, more time never gives a less fair roster, or with `--gaps` a worse one by
    rule 11's steps.

## Other rules that a user would notice
- A search that finishes gives the same answer for the same files and options, on every run.
- With `--gaps`, the search starts from a roster with nobody on it, so that's what `--time-limit 0s`
  prints. If time runs out on a roster with gaps, the exit code is 7, even if only fairness was left
  to settle.
- In the fairest or the best roster, a shift has more than its minimum only if everyone on it scored it
  above 0. Other ties are broken arbitrarily.
- `Could ask` lifts both of a person's limits, even a limit of 0, and lists people who dislike the
  shift too, last.
- With `--gaps`, a priority is checked even on a shift whose minimum is 0.
- A negative score is a dislike and not a refusal. To rule a shift out, use `available`.
- The named shifts are one such set, and not always the smallest. There may be other conflicts too.
- Rest and hours are real elapsed time, across a change of the clocks. A time that the change skips
  is refused, and so is one that it repeats, unless it has an offset such as `+01:00`. The report
  shows a repeated time with its offset too.
- A time may have an offset from UTC. One that looks like a range, as `09:00-17:00` does, is refused
  unless it's the zone's own offset. With seconds, as in `09:00:00-05:00`, any offset is accepted.
- An end with no date is on the date that's written in the start. If the start has another zone's
  offset, that end needs an offset too, since it could be on either clock.
- Times are whole minutes, `max_hours` has at most two decimal places, and scores fit in 32 bits.
- A period that ends with a date includes that whole day, and periods that touch count as one.
- A blank `available` is refused, since it could mean always or never. So is a score for an unknown
  shift, or a second score for the same one. Blank rows are skipped.
- A cell that may be joined rows is refused before any other mistake in its row, and in the header too.
- Warnings and refusals quote a name or a skill with the white space that it was written with.
- A line break beside a semicolon is just white space. Inside a skill, any of Unicode's is refused:
  LF, CR, vertical tab, form feed, U+0085, U+2028 and U+2029.
- A skill gets one warning, however often it appears and in whatever case or spacing, with the line and
  spelling of its first appearance. The shifts' warnings come first, and each file's are in the order
  written. A run that's refused prints only its error.
- If a row takes several lines, a message about one of its cells gives the line that the row starts on.
- In the report's lists, a name is put in quotes if it has a semicolon, starts with a quote or is just
  `-`. So `"Ann; Bo"` is one volunteer.
- The time limit starts once the files have been read and any warnings printed.
- With `--csv`, gaps and running out of time are reported on standard error before any row is printed.
- With `--csv`, if standard error can't be written, the rows and the exit code stay the same.
- With `--csv`, a time has seconds if it isn't on the minute in the run's zone. That takes a zone whose
  offset has seconds, as Liberia's did until 1972.
