// The best roster with --gaps, and its table of short shifts.
import random
import server/scenarios { CommandResult }
import ../brute_force
import ../paperwork
import ../problem { Problem, Roster, Volunteer }
import ../samples { short_problem }
import ./printed { read_roster }
import ./running { files, files_for, refusal }

with scenarios

// The row that the table of short shifts should have for this one, if it has gaps.
fn gap_row(asked: Problem, roster: Roster, index: Size) -> List<Text>? {
  shift = asked.shifts[index]
  lacking = shift.min_people - roster.count(schedule => schedule.has(index))
  if lacking <= 0 { return none }
  var able = List<(Int, Int)>()
  for person, volunteer in asked.volunteers {
    tireless = Volunteer { ..volunteer, max_shifts: none, max_time: none }
    more = roster[person] + [index]
    if not roster[person].has(index) and brute_force.schedules(asked, tireless, more).has(more) {
      able.push((-Int(volunteer.scores.get(index) else 0), person))
    }
  }

  names = able.sorted().map(((_, person)) => "p{person}").join("; ")
  ["s{index}", shift.priority.name, "{lacking}", if able.is_empty() { "-" } else { names }]
}

fn check_printed_gaps(asked: Problem, printed: Str, best: [Int]) {
  [headline, shift_table, volunteer_table, gap_table] =
    printed.split_text("\n\n").list() else panic("{printed}")
  gaps = (-best[0] - best[2] - best[4]).with_noun("gap", "gaps")
  expect headline == "Not every shift can be staffed. This is the best roster, and it has {gaps}."
  roster = read_roster(asked, shift_table, volunteer_table, best[6..])
  expect brute_force.merit_of(asked, roster) == best
  expect paperwork.rows_of(gap_table) == paperwork.rows_of(shift_table)
    .filter_map(row => gap_row(asked, roster, paperwork.index_of(row[0])))
}

test "a gap goes where it's fairest, and those who like that shift are asked first" {
  shifts = """
    Kitchen,2027-03-06 09:00,2027-03-06 13:00,,2,3
    Front desk,2027-03-07 09:00,2027-03-07 13:00,,2,2
    Sorting,2027-03-08 09:00,2027-03-08 12:00,,2,2
    """
  people = """
    Ann,,always,1,,Kitchen=5
    Bo,,always,1,,Kitchen=4; Sorting=2
    Cy,,always,,4,Front desk=4
    Dee,,2027-03-07 00:00..2027-03-08 00:00,1,,Front desk=3
    Eli,,always,1,,Kitchen=9; Sorting=3
    """
  stdout = """
    Not every shift can be staffed. This is the best roster, and it has 1 gap.

    Shift       When                           Needs  Volunteers
    Kitchen     Sat 2027-03-06 09:00 to 13:00  2-3    Ann; Bo
    Front desk  Sun 2027-03-07 09:00 to 13:00  2      Cy; Dee
    Sorting     Mon 2027-03-08 09:00 to 12:00  2      Eli

    Volunteer  Satisfaction  Hours  Shifts
    Dee                   3   4:00  Front desk
    Eli                   3   3:00  Sorting
    Bo                    4   4:00  Kitchen
    Cy                    4   4:00  Front desk
    Ann                   5   4:00  Kitchen

    Short shift  Priority  Gaps  Could ask
    Sorting      normal    1     Bo; Ann; Cy

    """
  expect files(shifts, people).run("--gaps") == CommandResult { exit_code: 6, stdout }
}

test "someone gets a shift that they dislike if that closes a gap" {
  shifts = """
    Kitchen,2027-03-06 16:00,2027-03-06 20:00,,1,1
    Night shelter,2027-03-06 22:00,2027-03-07 06:00,,1,1
    Breakfast,2027-03-07 07:00,2027-03-07 09:00,,1,1
    """
  people = "Ann,,always,,,Kitchen=-2; Night shelter=5; Breakfast=1"
  stdout = """
    Not every shift can be staffed. This is the best roster, and it has 1 gap.

    Shift          When                                          Needs  Volunteers
    Kitchen        Sat 2027-03-06 16:00 to 20:00                 1      Ann
    Night shelter  Sat 2027-03-06 22:00 to Sun 2027-03-07 06:00  1      -
    Breakfast      Sun 2027-03-07 07:00 to 09:00                 1      Ann

    Volunteer  Satisfaction  Hours  Shifts
    Ann                  -1   6:00  Kitchen; Breakfast

    Short shift    Priority  Gaps  Could ask
    Night shelter  normal    1     -

    """
  expect files(shifts, people).run("--gaps") == CommandResult { exit_code: 6, stdout }
}

test "a high gap outweighs two normal ones, and a normal one outweighs a liking" {
  shifts = """
    Kitchen,2027-03-06 16:00,2027-03-06 20:00,,1,1,
    Night shelter,2027-03-06 22:00,2027-03-07 06:00,,1,1,HIGH
    Breakfast,2027-03-07 07:00,2027-03-07 09:00,,1,1,normal
    Litter,2027-03-08 09:00,2027-03-08 11:00,,1,1,Low
    Sorting,2027-03-09 09:00,2027-03-09 11:00,,1,1,
    """
  people = "Ann,,always,,10,Kitchen=4; Night shelter=-1; Breakfast=4; Litter=5; Sorting=1"
  stdout = """
    Not every shift can be staffed. This is the best roster, and it has 3 gaps.

    Shift          When                                          Needs  Volunteers
    Kitchen        Sat 2027-03-06 16:00 to 20:00                 1      -
    Night shelter  Sat 2027-03-06 22:00 to Sun 2027-03-07 06:00  1      Ann
    Breakfast      Sun 2027-03-07 07:00 to 09:00                 1      -
    Litter         Mon 2027-03-08 09:00 to 11:00                 1      -
    Sorting        Tue 2027-03-09 09:00 to 11:00                 1      Ann

    Volunteer  Satisfaction  Hours  Shifts
    Ann                   0  10:00  Night shelter; Sorting

    Short shift  Priority  Gaps  Could ask
    Kitchen      normal    1     -
    Breakfast    normal    1     -
    Litter       low       1     Ann

    """
  expect files(shifts, people, extra_column: "priority").run("--gaps")
    == CommandResult { exit_code: 6, stdout }
}

test "no shift is left with nobody if the gaps can be shared out" {
  shifts = """
    Gate,2027-03-06 09:00,2027-03-06 13:00,,3,4,
    Bar,2027-03-06 10:00,2027-03-06 14:00,,2,2,
    Litter,2027-03-06 11:00,2027-03-06 15:00,,1,1,low
    """
  people = """
    Ann,,always,,,Gate=5; Litter=9
    Bo,,always,,,Gate=5; Bar=2
    Cy,,always,,,Gate=4; Bar=1
    """
  stdout = """
    Not every shift can be staffed. This is the best roster, and it has 3 gaps.

    Shift   When                           Needs  Volunteers
    Gate    Sat 2027-03-06 09:00 to 13:00  3-4    Ann; Cy
    Bar     Sat 2027-03-06 10:00 to 14:00  2      Bo
    Litter  Sat 2027-03-06 11:00 to 15:00  1      -

    Volunteer  Satisfaction  Hours  Shifts
    Bo                    2   4:00  Bar
    Cy                    4   4:00  Gate
    Ann                   5   4:00  Gate

    Short shift  Priority  Gaps  Could ask
    Gate         normal    1     -
    Bar          normal    1     -
    Litter       low       1     -

    """
  expect files(shifts, people, extra_column: "priority").run("--gaps")
    == CommandResult { exit_code: 6, stdout }
}

test "extra people don't offset a gap, and warnings are the same with gaps" {
  shifts = """
    Deliveries,2027-03-08 09:00,2027-03-08 13:00,van,3,3,high
    Kitchen,2027-03-06 09:00,2027-03-06 13:00,,1,2,
    Garden,2027-03-06 10:00,2027-03-06 12:00,,0,1,high
    """
  people = """
    Ann,,always,,,Kitchen=3; Garden=1
    Bo,,always,,,Kitchen=2; Garden=1
    """
  stdout = """
    Not every shift can be staffed. This is the best roster, and it has 3 gaps.

    Shift       When                           Needs  Volunteers
    Kitchen     Sat 2027-03-06 09:00 to 13:00  1-2    Ann; Bo
    Garden      Sat 2027-03-06 10:00 to 12:00  0-1    -
    Deliveries  Mon 2027-03-08 09:00 to 13:00  3      -

    Volunteer  Satisfaction  Hours  Shifts
    Bo                    2   4:00  Kitchen
    Ann                   3   4:00  Kitchen

    Short shift  Priority  Gaps  Could ask
    Deliveries   high      3     -

    """
  stderr = "fair-shifts: shifts.csv: line 2: warning: no volunteer has the skill \"van\"\n"
  expect files(shifts, people, extra_column: "priority").run("--gaps")
    == CommandResult { exit_code: 6, stdout, stderr }
}

test "if every minimum can be met, --gaps prints the usual answer" {
  shifts = """
    Kitchen,2027-03-06 09:00,2027-03-06 13:00,,1,2,low
    Front desk,2027-03-06 10:00,2027-03-06 14:00,,1,2,high
    """
  people = """
    Ann,,always,,,Kitchen=5; Front desk=1
    Bo,,always,,,Kitchen=4; Front desk=3
    Cy,,always,,,Kitchen=2; Front desk=1
    """
  stdout = """
    This is the fairest roster.

    Shift       When                           Needs  Volunteers
    Kitchen     Sat 2027-03-06 09:00 to 13:00  1-2    Ann; Cy
    Front desk  Sat 2027-03-06 10:00 to 14:00  1-2    Bo

    Volunteer  Satisfaction  Hours  Shifts
    Cy                    2   4:00  Kitchen
    Bo                    3   4:00  Front desk
    Ann                   5   4:00  Kitchen

    """
  expect files(shifts, people, extra_column: "priority").run("--gaps") == CommandResult { stdout }
}

test "with --gaps, an unknown priority is refused" {
  shifts = """
    Kitchen,2027-03-06 16:00,2027-03-06 20:00,,1,1,high
    Night shelter,2027-03-06 22:00,2027-03-07 06:00,,1,1,urgent
    """
  people = "Ann,,always,,,"
  expect files(shifts, people, extra_column: "priority").run("--gaps")
    == refusal(`shifts.csv: line 3: priority: "urgent" should be high, normal, low or blank`)
}

test "without --gaps, an unknown priority is ignored" {
  shifts = """
    Kitchen,2027-03-06 16:00,2027-03-06 20:00,,1,1,high
    Night shelter,2027-03-06 22:00,2027-03-07 06:00,,1,1,urgent
    """
  people = "Ann,,always,,,"
  stdout = """
    No roster exists. These 2 shifts can't be staffed together.
    Drop any one, and the rest of them can be.

    Shift          When                                          Needs  Qualified and available
    Kitchen        Sat 2027-03-06 16:00 to 20:00                 1      Ann
    Night shelter  Sat 2027-03-06 22:00 to Sun 2027-03-07 06:00  1      Ann

    """
  expect files(shifts, people, extra_column: "priority").run()
    == CommandResult { exit_code: 1, stdout }
}

test "gaps are counted exactly, however large the minimums are" {
  var shifts = ""
  for index in 0..200 {
    shifts.add("s{index},2027-03-06 09:00,10:00,,{1 << 56},{1 << 56}\n")
  }

  run = files(shifts, "Ann,,always,,,s199=1").run("--gaps")
  expect run.stdout.lines()[0]
    == "Not every shift can be staffed. This is the best roster, and it has 14411518807585587199 gaps."
  expect run.stdout.ends_with("s199         normal    72057594037927935  -\n")
}

test "from the files to the report, small cases with gaps agree with trying every roster" (
  seed: u32,
) {
  var rng = random.new(seed)
  for _ in 0..3 {
    asked = short_problem(edit rng)
    given = files_for(asked, edit rng, has_priorities: true)
    (run, without) = (given.run("--gaps", asked.rest), given.run(rest: asked.rest))
    if brute_force.can_staff(asked, asked.all_shifts()) {
      expect run.exit_code == 0 and run == without
    } else {
      expect run.exit_code == 6 and run.stderr == without.stderr
      check_printed_gaps(asked, run.stdout, brute_force.best_merit(asked))
    }
  }
}
