// The report's tables, for a roster and for shifts that can't be staffed.
import random
import server/scenarios { CommandResult }
import ../brute_force
import ../paperwork
import ../problem { Problem, Volunteer }
import ../samples { small_problem }
import ./printed { read_roster }
import ./running { Files, example, files, files_for }

with scenarios

fn check_printed_roster(asked: Problem, printed: Str, fairest: [Int]) {
  [headline, shift_table, volunteer_table] =
    printed.split_text("\n\n").list() else panic("{printed}")
  expect headline == "This is the fairest roster."
  roster = read_roster(asked, shift_table, volunteer_table, fairest)
  for index, shift in asked.shifts {
    expect roster.count(schedule => schedule.has(Size(index))) >= shift.min_people
  }
}

fn check_printed_conflict(asked: Problem, printed: Str) {
  [headline, table] = printed.split_text("\n\n").list() else panic("{printed}")
  expect headline.starts_with("No roster exists.")
  rows = paperwork.rows_of(table)
  named = rows.map(row => paperwork.index_of(row[0]))
  expect not brute_force.can_staff(asked, named)
  for at, dropped in named {
    expect brute_force.can_staff(asked, named.filter(each => each != dropped))
    expect rows[at][2] == "{asked.shifts[dropped].min_people}"
    for person, volunteer in asked.volunteers {
      tireless = Volunteer { ..volunteer, max_shifts: none, max_time: none }
      expect paperwork.indexes_in(rows[at][3]).has(person)
        == brute_force.schedules(asked, tireless, [dropped]).has([dropped])
    }
  }
}

test "someone who can't be helped comes first, and the others still share fairly" {
  shifts = """
    Gate,2027-03-06 09:00,2027-03-06 12:00,,1,1
    Bar,2027-03-06 10:00,2027-03-06 14:00,,1,1
    Drains,2027-03-07 09:00,2027-03-07 11:00,plumber,1,1
    """
  people = """
    Ann,,always,,,Gate=100; Bar=3
    Bo,,always,,,Gate=2; Bar=1
    Cy,plumber,2027-03-07 00:00..2027-03-08 00:00,,,Drains=-4; Gate=9
    """
  stdout = """
    This is the fairest roster.

    Shift   When                           Needs  Volunteers
    Gate    Sat 2027-03-06 09:00 to 12:00  1      Bo
    Bar     Sat 2027-03-06 10:00 to 14:00  1      Ann
    Drains  Sun 2027-03-07 09:00 to 11:00  1      Cy

    Volunteer  Satisfaction  Hours  Shifts
    Cy                   -4   2:00  Drains
    Bo                    2   3:00  Gate
    Ann                   3   4:00  Bar

    """
  expect files(shifts, people).run() == CommandResult { stdout }
}

test "shifts that pass someone's limit together are named, and no others" {
  shifts = """
    Van 1,2027-03-06 09:00,12:00,van,1,1
    Kitchen,2027-03-06 09:00,12:00,cook,1,1
    Van 2,2027-03-07 09:00,12:00,van,1,1
    Van 3,2027-03-08 09:00,12:00,van,1,1
    Van 4,2027-03-09 09:00,12:00,van,0,1
    """
  people = """
    Ann,cook,always,,,
    Bo,van,always,2,,
    """
  stdout = """
    No roster exists. These 3 shifts can't be staffed together.
    Drop any one, and the rest of them can be.

    Shift  When                           Needs  Qualified and available
    Van 1  Sat 2027-03-06 09:00 to 12:00  1      Bo
    Van 2  Sun 2027-03-07 09:00 to 12:00  1      Bo
    Van 3  Mon 2027-03-08 09:00 to 12:00  1      Bo

    """
  expect files(shifts, people).run() == CommandResult { exit_code: 1, stdout }
}

test "a shift that nobody can work is named alone, and a name can't garble the terminal" {
  boat = "Boat\u{1b}[2J,2027-03-08 09:00,10:00,sailing,1,1"
  stdout = """
    No roster exists. This shift can't be staffed, even on its own.

    Shift     When                           Needs  Qualified and available
    Boat\u{fffd}[2J  Mon 2027-03-08 09:00 to 10:00  1      -

    """
  stderr = "fair-shifts: shifts.csv: line 6: warning: no volunteer has the skill \"sailing\"\n"
  expect Files { ..example, shifts: example.shifts + boat }.run()
    == CommandResult { exit_code: 1, stdout, stderr }
}

test "one name can't be mistaken for two people, or for nobody" {
  for name in ["Ann; Bo", "-"] {
    expect files("x,2027-03-06 09:00,10:00,,1,2", "{name},,always,,,").run().stdout.lines()[3]
      == "x      Sat 2027-03-06 09:00 to 10:00  1-2    \"{name}\""
  }
}

test "from the files to the report, small cases agree with trying every roster" (seed: u32) {
  var rng = random.new(seed)
  for _ in 0..3 {
    asked = small_problem(edit rng)
    run = files_for(asked, edit rng).run(rest: asked.rest)
    if brute_force.fairest(asked) is some(fairest) {
      expect run.exit_code == 0
      check_printed_roster(asked, run.stdout, fairest)
    } else {
      expect run.exit_code == 1
      check_printed_conflict(asked, run.stdout)
    }
  }
}
