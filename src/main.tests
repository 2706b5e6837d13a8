// These tests run the real main on a simulated machine.
import clock { FakeClock }
import random
import sim
import time
import server/scenarios { CommandResult, run_command, start_command, write_file }
import ./brute_force
import ./command/running { refusal }
import ./paperwork
import ./problem
import ./samples { short_problem, small_problem }

const shifts: [u8] = embed "../example/shifts.csv"
const volunteers: [u8] = embed "../example/volunteers.csv"

fn with_example(scene: fn()) {
  scenarios.run(main, autostart: false, () => {
    write_file("s.csv", shifts)
    write_file("v.csv", volunteers)
    scene()
  })
}

test "it prints the fairest roster" with scenarios {
  stdout = """
    This is the fairest roster.

    Shift          When                                          Needs  Volunteers
    Kitchen        Sat 2027-03-06 08:00 to 12:00                 1-2    Ann; Cy
    Deliveries     Sat 2027-03-06 13:00 to 17:00                 1      Bo
    Night shelter  Sat 2027-03-06 22:00 to Sun 2027-03-07 06:00  1      Ann
    Front desk     Sun 2027-03-07 09:00 to 13:00                 2-3    Bo; Cy; Dee

    Volunteer  Satisfaction  Hours  Shifts
    Cy                    3   8:00  Kitchen; Front desk
    Ann                   4  12:00  Kitchen; Night shelter
    Dee                   4   4:00  Front desk
    Bo                    7   8:00  Deliveries; Front desk

    """
  with_example(() => {
    expect run_command("s.csv v.csv --rest 8h") == CommandResult { stdout }
  })
}

test "it names the shifts that can't be staffed" with scenarios {
  stdout = """
    No roster exists. These 4 shifts can't be staffed together.
    Drop any one, and the rest of them can be.

    Shift          When                                          Needs  Qualified and available
    Kitchen        Sat 2027-03-06 08:00 to 12:00                 1      Ann; Cy
    Deliveries     Sat 2027-03-06 13:00 to 17:00                 1      Bo; Cy
    Night shelter  Sat 2027-03-06 22:00 to Sun 2027-03-07 06:00  1      Ann; Bo
    Front desk     Sun 2027-03-07 09:00 to 13:00                 2      Ann; Bo; Cy; Dee

    """
  with_example(() => {
    expect run_command("s.csv v.csv --rest 24h") == CommandResult { exit_code: 1, stdout }
  })
}

test "a shift that nobody can work is named alone, and a name can't garble the terminal"
    with scenarios {
  with_example(() => {
    write_file("s.csv", concat([shifts, "Boat\u{1b}[2J,2027-03-08 09:00,10:00,sailing,1,1"]))
    stdout = """
      No roster exists. This shift can't be staffed, even on its own.

      Shift     When                           Needs  Qualified and available
      Boat\u{fffd}[2J  Mon 2027-03-08 09:00 to 10:00  1      -

      """
    stderr = "fair-shifts: s.csv: line 6: warning: no volunteer has the skill \"sailing\"\n"
    expect run_command("s.csv v.csv --rest 8h") == CommandResult { exit_code: 1, stdout, stderr }
  })
}

test "out of time, it claims neither answer" with scenarios {
  with_example(() => {
    stdout = "Time ran out before a roster was found. There may or may not be one.\n"
    expect run_command("s.csv v.csv --rest {each("8h", "24h")} --time-limit 0s")
      == CommandResult { exit_code: 4, stdout }

    // With no minimums, the empty roster is known before any search.
    write_file("s.csv", "name,start,end,skills,min,max\nx,2027-03-06 09:00,10:00,,0,1")
    write_file("v.csv", "name,skills,available,max_shifts,max_hours,preferences\nAnn,,always,,,x=1")
    cut_short = run_command("s.csv v.csv --rest 0s --time-limit 0s")
    expect cut_short.exit_code == 3
    expect cut_short.stdout.lines()[0]
      == "Time ran out. This roster keeps every rule, but there may be a fairer one."
    expect cut_short.stdout.contains("Ann") and not cut_short.stdout.contains("fairest")
  })
}

test "bad input exits with 2, and says where the mistake is" with scenarios {
  with_example(() => {
    for (arguments, message) in [
      ("x.csv v.csv --rest 8h", "x.csv: no such file or folder"),
      ("v.csv s.csv --rest 8h", "v.csv: line 1: there's no column called start"),
      ("s.csv v.csv", "--rest is needed (see --help)"),
      (
        "s.csv v.csv --rest=-1h",
        "--rest has to be a length of time, such as 250ms, 30s or 1h30m (see --help)",
      ),
      ("s.csv v.csv --rest 8h --zone Mars", "--zone: there's no time zone called Mars"),
    ] {
      expect run_command(arguments)
        == CommandResult { exit_code: 2, stderr: "fair-shifts: {message}\n" }
    }
  })
}

test "a reader that goes away ends the tool with 141" with scenarios {
  with_example(() => {
    process = start_command("s.csv v.csv --rest 8h")
    process.close_output()
    expect process.wait_for_exit(1m) == 141
  })
}

fn check_printed_roster(asked: Problem, printed: Str, fairest: [Int]) {
  [headline, shift_table, volunteer_table] =
    printed.split_text("\n\n").list() else panic("{printed}")
  expect headline == "This is the fairest roster."
  roster = read_roster(asked, shift_table, volunteer_table, fairest)
  for index, shift in asked.shifts {
    expect roster.count(schedule => schedule.has(Size(index))) >= shift.min_people
  }
}

// Checks that the tables agree, keep every rule but the minimums, and have these satisfactions.
fn read_roster(
  asked: Problem,
  shift_table: Str,
  volunteer_table: Str,
  fairest: [Int],
) -> problem.Roster {
  var roster = List.filled(asked.volunteers.size, List<Size>())
  crews = paperwork.rows_of(shift_table)
  expect crews.map(row => paperwork.index_of(row[0])).sorted() == asked.all_shifts()
  for row in crews {
    (index, crew) = (paperwork.index_of(row[0]), paperwork.indexes_in(row[3]))
    expect crew.size <= asked.shifts[index].max_people
    for person in crew { roster[person].push(index) }
  }

  workloads = paperwork.rows_of(volunteer_table)
  expect workloads.map(row => row[1]) == fairest.map(satisfaction => "{satisfaction}")
  expect Set.of(workloads.map(row => row[0])).size == asked.volunteers.size
  for row in workloads {
    person = paperwork.index_of(row[0])
    (volunteer, schedule) = (asked.volunteers[person], roster[person].sorted())
    expect brute_force.schedules(asked, volunteer, asked.all_shifts()).has(schedule)
    expect row[1] == "{schedule.sum(index => Int(volunteer.scores.get(index) else 0))}"
    expect row[2] == "{schedule.sum(index => asked.shifts[index].time.length() / 1h)}:00"
    expect paperwork.indexes_in(row[3]).sorted() == schedule
  }

  roster
}

fn check_printed_conflict(asked: Problem, printed: Str) {
  [headline, table] = printed.split_text("\n\n").list() else panic("{printed}")
  expect headline.starts_with("No roster exists.")
  rows = paperwork.rows_of(table)
  named = rows.map(row => paperwork.index_of(row[0]))
  expect not brute_force.can_staff(asked, named)
  for at, dropped in named {
    expect brute_force.can_staff(asked, named.filter(each => each != dropped))
    expect rows[at][2] == "{asked.shifts[dropped].min_people}"
    for person, volunteer in asked.volunteers {
      tireless = problem.Volunteer { ..volunteer, max_shifts: none, max_time: none }
      expect paperwork.indexes_in(rows[at][3]).has(person)
        == brute_force.schedules(asked, tireless, [dropped]).has([dropped])
    }
  }
}

test "from the files to the report, small cases agree with trying every roster" (seed: u32)
    with scenarios {
  var rng = random.new(seed)
  with_example(() => {
    for _ in 0..3 {
      asked = small_problem(edit rng)
      write_file("s.csv", paperwork.shifts_file(asked))
      write_file("v.csv", paperwork.volunteers_file(asked, edit rng))
      run = run_command("s.csv v.csv --rest {asked.rest} --zone UTC")
      if brute_force.fairest(asked) is some(fairest) {
        expect run.exit_code == 0
        check_printed_roster(asked, run.stdout, fairest)
      } else {
        expect run.exit_code == 1
        check_printed_conflict(asked, run.stdout)
      }
    }
  })
}

test "one name can't be mistaken for two people, or for nobody" with scenarios {
  with_example(() => {
    write_file("s.csv", "name,start,end,skills,min,max\nx,2027-03-06 09:00,10:00,,1,2")
    for name in ["Ann; Bo", "-"] {
      write_file(
        "v.csv",
        "name,skills,available,max_shifts,max_hours,preferences\n{name},,always,,,",
      )
      expect run_command("s.csv v.csv --rest 8h").stdout.lines()[3]
        == "x      Sat 2027-03-06 09:00 to 10:00  1-2    \"{name}\""
    }
  })
}

fn write_files(shifts_file: Str, volunteer_rows: Str) {
  write_file("shifts.csv", shifts_file)
  write_file(
    "volunteers.csv",
    "name,skills,available,max_shifts,max_hours,preferences\n{volunteer_rows}",
  )
}

// Runs main by a clock that moves 10 ms each time it's read, and logs how long that took. It leaves
// out the steps of two readings, its own first one and the one that sets the timer.
fn main_by_a_stepping_clock() -> u8 {
  with Clock = FakeClock { step: 10 } {
    start = Clock.monotonic()
    code = main()
    Log.line("took {Clock.monotonic() - start - 20ms}")
    code
  }
}

test "a search that's too long gets just the time that --time-limit gives" with scenarios {
  sim.set_max_delay(0ms)  // Otherwise, reading each file would take simulated time too.
  var shifts_file = "name,start,end,skills,min,max\n"
  first_day = time.parse("2027-03-01T00:00:00Z") else panic("it's a time")
  for day in 0..121 {
    shifts_file.add("Day {day + 1},{time.date(first_day + 24h * day)} 09:00,13:00,,1,1\n")
  }

  stdout = "Time ran out before a roster was found. There may or may not be one.\n"
  scenarios.run(main_by_a_stepping_clock, autostart: false, () => {
    write_files(shifts_file, "Ann,,always,120,,\n")
    for (option, limit) in [("--time-limit 3s", "3s"), ("--time-limit 50ms", "50ms"), ("", "30s")] {
      expect run_command("shifts.csv volunteers.csv --rest 8h --zone UTC {option}")
        == CommandResult { exit_code: 4, stdout, stderr: "took {limit}\n" }
    }
  })
}

fn run_with(options: Str, shifts_file: Str, volunteer_rows: Str) -> CommandResult {
  write_files(shifts_file, volunteer_rows)
  run_command("shifts.csv volunteers.csv --rest 8h --zone UTC {options}")
}

test "a gap goes where it's fairest, and those who like that shift are asked first" with scenarios {
  shifts_file = """
    name,start,end,skills,min,max
    Kitchen,2027-03-06 09:00,2027-03-06 13:00,,2,3
    Front desk,2027-03-07 09:00,2027-03-07 13:00,,2,2
    Sorting,2027-03-08 09:00,2027-03-08 12:00,,2,2
    """
  people = """
    Ann,,always,1,,Kitchen=5
    Bo,,always,1,,Kitchen=4; Sorting=2
    Cy,,always,,4,Front desk=4
    Dee,,2027-03-07 00:00..2027-03-08 00:00,1,,Front desk=3
    Eli,,always,1,,Kitchen=9; Sorting=3
    """
  stdout = """
    Not every shift can be staffed. This is the best roster, and it has 1 gap.

    Shift       When                           Needs  Volunteers
    Kitchen     Sat 2027-03-06 09:00 to 13:00  2-3    Ann; Bo
    Front desk  Sun 2027-03-07 09:00 to 13:00  2      Cy; Dee
    Sorting     Mon 2027-03-08 09:00 to 12:00  2      Eli

    Volunteer  Satisfaction  Hours  Shifts
    Dee                   3   4:00  Front desk
    Eli                   3   3:00  Sorting
    Bo                    4   4:00  Kitchen
    Cy                    4   4:00  Front desk
    Ann                   5   4:00  Kitchen

    Short shift  Priority  Gaps  Could ask
    Sorting      normal    1     Bo; Ann; Cy

    """
  with_example(() => {
    expect run_with("--gaps", shifts_file, people) == CommandResult { exit_code: 6, stdout }
  })
}

test "someone gets a shift that they dislike if that closes a gap" with scenarios {
  shifts_file = """
    name,start,end,skills,min,max
    Kitchen,2027-03-06 16:00,2027-03-06 20:00,,1,1
    Night shelter,2027-03-06 22:00,2027-03-07 06:00,,1,1
    Breakfast,2027-03-07 07:00,2027-03-07 09:00,,1,1
    """
  people = "Ann,,always,,,Kitchen=-2; Night shelter=5; Breakfast=1"
  stdout = """
    Not every shift can be staffed. This is the best roster, and it has 1 gap.

    Shift          When                                          Needs  Volunteers
    Kitchen        Sat 2027-03-06 16:00 to 20:00                 1      Ann
    Night shelter  Sat 2027-03-06 22:00 to Sun 2027-03-07 06:00  1      -
    Breakfast      Sun 2027-03-07 07:00 to 09:00                 1      Ann

    Volunteer  Satisfaction  Hours  Shifts
    Ann                  -1   6:00  Kitchen; Breakfast

    Short shift    Priority  Gaps  Could ask
    Night shelter  normal    1     -

    """
  with_example(() => {
    expect run_with("--gaps", shifts_file, people) == CommandResult { exit_code: 6, stdout }
  })
}

test "a high gap outweighs two normal ones, and a normal one outweighs a liking" with scenarios {
  shifts_file = """
    name,start,end,skills,min,max,priority
    Kitchen,2027-03-06 16:00,2027-03-06 20:00,,1,1,
    Night shelter,2027-03-06 22:00,2027-03-07 06:00,,1,1,HIGH
    Breakfast,2027-03-07 07:00,2027-03-07 09:00,,1,1,normal
    Litter,2027-03-08 09:00,2027-03-08 11:00,,1,1,Low
    Sorting,2027-03-09 09:00,2027-03-09 11:00,,1,1,
    """
  people = "Ann,,always,,10,Kitchen=4; Night shelter=-1; Breakfast=4; Litter=5; Sorting=1"
  stdout = """
    Not every shift can be staffed. This is the best roster, and it has 3 gaps.

    Shift          When                                          Needs  Volunteers
    Kitchen        Sat 2027-03-06 16:00 to 20:00                 1      -
    Night shelter  Sat 2027-03-06 22:00 to Sun 2027-03-07 06:00  1      Ann
    Breakfast      Sun 2027-03-07 07:00 to 09:00                 1      -
    Litter         Mon 2027-03-08 09:00 to 11:00                 1      -
    Sorting        Tue 2027-03-09 09:00 to 11:00                 1      Ann

    Volunteer  Satisfaction  Hours  Shifts
    Ann                   0  10:00  Night shelter; Sorting

    Short shift  Priority  Gaps  Could ask
    Kitchen      normal    1     -
    Breakfast    normal    1     -
    Litter       low       1     Ann

    """
  with_example(() => {
    expect run_with("--gaps", shifts_file, people) == CommandResult { exit_code: 6, stdout }
  })
}

test "no shift is left with nobody if the gaps can be shared out" with scenarios {
  shifts_file = """
    name,start,end,skills,min,max,priority
    Gate,2027-03-06 09:00,2027-03-06 13:00,,3,4,
    Bar,2027-03-06 10:00,2027-03-06 14:00,,2,2,
    Litter,2027-03-06 11:00,2027-03-06 15:00,,1,1,low
    """
  people = """
    Ann,,always,,,Gate=5; Litter=9
    Bo,,always,,,Gate=5; Bar=2
    Cy,,always,,,Gate=4; Bar=1
    """
  stdout = """
    Not every shift can be staffed. This is the best roster, and it has 3 gaps.

    Shift   When                           Needs  Volunteers
    Gate    Sat 2027-03-06 09:00 to 13:00  3-4    Ann; Cy
    Bar     Sat 2027-03-06 10:00 to 14:00  2      Bo
    Litter  Sat 2027-03-06 11:00 to 15:00  1      -

    Volunteer  Satisfaction  Hours  Shifts
    Bo                    2   4:00  Bar
    Cy                    4   4:00  Gate
    Ann                   5   4:00  Gate

    Short shift  Priority  Gaps  Could ask
    Gate         normal    1     -
    Bar          normal    1     -
    Litter       low       1     -

    """
  with_example(() => {
    expect run_with("--gaps", shifts_file, people) == CommandResult { exit_code: 6, stdout }
  })
}

test "extra people don't offset a gap, and warnings are the same with gaps" with scenarios {
  shifts_file = """
    name,start,end,skills,min,max,priority
    Deliveries,2027-03-08 09:00,2027-03-08 13:00,van,3,3,high
    Kitchen,2027-03-06 09:00,2027-03-06 13:00,,1,2,
    Garden,2027-03-06 10:00,2027-03-06 12:00,,0,1,high
    """
  people = """
    Ann,,always,,,Kitchen=3; Garden=1
    Bo,,always,,,Kitchen=2; Garden=1
    """
  stdout = """
    Not every shift can be staffed. This is the best roster, and it has 3 gaps.

    Shift       When                           Needs  Volunteers
    Kitchen     Sat 2027-03-06 09:00 to 13:00  1-2    Ann; Bo
    Garden      Sat 2027-03-06 10:00 to 12:00  0-1    -
    Deliveries  Mon 2027-03-08 09:00 to 13:00  3      -

    Volunteer  Satisfaction  Hours  Shifts
    Bo                    2   4:00  Kitchen
    Ann                   3   4:00  Kitchen

    Short shift  Priority  Gaps  Could ask
    Deliveries   high      3     -

    """
  stderr = "fair-shifts: shifts.csv: line 2: warning: no volunteer has the skill \"van\"\n"
  with_example(() => {
    expect run_with("--gaps", shifts_file, people) == CommandResult { exit_code: 6, stdout, stderr }
  })
}

test "if every minimum can be met, --gaps prints the usual answer" with scenarios {
  shifts_file = """
    name,start,end,skills,min,max,priority
    Kitchen,2027-03-06 09:00,2027-03-06 13:00,,1,2,low
    Front desk,2027-03-06 10:00,2027-03-06 14:00,,1,2,high
    """
  people = """
    Ann,,always,,,Kitchen=5; Front desk=1
    Bo,,always,,,Kitchen=4; Front desk=3
    Cy,,always,,,Kitchen=2; Front desk=1
    """
  stdout = """
    This is the fairest roster.

    Shift       When                           Needs  Volunteers
    Kitchen     Sat 2027-03-06 09:00 to 13:00  1-2    Ann; Cy
    Front desk  Sat 2027-03-06 10:00 to 14:00  1-2    Bo

    Volunteer  Satisfaction  Hours  Shifts
    Cy                    2   4:00  Kitchen
    Bo                    3   4:00  Front desk
    Ann                   5   4:00  Kitchen

    """
  with_example(() => {
    expect run_with("--gaps", shifts_file, people) == CommandResult { stdout }
  })
}

test "with --gaps, an unknown priority is refused" with scenarios {
  shifts_file = """
    name,start,end,skills,min,max,priority
    Kitchen,2027-03-06 16:00,2027-03-06 20:00,,1,1,high
    Night shelter,2027-03-06 22:00,2027-03-07 06:00,,1,1,urgent
    """
  people = "Ann,,always,,,"
  with_example(() => {
    expect run_with("--gaps", shifts_file, people)
      == refusal(`shifts.csv: line 3: priority: "urgent" should be high, normal, low or blank`)
  })
}

test "without --gaps, an unknown priority is ignored" with scenarios {
  shifts_file = """
    name,start,end,skills,min,max,priority
    Kitchen,2027-03-06 16:00,2027-03-06 20:00,,1,1,high
    Night shelter,2027-03-06 22:00,2027-03-07 06:00,,1,1,urgent
    """
  people = "Ann,,always,,,"
  stdout = """
    No roster exists. These 2 shifts can't be staffed together.
    Drop any one, and the rest of them can be.

    Shift          When                                          Needs  Qualified and available
    Kitchen        Sat 2027-03-06 16:00 to 20:00                 1      Ann
    Night shelter  Sat 2027-03-06 22:00 to Sun 2027-03-07 06:00  1      Ann

    """
  with_example(() => {
    expect run_with("", shifts_file, people) == CommandResult { exit_code: 1, stdout }
  })
}

test "out of time with --gaps, it prints the roster so far, with any gaps" with scenarios {
  header = "name,start,end,skills,min,max\n"
  people = "Ann,,always,0,,x=-1\n-,,always,,,"
  stdout = """
    Time ran out. This roster has 1 gap, and there may be a better one.

    Shift  When                           Needs  Volunteers
    x      Sat 2027-03-06 09:00 to 10:00  1      -

    Volunteer  Satisfaction  Hours  Shifts
    Ann                   0   0:00  -
    -                     0   0:00  -

    Short shift  Priority  Gaps  Could ask
    x            normal    1     "-"; Ann

    """
  with_example(() => {
    expect run_with("--gaps --time-limit 0s", header + "x,2027-03-06 09:00,10:00,,1,1", people)
      == CommandResult { exit_code: 7, stdout }

    needs_nobody = header + "x,2027-03-06 09:00,10:00,,0,1"
    cut_short = run_with("--gaps --time-limit 0s", needs_nobody, people)
    expect cut_short.exit_code == 3
      and cut_short == run_with("--time-limit 0s", needs_nobody, people)
  })
}

test "gaps are counted exactly, however large the minimums are" with scenarios {
  var shifts_file = "name,start,end,skills,min,max\n"
  for index in 0..200 {
    shifts_file.add("s{index},2027-03-06 09:00,10:00,,{1 << 56},{1 << 56}\n")
  }

  with_example(() => {
    run = run_with("--gaps", shifts_file, "Ann,,always,,,s199=1")
    expect run.stdout.lines()[0]
      == "Not every shift can be staffed. This is the best roster, and it has 14411518807585587199 gaps."
    expect run.stdout.ends_with("s199         normal    72057594037927935  -\n")
  })
}

// The row that the table of short shifts should have for this one, if it has gaps.
fn gap_row(asked: Problem, roster: problem.Roster, index: Size) -> List<Text>? {
  shift = asked.shifts[index]
  lacking = shift.min_people - roster.count(schedule => schedule.has(index))
  if lacking <= 0 { return none }
  var able = List<(Int, Int)>()
  for person, volunteer in asked.volunteers {
    tireless = problem.Volunteer { ..volunteer, max_shifts: none, max_time: none }
    more = roster[person] + [index]
    if not roster[person].has(index) and brute_force.schedules(asked, tireless, more).has(more) {
      able.push((-Int(volunteer.scores.get(index) else 0), person))
    }
  }

  names = able.sorted().map(((_, person)) => "p{person}").join("; ")
  ["s{index}", shift.priority.name, "{lacking}", if able.is_empty() { "-" } else { names }]
}

fn check_printed_gaps(asked: Problem, printed: Str, best: [Int]) {
  [headline, shift_table, volunteer_table, gap_table] =
    printed.split_text("\n\n").list() else panic("{printed}")
  gaps = (-best[0] - best[2] - best[4]).with_noun("gap", "gaps")
  expect headline == "Not every shift can be staffed. This is the best roster, and it has {gaps}."
  roster = read_roster(asked, shift_table, volunteer_table, best[6..])
  expect brute_force.merit_of(asked, roster) == best
  expect paperwork.rows_of(gap_table) == paperwork.rows_of(shift_table)
    .filter_map(row => gap_row(asked, roster, paperwork.index_of(row[0])))
}

test "from the files to the report, small cases with gaps agree with trying every roster" (
  seed: u32,
) with scenarios {
  var rng = random.new(seed)
  with_example(() => {
    for _ in 0..3 {
      asked = short_problem(edit rng)
      write_file("s.csv", paperwork.shifts_file(asked))
      write_file("v.csv", paperwork.volunteers_file(asked, edit rng))
      command = "s.csv v.csv --rest {asked.rest} --zone UTC"
      (run, without) = (run_command("{command} --gaps"), run_command(command))
      if brute_force.can_staff(asked, asked.all_shifts()) {
        expect run.exit_code == 0 and run == without
      } else {
        expect run.exit_code == 6 and run.stderr == without.stderr
        check_printed_gaps(asked, run.stdout, brute_force.best_merit(asked))
      }
    }
  })
}
