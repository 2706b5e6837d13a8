// These tests run the real main on a simulated machine.
import clock { FakeClock }
import random
import sim
import time
import server/scenarios { CommandResult, run_command, start_command, write_file }
import ./brute_force
import ./command/printed { read_roster }
import ./paperwork
import ./problem
import ./samples { small_problem }

const shifts: [u8] = embed "../example/shifts.csv"
const volunteers: [u8] = embed "../example/volunteers.csv"

fn with_example(scene: fn()) {
  scenarios.run(main, autostart: false, () => {
    write_file("s.csv", shifts)
    write_file("v.csv", volunteers)
    scene()
  })
}

test "it prints the fairest roster" with scenarios {
  stdout = """
    This is the fairest roster.

    Shift          When                                          Needs  Volunteers
    Kitchen        Sat 2027-03-06 08:00 to 12:00                 1-2    Ann; Cy
    Deliveries     Sat 2027-03-06 13:00 to 17:00                 1      Bo
    Night shelter  Sat 2027-03-06 22:00 to Sun 2027-03-07 06:00  1      Ann
    Front desk     Sun 2027-03-07 09:00 to 13:00                 2-3    Bo; Cy; Dee

    Volunteer  Satisfaction  Hours  Shifts
    Cy                    3   8:00  Kitchen; Front desk
    Ann                   4  12:00  Kitchen; Night shelter
    Dee                   4   4:00  Front desk
    Bo                    7   8:00  Deliveries; Front desk

    """
  with_example(() => {
    expect run_command("s.csv v.csv --rest 8h") == CommandResult { stdout }
  })
}

test "it names the shifts that can't be staffed" with scenarios {
  stdout = """
    No roster exists. These 4 shifts can't be staffed together.
    Drop any one, and the rest of them can be.

    Shift          When                                          Needs  Qualified and available
    Kitchen        Sat 2027-03-06 08:00 to 12:00                 1      Ann; Cy
    Deliveries     Sat 2027-03-06 13:00 to 17:00                 1      Bo; Cy
    Night shelter  Sat 2027-03-06 22:00 to Sun 2027-03-07 06:00  1      Ann; Bo
    Front desk     Sun 2027-03-07 09:00 to 13:00                 2      Ann; Bo; Cy; Dee

    """
  with_example(() => {
    expect run_command("s.csv v.csv --rest 24h") == CommandResult { exit_code: 1, stdout }
  })
}

test "a shift that nobody can work is named alone, and a name can't garble the terminal"
    with scenarios {
  with_example(() => {
    write_file("s.csv", concat([shifts, "Boat\u{1b}[2J,2027-03-08 09:00,10:00,sailing,1,1"]))
    stdout = """
      No roster exists. This shift can't be staffed, even on its own.

      Shift     When                           Needs  Qualified and available
      Boat\u{fffd}[2J  Mon 2027-03-08 09:00 to 10:00  1      -

      """
    stderr = "fair-shifts: s.csv: line 6: warning: no volunteer has the skill \"sailing\"\n"
    expect run_command("s.csv v.csv --rest 8h") == CommandResult { exit_code: 1, stdout, stderr }
  })
}

test "out of time, it claims neither answer" with scenarios {
  with_example(() => {
    stdout = "Time ran out before a roster was found. There may or may not be one.\n"
    expect run_command("s.csv v.csv --rest {each("8h", "24h")} --time-limit 0s")
      == CommandResult { exit_code: 4, stdout }

    // With no minimums, the empty roster is known before any search.
    write_file("s.csv", "name,start,end,skills,min,max\nx,2027-03-06 09:00,10:00,,0,1")
    write_file("v.csv", "name,skills,available,max_shifts,max_hours,preferences\nAnn,,always,,,x=1")
    cut_short = run_command("s.csv v.csv --rest 0s --time-limit 0s")
    expect cut_short.exit_code == 3
    expect cut_short.stdout.lines()[0]
      == "Time ran out. This roster keeps every rule, but there may be a fairer one."
    expect cut_short.stdout.contains("Ann") and not cut_short.stdout.contains("fairest")
  })
}

test "bad input exits with 2, and says where the mistake is" with scenarios {
  with_example(() => {
    for (arguments, message) in [
      ("x.csv v.csv --rest 8h", "x.csv: no such file or folder"),
      ("v.csv s.csv --rest 8h", "v.csv: line 1: there's no column called start"),
      ("s.csv v.csv", "--rest is needed (see --help)"),
      (
        "s.csv v.csv --rest=-1h",
        "--rest has to be a length of time, such as 250ms, 30s or 1h30m (see --help)",
      ),
      ("s.csv v.csv --rest 8h --zone Mars", "--zone: there's no time zone called Mars"),
    ] {
      expect run_command(arguments)
        == CommandResult { exit_code: 2, stderr: "fair-shifts: {message}\n" }
    }
  })
}

test "a reader that goes away ends the tool with 141" with scenarios {
  with_example(() => {
    process = start_command("s.csv v.csv --rest 8h")
    process.close_output()
    expect process.wait_for_exit(1m) == 141
  })
}

fn check_printed_roster(asked: Problem, printed: Str, fairest: [Int]) {
  [headline, shift_table, volunteer_table] =
    printed.split_text("\n\n").list() else panic("{printed}")
  expect headline == "This is the fairest roster."
  roster = read_roster(asked, shift_table, volunteer_table, fairest)
  for index, shift in asked.shifts {
    expect roster.count(schedule => schedule.has(Size(index))) >= shift.min_people
  }
}

fn check_printed_conflict(asked: Problem, printed: Str) {
  [headline, table] = printed.split_text("\n\n").list() else panic("{printed}")
  expect headline.starts_with("No roster exists.")
  rows = paperwork.rows_of(table)
  named = rows.map(row => paperwork.index_of(row[0]))
  expect not brute_force.can_staff(asked, named)
  for at, dropped in named {
    expect brute_force.can_staff(asked, named.filter(each => each != dropped))
    expect rows[at][2] == "{asked.shifts[dropped].min_people}"
    for person, volunteer in asked.volunteers {
      tireless = problem.Volunteer { ..volunteer, max_shifts: none, max_time: none }
      expect paperwork.indexes_in(rows[at][3]).has(person)
        == brute_force.schedules(asked, tireless, [dropped]).has([dropped])
    }
  }
}

test "from the files to the report, small cases agree with trying every roster" (seed: u32)
    with scenarios {
  var rng = random.new(seed)
  with_example(() => {
    for _ in 0..3 {
      asked = small_problem(edit rng)
      write_file("s.csv", paperwork.shifts_file(asked))
      write_file("v.csv", paperwork.volunteers_file(asked, edit rng))
      run = run_command("s.csv v.csv --rest {asked.rest} --zone UTC")
      if brute_force.fairest(asked) is some(fairest) {
        expect run.exit_code == 0
        check_printed_roster(asked, run.stdout, fairest)
      } else {
        expect run.exit_code == 1
        check_printed_conflict(asked, run.stdout)
      }
    }
  })
}

test "one name can't be mistaken for two people, or for nobody" with scenarios {
  with_example(() => {
    write_file("s.csv", "name,start,end,skills,min,max\nx,2027-03-06 09:00,10:00,,1,2")
    for name in ["Ann; Bo", "-"] {
      write_file(
        "v.csv",
        "name,skills,available,max_shifts,max_hours,preferences\n{name},,always,,,",
      )
      expect run_command("s.csv v.csv --rest 8h").stdout.lines()[3]
        == "x      Sat 2027-03-06 09:00 to 10:00  1-2    \"{name}\""
    }
  })
}

fn write_files(shifts_file: Str, volunteer_rows: Str) {
  write_file("shifts.csv", shifts_file)
  write_file(
    "volunteers.csv",
    "name,skills,available,max_shifts,max_hours,preferences\n{volunteer_rows}",
  )
}

// Runs main by a clock that moves 10 ms each time it's read, and logs how long that took. It leaves
// out the steps of two readings, its own first one and the one that sets the timer.
fn main_by_a_stepping_clock() -> u8 {
  with Clock = FakeClock { step: 10 } {
    start = Clock.monotonic()
    code = main()
    Log.line("took {Clock.monotonic() - start - 20ms}")
    code
  }
}

test "a search that's too long gets just the time that --time-limit gives" with scenarios {
  sim.set_max_delay(0ms)  // Otherwise, reading each file would take simulated time too.
  var shifts_file = "name,start,end,skills,min,max\n"
  first_day = time.parse("2027-03-01T00:00:00Z") else panic("it's a time")
  for day in 0..121 {
    shifts_file.add("Day {day + 1},{time.date(first_day + 24h * day)} 09:00,13:00,,1,1\n")
  }

  stdout = "Time ran out before a roster was found. There may or may not be one.\n"
  scenarios.run(main_by_a_stepping_clock, autostart: false, () => {
    write_files(shifts_file, "Ann,,always,120,,\n")
    for (option, limit) in [("--time-limit 3s", "3s"), ("--time-limit 50ms", "50ms"), ("", "30s")] {
      expect run_command("shifts.csv volunteers.csv --rest 8h --zone UTC {option}")
        == CommandResult { exit_code: 4, stdout, stderr: "took {limit}\n" }
    }
  })
}

fn run_with(options: Str, shifts_file: Str, volunteer_rows: Str) -> CommandResult {
  write_files(shifts_file, volunteer_rows)
  run_command("shifts.csv volunteers.csv --rest 8h --zone UTC {options}")
}

test "out of time with --gaps, it prints the roster so far, with any gaps" with scenarios {
  header = "name,start,end,skills,min,max\n"
  people = "Ann,,always,0,,x=-1\n-,,always,,,"
  stdout = """
    Time ran out. This roster has 1 gap, and there may be a better one.

    Shift  When                           Needs  Volunteers
    x      Sat 2027-03-06 09:00 to 10:00  1      -

    Volunteer  Satisfaction  Hours  Shifts
    Ann                   0   0:00  -
    -                     0   0:00  -

    Short shift  Priority  Gaps  Could ask
    x            normal    1     "-"; Ann

    """
  with_example(() => {
    expect run_with("--gaps --time-limit 0s", header + "x,2027-03-06 09:00,10:00,,1,1", people)
      == CommandResult { exit_code: 7, stdout }

    needs_nobody = header + "x,2027-03-06 09:00,10:00,,0,1"
    cut_short = run_with("--gaps --time-limit 0s", needs_nobody, people)
    expect cut_short.exit_code == 3
      and cut_short == run_with("--time-limit 0s", needs_nobody, people)
  })
}
