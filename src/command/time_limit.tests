// When the search stops, and what the report then says.
import clock { FakeClock }
import sim
import time
import server/scenarios { CommandResult, run_command }
import ../main
import ./running { example, files }

with scenarios

// Runs main by a clock that moves 10 ms each time it's read, and logs how long that took. It leaves
// out the steps of two readings, its own first one and the one that sets the timer.
fn main_by_a_stepping_clock() -> u8 {
  with Clock = FakeClock { step: 10 } {
    start = Clock.monotonic()
    code = main.main()
    Log.line("took {Clock.monotonic() - start - 20ms}")
    code
  }
}

test "out of time, it claims neither answer" {
  stdout = "Time ran out before a roster was found. There may or may not be one.\n"
  expect example.run("--time-limit 0s", rest: each(8h, 24h), zone: none)
    == CommandResult { exit_code: 4, stdout }

  // With no minimums, the empty roster is known before any search.
  needs_nobody = files("x,2027-03-06 09:00,10:00,,0,1", "Ann,,always,,,x=1")
  cut_short = needs_nobody.run("--time-limit 0s", rest: 0s)
  expect cut_short.exit_code == 3
  expect cut_short.stdout.lines()[0]
    == "Time ran out. This roster keeps every rule, but there may be a fairer one."
  expect cut_short.stdout.contains("Ann") and not cut_short.stdout.contains("fairest")
}

test "out of time with --gaps, it prints the roster so far, with any gaps" {
  people = "Ann,,always,0,,x=-1\n-,,always,,,"
  stdout = """
    Time ran out. This roster has 1 gap, and there may be a better one.

    Shift  When                           Needs  Volunteers
    x      Sat 2027-03-06 09:00 to 10:00  1      -

    Volunteer  Satisfaction  Hours  Shifts
    Ann                   0   0:00  -
    -                     0   0:00  -

    Short shift  Priority  Gaps  Could ask
    x            normal    1     "-"; Ann

    """
  expect files("x,2027-03-06 09:00,10:00,,1,1", people).run("--gaps --time-limit 0s")
    == CommandResult { exit_code: 7, stdout }

  needs_nobody = files("x,2027-03-06 09:00,10:00,,0,1", people)
  cut_short = needs_nobody.run("--gaps --time-limit 0s")
  expect cut_short.exit_code == 3 and cut_short == needs_nobody.run("--time-limit 0s")
}

test "out of time with --gaps, those who could be asked have their names quoted" {
  shifts = "Gate,2027-03-06 09:00,12:00,,2,2"
  people = """
    Ann; Bo,,always,,,Gate=1
    -,,always,0,,Gate=4
    """
  stdout = """
    Time ran out. This roster has 2 gaps, and there may be a better one.

    Shift  When                           Needs  Volunteers
    Gate   Sat 2027-03-06 09:00 to 12:00  2      -

    Volunteer  Satisfaction  Hours  Shifts
    Ann; Bo               0   0:00  -
    -                     0   0:00  -

    Short shift  Priority  Gaps  Could ask
    Gate         normal    2     "-"; "Ann; Bo"

    """
  expect files(shifts, people).run("--gaps --time-limit 0s")
    == CommandResult { exit_code: 7, stdout }
}

test "a search that's too long gets just the time that --time-limit gives" {
  sim.set_max_delay(0ms)  // Otherwise, reading each file would take simulated time too.
  var shifts = ""
  first_day = time.parse("2027-03-01T00:00:00Z") else panic("it's a time")
  for day in 0..121 {
    shifts.add("Day {day + 1},{time.date(first_day + 24h * day)} 09:00,13:00,,1,1\n")
  }

  stdout = "Time ran out before a roster was found. There may or may not be one.\n"
  scenarios.run(main_by_a_stepping_clock, autostart: false, () => {
    files(shifts, "Ann,,always,120,,\n").write()
    for (option, limit) in [("--time-limit 3s", "3s"), ("--time-limit 50ms", "50ms"), ("", "30s")] {
      expect run_command("shifts.csv volunteers.csv --rest 8h --zone UTC {option}")
        == CommandResult { exit_code: 4, stdout, stderr: "took {limit}\n" }
    }
  })
}
