// Runs README.md's example, and the command lines that can go wrong. The tests of the whole command
// on other subjects are in command/.
import server/scenarios { CommandResult, run_command, start_command }
import ./command/running { example, refusal }

with scenarios

test "it prints the fairest roster" {
  stdout = """
    This is the fairest roster.

    Shift          When                                          Needs  Volunteers
    Kitchen        Sat 2027-03-06 08:00 to 12:00                 1-2    Ann; Cy
    Deliveries     Sat 2027-03-06 13:00 to 17:00                 1      Bo
    Night shelter  Sat 2027-03-06 22:00 to Sun 2027-03-07 06:00  1      Ann
    Front desk     Sun 2027-03-07 09:00 to 13:00                 2-3    Bo; Cy; Dee

    Volunteer  Satisfaction  Hours  Shifts
    Cy                    3   8:00  Kitchen; Front desk
    Ann                   4  12:00  Kitchen; Night shelter
    Dee                   4   4:00  Front desk
    Bo                    7   8:00  Deliveries; Front desk

    """
  expect example.run(zone: none) == CommandResult { stdout }
}

test "it names the shifts that can't be staffed" {
  stdout = """
    No roster exists. These 4 shifts can't be staffed together.
    Drop any one, and the rest of them can be.

    Shift          When                                          Needs  Qualified and available
    Kitchen        Sat 2027-03-06 08:00 to 12:00                 1      Ann; Cy
    Deliveries     Sat 2027-03-06 13:00 to 17:00                 1      Bo; Cy
    Night shelter  Sat 2027-03-06 22:00 to Sun 2027-03-07 06:00  1      Ann; Bo
    Front desk     Sun 2027-03-07 09:00 to 13:00                 2      Ann; Bo; Cy; Dee

    """
  expect example.run(rest: 24h, zone: none) == CommandResult { exit_code: 1, stdout }
}

test "bad input exits with 2, and says where the mistake is" {
  example.on_machine(() => {
    for (arguments, message) in [
      ("x.csv volunteers.csv --rest 8h", "x.csv: no such file or folder"),
      (
        "volunteers.csv shifts.csv --rest 8h",
        "volunteers.csv: line 1: there's no column called start",
      ),
      ("shifts.csv volunteers.csv", "--rest is needed (see --help)"),
      (
        "shifts.csv volunteers.csv --rest=-1h",
        "--rest has to be a length of time, such as 250ms, 30s or 1h30m (see --help)",
      ),
      (
        "shifts.csv volunteers.csv --rest 8h --zone Mars",
        "--zone: there's no time zone called Mars",
      ),
    ] {
      expect run_command(arguments) == refusal(message)
    }
  })
}

test "a reader that goes away ends the tool with 141" {
  example.on_machine(() => {
    process = start_command("shifts.csv volunteers.csv --rest 8h")
    process.close_output()
    expect process.wait_for_exit(1m) == 141
  })
}
