// Times and time zones, from the files to the report.
import server/scenarios { CommandResult }
import ./running { files }

with scenarios

test "the night that the clocks go forward has an hour less of rest" {
  night = files("a,2027-03-27 20:00,23:00,,1,1\nb,2027-03-28 07:00,09:00,,1,1", "Ann,,always,,,")
  expect night.run(zone: "UTC").exit_code == 0
  expect night.run(zone: "Europe/London").exit_code == 1
}

test "shifts that the clocks bring too close together are named, in the run's zone" {
  shifts = """
    Evening,2027-03-27 20:00,23:00,,1,1
    Morning,2027-03-28 07:00,09:00,,1,1
    """
  people = "Ann,,always,,,"
  stdout = """
    No roster exists. These 2 shifts can't be staffed together.
    Drop any one, and the rest of them can be.

    Shift    When                           Needs  Qualified and available
    Evening  Sat 2027-03-27 20:00 to 23:00  1      Ann
    Morning  Sun 2027-03-28 07:00 to 09:00  1      Ann

    """
  expect files(shifts, people).run(zone: "Europe/London") == CommandResult { exit_code: 1, stdout }
}

test "periods that touch cover a night shift, but not if a minute is missing" {
  shifts = "Night shelter,2027-03-06 22:00,2027-03-07 06:00,,1,2"
  people = """
    Ann,,2027-03-07 00:00..06:00; 2027-03-06,,,Night shelter=1
    Bo,,2027-03-06 22:00..23:59; 2027-03-07,,,Night shelter=9
    """
  stdout = """
    This is the fairest roster.

    Shift          When                                          Needs  Volunteers
    Night shelter  Sat 2027-03-06 22:00 to Sun 2027-03-07 06:00  1-2    Ann

    Volunteer  Satisfaction  Hours  Shifts
    Bo                    0   0:00  -
    Ann                   1   8:00  Night shelter

    """
  expect files(shifts, people).run() == CommandResult { stdout }
}

test "max_hours counts quarters of an hour, and exactly the required rest is enough" {
  shifts = """
    Breakfast,2027-03-06 06:00,2027-03-06 09:15,,1,2
    Supper,2027-03-06 17:15,2027-03-06 21:15,,1,2
    """
  people = """
    Ann,,always,,7.25,Breakfast=2; Supper=3
    Bo,,always,,7,Breakfast=2; Supper=3
    """
  stdout = """
    This is the fairest roster.

    Shift      When                           Needs  Volunteers
    Breakfast  Sat 2027-03-06 06:00 to 09:15  1-2    Ann
    Supper     Sat 2027-03-06 17:15 to 21:15  1-2    Ann; Bo

    Volunteer  Satisfaction  Hours  Shifts
    Bo                    3   4:00  Supper
    Ann                   5   7:15  Breakfast; Supper

    """
  expect files(shifts, people).run() == CommandResult { stdout }
}

test "a range that's written with a dash doesn't make someone available all evening" {
  supper = files("Supper,2027-03-06 19:00,20:00,,1,1", "Ann,,2027-03-06 09:00..12:00-14:00,,,")
  run = supper.run(zone: "Europe/London")
  expect run.exit_code == 2
  expect run.stderr.contains(
    `volunteers.csv: line 2: available: "2027-03-06 09:00..12:00-14:00" has a dash`
  )
}

test "a shift in the hour that happens twice says which one it's in" {
  night = files("x,2027-10-31 01:30+01:00,01:15+00:00,,1,1", "Ann,,always,,,")
  expect night.run(zone: "Europe/London").stdout.lines()[3]
    == "x      Sun 2027-10-31 01:30+01:00 to 01:15+00:00  1      Ann"
}
