// Times and time zones, from the files to the report.
import server/scenarios
import ./running { files }

with scenarios

test "the night that the clocks go forward has an hour less of rest" {
  night = files("a,2027-03-27 20:00,23:00,,1,1\nb,2027-03-28 07:00,09:00,,1,1", "Ann,,always,,,")
  expect night.run(zone: "UTC").exit_code == 0
  expect night.run(zone: "Europe/London").exit_code == 1
}

test "a range that's written with a dash doesn't make someone available all evening" {
  supper = files("Supper,2027-03-06 19:00,20:00,,1,1", "Ann,,2027-03-06 09:00..12:00-14:00,,,")
  run = supper.run(zone: "Europe/London")
  expect run.exit_code == 2
  expect run.stderr.contains(
    `volunteers.csv: line 2: available: "2027-03-06 09:00..12:00-14:00" has a dash`
  )
}

test "a shift in the hour that happens twice says which one it's in" {
  night = files("x,2027-10-31 01:30+01:00,01:15+00:00,,1,1", "Ann,,always,,,")
  expect night.run(zone: "Europe/London").stdout.lines()[3]
    == "x      Sun 2027-10-31 01:30+01:00 to 01:15+00:00  1      Ann"
}
