// What --csv writes, to standard output and to standard error.
import csv
import random
import server/scenarios { CommandResult }
import ../paperwork
import ../problem { Problem }
import ../samples { short_problem, small_problem }
import ./running { csv_header, files, files_for, refusal }

with scenarios

// The rows that --csv should have for a report's first table.
fn rows_for(asked: Problem, shift_table: Str) -> List<List<Text>> {
  var rows: List<List<Text>> = [["shift", "start", "end", "volunteer"]]
  for row in paperwork.rows_of(shift_table) {
    span = asked.shifts[paperwork.index_of(row[0])].time
    for person in paperwork.indexes_in(row[3]).sorted() {
      rows.push([
        row[0],
        paperwork.wall_time(span.start),
        paperwork.wall_time(span.end),
        "p{person}",
      ])
    }
  }

  rows
}

test "--csv lists the shifts by their start, and each crew in the volunteers' order" {
  shifts = """
    Night shelter,2027-03-06 22:00,2027-03-07 06:00,aid,1,1
    Kitchen,2027-03-06 08:00,2027-03-06 12:00,cook,1,2
    Deliveries,2027-03-06 08:00,2027-03-06 11:00,van,1,1
    """
  people = """
    Cy,cook,always,,,Kitchen=3
    Bo,van,always,,,Deliveries=2
    Ann,aid; cook,always,,,Kitchen=1; Night shelter=1
    """
  stdout = """
    shift,start,end,volunteer
    Kitchen,2027-03-06 08:00,2027-03-06 12:00,Cy
    Kitchen,2027-03-06 08:00,2027-03-06 12:00,Ann
    Deliveries,2027-03-06 08:00,2027-03-06 11:00,Bo
    Night shelter,2027-03-06 22:00,2027-03-07 06:00,Ann

    """
  expect files(shifts, people).run("--csv") == CommandResult { stdout }
}

test "with --csv, an empty shift or an idle person has no row, and warnings stay" {
  desk = "Desk,2027-03-06 09:00,2027-03-06 12:00,,1,1\n"
  tidying = "Tidying,2027-03-07 09:00,2027-03-07 12:00,,0,2\n"
  people = "Ann,,always,,,Desk=2; Tidying=-1\nBo,cok,never,,,"
  stdout = csv_header + "Desk,2027-03-06 09:00,2027-03-06 12:00,Ann\n"
  stderr = "fair-shifts: volunteers.csv: line 3: warning: no shift needs the skill \"cok\"\n"
  expect files(desk + tidying, people).run("--csv") == CommandResult { stdout, stderr }
  expect files(tidying, "Ann,,always,,,Tidying=-1").run("--csv")
    == CommandResult { stdout: csv_header }
}

test "if every minimum can be met, --gaps --csv prints only the rows" {
  shifts = """
    Gate,2027-03-06 09:00,2027-03-06 12:00,,1,1,low
    Bar,2027-03-06 10:00,2027-03-06 14:00,,1,1,high
    """
  people = "Ann,,always,,,Gate=9; Bar=3\nBo,,always,,,Gate=3; Bar=1"
  stdout = """
    shift,start,end,volunteer
    Gate,2027-03-06 09:00,2027-03-06 12:00,Bo
    Bar,2027-03-06 10:00,2027-03-06 14:00,Ann

    """
  expect files(shifts, people, extra_column: "priority").run("--gaps --csv")
    == CommandResult { stdout }
}

test "--csv writes names as they were read, with quotes only where they're needed" {
  shifts = "\"Gate, north\",2027-03-06 09:00,12:00,,6,6"
  cells = [
    [`"Lee, Cy"`, `"Jo ""JJ"" Day"`, "Ann; Bo", "-", "\"Dee\nSmith\"", "  Zoë "],
    ["=1+1", "007", "\"a\rb\"", "\"c\r\nd\"", "e\t\u{1b}[2J\u{2028}f", "Zoe\u{301}"],
  ][each(0..2)]
  people = cells.map(cell => "{cell},,always,,,\n").join("")
  rows = cells.map(cell => "\"Gate, north\",2027-03-06 09:00,2027-03-06 12:00,{cell.trim()}\n")
  expect files(shifts, people).run("--csv") == CommandResult { stdout: csv_header + rows.join("") }
}

test "--csv gives times in the run's zone, with an offset if they happen twice" {
  shifts = """
    Late,2027-10-30 22:00,2027-10-31 01:30+01:00,,1,1
    Early,2027-10-31 01:30+00:00,2027-10-31 08:00+02:00,,1,1
    """
  stdout = """
    shift,start,end,volunteer
    Late,2027-10-30 22:00,2027-10-31 01:30+01:00,Ann
    Early,2027-10-31 01:30+00:00,2027-10-31 06:00,Bo

    """
  people = "Ann,,always,,,Late=2\nBo,,always,,,Early=2"
  expect files(shifts, people).run("--csv", zone: "Europe/London") == CommandResult { stdout }
}

test "with --csv and no roster, the usual answer goes to standard error" {
  shifts = """
    Kitchen,2027-03-06 08:00,12:00,,1,1
    Desk,2027-03-06 13:00,17:00,,1,1
    """
  people = "Ann,,always,,,"
  stderr = files(shifts, people).run().stdout
  expect stderr.starts_with("No roster exists.")
  expect files(shifts, people).run("--csv") == CommandResult { exit_code: 1, stderr }
  expect files(shifts, people).run("--csv --time-limit 0s") == CommandResult {
    exit_code: 4,
    stderr: "Time ran out before a roster was found. There may or may not be one.\n",
  }
}

test "with --csv, a run that's refused prints no header" {
  shifts = "Kitchen,2027-03-06 08:00,12:00,,2,1"
  expect files(shifts, "Ann,,always,,,").run("--csv")
    == refusal(`shifts.csv: line 2: min: "2" is more than max`)
}

test "with --csv, a short shift has a row for each person that it does have" {
  shifts = "Gate,2027-03-06 09:00,12:00,,3,3"
  people = """
    Ann,,always,,,
    Bo,,always,0,,
    """
  stdout = csv_header + "Gate,2027-03-06 09:00,2027-03-06 12:00,Ann\n"
  stderr = """
    Not every shift can be staffed. This is the best roster, and it has 2 gaps.

    Short shift  Priority  Gaps  Could ask
    Gate         normal    2     Bo

    """
  expect files(shifts, people).run("--gaps --csv") == CommandResult { exit_code: 6, stdout, stderr }
}

test "with --csv, gaps are reported on standard error, after the warnings" {
  shifts = "Gate,2027-03-06 09:00,12:00,,3,3"
  stdout = csv_header + "Gate,2027-03-06 09:00,2027-03-06 12:00,Ann\n"
  stderr = """
    fair-shifts: volunteers.csv: line 3: warning: no shift needs the skill "cok"
    Not every shift can be staffed. This is the best roster, and it has 2 gaps.

    Short shift  Priority  Gaps  Could ask
    Gate         normal    2     Bo

    """
  expect files(shifts, "Ann,,always,,,\nBo,cok,always,0,,").run("--gaps --csv")
    == CommandResult { exit_code: 6, stdout, stderr }
}

test "with --csv, standard error says if time ran out on the roster" {
  people = "Ann,,always,,,x=1"
  without_gaps = "Time ran out. This roster keeps every rule, but there may be a fairer one.\n"
  with_gaps = """
    Time ran out. This roster has 1 gap, and there may be a better one.

    Short shift  Priority  Gaps  Could ask
    x            normal    1     Ann

    """
  expect files("x,2027-03-06 09:00,10:00,,0,1", people).run("--csv --time-limit 0s")
    == CommandResult { exit_code: 3, stdout: csv_header, stderr: without_gaps }
  expect files("x,2027-03-06 09:00,10:00,,1,1", people).run("--csv --gaps --time-limit 0s")
    == CommandResult { exit_code: 7, stdout: csv_header, stderr: with_gaps }
}

test "with --gaps --csv, running out of time with no gaps says only that" {
  shifts = "Tidying,2027-03-06 09:00,12:00,,0,1"
  people = "Ann,,always,,,Tidying=2"
  stderr = "Time ran out. This roster keeps every rule, but there may be a fairer one.\n"
  expect files(shifts, people).run("--gaps --csv --time-limit 0s")
    == CommandResult { exit_code: 3, stdout: csv_header, stderr }
}

test "--csv gives the report's roster, gaps, warnings and exit code" (seed: u32) {
  var rng = random.new(seed)
  for (asked, gaps) in [(small_problem(edit rng), ""), (short_problem(edit rng), "--gaps")] {
    given = files_for(asked, edit rng, has_priorities: gaps != "")
    (run, without) = (given.run("{gaps} --csv", asked.rest), given.run(gaps, asked.rest))
    expect run.exit_code == without.exit_code
    if without.exit_code == 1 {
      expect run.stdout == "" and run.stderr == without.stderr + without.stdout
    } else {
      parts = without.stdout.split_text("\n\n").list()
      notice = if without.exit_code == 6 { "{parts[0]}\n\n{parts[3]}" } else { "" }
      expect csv.rows(run.stdout, ',') == rows_for(asked, parts[1])
      expect run.stderr == without.stderr + notice
    }
  }
}
