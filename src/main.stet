// fair-shifts SHIFTS VOLUNTEERS --rest 8h
import cli
import io
import system
import tzdata
import zone { Zone }
import ./allocation { Outcome }
import ./csv_input { InputError }
import ./csv_output
import ./effort { Deadline, Timer }
import ./input
import ./problem { Problem }
import ./report
import ./skills { Mention }

// Assigns volunteers to shifts as fairly as possible, or names shifts that can't all be staffed.
data Options {
  shifts: cli.File,  // a CSV file with name, start, end, skills, min and max
  volunteers: cli.File,  // one with name, skills, available, max_shifts, max_hours and preferences
  rest: Duration,  // the least time between one person's shifts, such as 8h or 0s
  gaps: Bool,  // let shifts fall below their minimums, and go by their priority column
  csv: Bool,  // print the roster as CSV, in place of the report
  time_limit: Duration = 30s,  // how long to search
  zone: Text?,  // the files' time zone, such as Europe/London, if not this computer's
}

Options is cli.Cli { shifts as "SHIFTS", volunteers as "VOLUNTEERS" }

type BadInput { message: Text }

const bad_input_code: u8 = 2
const lost_output_code: u8 = 5

table exit_code(outcome: Outcome) -> u8 {
  :fairest(_)               => 0
  :impossible(_)            => 1
  :out_of_time(some(_))     => 3
  :out_of_time(none)        => 4
  :best_with_gaps(_)        => 6
  :out_of_time_with_gaps(_) => 7
}

fn find_zone(name: Text?) -> Zone {
  if name is some(given) {
    return tzdata.load(given)
      else fail BadInput { message: "--zone: there's no time zone called {given}" }
  }

  zone.local(system.time_zone()) catch e { fail BadInput { message: "{e}. Name one with --zone" } }
}

fn parse_file<T: Owned>(file: cli.File, parse: fn(Str) -> T fails InputError) -> T {
  text = io.read_text(file.path()) catch e { fail BadInput { message: "{e.unquoted()}" } }
  parse(text) catch e {
    fail BadInput { message: "{file.text()}: line {e.line}: {e.message}" }
  }
}

fn warnings_about(file: cli.File, complaint: Str, mentions: [Mention]) -> List<Text> {
  mentions.map(mention => {
    "{file.text()}: line {mention.line}: warning: {complaint} the skill \"{mention.spelling}\""
  })
}

// Returns the problem, its time zone and any warnings about the files.
fn load(options: Options) -> (Problem, Zone, List<Text>) {
  claim if succeeds { result.0.rest == options.rest }

  local = find_zone(options.zone)
  shifts = parse_file(
    options.shifts,
    text => input.parse_shifts(text, local, reads_priority: options.gaps),
  )
  volunteers =
    parse_file(options.volunteers, text => input.parse_volunteers(text, shifts.entries, local))
  lacking = skills.unmatched(shifts.skills, volunteers.skills)
  unneeded = skills.unmatched(volunteers.skills, shifts.skills)
  warnings = warnings_about(options.shifts, "no volunteer has", lacking)
    + warnings_about(options.volunteers, "no shift needs", unneeded)
  asked = Problem { shifts: shifts.entries, volunteers: volunteers.entries, rest: options.rest }

  (asked, local, warnings)
}

fn warn(warnings: [Text]) {
  for warning in warnings { Log.line("fair-shifts: {system.unquoted_line(warning)}") }
}

fn main() -> u8 {
  // The search gets the problem that was read, and the report and the exit code get its outcome.
  claim before allocation.allocate(given, _) {
    last load returned loaded and identical(loaded.0, given)
  }

  claim before report.render(given, shown, _) {
    last allocation.allocate(solved, _) returned found
      and identical(solved, given)
      and identical(found, shown)
  }

  claim before csv_output.render(given, shown, _) {
    last allocation.allocate(solved, _) returned found
      and identical(solved, given)
      and identical(found, shown)
  }

  // Gaps are allowed just when --gaps is given.
  claim before allocation.allocate(_, allows_gaps) {
    last cli.read<Options> returned options and allows_gaps == options.gaps
  }

  // There's no CSV until what it leaves out has been sent to standard error.
  claim before csv_output.render(given, shown, _) {
    last report.notice_for_csv(about, told, _) returned notice
      and identical(about, given)
      and identical(told, shown)
      and Stderr.write(notice) called
  }

  // The codes are written out as README.md gives them, so that a wrong constant can't pass.
  claim every allocation.allocate(_, _) returned found {
    result == 5
      or ((result == 0) == (found is :fairest(_))
        and (result == 1) == (found is :impossible(_))
        and (result == 3) == (found is :out_of_time(some(_)))
        and (result == 4) == (found is :out_of_time(none))
        and (result == 6) == (found is :best_with_gaps(_))
        and (result == 7) == (found is :out_of_time_with_gaps(_)))
  }

  // A mistake in a file is never taken for an answer.
  claim if load failed { result == 2 }

  // The search's timer is set once, for just the time that --time-limit gives.
  claim before Deadline.after(limit) {
    last cli.read<Options> returned options and limit == options.time_limit
  }

  claim before allocation.allocate(_, _) { Deadline.after.calls.size == 1 }

  // The warnings don't wait for the search, and a run that's refused has none.
  claim before allocation.allocate(_, _) { last load returned loaded and warn(loaded.2) returned _ }

  claim if load failed { warn never called }

  options = cli.read<Options>("fair-shifts") catch e { return cli.report(e) }
  (asked, local, warnings) = load(options) catch e {
    return io.report(bad_input_code, "fair-shifts: {system.unquoted_line(e.message)}")
  }

  warn(warnings)
  outcome = with Timer = Deadline.after(options.time_limit) {
    allocation.allocate(asked, options.gaps)
  }

  answer = if options.csv {
    // This comes first, since a reader that stops early ends the program. If it can't be written,
    // the exit code still says what was found.
    _ = Stderr.write(report.notice_for_csv(asked, outcome, local))
    csv_output.render(asked, outcome, local)
  } else {
    report.render(asked, outcome, local)
  }

  io.with_stdout(add => add(answer)) catch e {
    return io.report(lost_output_code, "fair-shifts: the output is incomplete: {e}")
  }

  exit_code(outcome)
}
