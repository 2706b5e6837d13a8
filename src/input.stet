// Works out what the columns of shifts and of volunteers mean. README.md describes them.
import unicode
import zone { Zone }
import ./csv_input { InputError, Row }
import ./naming
import ./problem { Priority, Score, Shift, Span, Volunteer }
import ./skills { Mention }
import ./times { TimeError }

// A file's shifts or volunteers, and its skills column as it was written.
pub data Sheet<T> { entries: List<T>, skills: List<Mention> }

type Hours = Decimal(2)

const micros_per_hundredth_of_an_hour = 1h.micros() / 100

pub fn parse_shifts(text: Str, local: Zone, reads_priority: Bool = false) -> Sheet<Shift> {
  optional: List<Str> = if reads_priority { ["priority"] } else { [] }
  rows = named_rows(text, ["name", "start", "end", "skills", "min", "max"], optional)
  shifts = rows.map(row => shift_from(row, local))
  Sheet { entries: shifts, skills: rows.flat_map(row => mentions_of(row)) }
}

pub fn parse_volunteers(text: Str, shifts: [Shift], local: Zone) -> Sheet<Volunteer> {
  var shift_indexes = Map<Text, Int>()
  for index, shift in shifts { shift_indexes[naming.key(shift.name)] = index }
  rows = named_rows(text, ["name", "skills", "available", "max_shifts", "max_hours", "preferences"])
  volunteers = rows.map(row => Volunteer {
    name: row.cell("name"),
    skills: skills_of(row),
    available: availability_of(row, local),
    max_shifts: if row.cell("max_shifts") == "" { none } else { count_in(row, "max_shifts") },
    max_time: max_time_of(row),
    scores: scores_of(row, shift_indexes),
  })

  Sheet { entries: volunteers, skills: rows.flat_map(row => mentions_of(row)) }
}

// The rows of a file in which each needs a name of its own.
fn named_rows(text: Str, required: [Str], optional: [Str] = []) -> List<Row> {
  rows = csv_input.read_rows(text, required, optional)
  var lines_by_name = Map<Text, Int>()
  for row in rows {
    name = naming.key(row.cell("name"))
    if name == "" {
      fail InputError { line: row.line, message: "the name is blank" }
    }

    first_line = lines_by_name.get_or_insert(name, row.line)
    if first_line != row.line { fail row.error("name", "is already on line {first_line}") }
  }

  rows
}

fn shift_from(row: Row, local: Zone) -> Shift {
  name = row.cell("name")
  if name.has(';') {
    fail row.error("name", "can't have a semicolon, which separates preferences")
  }

  start = times.parse_moment(row.cell("start"), local) catch e {
    fail row.error("start", e.message)
  }

  time = times.span(start, times.parse_end(row.cell("end"), row.cell("start"), local)) catch e {
    fail row.error("end", if e == :ends_too_soon { "isn't after the start" } else { e.message })
  }

  (min_people, max_people) = (count_in(row, "min"), count_in(row, "max"))
  if min_people > max_people { fail row.error("min", "is more than max") }
  Shift { name, time, skills: skills_of(row), min_people, max_people, priority: priority_of(row) }
}

fn count_in(row: Row, column: Str) -> Size {
  number = row.cell(column).to_int() else fail row.error(column, "should be a whole number")
  Size.of(number)
    else fail row.error(column, if number < 0 { "can't be negative" } else { "is too large" })
}

fn priority_of(row: Row) -> Priority {
  word = naming.key(row.cells.get("priority") else return :normal)
  if word == "" { return :normal }
  Priority.from_name(word) else fail row.error("priority", "should be high, normal, low or blank")
}

fn skills_of(row: Row) -> List<Text> { mentions_of(row).map(mention => mention.key) }

fn mentions_of(row: Row) -> List<Mention> {
  row.items("skills").map(skill => {
    if skill.chars.any(char => char == ',' or is_line_break(char)) {
      fail row.item_error(
        "skills",
        skill,
        "has a comma or a line break, but skills are separated by semicolons",
      )
    }

    Mention { key: naming.key(skill), spelling: skill, line: row.line }
  })
}

// Any of these could show two skills on two lines, so it takes in more than the two that end a row
// of CSV.
fn is_line_break(char: Char) -> Bool {
  char is '\n' | '\u{b}' | '\u{c}' | '\r' | '\u{85}' | '\u{2028}' | '\u{2029}'
}

// A blank could mean either always or never, so it's refused.
fn availability_of(row: Row, local: Zone) -> List<Span>? {
  claim if succeeds {
    (result is none) == (naming.key(row.cell("available")) == "always")
  }

  claim if succeeds and result is some(spans) {
    if naming.key(row.cell("available")) == "never" {
      spans.is_empty()
    } else {
      spans == times.merged(periods_of(row, local))
    }
  }

  word = naming.key(row.cell("available"))
  if word == "always" { return none }
  if word == "never" { return List<Span>() }
  periods = periods_of(row, local)
  if periods.is_empty() {
    fail row.error("available", "should be always, never or a list of periods")
  }

  times.merged(periods)
}

fn periods_of(row: Row, local: Zone) -> List<Span> {
  row.items("available").map(period => {
    times.parse_period(period, local) catch e {
      fail row.item_error("available", period, e.message)
    }
  })
}

fn max_time_of(row: Row) -> Duration? {
  if row.cell("max_hours") == "" { return none }
  hours = Hours.read(row.cell("max_hours"))
    else fail row.error("max_hours", "should be a number such as 8 or 7.25")
  if hours < 0 { fail row.error("max_hours", "can't be negative") }
  micros = hours.units.checked_mul(micros_per_hundredth_of_an_hour)
    else fail row.error("max_hours", "is too large")
  Duration.checked_from_micros(micros) else fail row.error("max_hours", "is too large")
}

fn scores_of(row: Row, shift_indexes: Map<Text, Int>) -> Map<Int, Score> {
  var scores = Map<Int, Score>()
  for item in row.items("preferences") {
    (name, some(number)) =
      item.cut_last('=') else fail row.item_error("preferences", item, "should be SHIFT=SCORE")
    shift = shift_indexes.get(naming.key(name))
      else fail row.item_error("preferences", item, "names an unknown shift")
    if scores.has(shift) {
      fail row.item_error("preferences", item, "scores a shift a second time")
    }

    scores[shift] = parse_score(number) else fail row.item_error(
      "preferences",
      item,
      "should have a whole number from -2147483648 to 2147483647",
    )
  }

  scores
}

fn parse_score(text: Str) -> Score? { Score.of(try unicode.trim(text).to_int()) }
