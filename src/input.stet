// Reads the CSV files of shifts and volunteers. README.md describes them.
import csv
import unicode
import zone { Zone }
import ./naming
import ./problem { Priority, Score, Shift, Span, Volunteer }
import ./skills { Mention }
import ./times { TimeError }

pub data InputError { line: Int, message: Text }

// A file's shifts or volunteers, and its skills column as it was written.
pub data Sheet<T> { entries: List<T>, skills: List<Mention> }

// A row's cells, by column.
type Row { line: Int, cells: Map<Text, Text> }

type Hours = Decimal(2)

pub fn parse_shifts(text: Str, local: Zone, reads_priority: Bool = false) -> Sheet<Shift> {
  optional: List<Str> = if reads_priority { ["priority"] } else { [] }
  rows = read_rows(text, ["name", "start", "end", "skills", "min", "max"], optional)
  shifts = rows.map(row => shift_from(row, local))
  Sheet { entries: shifts, skills: rows.flat_map(row => row.mentions()) }
}

pub fn parse_volunteers(text: Str, shifts: [Shift], local: Zone) -> Sheet<Volunteer> {
  var shift_indexes = Map<Text, Int>()
  for index, shift in shifts { shift_indexes[naming.key(shift.name)] = index }
  rows = read_rows(text, ["name", "skills", "available", "max_shifts", "max_hours", "preferences"])
  volunteers = rows.map(row => Volunteer {
    name: row.cell("name"),
    skills: row.skills(),
    available: row.availability(local),
    max_shifts: if row.cell("max_shifts") == "" { none } else { row.count("max_shifts") },
    max_time: row.max_time(),
    scores: row.scores(shift_indexes),
  })

  Sheet { entries: volunteers, skills: rows.flat_map(row => row.mentions()) }
}

// Each of `columns` has to be there, so that a misspelled heading can't silently lift a limit.
fn read_rows(text: Str, columns: [Str], optional: [Str] = []) -> List<Row> {
  rows = split_rows(without_marks(text), columns, optional) catch csv.ParseError(e) {
    fail InputError { line: e.line, message: "{e.kind.message()}" }
  }

  var lines_by_name = Map<Text, Int>()
  for row in rows {
    name = naming.key(row.cell("name"))
    if name == "" {
      fail InputError { line: row.line, message: "the name is blank" }
    }

    first_line = lines_by_name.get_or_insert(name, row.line)
    if first_line != row.line { fail row.error("name", "is already on line {first_line}") }
  }

  rows
}

// This comes before the text is split into cells, so that a mark beside a cell's quotes goes too.
fn without_marks(text: Str) -> Text {
  var kept = ""
  for char in text.chars {
    if not is_invisible_mark(char) { kept.push_char(char) }
  }

  kept
}

// The joiners U+200C and U+200D aren't here, since some scripts need them.
fn is_invisible_mark(char: Char) -> Bool {
  char is '\u{ad}' | '\u{200b}' | '\u{2060}' | '\u{feff}'  // These say where a line may break.
    or char is '\u{61c}' | '\u{200e}' | '\u{200f}'  // The rest set the text's direction.
    or char is '\u{202a}'..='\u{202e}' | '\u{2066}'..='\u{2069}'
}

// The library's named reader would refuse a short blank row, and unused columns that share a name.
fn split_rows(text: Str, required: [Str], optional: [Str]) -> List<Row> {
  var reader = csv.reader(text, ','), rows = List<Row>()
  header = next_filled_row(edit reader) else List<Text>()
  columns = required + optional.filter(column => header.any(name => naming.key(name) == column))
  positions = columns.map(column => position_of(column, header, reader.line))
  while next_filled_row(edit reader) is some(row) {
    if row.size != header.size {
      fail csv.ParseError { line: reader.line, kind: :wrong_cell_count }
    }

    var cells = Map<Text, Text>()
    for i, column in columns { cells[column] = row[positions[i]] }
    rows.push(Row { line: reader.line, cells })
  }

  rows
}

// The trimmed cells of the next row that isn't blank.
fn next_filled_row(edit reader: csv.Reader) -> List<Text>? {
  while reader.next() {
    if reader.row.any(cell => may_join_rows(cell)) {
      fail InputError {
        line: reader.line,
        message: "a lone quote may have joined rows, since a quoted cell begins and ends with a comma or a line break",
      }
    }

    cells = reader.row.map(cell => "{unicode.trim(cell)}")
    if cells.any(cell => cell != "") { return cells }
  }

  none
}

// Two ditto marks quote all that lies between them, from the end of one cell to the start of
// another on a later row. Only a quoted cell can hold a comma or a line break.
fn may_join_rows(cell: Str) -> Bool {
  inside = unicode.trim_where(cell, char => char.is_space() and char is not '\n' | '\r')
  inside.has(',')
    and (inside.has('\n') or inside.has('\r'))
    and inside[0] is ',' | '\n' | '\r'
    and inside[inside.size - 1] is ',' | '\n' | '\r'
}

fn position_of(column: Str, header: [Text], line: Int) -> Int {
  names = header.map(name => naming.key(name))
  if names.count(name => name == column) > 1 {
    fail InputError { line, message: "two columns are called {column}" }
  }

  names.find_where(name => name == column)
    else fail InputError { line, message: "there's no column called {column}" }
}

fn shift_from(row: Row, local: Zone) -> Shift {
  name = row.cell("name")
  if name.has(';') {
    fail row.error("name", "can't have a semicolon, which separates preferences")
  }

  start = times.parse_moment(row.cell("start"), local) catch e {
    fail row.error("start", e.message)
  }

  time = times.span(start, times.parse_end(row.cell("end"), row.cell("start"), local)) catch e {
    fail row.error("end", if e == :ends_too_soon { "isn't after the start" } else { e.message })
  }

  (min_people, max_people) = (row.count("min"), row.count("max"))
  if min_people > max_people { fail row.error("min", "is more than max") }
  Shift { name, time, skills: row.skills(), min_people, max_people, priority: row.priority() }
}

fn Row.cell(self, column: Str) -> Str {
  @cells.get(column) else panic("read_rows was given every column")
}

fn Row.items(self, column: Str) -> List<Str> {
  @cell(column).split(';').map(item => unicode.trim(item)).filter(item => item != "")
}

fn Row.error(self, column: Str, complaint: Str) -> InputError {
  @item_error(column, @cell(column), complaint)
}

fn Row.item_error(self, column: Str, item: Str, complaint: Str) -> InputError {
  InputError { line: @line, message: "{column}: \"{item}\" {complaint}" }
}

fn Row.count(self, column: Str) -> Size {
  number = @cell(column).to_int() else fail @error(column, "should be a whole number")
  Size.of(number)
    else fail @error(column, if number < 0 { "can't be negative" } else { "is too large" })
}

fn Row.priority(self) -> Priority {
  word = naming.key(@cells.get("priority") else return :normal)
  if word == "" { return :normal }
  Priority.from_name(word) else fail @error("priority", "should be high, normal, low or blank")
}

fn Row.skills(self) -> List<Text> { @mentions().map(mention => mention.key) }

fn Row.mentions(self) -> List<Mention> {
  @items("skills").map(skill => {
    if skill.chars.any(char => char == ',' or is_line_break(char)) {
      fail @item_error(
        "skills",
        skill,
        "has a comma or a line break, but skills are separated by semicolons",
      )
    }

    Mention { key: naming.key(skill), spelling: skill, line: @line }
  })
}

fn is_line_break(char: Char) -> Bool {
  char is '\n' | '\u{b}' | '\u{c}' | '\r' | '\u{85}' | '\u{2028}' | '\u{2029}'
}

// A blank could mean either always or never, so it's refused.
fn Row.availability(self, local: Zone) -> List<Span>? {
  claim if succeeds {
    (result is none) == (naming.key(@cell("available")) == "always")
  }

  claim if succeeds and result is some(spans) {
    if naming.key(@cell("available")) == "never" {
      spans.is_empty()
    } else {
      spans == times.merged(@periods(local))
    }
  }

  word = naming.key(@cell("available"))
  if word == "always" { return none }
  if word == "never" { return List<Span>() }
  periods = @periods(local)
  if periods.is_empty() {
    fail @error("available", "should be always, never or a list of periods")
  }

  times.merged(periods)
}

fn Row.periods(self, local: Zone) -> List<Span> {
  @items("available").map(period => {
    times.parse_period(period, local) catch e { fail @item_error("available", period, e.message) }
  })
}

fn Row.max_time(self) -> Duration? {
  if @cell("max_hours") == "" { return none }
  hours = Hours.read(@cell("max_hours"))
    else fail @error("max_hours", "should be a number such as 8 or 7.25")
  if hours < 0 { fail @error("max_hours", "can't be negative") }
  micros = hours.units.checked_mul(36_000_000) else fail @error("max_hours", "is too large")
  Duration.checked_from_micros(micros) else fail @error("max_hours", "is too large")
}

fn Row.scores(self, shift_indexes: Map<Text, Int>) -> Map<Int, Score> {
  var scores = Map<Int, Score>()
  for item in @items("preferences") {
    (name, some(number)) =
      item.cut_last('=') else fail @item_error("preferences", item, "should be SHIFT=SCORE")
    shift = shift_indexes.get(naming.key(name))
      else fail @item_error("preferences", item, "names an unknown shift")
    if scores.has(shift) {
      fail @item_error("preferences", item, "scores a shift a second time")
    }

    scores[shift] = parse_score(number) else fail @item_error(
      "preferences",
      item,
      "should have a whole number from -2147483648 to 2147483647",
    )
  }

  scores
}

fn parse_score(text: Str) -> Score? { Score.of(try unicode.trim(text).to_int()) }
