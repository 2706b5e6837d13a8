// Splits a CSV file into rows of named cells, without knowing what any column means.
import csv
import unicode
import ./naming

pub data InputError { line: Int, message: Text }

// A row's trimmed cells, by column.
pub data Row { line: Int, cells: Map<Text, Text> }

pub fn Row.cell(self, column: Str) -> Str {
  @cells.get(column) else panic("read_rows was given every column")
}

// The items of a cell that holds a list.
pub fn Row.items(self, column: Str) -> List<Str> {
  @cell(column).split(';').map(item => unicode.trim(item)).filter(item => item != "")
}

pub fn Row.error(self, column: Str, complaint: Str) -> InputError {
  @item_error(column, @cell(column), complaint)
}

pub fn Row.item_error(self, column: Str, item: Str, complaint: Str) -> InputError {
  InputError { line: @line, message: "{column}: \"{item}\" {complaint}" }
}

// Each `required` column has to be there, so that a misspelled heading can't silently lift a limit.
pub fn read_rows(text: Str, required: [Str], optional: [Str]) -> List<Row> {
  split_rows(without_marks(text), required, optional) catch csv.ParseError(e) {
    fail InputError { line: e.line, message: "{e.kind.message()}" }
  }
}

// This comes before the text is split into cells, so that a mark beside a cell's quotes goes too.
fn without_marks(text: Str) -> Text {
  var kept = ""
  for char in text.chars {
    if not is_invisible_mark(char) { kept.push_char(char) }
  }

  kept
}

// The joiners U+200C and U+200D aren't here, since some scripts need them.
fn is_invisible_mark(char: Char) -> Bool {
  char is '\u{ad}' | '\u{200b}' | '\u{2060}' | '\u{feff}'  // These say where a line may break.
    or char is '\u{61c}' | '\u{200e}' | '\u{200f}'  // The rest set the text's direction.
    or char is '\u{202a}'..='\u{202e}' | '\u{2066}'..='\u{2069}'
}

// The library's named reader would refuse a short blank row, and unused columns that share a name.
fn split_rows(text: Str, required: [Str], optional: [Str]) -> List<Row> {
  var reader = csv.reader(text, ','), rows = List<Row>()
  header = next_filled_row(edit reader) else List<Text>()
  columns = required + optional.filter(column => header.any(name => naming.key(name) == column))
  positions = columns.map(column => position_of(column, header, reader.line))
  while next_filled_row(edit reader) is some(row) {
    if row.size != header.size {
      fail csv.ParseError { line: reader.line, kind: :wrong_cell_count }
    }

    var cells = Map<Text, Text>()
    for i, column in columns { cells[column] = row[positions[i]] }
    rows.push(Row { line: reader.line, cells })
  }

  rows
}

// The trimmed cells of the next row that isn't blank.
fn next_filled_row(edit reader: csv.Reader) -> List<Text>? {
  while reader.next() {
    if reader.row.any(cell => may_join_rows(cell)) {
      fail InputError {
        line: reader.line,
        message: "a lone quote may have joined rows, since a quoted cell begins and ends with a comma or a line break",
      }
    }

    cells = reader.row.map(cell => "{unicode.trim(cell)}")
    if cells.any(cell => cell != "") { return cells }
  }

  none
}

// Two ditto marks quote all that lies between them, from the end of one cell to the start of
// another on a later row. Only a quoted cell can hold a comma or a line break.
fn may_join_rows(cell: Str) -> Bool {
  inside = unicode.trim_where(cell, char => char.is_space() and not ends_a_row(char))
  if not inside.has(',') { return false }
  chars = inside.char_list()
  chars.any(ends_a_row) and ends_a_cell(chars[0]) and ends_a_cell(chars[chars.size - 1])
}

// Unicode has more line breaks, but CSV takes those for ordinary characters.
fn ends_a_row(char: Char) -> Bool { char is '\n' | '\r' }

fn ends_a_cell(char: Char) -> Bool { char == ',' or ends_a_row(char) }

fn position_of(column: Str, header: [Text], line: Int) -> Int {
  names = header.map(name => naming.key(name))
  if names.count(name => name == column) > 1 {
    fail InputError { line, message: "two columns are called {column}" }
  }

  names.find_where(name => name == column)
    else fail InputError { line, message: "there's no column called {column}" }
}
