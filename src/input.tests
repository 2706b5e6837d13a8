import random
import ./paperwork
import ./samples { hours, small_problem }

const shift_header = paperwork.shift_header + "\n"
const volunteer_header = paperwork.volunteer_header + "\n"
const two_shifts = """
  \u{feff}Name, Max, Min, Start, End, Skills, Notes
  Café,3,2,1970-01-01 09:00,12:00, First Aid ; van;,bring keys
  ,,,,,,
  "a=b, late",1,0,1970-01-01 22:00,1970-01-02 06:00,,
  """

fn volunteers(rows: Str) -> List<Volunteer> {
  parse_volunteers(
    volunteer_header + rows,
    parse_shifts(two_shifts, Zone.new_utc()).entries,
    Zone.new_utc(),
  ).entries
}

fn shift_error(text: Str) -> Text {
  _ = parse_shifts(text, Zone.new_utc()) catch e { return "{e.line}: {e.message}" }
  "accepted"
}

fn volunteer_error(rows: Str) -> Text {
  _ = volunteers(rows) catch e { return "{e.line}: {e.message}" }
  "accepted"
}

test "shifts are read as a spreadsheet saves them" {
  expect parse_shifts(two_shifts, Zone.new_utc()).entries == [
    Shift {
      name: "Café",
      time: hours(9, 12),
      skills: ["first aid", "van"],
      min_people: 2,
      max_people: 3,
    },
    Shift { name: "a=b, late", time: hours(22, 30), skills: [], min_people: 0, max_people: 1 },
  ]
}

test "columns that aren't used may share a heading" {
  expect shift_error("name,start,end,notes,skills,min,max,Notes\na,2027-03-06 09:00,10:00,x,,1,1,y")
    == "accepted"
}

test "blank rows are skipped, even above the header or with too few cells" {
  expect shift_error(each(",,,,,\n" + shift_header, shift_header + " \n", shift_header + ",,"))
    == "accepted"
}

// Adds columns that aren't used, shuffles the columns, and puts blank rows anywhere.
fn cluttered(file: Str, edit rng: random.Rng) -> Text {
  extras: List<Text> = List.filled_by(rng.below(4), _ => ["", "notes", " Notes"][rng.below(3)])
  rows = file.lines().map(line => line.split(',').map(cell => "{cell}") + extras)
  var order = List.filled_by(rows[0].size, column => column), lines = List<Text>()
  rng.shuffle(edit order)
  for row in rows { lines.push(order.map(column => row[column][..]).join(",")) }
  for _ in 0..rng.below(4) {
    blank = List.filled(1 + rng.below(12), ["", " ", "\t", `""`][rng.below(4)]).join(",")
    lines.insert(rng.below(lines.size + 1), blank)
  }

  lines.join(["\n", "\r\n"][rng.below(2)])
}

test "blank rows, other columns and the columns' order make no difference" (seed: u32) {
  var rng = random.new(seed)
  (asked, utc) = (small_problem(edit rng), Zone.new_utc())
  shifts_file = paperwork.shifts_file(asked)
  volunteers_file = paperwork.volunteers_file(asked, edit rng)
  shifts = parse_shifts(shifts_file, utc).entries
  expect parse_shifts(cluttered(shifts_file, edit rng), utc).entries == shifts
  expect parse_volunteers(cluttered(volunteers_file, edit rng), shifts, utc).entries
    == parse_volunteers(volunteers_file, shifts, utc).entries
}

test "volunteers are read, with their periods joined" {
  expect volunteers(`Ann,VAN,1970-01-02; 1970-01-01 09:00..24:00,2,7.25,"CAFÉ = 5; a=b, late=-2"`)
    == [
      Volunteer {
        name: "Ann",
        skills: ["van"],
        available: [hours(9, 48)],
        max_shifts: 2,
        max_time: 7h + 15m,
        scores: Map.of_pairs([(0, Score(5)), (1, Score(-2))]),
      },
    ]

  [free, away] = volunteers("Bo,,Always,,,\nCy,,never,0,0,") else panic("there are two rows")
  expect free == Volunteer { ..samples.volunteer(), name: "Bo" }
  expect away == Volunteer { ..free, name: "Cy", available: [], max_shifts: 0, max_time: 0s }
}

test "a gap of one minute is kept, whatever the order of the periods" {
  periods = "1970-01-01 12:01..13:00; 1970-01-01 10:00..11:00; 1970-01-01 09:00..12:00"
  expect volunteers("Ann,,{periods},,,")[0].available
    == [hours(9, 12), Span { ..hours(12, 13), start: Moment.epoch() + 12h + 1m }]
}

test "an end with no date is on the day that's written in the start" {
  [late] = parse_shifts(
    shift_header + "a,1970-01-01T22:00:00-05:00,23:00:00-05:00,,1,1",
    Zone.new_utc(),
  ).entries else panic("there's one row")
  expect late.time == hours(27, 28)
  expect volunteers("Ann,,1970-01-02 01:00+05:00..03:00+05:00,,,")[0].available == [hours(20, 22)]
}

test "an end with no date or offset is refused after a start from another zone" {
  expect shift_error(shift_header + "a,2027-03-06 09:00+05:00,17:00,,1,1")
    == `2: end: "17:00" needs an offset at its end, since the start has another zone's`
}

test "a mistake in the shifts is refused, with its line" {
  expect shift_error("") == "1: there's no column called name"
  expect shift_error("name,start,end,skill,min,max") == "1: there's no column called skills"
  expect shift_error(",,\nname,start,end,skills,min,max, Min") == "2: two columns are called min"
  for (rows, message) in [
    ("a,2027-03-06 09:00,10:00,,1,1,", "2: a row has a different number of cells than the header"),
    ("a,2027-03-06 09:00,10:00,,1", "2: a row has a different number of cells than the header"),
    (" ,2027-03-06 09:00,10:00,,1,1", "2: the name is blank"),
    ("a,2027-03-06 09:00,10:00,,1,1\n\nA,,,,,", `4: name: "A" is already on line 2`),
    ("a;b,,,,,", `2: name: "a;b" can't have a semicolon, which separates preferences`),
    ("a,9am,10:00,,1,1", `2: start: "9am" should be a date and time such as 2027-03-06 09:00`),
    ("a,2027-03-06 22:00,06:00,,1,1", `2: end: "06:00" isn't after the start`),
    ("a,2027-03-06 09:00,10:00,,2,1", `2: min: "2" is more than max`),
    ("a,2027-03-06 09:00,10:00,,-1,1", `2: min: "-1" can't be negative`),
    ("a,2027-03-06 09:00,10:00,,1,", `2: max: "" should be a whole number`),
  ] {
    expect shift_error(shift_header + rows) == message
  }
}

test volunteer_error {
  "Ann,,,,,"                       => `2: available: "" should be always, never or a list of periods`
  "Ann,,2027-03-07..2027-03-06,,," => `2: available: "2027-03-07..2027-03-06" has to end after it starts`
  "Ann,,always,1.5,,"              => `2: max_shifts: "1.5" should be a whole number`
  "Ann,,always,,8h,"               => `2: max_hours: "8h" should be a number such as 8 or 7.25`
  "Ann,,always,,-1,"               => `2: max_hours: "-1" can't be negative`
  "Ann,,always,,99999999999,"      => `2: max_hours: "99999999999" is too large`
  "Ann,,always,,,café"             => `2: preferences: "café" should be SHIFT=SCORE`
  "Ann,,always,,,cafe=1"           => `2: preferences: "cafe=1" names an unknown shift`
  "Ann,,always,,,café=1;Café=1"    => `2: preferences: "Café=1" scores a shift a second time`
  "Ann,,always,,,café=2147483648"  => `2: preferences: "café=2147483648" should have a whole number from -2147483648 to 2147483647`
}

// What each file makes of this cell of skills, or none if it's refused.
fn skills_read_from(cell: Str) -> (List<Text>?, List<Text>?) {
  shifts_file = "{shift_header}a,2027-03-06 09:00,10:00,\"{cell}\",1,1"
  needed: List<Text>? = {
    parse_shifts(shifts_file, Zone.new_utc()).entries[0].skills
  } catch _ {
    none
  }

  offered: List<Text>? = { volunteers("Ann,\"{cell}\",always,,,")[0].skills } catch _ { none }
  (needed, offered)
}

test "two skills are read as two or refused, however they're separated" {
  breaks = ["\n", "\r", "\r\n", "\u{b}", "\u{c}", "\u{85}", "\u{2028}", "\u{2029}"]
  for first in breaks[..] + [";", ","] {
    for second in breaks[..] + [";", ",", " ", "\t", ""] {
      for gap in [first + second, second + first, first + second + first] {
        is_clear = gap.has(';') and not gap.has(',')
        expected: List<Text>? = if is_clear { ["first aid", "van"] } else { none }
        expect skills_read_from("first aid{gap}van") == (expected, expected)
      }
    }
  }
}

// The invisible marks that README.md lists, written out apart from the code's.
const marks = "\u{ad}\u{61c}\u{200b}\u{200e}\u{200f}\u{202a}\u{202b}\u{202c}\u{202d}\u{202e}"
  + "\u{2060}\u{2066}\u{2067}\u{2068}\u{2069}\u{feff}"

fn with_marks(file: Str, edit rng: random.Rng) -> Text {
  choices = marks.char_list()
  var marked = ""
  for char in file.chars {
    while rng.chance(0.2) { marked.push_char(choices[rng.below(choices.size)]) }
    marked.push_char(char)
  }

  marked
}

test "invisible marks make no difference, wherever they are" (seed: u32) {
  var rng = random.new(seed)
  (asked, utc) = (small_problem(edit rng), Zone.new_utc())
  shifts_file = cluttered(paperwork.shifts_file(asked), edit rng)
  volunteers_file = cluttered(paperwork.volunteers_file(asked, edit rng), edit rng)
  shifts = parse_shifts(shifts_file, utc)
  expect parse_shifts(with_marks(shifts_file, edit rng), utc) == shifts
  expect parse_volunteers(with_marks(volunteers_file, edit rng), shifts.entries, utc)
    == parse_volunteers(volunteers_file, shifts.entries, utc)

  // These have quotes, spaces to trim and mistakes.
  expect parse_shifts(with_marks(two_shifts, edit rng), utc) == parse_shifts(two_shifts, utc)
  for rows in ["Zoe\u{308},,always,,,\n Zoë ,,never,,,", " ,van,always,,,", "Ann,\"a\nb\",,,,"] {
    expect volunteer_error(rows) != "accepted"
    expect volunteer_error(with_marks(rows, edit rng)) == volunteer_error(rows)
  }
}

test "of all the characters, a name loses just the marks" {
  var written = "", kept = ""
  for code in 0..0x11_0000 {
    char = Char.of(u32(code)) else continue
    written.push_char(char)
    if not marks.chars.any(mark => mark == char) { kept.push_char(char) }
  }

  is_as_expected = volunteers("\"{written.replace(`"`, `""`)}\",,always,,,")[0].name == kept
  expect is_as_expected  // A comparison here would print megabytes.
}

test "names that differ by a joiner are different names" {
  expect volunteers("ab,,always,,,\na\u{200c}b,,always,,,\na\u{200d}b,,always,,,").size == 3
}

// Reads a shift for each of these rows of extra cells.
fn priorities(headings: Str, rows: [Str], reads_priority: Bool = true) -> Text {
  var text = "{paperwork.shift_header},{headings}\n"
  for index, cells in rows { text.add("s{index},2027-03-06 09:00,10:00,,0,1,{cells}\n") }
  sheet = parse_shifts(text, Zone.new_utc(), reads_priority) catch e {
    return "{e.line}: {e.message}"
  }

  sheet.entries.map(shift => shift.priority.name).join(" ")
}

test "a priority may be in any case, and a blank or no column means normal" {
  expect priorities(" Priority", ["high", "HIGH", " Low ", "nor\u{200b}mal", "", " "])
    == "high high low normal normal normal"
  expect priorities("priorty", ["high", "urgent"]) == "normal normal"
}

test "another priority, or a second such column, is refused" {
  word = each("urgent", "hi", "1", "high; low", "-")
  expect priorities("priority", ["low", word])
    == "3: priority: \"{word}\" should be high, normal, low or blank"
  expect priorities("priority,PRIORITY", ["low,low"]) == "1: two columns are called priority"
}

test "priorities are ignored unless they're asked for" {
  expect priorities("priority,priority", ["high,low", "urgent,"], reads_priority: false)
    == "normal normal"
}

// Types a ditto mark in place of two cells below the header, which are most often in one column.
fn with_ditto_marks(file: Str, edit rng: random.Rng) -> Text {
  var rows = file.lines().map(line => line.split(',').map(cell => "{cell}"))
  header = rows.find_where(row => row.has("name")) else panic("there's a header")
  if header == rows.size - 1 { return file }
  column = rng.below(rows[header].size)
  for _ in 0..2 {
    edit row = rows[header + 1 + rng.below(rows.size - header - 1)]
    at = if rng.chance(0.8) and column < row.size { column } else { rng.below(row.size) }
    spaces = ["", "", "", " ", "\t", "\u{a0} ", "\u{200e}"]
    row[at] = "{spaces[rng.below(spaces.size)]}\"{spaces[rng.below(spaces.size)]}"
  }

  rows.map(row => row.join(",")).join(["\n", "\r\n"][rng.below(2)])
}

test "wherever two ditto marks are, the file is refused or every row is read" (seed: u32) {
  var rng = random.new(seed)
  (asked, utc) = (small_problem(edit rng), Zone.new_utc())
  shifts = parse_shifts(paperwork.shifts_file(asked), utc).entries
  for _ in 0..20 {
    shifts_file = with_ditto_marks(cluttered(paperwork.shifts_file(asked), edit rng), edit rng)
    people = cluttered(paperwork.volunteers_file(asked, edit rng), edit rng)
    volunteers_file = with_ditto_marks(people, edit rng)
    shifts_read: Int? = { parse_shifts(shifts_file, utc).entries.size } catch _ { none }
    people_read: Int? = {
      parse_volunteers(volunteers_file, shifts, utc).entries.size
    } catch _ {
      none
    }

    expect shifts_read is none or shifts_read == asked.shifts.size
    expect people_read is none or people_read == asked.volunteers.size
  }
}

test "a cell is taken for joined rows just when its ends and its contents both suggest it" {
  ends = [",", "\n", "\r", " ,", "\t\u{a0}\r\n ", "x", " x", "\u{2028}x"]
  for i, first in ends {
    for j, last in ends {
      for middle in ["", "x", ",x", "x\n", ",\r"] {
        cell = "{first}{middle}{last}"
        is_joined = i < 5 and j < 5 and cell.has(',') and (cell.has('\n') or cell.has('\r'))
        heading = shift_error("\n{paperwork.shift_header},\"{cell}\"")
        expect heading.starts_with(if is_joined { "2: a lone quote may" } else { "accepted" })
      }
    }
  }
}
