// Writes a problem's files as a coordinator might, and reads a report back. It calls none of the
// program's code. Shift 3 is called s3, and volunteer 3 is p3.
import random
import ./problem { Problem, Span }

pub const shift_header = "name,start,end,skills,min,max"
pub const volunteer_header = "name,skills,available,max_shifts,max_hours,preferences"

// The samples are on whole hours, in the first days of 1970.
pub fn wall_time(moment: Moment) -> Text {
  hour = (moment - Moment.epoch()) / 1h
  "1970-01-0{1 + hour / 24} {(hour % 24).zero_pad(2)}:00"
}

pub fn shifts_file(asked: Problem, has_priorities: Bool = false) -> Text {
  var text = "{shift_header}{if has_priorities { ",priority" } else { "" }}\n"
  for index, shift in asked.shifts {
    text.add("s{index},{wall_time(shift.time.start)},{wall_time(shift.time.end)},")
    text.add("{shift.skills.join(";")},{shift.min_people},{shift.max_people}")
    text.add(if has_priorities { ",{shift.priority.name}\n" } else { "\n" })
  }

  text
}

// Cuts the spans into periods that touch, overlap or lie inside each other, in no order.
fn scattered(spans: [Span], edit rng: random.Rng) -> Text {
  var periods = List<Text>()
  for span in spans {
    var start = span.start
    while start < span.end {
      end = min(start + 1h * (1 + rng.below(8)), span.end)
      periods.push("{wall_time(start)}..{wall_time(end)}")
      start = min(start + 1h * (1 + rng.below(8)), end)
    }
  }

  rng.shuffle(edit periods)
  if periods.is_empty() { "never" } else { periods.join("; ") }
}

pub fn volunteers_file(asked: Problem, edit rng: random.Rng) -> Text {
  var text = "{volunteer_header}\n"
  for index, volunteer in asked.volunteers {
    var scores = volunteer.scores.filter_map((shift, score) => if score != 0 {
      "S{shift}={score}"
    } else {
      none
    })

    rng.shuffle(edit scores)
    cells: List<Text> = [
      "p{index}",
      volunteer.skills.join("; ").upper_ascii(),
      if volunteer.available is some(spans) { scattered(spans, edit rng) } else { "always" },
      volunteer.max_shifts.map(limit => "{limit}") else "",
      volunteer.max_time.map(limit => "{limit / 1h}") else "",
      scores.join("; "),
    ]

    text.add("{cells.join(",")}\n")
  }

  text
}

// The cells of a printed table, without its heading.
pub fn rows_of(table: Str) -> List<List<Text>> {
  table.lines()[1..].map(line => {
    line.split_text("  ").filter(cell => cell != "").map(cell => "{cell.trim()}")
  })
}

pub fn index_of(name: Str) -> Size { Size(name[1..].to_int() else panic("{name} has no number")) }

pub fn indexes_in(cell: Str) -> List<Size> {
  if cell == "-" { [] } else { cell.split_text("; ").map(name => index_of(name)) }
}
