// Words an outcome for the coordinator.
import unicode
import zone { Zone }
import ./allocation { Outcome }
import ./gaps
import ./naming
import ./problem { Problem, Roster }
import ./rules
import ./times

pub fn render(asked: Problem, outcome: Outcome, local: Zone) -> Text {
  claim result.starts_with("This is the fairest roster.") == (outcome is :fairest(_))
  claim result.starts_with("No roster exists.") == (outcome is :impossible(_))
  claim result.starts_with("Not every shift can be staffed.") == (outcome is :best_with_gaps(_))
  claim result.starts_with("Time ran out")
    == (outcome is :out_of_time(_) | :out_of_time_with_gaps(_))

  opening = opening_of(asked, outcome)
  text = match outcome {
    :fairest(roster) | :out_of_time(some(roster)) =>
      "{opening}\n{roster_tables(asked, roster, local)}"
    :impossible(conflict) => "{opening}\n{conflict_table(asked, conflict.shifts, local)}"
    :out_of_time(none) => opening
    :best_with_gaps(roster) | :out_of_time_with_gaps(roster) => {
      "{opening}\n{tables_with_gaps(asked, roster, local)}"
    }
  }

  proof only_one_opening_fits(text, outcome)
  text
}

// What the CSV can't say: that there's no roster, that it has gaps or that time ran out.
pub fn notice_for_csv(asked: Problem, outcome: Outcome, local: Zone) -> Text {
  claim if outcome is :fairest(_) { result == "" } else { has_opening_for(result, outcome) }

  match outcome {
    :fairest(_) => ""
    :impossible(_) | :out_of_time(none) => render(asked, outcome, local)
    :out_of_time(some(_)) => opening_of(asked, outcome)
    :best_with_gaps(roster) | :out_of_time_with_gaps(roster) => {
      "{opening_of(asked, outcome)}\n{gap_table(asked, roster)}"
    }
  }
}

spec fn has_opening_for(text: [u8], outcome: Outcome) -> Bool {
  match outcome {
    :fairest(_) => text.starts_with("This is the fairest roster.")
    :impossible(_) => text.starts_with("No roster exists.")
    :best_with_gaps(_) => text.starts_with("Not every shift can be staffed.")
    :out_of_time(_) | :out_of_time_with_gaps(_) => text.starts_with("Time ran out")
  }
}

proof fn only_one_opening_fits(text: [u8], outcome: Outcome) {
  require has_opening_for(text, outcome)
  claim text.starts_with("This is the fairest roster.") == (outcome is :fairest(_))
  claim text.starts_with("No roster exists.") == (outcome is :impossible(_))
  claim text.starts_with("Not every shift can be staffed.") == (outcome is :best_with_gaps(_))
  claim text.starts_with("Time ran out") == (outcome is :out_of_time(_) | :out_of_time_with_gaps(_))

  prove if text.starts_with("No roster exists.") { text[1] == 'o' and text[2] == ' ' }
}

fn opening_of(asked: Problem, outcome: Outcome) -> Text {
  claim has_opening_for(result, outcome)

  match outcome {
    :fairest(_) => "This is the fairest roster.\n"
    :impossible(conflict) => "No roster exists. {explain(conflict.shifts)}\n"
    :out_of_time(some(_)) =>
      "Time ran out. This roster keeps every rule, but there may be a fairer one.\n"
    :out_of_time(none) => "Time ran out before a roster was found. There may or may not be one.\n"
    :best_with_gaps(roster) => {
      "Not every shift can be staffed. This is the best roster, and it has {gap_count(asked, roster)}.\n"
    }
    :out_of_time_with_gaps(roster) => {
      "Time ran out. This roster has {gap_count(asked, roster)}, and there may be a better one.\n"
    }
  }
}

fn explain(shifts: [Size]) -> Text {
  if shifts.size == 1 {
    "This shift can't be staffed, even on its own."
  } else {
    "These {shifts.size} shifts can't be staffed together.\nDrop any one, and the rest of them can be."
  }
}

fn gap_count(asked: Problem, roster: Roster) -> Text {
  total = gaps.total(asked, roster)
  if total == 1 { "1 gap" } else { "{total} gaps" }
}

fn roster_tables(asked: Problem, roster: Roster, local: Zone) -> Text {
  "{shift_table(asked, roster, local)}\n{volunteer_table(asked, roster)}"
}

fn tables_with_gaps(asked: Problem, roster: Roster, local: Zone) -> Text {
  "{roster_tables(asked, roster, local)}\n{gap_table(asked, roster)}"
}

fn shift_table(asked: Problem, roster: Roster, local: Zone) -> Text {
  crews = asked.crews_of(roster)
  var rows: List<List<Text>> = [["Shift", "When", "Needs", "Volunteers"]]
  for index in asked.in_time_order(asked.all_shifts()) {
    shift = asked.shifts[index]
    (least, most) = (shift.min_people, shift.max_people)
    needs = if least == most { "{least}" } else { "{least}-{most}" }
    crew = crews[index].map(person => asked.volunteers[person].name[..])
    rows.push([shift.name, times.format_span(shift.time, local), needs, listed(crew)])
  }

  table_text(rows)
}

// The least satisfied come first.
fn volunteer_table(asked: Problem, roster: Roster) -> Text {
  var rows = List<(Int, List<Text>)>()
  for person, volunteer in asked.volunteers {
    satisfaction = volunteer.satisfaction(roster[person])
    var worked = 0s, names = List<Str>()
    for shift in asked.in_time_order(roster[person]) {
      worked += asked.shifts[shift].time.length()
      names.push(asked.shifts[shift].name)
    }

    rows.push(
      (satisfaction, [volunteer.name, "{satisfaction}", times.format_length(worked), listed(names)])
    )
  }

  rows.sort_by(row => row.0)
  header: List<List<Text>> = [["Volunteer", "Satisfaction", "Hours", "Shifts"]]
  table_text(header + rows.map(row => row.1), [:left, :right, :right])
}

fn gap_table(asked: Problem, roster: Roster) -> Text {
  var rows: List<List<Text>> = [["Short shift", "Priority", "Gaps", "Could ask"]]
  for (index, count) in short_shifts(asked, roster) {
    shift = asked.shifts[index]
    names = could_ask(asked, roster, index).map(person => asked.volunteers[person].name[..])
    rows.push([shift.name, shift.priority.name, "{count}", listed(names)])
  }

  table_text(rows)
}

// Each shift that has gaps, and how many.
fn short_shifts(asked: Problem, roster: Roster) -> List<(Size, Int)> {
  claim every (shift, count) in result {
    shift < asked.shifts.size and count == gaps.gaps_on(asked, roster, shift) and count > 0
  }

  claim every shift in 0..asked.shifts.size {
    if gaps.gaps_on(asked, roster, shift) > 0 { result.any(row => row.0 == shift) }
  }

  counts = gaps.by_shift(asked, roster)
  asked.in_time_order(asked.all_shifts())
    .filter(shift => counts[shift] > 0)
    .map(shift => (shift, counts[shift]))
}

// Those who'd like the shift best come first.
fn could_ask(asked: Problem, roster: Roster, shift: Size) -> List<Int> {
  spec people = asked.volunteers
  claim every person in 0..roster.size {
    result.has(person) == rules.could_join(asked, people[person], roster[person], shift)
  }

  claim every i in 1..result.size {
    people[result[i - 1]].score(shift) >= people[result[i]].score(shift)
  }

  List
    .filled_by(roster.size, person => person)
    .filter(person => rules.could_join(asked, asked.volunteers[person], roster[person], shift))
    .sorted_by(person => -Int(asked.volunteers[person].score(shift)))
}

fn conflict_table(asked: Problem, shifts: [Size], local: Zone) -> Text {
  var rows: List<List<Text>> = [["Shift", "When", "Needs", "Qualified and available"]]
  for index in asked.in_time_order(shifts) {
    shift = asked.shifts[index]
    able = asked.volunteers.filter_map(volunteer => if rules.can_work(volunteer, shift) {
      volunteer.name[..]
    } else {
      none
    })

    rows.push([
      shift.name,
      times.format_span(shift.time, local),
      "{shift.min_people}",
      listed(able),
    ])
  }

  table_text(rows)
}

fn table_text(rows: [List<Text>], alignments: [unicode.Align] = []) -> Text {
  unicode.format_table(rows.map(row => row.map(cell => naming.single_spaced(cell))), alignments)
}

fn listed(names: [Str]) -> Text {
  if names.is_empty() { "-" } else { names.map(name => list_item(name)).join("; ") }
}

// Quotes a name, as CSV does, if it could be taken for several names or for none.
fn list_item(name: Str) -> Text {
  is_plain = not name.has(';') and name != "-" and not name.starts_with("\"")
  if is_plain { name } else { "\"{name.replace(`"`, `""`)}\"" }
}
