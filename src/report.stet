// Words an outcome for the coordinator.
part proofs/report

import csv
import unicode
import zone { Zone }
import ./allocation { Outcome }
import ./gaps
import ./naming
import ./problem { Problem, Roster, Shift, Volunteer }
import ./rules
import ./times

pub fn render(asked: Problem, outcome: Outcome, local: Zone) -> Text {
  claim has_opening_for(result, outcome)
  claim result.starts_with("This is the fairest roster.") == (outcome is :fairest(_))
  claim result.starts_with("No roster exists.") == (outcome is :impossible(_))
  claim result.starts_with("Not every shift can be staffed.") == (outcome is :best_with_gaps(_))
  claim result.starts_with("Time ran out")
    == (outcome is :out_of_time(_) | :out_of_time_with_gaps(_))

  opening = opening_of(asked, outcome)
  text = match outcome {
    :fairest(roster) | :out_of_time(some(roster)) =>
      "{opening}\n{roster_tables(asked, roster, local)}"
    :impossible(conflict) => "{opening}\n{conflict_table(asked, conflict.shifts, local)}"
    :out_of_time(none) => opening
    :best_with_gaps(roster) | :out_of_time_with_gaps(roster) => {
      "{opening}\n{tables_with_gaps(asked, roster, local)}"
    }
  }

  proof only_one_opening_fits(text, outcome)
  text
}

// The roster for a spreadsheet, or nothing if there's no roster.
pub fn render_csv(asked: Problem, outcome: Outcome, local: Zone) -> Text {
  claim (result == "") == (outcome is :impossible(_) | :out_of_time(none))
  claim if outcome is :fairest(found)
      | :out_of_time(some(found))
      | :best_with_gaps(found)
      | :out_of_time_with_gaps(found) {
    csv.rows(result, ',') == csv_rows(asked, found, local)
  }

  roster = outcome.roster() else return ""
  csv_text(csv_rows(asked, roster, local))
}

// What the CSV can't say: that there's no roster, that it has gaps or that time ran out.
pub fn notice_for_csv(asked: Problem, outcome: Outcome, local: Zone) -> Text {
  claim if outcome is :fairest(_) { result == "" } else { has_opening_for(result, outcome) }

  match outcome {
    :fairest(_) => ""
    :impossible(_) | :out_of_time(none) => render(asked, outcome, local)
    :out_of_time(some(_)) => opening_of(asked, outcome)
    :best_with_gaps(roster) | :out_of_time_with_gaps(roster) => {
      "{opening_of(asked, outcome)}\n{gap_table(asked, roster)}"
    }
  }
}

spec fn has_opening_for(text: [u8], outcome: Outcome) -> Bool {
  match outcome {
    :fairest(_) => text.starts_with("This is the fairest roster.")
    :impossible(_) => text.starts_with("No roster exists.")
    :best_with_gaps(_) => text.starts_with("Not every shift can be staffed.")
    :out_of_time(_) | :out_of_time_with_gaps(_) => text.starts_with("Time ran out")
  }
}

fn opening_of(asked: Problem, outcome: Outcome) -> Text {
  claim has_opening_for(result, outcome)

  match outcome {
    :fairest(_) => "This is the fairest roster.\n"
    :impossible(conflict) => "No roster exists. {explain(conflict.shifts)}\n"
    :out_of_time(some(_)) =>
      "Time ran out. This roster keeps every rule, but there may be a fairer one.\n"
    :out_of_time(none) => "Time ran out before a roster was found. There may or may not be one.\n"
    :best_with_gaps(roster) => {
      "Not every shift can be staffed. This is the best roster, and it has {gap_count(asked, roster)}.\n"
    }
    :out_of_time_with_gaps(roster) => {
      "Time ran out. This roster has {gap_count(asked, roster)}, and there may be a better one.\n"
    }
  }
}

fn explain(shifts: [Size]) -> Text {
  if shifts.size == 1 {
    "This shift can't be staffed, even on its own."
  } else {
    "These {shifts.size} shifts can't be staffed together.\nDrop any one, and the rest of them can be."
  }
}

fn gap_count(asked: Problem, roster: Roster) -> Text {
  total = gaps.total(asked, roster)
  if total == 1 { "1 gap" } else { "{total} gaps" }
}

fn roster_tables(asked: Problem, roster: Roster, local: Zone) -> Text {
  "{shift_table(asked, roster, local)}\n{volunteer_table(asked, roster)}"
}

fn tables_with_gaps(asked: Problem, roster: Roster, local: Zone) -> Text {
  "{roster_tables(asked, roster, local)}\n{gap_table(asked, roster)}"
}

fn in_time_order(asked: Problem, shifts: [Size]) -> List<Size> {
  claim is_permutation(result, shifts)

  shifts.sorted_by(shift => asked.shifts[shift].time.start)
}

// Who is on each shift, by their indexes.
fn crews_of(asked: Problem, roster: Roster) -> List<List<Int>> {
  claim result.size == asked.shifts.size
  claim every shift in 0..result.size {
    result[shift] == range_list(0, roster.size).filter(person => roster[person].has(Size(shift)))
  }

  var crews = List.filled(asked.shifts.size, List<Int>())
  for person, schedule in roster {
    for at, shift in schedule {
      invariant every each in 0..crews.size {
        crews[each]
          == range_list(0, person).filter(other => roster[other].has(Size(each)))
            + if schedule[..at].has(Size(each)) { [person] } else { [] }
      }

      if not schedule[..at].has(shift) { crews[shift].push(person) }
    }
  }

  crews
}

fn shift_table(asked: Problem, roster: Roster, local: Zone) -> Text {
  crews = crews_of(asked, roster)
  var rows: List<List<Text>> = [["Shift", "When", "Needs", "Volunteers"]]
  for index in in_time_order(asked, asked.all_shifts()) {
    shift = asked.shifts[index]
    (least, most) = (shift.min_people, shift.max_people)
    needs = if least == most { "{least}" } else { "{least}-{most}" }
    crew = crews[index].map(person => asked.volunteers[person].name[..])
    rows.push([shift.name, times.format_span(shift.time, local), needs, listed(crew)])
  }

  table_text(rows)
}

fn csv_rows(asked: Problem, roster: Roster, local: Zone) -> List<List<Text>> {
  spec filled = places(asked, roster)
  claim result.size == 1 + filled.size, every row in result { row.size == 4 }
  claim every i in 0..filled.size {
    (row, shift) = (result[i + 1], asked.shifts[filled[i].0])
    row[0] == shift.name
      and row[1] == times.format_with_date(shift.time.start, local)
      and row[2] == times.format_with_date(shift.time.end, local)
      and row[3] == asked.volunteers[filled[i].1].name
  }

  header: List<List<Text>> = [["shift", "start", "end", "volunteer"]]
  header + places(asked, roster)
    .map(((shift, person)) => csv_row(asked.shifts[shift], asked.volunteers[person], local))
}

// Each shift with each person who's on it, by their indexes.
fn places(asked: Problem, roster: Roster) -> List<(Size, Int)> {
  claim every (shift, person) in result {
    shift < asked.shifts.size and 0 <= person < roster.size and roster[person].has(shift)
  }

  claim every shift in 0..asked.shifts.size {
    every person in 0..roster.size {
      if roster[person].has(Size(shift)) { result.count_of((Size(shift), person)) == 1 }
    }
  }

  crews = crews_of(asked, roster)
  order = in_time_order(asked, asked.all_shifts())
  prove every shift in 0..crews.size {
    every person in 0..roster.size {
      if roster[person].has(Size(shift)) {
        paired(order, crews).count_of((Size(shift), person)) == 1
      }
    }
  } by {
    index_is_listed_once(asked.all_shifts(), Size(shift))
    person_is_in_crew_once(roster, roster.size, Size(shift), person)
    pair_is_listed_as_often_as_its_shift(order, crews, Size(shift), person)
  }

  order.flat_map(shift => crews[shift].map(person => (shift, person)))
}

fn csv_row(shift: Shift, volunteer: Volunteer, local: Zone) -> List<Text> {
  start = times.format_with_date(shift.time.start, local)
  end = times.format_with_date(shift.time.end, local)
  [shift.name, start, end, volunteer.name]
}

// The library's writer for people would alter a name that looks like a formula or a number.
fn csv_text(rows: [List<Text>]) -> Text {
  proved require csv.has_valid_row_sizes(rows)
  claim csv.rows(result, ',') == rows

  var writer = csv.Writer.for_programs(',', line_ending: :lf)
  for at, row in rows {
    invariant not writer.escapes_formulas() and writer.separator_byte() == ','
    invariant csv.is_written_table(writer.pending_text(), rows[..at], ',', false)

    spec earlier = writer.pending_text()
    writer.write_row(row)
    proof csv.written_table_grows(writer.pending_text(), earlier, rows, at, writer)
  }

  proof csv.written_table_reads_back(writer.pending_text(), rows, ',', false)
  writer.take_text()
}

// The least satisfied come first.
fn volunteer_table(asked: Problem, roster: Roster) -> Text {
  var rows = List<(Int, List<Text>)>()
  for person, volunteer in asked.volunteers {
    satisfaction = volunteer.satisfaction(roster[person])
    var worked = 0s, names = List<Str>()
    for shift in in_time_order(asked, roster[person]) {
      worked += asked.shifts[shift].time.length()
      names.push(asked.shifts[shift].name)
    }

    rows.push(
      (satisfaction, [volunteer.name, "{satisfaction}", times.format_length(worked), listed(names)])
    )
  }

  rows.sort_by(row => row.0)
  header: List<List<Text>> = [["Volunteer", "Satisfaction", "Hours", "Shifts"]]
  table_text(header + rows.map(row => row.1), [:left, :right, :right])
}

fn gap_table(asked: Problem, roster: Roster) -> Text {
  var rows: List<List<Text>> = [["Short shift", "Priority", "Gaps", "Could ask"]]
  for (index, count) in short_shifts(asked, roster) {
    shift = asked.shifts[index]
    names = could_ask(asked, roster, index).map(person => asked.volunteers[person].name[..])
    rows.push([shift.name, shift.priority.name, "{count}", listed(names)])
  }

  table_text(rows)
}

// Each shift that has gaps, and how many.
fn short_shifts(asked: Problem, roster: Roster) -> List<(Size, Int)> {
  claim every (shift, count) in result {
    shift < asked.shifts.size and count == gaps.gaps_on(asked, roster, shift) and count > 0
  }

  claim every shift in 0..asked.shifts.size {
    if gaps.gaps_on(asked, roster, shift) > 0 { result.any(row => row.0 == shift) }
  }

  counts = gaps.by_shift(asked, roster)
  in_time_order(asked, asked.all_shifts())
    .filter(shift => counts[shift] > 0)
    .map(shift => (shift, counts[shift]))
}

// Those who'd like the shift best come first.
fn could_ask(asked: Problem, roster: Roster, shift: Size) -> List<Int> {
  spec people = asked.volunteers
  claim every person in 0..roster.size {
    result.has(person) == rules.could_join(asked, people[person], roster[person], shift)
  }

  claim every i in 1..result.size {
    people[result[i - 1]].score(shift) >= people[result[i]].score(shift)
  }

  List
    .filled_by(roster.size, person => person)
    .filter(person => rules.could_join(asked, asked.volunteers[person], roster[person], shift))
    .sorted_by(person => -Int(asked.volunteers[person].score(shift)))
}

fn conflict_table(asked: Problem, shifts: [Size], local: Zone) -> Text {
  var rows: List<List<Text>> = [["Shift", "When", "Needs", "Qualified and available"]]
  for index in in_time_order(asked, shifts) {
    shift = asked.shifts[index]
    able = asked.volunteers.filter_map(volunteer => if rules.can_work(volunteer, shift) {
      volunteer.name[..]
    } else {
      none
    })

    rows.push([
      shift.name,
      times.format_span(shift.time, local),
      "{shift.min_people}",
      listed(able),
    ])
  }

  table_text(rows)
}

fn table_text(rows: [List<Text>], alignments: [unicode.Align] = []) -> Text {
  unicode.format_table(rows.map(row => row.map(cell => naming.single_spaced(cell))), alignments)
}

fn listed(names: [Str]) -> Text {
  if names.is_empty() { "-" } else { names.map(name => list_item(name)).join("; ") }
}

// Quotes a name, as CSV does, if it could be taken for several names or for none.
fn list_item(name: Str) -> Text {
  is_plain = not name.has(';') and name != "-" and not name.starts_with("\"")
  if is_plain { name } else { "\"{name.replace(`"`, `""`)}\"" }
}
