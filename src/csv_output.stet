// Writes the roster as CSV, for a spreadsheet.
part proofs/csv_output

import csv
import zone { Zone }
import ./allocation { Outcome }
import ./problem { Problem, Roster, Shift, Volunteer }
import ./times

// It's empty if there's no roster.
pub fn render(asked: Problem, outcome: Outcome, local: Zone) -> Text {
  claim (result == "") == (outcome is :impossible(_) | :out_of_time(none))
  claim if outcome is :fairest(found)
      | :out_of_time(some(found))
      | :best_with_gaps(found)
      | :out_of_time_with_gaps(found) {
    csv.rows(result, ',') == rows_for(asked, found, local)
  }

  roster = outcome.roster() else return ""
  written(rows_for(asked, roster, local))
}

fn rows_for(asked: Problem, roster: Roster, local: Zone) -> List<List<Text>> {
  spec filled = places(asked, roster)
  claim result.size == 1 + filled.size, every row in result { row.size == 4 }
  claim every i in 0..filled.size {
    (row, shift) = (result[i + 1], asked.shifts[filled[i].0])
    row[0] == shift.name
      and row[1] == times.format_with_date(shift.time.start, local)
      and row[2] == times.format_with_date(shift.time.end, local)
      and row[3] == asked.volunteers[filled[i].1].name
  }

  header: List<List<Text>> = [["shift", "start", "end", "volunteer"]]
  header + places(asked, roster)
    .map(((shift, person)) => row_for(asked.shifts[shift], asked.volunteers[person], local))
}

// Each shift with each person who's on it, by their indexes.
fn places(asked: Problem, roster: Roster) -> List<(Size, Int)> {
  claim every (shift, person) in result {
    shift < asked.shifts.size and 0 <= person < roster.size and roster[person].has(shift)
  }

  claim every shift in 0..asked.shifts.size {
    every person in 0..roster.size {
      if roster[person].has(Size(shift)) { result.count_of((Size(shift), person)) == 1 }
    }
  }

  crews = asked.crews_of(roster)
  order = asked.in_time_order(asked.all_shifts())
  prove every shift in 0..crews.size {
    every person in 0..roster.size {
      if roster[person].has(Size(shift)) {
        paired(order, crews).count_of((Size(shift), person)) == 1
      }
    }
  } by {
    index_is_listed_once(asked.all_shifts(), Size(shift))
    person_is_in_crew_once(roster, roster.size, Size(shift), person)
    pair_is_listed_as_often_as_its_shift(order, crews, Size(shift), person)
  }

  order.flat_map(shift => crews[shift].map(person => (shift, person)))
}

fn row_for(shift: Shift, volunteer: Volunteer, local: Zone) -> List<Text> {
  start = times.format_with_date(shift.time.start, local)
  end = times.format_with_date(shift.time.end, local)
  [shift.name, start, end, volunteer.name]
}

// The library's writer for people would alter a name that looks like a formula or a number.
fn written(rows: [List<Text>]) -> Text {
  proved require csv.has_valid_row_sizes(rows)
  claim csv.rows(result, ',') == rows

  var writer = csv.Writer.for_programs(',', line_ending: :lf)
  for at, row in rows {
    invariant not writer.escapes_formulas() and writer.separator_byte() == ','
    invariant csv.is_written_table(writer.pending_text(), rows[..at], ',', false)

    spec earlier = writer.pending_text()
    writer.write_row(row)
    proof csv.written_table_grows(writer.pending_text(), earlier, rows, at, writer)
  }

  proof csv.written_table_reads_back(writer.pending_text(), rows, ',', false)
  writer.take_text()
}
