// Reads a printed roster back, for the tests that compare it with trying every roster.
import ../brute_force
import ../paperwork
import ../problem { Problem, Roster }

// Checks that the tables agree, keep every rule but the minimums, and have these satisfactions.
pub fn read_roster(
  asked: Problem,
  shift_table: Str,
  volunteer_table: Str,
  fairest: [Int],
) -> Roster {
  var roster = List.filled(asked.volunteers.size, List<Size>())
  crews = paperwork.rows_of(shift_table)
  expect crews.map(row => paperwork.index_of(row[0])).sorted() == asked.all_shifts()
  for row in crews {
    (index, crew) = (paperwork.index_of(row[0]), paperwork.indexes_in(row[3]))
    expect crew.size <= asked.shifts[index].max_people
    for person in crew { roster[person].push(index) }
  }

  workloads = paperwork.rows_of(volunteer_table)
  expect workloads.map(row => row[1]) == fairest.map(satisfaction => "{satisfaction}")
  expect Set.of(workloads.map(row => row[0])).size == asked.volunteers.size
  for row in workloads {
    person = paperwork.index_of(row[0])
    (volunteer, schedule) = (asked.volunteers[person], roster[person].sorted())
    expect brute_force.schedules(asked, volunteer, asked.all_shifts()).has(schedule)
    expect row[1] == "{schedule.sum(index => Int(volunteer.scores.get(index) else 0))}"
    expect row[2] == "{schedule.sum(index => asked.shifts[index].time.length() / 1h)}:00"
    expect paperwork.indexes_in(row[3]).sorted() == schedule
  }

  roster
}
