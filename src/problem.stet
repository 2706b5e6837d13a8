// What the coordinator asks for: the shifts, the volunteers and the rest between shifts.

pub data Span { start: Moment, end: Moment } where start < end

pub type Priority = high | normal | low

pub data Shift {
  name: Text,
  time: Span,
  skills: List<Text>,  // Everyone on the shift needs all of these.
  min_people: Size,
  max_people: Size,
  priority: Priority = :normal,
} where min_people <= max_people

pub type Score = i32

pub data Volunteer {
  name: Text,
  skills: List<Text>,
  available: List<Span>?,  // None means always. A shift has to fit inside one of the spans.
  max_shifts: Size?,
  max_time: Duration?,
  scores: Map<Int, Score>,  // By the shift's index.
} where max_time is none or (max_time is some(limit) and limit >= 0s)

pub data Problem { shifts: List<Shift>, volunteers: List<Volunteer>, rest: Duration }
  where rest >= 0s

// The indexes of the shifts that one volunteer works.
pub type Schedule = List<Size>

// A schedule for each volunteer, in the volunteers' order.
pub type Roster = List<Schedule>

pub fn Span.length(self) -> Duration {
  claim result.micros() == @end.micros() - @start.micros()

  @end - @start
}

// A shift that the volunteer didn't score counts as 0.
pub fn Volunteer.score(self, shift: Int) -> Score { @scores.get(shift) else 0 }

pub fn Volunteer.satisfaction(self, schedule: [Size]) -> Int {
  schedule.sum(shift => Int(@score(shift)))
}

pub fn Problem.all_shifts(self) -> List<Size> {
  claim result.size == @shifts.size, every i in 0..result.size { result[i] == i }

  List.filled_by(@shifts.size, shift => Size(shift))
}

pub fn Problem.in_time_order(self, shifts: [Size]) -> List<Size> {
  claim is_permutation(result, shifts)

  shifts.sorted_by(shift => @shifts[shift].time.start)
}

// Who is on each shift, by their indexes.
pub fn Problem.crews_of(self, roster: Roster) -> List<List<Int>> {
  claim result.size == @shifts.size
  claim every shift in 0..result.size {
    result[shift] == range_list(0, roster.size).filter(person => roster[person].has(Size(shift)))
  }

  var crews = List.filled(@shifts.size, List<Int>())
  for person, schedule in roster {
    for at, shift in schedule {
      invariant every each in 0..crews.size {
        crews[each]
          == range_list(0, person).filter(other => roster[other].has(Size(each)))
            + if schedule[..at].has(Size(each)) { [person] } else { [] }
      }

      if not schedule[..at].has(shift) { crews[shift].push(person) }
    }
  }

  crews
}
