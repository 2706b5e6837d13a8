// The rules that every roster has to keep. The searches only propose rosters, and these checks
// decide. Each spec function states a rule in full, and the check below it is proved to match.
import ./fairness
import ./problem { Problem, Roster, Schedule, Shift, Span, Volunteer }

pub spec fn is_qualified(volunteer: Volunteer, shift: Shift) -> Bool {
  every skill in shift.skills { volunteer.skills.has(skill) }
}

pub spec fn is_available(volunteer: Volunteer, shift: Shift) -> Bool {
  spans = volunteer.available else return true
  any span in spans {
    span.start <= shift.time.start and shift.time.end <= span.end
  }
}

pub fn can_work(volunteer: Volunteer, shift: Shift) -> Bool {
  claim result == (is_qualified(volunteer, shift) and is_available(volunteer, shift))

  if not shift.skills.all(skill => volunteer.skills.has(skill)) { return false }
  spans = volunteer.available else return true
  spans.any(span => span.start <= shift.time.start and shift.time.end <= span.end)
}

spec fn has_rest_between(a: Span, b: Span, rest: Duration) -> Bool {
  b.start.micros() - a.end.micros() >= rest.micros()
    or a.start.micros() - b.end.micros() >= rest.micros()
}

pub spec fn suits(problem: Problem, volunteer: Volunteer, schedule: [Size]) -> Bool {
  every shift in schedule {
    shift < problem.shifts.size
      and is_qualified(volunteer, problem.shifts[shift])
      and is_available(volunteer, problem.shifts[shift])
  }
    and every i in 0..schedule.size {
      every j in 0..i {
        has_rest_between(
          problem.shifts[schedule[i]].time,
          problem.shifts[schedule[j]].time,
          problem.rest,
        )
      }
    }
    and if volunteer.max_shifts is some(limit) { schedule.size <= limit }
    and if volunteer.max_time is some(limit) {
      schedule.sum(shift => problem.shifts[shift].time.length().micros()) <= limit.micros()
    }
}

pub fn is_suitable(problem: Problem, volunteer: Volunteer, schedule: [Size]) -> Bool {
  claim result == suits(problem, volunteer, schedule)

  shifts = problem.shifts
  if not schedule.all(shift => shift < shifts.size and can_work(volunteer, shifts[shift])) {
    return false
  }

  for i, shift in schedule {
    if not keeps_rest(problem, schedule[..i], shift) { return false }
  }

  if volunteer.max_shifts is some(limit) and schedule.size > limit { return false }
  limit = volunteer.max_time else return true
  schedule.sum(shift => shifts[shift].time.length().micros()) <= limit.micros()
}

fn keeps_rest(problem: Problem, schedule: [Size], shift: Size) -> Bool {
  time = problem.shifts[shift].time
  schedule.all(index => {
    other = problem.shifts[index].time
    max(time.start - other.end, other.start - time.end) >= problem.rest
  })
}

// Whether the volunteer could add this shift to their schedule, if their own limits were lifted.
pub fn could_join(problem: Problem, volunteer: Volunteer, schedule: [Size], shift: Size) -> Bool {
  spec tireless = Volunteer { ..volunteer, max_shifts: none, max_time: none }
  claim if suits(problem, volunteer, schedule) {
    result == (not schedule.has(shift) and suits(problem, tireless, schedule + [shift]))
  }

  can_work(volunteer, problem.shifts[shift]) and keeps_rest(problem, schedule, shift)
}

pub spec fn headcount(roster: [Schedule], shift: Int) -> Int {
  roster.count(schedule => schedule.has(shift))
}

// The roster keeps every rule, except that only the `required` shifts need their minimum.
pub spec fn staffs(problem: Problem, roster: [Schedule], required: [Size]) -> Bool {
  roster.size == problem.volunteers.size
    and every i in 0..roster.size { suits(problem, problem.volunteers[i], roster[i]) }
    and every i in 0..problem.shifts.size { headcount(roster, i) <= problem.shifts[i].max_people }
    and every i in required {
      i < problem.shifts.size and headcount(roster, i) >= problem.shifts[i].min_people
    }
}

pub fn is_valid(problem: Problem, roster: [Schedule], required: [Size]) -> Bool {
  claim result == staffs(problem, roster, required)

  if roster.size != problem.volunteers.size { return false }
  for i, schedule in roster {
    if not is_suitable(problem, problem.volunteers[i], schedule) { return false }
  }

  counts = headcounts(roster, problem.shifts.size)
  for i, shift in problem.shifts {
    if counts[i] > shift.max_people { return false }
  }

  required.all(i => i < counts.size and counts[i] >= problem.shifts[i].min_people)
}

pub fn headcounts(roster: [Schedule], shift_count: Size) -> List<Int> {
  claim result.size == shift_count
  claim every shift in 0..shift_count { result[shift] == headcount(roster, shift) }

  var counts = List.filled(shift_count, 0)
  for person, schedule in roster {
    for at, shift in schedule {
      invariant every each in 0..shift_count {
        counts[each] == headcount(roster[..person], each) + Int(schedule[..at].has(each))
      }

      if not schedule[..at].has(shift) { counts[shift] += 1 }
    }
  }

  counts
}

// A shift that the volunteer didn't score counts as 0.
pub spec fn satisfaction_of(volunteer: Volunteer, schedule: [Size]) -> Int {
  schedule.sum(shift => Int(volunteer.scores.get(shift) else 0))
}

pub spec fn satisfactions_of(problem: Problem, roster: [Schedule]) -> [Int] {
  range_list(0, min(roster.size, problem.volunteers.size))
    .map(i => satisfaction_of(problem.volunteers[i], roster[i]))
}

pub spec fn ranking_of(problem: Problem, roster: [Schedule]) -> [Int] {
  fairness.ranked(satisfactions_of(problem, roster))
}

pub fn ranking(problem: Problem, roster: [Schedule]) -> List<Int> {
  require roster.size == problem.volunteers.size
  claim result == ranking_of(problem, roster)

  var satisfactions = List<Int>()
  for i, volunteer in problem.volunteers {
    invariant satisfactions == satisfactions_of(problem, roster)[..i]

    satisfactions.push(volunteer.satisfaction(roster[i]))
  }

  prove satisfactions == satisfactions_of(problem, roster)
  fairness.rank(satisfactions)
}

// The harm that the rest rule is there to prevent, even when no rest is asked for.
pub proof fn nobody_is_in_two_places_at_once(
  problem: Problem,
  roster: Roster,
  person: Size,
  i: Size,
  j: Size,
  moment: Moment,
) {
  require staffs(problem, roster, []), person < roster.size, j < i < roster[person].size

  spec a = problem.shifts[roster[person][i]].time
  spec b = problem.shifts[roster[person][j]].time
  claim not (a.start <= moment < a.end and b.start <= moment < b.end)
}

pub proof fn no_roster_staffs_more(problem: Problem, fewer: [Size], more: [Size]) {
  require every roster: Roster { not staffs(problem, roster, fewer) }
  require every shift in fewer { more.get(shift) == shift }
  claim every roster: Roster { not staffs(problem, roster, more) }
}
