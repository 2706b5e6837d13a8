// Tries every roster. It's written from the spec's words, and calls none of the program's code.
import ./problem { Problem, Volunteer }

fn may_work(problem: Problem, volunteer: Volunteer, chosen: [Size]) -> Bool {
  var worked = 0s
  for index in chosen {
    shift = problem.shifts[index]
    worked += shift.time.end - shift.time.start
    for skill in shift.skills {
      if not volunteer.skills.has(skill) { return false }
    }

    if volunteer.available is some(spans)
        and spans.all(span => shift.time.start < span.start or shift.time.end > span.end) {
      return false
    }

    for other in chosen {
      next_start = problem.shifts[other].time.start
      if other != index and shift.time.start <= next_start < shift.time.end + problem.rest {
        return false
      }
    }
  }

  chosen.size <= (volunteer.max_shifts else chosen.size)
    and worked <= (volunteer.max_time else worked)
}

// Every subset of these shifts that the volunteer could work.
pub fn schedules(problem: Problem, volunteer: Volunteer, shifts: [Size]) -> List<List<Size>> {
  var subsets: List<List<Size>> = [[]]
  for shift in shifts { subsets.append(subsets.map(subset => subset + [shift])) }
  subsets.filter(subset => may_work(problem, volunteer, subset))
}

// The headcounts and sorted satisfactions of every roster for just these shifts, even one with
// gaps.
pub fn tallies(problem: Problem, shifts: [Size]) -> Set<(List<Int>, List<Int>)> {
  // Those of each way to schedule the volunteers so far.
  var partial = Set.of([(List.filled(problem.shifts.size, 0), List<Int>())])
  for volunteer in problem.volunteers {
    var extended = Set<(List<Int>, List<Int>)>()
    for schedule in schedules(problem, volunteer, shifts) {
      satisfaction = schedule.sum(shift => Int(volunteer.scores.get(shift) else 0))
      for (counts, satisfactions) in partial {
        var added = copy counts
        for shift in schedule { added[shift] += 1 }
        if shifts.all(shift => added[shift] <= problem.shifts[shift].max_people) {
          extended.add((added, (satisfactions + [satisfaction]).sorted()))
        }
      }
    }

    partial = extended
  }

  partial
}

// The sorted satisfactions of every roster that there is for just these shifts.
pub fn rankings(problem: Problem, shifts: [Size]) -> Set<List<Int>> {
  var found = Set<List<Int>>()
  for (counts, satisfactions) in tallies(problem, shifts) {
    if shifts.all(shift => counts[shift] >= problem.shifts[shift].min_people) {
      found.add(satisfactions)
    }
  }

  found
}

pub fn can_staff(problem: Problem, shifts: [Size]) -> Bool { rankings(problem, shifts).size > 0 }

// Lists compare item by item, so the greatest sorted list is the fairest.
pub fn fairest(problem: Problem) -> List<Int>? {
  rankings(problem, List.filled_by(problem.shifts.size, shift => Size(shift))).keys().max()
}

// The same, for shifts that each take exactly one person. It's quick enough for more shifts.
pub fn fairest_division(problem: Problem) -> List<Int>? {
  people = problem.volunteers
  var best: List<Int>? = none
  for code in 0..people.size.pow(problem.shifts.size) {
    var chosen = List.filled(people.size, List<Size>())
    var sums = List.filled(people.size, 0)
    var rest = code
    for shift in 0..problem.shifts.size {
      person = rest % people.size
      rest /= people.size
      chosen[person].push(Size(shift))
      sums[person] += Int(people[person].scores.get(shift) else 0)
    }

    sums.sort()
    if best is some(so_far) and sums <= so_far { continue }
    if every i in 0..people.size { may_work(problem, people[i], chosen[i]) } { best = sums }
  }

  best
}

// How good a roster with these headcounts and sorted satisfactions is, by the steps that README.md
// gives for --gaps. Greater is better. The first six items count gaps and shifts with nobody.
pub fn merit(problem: Problem, counts: [Int], satisfactions: [Int]) -> List<Int> {
  var steps = List<Int>()
  for priority in ["high", "normal", "low"] {
    var gaps = 0, deserted = 0
    for index, shift in problem.shifts {
      if shift.priority.name != priority or counts[index] >= shift.min_people { continue }
      gaps += shift.min_people - counts[index]
      if counts[index] == 0 { deserted += 1 }
    }

    steps.extend([-gaps, -deserted])
  }

  steps + satisfactions
}

pub fn merit_of(problem: Problem, roster: [List<Size>]) -> List<Int> {
  counts = List.filled_by(problem.shifts.size, shift => roster.count(own => own.has(Size(shift))))
  satisfactions = List.filled_by(roster.size, person => {
    roster[person].sum(shift => Int(problem.volunteers[person].scores.get(shift) else 0))
  })

  merit(problem, counts, satisfactions.sorted())
}

pub fn best_merit(problem: Problem) -> List<Int> {
  all = tallies(problem, List.filled_by(problem.shifts.size, shift => Size(shift)))
  all.map(((counts, satisfactions)) => merit(problem, counts, satisfactions)).max()
    else panic("everyone could stay at home")
}
