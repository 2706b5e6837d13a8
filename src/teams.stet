// Divides a problem into teams that share nobody. Searched together, each team's dead ends would be
// met again under every choice that's made for the others.
part proofs/teams

import graph
import ./fairness { outranks, ranked }
import ./gaps
import ./problem { Problem, Roster, Schedule, Score, Shift, Volunteer }
import ./rules

// `asked` is the team's own problem. Its people and shifts have these indexes in the whole one.
pub data Team { people: List<Int>, shifts: List<Int>, asked: Problem }

// The teams, and which one each person and each shift is in.
pub data Division { teams: List<Team>, of_person: List<Size>, of_shift: List<Size> }

// Someone who can take no shift is a team alone, and so is a shift that nobody can take.
pub fn divide(whole: Problem) -> Division {
  claim result.divides(whole)

  (people, shifts) = (whole.volunteers.size, whole.shifts.size)
  var linked = graph.UnionFind()
  for person, volunteer in whole.volunteers {
    for shift in 0..shifts {
      if linked.find(person) != linked.find(Size(people + shift))
          and could_take(whole, volunteer, Size(shift)) {
        _ = linked.union(person, Size(people + shift))
      }
    }
  }

  var numbers = Map<Size, Size>(), labels = List<Size>()
  for root in linked.labels(Size(people + shifts)) {
    next = Size(numbers.size)
    labels.push(numbers.get_or_insert(root, next))
  }

  division_by(whole, labels[..people], labels[people..], numbers.size)
}

fn could_take(whole: Problem, volunteer: Volunteer, shift: Size) -> Bool {
  claim result == is_open_to(whole, volunteer, shift)

  whole.shifts[shift].max_people > 0 and rules.is_suitable(whole, volunteer, [shift])
}

fn division_by(whole: Problem, of_person: [Size], of_shift: [Size], count: Size) -> Division {
  require of_person.size == whole.volunteers.size, of_shift.size == whole.shifts.size
  claim result.divides(whole)

  for person, volunteer in whole.volunteers {
    for shift, team in of_shift {
      if team != of_person[person] and could_take(whole, volunteer, shift) {
        panic("someone could take another team's shift")
      }
    }
  }

  (people, shifts) = (members(of_person, count), members(of_shift, count))
  teams = List.filled_by(count, team => team_of(whole, people[team], shifts[team]))
  Division { teams, of_person, of_shift }
}

// The indexes that have each label.
fn members(labels: [Size], count: Size) -> List<List<Int>> {
  claim result.size == count, every label in labels { label < count }
  claim every label in 0..count { result[label] == labeled(labels, label) }

  var found = List.filled(count, List<Int>())
  for index, label in labels { found[label].push(index) }
  found
}

fn team_of(whole: Problem, people: [Int], shifts: [Int]) -> Team {
  claim result.people == people, result.shifts == shifts, result.is_part_of(whole)

  asked = Problem {
    shifts: shifts.map(shift => whole.shifts[shift]),
    volunteers: people.map(person => renumbered(whole.volunteers[person], shifts)),
    rest: whole.rest,
  }

  Team { people, shifts, asked }
}

fn renumbered(volunteer: Volunteer, shifts: [Int]) -> Volunteer {
  claim is_renumbered(result, volunteer, shifts)

  var scores = Map<Int, Score>()
  for index, shift in shifts {
    if volunteer.scores.get(shift) is some(score) { scores[index] = score }
  }

  Volunteer { ..volunteer, scores }
}

pub fn Team.in_whole(self, own_shifts: [Size]) -> List<Size> {
  claim @has_as(result, own_shifts)

  own_shifts.map(shift => Size(@shifts[shift]))
}

// Gives the team's people their schedules from `part`, in a roster for the whole problem.
pub fn Team.copy_into(self, part: Roster, edit roster: Roster) {
  require part.size == @people.size
  claim roster.size == old roster.size, if is_rising(@people) { @has_share(roster, part) }
  claim every person in 0..roster.size {
    @people.has(person) or roster[person] == (old roster)[person]
  }

  for index, person in @people { roster[person] = @in_whole(part[index]) }
}

// Puts together a roster for each team.
pub fn Division.joined(self, parts: [Roster]) -> Roster {
  proved require @is_labeled()
  require parts.size == @teams.size
  claim every i in 0..parts.size { @teams[i].has_share(result, parts[i]) }

  var roster = List.filled(@of_person.size, Schedule())
  for index, team in @teams {
    proof members_are_listed_once(@of_person, index)
    team.copy_into(parts[index], edit roster)
  }

  roster
}
