// Builds problems for the tests.
import random
import ./effort
import ./problem { Priority, Problem, Schedule, Score, Shift, Span, Volunteer }

pub fn hours(start: Int, end: Int) -> Span {
  Span { start: Moment.epoch() + 1h * start, end: Moment.epoch() + 1h * end }
}

pub fn shift(start: Int, end: Int, min_people: Size = 1, max_people: Size = 1) -> Shift {
  Shift { name: "{start}-{end}", time: hours(start, end), skills: [], min_people, max_people }
}

// A volunteer with no skills and no limits, who gives the first shifts these scores.
pub fn volunteer(scores: [Int] = []) -> Volunteer {
  var by_shift = Map<Int, Score>()
  for index, score in scores { by_shift[index] = Score(score) }
  Volunteer {
    name: "someone",
    skills: [],
    available: none,
    max_shifts: none,
    max_time: none,
    scores: by_shift,
  }
}

pub fn problem_of(shifts: [Shift], volunteers: [Volunteer], rest: Duration = 0s) -> Problem {
  Problem { shifts, volunteers, rest }
}

pub fn ranking_of(asked: Problem, roster: [Schedule]) -> List<Int> {
  List.filled_by(roster.size, i => asked.volunteers[i].satisfaction(roster[i])).sorted()
}

// A problem that's small enough to try every roster, and in which every rule often matters.
pub fn small_problem(edit rng: random.Rng) -> Problem {
  skills: List<Text> = ["van", "first aid"]
  var shifts = List<Shift>(), volunteers = List<Volunteer>()
  for _ in 0..rng.below(7) {
    start = rng.below(20)
    min_people = [0, 0, 1, 1, 1, 1, 2][rng.below(7)]
    times = shift(start, start + 1 + rng.below(4), min_people, min_people + rng.below(3) / 2)
    shifts.push(Shift { ..times, skills: skills.filter(_ => rng.chance(0.15)) })
  }

  (low, high) =
    [(0, 1), (0, 5), (1, 9), (-3, 3), (-5, 0), (-2_147_483_648, 2_147_483_647)][rng.below(6)]
  for _ in 0..[0, 1, 2, 3, 3, 3, 4, 4, 4, 5][rng.below(10)] {
    var person = volunteer(shifts.map(_ => low + rng.below(high - low + 1)))
    person.skills = skills.filter(_ => rng.chance(0.7))
    if rng.chance(0.4) { person.max_shifts = Size(rng.below(4)) }
    if rng.chance(0.4) { person.max_time = 1h * rng.below(9) }
    if rng.chance(0.3) {
      split = 1 + rng.below(18)
      person.available = [hours(0, split), hours(split + 1, 24)].filter(_ => rng.chance(0.8))
    }

    volunteers.push(if volunteers.size > 0 and rng.chance(0.15) { volunteers[0] } else { person })
  }

  problem_of(shifts, volunteers, 1h * rng.below(4))
}

// One of those with priorities, and with larger crews, so that it's usually short of people.
pub fn short_problem(edit rng: random.Rng) -> Problem {
  var asked = small_problem(edit rng)
  asked.shifts.truncate(5)
  for edit person in asked.volunteers { person.scores.retain((index, _) => index < 5) }
  priorities = Priority.all.filter(_ => rng.chance(0.6))
  for edit each in asked.shifts {
    more = [0, 0, 1, 1, 2, 6][rng.below(6)]
    each = Shift {
      ..each,
      min_people: each.min_people + more,
      max_people: each.max_people + more,
      priority: rng.choice(priorities) else :normal,
    }
  }

  asked
}

// A week that's a little short of people with tight hours, so that the local searches have much to
// do. It's too large to try every roster.
pub fn busy_problem(people: Int, edit rng: random.Rng) -> Problem {
  shifts = List.filled_by(people / 2, _ => {
    start = 24 * rng.below(7) + [6, 9, 13, 18][rng.below(4)]
    times = shift(start, start + [2, 3, 4, 6][rng.below(4)], 7, 7)
    Shift { ..times, priority: Priority.all[rng.below(3)] }
  })

  volunteers = List.filled_by(people, _ => Volunteer {
    ..volunteer(shifts.map(_ => if rng.chance(0.3) { rng.below(6) } else { 0 })),
    max_shifts: Size(3 + rng.below(2)),
    max_time: 1h * [10, 12, 16][rng.below(3)],
  })

  Problem { shifts, volunteers, rest: 8h }
}

// Puts problems together, with the first one's rest, and in a mixed order. Each has a skill of its
// own, so they share nobody, though people still score each other's shifts.
pub fn together(parts: [Problem], edit rng: random.Rng) -> Problem {
  var places = List<(Int, Int)>(), volunteers = List<Volunteer>()
  for team, part in parts {
    for index in 0..part.shifts.size { places.push((team, index)) }
  }

  rng.shuffle(edit places)
  shifts = places.map(((team, index)) => {
    own = parts[team].shifts[index]
    Shift { ..own, skills: own.skills + ["team {team}"] }
  })

  for team, part in parts {
    for person in part.volunteers {
      scores =
        places.map(((owner, index)) => if owner == team { Int(person.score(index)) } else { 9 })
      volunteers.push(Volunteer {
        ..person,
        skills: person.skills + ["team {team}"],
        scores: volunteer(scores).scores,
      })
    }
  }

  rng.shuffle(edit volunteers)
  Problem { ..parts[0], shifts, volunteers }
}

// Time is up once it has been asked about `checks_left` times, or never if that's none.
pub shared type FakeTimer { pub checks_left: Int? = none }

pub FakeTimer is effort.Timer {
  fn is_up(edit self) -> Bool {
    left = @checks_left else return false
    @checks_left = left - 1
    left <= 0
  }
}
