// A problem as the searches see it. Skills and availability are already applied, and times are in
// microseconds.
import ./problem { Problem, Volunteer }
import ./rules

// A shift that a person could take. They're free again at `free_at`, after their rest.
pub data Choice { shift: Size, score: Int, start: Int, free_at: Int, length: Int }

// The choices are in order of their starts. A limit is none if the person could never pass it.
pub data Person { choices: List<Choice>, max_shifts: Size?, max_time: Int?, most_shifts: Size }

pub data Need { min: Size, max: Size }

pub data Model { needs: List<Need>, people: List<Person> }

// The choices that each person takes. Unlike a finished roster, it may break rules.
pub type Plan = List<List<Choice>>

pub fn Choice.clashes_with(self, other: Choice) -> Bool {
  @start < other.free_at and other.start < @free_at
}

pub fn Person.is_within_limits(self, shifts: Int, time: Int) -> Bool {
  shifts <= (@max_shifts else shifts) and time <= (@max_time else time)
}

pub fn Person.can_take(self, taken: [Choice], choice: Choice) -> Bool {
  @is_within_limits(taken.size + 1, taken.sum(each => each.length) + choice.length)
    and not taken.any(each => each.clashes_with(choice))
}

pub fn Person.can_take_all(self, taken: [Choice]) -> Bool {
  every i in 0..taken.size { @can_take(taken[..i], taken[i]) }
}

pub fn satisfaction(taken: [Choice]) -> Int { taken.sum(choice => choice.score) }

pub fn ranking(plan: Plan) -> List<Int> { plan.map(taken => satisfaction(taken)).sorted() }

pub fn to_roster(plan: Plan) -> problem.Roster {
  plan.map(taken => taken.sorted_by(choice => choice.start).map(choice => choice.shift))
}

pub fn Model.new(asked: Problem) -> Model {
  // No shift can hold more people than there are, which keeps the searches' sums small.
  most = asked.volunteers.size
  Model {
    needs: asked.shifts.map(shift => Need {
      min: Size(min(shift.min_people, most + 1)),
      max: Size(min(shift.max_people, most + 1)),
    }),
    people: asked.volunteers.map(volunteer => person_for(asked, volunteer)),
  }
}

fn person_for(asked: Problem, volunteer: Volunteer) -> Person {
  var choices = List<Choice>()
  for index, shift in asked.shifts {
    if shift.max_people == 0 or not rules.can_work(volunteer, shift) { continue }
    choices.push(Choice {
      shift: index,
      score: volunteer.score(index),
      start: shift.time.start.micros(),
      free_at: shift.time.end.micros() + asked.rest.micros(),
      length: shift.time.length().micros(),
    })
  }

  max_time = volunteer.max_time.map(limit => limit.micros())
  choices.retain(
    choice => volunteer.max_shifts != 0 and choice.length <= (max_time else choice.length)
  )
  choices.sort_by(choice => choice.start)

  // Only the limits that can be reached are kept, since each one slows the search.
  longest = choices.map(choice => choice.length).max() else 1
  shortest = choices.map(choice => choice.length).min() else 1
  unlimited = most_without_clashes(choices)
  allowed = min(unlimited, volunteer.max_shifts else unlimited)
  Person {
    choices,
    max_shifts: if allowed < unlimited { allowed } else { none },
    max_time: if max_time is some(limit) and limit / longest < allowed { limit } else { none },
    most_shifts: if max_time is some(limit) {
      Size(min(allowed, limit / shortest))
    } else {
      allowed
    },
  }
}

fn most_without_clashes(choices: [Choice]) -> Size {
  var count: Size = 0, free_at = Int.min_value()
  for choice in choices.sorted_by(each => each.free_at) {
    if choice.start >= free_at {
      count += 1
      free_at = choice.free_at
    }
  }

  count
}

pub fn Model.empty_plan(self) -> Plan { List.filled(@people.size, List<Choice>()) }

// At most `max_below` people may have a satisfaction below `level`.
pub data Quota { level: Int, max_below: Int }

// The quotas that say that the least satisfied person gets at least `floors[0]`, the next at least
// `floors[1]`, and so on, and that the rest get at least the last floor.
pub fn quotas_for(floors: [Int]) -> List<Quota> {
  require floors.is_sorted()

  var quotas = List<Quota>()
  for place, level in floors {
    if place == 0 or level > floors[place - 1] { quotas.push(Quota { level, max_below: place }) }
  }

  quotas
}

// Whether a plan that suits each person also meets the needs and the quotas.
pub fn Model.is_met_by(self, plan: Plan, quotas: [Quota]) -> Bool {
  counts = @headcounts(plan)
  satisfactions = ranking(plan)
  (every shift in 0..counts.size { @needs[shift].min <= counts[shift] <= @needs[shift].max })
    and quotas.all(
      quota => satisfactions.partition_point(each => each < quota.level) <= quota.max_below
    )
}

// The same people, with all but these shifts closed.
pub fn Model.only(self, shifts: [Size]) -> Model {
  var needs = List.filled(@needs.size, Need { min: 0, max: 0 })
  for shift in shifts { needs[shift] = @needs[shift] }
  people = @people.map(person => Person {
    ..person,
    choices: person.choices.filter(choice => needs[choice.shift].max > 0),
  })

  Model { needs, people }
}

// How much work one search does before another has a turn. It grows with the square of the model's
// size, as the exact search's memory does, so the local searches get a head start on a large one.
pub fn Model.turn_length(self) -> Int {
  size = @needs.size + @people.size
  2000 + 10 * size * size + 50 * @people.sum(person => person.choices.size)
}

// Takes people off shifts that don't need them and that they scored 0. This only breaks ties, since
// a gain that the search didn't know of could make an earlier stop fairer than a later one.
pub fn Model.without_needless_work(self, plan: Plan) -> Plan {
  var counts = @headcounts(plan), trimmed = @empty_plan()
  for person, taken in plan {
    for choice in taken {
      if choice.score == 0 and counts[choice.shift] > @needs[choice.shift].min {
        counts[choice.shift] -= 1
      } else {
        trimmed[person].push(choice)
      }
    }
  }

  trimmed
}

fn Model.headcounts(self, plan: Plan) -> List<Int> {
  var counts = List.filled(@needs.size, 0)
  for taken in plan {
    for choice in taken { counts[choice.shift] += 1 }
  }

  counts
}
