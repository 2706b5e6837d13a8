// A problem as the searches see it. Skills and availability are already applied, and times are in
// microseconds.
part person, proofs/model

import ./fairness
import ./problem { Problem, Shift, Volunteer }
import ./rules

pub data Need { min: Size, max: Size }

// Each shift wants so many people, and at most `most` of them may be missing in all.
pub data Cap { wanted: List<Size>, most: Int }

pub data Model { needs: List<Need>, people: List<Person>, caps: List<Cap> = [] }
  where every cap in caps { cap.wanted.size == needs.size }

// The choices that each person takes. Unlike a finished roster, it may break rules.
pub type Plan = List<List<Choice>>

pub spec data AnyPlan { plan: List<List<Choice>> }

pub spec fn headcount(plan: [List<Choice>], shift: Int) -> Int {
  plan.sum(taken => taken.count(choice => choice.shift == shift))
}

// How many people are missing from the shifts before `end`.
pub spec fn missing_before(plan: [List<Choice>], wanted: [Size], end: Int) -> Int {
  claim result >= 0

  range_list(0, end).sum(shift => max((wanted.get(shift) else 0) - headcount(plan, shift), 0))
}

pub spec fn missing_from(plan: [List<Choice>], wanted: [Size]) -> Int {
  missing_before(plan, wanted, wanted.size)
}

pub spec fn count_below(plan: [List<Choice>], level: Int) -> Int {
  plan.count(taken => total_score(taken) < level)
}

pub spec fn Model.suits_everyone(self, plan: [List<Choice>]) -> Bool {
  plan.size == @people.size and every i in 0..plan.size {
    @people[i].allows(plan[i]) and every choice in plan[i] { choice.shift < @needs.size }
  }
}

pub spec fn Model.has_its_needs_met(self, plan: [List<Choice>]) -> Bool {
  every shift in 0..@needs.size {
    @needs[shift].min <= headcount(plan, shift) <= @needs[shift].max
  } and every cap in @caps { missing_from(plan, cap.wanted) <= cap.most }
}

pub spec fn meets_quotas(plan: [List<Choice>], quotas: [Quota]) -> Bool {
  every quota in quotas { count_below(plan, quota.level) <= quota.max_below }
}

pub spec fn Model.is_solved_by(self, plan: [List<Choice>], quotas: [Quota]) -> Bool {
  @suits_everyone(plan) and @has_its_needs_met(plan) and meets_quotas(plan, quotas)
}

pub spec fn Model.has_no_solution(self, quotas: [Quota]) -> Bool {
  every each: AnyPlan { not @is_solved_by(each.plan, quotas) }
}

// As in the rules, only the `required` shifts need their minimum.
pub spec fn Model.is_staffed_by(self, plan: [List<Choice>], required: [Size]) -> Bool {
  @suits_everyone(plan)
    and (every shift in 0..@needs.size { headcount(plan, shift) <= @needs[shift].max })
    and every shift in required {
      shift < @needs.size and headcount(plan, shift) >= @needs[shift].min
    }
}

pub spec fn Model.cannot_staff(self, required: [Size]) -> Bool {
  opaque
  every each: AnyPlan { not @is_staffed_by(each.plan, required) }
}

pub spec fn ranking_of(plan: [List<Choice>]) -> [Int] {
  claim result.size == plan.size, fairness.is_ascending(result)

  fairness.ranked(plan.map(taken => total_score(taken)))
}

// No plan is fairer than `best` in the first `places` of its ranking.
pub spec fn Model.has_none_fairer(self, best: [Int], places: Int) -> Bool {
  every each: AnyPlan {
    if @is_solved_by(each.plan, []) {
      not fairness.gains_within(ranking_of(each.plan), best, places)
    }
  }
}

pub fn satisfaction(taken: [Choice]) -> Int {
  claim result == total_score(taken)

  taken.sum(choice => choice.score)
}

pub fn ranking(plan: Plan) -> List<Int> {
  claim result == ranking_of(plan)

  satisfactions = plan.map(taken => satisfaction(taken))
  fairness.rank(satisfactions)
}

pub fn to_roster(plan: Plan) -> problem.Roster {
  plan.map(taken => taken.sorted_by(choice => choice.start).map(choice => choice.shift))
}

spec fn choice_for(asked: Problem, volunteer: Volunteer, shift: Size) -> Choice {
  require shift < asked.shifts.size

  time = asked.shifts[shift].time
  Choice {
    shift,
    score: volunteer.scores.get(shift) else 0,
    start: time.start.micros(),
    free_at: time.end.micros() + asked.rest.micros(),
    length: time.end.micros() - time.start.micros(),
  }
}

// A shift with a maximum of 0 is closed to everyone.
spec fn are_open(asked: Problem, schedule: [Size]) -> Bool {
  every shift in schedule {
    shift < asked.shifts.size and asked.shifts[shift].max_people > 0
  }
}

spec fn choices_for(asked: Problem, volunteer: Volunteer, schedule: [Size]) -> [Choice] {
  require are_open(asked, schedule)
  claim result.size == schedule.size
  claim every i in 0..schedule.size { result[i] == choice_for(asked, volunteer, schedule[i]) }

  schedule.map(shift => choice_for(asked, volunteer, shift))
}

// The person may take exactly the schedules that the rules allow the volunteer.
spec fn Person.stands_for(self, asked: Problem, volunteer: Volunteer) -> Bool {
  opaque
  every schedule: List<Size> {
    if are_open(asked, schedule) {
      @allows(choices_for(asked, volunteer, schedule)) == rules.suits(asked, volunteer, schedule)
    }
  }
}

// Every headcount that the volunteers could make meets the need exactly when it suits the shift.
spec fn Need.stands_for(self, shift: Shift, volunteer_count: Int) -> Bool {
  every count in 0..volunteer_count + 1 {
    (count >= @min) == (count >= shift.min_people)
      and (count <= @max) == (count <= shift.max_people)
  }
}

pub spec fn Model.stands_for(self, asked: Problem) -> Bool {
  @needs.size == asked.shifts.size
    and @caps.is_empty()
    and @people.size == asked.volunteers.size
    and every i in 0..@needs.size { @needs[i].stands_for(asked.shifts[i], @people.size) }
    and every i in 0..@people.size { @people[i].stands_for(asked, asked.volunteers[i]) }
}

pub fn Model.new(asked: Problem) -> Model {
  claim result.stands_for(asked)

  // No shift can hold more people than there are, which keeps the searches' sums small.
  most = asked.volunteers.size
  Model {
    needs: asked.shifts.map(shift => Need {
      min: Size(min(shift.min_people, most + 1)),
      max: Size(min(shift.max_people, most + 1)),
    }),
    people: asked.volunteers.map(volunteer => person_for(asked, volunteer)),
  }
}

fn person_for(asked: Problem, volunteer: Volunteer) -> Person {
  claim result.stands_for(asked, volunteer)

  max_time = volunteer.max_time.map(limit => limit.micros())
  person = Person(menu_for(asked, volunteer), volunteer.max_shifts, max_time)
  prove every schedule: List<Size> {
    if are_open(asked, schedule) {
      person.allows(choices_for(asked, volunteer, schedule))
        == rules.suits(asked, volunteer, schedule)
    }
  } by {
    taken = AnySchedule { taken: choices_for(asked, volunteer, schedule) }.taken
    prove person.allows(taken) == fits(taken, person.choices, volunteer.max_shifts, max_time)
  }

  person
}

// The volunteer could work this shift, if it were their only one.
spec fn is_on_offer(asked: Problem, volunteer: Volunteer, shift: Size) -> Bool {
  are_open(asked, [shift])
    and rules.is_qualified(volunteer, asked.shifts[shift])
    and rules.is_available(volunteer, asked.shifts[shift])
    and is_at_most(1, volunteer.max_shifts)
    and if volunteer.max_time is some(limit) {
      choice_for(asked, volunteer, shift).length <= limit.micros()
    }
}

spec fn offers_up_to(choices: [Choice], asked: Problem, volunteer: Volunteer, end: Int) -> Bool {
  every choice in choices {
    choice.shift < end
      and is_on_offer(asked, volunteer, choice.shift)
      and choice == choice_for(asked, volunteer, choice.shift)
  }
    and every shift in 0..min(end, asked.shifts.size) {
      if is_on_offer(asked, volunteer, Size(shift)) {
        choices.has(choice_for(asked, volunteer, Size(shift)))
      }
    }
}

fn menu_for(asked: Problem, volunteer: Volunteer) -> List<Choice> {
  claim is_menu(result), offers_up_to(result, asked, volunteer, asked.shifts.size)

  var choices = List<Choice>()
  for index, shift in asked.shifts {
    invariant offers_up_to(choices, asked, volunteer, index)
    invariant every j in 0..choices.size {
      every i in 0..j { choices[i].shift != choices[j].shift }
    }

    length = shift.time.length()
    if shift.max_people == 0 or not rules.can_work(volunteer, shift) { continue }
    if volunteer.max_shifts == 0 or length > (volunteer.max_time else length) { continue }
    choices.push(Choice {
      shift: index,
      score: volunteer.score(index),
      start: shift.time.start.micros(),
      free_at: shift.time.end.micros() + asked.rest.micros(),
      length: length.micros(),
    })
  }

  choices.sort_by(choice => choice.start)
  choices
}

pub fn Model.empty_plan(self) -> Plan { List.filled(@people.size, List<Choice>()) }

// At most `max_below` people may have a satisfaction below `level`.
pub data Quota { level: Int, max_below: Int }

pub spec fn reaches(satisfactions: [Int], floors: [Int]) -> Bool {
  floors.size <= satisfactions.size and every i in 0..floors.size { satisfactions[i] >= floors[i] }
}

pub spec fn stand_for_floors(quotas: [Quota], floors: [Int]) -> Bool {
  every each: AnyPlan {
    if each.plan.size >= floors.size {
      meets_quotas(each.plan, quotas) == reaches(ranking_of(each.plan), floors)
    }
  }
}

// The quotas that say that the least satisfied person gets at least `floors[0]`, the next at least
// `floors[1]`, and so on, and that the rest get at least the last floor.
pub fn quotas_for(floors: [Int]) -> List<Quota> {
  require floors.is_sorted()
  claim stand_for_floors(result, floors)

  var quotas = List<Quota>()
  for place, level in floors {
    proof one_more_floor(quotas, floors[..place], level)
    if place == 0 or level > floors[place - 1] { quotas.push(Quota { level, max_below: place }) }
  }

  quotas
}

// Whether a plan that suits each person also meets the needs, the caps and the quotas.
pub fn Model.is_met_by(self, plan: Plan, quotas: [Quota]) -> Bool {
  claim result == (@has_its_needs_met(plan) and meets_quotas(plan, quotas))

  counts = @headcounts(plan)

  satisfactions = ranking(plan)
  prove every quota in quotas {
    satisfactions.count(each => each < quota.level) == count_below(plan, quota.level)
  } by {
    ranking_counts_those_below(plan, quota.level)
  }

  (every shift in 0..counts.size { @needs[shift].min <= counts[shift] <= @needs[shift].max })
    and @caps.all(cap => missing(counts, cap.wanted) <= cap.most)
    and quotas.all(quota => how_many_below(satisfactions, quota.level) <= quota.max_below)
}

pub spec fn missing_by(counts: [Int], wanted: [Size]) -> Int {
  range_list(0, wanted.size).sum(shift => max(wanted[shift] - (counts.get(shift) else 0), 0))
}

pub fn missing(counts: [Int], wanted: [Size]) -> Int {
  require counts.size == wanted.size
  claim result == missing_by(counts, wanted)

  var total = 0
  for shift, count in counts { total += max(wanted[shift] - count, 0) }
  total
}

fn how_many_below(satisfactions: [Int], level: Int) -> Int {
  proved require fairness.is_ascending(satisfactions)
  claim result == satisfactions.count(each => each < level)

  satisfactions.partition_point(each => each < level)
}

// The same people, with all but these shifts closed.
pub fn Model.only(self, shifts: [Size]) -> Model {
  claim if result.has_no_solution([]) { @cannot_staff(shifts) }

  var needs = List.filled(@needs.size, Need { min: 0, max: 0 })
  for shift in shifts { needs[shift] = @needs[shift] }

  reduced = Model { needs, people: @people.map(person => person.only(needs)) }
  proof closing_the_others_loses_nothing(self, reduced, shifts)
  reduced
}

// The same people, with caps in place of the shifts' minimums.
pub fn Model.capped(self, take caps: List<Cap>) -> Model {
  Model { needs: @needs.map(need => Need { min: 0, max: need.max }), people: @people, caps }
}

// The work that a local search does before the exact one takes over, which gets a few times as
// much. It grows with the square of the model's size, as the exact search's memory does, so the
// local searches get a head start on a large one.
pub fn Model.stint_length(self) -> Int {
  size = @needs.size + @people.size
  2000 + 10 * size * size + 50 * @people.sum(person => person.choices.size)
}

// Takes people off shifts that don't need them and that they scored 0. This only breaks ties, since
// a gain that the search didn't know of could make an earlier stop fairer than a later one.
pub fn Model.without_needless_work(self, plan: Plan) -> Plan {
  var counts = @headcounts(plan), trimmed = @empty_plan()
  for person, taken in plan {
    for choice in taken {
      if choice.score == 0 and counts[choice.shift] > @needs[choice.shift].min {
        counts[choice.shift] -= 1
      } else {
        trimmed[person].push(choice)
      }
    }
  }

  trimmed
}

pub fn Model.headcounts(self, plan: Plan) -> List<Int> {
  claim result.size == @needs.size
  claim every shift in 0..@needs.size { result[shift] == headcount(plan, shift) }

  var counts = List.filled(@needs.size, 0)
  for taken in plan {
    for choice in taken { counts[choice.shift] += 1 }
  }

  counts
}
