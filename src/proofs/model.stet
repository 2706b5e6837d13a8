// Why the model loses no schedule or roster, and what else the searches need to know of it.
part of model

spec fn starts_before(taken: [Choice], time: Int) -> Int {
  taken.count(choice => choice.start < time)
}

// Choices that all run until `to` would clash, so at most one of them is taken.
proof fn one_more_starts(taken: [Choice], from: Int, to: Int) {
  require are_apart(taken), every choice in taken { choice.start < from or choice.free_at >= to }
  claim starts_before(taken, to) <= starts_before(taken, from) + 1

  if taken.last() is some(last) {
    earlier = taken[..taken.size - 1]
    one_more_starts(earlier, from, to)
  }
}

proof fn time_limit_bounds_size(choices: [Choice], shortest: Int, longest: Int, limit: Int) {
  require shortest > 0, longest > 0, limit >= 0
  require every choice in choices { shortest <= choice.length <= longest }
  claim every each: AnySchedule {
    if is_part_of(each.taken, choices) {
      (if total_time(each.taken) <= limit { each.taken.size <= limit / shortest })
        and if each.taken.size <= limit / longest { total_time(each.taken) <= limit }
    }
  } by {
    sum_bounds(each.taken, choice => choice.length, shortest, longest)
  }
}

// A schedule has no choice twice, so a sum over part of it just leaves some terms out.
pub proof fn sum_of_part(part: [Choice], whole: [Choice], f: fn(Choice) -> Int) {
  require are_apart(part), are_apart(whole), is_part_of(part, whole)
  claim part.sum(f) == whole.sum(choice => if part.has(choice) { f(choice) } else { 0 })

  if part.last() is some(last) and whole.find(last) is some(at) {
    earlier = part[..part.size - 1]
    sum_of_part(earlier, whole, f)
  }
}

pub proof fn part_is_allowed(person: Person, part: [Choice], whole: [Choice]) {
  require person.allows(whole), are_apart(part), is_part_of(part, whole)
  claim person.allows(part)

  sum_of_part(part, whole, _ => 1)
  sum_of_part(part, whole, choice => choice.length)
}

pub proof fn ranking_counts_those_below(plan: [List<Choice>], level: Int) {
  claim ranking_of(plan).count(each => each < level) == count_below(plan, level)
}

spec fn are_needs_of_only(needs: [Need], all: [Need], shifts: [Size]) -> Bool {
  needs.size == all.size and every shift in 0..all.size {
    needs[shift]
      == if shifts.any(each => each == shift) { all[shift] } else { Need { min: 0, max: 0 } }
  }
}

spec fn is_open(needs: [Need], choice: Choice) -> Bool {
  needs.get(choice.shift) is some(need) and need.max > 0
}

spec fn Person.is_all_that_is_open_to(self, person: Person, needs: [Need]) -> Bool {
  @max_shifts == person.max_shifts
    and @max_time == person.max_time
    and every choice in person.choices {
      if is_open(needs, choice) { @choices.has(choice) }
    }
}

spec fn open_part(plan: [List<Choice>], needs: [Need]) -> [List<Choice>] {
  plan.map(taken => taken.filter(choice => is_open(needs, choice)))
}

proof fn open_part_keeps_its_crews(plan: [List<Choice>], needs: [Need], shift: Int) {
  require 0 <= shift < needs.size
  claim headcount(open_part(plan, needs), shift)
    == if needs[shift].max > 0 { headcount(plan, shift) } else { 0 }

  if plan.last() is some(taken) {
    open_part_keeps_its_crews(plan[..plan.size - 1], needs, shift)
  }
}

proof fn closing_the_others_loses_nothing(model: Model, reduced: Model, shifts: [Size]) {
  require are_needs_of_only(reduced.needs, model.needs, shifts),
    reduced.caps.is_empty(),
    reduced.people.size == model.people.size
  require every i in 0..model.people.size {
    reduced.people[i].is_all_that_is_open_to(model.people[i], reduced.needs)
  }

  claim if reduced.has_no_solution([]) { model.cannot_staff(shifts) }

  prove every each: AnyPlan {
    if model.is_staffed_by(each.plan, shifts) { not reduced.has_no_solution([]) }
  } by {
    part = AnyPlan { plan: open_part(each.plan, reduced.needs) }.plan
    prove every i in 0..part.size { reduced.people[i].allows(part[i]) } by {
      prove are_apart(part[i])
      part_is_allowed(model.people[i], part[i], each.plan[i])
    }

    prove every shift in 0..reduced.needs.size {
      reduced.needs[shift].min <= headcount(part, shift) <= reduced.needs[shift].max
    } by {
      open_part_keeps_its_crews(each.plan, reduced.needs, shift)
    }
  }
}

pub proof fn more_shifts_are_no_easier(model: Model, fewer: [Size], more: [Size]) {
  require model.cannot_staff(fewer), every shift in fewer { more.has(shift) }
  claim model.cannot_staff(more)
}

pub spec fn plan_for(asked: Problem, roster: [problem.Schedule]) -> [List<Choice>] {
  claim result.size == roster.size

  range_list(0, roster.size).map(i => {
    if i < asked.volunteers.size and are_open(asked, roster[i]) {
      choices_for(asked, asked.volunteers[i], roster[i])
    } else {
      []
    }
  })
}

proof fn shift_is_counted_once(taken: [Choice], schedule: [Size], shift: Size) {
  require taken.size == schedule.size, every i in 0..taken.size { taken[i].shift == schedule[i] }
  require every j in 0..schedule.size {
    every i in 0..j { schedule[i] != schedule[j] }
  }

  claim taken.count(choice => choice.shift == shift) == Int(schedule.has(shift))

  if taken.size > 0 {
    shift_is_counted_once(taken[..taken.size - 1], schedule[..taken.size - 1], shift)
  }
}

proof fn schedule_has_its_choices(model: Model, asked: Problem, roster: problem.Roster, i: Int) {
  require model.stands_for(asked), rules.staffs(asked, roster, []), 0 <= i < roster.size
  require roster[i].size <= 1 << 48  // As every list that code can hold does.
  claim are_open(asked, roster[i])
    and plan_for(asked, roster)[i] == choices_for(asked, asked.volunteers[i], roster[i])
  claim model.people[i].allows(plan_for(asked, roster)[i])
  claim every j in 0..roster[i].size {
    every k in 0..j { roster[i][k] != roster[i][j] }
  }

  // Without this, the search takes ten seconds.
  suitable_is_allowed(model.people[i], asked, asked.volunteers[i], roster[i])
}

proof fn suitable_is_allowed(
  person: Person,
  asked: Problem,
  volunteer: Volunteer,
  schedule: problem.Schedule,
) {
  require person.stands_for(asked, volunteer), are_open(asked, schedule)
  require rules.suits(asked, volunteer, schedule), schedule.size <= 1 << 48
  claim person.allows(choices_for(asked, volunteer, schedule))
}

// The model loses no roster.
pub proof fn every_roster_has_a_plan(
  model: Model,
  asked: Problem,
  roster: problem.Roster,
  required: [Size],
) {
  require model.stands_for(asked), rules.staffs(asked, roster, required)
  require every schedule in roster { schedule.size <= 1 << 48 }
  claim model.is_staffed_by(plan_for(asked, roster), required)
  claim every shift in 0..model.needs.size {
    headcount(plan_for(asked, roster), shift) == rules.headcount(roster, shift)
  }

  plan = plan_for(asked, roster)
  prove every i in 0..plan.size {
    model.people[i].allows(plan[i]) and every choice in plan[i] { choice.shift < model.needs.size }
  }

  prove every shift in 0..model.needs.size {
    headcount(plan, shift) == rules.headcount(roster, shift)
  } by {
    prove every i in 0..plan.size {
      plan[i].count(choice => choice.shift == shift) == Int(roster[i].has(Size(shift)))
    } by {
      schedule_has_its_choices(model, asked, roster, i)
      shift_is_counted_once(plan[i], roster[i], Size(shift))
    }
  }
}

pub proof fn no_plan_means_no_roster(model: Model, asked: Problem, required: [Size]) {
  require model.stands_for(asked), model.cannot_staff(required)
  claim every roster: problem.Roster { not rules.staffs(asked, roster, required) } by {
    every_roster_has_a_plan(model, asked, roster, required)
  }
}

proof fn one_more_floor(quotas: [Quota], floors: [Int], level: Int) {
  require stand_for_floors(quotas, floors), floors.size <= 1 << 56

  spec more = quotas + [Quota { level, max_below: floors.size }]
  claim stand_for_floors(more, floors + [level])
  claim if floors.last() == level { stand_for_floors(quotas, floors + [level]) }

  prove every each: AnyPlan {
    if each.plan.size > floors.size {
      (count_below(each.plan, level) <= floors.size)
        == (ranking_of(each.plan)[floors.size] >= level)
    }
  } by {
    ranking_counts_those_below(each.plan, level)
    fairness.those_below_come_first(ranking_of(each.plan), level)
  }
}

pub proof fn plan_ranks_as_its_roster(model: Model, asked: Problem, roster: problem.Roster) {
  require model.stands_for(asked), rules.staffs(asked, roster, [])
  claim ranking_of(plan_for(asked, roster)) == rules.ranking_of(asked, roster)

  plan = plan_for(asked, roster)
  prove every i in 0..roster.size {
    total_score(plan[i]) == rules.satisfaction_of(asked.volunteers[i], roster[i])
  }

  prove plan.map(taken => total_score(taken)) == rules.satisfactions_of(asked, roster)
}

pub proof fn no_fairer_plan_means_no_fairer_roster(
  model: Model,
  asked: Problem,
  all: [Size],
  best: [Int],
) {
  require model.stands_for(asked), model.has_none_fairer(best, best.size)
  require all.size == asked.shifts.size, every i in 0..all.size { all[i] == i }
  claim every other: problem.Roster {
    if rules.staffs(asked, other, all) {
      not fairness.outranks(rules.ranking_of(asked, other), best)
    }
  } by {
    every_roster_has_a_plan(model, asked, other, all)
    plan_ranks_as_its_roster(model, asked, other)
    plan = AnyPlan { plan: plan_for(asked, other) }.plan
    prove every shift in 0..all.size { headcount(plan, all[shift]) >= model.needs[shift].min }
    prove model.is_solved_by(plan, [])
  }
}

pub proof fn minimum_is_kept_or_out_of_reach(model: Model, asked: Problem, shift: Int) {
  require model.stands_for(asked), 0 <= shift < asked.shifts.size

  spec (kept, given) = (model.needs[shift].min, asked.shifts[shift].min_people)
  claim kept == given or min(kept, given) > asked.volunteers.size
}
