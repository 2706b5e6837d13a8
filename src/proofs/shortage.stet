// Why no roster beats one that has the least shortfalls, and is the fairest of those that do.
part of shortage

spec fn is_goal_for(
  goal: [Size],
  asked: Problem,
  model: Model,
  priority: Priority,
  is_first_only: Bool,
) -> Bool {
  goal.size == model.needs.size and every shift in 0..goal.size {
    shift < asked.shifts.size
      and goal[shift]
        == if asked.shifts[shift].priority != priority {
          0
        } else if is_first_only {
          min(model.needs[shift].min, 1)
        } else {
          model.needs[shift].min
        }
  }
}

pub spec fn are_goals_for(goals: [Goal], asked: Problem, model: Model) -> Bool {
  goals.size == 6
    and is_goal_for(goals[0], asked, model, :high, false)
    and is_goal_for(goals[1], asked, model, :high, true)
    and is_goal_for(goals[2], asked, model, :normal, false)
    and is_goal_for(goals[3], asked, model, :normal, true)
    and is_goal_for(goals[4], asked, model, :low, false)
    and is_goal_for(goals[5], asked, model, :low, true)
}

spec fn shortfalls_of(plan: [List<Choice>], goals: [Goal]) -> [Int] {
  claim result.size == goals.size
  claim every step in 0..goals.size { result[step] == missing_from(plan, goals[step]) }

  goals.map(goal => missing_from(plan, goal))
}

spec fn is_within(plan: [List<Choice>], model: Model, goals: [Goal], limits: [Int]) -> Bool {
  model.is_staffed_by(plan, [])
    and limits.size <= goals.size
    and every step in 0..limits.size { missing_from(plan, goals[step]) <= limits[step] }
}

spec fn no_plan_is_within(model: Model, goals: [Goal], limits: [Int]) -> Bool {
  every each: AnyPlan { not is_within(each.plan, model, goals, limits) }
}

// No plan's first shortfalls are lower than these, where they first differ.
pub spec fn are_least(least: [Int], model: Model, goals: [Goal]) -> Bool {
  least.size <= goals.size and every each: AnyPlan {
    if model.is_staffed_by(each.plan, []) {
      not gains_within(least, shortfalls_of(each.plan, goals), least.size)
    }
  }
}

pub spec fn none_within_is_fairer(model: Model, goals: [Goal], limits: [Int], best: [Int]) -> Bool {
  every each: AnyPlan {
    if is_within(each.plan, model, goals, limits) {
      not outranks(models.ranking_of(each.plan), best)
    }
  }
}

proof fn one_more_is_least(least: [Int], next: Int, model: Model, goals: [Goal]) {
  require are_least(least, model, goals), least.size < goals.size
  require next == 0 or no_plan_is_within(model, goals, least + [next - 1])
  claim are_least(least + [next], model, goals)
}

// The model cuts down a minimum that's more than everyone could meet. Every roster has these gaps
// too.
spec fn gaps_left_out(asked: Problem, model: Model, priority: Priority) -> Int {
  require model.needs.size == asked.shifts.size

  range_list(0, asked.shifts.size).sum(shift => {
    if asked.shifts[shift].priority == priority {
      asked.shifts[shift].min_people - model.needs[shift].min
    } else {
      0
    }
  })
}

spec fn has_crews_of(plan: [List<Choice>], roster: Roster, asked: Problem) -> Bool {
  roster.size == asked.volunteers.size and every shift in 0..asked.shifts.size {
    models.headcount(plan, shift) == rules.headcount(roster, shift)
  }
}

proof fn goals_count_the_shortfalls(
  asked: Problem,
  model: Model,
  roster: Roster,
  plan: [List<Choice>],
  priority: Priority,
  all: [Size],
  firsts: [Size],
) {
  require model.stands_for(asked), has_crews_of(plan, roster, asked)
  require is_goal_for(all, asked, model, priority, false),
    is_goal_for(firsts, asked, model, priority, true)
  claim gaps.gaps_at(asked, roster, priority)
    == missing_from(plan, all) + gaps_left_out(asked, model, priority)
  claim gaps.deserted_at(asked, roster, priority) == missing_from(plan, firsts)

  prove every shift in 0..asked.shifts.size {
    (model.needs[shift].min > 0) == (asked.shifts[shift].min_people > 0)
      and gaps.gaps_on(asked, roster, shift)
        == max(model.needs[shift].min - models.headcount(plan, shift), 0)
          + asked.shifts[shift].min_people
          - model.needs[shift].min
  } by {
    models.minimum_is_kept_or_out_of_reach(model, asked, shift)
  }
}

// A roster's shortfalls are its plan's, apart from amounts that are the same for every roster.
spec fn differ_by_a_constant(real: [Int], planned: [Int], asked: Problem, model: Model) -> Bool {
  model.needs.size == asked.shifts.size
    and real.size == 6
    and planned.size == 6
    and real[0] == planned[0] + gaps_left_out(asked, model, :high)
    and real[1] == planned[1]
    and real[2] == planned[2] + gaps_left_out(asked, model, :normal)
    and real[3] == planned[3]
    and real[4] == planned[4] + gaps_left_out(asked, model, :low)
    and real[5] == planned[5]
}

proof fn plan_falls_short_as_its_roster(
  asked: Problem,
  model: Model,
  goals: [Goal],
  roster: Roster,
  plan: [List<Choice>],
) {
  require model.stands_for(asked),
    are_goals_for(goals, asked, model),
    has_crews_of(plan, roster, asked)
  claim differ_by_a_constant(
    gaps.shortfalls_of(asked, roster),
    shortfalls_of(plan, goals),
    asked,
    model,
  )

  goals_count_the_shortfalls(asked, model, roster, plan, :high, goals[0], goals[1])
  goals_count_the_shortfalls(asked, model, roster, plan, :normal, goals[2], goals[3])
  goals_count_the_shortfalls(asked, model, roster, plan, :low, goals[4], goals[5])
}

proof fn a_constant_changes_no_order(
  a: [Int],
  a_planned: [Int],
  b: [Int],
  b_planned: [Int],
  asked: Problem,
  model: Model,
) {
  require differ_by_a_constant(a, a_planned, asked, model),
    differ_by_a_constant(b, b_planned, asked, model)
  claim if a == b { a_planned == b_planned }
  claim if outranks(a, b) { outranks(a_planned, b_planned) }
}

pub proof fn no_better_plan_means_no_better_roster(
  asked: Problem,
  model: Model,
  goals: [Goal],
  least: [Int],
  roster: Roster,
  counts: [Int],
) {
  require model.stands_for(asked),
    are_goals_for(goals, asked, model),
    rules.staffs(asked, roster, [])
  require least.size == goals.size, are_least(least, model, goals)
  require none_within_is_fairer(model, goals, least, rules.ranking_of(asked, roster))
  require counts.size == asked.shifts.size,
    every shift in 0..counts.size { counts[shift] == rules.headcount(roster, shift) }
  require every step in 0..goals.size { least[step] == models.missing_by(counts, goals[step]) }
  claim gaps.is_unbeaten(asked, roster)

  own = models.plan_for(asked, roster)
  models.every_roster_has_a_plan(model, asked, roster, [])
  prove every step in 0..goals.size { least[step] == missing_from(own, goals[step]) }
  prove shortfalls_of(own, goals) == least
  plan_falls_short_as_its_roster(asked, model, goals, roster, own)
  prove every other: Roster {
    if rules.staffs(asked, other, []) { not gaps.beats(asked, other, roster) }
  } by {
    models.every_roster_has_a_plan(model, asked, other, [])
    models.plan_ranks_as_its_roster(model, asked, other)
    plan = AnyPlan { plan: models.plan_for(asked, other) }.plan
    plan_falls_short_as_its_roster(asked, model, goals, other, plan)
    a_constant_changes_no_order(
      gaps.shortfalls_of(asked, roster),
      least,
      gaps.shortfalls_of(asked, other),
      shortfalls_of(plan, goals),
      asked,
      model,
    )
  }
}
