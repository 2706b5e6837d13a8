// Makes a plan the best when shifts may have gaps. It lowers each shortfall in stint as far as it
// will go, and caps it there, so that the later ones and fairness can only settle ties.
part proofs/shortage

import ./alternation { alternate, exact_share, head_start }
import ./effort { Meter, OutOfTime, Timer }
import ./fairness { gains_within, outranks }
import ./filling { Filler }
import ./gaps
import ./leximin
import ./model as models { AnyPlan, Cap, Choice, Model, Plan, missing_from }
import ./problem { Priority, Problem, Roster }
import ./rules
import ./trading { Trader }

// How many people each shift wants. The people who are missing from that are one of the shortfalls.
pub type Goal = List<Size>

// A goal for each shortfall, in their order. A shift that's missing its first person is deserted.
pub fn goals_for(asked: Problem, model: Model) -> List<Goal> {
  claim are_goals_for(result, asked, model)

  var goals = List<Goal>()
  for priority in Priority.all {
    minimums = List.filled_by(model.needs.size, shift => {
      if asked.shifts[shift].priority == priority { model.needs[shift].min } else { Size(0) }
    })

    goals.push(minimums)
    goals.push(minimums.map(minimum => Size(min(minimum, 1))))
  }

  goals
}

pub fn shortfalls(counts: [Int], goals: [Goal]) -> List<Int> {
  claim result.size == goals.size
  claim every step in 0..goals.size { result[step] == models.missing_by(counts, goals[step]) }

  goals.map(goal => models.missing(counts, goal))
}

// Caps the first shortfalls at these limits.
fn within(model: Model, goals: [Goal], limits: [Int]) -> Model {
  claim result.people.size == model.people.size
  claim every each: AnyPlan {
    if is_within(each.plan, model, goals, limits) { result.is_solved_by(each.plan, []) }
  }

  model.capped(List.filled_by(limits.size, step => Cap { wanted: goals[step], most: limits[step] }))
}

// Returns the least shortfalls, which `best` then has. It only gets better, so it's still of use if
// time runs out.
pub fn lower_all(model: Model, goals: [Goal], edit best: Plan, edit meter: Meter) -> List<Int> {
  claim (fails OutOfTime {}) == (Timer.is_up returned true)
  claim if succeeds {
    result.size == goals.size and are_least(result, model, goals)
  }

  ideal = within(model, goals, List.filled(goals.size, 0))
  var filler = Filler(ideal), least = List<Int>()
  improve(model, goals, edit filler, edit best, head_start * model.stint_length(), edit meter)
  while least.size < goals.size {
    // However `best` changes, no plan can do better on the steps that are settled.
    invariant are_least(least, model, goals)

    step = least.size
    now = shortfalls(model.headcounts(best), goals)[step]
    if now == 0
        or not lower(model, goals, copy least + [now - 1], edit filler, edit best, edit meter) {
      proof one_more_is_least(least, now, model, goals)
      least.push(now)
    }
  }

  least
}

// Brings the first shortfalls of `best` within the limits, or else returns false.
fn lower(
  model: Model,
  goals: [Goal],
  limits: [Int],
  edit filler: Filler,
  edit best: Plan,
  edit meter: Meter,
) -> Bool {
  claim (fails OutOfTime {}) == (Timer.is_up returned true)
  claim if succeeds and not result { no_plan_is_within(model, goals, limits) }

  capped = within(model, goals, limits)
  stint = model.stint_length()
  ending = alternate(
    capped,
    [],
    edit best,
    exact_share * stint,
    edit meter,
    (edit plan, edit lent_meter) => {
      improve(model, goals, edit filler, edit plan, stint, edit lent_meter)
      shortfalls(model.headcounts(plan), goals)[..limits.size] <= limits
    },
  )

  if ending is :found_exactly(plan) { best = plan }
  ending != :impossible
}

// A stint of the local searches. It trades too, so that the plan is fairly shared even if the gaps
// are never settled.
fn improve(
  model: Model,
  goals: [Goal],
  edit filler: Filler,
  edit best: Plan,
  patience: Int,
  edit meter: Meter,
) {
  claim (fails OutOfTime {}) == (Timer.is_up returned true)

  filler.improve(edit best, edit meter)
  now = shortfalls(model.headcounts(best), goals)
  if now.all(shortfall => shortfall == 0) { return }
  capped = within(model, goals, now)
  var trader = Trader(capped)
  trader.improve(edit best, patience, edit meter)
}

// `best` has to have the `least` shortfalls already.
pub fn make_fairest(model: Model, goals: [Goal], least: [Int], edit best: Plan, edit meter: Meter) {
  claim (fails OutOfTime {}) == (Timer.is_up returned true)
  claim if succeeds {
    none_within_is_fairer(model, goals, least, models.ranking_of(best))
  }

  leximin.make_fairest(within(model, goals, least), edit best, edit meter)
}
