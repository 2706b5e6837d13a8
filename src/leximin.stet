// Makes a plan the fairest, one level of satisfaction at a time, from the lowest up.
part proofs/leximin

import ./alternation { alternate, exact_share, head_start }
import ./effort { Meter, OutOfTime, Timer }
import ./fairness { gains_within, outranks }
import ./model as models { AnyPlan, Choice, Model, Plan, ranking_of, reaches }
import ./trading { Trader }

spec fn is_as_fair(now: [List<Choice>], before: [List<Choice>]) -> Bool {
  now.size == before.size and not outranks(ranking_of(before), ranking_of(now))
}

spec fn no_plan_reaches(model: Model, floors: [Int]) -> Bool {
  every each: AnyPlan {
    if model.is_solved_by(each.plan, []) { not reaches(ranking_of(each.plan), floors) }
  }
}

// `best` has to meet the needs. It only gets fairer, so it's still of use if time runs out.
pub fn make_fairest(model: Model, edit best: Plan, edit meter: Meter) {
  require best.size == model.people.size
  claim (fails OutOfTime {}) == (Timer.is_up returned true)
  claim if succeeds { model.has_none_fairer(ranking_of(best), best.size) }

  var trader = Trader(model)
  trade(edit trader, edit best, head_start * model.stint_length(), edit meter)

  var settled = 0  // No plan is fairer in these first places of the ranking.
  var stride = 1   // How many people to try to lift at once.
  while settled < best.size {
    invariant best.size == model.people.size, 0 <= settled <= best.size, stride >= 1

    // However `best` changes, the settled places stay settled.
    invariant model.has_none_fairer(ranking_of(best), settled)

    ranking = models.ranking(best)
    level = ranking[settled]
    tied_until = ranking.partition_point(each => each <= level)
    lifted = min(stride, tied_until - settled)
    floors = ranking[..tied_until - lifted] + [level + 1]
    if lift(model, floors, edit trader, edit best, edit meter) {
      stride = 2 * lifted
    } else {
      // A plan that was fairer in any of the tied places would have lifted at least one person.
      if lifted == 1 {
        proof tied_places_are_settled(model, ranking, settled, tied_until, floors)
        settled = tied_until
      }

      stride = 1
    }

    proof places_stay_settled(model, ranking_of(best), ranking, settled)
  }
}

// Makes `best` fairer than it was in a place that `floors` covers, or else returns false.
fn lift(
  model: Model,
  floors: [Int],
  edit trader: Trader,
  edit best: Plan,
  edit meter: Meter,
) -> Bool {
  proved require floors.size <= model.people.size
  claim (fails OutOfTime {}) == (Timer.is_up returned true)
  claim if succeeds { is_as_fair(best, old best) }
  claim if succeeds and not result { no_plan_reaches(model, floors) }

  stint = model.stint_length()
  quotas = models.quotas_for(floors)
  spec first = best
  ending = alternate(
    model,
    quotas,
    edit best,
    exact_share * stint,
    edit meter,
    (edit plan, edit lent_meter) => {
      trade(edit trader, edit plan, stint, edit lent_meter)
      models.ranking(plan)[..floors.size] >= floors
    },
  )

  // The exact search only aims for the floors, so trades may take its plan further.
  if ending is :found_exactly(plan) {
    spec earlier = best
    before = models.ranking(best)
    best = plan
    check_no_less_fair(best, before)
    proof as_fair_is_transitive(best, earlier, first)
    trade(edit trader, edit best, stint, edit meter)
  }

  ending != :impossible
}

fn trade(edit trader: Trader, edit best: Plan, patience: Int, edit meter: Meter) {
  claim (fails OutOfTime {}) == (Timer.is_up returned true)
  claim if succeeds { is_as_fair(best, old best) }

  before = models.ranking(best)
  trader.improve(edit best, patience, edit meter)
  check_no_less_fair(best, before)
}

// The searches' plans aren't proved to be fairer, and one that wasn't would undo a settled place.
fn check_no_less_fair(plan: Plan, before: [Int]) {
  claim plan.size == before.size, not outranks(before, ranking_of(plan))

  if fairness.is_fairer(before, models.ranking(plan)) { panic("the search made a plan less fair") }
}
