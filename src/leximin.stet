// Makes a plan the fairest, one level of satisfaction at a time, from the lowest up.
import ./effort { Meter, Timer }
import ./model as models { Model, Plan }
import ./search { Search }
import ./trading { Trader }

// `best` has to meet the needs. It only gets fairer, so it's still of use if time runs out.
pub fn make_fairest(model: Model, edit best: Plan, edit meter: Meter) {
  claim fails == (Timer.is_up returned true)

  var trader = Trader(model)
  trader.improve(edit best, 4 * model.turn_length(), edit meter)

  var settled = 0  // No plan is fairer in these first places of the ranking.
  var stride = 1   // How many people to try to lift at once.
  while settled < best.size {
    ranking = models.ranking(best)
    level = ranking[settled]
    tied_until = ranking.partition_point(each => each <= level)
    lifted = min(stride, tied_until - settled)
    floors = ranking[..tied_until - lifted] + [level + 1]
    if lift(model, floors, edit trader, edit best, edit meter) {
      stride = 2 * lifted
    } else {
      // A plan that was fairer in any of the tied places would have lifted at least one person.
      if lifted == 1 { settled = tied_until }
      stride = 1
    }
  }
}

// Makes `best` fairer than it was in a place that `floors` covers. Returns false only if no plan
// reaches the floors.
fn lift(
  model: Model,
  floors: [Int],
  edit trader: Trader,
  edit best: Plan,
  edit meter: Meter,
) -> Bool {
  claim fails == (Timer.is_up returned true)

  turn = model.turn_length()
  var search = Search(model, models.quotas_for(floors), best)
  loop {
    match search.run(4 * turn, edit meter) {
      :found(plan) => best = plan
      :impossible => return false
      :undecided => {}
    }

    trader.improve(edit best, turn, edit meter)
    if models.ranking(best)[..floors.size] >= floors { return true }
  }
}
