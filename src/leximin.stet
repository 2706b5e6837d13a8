// Makes a plan the fairest, one level of satisfaction at a time, from the lowest up.
import ./effort { Meter }
import ./model as models { Model, Plan }
import ./search { Search }
import ./trading { Trader }

// `best` has to meet the needs. It only gets fairer, so it's still of use if time runs out.
pub fn make_fairest(model: Model, edit best: Plan, edit meter: Meter) {
  var trader = Trader(model)
  turn = model.turn_length()
  trader.improve(edit best, 4 * turn, edit meter)

  var settled = 0  // No plan is fairer in these first places of the ranking.
  while settled < best.size {
    ranking = models.ranking(best)
    level = ranking[settled]
    tied_until = ranking.partition_point(each => each <= level)

    // A plan that's fairer in any of the tied places has at least one person fewer on this level.
    floors = ranking[..tied_until - 1] + [level + 1]
    var search = Search(model, models.quotas_for(floors), best)
    loop {
      match search.run(4 * turn, edit meter) {
        :found(plan) => {
          best = plan
          trader.improve(edit best, turn, edit meter)
          break
        }
        :impossible => {
          settled = tied_until
          break
        }
        :undecided => {
          trader.improve(edit best, turn, edit meter)
          if models.ranking(best)[tied_until - 1] > level { break }
        }
      }
    }
  }
}
