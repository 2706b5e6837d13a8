// Makes a plan the fairest, one level of satisfaction at a time, from the lowest up.
import ./effort { Meter }
import ./model as models { Model, Plan }
import ./search { Search }

// `best` has to meet the needs. It only gets fairer, so it's still of use if time runs out.
pub fn make_fairest(model: Model, edit best: Plan, edit meter: Meter) {
  var settled = 0  // No plan is fairer in these first places of the ranking.
  while settled < best.size {
    ranking = models.ranking(best)
    level = ranking[settled]
    tied_until = ranking.partition_point(each => each <= level)

    // A plan that's fairer in any of the tied places has at least one person fewer on this level.
    floors = ranking[..tied_until - 1] + [level + 1]
    if reach(model, floors, best, edit meter) is some(plan) {
      best = plan
    } else {
      settled = tied_until
    }
  }
}

fn reach(model: Model, floors: [Int], start: Plan, edit meter: Meter) -> Plan? {
  var search = Search(model, models.quotas_for(floors), start)
  loop {
    match search.run(model.turn_length(), edit meter) {
      :found(plan) => return plan
      :impossible => return none
      :undecided => {}
    }
  }
}
