// Has the exact search and a local one work on the same question, in alternate stints. The local
// search is quick to find plans, and only the exact one can show that there's none.
import ./effort { Meter }
import ./model { Model, Plan, Quota }
import ./search { Search }

pub type Ending = found_exactly(Plan) | found_locally | impossible

// While a plan is being improved, the exact search gets this many times the local one's work, since
// only it can show that there's nothing more to gain.
pub const exact_share = 4

// The stints that the local search has before that, so that the exact one starts from a good plan.
pub const head_start = 4

// Looks for a plan that meets the needs, the caps and the quotas. The exact search goes first, for
// `exact_work` at a time. `local_stint` returns whether it has found such a plan. It may improve
// `start`, which is where the exact search starts again whenever it's stuck.
//
// Its callers' claims cover it. One here couldn't say what `local_stint` does with the timer.
pub fn alternate<E>(
  model: Model,
  quotas: [Quota],
  edit start: Plan,
  exact_work: Int,
  edit meter: Meter,
  local_stint: fn(edit Plan, edit Meter) -> Bool fails E,
) -> Ending {
  var search = Search(model, quotas, start)
  loop {
    match search.run(exact_work, edit meter) {
      :found(plan) => return :found_exactly(plan)
      :impossible => return :impossible
      :undecided => if local_stint(edit start, edit meter) { return :found_locally }
    }

    search.restart_if_stuck(start)
  }
}
