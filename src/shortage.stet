// Makes a plan the best when shifts may have gaps. It lowers each shortfall in turn as far as it
// will go, and caps it there, so that the later ones and fairness can only settle ties.
import ./effort { Meter, Timer }
import ./filling { Filler }
import ./leximin
import ./model as models { Cap, Model, Plan }
import ./problem { Priority, Problem }
import ./search { Search }
import ./trading { Trader }

// How many people each shift wants. The people who are missing from that are one of the shortfalls.
pub type Goal = List<Size>

// A goal for each shortfall, in their order. A shift that's missing its first person is deserted.
pub fn goals_for(asked: Problem, model: Model) -> List<Goal> {
  var goals = List<Goal>()
  for priority in Priority.all {
    minimums = List.filled_by(model.needs.size, shift => {
      if asked.shifts[shift].priority == priority { model.needs[shift].min } else { Size(0) }
    })

    goals.push(minimums)
    goals.push(minimums.map(minimum => Size(min(minimum, 1))))
  }

  goals
}

pub fn shortfalls(counts: [Int], goals: [Goal]) -> List<Int> {
  goals.map(goal => models.missing(counts, goal))
}

// Caps the first shortfalls at these limits.
fn within(model: Model, goals: [Goal], limits: [Int]) -> Model {
  model.capped(List.filled_by(limits.size, step => Cap { wanted: goals[step], most: limits[step] }))
}

// Returns the least shortfalls, which `best` then has. It only gets better, so it's still of use if
// time runs out.
pub fn lower_all(model: Model, goals: [Goal], edit best: Plan, edit meter: Meter) -> List<Int> {
  claim fails == (Timer.is_up returned true)

  ideal = within(model, goals, List.filled(goals.size, 0))
  var filler = Filler(ideal), least = List<Int>()
  improve(model, goals, edit filler, edit best, 4 * model.turn_length(), edit meter)
  while least.size < goals.size {
    step = least.size
    now = shortfalls(model.headcounts(best), goals)[step]
    if now == 0
        or not lower(model, goals, copy least + [now - 1], edit filler, edit best, edit meter) {
      least.push(now)
    }
  }

  least
}

// Brings the first shortfalls of `best` within the limits, or else returns false.
fn lower(
  model: Model,
  goals: [Goal],
  limits: [Int],
  edit filler: Filler,
  edit best: Plan,
  edit meter: Meter,
) -> Bool {
  claim fails == (Timer.is_up returned true)

  capped = within(model, goals, limits)
  turn = model.turn_length()
  var search = Search(capped, [], best)
  loop {
    match search.run(4 * turn, edit meter) {
      :found(plan) => {
        best = plan
        return true
      }
      :impossible => return false
      :undecided => {}
    }

    improve(model, goals, edit filler, edit best, turn, edit meter)
    if shortfalls(model.headcounts(best), goals)[..limits.size] <= limits { return true }
  }
}

// A turn of the local searches. It trades too, so that the plan is fairly shared even if the gaps
// are never settled.
fn improve(
  model: Model,
  goals: [Goal],
  edit filler: Filler,
  edit best: Plan,
  patience: Int,
  edit meter: Meter,
) {
  claim fails == (Timer.is_up returned true)

  filler.improve(edit best, edit meter)
  now = shortfalls(model.headcounts(best), goals)
  if now.all(shortfall => shortfall == 0) { return }
  capped = within(model, goals, now)
  var trader = Trader(capped)
  trader.improve(edit best, patience, edit meter)
}

// `best` has to have the `least` shortfalls already.
pub fn make_fairest(model: Model, goals: [Goal], least: [Int], edit best: Plan, edit meter: Meter) {
  claim fails == (Timer.is_up returned true)

  leximin.make_fairest(within(model, goals, least), edit best, edit meter)
}
