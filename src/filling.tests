import ./brute_force
import ./effort { Timer }
import ./model { Cap }
import ./problem { Problem, Volunteer }
import ./rules
import ./samples { FakeTimer, hours, problem_of, shift, short_problem, volunteer }
import ./shortage

with Timer = FakeTimer {}

fn with_goals(asked: Problem) -> Model {
  full = Model(asked)
  full.capped(shortage.goals_for(asked, full).map(wanted => Cap { wanted, most: 0 }))
}

test "filling keeps every rule, and only changes a plan to leave fewer missing" (seed: u32) {
  var rng = random.new(seed), meter = Meter()
  asked = short_problem(edit rng)
  ideal = with_goals(asked)
  var filler = Filler(ideal), best = ideal.empty_plan()
  for _ in 0..5 {
    before = model.to_roster(best)
    filler.improve(edit best, edit meter)
    after = model.to_roster(best)
    expect rules.is_valid(asked, after, [])
    expect after == before
      or brute_force.merit_of(asked, after)[..6] > brute_force.merit_of(asked, before)[..6]
  }
}

test "it closes a gap that takes three people moving along" {
  people =
    List.filled_by(3, i => Volunteer { ..volunteer(), available: [hours(i, i + 2)], max_shifts: 1 })

  ideal = with_goals(problem_of([shift(0, 1), shift(1, 2), shift(2, 3)], people))
  var best: Plan = [[ideal.people[0].choices[1]], [ideal.people[1].choices[1]], []]
  var filler = Filler(ideal), meter = Meter()
  filler.improve(edit best, edit meter)
  expect model.to_roster(best) == [[0], [1], [2]]
}
