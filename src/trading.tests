import ./conflict
import ./effort { Timer }
import ./problem { Volunteer }
import ./rules
import ./samples { FakeTimer, problem_of, shift, short_problem, small_problem, volunteer }

with Timer = FakeTimer {}

test "trading keeps every rule, and never makes a plan less fair" (seed: u32) {
  var rng = random.new(seed), meter = Meter()
  asked = small_problem(edit rng)
  model = Model(asked)
  :staffed(start) = conflict.staff_all(model, edit meter) else return
  var trader = Trader(model), best = copy start
  for _ in 0..20 {
    before = models.ranking(best)
    trader.improve(edit best, 2000, edit meter)
    expect rules.is_valid(asked, models.to_roster(best), asked.all_shifts())
    expect models.ranking(best) >= before
  }
}

test "it finds a trade among three people, where no two would swap" {
  people = [[1, 2, 0], [0, 1, 2], [2, 0, 1]].map(scores => Volunteer {
    ..volunteer(scores),
    max_shifts: 1,
  })

  model = Model(problem_of([shift(0, 1), shift(1, 2), shift(2, 3)], people))
  var best = List.filled_by(3, person => List.filled(1, model.people[person].choices[person]))
  var trader = Trader(model), meter = Meter()
  trader.improve(edit best, 100_000, edit meter)
  expect models.to_roster(best) == [[1], [2], [0]]
}

test "trading never passes a cap" (seed: u32) {
  var rng = random.new(seed), meter = Meter()
  asked = short_problem(edit rng)
  full = Model(asked)
  var best = full.empty_plan()
  for _ in 0..5 {
    counts = full.headcounts(best)
    caps = List.filled_by(1 + rng.below(3), _ => {
      wanted = full.needs.map(need => Size(rng.below(need.min + 1)))
      models.Cap { wanted, most: models.missing(counts, wanted) }
    })

    model = full.capped(caps)
    before = models.ranking(best)
    var trader = Trader(model)
    trader.improve(edit best, 10_000, edit meter)
    expect rules.is_valid(asked, models.to_roster(best), []) and model.is_met_by(best, [])
    expect models.ranking(best) >= before
  }
}

test "wherever trading stops, no more are missing than at any earlier stop" (seed: u32) {
  var rng = random.new(seed)
  full = Model(short_problem(edit rng))
  wanted = full.needs.map(need => need.min)
  model = full.capped([models.Cap { wanted, most: wanted.sum() }])
  var earlier = wanted.sum()
  for checks in 0..12 {
    Timer.checks_left = checks
    var trader = Trader(model), best = model.empty_plan(), meter = Meter()
    trader.improve(edit best, 100_000, edit meter) catch _ {}
    missing = models.missing(model.headcounts(best), wanted)
    expect missing <= earlier
    earlier = missing
  }
}

test "it moves a gap to another shift, but doesn't open one, to be fairer" {
  var meter = Meter()
  full_pair = Model(problem_of([shift(0, 2), shift(1, 3)], [volunteer([-2, -1])]))
  pair = full_pair.capped([models.Cap { wanted: [1, 1], most: 1 }])
  var moved: Plan = [[pair.people[0].choices[0]]], mover = Trader(pair)
  mover.improve(edit moved, 100_000, edit meter)
  expect models.to_roster(moved) == [[1]]
}
