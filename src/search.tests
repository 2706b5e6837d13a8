import random
import ./brute_force
import ./effort { Timer }
import ./problem { Problem }
import ./rules
import ./samples {
  FakeTimer, problem_of, ranking_of, shift, short_problem, small_problem, volunteer,
}

with Timer = FakeTimer {}

fn reaches_floors(ranking: [Int], floors: [Int]) -> Bool {
  every i in 0..floors.size { ranking[i] >= floors[i] }
}

fn some_roster_reaches(asked: Problem, floors: [Int]) -> Bool {
  brute_force.rankings(asked, asked.all_shifts()).any(ranking => reaches_floors(ranking, floors))
}

// Searches a little at a time, so that it has to carry on where it stopped.
fn check_floors(asked: Problem, floors: [Int], max_iterations: Int, by_counts: Bool = false) {
  model = Model(asked)
  var search = Search(model, models.quotas_for(floors), model.empty_plan(), max_iterations)
  if by_counts { search.strategy = :counts_first(Groups(model)) }
  var meter = Meter(), answer = Answer.undecided
  while answer == :undecided { answer = search.run(100, edit meter) }
  expect (answer is :found(_)) == some_roster_reaches(asked, floors)
  if answer is :found(plan) {
    roster = models.to_roster(plan)
    expect rules.is_valid(asked, roster, asked.all_shifts())
    expect reaches_floors(ranking_of(asked, roster), floors)
  }
}

// Floors that are close to those of some roster, so that both answers are common.
fn floors_near(asked: Problem, edit rng: random.Rng) -> List<Int> {
  ranking = rng.choice(brute_force.rankings(asked, asked.all_shifts()).keys()) else return []
  ranking[..rng.below(ranking.size + 1)].map(level => level + rng.below(3)).sorted()
}

test "it finds a plan exactly when some roster reaches the floors" (seed: u32) {
  var rng = random.new(seed)
  asked = small_problem(edit rng)
  for _ in 0..3 { check_floors(asked, floors_near(asked, edit rng), 10_000) }
}

test "it's still exact if the relaxation gives little advice, or none" (seed: u32) {
  var rng = random.new(seed)
  asked = small_problem(edit rng)
  if asked.shifts.size * asked.volunteers.size > 12 { return }
  for max_iterations in 0..3 {
    check_floors(asked, floors_near(asked, edit rng), max_iterations)
  }
}

test "it's still exact when it splits on counts" (seed: u32) {
  var rng = random.new(seed)
  asked = small_problem(edit rng)
  for _ in 0..3 {
    check_floors(asked, floors_near(asked, edit rng), 10_000, by_counts: true)
  }
}

test "it sees at once that 20 people can't cover 21 shifts at the same time" {
  model = Model(problem_of(List.filled(21, shift(0, 1)), List.filled(20, volunteer())))
  var search = Search(model, [], model.empty_plan()), meter = Meter()
  expect search.run(10_000_000, edit meter) == :impossible
}

// Dividing shifts among people with much the same tastes is where a relaxation promises too much,
// so that the search has to go back on its choices.
test "it reaches the fairest division, and can't pass it in any place" (seed: u32) {
  var rng = random.new(seed)
  shifts = List.filled_by(7, i => shift(3 * i, 3 * i + 1 + rng.below(4)))
  tastes = shifts.map(_ => rng.below(30))
  asked =
    problem_of(shifts, List.filled_by(3, _ => volunteer(tastes.map(taste => taste + rng.below(9)))))
  fairest = brute_force.fairest_division(asked) else panic("at most two shifts overlap")
  model = Model(asked)
  by_counts = each(false, true)
  for place in 0..3 {
    for extra in 0..2 {
      floors = fairest[..place] + [fairest[place] + extra]
      var search = Search(model, models.quotas_for(floors), model.empty_plan()), meter = Meter()
      if by_counts { search.strategy = :counts_first(Groups(model)) }
      answer = search.run(1 << 40, edit meter)
      expect if extra == 0 { answer is :found(_) } else { answer == :impossible }
    }
  }
}

fn count_missing(counts: [Int], wanted: [Size]) -> Int {
  List.filled_by(counts.size, shift => max(wanted[shift] - counts[shift], 0)).sum()
}

test "it finds a plan exactly when some roster keeps the caps and reaches the floors" (seed: u32) {
  var rng = random.new(seed), meter = Meter()
  asked = short_problem(edit rng)
  tallies = brute_force.tallies(asked, asked.all_shifts()).keys()
  (near_counts, near_ranking) = tallies[rng.below(tallies.size)]
  floors = near_ranking[..rng.below(near_ranking.size + 1)]
  full = Model(asked)
  caps = List.filled_by(rng.below(4), _ => {
    wanted = full.needs.map(need => Size(rng.below(need.min + 1)))
    models.Cap { wanted, most: max(count_missing(near_counts, wanted) - rng.below(3), 0) }
  })

  is_possible = tallies.any(((counts, ranking)) => {
    caps.all(cap => count_missing(counts, cap.wanted) <= cap.most)
      and reaches_floors(ranking, floors)
  })

  model = full.capped(caps)
  var search = Search(model, models.quotas_for(floors), model.empty_plan())
  if each(false, true) { search.strategy = :counts_first(Groups(model)) }
  answer = search.run(1 << 40, edit meter)
  expect (answer is :found(_)) == is_possible
  :found(plan) = answer else return
  expect rules.is_valid(asked, models.to_roster(plan), [])
  expect caps.all(cap => count_missing(model.headcounts(plan), cap.wanted) <= cap.most)
}

test "it sees at once that 20 people leave 22 of 42 places, and one of 21 shifts, unfilled" {
  full = Model(problem_of(List.filled(21, shift(0, 1, 2, 2)), List.filled(20, volunteer())))
  for (gaps, deserted) in [(21, 21), (22, 0), (22, 1)] {
    model = full.capped([
      models.Cap { wanted: List.filled(21, 2), most: gaps },
      models.Cap { wanted: List.filled(21, 1), most: deserted },
    ])

    var search = Search(model, [], model.empty_plan()), meter = Meter()
    answer = search.run(10_000_000, edit meter)
    expect if (gaps, deserted) == (22, 1) { answer is :found(_) } else { answer == :impossible }
  }
}

test "whatever cuts it starts with, it finds a plan exactly when some roster reaches the floors" (
  seed: u32,
) {
  var rng = random.new(seed), meter = Meter()
  asked = small_problem(edit rng)
  floors = floors_near(asked, edit rng)
  model = Model(asked)
  var search = Search(model, models.quotas_for(floors), model.empty_plan())
  for _ in 0..1 + rng.below(4) {
    cut = Cut {
      people: model.people.map(_ => rng.chance(0.7)),
      shifts: model.needs.map(_ => rng.chance(0.7)),
      bound: rng.below(4),
      is_floor: rng.chance(0.5),
    }

    search.make_cut(cut, is_first: true)
  }

  expect (search.run(1 << 40, edit meter) is :found(_)) == some_roster_reaches(asked, floors)
}
