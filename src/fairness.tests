import random
import ./brute_force
import ./rules
import ./samples { problem_of, ranking_of, shift, small_problem, volunteer }

test "trying every roster prefers a fair split to a higher total" {
  asked = problem_of([shift(0, 1), shift(1, 2)], [volunteer([10, 3]), volunteer([2, 1])])
  expect brute_force.fairest(asked) == [2, 3]
  expect ranking_of(asked, [[1], [0]]) == [2, 3]
  expect is_fairer(ranking_of(asked, [[1], [0]]), ranking_of(asked, [[0], [1]]))
}

test "any roster that passes the check is among all rosters, and is no fairer than the best" (
  seed: u32,
) {
  var rng = random.new(seed)
  asked = small_problem(edit rng)
  all = brute_force.rankings(asked, asked.all_shifts())
  best = brute_force.fairest(asked)
  for _ in 0..200 {
    roster = asked.volunteers.map(_ => asked.all_shifts().filter(_ => rng.chance(0.25)))
    if not rules.is_valid(asked, roster, asked.all_shifts()) { continue }
    found = ranking_of(asked, roster)
    expect all.has(found)
    expect best is some(fairest) and (fairest == found or is_fairer(fairest, found))
  }
}
