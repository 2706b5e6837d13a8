import random
import ./brute_force
import ./problem { Priority, Shift, Volunteer }
import ./samples {
  FakeTimer, busy_problem, problem_of, ranking_of, shift, short_problem, small_problem, together,
  volunteer,
}

with Timer = FakeTimer {}

fn fairest_ranking(asked: Problem) -> List<Int>? {
  match allocate(asked) {
    :fairest(roster) => ranking_of(asked, roster)
    :impossible(_) => none
    else => panic("there was no time limit, and no gaps were allowed")
  }
}

test "small cases agree with trying every roster" (seed: u32) {
  var rng = random.new(seed)
  for _ in 0..3 {
    asked = small_problem(edit rng)
    expect fairest_ranking(asked) == brute_force.fairest(asked)
  }
}

test "fairness doesn't give way to a higher total" {
  asked = problem_of([shift(0, 1), shift(1, 2)], [volunteer([100, 3]), volunteer([2, 1])])
  expect allocate(asked) == :fairest([[1], [0]])
}

test "someone who can't be helped doesn't end the search for the others" {
  away = Volunteer { ..volunteer([9, 9]), available: [] }
  asked = problem_of([shift(0, 1), shift(1, 2)], [away, volunteer([100, 3]), volunteer([2, 1])])
  expect fairest_ranking(asked) == [0, 2, 3]
}

test "disliked shifts are shared out, and liked ones are filled past their minimum" {
  disliked = problem_of([shift(0, 1), shift(1, 2)], List.filled(3, volunteer([-2, -2])))
  expect fairest_ranking(disliked) == [-2, -2, 0]
  expect fairest_ranking(problem_of([shift(0, 1, 1, 2)], List.filled(3, volunteer([4]))))
    == [0, 4, 4]
}

test "there may be no shifts, or no volunteers" {
  expect allocate(problem_of([], [])) == :fairest([])
  expect allocate(problem_of([], [volunteer()])) == :fairest([[]])
  expect allocate(problem_of([shift(0, 1, 0, 1)], [])) == :fairest([])
  expect fairest_ranking(problem_of([shift(0, 1)], [])) is none
}

test "nobody is put on a shift that they don't like and that doesn't need them" (seed: u32) {
  var rng = random.new(seed)
  var asked = small_problem(edit rng)
  for edit each in asked.shifts { each.max_people += 2 }
  :fairest(roster) = allocate(asked) else return
  for person, schedule in roster {
    for index in schedule {
      expect asked.volunteers[person].score(index) > 0
        or roster.count(other => other.has(index)) == asked.shifts[index].min_people
    }
  }
}

// These are too large to try every roster. Reordering sends the searches another way, so one that
// wrongly gave up would be unlikely to give the same answer twice.
test "the order of the volunteers doesn't change how fair the roster is" (seed: u32) {
  var rng = random.new(seed)
  shifts =
    List.filled_by(14, i => shift(2 * i, 2 * i + 1 + rng.below(5), 1, Size(1 + rng.below(2))))
  tastes = shifts.map(_ => rng.below(40))
  people = List.filled_by(8, _ => Volunteer {
    ..volunteer(tastes.map(taste => taste + rng.below(20) - 10)),
    max_time: 1h * (6 + rng.below(8)),
  })

  expect fairest_ranking(problem_of(shifts, people, 2h))
    == fairest_ranking(problem_of(shifts, people.reversed(), 2h))
}

fn best_roster(asked: Problem) -> Roster {
  :fairest(roster) | :best_with_gaps(roster) =
    allocate(asked, allows_gaps: true) else panic("there was no time limit")
  roster
}

test "with gaps, small cases agree with trying every roster" (seed: u32) {
  var rng = random.new(seed)
  for _ in 0..3 {
    asked = short_problem(edit rng)
    expect brute_force.merit_of(asked, best_roster(asked)) == brute_force.best_merit(asked)
  }
}

test "allowing gaps changes nothing, not even a tie, unless every roster has one" (seed: u32) {
  var rng = random.new(seed)
  for _ in 0..3 {
    asked = small_problem(edit rng)
    with_gaps = allocate(asked, allows_gaps: true)
    without = allocate(asked)
    expect if without is :impossible(_) {
      with_gaps is :best_with_gaps(_)
    } else {
      with_gaps == without
    }
  }
}

test "one high gap outweighs many normal ones, and a high shift with nobody does too" {
  day = Shift { ..shift(0, 9), priority: :high }
  hourly = List.filled_by(9, hour => shift(hour, hour + 1))
  expect best_roster(problem_of([day] + hourly, [volunteer([-9, 9, 9])])) == [[0]]

  pair = Shift { ..shift(0, 1, 2, 2), priority: :high }
  roster = best_roster(problem_of([pair, day] + hourly, [volunteer(), volunteer([0, 1])]))
  expect roster.map(schedule => schedule.size) == [9, 1]
}

test "with gaps too, nobody is put on a shift that they don't like and that doesn't need them" (
  seed: u32,
) {
  var rng = random.new(seed)
  var asked = short_problem(edit rng)
  for edit each in asked.shifts { each.max_people += 2 }
  roster = best_roster(asked)
  for person, schedule in roster {
    for index in schedule {
      expect asked.volunteers[person].score(index) > 0
        or roster.count(other => other.has(index)) <= asked.shifts[index].min_people
    }
  }
}

// As above. These are short of hours, so the searches have to go back on their choices.
test "the order of the volunteers doesn't change how good a roster with gaps is" (seed: u32) {
  var rng = random.new(seed)
  shifts = List.filled_by(12, i => Shift {
    ..shift(2 * i, 2 * i + 1 + rng.below(5), Size(1 + rng.below(2)), 2),
    priority: Priority.all[rng.below(3)],
  })

  tastes = shifts.map(_ => rng.below(20))
  people = List.filled_by(6, _ => Volunteer {
    ..volunteer(tastes.map(taste => taste + rng.below(10) - 5)),
    max_time: 1h * (4 + rng.below(8)),
  })

  (asked, reversed) = (problem_of(shifts, people, 2h), problem_of(shifts, people.reversed(), 2h))
  expect brute_force.merit_of(asked, best_roster(asked))
    == brute_force.merit_of(reversed, best_roster(reversed))
}

test "small teams together agree with trying every roster of each" (seed: u32) {
  var rng = random.new(seed)
  parts = List.filled_by(2 + rng.below(2), _ => Problem { ..short_problem(edit rng), rest: 1h })
  merits = parts.map(part => brute_force.best_merit(part))
  whole = together(parts, edit rng)
  expect brute_force.merit_of(whole, best_roster(whole))
    == List.filled_by(6, step => merits.sum(merit => merit[step]))
      + merits.flat_map(merit => copy merit[6..]).sorted()
}

test "without gaps, teams have the fairest roster of each, or else one team's conflict" (
  seed: u32,
) {
  var rng = random.new(seed)
  parts = List.filled_by(2, _ => Problem { ..small_problem(edit rng), rest: 1h })
  whole = together(parts, edit rng)
  rankings = parts.filter_map(part => brute_force.fairest(part))
  expected: List<Int>? = if rankings.size == 2 {
    (copy rankings[0] + rankings[1]).sorted()
  } else {
    none
  }

  expect fairest_ranking(whole) == expected
}

test "a team that's hard to settle doesn't hold up the answer for another" {
  var rng = random.new(0)
  van = Volunteer { ..volunteer([100, 3]), skills: ["van"] }
  easy = problem_of([shift(0, 1), shift(20, 21)], [van, volunteer([2, 1])])
  whole = together([busy_problem(200, edit rng), easy], edit rng)
  Timer.checks_left = 20_000
  :out_of_time_with_gaps(roster) =
    allocate(whole, allows_gaps: true) else panic("the large team takes longer")
  driver =
    whole.volunteers.find_where(person => person.skills.has("van")) else panic("they're there")
  expect whole.volunteers[driver].satisfaction(roster[driver]) == 3

  // Nor does one whose conflict takes very long to narrow down.
  days = List.filled_by(121, day => shift(24 * day, 24 * day + 4))
  slow = problem_of(days, [Volunteer { ..volunteer(), max_shifts: 120 }])
  Timer.checks_left = 20_000
  expect allocate(together([slow, problem_of([shift(0, 1)], [])], edit rng)) is :impossible(found)
    and found.shifts.size == 1
}

// Stops the search after more and more checks of the timer, until it finishes or has had
// `most_checks`. Each stop has to say that time ran out, and be no worse than the one before.
// `skip` says how many stops to leave out after this one.
fn check_stops(
  asked: Problem,
  allows_gaps: Bool,
  skip: fn(Int) -> Int,
  most_checks: Int = Int.max_value(),
) {
  var checks = 0, earlier = List<Int>()
  while checks < most_checks {
    Timer.checks_left = checks
    outcome = allocate(asked, allows_gaps)
    expect if allows_gaps {
      outcome.roster() is not none
    } else {
      outcome is not :out_of_time_with_gaps(_)
    }

    // Having no roster is worse than having any.
    merit = if outcome.roster() is some(roster) { brute_force.merit_of(asked, roster) } else { [] }
    expect merit >= earlier
    if Timer.checks_left is some(left) and left >= 0 {
      Timer.checks_left = none
      expect outcome == allocate(asked, allows_gaps)
      return
    }

    has_gaps = merit.first_items(6).sum() < 0
    expect if has_gaps { outcome is :out_of_time_with_gaps(_) } else { outcome is :out_of_time(_) }
    earlier = merit
    checks += 1 + skip(checks)
  }
}

test "wherever time runs out, it says so, and more time never gives a less fair roster" (
  seed: u32,
) {
  var rng = random.new(seed)
  check_stops(small_problem(edit rng), allows_gaps: false, skip: checks => rng.below(1 + checks))
}

test "breaking ties doesn't make an earlier stop fairer than a later one" {
  var rng = random.new(1518177)
  check_stops(small_problem(edit rng), allows_gaps: false, skip: checks => rng.below(1 + checks))
}

test "with gaps, wherever time runs out there's a roster, and more time never gives a worse one" (
  seed: u32,
) {
  var rng = random.new(seed)
  asked = if rng.chance(0.5) { short_problem(edit rng) } else { small_problem(edit rng) }
  check_stops(asked, allows_gaps: true, skip: checks => rng.below(1 + checks))
}

test "waiting longer doesn't reopen a gap that a trade happened to close" {
  var rng = random.new(1)
  check_stops(busy_problem(12, edit rng), allows_gaps: true, skip: _ => 0, most_checks: 100)
}

test "more time never gives a worse roster while gaps are still being closed" (seed: u32) {
  var rng = random.new(seed)
  asked = busy_problem(30 + rng.below(15), edit rng)
  check_stops(
    asked,
    allows_gaps: true,
    skip: checks => rng.below(1 + checks / 3),
    most_checks: 1000,
  )
}

// Each of these teams needs more than its first turn.
test "more time never gives a worse roster while teams take turns" (seed: u32) {
  var rng = random.new(seed)
  whole = together([busy_problem(24, edit rng), busy_problem(30, edit rng)], edit rng)
  check_stops(
    whole,
    allows_gaps: true,
    skip: checks => rng.below(1 + checks / 3),
    most_checks: 6000,
  )
}
