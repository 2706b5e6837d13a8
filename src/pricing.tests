import random
import ./brute_force
import ./effort { Timer }
import ./model { Model }
import ./problem { Volunteer }
import ./samples { FakeTimer, problem_of, shift, volunteer }

with Timer = FakeTimer {}

fn check_one_person(edit rng: random.Rng) {
  shifts = List.filled_by(rng.below(9), _ => {
    start = rng.below(30)
    shift(start, start + 1 + rng.below(5))
  })

  someone = Volunteer {
    ..volunteer(shifts.map(_ => rng.below(9) - 3)),
    max_shifts: if rng.chance(0.5) { Size(rng.below(5)) } else { none },
    max_time: if rng.chance(0.5) { 1h * rng.below(13) } else { none },
  }

  asked = problem_of(shifts, [someone], 1h * rng.below(3))
  person = Model(asked).people[0]
  levels = Set.of(List.filled_by(rng.below(4), _ => rng.below(14) - 3)).keys().sorted()
  tiers = List.filled_by(levels.size + 1, _ => rng.below(30)).sorted().reversed()
  prices = Prices { shifts: shifts.map(_ => rng.below(13) - 6), levels, tiers }
  min_tier = rng.below(levels.size + 1)
  terms = Terms {
    forced: person.choices.filter(_ => rng.chance(0.1)),
    banned: asked.all_shifts().filter(_ => rng.chance(0.1)),
    min_tier,
    max_tier: min_tier + rng.below(levels.size + 1 - min_tier),
  }

  if terms.forced.any(choice => terms.banned.has(choice.shift)) { return }
  ceiling = rng.below(50) - 10
  var allowed = Map<List<Size>, Int>()
  for schedule in brute_force.schedules(asked, someone, asked.all_shifts()) {
    tier = min(levels.count(level => level <= someone.satisfaction(schedule)), terms.max_tier)
    price = schedule.sum(index => prices.shifts[index]) + tiers[tier]
    if tier >= min_tier
        and price < ceiling
        and terms.forced.all(choice => schedule.has(choice.shift))
        and not schedule.any(index => terms.banned.has(index)) {
      allowed[schedule] = price
    }
  }

  var meter = Meter()
  found = cheapest(person, terms, prices, ceiling, edit meter)
  expect found.least == (allowed.values().min() else ceiling)
  expect (found.offer is none) == allowed.is_empty()
  if found.offer is some(offer) {
    expect offer.taken.sum(choice => prices.shifts[choice.shift]) + tiers[offer.tier] == found.least
    expect terms.allow(offer)
    expect allowed.get(offer.taken.map(choice => choice.shift).sorted()) == found.least
  }
}

test "the cheapest offer is the cheapest of all schedules" (seed: u32) {
  var rng = random.new(seed)
  for _ in 0..30 { check_one_person(edit rng) }
}
