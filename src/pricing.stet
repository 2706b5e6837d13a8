// Finds one person's cheapest schedule, when each shift has a price and so does being dissatisfied.
// The answer has to be exact, since the search relies on it to rule rosters out.
part proofs/pricing

import ./effort { Meter, OutOfTime, Timer }
import ./model {
  AnySchedule, Choice, Person, are_apart, is_menu, is_part_of, total_score, total_time,
}

// A person's tier is the number of `levels` that their satisfaction reaches. The levels rise, and
// no tier costs more than the one below it.
pub data Prices { shifts: List<Int>, levels: List<Int>, tiers: List<Int> }
  where tiers.size == levels.size + 1,
    levels.is_sorted(),
    every i in 1..tiers.size { tiers[i] <= tiers[i - 1] }

// What the search has decided about a person. They have to reach `min_tier`, and get no credit for
// passing `max_tier`.
pub data Terms {
  forced: List<Choice> = [],
  banned: List<Size> = [],
  min_tier: Int = 0,
  max_tier: Int,
}

pub data Offer { taken: List<Choice>, tier: Int }

// No schedule costs less than `least`. If that's below the ceiling, `offer` is one that costs it.
pub data Quote { least: Int, offer: Offer? }

pub spec fn levels_reached(levels: [Int], satisfaction: Int) -> Int {
  claim 0 <= result <= levels.size

  levels.count(level => level <= satisfaction)
}

pub spec fn Prices.of_shift(self, shift: Int) -> Int { @shifts.get(shift) else 0 }

pub spec fn Prices.of_shifts(self, taken: [Choice]) -> Int {
  taken.sum(choice => @of_shift(choice.shift))
}

pub spec fn Prices.of_schedule(self, taken: [Choice]) -> Int {
  @of_shifts(taken) + @tiers[levels_reached(@levels, total_score(taken))]
}

pub spec fn Terms.are_kept_by(self, levels: [Int], taken: [Choice]) -> Bool {
  are_apart(@forced)
    and is_part_of(@forced, taken)
    and (every choice in taken { not @banned.has(choice.shift) })
    and @min_tier <= levels_reached(levels, total_score(taken)) <= @max_tier
}

pub spec fn nothing_is_cheaper(person: Person, terms: Terms, prices: Prices, least: Int) -> Bool {
  every each: AnySchedule {
    if person.allows(each.taken) and terms.are_kept_by(prices.levels, each.taken) {
      prices.of_schedule(each.taken) >= least
    }
  }
}

pub fn tier_of(levels: [Int], satisfaction: Int) -> Int {
  claim if levels.is_sorted() { result == levels_reached(levels, satisfaction) }

  levels.partition_point(level => level <= satisfaction)
}

pub fn Terms.allow(self, offer: Offer) -> Bool {
  @min_tier <= offer.tier <= @max_tier
    and @forced.all(forced => offer.taken.any(choice => choice.shift == forced.shift))
    and not offer.taken.any(choice => @banned.has(choice.shift))
}

fn Terms.credit(self, levels: [Int], satisfaction: Int) -> Int? {
  tier = min(tier_of(levels, satisfaction), @max_tier)
  if tier >= @min_tier { tier } else { none }
}

// The start of a schedule. `last` is the index of its last Link, or none if it has only forced
// shifts.
data Partial { shifts: Int, time: Int, satisfaction: Int, price: Int, last: Int? }

data Link { choice: Int, previous: Int? }

// The most that the rest of a schedule could add and save, each taken alone.
data Outlook { score: Int = 0, price: Int = 0 }

pub fn cheapest(
  person: Person,
  terms: Terms,
  prices: Prices,
  ceiling: Int,
  edit meter: Meter,
) -> Quote {
  claim (fails OutOfTime {}) == (Timer.is_up returned true)
  claim if succeeds { nothing_is_cheaper(person, terms, prices, result.least) }

  if not person.can_take_all(terms.forced) {
    proof no_schedule_has_the_forced(person, terms, prices, ceiling)
    return Quote { least: ceiling, offer: none }
  }

  choices = worthwhile_choices(person, terms, prices)
  next = successors(choices)
  quote = walk_through(choices, next, person, terms, prices, ceiling, edit meter)
  proof no_schedule_beats_the_walk(
    Walk { choices, next, person, terms, prices, ceiling },
    quote.least,
  )
  quote
}

fn worthwhile_choices(person: Person, terms: Terms, prices: Prices) -> List<Choice> {
  claim are_the_worthwhile(result, person, terms, prices)

  person.choices.filter(choice => {
    (choice.score > 0 or prices.shifts[choice.shift] < 0)
      and not terms.banned.has(choice.shift)
      and person.can_take(terms.forced, choice)
  })
}

// The index of the first choice that could follow each one.
fn successors(choices: [Choice]) -> List<Int> {
  proved require is_menu(choices)
  claim are_successors(result, choices)

  choices.map(choice => choices.partition_point(later => later.start < choice.free_at))
}

// Goes through the choices in time order, and keeps only the partial schedules that could still win
// and that no other one beats.
fn walk_through(
  choices: [Choice],
  next: [Int],
  person: Person,
  terms: Terms,
  prices: Prices,
  ceiling: Int,
  edit meter: Meter,
) -> Quote {
  spec walk = Walk { choices, next, person, terms, prices, ceiling }
  proved require walk.is_set_up()
  claim (fails OutOfTime {}) == (Timer.is_up returned true)
  claim if succeeds { result.least <= walk.goal() }

  forced = terms.forced
  width = person.most_shifts - forced.size + 1
  outlooks = outlooks_for(choices, next, prices.shifts, width)
  meter.spend(4 * (person.choices.size + outlooks.size))

  // Satisfaction past this point is worth nothing, whatever shifts follow.
  plenty = (prices.levels.last() else Int.min_value()) - choices.sum(choice => min(choice.score, 0))

  prove walk.has_outlooks(outlooks, width), walk.is_plenty(plenty)

  // A partial schedule arrives at the first choice that could follow it, and then joins the
  // frontier.
  var arrivals = List.filled(choices.size + 1, List<Partial>())
  arrivals[0].push(Partial {
    shifts: forced.size,
    time: forced.sum(choice => choice.length),
    satisfaction: model.satisfaction(forced),
    price: forced.sum(choice => prices.shifts[choice.shift]),
    last: none,
  })

  var best: Partial? = none, to_beat = ceiling, frontier = List<Partial>(), links = List<Link>()
  if total_price(arrivals[0][0], Outlook {}, terms, prices) is some(price) and price < to_beat {
    (best, to_beat) = (arrivals[0][0], price)
  }

  proof starts_on_track(walk, arrivals[0][0], arrivals, to_beat)
  for at, choice in choices {
    invariant arrivals.size == choices.size + 1, to_beat <= ceiling
    invariant to_beat <= walk.goal() or walk.is_on_track(at, frontier, arrivals)

    spec before = frontier
    admit(person, arrivals[at], edit frontier, plenty, edit meter)
    proof admitting_keeps_track(walk, at, before, arrivals, frontier, plenty)
    spec admitted = frontier
    frontier.retain(partial => {
      outlook = outlooks[at * width + person.most_shifts - partial.shifts]
      total_price(partial, outlook, terms, prices) is some(price) and price < to_beat
    })

    proof if to_beat > walk.goal() {
      pruning_keeps_track(walk, at, admitted, frontier, arrivals, outlooks, width)
    }

    for done, partial in frontier {
      invariant arrivals.size == choices.size + 1, to_beat <= ceiling
      invariant to_beat <= walk.goal() or walk.is_part_way(at, frontier, done, arrivals)

      if not person.is_within_limits(partial.shifts + 1, partial.time + choice.length) {
        proof skipping_keeps_track(walk, at, frontier, done, arrivals)
        continue
      }

      longer = Partial {
        shifts: partial.shifts + 1,
        time: partial.time + choice.length,
        satisfaction: partial.satisfaction + choice.score,
        price: partial.price + prices.shifts[choice.shift],
        last: links.size,
      }

      proof if to_beat > walk.goal() {
        extending_keeps_track(walk, at, frontier, done, arrivals, longer, outlooks, width)
      }

      outlook = outlooks[next[at] * width + person.most_shifts - longer.shifts]
      if not (total_price(longer, outlook, terms, prices) is some(least) and least < to_beat) {
        continue
      }

      links.push(Link { choice: at, previous: partial.last })
      arrivals[next[at]].push(longer)
      if total_price(longer, Outlook {}, terms, prices) is some(price) and price < to_beat {
        (best, to_beat) = (longer, price)
      }
    }

    proof moving_on_keeps_track(walk, at, frontier, arrivals)
  }

  proof the_track_ends(walk, frontier, arrivals)
  winner = best else return Quote { least: to_beat, offer: none }
  var taken = copy forced, link = winner.last
  while link is some(index) {
    taken.push(choices[links[index].choice])
    link = links[index].previous
  }

  tier = terms.credit(prices.levels, winner.satisfaction) else panic("the winner has a price")
  Quote { least: to_beat, offer: Offer { taken, tier } }
}

// The price of a schedule that goes on as well as `outlook`, or none if it's too dissatisfied.
fn total_price(partial: Partial, outlook: Outlook, terms: Terms, prices: Prices) -> Int? {
  claim result == price_with_tier(
    terms,
    prices,
    partial.satisfaction + outlook.score,
    partial.price + outlook.price,
  )

  tier = try terms.credit(prices.levels, partial.satisfaction + outlook.score)
  partial.price + outlook.price + prices.tiers[tier]
}

// Adds the arrivals to the frontier, and leaves it with no schedule that another one beats.
fn admit(
  person: Person,
  arrivals: [Partial],
  edit frontier: List<Partial>,
  plenty: Int,
  edit meter: Meter,
) {
  claim (fails OutOfTime {}) == (Timer.is_up returned true)
  claim if succeeds {
    is_frontier_of(frontier, old frontier + arrivals, person, plenty)
  }

  for at, arrival in arrivals {
    invariant is_frontier_of(frontier, old frontier + arrivals[..at], person, plenty)

    meter.spend(2 * frontier.size)
    if frontier.any(kept => beats(person, kept, arrival, plenty)) { continue }
    frontier.retain(kept => not beats(person, arrival, kept, plenty))
    frontier.push(arrival)
  }
}

// Whatever could follow `b` could follow `a`, and would cost no more.
fn beats(person: Person, a: Partial, b: Partial, plenty: Int) -> Bool {
  a.price <= b.price
    and a.satisfaction >= min(b.satisfaction, plenty)
    and (person.max_shifts is none or a.shifts <= b.shifts)
    and (person.max_time is none or a.time <= b.time)
}

// Item `at * width + n` is the outlook for up to n more shifts, from choice `at` on.
fn outlooks_for(choices: [Choice], next: [Int], prices: [Int], width: Int) -> List<Outlook> {
  proved require are_successors(next, choices)
  claim are_outlooks(result, choices, next, prices, width, 0)

  var outlooks = List.filled((choices.size + 1) * width, Outlook {})
  for at, choice in reverse choices {
    for room in 1..width {
      invariant are_outlooks(outlooks, choices, next, prices, width, at + 1)
      invariant every row in 0..at { width <= 0 or outlooks[row * width] == Outlook {} }
      invariant every less in 0..min(room, width) {
        is_outlook(outlooks, choices, next, prices, width, at, less)
      }

      skipping = outlooks[(at + 1) * width + room]
      taking = outlooks[next[at] * width + room - 1]
      outlooks[at * width + room] = Outlook {
        score: max(skipping.score, taking.score + choice.score),
        price: min(skipping.price, taking.price + prices[choice.shift]),
      }
    }
  }

  outlooks
}
