// Finds one person's cheapest schedule, when each shift has a price and so does being dissatisfied.
// The answer has to be exact, since the search relies on it to rule rosters out.
import ./effort { Meter, Timer }
import ./model { Choice, Person }

// A person's tier is the number of `levels` that their satisfaction reaches. The levels rise, and
// no tier costs more than the one below it.
pub data Prices { shifts: List<Int>, levels: List<Int>, tiers: List<Int> }
  where tiers.size == levels.size + 1

// What the search has decided about a person. They have to reach `min_tier`, and get no credit for
// passing `max_tier`.
pub data Terms {
  forced: List<Choice> = [],
  banned: List<Size> = [],
  min_tier: Int = 0,
  max_tier: Int,
}

pub data Offer { taken: List<Choice>, tier: Int }

pub fn tier_of(levels: [Int], satisfaction: Int) -> Int {
  levels.partition_point(level => level <= satisfaction)
}

pub fn Prices.of(self, offer: Offer) -> Int {
  offer.taken.sum(choice => @shifts[choice.shift]) + @tiers[offer.tier]
}

pub fn Terms.allow(self, offer: Offer) -> Bool {
  @min_tier <= offer.tier <= @max_tier
    and @forced.all(forced => offer.taken.any(choice => choice.shift == forced.shift))
    and not offer.taken.any(choice => @banned.has(choice.shift))
}

fn Terms.credit(self, levels: [Int], satisfaction: Int) -> Int? {
  tier = min(tier_of(levels, satisfaction), @max_tier)
  if tier >= @min_tier { tier } else { none }
}

// The start of a schedule. `last` is the index of its last Link, or none if it has only forced
// shifts.
data Partial { shifts: Int, time: Int, satisfaction: Int, price: Int, last: Int? }

data Link { choice: Int, previous: Int? }

// The most that the rest of a schedule could add and save, each taken alone.
data Outlook { score: Int = 0, price: Int = 0 }

// Returns the cheapest offer that costs less than `ceiling`. It goes through the choices in time
// order, and keeps only the partial schedules that could still win and that no other one beats.
pub fn cheapest(
  person: Person,
  terms: Terms,
  prices: Prices,
  ceiling: Int,
  edit meter: Meter,
) -> Offer? {
  claim fails == (Timer.is_up returned true)

  forced = terms.forced
  if not person.can_take_all(forced) { return none }
  choices = person.choices.filter(choice => {
    (choice.score > 0 or prices.shifts[choice.shift] < 0)
      and not terms.banned.has(choice.shift)
      and person.can_take(forced, choice)
  })

  next = choices.map(choice => choices.partition_point(later => later.start < choice.free_at))
  width = person.most_shifts - forced.size + 1
  outlooks = outlooks_for(choices, next, prices.shifts, width)
  meter.spend(4 * (person.choices.size + outlooks.size))

  // Satisfaction past this point is worth nothing, whatever shifts follow.
  plenty = (prices.levels.last() else Int.min_value()) - choices.sum(choice => min(choice.score, 0))

  // A partial schedule arrives at the first choice that could follow it, and then joins the
  // frontier.
  var arrivals = List.filled(choices.size + 1, List<Partial>())
  arrivals[0].push(Partial {
    shifts: forced.size,
    time: forced.sum(choice => choice.length),
    satisfaction: model.satisfaction(forced),
    price: forced.sum(choice => prices.shifts[choice.shift]),
    last: none,
  })

  var best: Partial? = none, to_beat = ceiling, frontier = List<Partial>(), links = List<Link>()
  if total_price(arrivals[0][0], Outlook {}, terms, prices) is some(price) and price < to_beat {
    (best, to_beat) = (arrivals[0][0], price)
  }

  for at, choice in choices {
    admit(person, arrivals[at], edit frontier, plenty, edit meter)
    frontier.retain(partial => {
      outlook = outlooks[at * width + person.most_shifts - partial.shifts]
      total_price(partial, outlook, terms, prices) is some(price) and price < to_beat
    })

    for partial in frontier {
      if not person.is_within_limits(partial.shifts + 1, partial.time + choice.length) { continue }
      longer = Partial {
        shifts: partial.shifts + 1,
        time: partial.time + choice.length,
        satisfaction: partial.satisfaction + choice.score,
        price: partial.price + prices.shifts[choice.shift],
        last: links.size,
      }

      outlook = outlooks[next[at] * width + person.most_shifts - longer.shifts]
      if not (total_price(longer, outlook, terms, prices) is some(least) and least < to_beat) {
        continue
      }

      links.push(Link { choice: at, previous: partial.last })
      arrivals[next[at]].push(longer)
      if total_price(longer, Outlook {}, terms, prices) is some(price) and price < to_beat {
        (best, to_beat) = (longer, price)
      }
    }
  }

  winner = try best
  var taken = copy forced, link = winner.last
  while link is some(index) {
    taken.push(choices[links[index].choice])
    link = links[index].previous
  }

  Offer { taken, tier: try terms.credit(prices.levels, winner.satisfaction) }
}

// The price of a schedule that goes on as well as `outlook`, or none if it's too dissatisfied.
fn total_price(partial: Partial, outlook: Outlook, terms: Terms, prices: Prices) -> Int? {
  tier = try terms.credit(prices.levels, partial.satisfaction + outlook.score)
  partial.price + outlook.price + prices.tiers[tier]
}

// Adds the arrivals to the frontier, and leaves it with no schedule that another one beats.
fn admit(
  person: Person,
  arrivals: [Partial],
  edit frontier: List<Partial>,
  plenty: Int,
  edit meter: Meter,
) {
  claim fails == (Timer.is_up returned true)

  for arrival in arrivals {
    meter.spend(2 * frontier.size)
    if frontier.any(kept => beats(person, kept, arrival, plenty)) { continue }
    frontier.retain(kept => not beats(person, arrival, kept, plenty))
    frontier.push(arrival)
  }
}

// Whatever could follow `b` could follow `a`, and would cost no more.
fn beats(person: Person, a: Partial, b: Partial, plenty: Int) -> Bool {
  a.price <= b.price
    and a.satisfaction >= min(b.satisfaction, plenty)
    and (person.max_shifts is none or a.shifts <= b.shifts)
    and (person.max_time is none or a.time <= b.time)
}

// Item `at * width + n` is the outlook for up to n more shifts, from choice `at` on.
fn outlooks_for(choices: [Choice], next: [Int], prices: [Int], width: Int) -> List<Outlook> {
  var outlooks = List.filled((choices.size + 1) * width, Outlook {})
  for at, choice in reverse choices {
    for room in 1..width {
      skipping = outlooks[(at + 1) * width + room]
      taking = outlooks[next[at] * width + room - 1]
      outlooks[at * width + room] = Outlook {
        score: max(skipping.score, taking.score + choice.score),
        price: min(skipping.price, taking.price + prices[choice.shift]),
      }
    }
  }

  outlooks
}
