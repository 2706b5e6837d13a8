// Why `cheapest` misses nothing. A Walk tries every way to take or skip each choice, with none of
// the code's shortcuts. No schedule is cheaper than its best, and no shortcut loses that one.
part of pricing

spec data Walk {
  choices: List<Choice>,
  next: List<Int>,
  person: Person,
  terms: Terms,
  prices: Prices,
  ceiling: Int,
}

spec data Totals { shifts: Int, time: Int, satisfaction: Int, price: Int }

spec fn Partial.totals(self) -> Totals {
  Totals { shifts: @shifts, time: @time, satisfaction: @satisfaction, price: @price }
}

spec fn Walk.totals_of(self, taken: [Choice]) -> Totals {
  Totals {
    shifts: taken.size,
    time: total_time(taken),
    satisfaction: total_score(taken),
    price: @prices.of_shifts(taken),
  }
}

spec fn Walk.add(self, totals: Totals, choice: Choice) -> Totals {
  Totals {
    shifts: totals.shifts + 1,
    time: totals.time + choice.length,
    satisfaction: totals.satisfaction + choice.score,
    price: totals.price + @prices.of_shift(choice.shift),
  }
}

spec fn are_the_worthwhile(
  choices: [Choice],
  person: Person,
  terms: Terms,
  prices: Prices,
) -> Bool {
  is_menu(choices)
    and is_part_of(choices, person.choices)
    and (every choice in choices { person.could_add(terms.forced, choice) })
    and every choice in person.choices {
      if (choice.score > 0 or prices.of_shift(choice.shift) < 0)
          and not terms.banned.has(choice.shift)
          and person.could_add(terms.forced, choice) {
        choices.has(choice)
      }
    }
}

spec fn are_successors(next: [Int], choices: [Choice]) -> Bool {
  next.size == choices.size and every i in 0..choices.size {
    i < next[i] <= choices.size
      and every j in 0..choices.size { (j >= next[i]) == (choices[j].start >= choices[i].free_at) }
  }
}

spec fn Walk.is_set_up(self) -> Bool {
  opaque
  are_the_worthwhile(@choices, @person, @terms, @prices)
    and are_successors(@next, @choices)
    and are_apart(@terms.forced)
    and (@terms.forced.is_empty()
      or @person.has_room_for(@terms.forced.size, total_time(@terms.forced)))
}

// This is `next[at]`, in a form that plainly moves forward.
spec fn after(next: [Int], at: Int) -> Int { max(next.get(at) else 0, at + 1) }

spec fn price_with_tier(terms: Terms, prices: Prices, satisfaction: Int, price: Int) -> Int? {
  opaque
  tier = min(levels_reached(prices.levels, satisfaction), terms.max_tier)
  if tier >= terms.min_tier and tier >= 0 { price + prices.tiers[tier] } else { none }
}

// The price of a schedule that stops here, or the ceiling if that's less or it can't stop here.
spec fn Walk.final_price(self, satisfaction: Int, price: Int) -> Int {
  min(price_with_tier(@terms, @prices, satisfaction, price) else @ceiling, @ceiling)
}

// The least price of any way to go on from choice `at`.
spec fn Walk.least(self, at: Int, totals: Totals) -> Int {
  decreases max(@choices.size - at, 0)

  choice = @choices.get(at) else return @final_price(totals.satisfaction, totals.price)
  longer = @add(totals, choice)
  if not @person.has_room_for(longer.shifts, longer.time) { return @least(at + 1, totals) }
  min(@least(at + 1, totals), @least(after(@next, at), longer))
}

// The most shifts that any of those ways ends with.
spec fn Walk.longest(self, at: Int, totals: Totals) -> Int {
  decreases max(@choices.size - at, 0)
  claim result >= totals.shifts

  choice = @choices.get(at) else return totals.shifts
  longer = @add(totals, choice)
  if not @person.has_room_for(longer.shifts, longer.time) { return @longest(at + 1, totals) }
  max(@longest(at + 1, totals), @longest(after(@next, at), longer))
}

// The price that the code has to get down to.
spec fn Walk.goal(self) -> Int {
  opaque
  if @person.allows(@terms.forced) { @least(0, @totals_of(@terms.forced)) } else { @ceiling }
}

pub proof fn reached_levels_come_first(levels: [Int], satisfaction: Int) {
  require levels.is_sorted()
  claim every i in 0..levels.size {
    (levels[i] <= satisfaction) == (i < levels_reached(levels, satisfaction))
  }
}

proof fn better_totals_cost_no_more(walk: Walk, a: Int, a_price: Int, b: Int, b_price: Int) {
  require a_price <= b_price, a >= b or every level in walk.prices.levels { level <= a }
  claim walk.final_price(a, a_price) <= walk.final_price(b, b_price)
}

// No schedule is cheaper than the walk's best.

proof fn no_schedule_has_the_forced(person: Person, terms: Terms, prices: Prices, ceiling: Int) {
  require not (are_apart(terms.forced)
    and person.has_room_for(terms.forced.size, total_time(terms.forced)))
  claim nothing_is_cheaper(person, terms, prices, ceiling)

  prove every each: AnySchedule {
    if person.allows(each.taken) { not terms.are_kept_by(prices.levels, each.taken) }
  } by {
    if terms.are_kept_by(prices.levels, each.taken) {
      model.part_is_allowed(person, terms.forced, each.taken)
    }
  }
}

proof fn no_schedule_beats_the_walk(walk: Walk, least: Int) {
  require walk.is_set_up(), least <= walk.goal()
  claim nothing_is_cheaper(walk.person, walk.terms, walk.prices, least)

  prove every each: AnySchedule {
    if walk.person.allows(each.taken) and walk.terms.are_kept_by(walk.prices.levels, each.taken) {
      walk.prices.of_schedule(each.taken) >= least
    }
  } by {
    schedule_is_no_cheaper(walk, each.taken)
  }
}

// The walk leaves out the choices that could only make a schedule worse.
proof fn schedule_is_no_cheaper(walk: Walk, taken: [Choice]) {
  require walk.is_set_up(), walk.person.allows(taken)
  require walk.terms.are_kept_by(walk.prices.levels, taken)
  claim walk.goal() <= walk.prices.of_schedule(taken)

  forced = walk.terms.forced
  rest = taken.filter(choice => walk.choices.has(choice))
  model.part_is_allowed(walk.person, forced, taken)
  prove every choice in taken {
    if forced.has(choice) {
      not rest.has(choice)
    } else {
      rest.has(choice) or (choice.score <= 0 and walk.prices.of_shift(choice.shift) >= 0)
    }
  } by {
    is_forced_or_offered_or_useless(walk, taken, choice)
  }

  leaving_out_the_useless_helps(walk.prices, forced, rest, taken)
  walk_reaches(walk, 0, walk.totals_of(forced), rest)
  better_totals_cost_no_more(
    walk,
    total_score(forced) + total_score(rest),
    walk.prices.of_shifts(forced) + walk.prices.of_shifts(rest),
    total_score(taken),
    walk.prices.of_shifts(taken),
  )
}

proof fn is_forced_or_offered_or_useless(walk: Walk, taken: [Choice], choice: Choice) {
  require walk.is_set_up(), walk.person.allows(taken), taken.has(choice)
  require walk.terms.are_kept_by(walk.prices.levels, taken)
  claim if walk.terms.forced.has(choice) {
    not walk.choices.has(choice)
  } else {
    walk.choices.has(choice) or (choice.score <= 0 and walk.prices.of_shift(choice.shift) >= 0)
  }

  forced = walk.terms.forced
  if not forced.has(choice) { model.part_is_allowed(walk.person, forced + [choice], taken) }
}

proof fn leaving_out_the_useless_helps(
  prices: Prices,
  forced: [Choice],
  rest: [Choice],
  taken: [Choice],
) {
  require are_apart(forced), are_apart(rest), are_apart(taken)
  require is_part_of(forced, taken), is_part_of(rest, taken)
  require every choice in taken {
    if forced.has(choice) {
      not rest.has(choice)
    } else {
      rest.has(choice) or (choice.score <= 0 and prices.of_shift(choice.shift) >= 0)
    }
  }

  claim forced.size + rest.size <= taken.size
  claim total_time(forced) + total_time(rest) <= total_time(taken)
  claim total_score(forced) + total_score(rest) >= total_score(taken)
  claim prices.of_shifts(forced) + prices.of_shifts(rest) <= prices.of_shifts(taken)

  two_parts_sum_to_less(forced, rest, taken, _ => 1)
  two_parts_sum_to_less(forced, rest, taken, choice => choice.length)
  two_parts_sum_to_less(forced, rest, taken, choice => -choice.score)
  two_parts_sum_to_less(forced, rest, taken, choice => prices.of_shift(choice.shift))
}

proof fn two_parts_sum_to_less(a: [Choice], b: [Choice], whole: [Choice], f: fn(Choice) -> Int) {
  require are_apart(a), are_apart(b), are_apart(whole), is_part_of(a, whole), is_part_of(b, whole)
  require every choice in whole {
    if a.has(choice) { not b.has(choice) } else { b.has(choice) or f(choice) >= 0 }
  }

  claim a.sum(f) + b.sum(f) <= whole.sum(f)

  model.sum_of_part(a, whole, f)
}

proof fn walk_reaches(walk: Walk, at: Int, totals: Totals, rest: [Choice]) {
  require walk.is_set_up(), 0 <= at <= walk.choices.size
  require are_apart(rest), is_part_of(rest, walk.choices[at..])
  require walk.person.has_room_for(totals.shifts + rest.size, totals.time + total_time(rest))
  claim walk.least(at, totals) <= walk.final_price(
    totals.satisfaction + total_score(rest),
    totals.price + walk.prices.of_shifts(rest),
  )
  decreases walk.choices.size - at

  if at == walk.choices.size { return }

  choice = walk.choices[at]
  if rest.find(choice) is some(index) {
    others = rest.without(index)
    walk_reaches(walk, after(walk.next, at), walk.add(totals, choice), others)
  } else {
    walk_reaches(walk, at + 1, totals, rest)
  }
}

// No shortcut loses the walk's best.

spec fn most_gain(choices: [Choice], next: [Int], at: Int, room: Int) -> Int {
  decreases max(choices.size - at, 0)

  choice = choices.get(at) else return 0
  if room <= 0 { return 0 }
  max(
    most_gain(choices, next, at + 1, room),
    most_gain(choices, next, after(next, at), room - 1) + choice.score,
  )
}

spec fn least_cost(choices: [Choice], next: [Int], prices: [Int], at: Int, room: Int) -> Int {
  decreases max(choices.size - at, 0)

  choice = choices.get(at) else return 0
  if room <= 0 { return 0 }
  min(
    least_cost(choices, next, prices, at + 1, room),
    least_cost(choices, next, prices, after(next, at), room - 1)
      + (prices.get(choice.shift) else 0),
  )
}

spec fn is_outlook(
  outlooks: [Outlook],
  choices: [Choice],
  next: [Int],
  prices: [Int],
  width: Int,
  at: Int,
  room: Int,
) -> Bool {
  outlooks.get(at * width + room) is some(outlook)
    and outlook.score == most_gain(choices, next, at, room)
    and outlook.price == least_cost(choices, next, prices, at, room)
}

spec fn are_outlooks(
  outlooks: [Outlook],
  choices: [Choice],
  next: [Int],
  prices: [Int],
  width: Int,
  from: Int,
) -> Bool {
  every at in from..choices.size + 1 {
    every room in 0..width { is_outlook(outlooks, choices, next, prices, width, at, room) }
  }
}

proof fn outlook_is_a_bound(walk: Walk, at: Int, totals: Totals, room: Int) {
  require walk.longest(at, totals) <= totals.shifts + room
  claim walk.least(at, totals) >= walk.final_price(
    totals.satisfaction + most_gain(walk.choices, walk.next, at, room),
    totals.price + least_cost(walk.choices, walk.next, walk.prices.shifts, at, room),
  )
  decreases max(walk.choices.size - at, 0)

  if walk.choices.get(at) is some(choice) {
    satisfaction = totals.satisfaction + most_gain(walk.choices, walk.next, at, room)
    price = totals.price + least_cost(walk.choices, walk.next, walk.prices.shifts, at, room)
    outlook_is_a_bound(walk, at + 1, totals, room)
    better_totals_cost_no_more(
      walk,
      satisfaction,
      price,
      totals.satisfaction + most_gain(walk.choices, walk.next, at + 1, room),
      totals.price + least_cost(walk.choices, walk.next, walk.prices.shifts, at + 1, room),
    )
    longer = walk.add(totals, choice)
    if walk.person.has_room_for(longer.shifts, longer.time) {
      later = after(walk.next, at)
      outlook_is_a_bound(walk, later, longer, room - 1)
      better_totals_cost_no_more(
        walk,
        satisfaction,
        price,
        longer.satisfaction + most_gain(walk.choices, walk.next, later, room - 1),
        longer.price + least_cost(walk.choices, walk.next, walk.prices.shifts, later, room - 1),
      )
    }
  }
}

spec fn losses_from(choices: [Choice], at: Int) -> Int {
  choices[min(max(at, 0), choices.size)..].sum(choice => min(choice.score, 0))
}

proof fn what_beats_costs_no_more(walk: Walk, at: Int, a: Totals, b: Totals) {
  require at >= 0, a.price <= b.price
  require a.satisfaction >= b.satisfaction
    or every level in walk.prices.levels { level <= a.satisfaction + losses_from(walk.choices, at) }
  require walk.person.max_shifts is none or a.shifts <= b.shifts
  require walk.person.max_time is none or a.time <= b.time
  claim walk.least(at, a) <= walk.least(at, b)
  decreases max(walk.choices.size - at, 0)

  if walk.choices.get(at) is some(choice) {
    what_beats_costs_no_more(walk, at + 1, a, b)
    what_beats_costs_no_more(walk, after(walk.next, at), walk.add(a, choice), walk.add(b, choice))
  }
}

// Every way through the walk is a schedule that the person may take.
proof fn walk_is_no_longer(walk: Walk, at: Int, taken: [Choice]) {
  require walk.is_set_up(), walk.person.allows(taken), at >= 0
  require every i in at..walk.choices.size {
    every each in taken {
      each.free_at <= walk.choices[i].start or walk.choices[i].free_at <= each.start
    }
  }

  claim walk.longest(at, walk.totals_of(taken)) <= walk.person.most_shifts
  decreases max(walk.choices.size - at, 0)

  if walk.choices.get(at) is some(choice) {
    walk_is_no_longer(walk, at + 1, taken)
    longer = walk.add(walk.totals_of(taken), choice)
    if walk.person.has_room_for(longer.shifts, longer.time) {
      walk_is_no_longer(walk, after(walk.next, at), taken + [choice])
    }
  }
}

spec fn is_as_good(person: Person, a: Partial, b: Partial, plenty: Int) -> Bool {
  a.price <= b.price
    and (a.satisfaction >= b.satisfaction or a.satisfaction >= plenty)
    and (person.max_shifts is none or a.shifts <= b.shifts)
    and (person.max_time is none or a.time <= b.time)
}

spec fn is_frontier_of(frontier: [Partial], all: [Partial], person: Person, plenty: Int) -> Bool {
  (every kept in frontier { all.has(kept) }) and every partial in all {
    any kept in frontier { is_as_good(person, kept, partial, plenty) }
  }
}

// The partial schedule has a row in the outlooks, and would already have won if it met the goal.
spec fn Walk.is_sound(self, at: Int, partial: Partial) -> Bool {
  partial.shifts >= @terms.forced.size
    and @longest(at, partial.totals()) <= @person.most_shifts
    and @final_price(partial.satisfaction, partial.price) > @goal()
}

spec fn Walk.leads_to_goal(self, at: Int, partial: Partial) -> Bool {
  @least(at, partial.totals()) <= @goal()
}

spec fn Walk.are_sound(self, at: Int, partials: [Partial]) -> Bool {
  every partial in partials { @is_sound(at, partial) }
}

spec fn Walk.any_leads(self, at: Int, partials: [Partial]) -> Bool {
  any partial in partials { @leads_to_goal(at, partial) }
}

spec fn Walk.all_sound_from(self, from: Int, arrivals: [List<Partial>]) -> Bool {
  every k in max(from, 0)..arrivals.size { @are_sound(k, arrivals[k]) }
}

spec fn Walk.any_leads_from(self, from: Int, arrivals: [List<Partial>]) -> Bool {
  any k in max(from, 0)..arrivals.size { @any_leads(k, arrivals[k]) }
}

// Some partial schedule that's been kept can still get down to the goal, as choice `at` comes up.
spec fn Walk.is_on_track(self, at: Int, frontier: [Partial], arrivals: [List<Partial>]) -> Bool {
  opaque
  @are_sound(at, frontier)
    and @all_sound_from(at, arrivals)
    and (@any_leads(at, frontier) or @any_leads_from(at, arrivals))
}

// The same, once the arrivals are in, and the first `done` of the frontier have tried that choice.
spec fn Walk.is_part_way(
  self,
  at: Int,
  frontier: [Partial],
  done: Int,
  arrivals: [List<Partial>],
) -> Bool {
  opaque
  0 <= done <= frontier.size
    and @are_sound(at, frontier)
    and @all_sound_from(at + 1, arrivals)
    and (@any_leads(at, frontier[done..])
      or @any_leads(at + 1, frontier)
      or @any_leads_from(at + 1, arrivals))
}

spec fn Walk.has_outlooks(self, outlooks: [Outlook], width: Int) -> Bool {
  opaque
  width == @person.most_shifts - @terms.forced.size + 1
    and are_outlooks(outlooks, @choices, @next, @prices.shifts, width, 0)
}

// Its outlook leaves the partial schedule a chance.
spec fn Walk.is_hopeful(self, at: Int, partial: Partial, outlooks: [Outlook], width: Int) -> Bool {
  outlooks.get(at * width + @person.most_shifts - partial.shifts) is some(outlook)
    and @final_price(partial.satisfaction + outlook.score, partial.price + outlook.price) <= @goal()
}

spec fn Walk.is_plenty(self, plenty: Int) -> Bool {
  every level in @prices.levels { level <= plenty + losses_from(@choices, 0) }
}

proof fn leader_is_hopeful(walk: Walk, at: Int, partial: Partial, outlooks: [Outlook], width: Int) {
  require walk.has_outlooks(outlooks, width), 0 <= at <= walk.choices.size
  require partial.shifts >= walk.terms.forced.size
  require walk.longest(at, partial.totals()) <= walk.person.most_shifts
  claim if walk.leads_to_goal(at, partial) { walk.is_hopeful(at, partial, outlooks, width) }

  room = walk.person.most_shifts - partial.shifts
  outlook_is_a_bound(walk, at, partial.totals(), room)
}

proof fn admitting_keeps_track(
  walk: Walk,
  at: Int,
  before: [Partial],
  arrivals: [List<Partial>],
  frontier: [Partial],
  plenty: Int,
) {
  require 0 <= at < arrivals.size, walk.is_plenty(plenty)
  require is_frontier_of(frontier, before + arrivals[at], walk.person, plenty)
  claim if walk.is_on_track(at, before, arrivals) { walk.is_part_way(at, frontier, 0, arrivals) }

  if not walk.is_on_track(at, before, arrivals) { return }
  all = before + arrivals[at]
  if all.first_where(each => walk.leads_to_goal(at, each)) is some(leader) {
    if frontier.first_where(kept => is_as_good(walk.person, kept, leader, plenty)) is some(kept) {
      what_beats_costs_no_more(walk, at, kept.totals(), leader.totals())
    }
  }
}

proof fn pruning_keeps_track(
  walk: Walk,
  at: Int,
  before: [Partial],
  frontier: [Partial],
  arrivals: [List<Partial>],
  outlooks: [Outlook],
  width: Int,
) {
  require walk.has_outlooks(outlooks, width), 0 <= at < walk.choices.size
  require walk.is_part_way(at, before, 0, arrivals), every kept in frontier { before.has(kept) }
  require every partial in before {
    if walk.is_hopeful(at, partial, outlooks, width) { frontier.has(partial) }
  }

  claim walk.is_part_way(at, frontier, 0, arrivals)

  if before.first_where(each => walk.leads_to_goal(at, each)) is some(leader) {
    leader_is_hopeful(walk, at, leader, outlooks, width)
  }
}

proof fn skipping_keeps_track(
  walk: Walk,
  at: Int,
  frontier: [Partial],
  done: Int,
  arrivals: [List<Partial>],
) {
  require 0 <= at < walk.choices.size, 0 <= done < frontier.size
  claim if walk.is_part_way(at, frontier, done, arrivals)
      and walk.least(at, frontier[done].totals()) == walk.least(at + 1, frontier[done].totals()) {
    walk.is_part_way(at, frontier, done + 1, arrivals)
  }
}

// What becomes of `longer`, which is the next of the frontier with choice `at` added.
proof fn extending_keeps_track(
  walk: Walk,
  at: Int,
  frontier: [Partial],
  done: Int,
  arrivals: [List<Partial>],
  longer: Partial,
  outlooks: [Outlook],
  width: Int,
) {
  require walk.is_set_up(), walk.has_outlooks(outlooks, width), walk.next.size == walk.choices.size
  require 0 <= at < walk.choices.size,
    0 <= done < frontier.size,
    arrivals.size == walk.choices.size + 1
  require longer.totals() == walk.add(frontier[done].totals(), walk.choices[at])
  require walk.person.has_room_for(longer.shifts, longer.time)
  require walk.is_part_way(at, frontier, done, arrivals)

  spec later = walk.next[at]
  claim 0 <= later < arrivals.size
    and if walk.final_price(longer.satisfaction, longer.price) > walk.goal() {
      walk.is_part_way(
        at,
        frontier,
        done + 1,
        arrivals.with_item_at(later, arrivals[later] + [longer]),
      )
    }

  claim walk.is_hopeful(later, longer, outlooks, width)
    or walk.is_part_way(at, frontier, done + 1, arrivals)

  prove at < later <= walk.choices.size and later == after(walk.next, at)

  leader_is_hopeful(walk, later, longer, outlooks, width)
}

proof fn moving_on_keeps_track(
  walk: Walk,
  at: Int,
  frontier: [Partial],
  arrivals: [List<Partial>],
) {
  require 0 <= at < walk.choices.size
  claim if walk.is_part_way(at, frontier, frontier.size, arrivals) {
    walk.is_on_track(at + 1, frontier, arrivals)
  }
}

// With no choices left, nothing can get down to the goal that hasn't already.
proof fn the_track_ends(walk: Walk, frontier: [Partial], arrivals: [List<Partial>]) {
  claim not walk.is_on_track(walk.choices.size, frontier, arrivals)
}

proof fn starts_on_track(walk: Walk, root: Partial, arrivals: [List<Partial>], to_beat: Int) {
  require walk.is_set_up(), root.totals() == walk.totals_of(walk.terms.forced)
  require arrivals.size > 0,
    arrivals[0] == [root],
    every k in 1..arrivals.size { arrivals[k].is_empty() }
  require to_beat <= walk.final_price(root.satisfaction, root.price)
  claim to_beat <= walk.goal() or walk.is_on_track(0, [], arrivals)

  if walk.person.allows(walk.terms.forced) { walk_is_no_longer(walk, 0, walk.terms.forced) }
}
