// Why prices can refute a branch. What a plan pays can be added up by people, which gives at least
// their cheapest schedules, or by shifts and quotas, which gives at most `most_collected`.
part of relaxation

proof fn first_terms_lose_nothing(model: Model, quotas: [Quota], terms: [Terms]) {
  require terms.size == model.people.size,
    every own in terms {
      own.forced.is_empty()
        and own.banned.is_empty()
        and own.max_tier == quotas.size
        and own.min_tier == quotas.count(quota => quota.max_below == 0)
    }

  claim every each: AnyPlan {
    if model.is_solved_by(each.plan, quotas) { keeps_terms(each.plan, terms, levels_of(quotas)) }
  }
}

spec fn are_tolls_for(tolls: [Int], in_force: [Cut]) -> Bool {
  tolls.size == in_force.size and every i in 0..tolls.size {
    if in_force[i].is_floor { tolls[i] <= 0 } else { tolls[i] >= 0 }
  }
}

// What the first `count` cuts charge a person for a shift.
spec fn toll_for(in_force: [Cut], tolls: [Int], count: Int, person: Int, shift: Int) -> Int {
  decreases count

  if count <= 0 or count > in_force.size or count > tolls.size { return 0 }
  toll_for(in_force, tolls, count - 1, person, shift)
    + if in_force[count - 1].covers(person, shift) { tolls[count - 1] } else { 0 }
}

spec fn tolls_on(taken: [Choice], in_force: [Cut], tolls: [Int], count: Int, person: Int) -> Int {
  taken.sum(choice => toll_for(in_force, tolls, count, person, choice.shift))
}

// What the first `count` cuts charge the first `people`.
spec fn tolls_paid(
  plan: [List<Choice>],
  in_force: [Cut],
  tolls: [Int],
  count: Int,
  people: Int,
) -> Int {
  require people <= plan.size

  range_list(0, people).sum(person => tolls_on(plan[person], in_force, tolls, count, person))
}

// The first `count` people pay at least this much between them, with their tolls.
spec fn pay_at_least(
  model: Model,
  terms: [Terms],
  prices: Prices,
  in_force: [Cut],
  tolls: [Int],
  count: Int,
  least: Int,
) -> Bool {
  0 <= count <= model.people.size and every each: AnyPlan {
    if model.suits_everyone(each.plan) and keeps_terms(each.plan, terms, prices.levels) {
      paid(each.plan[..count], prices)
          + tolls_paid(each.plan, in_force, tolls, in_force.size, count)
        >= least
    }
  }
}

// This person pays at least this much, with their tolls.
spec fn pays_at_least(
  model: Model,
  terms: [Terms],
  prices: Prices,
  in_force: [Cut],
  tolls: [Int],
  person: Int,
  least: Int,
) -> Bool {
  0 <= person < model.people.size
    and terms.size == model.people.size
    and every each: models.AnySchedule {
      if model.people[person].allows(each.taken)
          and terms[person].are_kept_by(prices.levels, each.taken)
          and every choice in each.taken { choice.shift < model.needs.size } {
        prices.of_schedule(each.taken)
            + tolls_on(each.taken, in_force, tolls, in_force.size, person)
          >= least
      }
    }
}

proof fn one_more_person(
  model: Model,
  terms: [Terms],
  prices: Prices,
  in_force: [Cut],
  tolls: [Int],
  person: Int,
  least: Int,
  more: Int,
) {
  require pay_at_least(model, terms, prices, in_force, tolls, person, least)
  require pays_at_least(model, terms, prices, in_force, tolls, person, more)
  claim pay_at_least(model, terms, prices, in_force, tolls, person + 1, least + more)
}

spec fn tolls_come_to_at_most(in_force: [Cut], tolls: [Int], count: Int, most: Int) -> Bool {
  every each: AnyPlan {
    if keeps_cuts(each.plan, in_force) {
      tolls_paid(each.plan, in_force, tolls, count, each.plan.size) <= most
    }
  }
}

proof fn cut_adds_its_toll(
  taken: [Choice],
  in_force: [Cut],
  tolls: [Int],
  index: Int,
  person: Int,
) {
  require tolls.size == in_force.size, 0 <= index < in_force.size
  claim tolls_on(taken, in_force, tolls, index + 1, person)
    == tolls_on(taken, in_force, tolls, index, person)
      + tolls[index] * taken.count(choice => in_force[index].covers(person, choice.shift))

  if taken.size > 0 {
    cut_adds_its_toll(taken[..taken.size - 1], in_force, tolls, index, person)
  }
}

proof fn cut_collects_from_its_places(
  plan: [List<Choice>],
  in_force: [Cut],
  tolls: [Int],
  index: Int,
  people: Int,
) {
  require tolls.size == in_force.size, 0 <= index < in_force.size, 0 <= people <= plan.size
  claim tolls_paid(plan, in_force, tolls, index + 1, people)
    == tolls_paid(plan, in_force, tolls, index, people)
      + tolls[index] * range_list(0, people)
        .sum(person => plan[person].count(choice => in_force[index].covers(person, choice.shift)))
  decreases people

  if people > 0 {
    cut_collects_from_its_places(plan, in_force, tolls, index, people - 1)
    cut_adds_its_toll(plan[people - 1], in_force, tolls, index, people - 1)
  }
}

proof fn one_more_cut(in_force: [Cut], tolls: [Int], index: Int, most: Int) {
  require are_tolls_for(tolls, in_force), 0 <= index < in_force.size
  require tolls_come_to_at_most(in_force, tolls, index, most)

  spec more = most + tolls[index] * in_force[index].bound
  claim tolls_come_to_at_most(in_force, tolls, index + 1, more)

  prove every each: AnyPlan {
    if keeps_cuts(each.plan, in_force) {
      tolls_paid(each.plan, in_force, tolls, index + 1, each.plan.size) <= more
    }
  } by {
    cut_collects_from_its_places(each.plan, in_force, tolls, index, each.plan.size)
  }
}

// What someone pays for the shifts before `end`.
spec fn for_shifts(taken: [Choice], prices: Prices, end: Int) -> Int {
  taken.sum(choice => if choice.shift < end { prices.of_shift(choice.shift) } else { 0 })
}

// What they pay for the quotas before `end`.
spec fn for_quotas(taken: [Choice], prices: Prices, end: Int) -> Int {
  tier = pricing.levels_reached(prices.levels, models.total_score(taken))
  if tier < end <= prices.levels.size { prices.tiers[tier] - prices.tiers[end] } else { 0 }
}

spec fn collected(plan: [List<Choice>], prices: Prices, shifts: Int, quotas: Int) -> Int {
  plan.sum(taken => for_shifts(taken, prices, shifts) + for_quotas(taken, prices, quotas))
}

spec fn collects_at_most(
  model: Model,
  quotas: [Quota],
  prices: Prices,
  shifts: Int,
  tiers: Int,
  most: Int,
) -> Bool {
  every each: AnyPlan {
    if model.is_solved_by(each.plan, quotas) { collected(each.plan, prices, shifts, tiers) <= most }
  }
}

proof fn shift_adds_its_price(taken: [Choice], prices: Prices, shift: Int) {
  claim for_shifts(taken, prices, shift + 1)
    == for_shifts(taken, prices, shift)
      + prices.of_shift(shift) * taken.count(choice => choice.shift == shift)

  if taken.size > 0 { shift_adds_its_price(taken[..taken.size - 1], prices, shift) }
}

proof fn shift_collects_from_its_crew(plan: [List<Choice>], prices: Prices, shift: Int) {
  claim collected(plan, prices, shift + 1, 0)
    == collected(plan, prices, shift, 0) + prices.of_shift(shift) * models.headcount(plan, shift)

  if plan.last() is some(taken) {
    shift_collects_from_its_crew(plan[..plan.size - 1], prices, shift)
    shift_adds_its_price(taken, prices, shift)
  }
}

proof fn quota_collects_from_those_below(
  plan: [List<Choice>],
  prices: Prices,
  shifts: Int,
  tier: Int,
) {
  require 0 <= tier < prices.levels.size
  claim collected(plan, prices, shifts, tier + 1)
    == collected(plan, prices, shifts, tier)
      + (prices.tiers[tier] - prices.tiers[tier + 1]) * models.count_below(
        plan,
        prices.levels[tier],
      )

  if plan.last() is some(taken) {
    quota_collects_from_those_below(plan[..plan.size - 1], prices, shifts, tier)
    pricing.reached_levels_come_first(prices.levels, models.total_score(taken))
  }
}

spec fn are_fines_for(fines: [Int], model: Model) -> Bool {
  fines.size == model.caps.size and every fine in fines { fine >= 0 }
}

// What the first `caps` fine a shift that has `count` people.
spec fn crew_fine(model: Model, fines: [Int], caps: Int, shift: Int, count: Int) -> Int {
  require caps <= fines.size, fines.size == model.caps.size, 0 <= shift < model.needs.size
  decreases caps

  if caps <= 0 { return 0 }
  crew_fine(model, fines, caps - 1, shift, count)
    + fines[caps - 1] * max(model.caps[caps - 1].wanted[shift] - count, 0)
}

// What they fine a plan for its first `shifts`.
spec fn fined(plan: [List<Choice>], model: Model, fines: [Int], caps: Int, shifts: Int) -> Int {
  require caps <= fines.size, fines.size == model.caps.size, 0 <= shifts <= model.needs.size
  decreases caps

  if caps <= 0 { return 0 }
  fined(plan, model, fines, caps - 1, shifts)
    + fines[caps - 1] * models.missing_before(plan, model.caps[caps - 1].wanted, shifts)
}

// The most that they could fine a plan that keeps them.
spec fn allowance(model: Model, fines: [Int], caps: Int) -> Int {
  require caps <= fines.size, fines.size == model.caps.size
  decreases caps

  if caps <= 0 { return 0 }
  allowance(model, fines, caps - 1) + fines[caps - 1] * model.caps[caps - 1].most
}

// This is about the crews that are smaller than `end`.
spec fn crews_net_at_most(
  model: Model,
  shift: Int,
  price: Int,
  fines: [Int],
  end: Int,
  most: Int,
) -> Bool {
  require are_fines_for(fines, model), 0 <= shift < model.needs.size

  every count in model.needs[shift].min..end {
    price * count - crew_fine(model, fines, fines.size, shift, count) <= most
  }
}

spec fn nets_at_most(
  model: Model,
  quotas: [Quota],
  prices: Prices,
  fines: [Int],
  shifts: Int,
  most: Int,
) -> Bool {
  are_fines_for(fines, model) and 0 <= shifts <= model.needs.size and every each: AnyPlan {
    if model.is_solved_by(each.plan, quotas) {
      collected(each.plan, prices, shifts, 0) - fined(each.plan, model, fines, fines.size, shifts)
        <= most
    }
  }
}

proof fn shift_adds_its_fine(
  plan: [List<Choice>],
  model: Model,
  fines: [Int],
  caps: Int,
  shift: Int,
) {
  require are_fines_for(fines, model), 0 <= caps <= fines.size, 0 <= shift < model.needs.size
  claim fined(plan, model, fines, caps, shift + 1)
    == fined(plan, model, fines, caps, shift)
      + crew_fine(model, fines, caps, shift, models.headcount(plan, shift))
  decreases caps

  if caps > 0 {
    shift_adds_its_fine(plan, model, fines, caps - 1, shift)
    wanted = model.caps[caps - 1].wanted
    prove models.missing_before(plan, wanted, shift + 1)
      == models.missing_before(plan, wanted, shift)
        + max(wanted[shift] - models.headcount(plan, shift), 0)
  }
}

proof fn one_more_shift(
  model: Model,
  quotas: [Quota],
  prices: Prices,
  fines: [Int],
  shift: Int,
  most: Int,
  more: Int,
) {
  require are_prices_for(prices, model, quotas), 0 <= shift < model.needs.size
  require nets_at_most(model, quotas, prices, fines, shift, most)
  require crews_net_at_most(
    model,
    shift,
    prices.shifts[shift],
    fines,
    model.needs[shift].max + 1,
    more,
  )
  claim nets_at_most(model, quotas, prices, fines, shift + 1, most + more)

  prove every each: AnyPlan {
    if model.is_solved_by(each.plan, quotas) {
      collected(each.plan, prices, shift + 1, 0)
          - fined(each.plan, model, fines, fines.size, shift + 1)
        <= most + more
    }
  } by {
    shift_collects_from_its_crew(each.plan, prices, shift)
    shift_adds_its_fine(each.plan, model, fines, fines.size, shift)
  }
}

proof fn fines_are_added_back(
  model: Model,
  quotas: [Quota],
  prices: Prices,
  fines: [Int],
  most: Int,
) {
  require nets_at_most(model, quotas, prices, fines, model.needs.size, most)

  spec all = most + allowance(model, fines, fines.size)
  claim collects_at_most(model, quotas, prices, model.needs.size, 0, all)
}

proof fn one_more_quota(model: Model, quotas: [Quota], prices: Prices, tier: Int, most: Int) {
  require are_prices_for(prices, model, quotas), 0 <= tier < quotas.size
  require collects_at_most(model, quotas, prices, model.needs.size, tier, most)

  spec price = prices.tiers[tier] - prices.tiers[tier + 1]
  claim collects_at_most(
    model,
    quotas,
    prices,
    model.needs.size,
    tier + 1,
    most + price * quotas[tier].max_below,
  )

  prove every each: AnyPlan {
    if model.is_solved_by(each.plan, quotas) {
      collected(each.plan, prices, model.needs.size, tier + 1)
        <= most + price * quotas[tier].max_below
    }
  } by {
    quota_collects_from_those_below(each.plan, prices, model.needs.size, tier)
  }
}

proof fn all_is_counted(model: Model, quotas: [Quota], prices: Prices, most: Int) {
  require are_prices_for(prices, model, quotas)
  require collects_at_most(model, quotas, prices, model.needs.size, quotas.size, most)
  claim every each: AnyPlan {
    if model.is_solved_by(each.plan, quotas) { paid(each.plan, prices) <= most }
  }
}
