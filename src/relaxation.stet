// The fractional version of a search, in which each person works a weighted mix of schedules. If
// even that has no solution, the simplex method finds prices that show it, and they're checked here
// in exact arithmetic.
part proofs/relaxation

import random
import ./cuts { Cut }
import ./effort { Meter, OutOfTime, Timer }
import ./layout { Layout, lay_out }
import ./model as models { AnyPlan, Choice, Model, Plan, Quota, satisfaction }
import ./pricing { Offer, Prices, Terms }
import ./simplex { Bounds, Simplex }

pub type Relaxation {
  pub readonly model: read Model,
  pub readonly quotas: List<Quota>,
  layout: Layout,
  simplex: Simplex,
  offers: List<(Int, Offer)?> = [],  // The person and the offer for each column that isn't a gap.
  pub readonly terms: List<Terms>,
  pub readonly cuts: List<Cut> = [],
  rng: random.Rng,
}
  claim @terms.size == @model.people.size, @layout.shift_rows.size == @model.needs.size

// `stuck` means that rounding errors have left it unable to tell.
pub type Verdict = has_solution | refuted | stuck | unfinished

pub data Share { offer: Offer, weight: F64 }

// The largest price, once they're scaled to integers.
const price_scale = F64(1 << 30)

// On that scale, the simplex method's tolerance is about 100, so it may ignore a smaller saving.
const least_saving = 256

// An iteration does this many pivots, and one more for each person, who may have a new schedule.
const least_pivots = 20

pub spec fn levels_of(quotas: [Quota]) -> [Int] { quotas.map(quota => quota.level) }

pub spec fn keeps_terms(plan: [List<Choice>], terms: [Terms], levels: [Int]) -> Bool {
  terms.size == plan.size and every i in 0..plan.size { terms[i].are_kept_by(levels, plan[i]) }
}

pub spec fn keeps_cuts(plan: [List<Choice>], in_force: [Cut]) -> Bool {
  every cut in in_force { cut.is_kept_by(plan) }
}

// No solution keeps these terms and cuts.
pub spec fn is_dead_end(model: Model, quotas: [Quota], terms: [Terms], in_force: [Cut]) -> Bool {
  every each: AnyPlan {
    not (model.is_solved_by(each.plan, quotas)
      and keeps_terms(each.plan, terms, levels_of(quotas))
      and keeps_cuts(each.plan, in_force))
  }
}

// `start` has to suit each person, but may miss the needs and the quotas.
pub fn Relaxation.new(model: read Model, quotas: [Quota], start: Plan) -> Relaxation {
  claim identical(result.model, model), result.quotas == quotas, result.cuts.is_empty()
  claim every each: AnyPlan {
    if model.is_solved_by(each.plan, quotas) {
      keeps_terms(each.plan, result.terms, levels_of(quotas))
    }
  }

  var rng = random.new(0)
  (layout, bounds, gaps) = lay_out(model, quotas, edit rng)
  levels = quotas.map(quota => quota.level)
  open = Terms { min_tier: quotas.count(quota => quota.max_below == 0), max_tier: quotas.size }
  var relaxation = Relaxation {
    model,
    quotas,
    layout,
    simplex: Simplex(bounds),
    terms: List.filled(model.people.size, open),
    rng,
  }

  proof first_terms_lose_nothing(model, quotas, relaxation.terms)
  for person, taken in start {
    relaxation.add(person, Offer { taken, tier: pricing.tier_of(levels, satisfaction(taken)) })
    relaxation.simplex.start_with(column: person, row: relaxation.layout.person_row(person))
  }

  for rows in gaps {
    relaxation.simplex.add_column(rows, is_lasting: true)
    relaxation.offers.push(none)
  }

  relaxation
}

fn Relaxation.add(edit self, person: Int, take offer: Offer) {
  var rows: List<u32> = [u32(@layout.person_row(person))]
  for quota in offer.tier..@quotas.size { rows.push(u32(@layout.quota_row(quota))) }
  for choice in offer.taken {
    rows.push(@layout.shift_rows[choice.shift] else panic("a choice has room"))
  }

  for index, cut in @cuts {
    rows.grow_by(cut.count_for(person, offer.taken), u32(@layout.cut_row(index)))
  }

  @simplex.add_column(rows)
  @simplex.switch(@offers.size, @terms[person].allow(offer))
  @offers.push((person, offer))
}

pub fn Relaxation.set_terms(edit self, person: Int, take terms: Terms) {
  claim 0 <= person < @terms.size and @terms == (old @terms).with_item_at(person, terms)

  for column, offered in @offers {
    if offered is some((owner, offer)) and owner == person {
      @simplex.switch(column, terms.allow(offer))
    }
  }

  @terms[person] = terms
}

pub fn Relaxation.push_cut(edit self, take cut: Cut) {
  claim @cuts == old @cuts + [cut]

  near = simplex.loosened(cut.bound, cut.bound, edit @rng)
  bounds = if cut.is_floor {
    Bounds { ..near, high: F64.infinity() }
  } else {
    Bounds { ..near, low: -1.0 }
  }

  counts = @offers.map(offered => {
    if offered is some((person, offer)) { cut.count_for(person, offer.taken) } else { 0 }
  })

  @simplex.push_row(bounds, counts)
  @cuts.push(cut)
}

pub fn Relaxation.pop_cut(edit self) -> Cut {
  claim old @cuts == @cuts + [result]

  @simplex.pop_row()
  @cuts.remove(@cuts.size - 1)
}

// Each person's part of the solution.
pub fn Relaxation.shares(self) -> List<List<Share>> {
  var shares = List.filled(@model.people.size, List<Share>())
  for (column, weight) in @simplex.weights() {
    (person, offer) = @offers[column] else continue
    shares[person].push(Share { offer, weight })
  }

  shares
}

// Does some pivots, and then asks each person for a better schedule.
pub fn Relaxation.iterate(edit self, edit meter: Meter) -> Verdict {
  claim (fails OutOfTime {}) == (Timer.is_up returned true)
  claim @terms == old @terms,
    @cuts == old @cuts,
    @quotas == old @quotas,
    identical(@model, old @model)
  claim if succeeds and result == :refuted { is_dead_end(@model, @quotas, @terms, @cuts) }

  progress = @simplex.improve(least_pivots + @model.people.size, edit meter)
  if progress == :feasible { return :has_solution }

  @prune()
  scaled = to_integers(@simplex.prices) else return :stuck
  (prices, tolls, fines) = (@prices_from(scaled), @tolls_from(scaled), @fines_from(scaled))
  (least_paid, has_added) = @ask_everyone(scaled, prices, tolls, edit meter)
  if @is_refuted_by(prices, tolls, fines, least_paid) { return :refuted }
  if has_added or progress == :unfinished { :unfinished } else { :stuck }
}

fn Relaxation.prune(edit self) {
  if @simplex.prune() is some(kept) { @offers = kept.map(column => @offers[column]) }
}

// Gets each person's cheapest schedule, and adds those that would help. Returns the least that they
// could all pay, and whether it added any.
fn Relaxation.ask_everyone(
  edit self,
  scaled: [Int],
  prices: Prices,
  tolls: [Int],
  edit meter: Meter,
) -> (Int, Bool) {
  proved require are_tolls_for(tolls, @cuts), are_prices_for(prices, @model, @quotas)
  claim (fails OutOfTime {}) == (Timer.is_up returned true)
  claim @terms == old @terms,
    @cuts == old @cuts,
    @quotas == old @quotas,
    identical(@model, old @model)
  claim if succeeds {
    pay_at_least(@model, @terms, prices, @cuts, tolls, @model.people.size, result.0)
  }

  var least_paid = 0, has_added = false
  for person in 0..@model.people.size {
    // In any plan on this branch, the people so far pay at least this much.
    invariant pay_at_least(@model, @terms, prices, @cuts, tolls, person, least_paid)

    quote = @quote_for(person, prices, tolls, @ceiling_for(person, scaled), edit meter)
    proof one_more_person(@model, @terms, prices, @cuts, tolls, person, least_paid, quote.least)
    least_paid += quote.least
    if quote.offer is some(found) {
      @add(person, found)
      has_added = true
    }
  }

  (least_paid, has_added)
}

// A schedule that costs less than this would help. The margin covers the rounding of each price
// that the schedule could be charged.
fn Relaxation.ceiling_for(self, person: Int, scaled: [Int]) -> Int {
  most_charges = @model.people[person].most_shifts * (1 + @cuts.size) + @quotas.size
  margin = least_saving + 2 * most_charges
  -scaled[@layout.person_row(person)] - margin
}

// Whether the people would have to pay more than any solution could collect.
fn Relaxation.is_refuted_by(
  self,
  prices: Prices,
  tolls: [Int],
  fines: [Int],
  least_paid: Int,
) -> Bool {
  proved require are_prices_for(prices, @model, @quotas),
    are_tolls_for(tolls, @cuts),
    are_fines_for(fines, @model)
  proved require pay_at_least(@model, @terms, prices, @cuts, tolls, @model.people.size, least_paid)
  claim if result { is_dead_end(@model, @quotas, @terms, @cuts) }

  least_paid > most_collected(@model, @quotas, prices, fines) + most_tolls(@cuts, tolls)
}

// A cap has a fine for each person who's missing.
fn Relaxation.fines_from(self, scaled: [Int]) -> List<Int> {
  claim are_fines_for(result, @model)

  List.filled_by(@model.caps.size, cap => max(scaled[@layout.cap_row(cap)], 0))
}

// A cut has a toll for each place that it counts. A floor's toll is a reward.
fn Relaxation.tolls_from(self, scaled: [Int]) -> List<Int> {
  claim are_tolls_for(result, @cuts)

  List.filled_by(@cuts.size, index => {
    price = scaled[@layout.cut_row(index)]
    if @cuts[index].is_floor { min(price, 0) } else { max(price, 0) }
  })
}

// The person's cheapest schedule, with their tolls added to the shifts' prices.
fn Relaxation.quote_for(
  self,
  person: Int,
  prices: Prices,
  tolls: [Int],
  ceiling: Int,
  edit meter: Meter,
) -> pricing.Quote {
  proved require are_tolls_for(tolls, @cuts), are_prices_for(prices, @model, @quotas)
  proved require 0 <= person < @terms.size
  claim (fails OutOfTime {}) == (Timer.is_up returned true)
  claim if succeeds {
    pays_at_least(@model, @terms, prices, @cuts, tolls, person, result.least)
  }

  if @cuts.is_empty() {
    return pricing.cheapest(@model.people[person], @terms[person], prices, ceiling, edit meter)
  }

  own = List.filled_by(
    prices.shifts.size,
    shift => prices.shifts[shift] + toll(@cuts, tolls, person, shift),
  )
  tolled = Prices { ..prices, shifts: own }
  pricing.cheapest(@model.people[person], @terms[person], tolled, ceiling, edit meter)
}

fn toll(in_force: [Cut], tolls: [Int], person: Int, shift: Int) -> Int {
  proved require are_tolls_for(tolls, in_force)
  claim result == toll_for(in_force, tolls, in_force.size, person, shift)

  var total = 0
  for index, cut in in_force {
    if cut.people[person] and cut.shifts[shift] { total += tolls[index] }
  }

  total
}

// The most that the tolls could come to, in a plan that keeps the cuts.
fn most_tolls(in_force: [Cut], tolls: [Int]) -> Int {
  proved require are_tolls_for(tolls, in_force)
  claim tolls_come_to_at_most(in_force, tolls, in_force.size, result)

  var total = 0
  for index, cut in in_force {
    invariant tolls_come_to_at_most(in_force, tolls, index, total)

    proof one_more_cut(in_force, tolls, index, total)
    total += tolls[index] * cut.bound
  }

  total
}

// Someone pays the price of each quota whose level they're below.
fn Relaxation.prices_from(self, scaled: [Int]) -> Prices {
  claim are_prices_for(result, @model, @quotas)

  var tiers = List.filled(@quotas.size + 1, 0)
  for quota in reverse 0..@quotas.size {
    tiers[quota] = tiers[quota + 1] + max(scaled[@layout.quota_row(quota)], 0)
  }

  Prices {
    shifts: @layout.shift_rows.map(row => if row is some(index) { scaled[index] } else { 0 }),
    levels: @quotas.map(quota => quota.level),
    tiers,
  }
}

spec fn paid(plan: [List<Choice>], prices: Prices) -> Int {
  plan.sum(taken => prices.of_schedule(taken))
}

spec fn are_prices_for(prices: Prices, model: Model, quotas: [Quota]) -> Bool {
  prices.shifts.size == model.needs.size
    and prices.levels == levels_of(quotas)
    and prices.tiers.get(quotas.size) == 0
}

// The most that the people could pay between them, in a plan that meets the needs, the caps and the
// quotas. If their cheapest schedules come to more, there's no such plan. That holds for any prices
// at all. The shifts' fines are taken off, and then all that the caps allow is added back, so they
// can't make the total too low.
fn most_collected(model: Model, quotas: [Quota], prices: Prices, fines: [Int]) -> Int {
  proved require are_prices_for(prices, model, quotas), are_fines_for(fines, model)
  claim every each: AnyPlan {
    if model.is_solved_by(each.plan, quotas) { paid(each.plan, prices) <= result }
  }

  var total = 0
  for shift in 0..model.needs.size {
    // The total covers what any solution pays for the shifts so far, less their fines.
    invariant nets_at_most(model, quotas, prices, fines, shift, total)

    most = most_from_shift(model, shift, prices.shifts[shift], fines)
    proof one_more_shift(model, quotas, prices, fines, shift, total, most)
    total += most
  }

  proof fines_are_added_back(model, quotas, prices, fines, total)
  total += allowed_fines(model, fines)
  for tier, quota in quotas {
    // It covers all of the shifts, and the quotas so far.
    invariant collects_at_most(model, quotas, prices, model.needs.size, tier, total)

    proof one_more_quota(model, quotas, prices, tier, total)
    total += (prices.tiers[tier] - prices.tiers[tier + 1]) * quota.max_below
  }

  proof all_is_counted(model, quotas, prices, total)
  total
}

// The most that any crew could pay for a shift, less the fines for its missing people.
fn most_from_shift(model: Model, shift: Int, price: Int, fines: [Int]) -> Int {
  proved require are_fines_for(fines, model), 0 <= shift < model.needs.size
  claim crews_net_at_most(model, shift, price, fines, model.needs[shift].max + 1, result)

  need = model.needs[shift]
  var most = Int.min_value()
  for count in need.min..need.max + 1 {
    most = max(most, price * count - fine_for(model, fines, shift, count))
  }

  most
}

fn fine_for(model: Model, fines: [Int], shift: Int, count: Int) -> Int {
  proved require are_fines_for(fines, model), 0 <= shift < model.needs.size
  claim result == crew_fine(model, fines, fines.size, shift, count)

  var total = 0
  for index, cap in model.caps { total += fines[index] * max(cap.wanted[shift] - count, 0) }

  total
}

fn allowed_fines(model: Model, fines: [Int]) -> Int {
  proved require are_fines_for(fines, model)
  claim result == allowance(model, fines, fines.size)

  var total = 0
  for index, cap in model.caps { total += fines[index] * cap.most }

  total
}

fn to_integers(prices: [F64]) -> List<Int>? {
  var largest = 1.0, scaled = List<Int>()
  for price in prices { largest = max(largest, price.abs()) }
  for price in prices {
    scaled.push(try (price / largest * price_scale).round().to_int())
  }

  scaled
}
