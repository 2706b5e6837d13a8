// Decides exactly whether some plan meets the needs, the caps and a set of quotas, by branch and
// price. Each branch splits the plans in two, and is only given up once its relaxation has been
// refuted.
part proofs/search

import math
import ./cuts { Cut }
import ./effort { Meter, OutOfTime, Timer }
import ./groups { Groups }
import ./model as models { AnyPlan, Choice, Model, Plan, Quota }
import ./pricing { Terms }
import ./relaxation { Relaxation, Share, is_dead_end, keeps_cuts, keeps_terms, levels_of }

pub type Answer = found(Plan) | impossible | undecided

// Something that's either true or false of one person.
type Question = takes(Choice) | reaches(Int)

data Split { person: Int, question: Question }

// The branch in which the question is true comes first.
data Branch { split: Split, is_true: Bool, terms_before: Terms }

// A step on the way to the branch that's being searched. A cut comes before its opposite.
type Step = asked(Branch) | cut(is_first: Bool)

type Move = carry_on | finish(Plan) | cut(Cut) | split(Split) | backtrack

// A search starts by splitting on one person at a time. If that gets stuck, it tries counts first.
type Strategy = people_only | counts_first(Groups)

const work_per_person = 100

pub type Search {
  pub readonly model: read Model,
  pub readonly quotas: List<Quota>,
  relaxation: Relaxation,
  path: List<Step> = [],
  strategy: Strategy = :people_only,
  dead_ends: Int = 0,
  max_dead_ends: Int = 30,   // After more than this many, it's stuck.
  iterations_here: Int = 0,  // Those since it came to this branch.
  max_iterations: Int,
}
  claim identical(@relaxation.model, @model), @relaxation.quotas == @quotas
  // Every solution is in the branch that's being searched, or in one that's still to come.
  claim has_missed_nothing(@model, @quotas, @relaxation.terms, @relaxation.cuts, @path)

// A relaxation that takes more than `max_iterations` may be going in circles, so the search then
// branches without its advice.
pub fn Search.new(
  model: read Model,
  quotas: [Quota],
  start: Plan,
  max_iterations: Int = 10_000,
) -> Search {
  claim identical(result.model, model), result.quotas == quotas

  Search { model, quotas, relaxation: Relaxation(model, quotas, start), max_iterations }
}

// After many dead ends, starts again from this plan and splits on counts first. An early mistake
// can take very long to come to light, and a fresh start often avoids it. Each start gets longer,
// so one of them finishes.
pub fn Search.restart_if_stuck(edit self, start: Plan) {
  claim identical(@model, old @model), @quotas == old @quotas

  if @dead_ends <= @max_dead_ends { return }
  self = Search {
    ..Search(@model, @quotas, start, @max_iterations),
    strategy: :counts_first(Groups(@model)),
    max_dead_ends: @max_dead_ends + @max_dead_ends / 2,
  }
}

// Searches for about this much work. After `:undecided`, it can be called again to carry on.
pub fn Search.run(edit self, work: Int, edit meter: Meter) -> Answer {
  claim (fails OutOfTime {}) == (Timer.is_up returned true)
  claim identical(@model, old @model), @quotas == old @quotas
  claim if succeeds and result == :impossible { @model.has_no_solution(@quotas) }

  stop_at = meter.spent + work
  while meter.spent < stop_at {
    match @next_move(edit meter) {
      :carry_on => {}
      :finish(plan) => return :found(plan)
      :cut(cut) => @make_cut(cut, is_first: true)
      // allow(slow-guard): It reads one person's choices, and each iteration reads everyone's.
      :split(split) => @descend(split, is_true: true)
      :backtrack => if not @backtrack() { return :impossible }
    }
  }

  :undecided
}

// Works on the branch's relaxation for an iteration, and decides what to do about the result.
fn Search.next_move(edit self, edit meter: Meter) -> Move {
  claim (fails OutOfTime {}) == (Timer.is_up returned true)
  claim identical(@model, old @model), @quotas == old @quotas
  claim if succeeds and result == :backtrack {
    is_dead_end(@model, @quotas, @relaxation.terms, @relaxation.cuts)
  }

  meter.spend(@model.people.size + @model.needs.size + 1)
  @iterations_here += 1
  if @iterations_here > @max_iterations { return @unadvised_move() }
  match @relaxation.iterate(edit meter) {
    :unfinished => :carry_on
    :refuted => :backtrack
    :stuck => @unadvised_move()
    :has_solution => @advised_move(edit meter) else @unadvised_move()
  }
}

// What the fractional solution suggests, if anything.
fn Search.advised_move(self, edit meter: Meter) -> Move? {
  claim (fails OutOfTime {}) == (Timer.is_up returned true)
  claim if succeeds { result != Move.backtrack }

  shares = @relaxation.shares()
  meter.spend(work_per_person * shares.size)
  if rounded(shares) is some(plan) and @model.is_met_by(plan, @quotas) { return :finish(plan) }
  if @advised_cut(shares, edit meter) is some(cut) { return :cut(cut) }
  :split(try @advised_split(shares))
}

// Splits on any choice that's still open. If there's none, the branch holds just one plan.
fn Search.unadvised_move(self) -> Move {
  claim if result == :backtrack {
    is_dead_end(@model, @quotas, @relaxation.terms, @relaxation.cuts)
  }

  if @any_split() is some(split) { return :split(split) }
  if @decided_plan() is some(plan) { :finish(plan) } else { :backtrack }
}

fn rounded(shares: [List<Share>]) -> Plan? {
  var plan = List<List<Choice>>()
  for own in shares {
    plan.push((try own.max_by(share => share.weight)).offer.taken)
  }

  plan
}

fn Search.descend(edit self, split: Split, is_true: Bool) {
  // Advice comes from code that isn't proved, and a split on anything else could lose plans.
  require not is_true or @is_a_real_split(split)
  proved require is_true
    or only_denials_are_left(@model, @quotas, @relaxation.terms, @relaxation.cuts, @path, split)

  spec (terms_before, path_before) = (@relaxation.terms, @path)
  terms = narrowed(@relaxation.terms[split.person], split.question, is_true)
  branch = Branch { split, is_true, terms_before: @relaxation.terms[split.person] }
  spec made = branch
  @path.push(:asked(branch))
  @relaxation.set_terms(split.person, terms)
  @iterations_here = 0
  proof descending_misses_nothing(
    @model,
    @quotas,
    terms_before,
    @relaxation.cuts,
    path_before,
    made,
    @relaxation.terms[split.person],
  )
}

fn Search.make_cut(edit self, take cut: Cut, is_first: Bool) {
  proved require is_first
    or only_this_side_is_left(@model, @quotas, @relaxation.terms, @relaxation.cuts, @path, cut)

  @path.push(:cut(is_first))
  @relaxation.push_cut(cut)
  @iterations_here = 0
}

fn Search.is_a_real_split(self, split: Split) -> Bool {
  :takes(choice) = split.question else return true
  @model.people[split.person].choices.has(choice)
    and not @relaxation.terms[split.person].forced.has(choice)
}

fn narrowed(take terms: Terms, question: Question, is_true: Bool) -> Terms {
  claim is_narrowed(result, terms, question, is_true)

  match question {
    :takes(choice) => if is_true {
      terms.forced.push(choice)
    } else {
      terms.banned.push(choice.shift)
    }
    :reaches(tier) => if is_true { terms.min_tier = tier } else { terms.max_tier = tier - 1 }
  }

  terms
}

// Moves to the next branch that hasn't been tried, if there is one.
fn Search.backtrack(edit self) -> Bool {
  proved require is_dead_end(@model, @quotas, @relaxation.terms, @relaxation.cuts)
  claim result or @model.has_no_solution(@quotas)

  @dead_ends += 1
  while not @path.is_empty() {
    invariant all_are_to_come(@model, @quotas, @relaxation.terms, @relaxation.cuts, @path)

    match @path.remove(@path.size - 1) {
      :asked(branch) => {
        @relaxation.set_terms(branch.split.person, branch.terms_before)
        if branch.is_true {
          @descend(branch.split, is_true: false)
          return true
        }
      }
      :cut(is_first) => {
        cut = @relaxation.pop_cut()
        if is_first {
          @make_cut(cut.opposite(), is_first: false)
          return true
        }
      }
    }
  }

  false
}

fn is_open(terms: Terms, question: Question) -> Bool {
  match question {
    :takes(choice) => not terms.forced.has(choice) and not terms.banned.has(choice.shift)
    :reaches(tier) => terms.min_tier < tier <= terms.max_tier
  }
}

fn holds_for(share: Share, question: Question) -> Bool {
  match question {
    :takes(choice) => share.offer.taken.has(choice)
    :reaches(tier) => share.offer.tier >= tier
  }
}

// Rounding errors could make the advice repeat itself, and the search would then never end.
fn Search.advised_cut(self, shares: [List<Share>], edit meter: Meter) -> Cut? {
  claim (fails OutOfTime {}) == (Timer.is_up returned true)

  :counts_first(groups) = @strategy else return none
  cut = try groups.advised_cut(shares, edit meter)
  if @relaxation.cuts.has(cut) or @relaxation.cuts.has(cut.opposite()) { none } else { cut }
}

// Splits on whatever the fractional solution comes closest to saying, without being sure of it.
// With caps, gaps can move, so banning a shift seldom rules much out. Then tiers are split on
// first.
fn Search.advised_split(self, shares: [List<Share>]) -> Split? {
  var best: Split? = none, best_weight = 0.0
  for person, own in shares {
    if own.size < 2 { continue }
    for question in own.flat_map(share => questions_about(share)) {
      in_favor =
        own.filter_map(share => if holds_for(share, question) { share.weight } else { none })
      if in_favor.size == own.size or not is_open(@relaxation.terms[person], question) { continue }
      is_urgent = question is :reaches(_) and not @model.caps.is_empty()
      weight = math.sum(in_favor) + if is_urgent { 1.0 } else { 0.0 }
      if weight > best_weight { (best, best_weight) = (Split { person, question }, weight) }
    }
  }

  best
}

fn questions_about(share: Share) -> List<Question> {
  share.offer.taken.map(choice => Question.takes(choice)) + [Question.reaches(share.offer.tier)]
}

fn Search.any_split(self) -> Split? {
  claim if result is none { is_all_decided(@model, @relaxation.terms) }

  for person, terms in @relaxation.terms {
    for choice in @model.people[person].choices {
      if is_open(terms, :takes(choice)) { return Split { person, question: :takes(choice) } }
    }
  }

  none
}

// The one plan that's left once every choice is decided, if it's a solution.
fn Search.decided_plan(self) -> Plan? {
  proved require is_all_decided(@model, @relaxation.terms)
  claim if result is none {
    is_dead_end(@model, @quotas, @relaxation.terms, @relaxation.cuts)
  }

  plan = @relaxation.terms.map(terms => copy terms.forced)
  proof only_the_forced_plan_is_left(@model, @quotas, @relaxation.terms, @relaxation.cuts, plan)
  suits_everyone = every i in 0..plan.size { @model.people[i].can_take_all(plan[i]) }
  if suits_everyone and @model.is_met_by(plan, @quotas) { plan } else { none }
}
