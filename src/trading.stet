// Makes a plan fairer by chains of trades: someone takes a shift, whoever they push out takes
// another, and so on. It proves nothing, but it's much quicker to make gains than the exact search.
import random
import ./draft { Candidate, Draft }
import ./effort { Meter, OutOfTime, Timer }
import ./fairness
import ./model as models { Choice, Model, Plan }

data Change { person: Int, choice: Choice, is_added: Bool }

pub type Trader {
  model: read Model,
  draft: Draft,
  satisfactions: List<Int> = [],
  changes: List<Change> = [],      // Those of the chain that's being tried.
  missing_before: List<Int> = [],  // For each cap, when that chain began.
  rng: random.Rng = random.new(0),
}

const longest_chain = 5
const work_per_move = 500
const work_per_choice = 10

// A mover wants the best of up to this many shifts, drawn at random. The number varies, so that
// most moves are to a favorite but any shift can be tried.
const most_draws = 12

// How often a mover looks for a gap that the chain has left instead, which could finish the chain.
const gap_chance = 0.5

// How often a mover also gives up a shift that they could have kept, for someone else to take.
const extra_drop_chance = 0.3

pub fn Trader.new(model: read Model) -> Trader { Trader { model, draft: Draft(model) } }

// Trades until `patience` work has passed without a gain. `best` has to meet the needs and caps.
pub fn Trader.improve(edit self, edit best: Plan, patience: Int, edit meter: Meter) {
  claim (fails OutOfTime {}) == (Timer.is_up returned true)

  if best.is_empty() { return }
  @draft.reset_to(best)
  @satisfactions = best.map(taken => models.satisfaction(taken))
  var stop_at = meter.spent + patience
  while meter.spent < stop_at {
    if @try_chain(edit meter) { stop_at = meter.spent + patience }
    for change in @changes { best[change.person] = @draft.plan[change.person] }
    @changes.clear()
  }
}

// Keeps a chain that's at least as fair and leaves no more people missing, so that the plan can
// drift between ties, and returns whether it's fairer.
fn Trader.try_chain(edit self, edit meter: Meter) -> Bool {
  claim (fails OutOfTime {}) == (Timer.is_up returned true)

  // The caps' own limits won't do, since they'd let it reopen a gap that an earlier chain closed.
  @missing_before.clear()
  @missing_before.extend(@draft.missing)
  (a, b) = (@rng.below(@satisfactions.size), @rng.below(@satisfactions.size))
  var mover = if @satisfactions[a] < @satisfactions[b] { a } else { b }
  for _ in 0..longest_chain {
    meter.spend(work_per_move + work_per_choice * @model.people[mover].choices.size)
    pushed_out = @move(mover)
    link_end = @changes.size
    if pushed_out is some(person) { @top_up(person) }
    if @fill_gaps(edit meter) {
      (before, after) = @rankings()
      if not fairness.is_fairer(before, after) { return before != after }
    }

    @undo_to(link_end)
    mover = pushed_out else break
  }

  @undo_to(0)
  false
}

// Has the person take a shift, preferring one that they like or that's short, or now and then just
// give one up. Returns whoever had to leave that shift to make room.
fn Trader.move(edit self, person: Int) -> Int? {
  choices = @model.people[person].choices
  var wanted = try @rng.choice(choices)
  for _ in 0..@rng.below(most_draws) {
    other = choices[@rng.below(choices.size)]
    if other.score > wanted.score and not @draft.has(person, other.shift) { wanted = other }
  }

  if @changes.size > 0 and @rng.chance(gap_chance) {
    gap = @changes[@rng.below(@changes.size)].choice.shift
    if @draft.is_short(gap, @missing_before)
        and choices.first_where(choice => choice.shift == gap) is some(choice) {
      wanted = choice
    }
  }

  if @draft.has(person, wanted.shift) {
    @apply(Change { person, choice: wanted, is_added: false })
    return none
  }

  var dropped = List<Choice>()
  @draft.find_displaced(person, wanted, edit dropped, lost => lost.score)
  if @rng.chance(extra_drop_chance)
      and @rng.choice(@draft.plan[person]) is some(extra)
      and not dropped.has(extra) {
    @apply(Change { person, choice: extra, is_added: false })
    @draft.find_displaced(person, wanted, edit dropped, lost => lost.score)
  }

  for choice in dropped { @apply(Change { person, choice, is_added: false }) }
  crew = @draft.crews[wanted.shift]
  leaver = if crew.size < @model.needs[wanted.shift].max { none } else { @rng.choice(crew) }
  if leaver is some(member) {
    @apply(Change { person: member.person, choice: member.choice, is_added: false })
  }

  @apply(Change { person, choice: wanted, is_added: true })
  leaver.map(member => member.person)
}

// Gives the person the shift that they like best, of those that fit and have room.
fn Trader.top_up(edit self, person: Int) {
  var best: Choice? = none, best_score = 0
  for choice in @model.people[person].choices {
    if choice.score > best_score
        and @draft.crews[choice.shift].size < @model.needs[choice.shift].max
        and @model.people[person].can_take(@draft.plan[person], choice) {
      (best, best_score) = (choice, choice.score)
    }
  }

  if best is some(choice) { @apply(Change { person, choice, is_added: true }) }
}

// Fills the shifts that the chain left short with people who have time, and returns whether it
// could.
fn Trader.fill_gaps(edit self, edit meter: Meter) -> Bool {
  claim (fails OutOfTime {}) == (Timer.is_up returned true)

  for at in 0..@changes.size {
    shift = @changes[at].choice.shift
    if not @draft.is_short(shift, @missing_before) { continue }
    meter.spend(work_per_choice * @draft.candidates[shift].size)
    var best: Candidate? = none
    for candidate in @draft.candidates[shift] {
      if (best is none or (best is some(other) and candidate.choice.score > other.choice.score))
          and @model.people[candidate.person].can_take(
            @draft.plan[candidate.person],
            candidate.choice,
          ) {
        best = candidate
      }
    }

    Candidate { person, choice } = best else return false
    @apply(Change { person, choice, is_added: true })
  }

  true
}

// The rankings of the people in the chain, before and after it. The others can't affect which is
// fairer.
fn Trader.rankings(self) -> (List<Int>, List<Int>) {
  var people = List<Int>()
  for change in @changes { people.push_unique(change.person) }
  before = people.map(
    person => @satisfactions[person]
      - @changes.sum(change => if change.person == person { change.gain() } else { 0 })
  )
  (before.sorted(), people.map(person => @satisfactions[person]).sorted())
}

fn Change.gain(self) -> Int {
  if @is_added { @choice.score } else { -@choice.score }
}

fn Trader.apply(edit self, change: Change) {
  @perform(change)
  @changes.push(change)
}

// Reverses one change at a time, where the filler puts back whole schedules. A chain here is partly
// undone after each move, and its changes also give its gains and the shifts that it left short.
fn Trader.undo_to(edit self, count: Int) {
  while @changes.size > count and @changes.pop() is some(change) {
    @perform(Change { ..change, is_added: not change.is_added })
  }
}

fn Trader.perform(edit self, change: Change) {
  if change.is_added {
    @draft.add(change.person, change.choice)
  } else {
    @draft.remove(change.person, change.choice.shift)
  }

  @satisfactions[change.person] += change.gain()
}
