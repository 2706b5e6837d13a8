// Closes gaps by chains of moves: someone takes a short shift, someone else takes one that they had
// to give up, and so on. It proves nothing, but it's much quicker to make gains than the exact
// search.
import random
import ./draft { Candidate, Draft }
import ./effort { Meter, OutOfTime, Timer }
import ./model { Choice, Model, Plan }

// The model's caps say which people are missed, starting with those who matter most. It pays no
// attention to how many the caps allow.
pub type Filler {
  draft: Draft,
  patience: Int,
  // Those in the chain that's being tried, and what they had.
  undo: List<(Int, List<Choice>)> = [],
  rng: random.Rng = random.new(0),
}

const longest_chain = 5
const work_per_chain = 20
const work_per_candidate = 50

// It gives up after this much work without a gain, which is enough to look at every candidate for
// every shift ten times.
const least_patience = 2000
const patience_per_choice = 10 * work_per_candidate

// A cap's place costs this many times as much as the next cap's. So losing it outweighs the few
// lesser places that one move may give up. That only guides the choice, since a chain is judged by
// the exact counts.
const cap_weight = 4

pub fn Filler.new(model: read Model) -> Filler {
  Filler {
    draft: Draft(model),
    patience: least_patience
      + patience_per_choice * model.people.sum(person => person.choices.size),
  }
}

// Goes on until gains dry up. It drifts between ties, but those may be less fair, so `best` only
// changes when fewer are missing.
pub fn Filler.improve(edit self, edit best: Plan, edit meter: Meter) {
  claim (fails OutOfTime {}) == (Timer.is_up returned true)

  @draft.reset_to(best)
  var stop_at = meter.spent + @patience, moved = Set<Int>()
  while meter.spent < stop_at and @draft.missing.any(count => count > 0) {
    meter.spend(work_per_chain)
    shift = Size(@rng.below(@draft.crews.size))
    if @cost_of_place(shift, @draft.crews[shift].size) == 0 { continue }
    before = copy @draft.missing
    @try_chain(shift, before, edit meter)
    for (person, _) in @undo { moved.add(person) }
    if @draft.missing < before {
      for person in moved { best[person] = @draft.plan[person] }
      moved = Set()
      stop_at = meter.spent + @patience
    }
  }
}

// Keeps a chain that leaves no more people missing than there were `before`.
fn Filler.try_chain(edit self, first: Size, before: [Int], edit meter: Meter) {
  claim (fails OutOfTime {}) == (Timer.is_up returned true)

  @undo.clear()
  var shift = first, dropped = List<Choice>()
  for _ in 0..longest_chain {
    Candidate { person, choice } = @pick_mover(shift, edit meter) else break
    @undo.push((person, @draft.plan[person]))
    @draft.find_displaced(person, choice, edit dropped, lost => @cost_of_losing(lost))
    costliest = dropped.max_by(lost => @cost_of_losing(lost))
    for lost in dropped { @draft.remove(person, lost.shift) }
    @draft.add(person, choice)
    if @draft.missing[..] <= before { return }
    shift = (costliest else break).shift
  }

  @undo_chain()
}

// Puts back whole schedules, each in its old order. The trader's way of undoing would reorder them,
// and the order decides ties, so the two can't be swapped without changing which roster is found.
fn Filler.undo_chain(edit self) {
  while @undo.pop() is some((person, taken)) {
    for choice in copy @draft.plan[person] { @draft.remove(person, choice.shift) }
    for choice in taken { @draft.add(person, choice) }
  }
}

// Nobody moves twice in a chain, since that could just take back its first move.
fn Filler.pick_mover(edit self, shift: Size, edit meter: Meter) -> Candidate? {
  claim (fails OutOfTime {}) == (Timer.is_up returned true)

  start = try @draft.random_start(shift, edit @rng)
  @draft.easiest_to_move(
    shift,
    start,
    person => {
      meter.spend(work_per_candidate)
      not @undo.any(((moved, _)) => moved == person)
    },
    lost => @cost_of_losing(lost),
  )
}

fn Filler.cost_of_losing(self, choice: Choice) -> Int {
  @cost_of_place(choice.shift, @draft.crews[choice.shift].size - 1)
}

// Roughly how much the caps want a shift's place, counting from 0, to be filled.
fn Filler.cost_of_place(self, shift: Size, place: Int) -> Int {
  var cost = 0
  for cap in @draft.model.caps { cost = cap_weight * cost + Int(place < cap.wanted[shift]) }
  cost
}
