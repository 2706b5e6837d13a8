// A plan that's being changed. It always suits each person, but shifts may be short or overfull.
import random
import ./model as models { Choice, Model, Plan }

pub data Candidate { person: Int, choice: Choice }

pub type Draft {
  pub readonly model: read Model,
  pub readonly candidates: List<List<Candidate>>,  // Who could take each shift.
  pub readonly plan: Plan,
  pub readonly crews: List<List<Candidate>>,  // Who has each shift.
  pub readonly missing: List<Int>,  // How many people are missing, for each of the model's caps.
}

pub fn Draft.new(model: read Model) -> Draft {
  var candidates = List.filled(model.needs.size, List<Candidate>())
  for index, person in model.people {
    for choice in person.choices {
      candidates[choice.shift].push(Candidate { person: index, choice })
    }
  }

  Draft {
    model,
    candidates,
    plan: model.empty_plan(),
    crews: List.filled(model.needs.size, []),
    missing: model.caps.map(cap => cap.wanted.sum()),
  }
}

pub fn Draft.reset_to(edit self, plan: Plan) {
  for edit crew in @crews { crew.clear() }
  @missing = @model.caps.map(cap => cap.wanted.sum())
  for person, taken in plan {
    @plan[person].clear()
    for choice in taken { @add(person, choice) }
  }
}

pub fn Draft.has(self, person: Int, shift: Size) -> Bool {
  @plan[person].any(choice => choice.shift == shift)
}

pub fn Draft.add(edit self, person: Int, choice: Choice) {
  @count_next_place(choice.shift, -1)
  @plan[person].push(choice)
  @crews[choice.shift].push(Candidate { person, choice })
}

pub fn Draft.remove(edit self, person: Int, shift: Size) {
  @plan[person].retain(choice => choice.shift != shift)
  @crews[shift].retain(member => member.person != person)
  @count_next_place(shift, 1)
}

fn Draft.count_next_place(edit self, shift: Size, change: Int) {
  for index, cap in @model.caps {
    if @crews[shift].size < cap.wanted[shift] { @missing[index] += change }
  }
}

// Whether the shift is below its minimum, or counts toward a cap that has more people missing than
// `allowed` says.
pub fn Draft.is_short(self, shift: Size, allowed: [Int]) -> Bool {
  count = @crews[shift].size
  for index, cap in @model.caps {
    if @missing[index] > allowed[index] and count < cap.wanted[shift] { return true }
  }

  count < @model.needs[shift].min
}

// Sets `dropped` to what the person would have to give up to take `wanted`. Where their limits
// leave a choice, they give up what has the least `worth`.
pub fn Draft.find_displaced(
  self,
  person: Int,
  wanted: Choice,
  edit dropped: List<Choice>,
  worth: fn(Choice) -> Int,
) {
  taken = @plan[person]
  dropped.clear()
  var time = wanted.length
  for choice in taken {
    if choice.clashes_with(wanted) { dropped.push(choice) } else { time += choice.length }
  }

  while not @model.people[person].is_within_limits(taken.size + 1 - dropped.size, time) {
    least = taken.min_by(choice => if dropped.has(choice) {
      Int.max_value()
    } else {
      worth(choice)
    }) else panic("any one choice is within the limits")

    dropped.push(least)
    time -= least.length
  }
}

// Where to start looking among a shift's candidates, if it has any. A random place breaks ties.
pub fn Draft.random_start(self, shift: Size, edit rng: random.Rng) -> Int? {
  if @candidates[shift].is_empty() { none } else { rng.below(@candidates[shift].size) }
}

// Whoever would give up the least to join the shift, of those who may move. It asks about each
// candidate in order from `start`, and stops at one who'd give up nothing.
pub fn Draft.easiest_to_move<E>(
  self,
  shift: Size,
  start: Int,
  may_move: fn(Int) -> Bool fails E,
  cost_of_losing: fn(Choice) -> Int,
) -> Candidate? {
  candidates = @candidates[shift]
  var best: Candidate? = none, least = Int.max_value(), dropped = List<Choice>()
  for i in 0..candidates.size {
    candidate = candidates[(start + i) % candidates.size]
    if not may_move(candidate.person) or @has(candidate.person, shift) { continue }
    @find_displaced(candidate.person, candidate.choice, edit dropped, cost_of_losing)
    cost = dropped.sum(cost_of_losing)
    if cost < least { (best, least) = (candidate, cost) }
    if cost == 0 { break }
  }

  best
}
