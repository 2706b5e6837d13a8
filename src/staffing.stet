// Staffs a set of shifts to their minimums, or shows that it can't be done.
import random
import ./alternation { alternate }
import ./draft { Candidate, Draft }
import ./effort { Meter, OutOfTime, Timer }
import ./model as models { Choice, Model, Plan }

// It starts each set of shifts from its last plan, which usually needs only a few changes.
pub type Staffer {
  pub readonly model: read Model,
  draft: Draft,
  minimums: List<Int> = [],
  pub readonly trouble: List<Int>,  // How often each shift has needed someone.
  rng: random.Rng = random.new(0),
}

const random_move_chance = 0.02  // A few random moves keep it from going in circles.
const work_per_candidate = 20

// The exact search gets this many times the local one's work. That's less than when a plan is being
// improved, since any plan will do here, and repairs are the quicker way to one.
const staffing_share = 2

pub fn Staffer.new(model: read Model) -> Staffer {
  claim identical(result.model, model)

  Staffer { model, draft: Draft(model), trouble: List.filled(model.needs.size, 1) }
}

pub fn Staffer.staff(edit self, required: [Size], edit meter: Meter) -> Plan? {
  claim (fails OutOfTime {}) == (Timer.is_up returned true)
  claim identical(@model, old @model)
  claim if succeeds and result is none { @model.cannot_staff(required) }

  if @try_quickly(required, edit meter) is some(plan) { return plan }

  @decide(@model.only(required), edit meter)
}

// Goes on from the draft until it has a plan, or knows that there's none. In `reduced`, only the
// required shifts are open.
fn Staffer.decide(edit self, reduced: Model, edit meter: Meter) -> Plan? {
  claim (fails OutOfTime {}) == (Timer.is_up returned true)
  claim identical(@model, old @model)
  claim if succeeds and result is none { reduced.has_no_solution([]) }

  var start = @draft.plan.map(taken => taken.filter(choice => reduced.needs[choice.shift].max > 0))
  stint = @model.stint_length()

  // Repairs go on in the draft, and leave `start` as it is.
  ending = alternate(
    reduced,
    [],
    edit start,
    staffing_share * stint,
    edit meter,
    (edit _start, edit lent_meter) => { @repair(stint, edit lent_meter) },
  )

  match ending {
    :found_exactly(plan) => {
      @draft.reset_to(plan)
      plan
    }
    :found_locally => @draft.plan
    :impossible => none
  }
}

// Uses only the local search, so none shows nothing.
pub fn Staffer.try_quickly(edit self, required: [Size], edit meter: Meter) -> Plan? {
  claim (fails OutOfTime {}) == (Timer.is_up returned true)

  @minimums = List.filled(@model.needs.size, 0)
  for shift in required { @minimums[shift] = @model.needs[shift].min }
  if @repair(@model.stint_length(), edit meter) { @draft.plan } else { none }
}

// Keeps moving someone to a short shift. It prefers to take people from shifts that have been less
// trouble, so the gap moves on until it reaches someone with time to spare.
fn Staffer.repair(edit self, work: Int, edit meter: Meter) -> Bool {
  claim (fails OutOfTime {}) == (Timer.is_up returned true)

  stop_at = meter.spent + work
  var short = List<Size>(), dropped = List<Choice>()
  for shift, minimum in @minimums {
    if @draft.crews[shift].size < minimum { short.push(shift) }
  }

  while not short.is_empty() {
    if meter.spent >= stop_at { return false }
    at = @rng.below(short.size)
    shift = short[at]
    meter.spend(work_per_candidate * (1 + @draft.candidates[shift].size))
    @trouble[shift] += 1
    Candidate { person, choice } = @pick_mover(shift) else continue
    @draft.find_displaced(person, choice, edit dropped, lost => @cost_of_losing(lost))
    @draft.add(person, choice)
    if @draft.crews[shift].size == @minimums[shift] { short.swap_remove(at) }
    for lost in dropped {
      if @draft.crews[lost.shift].size == @minimums[lost.shift] { short.push(lost.shift) }
      @draft.remove(person, lost.shift)
    }
  }

  true
}

fn Staffer.cost_of_losing(self, choice: Choice) -> Int {
  if @draft.crews[choice.shift].size > @minimums[choice.shift] { 0 } else { @trouble[choice.shift] }
}

// Anyone may move. Now and then it ignores what that costs, and so picks someone at random.
fn Staffer.pick_mover(edit self, shift: Size) -> Candidate? {
  start = try @draft.random_start(shift, edit @rng)
  is_random = @rng.chance(random_move_chance)
  @draft.easiest_to_move(
    shift,
    start,
    _ => true,
    lost => if is_random { 0 } else { @cost_of_losing(lost) },
  )
}
