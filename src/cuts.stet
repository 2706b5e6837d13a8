// Splits that count places, without saying just who has which. Where people or shifts can stand in
// for each other, ruling out one person's shift only makes another take its place, so that a search
// tries every reshuffle of the same dead end. A count is the same in all of them.
import ./model { Choice }

// These people take at least `bound` of these shifts between them, or else at most that many.
pub data Cut { people: List<Bool>, shifts: List<Bool>, bound: Int, is_floor: Bool }

pub spec fn Cut.covers(self, person: Int, shift: Int) -> Bool {
  @people.get(person) == true and @shifts.get(shift) == true
}

pub spec fn Cut.count_in(self, plan: [List<Choice>]) -> Int {
  range_list(0, plan.size)
    .sum(person => plan[person].count(choice => @covers(person, choice.shift)))
}

pub spec fn Cut.is_kept_by(self, plan: [List<Choice>]) -> Bool {
  if @is_floor { @count_in(plan) >= @bound } else { @count_in(plan) <= @bound }
}

pub fn Cut.count_for(self, person: Int, taken: [Choice]) -> Int {
  if @people[person] { taken.count(choice => @shifts[choice.shift]) } else { 0 }
}

pub fn Cut.opposite(self) -> Cut {
  claim every each: model.AnyPlan { result.is_kept_by(each.plan) != @is_kept_by(each.plan) }

  Cut { ..self, bound: if @is_floor { @bound - 1 } else { @bound + 1 }, is_floor: not @is_floor }
}
