// What makes one roster better than another when shifts may fall below their minimums.
import ./fairness { outranks }
import ./problem { Priority, Problem, Roster, Schedule }
import ./rules { headcount, ranking_of }

// Each person that a shift lacks is a gap.
pub spec fn gaps_on(problem: Problem, roster: [Schedule], shift: Int) -> Int {
  require 0 <= shift < problem.shifts.size

  max(problem.shifts[shift].min_people - headcount(roster, shift), 0)
}

pub spec fn gaps_at(problem: Problem, roster: [Schedule], priority: Priority) -> Int {
  range_list(0, problem.shifts.size).sum(shift => {
    if problem.shifts[shift].priority == priority { gaps_on(problem, roster, shift) } else { 0 }
  })
}

// A shift is deserted if it needs someone and has nobody.
pub spec fn deserted_at(problem: Problem, roster: [Schedule], priority: Priority) -> Int {
  range_list(0, problem.shifts.size).sum(shift => {
    Int(
      problem.shifts[shift].priority == priority
        and problem.shifts[shift].min_people > 0
        and headcount(roster, shift) == 0
    )
  })
}

// What a roster should have the fewest of, starting with what matters most.
pub spec fn shortfalls_of(problem: Problem, roster: [Schedule]) -> [Int] {
  [
    gaps_at(problem, roster, :high),
    deserted_at(problem, roster, :high),
    gaps_at(problem, roster, :normal),
    deserted_at(problem, roster, :normal),
    gaps_at(problem, roster, :low),
    deserted_at(problem, roster, :low),
  ]
}

// The first shortfall that differs decides. Only if none does is it a matter of fairness.
pub spec fn beats(problem: Problem, a: [Schedule], b: [Schedule]) -> Bool {
  if shortfalls_of(problem, a) == shortfalls_of(problem, b) {
    outranks(ranking_of(problem, a), ranking_of(problem, b))
  } else {
    outranks(shortfalls_of(problem, b), shortfalls_of(problem, a))
  }
}

pub spec fn is_unbeaten(problem: Problem, roster: [Schedule]) -> Bool {
  every other: Roster {
    if rules.staffs(problem, other, []) { not beats(problem, other, roster) }
  }
}

pub fn by_shift(problem: Problem, roster: [Schedule]) -> List<Int> {
  claim result.size == problem.shifts.size
  claim every shift in 0..result.size { result[shift] == gaps_on(problem, roster, shift) }

  counts = rules.headcounts(roster, problem.shifts.size)
  List.filled_by(counts.size, shift => max(problem.shifts[shift].min_people - counts[shift], 0))
}

// The minimums can add up to more than an Int holds.
pub fn total(problem: Problem, roster: [Schedule]) -> i128 {
  claim result == range_list(0, problem.shifts.size).sum(shift => gaps_on(problem, roster, shift))

  var sum: i128 = 0
  for count in by_shift(problem, roster) { sum += count }
  sum
}

proof fn shortfalls_are_zero_just_when_full(problem: Problem, roster: Roster) {
  require rules.staffs(problem, roster, [])
  claim every shortfall in shortfalls_of(problem, roster) { shortfall >= 0 }
  claim (every shift in 0..problem.shifts.size { gaps_on(problem, roster, shift) == 0 })
    == every shortfall in shortfalls_of(problem, roster) { shortfall == 0 }
}

// The harm that the steps are there to prevent. If a gap could be closed without opening one on a
// shift of the same priority or a higher one, then the roster is beaten, whatever anyone prefers.
pub proof fn no_gap_is_left_for_a_lesser_reason(
  problem: Problem,
  roster: Roster,
  other: Roster,
  shift: Size,
) {
  require shift < problem.shifts.size,
    gaps_on(problem, other, shift) < gaps_on(problem, roster, shift)
  require every each in 0..problem.shifts.size {
    Int(problem.shifts[each].priority) > Int(problem.shifts[shift].priority)
      or gaps_on(problem, other, each) <= gaps_on(problem, roster, each)
  }

  claim beats(problem, other, roster)

  priority = problem.shifts[shift].priority
  prove gaps_at(problem, other, priority) < gaps_at(problem, roster, priority)
  prove every each: Priority {
    if Int(each) <= Int(priority) {
      gaps_at(problem, other, each) <= gaps_at(problem, roster, each)
        and deserted_at(problem, other, each) <= deserted_at(problem, roster, each)
    }
  }

  fairness.first_gain_exists(
    shortfalls_of(problem, roster),
    shortfalls_of(problem, other),
    0,
    2 * Int(priority),
  )
}

// A roster with no gaps beats any that has one.
pub proof fn a_gap_in_the_best_is_unavoidable(problem: Problem, roster: Roster, all: [Size]) {
  require all.size == problem.shifts.size, every i in 0..all.size { all[i] == i }
  require is_unbeaten(problem, roster),
    rules.staffs(problem, roster, []),
    not rules.staffs(problem, roster, all)
  claim every other: Roster { not rules.staffs(problem, other, all) } by {
    if rules.staffs(problem, other, all)
        and all.first_where(shift => gaps_on(problem, roster, shift) > 0) is some(shift) {
      no_gap_is_left_for_a_lesser_reason(problem, roster, other, shift)
    }
  }
}

pub proof fn the_fairest_without_gaps_is_the_best(problem: Problem, roster: Roster, all: [Size]) {
  require all.size == problem.shifts.size, every i in 0..all.size { all[i] == i }
  require rules.staffs(problem, roster, all)
  require every other: Roster {
    if rules.staffs(problem, other, all) {
      not outranks(ranking_of(problem, other), ranking_of(problem, roster))
    }
  }

  claim is_unbeaten(problem, roster)

  prove every each in 0..all.size { gaps_on(problem, roster, all[each]) == 0 }

  shortfalls_are_zero_just_when_full(problem, roster)
  prove every other: Roster {
    if rules.staffs(problem, other, []) { not beats(problem, other, roster) }
  } by {
    shortfalls_are_zero_just_when_full(problem, other)
  }
}

pub proof fn the_best_without_gaps_is_the_fairest(problem: Problem, roster: Roster, all: [Size]) {
  require all.size == problem.shifts.size, every i in 0..all.size { all[i] == i }
  require rules.staffs(problem, roster, all), is_unbeaten(problem, roster)
  claim every other: Roster {
    if rules.staffs(problem, other, all) {
      not outranks(ranking_of(problem, other), ranking_of(problem, roster))
    }
  } by {
    shortfalls_are_zero_just_when_full(problem, roster)
    shortfalls_are_zero_just_when_full(problem, other)
  }
}
