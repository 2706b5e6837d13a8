// What makes one roster better than another when shifts may fall below their minimums.
import ./fairness { outranks }
import ./problem { Priority, Problem, Roster, Schedule }
import ./rules { headcount, ranking_of }

// Each person that a shift lacks is a gap.
pub spec fn gaps_on(problem: Problem, roster: [Schedule], shift: Int) -> Int {
  require 0 <= shift < problem.shifts.size

  max(problem.shifts[shift].min_people - headcount(roster, shift), 0)
}

pub spec fn gaps_at(problem: Problem, roster: [Schedule], priority: Priority) -> Int {
  range_list(0, problem.shifts.size).sum(shift => {
    if problem.shifts[shift].priority == priority { gaps_on(problem, roster, shift) } else { 0 }
  })
}

// A shift is deserted if it needs someone and has nobody.
pub spec fn deserted_at(problem: Problem, roster: [Schedule], priority: Priority) -> Int {
  range_list(0, problem.shifts.size).sum(shift => {
    Int(
      problem.shifts[shift].priority == priority
        and problem.shifts[shift].min_people > 0
        and headcount(roster, shift) == 0
    )
  })
}

// What a roster should have the fewest of, starting with what matters most.
pub spec fn shortfalls_of(problem: Problem, roster: [Schedule]) -> [Int] {
  [
    gaps_at(problem, roster, :high),
    deserted_at(problem, roster, :high),
    gaps_at(problem, roster, :normal),
    deserted_at(problem, roster, :normal),
    gaps_at(problem, roster, :low),
    deserted_at(problem, roster, :low),
  ]
}

// The first shortfall that differs decides. Only if none does is it a matter of fairness.
pub spec fn beats(problem: Problem, a: [Schedule], b: [Schedule]) -> Bool {
  if shortfalls_of(problem, a) == shortfalls_of(problem, b) {
    outranks(ranking_of(problem, a), ranking_of(problem, b))
  } else {
    outranks(shortfalls_of(problem, b), shortfalls_of(problem, a))
  }
}

pub spec fn is_unbeaten(problem: Problem, roster: [Schedule]) -> Bool {
  every other: Roster {
    if rules.staffs(problem, other, []) { not beats(problem, other, roster) }
  }
}

pub fn by_shift(problem: Problem, roster: [Schedule]) -> List<Int> {
  claim result.size == problem.shifts.size
  claim every shift in 0..result.size { result[shift] == gaps_on(problem, roster, shift) }

  counts = rules.headcounts(roster, problem.shifts.size)
  List.filled_by(counts.size, shift => max(problem.shifts[shift].min_people - counts[shift], 0))
}

// The minimums can add up to more than an Int holds.
pub fn total(problem: Problem, roster: [Schedule]) -> i128 {
  claim result == range_list(0, problem.shifts.size).sum(shift => gaps_on(problem, roster, shift))

  var sum: i128 = 0
  for count in by_shift(problem, roster) { sum += count }
  sum
}
