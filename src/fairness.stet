// Lexicographic max-min fairness. A ranking is everyone's satisfaction, from the least to the most.
part proofs/fairness

pub spec fn is_ascending(values: [Int]) -> Bool {
  every j in 0..values.size {
    every i in 0..j { values[i] <= values[j] }
  }
}

pub spec fn ranked(satisfactions: [Int]) -> [Int] {
  claim is_ascending(result),
    is_permutation(result, satisfactions),
    result.size == satisfactions.size

  last = satisfactions.last() else return []
  others = ranked(satisfactions[..satisfactions.size - 1])
  those_below_come_first(others, last)
  place = others.count(each => each < last)
  prove others == others[..place] + others[place..]
  others[..place] + [last] + others[place..]
}

pub proof fn those_below_come_first(values: [Int], level: Int) {
  require is_ascending(values)
  claim every i in 0..values.size {
    (values[i] < level) == (i < values.count(each => each < level))
  }
}

pub fn rank(satisfactions: [Int]) -> List<Int> {
  claim result == ranked(satisfactions)

  satisfactions.sorted()
}

pub spec fn first_gain_is_at(a: [Int], b: [Int], place: Int) -> Bool {
  0 <= place < a.size
    and place < b.size
    and a[place] > b[place]
    and every i in 0..place { a[i] == b[i] }
}

// Ranking `a` is fairer than `b`, going by just their first `places`.
pub spec fn gains_within(a: [Int], b: [Int], places: Int) -> Bool {
  any place in 0..places { first_gain_is_at(a, b, place) }
}

pub spec fn outranks(a: [Int], b: [Int]) -> Bool { gains_within(a, b, a.size) }

// Compares two rankings. The first place at which they differ decides.
pub fn is_fairer(a: [Int], b: [Int]) -> Bool {
  require a.size == b.size
  claim result == outranks(a, b)

  for place in 0..a.size {
    if a[place] != b[place] { return a[place] > b[place] }
  }

  false
}

// No gain for the others, however large, makes up for a loss to the least satisfied person.
pub proof fn the_least_satisfied_never_pays(a: [Int], b: [Int]) {
  require a.size == b.size, a.size > 0, a[0] < b[0]

  claim not is_fairer(a, b) and is_fairer(b, a)
}

// Fairness doesn't level down: a gain that costs nobody anything is always fairer.
pub proof fn a_free_gain_is_fairer(a: [Int], b: [Int], place: Size) {
  require a.size == b.size, place < a.size, a[place] > b[place]
  require every i in 0..a.size { a[i] >= b[i] }

  claim is_fairer(a, b)

  first_gain_exists(a, b, 0, place)
}

pub proof fn first_gain_exists(a: [Int], b: [Int], from: Int, place: Int) {
  require a.size == b.size, 0 <= from <= place < a.size, a[place] > b[place]
  require every i in 0..place { a[i] >= b[i] }, every i in 0..from { a[i] == b[i] }
  claim any first in 0..a.size { first_gain_is_at(a, b, first) }
  decreases place - from

  if a[from] == b[from] { first_gain_exists(a, b, from + 1, place) }
}

// Whatever gains on a ranking also gains on one that's no fairer than it.
pub proof fn gains_on_the_worse_too(a: [Int], better: [Int], worse: [Int], places: Int) {
  require better.size == worse.size, not outranks(worse, better)
  claim if gains_within(a, better, places) { gains_within(a, worse, places) }
}

test is_fairer {
  [2, 2], [1, 100]       => true
  [1, 100], [2, 2]       => false
  [1, 3, 3], [1, 2, 9]   => true
  [-5, 0, 1], [-5, 0, 0] => true
  [1, 2], [1, 2]         => false
  [], []                 => false
}
