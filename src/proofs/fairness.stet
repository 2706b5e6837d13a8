// Why groups of people can be ranked apart: what's fairest for each is fairest for all.
part of fairness

spec fn inserted(ranking: [Int], value: Int) -> [Int] {
  place = ranking.count(each => each < value)
  ranking[..place] + [value] + ranking[place..]
}

// Someone who's in both rankings doesn't make either one the fairer.
proof fn one_more_person_gains_nothing(a: [Int], b: [Int], value: Int, place: Int) {
  require is_ascending(a), is_ascending(b), a.size == b.size
  require first_gain_is_at(inserted(a, value), inserted(b, value), place)
  claim outranks(a, b)

  those_below_come_first(a, value)
}

proof fn the_same_people_gain_nothing(a: [Int], b: [Int], others: [Int]) {
  require a.size == b.size, not outranks(ranked(a), ranked(b))
  claim not outranks(ranked(a + others), ranked(b + others))
  decreases others.size

  if others.last() is some(last) {
    earlier = others[..others.size - 1]
    the_same_people_gain_nothing(a, b, earlier)
    (of_a, of_b) = (ranked(a + earlier), ranked(b + earlier))
    prove ranked(a + others) == inserted(of_a, last) and ranked(b + others) == inserted(of_b, last)
    prove every place in 0..of_a.size + 1 {
      if first_gain_is_at(inserted(of_a, last), inserted(of_b, last), place) {
        outranks(of_a, of_b)
      }
    } by {
      one_more_person_gains_nothing(of_a, of_b, last, place)
    }
  }
}

pub proof fn order_does_not_change_the_ranking(a: [Int], b: [Int]) {
  require is_permutation(a, b)
  claim ranked(a) == ranked(b)

  permutation_sorted(ranked(a), ranked(b), (x, y) => x < y)
}

pub proof fn no_fairer_apart_is_no_fairer_together(a: [Int], b: [Int], c: [Int], d: [Int]) {
  require a.size == b.size, not outranks(ranked(a), ranked(b))
  require c.size == d.size, not outranks(ranked(c), ranked(d))
  claim not outranks(ranked(a + c), ranked(b + d))

  the_same_people_gain_nothing(a, b, c)
  the_same_people_gain_nothing(c, d, b)
  order_does_not_change_the_ranking(c + b, b + c)
  order_does_not_change_the_ranking(d + b, b + d)
  gains_on_the_worse_too(ranked(a + c), ranked(b + d), ranked(b + c), a.size + c.size)
}
