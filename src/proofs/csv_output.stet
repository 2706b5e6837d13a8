// Why the CSV has just one row for each person on a shift.
part of csv_output

spec fn with_shift(shift: Size, crews: [List<Int>]) -> List<(Size, Int)> {
  if shift < crews.size { crews[shift].map(person => (shift, person)) } else { [] }
}

spec fn paired(order: [Size], crews: [List<Int>]) -> List<(Size, Int)> {
  order.flat_map(shift => with_shift(shift, crews))
}

proof fn index_is_listed_once(indexes: [Size], shift: Size) {
  require every i in 0..indexes.size { indexes[i] == i }
  claim indexes.count_of(shift) == if shift < indexes.size { 1 } else { 0 }

  if indexes.size > 0 { index_is_listed_once(indexes[..indexes.size - 1], shift) }
}

proof fn person_is_in_crew_once(roster: [List<Size>], people: Int, shift: Size, person: Int) {
  require 0 <= people <= roster.size, 0 <= person < roster.size, roster[person].has(shift)
  decreases people
  claim range_list(0, people).filter(each => roster[each].has(shift)).count_of(person)
    == if person < people { 1 } else { 0 }

  if people > 0 { person_is_in_crew_once(roster, people - 1, shift, person) }
}

proof fn pairing_keeps_counts(crew: [Int], own: Size, shift: Size, person: Int) {
  claim crew.map(each => (own, each)).count_of((shift, person))
    == if own == shift { crew.count_of(person) } else { 0 }

  if crew.size > 0 {
    pairing_keeps_counts(crew[..crew.size - 1], own, shift, person)
  }
}

proof fn pair_is_listed_as_often_as_its_shift(
  order: [Size],
  crews: [List<Int>],
  shift: Size,
  person: Int,
) {
  require shift < crews.size, crews[shift].count_of(person) == 1
  claim paired(order, crews).count_of((shift, person)) == order.count_of(shift)

  if order.last() is some(last) {
    pair_is_listed_as_often_as_its_shift(order[..order.size - 1], crews, shift, person)
    if last < crews.size { pairing_keeps_counts(crews[last], last, shift, person) }
  }
}
