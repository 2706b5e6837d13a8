// Advises the search which count to split on. It sorts people and shifts into those that are alike,
// and starts with the counts that say least about who does what. Any advice is safe to follow.
import ./cuts { Cut }
import ./effort { Meter, OutOfTime, Timer }
import ./model { Model }
import ./relaxation { Share }

// Some people, and which kind each shift is to them. `sizes` counts the shifts of each kind.
type Grouping { people: List<Int>, kinds: List<Int>, sizes: List<Int> }

// Each layer has finer groupings than the one before.
pub type Groups { layers: List<List<Grouping>> }

// A count that's this close to a whole number may only miss it by rounding errors.
const least_doubt = 0.01

pub fn Groups.new(model: Model) -> Groups {
  var lengths = List.filled(model.needs.size, 0)
  var scores = List.filled(model.people.size, List<Int?>.filled(model.needs.size, none))
  for index, person in model.people {
    for choice in person.choices {
      lengths[choice.shift] = choice.length
      scores[index][choice.shift] = choice.score
    }
  }

  everyone = List.filled_by(scores.size, person => person)
  alike = everyone.group_by(person => copy scores[person]).values().filter(crowd => crowd.size > 1)
  var layers = List<List<Grouping>>()
  for crowds in [List.filled(1, everyone), alike, everyone.map(person => List.filled(1, person))] {
    layers.push(crowds.map(crowd => Grouping(crowd, lengths.size, _ => 0)))
    layers.push(crowds.map(crowd => Grouping(crowd, lengths.size, shift => lengths[shift])))
    layers.push(crowds.map(crowd => Grouping(crowd, lengths.size, shift => {
      (lengths[shift], crowd.map(person => scores[person][shift]))
    })))
  }

  Groups { layers }
}

// Shifts with the same key are of one kind.
fn Grouping.new<K: Key + Copy>(people: [Int], shift_count: Int, key: fn(Int) -> K) -> Grouping {
  var numbers = Map<K, Int>(), kinds = List<Int>(), sizes = List<Int>()
  for shift in 0..shift_count {
    kind = numbers.get_or_insert(key(shift), sizes.size)
    sizes.grow_to(kind + 1, 0)
    sizes[kind] += 1
    kinds.push(kind)
  }

  Grouping { people, kinds, sizes }
}

// Finds the first layer in which the fractional solution has a count that isn't whole, and rounds
// the one that's most in doubt.
pub fn Groups.advised_cut(self, shares: [List<Share>], edit meter: Meter) -> Cut? {
  claim (fails OutOfTime {}) == (Timer.is_up returned true)

  for layer in @layers {
    var best: Cut? = none, most_doubt = least_doubt
    for grouping in layer {
      meter.spend(20 * grouping.people.sum(person => shares[person].size) + grouping.sizes.size)
      for kind, count in grouping.counts(shares) {
        // The search has a stronger split for one person and one shift.
        if grouping.people.size == 1 and grouping.sizes[kind] == 1 { continue }
        doubt = (count - count.round()).abs()
        if doubt > most_doubt {
          (best, most_doubt) = (grouping.cut(kind, count, shares.size), doubt)
        }
      }
    }

    if best is not none { return best }
  }

  none
}

// How many places of each kind the people take.
fn Grouping.counts(self, shares: [List<Share>]) -> List<F64> {
  var counts = List.filled(@sizes.size, 0.0)
  for person in @people {
    for share in shares[person] {
      for choice in share.offer.taken { counts[@kinds[choice.shift]] += share.weight }
    }
  }

  counts
}

// The cut that moves this count to the nearest whole number.
fn Grouping.cut(self, kind: Int, count: F64, people_count: Int) -> Cut {
  var people = List.filled(people_count, false)
  for person in @people { people[person] = true }
  Cut {
    people,
    shifts: @kinds.map(each => each == kind),
    bound: count.round().to_int() else panic("a count that isn't whole is small"),
    is_floor: count.round() > count,
  }
}
