import ./effort { Timer }
import ./samples { FakeTimer }

with Timer = FakeTimer {}

fn exactly(total: F64) -> Bounds { Bounds { low: total, high: total } }

test "three pairs cover three rows by halves, and can't once one is switched off" {
  var simplex = Simplex([exactly(1.0), exactly(1.0), exactly(1.0)]), meter = Meter()
  for rows in [[u32(0), 1], [1, 2], [0, 2]] { simplex.add_column(rows) }
  expect simplex.improve(100, edit meter) == :feasible
  expect simplex.weights().map(((_, weight)) => weight) == [0.5, 0.5, 0.5]

  simplex.switch(2, false)
  expect simplex.improve(100, edit meter) == :needs_columns
  simplex.add_column([2])
  expect simplex.improve(100, edit meter) == :feasible
  expect simplex.weights().sorted() == [(0, 1.0), (3, 1.0)]
}

test "a row that's added holds until it's removed" {
  var simplex = Simplex([exactly(1.0)]), meter = Meter()
  for _ in 0..2 { simplex.add_column([0]) }
  expect simplex.improve(100, edit meter) == :feasible
  simplex.push_row(exactly(2.0), [1, 3])
  expect simplex.improve(100, edit meter) == :feasible
  expect simplex.weights().sorted() == [(0, 0.5), (1, 0.5)]

  simplex.switch(0, false)
  expect simplex.improve(100, edit meter) == :needs_columns
  simplex.pop_row()
  expect simplex.improve(100, edit meter) == :feasible
  expect simplex.weights() == [(1, 1.0)]
}

test "it ends with weights that fit, or with prices which show that none do" (seed: u32) {
  var rng = random.new(seed), meter = Meter()
  var bounds = List.filled_by(1 + rng.below(12), _ => {
    low = rng.below(3)
    loosened(low, low + rng.below(2), edit rng)
  })

  var simplex = Simplex(bounds)
  for count in 1..30 {
    simplex.add_column(List.filled_by(bounds.size, row => u32(row)).filter(_ => rng.chance(0.3)))
    simplex.switch(rng.below(count), rng.chance(0.5))
    if rng.chance(0.2) {
      low = rng.below(4)
      bounds.push(loosened(low, low + rng.below(3), edit rng))
      simplex.push_row(bounds[bounds.size - 1], List.filled_by(count, _ => rng.below(3)))
    }

    if rng.chance(0.2) and bounds.size > 1 {
      bounds.truncate(bounds.size - 1)
      simplex.pop_row()
    }

    if rng.chance(0.3) { simplex.rebuild(edit meter) }
    if simplex.improve(1000, edit meter) == :feasible {
      var totals = List.filled(bounds.size, 0.0)
      for (column, weight) in simplex.weights() {
        expect simplex.columns[column].is_on
        for row in simplex.columns[column].rows { totals[row] += weight }
      }

      for row, total in totals {
        expect bounds[row].low - 1e-3 < total < bounds[row].high + 1e-3
      }
    } else {
      // No column has a negative price, and yet any totals within the bounds would.
      var most = 0.0
      for row, price in simplex.prices {
        most += max(price * bounds[row].low, price * bounds[row].high)
      }

      expect most < 0.0
      for index, column in simplex.columns {
        expect not column.is_on or simplex.price_of(index) > -1e-6
      }
    }
  }
}

test "pruning keeps the solution, and says which columns are left" {
  var simplex = Simplex([exactly(1.0), exactly(1.0)]), meter = Meter()
  for _ in 0..300 { simplex.add_column([0]) }
  simplex.add_column([1])
  expect simplex.improve(100, edit meter) == :feasible
  before = simplex.weights()
  kept = simplex.prune() else panic("there are far more columns than rows")
  expect simplex.weights().map(((column, weight)) => (kept[column], weight)) == before
  expect simplex.prune() is none
}

test "pruning keeps a lasting column, however unpromising" {
  var simplex = Simplex([exactly(1.0)]), meter = Meter()
  for _ in 0..300 { simplex.add_column([0]) }
  simplex.add_column([], is_lasting: true)
  expect simplex.improve(100, edit meter) == :feasible
  expect simplex.prune() is some(kept) and kept.has(300)
}
