// Looks for nonnegative weights for some columns of counts, so that each row's total is within its
// bounds. It's the first phase of the revised simplex method, which lowers the total amount by
// which bounds are missed, so it can carry on from any basis after rows and columns come and go.
//
// It works in floats, so its results are only advice. The search checks them in integers.
import random
import ./effort { Meter, OutOfTime, Timer }

pub data Bounds { low: F64, high: F64 }

// A row is listed once for each unit that the column has in it.
type Column { rows: List<u32>, is_on: Bool = true, is_basic: Bool = false, is_lasting: Bool }

// Each row has a variable for its total.
type Variable = total(Int) | weight(Int)

// The variable of the basis at some position, with its value and its bounds.
data Basic { variable: Variable, value: F64, low: F64, high: F64 }

pub type Simplex {
  bounds: List<Bounds>,
  columns: List<Column> = [],
  basis: List<Basic> = [],
  pinned: List<F64?> = [],        // The total of each row whose variable isn't in the basis.
  inverse: List<List<F64>> = [],  // The inverse of the basis, by columns.
  pivots_since_rebuild: Int = 0,
  // What a unit in each row adds to the shortfall. A column helps if its rows' prices sum below 0.
  pub readonly prices: List<F64> = [],
  pub readonly shortfall: F64 = 0.0,
}

pub type Progress = feasible | needs_columns | unfinished

const value_tolerance = 1e-9
const pivot_tolerance = 1e-7
pub const price_tolerance = 1e-7

// Widens bounds by a tiny random amount. Otherwise most pivots would be ties that make no progress.
pub fn loosened(low: Int, high: Int, edit rng: random.Rng) -> Bounds {
  margin = 1e-6 * (1.0 + rng.float())
  Bounds { low: F64(low) - margin, high: F64(high) + margin }
}

pub fn Simplex.new(take bounds: List<Bounds>) -> Simplex {
  var simplex = Simplex { bounds }
  simplex.clear_basis()
  simplex
}

fn Simplex.clear_basis(edit self) {
  size = @bounds.size
  for edit column in @columns { column.is_basic = false }
  @pinned = List.filled(size, none)
  @basis = List.filled_by(size, row => Basic {
    variable: :total(row),
    value: 0.0,
    low: @bounds[row].low,
    high: @bounds[row].high,
  })

  @inverse.clear()
  for row in 0..size {
    @inverse.push(List.filled(size, 0.0))
    @inverse[row][row] = -1.0
  }
}

// Columns are numbered in the order that they're added. A lasting one is never pruned.
pub fn Simplex.add_column(edit self, take rows: List<u32>, is_lasting: Bool = false) {
  @columns.push(Column { rows, is_lasting })
}

// Adds a last row, in which each column has `counts[column]`.
pub fn Simplex.push_row(edit self, bounds: Bounds, counts: [Int]) {
  row = @bounds.size
  for index, edit column in @columns { column.rows.grow_by(counts[index], u32(row)) }

  var in_basis = List<(Int, F64)>(), total = 0.0
  for position, basic in @basis {
    if basic.variable is :weight(column) and counts[column] > 0 {
      in_basis.push((position, F64(counts[column])))
      total += F64(counts[column]) * basic.value
    }
  }

  for edit column in @inverse {
    var entry = 0.0
    for (position, count) in in_basis { entry += count * column[position] }
    column.push(entry)
  }

  @inverse.push(List.filled(row, 0.0) + [-1.0])
  @bounds.push(bounds)
  @pinned.push(none)
  @basis.push(Basic { variable: :total(row), value: total, low: bounds.low, high: bounds.high })
}

// Removes the last row. Once its total is in the basis, nothing else depends on it.
pub fn Simplex.pop_row(edit self) {
  row = @bounds.size - 1
  if @pinned[row] is some(total) {
    direction = @direction_of(:total(row))
    leaving = direction.find_max_by(rate => rate.abs()) else panic("there's a row")
    bound = @basis[leaving].low
    step = (@basis[leaving].value - bound) / direction[leaving]
    @advance(direction, step)
    @pivot(:total(row), total + step, direction, leaving, bound)
  }

  position = @basis.find_where(basic => basic.variable == :total(row)) else panic("it isn't pinned")
  @basis.swap_remove(position)
  @bounds.truncate(row)
  @pinned.truncate(row)
  @inverse.truncate(row)
  for edit column in @inverse { column.swap_remove(position) }
  for edit column in @columns { column.rows.retain(each => each != row) }
}

// A column that's off has to have a weight of 0.
pub fn Simplex.switch(edit self, column: Int, is_on: Bool) { @columns[column].is_on = is_on }

// Once there are many columns, drops the least promising, since every pivot looks at them all.
// Returns the old numbers of those that are left, or none if it dropped nothing.
pub fn Simplex.prune(edit self) -> List<Int>? {
  room = 100 + 2 * @bounds.size
  if @columns.size < 2 * room { return none }
  var kept = List.filled_by(@columns.size, column => column)
  costs = kept.map(index => {
    column = @columns[index]
    (not (column.is_basic or column.is_lasting), not column.is_on, @price_of(index))
  })

  kept.sort_by(index => costs[index])
  kept.truncate(max(room, @columns.count(column => column.is_basic or column.is_lasting)))

  var numbers = List.filled(@columns.size, 0)
  for number, index in kept { numbers[index] = number }
  for edit basic in @basis {
    if basic.variable is :weight(index) { basic.variable = :weight(numbers[index]) }
  }

  @columns = kept.map(index => @columns[index])
  kept
}

// The columns that have some weight.
pub fn Simplex.weights(self) -> List<(Int, F64)> {
  @basis.filter_map(basic => {
    if basic.variable is :weight(column) and basic.value > 1e-4 {
      (column, basic.value)
    } else {
      none
    }
  })
}

// Makes a start from a known column, with the weight that holds `row` at its lower bound.
pub fn Simplex.start_with(edit self, column: Int, row: Int) {
  require @pinned[row] is none

  direction = @direction_of(:weight(column))
  @advance(direction, @bounds[row].low)
  @pivot(:weight(column), @bounds[row].low, direction, row, @bounds[row].low)
}

pub fn Simplex.improve(edit self, max_pivots: Int, edit meter: Meter) -> Progress {
  claim (fails OutOfTime {}) == (Timer.is_up returned true)

  for _ in 0..max_pivots {
    if @pivots_since_rebuild > 1000 + 10 * @bounds.size { @rebuild(edit meter) }
    @update_prices(edit meter)
    if @shortfall == 0.0 { return :feasible }
    (entering, sign) = @best_entering(edit meter) else return :needs_columns
    @enter(entering, sign, edit meter)
  }

  :unfinished
}

fn Simplex.update_prices(edit self, edit meter: Meter) {
  claim (fails OutOfTime {}) == (Timer.is_up returned true)

  var too_low = List<Int>(), too_high = List<Int>()
  @shortfall = 0.0
  for position, edit basic in @basis {
    if basic.variable is :weight(column) {
      basic.high = if @columns[column].is_on { F64.infinity() } else { 0.0 }
    }

    miss = max(basic.low - basic.value, basic.value - basic.high)
    if miss <= value_tolerance { continue }
    @shortfall += miss
    if basic.value < basic.low { too_low.push(position) } else { too_high.push(position) }
  }

  @prices = @inverse.map(column => {
    var price = 0.0
    for position in too_low { price += column[position] }
    for position in too_high { price -= column[position] }
    price
  })

  meter.spend(@bounds.size * (4 + too_low.size + too_high.size))
}

pub fn Simplex.price_of(self, column: Int) -> F64 {
  var price = 0.0
  for row in @columns[column].rows { price += @prices[row] }
  price
}

// The variable that lowers the shortfall fastest, and whether it should rise (1) or fall (-1).
fn Simplex.best_entering(self, edit meter: Meter) -> (Variable, F64)? {
  claim (fails OutOfTime {}) == (Timer.is_up returned true)

  var best: (Variable, F64)? = none, best_gain = price_tolerance
  for row, price in @prices {
    total = @pinned[row] else continue
    can_move = if price > 0.0 { total < @bounds[row].high } else { total > @bounds[row].low }
    if can_move and price.abs() > best_gain {
      (best, best_gain) = ((Variable.total(row), if price > 0.0 { 1.0 } else { -1.0 }), price.abs())
    }
  }

  for index, column in @columns {
    if column.is_basic or not column.is_on { continue }
    gain = -@price_of(index)
    if gain > best_gain { (best, best_gain) = ((Variable.weight(index), 1.0), gain) }
  }

  meter.spend(4 * @columns.size)
  best
}

// How much each basic variable falls as this one rises by 1.
fn Simplex.direction_of(self, variable: Variable) -> List<F64> {
  var direction = List.filled(@bounds.size, 0.0)
  match variable {
    :total(row) => subtract_multiple(edit direction, @inverse[row], 1.0)
    :weight(column) => for row in @columns[column].rows {
      subtract_multiple(edit direction, @inverse[row], -1.0)
    }
  }

  direction
}

// Moves a variable until some basic one meets a bound, and swaps the two.
fn Simplex.enter(edit self, entering: Variable, sign: F64, edit meter: Meter) {
  claim (fails OutOfTime {}) == (Timer.is_up returned true)

  direction = @direction_of(entering)
  var step = F64.infinity(), leaving: (Int, F64)? = none
  if entering is :total(row) { step = @bounds[row].high - @bounds[row].low }
  for position, basic in @basis {
    rate = -sign * direction[position]
    if rate.abs() < pivot_tolerance { continue }
    bound = basic.next_bound(rate > 0.0) else continue
    distance = max((bound - basic.value) / rate, 0.0)
    if distance < step { (step, leaving) = (distance, (position, bound)) }
  }

  // Some missed bound always limits the step, unless rounding errors have built up.
  if step == F64.infinity() { return @clear_basis() }
  @advance(direction, sign * step)
  start = if entering is :total(row) {
    @pinned[row] else panic("it's outside the basis")
  } else {
    0.0
  }

  if leaving is some((position, bound)) {
    meter.spend(@pivot(entering, start + sign * step, direction, position, bound))
  } else if entering is :total(row) {
    @pinned[row] = if sign > 0.0 { @bounds[row].high } else { @bounds[row].low }
  }
}

// The first bound that the variable would meet.
fn Basic.next_bound(self, is_rising: Bool) -> F64? {
  if @value < @low - value_tolerance {
    return if is_rising { @low } else { none }
  }

  if @value > @high + value_tolerance {
    return if is_rising { none } else { @high }
  }

  if is_rising { @high } else { @low }
}

fn Simplex.advance(edit self, direction: [F64], step: F64) {
  for position, edit basic in @basis { basic.value -= step * direction[position] }
}

// Puts a variable in the basis, in place of the one at `position`, which stays at `bound`. Returns
// the work that took.
fn Simplex.pivot(
  edit self,
  entering: Variable,
  value: F64,
  direction: [F64],
  position: Int,
  bound: F64,
) -> ignorable Int {
  match @basis[position].variable {
    :total(row) => @pinned[row] = bound
    :weight(column) => @columns[column].is_basic = false
  }

  var limits = Bounds { low: 0.0, high: F64.infinity() }
  match entering {
    :total(row) => (limits, @pinned[row]) = (@bounds[row], none)
    :weight(column) => @columns[column].is_basic = true
  }

  @basis[position] = Basic { variable: entering, value, low: limits.low, high: limits.high }
  @pivots_since_rebuild += 1
  var changed = 0
  for edit column in @inverse {
    factor = column[position] / direction[position]
    if factor.abs() > 1e-12 {
      subtract_multiple(edit column, direction, factor)
      column[position] = factor
      changed += 1
    }
  }

  @bounds.size * (4 + changed / 4)
}

// Works out the inverse and the values afresh, to shed rounding errors.
fn Simplex.rebuild(edit self, edit meter: Meter) {
  claim (fails OutOfTime {}) == (Timer.is_up returned true)

  wanted = @basis.map(basic => basic.variable)
  pinned = copy @pinned
  @clear_basis()
  for variable in wanted {
    if variable is :total(_) { continue }
    direction = @direction_of(variable)
    var best: (Int, F64)? = none, largest = pivot_tolerance
    for position, basic in @basis {
      if basic.variable is :total(row)
          and pinned[row] is some(total)
          and direction[position].abs() > largest {
        (best, largest) = ((position, total), direction[position].abs())
      }
    }

    (position, total) = best else continue
    meter.spend(@pivot(variable, 0.0, direction, position, total))
  }

  for row, pinned_total in copy @pinned {
    if pinned_total is some(total) { @advance(@direction_of(:total(row)), total) }
  }

  @pivots_since_rebuild = 0
}

simd fn subtract_multiple(edit target: [F64], source: [F64], factor: F64) {
  require target.size == source.size

  for i in 0..target.size { target[i] -= factor * source[i] }
}
