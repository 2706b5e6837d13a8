// Which row of the relaxation stands for what.
import random
import ./model { Model, Quota }
import ./simplex { Bounds }

// The rows are the people, then the quotas, then the caps, then those of the shifts that take
// anyone, and last the cuts, which come and go.
pub type Layout {
  first_quota_row: Int,
  first_cap_row: Int,
  pub readonly shift_rows: List<u32?>,
  first_cut_row: Int,
}

// The rows that each column for gaps is in.
pub type GapColumns = List<List<u32>>

pub fn Layout.person_row(self, person: Int) -> Int { person }
pub fn Layout.quota_row(self, quota: Int) -> Int { @first_quota_row + quota }
pub fn Layout.cap_row(self, cap: Int) -> Int { @first_cap_row + cap }
pub fn Layout.cut_row(self, cut: Int) -> Int { @first_cut_row + cut }

// Returns the layout, the bounds of each row before the cuts, and the columns for gaps.
pub fn lay_out(
  model: Model,
  quotas: [Quota],
  edit rng: random.Rng,
) -> (Layout, List<Bounds>, GapColumns) {
  claim result.0.shift_rows.size == model.needs.size

  var bounds = List.filled(model.people.size, Bounds { low: 1.0, high: 1.0 })
  first_quota_row = bounds.size
  for quota in quotas { bounds.push(simplex.loosened(-1, quota.max_below, edit rng)) }
  first_cap_row = bounds.size
  for cap in model.caps { bounds.push(simplex.loosened(-1, cap.most, edit rng)) }
  var shift_rows = List<u32?>(), gaps = GapColumns()
  for shift, need in model.needs {
    shift_rows.push(if need.max > 0 { u32(bounds.size) } else { none })
    if need.max > 0 {
      gaps += lay_out_shift(model, shift, first_cap_row, edit bounds, edit rng)
    }
  }

  layout = Layout { first_quota_row, first_cap_row, shift_rows, first_cut_row: bounds.size }
  (layout, bounds, gaps)
}

// Adds a shift's rows, and returns the columns for its gaps. A gap fills a place as a person would,
// and counts toward each cap that wants that place. The first places are wanted by the most caps,
// so a column for later ones has a row of its own, which says how many of them there are.
fn lay_out_shift(
  model: Model,
  shift: Int,
  first_cap_row: Int,
  edit bounds: List<Bounds>,
  edit rng: random.Rng,
) -> GapColumns {
  need = model.needs[shift]
  var ends = model.caps.map(cap => cap.wanted[shift]).filter(end => end > need.min).sorted()
  ends.dedup()
  shift_row = u32(bounds.size)
  bounds.push(simplex.loosened(ends.last() else need.min, need.max, edit rng))

  var columns = GapColumns(), start = 0
  for end in ends {
    var rows: List<u32> = [shift_row]
    for index, cap in model.caps {
      if cap.wanted[shift] >= end { rows.push(u32(first_cap_row + index)) }
    }

    if start > 0 {
      rows.push(u32(bounds.size))
      bounds.push(simplex.loosened(-1, end - start, edit rng))
    }

    columns.push(rows)
    start = end
  }

  columns
}
