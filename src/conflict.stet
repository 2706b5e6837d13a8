// Finds a first plan, or else a set of shifts that can't be staffed together, and none of which can
// be left out of the set.
import ./effort { Meter, OutOfTime, Timer }
import ./model as models { Model, Plan }
import ./problem { Problem, Roster }
import ./rules
import ./staffing { Staffer }

// Each roster in `without` staffs all of `shifts` but the one at the same index.
pub data Conflict { shifts: List<Size>, without: List<Roster> }

pub type Staffing = staffed(Plan) | blocked(Conflict)

pub fn staff_all(model: Model, edit meter: Meter) -> Staffing {
  claim (fails OutOfTime {}) == (Timer.is_up returned true)
  claim if succeeds and result is :blocked(found) { model.cannot_staff(found.shifts) }

  var shifts = List.filled_by(model.needs.size, shift => Size(shift)), staffer = Staffer(model)
  shifts.retain(shift => model.needs[shift].min > 0)
  if staffer.try_quickly(shifts, edit meter) is some(plan) { return :staffed(plan) }

  // A conflict is likely to be among the shifts that gave the most trouble, and a small set is much
  // quicker to decide than a large one.
  shifts.sort_by(shift => -staffer.trouble[shift])
  var count = 1
  loop {
    suspects = shifts.first_items(count)
    plan = staffer.staff(suspects, edit meter)
      else return :blocked(narrow(edit staffer, suspects, edit meter))
    if count >= shifts.size { return :staffed(plan) }
    count *= 2
  }
}

// Drops suspects from the end for as long as the rest still can't be staffed. It tries larger
// batches while that keeps working.
fn narrow(edit staffer: Staffer, take suspects: List<Size>, edit meter: Meter) -> Conflict {
  spec model = old staffer.model
  proved require model.cannot_staff(suspects)
  claim (fails OutOfTime {}) == (Timer.is_up returned true)
  claim if succeeds { model.cannot_staff(result.shifts) }

  var needed = List<(Size, Roster)>(), batch = 1
  while suspects.last() is some(shift) {
    // The shifts that are kept and those that are still to be tried can't be staffed together.
    invariant model.cannot_staff(needed.map(each => each.0) + suspects)

    spec blamed = needed.map(each => each.0) + suspects
    kept = max(suspects.size - batch, 0)
    if staffer.staff(needed.map(each => each.0) + suspects[..kept], edit meter) is some(plan) {
      if kept == suspects.size - 1 {
        needed.push((shift, models.to_roster(plan)))
        suspects.truncate(kept)
        proof models.more_shifts_are_no_easier(model, blamed, needed.map(each => each.0) + suspects)
      }

      batch = 1
    } else {
      suspects.truncate(kept)
      batch *= 2
    }
  }

  needed.sort_by(each => each.0)
  Conflict { shifts: needed.map(each => each.0), without: needed.map(each => each.1) }
}

pub spec fn names_real_shifts_once(asked: Problem, conflict: Conflict) -> Bool {
  shifts = conflict.shifts
  every j in 0..shifts.size {
    shifts[j] < asked.shifts.size and every i in 0..j { shifts[i] != shifts[j] }
  }
}

pub spec fn dropping_any_one_helps(asked: Problem, conflict: Conflict) -> Bool {
  shifts = conflict.shifts
  shifts.size > 0 and conflict.without.size == shifts.size and every i in 0..shifts.size {
    rules.staffs(asked, conflict.without[i], shifts.filter(shift => shift != shifts[i]))
  }
}

pub fn is_minimal(asked: Problem, conflict: Conflict) -> Bool {
  claim result
    == (names_real_shifts_once(asked, conflict) and dropping_any_one_helps(asked, conflict))

  shifts = conflict.shifts
  if shifts.is_empty() or conflict.without.size != shifts.size { return false }
  for i, dropped in shifts {
    if dropped >= asked.shifts.size or shifts[..i].has(dropped) { return false }
    if not rules.is_valid(asked, conflict.without[i], shifts.filter(shift => shift != dropped)) {
      return false
    }
  }

  true
}
