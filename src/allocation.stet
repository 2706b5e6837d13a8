// Runs the searches, and checks what they found before anyone sees it.
import ./conflict { Conflict }
import ./effort { Meter, OutOfTime, Timer }
import ./fairness
import ./gaps
import ./leximin
import ./model as models { Model, Plan }
import ./problem { Problem, Roster }
import ./rules
import ./shortage

pub type Outcome =
  | fairest(Roster)
  | impossible(Conflict)
  | out_of_time(Roster?)  // The fairest roster so far, if there's one.
  | best_with_gaps(Roster)
  | out_of_time_with_gaps(Roster)  // The best roster so far.

pub fn Outcome.roster(self) -> read Roster? {
  match self {
    :fairest(roster) | :out_of_time(some(roster)) => roster
    :best_with_gaps(roster) | :out_of_time_with_gaps(roster) => roster
    :impossible(_) | :out_of_time(none) => none
  }
}

pub fn allocate(asked: Problem) -> Outcome {
  claim if result is :fairest(roster) { rules.staffs(asked, roster, asked.all_shifts()) }
  claim if result is :out_of_time(some(roster)) { rules.staffs(asked, roster, asked.all_shifts()) }
  claim if result is :impossible(found) {
    conflict.names_real_shifts_once(asked, found) and conflict.dropping_any_one_helps(asked, found)
  }

  // No roster is fairer than the one that's called the fairest.
  claim if result is :fairest(roster) {
    every other: Roster {
      if rules.staffs(asked, other, asked.all_shifts()) {
        not fairness.outranks(rules.ranking_of(asked, other), rules.ranking_of(asked, roster))
      }
    }
  }

  // No roster staffs the named shifts, so none staffs them all.
  claim if result is :impossible(found) {
    every roster: Roster { not rules.staffs(asked, roster, found.shifts) }
  }

  claim if result is :impossible(_) {
    every roster: Roster { not rules.staffs(asked, roster, asked.all_shifts()) }
  }

  // Only minimums give way, only when that's allowed, and then there's always a roster.
  claim if result is :best_with_gaps(roster) | :out_of_time_with_gaps(roster) {
    asked.allows_gaps
      and rules.staffs(asked, roster, [])
      and not rules.staffs(asked, roster, asked.all_shifts())
  }

  claim if result is :impossible(_) | :out_of_time(none) { not asked.allows_gaps }

  // No roster beats the one that's called the fairest or the best. If that has gaps, they all do.
  claim if result is :fairest(roster) | :best_with_gaps(roster) { gaps.is_unbeaten(asked, roster) }
  claim if result is :best_with_gaps(_) {
    every roster: Roster { not rules.staffs(asked, roster, asked.all_shifts()) }
  }

  // Once time is up, it claims nothing. Each search that takes a Meter has a claim that backs this.
  claim (result is :out_of_time(_) | :out_of_time_with_gaps(_)) == (Timer.is_up returned true)

  model = Model(asked)
  if asked.allows_gaps { allocate_with_gaps(asked, model) } else { allocate_in_full(asked, model) }
}

fn allocate_in_full(asked: Problem, model: Model) -> Outcome {
  proved require model.stands_for(asked)

  var meter = Meter()
  staffing = conflict.staff_all(model, edit meter) catch OutOfTime(_) { return :out_of_time(none) }
  match staffing {
    :blocked(found) => {
      if not conflict.is_minimal(asked, found) {
        panic("the search named a shift that isn't at fault")
      }

      proof models.no_plan_means_no_roster(model, asked, found.shifts)
      proof rules.no_roster_staffs_more(asked, found.shifts, asked.all_shifts())
      :impossible(found)
    }
    :staffed(plan) => {
      var best = copy plan
      leximin.make_fairest(model, edit best, edit meter) catch OutOfTime(_) {
        return :out_of_time(checked_roster(asked, model, best, asked.all_shifts()))
      }

      proof models.no_fairer_plan_means_no_fairer_roster(
        model,
        asked,
        asked.all_shifts(),
        models.ranking_of(best),
      )
      roster = checked_roster(asked, model, best, asked.all_shifts())
      proof gaps.the_fairest_without_gaps_is_the_best(asked, roster, asked.all_shifts())
      :fairest(roster)
    }
  }
}

fn allocate_with_gaps(asked: Problem, model: Model) -> Outcome {
  proved require model.stands_for(asked)

  goals = shortage.goals_for(asked, model)
  var best = model.empty_plan(), meter = Meter()
  least = shortage.lower_all(model, goals, edit best, edit meter) catch OutOfTime(_) {
    return cut_short(asked, model, best)
  }

  if least.all(shortfall => shortfall == 0) { return start_again(asked, model, best) }
  shortage.make_fairest(model, goals, least, edit best, edit meter) catch OutOfTime(_) {
    return cut_short(asked, model, best)
  }

  roster = checked_roster(asked, model, best, [])
  counts = rules.headcounts(roster, asked.shifts.size)
  if shortage.shortfalls(counts, goals) != least
      or rules.is_valid(asked, roster, asked.all_shifts()) {
    panic("the roster doesn't have the gaps that the search thought")
  }

  proof shortage.no_better_plan_means_no_better_roster(asked, model, goals, least, roster, counts)
  proof gaps.a_gap_in_the_best_is_unavoidable(asked, roster, asked.all_shifts())
  :best_with_gaps(roster)
}

// No gaps are needed, so it searches just as if none were allowed, to break ties the same way. The
// plan that it has is kept in case time runs out before that search passes it.
fn start_again(asked: Problem, model: Model, plan: Plan) -> Outcome {
  proved require model.stands_for(asked)

  kept = checked_roster(asked, model, plan, asked.all_shifts())
  match allocate_in_full(asked, model) {
    :fairest(roster) => :fairest(roster)
    :out_of_time(some(roster))
        if fairness.is_fairer(rules.ranking(asked, roster), rules.ranking(asked, kept)) => {
      :out_of_time(roster)
    }
    :out_of_time(_) => :out_of_time(kept)
    else => panic("a roster staffs every shift")
  }
}

fn cut_short(asked: Problem, model: Model, plan: Plan) -> Outcome {
  roster = checked_roster(asked, model, plan, [])
  is_full = rules.is_valid(asked, roster, asked.all_shifts())
  if is_full { :out_of_time(roster) } else { :out_of_time_with_gaps(roster) }
}

fn checked_roster(asked: Problem, model: Model, plan: Plan, required: [Size]) -> Roster {
  claim rules.staffs(asked, result, required)
  claim rules.ranking_of(asked, result) == models.ranking_of(plan)

  roster = models.to_roster(model.without_needless_work(plan))
  if not rules.is_valid(asked, roster, required) { panic("the search broke a rule") }
  if rules.ranking(asked, roster) != models.ranking(plan) {
    panic("the roster isn't as fair as the search thought")
  }

  roster
}
