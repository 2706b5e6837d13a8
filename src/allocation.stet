// Runs the searches, and checks what they found before anyone sees it.
import ./conflict { Conflict }
import ./effort { Meter, OutOfTime, Timer }
import ./fairness
import ./leximin
import ./model as models { Model, Plan }
import ./problem { Problem, Roster }
import ./rules

pub type Outcome =
  | fairest(Roster)
  | impossible(Conflict)
  | out_of_time(Roster?)  // The fairest roster so far, if there's one.

pub fn allocate(asked: Problem) -> Outcome {
  claim if result is :fairest(roster) { rules.staffs(asked, roster, asked.all_shifts()) }
  claim if result is :out_of_time(some(roster)) { rules.staffs(asked, roster, asked.all_shifts()) }
  claim if result is :impossible(found) {
    conflict.names_real_shifts_once(asked, found) and conflict.dropping_any_one_helps(asked, found)
  }

  // No roster is fairer than the one that's called the fairest.
  claim if result is :fairest(roster) {
    every other: Roster {
      if rules.staffs(asked, other, asked.all_shifts()) {
        not fairness.outranks(rules.ranking_of(asked, other), rules.ranking_of(asked, roster))
      }
    }
  }

  // No roster staffs the named shifts, so none staffs them all.
  claim if result is :impossible(found) {
    every roster: Roster { not rules.staffs(asked, roster, found.shifts) }
  }

  claim if result is :impossible(_) {
    every roster: Roster { not rules.staffs(asked, roster, asked.all_shifts()) }
  }

  // Once time is up, it claims nothing. Each search that takes a Meter has a claim that backs this.
  claim (result is :out_of_time(_)) == (Timer.is_up returned true)

  model = Model(asked)
  var meter = Meter()
  staffing = conflict.staff_all(model, edit meter) catch OutOfTime(_) { return :out_of_time(none) }
  match staffing {
    :blocked(found) => {
      if not conflict.is_minimal(asked, found) {
        panic("the search named a shift that isn't at fault")
      }

      proof models.no_plan_means_no_roster(model, asked, found.shifts)
      proof rules.no_roster_staffs_more(asked, found.shifts, asked.all_shifts())
      :impossible(found)
    }
    :staffed(plan) => {
      var best = copy plan
      leximin.make_fairest(model, edit best, edit meter) catch OutOfTime(_) {
        return :out_of_time(checked_roster(asked, model, best))
      }

      proof models.no_fairer_plan_means_no_fairer_roster(
        model,
        asked,
        asked.all_shifts(),
        models.ranking_of(best),
      )
      :fairest(checked_roster(asked, model, best))
    }
  }
}

fn checked_roster(asked: Problem, model: Model, plan: Plan) -> Roster {
  claim rules.staffs(asked, result, asked.all_shifts())
  claim rules.ranking_of(asked, result) == models.ranking_of(plan)

  roster = models.to_roster(model.without_needless_work(plan))
  if not rules.is_valid(asked, roster, asked.all_shifts()) { panic("the search broke a rule") }
  if rules.ranking(asked, roster) != models.ranking(plan) {
    panic("the roster isn't as fair as the search thought")
  }

  roster
}
