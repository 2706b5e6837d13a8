// The search for one team's roster. It goes a stage at a time, and can be stopped at any point. A
// stage that was stopped starts again from the best plan so far, so the roster only gets better.
import ./conflict { Conflict }
import ./effort { Meter, OutOfTime, Timer }
import ./gaps
import ./leximin
import ./model as models { Model, Plan }
import ./problem { Problem, Roster }
import ./rules
import ./shortage { Goal }

pub type Stage =
  | staffing  // Without gaps, it starts here, and has no roster yet.
  | sharing
  | filling                       // With gaps, it starts here.
  | sharing_with_gaps(List<Int>)  // These are the least shortfalls.
  | settled(Roster)
  | blocked(Conflict)

pub type Attempt {
  pub readonly asked: read Problem,
  model: Model,
  goals: List<Goal>,
  best: Plan,
  pub readonly stage: Stage,
}
  claim @model.stands_for(@asked), shortage.are_goals_for(@goals, @asked, @model)
  claim if @stage is :sharing_with_gaps(least) {
    least.size == @goals.size and shortage.are_least(least, @model, @goals)
  }

  claim if @stage is :settled(roster) { gaps.is_unbeaten(@asked, roster) }
  claim if @stage is :blocked(found) {
    every roster: Roster { not rules.staffs(@asked, roster, found.shifts) }
  }

pub fn Attempt.new(asked: read Problem, allows_gaps: Bool) -> Attempt {
  claim identical(result.asked, asked)

  model = Model(asked)
  Attempt {
    asked,
    goals: shortage.goals_for(asked, model),
    best: model.empty_plan(),
    model,
    stage: if allows_gaps { :filling } else { :staffing },
  }
}

// Finishes the stage that it's in, unless the meter stops it.
pub fn Attempt.advance(edit self, edit meter: Meter) {
  claim (fails OutOfTime {}) == (Timer.is_up returned true)
  claim identical(@asked, old @asked)

  match copy @stage {
    :staffing => @staff(edit meter)
    :sharing => @share(edit meter)
    :filling => {
      @stage = :sharing_with_gaps(shortage.lower_all(@model, @goals, edit @best, edit meter))
    }
    :sharing_with_gaps(least) => @share_with_gaps(least, edit meter)
    :settled(_) | :blocked(_) => {}
  }
}

fn Attempt.staff(edit self, edit meter: Meter) {
  claim (fails OutOfTime {}) == (Timer.is_up returned true)

  match conflict.staff_all(@model, edit meter) {
    :staffed(plan) => (@best, @stage) = (plan, :sharing)
    :blocked(found) => {
      proof models.no_plan_means_no_roster(@model, @asked, found.shifts)
      @stage = :blocked(found)
    }
  }
}

fn Attempt.share(edit self, edit meter: Meter) {
  claim (fails OutOfTime {}) == (Timer.is_up returned true)

  leximin.make_fairest(@model, edit @best, edit meter)
  all = @asked.all_shifts()
  proof models.no_fairer_plan_means_no_fairer_roster(@model, @asked, all, models.ranking_of(@best))
  roster = @roster_of_best(all)
  proof gaps.the_fairest_without_gaps_is_the_best(@asked, roster, all)
  @stage = :settled(roster)
}

fn Attempt.share_with_gaps(edit self, least: [Int], edit meter: Meter) {
  proved require least.size == @goals.size, shortage.are_least(least, @model, @goals)
  claim (fails OutOfTime {}) == (Timer.is_up returned true)

  shortage.make_fairest(@model, @goals, least, edit @best, edit meter)
  roster = @roster_of_best([])
  counts = rules.headcounts(roster, @asked.shifts.size)
  if shortage.shortfalls(counts, @goals) != least {
    panic("the roster doesn't have the gaps that the search thought")
  }

  proof shortage.no_better_plan_means_no_better_roster(
    @asked, @model, @goals, least, roster, counts,
  )
  @stage = :settled(roster)
}

// The best roster so far. Until the team is staffed, that has nobody on it.
pub fn Attempt.roster(self) -> Roster {
  claim if @stage is :settled(_) { gaps.is_unbeaten(@asked, result) }

  if @stage is :settled(roster) { roster } else { @roster_of_best([]) }
}

pub fn Attempt.has_no_gaps(self) -> Bool { @model.is_met_by(@best, []) }

// The best plan as a roster, checked to keep the team's rules and to be as fair as the plan.
fn Attempt.roster_of_best(self, required: [Size]) -> Roster {
  claim rules.staffs(@asked, result, required)
  claim rules.ranking_of(@asked, result) == models.ranking_of(@best)

  roster = models.to_roster(@model.without_needless_work(@best))
  if not rules.is_valid(@asked, roster, required) { panic("the search broke a rule") }
  if rules.ranking(@asked, roster) != models.ranking(@best) {
    panic("the roster isn't as fair as the search thought")
  }

  roster
}
