// Runs the searches, and checks what they found before anyone sees it.
import ./conflict { Conflict }
import ./effort { OutOfTime, Timer }
import ./fairness
import ./gaps
import ./problem { Problem, Roster, Schedule }
import ./rounds { Rounds }
import ./rules
import ./teams { Division }

pub type Outcome =
  | fairest(Roster)
  | impossible(Conflict)
  | out_of_time(Roster?)  // The fairest roster so far, if there's one.
  | best_with_gaps(Roster)
  | out_of_time_with_gaps(Roster)  // The best roster so far.

pub fn Outcome.roster(self) -> read Roster? {
  match self {
    :fairest(roster) | :out_of_time(some(roster)) => roster
    :best_with_gaps(roster) | :out_of_time_with_gaps(roster) => roster
    :impossible(_) | :out_of_time(none) => none
  }
}

// With `allows_gaps`, shifts may fall below their minimums.
pub fn allocate(asked: Problem, allows_gaps: Bool = false) -> Outcome {
  claim if result is :fairest(roster) { rules.staffs(asked, roster, asked.all_shifts()) }
  claim if result is :out_of_time(some(roster)) { rules.staffs(asked, roster, asked.all_shifts()) }
  claim if result is :impossible(found) {
    conflict.names_real_shifts_once(asked, found) and conflict.dropping_any_one_helps(asked, found)
  }

  // No roster is fairer than the one that's called the fairest.
  claim if result is :fairest(roster) {
    every other: Roster {
      if rules.staffs(asked, other, asked.all_shifts()) {
        not fairness.outranks(rules.ranking_of(asked, other), rules.ranking_of(asked, roster))
      }
    }
  }

  // No roster staffs the named shifts, so none staffs them all.
  claim if result is :impossible(found) {
    every roster: Roster { not rules.staffs(asked, roster, found.shifts) }
  }

  claim if result is :impossible(_) {
    every roster: Roster { not rules.staffs(asked, roster, asked.all_shifts()) }
  }

  // Only minimums give way, only when that's allowed, and then there's always a roster.
  claim if result is :best_with_gaps(roster) | :out_of_time_with_gaps(roster) {
    allows_gaps
      and rules.staffs(asked, roster, [])
      and not rules.staffs(asked, roster, asked.all_shifts())
  }

  claim if result is :impossible(_) | :out_of_time(none) { not allows_gaps }

  // No roster beats the one that's called the fairest or the best. If that has gaps, they all do.
  claim if result is :fairest(roster) | :best_with_gaps(roster) { gaps.is_unbeaten(asked, roster) }
  claim if result is :best_with_gaps(_) {
    every roster: Roster { not rules.staffs(asked, roster, asked.all_shifts()) }
  }

  // Once time is up, it claims nothing. Each search that takes a Meter has a claim that backs this.
  claim (result is :out_of_time(_) | :out_of_time_with_gaps(_)) == (Timer.is_up returned true)

  division = teams.divide(asked)
  if allows_gaps { allocate_with_gaps(asked, division) } else { allocate_in_full(asked, division) }
}

// No team works on fairness until every team is staffed, since there's no roster before that.
fn allocate_in_full(asked: Problem, division: Division) -> Outcome {
  proved require division.divides(asked)

  var rounds = Rounds(division, allows_gaps: false)
  while rounds.attempts.any(each => each.stage == :staffing) {
    rounds.play(stage => stage == :staffing) catch OutOfTime(_) { return :out_of_time(none) }
    if rounds.attempts.find_where(each => each.stage is :blocked(_)) is some(team)
        and rounds.attempts[team].stage is :blocked(found) {
      return :impossible(checked_conflict(asked, division, team, found))
    }
  }

  while not rounds.are_all_settled() {
    rounds.play(stage => stage is not :settled(_)) catch OutOfTime(_) {
      return :out_of_time(joined_roster(asked, rounds, asked.all_shifts()))
    }
  }

  roster = joined_roster(asked, rounds, asked.all_shifts())
  proof gaps.the_best_without_gaps_is_the_fairest(asked, roster, asked.all_shifts())
  :fairest(roster)
}

fn allocate_with_gaps(asked: Problem, division: Division) -> Outcome {
  proved require division.divides(asked)

  var rounds = Rounds(division, allows_gaps: true)
  loop {
    rounds.play(stage => stage is not :settled(_)) catch OutOfTime(_) {
      return cut_short(asked, joined_roster(asked, rounds, []))
    }

    if rounds.attempts.all(each => each.has_no_gaps()) {
      return start_again(asked, division, joined_roster(asked, rounds, asked.all_shifts()))
    }

    if rounds.are_all_settled() { break }
  }

  roster = joined_roster(asked, rounds, [])
  if rules.is_valid(asked, roster, asked.all_shifts()) {
    panic("the roster doesn't have the gaps that the search thought")
  }

  proof gaps.a_gap_in_the_best_is_unavoidable(asked, roster, asked.all_shifts())
  :best_with_gaps(roster)
}

// No gaps are needed, so it searches just as if none were allowed, to break ties the same way. The
// roster that it has is kept in case time runs out before that search passes it.
fn start_again(asked: Problem, division: Division, take kept: Roster) -> Outcome {
  proved require division.divides(asked)

  match allocate_in_full(asked, division) {
    :fairest(roster) => :fairest(roster)
    :out_of_time(some(roster))
        if fairness.is_fairer(rules.ranking(asked, roster), rules.ranking(asked, kept)) => {
      :out_of_time(roster)
    }
    :out_of_time(_) => :out_of_time(kept)
    else => panic("a roster staffs every shift")
  }
}

fn cut_short(asked: Problem, take roster: Roster) -> Outcome {
  is_full = rules.is_valid(asked, roster, asked.all_shifts())
  if is_full { :out_of_time(roster) } else { :out_of_time_with_gaps(roster) }
}

// The teams' best rosters so far, put together and checked against the whole problem's rules.
fn joined_roster(asked: Problem, rounds: Rounds, required: [Size]) -> Roster {
  proved require rounds.division.divides(asked)
  claim rules.staffs(asked, result, required)
  claim if rounds.are_all_settled() { gaps.is_unbeaten(asked, result) }

  parts = rounds.rosters()
  roster = rounds.division.joined(parts)
  if not rules.is_valid(asked, roster, required) { panic("the search broke a rule") }
  proof if rounds.are_all_settled() {
    teams.the_best_of_each_team_is_the_best(rounds.division, asked, roster, parts)
  }

  roster
}

// One team's conflict, by the whole problem's indexes.
fn checked_conflict(asked: Problem, division: Division, index: Int, own: Conflict) -> Conflict {
  proved require division.divides(asked), 0 <= index < division.teams.size
  proved require every part: Roster {
    not rules.staffs(division.teams[index].asked, part, own.shifts)
  }

  claim conflict.names_real_shifts_once(asked, result),
    conflict.dropping_any_one_helps(asked, result)
  claim every roster: Roster { not rules.staffs(asked, roster, result.shifts) }
  claim every roster: Roster { not rules.staffs(asked, roster, asked.all_shifts()) }

  team = division.teams[index]
  found = Conflict {
    shifts: team.in_whole(own.shifts),
    without: own.without.map(part => {
      var roster = List.filled(asked.volunteers.size, Schedule())
      team.copy_into(part, edit roster)
      roster
    }),
  }

  if not conflict.is_minimal(asked, found) { panic("the search named a shift that isn't at fault") }
  proof teams.a_conflict_in_a_team_is_one_for_all(division, asked, index, own.shifts, found.shifts)
  proof rules.no_roster_staffs_more(asked, found.shifts, asked.all_shifts())
  found
}
