// Shares the time between the teams, so that one that's hard to settle doesn't starve the others.
// In each round, every team that has work to do gets one turn.
import ./attempt { Attempt, Stage }
import ./effort { Meter, OutOfTime, Timer, TurnIsOver }
import ./gaps
import ./problem { Roster }
import ./teams { Division }

pub type Rounds {
  pub readonly division: read Division,
  pub readonly attempts: List<Attempt>,
  meter: Meter = Meter(),
  // The work that a team's turn gets for each of its people and shifts. It doubles every round, so
  // what's lost when turns end is at most a small multiple of what a team needs.
  pace: Int = 50_000,
}
  claim @attempts.size == @division.teams.size
  claim every i in 0..@attempts.size { identical(@attempts[i].asked, @division.teams[i].asked) }

pub fn Rounds.new(division: read Division, allows_gaps: Bool) -> Rounds {
  claim identical(result.division, division)

  var attempts = List<Attempt>()
  for team in division.teams { attempts.push(Attempt(team.asked, allows_gaps)) }
  Rounds { division, attempts }
}

pub fn Rounds.are_all_settled(self) -> Bool { @attempts.all(each => each.stage is :settled(_)) }

// Gives a turn to each team whose stage is due. If there's just one, its turn has no end.
pub fn Rounds.play(edit self, is_due: fn(Stage) -> Bool) {
  claim fails == (Timer.is_up returned true)
  claim identical(@division, old @division)

  is_shared = @attempts.count(each => is_due(each.stage)) > 1
  for edit each in @attempts {
    if not is_due(each.stage) { continue }
    size = each.asked.volunteers.size + each.asked.shifts.size
    @meter.start_turn(if is_shared { @pace * size } else { none })
    each.advance(edit @meter) catch TurnIsOver(_) {}
  }

  @pace *= 2
}

// Each team's best roster so far.
pub fn Rounds.rosters(self) -> List<Roster> {
  claim result.size == @division.teams.size
  claim if @are_all_settled() {
    every i in 0..result.size { gaps.is_unbeaten(@division.teams[i].asked, result[i]) }
  }

  @attempts.map(each => each.roster())
}
