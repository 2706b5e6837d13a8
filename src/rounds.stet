// Shares the time between the teams, so that one that's hard to settle doesn't starve the others.
import ./attempt { Attempt, Stage }
import ./effort { Meter, OutOfTime, Timer, TurnIsOver }
import ./teams { Division }

pub type Rounds {
  pub readonly attempts: List<Attempt>,  // One for each team.
  meter: Meter = Meter(),
  // The work that a team's turn gets for each of its people and shifts. It doubles every round, so
  // what's lost when turns end is at most a small multiple of what a team needs.
  pace: Int = 50_000,
}

pub fn Rounds.new(division: read Division, allows_gaps: Bool) -> Rounds {
  var attempts = List<Attempt>()
  for team in division.teams { attempts.push(Attempt(team.asked, allows_gaps)) }
  Rounds { attempts }
}

pub fn Rounds.any_is(self, test: fn(Stage) -> Bool) -> Bool {
  @attempts.any(each => test(each.stage))
}

// Gives a turn to each team whose stage is due. If there's just one, its turn has no end.
pub fn Rounds.play(edit self, is_due: fn(Stage) -> Bool) {
  claim (fails OutOfTime {}) == (Timer.is_up returned true)

  is_shared = @attempts.count(each => is_due(each.stage)) > 1
  for edit each in @attempts {
    if not is_due(each.stage) { continue }
    size = each.asked.volunteers.size + each.asked.shifts.size
    @meter.start_turn(if is_shared { @pace * size } else { none })
    each.advance(edit @meter) catch TurnIsOver(_) {}
  }

  @pace *= 2
}
