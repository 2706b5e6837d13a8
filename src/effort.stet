// Counts a search's work, and stops it when time is up. Teams take turns, and within a team's turn
// the exact and the local search alternate in stints. Both go by counted work and not by the clock,
// so a search that finishes gives the same answer on any machine.

pub port Timer {
  is_up() -> Bool
}

pub type OutOfTime {}
pub type TurnIsOver {}

// A unit of work is roughly one pass of an inner loop. The amounts that searches spend are only
// estimates, but they decide where turns and stints end, so changing one changes how ties fall.
pub type Meter { pub readonly spent: Int = 0, next_check: Int = 0, turn_ends_at: Int? = none }

const work_between_checks = 2000

pub fn Meter.new() -> Meter { Meter {} }

// Starts a team's turn. It allows about this much more work, or any amount if it's none.
pub fn Meter.start_turn(edit self, work: Int?) { @turn_ends_at = work.map(more => @spent + more) }

pub fn Meter.spend(edit self, work: Int) {
  claim (fails OutOfTime {}) == (Timer.is_up returned true)

  @spent += work
  if @spent < @next_check { return }
  @next_check = @spent + work_between_checks
  if Timer.is_up() { fail OutOfTime {} }
  if @turn_ends_at is some(end) and @spent >= end { fail TurnIsOver {} }
}

pub type Deadline { at: MonotonicTime }

pub fn Deadline.after(limit: Duration) -> Deadline { Deadline { at: Clock.monotonic() + limit } }

pub Deadline is Timer {
  fn is_up(self) -> Bool { Clock.monotonic() >= @at }
}
