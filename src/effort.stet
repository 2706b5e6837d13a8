// Counts a search's work, and stops it when time is up. Searches take turns by counted work and not
// by the clock, so one that finishes gives the same answer on any machine.

pub port Timer {
  is_up() -> Bool
}

pub type OutOfTime {}

// A unit of work is roughly one pass of an inner loop.
pub type Meter { pub readonly spent: Int = 0, next_check: Int = 0 }

const work_between_checks = 2000

pub fn Meter.new() -> Meter { Meter {} }

pub fn Meter.spend(edit self, work: Int) {
  claim fails == (Timer.is_up returned true)

  @spent += work
  if @spent < @next_check { return }
  @next_check = @spent + work_between_checks
  if Timer.is_up() { fail OutOfTime {} }
}

pub type Deadline { at: MonotonicTime }

pub fn Deadline.after(limit: Duration) -> Deadline { Deadline { at: Clock.monotonic() + limit } }

pub Deadline is Timer {
  fn is_up(self) -> Bool { Clock.monotonic() >= @at }
}
