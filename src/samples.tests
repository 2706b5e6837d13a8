// Builds problems for the tests.
import ./problem { Problem, Score, Shift, Span, Volunteer }

pub fn hours(start: Int, end: Int) -> Span {
  Span { start: Moment.epoch() + 1h * start, end: Moment.epoch() + 1h * end }
}

pub fn shift(start: Int, end: Int, min_people: Size = 1, max_people: Size = 1) -> Shift {
  Shift { name: "{start}-{end}", time: hours(start, end), skills: [], min_people, max_people }
}

// A volunteer with no skills and no limits, who gives the first shifts these scores.
pub fn volunteer(scores: [Int] = []) -> Volunteer {
  var by_shift = Map<Int, Score>()
  for index, score in scores { by_shift[index] = Score(score) }
  Volunteer {
    name: "someone",
    skills: [],
    available: none,
    max_shifts: none,
    max_time: none,
    scores: by_shift,
  }
}

pub fn problem_of(shifts: [Shift], volunteers: [Volunteer], rest: Duration = 0s) -> Problem {
  Problem { shifts, volunteers, rest }
}
