// One person's choices and limits, and the schedules that those allow.
part of model

// A shift that a person could take. They're free again at `free_at`, after their rest.
pub data Choice { shift: Size, score: Int, start: Int, free_at: Int, length: Int }
  where start < free_at, length > 0

// A limit is none if the person could never pass it.
pub type Person {
  pub readonly choices: List<Choice>,
  pub readonly max_shifts: Size?,
  pub readonly max_time: Int?,
  pub readonly most_shifts: Size,
}
  claim is_menu(@choices)
  claim no_schedule_is_longer(@choices, @max_shifts, @max_time, @most_shifts)

// A claim says `every each: AnySchedule` to cover lists of any size, such as those that proofs
// build.
pub spec data AnySchedule { taken: List<Choice> }

// The choices are in order of their starts, and no shift is there twice.
pub spec fn is_menu(choices: [Choice]) -> Bool {
  every j in 0..choices.size {
    every i in 0..j {
      choices[i].start <= choices[j].start and choices[i].shift != choices[j].shift
    }
  }
}

pub spec fn are_apart(taken: [Choice]) -> Bool {
  every j in 0..taken.size {
    every i in 0..j {
      taken[i].free_at <= taken[j].start or taken[j].free_at <= taken[i].start
    }
  }
}

pub spec fn is_part_of(part: [Choice], whole: [Choice]) -> Bool {
  every choice in part { whole.has(choice) }
}

pub spec fn total_time(taken: [Choice]) -> Int { taken.sum(choice => choice.length) }

pub spec fn total_score(taken: [Choice]) -> Int { taken.sum(choice => choice.score) }

pub spec fn is_at_most(amount: Int, limit: Int?) -> Bool { amount <= (limit else amount) }

spec fn fits(taken: [Choice], choices: [Choice], max_shifts: Size?, max_time: Int?) -> Bool {
  is_part_of(taken, choices)
    and are_apart(taken)
    and is_at_most(taken.size, max_shifts)
    and is_at_most(total_time(taken), max_time)
}

spec fn no_schedule_is_longer(
  choices: [Choice],
  max_shifts: Size?,
  max_time: Int?,
  most: Int,
) -> Bool {
  opaque
  every each: AnySchedule {
    if fits(each.taken, choices, max_shifts, max_time) { each.taken.size <= most }
  }
}

pub spec fn Person.allows(self, taken: [Choice]) -> Bool {
  fits(taken, @choices, @max_shifts, @max_time)
}

pub fn Choice.clashes_with(self, other: Choice) -> Bool {
  @start < other.free_at and other.start < @free_at
}

pub fn Person.is_within_limits(self, shifts: Int, time: Int) -> Bool {
  shifts <= (@max_shifts else shifts) and time <= (@max_time else time)
}

pub spec fn Person.has_room_for(self, shifts: Int, time: Int) -> Bool {
  is_at_most(shifts, @max_shifts) and is_at_most(time, @max_time)
}

pub spec fn Person.could_add(self, taken: [Choice], choice: Choice) -> Bool {
  @has_room_for(taken.size + 1, total_time(taken) + choice.length)
    and every each in taken { each.free_at <= choice.start or choice.free_at <= each.start }
}

pub fn Person.can_take(self, taken: [Choice], choice: Choice) -> Bool {
  claim result == @could_add(taken, choice)

  @is_within_limits(taken.size + 1, taken.sum(each => each.length) + choice.length)
    and not taken.any(each => each.clashes_with(choice))
}

pub fn Person.can_take_all(self, taken: [Choice]) -> Bool {
  claim result
    == (taken.is_empty() or (are_apart(taken) and @has_room_for(taken.size, total_time(taken))))

  for i, choice in taken {
    invariant i == 0 or (are_apart(taken[..i]) and @has_room_for(i, total_time(taken[..i])))

    if not @can_take(taken[..i], choice) { return false }
  }

  true
}

// Keeps only the limits that can be reached, since each one slows the search.
fn Person.new(take choices: List<Choice>, max_shifts: Size?, max_time: Int?) -> Person {
  proved require is_menu(choices), is_at_most(0, max_time)
  claim result.choices == choices
  claim every each: AnySchedule {
    result.allows(each.taken) == fits(each.taken, choices, max_shifts, max_time)
  }

  longest = choices.map(choice => choice.length).max() else 1
  shortest = choices.map(choice => choice.length).min() else 1
  unlimited = most_without_clashes(choices)
  allowed = min(unlimited, max_shifts else unlimited)
  kept_shifts: Size? = if allowed < unlimited { allowed } else { none }
  kept_time = if max_time is some(limit) and limit / longest < allowed { limit } else { none }
  most_shifts = if max_time is some(limit) { Size(min(allowed, limit / shortest)) } else { allowed }
  proof time_limit_bounds_size(choices, shortest, longest, max_time else 0)
  Person.with_limits(choices, kept_shifts, kept_time, most_shifts)
}

fn Person.with_limits(
  take choices: List<Choice>,
  max_shifts: Size?,
  max_time: Int?,
  most_shifts: Size,
) -> Person {
  proved require is_menu(choices), no_schedule_is_longer(choices, max_shifts, max_time, most_shifts)

  Person { choices, max_shifts, max_time, most_shifts }
}

// Takes whichever choice ends first, again and again. No schedule can do better.
fn most_without_clashes(choices: [Choice]) -> Size {
  claim every each: AnySchedule {
    if is_part_of(each.taken, choices) and are_apart(each.taken) { each.taken.size <= result }
  }

  var count: Size = 0, free_at = Int.min_value()
  by_end = choices.sorted_by(each => each.free_at)
  for choice in by_end {
    // No schedule starts more than `count` shifts before `free_at`.
    invariant every each: AnySchedule {
      if is_part_of(each.taken, by_end) and are_apart(each.taken) {
        starts_before(each.taken, free_at) <= count
      }
    }

    if choice.start >= free_at {
      prove every each: AnySchedule {
        if is_part_of(each.taken, by_end) and are_apart(each.taken) {
          starts_before(each.taken, choice.free_at) <= starts_before(each.taken, free_at) + 1
        }
      } by {
        one_more_starts(each.taken, free_at, choice.free_at)
      }

      count += 1
      free_at = choice.free_at
    }
  }

  count
}

fn Person.only(self, needs: [Need]) -> Person {
  claim result.is_all_that_is_open_to(self, needs)

  choices = @choices.filter(choice => needs[choice.shift].max > 0)
  Person { ..self, choices }
}
