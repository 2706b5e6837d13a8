part of model

pub proof fn most_shifts_is_enough(person: Person, taken: [Choice]) {
  require person.allows(taken)
  claim taken.size <= person.most_shifts

  unfold no_schedule_is_longer(
    person.choices, person.max_shifts, person.max_time, person.most_shifts,
  )
  prove AnySchedule { taken }.taken.size <= person.most_shifts
}

spec fn starts_before(taken: [Choice], time: Int) -> Int {
  taken.count(choice => choice.start < time)
}

// Choices that all run until `to` would clash, so at most one of them is taken.
proof fn one_more_starts(taken: [Choice], from: Int, to: Int) {
  require are_apart(taken), every choice in taken { choice.start < from or choice.free_at >= to }
  claim starts_before(taken, to) <= starts_before(taken, from) + 1

  if taken.last() is some(last) {
    earlier = taken[..taken.size - 1]
    one_more_starts(earlier, from, to)
    if from <= last.start < to {
      prove every choice in earlier {
        if choice.start < to { choice.start < from }
      }

      prove starts_before(earlier, to) <= starts_before(earlier, from)
    }
  }
}

proof fn time_limit_bounds_size(choices: [Choice], shortest: Int, longest: Int, limit: Int) {
  require shortest > 0, longest > 0, limit >= 0
  require every choice in choices { shortest <= choice.length <= longest }
  claim every each: AnySchedule {
    if is_part_of(each.taken, choices) {
      (if total_time(each.taken) <= limit { each.taken.size <= limit / shortest })
        and if each.taken.size <= limit / longest { total_time(each.taken) <= limit }
    }
  } by {
    sum_bounds(each.taken, choice => choice.length, shortest, longest)
  }
}

proof fn is_longest(choices: [Choice], max_shifts: Size?, max_time: Int?, most: Int) {
  require every each: AnySchedule {
    if fits(each.taken, choices, max_shifts, max_time) { each.taken.size <= most }
  }

  claim no_schedule_is_longer(choices, max_shifts, max_time, most)
}

proof fn fewer_choices_are_no_longer(person: Person, choices: [Choice]) {
  require is_part_of(choices, person.choices)
  claim no_schedule_is_longer(choices, person.max_shifts, person.max_time, person.most_shifts)

  prove every each: AnySchedule {
    if fits(each.taken, choices, person.max_shifts, person.max_time) {
      each.taken.size <= person.most_shifts
    }
  } by {
    most_shifts_is_enough(person, each.taken)
  }
}

proof fn fitting_is_suiting(
  asked: Problem,
  volunteer: Volunteer,
  choices: [Choice],
  max_time: Int?,
  schedule: [Size],
) {
  require are_open(asked, schedule), offers_up_to(choices, asked, volunteer, asked.shifts.size)
  require max_time == volunteer.max_time.map(limit => limit.micros())
  claim fits(choices_for(asked, volunteer, schedule), choices, volunteer.max_shifts, max_time)
    == rules.suits(asked, volunteer, schedule)

  taken = choices_for(asked, volunteer, schedule)
  prove total_time(taken) == schedule.sum(shift => asked.shifts[shift].time.length().micros())
  prove every choice in taken { choice.length <= total_time(taken) }
  if rules.suits(asked, volunteer, schedule) {
    prove every i in 0..schedule.size {
      is_on_offer(asked, volunteer, schedule[i]) and choices.has(taken[i])
    }

    prove are_apart(taken)
    prove fits(taken, choices, volunteer.max_shifts, max_time)
  } else {
    if is_part_of(taken, choices) {
      prove every i in 0..schedule.size {
        choices.has(taken[i]) and is_on_offer(asked, volunteer, schedule[i])
      }
    }
  }
}

// A schedule has no choice twice, so a sum over part of it just leaves some terms out.
pub proof fn sum_of_part(part: [Choice], whole: [Choice], f: fn(Choice) -> Int) {
  require are_apart(part), are_apart(whole), is_part_of(part, whole)
  claim part.sum(f) == whole.sum(choice => if part.has(choice) { f(choice) } else { 0 })

  if part.last() is some(last) and whole.find(last) is some(at) {
    earlier = part[..part.size - 1]
    sum_of_part(earlier, whole, f)
    prove not earlier.has(last)
    prove every i, choice in whole { i == at or choice != last }
    sum_differs_at(
      whole,
      at,
      choice => if part.has(choice) { f(choice) } else { 0 },
      choice => if earlier.has(choice) { f(choice) } else { 0 },
    )
  }
}

pub proof fn any_two_are_apart(taken: [Choice]) {
  require are_apart(taken)
  claim every a in taken {
    every b in taken { a == b or a.free_at <= b.start or b.free_at <= a.start }
  }
}

pub proof fn part_is_allowed(person: Person, part: [Choice], whole: [Choice]) {
  require person.allows(whole), are_apart(part), is_part_of(part, whole)
  claim person.allows(part)

  sum_of_part(part, whole, _ => 1)
  sum_of_part(part, whole, choice => choice.length)
  prove part.size <= whole.size
  prove total_time(part) <= total_time(whole)
}

pub proof fn one_more_is_apart(part: [Choice], choice: Choice, whole: [Choice]) {
  require are_apart(part), are_apart(whole), is_part_of(part, whole)
  require whole.has(choice), not part.has(choice)
  claim are_apart(part + [choice]), is_part_of(part + [choice], whole)

  any_two_are_apart(whole)
}

pub proof fn ranking_counts_those_below(plan: [List<Choice>], level: Int) {
  claim ranking_of(plan).count(each => each < level) == count_below(plan, level)

  prove ranking_of(plan).count(each => each < level)
    == plan.map(taken => total_score(taken)).count(each => each < level)
}
