// Why no roster beats the teams' best rosters put together. Any roster has a share for each team,
// which keeps the rules there, and its shortfalls and satisfactions are those of its shares.
part of teams

spec fn is_open_to(whole: Problem, volunteer: Volunteer, shift: Size) -> Bool {
  rules.suits(whole, volunteer, [shift]) and whole.shifts[shift].max_people > 0
}

spec fn labeled(labels: [Size], label: Int) -> [Int] {
  range_list(0, labels.size).filter(index => labels[index] == label)
}

spec fn is_renumbered(own: Volunteer, volunteer: Volunteer, shifts: [Int]) -> Bool {
  own.skills == volunteer.skills
    and own.available == volunteer.available
    and own.max_shifts == volunteer.max_shifts
    and own.max_time == volunteer.max_time
    and every i in 0..shifts.size { own.scores.get(i) == volunteer.scores.get(shifts[i]) }
}

spec fn Team.is_part_of(self, whole: Problem) -> Bool {
  @asked.rest == whole.rest
    and @asked.shifts.size == @shifts.size
    and @asked.volunteers.size == @people.size
    and (every i in 0..@shifts.size {
      0 <= @shifts[i] < whole.shifts.size and @asked.shifts[i] == whole.shifts[@shifts[i]]
    })
    and every i in 0..@people.size {
      0 <= @people[i] < whole.volunteers.size
        and is_renumbered(@asked.volunteers[i], whole.volunteers[@people[i]], @shifts)
    }
}

// Nobody could take another team's shift.
spec fn share_nobody(whole: Problem, of_person: [Size], of_shift: [Size]) -> Bool {
  of_person.size == whole.volunteers.size
    and of_shift.size == whole.shifts.size
    and every person in 0..of_person.size {
      every shift in 0..of_shift.size {
        of_person[person] == of_shift[shift]
          or not is_open_to(whole, whole.volunteers[person], Size(shift))
      }
    }
}

pub spec fn Division.is_labeled(self) -> Bool {
  (every label in @of_person { label < @teams.size })
    and (every label in @of_shift { label < @teams.size })
    and every i in 0..@teams.size {
      @teams[i].people == labeled(@of_person, i) and @teams[i].shifts == labeled(@of_shift, i)
    }
}

pub spec fn Division.divides(self, whole: Problem) -> Bool {
  opaque
  @is_labeled()
    and share_nobody(whole, @of_person, @of_shift)
    and every team in @teams { team.is_part_of(whole) }
}

// `own` is this schedule, by the team's indexes.
pub spec fn Team.has_as(self, schedule: [Size], own: [Size]) -> Bool {
  own.size == schedule.size
    and every i in 0..own.size { own[i] < @shifts.size and @shifts[own[i]] == schedule[i] }
}

pub spec fn Team.has_share(self, roster: [Schedule], part: [Schedule]) -> Bool {
  part.size == @people.size and every i in 0..part.size {
    0 <= @people[i] < roster.size and @has_as(roster[@people[i]], part[i])
  }
}

pub spec fn is_rising(indexes: [Int]) -> Bool {
  every j in 0..indexes.size {
    every i in 0..j { indexes[i] < indexes[j] }
  }
}

proof fn members_are_listed_once(labels: [Size], label: Int) {
  claim is_rising(labeled(labels, label))
  claim every index in labeled(labels, label) {
    0 <= index < labels.size and labels[index] == label
  }

  claim every index in 0..labels.size {
    if labels[index] == label { labeled(labels, label).has(index) }
  }
}

// What `divides` says of one team.
spec fn Division.has_team(self, whole: Problem, index: Int) -> Bool {
  0 <= index < @teams.size
    and share_nobody(whole, @of_person, @of_shift)
    and @teams[index].is_part_of(whole)
    and @teams[index].people == labeled(@of_person, index)
    and @teams[index].shifts == labeled(@of_shift, index)
}

spec fn keeps_to_teams(roster: [Schedule], of_person: [Size], of_shift: [Size]) -> Bool {
  roster.size == of_person.size and every person in 0..roster.size {
    every shift in roster[person] {
      shift < of_shift.size and of_shift[shift] == of_person[person]
    }
  }
}

proof fn every_roster_keeps_to_teams(
  whole: Problem,
  roster: [Schedule],
  of_person: [Size],
  of_shift: [Size],
) {
  require share_nobody(whole, of_person, of_shift), rules.staffs(whole, roster, [])
  claim keeps_to_teams(roster, of_person, of_shift)
}

spec fn Team.own_index(self, shift: Size) -> Size {
  Size(@shifts.find_where(each => each == shift) else 0)
}

spec fn Team.share_of(self, roster: [Schedule]) -> [Schedule] {
  @people.map(person => {
    if 0 <= person < roster.size { roster[person].map(shift => @own_index(shift)) } else { [] }
  })
}

proof fn every_roster_has_a_share(
  division: Division,
  whole: Problem,
  index: Int,
  roster: [Schedule],
) {
  require division.has_team(whole, index), rules.staffs(whole, roster, [])
  claim division.teams[index].has_share(roster, division.teams[index].share_of(roster))

  every_roster_keeps_to_teams(whole, roster, division.of_person, division.of_shift)
  members_are_listed_once(division.of_person, index)
  members_are_listed_once(division.of_shift, index)
}

proof fn crew_is_the_same_in_its_team(
  division: Division,
  whole: Problem,
  index: Int,
  roster: [Schedule],
  part: [Schedule],
  shift: Int,
) {
  require division.has_team(whole, index),
    keeps_to_teams(roster, division.of_person, division.of_shift)

  spec team = division.teams[index]

  require team.has_share(roster, part), 0 <= shift < team.shifts.size

  claim rules.headcount(part, shift) == rules.headcount(roster, team.shifts[shift])

  members_are_listed_once(division.of_shift, index)
  real = team.shifts[shift]
  prove every i in 0..part.size { part[i].has(shift) == roster[team.people[i]].has(real) }
  prove rules.headcount(part, shift) == team.people.count(person => roster[person].has(real))
  prove every person in 0..roster.size {
    if roster[person].has(real) { division.of_person[person] == index }
  }
}

spec fn Team.sees_the_same(self, whole: Problem, roster: [Schedule], part: [Schedule]) -> Bool {
  part.size == @people.size
    and @asked.volunteers.size == @people.size
    and (every shift in 0..@shifts.size {
      rules.headcount(part, shift) == rules.headcount(roster, @shifts[shift])
    })
    and every i in 0..part.size {
      0 <= @people[i] < min(roster.size, whole.volunteers.size)
        and rules.satisfaction_of(@asked.volunteers[i], part[i])
          == rules.satisfaction_of(whole.volunteers[@people[i]], roster[@people[i]])
    }
}

proof fn share_keeps_the_rules(
  division: Division,
  whole: Problem,
  index: Int,
  roster: [Schedule],
  part: [Schedule],
) {
  require division.has_team(whole, index), rules.staffs(whole, roster, [])

  spec team = division.teams[index]

  require team.has_share(roster, part)

  claim rules.staffs(team.asked, part, []), team.sees_the_same(whole, roster, part)

  every_roster_keeps_to_teams(whole, roster, division.of_person, division.of_shift)
  prove every shift in 0..team.shifts.size {
    rules.headcount(part, shift) == rules.headcount(roster, team.shifts[shift])
  } by {
    crew_is_the_same_in_its_team(division, whole, index, roster, part, shift)
  }

  prove every i in 0..part.size {
    rules.suits(team.asked, team.asked.volunteers[i], part[i])
      and rules.satisfaction_of(team.asked.volunteers[i], part[i])
        == rules.satisfaction_of(whole.volunteers[team.people[i]], roster[team.people[i]])
  }
}

pub proof fn a_conflict_in_a_team_is_one_for_all(
  division: Division,
  whole: Problem,
  index: Int,
  own: [Size],
  shifts: [Size],
) {
  require division.divides(whole), 0 <= index < division.teams.size

  spec team = division.teams[index]

  require team.has_as(shifts, own), every part: Roster { not rules.staffs(team.asked, part, own) }

  claim every roster: Roster { not rules.staffs(whole, roster, shifts) } by {
    if rules.staffs(whole, roster, shifts) {
      every_roster_has_a_share(division, whole, index, roster)
      share_keeps_the_rules(division, whole, index, roster, team.share_of(roster))
    }
  }
}

// What one shift adds to the shortfall at this step.
spec fn shortfall_on(asked: Problem, roster: [Schedule], step: Int, shift: Int) -> Int {
  if not (0 <= shift < asked.shifts.size) or Int(asked.shifts[shift].priority) != step / 2 {
    return 0
  }

  (least, count) = (asked.shifts[shift].min_people, rules.headcount(roster, shift))
  if step % 2 == 0 { max(least - count, 0) } else { Int(least > 0 and count == 0) }
}

proof fn shortfalls_add_up(asked: Problem, roster: [Schedule], step: Int) {
  require 0 <= step < 6
  claim gaps.shortfalls_of(asked, roster)[step] == range_list(0, asked.shifts.size)
      .sum(shift => shortfall_on(asked, roster, step, shift)) by {
    cases step
  }
}

// The shortfalls of the first `count` teams.
spec fn shortfalls_before(
  whole: Problem,
  roster: [Schedule],
  of_shift: [Size],
  count: Int,
) -> [Int] {
  claim result.size == 6

  range_list(0, 6).map(step => range_list(0, of_shift.size).sum(shift => {
    if of_shift[shift] < count { shortfall_on(whole, roster, step, shift) } else { 0 }
  }))
}

// The satisfactions of their people.
spec fn satisfactions_before(all: [Int], of_person: [Size], count: Int) -> [Int] {
  require all.size == of_person.size

  range_list(0, all.size).filter(person => of_person[person] < count).map(person => all[person])
}

proof fn team_adds_its_shortfall(
  division: Division,
  whole: Problem,
  index: Int,
  roster: [Schedule],
  part: [Schedule],
  step: Int,
) {
  require division.has_team(whole, index), 0 <= step < 6

  spec team = division.teams[index]

  require team.sees_the_same(whole, roster, part)

  claim shortfalls_before(whole, roster, division.of_shift, index + 1)[step]
    == shortfalls_before(whole, roster, division.of_shift, index)[step]
      + gaps.shortfalls_of(team.asked, part)[step]

  shortfalls_add_up(team.asked, part, step)
  prove every shift in 0..team.shifts.size {
    shortfall_on(team.asked, part, step, shift)
      == shortfall_on(whole, roster, step, team.shifts[shift])
  }

  prove gaps.shortfalls_of(team.asked, part)[step]
    == team.shifts.sum(shift => shortfall_on(whole, roster, step, shift))
  filter_sum(
    range_list(0, division.of_shift.size),
    shift => division.of_shift[shift] == index,
    shift => shortfall_on(whole, roster, step, shift),
  )
}

proof fn team_adds_its_people(all: [Int], of_person: [Size], index: Int) {
  require all.size == of_person.size
  claim is_permutation(
    satisfactions_before(all, of_person, index + 1),
    satisfactions_before(all, of_person, index)
      + labeled(of_person, index).map(person => all[person]),
  )

  team_adds_its_indexes(of_person, index, all.size)
  people = range_list(0, all.size).filter(person => of_person[person] < index + 1)
  earlier = range_list(0, all.size).filter(person => of_person[person] < index)
  permutation_map(people, earlier + labeled(of_person, index), person => all.get(person) else 0)
  prove satisfactions_before(all, of_person, index + 1)
    == people.map(person => all.get(person) else 0)
  prove satisfactions_before(all, of_person, index)
      + labeled(of_person, index).map(person => all[person])
    == (earlier + labeled(of_person, index)).map(person => all.get(person) else 0)
}

proof fn team_adds_its_indexes(labels: [Size], label: Int, end: Int) {
  require 0 <= end <= labels.size
  claim is_permutation(
    range_list(0, end).filter(i => labels[i] < label + 1),
    range_list(0, end).filter(i => labels[i] < label)
      + range_list(0, end).filter(i => labels[i] == label),
  )
  decreases end

  if end > 0 { team_adds_its_indexes(labels, label, end - 1) }
}

// How a roster does for some of the teams.
spec data Merit { shortfalls: List<Int>, satisfactions: List<Int> }

spec fn Merit.beats(self, other: Merit) -> Bool {
  if @shortfalls == other.shortfalls {
    outranks(ranked(@satisfactions), ranked(other.satisfactions))
  } else {
    outranks(other.shortfalls, @shortfalls)
  }
}

spec fn Merit.is_sum_of(self, a: Merit, b: Merit) -> Bool {
  @shortfalls.size == 6
    and a.shortfalls.size == 6
    and b.shortfalls.size == 6
    and (every step in 0..6 { @shortfalls[step] == a.shortfalls[step] + b.shortfalls[step] })
    and is_permutation(@satisfactions, a.satisfactions + b.satisfactions)
}

spec fn merit_of(asked: Problem, roster: [Schedule]) -> Merit {
  Merit {
    shortfalls: gaps.shortfalls_of(asked, roster),
    satisfactions: rules.satisfactions_of(asked, roster),
  }
}

spec fn Division.merit_before(self, whole: Problem, roster: [Schedule], count: Int) -> Merit {
  require roster.size == whole.volunteers.size, roster.size == @of_person.size

  Merit {
    shortfalls: shortfalls_before(whole, roster, @of_shift, count),
    satisfactions: satisfactions_before(rules.satisfactions_of(whole, roster), @of_person, count),
  }
}

proof fn team_adds_its_merit(
  division: Division,
  whole: Problem,
  index: Int,
  roster: [Schedule],
  part: [Schedule],
) {
  require division.has_team(whole, index), roster.size == whole.volunteers.size

  spec team = division.teams[index]

  require team.sees_the_same(whole, roster, part)

  claim division.merit_before(whole, roster, index + 1)
    .is_sum_of(division.merit_before(whole, roster, index), merit_of(team.asked, part))

  prove every step in 0..6 {
    shortfalls_before(whole, roster, division.of_shift, index + 1)[step]
      == shortfalls_before(whole, roster, division.of_shift, index)[step]
        + gaps.shortfalls_of(team.asked, part)[step]
  } by {
    team_adds_its_shortfall(division, whole, index, roster, part, step)
  }

  all = rules.satisfactions_of(whole, roster)
  team_adds_its_people(all, division.of_person, index)
  prove rules.satisfactions_of(team.asked, part)
    == labeled(division.of_person, index).map(person => all[person])
}

// `x` is made of `a` and `c`, and `y` of `b` and `d`.
proof fn unbeaten_parts_are_unbeaten_together(
  x: Merit,
  a: Merit,
  c: Merit,
  y: Merit,
  b: Merit,
  d: Merit,
) {
  require x.is_sum_of(a, c), y.is_sum_of(b, d), not a.beats(b), not c.beats(d)
  require a.satisfactions.size == b.satisfactions.size, c.satisfactions.size == d.satisfactions.size
  claim not x.beats(y)

  no_lower_apart_is_no_lower_together(
    x.shortfalls, a.shortfalls, c.shortfalls, y.shortfalls, b.shortfalls, d.shortfalls,
  )
  if x.shortfalls == y.shortfalls {
    fairness.no_fairer_apart_is_no_fairer_together(
      a.satisfactions, b.satisfactions, c.satisfactions, d.satisfactions,
    )

    // The whole has the parts' people in another order.
    fairness.order_does_not_change_the_ranking(x.satisfactions, a.satisfactions + c.satisfactions)
    fairness.order_does_not_change_the_ranking(y.satisfactions, b.satisfactions + d.satisfactions)
  }
}

proof fn no_lower_apart_is_no_lower_together(
  x: [Int],
  a: [Int],
  c: [Int],
  y: [Int],
  b: [Int],
  d: [Int],
) {
  require x.size == 6, a.size == 6, c.size == 6, y.size == 6, b.size == 6, d.size == 6
  require every i in 0..6 { x[i] == a[i] + c[i] and y[i] == b[i] + d[i] }
  require not outranks(b, a), not outranks(d, c)
  claim not outranks(y, x), if x == y { a == b and c == d }
}

pub spec fn Division.joins_the_best(self, roster: [Schedule], parts: [Roster]) -> Bool {
  parts.size == @teams.size and every i in 0..parts.size {
    @teams[i].has_share(roster, parts[i]) and gaps.is_unbeaten(@teams[i].asked, parts[i])
  }
}

proof fn first_teams_are_unbeaten(
  division: Division,
  whole: Problem,
  roster: Roster,
  parts: [Roster],
  other: Roster,
  count: Int,
) {
  require division.divides(whole), division.joins_the_best(roster, parts), 0 <= count <= parts.size
  require rules.staffs(whole, roster, []), rules.staffs(whole, other, [])
  claim not division.merit_before(whole, other, count)
    .beats(division.merit_before(whole, roster, count))
  decreases count

  if count > 0 {
    index = count - 1
    team = division.teams[index]
    first_teams_are_unbeaten(division, whole, roster, parts, other, index)
    every_roster_has_a_share(division, whole, index, other)
    part = team.share_of(other)

    // Both shares are rosters for the team, so the team's best isn't beaten by the other.
    share_keeps_the_rules(division, whole, index, other, part)
    share_keeps_the_rules(division, whole, index, roster, parts[index])
    prove not gaps.beats(team.asked, part, parts[index])
    team_adds_its_merit(division, whole, index, other, part)
    team_adds_its_merit(division, whole, index, roster, parts[index])
    unbeaten_parts_are_unbeaten_together(
      division.merit_before(whole, other, count),
      division.merit_before(whole, other, index),
      merit_of(team.asked, part),
      division.merit_before(whole, roster, count),
      division.merit_before(whole, roster, index),
      merit_of(team.asked, parts[index]),
    )
  }
}

proof fn all_the_teams_make_the_whole(division: Division, whole: Problem, roster: [Schedule]) {
  require division.divides(whole), roster.size == whole.volunteers.size
  claim division.merit_before(whole, roster, division.teams.size) == merit_of(whole, roster)

  prove every step in 0..6 {
    shortfalls_before(whole, roster, division.of_shift, division.teams.size)[step]
      == gaps.shortfalls_of(whole, roster)[step]
  } by {
    shortfalls_add_up(whole, roster, step)
  }
}

pub proof fn the_best_of_each_team_is_the_best(
  division: Division,
  whole: Problem,
  roster: Roster,
  parts: [Roster],
) {
  require division.divides(whole),
    division.joins_the_best(roster, parts),
    rules.staffs(whole, roster, [])
  claim gaps.is_unbeaten(whole, roster)

  all_the_teams_make_the_whole(division, whole, roster)
  prove every other: Roster {
    if rules.staffs(whole, other, []) { not gaps.beats(whole, other, roster) }
  } by {
    first_teams_are_unbeaten(division, whole, roster, parts, other, parts.size)
    all_the_teams_make_the_whole(division, whole, other)
  }
}
