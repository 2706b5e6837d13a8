import random
import ./brute_force
import ./samples { hours, problem_of, shift, small_problem, together, volunteer }

fn sides(whole: Problem) -> List<(List<Int>, List<Int>)> {
  divide(whole).teams.map(team => (copy team.people, copy team.shifts))
}

test "teams are kept apart by whatever stops someone from taking a shift" {
  (early, late) = (shift(0, 1), shift(10, 14))
  (lark, owl) = (Volunteer { ..volunteer(), available: [hours(0, 9)] }, volunteer())
  expect sides(problem_of([early, late], [lark, owl])) == [([0, 1], [0, 1])]

  apart: List<(List<Int>, List<Int>)> = [([0], [0]), ([1], [1])]
  only_late = Volunteer { ..owl, available: [hours(9, 20)] }
  expect sides(problem_of([early, late], [lark, only_late])) == apart
  expect sides(problem_of([early, late], [Volunteer { ..owl, max_time: 3h }, only_late])) == apart
  expect sides(problem_of([early, late], [lark, only_late, Volunteer { ..owl, max_shifts: 0 }]))
    == apart + [([2], [])]
  expect sides(problem_of([early, late, shift(8, 9, 0, 0)], [lark, only_late]))
    == apart + [([], [2])]
  expect sides(problem_of([], [])) == []
}

test "in their team, each person has just the schedules and scores that they had" (seed: u32) {
  var rng = random.new(seed)
  whole = together([small_problem(edit rng), small_problem(edit rng)], edit rng)
  division = divide(whole)
  expect division.teams.flat_map(team => copy team.people).sorted()
    == List.filled_by(whole.volunteers.size, person => person)
  expect division.teams.sum(team => team.shifts.size) == whole.shifts.size
  for team in division.teams {
    for index, person in team.people {
      (here, there) = (team.asked.volunteers[index], whole.volunteers[person])
      open = whole.all_shifts().filter(each => {
        whole.shifts[each].max_people > 0 and rules.can_work(there, whole.shifts[each])
      })

      own = brute_force.schedules(team.asked, here, team.asked.all_shifts())
      expect own.map(schedule => team.in_whole(schedule))
        == brute_force.schedules(whole, there, open)
      expect own.all(
        schedule => here.satisfaction(schedule) == there.satisfaction(team.in_whole(schedule))
      )
    }
  }
}

test "the teams' rosters are put together by the whole problem's indexes" {
  van = Shift { ..shift(0, 1), skills: ["van"] }
  cook = Shift { ..shift(2, 3), skills: ["cook"] }
  people = ["cook", "van", "cook"].map(skill => Volunteer { ..volunteer(), skills: [skill] })
  division = divide(problem_of([van, cook, cook], people[..]))
  expect division.joined([[[1], [0]], [[0]]]) == [[2], [0], [1]]
}
