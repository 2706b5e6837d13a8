import random
import ./brute_force
import ./effort { Timer }
import ./problem { Shift, Volunteer }
import ./samples { FakeTimer, problem_of, shift, small_problem, volunteer }

with Timer = FakeTimer {}

fn blamed(asked: Problem) -> List<Size>? {
  var meter = Meter()
  :blocked(conflict) = staff_all(Model(asked), edit meter) else return none
  expect is_minimal(asked, conflict)
  conflict.shifts
}

test "the named shifts can't be staffed together, but could be without any one" (seed: u32) {
  var rng = random.new(seed)
  asked = small_problem(edit rng)
  found = blamed(asked)
  expect (found is none) == brute_force.can_staff(asked, asked.all_shifts())
  shifts = found else return
  expect not brute_force.can_staff(asked, shifts)
  for dropped in shifts {
    expect brute_force.can_staff(asked, shifts.filter(each => each != dropped))
  }
}

test "it names just the shifts at fault" {
  shifts = [shift(0, 2), shift(20, 22), shift(5, 7), shift(40, 41)]
  expect blamed(problem_of(shifts, [volunteer()], 3h)) is none
  expect blamed(problem_of(shifts, [volunteer()], 4h)) == [0, 2]
  expect blamed(problem_of(shifts, [Volunteer { ..volunteer(), max_shifts: 3 }])) == [0, 1, 2, 3]
  expect blamed(problem_of([shift(0, 1), Shift { ..shift(2, 3), skills: ["van"] }], [volunteer()]))
    == [1]
  expect blamed(problem_of([shift(0, 1, 0, 1), shift(0, 1, 1 << 56, 1 << 56)], [volunteer()]))
    == [1]
}

test "the check refuses a set with a shift to spare, a wrong roster or no shifts" {
  asked = problem_of([shift(0, 2), shift(1, 3), shift(5, 6)], [volunteer()])
  expect is_minimal(asked, Conflict { shifts: [0, 1], without: [[[1]], [[0]]] })
  expect not is_minimal(asked, Conflict {
    shifts: [0, 1, 2],
    without: [[[1, 2]], [[0, 2]], [[0, 1]]],
  })

  expect not is_minimal(asked, Conflict { shifts: [0, 1], without: [[[1]], [[1]]] })
  expect not is_minimal(asked, Conflict { shifts: [], without: [] })
}

test "the check refuses a shift that doesn't exist, or that's named twice" {
  asked = problem_of([shift(0, 2)], [])
  expect is_minimal(asked, Conflict { shifts: [0], without: [[]] })
  expect not is_minimal(asked, Conflict { shifts: [1], without: [[]] })
  expect not is_minimal(asked, Conflict { shifts: [0, 0], without: [[], []] })
}

test "it staffs shifts that have to be packed exactly into everyone's hours" (seed: u32) {
  var rng = random.new(seed), meter = Meter()
  lengths = List
    .filled_by(8, _ => (50 + rng.below(50), 50 + rng.below(50)))
    .flat_map(((a, b)) => [a, b, 250 - a - b])
  shifts = List.filled_by(lengths.size, i => shift(200 * i, 200 * i + lengths[i]))
  asked = problem_of(shifts, List.filled(8, Volunteer { ..volunteer(), max_time: 250h }))
  expect staff_all(Model(asked), edit meter) is :staffed(plan)
    and rules.is_valid(asked, models.to_roster(plan), asked.all_shifts())
}
