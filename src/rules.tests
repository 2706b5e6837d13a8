import ./samples { hours, problem_of, shift, volunteer }

test "a shift needs its minimum only if it's required, and never passes its maximum" {
  asked = problem_of([shift(0, 1, 2, 2)], [volunteer(), volunteer(), volunteer()])
  expect is_valid(asked, [[0], [0], []], [0])
  expect not is_valid(asked, [[0], [], []], [0])
  expect is_valid(asked, [[0], [], []], [])
  expect not is_valid(asked, [[0], [0], [0]], [])
}

test "one person can't fill two places, and a roster can't invent people or shifts" {
  asked = problem_of([shift(0, 1, 2, 2)], [volunteer()])
  expect not is_valid(asked, [[0, 0]], [0])
  expect not is_valid(asked, [[0], [0]], [0])
  expect not is_valid(asked, [[1]], [])
}

test "exactly the required rest is enough, in either order" {
  shifts = [shift(0, 2), shift(10, 12)]
  expect is_valid(problem_of(shifts, [volunteer()], 8h), [[0, 1]], [0, 1])
  expect is_valid(problem_of(shifts, [volunteer()], 8h), [[1, 0]], [0, 1])
  expect not is_valid(problem_of(shifts, [volunteer()], 8h + 1s), [[1, 0]], [0, 1])
  expect not is_valid(problem_of([shift(0, 9), shift(3, 4)], [volunteer()]), [[0, 1]], [])
}

test "a volunteer needs every skill, and has to be free for the whole shift" {
  driving = Shift { ..shift(2, 4), skills: ["van", "lifting"] }
  driver = Volunteer { ..volunteer(), skills: ["lifting", "cooking", "van"] }
  expect can_work(driver, driving)
  expect not can_work(Volunteer { ..driver, skills: ["van"] }, driving)
  expect can_work(Volunteer { ..driver, available: [hours(0, 1), hours(2, 4)] }, driving)
  expect not can_work(Volunteer { ..driver, available: [hours(0, 3)] }, driving)
  expect not can_work(Volunteer { ..driver, available: [] }, driving)
}

test "a workload may reach its limits, but not pass them" {
  shifts = [shift(0, 2), shift(2, 5)]
  at_limits = Volunteer { ..volunteer(), max_shifts: 2, max_time: 5h }
  expect is_valid(problem_of(shifts, [at_limits]), [[0, 1]], [])
  expect not is_valid(problem_of(shifts, [Volunteer { ..at_limits, max_shifts: 1 }]), [[0, 1]], [])
  expect not is_valid(problem_of(shifts, [Volunteer { ..at_limits, max_time: 4h }]), [[0, 1]], [])
}
