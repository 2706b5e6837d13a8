import ./brute_force
import ./effort { Timer }
import ./rules
import ./samples { FakeTimer, problem_of, shift, small_problem, volunteer }
import ./problem { Volunteer }

with Timer = FakeTimer {}

test "it staffs one set of shifts after another, exactly when some roster does" (seed: u32) {
  var rng = random.new(seed), meter = Meter()
  asked = small_problem(edit rng)
  model = Model(asked)
  var staffer = Staffer(model)
  for _ in 0..4 {
    required = asked.all_shifts().filter(_ => rng.chance(0.8))
    found = staffer.staff(required, edit meter)
    expect (found is not none) == brute_force.can_staff(asked, required)
    if found is some(plan) {
      expect rules.is_valid(asked, models.to_roster(plan), required)
    }
  }
}

test "it fills 60 shifts that need every hour that 20 people have, and no more" {
  shifts = List.filled_by(61, i => shift(10 * i, 10 * i + [2, 3, 5][i % 3]))
  asked = problem_of(shifts, List.filled(20, Volunteer { ..volunteer(), max_time: 10h }))
  model = Model(asked)
  var staffer = Staffer(model), meter = Meter()
  required = asked.all_shifts()
  expect staffer.staff(required[..60], edit meter) is some(plan)
    and rules.is_valid(asked, models.to_roster(plan), required[..60])
  expect staffer.staff(required, edit meter) is none
}
