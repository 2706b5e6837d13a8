import random
import ./brute_force
import ./samples { small_problem }

test "a person can take just the schedules that trying them all allows" (seed: u32) {
  var rng = random.new(seed)
  asked = small_problem(edit rng)
  open = asked.all_shifts().filter(shift => asked.shifts[shift].max_people > 0)
  for index, person in Model(asked).people {
    var subsets: Plan = [[]]
    for choice in person.choices { subsets.append(subsets.map(subset => subset + [choice])) }
    allowed = subsets.filter(taken => person.can_take_all(taken))
    expect allowed.map(taken => taken.map(choice => choice.shift).sorted()).sorted()
      == brute_force.schedules(asked, asked.volunteers[index], open).sorted()
    expect allowed.all(taken => taken.size <= person.most_shifts)
  }
}
