// Why the search misses no solution: a split puts each one on one side or the other, and a branch
// is only left once it's known to hold none.
part of search

// The schedule is on the side of a split where the question is false.
spec fn denies(taken: [Choice], question: Question, levels: [Int]) -> Bool {
  match question {
    :takes(choice) => every each in taken { each.shift != choice.shift }
    :reaches(tier) => pricing.levels_reached(levels, models.total_score(taken)) < tier
  }
}

spec fn is_in_branch(plan: [List<Choice>], terms: [Terms], in_force: [Cut], levels: [Int]) -> Bool {
  keeps_terms(plan, terms, levels) and keeps_cuts(plan, in_force)
}

spec fn is_denial(
  plan: [List<Choice>],
  terms: [Terms],
  in_force: [Cut],
  split: Split,
  levels: [Int],
) -> Bool {
  0 <= split.person < plan.size
    and is_in_branch(plan, terms, in_force, levels)
    and denies(plan[split.person], split.question, levels)
}

// The plan is in a branch that backtracking will come to.
spec fn is_to_come(
  plan: [List<Choice>],
  terms: [Terms],
  in_force: [Cut],
  path: [Step],
  levels: [Int],
) -> Bool {
  decreases path.size

  step = path.last() else return false
  match step {
    :asked(branch) => {
      if not (0 <= branch.split.person < terms.size) { return false }
      before = terms.with_item_at(branch.split.person, branch.terms_before)
      (branch.is_true and is_denial(plan, before, in_force, branch.split, levels))
        or is_to_come(plan, before, in_force, path[..path.size - 1], levels)
    }
    :cut(is_first) => {
      cut = in_force.last() else return false
      earlier = in_force[..in_force.size - 1]
      (is_first and is_in_branch(plan, terms, earlier, levels) and not cut.is_kept_by(plan))
        or is_to_come(plan, terms, earlier, path[..path.size - 1], levels)
    }
  }
}

spec fn has_missed_nothing(
  model: Model,
  quotas: [Quota],
  terms: [Terms],
  in_force: [Cut],
  path: [Step],
) -> Bool {
  opaque
  every each: AnyPlan {
    if model.is_solved_by(each.plan, quotas) {
      is_in_branch(each.plan, terms, in_force, levels_of(quotas))
        or is_to_come(each.plan, terms, in_force, path, levels_of(quotas))
    }
  }
}

spec fn only_denials_are_left(
  model: Model,
  quotas: [Quota],
  terms: [Terms],
  in_force: [Cut],
  path: [Step],
  split: Split,
) -> Bool {
  opaque
  every each: AnyPlan {
    if model.is_solved_by(each.plan, quotas) {
      is_denial(each.plan, terms, in_force, split, levels_of(quotas))
        or is_to_come(each.plan, terms, in_force, path, levels_of(quotas))
    }
  }
}

spec fn all_are_to_come(
  model: Model,
  quotas: [Quota],
  terms: [Terms],
  in_force: [Cut],
  path: [Step],
) -> Bool {
  opaque
  every each: AnyPlan {
    if model.is_solved_by(each.plan, quotas) {
      is_to_come(each.plan, terms, in_force, path, levels_of(quotas))
    }
  }
}

spec fn is_narrowed(now: Terms, before: Terms, question: Question, is_true: Bool) -> Bool {
  match question {
    :takes(choice) => now.min_tier == before.min_tier
      and now.max_tier == before.max_tier
      and now.forced == (if is_true { before.forced + [choice] } else { before.forced })
      and now.banned == (if is_true { before.banned } else { before.banned + [choice.shift] })
    :reaches(tier) => now.forced == before.forced
      and now.banned == before.banned
      and now.min_tier == (if is_true { tier } else { before.min_tier })
      and now.max_tier == (if is_true { before.max_tier } else { tier - 1 })
  }
}

proof fn schedule_is_on_one_side(
  person: models.Person,
  taken: [Choice],
  before: Terms,
  now: Terms,
  question: Question,
  is_true: Bool,
  levels: [Int],
) {
  require person.allows(taken),
    before.are_kept_by(levels, taken),
    is_narrowed(now, before, question, is_true)
  require is_true != denies(taken, question, levels)
  require if is_true and question is :takes(choice) {
    person.choices.has(choice) and not before.forced.has(choice)
  }

  claim now.are_kept_by(levels, taken)
}

proof fn descending_misses_nothing(
  model: Model,
  quotas: [Quota],
  terms: [Terms],
  in_force: [Cut],
  path: [Step],
  branch: Branch,
  now: Terms,
) {
  spec person = branch.split.person
  spec question = branch.split.question

  require terms.size == model.people.size,
    0 <= person < terms.size,
    branch.terms_before == terms[person]
  require is_narrowed(now, terms[person], question, branch.is_true)
  require if branch.is_true {
    has_missed_nothing(model, quotas, terms, in_force, path)
      and if question is :takes(choice) {
        model.people[person].choices.has(choice) and not terms[person].forced.has(choice)
      }
  } else {
    only_denials_are_left(model, quotas, terms, in_force, path, branch.split)
  }

  claim has_missed_nothing(
    model,
    quotas,
    terms.with_item_at(person, now),
    in_force,
    path + [Step.asked(branch)],
  )

  levels = levels_of(quotas)
  later = terms.with_item_at(person, now)
  prove every each: AnyPlan {
    if model.is_solved_by(each.plan, quotas) {
      is_in_branch(each.plan, later, in_force, levels)
        or is_to_come(each.plan, later, in_force, path + [Step.asked(branch)], levels)
    }
  } by {
    if keeps_terms(each.plan, terms, levels)
        and branch.is_true != denies(each.plan[person], question, levels) {
      schedule_is_on_one_side(
        model.people[person],
        each.plan[person],
        terms[person],
        now,
        question,
        branch.is_true,
        levels,
      )
    }
  }
}

spec fn only_this_side_is_left(
  model: Model,
  quotas: [Quota],
  terms: [Terms],
  in_force: [Cut],
  path: [Step],
  cut: Cut,
) -> Bool {
  opaque
  every each: AnyPlan {
    if model.is_solved_by(each.plan, quotas) {
      (is_in_branch(each.plan, terms, in_force, levels_of(quotas)) and cut.is_kept_by(each.plan))
        or is_to_come(each.plan, terms, in_force, path, levels_of(quotas))
    }
  }
}

spec fn is_all_decided(model: Model, terms: [Terms]) -> Bool {
  terms.size == model.people.size and every i in 0..terms.size {
    every choice in model.people[i].choices {
      terms[i].forced.has(choice) or terms[i].banned.has(choice.shift)
    }
  }
}

// A solution that keeps these terms is the forced plan in another order, so that's a solution too.
proof fn only_the_forced_plan_is_left(
  model: Model,
  quotas: [Quota],
  terms: [Terms],
  in_force: [Cut],
  forced: [List<Choice>],
) {
  require is_all_decided(model, terms), forced == terms.map(own => own.forced)
  claim model.is_solved_by(forced, quotas) or is_dead_end(model, quotas, terms, in_force)

  prove every each: AnyPlan {
    if model.is_solved_by(each.plan, quotas) and keeps_terms(each.plan, terms, levels_of(quotas)) {
      model.is_solved_by(forced, quotas)
    }
  } by {
    order_does_not_matter(model, quotas, forced, each.plan)
  }
}

spec fn has_same_choices(a: [List<Choice>], b: [List<Choice>]) -> Bool {
  a.size == b.size and every i in 0..a.size {
    models.are_apart(a[i])
      and models.are_apart(b[i])
      and models.is_part_of(a[i], b[i])
      and models.is_part_of(b[i], a[i])
  }
}

proof fn order_does_not_matter(
  model: Model,
  quotas: [Quota],
  a: [List<Choice>],
  b: [List<Choice>],
) {
  require has_same_choices(a, b), model.is_solved_by(b, quotas)
  claim model.is_solved_by(a, quotas)

  prove every i in 0..a.size { model.people[i].allows(a[i]) } by {
    models.part_is_allowed(model.people[i], a[i], b[i])
  }

  prove every shift in 0..model.needs.size {
    models.headcount(a, shift) == models.headcount(b, shift)
  } by {
    counts_agree(a, b, shift, 0)
  }

  prove every quota in quotas {
    models.count_below(a, quota.level) == models.count_below(b, quota.level)
  } by {
    counts_agree(a, b, 0, quota.level)
  }
}

proof fn counts_agree(a: [List<Choice>], b: [List<Choice>], shift: Int, level: Int) {
  require has_same_choices(a, b)
  claim models.headcount(a, shift) == models.headcount(b, shift)
  claim models.count_below(a, level) == models.count_below(b, level)

  if a.size > 0 {
    last = a.size - 1
    counts_agree(a[..last], b[..last], shift, level)
    models.sum_of_part(a[last], b[last], choice => choice.score)
    models.sum_of_part(a[last], b[last], choice => Int(choice.shift == shift))
    prove models.total_score(a[last]) == models.total_score(b[last])
  }
}
