// Why a place in the ranking stays settled, once no plan can gain there.
part of leximin

proof fn as_fair_is_transitive(a: [List<Choice>], b: [List<Choice>], c: [List<Choice>]) {
  require is_as_fair(a, b), is_as_fair(b, c)
  claim is_as_fair(a, c)

  fairness.gains_on_the_worse_too(ranking_of(c), ranking_of(a), ranking_of(b), c.size)
}

proof fn places_stay_settled(model: Model, now: [Int], before: [Int], places: Int) {
  require now.size == before.size, not outranks(before, now), model.has_none_fairer(before, places)
  claim model.has_none_fairer(now, places)

  prove every each: AnyPlan {
    if model.is_solved_by(each.plan, []) { not gains_within(ranking_of(each.plan), now, places) }
  } by {
    fairness.gains_on_the_worse_too(ranking_of(each.plan), now, before, places)
  }
}

proof fn tied_places_are_settled(
  model: Model,
  ranking: [Int],
  settled: Int,
  tied_until: Int,
  floors: [Int],
) {
  require 0 <= settled < tied_until <= ranking.size, ranking.size == model.people.size
  require every i in settled..tied_until { ranking[i] == ranking[settled] }
  require floors == ranking[..tied_until - 1] + [ranking[settled] + 1]
  require model.has_none_fairer(ranking, settled), no_plan_reaches(model, floors)
  claim model.has_none_fairer(ranking, tied_until)
}
