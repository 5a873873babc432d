// Why following the best first syllable from each position gives the best division of the word.

part of division

spec fn reaches_end(plans: [Plan?], start: Int) -> Bool {
  start == plans.size or (0 <= start < plans.size and plans[start] is not none)
}

spec fn planned(plans: [Plan?], start: Int) -> [Syllable] {
  decreases plans.size - start
  claim result.size <= max(plans.size - start, 0)

  if not (0 <= start < plans.size) { return [] }
  plan = plans[start] else return []
  end = start + plan.first.letters.size
  if end > plans.size { [] } else { [plan.first] + planned(plans, end) }
}

spec fn planned_cost(plans: [Plan?], start: Int) -> (Int, Int) {
  if 0 <= start < plans.size and plans[start] is some(plan) { plan.cost } else { (0, 0) }
}

// The cost of a syllable from `start` up to `end`, and of the plan after it.
spec fn cost_through(word: [TypedLetter], start: Int, end: Int, plans: [Plan?]) -> (Int, Int) {
  (planned_cost(plans, end).0 + missing_at(word, start), planned_cost(plans, end).1 + 1)
}

spec fn is_best_plan(plan: Plan?, word: [TypedLetter], start: Int, plans: [Plan?]) -> Bool {
  is_best_up_to(plan, word, start, plans, word.size)
}

// Whether the plan works, and is as cheap as any whose first syllable ends by `limit`.
spec fn is_best_up_to(
  plan: Plan?,
  word: [TypedLetter],
  start: Int,
  plans: [Plan?],
  limit: Int,
) -> Bool {
  (if plan is some(found) {
    is_read_at(found.first, word, start)
      and reaches_end(plans, start + found.first.letters.size)
      and 0 <= found.cost.0 <= found.cost.1 <= word.size - start
      and found.cost == cost_through(word, start, start + found.first.letters.size, plans)
  })
    and every first: Syllable {
      end = start + first.letters.size
      if end <= limit and is_read_at(first, word, start) and reaches_end(plans, end) {
        plan is some(best) and is_no_worse(best.cost, cost_through(word, start, end, plans))
      }
    }
}

spec fn are_best_plans(plans: [Plan?], word: [TypedLetter]) -> Bool {
  plans.size == word.size and every at in 0..word.size { is_best_plan(plans[at], word, at, plans) }
}

proof fn plans_divide(plans: [Plan?], word: [TypedLetter], start: Int) {
  require are_best_plans(plans, word), reaches_end(plans, start)
  decreases word.size - start
  claim is_division(planned(plans, start), word, start)
  claim cost_of(planned(plans, start), word, start) == planned_cost(plans, start)

  if start < word.size and plans[start] is some(plan) {
    plans_divide(plans, word, start + plan.first.letters.size)
  }
}

proof fn plans_beat(other: [Syllable], plans: [Plan?], word: [TypedLetter], start: Int) {
  require are_best_plans(plans, word), is_division(other, word, start)
  decreases other.size
  claim reaches_end(plans, start)
  claim is_no_worse(planned_cost(plans, start), cost_of(other, word, start))

  if other.first() is some(first) {
    plans_beat(other[1..], plans, word, start + first.letters.size)
  }
}

proof fn plans_are_best(plans: [Plan?], word: [TypedLetter]) {
  require are_best_plans(plans, word), word.size <= max_list_size
  claim can_divide(word) == reaches_end(plans, 0)
  claim if reaches_end(plans, 0) { is_best_division(planned(plans, 0), word) }

  if reaches_end(plans, 0) { plans_divide(plans, word, 0) }
  prove every other: List<Syllable> {
    if is_division(other, word, 0) {
      reaches_end(plans, 0) and is_no_worse(planned_cost(plans, 0), cost_of(other, word, 0))
    }
  } by {
    plans_beat(other, plans, word, 0)
  }
}
