// The lemmas that the search's claims rest on. Nothing here runs.
part of search

proof fn order_is_total(a: Basket, b: Basket, c: Basket, wanted: Int) {
  claim not (is_ahead(a, c, wanted) and is_ahead(c, a, wanted))
  claim if is_ahead(a, b, wanted) { is_ahead(a, c, wanted) or is_ahead(c, b, wanted) }
}

spec data Insertion { before: [Basket], after: [Basket], new: Basket, place: Int }

// `after` is `before` with the new basket in its place in the order, and cut to the limit.
spec fn Insertion.is_right(self, limit: Int, wanted: Int) -> Bool {
  Insertion { before, after, new, place } = self
  0 <= place <= before.size <= limit
    and after.size == min(before.size + 1, limit)
    and every i, kept in after {
      identical(kept, if i < place { before[i] } else if i == place { new } else { before[i - 1] })
    }
    and is_in_order(before, wanted)
    and every i in 0..place { not is_ahead(new, before[i], wanted) }
    and every i in place..before.size { not is_ahead(before[i], new, wanted) }
}

proof fn new_is_accounted_for(step: Insertion, limit: Int, wanted: Int) {
  require step.is_right(limit, wanted)
  claim accounts_for(step.after, limit, standing(step.new, wanted), wanted)
}

proof fn stays_accounted_for(other: Standing, step: Insertion, limit: Int, wanted: Int) {
  require step.is_right(limit, wanted)
  claim if accounts_for(step.before, limit, other, wanted) {
    accounts_for(step.after, limit, other, wanted)
  }
}

proof fn keeping_loses_nothing(
  tried: [Frozen<Candidate>],
  step: Insertion,
  need: Need,
  limit: Int,
) {
  require step.is_right(limit, need.amount)
  require every candidate in tried { is_ranked_alone(candidate, step.before, need, limit) }
  claim every candidate in tried { is_ranked_alone(candidate, step.after, need, limit) } by {
    prove every count: Int {
      if need.allows_count(candidate, count) {
        accounts_for(step.after, limit, alone(candidate, count, need), need.amount)
      }
    } by {
      stays_accounted_for(alone(candidate, count, need), step, limit, need.amount)
    }
  }

  claim accounts_for(step.after, limit, standing(step.new, need.amount), need.amount)

  new_is_accounted_for(step, limit, need.amount)
}

proof fn best_count_stands_for_all(
  candidate: Frozen<Candidate>,
  basket: Basket,
  best: [Basket],
  need: Need,
  limit: Int,
) {
  require basket.portions.size == 1 and identical(basket.portions[0].candidate, candidate)
  require promises.adds_up(basket)
  require every other: Int {
    if need.allows_count(candidate, other) { need.is_as_good(candidate, basket.packs, other) }
  }

  require accounts_for(best, limit, standing(basket, need.amount), need.amount)
  claim is_ranked_alone(candidate, best, need, limit)

  prove standing(basket, need.amount) == alone(candidate, basket.packs, need)
}
