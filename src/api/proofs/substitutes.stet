// The lemmas that carry the ranking's claims over to the reply. Nothing here runs.
part of substitutes

proof fn basket_carries_over(case: Case, suggestion: Suggestion, basket: Basket) {
  require answer.reports(suggestion, basket, case.category, case.missing.product)
  require promises.adds_up(basket) and basket.lines.size > 0
  require every line in basket.lines {
    line.candidate.closeness == case.closeness(line.candidate.sku)
  }

  claim promises.picks_add_up(suggestion, basket.packs)
  claim case.standing(suggestion) == promises.standing(basket, promises.amount_of(case.missing))
  claim case.shows_closeness(suggestion)

  prove identical(suggestion.picks.map(it => it.sku), basket.lines.map(it => it.candidate.sku))
  prove suggestion.picks.map(it => case.closeness(it.sku))
    == basket.lines.map(it => it.candidate.closeness)
}

proof fn singles_carry_over(
  case: Case,
  listed: [Suggestion],
  baskets: [Basket],
  shelves: [Shelf],
  limit: Int,
) {
  require listed.size == baskets.size and every i, it in listed {
    case.standing(it) == promises.standing(baskets[i], promises.amount_of(case.missing))
  }

  require every sku: Text {
    if case.suitable_shelf(sku) is some(shelf) {
      any it in shelves { identical(it, shelf) }
    }
  }

  require promises.has_every_single(
    baskets, limit, shelves, case.category, case.restrictions, case.missing,
  )
  claim case.has_every_single(listed, limit)
}
