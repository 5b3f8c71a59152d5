// The lemmas that carry the ranking's claims over to the reply, and the proof that it keeps other
// customers' restrictions private. Nothing here runs.
part of substitutes

pub proof fn basket_carries_over(case: Case, suggestion: Suggestion, basket: Basket) {
  require answer.reports(suggestion, basket, case.category, case.missing.product)
  require promises.adds_up(basket) and basket.portions.size > 0
  require every portion in basket.portions {
    portion.candidate.closeness == case.closeness(portion.candidate.sku)
  }

  claim promises.picks_add_up(suggestion, basket.packs)
  claim case.standing(suggestion) == promises.standing(basket, promises.amount_of(case.missing))
  claim case.shows_closeness(suggestion)

  prove identical(suggestion.picks.map(it => it.sku), basket.portions.map(it => it.candidate.sku))
  prove suggestion.picks.map(it => case.closeness(it.sku))
    == basket.portions.map(it => it.candidate.closeness)
}

proof fn singles_carry_over(
  case: Case,
  listed: [Suggestion],
  baskets: [Basket],
  shelves: [Shelf],
  limit: Int,
) {
  require listed.size == baskets.size and every i, it in listed {
    case.standing(it) == promises.standing(baskets[i], promises.amount_of(case.missing))
  }

  require every sku: Text {
    if case.suitable_shelf(sku) is some(shelf) {
      any it in shelves { identical(it, shelf) }
    }
  }

  require promises.has_every_single(
    baskets, limit, shelves, case.category, case.restrictions, case.missing,
  )
  claim case.has_every_single(listed, limit)
}

// The store's answer, and the usual answer and the backup for a line.
type Outcome = replied(Answer, Answer, Suggestion?) | refused(error.Error)

fn outcome_of(
  state: State,
  picker: Picker,
  store: Name,
  question: Question,
  put_back: [Pick],
  backup: Str,
) -> Outcome {
  Question { sku, customer, quantity, limit } = question
  {
    at_line = situation.look_up(state, picker, store, sku, customer, quantity, put_back)
    Outcome.replied(
      answer_from(state, picker, store, question),
      usual_answer(state, at_line, limit),
      suggest_alone(state, at_line, backup),
    )
  } catch refusal {
    :refused(refusal)
  }
}

// Saving, changing or deleting one customer's restrictions makes no difference to the reply about
// another customer, to the suggestion of their backup, or to a refusal.
pub fn keeps_customers_apart(
  edit state: State,
  picker: Picker,
  store: Name,
  question: Question,
  put_back: [Pick],
  backup: Str,
  other_id: Str,
  their_record: Private<Customer>?,
) -> ProofOnly<Bool> fails nothing {
  claim result

  if other_id == question.customer { return proof_only(true) }
  before = outcome_of(state, picker, store, question, put_back, backup)
  if their_record is some(record) {
    state.customers.put(other_id, record)
  } else {
    state.customers.remove(other_id)
  }

  after = outcome_of(state, picker, store, question, put_back, backup)
  proof_only(identical(before, after))
}
