// The route that a picker calls at an empty shelf.
part proofs/substitutes

import error
import json { Json }
import server/http { Request }
import server/private_rows { Private }
import server/saved_state
import server/verbs { Verbs }
import /src/access { Picker }
import /src/answer { Answer, Pick, Suggestion }
import /src/attribute { Name }
import /src/order
import /src/packs { Basket, Quantity }
import /src/product { Sku }
import /src/promises
import /src/ranking { Shelf }
import /src/search { Limit }
import /src/state { Customer, database, State }
import /src/stock_promises
import ./reply_promises { Case }
import ./situation { Situation }

pub fn add_routes(edit router: http.Router<Text>) {
  // It saves nothing, but it's a POST, which keeps the customer's id out of URLs and their logs.
  router.read("POST /stores/:store/substitutes", suggest)
}

// `customer` has no default, so that leaving it out can't skip someone's restrictions.
data Question { sku: Sku, customer: Text, quantity: Quantity = 1, limit: Limit = 5 }
Question is Json

fn suggest(picker: Picker, request: Request, store: Name, question: Question) -> Answer {
  // The reply is the proved answer, to this question about this store.
  claim if succeeds {
    any answer_from(_, _, its_store, its_question) returned reply {
      its_store == store and its_question == question and identical(reply, result)
    }
  }

  // It's worked out from the saved rows.
  claim before answer_from(rows, _, _, _) {
    any saved_state.Store<State>.state returned saved { identical(saved.value, rows) }
  }

  // Only the proved answer can refuse, or the store if it's too busy.
  claim if fails { saved_state.Database.read failed }

  database.read(request, state => {
    claim if fails { answer_from failed }

    answer_from(state, picker, store, question)
  })
}

fn answer_from(state: State, picker: Picker, store: Name, question: Question) -> Answer {
  spec asked =
    reply_promises.case_of(state, store, question.sku, question.customer, question.quantity, [])
  claim if succeeds {
    asked is some(case) and case.allows_answer(result, question.limit)
  }

  // It's only refused for a store that isn't open, or a product or a customer that doesn't exist.
  claim succeeds == (asked is not none and stock_promises.is_store_open(state, store))

  Question { sku, customer, quantity, limit } = question
  usual_answer(state, situation.look_up(state, picker, store, sku, customer, quantity), limit)
}

// Ranks all that the store has in the missing product's category.
pub fn usual_answer(state: State, situation: Situation, limit: Limit) -> Answer {
  spec case = situation.as_case(state)
  claim case.allows_answer(result, limit)

  Situation { store, missing, category, restrictions, put_back } = situation
  shelves = stocked_shelves(state, store, missing.product.category, put_back)
  ranked = ranking.rank(category, restrictions, missing, shelves, limit)
  reply = answer.of(state.attributes, category, missing, ranked)
  prove every i, suggestion in reply.suggestions {
    promises.picks_add_up(suggestion, ranked.baskets[i].packs)
      and case.standing(suggestion)
        == promises.standing(ranked.baskets[i], promises.amount_of(missing))
      and case.shows_closeness(suggestion)
  } by {
    basket_carries_over(case, suggestion, ranked.baskets[i])
  }

  proof singles_carry_over(case, reply.suggestions, ranked.baskets, shelves, limit)

  reply
}

// Returns the suggestion of this product alone, however low it ranks, or none if it wouldn't be
// offered.
pub fn suggest_alone(state: State, situation: Situation, sku: Str) -> Suggestion? {
  spec case = situation.as_case(state)
  claim if result is some(it) {
    promises.is_alone(it, sku) and case.allows_offer(it, answer.ordered_packs(case.missing))
  }

  claim case.has_best_count(result, sku)

  Situation { store, missing, category, restrictions, put_back } = situation
  offered = try state.products.get(sku)
  if offered.category != missing.product.category { return none }

  shelf = Shelf { sku, product: offered, stock: try Size.of(packs_at(state, store, sku, put_back)) }
  ranked = ranking.rank(category, restrictions, missing, [shelf], 1)
  basket = try ranked.baskets.first()
  ordered = answer.ordered_packs(missing)
  alone = answer.suggest(basket, category, missing.product, ordered, state.attributes)
  prove basket.portions[0].candidate.sku == sku
  prove basket.portions.size == 1 by {
    prove if basket.portions.size > 1 { basket.portions[1].candidate.sku == sku }
  }

  proof basket_carries_over(case, alone, basket)

  alone
}

// A product that the store has never counted isn't in stock.
fn packs_at(state: State, store: Str, sku: Str, put_back: [Pick]) -> Int {
  order.packs_among(put_back, sku) + (state.stock.get((store, sku)) else 0)
}

fn stocked_shelves(state: State, store: Str, category: Str, put_back: [Pick]) -> List<Shelf> {
  claim promises.lists_each_once(result)
  claim every shelf in result {
    identical(state.products.row(shelf.sku), some(shelf.product))
      and shelf.product.category == category
      and reply_promises.available(state, store, shelf.sku, put_back) == shelf.stock
  }

  claim every sku: Text {
    if state.products.row(sku) is some(product)
        and product.category == category
        and reply_promises.available(state, store, sku, put_back) > 0 {
      any shelf in result { shelf.sku == sku }
    }
  }

  var shelves = List<Shelf>()
  for row in state.products.all_with_key(it => it.category, category) {
    sku = row.key()
    packs = packs_at(state, store, sku, put_back)
    if packs > 0 {
      shelves.push(Shelf { sku, product: row.value(), stock: Size(packs) })
    }
  }

  shelves
}
