// The route by which a picker records what's in the bag for an order's line.
import error
import json { Json }
import server/http { Request, Response }
import server/verbs { Verbs }
import /src/access { Picker }
import /src/answer { Suggestion }
import /src/attribute { Name }
import /src/judging { Chosen, Positive }
import /src/order { Line, Order, Record }
import /src/order_promises
import /src/packs { Quantity }
import /src/product { Packs, Sku }
import /src/promises
import /src/state { database, State }
import ./orders
import ./reply_promises
import ./situation { Situation }
import ./stock
import ./substitutes

pub fn add_routes(edit router: http.Router<Text>) {
  router.with(http.Options { accepts_null_as_empty: true }, group => {
    group.write("PUT /orders/:id/lines/:sku", record)
  })
}

pub type Picks = Map<Sku, Positive>
data Bag is Json { found: Packs, picks: Picks = Map() }

fn record(picker: Picker, request: Request, id: Name, sku: Sku, bag: Bag) -> Response {
  database.write(request, picker.caller, (state, _) => {
    orders.reply(id, record_line(edit state, picker, id, sku, bag))
  })
}

fn record_line(edit state: State, picker: Picker, id: Name, sku: Sku, bag: Bag) -> Order {
  claim if succeeds { order_promises.moves_packs_exactly(old state, state, id) }

  var order = error.found(state.orders.get(id))
  at = orders.find_open_line(order, sku)
  line = Line { ..order.lines[at], record: record_of(state, picker, order, order.lines[at], bag) }

  stock.exchange(edit state, order.store, order.lines[at], line)
  order.lines[at] = line
  state.orders.put(id, order)
  order
}

fn record_of(state: State, picker: Picker, order: Order, line: Line, bag: Bag) -> Record {
  claim if succeeds {
    result.found == bag.found
      and order_promises.is_rightly_recorded(state, order.store, order.customer, Line {
        ..line,
        record: result,
      })
  }

  if bag.found > line.quantity {
    fail error.with_field(error.bad_request("can't be over the quantity"), "found")
  }

  product = state.products.get(line.sku) else panic("an open order keeps its products")
  found_cents = bag.found * product.price_cents
  if bag.picks.is_empty() { return Record { found: bag.found, price_cents: found_cents } }

  shortfall = Quantity.of(line.quantity - bag.found)
    else fail error.with_field(error.bad_request("need a shortfall"), "picks")
  substitute = substitute_for(state, picker, order, line.sku, shortfall, bag.picks)
  Record {
    found: bag.found,
    price_cents: found_cents + substitute.price_cents,
    substitute: Frozen.of(substitute),
  }
}

pub fn substitute_for(
  state: State,
  picker: Picker,
  order: Order,
  ordered_sku: Str,
  shortfall: Quantity,
  picks: Picks,
) -> Suggestion {
  proved require not picks.is_empty()
  claim if succeeds {
    reply_promises.case_of(state, order.store, ordered_sku, order.customer, shortfall, [])
        is some(case)
      and case.allows_substitute(result)
      and promises.is_explained(result, answer.ordered_packs(case.missing), state.attributes)
  }

  // It has just the packs that the picker sent.
  claim if succeeds {
    result.picks.size == picks.size
      and every pick in result.picks { picks.get(pick.sku) == pick.packs }
  }

  var chosen = List<Chosen>()
  for sku, packs in picks {
    invariant judging.are_distinct(chosen) and chosen.size + _rest.size() == picks.size
    invariant every it in chosen {
      not _rest.has(it.sku)
        and picks.get(it.sku) == it.packs
        and identical(state.products.row(it.sku), some(it.product))
    }

    product = state.products.get(sku)
      else fail error.with_field(error.not_found("there's no such product"), "picks.{sku}")
    chosen.push(Chosen { sku, product, packs })
  }

  at_line = situation.look_up(
    state, picker, order.store, ordered_sku, order.customer, shortfall,
  ) catch _ {
    panic("an open order keeps its store, its products and its customer")
  }

  Situation { missing, category, restrictions, .. } = at_line

  // Every rule has the same refusal, so that it doesn't show a restriction.
  basket = judging.basket_of(category, restrictions, missing, chosen)
    else fail error.conflict("those picks can't stand in for what's missing", code: "not_allowed")
  ordered = answer.ordered_packs(missing)
  substitute = answer.suggest(basket, category, missing.product, ordered, state.attributes)
  proof substitutes.basket_carries_over(at_line.as_case(state), substitute, basket)

  substitute
}
