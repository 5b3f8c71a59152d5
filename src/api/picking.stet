// The routes that a picker calls while filling an order.
import error
import json { Json }
import server/http { Request, Response }
import server/verbs { Verbs }
import /src/access { Picker }
import /src/answer { LineAnswer, Suggestion }
import /src/attribute { Name }
import /src/judging { Chosen, Positive }
import /src/order { Line, Order, PlacedValues, Record }
import /src/order_promises
import /src/packs { Quantity }
import /src/product { Packs, Sku }
import /src/promises
import /src/restriction { Restriction }
import /src/screening
import /src/search { Limit }
import /src/state { database, State }
import ./orders
import ./reply_promises
import ./situation { Situation }
import ./stock
import ./substitutes

pub fn add_routes(edit router: http.Router<Text>) {
  router.read("POST /orders/:id/lines/:sku/substitutes", ask)
  router.with(http.Options { accepts_null_as_empty: true }, group => {
    group.write("PUT /orders/:id/lines/:sku", record)
  })

  router.write("POST /orders/:id/finish", finish)
}

pub data LineQuestion is Json { found: Packs = 0, limit: Limit = 5 }

fn ask(
  picker: Picker,
  request: Request,
  id: Name,
  sku: Sku,
  body: http.Later<LineQuestion>,
) -> LineAnswer {
  asked = if request.has_body() { body.read() } else { LineQuestion {} }
  database.read(request, state => answer_for_line(state, picker, id, sku, asked))
}

pub fn answer_for_line(
  state: State,
  picker: Picker,
  id: Name,
  sku: Sku,
  asked: LineQuestion,
) -> LineAnswer {
  spec line_case = reply_promises.case_of_line(state, id, sku, asked.found)
  spec named_backup = reply_promises.line_of(state, id, sku)?.backup

  // Whatever the customer has named, the picker is only offered what keeps every rule.
  claim if succeeds {
    line_case is some(case)
      and promises.describes_missing(result.ordered, case.missing)
      and every it in result.suggestions { case.allows_offer(it.suggestion.value, result.ordered) }
  }

  // A backup that would do is first, in its best number of packs.
  claim if succeeds and named_backup is some(its_sku) {
    line_case is some(case)
      and case.has_best_count(promises.marked_first(result.suggestions), its_sku)
  }

  // Apart from that, it's the usual answer to the line's question.
  claim if succeeds {
    any substitutes.usual_answer(rows, its_situation, limit) returned ranked {
      identical(line_case, some(its_situation.as_case(rows)))
        and limit == asked.limit
        and (promises.lists_unmarked(result.suggestions, ranked.suggestions)
          or (named_backup is some(its_sku)
            and promises.puts_first(result.suggestions, its_sku, ranked.suggestions, asked.limit)))
    }
  }

  order = error.found(state.orders.get(id))
  line = order.lines[orders.find_open_line(order, sku)]
  quantity = Quantity.of(line.quantity - asked.found)
    else fail error.with_field(error.bad_request("must be below the quantity"), "found")

  // The ordered product is never offered, so the packs that were found make no difference.
  at_line =
    situation.look_up(state, picker, order.store, sku, order.customer, quantity, line.picks())
  usual = substitutes.usual_answer(state, at_line, asked.limit)
  backup = if line.backup is some(named) {
    substitutes.suggest_alone(state, at_line, named)
  } else {
    none
  }

  answer.with_backup_first(usual, backup, asked.limit)
}

pub type Picks = Map<Sku, Positive>
data Bag is Json { found: Packs, picks: Picks = Map() }

fn record(picker: Picker, request: Request, id: Name, sku: Sku, bag: Bag) -> Response {
  database.write(request, picker.caller, (state, _) => {
    orders.reply(id, record_line(edit state, picker, id, sku, bag))
  })
}

fn record_line(edit state: State, picker: Picker, id: Name, sku: Sku, bag: Bag) -> Order {
  claim if succeeds { order_promises.moves_packs_exactly(old state, state, id) }

  var order = error.found(state.orders.get(id))
  at = orders.find_open_line(order, sku)
  line = Line { ..order.lines[at], record: record_of(state, picker, order, order.lines[at], bag) }

  stock.exchange(edit state, order.store, order.lines[at], line)
  order.lines[at] = line
  state.orders.put(id, order)
  order
}

fn record_of(state: State, picker: Picker, order: Order, line: Line, bag: Bag) -> Record {
  claim if succeeds {
    result.found == bag.found
      and order_promises.is_rightly_recorded(state, order.store, order.customer, Line {
        ..line,
        record: result,
      })
  }

  if bag.found > line.quantity {
    fail error.with_field(error.bad_request("can't be over the quantity"), "found")
  }

  product = state.products.get(line.sku) else panic("an open order keeps its products")
  found_cents = bag.found * product.price_cents
  if bag.picks.is_empty() { return Record { found: bag.found, price_cents: found_cents } }

  shortfall = Quantity.of(line.quantity - bag.found)
    else fail error.with_field(error.bad_request("need a shortfall"), "picks")
  substitute = substitute_for(state, picker, order, line.sku, shortfall, bag.picks)
  Record {
    found: bag.found,
    price_cents: found_cents + substitute.price_cents,
    substitute: Frozen.of(substitute),
  }
}

pub fn substitute_for(
  state: State,
  picker: Picker,
  order: Order,
  ordered_sku: Str,
  shortfall: Quantity,
  picks: Picks,
) -> Suggestion {
  proved require not picks.is_empty()
  claim if succeeds {
    reply_promises.case_of(state, order.store, ordered_sku, order.customer, shortfall, [])
        is some(case)
      and case.allows_substitute(result)
      and promises.is_explained(result, answer.ordered_packs(case.missing), state.attributes)
  }

  // It has just the packs that the picker sent.
  claim if succeeds {
    result.picks.size == picks.size
      and every pick in result.picks { picks.get(pick.sku) == pick.packs }
  }

  var chosen = List<Chosen>()
  for sku, packs in picks {
    invariant judging.are_distinct(chosen) and chosen.size + _rest.size() == picks.size
    invariant every it in chosen {
      not _rest.has(it.sku)
        and picks.get(it.sku) == it.packs
        and identical(state.products.row(it.sku), some(it.product))
    }

    product = state.products.get(sku)
      else fail error.with_field(error.not_found("there's no such product"), "picks.{sku}")
    chosen.push(Chosen { sku, product, packs })
  }

  at_line = situation.look_up(
    state, picker, order.store, ordered_sku, order.customer, shortfall,
  ) catch _ {
    panic("an open order keeps its store, its products and its customer")
  }

  Situation { missing, category, restrictions, .. } = at_line

  // Every rule has the same refusal, so that it doesn't show a restriction.
  basket = judging.basket_of(category, restrictions, missing, chosen)
    else fail error.conflict("those picks can't stand in for what's missing", code: "not_allowed")
  ordered = answer.ordered_packs(missing)
  substitute = answer.suggest(basket, category, missing.product, ordered, state.attributes)
  proof substitutes.basket_carries_over(at_line.as_case(state), substitute, basket)

  substitute
}

fn finish(picker: Picker, request: Request, id: Name) -> Response {
  database.write(request, picker.caller, (state, _) => {
    orders.reply(id, finish_order(edit state, picker, id))
  })
}

fn finish_order(edit state: State, picker: Picker, id: Name) -> Order {
  var order = error.found(state.orders.get(id))
  if order.status is :finished { return order }

  check_ready(state, picker, order, state.placed_values.get(id))
  order.status = :finished
  state.orders.put(id, order)
  state.placed_values.remove(id)
  order
}

// Names the first line that keeps the order from being finished. Its picks were allowed when they
// were recorded, but the restrictions or the products may have changed since.
pub fn check_ready(state: State, picker: Picker, order: Order, placed: PlacedValues?) {
  claim succeeds == every line in order.lines {
    order_promises.is_ready(state, order.customer, line)
      and not order_promises.is_corrected(state, order.customer, placed, line)
  }

  stored = state.customers.get(order.customer) else panic("an order's customer exists")
  restrictions = access.restrictions_to_apply(picker, stored)
  for line in order.lines {
    field = "lines.{line.sku}"
    recorded = line.record else fail error.with_field(
      error.conflict("hasn't been recorded", code: "not_recorded"),
      field,
    )

    if recorded.found > 0 and was_corrected(state, restrictions, placed, line.sku) {
      changed = error.conflict("has changed since it was ordered", code: "product_changed")
      fail error.with_field(changed, field)
    }

    if line.picks().any(pick => is_ruled_out(state, restrictions, pick.sku)) {
      fail error.with_field(error.conflict("needs another substitute", code: "not_allowed"), field)
    }
  }
}

fn was_corrected(
  state: State,
  restrictions: [Restriction],
  placed: PlacedValues?,
  sku: Str,
) -> Bool {
  values = placed else return false
  earlier = values.by_sku.get(sku) else panic("an order is placed with each line's values")
  product = state.products.get(sku) else panic("an open order keeps its products")
  screening.newly_breaks(restrictions, earlier, product)
}

fn is_ruled_out(state: State, restrictions: [Restriction], sku: Str) -> Bool {
  product = state.products.get(sku) else panic("an open order keeps its products")
  screening.customer_objection(restrictions, product) is not none
}
