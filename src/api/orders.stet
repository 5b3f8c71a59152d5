// The routes that place, read and cancel orders.
import error
import json { Json }
import server/http { Request, Response, SignedIn }
import server/verbs { Verbs }
import /src/access { Manager, Picker, Role }
import /src/answer { Suggestion }
import /src/attribute { Name }
import /src/order { Line, Order, PlacedValues, Status }
import /src/order_promises { bagged, counted }
import /src/packs { Quantity }
import /src/product { Sku }
import /src/state { database, State, StoreAndSku }
import ./paging { Page, Wanted }
import ./stock
import ./stores

pub fn add_routes(edit router: http.Router<Text>) {
  router.read("GET /orders/:id", show)
  router.read("GET /me/orders", list_own)
  router.read("GET /stores/:store/orders", list_open)
  router.write("PUT /orders/:id", place)
  router.write("DELETE /orders/:id", cancel)
}

fn check_not_finished(order: Order) {
  if order.status is :finished {
    fail error.conflict("the order is finished", code: "finished")
  }
}

// Returns where the line is in the order, which has to be open.
pub fn find_open_line(order: Order, sku: Str) -> Int {
  at = order.lines.find_where(it => it.sku == sku) else fail error.not_found("there's no such line")
  check_not_finished(order)
  at
}

// These are apart from the stored types, so that a new stored field isn't sent by accident.
data Entry is Json {
  id: Text,
  store: Text,
  customer: Text,
  status: Status,
  total_cents: Int,
  lines: List<LineEntry>,
}

data LineEntry {
  sku: Text,
  name: Text,
  quantity: Int,
  backup: Text?,
  found: Int?,
  price_cents: Int?,
  substitute: Frozen<Suggestion>?,
}

fn entry(id: Str, order: Order) -> Entry {
  Order { store, customer, status, .. } = order
  lines = order.lines.map(line => {
    Line { sku, name, quantity, record, backup } = line
    LineEntry {
      sku,
      name,
      quantity,
      backup,
      found: record?.found,
      price_cents: record?.price_cents,
      substitute: record?.substitute,
    }
  })

  Entry { id, store, customer, status, total_cents: order.total_cents(), lines }
}

pub fn reply(id: Str, order: Order) -> Response { http.json_of(200, entry(id, order)) }

fn show(caller: SignedIn<Text>, request: Request, id: Name) -> Entry {
  database.read(request, state => entry_for(state, caller, id))
}

// Someone else's order gets the same 404 as one that doesn't exist.
fn entry_for(state: State, caller: SignedIn<Text>, id: Name) -> Entry {
  claim succeeds
    == (state.orders.row(id) is some(saved)
      and (caller.role >= Role.picker.level or saved.customer == caller.id))
  claim if succeeds {
    caller.role >= Role.picker.level or result.customer == caller.id
  }

  order = error.found(state.orders.get(id))
  if not access.may_see_order(caller, order) { fail error.not_found() }
  entry(id, order)
}

fn list_own(caller: SignedIn<Text>, request: Request, wanted: Wanted) -> Page<Entry> {
  database.read(request, state => {
    rows = state.orders.all_with_key(it => it.customer, caller.id)
    paging.of(rows.page(wanted.from, wanted.limit, (id, order) => entry(id, order)))
  })
}

fn list_open(_: Picker, request: Request, store: Name, wanted: Wanted) -> Page<Entry> {
  database.read(request, state => {
    stores.check_store_open(state, store)
    rows = state.orders.all_with_key(it => it.open_at, store)
    paging.of(rows.page(wanted.from, wanted.limit, (id, order) => entry(id, order)))
  })
}

type Quantities = Map<Sku, Quantity> where 1 <= it.size <= 200, "must have 1 to 200 lines"
data Placement is Json { store: Name, customer: Text, lines: Quantities }

fn place(manager: Manager, request: Request, id: Name, sent: Placement) -> Response {
  database.write(request, manager.caller, (state, _) => {
    if state.orders.get(id) is some(placed) {
      if not sent.is_repeat_of(placed) {
        fail error.conflict("a different order has that id", code: "id_taken")
      }

      return reply(id, placed)
    }

    order = new_order(state, sent)
    state.placed_values.put(id, values_of(state, order))
    state.orders.insert(id, order)
    reply(id, order)
  })
}

fn Placement.is_repeat_of(self, order: Order) -> Bool {
  @store == order.store
    and @customer == order.customer
    and @lines.size == order.lines.size
    and order.lines.all(line => @lines.get(line.sku) == line.quantity)
}

fn new_order(state: State, sent: Placement) -> Order {
  claim if succeeds {
    every line in result.lines { line.record is none and line.backup is none }
  }

  stores.check_store_open(state, sent.store)
  if not state.customers.has(sent.customer) { fail error.not_found("there's no such customer") }

  var lines = List<Line>()
  for sku, quantity in sent.lines {
    product = state.products.get(sku)
      else fail error.with_field(error.not_found("there's no such product"), "lines.{sku}")
    lines.push(Line { sku, name: product.name, quantity })
  }

  lines.sort_by(line => line.sku[..])
  Order { store: sent.store, customer: sent.customer, lines }
}

fn values_of(state: State, order: Order) -> PlacedValues {
  claim order_promises.are_values_of(result, state, order)

  var placed = PlacedValues { by_sku: Map() }
  for line in order.lines {
    product = state.products.get(line.sku) else panic("an open order keeps its products")
    placed.by_sku[line.sku] = product.attributes
  }

  placed
}

fn cancel(manager: Manager, request: Request, id: Name) -> Response {
  database.write(request, manager.caller, (state, _) => {
    cancel_order(edit state, id)
    http.empty(204)
  })
}

fn cancel_order(edit state: State, id: Name) {
  claim if succeeds { order_promises.moves_packs_exactly(old state, state, id) }

  order = error.found(state.orders.get(id))
  check_not_finished(order)
  for at, line in order.lines {
    invariant every key: StoreAndSku {
      returned = if key.0 == order.store {
        order.lines[..at].sum(it => bagged(it, key.1))
      } else {
        0
      }

      counted(state, key) == counted(old state, key) + returned
    }

    stock.exchange(edit state, order.store, line, Line { ..line, record: none })
  }

  state.orders.remove(id)
  state.placed_values.remove(id)
}
