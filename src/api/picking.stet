// The routes that a picker calls while filling an order.
import error
import json { Json }
import server/http { Request, Response }
import server/verbs { Verbs }
import /src/access { Picker }
import /src/attribute { Name }
import /src/order { Line, Order, Record }
import /src/product { Packs, Sku }
import /src/state { database, State }
import ./orders
import ./stock

pub fn add_routes(edit router: http.Router<Text>) {
  router.write("PUT /orders/:id/lines/:sku", record)
}

// Returns where the line is in the order, which has to be open.
fn find_line(order: Order, sku: Str) -> Int {
  at = order.lines.find_where(it => it.sku == sku) else fail error.not_found("there's no such line")
  orders.check_open(order)
  at
}

data Bag is Json { found: Packs }

fn record(picker: Picker, request: Request, id: Name, sku: Sku, bag: Bag) -> Response {
  database.write(request, picker.caller, (state, _) => {
    orders.reply(id, record_line(edit state, id, sku, bag))
  })
}

fn record_line(edit state: State, id: Name, sku: Sku, bag: Bag) -> Order {
  var order = error.found(state.orders.get(id))
  at = find_line(order, sku)
  line = Line { ..order.lines[at], record: record_of(state, order.lines[at], bag) }
  stock.exchange(edit state, order.store, order.lines[at], line)
  order.lines[at] = line
  state.orders.put(id, order)
  order
}

fn record_of(state: State, line: Line, bag: Bag) -> Record {
  if bag.found > line.quantity {
    fail error.with_field(error.bad_request("can't be over the quantity"), "found")
  }

  product = state.products.get(line.sku) else panic("an open order keeps its products")
  Record { found: bag.found, price_cents: bag.found * product.price_cents }
}
