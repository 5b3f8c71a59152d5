// The route by which a picker finishes an order.
import error
import server/http { Request, Response }
import server/verbs { Verbs }
import /src/access { Picker }
import /src/attribute { Name }
import /src/order { Order, PlacedValues }
import /src/order_promises
import /src/restriction { Restriction }
import /src/screening
import /src/state { database, State }
import ./orders

pub fn add_routes(edit router: http.Router<Text>) {
  router.write("POST /orders/:id/finish", finish)
}

fn finish(picker: Picker, request: Request, id: Name) -> Response {
  database.write(request, picker.caller, (state, _) => {
    orders.reply(id, finish_order(edit state, picker, id))
  })
}

fn finish_order(edit state: State, picker: Picker, id: Name) -> Order {
  var order = error.found(state.orders.get(id))
  if order.status is :finished { return order }

  check_ready(state, picker, order, state.placed_values.get(id))
  order.status = :finished
  state.orders.put(id, order)
  state.placed_values.remove(id)
  order
}

// Names the first line that keeps the order from being finished. Its picks were allowed when they
// were recorded, but the restrictions or the products may have changed since.
pub fn check_ready(state: State, picker: Picker, order: Order, placed: PlacedValues?) {
  claim succeeds == every line in order.lines {
    order_promises.is_ready(state, order.customer, line)
      and not order_promises.is_corrected(state, order.customer, placed, line)
  }

  stored = state.customers.get(order.customer) else panic("an order's customer exists")
  restrictions = access.restrictions_to_apply(picker, stored)
  for line in order.lines {
    field = "lines.{line.sku}"
    recorded = line.record else fail error.with_field(
      error.conflict("hasn't been recorded", code: "not_recorded"),
      field,
    )

    if recorded.found > 0 and was_corrected(state, restrictions, placed, line.sku) {
      changed = error.conflict("has changed since it was ordered", code: "product_changed")
      fail error.with_field(changed, field)
    }

    if line.picks().any(pick => is_ruled_out(state, restrictions, pick.sku)) {
      fail error.with_field(error.conflict("needs another substitute", code: "not_allowed"), field)
    }
  }
}

fn was_corrected(
  state: State,
  restrictions: [Restriction],
  placed: PlacedValues?,
  sku: Str,
) -> Bool {
  values = placed else return false
  earlier = values.by_sku.get(sku) else panic("an order is placed with each line's values")
  product = state.products.get(sku) else panic("an open order keeps its products")
  screening.newly_breaks(restrictions, earlier, product)
}

fn is_ruled_out(state: State, restrictions: [Restriction], sku: Str) -> Bool {
  product = state.products.get(sku) else panic("an open order keeps its products")
  screening.customer_objection(restrictions, product) is not none
}
