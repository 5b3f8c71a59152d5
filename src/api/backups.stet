// The routes by which a customer names a backup for a line of their order.
import error
import json { Json }
import server/http { Request, Response, SignedIn }
import server/saved_state { Tx }
import server/verbs { Verbs }
import /src/access
import /src/attribute { Name }
import /src/order { Order }
import /src/order_promises
import /src/product { Sku }
import /src/state { database, State }
import ./orders

pub fn add_routes(edit router: http.Router<Text>) {
  router.write("PUT /orders/:id/lines/:sku/backup", save)
  router.write("DELETE /orders/:id/lines/:sku/backup", remove)
}

data Backup is Json { sku: Sku }

fn save(caller: SignedIn<Text>, request: Request, id: Name, sku: Sku, backup: Backup) -> Response {
  database.write(request, caller, (state, tx) => {
    orders.reply(id, set_backup(edit state, tx, id, sku, backup.sku))
  })
}

fn remove(caller: SignedIn<Text>, request: Request, id: Name, sku: Sku) -> Response {
  database.write(request, caller, (state, tx) => {
    orders.reply(id, set_backup(edit state, tx, id, sku, none))
  })
}

// Whether the backup would do as a substitute is left until a picker asks.
fn set_backup(edit state: State, tx: Tx, id: Name, sku: Sku, backup: Sku?) -> Order {
  claim if succeeds {
    order_promises.sets_only_backup(old state, state, id, sku, backup)
  }

  claim if succeeds { order_promises.moves_packs_exactly(old state, state, id) }

  var order = error.found(state.orders.get(id))
  access.check_own_order(tx, order)
  at = orders.find_open_line(order, sku)
  if backup is some(named) {
    if named == sku {
      fail error.with_field(error.bad_request("can't be the line's own product"), "sku")
    }

    if not state.products.has(named) {
      fail error.with_field(error.not_found("there's no such product"), "sku")
    }
  }

  order.lines[at].backup = backup
  state.orders.put(id, order)
  order
}
