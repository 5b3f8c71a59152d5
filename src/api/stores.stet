// The routes that open, close and list stores.
import error
import json { Json }
import server/http { Request, Response }
import server/rules
import server/verbs { Verbs }
import /src/access { Manager, Picker }
import /src/attribute { Name }
import /src/state { database, State }
import ./paging { Page, Wanted }

pub fn add_routes(edit router: http.Router<Text>) {
  router.read("GET /stores", list)
  router.write("PUT /stores/:store", open)

  // Its counts go in the same change, and the usual limit has time for fewer than 100,000.
  router.with(http.Options { cpu: 20s }, group => { group.write("DELETE /stores/:store", close) })
}

// A mistyped store gets 404, so that it isn't mistaken for one with empty shelves.
pub fn check_store_open(state: State, store: Str) {
  if not state.stores.has(store) { fail error.not_found("there's no such store") }
}

data Entry is Json { id: Text }

fn list(_: Picker, request: Request, wanted: Wanted) -> Page<Entry> {
  database.read(request, state => {
    paging.of(state.stores.all().page(wanted.from, wanted.limit, (id, _) => Entry { id }))
  })
}

fn open(manager: Manager, request: Request, store: Name) -> Response {
  database.write(request, manager.caller, (state, _) => {
    state.stores.put(store, ())
    http.empty(204)
  })
}

fn close(manager: Manager, request: Request, store: Name) -> Response {
  database.write(request, manager.caller, (state, _) => {
    check_store_open(state, store)
    if state.orders.count_by(it => it.open_at, store) > 0 {
      fail error.conflict("the store has an open order", code: "in_use")
    }

    state.stores.remove(store)
    _ = state.stock.remove_range(:under(store))
    http.empty(204)
  })
}

// Data from before managers opened stores has counts, and no list of stores. Closing a store
// deletes its counts, so this never reopens one.
pub fn open_those_with_counts() {
  for batch in unlisted(database.state()).chunks(10_000) {
    database.change(rules.no_caller(), (state, _) => {
      for store in batch { state.stores.put(store, ()) }
    })
  }
}

fn unlisted(state: State) -> List<Text> {
  var found = Set<Text>()
  for row in state.stock.all() {
    (store, _) = row.key()
    if not state.stores.has(store) { found.add(store) }
  }

  found.into_list()
}
