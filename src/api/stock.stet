// The routes for each store's stock.
import error
import json { Json }
import server/http { Request, Response }
import server/verbs { Verbs }
import /src/access { Picker }
import /src/attribute { Name }
import /src/order { Line }
import /src/order_promises { bagged, counted }
import /src/product { Packs, Sku }
import /src/state { database, State, StoreAndSku }
import ./paging { Page, Wanted }
import ./stores

pub fn add_routes(edit router: http.Router<Text>) {
  router.read("GET /stores/:store/stock", list)

  // This is room for 10,000 counts of the longest SKUs.
  router.with(http.Options { max_body: 1 << 20 }, group => {
    group.write("PATCH /stores/:store/stock", count)
  })
}

data Entry is Json { sku: Text, packs: Int }

fn list(_: Picker, request: Request, store: Name, wanted: Wanted) -> Page<Entry> {
  database.read(request, state => {
    stores.check_store_open(state, store)
    rows = state.stock.all().under(store)
    paging.of(rows.page(wanted.from, wanted.limit, ((_, sku), packs) => Entry { sku, packs }))
  })
}

type PacksBySku = Map<Sku, Packs> where it.size <= 10_000, "can have at most 10,000 counts"
data Counts is Json { packs: PacksBySku }

// Saves all of the counts or none, and leaves the store's other products as they were.
fn count(picker: Picker, request: Request, store: Name, counts: Counts) -> Response {
  database.write(request, picker.caller, (state, _) => {
    stores.check_store_open(state, store)
    for sku, packs in counts.packs {
      if not state.products.has(sku) {
        fail error.with_field(error.bad_request("isn't a product"), "packs.{sku}")
      }

      state.stock.put((store, sku), packs)
    }

    http.empty(204)
  })
}

// Puts back the packs that a line `was` holding, and takes those that it holds `now`.
pub fn exchange(edit state: State, store: Str, was: Line, now: Line) {
  claim if succeeds {
    every key: StoreAndSku {
      moved = if key.0 == store { bagged(was, key.1) - bagged(now, key.1) } else { 0 }
      counted(state, key) == counted(old state, key) + moved
    }
  }

  if not state.stores.has(store) { panic("an open order keeps its store") }

  skus = Set.of(was.skus() + now.skus())
  if skus.any(sku => count_after(state, store, sku, was, now) < 0) {
    fail error.conflict("the store hasn't that many packs", code: "not_in_stock")
  }

  for sku in skus {
    invariant every key: StoreAndSku {
      is_done = key.0 == store and skus.has(key.1) and not _rest.has(key.1)
      moved = if is_done { bagged(was, key.1) - bagged(now, key.1) } else { 0 }
      counted(state, key) == counted(old state, key) + moved
    }

    if was.packs_of(sku) == now.packs_of(sku) { continue }
    if not state.products.has(sku) { panic("an open order keeps its products") }

    packs = Packs.of(count_after(state, store, sku, was, now))
      else fail error.conflict("a count would be over its limit", code: "count_too_high")
    state.stock.put((store, sku), packs)
  }
}

fn count_after(state: State, store: Str, sku: Str, was: Line, now: Line) -> Int {
  was.packs_of(sku) - now.packs_of(sku) + (state.stock.get((store, sku)) else 0)
}
