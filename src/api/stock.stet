// The routes for each store's stock.
import error
import json { Json }
import server/http { Request, Response }
import server/verbs { Verbs }
import /src/access { Picker }
import /src/attribute { Name }
import /src/product { Packs, Sku }
import /src/state { database }
import ./paging { Page, Wanted }
import ./stores

pub fn add_routes(edit router: http.Router<Text>) {
  router.read("GET /stores/:store/stock", list)

  // This is room for 10,000 counts of the longest SKUs.
  router.with(http.Options { max_body: 1 << 20 }, group => {
    group.write("PATCH /stores/:store/stock", count)
  })
}

data Entry is Json { sku: Text, packs: Int }

fn list(_: Picker, request: Request, store: Name, wanted: Wanted) -> Page<Entry> {
  database.read(request, state => {
    stores.check_open(state, store)
    rows = state.stock.all().under(store)
    paging.of(rows.page(wanted.from, wanted.limit, ((_, sku), packs) => Entry { sku, packs }))
  })
}

type PacksBySku = Map<Sku, Packs> where it.size <= 10_000, "can have at most 10,000 counts"
data Counts is Json { packs: PacksBySku }

// Saves all of the counts or none, and leaves the store's other products as they were.
fn count(picker: Picker, request: Request, store: Name, counts: Counts) -> Response {
  database.write(request, picker.caller, (state, _) => {
    stores.check_open(state, store)
    for sku, packs in counts.packs {
      if not state.products.has(sku) {
        fail error.with_field(error.bad_request("isn't a product"), "packs.{sku}")
      }

      state.stock.put((store, sku), packs)
    }

    http.empty(204)
  })
}
