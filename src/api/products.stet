// The routes for products.
import error
import format { Flat }
import json { Json }
import server/http { Request, Response, SignedIn }
import server/verbs { Verbs }
import /src/access { Manager }
import /src/attribute { Name }
import /src/dictionary
import /src/product { DeletedProduct, max_earlier_categories, Product, Sku }
import /src/state { database, State }
import ./attributes
import ./categories
import ./paging { Page, Wanted }
import ./tags

pub fn add_routes(edit router: http.Router<Text>) {
  router.read("GET /categories/:id/products", list)
  router.read("GET /products/:sku", show)
  router.write("DELETE /products/:sku", delete)

  // allow(mass-assignment): a manager sets the whole product
  router.write("PUT /products/:sku", save)
}

data Entry is Json { sku: Text, product: Flat<Product> }

fn list(_: SignedIn<Text>, request: Request, id: Name, wanted: Wanted) -> Page<Entry> {
  database.read(request, state => {
    if not state.categories.has(id) { fail error.not_found() }
    rows = state.products.all_with_key(it => it.category, id)
    paging.of(rows.page(wanted.from, wanted.limit, (sku, product) => {
      Entry { sku, product: Flat(product) }
    }))
  })
}

fn show(_: SignedIn<Text>, sku: Sku) -> Response {
  tags.reply(error.found(database.state().products.get(sku)))
}

fn save(manager: Manager, request: Request, sku: Sku, sent: Product) -> Response {
  database.write(request, manager.caller, (state, _) => {
    current = state.products.get(sku)
    tags.check(request, current)
    been_in = current?.categories() else state.deleted_products.get(sku)?.categories else []
    product = sent.with_history(been_in)
    categories.check_exists(state, product.category, "category")
    check_values(state, product)
    if product.earlier().size > max_earlier_categories {
      fail error.with_field(error.bad_request("can have at most 100 names"), "earlier_categories")
    }

    if current is none {
      taken = state.products.all_with_key(it => it.lower_sku, sku.lower_ascii()).keys()
      if not taken.is_empty() { return sku_taken(taken) }
    }

    state.products.put(sku, product)
    state.deleted_products.remove(sku)
    http.json_of(200, product)
  })
}

// This is written as other errors are. It can't be an `error.Error`, whose message can't hold a
// SKU.
fn sku_taken(skus: [Text]) -> Response {
  message = "the SKU differs only in case from {skus.join(" and ")}"
  http.json(409, json.object().put("error", "sku_taken").put("message", message).finish())
}

fn check_values(state: State, product: Product) {
  claim succeeds == dictionary.fits_product(state.attributes, product)

  for name, value in product.attributes {
    attributes.check_use(state, name, "attributes.{name}", definition => definition.accepts(value))
  }
}

fn delete(manager: Manager, request: Request, sku: Sku) -> Response {
  database.write(request, manager.caller, (state, _) => {
    product = error.found(state.products.get(sku))
    if state.orders.count_by(it => it.open_with, sku) > 0 {
      fail error.conflict("an open order has the product", code: "in_use")
    }

    state.products.remove(sku)
    state.deleted_products.put(sku, DeletedProduct { categories: product.categories() })
    state.remove_counts(sku)
    http.empty(204)
  })
}
