// The routes for products.
import error
import format { Flat }
import json { Json }
import server/http { Request, Response, SignedIn }
import server/verbs { Verbs }
import /src/access { Manager }
import /src/attribute { Name }
import /src/dictionary
import /src/product { DeletedProduct, max_earlier_categories, Product, Sku }
import /src/state { database, State }
import ./attributes
import ./categories
import ./paging { Page, Wanted }
import ./tags

pub fn add_routes(edit router: http.Router<Text>) {
  router.read("GET /categories/:id/products", list)
  router.read("GET /products/:sku", show)
  router.write("DELETE /products/:sku", delete)

  // allow(mass-assignment): a manager sets the whole product
  router.write("PUT /products/:sku", save)
}

data Entry is Json { sku: Text, product: Flat<Product> }

fn list(_: SignedIn<Text>, request: Request, id: Name, wanted: Wanted) -> Page<Entry> {
  database.read(request, state => {
    if not state.categories.has(id) { fail error.not_found() }
    rows = state.products.all_with_key(it => it.category, id)
    paging.of(rows.page(wanted.from, wanted.limit, (sku, product) => {
      Entry { sku, product: Flat(product) }
    }))
  })
}

fn show(_: SignedIn<Text>, sku: Sku) -> Response {
  tags.reply(error.found(database.state().products.get(sku)))
}

fn save(manager: Manager, request: Request, sku: Sku, sent: Product) -> Response {
  database.write(request, manager.caller, (state, _) => {
    tags.check(request, state.products.get(sku))
    product = sent.with_history(history_of(state, sku))
    categories.check_exists(state, product.category, "category")
    check_values(state, product)
    check_history_size(product)
    if refusal_for_lookalike(state, sku) is some(refusal) { return refusal }

    state.products.put(sku, product)
    state.deleted_products.remove(sku)
    http.json_of(200, product)
  })
}

// Returns each category that the product with this SKU has been in, even if it has been deleted.
fn history_of(state: State, sku: Str) -> List<Name> {
  state.products.read(sku, it => it.categories())
    else state.deleted_products.get(sku)?.categories
    else []
}

fn check_values(state: State, product: Product) {
  claim succeeds == dictionary.fits_product(state.attributes, product)

  for name, value in product.attributes {
    attributes.check_use(state, name, "attributes.{name}", definition => definition.accepts(value))
  }
}

fn check_history_size(product: Product) {
  if product.earlier().size > max_earlier_categories {
    too_long = error.bad_request("can have at most {max_earlier_categories} names")
    fail error.with_field(too_long, "earlier_categories")
  }
}

// Refuses a new SKU that differs only in case from one in the catalog. The refusal is written as
// other errors are, but it can't be an `error.Error`, whose message can't hold a SKU.
fn refusal_for_lookalike(state: State, sku: Str) -> Response? {
  if state.products.has(sku) { return none }
  taken = state.products.all_with_key(it => it.lower_sku, sku.lower_ascii()).keys()
  if taken.is_empty() { return none }

  message = "the SKU differs only in case from {taken.join(" and ")}"
  http.json(409, json.object().put("error", "sku_taken").put("message", message).finish())
}

fn delete(manager: Manager, request: Request, sku: Sku) -> Response {
  database.write(request, manager.caller, (state, _) => {
    product = error.found(state.products.get(sku))
    if state.orders.count_by(it => it.open_with, sku) > 0 {
      fail error.conflict("an open order has the product", code: "in_use")
    }

    state.products.remove(sku)
    state.deleted_products.put(sku, DeletedProduct { categories: product.categories() })
    state.remove_counts(sku)
    http.empty(204)
  })
}
