// The route that a picker calls at an empty shelf.
import error
import json { Json }
import server/http { Request }
import server/verbs { Verbs }
import /src/access { Picker }
import /src/answer { Answer }
import /src/attribute { Name }
import /src/packs { Quantity }
import /src/product { Sku }
import /src/ranking { Missing, Shelf }
import /src/search { Limit }
import /src/state { database, State }
import ./stock

pub fn add_routes(edit router: http.Router<Text>) {
  // It saves nothing, but it's a POST, which keeps the customer's id out of URLs and their logs.
  router.read("POST /stores/:store/substitutes", suggest)
}

// `customer` has no default, so that leaving it out can't skip someone's restrictions.
data Question is Json { sku: Sku, customer: Text, quantity: Quantity = 1, limit: Limit = 5 }

fn suggest(picker: Picker, request: Request, store: Name, question: Question) -> Answer {
  database.read(request, state => {
    stock.check_store(state, store)
    product = state.products.get(question.sku) else fail error.not_found("there's no such product")
    customer =
      state.customers.get(question.customer) else fail error.not_found("there's no such customer")
    category = state.categories.get(product.category) else panic("a product's category exists")

    restrictions = access.restrictions_to_apply(picker, customer)
    missing = Missing { sku: question.sku, product, quantity: question.quantity }
    shelves = stocked_shelves(state, store, product.category)
    ranked = ranking.rank(category, restrictions, missing, shelves, question.limit)
    answer.of(state.attributes, category, missing, ranked)
  })
}

// A product that the store has never counted isn't in stock.
fn stocked_shelves(state: State, store: Str, category: Str) -> List<Shelf> {
  var shelves = List<Shelf>()
  for row in state.products.all_with_key(it => it.category, category) {
    sku = row.key()
    if state.stock.get((store, sku)) is some(packs) and packs > 0 {
      shelves.push(Shelf { sku, product: row.value(), stock: packs })
    }
  }

  shelves
}
