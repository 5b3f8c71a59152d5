// What a picker's reply promises, in terms of the saved rows alone. Nothing here runs, and it finds
// each row by its key, without the route's code.
import /src/access
import /src/answer { Pick, Suggestion }
import /src/category { Category }
import /src/packs { Quantity }
import /src/promises { Standing }
import /src/ranking { Missing, Shelf }
import /src/restriction { Restriction }
import /src/state { State }

// One question, and the rows that it names.
pub spec data Case {
  state: State,
  store: Text,
  missing: Missing,
  category: Category,
  restrictions: [Restriction],
}

pub spec fn case_of(
  state: State,
  store: Text,
  sku: Text,
  customer: Text,
  quantity: Quantity,
) -> Case? {
  product = try state.products.row(sku)
  Case {
    state,
    store,
    missing: Missing { sku, product, quantity },
    category: try state.categories.row(product.category),
    restrictions: access.restrictions_in(try state.customers.row(customer)),
  }
}

// The store has the product in stock. It's in the missing item's category, isn't that item, suits
// the profile and meets the customer's restrictions.
pub spec fn Case.suitable_shelf(self, sku: Text) -> Shelf? {
  shelf = Shelf {
    sku,
    product: try @state.products.row(sku),
    stock: try @state.stock.row((@store, sku)),
  }

  if shelf.product.category != @missing.product.category { return none }
  if promises.is_suitable(shelf, @category, @restrictions, @missing) { shelf } else { none }
}

pub spec fn Case.allows_pick(self, pick: Pick) -> Bool {
  @suitable_shelf(pick.sku) is some(shelf)
    and 1 <= pick.packs <= shelf.stock
    and promises.describes(pick, @category, @missing.product, shelf.product)
}

// It has no product twice, and its totals are those of its picks, and within the profile's limits.
pub spec fn Case.allows_totals(self, suggestion: Suggestion) -> Bool {
  Suggestion { picks, amount, price_cents, .. } = suggestion
  packs = picks.sum(pick => pick.packs)
  1 <= picks.size <= @category.max_products
    and every j in 0..picks.size {
      every i in 0..j { picks[i].sku != picks[j].sku }
    }
    and promises.picks_add_up(suggestion, packs)
    and promises.is_in_range(amount, price_cents, packs, @category, @missing)
}
