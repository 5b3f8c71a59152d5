// What ranking substitutes, suggesting a backup and judging a picker's own picks all start from.
import error
import /src/access { Picker }
import /src/answer { Pick }
import /src/attribute { Name }
import /src/category { Category }
import /src/packs { Quantity }
import /src/ranking { Missing }
import /src/restriction { Restrictions }
import /src/state { State }
import /src/stock_promises
import ./reply_promises { Case }
import ./stores

// Some packs are missing for a customer, at a store. Only `look_up` can make one, so its rows have
// been found.
pub type Situation {
  pub readonly store: Name,
  pub readonly missing: Missing,
  pub readonly category: Category,  // the missing product's
  pub readonly restrictions: Restrictions,  // which a reply mustn't show
  pub readonly put_back: [Pick],  // packs that are treated as being on the store's shelves
}

// Fails with 404 unless the store is open, and the product and the customer exist.
pub fn look_up(
  state: State,
  picker: Picker,
  store: Name,
  sku: Str,
  customer: Str,
  quantity: Quantity,
  put_back: [Pick] = [],
) -> Situation {
  spec asked = reply_promises.case_of(state, store, sku, customer, quantity, put_back)
  claim succeeds == (asked is not none and stock_promises.is_store_open(state, store))
  claim if succeeds { identical(asked, some(result.as_case(state))) }

  stores.check_store_open(state, store)
  product = state.products.get(sku) else fail error.not_found("there's no such product")
  stored = state.customers.get(customer) else fail error.not_found("there's no such customer")
  category = state.categories.get(product.category) else panic("a product's category exists")
  Situation {
    store,
    missing: Missing { sku, product, quantity },
    category,
    restrictions: access.restrictions_to_apply(picker, stored),
    put_back,
  }
}

// The same, in the form that the promises use.
pub spec fn Situation.as_case(self, state: State) -> Case {
  Case {
    state,
    store: @store,
    missing: @missing,
    category: @category,
    restrictions: @restrictions,
    put_back: @put_back,
  }
}
