// What any change to the saved data promises about the catalog. Nothing here runs, and none of it
// calls the code that it judges.
import ./promises
import ./restriction { Restriction }
import ./state { State }

// The restriction covers the product with this SKU, or did when that was deleted.
spec fn covers_sku(state: State, restriction: Restriction, sku: Text) -> Bool {
  if state.products.row(sku) is some(product) { return promises.covers(restriction, product) }
  state.deleted_products.row(sku) is some(deleted)
    and (restriction.category is not some(id) or deleted.categories.has(id))
}

// Any restriction that covered a SKU still does, whether it's moved, deleted or saved again.
pub spec fn keeps_cover(before: State, after: State) -> Bool {
  every sku: Text {
    every restriction: Restriction {
      if covers_sku(before, restriction, sku) { covers_sku(after, restriction, sku) }
    }
  }
}

// No new product's SKU differs only in case from another's. Older data may have such pairs.
pub spec fn adds_no_lookalike(before: State, after: State) -> Bool {
  every sku: Text {
    if before.products.row(sku) is none and after.products.row(sku) is not none {
      every other: Text {
        if after.products.row(other) is not none and other.lower_ascii() == sku.lower_ascii() {
          other == sku
        }
      }
    }
  }
}
