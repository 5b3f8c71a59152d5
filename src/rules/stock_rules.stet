// The rules for changes to stores and their counts.
import server/saved_state { Tx }
import /src/access { Role }
import /src/state { State }

pub fn check(before: State, after: State, edit tx: Tx) {
  State { products, stock, stores, .. } = after
  is_manager = tx.role >= Role.manager.level

  by_picker = stock.all_changes(before.stock, (_, _, _) => tx.role >= Role.picker.level)
  tx.guard_rule("only staff change the stock", by_picker)

  has_product = stock.all_changes(
    before.stock,
    ((_, sku), _, now) => now is none or products.has(sku),
  )
    and products.all_changes(before.products, (sku, _, _) => {
      products.has(sku) or stock.count_by(it => it.sku, sku) == 0
    })

  kept_has_product = tx.keeps_rule("stock is of products in the catalog", has_product)
  proved require kept_has_product

  // A store that already has counts is from older data, and main lists it for no caller.
  by_store_manager = stores.all_changes(before.stores, (id, _, now) => {
    is_manager or (now is not none and before.stock.count_under(id) > 0)
  })

  tx.guard_rule("only managers open or close a store", by_store_manager)

  has_store = stock.all_changes(before.stock, ((id, _), _, now) => now is none or stores.has(id))
    and stores.all_changes(
      before.stores,
      (id, _, _) => stores.has(id) or stock.count_under(id) == 0,
    )

  kept_has_store = tx.keeps_rule("stock is at open stores", has_store)
  proved require kept_has_store
}
