// The rules for changes to orders and their placed values.
import server/saved_state { Tx }
import /src/access { Role }
import /src/state { State }

pub fn check(before: State, after: State, edit tx: Tx) {
  State { products, stores, customers, orders, placed_values, .. } = after
  is_manager = tx.role >= Role.manager.level

  by_staff = orders.all_changes(before.orders, (_, was, now) => match (was, now) {
    (none, _) => is_manager
    (some(previous), some(next)) =>
      tx.role >= Role.picker.level or previous.without_backups() == next.without_backups()
    (some(removed), none) => is_manager or not customers.has(removed.customer)
  })

  tx.guard_rule("only managers place or cancel orders, and only staff pick them", by_staff)

  by_customer = orders.all_changes(before.orders, (_, was, now) => match (was, now) {
    (none, some(placed)) => placed.backups().is_empty()
    (some(previous), some(next)) =>
      previous.customer == tx.user_id or previous.backups() == next.backups()
    (_, none) => true
  })

  tx.guard_rule("only an order's customer sets or removes its backups", by_customer)

  as_placed = orders.all_changes(before.orders, (_, was, now) => {
    (some(previous), some(next)) = (was, now) else return true
    previous.as_placed() == next.as_placed()
  })

  tx.guard_rule("what was ordered never changes", as_placed)

  stays_finished = orders.all_changes(before.orders, (_, was, now) => {
    previous = was else return true
    previous.status is :open or (now is none and not customers.has(previous.customer))
  })

  kept_stays_finished = tx.keeps_rule("a finished order never changes", stays_finished)
  proved require kept_stays_finished

  has_customer = orders.all_new_values(before.orders, row => row.customer, id => customers.has(id))
    and customers.all_changes(before.customers, (id, _, _) => {
      customers.has(id) or orders.count_by(it => it.customer, id) == 0
    })

  tx.guard_rule("an order's customer exists", has_customer)

  can_be_picked = orders.all_changes(before.orders, (_, _, now) => {
    order = now else return true
    order.status is :finished
      or (stores.has(order.store) and order.skus().all(sku => products.has(sku)))
  })
    and stores.all_changes(before.stores, (id, _, _) => {
      stores.has(id) or orders.count_by(it => it.open_at, id) == 0
    })
    and products.all_changes(before.products, (sku, _, _) => {
      products.has(sku) or orders.count_by(it => it.open_with, sku) == 0
    })

  tx.guard_rule("an open order keeps its store and its products", can_be_picked)

  while_open = placed_values.all_changes(before.placed_values, (id, _, now) => {
    now is none or orders.read(id, it => it.status) == :open
  })
    and orders.all_changes(before.orders, (id, _, now) => {
      now?.status == :open or not placed_values.has(id)
    })

  tx.guard_rule("placed values are only kept while their order is open", while_open)
}
