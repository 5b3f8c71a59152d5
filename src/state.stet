// The stored data, and the rules that every change to it has to pass.
import server/private_rows { Private }
import server/saved_state { Tx }
import server/store
import ./access { Role }
import ./attribute { Attribute }
import ./category { Category }
import ./dictionary
import ./order { Order, PlacedValues }
import ./order_promises
import ./product { DeletedProduct, Packs, Product }
import ./promises
import ./restriction { Restriction, Restrictions }

pub type State {
  pub attributes: store.Table<Text, Attribute> = store.Table(),
  pub categories: store.Table<Text, Category> = store.Table(),
  pub products: store.Table<Text, Product, store.InMemory, ProductIndexes> = store.Table(),
  pub stock: store.Table<StoreAndSku, Packs, store.InMemory, StockIndexes> = store.Table(),
  pub stores: store.Table<Text, ()> = store.Table(),                    // those that are open
  pub customers: store.Table<Text, Private<Customer>> = store.Table(),  // by member id
  pub orders: store.Table<Text, Order, store.InMemory, OrderIndexes> = store.Table(),
  pub placed_values: store.Table<Text, PlacedValues> = store.Table(),       // by an open order's id
  pub deleted_products: store.Table<Text, DeletedProduct> = store.Table(),  // by SKU
}

pub State is store.Tables

pub data Customer { restrictions: Restrictions }

pub data ProductIndexes {
  category: store.Index<Text>,
  lower_sku: store.Index<Text>,  // not unique, since older data may have both `small` and `SMALL`
}

pub ProductIndexes is store.Indexes<Text, Product> {
  fn add_keys(edit self, sku: Text, product: Product) {
    @category.add(product.category)
    @lower_sku.add(sku.lower_ascii())
  }
}

pub type StoreAndSku = (Text, Text)
pub data StockIndexes { sku: store.Index<Text> }

pub StockIndexes is store.Indexes<StoreAndSku, Packs> {
  fn add_keys(edit self, key: StoreAndSku, _packs: Packs) { @sku.add(key.1) }
}

pub data OrderIndexes {
  customer: store.Index<Text>,
  open_at: store.Index<Text>,    // an open order's store
  open_with: store.Index<Text>,  // each of an open order's products
}

pub OrderIndexes is store.Indexes<Text, Order> {
  fn add_keys(edit self, _id: Text, order: Order) {
    claim every id: Text {
      @customer.has(id) == ((old @customer).has(id) or id == order.customer)
    }

    @customer.add(order.customer)
    if order.status is :open {
      @open_at.add(order.store)
      for sku in order.skus() { @open_with.add(sku) }
    }
  }
}

// Each ranking reads a whole category, so this keeps a picker's wait short.
const max_category_size = 5_000

pub const database = saved_state.Database<State>.new()

// Every member has a row from the start, so a missing row never stands for "no restrictions".
pub fn State.add_member(edit self, id: Str) {
  @customers.insert(id, Private(id, Customer { restrictions: [] }))
}

// The change is for the member who has left. Any packs that their orders hold stay off the counts.
pub fn State.remove_member(edit self, edit tx: Tx, _id: Str) {
  claim every id: Text {
    was = (old @orders).row(id)
    if was is some(order) and order.customer == tx.user_id {
      @orders.row(id) is none
    } else {
      identical(@orders.row(id), was)
        and identical(@placed_values.row(id), (old @placed_values).row(id))
    }
  }

  @customers.remove(tx.user_id)
  ids = @orders.all_with_key(it => it.customer, tx.user_id).keys()
  for done, id in ids {
    invariant every other: Text {
      if ids[..done].has(other) {
        @orders.row(other) is none
      } else {
        identical(@orders.row(other), (old @orders).row(other))
          and identical(@placed_values.row(other), (old @placed_values).row(other))
      }
    }

    @orders.remove(id)
    @placed_values.remove(id)
  }
}

// Returns the restrictions of the member whom the change is for. A new member has none yet.
pub fn State.saved_restrictions(self, tx: Tx) -> Restrictions {
  stored = @customers.get(tx.user_id) else return []
  access.record_being_saved(tx, stored)?.restrictions else []
}

// Removes a product's counts from every store.
pub fn State.remove_counts(edit self, sku: Str) {
  claim @stock.rows_with(it => it.sku, sku).size() == 0
  claim every key: StoreAndSku {
    @stock.row(key) == if key.1 == sku { none } else { (old @stock).row(key) }
  }

  keys = @stock.all_with_key(it => it.sku, sku).keys()
  for done, key in keys {
    invariant every other: StoreAndSku {
      @stock.row(other) == if keys[..done].has(other) { none } else { (old @stock).row(other) }
    }

    @stock.remove(key)
  }
}

// What the rules add up to, for the rows that a change doesn't touch as well as those it does.
pub spec fn State.is_valid(self) -> Bool {
  every sku: Text {
    if @products.row(sku) is some(product) {
      dictionary.fits_product(@attributes, product)
        and @categories.row(product.category) is not none
    }
  }
    and every id: Text {
      if @categories.row(id) is some(category) { dictionary.fits_profile(@attributes, category) }
    }
    and every id: Text {
      if @customers.row(id) is some(stored) {
        every restriction in access.restrictions_in(stored) {
          dictionary.fits_restriction(@attributes, restriction)
        }
      }
    }
}

pub proof fn new_state_is_valid() { claim State {}.is_valid() }

// The restriction covers the product with this SKU, or did when that was deleted.
spec fn covers_sku(state: State, restriction: Restriction, sku: Text) -> Bool {
  if state.products.row(sku) is some(product) { return promises.covers(restriction, product) }
  state.deleted_products.row(sku) is some(deleted)
    and (restriction.category is not some(id) or deleted.categories.has(id))
}

// Any restriction that covered a SKU still does, whether it's moved, deleted or saved again.
spec fn keeps_cover(before: State, after: State) -> Bool {
  every sku: Text {
    every restriction: Restriction {
      if covers_sku(before, restriction, sku) { covers_sku(after, restriction, sku) }
    }
  }
}

// No new product's SKU differs only in case from another's. Older data may have such pairs.
spec fn adds_no_lookalike(before: State, after: State) -> Bool {
  every sku: Text {
    if before.products.row(sku) is none and after.products.row(sku) is not none {
      every other: Text {
        if after.products.row(other) is not none and other.lower_ascii() == sku.lower_ascii() {
          other == sku
        }
      }
    }
  }
}

pub spec fn State.is_open(self, store: Text) -> Bool { @stores.row(store) is not none }

// Each count is as it was, or is gone, or is at a store that was already open.
spec fn counts_at_open_stores(before: State, after: State) -> Bool {
  every key: StoreAndSku {
    count = after.stock.row(key)
    count == before.stock.row(key) or count is none or before.is_open(key.0)
  }
}

pub State is saved_state.Stored {
  keeps_members = true

  fn rules(before: State, after: State, edit tx: Tx) {
    // A new table won't compile until it's listed here.
    State {
      attributes,
      categories,
      products,
      stock,
      stores,
      customers,
      orders,
      placed_values,
      deleted_products,
    } = after

    is_manager = tx.role >= Role.manager.level
    by_manager = attributes.all_changes(before.attributes, (_, _, _) => is_manager)
      and categories.all_changes(before.categories, (_, _, _) => is_manager)
      and products.all_changes(before.products, (_, _, _) => is_manager)
      and deleted_products.all_changes(before.deleted_products, (_, _, _) => is_manager)
    tx.guard_rule("only managers change the catalog", by_manager)

    keeps_meaning = attributes.all_changes(before.attributes, (_, was, now) => match (was, now) {
      (some(earlier), some(later)) => earlier.can_become(later)
      (some(_), none) => false
      (none, _) => true
    })

    kept_meaning = tx.keeps_rule("an attribute keeps its meaning", keeps_meaning)
    proved require kept_meaning

    // With the rule above, a row that fits when it's saved fits for good.
    values_fit = products.all_changes(before.products, (_, _, now) => {
      now is not some(product) or dictionary.allows_product(attributes, product)
    })

    kept_values_fit = tx.keeps_rule("a product's values fit the dictionary", values_fit)
    proved require kept_values_fit

    profiles_fit = categories.all_changes(before.categories, (_, _, now) => {
      now is not some(category) or dictionary.allows_profile(attributes, category)
    })

    kept_profiles_fit = tx.keeps_rule("a profile's rules fit the dictionary", profiles_fit)
    proved require kept_profiles_fit

    restrictions_fit = customers.all_changes(before.customers, (_, _, now) => {
      stored = now else return true
      Customer { restrictions } = access.record_being_saved(tx, stored) else return false
      saved = before.saved_restrictions(tx)
      restrictions.all(it => {
        dictionary.allows_restriction(attributes, it)
          and (it.category is not some(id) or categories.has(id) or saved.has(it))
      })
    })

    kept_restrictions_fit = tx.keeps_rule("restrictions fit the catalog", restrictions_fit)
    proved require kept_restrictions_fit

    has_category = products.all_new_values(
      before.products,
      row => row.category,
      id => categories.has(id),
    )
      and categories.all_changes(before.categories, (id, _, _) => {
        categories.has(id) or products.count_by(it => it.category, id) == 0
      })

    kept_has_category = tx.keeps_rule("a product's category exists", has_category)
    proved require kept_has_category

    remembers = products.all_changes(before.products, (_, was, now) => {
      (some(previous), some(next)) = (was, now) else return true
      next.has_been_in(previous.category) and previous.earlier().all(id => next.has_been_in(id))
    })

    kept_remembers = tx.keeps_rule("a product remembers its categories", remembers)
    proved require kept_remembers

    has_room = products.all_new_values(
      before.products,
      row => row.category,
      id => {
        products.count_by(it => it.category, id) <= max_category_size
      },
    )

    tx.guard_rule("a category's size is limited", has_room, message: "That category is full.")

    by_picker = stock.all_changes(before.stock, (_, _, _) => tx.role >= Role.picker.level)
    tx.guard_rule("only staff change the stock", by_picker)

    has_product = stock.all_changes(
      before.stock,
      ((_, sku), _, now) => now is none or products.has(sku),
    )
      and products.all_changes(before.products, (sku, _, _) => {
        products.has(sku) or stock.count_by(it => it.sku, sku) == 0
      })

    kept_has_product = tx.keeps_rule("stock is of products in the catalog", has_product)
    proved require kept_has_product

    // A store that already has counts is from older data, and main lists it for no caller.
    by_store_manager = stores.all_changes(before.stores, (id, _, now) => {
      is_manager or (now is not none and before.stock.count_under(id) > 0)
    })

    tx.guard_rule("only managers open or close a store", by_store_manager)

    has_store = stock.all_changes(before.stock, ((id, _), _, now) => now is none or stores.has(id))
      and stores.all_changes(
        before.stores,
        (id, _, _) => stores.has(id) or stock.count_under(id) == 0,
      )

    kept_has_store = tx.keeps_rule("stock is at open stores", has_store)
    proved require kept_has_store

    by_owner = customers.all_changes(before.customers, (id, _, _) => id == tx.user_id)
      and customers.all_new_values(before.customers, row => row.owner, id => id == tx.user_id)

    kept_by_owner = tx.keeps_rule("only a customer changes their restrictions", by_owner)
    proved require kept_by_owner

    by_staff = orders.all_changes(before.orders, (_, was, now) => match (was, now) {
      (none, _) => is_manager
      (some(previous), some(next)) =>
        tx.role >= Role.picker.level or previous.without_backups() == next.without_backups()
      (some(removed), none) => is_manager or not customers.has(removed.customer)
    })

    tx.guard_rule("only managers place or cancel orders, and only staff pick them", by_staff)

    by_customer = orders.all_changes(before.orders, (_, was, now) => match (was, now) {
      (none, some(placed)) => placed.backups().is_empty()
      (some(previous), some(next)) =>
        previous.customer == tx.user_id or previous.backups() == next.backups()
      (_, none) => true
    })

    tx.guard_rule("only an order's customer sets or removes its backups", by_customer)

    as_placed = orders.all_changes(before.orders, (_, was, now) => {
      (some(previous), some(next)) = (was, now) else return true
      previous.as_placed() == next.as_placed()
    })

    tx.guard_rule("what was ordered never changes", as_placed)

    stays_finished = orders.all_changes(before.orders, (_, was, now) => {
      previous = was else return true
      previous.status is :open or (now is none and not customers.has(previous.customer))
    })

    kept_stays_finished = tx.keeps_rule("a finished order never changes", stays_finished)
    proved require kept_stays_finished

    has_customer = orders.all_new_values(
      before.orders,
      row => row.customer,
      id => customers.has(id),
    )
      and customers.all_changes(before.customers, (id, _, _) => {
        customers.has(id) or orders.count_by(it => it.customer, id) == 0
      })

    tx.guard_rule("an order's customer exists", has_customer)

    can_be_picked = orders.all_changes(before.orders, (_, _, now) => {
      order = now else return true
      order.status is :finished
        or (stores.has(order.store) and order.skus().all(sku => products.has(sku)))
    })
      and stores.all_changes(before.stores, (id, _, _) => {
        stores.has(id) or orders.count_by(it => it.open_at, id) == 0
      })
      and products.all_changes(before.products, (sku, _, _) => {
        products.has(sku) or orders.count_by(it => it.open_with, sku) == 0
      })

    tx.guard_rule("an open order keeps its store and its products", can_be_picked)

    while_open = placed_values.all_changes(before.placed_values, (id, _, now) => {
      now is none or orders.read(id, it => it.status) == :open
    })
      and orders.all_changes(before.orders, (id, _, now) => {
        now?.status == :open or not placed_values.has(id)
      })

    tx.guard_rule("placed values are only kept while their order is open", while_open)

    if not tx.skips_proof {
      proved require dictionary.keeps_meanings(before.attributes, attributes)
      proved require keeps_cover(before, after)
      proved require adds_no_lookalike(before, after)
      proved require counts_at_open_stores(before, after)
      proved require order_promises.loses_no_pack(before, after)
      proved require order_promises.records_only_what_is_allowed(before, after)
      proved require order_promises.finishes_only_when_ready(before, after)
      proved require order_promises.remembers_placed_values(before, after)
      proved require order_promises.finishes_nothing_corrected(before, after)
      proved require order_promises.leaves_backups_to(tx.user_id, before, after)
      proved require if before.is_valid() { after.is_valid() }
    }
  }
}
