// The stored data. Every change to it has to pass `State.rules`, which is at the end.
import server/private_rows { Private }
import server/saved_state { Tx }
import server/store
import ./access
import ./attribute { Attribute }
import ./catalog_promises
import ./category { Category }
import ./dictionary
import ./order { Order, PlacedValues }
import ./order_promises
import ./product { DeletedProduct, Packs, Product }
import ./restriction { Restrictions }
import ./rules/catalog_rules
import ./rules/customer_rules
import ./rules/order_rules
import ./rules/stock_rules
import ./stock_promises

pub type State {
  pub attributes: store.Table<Text, Attribute> = store.Table(),
  pub categories: store.Table<Text, Category> = store.Table(),
  pub products: store.Table<Text, Product, store.InMemory, ProductIndexes> = store.Table(),
  pub stock: store.Table<StoreAndSku, Packs, store.InMemory, StockIndexes> = store.Table(),
  pub stores: store.Table<Text, ()> = store.Table(),                    // those that are open
  pub customers: store.Table<Text, Private<Customer>> = store.Table(),  // by member id
  pub orders: store.Table<Text, Order, store.InMemory, OrderIndexes> = store.Table(),
  pub placed_values: store.Table<Text, PlacedValues> = store.Table(),       // by an open order's id
  pub deleted_products: store.Table<Text, DeletedProduct> = store.Table(),  // by SKU
}

pub State is store.Tables

pub data Customer { restrictions: Restrictions }

pub data ProductIndexes {
  category: store.Index<Text>,
  lower_sku: store.Index<Text>,  // not unique, since older data may have both `small` and `SMALL`
}

pub ProductIndexes is store.Indexes<Text, Product> {
  fn add_keys(edit self, sku: Text, product: Product) {
    @category.add(product.category)
    @lower_sku.add(sku.lower_ascii())
  }
}

pub type StoreAndSku = (Text, Text)
pub data StockIndexes { sku: store.Index<Text> }

pub StockIndexes is store.Indexes<StoreAndSku, Packs> {
  fn add_keys(edit self, key: StoreAndSku, _packs: Packs) { @sku.add(key.1) }
}

pub data OrderIndexes {
  customer: store.Index<Text>,
  open_at: store.Index<Text>,    // an open order's store
  open_with: store.Index<Text>,  // each of an open order's products
}

pub OrderIndexes is store.Indexes<Text, Order> {
  fn add_keys(edit self, _id: Text, order: Order) {
    claim every id: Text {
      @customer.has(id) == ((old @customer).has(id) or id == order.customer)
    }

    @customer.add(order.customer)
    if order.status is :open {
      @open_at.add(order.store)
      for sku in order.skus() { @open_with.add(sku) }
    }
  }
}

pub const database = saved_state.Database<State>.new()

// Every member has a row from the start, so a missing row never stands for "no restrictions".
pub fn State.add_member(edit self, id: Str) {
  @customers.insert(id, Private(id, Customer { restrictions: [] }))
}

// The change is for the member who has left. Any packs that their orders hold stay off the counts.
pub fn State.remove_member(edit self, edit tx: Tx, _id: Str) {
  claim every id: Text {
    was = (old @orders).row(id)
    if was is some(order) and order.customer == tx.user_id {
      @orders.row(id) is none
    } else {
      identical(@orders.row(id), was)
        and identical(@placed_values.row(id), (old @placed_values).row(id))
    }
  }

  @customers.remove(tx.user_id)
  ids = @orders.all_with_key(it => it.customer, tx.user_id).keys()
  for done, id in ids {
    invariant every other: Text {
      if ids[..done].has(other) {
        @orders.row(other) is none
      } else {
        identical(@orders.row(other), (old @orders).row(other))
          and identical(@placed_values.row(other), (old @placed_values).row(other))
      }
    }

    @orders.remove(id)
    @placed_values.remove(id)
  }
}

// Returns the restrictions of the member whom the change is for. A new member has none yet.
pub fn State.saved_restrictions(self, tx: Tx) -> Restrictions {
  stored = @customers.get(tx.user_id) else return []
  access.record_being_saved(tx, stored)?.restrictions else []
}

// Removes a product's counts from every store.
pub fn State.remove_counts(edit self, sku: Str) {
  claim @stock.rows_with(it => it.sku, sku).size() == 0
  claim every key: StoreAndSku {
    @stock.row(key) == if key.1 == sku { none } else { (old @stock).row(key) }
  }

  keys = @stock.all_with_key(it => it.sku, sku).keys()
  for done, key in keys {
    invariant every other: StoreAndSku {
      @stock.row(other) == if keys[..done].has(other) { none } else { (old @stock).row(other) }
    }

    @stock.remove(key)
  }
}

// What the rules add up to, for the rows that a change doesn't touch as well as those it does.
pub spec fn State.is_valid(self) -> Bool {
  every sku: Text {
    if @products.row(sku) is some(product) {
      dictionary.fits_product(@attributes, product)
        and @categories.row(product.category) is not none
    }
  }
    and every id: Text {
      if @categories.row(id) is some(category) { dictionary.fits_profile(@attributes, category) }
    }
    and every id: Text {
      if @customers.row(id) is some(stored) {
        every restriction in access.restrictions_in(stored) {
          dictionary.fits_restriction(@attributes, restriction)
        }
      }
    }
}

pub proof fn new_state_is_valid() { claim State {}.is_valid() }

pub State is saved_state.Stored {
  keeps_members = true

  fn rules(before: State, after: State, edit tx: Tx) {
    // A new table won't compile until it's listed here, and it needs rules too.
    State {
      attributes: _,
      categories: _,
      products: _,
      deleted_products: _,
      stock: _,
      stores: _,
      customers: _,
      orders: _,
      placed_values: _,
    } = after

    catalog_rules.check(before, after, edit tx)
    stock_rules.check(before, after, edit tx)
    customer_rules.check(before, after, edit tx)
    order_rules.check(before, after, edit tx)

    if not tx.skips_proof {
      proved require dictionary.keeps_meanings(before.attributes, after.attributes)
      proved require catalog_promises.keeps_cover(before, after)
      proved require catalog_promises.adds_no_lookalike(before, after)
      proved require stock_promises.counts_at_open_stores(before, after)
      proved require order_promises.loses_no_pack(before, after)
      proved require order_promises.records_only_what_is_allowed(before, after)
      proved require order_promises.finishes_only_when_ready(before, after)
      proved require order_promises.remembers_placed_values(before, after)
      proved require order_promises.finishes_nothing_corrected(before, after)
      proved require order_promises.leaves_backups_to(tx.user_id, before, after)
      proved require if before.is_valid() { after.is_valid() }
    }
  }
}
