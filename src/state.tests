// These tests break each rule in `State.rules` on purpose. The routes never do, so nothing else
// would notice if a rule were weakened or removed.
import json
import ./access { Role }

fn any_category() -> Category {
  exact = category.Tolerance { min: 100, max: 100 }
  Category { name: "Milk", attributes: Map(), amount_percent: exact, price_percent: exact }
}

fn product_in(category: attribute.Name) -> Product {
  Product {
    name: "Milk",
    category,
    amount: 1,
    unit: :ml,
    price_cents: 1,
    attributes: Frozen.of(attribute.Values(Map())),
  }
}

fn moved_to(category: attribute.Name, earlier: List<attribute.Name>) -> Product {
  Product { ..product_in(category), earlier_categories: Frozen.of(earlier) }
}

fn sample_state() -> State {
  var state = State {}
  state.attributes.put("organic", :flag)
  state.attributes.put("source", :choice(attribute.Choice { options: ["cow", "oat"] }))
  state.categories.put("milk", any_category())
  state.products.put("whole", product_in("milk"))
  for id in ["north", "south"] { state.stores.put(id, ()) }
  state.stock.put(("north", "whole"), 1)
  for id in ["ann", "bo"] { state.add_member(id) }
  state
}

// Returns whether the rules let Ann, in this role, make an edit to the sample state.
fn is_allowed(role: Role, make_edit: fn(edit State)) -> Bool {
  is_allowed_from(sample_state(), role, make_edit)
}

fn is_allowed_from(before: State, role: Role, make_edit: fn(edit State)) -> Bool {
  var after = copy before, tx = saved_state.fake_tx("ann", Moment.epoch(), role.level)
  make_edit(edit after)
  saved_state.run_rules(before, after, edit tx)
  tx.broken_rule is none
}

// The rules in rules/catalog_rules.stet.

test "only managers change the catalog" {
  role = each(Role.all)
  is_manager = role is :manager | :admin
  expect is_allowed(role, state => state.attributes.put("vegan", :flag)) == is_manager
  expect is_allowed(role, state => state.categories.put("tea", any_category())) == is_manager
  expect is_allowed(role, state => state.products.put("skim", product_in("milk"))) == is_manager
  deleted = DeletedProduct { categories: ["milk"] }
  expect is_allowed(role, state => state.deleted_products.put("skim", deleted)) == is_manager
}

test "an attribute keeps its meaning" {
  expect not is_allowed(:admin, state => state.attributes.remove("organic"))
  expect not is_allowed(:admin, state => {
    state.attributes.put("organic", :number(attribute.Measure { unit: "%" }))
  })
}

test "a product's values fit the dictionary" {
  (values, fits) = each(
    (`{"organic":true,"source":"oat"}`, true),
    (`{"organic":true,"vegan":true}`, false),
    (`{"organic":3.5}`, false),
    (`{"source":"yak"}`, false),
  )

  sku = each("whole", "new")
  attributes = Frozen.of(json.decode<attribute.Values>(values))
  product = Product { ..product_in("milk"), attributes }
  expect is_allowed(:manager, state => state.products.put(sku, product)) == fits
}

test "a profile's rules fit the dictionary" {
  (rules, fits) = each(
    (`{"organic":"must_match","source":{"may_only_improve":{"worst_to_best":["oat"]}}}`, true),
    (`{"organic":"must_match","vegan":{"closeness":1}}`, false),
    (`{"source":{"may_only_improve":"higher"}}`, false),
    (`{"source":{"may_only_improve":{"worst_to_best":["oat","yak"]}}}`, false),
  )

  id = each("milk", "new")
  profile = Category { ..any_category(), attributes: json.decode<category.Rules>(rules) }
  expect is_allowed(:manager, state => state.categories.put(id, profile)) == fits
}

test "a product's category exists" {
  expect not is_allowed(:manager, state => state.products.put("green", product_in("tea")))
  expect not is_allowed(:manager, state => state.categories.remove("milk"))
}

test "a product remembers its categories" {
  var before = sample_state()
  before.categories.put("tea", any_category())
  before.products.put("whole", moved_to("milk", ["cream"]))
  (product, is_fine) = each(
    (moved_to("tea", ["cream", "milk"]), true),
    (moved_to("tea", ["cream"]), false),
    (moved_to("tea", ["milk"]), false),
    (moved_to("milk", []), false),
  )

  var after = copy before, tx = saved_state.fake_tx("ann", Moment.epoch(), Role.admin.level)
  after.products.put("whole", product)
  saved_state.run_rules(before, after, edit tx)
  expect (tx.broken_rule is none) == is_fine
}

test "a category has at most 5,000 products" {
  size = each(5_000, 5_001)
  fits = is_allowed(:manager, state => {
    for i in 1..size { state.products.put("{i}", product_in("milk")) }
  })

  expect fits == (size == 5_000)
}

// The rules in rules/stock_rules.stet.

test "only staff change the stock" {
  role = each(Role.all)
  expect is_allowed(role, state => state.stock.put(("north", "whole"), 2)) == (role != :customer)
}

test "stock is of products in the catalog" {
  expect not is_allowed(:manager, state => state.stock.put(("north", "skim"), 1))
  expect not is_allowed(:manager, state => state.products.remove("whole"))
}

test "only managers open or close a store" {
  role = each(Role.all)
  is_manager = role is :manager | :admin
  expect is_allowed(role, state => state.stores.put("west", ())) == is_manager
  expect is_allowed(role, state => state.stores.remove("south")) == is_manager
  expect is_manager == is_allowed(role, state => {
    state.stores.remove("north")
    state.stock.remove(("north", "whole"))
  })

  expect is_manager == is_allowed(role, state => {
    state.stores.put("west", ())
    state.stock.put(("west", "whole"), 1)
  })
}

test "stock is at open stores" {
  expect not is_allowed(:manager, state => state.stock.put(("west", "whole"), 0))
  expect not is_allowed(:manager, state => state.stores.remove("north"))
}

// The rules in rules/customer_rules.stet.

test "restrictions fit the catalog" {
  (second, fits) = each(
    (`{"attribute":"source","must":{"avoid":["cow"]},"category":"milk"}`, true),
    (`{"attribute":"source","must":{"avoid":["cow"]},"category":"tea"}`, false),
    (`{"attribute":"source","must":{"avoid":["cow","yak"]}}`, false),
    (`{"attribute":"organic","must":{"be_at_most":0}}`, false),
    (`{"attribute":"vegan","must":{"be":true}}`, false),
  )

  first = `{"attribute":"organic","must":{"be":true}}`
  record =
    Private("ann", Customer { restrictions: json.decode<Restrictions>("[{first},{second}]") })
  expect is_allowed(:customer, state => state.customers.put("ann", record)) == fits
}

test "a restriction whose category is gone can be kept, but only by the customer who saved it" {
  in_tea =
    json.decode<Restrictions>(`[{"attribute":"organic","must":{"be":true},"category":"tea"}]`)
  more = Restrictions(
    in_tea + json.decode<Restrictions>(`[{"attribute":"organic","must":{"be":false}}]`)
  )
  var before = sample_state()
  before.customers.put("ann", Private("ann", Customer { restrictions: in_tea }))

  id = each("ann", "bo")
  var after = copy before, tx = saved_state.fake_tx(id, Moment.epoch())
  after.customers.put(id, Private(id, Customer { restrictions: more }))
  saved_state.run_rules(before, after, edit tx)
  expect (tx.broken_rule is none) == (id == "ann")
}

test "only a customer changes their restrictions" {
  expect is_allowed(:customer, state => state.customers.remove("ann"))
  expect not is_allowed(:admin, state => state.customers.remove("bo"))
  expect not is_allowed(:admin, state => {
    state.customers.put("ann", Private("bo", Customer { restrictions: [] }))
  })
}

test "a removed member's restrictions are deleted, and nobody else's are" {
  var state = sample_state(), tx = saved_state.fake_tx("ann", Moment.epoch())
  state.remove_member(edit tx, "ann")
  expect state.customers.all().keys() == ["bo"]
}

// The rules in rules/order_rules.stet.

// Ann's order of two `whole`.
fn sample_order() -> Order {
  lines: List<order.Line> = [order.Line { sku: "whole", name: "Milk", quantity: 2 }]
  Order { store: "north", customer: "ann", lines }
}

// The same, with none found.
fn picked_order() -> Order {
  var picked = sample_order()
  picked.lines[0].record = order.Record { found: 0, price_cents: 0 }
  picked
}

fn state_with(order: Order) -> State {
  var state = sample_state()
  state.orders.put("a", order)
  state
}

test "only managers place or cancel orders, and only staff pick them" {
  role = each(Role.all)
  is_manager = role is :manager | :admin
  expect is_allowed(role, state => state.orders.put("a", sample_order())) == is_manager

  before = state_with(sample_order())
  expect is_allowed_from(before, role, state => state.orders.remove("a")) == is_manager
  is_staff = role != :customer
  expect is_allowed_from(before, role, state => state.orders.put("a", picked_order())) == is_staff
}

fn with_backup(take order: Order, backup: Text?) -> Order {
  order.lines[0].backup = backup
  order
}

test "only an order's customer sets or removes its backups" {
  (role, customer) = (each(Role.all), each("ann", "bo"))
  placed = Order { ..sample_order(), customer }
  named = with_backup(placed, "farm")
  expect not is_allowed(role, state => state.orders.put("a", named))
  for (was, now) in [(placed, named), (named, placed), (named, with_backup(placed, "light"))] {
    expect is_allowed_from(state_with(was), role, state => state.orders.put("a", now))
      == (customer == "ann")
  }
}

test "a customer can't pick or finish their order along with naming a backup" {
  changed = each(picked_order(), Order { ..sample_order(), status: :finished })
  expect not is_allowed_from(state_with(sample_order()), :customer, state => {
    state.orders.put("a", with_backup(changed, "farm"))
  })
}

test "what was ordered never changes" {
  var changed = picked_order()
  match each(0..4) {
    0 => changed.store = "south"
    1 => changed.customer = "bo"
    2 => changed.lines[0].quantity = 1
    else => changed.lines.clear()
  }

  before = state_with(sample_order())
  expect not is_allowed_from(before, :admin, state => state.orders.put("a", changed))
}

test "an order's customer exists" {
  stranger = Order { ..sample_order(), customer: "cy" }
  expect not is_allowed(:manager, state => state.orders.put("a", stranger))

  before = state_with(sample_order())
  expect not is_allowed_from(before, :customer, state => state.customers.remove("ann"))
  expect is_allowed_from(before, :customer, state => {
    state.customers.remove("ann")
    state.orders.remove("a")
  })
}

test "an open order keeps its store and its products" {
  elsewhere = Order { ..sample_order(), store: "west" }
  expect not is_allowed(:manager, state => state.orders.put("a", elsewhere))

  var of_skim = sample_order()
  of_skim.lines[0].sku = "skim"
  expect not is_allowed(:manager, state => state.orders.put("a", of_skim))

  status = each(order.Status.all)
  before = state_with(Order { ..sample_order(), store: "south", status })
  is_finished = status is :finished
  expect is_allowed_from(before, :manager, state => state.stores.remove("south")) == is_finished
  expect is_finished == is_allowed_from(before, :manager, state => {
    state.products.remove("whole")
    state.remove_counts("whole")
  })
}

test "a finished order never changes, and only goes with its customer's account" {
  before = state_with(Order { ..picked_order(), status: :finished })
  expect not is_allowed_from(before, :admin, state => state.orders.put("a", picked_order()))
  expect not is_allowed_from(before, :admin, state => state.orders.remove("a"))
  expect is_allowed_from(before, :customer, state => {
    state.customers.remove("ann")
    state.orders.remove("a")
  })
}

test "placed values are only kept while their order is open" {
  placed = PlacedValues { by_sku: Map() }
  expect not is_allowed(:manager, state => state.placed_values.put("a", placed))

  var before = state_with(picked_order())
  before.placed_values.put("a", placed)
  (is_cancelled, is_dropped) = (each(true, false), each(true, false))
  expect is_dropped == is_allowed_from(before, :manager, state => {
    state.orders.put("a", Order { ..picked_order(), status: :finished })
    if is_cancelled { state.orders.remove("a") }
    if is_dropped { state.placed_values.remove("a") }
  })
}
