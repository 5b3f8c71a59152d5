// Runs the built server on the largest input of each kind. It's given the program's path in
// PROGRAM, and its address in URL.
//
// The steps share one server. Each makes its own store, customer and products, unless it takes a
// LargestCategory.
import exec
import json { Json, RawJson }
import settings
import tasks
import web

fn main() {
  var server = start()
  admin = sign_in("/login", "root").api

  largest = stock_largest_category(admin)
  check_hardest_search(admin, largest, edit server)
  pick_longest_orders(admin, largest)

  check_large_rows(admin)
  correct_largest_order(admin)
  close_large_store(admin)
  if exec.stop(server, :term, 10s) is not :exited(0) { panic("the server didn't stop cleanly") }
}

// The server and its callers.

const password = "a long password"

// Starts the server, and waits until it says that it's ready.
fn start() -> exec.Child {
  program = settings.program("PROGRAM") else panic("PROGRAM isn't set")
  options = exec.Start {
    output: :pipe,
    env: [
      exec.Variable { name: "ADMIN_NAME", value: "root" },
      exec.Variable { name: "ADMIN_PASSWORD", value: password },
    ],
    overrides: exec.any_environment(),
  }

  :started(server) = exec.start(program, options) else panic("the server didn't start")
  if Exec.stream(server, :output)?.next() is none { panic("the server didn't start") }
  server
}

data Session is Json { id: Text, token: Text }
data Member { id: Text, api: web.Client }

// `path` is /login or /join.
fn sign_in(path: Url, name: Str) -> Member {
  url = settings.url("URL") else panic("URL isn't set")
  var api = web.Client { site: web.site(url) }
  login = json.object().put("name", name).put("password", password).finish()
  session = send(api, "POST", path, login).parse_json<Session>()
  api.auth = web.bearer_from_secret(copy session.token, url)
  Member { id: session.id, api }
}

// Fails unless the reply's status is 2xx.
fn send(api: web.Client, method: Str, path: Url, body: Str = "") -> web.Response {
  api.request(path, web.Request { method, body: :bytes("application/json", body) })
}

// What's sent, and what's read of the replies.

const max_category_size = 5_000

// Names of one kind are as long as a name can be, and differ only at their ends.
fn longest(kind: Str, number: Int) -> Text { "{kind}{number.zero_pad(64 - kind.size)}" }

data Product is Json {
  name: Text = "Nuts",
  category: Text,
  amount: Int = 1_001,
  unit: Text = "g",
  price_cents: Int = 1_000,
  attributes: Map<Text, Text> = Map(),
  earlier_categories: List<Text> = [],
}

data Restriction is Json { attribute: Text, must: RawJson, category: Text }
data Suggestion is Json { amount: Int, is_backup: Bool = false }
data Answer is Json { suggestions: List<Suggestion>, complete: Bool }
data Order is Json { status: Text }

fn define_choice(admin: web.Client, attribute: Str, options: [Text]) {
  choice = json.object().put("type", "choice").put("options", options)
  _ = send(admin, "PUT", "/attributes/{attribute}", choice.finish())
}

// It allows the largest mixes, at any price.
fn save_category(admin: web.Client, id: Str, rules: Map<Text, RawJson> = Map()) {
  profile = json.object()
    .put("name", "Nuts")
    .put("attributes", rules)
    .put("max_products", 5)
    .put("max_packs_per_item", 100)
    .raw("amount_percent", `{"min":90,"max":110}`)
    .raw("price_percent", `{"min":0,"max":1000}`)
  _ = send(admin, "PUT", "/categories/{id}", profile.finish())
}

fn save_product(admin: web.Client, sku: Str, product: Product) -> web.Response {
  send(admin, "PUT", "/products/{sku}", json.encode(product))
}

fn count_each(admin: web.Client, store: Str, skus: [Text], packs: Int) {
  counts = json.object().put("packs", Map.of(skus, sku => (sku, packs)))
  _ = send(admin, "PATCH", "/stores/{store}/stock", counts.finish())
}

fn avoiding(attribute: Str, option: Text, category: Str) -> Restriction {
  Restriction { attribute, must: json.object().put("avoid", [option]).finish_raw(), category }
}

fn restrict(customer: Member, restrictions: [Restriction]) -> web.Response {
  listing = json.object().put("restrictions", restrictions)
  send(customer.api, "PUT", "/me/restrictions", listing.finish())
}

// Returns a new customer with 100 restrictions. None covers a product, so each is compared with all
// of every product's categories.
fn join_with_most_restrictions(admin: web.Client, name: Str) -> Member {
  (customer, empty_category) = (sign_in("/join", name), longest("category", 100))
  _ = send(admin, "PUT", "/attributes/salted", `{"type":"flag"}`)
  save_category(admin, empty_category)
  must = json.object().put("be", false).finish_raw()
  unsalted = Restriction { attribute: "salted", must, category: empty_category }
  _ = restrict(customer, List.filled(100, unsalted))
  customer
}

// Asks for the longest list.
fn ask(admin: web.Client, store: Str, customer: Member, sku: Str, quantity: Int) -> web.Response {
  question = json.object()
    .put("sku", sku)
    .put("customer", customer.id)
    .put("quantity", quantity)
    .put("limit", 50)
  send(admin, "POST", "/stores/{store}/substitutes", question.finish())
}

// Each of the order's lines is for `quantity` packs.
fn place(admin: web.Client, id: Str, store: Str, customer: Member, skus: [Text], quantity: Int) {
  lines = Map.of(skus, sku => (sku, quantity))
  placement = json.object().put("store", store).put("customer", customer.id).put("lines", lines)
  _ = send(admin, "PUT", "/orders/{id}", placement.finish())
}

// The largest category.

// A store that has plenty of each `nut`, and a customer with the most restrictions.
data LargestCategory { store: Text, customer: Member }

fn nut_sku(number: Int) -> Text { longest("nut", number) }

// Only nut 0 has an odd amount, so no mix is ever exact and the search can't end early. Nuts whose
// numbers are 200 apart have the same amount.
fn nut(number: Int) -> Product {
  Product {
    category: "nuts",
    amount: if number == 0 { 1_001 } else { 20 + 2 * (number % 200) },
    price_cents: if number == 0 { 1_000 } else { 1 + number % 97 },
    earlier_categories: List.filled_by(100, i => longest("category", i)),
  }
}

fn stock_largest_category(admin: web.Client) -> LargestCategory {
  store = "nut-store"
  _ = send(admin, "PUT", "/stores/{store}")
  save_category(admin, "nuts")
  skus = List.filled_by(max_category_size, nut_sku)
  _ = tasks.map_index(
    skus.size,
    16,
    number => save_product(admin, skus[number], nut(number)).status,
  )
  count_each(admin, store, skus, 1_000_000)
  LargestCategory { store, customer: join_with_most_restrictions(admin, "ann") }
}

// It's answered in time, and in the same way once the server has been killed and started again.
fn check_hardest_search(admin: web.Client, largest: LargestCategory, edit server: exec.Child) {
  LargestCategory { store, customer } = largest
  began = Clock.monotonic()
  first = ask(admin, store, customer, nut_sku(0), 999)
  if Clock.monotonic() - began > 5s { panic("the picker waited too long") }
  answer = first.parse_json<Answer>()
  if answer.complete or answer.suggestions.size != 50 { panic("expected a full list, cut short") }

  _ = exec.stop(server, :kill, 0s)
  server = start()
  replies = tasks.map_index(4, _ => ask(admin, store, customer, nut_sku(0), 999).body)
  if replies.any(body => body != first.body) { panic("the ranking changed") }
}

// Cancels one of the longest orders, and finishes another.
fn pick_longest_orders(admin: web.Client, largest: LargestCategory) {
  stock: Url = "/stores/{largest.store}/stock?limit=200"
  counts = admin.request(stock, web.Request {}).body
  fill_longest_order(admin, largest, "cancelled")
  _ = send(admin, "DELETE", "/orders/cancelled")
  if admin.request(stock, web.Request {}).body != counts {
    panic("cancelling didn't put the packs back")
  }

  fill_longest_order(admin, largest, "finished")
  order = send(admin, "POST", "/orders/finished/finish").parse_json<Order>()
  if order.status != "finished" { panic("the order wasn't finished") }
}

// Places an order of 200 lines of 1,000 packs, and fills each with five other products of the same
// amount, and names a sixth as its backup. The cheapest products aren't ordered, since their
// substitutes would be too dear.
fn fill_longest_order(admin: web.Client, largest: LargestCategory, id: Str) {
  LargestCategory { store, customer } = largest
  numbers = copy List.filled_by(400, n => n).filter(n => n % 97 >= 10)[..200]
  skus = numbers.map(nut_sku)
  place(admin, id, store, customer, skus, 1_000)
  lines: Url = "/orders/{id}/lines"
  _ = tasks.map_index(skus.size, 16, i => {
    picks = Map.of_pairs(List.filled_by(5, k => (nut_sku(numbers[i] + 400 * (k + 1)), 200)))
    bag = json.object().put("found", 1).put("picks", picks).finish()
    send(admin, "PUT", "{lines}/{skus[i]}", bag).status
  })

  _ = tasks.map_index(skus.size, 16, i => {
    backup = json.object().put("sku", nut_sku(numbers[i] + 2_400)).finish()
    send(customer.api, "PUT", "{lines}/{skus[i]}/backup", backup).status
  })

  _ = send(customer.api, "DELETE", "{lines}/{skus[1]}/backup")
  reply = send(admin, "POST", "{lines}/{skus[0]}/substitutes", `{"limit":50}`)
  listed = reply.parse_json<Answer>().suggestions
  if listed.size != 50 or not listed[0].is_backup { panic("expected a full list, backup first") }
}

// The largest profile and attributes.

// A small request isn't slowed much by naming them.
fn check_large_rows(admin: web.Client) {
  (store, customer) = ("aisle-store", join_with_most_restrictions(admin, "bob"))
  _ = send(admin, "PUT", "/stores/{store}")
  add_aisle(admin, store, "small", 2)
  add_aisle(admin, store, "large", 400)  // This is about the most that fits in a profile's body.
  check_cost("a ranking", aisle => ask(admin, store, customer, aisle_sku(aisle, 0), 1))
  check_cost("saving restrictions", aisle => {
    restrict(customer, List.filled(100, avoiding(aisle_attribute("small", 0), "0", aisle)))
  })
}

fn aisle_sku(aisle: Str, number: Int) -> Text { "{aisle}-product{number}" }
fn aisle_attribute(aisle: Str, number: Int) -> Text { "{aisle}{number}" }

// Defines a category, and the 100 attributes that its profile names, each with this many short
// options and as many long ones. It has 51 products in stock, and product 0 differs from the others
// in every attribute.
fn add_aisle(admin: web.Client, store: Str, aisle: Str, option_count: Int) {
  short = List.filled_by(option_count, number => "{number}")
  options = short + List.filled_by(option_count, number => longest("option", number))
  attributes = List.filled_by(100, number => aisle_attribute(aisle, number))
  for attribute in attributes { define_choice(admin, attribute, options) }

  better = json.object().put("worst_to_best", short)
  rule = json.object().object("may_only_improve", better).finish_raw()
  save_category(admin, aisle, Map.of(attributes, it => (it, rule)))

  skus = List.filled_by(51, number => aisle_sku(aisle, number))
  for number, sku in skus {
    values = Map.of(attributes, it => (it, short[min(number, 1)]))
    _ = save_product(admin, sku, Product { category: aisle, attributes: values })
  }

  count_each(admin, store, skus, 1)
}

// Sends the same request for the small aisle and the large one in turn. Their best times are
// compared, so that a slow or a busy machine doesn't matter.
fn check_cost<E>(what: Str, send_for: fn(Str) -> web.Response fails E) {
  var small = 1h, large = 1h
  for _ in 0..20 {
    began = Clock.monotonic()
    _ = send_for("small")
    between = Clock.monotonic()
    _ = send_for("large")
    (small, large) = (min(small, between - began), min(large, Clock.monotonic() - between))
  }

  if large > small * 4 + 2ms {
    Log.line("{what} took {large} with large rows, and {small} with small ones")
    panic("a request was slowed by rows that it only names")
  }
}

// The largest order.

// Orders 200 products that each have 200 of the longest values, and corrects the last one's last.
fn correct_largest_order(admin: web.Client) {
  (store, category, customer) = ("labeled-store", "labeled", sign_in("/join", "cy"))
  (allowed, avoided) = (longest("option", 0), longest("option", 1))
  attributes = List.filled_by(200, number => longest("attribute", number))
  for attribute in attributes { define_choice(admin, attribute, [allowed, avoided]) }
  save_category(admin, category)
  as_placed = Product { category, attributes: Map.of(attributes, it => (it, allowed)) }
  skus = List.filled_by(200, number => longest("labeled", number))
  for sku in skus { _ = save_product(admin, sku, as_placed) }

  _ = send(admin, "PUT", "/stores/{store}")
  count_each(admin, store, skus, 1)
  place(admin, "corrected", store, customer, skus, 1)
  for sku in skus {
    _ = send(admin, "PUT", "/orders/corrected/lines/{sku}", `{"found":1}`)
  }

  _ = restrict(customer, attributes[100..].map(it => avoiding(it, avoided, category)))
  var corrected = copy as_placed
  corrected.attributes[attributes[199]] = avoided
  _ = save_product(admin, skus[199], corrected)
  refused = admin.send("/orders/corrected/finish", web.Request { method: "POST" })
  if refused.status() != 409 { panic("a corrected order wasn't refused") }

  _ = save_product(admin, skus[199], as_placed)
  _ = send(admin, "POST", "/orders/corrected/finish")
}

// A very large store.

// A request's usual limit on CPU time wouldn't be enough for these 125,000 counts.
fn close_large_store(admin: web.Client) {
  store = longest("store", 0)
  _ = send(admin, "PUT", "/stores/{store}")
  for shelf in 0..25 {
    product = Product { category: "shelf{shelf}" }
    save_category(admin, product.category)
    skus = List.filled_by(max_category_size, i => longest("sku", shelf * max_category_size + i))
    _ = tasks.map_index(skus.size, 64, i => save_product(admin, skus[i], product).status)
    count_each(admin, store, skus, 1)
  }

  _ = send(admin, "DELETE", "/stores/{store}")
}
