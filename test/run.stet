// Runs the built server on the largest category, with the hardest search, and kills it between two
// rankings. Then it picks the longest order, times small requests that name the largest rows,
// corrects a product in the largest order, and closes a very large store.
// It's given the program's path in PROGRAM, and its address in URL.
import exec
import json { Json }
import settings
import tasks
import web

data Session is Json { id: Text, token: Text }
data Suggestion is Json { amount: Int, is_backup: Bool = false }
data Answer is Json { suggestions: List<Suggestion>, complete: Bool }
data Order is Json { status: Text }

const category_size = 5_000
const password = "a long password"

const category = `{"name":"Nuts","attributes":{},"max_products":5,"max_packs_per_item":100,`
  + `"amount_percent":{"min":90,"max":110},"price_percent":{"min":0,"max":1000}}`

// Starts the server, and waits until it says that it's ready.
fn start() -> exec.Child {
  program = settings.program("PROGRAM") else panic("PROGRAM isn't set")
  options = exec.Start {
    output: :pipe,
    env: [
      exec.Variable { name: "ADMIN_NAME", value: "root" },
      exec.Variable { name: "ADMIN_PASSWORD", value: password },
    ],
    overrides: exec.any_environment(),
  }

  :started(server) = exec.start(program, options) else panic("the server didn't start")
  if Exec.stream(server, :output)?.next() is none { panic("the server didn't start") }
  server
}

fn sku(number: Int) -> Text { number.zero_pad(64) }

// Only product 0 has an odd amount, so no mix is ever exact and the search can't end early.
fn product(number: Int, earlier_count: Int = 0) -> Text {
  json.object()
    .put("name", "Nuts")
    .put("category", "nuts")
    .put("amount", if number == 0 { 1_001 } else { 20 + 2 * (number % 200) })
    .put("unit", "g")
    .put("price_cents", if number == 0 { 1_000 } else { 1 + number % 97 })
    .object("attributes", json.object())
    .put("earlier_categories", List.filled_by(earlier_count, sku))
    .finish()
}

fn send(api: web.Client, method: Str, path: Url, body: Str) -> web.Response {
  api.request(path, web.Request { method, body: :bytes("application/json", body) })
}

fn fill_store(api: web.Client) {
  _ = send(api, "PUT", "/stores/north", "")
  _ = send(api, "PUT", "/categories/nuts", category)
  _ = tasks.map_index(category_size, 16, number => {
    send(api, "PUT", "/products/{sku(number)}", product(number, earlier_count: 100)).status
  })

  counts = Map.of_pairs(List.filled_by(category_size, number => (sku(number), 1_000_000)))
  _ = send(api, "PATCH", "/stores/north/stock", json.object().put("packs", counts).finish())
}

// None of these covers a product, so each is compared with all of every product's categories.
fn save_restrictions(api: web.Client) {
  _ = send(api, "PUT", "/attributes/salted", `{"type":"flag"}`)
  _ = send(api, "PUT", "/categories/{sku(100)}", category)
  one = "\{\"attribute\":\"salted\",\"must\":\{\"be\":false},\"category\":\"{sku(100)}\"}"
  _ = send(
    api,
    "PUT",
    "/me/restrictions",
    "\{\"restrictions\":[{List.filled(100, one).join(",")}]}",
  )
}

// Places an order of 200 lines of 1,000 packs, and fills each with five other products of the same
// amount, and names a sixth as its backup. The cheapest products aren't ordered, since their
// substitutes would be too dear.
fn fill_longest_order(api: web.Client, path: Url, customer: Str) {
  numbers = copy List.filled_by(400, n => n).filter(n => n % 97 >= 10)[..200]
  lines = Map.of(numbers, n => (sku(n), 1_000))
  placement = json.object().put("store", "north").put("customer", customer).put("lines", lines)
  _ = send(api, "PUT", path, placement.finish())
  _ = tasks.map_index(numbers.size, 16, i => {
    picks = Map.of_pairs(List.filled_by(5, k => (sku(numbers[i] + 400 * (k + 1)), 200)))
    bag = json.object().put("found", 1).put("picks", picks).finish()
    send(api, "PUT", "{path}/lines/{sku(numbers[i])}", bag).status
  })

  _ = tasks.map_index(numbers.size, 16, i => {
    backup = json.object().put("sku", sku(numbers[i] + 2_400)).finish()
    send(api, "PUT", "{path}/lines/{sku(numbers[i])}/backup", backup).status
  })

  _ = send(api, "DELETE", "{path}/lines/{sku(numbers[1])}/backup", "")
  reply = send(api, "POST", "{path}/lines/{sku(numbers[0])}/substitutes", `{"limit":50}`)
  listed = reply.parse_json<Answer>().suggestions
  if listed.size != 50 or not listed[0].is_backup { panic("expected a full list, backup first") }
}

fn pick_longest_orders(api: web.Client, customer: Str) {
  counts = api.request("/stores/north/stock?limit=200", web.Request {}).body
  fill_longest_order(api, "/orders/a", customer)
  _ = send(api, "DELETE", "/orders/a", "")
  if api.request("/stores/north/stock?limit=200", web.Request {}).body != counts {
    panic("cancelling didn't put the packs back")
  }

  fill_longest_order(api, "/orders/b", customer)
  order = send(api, "POST", "/orders/b/finish", "").parse_json<Order>()
  if order.status != "finished" { panic("the order wasn't finished") }
}

// Orders 200 products that each have 200 of the longest values, and corrects the last one's last.
fn correct_largest_order(api: web.Client, customer: Str) {
  names = List.filled_by(200, sku)
  choice = json.object().put("type", "choice").put("options", names[..2]).finish()
  for name in names { _ = send(api, "PUT", "/attributes/{name}", choice) }
  _ = send(api, "PUT", "/categories/full", category)
  values = json.encode(Map.of(names, name => (name, sku(0))))
  body = product(0).replace("nuts", "full").replace("\{}", values)
  skus = List.filled_by(200, number => "full{number.zero_pad(60)}")
  for it in skus { _ = send(api, "PUT", "/products/{it}", body) }

  ones = Map.of(skus, it => (it, 1))
  _ = send(api, "PATCH", "/stores/north/stock", json.object().put("packs", ones).finish())
  placement = json.object().put("store", "north").put("customer", customer).put("lines", ones)
  _ = send(api, "PUT", "/orders/c", placement.finish())
  for it in skus { _ = send(api, "PUT", "/orders/c/lines/{it}", `{"found":1}`) }

  avoided = names[100..].map(name => {
    "\{\"attribute\":\"{name}\",\"must\":\{\"avoid\":[\"{sku(1)}\"]},\"category\":\"full\"}"
  })

  _ = send(api, "PUT", "/me/restrictions", "\{\"restrictions\":[{avoided.join(",")}]}")
  corrected = body.replace("{sku(199)}\":\"{sku(0)}", "{sku(199)}\":\"{sku(1)}")
  _ = send(api, "PUT", "/products/{skus[199]}", corrected)
  refused = api.send("/orders/c/finish", web.Request { method: "POST" })
  if refused.status() != 409 { panic("a corrected order wasn't refused") }
  _ = send(api, "PUT", "/products/{skus[199]}", body)
  _ = send(api, "POST", "/orders/c/finish", "")
}

// Defines a category, and the 100 attributes that its profile names, each with this many short
// options and as many long ones. It has 51 products in stock, and product 0 differs from the others
// in every attribute.
fn add_aisle(api: web.Client, id: Str, option_count: Int) {
  short = List.filled_by(option_count, number => "{number}")
  options = json.encode(short + List.filled_by(option_count, sku))
  names = List.filled_by(100, number => "{id}{number}")
  for name in names {
    _ = send(api, "PUT", "/attributes/{name}", "\{\"type\":\"choice\",\"options\":{options}}")
  }

  rule = "\{\"may_only_improve\":\{\"worst_to_best\":{json.encode(short)}}}"
  rules = names.map(name => "\"{name}\":{rule}").join(",")
  _ = send(api, "PUT", "/categories/{id}", category.replace("\{}", "\{{rules}}"))
  for number in 0..=50 {
    values = names.map(name => "\"{name}\":\"{min(number, 1)}\"").join(",")
    body = product(0).replace("nuts", id).replace("\{}", "\{{values}}")
    _ = send(api, "PUT", "/products/{id}{number}", body)
    _ = send(api, "PATCH", "/stores/north/stock", "\{\"packs\":\{\"{id}{number}\":1}}")
  }
}

// Sends the same request for the small aisle and the large one in turn. Their best times are
// compared, so that a slow or a busy machine doesn't matter.
fn check_cost<E>(what: Str, send_for: fn(Str) -> web.Response fails E) {
  var small = 1h, large = 1h
  for _ in 0..20 {
    began = Clock.monotonic()
    _ = send_for("small")
    between = Clock.monotonic()
    _ = send_for("large")
    (small, large) = (min(small, between - began), min(large, Clock.monotonic() - between))
  }

  if large > small * 4 + 2ms {
    Log.line("{what} took {large} with large rows, and {small} with small ones")
    panic("a request was slowed by rows that it only names")
  }
}

fn check_large_rows(api: web.Client, customer: Str) {
  add_aisle(api, "small", 2)
  add_aisle(api, "large", 400)  // This is about the most that fits in a profile's body.
  check_cost("a ranking", id => {
    question = json.object().put("sku", "{id}0").put("customer", customer).put("limit", 50)
    send(api, "POST", "/stores/north/substitutes", question.finish())
  })

  check_cost("saving restrictions", id => {
    one = "\{\"attribute\":\"small0\",\"must\":\{\"avoid\":[\"0\"]},\"category\":\"{id}\"}"
    all = List.filled(100, one).join(",")
    send(api, "PUT", "/me/restrictions", "\{\"restrictions\":[{all}]}")
  })
}

// A request's usual limit on CPU time wouldn't be enough for these 125,000 counts.
fn close_large_store(api: web.Client) {
  path: Url = "/stores/{sku(0)}"
  _ = send(api, "PUT", path, "")
  for aisle in 1..=25 {
    _ = send(api, "PUT", "/categories/aisle{aisle}", category)
    body = product(0).replace("nuts", "aisle{aisle}")
    skus = List.filled_by(category_size, number => sku(aisle * category_size + number))
    _ = tasks.map_index(
      category_size,
      64,
      i => send(api, "PUT", "/products/{skus[i]}", body).status,
    )
    counts = json.object().put("packs", Map.of(skus, it => (it, 1))).finish()
    _ = send(api, "PATCH", "/stores/{sku(0)}/stock", counts)
  }

  _ = send(api, "DELETE", path, "")
}

fn main() {
  url = settings.url("URL") else panic("URL isn't set")
  var api = web.Client { site: web.site(url) }, server = start()
  login = json.object().put("name", "root").put("password", password).finish()
  root = send(api, "POST", "/login", login).parse_json<Session>()
  api.auth = web.bearer_from_secret(copy root.token, url)
  fill_store(api)
  save_restrictions(api)

  question = json.object()
    .put("sku", sku(0))
    .put("customer", root.id)
    .put("quantity", 999)
    .put("limit", 50)
    .finish()
  began = Clock.monotonic()
  first = send(api, "POST", "/stores/north/substitutes", question)
  if Clock.monotonic() - began > 5s { panic("the picker waited too long") }
  answer = first.parse_json<Answer>()
  if answer.complete or answer.suggestions.size != 50 { panic("expected a full list, cut short") }

  _ = exec.stop(server, :kill, 0s)
  server = start()
  replies = tasks.map_index(4, _ => send(api, "POST", "/stores/north/substitutes", question).body)
  if replies.any(body => body != first.body) { panic("the ranking changed") }

  pick_longest_orders(api, root.id)
  check_large_rows(api, root.id)
  correct_largest_order(api, root.id)
  close_large_store(api)
  if exec.stop(server, :term, 10s) is not :exited(0) { panic("the server didn't stop cleanly") }
}
