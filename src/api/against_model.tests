// Compares the whole server with the model, while managers, pickers and customers change things. It
// covers what the proofs leave out: that what's sent is what's saved, the reply's JSON, the wording
// for a mix, and `ruled_out`.
import json { Json }
import random
import server/scenarios { TestClient, kill, start }
import /src/answer { Answer, LineAnswer, Pick, Suggestion }
import /src/model { Item, make_world, World }
import /src/testing/bodies { bag, listing, placement, ProductBody, question, range }
import /src/testing/dairy { no_nuts, no_nuts_in }
import /src/testing/replies { offered }
import /src/testing/scenes { hire, Person, sign_up, with_server }
import /src/testing/shop { name_backup }

with scenarios

const stores: List<Text> = ["north", "northeast"]

type Scope = nowhere | everywhere | in_cream

// `world` has the profile, and the products that are in the missing item's category.
type ModeledShop {
  manager: TestClient,
  picker: TestClient,
  customers: List<Person>,
  world: World,
  counts: Map<(Text, Text), Int> = Map(),  // by store and SKU
  in_catalog: Set<Text> = Set(),           // SKUs
  been_in_cream: Set<Text> = Set(),        // SKUs, including deleted ones
  avoid_nuts: Map<Text, Scope> = Map(),    // by customer's id
}

fn ModeledShop.save_profile(edit self, take next: World) {
  body = json.object()
    .put("name", "Milk")
    .object("attributes", json.object().object("fat", json.object().put("closeness", 1)))
    .object("amount_percent", range(next.amount_percent))
    .object("price_percent", range(next.price_percent))
    .put("max_packs_per_item", next.packs_per_item)
    .put("max_products", next.max_products)
    .finish()
  for id in ["milk", "cream"] {
    expect @manager.put("/categories/{id}", body).status() == 200
  }

  @world = World { ..next, items: @world.items }
}

// Products often share a name, or have names that differ only in case.
fn name_of(item: Item) -> Text {
  match item.price % 4 {
    0 | 1 => "Milk"
    2 => "milk"
    else => "Milk {item.sku}"
  }
}

fn ModeledShop.save_product(edit self, item: Item, category: Str) {
  unlabeled = ProductBody {
    name: name_of(item),
    category,
    amount: item.amount,
    unit: "ml",
    price_cents: item.price,
    attributes: Map(),
  }.with_value("fat", item.fat)

  product = if item.nuts is some(nuts) { unlabeled.with_value("nuts", nuts) } else { unlabeled }
  expect @manager.put("/products/{item.sku}", product.json()).status() == 200
  @in_catalog.add(item.sku)
  if category == "cream" { @been_in_cream.add(item.sku) }
  @world.items.retain(it => it.sku != item.sku)
  if category == "milk" and item.sku != "missing" { @world.items.push(item) }
}

fn ModeledShop.count(edit self, store: Str, sku: Str, packs: Int) {
  body = json.object().object("packs", json.object().put(sku, packs)).finish()
  expect @picker.patch("/stores/{store}/stock", body).status() == 204
  @counts[(store, sku)] = packs
}

fn ModeledShop.change_something(edit self, edit rng: random.Rng) {
  drawn = make_world(edit rng)
  (item, store) = (drawn.items[rng.below(drawn.items.size)], stores[rng.below(2)])
  match rng.below(21) {
    0..=7 => {
      @save_product(item, if rng.below(6) == 0 { "cream" } else { "milk" })
      @count(store, item.sku, item.stock)
    }
    8..=11 => if rng.choice(@world.items) is some(known) { @count(store, known.sku, item.stock) }
    12..=14 => @save_profile(drawn)
    15..=17 => {
      Person { client, id } = @customers[rng.below(2)]
      scope = Scope.all[rng.below(3)]
      restrictions: List<Text> = match scope {
        :nowhere => []
        :everywhere => [no_nuts]
        :in_cream => [no_nuts_in("cream")]
      }

      expect client.put("/me/restrictions", listing(restrictions)).status() == 204
      @avoid_nuts[id] = scope
    }
    18 => if rng.choice(@world.items) is some(known) {
      expect @manager.delete("/products/{known.sku}").status() == 204
      @in_catalog.swap_remove(known.sku)
      @counts.retain(((_, sku), _) => sku != known.sku)
      @world.items.retain(it => it.sku != known.sku)
    }
    19 => {
      if rng.below(2) == 0 {
        expect @manager.delete("/stores/{store}").status() == 204
        @counts.retain(((its_store, _), _) => its_store != store)
      }

      expect @manager.put("/stores/{store}", "").status() == 204
    }
    else => {
      kill()
      start([])
    }
  }
}

fn ModeledShop.is_restricted(self, customer: Str, sku: Str) -> Bool {
  match @avoid_nuts.get(customer) else Scope.nowhere {
    :nowhere => false
    :everywhere => true
    :in_cream => @been_in_cream.has(sku)
  }
}

// The model's customer always avoids nuts, so a product that isn't restricted has none.
fn ModeledShop.world_at(self, store: Str, customer: Str) -> World {
  World {
    ..@world,
    items: @world.items.map(item => Item {
      ..item,
      stock: @counts.get((store, item.sku)) else 0,
      nuts: if @is_restricted(customer, item.sku) { item.nuts } else { false },
    }),
  }
}

fn ModeledShop.check_answer(self, store: Str, customer: Str) -> Answer {
  asked = question("missing", customer, @world.quantity, @world.limit)
  response = @picker.post("/stores/{store}/substitutes", asked)
  reply = json.decode<Answer>(response.body)

  here = @world_at(store, customer)
  expect (here, offered(response), reply.complete) == (here, here.expected(), true)

  var ruled_out = Map<Text, Int>()
  for item in here.items.filter(it => it.stock > 0 and it.nuts != false) {
    ruled_out.increment(
      if item.nuts is none { "unchecked_restriction" } else { "breaks_restriction" }
    )
  }

  expect reply.ruled_out == ruled_out
  for suggestion in reply.suggestions {
    check_subjects(suggestion)
    expect suggestion.explanation == @sentences(suggestion)
  }

  reply
}

data Recorded is Json { substitute: Suggestion }

// Orders the missing item, and records the best suggestions in turn, with its picks in reverse.
// Each is recorded just as it was suggested, and asking goes on giving the same answer. Cancelling
// then has to restore the counts, or the answers that follow would be wrong.
fn ModeledShop.pick_each(self, store: Str, customer: Str, answer: Answer) {
  lines = json.object().put("missing", @world.quantity).finish()
  expect @manager.put("/orders/a", placement(customer, lines, store)).status() == 200
  asked = json.object().put("limit", @world.limit).finish()
  for suggestion in answer.suggestions.first_items(3) {
    picks = json.encode(Map.of(suggestion.picks.reversed(), it => (it.sku, it.packs)))
    recorded = @picker.put("/orders/a/lines/missing", bag(0, picks))
    expect json.decode<Recorded>(recorded.json_at("lines.0")).substitute == suggestion
    expect recorded.int_at("total_cents") == suggestion.price_cents
    expect @picker.post("/orders/a/lines/missing/substitutes", asked).body == json.encode(answer)
  }

  expect @manager.delete("/orders/a").status() == 204
}

// Orders the missing item, and names a backup for it. Returns the picker's list.
fn ModeledShop.check_backup(
  self,
  store: Str,
  customer: Person,
  backup: Str,
  usual: Answer,
) -> List<Text> {
  lines = json.object().put("missing", @world.quantity).finish()
  expect @manager.put("/orders/a", placement(customer.id, lines, store)).status() == 200
  expect name_backup(customer.client, "a", "missing", backup).status()
    == if @in_catalog.has(backup) { 200 } else { 404 }

  asked = json.object().put("limit", @world.limit).finish()
  reply = @picker.post("/orders/a/lines/missing/substitutes", asked)
  (here, listed) = (@world_at(store, customer.id), offered(reply))
  expect (here, backup, listed) == (here, backup, here.expected_with(backup))

  answer = json.decode<LineAnswer>(reply.body)
  expect (answer.ordered, answer.complete, answer.ruled_out)
    == (usual.ordered, true, usual.ruled_out)
  for it in answer.suggestions {
    expect it.suggestion.value.explanation == @sentences(it.suggestion.value)
  }

  expect @manager.delete("/orders/a").status() == 204
  listed
}

// However it's worded, each sentence about content points to its own pick and to no other.
fn check_subjects(suggestion: Suggestion) {
  owners = suggestion.picks.flat_map(pick => pick.differences.map(_ => pick.sku))
  for at, owner in owners {
    (subject, _) = suggestion.explanation[at].cut(':')
    meant = suggestion.picks.filter(it => it.name == subject or subject.contains(it.sku))
    expect (subject, meant.map(it => it.sku).join(" or ")) == (subject, owner)
  }
}

fn shares_name(suggestion: Suggestion, pick: Pick) -> Bool {
  suggestion.picks.any(other => other.sku != pick.sku and other.name == pick.name)
}

fn ModeledShop.sentences(self, suggestion: Suggestion) -> List<Text> {
  var sentences = List<Text>(), amount = 0, price = 0
  for pick in suggestion.picks {
    item = @world.items.first_where(it => it.sku == pick.sku) else panic("the model listed it")
    (amount, price) = (amount + item.amount * pick.packs, price + item.price * pick.packs)
    pack = if shares_name(suggestion, pick) { " ({item.amount} ml, {item.sku})" } else { "" }
    subject = "{name_of(item)}{pack}"
    if item.fat != 4 {
      sentences.push("{subject}: fat is {item.fat} % instead of 4 %.")
    }

    if item.nuts != false {
      value = if item.nuts is none { "unknown" } else { "yes" }
      sentences.push("{subject}: nuts is {value} instead of no.")
    }
  }

  ordered = 12 * @world.quantity
  sentences.push(compared("amount", ordered, amount, ml => "{ml} ml"))
  sentences.push(
    compared("price", ordered, price, cents => "{cents / 100}.{(cents % 100).zero_pad(2)}")
  )
  sentences
}

fn compared(what: Str, ordered: Int, actual: Int, shown: fn(Int) -> Text) -> Text {
  if actual == ordered { return "The {what} is the same, {shown(actual)}." }
  change = if actual > ordered {
    "{shown(actual - ordered)} more"
  } else {
    "{shown(ordered - actual)} less"
  }

  "The {what} is {change}, {shown(actual)} instead of {shown(ordered)}."
}

test "each store's answer for each customer agrees with the model, after every change" {
  set_time_limit(120s)
  with_server(() => {
    var rng = random.new(3), explained_mixes = 0, with_ruled_out = 0, after_moves = 0
    var partly_shared = 0, backup_rng = random.new(6), moved_up = 0, brought_in = 0
    var shop = ModeledShop {
      manager: hire("meg", "manager"),
      picker: hire("pat", "picker"),
      customers: [sign_up("ann"), sign_up("bo")],
      world: World { ..make_world(edit rng), items: [] },
    }

    expect shop.manager.put("/attributes/fat", `{"type":"number","unit":"%"}`).status() == 200
    expect shop.manager.put("/attributes/nuts", `{"type":"flag"}`).status() == 200
    shop.save_profile(make_world(edit rng))
    shop.save_product(
      Item { sku: "missing", amount: 12, price: 12, stock: 9, fat: 4, nuts: false },
      "milk",
    )
    for store in stores {
      expect shop.manager.put("/stores/{store}", "").status() == 204
      shop.count(store, "missing", 9)
    }

    for _ in 0..600 {
      shop.change_something(edit rng)
      for store in stores {
        for customer in shop.customers {
          reply = shop.check_answer(store, customer.id)
          if reply.suggestions.any(it => it.picks.size > 1) {
            shop.pick_each(store, customer.id, reply)
          }

          backup = "p{backup_rng.below(6)}"
          listed = shop.check_backup(store, customer, backup, reply)
          if listed.any(it => it.starts_with("backup")) {
            place = reply.suggestions.find_where(it => it.picks is [only] and only.sku == backup)
            if place is none { brought_in += 1 } else if place != 0 { moved_up += 1 }
          }

          if not reply.ruled_out.is_empty() {
            with_ruled_out += 1
            if shop.avoid_nuts.get(customer.id) == :in_cream { after_moves += 1 }
          }

          partly_shared += reply.suggestions.count(it => {
            0 < it.picks.count(pick => shares_name(it, pick)) < it.picks.size
          })

          explained_mixes += reply.suggestions.count(
            it => it.picks.count(pick => not pick.differences.is_empty()) > 1
          )
        }
      }
    }

    // The changes really do reach the restrictions, moved products, and mixes in which several
    // products differ.
    expect with_ruled_out > 100 and after_moves > 20 and explained_mixes > 100

    // They also reach mixes in which only some of the products share a name.
    expect partly_shared > 20

    // Some backups were lower on the list, and some were past its limit.
    expect moved_up > 50 and brought_in > 20
  })
}
