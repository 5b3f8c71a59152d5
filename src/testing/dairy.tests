// The shop that the tests of orders share. Ann avoids nuts, and every order is at `north`.
import json { Json }
import server/scenarios { Reply, TestClient }
import ../answer { LineAnswer }
import ./scenes { hire, Person, sign_up }

pub data Dairy { mo: TestClient, pat: TestClient, kim: TestClient, ann: Person, bob: Person }

pub const milk = `{"name":"Milk","attributes":{"fat":{"closeness":1}},`
  + `"amount_percent":{"min":90,"max":125},"price_percent":{"min":0,"max":130}}`

pub const no_nuts = `{"attribute":"nuts","must":{"be":false}}`

pub const first_counts = "5 almond, 1 farm, 5 gold, 2 small, 2 whole"

pub fn carton(name: Str, ml: Int, cents: Int, fat: Str, nuts: Bool = false) -> Text {
  "\{\"name\":\"{name}\",\"category\":\"milk\",\"amount\":{ml},\"unit\":\"ml\","
    + "\"price_cents\":{cents},\"attributes\":\{\"fat\":{fat},\"nuts\":{nuts}}}"
}

fn open_basic_dairy() -> Dairy {
  shop = Dairy {
    mo: hire("mo", "manager"),
    pat: hire("pat", "picker"),
    kim: hire("kim", "picker"),
    ann: sign_up("ann"),
    bob: sign_up("bob"),
  }

  expect shop.mo.put("/attributes/nuts", `{"type":"flag"}`).status() == 200
  expect shop.mo.put("/attributes/fat", `{"type":"number","unit":"%"}`).status() == 200
  expect shop.mo.put("/categories/milk", milk).status() == 200
  expect shop.mo.put("/stores/north", "").status() == 204
  shop.save("farm", carton("Farm", 1_000, 240, "4"))
  shop.save("small", carton("Small", 500, 110, "3.5"))
  shop.save("whole", carton("Whole", 1_000, 200, "3.5"))
  shop.count(`{"farm":1,"small":2,"whole":2}`)
  shop.restrict_ann([no_nuts])
  shop
}

// It has `first_counts`, and no orders.
pub fn open_dairy() -> Dairy {
  shop = open_basic_dairy()
  shop.save("almond", carton("Almond", 1_000, 200, "1.4", nuts: true))
  shop.save("gold", carton("Gold", 1_000, 300, "3.5"))
  shop.count(`{"almond":5,"gold":5}`)
  shop
}

pub const shop_counts = "1 farm, 5 light, 2 small, 2 whole"

// It has `shop_counts`, and nothing in the category `plant`. Ann has the order `a` and Bob has `b`,
// each of two `whole`.
pub fn open_shop() -> Dairy {
  shop = open_basic_dairy()
  expect shop.mo.put("/categories/plant", milk.replace("Milk", "Plant")).status() == 200
  shop.save("light", carton("Light", 1_000, 200, "1.4"))
  shop.count(`{"light":5}`)
  expect shop.place("a", shop.ann, `{"whole":2}`).status() == 200
  expect shop.place("b", shop.bob, `{"whole":2}`).status() == 200
  shop
}

// The same shop with `SMALL` beside `small`, from the last build that allowed that. Its orders have
// no placed values.
pub const old_shop = embed "../../test/before-corrections/"

pub fn Dairy.save(self, sku: Str, product: Str) {
  expect @mo.put("/products/{sku}", product).status() == 200
}

pub fn Dairy.count(self, packs: Str) {
  expect @pat.patch("/stores/north/stock", "\{\"packs\":{packs}}").status() == 204
}

pub fn Dairy.restrict_ann(self, restrictions: [Str]) {
  body = "\{\"restrictions\":[{restrictions.join(",")}]}"
  expect @ann.client.put("/me/restrictions", body).status() == 204
}

data Count is Json { sku: Text, packs: Int }

// Written as `first_counts` is.
pub fn Dairy.counts(self, store: Str = "north") -> Text {
  counts = json.decode<List<Count>>(@pat.get("/stores/{store}/stock").json_at("items"))
  counts.map(it => "{it.packs} {it.sku}").join(", ")
}

pub fn placement(customer: Str, lines: Str, store: Str = "north") -> Text {
  "\{\"store\":\"{store}\",\"customer\":\"{customer}\",\"lines\":{lines}}"
}

pub fn Dairy.place(self, id: Str, customer: Person, lines: Str) -> Reply {
  @mo.put("/orders/{id}", placement(customer.id, lines))
}

pub fn Dairy.place_a_and_b(self) {
  expect @place("a", @ann, `{"whole":3}`).status() == 200
  expect @place("b", @bob, `{"whole":1,"gold":1}`).status() == 200
}

pub fn Dairy.ask(self, id: Str, sku: Str, body: Str = `{}`) -> Reply {
  @pat.post("/orders/{id}/lines/{sku}/substitutes", body)
}

// Writes each suggestion for a line as in "2 a + 1 b", or "backup: 2 a".
pub fn listed(reply: Reply) -> List<Text> {
  json.decode<LineAnswer>(reply.body).suggestions.map(it => {
    picks = it.suggestion.value.picks.map(pick => "{pick.packs} {pick.sku}").join(" + ")
    if it.is_backup is none { picks } else { "backup: {picks}" }
  })
}

pub fn Dairy.record(self, id: Str, sku: Str, found: Int, picks: Str = "") -> Reply {
  @pat.put("/orders/{id}/lines/{sku}", bag(found, picks))
}

pub fn Dairy.finish(self, id: Str) -> Reply { @pat.post("/orders/{id}/finish", "") }

// As in "409 not_recorded lines.whole".
pub fn blocker(reply: Reply) -> Text { "{refusal(reply)} {reply.text_at("field")}" }

pub fn name_backup(client: TestClient, id: Str, sku: Str, backup: Str) -> Reply {
  client.put("/orders/{id}/lines/{sku}/backup", json.object().put("sku", backup).finish())
}

pub fn remove_backup(client: TestClient, id: Str, sku: Str) -> Reply {
  client.delete("/orders/{id}/lines/{sku}/backup")
}

pub fn bag(found: Int, picks: Str = "") -> Text {
  if picks.is_empty() { "\{\"found\":{found}}" } else { "\{\"found\":{found},\"picks\":{picks}}" }
}

// As in "409 not_in_stock".
pub fn refusal(reply: Reply) -> Text { "{reply.status()} {reply.text_at("error")}" }

data Listed is Json { id: Text }

// Returns the ids on a page of orders, as in "a b".
pub fn ids(page: Reply) -> Text {
  json.decode<List<Listed>>(page.json_at("items")).map(it => it.id).join(" ")
}
