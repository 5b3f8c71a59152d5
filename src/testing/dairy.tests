// The shop that the tests of orders share. Ann avoids nuts, and every order is at `north`.
import json { Json }
import server/scenarios { Reply, TestClient }
import ./bodies { bag, listing, placement, ProductBody, profile, restriction }
import ./scenes { hire, Person, sign_up }

pub data Dairy { mo: TestClient, pat: TestClient, kim: TestClient, ann: Person, bob: Person }

const fat_rule = `{"fat":{"closeness":1}}`
pub const fat_profile = profile("Milk", fat_rule)

pub const no_nuts = restriction("nuts", `{"be":false}`)

pub fn no_nuts_in(category: Str) -> Text { restriction("nuts", `{"be":false}`, category) }

pub fn fat_at_most(percent: F64, category: Str? = none) -> Text {
  restriction("fat", "\{\"be_at_most\":{percent}}", category)
}

pub const first_counts = "5 almond, 1 farm, 5 gold, 2 small, 2 whole"

// A product in `milk`, with no nuts.
pub fn carton(name: Str, ml: Int, cents: Int, fat: F64) -> ProductBody {
  ProductBody {
    name,
    category: "milk",
    amount: ml,
    unit: "ml",
    price_cents: cents,
    attributes: Map(),
  }
    .with_value("fat", fat)
    .with_value("nuts", false)
}

pub const almond = carton("Almond", 1_000, 200, 1.4).with_value("nuts", true)
pub const farm = carton("Farm", 1_000, 240, 4.0)
pub const gold = carton("Gold", 1_000, 300, 3.5)
pub const light = carton("Light", 1_000, 200, 1.4)
pub const small = carton("Small", 500, 110, 3.5)
pub const whole = carton("Whole", 1_000, 200, 3.5)

fn open_basic_dairy() -> Dairy {
  shop = Dairy {
    mo: hire("mo", "manager"),
    pat: hire("pat", "picker"),
    kim: hire("kim", "picker"),
    ann: sign_up("ann"),
    bob: sign_up("bob"),
  }

  expect shop.mo.put("/attributes/nuts", `{"type":"flag"}`).status() == 200
  expect shop.mo.put("/attributes/fat", `{"type":"number","unit":"%"}`).status() == 200
  expect shop.mo.put("/categories/milk", fat_profile).status() == 200
  expect shop.mo.put("/stores/north", "").status() == 204
  shop.save("farm", farm)
  shop.save("small", small)
  shop.save("whole", whole)
  shop.count(`{"farm":1,"small":2,"whole":2}`)
  shop.restrict_ann([no_nuts])
  shop
}

// It has `first_counts`, and no orders.
pub fn open_dairy() -> Dairy {
  shop = open_basic_dairy()
  shop.save("almond", almond)
  shop.save("gold", gold)
  shop.count(`{"almond":5,"gold":5}`)
  shop
}

pub const shop_counts = "1 farm, 5 light, 2 small, 2 whole"

// It has `shop_counts`, and nothing in the category `plant`. Ann has the order `a` and Bob has `b`,
// each of two `whole`.
pub fn open_shop() -> Dairy {
  shop = open_basic_dairy()
  expect shop.mo.put("/categories/plant", profile("Plant", fat_rule)).status() == 200
  shop.save("light", light)
  shop.count(`{"light":5}`)
  expect shop.place("a", shop.ann, `{"whole":2}`).status() == 200
  expect shop.place("b", shop.bob, `{"whole":2}`).status() == 200
  shop
}

// The same shop with `SMALL` beside `small`, from the last build that allowed that. Its orders have
// no placed values.
pub const old_shop = embed "../../test/before-corrections/"

pub fn Dairy.save(self, sku: Str, product: ProductBody) {
  expect @mo.put("/products/{sku}", product.json()).status() == 200
}

pub fn Dairy.count(self, packs: Str) {
  expect @pat.patch("/stores/north/stock", "\{\"packs\":{packs}}").status() == 204
}

pub fn Dairy.restrict_ann(self, restrictions: [Str]) {
  expect @ann.client.put("/me/restrictions", listing(restrictions)).status() == 204
}

data Count is Json { sku: Text, packs: Int }

// Written as `first_counts` is.
pub fn Dairy.counts(self, store: Str = "north") -> Text {
  counts = json.decode<List<Count>>(@pat.get("/stores/{store}/stock").json_at("items"))
  counts.map(it => "{it.packs} {it.sku}").join(", ")
}

pub fn Dairy.place(self, id: Str, customer: Person, lines: Str) -> Reply {
  @mo.put("/orders/{id}", placement(customer.id, lines))
}

pub fn Dairy.place_a_and_b(self) {
  expect @place("a", @ann, `{"whole":3}`).status() == 200
  expect @place("b", @bob, `{"whole":1,"gold":1}`).status() == 200
}

pub fn Dairy.ask(self, id: Str, sku: Str, body: Str = `{}`) -> Reply {
  @pat.post("/orders/{id}/lines/{sku}/substitutes", body)
}

pub fn Dairy.record(self, id: Str, sku: Str, found: Int, picks: Str = "") -> Reply {
  @pat.put("/orders/{id}/lines/{sku}", bag(found, picks))
}

pub fn Dairy.finish(self, id: Str) -> Reply { @pat.post("/orders/{id}/finish", "") }

pub fn name_backup(client: TestClient, id: Str, sku: Str, backup: Str) -> Reply {
  client.put("/orders/{id}/lines/{sku}/backup", json.object().put("sku", backup).finish())
}

pub fn remove_backup(client: TestClient, id: Str, sku: Str) -> Reply {
  client.delete("/orders/{id}/lines/{sku}/backup")
}
