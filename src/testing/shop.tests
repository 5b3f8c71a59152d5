// The people of a shop, and the requests that tests make as them. Orders and counts are at `north`
// unless a test says otherwise.
import json { Json }
import server/scenarios { Reply, TestClient }
import ./bodies { bag, listing, placement, ProductBody, question }
import ./scenes { hire_by, log_in, Person, sign_up }

// Mo is a manager, Pat is a picker, and Ann and Bob are customers.
pub data Shop { mo: TestClient, pat: TestClient, ann: Person, bob: Person }

// `north` is open, and the catalog is empty. Keep it short, since a simulation tries fewer orders
// of its tasks after a longer set-up.
pub fn open_empty_shop() -> Shop {
  root = log_in("root")
  shop = Shop {
    mo: hire_by(root, "mo", "manager"),
    pat: hire_by(root, "pat", "picker"),
    ann: sign_up("ann"),
    bob: sign_up("bob"),
  }

  shop.open_store("north")
  shop
}

// These set a scene, so they expect to succeed.

pub fn Shop.open_store(self, id: Str) { expect @mo.put("/stores/{id}", "").status() == 204 }

pub fn Shop.save(self, sku: Str, product: ProductBody) {
  expect @mo.put("/products/{sku}", product.json()).status() == 200
}

// `packs` is a JSON object.
pub fn Shop.count(self, packs: Str, store: Str = "north") {
  expect @pat.patch("/stores/{store}/stock", "\{\"packs\":{packs}}").status() == 204
}

pub fn Shop.restrict_ann(self, restrictions: [Str]) {
  expect @ann.client.put("/me/restrictions", listing(restrictions)).status() == 204
}

data Count is Json { sku: Text, packs: Int }

// As in "1 farm, 2 small".
pub fn Shop.counts(self) -> Text {
  counts = json.decode<List<Count>>(@pat.get("/stores/north/stock").json_at("items"))
  counts.map(it => "{it.packs} {it.sku}").join(", ")
}

// The rest return the reply, for the test to judge.

// Asks a store for Ann's substitutes.
pub fn Shop.ask_store(
  self,
  sku: Str,
  store: Str = "north",
  quantity: Int? = none,
  limit: Int? = none,
) -> Reply {
  @pat.post("/stores/{store}/substitutes", question(sku, @ann.id, quantity, limit))
}

pub fn Shop.place(self, id: Str, customer: Person, lines: Str) -> Reply {
  @mo.put("/orders/{id}", placement(customer.id, lines))
}

// Asks for the substitutes for an order's line.
pub fn Shop.ask(self, id: Str, sku: Str, body: Str = `{}`) -> Reply {
  @pat.post("/orders/{id}/lines/{sku}/substitutes", body)
}

pub fn Shop.record(self, id: Str, sku: Str, found: Int, picks: Str = "") -> Reply {
  @pat.put("/orders/{id}/lines/{sku}", bag(found, picks))
}

pub fn Shop.finish(self, id: Str) -> Reply { @pat.post("/orders/{id}/finish", "") }

pub fn name_backup(client: TestClient, id: Str, sku: Str, backup: Str) -> Reply {
  client.put("/orders/{id}/lines/{sku}/backup", json.object().put("sku", backup).finish())
}

pub fn remove_backup(client: TestClient, id: Str, sku: Str) -> Reply {
  client.delete("/orders/{id}/lines/{sku}/backup")
}
