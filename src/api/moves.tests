// A restriction that names a category follows the products that have been in it.
import json
import server/scenarios { Reply, TestClient, kill, start }
import /src/scenes { hire, Person, sign_up, with_server }

with scenarios

const profile = `{"name":"Snacks","attributes":{},`
  + `"amount_percent":{"min":100,"max":100},"price_percent":{"min":0,"max":200}}`

const no_nuts_in_bars =
  `{"restrictions":[{"attribute":"nuts","must":{"be":false},"category":"bars"}]}`

data Shop { mo: TestClient, pat: TestClient, ann: Person }

// `oat`, `nut` and `plain` are in `bars`, and the last two are in stock.
fn open_shop() -> Shop {
  shop = Shop { mo: hire("mo", "manager"), pat: hire("pat", "picker"), ann: sign_up("ann") }
  expect shop.mo.put("/attributes/nuts", `{"type":"flag"}`).status() == 200
  for id in ["bars", "snacks", "treats"] {
    expect shop.mo.put("/categories/{id}", profile).status() == 200
  }

  shop.save_all("bars")
  expect shop.pat.patch("/stores/north/stock", `{"packs":{"nut":5,"plain":5}}`).status() == 204
  shop
}

fn Shop.save(self, sku: Str, category: Str) -> Reply {
  values = if sku == "plain" { json.object() } else { json.object().put("nuts", sku != "oat") }
  product = json.object()
    .put("name", sku)
    .put("category", category)
    .put("amount", 50)
    .put("unit", "g")
    .put("price_cents", 100)
    .object("attributes", values)
  @mo.put("/products/{sku}", product.finish())
}

fn Shop.save_all(self, category: Str) {
  for sku in ["oat", "nut", "plain"] { expect @save(sku, category).status() == 200 }
}

fn Shop.ask_for_oat(self) -> Reply {
  question = json.object().put("sku", "oat").put("customer", @ann.id).finish()
  @pat.post("/stores/north/substitutes", question)
}

// Nothing is offered, as `plain` can't be checked and this many products have nuts.
fn Shop.check_protected(self, with_nuts: Int = 1) {
  reply = @ask_for_oat()
  expect reply.json_at("suggestions") == "[]"
  expect reply.int_at("ruled_out.breaks_restriction") == with_nuts
  expect reply.int_at("ruled_out.unchecked_restriction") == 1
}

test "a restriction outlasts a move, its category and a restart" {
  with_server(() => {
    shop = open_shop()
    expect shop.ann.client.put("/me/restrictions", no_nuts_in_bars).status() == 204
    shop.check_protected()

    shop.save_all("snacks")
    shop.check_protected()
    expect shop.mo.delete("/categories/bars").status() == 204
    shop.check_protected()

    kill()
    start([])
    shop.check_protected()
  })
}
