// A catalog with each type of attribute and each kind of rule, for the tests that need no orders.
import server/scenarios { TestClient }
import ./bodies { ProductBody, profile }
import ./shop { open_empty_shop, Shop }

pub const strict_profile = profile(
  "Milk",
  `{"source":"must_match","organic":{"may_only_improve":"higher"},"fat":{"closeness":1}}`,
)

pub const whole_milk = ProductBody {
  name: "Whole milk",
  category: "milk",
  amount: 1_000,
  unit: "ml",
  price_cents: 200,
  attributes: Map(),
}
  .with_value("source", "cow")
  .with_value("organic", false)
  .with_value("lactose", true)
  .with_value("fat", 3.5)

pub const no_lactose = `{"restrictions":[{"attribute":"lactose","must":{"be":false}}]}`

pub fn define_milk(manager: TestClient) {
  for (path, body) in [
    ("/attributes/source", `{"type":"choice","options":["cow","goat","oat"]}`),
    ("/attributes/organic", `{"type":"flag"}`),
    ("/attributes/lactose", `{"type":"flag"}`),
    ("/attributes/fat", `{"type":"number","unit":"%"}`),
    ("/categories/milk", strict_profile),
  ] {
    expect manager.put(path, body).status() == 200
  }
}

// Its products `a` and `b` are both `whole_milk`, and nothing has been counted.
pub fn open_twin_shop() -> Shop {
  shop = open_empty_shop()
  define_milk(shop.mo)
  for sku in ["a", "b"] { shop.save(sku, whole_milk) }
  shop
}
