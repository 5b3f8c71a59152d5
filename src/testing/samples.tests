// A small dairy aisle, which the server's tests share.
import server/scenarios { TestClient }

// It has each kind of rule.
pub const strict_profile = `{"name":"Milk","attributes":{"source":"must_match",`
  + `"organic":{"may_only_improve":"higher"},"fat":{"closeness":1}},`
  + `"amount_percent":{"min":90,"max":125},"price_percent":{"min":0,"max":130}}`

pub const whole_milk = `{"name":"Whole milk","category":"milk","amount":1000,"unit":"ml",`
  + `"price_cents":200,"attributes":{"source":"cow","organic":false,"lactose":true,"fat":3.5}}`

pub const no_lactose = `{"restrictions":[{"attribute":"lactose","must":{"be":false}}]}`

pub fn define_milk(manager: TestClient) {
  for (path, body) in [
    ("/attributes/source", `{"type":"choice","options":["cow","goat","oat"]}`),
    ("/attributes/organic", `{"type":"flag"}`),
    ("/attributes/lactose", `{"type":"flag"}`),
    ("/attributes/fat", `{"type":"number","unit":"%"}`),
    ("/categories/milk", strict_profile),
  ] {
    expect manager.put(path, body).status() == 200
  }
}
