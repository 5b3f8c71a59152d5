// The two shops that the tests of orders share. The idle dairy has no orders yet, and the busy one
// has two. In both, only fat counts toward closeness, and Ann avoids nuts.
import ./bodies { ProductBody, profile, restriction }
import ./shop { open_empty_shop, Shop }

const fat_rule = `{"fat":{"closeness":1}}`
pub const fat_profile = profile("Milk", fat_rule)

pub const no_nuts = restriction("nuts", `{"be":false}`)

pub fn no_nuts_in(category: Str) -> Text { restriction("nuts", `{"be":false}`, category) }

pub fn fat_at_most(percent: F64, category: Str? = none) -> Text {
  restriction("fat", "\{\"be_at_most\":{percent}}", category)
}

// A product in `milk`, with no nuts.
pub fn carton(name: Str, ml: Int, cents: Int, fat: F64) -> ProductBody {
  ProductBody {
    name,
    category: "milk",
    amount: ml,
    unit: "ml",
    price_cents: cents,
    attributes: Map(),
  }
    .with_value("fat", fat)
    .with_value("nuts", false)
}

pub const almond = carton("Almond", 1_000, 200, 1.4).with_value("nuts", true)
pub const farm = carton("Farm", 1_000, 240, 4.0)
pub const gold = carton("Gold", 1_000, 300, 3.5)
pub const light = carton("Light", 1_000, 200, 1.4)
pub const small = carton("Small", 500, 110, 3.5)
pub const whole = carton("Whole", 1_000, 200, 3.5)

// Returns what the two dairies have in common, with nothing counted.
fn set_up_dairy() -> Shop {
  shop = open_empty_shop()
  expect shop.mo.put("/attributes/nuts", `{"type":"flag"}`).status() == 200
  expect shop.mo.put("/attributes/fat", `{"type":"number","unit":"%"}`).status() == 200
  expect shop.mo.put("/categories/milk", fat_profile).status() == 200
  shop.save("farm", farm)
  shop.save("small", small)
  shop.save("whole", whole)
  shop.restrict_ann([no_nuts])
  shop
}

pub const idle_dairy_counts = "5 almond, 1 farm, 5 gold, 2 small, 2 whole"

pub fn open_idle_dairy() -> Shop {
  shop = set_up_dairy()
  shop.save("almond", almond)
  shop.save("gold", gold)
  shop.count(`{"almond":5,"farm":1,"gold":5,"small":2,"whole":2}`)
  shop
}

// The usual orders for the idle dairy.
pub fn place_a_and_b(shop: Shop) {
  expect shop.place("a", shop.ann, `{"whole":3}`).status() == 200
  expect shop.place("b", shop.bob, `{"whole":1,"gold":1}`).status() == 200
}

pub const busy_dairy_counts = "1 farm, 5 light, 2 small, 2 whole"

// Ann has the order `a` and Bob has `b`, each of two `whole`. The category `plant` is empty.
pub fn open_busy_dairy() -> Shop {
  shop = set_up_dairy()
  expect shop.mo.put("/categories/plant", profile("Plant", fat_rule)).status() == 200
  shop.save("light", light)
  shop.count(`{"farm":1,"light":5,"small":2,"whole":2}`)
  expect shop.place("a", shop.ann, `{"whole":2}`).status() == 200
  expect shop.place("b", shop.bob, `{"whole":2}`).status() == 200
  shop
}

// The saved data of a busy dairy with `SMALL` beside `small`, from the last build that allowed
// that. Its orders have no placed values.
pub const old_busy_dairy = embed "../../test/before-corrections/"
