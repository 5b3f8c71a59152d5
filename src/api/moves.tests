// A restriction that names a category follows the products that have been in it.
import json
import tasks
import server/scenarios { Reply, kill, start }
import /src/testing/bodies { ProductBody, profile }
import /src/testing/dairy { busy_dairy_counts, carton, no_nuts_in, open_busy_dairy }
import /src/testing/replies { offered, refusal }
import /src/testing/scenes { with_server }
import /src/testing/shop { open_empty_shop, Shop }

with scenarios

const snack_profile = profile("Snacks", `{}`, amount_percent: (100, 100), price_percent: (0, 200))

// `oat`, `nut` and `plain` are in `bars`, and the last two are in stock.
fn open_snack_shop() -> Shop {
  shop = open_empty_shop()
  expect shop.mo.put("/attributes/nuts", `{"type":"flag"}`).status() == 200
  for id in ["bars", "snacks", "treats"] {
    expect shop.mo.put("/categories/{id}", snack_profile).status() == 200
  }

  shop.save_all("bars")
  shop.count(`{"nut":5,"plain":5}`)
  shop
}

// `oat` has no nuts, `plain` has no value for them, and any other snack has them.
fn Shop.send_snack(self, sku: Str, category: Str, earlier: List<Text>? = none) -> Reply {
  plain = ProductBody {
    name: sku,
    category,
    amount: 50,
    unit: "g",
    price_cents: 100,
    attributes: Map(),
    earlier_categories: earlier,
  }

  product = if sku == "plain" { plain } else { plain.with_value("nuts", sku != "oat") }
  @mo.put("/products/{sku}", product.json())
}

fn Shop.save_all(self, category: Str, earlier: List<Text>? = none) {
  for sku in ["oat", "nut", "plain"] { expect @send_snack(sku, category, earlier).status() == 200 }
}

fn Shop.earlier(self, sku: Str) -> Text {
  @pat.get("/products/{sku}").json_at("earlier_categories")
}

// Nothing is offered, as `plain` can't be checked and this many products have nuts.
fn Shop.check_protected(self, with_nuts: Int = 1) {
  reply = @ask_store("oat")
  expect reply.json_at("suggestions") == "[]"
  expect reply.int_at("ruled_out.breaks_restriction") == with_nuts
  expect reply.int_at("ruled_out.unchecked_restriction") == 1
}

test "a restriction outlasts a move, its category and a restart" {
  with_server(() => {
    shop = open_snack_shop()
    shop.restrict_ann([no_nuts_in("bars")])
    shop.check_protected()

    shop.save_all("snacks")
    shop.check_protected()
    expect shop.mo.delete("/categories/bars").status() == 204
    shop.check_protected()

    kill()
    start([])
    shop.check_protected()
    expect shop.earlier("nut") == `["bars"]`
  })
}

test "a restriction covers a product that had already left its category" {
  with_server(() => {
    shop = open_snack_shop()
    shop.save_all("snacks")
    shop.restrict_ann([no_nuts_in("bars")])
    shop.check_protected()
  })
}

// The three products have moved to `snacks`, and `bars` is gone.
fn open_moved_snack_shop() -> Shop {
  shop = open_snack_shop()
  shop.restrict_ann([no_nuts_in("bars")])
  shop.save_all("snacks")
  expect shop.mo.delete("/categories/bars").status() == 204
  shop
}

test "the catalog shows a product's earlier categories, and no save removes one" {
  with_server(() => {
    shop = open_moved_snack_shop()
    shop.save_all("treats", [])
    expect shop.earlier("nut") == `["bars","snacks"]`
    shop.save_all("snacks")
    expect shop.earlier("nut") == `["bars","treats"]`
    listed = shop.pat.get("/categories/snacks/products")
    expect listed.json_at("items.0.earlier_categories") == `["bars","treats"]`
    expect shop.pat.get("/categories/treats/products").json_at("items") == "[]"

    shown = shop.mo.get("/products/nut").body
    sent_back = shop.mo.put("/products/nut", shown)
    expect sent_back.status() == 200 and sent_back.body == shown
    expect shop.mo.get("/products/nut").body == shown
    shop.check_protected()
  })
}

fn numbered(count: Int) -> List<Text> { List.filled_by(count, i => "c{i + 1}") }

test "a manager can mark a new product" {
  with_server(() => {
    shop = open_moved_snack_shop()
    added = shop.send_snack("pecan", "snacks")
    shop.count(`{"pecan":5}`)
    expect added.status() == 200 and not added.contains("earlier")
    expect not shop.pat.get("/products/pecan").contains("earlier")
    expect shop.pat.get("/categories/snacks/products").body.count("earlier") == 3
    reply = shop.ask_store("oat")
    expect reply.int_at("suggestions.size") == 1
    expect reply.text_at("suggestions.0.picks.0.sku") == "pecan"

    expect shop.send_snack("pecan", "snacks", ["bars"]).json_at("earlier_categories") == `["bars"]`
    shop.check_protected(with_nuts: 2)
    expect shop.send_snack("pecan", "snacks", numbered(100)).status() == 400
    expect shop.send_snack("pecan", "snacks", ["Bars"]).status() == 400
    expect shop.earlier("pecan") == `["bars"]`
  })
}

test "the limit is on the list that a save would leave" {
  with_server(() => {
    shop = open_snack_shop()
    padded = numbered(99).reversed() + ["treats", "bars", "c1"]
    expect shop.send_snack("nut", "bars", padded).status() == 200
    expect shop.earlier("nut") == json.encode(numbered(99).sorted() + ["treats"])

    refused = shop.send_snack("nut", "snacks")
    expect refused.status() == 400 and refused.text_at("field") == "earlier_categories"
    expect refused.text_at("message").contains("can have at most 100 names")
    expect shop.pat.get("/products/nut").text_at("category") == "bars"
    expect shop.send_snack("nut", "treats").text_at("earlier_categories.0") == "bars"
  })
}

test "deleting a product and saving it again counts as a move, and brings nothing else back" {
  with_server(() => {
    shop = open_busy_dairy()
    shop.restrict_ann([no_nuts_in("plant")])
    in_milk = carton("Almond", 1_000, 200, 3.5).with_value("nuts", true)
    in_plant = in_milk.in_category("plant")
    for product in [in_plant, in_milk] { shop.save("almond", product) }
    expect shop.mo.delete("/products/almond").status() == 204

    kill()
    start([])
    expect shop.mo.get("/products/almond").status() == 404
    expect shop.mo.delete("/products/almond").status() == 404
    expect shop.mo.put("/products/almond", in_milk.json()).json_at("earlier_categories")
      == `["plant"]`
    shop.count(`{"almond":5}`)
    asked = shop.ask("a", "whole", `{"found":1}`)
    expect offered(asked) == ["2 small", "1 farm", "1 light"]
    expect asked.json_at("ruled_out") == `{"breaks_restriction":1}`
    expect refusal(shop.record("a", "whole", 1, `{"almond":1}`)) == "409 not_allowed"
    expect offered(shop.ask("b", "whole", `{"found":1}`))[0] == "1 almond"

    expect shop.mo.delete("/products/almond").status() == 204
    expect shop.mo.put("/products/almond", in_plant.json()).json_at("earlier_categories")
      == `["milk"]`
    expect shop.counts() == busy_dairy_counts
  })
}

test "a deleted product's categories outlast their own deletion, and go with just its SKU" {
  with_server(() => {
    shop = open_moved_snack_shop()
    for sku in ["oat", "nut", "plain"] { expect shop.mo.delete("/products/{sku}").status() == 204 }
    expect shop.mo.delete("/categories/snacks").status() == 204
    other = shop.send_snack("NUT", "treats")
    expect other.status() == 200 and not other.contains("earlier")
    expect refusal(shop.send_snack("nut", "treats")) == "409 sku_taken"

    expect shop.mo.delete("/products/NUT").status() == 204
    again = shop.send_snack("nut", "treats", ["candy"])
    expect again.json_at("earlier_categories") == `["bars","candy","snacks"]`
  })
}

test "a deleted product with a full list can only come back to a category that it has been in" {
  with_server(() => {
    shop = open_snack_shop()
    full = numbered(99).sorted() + ["treats"]
    expect shop.send_snack("nut", "bars", full).status() == 200
    expect shop.mo.delete("/products/nut").status() == 204

    refused = shop.send_snack("nut", "snacks")
    expect refused.status() == 400 and refused.text_at("field") == "earlier_categories"
    expect shop.pat.get("/products/nut").status() == 404
    expect shop.send_snack("nut", "bars").json_at("earlier_categories") == json.encode(full)
  })
}

test "a product that's deleted as it's moved forgets nothing" {
  with_server(() => {
    shop = open_snack_shop()
    statuses = simulate(only: [], () => tasks.map_index(2, i => {
      if i == 0 { shop.mo.delete("/products/nut") } else { shop.send_snack("nut", "snacks") }
    })).map(reply => reply.status())

    expect statuses == [204, 200]
    expect shop.send_snack("nut", "treats").json_at("earlier_categories") == `["bars","snacks"]`
  })
}

test "two moves at the same time forget nothing" {
  with_server(() => {
    shop = open_snack_shop()
    replies = simulate(only: [], () => tasks.map_index(2, i => {
      shop.send_snack("nut", if i == 0 { "snacks" } else { "treats" })
    }))

    expect replies.all(reply => reply.status() == 200)
    is_in_snacks = shop.pat.get("/products/nut").text_at("category") == "snacks"
    expect shop.earlier("nut")
      == if is_in_snacks { `["bars","treats"]` } else { `["bars","snacks"]` }
  })
}
