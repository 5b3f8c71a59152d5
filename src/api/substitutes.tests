import json
import tasks
import server/scenarios { kill, start, wait }
import /src/testing/bodies { ProductBody, profile, question }
import /src/testing/replies { offered }
import /src/testing/samples { define_milk, no_lactose, strict_profile, whole_milk }
import /src/testing/scenes { with_server }
import /src/testing/shop { open_empty_shop, Shop }

with scenarios

// Each product differs from `whole` in its own way. `north` has four of each, and `south` is empty.
fn open_variety_shop() -> Shop {
  shop = open_empty_shop()
  define_milk(shop.mo)
  expect shop.mo.put("/categories/cream", strict_profile).status() == 200
  shop.open_store("south")
  for (sku, product) in [
    ("whole", whole_milk),
    ("half", ProductBody { ..whole_milk, amount: 500, price_cents: 110 }),
    ("light", whole_milk.with_value("lactose", false).with_value("fat", 1.75)),
    ("unlabeled", whole_milk.without_value("lactose")),
    ("oat", whole_milk.with_value("source", "oat")),
    ("cream", whole_milk.in_category("cream")),
  ] {
    shop.save(sku, product)
  }

  shop.count(`{"whole":4,"half":4,"light":4,"unlabeled":4,"oat":4,"cream":4}`)
  shop
}

test "a picker gets ranked substitutes with quantities" {
  with_server(() => {
    shop = open_variety_shop()
    reply = shop.ask_store("whole", quantity: 2)
    expect offered(reply) == ["2 unlabeled", "4 half", "2 light"]
    expect reply.int_at("ordered.amount") == 2_000 and reply.int_at("ordered.price_cents") == 400
    expect reply.int_at("suggestions.1.price_cents") == 440
    expect reply.json_at("suggestions.2.closeness_percent") == "50.0"
    expect reply.json_at("ruled_out") == `{"mismatch":1}`
    expect offered(shop.ask_store("whole", limit: 1)) == ["1 unlabeled"]
  })
}

test "a mix explains each product's content, and its total amount and price" {
  with_server(() => {
    shop = open_variety_shop()
    farm = ProductBody { ..whole_milk, name: "Farm milk", amount: 450, price_cents: 130 }
    shop.save("farm", farm.with_value("organic", true))
    shop.count(`{"half":1,"farm":1}`, "south")

    reply = shop.ask_store("whole", store: "south")
    expect offered(reply) == ["1 farm + 1 half"] and reply.json_at("complete") == "true"
    expect reply.int_at("suggestions.0.amount_difference") == -50
    expect reply.int_at("suggestions.0.price_difference_cents") == 40
    expect reply.json_at("suggestions.0.picks.0.differences")
      == `[{"attribute":"organic","ordered":false,"offered":true,"is_better":true}]`

    expect json.decode<Answer>(reply.body).suggestions[0].explanation == [
      "Farm milk: organic is yes instead of no, which is better.",
      "The amount is 50 ml less, 950 ml instead of 1000 ml.",
      "The price is 0.40 more, 2.40 instead of 2.00.",
    ]
  })
}

fn muesli(grams: Int, cents: Int, sugar: Int) -> Text {
  ProductBody {
    name: "Muesli",
    category: "muesli",
    amount: grams,
    unit: "g",
    price_cents: cents,
    attributes: Map(),
  }.with_value("sugar", sugar).json()
}

test "a sentence says which pack it means, if two picks have one name" {
  with_server(() => {
    shop = open_variety_shop()
    for (path, body) in [
      ("/attributes/sugar", Text(`{"type":"number","unit":"g"}`)),
      ("/categories/muesli", profile("Muesli", `{}`, (100, 100), (0, 200))),
      ("/products/m750", muesli(750, 300, 10)),
      ("/products/m500", muesli(500, 200, 12)),
      ("/products/m250", muesli(250, 110, 15)),
    ] {
      expect shop.mo.put(path, body).status() == 200
    }

    shop.count(`{"m500":1,"m250":1}`)
    mixed = shop.ask_store("m750")
    expect offered(mixed) == ["1 m250 + 1 m500"]
    expect json.decode<Answer>(mixed.body).suggestions[0].explanation == [
      "Muesli (250 g, m250): sugar is 15 g instead of 10 g.",
      "Muesli (500 g, m500): sugar is 12 g instead of 10 g.",
      "The amount is the same, 750 g.",
      "The price is 0.10 more, 3.10 instead of 3.00.",
    ]

    shop.count(`{"m250":3}`)
    alone = shop.ask_store("m750")
    expect offered(alone) == ["3 m250"]
    expect alone.text_at("suggestions.0.explanation.0") == "Muesli: sugar is 15 g instead of 10 g."
  })
}

test "a product that breaks the customer's restriction, or can't be checked, isn't offered" {
  with_server(() => {
    shop = open_variety_shop()
    expect shop.ann.client.put("/me/restrictions", no_lactose).status() == 204
    reply = shop.ask_store("whole")
    expect offered(reply) == ["1 light"]
    expect reply.int_at("ruled_out.breaks_restriction") == 1
    expect reply.int_at("ruled_out.unchecked_restriction") == 1

    for_bob = shop.pat.post("/stores/north/substitutes", question("whole", shop.bob.id))
    expect offered(for_bob).size == 3
  })
}

test "only this store's current stock is offered" {
  with_server(() => {
    shop = open_variety_shop()
    shop.count(`{"half":2}`, "south")
    expect offered(shop.ask_store("whole", store: "south")) == ["2 half"]
    shop.count(`{"half":1}`, "south")
    expect offered(shop.ask_store("whole", store: "south")).is_empty()
  })
}

test "nothing is offered without a picker, and a known store, product and customer" {
  with_server(() => {
    shop = open_variety_shop()
    path = "/stores/north/substitutes"
    expect shop.ann.client.post(path, question("whole", shop.ann.id)).status() == 403
    expect shop.ask_store("whole", store: "west").status() == 404
    expect shop.ask_store("whole", quantity: 0).status() == 400
    expect shop.pat.post(path, question("skim", shop.ann.id)).status() == 404
    expect shop.pat.post(path, `{"sku":"whole"}`).status() == 400
    for id in ["", "ann", "x".repeat(10_000)] {
      expect shop.pat.post(path, question("whole", id)).status() == 404
    }

    expect shop.ann.client.delete("/me").status() == 204
    wait(1m)
    expect shop.ask_store("whole").status() == 404
  })
}

test "the answer is the same after a crash, and on another day" {
  with_server(() => {
    shop = open_variety_shop()
    first = shop.ask_store("whole")
    kill()
    start([])
    wait(25h)
    expect first.status() == 200 and shop.ask_store("whole").body == first.body
  })
}

test "a ranking sees all of a new count, or none of it" {
  with_server(() => {
    shop = open_variety_shop()
    replies = simulate(only: [], () => tasks.map_index(2, i => {
      if i == 0 { return shop.ask_store("whole") }
      shop.mo.patch("/stores/north/stock", `{"packs":{"half":0,"unlabeled":0}}`)
    }))

    seen = offered(replies[0])
    expect seen == ["1 unlabeled", "2 half", "1 light"] or seen == ["1 light"]
  })
}
