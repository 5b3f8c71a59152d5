import tasks
import server/scenarios { kill, start }
import /src/testing/bodies { bag, ProductBody }
import /src/testing/dairy {
  carton, fat_profile, idle_dairy_counts, open_busy_dairy, open_idle_dairy, place_a_and_b,
}
import /src/testing/replies { refusal }
import /src/testing/scenes { hire, with_server }

with scenarios

test "found packs come off the count, and recording a line again first puts them back" {
  with_server(() => {
    shop = open_idle_dairy()
    place_a_and_b(shop)
    first = shop.record("a", "whole", 2)
    expect first.json_at("lines")
      == `[{"sku":"whole","name":"Whole","quantity":3,"found":2,"price_cents":400}]`

    kill()
    start([])
    expect shop.record("a", "whole", 2).body == first.body
    expect shop.counts() == "5 almond, 1 farm, 5 gold, 2 small, 0 whole"
    expect refusal(shop.record("b", "whole", 1)) == "409 not_in_stock"

    expect shop.record("a", "whole", 1).int_at("total_cents") == 200
    expect shop.record("b", "whole", 1).int_at("total_cents") == 200
    expect shop.record("b", "gold", 1).int_at("total_cents") == 500
    expect shop.counts() == "5 almond, 1 farm, 4 gold, 2 small, 0 whole"

    // A record keeps its price until it's sent again.
    shop.save("whole", carton("Renamed", 1_000, 250, 3.5))
    expect shop.pat.get("/orders/a").int_at("total_cents") == 200
    expect shop.record("a", "whole", 1).json_at("lines")
      == `[{"sku":"whole","name":"Whole","quantity":3,"found":1,"price_cents":250}]`
  })
}

test "a record that's refused changes nothing" {
  with_server(() => {
    shop = open_idle_dairy()
    placed = shop.place("a", shop.ann, `{"whole":3}`)
    expect shop.ann.client.put("/orders/a/lines/whole", `{"found":1}`).status() == 403
    expect shop.record("b", "whole", 1).status() == 404
      and shop.record("a", "gold", 1).status() == 404
    expect refusal(shop.record("a", "whole", 3)) == "409 not_in_stock"
    for found in [-1, 4] { expect shop.record("a", "whole", found).status() == 400 }
    expect shop.pat.put("/orders/a/lines/whole", `{}`).status() == 400
    expect shop.pat.get("/orders/a").body == placed.body and shop.counts() == idle_dairy_counts
  })
}

test "a product that was never counted can be recorded as not found, and stays uncounted" {
  with_server(() => {
    shop = open_idle_dairy()
    shop.save("new", carton("New", 1_000, 200, 3.5))
    expect shop.place("a", shop.ann, `{"new":1}`).status() == 200
    expect refusal(shop.record("a", "new", 1)) == "409 not_in_stock"
    expect shop.record("a", "new", 0).int_at("lines.0.price_cents") == 0
    expect shop.mo.delete("/orders/a").status() == 204 and shop.counts() == idle_dairy_counts
  })
}

test "cancelling puts an order's packs back, and deleting an account doesn't" {
  with_server(() => {
    shop = open_idle_dairy()
    place_a_and_b(shop)
    for (id, sku) in [("a", "whole"), ("b", "whole"), ("b", "gold")] {
      expect shop.record(id, sku, 1).status() == 200
    }

    for client in [shop.pat, shop.bob.client] { expect client.delete("/orders/b").status() == 403 }
    expect shop.mo.delete("/orders/b").status() == 204
    expect shop.mo.get("/orders/b").status() == 404 and shop.mo.delete("/orders/b").status() == 404
    expect shop.ann.client.delete("/me").status() == 204
    expect shop.counts() == "5 almond, 1 farm, 5 gold, 2 small, 1 whole"
  })
}

test "packs aren't put back if that would leave a count over its limit" {
  with_server(() => {
    shop = open_idle_dairy()
    place_a_and_b(shop)
    expect shop.record("b", "gold", 1).status() == 200
    recorded = shop.record("b", "whole", 1)
    shop.count(`{"whole":1000000}`)
    expect refusal(shop.record("b", "whole", 0)) == "409 count_too_high"
    expect refusal(shop.mo.delete("/orders/b")) == "409 count_too_high"
    expect shop.record("b", "whole", 1).body == recorded.body
    expect shop.counts() == "5 almond, 1 farm, 4 gold, 2 small, 1000000 whole"

    shop.count(`{"whole":999999}`)
    expect shop.mo.delete("/orders/b").status() == 204
    expect shop.counts() == "5 almond, 1 farm, 5 gold, 2 small, 1000000 whole"
  })
}

test "picks that break a rule all get the same refusal, ahead of any about stock" {
  with_server(() => {
    shop = open_idle_dairy()
    place_a_and_b(shop)
    before = shop.pat.get("/orders/a").body
    expect shop.mo.put("/categories/cream", fat_profile).status() == 200
    plain = carton("Other", 1_000, 200, 3.5)
    shop.save("cream", plain.in_category("cream"))
    shop.save("powder", ProductBody { ..plain, unit: "g" })
    shop.save("unlabeled", plain.without_value("nuts"))
    shop.save("sip", carton("Sip", 125, 20, 3.5))
    for sku in ["q1", "q2", "q3", "q4"] { shop.save(sku, carton("Quarter", 250, 50, 3.5)) }

    with_nuts = shop.record("a", "whole", 2, `{"almond":1}`)
    expect refusal(with_nuts) == "409 not_allowed" and not with_nuts.contains("nuts")
    for picks in [
      `{"gold":1}`,
      `{"small":1}`,
      `{"small":3}`,
      `{"whole":1}`,
      `{"cream":1}`,
      `{"powder":1}`,
      `{"unlabeled":1}`,
      `{"sip":8}`,
      `{"q1":1,"q2":1,"q3":1,"q4":1}`,
      `{"farm":9223372036854775807}`,
    ] {
      expect shop.record("a", "whole", 2, picks).body == with_nuts.body
    }

    expect refusal(shop.record("a", "whole", 2, `{"q1":1,"q2":1,"sip":4}`)) == "409 not_in_stock"
    expect refusal(shop.record("a", "whole", 1, `{"farm":2}`)) == "409 not_in_stock"
    expect shop.record("a", "whole", 3, `{"farm":1}`).status() == 400
    expect shop.record("a", "whole", 2, `{"farm":1,"small":0}`).status() == 400
    expect shop.record("a", "whole", 2, `{"almond":1,"unknown":1}`).status() == 404
    expect shop.pat.get("/orders/a").body == before and shop.counts() == idle_dairy_counts

    // Empty picks are no picks, so they need no shortfall.
    for picks in [`{}`, "null"] {
      expect shop.record("b", "whole", 1, picks).int_at("total_cents") == 200
    }
  })
}

test "a record that's wrong in two ways is refused for the first" {
  with_server(() => {
    shop = open_busy_dairy()
    expect shop.record("a", "whole", 1, `{"small":2}`).int_at("total_cents") == 420
    shop.count(`{"small":1000000}`)
    expect refusal(shop.record("a", "whole", 0, `{"farm":2}`)) == "409 not_in_stock"
    expect refusal(shop.record("a", "whole", 1, `{"farm":1}`)) == "409 count_too_high"
    expect shop.record("a", "whole", 3, `{"nope":1}`).status() == 400

    expect shop.finish("a").status() == 200
    expect refusal(shop.record("a", "whole", 3)) == "409 finished"
    expect shop.record("a", "farm", 1).status() == 404
  })
}

test "a substitute is explained, comes off the counts and outlasts changes to the catalog" {
  with_server(() => {
    (shop, kim) = (open_idle_dairy(), hire("kim", "picker"))
    place_a_and_b(shop)
    first = shop.record("a", "whole", 2, `{"small":2}`)
    expect first.int_at("lines.0.price_cents") == 620 and first.int_at("total_cents") == 620
    expect first.json_at("lines.0.substitute.explanation")
      == `["The amount is the same, 1000 ml.","The price is 0.20 more, 2.20 instead of 2.00."]`
    for _ in 0..2 {
      expect shop.ann.client.get("/orders/a").body == first.body
      expect shop.record("a", "whole", 2, `{"small":2}`).body == first.body
      expect shop.counts() == "5 almond, 1 farm, 5 gold, 0 small, 0 whole"
      expect refusal(kim.put("/orders/b/lines/whole", bag(0, `{"small":2}`))) == "409 not_in_stock"
      kill()
      start([])
    }

    second = shop.record("a", "whole", 2, `{"farm":1}`)
    expect second.int_at("total_cents") == 640
    expect shop.counts() == "5 almond, 0 farm, 5 gold, 2 small, 0 whole"
    shop.save("farm", ProductBody { ..dairy.farm, price_cents: 250 })
    expect shop.pat.get("/orders/a").body == second.body
    for path in ["/products/farm", "/products/gold", "/stores/north"] {
      expect shop.mo.delete(path).status() == 409
    }

    expect shop.mo.delete("/products/small").status() == 204
  })
}

test "a mix that wasn't suggested is allowed, and lists its closest product first" {
  with_server(() => {
    shop = open_idle_dairy()
    expect shop.place("b", shop.bob, `{"whole":3}`).status() == 200
    mixed = shop.record("b", "whole", 0, `{"almond":1,"farm":1,"small":2}`)
    picked = List.filled_by(3, i => mixed.text_at("lines.0.substitute.picks.{i}.sku"))
    expect picked == ["small", "farm", "almond"] and mixed.int_at("total_cents") == 660
    expect mixed.json_at("lines.0.substitute.closeness_percent") == "40.0"
  })
}

test "of twenty pickers who record the last pack at the same moment, one gets it" {
  with_server(() => {
    shop = open_idle_dairy()
    for i in 0..20 {
      expect shop.place("o{i}", shop.bob, `{"whole":1}`).status() == 200
    }

    replies = simulate(only: [], () => {
      tasks.map_index(20, 20, i => shop.record("o{i}", "whole", 0, `{"farm":1}`))
    })

    expect replies.count(it => it.status() == 200) == 1
    expect replies.count(it => it.status() != 200 and refusal(it) == "409 not_in_stock") == 19
    expect shop.counts() == "5 almond, 0 farm, 5 gold, 2 small, 2 whole"
  })
}

// This is short, so that many more orders of its tasks are tried.
test "of two pickers who record the last pack at the same moment, one gets it" {
  with_server(() => {
    (shop, kim) = (open_idle_dairy(), hire("kim", "picker"))
    place_a_and_b(shop)
    statuses = simulate(only: [], () => tasks.map_index(2, i => {
      if i == 0 { return shop.record("a", "whole", 2, `{"farm":1}`) }
      kim.put("/orders/b/lines/gold", bag(0, `{"farm":1}`))
    })).map(reply => reply.status())

    expect statuses.sorted() == [200, 409]
    whole = if statuses[0] == 200 { 0 } else { 2 }
    expect shop.counts() == "5 almond, 0 farm, 5 gold, 2 small, {whole} whole"
  })
}
