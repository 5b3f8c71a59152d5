import server/scenarios { kill, start }
import /src/dairy { carton, first_counts, open_dairy, refusal }
import /src/scenes { with_server }

with scenarios

test "found packs come off the count, and recording a line again first puts them back" {
  with_server(() => {
    shop = open_dairy()
    shop.place_a_and_b()
    first = shop.record("a", "whole", 2)
    expect first.json_at("lines")
      == `[{"sku":"whole","name":"Whole","quantity":3,"found":2,"price_cents":400}]`

    kill()
    start([])
    expect shop.record("a", "whole", 2).body == first.body
    expect shop.counts() == "5 almond, 1 farm, 5 gold, 2 small, 0 whole"
    expect refusal(shop.record("b", "whole", 1)) == "409 not_in_stock"

    expect shop.record("a", "whole", 1).int_at("total_cents") == 200
    expect shop.record("b", "whole", 1).int_at("total_cents") == 200
    expect shop.record("b", "gold", 1).int_at("total_cents") == 500
    expect shop.counts() == "5 almond, 1 farm, 4 gold, 2 small, 0 whole"

    // A record keeps its price until it's sent again.
    shop.save("whole", carton("Renamed", 1_000, 250, "3.5"))
    expect shop.pat.get("/orders/a").int_at("total_cents") == 200
    expect shop.record("a", "whole", 1).json_at("lines")
      == `[{"sku":"whole","name":"Whole","quantity":3,"found":1,"price_cents":250}]`
  })
}

test "a record that's refused changes nothing" {
  with_server(() => {
    shop = open_dairy()
    placed = shop.place("a", shop.ann, `{"whole":3}`)
    expect shop.ann.client.put("/orders/a/lines/whole", `{"found":1}`).status() == 403
    expect shop.record("b", "whole", 1).status() == 404
      and shop.record("a", "gold", 1).status() == 404
    expect refusal(shop.record("a", "whole", 3)) == "409 not_in_stock"
    for found in [-1, 4] { expect shop.record("a", "whole", found).status() == 400 }
    expect shop.pat.put("/orders/a/lines/whole", `{}`).status() == 400
    expect shop.pat.get("/orders/a").body == placed.body and shop.counts() == first_counts
  })
}

test "a product that was never counted can be recorded as not found, and stays uncounted" {
  with_server(() => {
    shop = open_dairy()
    shop.save("new", carton("New", 1_000, 200, "3.5"))
    expect shop.place("a", shop.ann, `{"new":1}`).status() == 200
    expect refusal(shop.record("a", "new", 1)) == "409 not_in_stock"
    expect shop.record("a", "new", 0).int_at("lines.0.price_cents") == 0
    expect shop.mo.delete("/orders/a").status() == 204 and shop.counts() == first_counts
  })
}

test "cancelling puts an order's packs back, and deleting an account doesn't" {
  with_server(() => {
    shop = open_dairy()
    shop.place_a_and_b()
    for (id, sku) in [("a", "whole"), ("b", "whole"), ("b", "gold")] {
      expect shop.record(id, sku, 1).status() == 200
    }

    for client in [shop.pat, shop.bob.client] { expect client.delete("/orders/b").status() == 403 }
    expect shop.mo.delete("/orders/b").status() == 204
    expect shop.mo.get("/orders/b").status() == 404 and shop.mo.delete("/orders/b").status() == 404
    expect shop.ann.client.delete("/me").status() == 204
    expect shop.counts() == "5 almond, 1 farm, 5 gold, 2 small, 1 whole"
  })
}

test "packs aren't put back if that would leave a count over its limit" {
  with_server(() => {
    shop = open_dairy()
    shop.place_a_and_b()
    expect shop.record("b", "gold", 1).status() == 200
    recorded = shop.record("b", "whole", 1)
    shop.count(`{"whole":1000000}`)
    expect refusal(shop.record("b", "whole", 0)) == "409 count_too_high"
    expect refusal(shop.mo.delete("/orders/b")) == "409 count_too_high"
    expect shop.record("b", "whole", 1).body == recorded.body
    expect shop.counts() == "5 almond, 1 farm, 4 gold, 2 small, 1000000 whole"

    shop.count(`{"whole":999999}`)
    expect shop.mo.delete("/orders/b").status() == 204
    expect shop.counts() == "5 almond, 1 farm, 5 gold, 2 small, 1000000 whole"
  })
}
