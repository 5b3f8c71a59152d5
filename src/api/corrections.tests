// A product that's corrected after it's ordered can stop the order from being finished.
import tasks
import server/scenarios { kill, start }
import /src/testing/bodies { placement }
import /src/testing/dairy {
  fat_at_most, fat_profile, no_nuts, no_nuts_in, old_busy_dairy, open_busy_dairy,
}
import /src/testing/replies { blocker }
import /src/testing/scenes { log_in, with_old_data, with_server }

with scenarios

const nutty_whole = dairy.whole.with_value("nuts", true)

test "found packs that were corrected to break a restriction stop the finish" {
  with_server(() => {
    shop = open_busy_dairy()
    shop.save("whole", nutty_whole)
    recorded = shop.record("a", "whole", 2)
    expect recorded.status() == 200
    expect blocker(shop.finish("a")) == "409 product_changed lines.whole"

    kill()
    start([])
    refused = shop.finish("a")
    expect blocker(refused) == "409 product_changed lines.whole" and not refused.contains("nuts")
    expect shop.pat.get("/orders/a").body == recorded.body and recorded.text_at("status") == "open"

    expect shop.record("a", "whole", 0, `{"light":2}`).int_at("total_cents") == 400
    expect shop.counts() == "1 farm, 3 light, 2 small, 2 whole"
    expect shop.finish("a").status() == 200
    expect shop.record("b", "whole", 2).status() == 200 and shop.finish("b").status() == 200
  })
}

test "a customer may order what breaks a restriction, or is unlabeled, until it's corrected" {
  with_server(() => {
    shop = open_busy_dairy()
    shop.restrict_ann([no_nuts, fat_at_most(2)])
    shop.save("whole", dairy.whole.with_value("fat", 3.6).without_value("nuts"))
    expect shop.record("a", "whole", 2).status() == 200 and shop.finish("a").status() == 200

    shop.save("farm", dairy.farm.without_value("nuts"))
    expect shop.place("c", shop.ann, `{"farm":1}`).status() == 200
    expect shop.record("c", "farm", 1).status() == 200
    shop.save("farm", dairy.farm.with_value("nuts", true))
    expect shop.place("c", shop.ann, `{"farm":1}`).status() == 200
    expect blocker(shop.finish("c")) == "409 product_changed lines.farm"
    shop.save("farm", dairy.farm)
    expect shop.finish("c").status() == 200
  })
}

test "a correction is judged by the restrictions, and their cover, as they are at the finish" {
  with_server(() => {
    shop = open_busy_dairy()
    shop.restrict_ann([])
    shop.save("whole", nutty_whole)
    expect shop.place("c", shop.ann, `{"whole":1}`).status() == 200
    for id in ["a", "c"] { expect shop.record(id, "whole", 1).status() == 200 }

    // The move brings it under the restriction. It already had nuts when `c` was placed.
    shop.restrict_ann([no_nuts_in("plant")])
    shop.save("whole", nutty_whole.in_category("plant"))
    expect blocker(shop.finish("a")) == "409 product_changed lines.whole"
    expect shop.finish("c").status() == 200

    shop.save("whole", nutty_whole)
    expect blocker(shop.finish("a")) == "409 product_changed lines.whole"
    expect shop.mo.put("/categories/cream", fat_profile).status() == 200
    shop.restrict_ann([no_nuts_in("cream")])
    expect shop.finish("a").status() == 200
  })
}

test "the first line at fault is named, and its found packs come before its substitute" {
  with_server(() => {
    shop = open_busy_dairy()
    expect shop.place("c", shop.ann, `{"farm":1,"light":2,"whole":1}`).status() == 200
    expect shop.record("c", "light", 1, `{"small":2}`).status() == 200
    for sku in ["light", "small"] { shop.save(sku, nutty_whole) }
    expect blocker(shop.finish("c")) == "409 not_recorded lines.farm"
    expect shop.record("c", "farm", 1).status() == 200
    expect blocker(shop.finish("c")) == "409 product_changed lines.light"
    shop.save("light", dairy.whole)
    expect blocker(shop.finish("c")) == "409 not_allowed lines.light"
  })
}

test "an order that reuses a cancelled one's id is judged from its own placement" {
  with_server(() => {
    shop = open_busy_dairy()
    shop.save("whole", nutty_whole)
    expect shop.mo.delete("/orders/a").status() == 204
    expect shop.place("a", shop.ann, `{"whole":2}`).status() == 200
    expect shop.record("a", "whole", 2).status() == 200 and shop.finish("a").status() == 200
  })
}

test "an order that's finished as its product is corrected is either in time or left open" {
  with_server(() => {
    shop = open_busy_dairy()
    expect shop.record("a", "whole", 2).status() == 200
    replies = simulate(only: [], () => tasks.map_index(2, i => {
      if i == 0 { shop.finish("a") } else { shop.mo.put("/products/whole", nutty_whole.json()) }
    }))

    expect replies[1].status() == 200
    if replies[0].status() == 200 {
      expect shop.finish("a").body == replies[0].body
    } else {
      for reply in [replies[0], shop.finish("a")] {
        expect blocker(reply) == "409 product_changed lines.whole"
      }
    }
  })
}

test "an older order is finished whatever has been corrected, and a new one beside it isn't" {
  with_old_data(old_busy_dairy, () => {
    root = log_in("root")
    ann = root.get("/orders/a").text_at("customer")
    expect root.put("/orders/c", placement(ann, `{"whole":1}`)).status() == 200
    expect root.patch("/stores/north/stock", `{"packs":{"whole":3}}`).status() == 204
    expect root.put("/products/whole", nutty_whole.json()).status() == 200

    expect root.put("/orders/a", placement(ann, `{"whole":2}`)).status() == 200
    expect root.put("/orders/a/lines/whole", `{"found":2}`).status() == 200
    expect root.post("/orders/a/finish", "").status() == 200
    expect root.put("/orders/c/lines/whole", `{"found":1}`).status() == 200
    expect blocker(root.post("/orders/c/finish", "")) == "409 product_changed lines.whole"
  })
}
