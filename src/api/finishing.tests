import tasks
import server/scenarios { kill, start }
import /src/testing/dairy {
  carton, fat_at_most, fat_profile, idle_dairy_counts, no_nuts, open_idle_dairy, place_a_and_b,
}
import /src/testing/replies { blocker, ids, refusal }
import /src/testing/scenes { with_server }

with scenarios

test "an order is finished once its substitutes suit the customer, and then never changes" {
  with_server(() => {
    shop = open_idle_dairy()
    place_a_and_b(shop)
    expect shop.record("a", "whole", 2, `{"farm":1}`).status() == 200
    shop.restrict_ann([no_nuts, fat_at_most(3.5)])
    refused = shop.finish("a")
    expect blocker(refused) == "409 not_allowed lines.whole" and not refused.contains("fat")

    expect shop.record("a", "whole", 2, `{"small":2}`).status() == 200
    expect shop.ann.client.post("/orders/a/finish", "").status() == 403
    finished = shop.finish("a")
    expect finished.text_at("status") == "finished" and finished.int_at("total_cents") == 620
    expect shop.counts() == "5 almond, 1 farm, 5 gold, 0 small, 0 whole"
    expect ids(shop.pat.get("/stores/north/orders")) == "b"
    expect ids(shop.ann.client.get("/me/orders")) == "a"

    // The second time around, all that the order names has gone or changed.
    for round in 0..2 {
      expect shop.pat.get("/orders/a").body == finished.body
      expect shop.finish("a").body == finished.body
      expect shop.place("a", shop.ann, `{"whole":3}`).body == finished.body
      for reply in [
        shop.ask("a", "whole"),
        shop.record("a", "whole", 0),
        shop.mo.delete("/orders/a"),
      ] {
        expect refusal(reply) == "409 finished"
      }

      if round == 1 { break }
      shop.restrict_ann([fat_at_most(1)])
      for path in ["/orders/b", "/products/small", "/products/whole", "/stores/north"] {
        expect shop.mo.delete(path).status() == 204
      }

      kill()
      start([])
    }

    expect shop.ann.client.delete("/me").status() == 204
    expect shop.pat.get("/orders/a").status() == 404 and shop.finish("a").status() == 404
  })
}

test "an order isn't finished with a line unrecorded, though a line may go unfilled" {
  with_server(() => {
    shop = open_idle_dairy()
    place_a_and_b(shop)
    expect blocker(shop.finish("b")) == "409 not_recorded lines.gold"
    expect shop.record("b", "gold", 1).status() == 200
    expect blocker(shop.finish("b")) == "409 not_recorded lines.whole"
    expect shop.record("b", "whole", 0).int_at("total_cents") == 300
    expect shop.record("b", "whole", 0, `{"almond":1}`).int_at("total_cents") == 500
    expect shop.counts() == "4 almond, 1 farm, 4 gold, 2 small, 2 whole"
    expect shop.mo.delete("/orders/b").status() == 204 and shop.mo.get("/orders/b").status() == 404
    expect shop.counts() == idle_dairy_counts

    expect shop.record("a", "whole", 0).status() == 200
    expect shop.finish("a").int_at("total_cents") == 0
  })
}

test "finishing judges a pick by what the catalog now says, and names the first line at fault" {
  with_server(() => {
    shop = open_idle_dairy()
    expect shop.mo.put("/categories/cream", fat_profile).status() == 200
    shop.restrict_ann([no_nuts, fat_at_most(3.5, "cream")])
    expect shop.place("a", shop.ann, `{"almond":1,"gold":1,"whole":1}`).status() == 200
    expect shop.record("a", "almond", 1).status() == 200  // She ordered it herself.
    expect shop.record("a", "gold", 0, `{"farm":1}`).status() == 200

    for changed in [
      dairy.farm.with_value("nuts", true),
      dairy.farm.without_value("nuts"),
      dairy.farm.in_category("cream"),
    ] {
      shop.save("farm", changed)
      expect blocker(shop.finish("a")) == "409 not_allowed lines.gold"
    }

    // The profile's rules aren't checked again.
    shop.save("farm", carton("Farm", 10, 9_999, 1.0))
    expect blocker(shop.finish("a")) == "409 not_recorded lines.whole"
    expect shop.record("a", "whole", 1).status() == 200
    expect shop.finish("a").int_at("total_cents") == 640
  })
}

test "an order that's finished as it's cancelled or recorded again ends one way or the other" {
  with_server(() => {
    shop = open_idle_dairy()
    place_a_and_b(shop)
    expect shop.record("a", "whole", 2).status() == 200
    is_cancelled = each(true, false)
    statuses = simulate(only: [], () => tasks.map_index(2, i => {
      if i == 0 { return shop.finish("a") }
      if is_cancelled { shop.mo.delete("/orders/a") } else { shop.record("a", "whole", 0) }
    })).map(reply => reply.status())

    was_late = statuses == [200, 409]
    expect was_late or statuses == if is_cancelled { [404, 204] } else { [200, 200] }
    expect shop.counts().ends_with(if was_late { "0 whole" } else { "2 whole" })
  })
}
