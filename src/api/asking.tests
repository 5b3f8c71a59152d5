import server/scenarios { kill, start }
import /src/testing/dairy { open_idle_dairy, place_a_and_b }
import /src/testing/replies { offered }
import /src/testing/scenes { with_server }

with scenarios

test "asking about a line answers as the store does, for its customer and the shortfall" {
  with_server(() => {
    shop = open_idle_dairy()
    place_a_and_b(shop)
    reply = shop.ask("a", "whole", `{"found":2}`)
    expect reply.int_at("ordered.packs") == 1 and offered(reply) == ["2 small", "1 farm"]
    for (at, closeness, cents) in [(0, "100.0", 220), (1, "87.5", 240)] {
      expect reply.json_at("suggestions.{at}.closeness_percent") == closeness
      expect reply.int_at("suggestions.{at}.price_cents") == cents
    }

    expect reply.json_at("ruled_out") == `{"breaks_restriction":1}`
    expect shop.ask_store("whole").body == reply.body

    for body in [`{}`, ""] {
      expect shop.ask("a", "whole", body).int_at("ordered.packs") == 3
    }

    expect offered(shop.ask("a", "whole", `{"found":2,"limit":1}`)) == ["2 small"]
    for body in [`{"found":3}`, `{"found":4}`, `{"found":-1}`, `{"limit":51}`] {
      expect shop.ask("a", "whole", body).status() == 400
    }

    expect shop.ask("a", "gold").status() == 404 and shop.ask("c", "whole").status() == 404
    expect shop.ann.client.post("/orders/a/lines/whole/substitutes", `{}`).status() == 403
  })
}

test "asking treats a line's own packs as back on the shelf, and no other line's" {
  with_server(() => {
    shop = open_idle_dairy()
    place_a_and_b(shop)
    first = shop.ask("a", "whole", `{"found":2}`)
    expect shop.record("a", "whole", 2, `{"small":2}`).status() == 200
    for _ in 0..2 {
      expect shop.ask("a", "whole", `{"found":2}`).body == first.body
      expect offered(shop.ask("b", "whole")) == ["1 farm", "1 almond"]
      expect shop.counts() == "5 almond, 1 farm, 5 gold, 0 small, 0 whole"
      kill()
      start([])
    }

    expect shop.record("b", "gold", 0, `{"farm":1}`).status() == 200
    expect offered(shop.ask("b", "whole")) == ["1 almond"]

    // Asking saves no count, so it can't leave one over its limit.
    shop.count(`{"small":1000000}`)
    expect offered(shop.ask("a", "whole", `{"found":2}`)) == ["2 small"]
  })
}
