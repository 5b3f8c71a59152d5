// Whatever happens to the orders, each pack is either on the shelf or in one order's bag.
import json { Json }
import random
import tasks
import server/scenarios { Reply, power_loss, start }
import /src/testing/dairy { idle_dairy_counts, open_idle_dairy }
import /src/testing/scenes { with_server }
import /src/testing/shop { Shop }

with scenarios

data Picked is Json { sku: Text, packs: Int }
data Substitute { picks: List<Picked> }
data ShownLine { sku: Text, found: Int = 0, substitute: Substitute? }
data ShownOrder is Json { lines: List<ShownLine> }

// Adds the packs in Bob's orders to those on the shelves. It's written as `idle_dairy_counts` is.
fn all_packs(shop: Shop) -> Text {
  shelves = json.decode<List<Picked>>(shop.pat.get("/stores/north/stock").json_at("items"))
  var packs = Map.of(shelves, it => (it.sku, it.packs))
  for order in json.decode<List<ShownOrder>>(
    shop.bob.client.get("/me/orders?limit=200").json_at("items")
  ) {
    for line in order.lines {
      packs.get_or_insert(line.sku, 0) += line.found
      substitute = line.substitute else continue
      for pick in substitute.picks { packs.get_or_insert(pick.sku, 0) += pick.packs }
    }
  }

  packs.map((sku, count) => "{count} {sku}").join(", ")
}

// `whole` can stand in for `gold`, so the two lines compete for it.
const lines = `{"gold":2,"whole":2}`

const bags: List<(Int, Text)> = [
  (0, ""),
  (1, ""),
  (2, ""),
  (1, `{"small":2}`),
  (1, `{"farm":1}`),
  (1, `{"whole":1}`),
  (0, `{"almond":2}`),
  (0, `{"almond":1,"farm":1}`),
]

data Step { id: Text, kind: Int, sku: Text, bag: Int }

fn draw_step(edit rng: random.Rng) -> Step {
  sku = if rng.below(2) == 0 { "gold" } else { "whole" }
  Step { id: "o{rng.below(3)}", kind: rng.below(10), sku, bag: rng.below(bags.size) }
}

fn Step.send(self, shop: Shop) -> Reply {
  match @kind {
    0 | 1 => shop.place(@id, shop.bob, lines)
    2 => shop.mo.delete("/orders/{@id}")
    else => shop.record(@id, @sku, bags[@bag].0, bags[@bag].1)
  }
}

test "no pack is picked twice or lost, as several pickers and a manager work at once" {
  set_time_limit(120s)
  with_server(() => {
    shop = open_idle_dairy()
    var rng = random.new(5), with_substitutes = 0, sold_out = 0
    for _ in 0..300 {
      steps = List.filled_by(4, _ => draw_step(edit rng))
      for reply in tasks.map_index(steps.size, i => steps[i].send(shop)) {
        expect reply.status() is 200 | 204 | 404 | 409
        if reply.contains("substitute") { with_substitutes += 1 }
        if reply.contains("not_in_stock") { sold_out += 1 }
      }

      expect all_packs(shop) == idle_dairy_counts
    }

    expect with_substitutes > 100 and sold_out > 30
  })
}

test "no pack is picked twice or lost in a crash, and an acknowledged record is kept" {
  set_time_limit(120s)
  with_server(() => {
    shop = open_idle_dairy()
    for id in ["a", "b"] { expect shop.place(id, shop.bob, lines).status() == 200 }
    expect shop.record("a", "whole", 1, `{"small":2}`).status() == 200
    expect shop.record("b", "gold", 1, `{"farm":1}`).status() == 200

    replies = simulate(() => tasks.map_index(2, i => {
      if i == 0 {
        shop.record("a", "whole", 0, `{"almond":1,"farm":1}`)
      } else {
        shop.mo.delete("/orders/b")
      }
    }))

    power_loss()
    start([])
    expect all_packs(shop) == idle_dairy_counts
    if replies[0].end is :status(200) { expect shop.pat.get("/orders/a").body == replies[0].body }
    if replies[1].end is :status(204) { expect shop.pat.get("/orders/b").status() == 404 }
  })
}
