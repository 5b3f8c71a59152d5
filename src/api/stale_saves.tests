// A save with `If-Match` can't undo a change that its sender hasn't seen.
import json
import random
import tasks
import server/scenarios { Reply, TestClient, kill, start }
import /src/testing/bodies { listing, ProductBody, profile }
import /src/testing/dairy { carton, fat_at_most, no_nuts, no_nuts_in, open_busy_dairy }
import /src/testing/replies { offered, refusal }
import /src/testing/scenes { log_in, with_server }
import /src/testing/shop { Shop }

with scenarios

fn tag_of(client: TestClient, path: Str) -> Text { client.get(path).header("etag") }

fn put_if(client: TestClient, tag: Str, path: Str, body: Str) -> Reply {
  client.with_header("if-match", tag).put(path, body)
}

fn repriced(product: ProductBody, price_cents: Int) -> Text {
  ProductBody { ..product, price_cents }.json()
}

test "a stale save doesn't undo a product's correction" {
  with_server(() => {
    (shop, path) = (open_busy_dairy(), "/products/small")
    first = shop.mo.get(path)
    as_read = json.decode<ProductBody>(first.body)
    corrected = as_read.with_value("nuts", true)
    expect log_in("root").put(path, corrected.json()).status() == 200
    stale = put_if(shop.mo, first.header("etag"), path, repriced(as_read, 115))
    expect refusal(stale) == "412 precondition_failed"

    second = shop.mo.get(path)
    expect second.body == corrected.json()
    expect offered(shop.ask("a", "whole", `{"found":1}`)) == ["1 farm", "1 light"]
    tag = second.header("etag")
    expect tag != first.header("etag")

    shop.save("farm", ProductBody { ..dairy.farm, price_cents: 250 })
    kill()
    start([])
    expect put_if(shop.mo, tag, path, repriced(corrected, 115)).status() == 200
    expect put_if(shop.mo, tag, path, repriced(corrected, 120)).status() == 412

    last = shop.mo.get(path)
    expect shop.mo.delete(path).status() == 204
    expect put_if(shop.mo, last.header("etag"), path, last.body).status() == 412
    expect shop.mo.get(path).status() == 404
  })
}

test "a stale save doesn't drop a restriction, unless it has no tag" {
  with_server(() => {
    (bob, path) = (open_busy_dairy().bob.client, "/me/restrictions")
    (nuts, fat) = (listing([no_nuts]), listing([fat_at_most(4)]))
    tag = tag_of(bob, path)
    expect put_if(bob, tag, path, nuts).status() == 204
    expect put_if(bob, tag, path, fat).status() == 412 and bob.get(path).body == nuts
    expect bob.put(path, fat).status() == 204
    expect bob.get(path).text_at("restrictions.0.attribute") == "fat"
  })
}

test "an outdated tag stops neither a repeat with its idempotency key, nor a deletion" {
  with_server(() => {
    (mo, path) = (open_busy_dairy().mo, "/products/small")
    (tag, body) = (tag_of(mo, path), repriced(dairy.small, 115))
    with_key = mo.with_header("idempotency-key", "reprice-small")
    first = put_if(with_key, tag, path, body)
    again = put_if(with_key, tag, path, body)
    expect first.status() == 200 and again.status() == 200 and again.body == first.body
    expect put_if(mo, tag, path, body).status() == 412
    expect mo.with_header("if-match", tag).delete(path).status() == 204
  })
}

test "of ten saves that arrive together with one tag, exactly one is kept" {
  with_server(() => {
    (mo, path) = (open_busy_dairy().mo, "/categories/milk")
    tag = tag_of(mo, path)
    statuses = tasks.map_index(10, i => {
      put_if(mo, tag, path, profile("Milk {i}", `{"fat":{"closeness":1}}`)).status()
    })

    expect statuses.sorted() == [200] + List.filled(9, 412)
    expect statuses.find(200).map(i => "Milk {i}") == mo.get(path).text_at("name")
  })
}

// Something that has a tag, and bodies to save there. Some differ only in their order, and a
// product's reply also depends on the categories that it has been in.
data Tagged { client: TestClient, path: Text, bodies: List<Text> }

fn all_tagged(shop: Shop) -> List<Tagged> {
  oat = carton("Oat", 1_000, 200, 1.0)
  fat_last = oat.without_value("fat").with_value("fat", 1)
  products =
    [oat, oat.with_value("nuts", true), oat.in_category("plant"), fat_last].map(it => it.json())

  (fat, nuts) = (`"fat":{"closeness":1}`, `"nuts":"must_match"`)
  profiles = [fat, "{fat},{nuts}", "{nuts},{fat}"].map(rules => profile("Milk", "\{{rules}}"))
  in_plant = no_nuts_in("plant")
  lists: List<Text> = [
    listing([]),
    listing([no_nuts]),
    listing([no_nuts, in_plant]),
    listing([in_plant, no_nuts]),
  ]
  [
    Tagged { client: shop.mo, path: "/products/oat", bodies: products },
    Tagged { client: shop.mo, path: "/products/soy", bodies: products },
    Tagged { client: shop.mo, path: "/categories/cream", bodies: profiles },
    Tagged { client: shop.ann.client, path: "/me/restrictions", bodies: lists },
    Tagged { client: shop.bob.client, path: "/me/restrictions", bodies: lists },
  ]
}

data Seen { body: Text, tag: Text }

fn Tagged.read(self) -> Seen? {
  reply = @client.get(@path)
  if reply.status() == 404 { none } else { Seen { body: reply.body, tag: reply.header("etag") } }
}

test "a tag stands for one reply, and a save with it is kept only while that's the reply" {
  set_time_limit(120s)
  with_server(() => {
    things = all_tagged(open_busy_dairy())
    var rng = random.new(7), seen = things.map(_ => List<Seen>()), kept = 0, refused = 0
    for _ in 0..600 {
      before = things.map(it => it.read())
      for i, now in before {
        current = now else continue
        expect seen[i].all(it => (it.tag == current.tag) == (it.body == current.body))
        seen[i].push_unique(current)
      }

      at = rng.below(things.size)
      Tagged { client, path, bodies } = things[at]
      body = bodies[rng.below(bodies.size)]
      match rng.below(12) {
        0 => {
          kill()
          start([])
          expect things.map(it => it.read()) == before
        }
        1 => if path != "/me/restrictions" { _ = client.delete(path) }
        2..=4 => expect client.put(path, body).status() is 200 | 204
        else => if rng.choice(seen[at]) is some(held) {
          status = put_if(client, held.tag, path, body).status()
          if before[at]?.body == held.body {
            expect status is 200 | 204
            kept += 1
          } else {
            expect status == 412 and things.map(it => it.read()) == before
            refused += 1
          }
        }
      }
    }

    expect kept > 50 and refused > 50
  })
}

test "two saves with one tag are never both kept, whatever their order" {
  with_server(() => {
    thing = all_tagged(open_busy_dairy())[each(0, 2, 3)]
    Tagged { client, path, bodies } = thing
    expect client.put(path, bodies[0]).status() is 200 | 204
    tag = tag_of(client, path)
    statuses = simulate(only: [], () => tasks.map_index(2, i => {
      put_if(client, tag, path, bodies[i + 1]).status()
    }))

    expect statuses.sorted() is [200 | 204, 412]
  })
}

test "If-Match may list tags or be a star, and no other header makes a save conditional" {
  with_server(() => {
    for thing in all_tagged(open_busy_dairy()) {
      Tagged { client, path, bodies } = thing
      if thing.read() is none { expect put_if(client, "*", path, bodies[0]).status() == 412 }
      expect client.put(path, bodies[0]).status() is 200 | 204
      tag = tag_of(client, path)
      for wrong in [" ", `""`, "W/{tag}", tag.replace(`"`, "")] {
        expect (wrong, put_if(client, wrong, path, bodies[1]).status()) == (wrong, 412)
      }

      for right in ["*", "\"other\", {tag}"] {
        expect put_if(client, right, path, bodies[0]).status() is 200 | 204
      }

      unconditional =
        client.with_header("if-none-match", tag).with_header("if-unmodified-since", "never")
      expect unconditional.get(path).status() == 200
      expect unconditional.put(path, bodies[1]).status() is 200 | 204
    }
  })
}
