// A save with `If-Match` can't undo a change that its sender hasn't seen.
import tasks
import server/scenarios { Reply, TestClient, kill, start }
import /src/dairy { carton, listed, milk, no_nuts, open_shop, refusal }
import /src/scenes { log_in, with_server }

with scenarios

fn tag_of(client: TestClient, path: Str) -> Text { client.get(path).header("etag") }

fn put_if(client: TestClient, tag: Str, path: Str, body: Str) -> Reply {
  client.with_header("if-match", tag).put(path, body)
}

test "a stale save doesn't undo a product's correction" {
  with_server(() => {
    (shop, path) = (open_shop(), "/products/small")
    first = shop.mo.get(path)
    expect log_in("root").put(path, first.body.replace("false", "true")).status() == 200
    stale = put_if(shop.mo, first.header("etag"), path, first.body.replace("110", "115"))
    expect refusal(stale) == "412 precondition_failed"

    second = shop.mo.get(path)
    expect second.body == first.body.replace("false", "true")
    expect listed(shop.ask("a", "whole", `{"found":1}`)) == ["1 farm", "1 light"]
    tag = second.header("etag")
    expect tag != first.header("etag")

    shop.save("farm", carton("Farm", 1_000, 250, "4"))
    kill()
    start([])
    expect put_if(shop.mo, tag, path, second.body.replace("110", "115")).status() == 200
    expect put_if(shop.mo, tag, path, second.body.replace("110", "120")).status() == 412

    last = shop.mo.get(path)
    expect shop.mo.delete(path).status() == 204
    expect put_if(shop.mo, last.header("etag"), path, last.body).status() == 412
    expect shop.mo.get(path).status() == 404
  })
}

test "a stale save doesn't drop a restriction, unless it has no tag" {
  with_server(() => {
    (bob, path) = (open_shop().bob.client, "/me/restrictions")
    nuts = "\{\"restrictions\":[{no_nuts}]}"
    fat = `{"restrictions":[{"attribute":"fat","must":{"be_at_most":4}}]}`
    tag = tag_of(bob, path)
    expect put_if(bob, tag, path, nuts).status() == 204
    expect put_if(bob, tag, path, fat).status() == 412 and bob.get(path).body == nuts
    expect bob.put(path, fat).status() == 204
    expect bob.get(path).text_at("restrictions.0.attribute") == "fat"
  })
}

test "of ten saves that arrive together with one tag, exactly one is kept" {
  with_server(() => {
    (mo, path) = (open_shop().mo, "/categories/milk")
    tag = tag_of(mo, path)
    statuses = tasks.map_index(10, i => {
      put_if(mo, tag, path, milk.replace("Milk", "Milk {i}")).status()
    })

    expect statuses.sorted() == [200] + List.filled(9, 412)
    expect statuses.find(200).map(i => "Milk {i}") == mo.get(path).text_at("name")
  })
}
