import tasks
import server/scenarios
import /src/testing/samples { open_twin_shop }
import /src/testing/scenes { log_in, with_server }

with scenarios

const north = "/stores/north/stock"

test "a count changes only the products and the store that it names" {
  with_server(() => {
    shop = open_twin_shop()
    shop.open_store("northeast")
    pat = shop.pat
    expect pat.get(north).json_at("items") == "[]"
    expect pat.patch(north, `{"packs":{"b":2,"a":5}}`).status() == 204
    expect pat.patch(north, `{"packs":{"a":0}}`).status() == 204
    expect pat.patch("/stores/northeast/stock", `{"packs":{"b":9}}`).status() == 204
    expect pat.get(north).json_at("items") == `[{"sku":"a","packs":0},{"sku":"b","packs":2}]`

    ann = shop.ann.client
    expect ann.get(north).status() == 403 and ann.patch(north, `{"packs":{}}`).status() == 403
  })
}

test "a count at a mistyped store is refused, and doesn't make a store of it" {
  with_server(() => {
    shop = open_twin_shop()
    shop.open_store("northeast")
    pat = shop.pat
    for body in [`{"packs":{"a":0}}`, `{"packs":{}}`] {
      expect pat.patch("/stores/nroth/stock", body).status() == 404
    }

    expect pat.get("/stores/nroth/stock").status() == 404
    expect pat.get("/stores").json_at("items") == `[{"id":"north"},{"id":"northeast"}]`
  })
}

test "one bad count refuses them all" {
  with_server(() => {
    pat = open_twin_shop().pat
    for body in [`{"packs":{"a":1,"c":1}}`, `{"packs":{"a":1,"b":-1}}`, `{"packs":{"a":1.5}}`] {
      expect pat.patch(north, body).status() == 400
    }

    expect pat.get(north).json_at("items") == "[]"
  })
}

test "a deleted product's stock goes with it" {
  with_server(() => {
    pat = open_twin_shop().pat
    expect pat.patch(north, `{"packs":{"a":5,"b":2}}`).status() == 204
    expect log_in("root").delete("/products/a").status() == 204
    expect pat.get(north).json_at("items") == `[{"sku":"b","packs":2}]`
  })
}

test "whatever fails, counts that are sent at the same time are never mixed or half saved" {
  with_server(() => {
    pat = open_twin_shop().pat
    expect pat.patch(north, `{"packs":{"a":9,"b":9}}`).status() == 204
    replies = simulate(() => tasks.map_index(2, i => {
      pat.patch(north, "\{\"packs\":\{\"a\":{i},\"b\":{i}}}")
    }))

    saved = pat.get(north)
    expect saved.int_at("items.0.packs") == saved.int_at("items.1.packs")
    if replies.any(reply => reply.end is :status(204)) { expect saved.int_at("items.0.packs") < 2 }
  })
}
