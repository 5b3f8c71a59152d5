import tasks
import server/scenarios { Reply, TestClient, kill, start }
import /src/testing/samples { open_twin_shop }
import /src/testing/scenes { log_in, with_old_data, with_server }
import /src/testing/shop { Shop }

with scenarios

fn Shop.count_b(self, store: Str) -> Reply {
  @pat.patch("/stores/{store}/stock", `{"packs":{"b":5}}`)
}

fn stock_at(picker: TestClient, store: Str) -> Text {
  picker.get("/stores/{store}/stock").json_at("items")
}

test "only managers open and close stores, and only staff list them" {
  with_server(() => {
    Shop { mo, pat, ann, .. } = open_twin_shop()
    expect pat.put("/stores/south", "").status() == 403
    expect pat.delete("/stores/north").status() == 403
    expect ann.client.get("/stores").status() == 403
    expect pat.get("/stores").body == `{"items":[{"id":"north"}],"next":null}`

    expect mo.put("/stores/North", "").status() == 404
    expect mo.put("/stores/east", "").status() == 204
    first = pat.get("/stores?limit=1")
    expect first.json_at("items") == `[{"id":"east"}]`
    expect pat.get("/stores?from={first.text_at("next")}").json_at("items") == `[{"id":"north"}]`
  })
}

test "an open store with no counts has empty shelves, and stays open" {
  with_server(() => {
    shop = open_twin_shop()
    expect stock_at(shop.pat, "north") == "[]"
      and shop.ask_store("a").json_at("suggestions") == "[]"

    expect shop.count_b("north").status() == 204
    expect shop.mo.delete("/products/b").status() == 204
    kill()
    start([])
    expect stock_at(shop.pat, "north") == "[]"
      and shop.ask_store("a").json_at("suggestions") == "[]"
  })
}

test "opening a store again changes nothing, and closing it deletes just its counts" {
  with_server(() => {
    shop = open_twin_shop()
    expect shop.mo.put("/stores/northeast", "").status() == 204
    for store in ["north", "northeast"] { expect shop.count_b(store).status() == 204 }
    expect shop.mo.put("/stores/north", "").status() == 204
    expect stock_at(shop.pat, "north") == `[{"sku":"b","packs":5}]`

    expect shop.mo.delete("/stores/north").status() == 204
    kill()
    start([])
    expect shop.ask_store("a").status() == 404 and shop.count_b("north").status() == 404
    expect shop.pat.get("/stores/north/stock").status() == 404
    expect shop.mo.delete("/stores/north").status() == 404
    expect shop.pat.get("/stores").json_at("items") == `[{"id":"northeast"}]`
    expect stock_at(shop.pat, "northeast") == `[{"sku":"b","packs":5}]`

    expect shop.mo.put("/stores/north", "").status() == 204
    expect stock_at(shop.pat, "north") == "[]"
  })
}

test "a count that's sent as its store closes isn't left behind" {
  with_server(() => {
    shop = open_twin_shop()
    statuses = simulate(only: [], () => tasks.map_index(2, i => {
      if i == 0 { shop.count_b("north") } else { shop.mo.delete("/stores/north") }
    })).map(reply => reply.status())

    expect statuses == [204, 204] or statuses == [404, 204]
    expect shop.mo.put("/stores/north", "").status() == 204
    expect stock_at(shop.pat, "north") == "[]"
  })
}

// The last build without a list of stores wrote these files. It had moved `nut` from `bars`.
const old_data = embed "../../test/before-stores/"

test "each store that has a count in older data starts open" {
  with_old_data(old_data, () => {
    root = log_in("root")
    expect root.get("/stores").json_at("items") == `[{"id":"north"},{"id":"south"}]`
    expect stock_at(root, "north") == `[{"sku":"nut","packs":5},{"sku":"oat","packs":2}]`
    expect stock_at(root, "south") == `[{"sku":"oat","packs":0}]`
    expect root.get("/categories/snacks/products").json_at("items")
      == `[{"sku":"nut","name":"Nut bar","category":"snacks","amount":50,"unit":"g",`
        + `"price_cents":100,"attributes":{"nuts":true}},`
        + `{"sku":"oat","name":"Oat bar","category":"snacks","amount":50,"unit":"g",`
        + `"price_cents":100,"attributes":{"nuts":false}}]`

    expect root.get("/stores/north/orders").json_at("items") == "[]"

    // From then on, they're like any other stores.
    expect root.delete("/stores/north").status() == 204
    expect root.delete("/products/oat").status() == 204
    kill()
    start([])
    expect root.get("/stores").json_at("items") == `[{"id":"south"}]`
  })
}
