import tasks
import server/scenarios { anonymous, kill, start }
import server/two_worlds
import /src/testing/bodies { placement, ProductBody, profile }
import /src/testing/dairy { idle_dairy_counts, open_idle_dairy, place_a_and_b }
import /src/testing/replies { ids }
import /src/testing/scenes { with_server }

with scenarios

test "a manager places an order, which reserves nothing" {
  with_server(() => {
    shop = open_idle_dairy()
    placed = shop.place("b", shop.bob, `{"whole":1,"gold":1}`)
    expect placed.status() == 200 and shop.counts() == idle_dairy_counts
    expect placed.body
      == "\{\"id\":\"b\",\"store\":\"north\",\"customer\":\"{shop.bob.id}\","
        + `"status":"open","total_cents":0,"lines":[{"sku":"gold","name":"Gold","quantity":1},`
        + `{"sku":"whole","name":"Whole","quantity":1}]}`

    expect shop.pat.put("/orders/c", placement(shop.ann.id, `{"whole":1}`)).status() == 403
    kill()
    start([])
    expect shop.pat.get("/orders/b").body == placed.body
  })
}

test "placing an order again changes nothing, and anything different gets 409" {
  with_server(() => {
    shop = open_idle_dairy()
    placed = shop.place("b", shop.bob, `{"whole":1,"gold":1}`)
    shop.save("gold", ProductBody { ..dairy.gold, name: "Golden" })
    shop.open_store("south")
    for other in [
      placement(shop.bob.id, `{"whole":2,"gold":1}`),
      placement(shop.bob.id, `{"whole":1}`),
      placement(shop.bob.id, `{"whole":1,"farm":1}`),
      placement(shop.bob.id, `{"whole":1,"gold":1,"unknown":1}`),
      placement(shop.ann.id, `{"whole":1,"gold":1}`),
      placement(shop.bob.id, `{"whole":1,"gold":1}`, "south"),
    ] {
      expect shop.mo.put("/orders/b", other).status() == 409
    }

    expect shop.place("b", shop.bob, `{"gold":1,"whole":1}`).body == placed.body
  })
}

test "an order needs an open store, a customer, and 1 to 200 lines of known products" {
  with_server(() => {
    shop = open_idle_dairy()
    too_many = List.filled_by(201, i => "\"p{i}\":1").join(",")
    for (body, status) in [
      (placement(shop.ann.id, `{"whole":1}`, "south"), 404),
      (placement("nobody", `{"whole":1}`), 404),
      (placement(shop.ann.id, `{"whole":1,"Whole":1}`), 404),
      (placement(shop.ann.id, `{}`), 400),
      (placement(shop.ann.id, `{"whole":0}`), 400),
      (placement(shop.ann.id, `{"whole":1001}`), 400),
      (placement(shop.ann.id, "\{{too_many}}"), 400),
    ] {
      expect shop.mo.put("/orders/a", body).status() == status
    }

    expect shop.mo.get("/orders/a").status() == 404
  })
}

test "only staff and its customer can see an order" {
  with_server(() => {
    shop = open_idle_dairy()
    unknown = shop.bob.client.get("/orders/a")
    placed = shop.place("a", shop.ann, `{"whole":3}`)
    for client in [shop.mo, shop.pat, shop.ann.client] {
      expect client.get("/orders/a").body == placed.body
    }

    hidden = shop.bob.client.get("/orders/a")
    expect hidden.status() == 404 and hidden.body == unknown.body
    expect anonymous().get("/orders/a").status() == 401
    expect shop.ann.client.get("/stores/north/orders").status() == 403
    expect ids(shop.bob.client.get("/me/orders")) == "" and ids(shop.mo.get("/me/orders")) == ""
  })
}

test "a store's orders and a customer's are paged in order of id" {
  with_server(() => {
    shop = open_idle_dairy()
    shop.open_store("northeast")
    expect shop.place("c", shop.ann, `{"farm":1}`).status() == 200
    place_a_and_b(shop)
    elsewhere = shop.mo.put("/orders/aa", placement(shop.ann.id, `{"farm":1}`, "northeast"))
    expect shop.pat.get("/stores/northeast/orders").json_at("items") == "[{elsewhere.body}]"
    expect shop.pat.get("/stores/south/orders").status() == 404

    for (client, path, first_ids) in [
      (shop.pat, "/stores/north/orders", "a b"),
      (shop.ann.client, "/me/orders", "a aa"),
    ] {
      first = client.get("{path}?limit=2")
      second = client.get("{path}?from={first.text_at("next")}")
      expect ids(first) == first_ids and ids(second) == "c" and second.json_at("next") == "null"
    }
  })
}

test "an open order keeps its store open, and its products in the catalog" {
  with_server(() => {
    shop = open_idle_dairy()
    place_a_and_b(shop)
    for path in ["/stores/north", "/products/gold", "/products/whole"] {
      expect shop.mo.delete(path).status() == 409
    }

    expect shop.counts() == idle_dairy_counts
    shop.open_store("south")
    for path in ["/stores/south", "/products/farm"] { expect shop.mo.delete(path).status() == 204 }
  })
}

test "deleting an account removes its orders at once, and nobody else's" {
  with_server(() => {
    shop = open_idle_dairy()
    place_a_and_b(shop)
    expect shop.bob.client.delete("/me").status() == 204
    expect shop.pat.get("/orders/b").status() == 404
      and shop.bob.client.get("/me/orders").status() == 401
    expect ids(shop.pat.get("/stores/north/orders")) == "a"
    expect shop.place("c", shop.bob, `{"whole":1}`).status() == 404
    expect shop.mo.delete("/products/gold").status() == 204
  })
}

test "an order that's placed as its store, product or customer goes isn't left without it" {
  with_server(() => {
    shop = open_idle_dairy()
    (client, path) =
      each((shop.mo, "/stores/north"), (shop.mo, "/products/whole"), (shop.ann.client, "/me"))
    statuses = simulate(only: [], () => tasks.map_index(2, i => {
      if i == 0 { shop.place("a", shop.ann, `{"whole":1}`) } else { client.delete(path) }
    })).map(reply => reply.status())

    expect statuses == [404, 204] or statuses == [200, if path == "/me" { 204 } else { 409 }]
    expect (shop.pat.get("/orders/a").status() == 200) == (statuses[1] == 409)
  })
}

test "no other customer can tell that Ann has an order" {
  set_time_limit(5m)
  two_worlds.run(with_server, worlds => {
    (root, ann, bob) = (scenes.log_in("root"), scenes.sign_up("ann"), scenes.sign_up("bob").client)
    product =
      `{"name":"milk","category":"milk","amount":1,"unit":"g","price_cents":1,"attributes":{}}`
    expect root.put("/categories/milk", profile("milk", `{}`, (0, 9), (0, 9))).status() == 200
    expect root.put("/products/milk", product).status() == 200
    expect root.put("/stores/milk", "").status() == 204
    _ = worlds.secretly(
      owner: root,
      outsiders: [bob, anonymous()],
      () => root.put("/orders/milk", placement(ann.id, `{"milk":1}`, "milk")),
    )
  })
}
