import server/scenarios { anonymous, power_loss, start }
import server/two_worlds
import /src/testing/bodies { listing, profile, restriction }
import /src/testing/samples { define_milk, no_lactose }
import /src/testing/scenes { log_in, Person, sign_up, with_server }

with scenarios

test "a customer starts with no restrictions, and saved ones outlast a power failure" {
  with_server(() => {
    (root, ann) = (log_in("root"), sign_up("ann").client)
    define_milk(root)
    for client in [root, ann] {
      expect client.get("/me/restrictions").body == `{"restrictions":[]}`
    }

    expect ann.put("/me/restrictions", no_lactose).status() == 204

    power_loss()
    start([])
    expect ann.get("/me/restrictions").body == no_lactose
  })
}

test "a restriction that wouldn't work is refused, and the old ones stay" {
  with_server(() => {
    define_milk(log_in("root"))
    ann = sign_up("ann").client
    expect ann.put("/me/restrictions", no_lactose).status() == 204
    for unfit in [
      `{"attribute":"lactos","must":{"be":false}}`,
      `{"attribute":"source","must":{"avoid":["cows"]}}`,
      `{"attribute":"source","must":{"be_one_of":[]}}`,
      `{"attribute":"source","must":{"be":false}}`,
      `{"attribute":"lactose","must":{"be_at_most":0}}`,
      `{"attribute":"fat","must":{"be_at_most":2},"category":"milks"}`,
      `{"attribute":"fat","must":{"be_at_most":2,"be_at_least":1}}`,
    ] {
      expect ann.put("/me/restrictions", listing([unfit])).status() == 400
    }

    expect ann.put("/me/restrictions", "\{}").status() == 400
    expect ann.get("/me/restrictions").body == no_lactose
  })
}

// Ann saves her restriction in only one of two worlds, and the others try every route in both.
// Keep the scene small: each of its words is tried in each of the substitutes route's three texts.
test "no other customer can tell that Ann has a restriction" {
  set_time_limit(5m)
  two_worlds.run(with_server, worlds => {
    expect log_in("root").put("/attributes/lactose", `{"type":"flag"}`).status() == 200
    Person { client: ann, id: ann_id } = sign_up("ann")
    bo = sign_up("bo").client
    _ = worlds.secretly(
      owner: ann,
      outsiders: [bo, anonymous()],
      () => ann.put("/me/restrictions", no_lactose),
    )

    for outsider in [bo, anonymous()] {
      _ = outsider.delete("/categories/milk")
      _ = outsider.delete("/products/whole-1l")
      _ = outsider.put("/members/{ann_id}/role", `{"role":"picker"}`)
    }
  })
}

// The scene ends with no products, so the substitutes route, which is meant to apply a restriction,
// has nothing to tell. One word names everything, to keep the scene small.
test "not even an admin can tell that Ann has a restriction, by changing what it names" {
  set_time_limit(5m)
  two_worlds.run(with_server, worlds => {
    (root, ann) = (log_in("root"), sign_up("ann").client)
    expect root.put("/attributes/lactose", `{"type":"flag"}`).status() == 200
    expect root.put("/categories/milk", profile("milk", `{}`, (0, 9), (0, 9))).status() == 200
    in_milk = listing([restriction("lactose", `{"be":false}`, "milk")])
    _ = worlds.secretly(owner: ann, outsiders: [root], () => ann.put("/me/restrictions", in_milk))

    product = `{"name":"milk","category":"milk","amount":1,"unit":"g","price_cents":1,`
      + `"attributes":{"lactose":true}}`
    expect root.put("/products/milk", product).status() == 200
    expect root.put("/stores/milk", "").status() == 204
    expect root.patch("/stores/milk/stock", `{"packs":{"milk":1}}`).status() == 204
    expect root.delete("/products/milk").status() == 204
    expect root.delete("/categories/milk").status() == 204
  })
}

test "a customer can add a restriction after a category that they named is deleted" {
  with_server(() => {
    (root, ann) = (log_in("root"), sign_up("ann").client)
    define_milk(root)
    with_fat = restriction("fat", `{"be_at_least":1}`, "milk")
    expect ann.put("/me/restrictions", listing([with_fat])).status() == 204
    expect root.delete("/categories/milk").status() == 204

    both = listing([with_fat, restriction("lactose", `{"be":false}`)])
    expect ann.put("/me/restrictions", both).status() == 204
    expect ann.get("/me/restrictions").int_at("restrictions.size") == 2

    // A new one can't name it, whoever saves it.
    changed = listing([with_fat, restriction("fat", `{"be_at_most":1}`, "milk")])
    expect ann.put("/me/restrictions", changed).status() == 400
    expect sign_up("bo").client.put("/me/restrictions", both).status() == 400
  })
}
