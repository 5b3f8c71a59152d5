// Tests of the whole server. Each route's own tests are beside it in api/.
import server/access_test { Customer }
import server/request_search
import server/scenarios
import ./testing/bodies { placement, ProductBody, question }
import ./testing/samples { define_milk, strict_profile, whole_milk }
import ./testing/scenes { hire, log_in, sign_up, with_server }
import ./testing/shop { name_backup, remove_backup }

with scenarios

const every_condition = `{"restrictions":[{"attribute":"organic","must":{"be":false}},`
  + `{"attribute":"source","must":{"be_one_of":["cow","goat"]}},`
  + `{"attribute":"source","must":{"avoid":["goat","oat"]}},`
  + `{"attribute":"fat","must":{"be_at_least":1},"category":"milk"},`
  + `{"attribute":"fat","must":{"be_at_most":4}}]}`

// The next two tests find each route by themselves, and copy the requests that are sent here.
fn set_up_customer(name: Str) -> Customer {
  joined = sign_up(name)
  passwords = "password={name}+password&new_password={name}+password"
  expect joined.client.put("/me/password", passwords, :form).status() == 200
  owner = scenes.Person { ..joined, client: log_in(name) }
  (spare, admin) = (log_in(name), hire("{name}-admin", "admin"))
  define_milk(admin)
  for id in ["spare", "unused"] {
    expect admin.put("/categories/{id}", strict_profile).status() == 200
  }

  expect admin.delete("/categories/unused").status() == 204
  for sku in ["a", "b", "unused"] {
    expect admin.put("/products/{sku}", whole_milk.json()).status() == 200
  }

  expect admin.delete("/products/unused").status() == 204
  moved = ProductBody { ..whole_milk, earlier_categories: ["spare"] }
  expect admin.put("/products/b", moved.json()).status() == 200
  for id in ["north", "unused"] { expect admin.put("/stores/{id}", "").status() == 204 }
  expect admin.delete("/stores/unused").status() == 204
  expect admin.patch("/stores/north/stock", `{"packs":{"a":0,"b":2}}`).status() == 204
  expect owner.client.put("/me/restrictions", every_condition).status() == 204
  expect admin.post("/stores/north/substitutes", question("a", owner.id)).status() == 200
  for id in ["{name}-1", "unused"] {
    expect admin.put("/orders/{id}", placement(owner.id, `{"a":1,"b":1}`)).status() == 200
  }

  for id in ["{name}-1", "unused"] {
    expect name_backup(owner.client, id, "a", "b").status() == 200
  }

  expect admin.put("/orders/unused/lines/b", `{"found":1}`).status() == 200
  expect admin.put("/orders/unused/lines/a", `{"found":0,"picks":{"b":1}}`).status() == 200
  expect admin.post("/orders/unused/lines/a/substitutes", `{"found":0}`).status() == 200
  expect remove_backup(owner.client, "unused", "a").status() == 200
  expect admin.delete("/orders/unused").status() == 204
  expect admin.put("/orders/{name}-2", placement(owner.id, `{"b":1}`)).status() == 200
  expect admin.put("/orders/{name}-2/lines/b", `{"found":0}`).status() == 200
  expect admin.post("/orders/{name}-2/finish", "").status() == 200
  Customer {
    people: [owner.client],
    staff: [admin],
    staff_only: [
      "PUT /attributes/*",
      "PUT DELETE /categories/*",
      "PUT DELETE /products/*",
      "POST PUT DELETE /orders/* except /orders/:id/lines/:sku/backup",
      "/members/*",
      "/stores/*",
    ],
    leavers: [(spare, spare.new_request("POST", "/logout", ""))],
  }
}

test "each route keeps customers apart" {
  set_time_limit(5m)
  access_test.run(with_server, set_up_customer, [
    :shared("GET /attributes"),
    :shared("GET /categories/*"),
    :shared("GET /products/*"),
  ])
}

// The search can't replay a customer's requests once they've changed their password, so here
// another one names a backup.
fn set_up_with_buyer(name: Str) -> Customer {
  var customer = set_up_customer(name)
  (buyer, id) = (sign_up("{name}-buyer"), "{name}-3")
  expect customer.staff[0].put("/orders/{id}", placement(buyer.id, `{"a":1}`)).status() == 200
  expect name_backup(buyer.client, id, "a", "b").status() == 200
  expect remove_backup(buyer.client, id, "a").status() == 200
  customer.people.push(buyer.client)
  customer
}

test "no sequence of requests breaks a rule" (seed: request_search.Seed) {
  set_time_limit(2m)
  request_search.run(with_server, seed, set_up_with_buyer)
}
