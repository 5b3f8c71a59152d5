// Tests of the whole server. Each route's own tests are beside it in api/.
import server/access_test { Customer }
import server/request_search
import server/scenarios
import ./samples
import ./scenes { log_in, sign_up, with_server }

with scenarios

// The next test finds each route by itself, and copies the requests that are sent here.
fn set_up_customer(name: Str) -> Customer {
  (owner, spare, root) = (sign_up(name).client, log_in(name), log_in("root"))
  samples.define_milk(root)
  expect root.put("/products/whole-1l", samples.whole_milk).status() == 200
  expect root.patch("/stores/north/stock", `{"packs":{"whole-1l":2}}`).status() == 204
  Customer {
    people: [owner],
    staff: [root],
    staff_only: ["PUT DELETE /attributes/* /categories/* /products/* /members/*", "/stores/*"],
    leavers: [(spare, spare.new_request("POST", "/logout", ""))],
  }
}

test "no sequence of requests breaks a rule" (seed: request_search.Seed) {
  request_search.run(with_server, seed, set_up_customer)
}
