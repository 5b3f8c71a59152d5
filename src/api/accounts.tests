import json
import tasks
import server/scenarios { Reply, TestClient, anonymous, as_user, day, kill, start, wait }
import /src/testing/dairy { open_busy_dairy }
import /src/testing/replies { ids, refusal }
import /src/testing/samples { define_milk, no_lactose }
import /src/testing/scenes { hire, sign_up, with_server }

with scenarios

test "only an admin gives out roles, and they apply at once" {
  with_server(() => {
    (root, ann) = (scenes.log_in("root"), sign_up("ann"))
    path = "/members/{ann.id}/role"
    expect ann.client.put(path, `{"role":"manager"}`).status() == 403
    expect hire("meg", "manager").put(path, `{"role":"picker"}`).status() == 403
    expect root.put("/members/nobody/role", `{"role":"picker"}`).status() == 404

    expect root.put(path, `{"role":"manager"}`).status() == 204
    expect ann.client.put("/attributes/organic", `{"type":"flag"}`).status() == 200
    expect root.put(path, `{"role":"picker"}`).status() == 204
    expect ann.client.put("/attributes/organic", `{"type":"flag"}`).status() == 403
  })
}

test "nobody can demote an admin, not even that admin" {
  with_server(() => {
    (root, bob) = (scenes.log_in("root"), open_busy_dairy().bob)
    path = "/members/{bob.id}/role"
    expect root.put(path, `{"role":"admin"}`).status() == 204
    expect refusal(root.put(path, `{"role":"customer"}`)) == "403 outranked"
    expect bob.client.put(path, `{"role":"customer"}`).status() == 403
    expect bob.client.put("/stores/south", "").status() == 204
  })
}

test "an old session needs the password to delete the account" {
  with_server(() => {
    ann = sign_up("ann").client
    wait(day)
    expect ann.delete("/me").status() == 403
    expect ann.call("DELETE", "/me", `{"password":"ann password"}`).status() == 204
  })
}

test "a wrong password never deletes the account, and none is needed for ten minutes" {
  with_server(() => {
    shop = open_busy_dairy()
    (ann, age) = (shop.ann.client, each(0s, 9m, 11m))
    wait(age)
    for wrong in [`"bob password"`, `""`, "12345678", "false", `["ann password"]`] {
      expect refusal(ann.call("DELETE", "/me", "\{\"password\":{wrong}}")) == "403 bad_password"
    }

    expect ann.call("DELETE", "/me", "password=wrong", :form).status() == 403
    expect ann.get("/me/restrictions").contains("nuts") and ids(ann.get("/me/orders")) == "a"
    expect ann.call("DELETE", "/me", `{"password":"ann password"}`).status() == 204
    without = shop.bob.client.call("DELETE", "/me", each("", `{}`, `{"password":null}`))
    expect without.status() == if age < 10m { 204 } else { 403 }
  })
}

fn change_password(client: TestClient, password: Str, new_password: Str) -> Reply {
  body = json.object().put("password", password).put("new_password", new_password).finish()
  client.put("/me/password", body)
}

fn log_in_with(name: Str, password: Str) -> Reply {
  anonymous().post("/login", json.object().put("name", name).put("password", password).finish())
}

fn status_of(client: TestClient) -> Int { client.get("/me/restrictions").status() }

test "a new password ends every session, and a refused one changes nothing" {
  with_server(() => {
    define_milk(scenes.log_in("root"))
    (first, second, bo) = (sign_up("ann").client, scenes.log_in("ann"), sign_up("bo").client)
    expect first.put("/me/restrictions", no_lactose).status() == 204

    expect change_password(anonymous(), "ann password", "a better secret").status() == 401
    expect change_password(first, "bo password", "a better secret").status() == 403
    expect first.put("/me/password", `{"new_password":"a better secret"}`).status() == 400
    for weak in ["short", "", "password123", "x".repeat(4_097)] {
      joining = json.object().put("name", "cy").put("password", weak).finish()
      expect anonymous().post("/join", joining).status() == 400
      expect change_password(first, "ann password", weak).status() == 400
    }

    expect status_of(first) == 200 and status_of(second) == 200

    changed = change_password(first, "ann password", "a better secret")
    expect changed.status() == 200
    expect status_of(first) == 401 and status_of(second) == 401 and status_of(bo) == 200
    expect as_user("ann").with_login(changed).get("/me/restrictions").body == no_lactose
    expect log_in_with("ann", "ann password").status() == 401

    again = log_in_with("ann", "a better secret")
    expect changed.body.replace(changed.text_at("token"), again.text_at("token")) == again.body
  })
}

test "restarting with the old ADMIN_PASSWORD doesn't bring it back" {
  with_server(() => {
    root = scenes.log_in("root")
    expect change_password(root, "root password", "a better secret").status() == 200

    kill()
    start([])
    expect status_of(root) == 401 and log_in_with("root", "root password").status() == 401
    expect log_in_with("root", "a better secret").int_at("role") == Role.admin.level
  })
}

test "logging in with a leaked password, just as it's changed, leaves no session" {
  with_server(() => {
    ann = sign_up("ann").client
    replies = simulate(only: [], () => tasks.map_index(2, i => {
      if i == 0 {
        return change_password(ann, "ann password", "a better secret")
      }

      log_in_with("ann", "ann password")
    }))

    expect status_of(as_user("ann").with_login(replies[0])) == 200
    if replies[1].status() != 401 {
      expect status_of(as_user("thief").with_login(replies[1])) == 401
    }
  })
}
