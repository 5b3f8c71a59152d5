import server/scenarios { day, wait }
import /src/scenes { hire, sign_up, with_server }

with scenarios

test "only an admin gives out roles, and they apply at once" {
  with_server(() => {
    (root, ann) = (scenes.log_in("root"), sign_up("ann"))
    path = "/members/{ann.id}/role"
    expect ann.client.put(path, `{"role":"manager"}`).status() == 403
    expect hire("meg", "manager").put(path, `{"role":"picker"}`).status() == 403
    expect root.put("/members/nobody/role", `{"role":"picker"}`).status() == 404

    expect root.put(path, `{"role":"manager"}`).status() == 204
    expect ann.client.put("/attributes/organic", `{"type":"flag"}`).status() == 200
    expect root.put(path, `{"role":"picker"}`).status() == 204
    expect ann.client.put("/attributes/organic", `{"type":"flag"}`).status() == 403
  })
}

test "an old session needs the password to delete the account" {
  with_server(() => {
    ann = sign_up("ann").client
    wait(day)
    expect ann.delete("/me").status() == 403
    expect ann.call("DELETE", "/me", `{"password":"ann password"}`).status() == 204
  })
}
