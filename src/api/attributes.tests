import server/scenarios { anonymous, kill, start }
import /src/scenes { log_in, sign_up, with_server }

with scenarios

test "an attribute can only gain options, even after a crash" {
  with_server(() => {
    root = log_in("root")
    expect root.put("/attributes/source", `{"type":"choice","options":["cow"]}`).status() == 200

    kill()
    start([])
    expect root.put("/attributes/source", `{"type":"flag"}`).status() == 409
    expect root.put("/attributes/source", `{"type":"choice","options":["oat"]}`).status() == 409
    grown = root.put("/attributes/source", `{"type":"choice","options":["cow","oat"]}`)
    expect grown.json_at("options") == `["cow","oat"]`
  })
}

test "a customer or a stranger can't define an attribute" {
  with_server(() => {
    expect sign_up("ann").put("/attributes/organic", `{"type":"flag"}`).status() == 403
    expect anonymous().put("/attributes/organic", `{"type":"flag"}`).status() == 401
  })
}

test "a malformed definition is refused" {
  with_server(() => {
    root = log_in("root")
    for body in [
      `{"type":"date"}`,
      `{"type":"number"}`,
      `{"type":"choice","options":[]}`,
      `{"type":"choice","options":["cow","cow"]}`,
    ] {
      expect root.put("/attributes/source", body).status() == 400
    }
  })
}
