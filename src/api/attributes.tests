import server/scenarios { anonymous, kill, start }
import /src/testing/scenes { log_in, sign_up, with_server }

with scenarios

test "an attribute can only gain options, even after a crash" {
  with_server(() => {
    root = log_in("root")
    expect root.put("/attributes/source", `{"type":"choice","options":["cow"]}`).status() == 200

    kill()
    start([])
    expect root.put("/attributes/source", `{"type":"flag"}`).status() == 409
    expect root.put("/attributes/source", `{"type":"choice","options":["oat"]}`).status() == 409
    grown = root.put("/attributes/source", `{"type":"choice","options":["cow","oat"]}`)
    expect grown.json_at("options") == `["cow","oat"]`
  })
}

test "a customer or a stranger can't define an attribute" {
  with_server(() => {
    expect sign_up("ann").client.put("/attributes/organic", `{"type":"flag"}`).status() == 403
    expect anonymous().put("/attributes/organic", `{"type":"flag"}`).status() == 401
  })
}

test "a malformed definition is refused" {
  with_server(() => {
    root = log_in("root")
    for body in [
      `{"type":"date"}`,
      `{"type":"number"}`,
      `{"type":"choice","options":[]}`,
      `{"type":"choice","options":["cow","cow"]}`,
    ] {
      expect root.put("/attributes/source", body).status() == 400
    }
  })
}

test "a customer can page through the dictionary" {
  with_server(() => {
    (root, ann) = (log_in("root"), sign_up("ann").client)
    expect root.put("/attributes/organic", `{"type":"flag"}`).status() == 200
    expect root.put("/attributes/fat", `{"type":"number","unit":"%"}`).status() == 200

    first = ann.get("/attributes?limit=1")
    expect first.json_at("items") == `[{"type":"number","name":"fat","unit":"%"}]`
    second = ann.get("/attributes?from={first.text_at("next")}")
    expect second.body == `{"items":[{"type":"flag","name":"organic"}],"next":null}`
  })
}
