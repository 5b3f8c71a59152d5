// Helpers for the tests that run the real server on a simulated network, disk and clock.
import json
import server/scenarios { TestClient, anonymous, as_user }
import ../main

const settings = ["ADMIN_NAME=root", "ADMIN_PASSWORD=root password"]

pub fn with_server(scene: fn()) { scenarios.run(main.main, settings: settings, scene) }

pub data Person { client: TestClient, id: Text }

pub fn sign_up(name: Str) -> Person {
  joined = anonymous().post("/join", "name={name}&password={name}+password", :form)
  Person { client: as_user(name).with_login(joined), id: joined.text_at("id") }
}

pub fn hire(name: Str, role: Str) -> TestClient { hire_by(log_in("root"), name, role) }

pub fn hire_by(admin: TestClient, name: Str, role: Str) -> TestClient {
  person = sign_up(name)
  body = json.object().put("role", role).finish()
  expect admin.put("/members/{person.id}/role", body).status() == 204
  person.client
}

pub fn log_in(name: Str) -> TestClient {
  as_user(name)
    .with_login(anonymous().post("/login", "name={name}&password={name}+password", :form))
}

// Runs the server on data that an older build wrote. Only root's password works there.
pub fn with_old_data(old_data: [(Str, [u8])], scene: fn()) {
  files = old_data.map(((name, bytes)) => ("data/{name}", bytes))
  scenarios.run(main.main, settings: settings, files: files.map(it => (it.0[..], it.1[..])), scene)
}
