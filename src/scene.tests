// Helpers for tests that run the real server on a simulated network, disk and clock.
import json
import server/scenarios { Reply, TestClient, anonymous, as_user }
import ./main

pub fn with_server(scene: fn()) {
  scenarios.run(main.main, settings: ["ADMIN_NAME=root", "ADMIN_PASSWORD=root password"], scene)
}

pub fn log_in(name: Str) -> TestClient {
  login = json.object().put("name", name).put("password", "{name} password").finish()
  as_user(name).with_login(anonymous().post("/login", login))
}

// Returns the new customer's id.
pub fn add_customer(manager: TestClient, name: Str) -> Text {
  manager.post("/customers", json.object().put("name", name).finish()).text_at("id")
}

pub fn accept_invitation(name: Str, code: Str) -> Reply {
  form = json.object().put("code", code).put("password", "{name} password").finish()
  anonymous().post("/join", form)
}

// Invites someone, and returns their client once they've joined and logged in.
pub fn add_person(admin: TestClient, name: Str, role: Str, customer: Str? = none) -> TestClient {
  var person = json.object().put("name", name).put("role", role)
  if customer is some(id) { person = person.put("customer", id) }
  code = admin.post("/people", person.finish()).text_at("code")
  expect accept_invitation(name, code).status() == 204
  log_in(name)
}
