// Helpers for tests that run the real server on a simulated network, disk and clock.
import json
import server/scenarios { Reply, TestClient, anonymous, as_user, set_disk_fault, wait }
import ./ingot_forms { Run, cuts_with, ingot_form, sample_cuts }
import ./main

pub const admin_settings: [Str] = ["ADMIN_NAME=root", "ADMIN_PASSWORD=root password"]

pub fn with_server(scene: fn()) { scenarios.run(main.main, settings: admin_settings, scene) }

// As in "409 wafer_taken".
pub fn refusal(reply: Reply) -> Text { "{reply.status()} {reply.text_at("error")}" }

pub fn raw_json(text: Str) -> json.RawJson {
  json.try_decode<json.RawJson>(text) else panic("the test wrote valid JSON")
}

// The client sends this idempotency key with every request.
pub fn with_key(client: TestClient, key: Str) -> TestClient {
  client.with_header("idempotency-key", key)
}

// There's room again afterward.
pub fn on_full_disk(call: fn() -> Reply) -> Reply {
  set_disk_fault(:full, optional: true)
  reply = call()
  set_disk_fault(:ok)
  wait(1m)
  reply
}

pub fn log_in(name: Str) -> TestClient {
  login = json.object().put("name", name).put("password", "{name} password").finish()
  as_user(name).with_login(anonymous().post("/login", login))
}

// Returns the new customer's id.
pub fn add_customer(manager: TestClient, name: Str) -> Text {
  manager.post("/customers", json.object().put("name", name).finish()).text_at("id")
}

pub fn accept_invitation(name: Str, code: Str) -> Reply {
  form = json.object().put("code", code).put("password", "{name} password").finish()
  anonymous().post("/join", form)
}

// Invites someone, and returns their client once they've joined and logged in.
pub fn add_person(admin: TestClient, name: Str, role: Str, customer: Str? = none) -> TestClient {
  var person = json.object().put("name", name).put("role", role)
  if customer is some(id) { person = person.put("customer", id) }
  code = admin.post("/people", person.finish()).text_at("code")
  expect accept_invitation(name, code).status() == 204
  log_in(name)
}

// A grower's staff, and the ingot that they're working on. A new plant's has `sample_cuts`.
pub data Plant { admin: TestClient, manager: TestClient, technician: TestClient, ingot: Text }

pub fn open_plant(name: Str = "CZ") -> Plant {
  admin = log_in("root")
  manager = add_person(admin, "{name}-manager", "quality_manager")
  technician = add_person(admin, "{name}-technician", "technician")
  ingot = technician.post("/ingots", ingot_form("{name}-1")).text_at("id")
  Plant { admin, manager, technician, ingot }
}

pub fn Plant.with_key(self, key: Str) -> Plant {
  Plant { ..self, manager: with_key(@manager, key), technician: with_key(@technician, key) }
}

// Returns the same staff, at the new ingot.
pub fn Plant.add_ingot(self, serial: Str, cuts: List<Run>) -> Plant {
  Plant { ..self, ingot: @technician.post("/ingots", ingot_form(serial, cuts)).text_at("id") }
}

// The new ingot has a test slice at each end, and no reading on the second one yet.
pub fn Plant.add_half_measured(self, serial: Str, wafers: Int = 9) -> Plant {
  added = @add_ingot(serial, cuts_with(wafers))
  expect added.measure(1, "10").status() == 201
  added
}

pub fn Plant.recut(
  self,
  serial: Str,
  cuts: List<Run> = sample_cuts,
  length_um: Int? = none,
) -> Reply {
  @technician.put("/ingots/{@ingot}", ingot_form(serial, cuts, length_um))
}

pub fn Plant.measure(self, slice: Int, value: Str, property: Str = "resistivity_ohm_cm") -> Reply {
  form = "\{\"slice\":{slice},\"property\":\"{property}\",\"value\":{value}}"
  @technician.post("/ingots/{@ingot}/readings", form)
}

pub fn Plant.correct_reading(self, reading: Int, value: Str) -> Reply {
  form = "\{\"value\":{value},\"reason\":\"probe drift\"}"
  @technician.post("/ingots/{@ingot}/readings/{reading}/correct", form)
}

pub fn Plant.discard(self, reading: Int) -> Reply {
  @technician.post("/ingots/{@ingot}/readings/{reading}/discard", `{"reason":"cracked slice"}`)
}

// Enters readings 1 to 3, so that wafers 2 to 4 are at 11 to 13 ohm cm, and 6 to 8 at 15 to 17.
pub fn measured_plant(name: Str = "CZ") -> Plant {
  plant = open_plant(name)
  for (slice, value) in [(1, "10"), (5, "14"), (9, "18")] { _ = plant.measure(slice, value) }
  plant
}

const usual_limits = `[{"property":"resistivity_ohm_cm","min":10,"max":20}]`

pub fn Plant.sell(
  self,
  customer: Str,
  wafers: List<Int>,
  limits: Str = usual_limits,
  reference: Str = "PO-1",
) -> Reply {
  form = json.object()
    .put("customer", customer)
    .put("ingot", @ingot)
    .put("reference", reference)
    .put("wafers", wafers)
    .put("limits", raw_json(limits))
  @manager.post("/lots", form.finish())
}

pub fn Plant.draft(self, lot: Str) -> Reply { @manager.get("/lots/{lot}/draft") }

pub fn Plant.release_draft(self, lot: Str, draft: Str) -> Reply {
  @manager.post("/lots/{lot}/release", json.object().put("draft", draft).finish())
}

pub fn Plant.release(self, lot: Str) -> Reply { @release_draft(lot, @draft(lot).text_at("id")) }

// Makes a lot and releases its first certificate. Returns the lot's id.
pub fn Plant.certify(self, customer: Str, wafers: List<Int>, limits: Str = usual_limits) -> Text {
  lot = @sell(customer, wafers, limits).text_at("id")
  expect @release(lot).status() == 201
  lot
}

pub fn Plant.ship(self, lot: Str) -> Reply { @manager.post("/lots/{lot}/ship", "") }

pub fn Plant.cancel(self, lot: Str) -> Reply { @manager.post("/lots/{lot}/cancel", "") }
