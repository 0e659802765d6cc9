// Helpers for the scenes that have orders.
import json
import server/scenarios { Reply, TestClient }
import ./scene { Plant, add_customer, add_person, ingot_form, open_plant }

// The same staff at each of two ingots, and a customer with an account. In both ingots, wafers 2 to
// 10 have 11 to 19 ohm cm, and reading 1 is of piece 1.
pub data Shop { a: Plant, b: Plant, manager: TestClient, customer: Text, buyer: TestClient }

const nine_wafers = `
  [{"kind":"test_slice","thickness_um":800,"saw_loss_um":200},
  {"kind":"wafer","thickness_um":800,"saw_loss_um":200,"count":9},
  {"kind":"test_slice","thickness_um":800,"saw_loss_um":200}]
  `

// The new ingot has no reading on piece 11 yet.
pub fn add_half_measured(plant: Plant, serial: Str) -> Plant {
  made = plant.technician.post("/ingots", ingot_form(serial, 11_000, nine_wafers))
  added = Plant { ..plant, ingot: made.text_at("id") }
  expect added.measure(1, "10").status() == 201
  added
}

pub fn open_shop() -> Shop {
  plant = open_plant()
  (a, b) = (add_half_measured(plant, "A"), add_half_measured(plant, "B"))
  expect a.measure(11, "20").status() == 201 and b.measure(11, "20").status() == 201
  customer = add_customer(plant.manager, "Acme")
  buyer = add_person(plant.admin, "ann", "customer", customer)
  Shop { a, b, manager: plant.manager, customer, buyer }
}

// Wafers 3 to 8 meet these.
pub const order_limits = `[{"property":"resistivity_ohm_cm","min":12.000000,"max":17.000000}]`

pub fn order_form(
  customer: Str,
  quantity: Int,
  lot_size: Int? = none,
  limits: Str = order_limits,
  reference: Str = "PO-7",
) -> Text {
  var form = json.object()
    .put("customer", customer)
    .put("reference", reference)
    .put("limits", raw(limits))
    .put("quantity", quantity)
  if lot_size is some(size) { form = form.put("lot_size", size) }
  form.finish()
}

fn raw(limits: Str) -> json.RawJson {
  json.try_decode<json.RawJson>(limits) else panic("limits are JSON")
}

// Returns the new order's id.
pub fn Shop.order(self, quantity: Int, lot_size: Int? = none) -> Text {
  @manager.post("/orders", order_form(@customer, quantity, lot_size)).text_at("id")
}

pub fn Shop.show(self, order: Str) -> Reply { @manager.get("/orders/{order}") }

pub fn Shop.close(self, order: Str) -> Reply { @manager.post("/orders/{order}/close", "") }

pub fn refusal(reply: Reply) -> Text { "{reply.status()} {reply.text_at("error")}" }
