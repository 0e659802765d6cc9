// Helpers for the scenes that have orders. scene.tests has the general ones.
import json
import tasks
import server/scenarios { Reply, TestClient, set_disk_fault, wait }
import ./scene { Plant, add_customer, add_person, open_plant, raw_json, with_key }

// The same staff at each of two ingots, and a customer with an account. In both ingots, wafers 2 to
// 10 have 11 to 19 ohm cm, and reading 1 is of piece 1.
pub data Shop { a: Plant, b: Plant, manager: TestClient, customer: Text, buyer: TestClient }

pub fn open_shop() -> Shop {
  plant = open_plant()
  (a, b) = (plant.add_half_measured("A"), plant.add_half_measured("B"))
  expect a.measure(11, "20").status() == 201 and b.measure(11, "20").status() == 201
  customer = add_customer(plant.manager, "Acme")
  buyer = add_person(plant.admin, "ann", "customer", customer)
  Shop { a, b, manager: plant.manager, customer, buyer }
}

// Wafers 3 to 8 meet these.
pub const order_limits = `[{"property":"resistivity_ohm_cm","min":12.000000,"max":17.000000}]`

pub fn order_form(
  customer: Str,
  quantity: Int,
  lot_size: Int? = none,
  limits: Str = order_limits,
  reference: Str = "PO-7",
) -> Text {
  var form = json.object()
    .put("customer", customer)
    .put("reference", reference)
    .put("limits", raw_json(limits))
    .put("quantity", quantity)
  if lot_size is some(size) { form = form.put("lot_size", size) }
  form.finish()
}

// Returns the new order's id.
pub fn Shop.order(self, quantity: Int, lot_size: Int? = none, reference: Str = "PO-7") -> Text {
  @manager.post("/orders", order_form(@customer, quantity, lot_size, reference: reference))
    .text_at("id")
}

pub fn Shop.with_key(self, key: Str) -> Shop { Shop { ..self, manager: with_key(@manager, key) } }

pub fn Shop.show(self, order: Str) -> Reply { @manager.get("/orders/{order}") }

pub data Counts {
  shipped: Int = 0,
  recalled: Int = 0,
  reserved: Int = 0,
  needed: Int = 0,
  surplus: Int = 0,
  blocked_lots: List<Text> = [],
}

pub fn Shop.counts(self, order: Str) -> Counts { counts_in(@show(order)) }

pub fn counts_in(order: Reply) -> Counts {
  Counts {
    shipped: order.int_at("shipped"),
    recalled: order.int_at("recalled"),
    reserved: order.int_at("reserved"),
    needed: order.int_at("needed"),
    surplus: order.int_at("surplus"),
    blocked_lots: ids_at(order, "blocked_lots"),
  }
}

fn ids_at(reply: Reply, field: Str) -> List<Text> {
  json.try_decode<List<Text>>(reply.json_at(field)) else panic("it's a list of ids")
}

pub fn fill_form(ingots: List<Text>, within: Str? = none) -> Text {
  var form = json.object().put("ingots", ingots)
  if within is some(limits) { form = form.put("within", raw_json(limits)) }
  form.finish()
}

pub fn Shop.fill(self, order: Str, ingots: [Plant], within: Str? = none) -> Reply {
  @manager.post("/orders/{order}/fill", fill_form(ingots.map(plant => plant.ingot), within))
}

// Makes the calls while that many fills from the second ingot wait their turns for a slow disk.
pub fn Shop.behind_fills<T: Owned>(self, count: Size, each_takes: Duration, calls: fn() -> T) -> T {
  order = @order(1)
  set_disk_fault(:slow(each_takes), optional: true)
  (replies, _) = tasks.all(
    () => {
      wait(1s)
      calls()
    },
    // A fill that takes no wafers still has its key to save.
    () => tasks.map_index(count, at => @with_key("{order}-{at}").fill(order, [@b])),
  )

  set_disk_fault(:ok)
  wait(1m)
  replies
}

pub fn new_lots(filled: Reply) -> List<Text> {
  expect filled.status() == 200
  ids_at(filled, "new_lots")
}

// The serial and wafers of each lot that a fill made, as in "A[3,4]".
pub fn Shop.picks(self, filled: Reply) -> List<Text> {
  new_lots(filled).map(lot => {
    @a.draft(lot).text_at("ingot_serial") + @manager.get("/lots/{lot}").json_at("wafers")
  })
}

pub fn Shop.drafts(self, lots: [Text]) -> List<Text> {
  lots.map(lot => @a.draft(lot).text_at("id"))
}

pub fn Shop.release_together(self, order: Str, drafts: List<Text>, note: Str? = none) -> Reply {
  var form = json.object().put("drafts", drafts)
  if note is some(text) { form = form.put("note", text) }
  @manager.post("/orders/{order}/release", form.finish())
}

pub fn Shop.close(self, order: Str) -> Reply { @manager.post("/orders/{order}/close", "") }

pub fn Shop.correct_reference(self, order: Str, reference: Str) -> Reply {
  @manager.post("/orders/{order}/correct", json.object().put("reference", reference).finish())
}

// The reference on each item of a list.
pub fn Shop.references(self, path: Str) -> List<Text> {
  page = @manager.get(path)
  List.filled_by(page.int_at("items.size"), at => page.text_at("items.{at}.reference"))
}
