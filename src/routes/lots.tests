import tasks
import server/scenarios
import ../layout { Cut }
import ../order_scene { open_shop, order_limits }
import ../scene { Plant, add_customer, measured_plant, refusal, with_server }
import ../state { Customer, Ingot }

test "a lot needs a customer, free wafers and sensible limits" with scenarios {
  with_server(() => {
    plant = measured_plant()
    acme = add_customer(plant.manager, "Acme")
    expect plant.sell(acme, [3, 2]).json_at("wafers") == "[2,3]"
    expect plant.sell(acme, [4, 3]).text_at("error") == "wafer_taken"
    expect plant.sell("nobody", [4]).text_at("error") == "unknown_customer"
    for piece in [5, 10, 11] {
      expect plant.sell(acme, [4, piece]).text_at("error") == "not_a_wafer"
    }

    expect plant.sell(acme, [4, 4]).status() == 400 and plant.sell(acme, []).status() == 400

    backward = `[{"property":"oxygen_ppma","min":2,"max":1}]`
    repeated = `[{"property":"oxygen_ppma"},{"property":"oxygen_ppma"}]`
    for limits in ["[]", backward, repeated] {
      expect plant.sell(acme, [4], limits).status() == 400
    }

    expect plant.manager.get("/lots").int_at("items.size") == 1
  })
}

test "a lot is refused for its customer, then its ingot, then its first bad wafer" with scenarios {
  with_server(() => {
    shop = open_shop()
    expect shop.a.sell(shop.customer, [3], order_limits).status() == 201
    unknown = Plant { ..shop.a, ingot: "unknown" }
    expect refusal(unknown.sell("nobody", [3])) == "400 unknown_customer"
    expect refusal(unknown.sell(shop.customer, [3])) == "400 unknown_ingot"
    expect refusal(shop.a.sell(shop.customer, [3, 1])) == "409 wafer_taken"
    expect refusal(shop.a.sell(shop.customer, [1, 3])) == "400 not_a_wafer"
  })
}

test "when three lots ask for one wafer at once, only one gets it" with scenarios {
  with_server(() => {
    plant = measured_plant()
    acme = add_customer(plant.manager, "Acme")
    statuses =
      simulate(only: [], () => tasks.map_index(3, i => plant.sell(acme, [2, 6 + i]).status()))
    expect statuses.sorted() == [201, 409, 409]
  })
}

test "a lot is drafted again only when a reading that it uses changes" with scenarios {
  with_server(() => {
    plant = measured_plant()
    made = plant.sell(add_customer(plant.manager, "Acme"), [2])
    path = "/lots/{made.text_at("id")}"
    _ = plant.discard(3)
    expect plant.manager.get(path).text_at("draft") == made.text_at("draft")
    _ = plant.discard(1)
    expect plant.manager.get(path).text_at("draft") != made.text_at("draft")
  })
}

test "canceling a lot voids its certificate and frees its wafers, until it ships" with scenarios {
  with_server(() => {
    plant = measured_plant()
    acme = add_customer(plant.manager, "Acme")
    lot = plant.certify(acme, [2, 6])
    _ = plant.discard(1)
    expect plant.cancel(lot).status() == 204
    expect plant.manager.get("/certificates/{lot}/1").text_at("status") == "void"
    expect plant.ship(lot).text_at("error") == "lot_closed"
    _ = plant.correct_reading(2, "15")
    expect plant.draft(lot).status() == 404

    again = plant.certify(acme, [6])
    _ = plant.ship(again)
    expect plant.cancel(again).text_at("error") == "lot_closed"
  })
}

test "an ingot has room for 2,000 lots that aren't canceled" {
  entered = Signature { by: "ann", at: Moment.epoch() }
  cut = Cut { kind: :wafer, thickness_um: 1, saw_loss_um: 0, count: 2_001 }
  limits: Limits = [findings.Limit { property: :oxygen_ppma, min: none, max: none }]
  last = NewLot { customer: "acme", ingot: "i", reference: "PO-1", wafers: [2_001], limits }
  sold = Lot { customer: "acme", ingot: "i", first_reference: "PO-1", wafers: [1], limits, entered }

  var stored = State {}
  stored.customers.insert("acme", Customer { name: "Acme" })
  stored.ingots.insert("i", Ingot { serial: "CZ-1", layout: layout.lay_out(2_001, [cut]), entered })
  for number in 1..=2_000 {
    stored.lots.insert("{number}", Lot { ..sold, wafers: [number] })
  }

  expect check_new_lot(stored, last) fails error.Error { code: "too_many_lots", .. }
  stored.close_lot("1", :canceled, entered)
  expect check_new_lot(stored, last) succeeds
}
