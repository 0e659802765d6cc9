import server/scenarios
import ../scene { Plant, add_customer, measured_plant, with_server }

test "a lot ships once, and only while all of its wafers are certified" with scenarios {
  with_server(() => {
    plant = measured_plant()
    lot = plant.sell(add_customer(plant.manager, "Acme"), [2, 6]).text_at("id")
    expect plant.ship(lot).text_at("error") == "not_certified"

    _ = plant.release(lot)
    _ = plant.correct(1, "11")
    expect plant.ship(lot).text_at("error") == "not_certified"  // It's under review.

    _ = plant.discard(4)
    _ = plant.release(lot)
    expect plant.ship(lot).text_at("error") == "not_certified"  // Wafer 2 doesn't qualify.

    _ = plant.measure(1, "11")
    _ = plant.release(lot)
    by_technician = Plant { ..plant, manager: plant.technician }
    expect by_technician.ship(lot).status() == 403
    expect plant.ship(lot).status() == 204
    expect plant.ship(lot).text_at("error") == "lot_closed"
    expect plant.manager.get("/lots/{lot}").text_at("stage") == "shipped"
  })
}

test "shipped wafers are listed for as long as they don't qualify" with scenarios {
  with_server(() => {
    plant = measured_plant()
    acme = add_customer(plant.manager, "Acme")
    (shipped, held) = (plant.certify(acme, [2, 4, 6]), plant.certify(acme, [3]))
    _ = plant.ship(shipped)

    // Wafers 2, 3 and 4 fall to 5, 8 and 11 ohm cm, and the least allowed is 10.
    corrected = plant.correct(1, "2")
    expect corrected.json_at("drafted_lots") == json.encode([shipped, held])
    expect corrected.int_at("recalls.size") == 1 and corrected.json_at("recalls.0.wafers") == "[2]"
    recalls = plant.manager.get("/recalls")
    expect recalls.int_at("items.size") == 1 and recalls.text_at("items.0.lot") == shipped
    expect recalls.text_at("items.0.wafers.0.checks.0.verdict") == "out_of_spec"
    expect recalls.json_at("items.0.is_amendment_released") == "false"

    _ = plant.release(shipped)
    expect plant.manager.get("/recalls").json_at("items.0.is_amendment_released") == "true"
    expect plant.discard(4).json_at("recalls.0.wafers") == "[2,4]"

    _ = plant.measure(1, "10")
    expect plant.manager.get("/recalls").int_at("items.size") == 0
  })
}
