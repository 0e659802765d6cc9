import server/scenarios { kill, start }
import ../order_scene { Counts, Shop, new_lots, open_shop }
import ../scene { Plant, add_customer, measured_plant, refusal, with_server }

test "a lot ships once, and only while all of its wafers are certified" with scenarios {
  with_server(() => {
    plant = measured_plant()
    lot = plant.sell(add_customer(plant.manager, "Acme"), [2, 6]).text_at("id")
    expect plant.ship(lot).text_at("error") == "not_certified"

    _ = plant.release(lot)
    _ = plant.correct_reading(1, "11")
    expect plant.ship(lot).text_at("error") == "not_certified"  // It's under review.

    _ = plant.discard(4)
    _ = plant.release(lot)
    expect plant.ship(lot).text_at("error") == "not_certified"  // Wafer 2 doesn't qualify.

    _ = plant.measure(1, "11")
    _ = plant.release(lot)
    by_technician = Plant { ..plant, manager: plant.technician }
    expect by_technician.ship(lot).status() == 403
    expect plant.ship(lot).status() == 204
    expect plant.ship(lot).text_at("error") == "lot_closed"
    expect plant.manager.get("/lots/{lot}").text_at("stage") == "shipped"
  })
}

test "shipped wafers are listed for as long as they don't qualify" with scenarios {
  with_server(() => {
    plant = measured_plant()
    acme = add_customer(plant.manager, "Acme")
    (shipped, unshipped) = (plant.certify(acme, [2, 4, 6]), plant.certify(acme, [3]))
    _ = plant.ship(shipped)

    // Wafers 2, 3 and 4 fall to 5, 8 and 11 ohm cm, and the least allowed is 10.
    corrected = plant.correct_reading(1, "2")
    expect corrected.json_at("drafted_lots") == json.encode([shipped, unshipped])
    expect corrected.int_at("recalls.size") == 1 and corrected.json_at("recalls.0.wafers") == "[2]"
    recalls = plant.manager.get("/recalls")
    expect recalls.int_at("items.size") == 1 and recalls.text_at("items.0.lot") == shipped
    expect recalls.text_at("items.0.wafers.0.checks.0.verdict") == "out_of_spec"
    expect recalls.json_at("items.0.is_amendment_released") == "false"

    _ = plant.release(shipped)
    expect plant.manager.get("/recalls").json_at("items.0.is_amendment_released") == "true"
    expect plant.discard(4).json_at("recalls.0.wafers") == "[2,4]"

    _ = plant.measure(1, "10")
    expect plant.manager.get("/recalls").int_at("items.size") == 0
  })
}

// Ships an order of 6, and recalls two of its wafers. Returns the order, and the certified lot that
// replaces them.
fn replace_recalled(shop: Shop) -> (Text, Text) {
  order = shop.order(6, 3)
  var lots = new_lots(shop.fill(order, [shop.a]))
  _ = shop.release_together(order, shop.drafts(lots))
  for lot in lots { expect shop.a.ship(lot).status() == 204 }
  _ = shop.a.correct_reading(1, "8")
  expect shop.counts(order) == Counts { shipped: 4, recalled: 2, needed: 2 }

  refilled = shop.fill(order, [shop.a, shop.b])
  expect shop.picks(refilled) == ["B[3,4]"]
  lots += new_lots(refilled)
  released = shop.release_together(order, shop.drafts(lots))
  expect List.filled_by(3, at => released.int_at("released.{at}.revision")) == [2, 2, 1]
  (order, lots[2])
}

test "recalled wafers are needed again, and stay listed once they're replaced" with scenarios {
  with_server(() => {
    shop = open_shop()
    (order, lot) = replace_recalled(shop)
    expect shop.b.ship(lot).status() == 204
    expect shop.counts(order) == Counts { shipped: 6, recalled: 2 }
    recalls = shop.manager.get("/recalls")
    expect recalls.int_at("items.size") == 1 and recalls.text_at("items.0.ingot") == shop.a.ingot
    expect List.filled_by(2, at => recalls.int_at("items.0.wafers.{at}.number")) == [3, 4]

    paths: List<Text> = ["/orders", "/orders/{order}/lots", "/recalls", "/certificates"]
    before = paths.map(path => shop.manager.get(path).body)
    kill()
    start([])
    expect paths.map(path => shop.manager.get(path).body) == before
  })
}

test "a replacement doesn't ship once its recall is undone" with scenarios {
  with_server(() => {
    shop = open_shop()
    (order, lot) = replace_recalled(shop)
    _ = shop.a.correct_reading(3, "10")
    expect refusal(shop.b.ship(lot)) == "409 over_quantity"
    expect shop.counts(order) == Counts { shipped: 6, reserved: 2, surplus: 2 }

    _ = shop.close(order)
    expect refusal(shop.b.ship(lot)) == "409 over_quantity"
    _ = shop.b.correct_reading(1, "11")
    expect refusal(shop.b.ship(lot)) == "409 not_certified"
    expect shop.b.cancel(lot).status() == 204 and shop.counts(order) == Counts { shipped: 6 }
    expect refusal(shop.b.ship(lot)) == "409 lot_closed"
  })
}

test "a recall can be undone after its replacement has shipped" with scenarios {
  with_server(() => {
    shop = open_shop()
    (order, lot) = replace_recalled(shop)
    expect shop.b.ship(lot).status() == 204 and shop.a.correct_reading(3, "10").status() == 201
    expect shop.counts(order) == Counts { shipped: 8, surplus: 2 }
  })
}
