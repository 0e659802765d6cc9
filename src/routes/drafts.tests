import server/scenarios
import ../order_scene { Counts, Shop, new_lots, open_shop }
import ../scene { Plant, add_customer, measured_plant, open_plant, refusal, with_server }

test "a first certificate waits until every wafer qualifies" with scenarios {
  with_server(() => {
    plant = open_plant()
    lot = plant.sell(add_customer(plant.manager, "Acme"), [2, 4]).text_at("id")
    _ = plant.measure(1, "10")
    expect plant.draft(lot).text_at("wafers.0.checks.0.verdict") == "unbracketed"
    expect plant.release(lot).text_at("error") == "unqualified_wafers"

    _ = plant.measure(5, "30")
    expect plant.draft(lot).json_at("unqualified_wafers") == "[4]"
    expect plant.release(lot).text_at("error") == "unqualified_wafers"

    _ = plant.correct_reading(2, "20")
    expect plant.release(lot).int_at("revision") == 1
    expect plant.draft(lot).status() == 404
  })
}

test "a correction amends the certificates that used the reading, and no others" with scenarios {
  with_server(() => {
    plant = measured_plant()
    for slice in [1, 9] { _ = plant.measure(slice, "14", "oxygen_ppma") }
    acme = add_customer(plant.manager, "Acme")
    near = plant.certify(acme, [2, 6])
    _ = plant.certify(acme, [7])
    _ = plant.certify(acme, [3], `[{"property":"oxygen_ppma"}]`)

    _ = plant.correct_reading(1, "2")
    drafts = plant.manager.get("/drafts")
    expect drafts.int_at("items.size") == 1 and drafts.text_at("items.0.lot") == near
    expect drafts.json_at("items.0.changes")
      == `{"dropped_readings":[1],"added_readings":[6],"moved_readings":[],"changed_wafers":[2]}`
    expect drafts.json_at("items.0.unqualified_wafers") == "[2]"
    expect plant.release(near).int_at("revision") == 2
  })
}

test "a certificate that names a discarded reading is amended though no value moves"
    with scenarios {
  with_server(() => {
    plant = measured_plant()
    lot = plant.certify(add_customer(plant.manager, "Acme"), [2])
    _ = plant.discard(2)
    expect plant.draft(lot).json_at("wafers.0.checks.0.estimate")
      == `{"value":11.000000,"seed_side_reading":1,"tail_side_reading":3}`
  })
}

test "a nearer reading drafts an amendment, which goes if that reading is discarded"
    with scenarios {
  with_server(() => {
    plant = open_plant()
    for slice in [1, 9] { _ = plant.measure(slice, "12") }
    lot = plant.certify(add_customer(plant.manager, "Acme"), [2])
    _ = plant.measure(5, "13")
    expect plant.draft(lot).int_at("revision") == 2
    _ = plant.discard(3)
    expect plant.draft(lot).status() == 404
  })
}

test "a draft can't be released by a technician, twice, or after it has been replaced"
    with scenarios {
  with_server(() => {
    plant = measured_plant()
    lot = plant.sell(add_customer(plant.manager, "Acme"), [2]).text_at("id")
    reviewed = plant.draft(lot).text_at("id")
    _ = plant.correct_reading(1, "11")
    expect plant.release_draft(lot, reviewed).text_at("error") == "stale_draft"

    newer = plant.draft(lot).text_at("id")
    by_technician = Plant { ..plant, manager: plant.technician }
    expect by_technician.release_draft(lot, newer).status() == 403
    expect plant.release_draft(lot, newer).status() == 201
    expect plant.release_draft(lot, newer).text_at("error") == "stale_draft"
  })
}

test "an order's drafts are released all together, or not at all" with scenarios {
  with_server(() => {
    shop = open_shop()
    order = shop.order(9, 6)
    filled = shop.fill(order, [shop.a, shop.b])
    expect shop.picks(filled) == ["A[3,4,5,6,7,8]", "B[3,4,5]"]
    lots = new_lots(filled)
    earlier = shop.drafts(lots)
    _ = shop.b.correct_reading(1, "9")
    expect shop.counts(order) == Counts { reserved: 9, blocked_lots: [lots[1]] }

    // A stale draft is reported first, wherever it is in the list.
    later = shop.drafts(lots)
    tries: List<(List<Text>, Text)> = [
      (earlier, "409 stale_draft"),
      (later, "409 unqualified_wafers"),
      ([later[1], earlier[1], "unknown"], "409 stale_draft"),
    ]

    for (drafts, expected) in tries {
      refused = shop.release_together(order, drafts)
      expect refusal(refused) == expected and refused.text_at("message").starts_with("draft 2 ")
    }

    expect shop.manager.get("/certificates").int_at("items.size") == 0

    _ = shop.b.cancel(lots[1])
    refilled = shop.fill(order, [shop.b])
    expect shop.picks(refilled) == ["B[4,5,6]"]
    both = new_lots(refilled) + lots[..1]
    released = shop.release_together(order, shop.drafts(both), "Thank you")
    expect released.status() == 201 and shop.buyer.get("/certificates").int_at("items.size") == 2
    expect released.json_at("released")
      == json.encode(both.map(lot => Released { lot, revision: 1 }))
    for lot in both {
      expect shop.buyer.get("/certificates/{lot}/1").text_at("note") == "Thank you"
    }
  })
}

test "a manager releases 1 to 200 different drafts, all of the order's own" with scenarios {
  with_server(() => {
    shop = open_shop()
    (order, other) = (shop.order(1), shop.order(1))
    drafts = shop.drafts(new_lots(shop.fill(order, [shop.a])))
    by_hand = shop.b.sell(shop.customer, [3]).text_at("draft")
    expect refusal(shop.release_together(other, drafts)) == "409 stale_draft"
    expect refusal(shop.release_together(order, [by_hand])) == "409 stale_draft"
    expect refusal(shop.release_together(order, List.filled_by(200, at => "{at}")))
      == "409 stale_draft"
    for bad in [List<Text>(), drafts + drafts, List.filled_by(201, at => "{at}")] {
      expect shop.release_together(order, bad).status() == 400
    }

    expect shop.release_together("unknown", drafts).status() == 404
    expect Shop { ..shop, manager: shop.a.technician }.release_together(order, drafts).status()
      == 403
    expect shop.release_together(order, drafts).status() == 201
    expect refusal(shop.release_together(order, drafts)) == "409 stale_draft"
  })
}
