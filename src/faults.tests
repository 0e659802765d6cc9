// Crashes, disk faults and races. `simulate` runs its steps many times, in different orders and
// with a different fault each time.
import tasks
import server/scenarios { power_loss, start }
import ./ingot_forms { swapped_cuts }
import ./order_scene { Counts, Shop, new_lots, open_shop }
import ./scene { Plant, add_customer, measured_plant, open_plant, refusal, with_server }

test "whatever fails, a correction is saved with its draft and recall, or not at all"
    with scenarios {
  set_time_limit(5m)
  with_server(() => {
    plant = measured_plant()
    _ = plant.ship(plant.certify(add_customer(plant.manager, "Acme"), [2]))
    reply = simulate(() => plant.with_key("k").correct_reading(1, "2"))

    saved = sizes(plant)
    expect saved == [3, 0, 0] or saved == [4, 1, 1]
    if reply.end is :status(201) { expect saved == [4, 1, 1] }

    expect plant.with_key("k").correct_reading(1, "2").json_at("recalls.0.wafers") == "[2]"
    power_loss()
    start([])
    expect sizes(plant) == [4, 1, 1]
  })
}

// How many readings, drafts and recalls there are.
fn sizes(plant: Plant) -> List<Int> {
  paths: List<Text> = ["/ingots/{plant.ingot}/readings", "/drafts", "/recalls"]
  paths.map(path => plant.manager.get(path).int_at("items.size"))
}

test "whatever fails, a release that's retried issues one certificate" with scenarios {
  set_time_limit(5m)
  with_server(() => {
    plant = measured_plant()
    made = plant.sell(add_customer(plant.manager, "Acme"), [2])
    (lot, draft) = (made.text_at("id"), made.text_at("draft"))
    _ = simulate(() => plant.with_key("k").release_draft(lot, draft))

    expect plant.with_key("k").release_draft(lot, draft).int_at("revision") == 1
    expect plant.manager.get("/certificates").int_at("items.size") == 1
  })
}

test "a release that races with a discard never leaves a current certificate" with scenarios {
  with_server(() => {
    plant = measured_plant()
    made = plant.sell(add_customer(plant.manager, "Acme"), [2])
    (lot, draft) = (made.text_at("id"), made.text_at("draft"))
    (released, _) = simulate(
      only: [],
      () => tasks.all(() => plant.release_draft(lot, draft), () => plant.discard(1)),
    )

    issued = plant.manager.get("/certificates/{lot}/1")
    if released.status() == 201 {
      expect issued.text_at("status") == "under_review"
    } else {
      expect released.text_at("error") == "stale_draft" and issued.status() == 404
    }
  })
}

test "a shipment that races with a discard is either refused or recalled" with scenarios {
  with_server(() => {
    plant = measured_plant()
    lot = plant.certify(add_customer(plant.manager, "Acme"), [2])
    (shipped, _) =
      simulate(only: [], () => tasks.all(() => plant.ship(lot), () => plant.discard(1)))

    recalls = plant.manager.get("/recalls").int_at("items.size")
    expect (shipped.status(), recalls) is (204, 1) | (409, 0)
  })
}

test "a draft that's released three times at once makes one revision" with scenarios {
  with_server(() => {
    plant = measured_plant()
    lot = plant.certify(add_customer(plant.manager, "Acme"), [2])
    _ = plant.correct_reading(1, "11")
    draft = plant.draft(lot).text_at("id")
    statuses =
      simulate(only: [], () => tasks.map_index(3, _ => plant.release_draft(lot, draft).status()))

    expect statuses.sorted() == [201, 409, 409]
    expect plant.manager.get("/certificates/{lot}/1").int_at("superseded_by") == 2
  })
}

test "a reading that races with a change to its slice's kind never lands on a wafer"
    with scenarios {
  with_server(() => {
    plant = open_plant()
    (measured, recut) = simulate(only: [], () => {
      tasks.all(
        () => plant.measure(1, "10"),
        () => plant.recut("CZ-1", swapped_cuts(from: "test_slice", to: "wafer")),
      )
    })

    expect (measured.status(), recut.status()) is (201, 409) | (400, 200)
  })
}

test "a lot that races with a change to its wafer's kind never holds scrap" with scenarios {
  with_server(() => {
    plant = open_plant()
    _ = plant.measure(1, "10")
    acme = add_customer(plant.manager, "Acme")
    (sold, recut) = simulate(only: [], () => {
      tasks.all(
        () => plant.sell(acme, [2]),
        () => plant.recut("CZ-1", swapped_cuts(from: "wafer", to: "scrap")),
      )
    })

    expect (sold.status(), recut.status()) is (201, 409) | (400, 200)
  })
}

test "a lot that's shipped and canceled at once frees its wafers only if it stays" with scenarios {
  with_server(() => {
    plant = measured_plant()
    acme = add_customer(plant.manager, "Acme")
    lot = plant.certify(acme, [2])
    (shipped, canceled) =
      simulate(only: [], () => tasks.all(() => plant.ship(lot), () => plant.cancel(lot)))

    resold = plant.sell(acme, [2])
    expect (shipped.status(), canceled.status(), resold.status()) is (204, 409, 409)
      | (409, 204, 201)
  })
}

test "whatever fails, a fill is saved whole or not at all, and its retry gets the same lots"
    with scenarios {
  set_time_limit(5m)
  with_server(() => {
    shop = open_shop()
    order = shop.order(8, 3)
    keyed = shop.with_key("k")
    reply = simulate(() => keyed.fill(order, [shop.a, shop.b]))

    saved = [shop.counts(order).reserved, shop.manager.get("/drafts").int_at("items.size")]
    expect saved == [0, 0] or saved == [8, 3]
    retried = keyed.fill(order, [shop.a, shop.b])
    if reply.end is :status(200) { expect saved == [8, 3] and retried.body == reply.body }

    power_loss()
    start([])
    expect shop.picks(retried) == ["A[3,4,5]", "A[6,7,8]", "B[3,4]"]
    expect shop.counts(order) == Counts { reserved: 8 }
  })
}

test "fills that race share no wafer, and take no more than is needed" with scenarios {
  with_server(() => {
    shop = open_shop()
    orders = [shop.order(4), shop.order(4), shop.order(4)]
    (apart, _) = simulate(
      only: [],
      () => tasks.all(
        () => tasks.map_index(2, at => shop.fill(orders[at], [shop.a])),
        () => tasks.map_index(2, _ => new_lots(shop.fill(orders[2], [shop.b]))),
      ),
    )

    expect apart.flat_map(filled => shop.picks(filled)).sorted() == ["A[3,4,5,6]", "A[7,8]"]
    expect shop.counts(orders[2]) == Counts { reserved: 4 }
  })
}

test "a fill that races with a lot by hand and a closing comes wholly before or after each"
    with scenarios {
  with_server(() => {
    shop = open_shop()
    order = shop.order(2)
    (filled, sold, _) = simulate(
      only: [],
      () => tasks.all(
        () => shop.fill(order, [shop.a]),
        () => shop.a.sell(shop.customer, [3]),
        () => shop.close(order),
      ),
    )

    outcome = if filled.status() == 200 { shop.picks(filled).join(" ") } else { refusal(filled) }
    expect (outcome, sold.status()) is ("A[3,4]", 409) | ("A[4,5]", 201) | ("409 order_closed", 201)
  })
}

test "of two lots that ship at once, only one gets the last of the quantity" with scenarios {
  with_server(() => {
    shop = open_shop()
    order = shop.order(2, 1)
    first = new_lots(shop.fill(order, [shop.a]))
    _ = shop.release_together(order, shop.drafts(first))
    for lot in first { _ = shop.a.ship(lot) }
    _ = shop.a.correct_reading(1, "8")
    spares = new_lots(shop.fill(order, [shop.b]))
    _ = shop.release_together(order, shop.drafts(spares))
    _ = shop.a.correct_reading(3, "9")  // Wafer 4 qualifies again, and 3 still doesn't.

    statuses = simulate(only: [], () => tasks.map(spares, lot => shop.b.ship(lot).status()))
    expect statuses.sorted() == [204, 409]
    expect shop.counts(order) == Counts { shipped: 2, recalled: 1, reserved: 1, surplus: 1 }
  })
}

test "whatever fails, an order and its lots are corrected together or not at all" with scenarios {
  set_time_limit(5m)
  with_server(() => {
    shop = open_shop()
    order = shop.order(2, 1)
    _ = shop.fill(order, [shop.a])
    keyed = shop.with_key("k")
    reply = simulate(() => keyed.correct_reference(order, "PO-8"))

    saved = shop.references("/orders") + shop.references("/lots")
    expect saved == ["PO-7", "PO-7", "PO-7"] or saved == ["PO-8", "PO-8", "PO-8"]
    if reply.end is :status(200) { expect saved[0] == "PO-8" }

    // A late retry doesn't undo a newer correction.
    expect keyed.correct_reference(order, "PO-8").status() == 200
    expect shop.correct_reference(order, "PO-9").status() == 200
    expect keyed.correct_reference(order, "PO-8").text_at("reference") == "PO-8"
    power_loss()
    start([])
    expect shop.references("/orders") + shop.references("/lots") == ["PO-9", "PO-9", "PO-9"]
  })
}

test "a fill that races with a correction leaves every lot with the new reference" with scenarios {
  with_server(() => {
    shop = open_shop()
    order = shop.order(6, 1, "PO-4417")
    _ = simulate(
      only: [],
      () => tasks.all(
        () => shop.fill(order, [shop.a]),
        () => shop.correct_reference(order, "PO-4471"),
      ),
    )

    expect shop.references("/orders") == ["PO-4471"]
    expect shop.references("/lots") == List<Text>.filled(6, "PO-4471")
  })
}
