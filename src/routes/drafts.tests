import server/scenarios
import ../scene { Plant, add_customer, measured_plant, open_plant, with_server }

test "a first certificate waits until every wafer qualifies" with scenarios {
  with_server(() => {
    plant = open_plant()
    lot = plant.sell(add_customer(plant.manager, "Acme"), [2, 4]).text_at("id")
    _ = plant.measure(1, "10")
    expect plant.draft(lot).text_at("wafers.0.checks.0.verdict") == "unbracketed"
    expect plant.release(lot).text_at("error") == "unqualified_wafers"

    _ = plant.measure(5, "30")
    expect plant.draft(lot).json_at("unqualified_wafers") == "[4]"
    expect plant.release(lot).text_at("error") == "unqualified_wafers"

    _ = plant.correct(2, "20")
    expect plant.release(lot).int_at("revision") == 1
    expect plant.draft(lot).status() == 404
  })
}

test "a correction amends the certificates that used the reading, and no others" with scenarios {
  with_server(() => {
    plant = measured_plant()
    for slice in [1, 9] { _ = plant.measure(slice, "14", "oxygen_ppma") }
    acme = add_customer(plant.manager, "Acme")
    near = plant.certify(acme, [2, 6])
    _ = plant.certify(acme, [7])
    _ = plant.certify(acme, [3], `[{"property":"oxygen_ppma"}]`)

    _ = plant.correct(1, "2")
    drafts = plant.manager.get("/drafts")
    expect drafts.int_at("items.size") == 1 and drafts.text_at("items.0.lot") == near
    expect drafts.json_at("items.0.changes")
      == `{"dropped_readings":[1],"added_readings":[6],"moved_readings":[],"changed_wafers":[2]}`
    expect drafts.json_at("items.0.unqualified_wafers") == "[2]"
    expect plant.release(near).int_at("revision") == 2
  })
}

test "a certificate that names a discarded reading is amended though no value moves"
    with scenarios {
  with_server(() => {
    plant = measured_plant()
    lot = plant.certify(add_customer(plant.manager, "Acme"), [2])
    _ = plant.discard(2)
    expect plant.draft(lot).json_at("wafers.0.checks.0.estimate")
      == `{"value":11.000000,"seed_side_reading":1,"tail_side_reading":3}`
  })
}

test "a nearer reading drafts an amendment, which goes if that reading is discarded"
    with scenarios {
  with_server(() => {
    plant = open_plant()
    for slice in [1, 9] { _ = plant.measure(slice, "12") }
    lot = plant.certify(add_customer(plant.manager, "Acme"), [2])
    _ = plant.measure(5, "13")
    expect plant.draft(lot).int_at("revision") == 2
    _ = plant.discard(3)
    expect plant.draft(lot).status() == 404
  })
}

test "a draft can't be released by a technician, twice, or after it has been replaced"
    with scenarios {
  with_server(() => {
    plant = measured_plant()
    lot = plant.sell(add_customer(plant.manager, "Acme"), [2]).text_at("id")
    reviewed = plant.draft(lot).text_at("id")
    _ = plant.correct(1, "11")
    expect plant.release_draft(lot, reviewed).text_at("error") == "stale_draft"

    newer = plant.draft(lot).text_at("id")
    by_technician = Plant { ..plant, manager: plant.technician }
    expect by_technician.release_draft(lot, newer).status() == 403
    expect plant.release_draft(lot, newer).status() == 201
    expect plant.release_draft(lot, newer).text_at("error") == "stale_draft"
  })
}
