import server/scenarios
import ../ingot_forms { shifted_cuts }
import ../scene { add_customer, add_person, measured_plant, open_plant, with_server }

test "a certificate is current, then under review, then superseded" with scenarios {
  with_server(() => {
    plant = measured_plant()
    acme = add_customer(plant.manager, "Acme")
    ann = add_person(plant.admin, "ann", "customer", acme)
    lot = plant.certify(acme, [2, 6])
    original = ann.get("/certificates/{lot}/1")
    expect original.text_at("status") == "current"
      and original.text_at("released.by") == "CZ-manager"

    _ = plant.discard(1)
    expect ann.get("/certificates/{lot}/1").text_at("status") == "under_review"
    expect ann.get("/certificates/{lot}/2").status() == 404

    release =
      json.object().put("draft", plant.draft(lot).text_at("id")).put("note", "Please return 2.")
    _ = plant.manager.post("/lots/{lot}/release", release.finish())
    superseded = ann.get("/certificates/{lot}/1")
    expect superseded.text_at("notice").starts_with("SUPERSEDED")
    expect superseded.int_at("superseded_by") == 2
    expect superseded.json_at("wafers") == original.json_at("wafers")

    amended = ann.get("/certificates/{lot}/2")
    expect amended.json_at("unqualified_wafers") == "[2]"
      and amended.json_at("changes.changed_wafers") == "[2]"
    expect amended.text_at("note") == "Please return 2." and not amended.contains("cracked slice")

    listed = ann.get("/certificates")
    expect listed.text_at("items.0.status") == "current"
      and listed.text_at("items.1.status") == "superseded"
  })
}

test "customers who share an ingot see only their own certificates" with scenarios {
  with_server(() => {
    plant = measured_plant()
    (acme, bolt) = (add_customer(plant.manager, "Acme"), add_customer(plant.manager, "Bolt"))
    ann = add_person(plant.admin, "ann", "customer", acme)
    (own, other) = (plant.certify(acme, [2]), plant.certify(bolt, [3]))
    unreleased = plant.sell(acme, [4]).text_at("id")

    listed = ann.get("/certificates")
    expect listed.int_at("items.size") == 1 and listed.text_at("items.0.lot") == own
    expect ann.get("/certificates/{other}/1").status() == 404
    expect ann.get("/lots/{unreleased}/draft").status() == 403
    expect plant.technician.get("/certificates").int_at("items.size") == 2
  })
}

test "a certificate names its own customer, order and limits" with scenarios {
  with_server(() => {
    plant = measured_plant()
    (acme, bolt) = (add_customer(plant.manager, "Acme"), add_customer(plant.manager, "Bolt"))
    _ = plant.certify(acme, [2])
    limits = `[{"property":"resistivity_ohm_cm","max":12.500000}]`
    lot = plant.sell(bolt, [3], limits, "PO-2").text_at("id")
    _ = plant.release(lot)

    issued = add_person(plant.admin, "bo", "customer", bolt).get("/certificates/{lot}/1")
    expect issued.text_at("customer_name") == "Bolt" and issued.text_at("reference") == "PO-2"
    expect issued.json_at("limits") == limits and issued.text_at("ingot_serial") == "CZ-1"

    listed = plant.manager.get("/certificates")
    expect [0, 1].map(at => listed.text_at("items.{at}.customer_name")) == ["Bolt", "Acme"]
  })
}

test "every older revision names the newest, and each status has its notice" with scenarios {
  with_server(() => {
    plant = measured_plant()
    acme = add_customer(plant.manager, "Acme")
    ann = add_person(plant.admin, "ann", "customer", acme)
    lot = plant.certify(acme, [2])

    // There are enough that sorting their numbers as text would go wrong.
    var reading = 1
    for revision in 2..=11 {
      reading = plant.correct_reading(reading, "{10 + revision}").int_at("number")
      expect plant.release(lot).int_at("revision") == revision
    }

    newest = "/certificates/{lot}/11"
    expect ann.get(newest).text_at("notice").starts_with("In force")
    _ = plant.discard(reading)
    expect ann.get(newest).text_at("notice").starts_with("UNDER REVIEW: ")
    _ = plant.cancel(lot)
    expect ann.get(newest).text_at("notice").starts_with("VOID: ")
    expect not ann.get(newest).contains("superseded_by")

    listed = ann.get("/certificates")
    for revision in 1..=10 {
      older = ann.get("/certificates/{lot}/{revision}")
      expect older.text_at("status") == "superseded" and older.int_at("superseded_by") == 11
      expect older.text_at("notice").starts_with("SUPERSEDED: ")
      for field in ["revision", "status", "notice", "superseded_by"] {
        expect listed.json_at("items.{11 - revision}.{field}") == older.json_at(field)
      }
    }
  })
}

test "an amendment says so when only the serial was corrected, or a slice has moved"
    with scenarios {
  with_server(() => {
    plant = open_plant()
    for slice in [1, 9] { _ = plant.measure(slice, "12") }
    lot = plant.certify(add_customer(plant.manager, "Acme"), [2])
    _ = plant.recut("CZ-2")
    expect plant.draft(lot).text_at("changes.previous_serial") == "CZ-1"
    _ = plant.release(lot)

    // A wider saw loss after slice 5 moves slice 9, but not wafer 2 or its estimate.
    _ = plant.recut("CZ-2", shifted_cuts())
    _ = plant.release(lot)
    expect plant.manager.get("/certificates/{lot}/3").json_at("changes")
      == `{"dropped_readings":[],"added_readings":[],"moved_readings":[2],"changed_wafers":[]}`
  })
}
