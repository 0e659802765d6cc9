import server/scenarios { kill, start }
import ../ingot_forms {
  Run, cuts_with, ingot_form, one_slice, one_wafer, scrap, shifted_cuts, swapped_cuts,
}
import ../order_scene { open_shop, order_limits }
import ../scene { Plant, add_customer, measured_plant, open_plant, refusal, with_server }

test "an ingot's length is accounted for, and each piece is located" with scenarios {
  with_server(() => {
    plant = open_plant()
    ingot = plant.technician.get("/ingots/{plant.ingot}")
    expect ingot.json_at("totals")
      == `{"wafers_um":4800,"test_slices_um":2400,"scrap_um":1000,"saw_losses_um":1800}`
    expect ingot.text_at("entered.by") == "CZ-technician"

    pieces = "/ingots/{plant.ingot}/pieces"
    page = plant.technician.get("{pieces}?from=6&limit=4")
    expect page.int_at("items.0.number") == 6 and page.int_at("items.0.start_um") == 5_000
    last = plant.technician.get("{pieces}?from={page.text_at("next")}")
    expect last.text_at("items.0.kind") == "scrap" and last.json_at("next") == "null"
    expect plant.technician.get("{pieces}?from=99").int_at("items.size") == 0
  })
}

test "cuts that don't add up, or a serial that's in use, save nothing" with scenarios {
  with_server(() => {
    technician = open_plant().technician
    short = technician.post("/ingots", ingot_form("CZ-2", length_um: 10_001))
    expect short.status() == 400 and short.text_at("error") == "length_mismatch"
    expect short.contains("add up to 10000 um")
    expect technician.post("/ingots", ingot_form("cz-1 ")).text_at("error") == "serial_taken"
    expect technician.get("/ingots").int_at("items.size") == 1
  })
}

test "a serial that's pasted with any kind of space around it is still taken" with scenarios {
  space = each("\t", "\u{a0}", "\u{2009}", "\u{3000}")
  with_server(() => {
    technician = open_plant().technician
    other = technician.post("/ingots", ingot_form("CZ-2")).text_at("id")
    expect technician.post("/ingots", ingot_form("CZ-1{space}")).status() == 409
    expect technician.put("/ingots/{other}", ingot_form("{space}CZ-1")).status() == 409
  })
}

test "a serial with a character that may not show is refused, and told which" with scenarios {
  (serial, code_point) = each(
    ("\u{feff}CZ-1", "U+FEFF"),
    ("CZ-1\u{200b}", "U+200B"),
    ("CZ-1\u{1d}", "U+001D"),
    ("CZ\u{2013}1", "U+2013"),
    ("\u{421}Z-1", "U+0421"),
    ("\u{a0}CZ\u{a0}1", "U+00A0"),
    ("CZ-1\u{7f}", "U+007F"),
    ("CZ-1\u{e0031}", "U+E0031"),
  )

  with_server(() => {
    technician = open_plant().technician
    other = technician.post("/ingots", ingot_form("CZ-2")).text_at("id")
    form = ingot_form(serial)
    for refused in [technician.post("/ingots", form), technician.put("/ingots/{other}", form)] {
      expect refused.status() == 400 and refused.text_at("error") == "bad_serial"
      expect refused.text_at("message").contains(code_point)
    }

    expect technician.get("/ingots").int_at("items.size") == 2
    expect technician.get("/ingots/{other}").text_at("serial") == "CZ-2"
  })
}

test "a serial may have any printable ASCII, and any spaces around it" with scenarios {
  with_server(() => {
    technician = open_plant().technician
    for serial in ["CZ 1/a", "!CZ~", "\u{a0}CZ-2\n"] {
      expect technician.post("/ingots", ingot_form(serial)).text_at("serial") == serial
    }

    taken = technician.post("/ingots", ingot_form("cz-1\u{a0}"))
    expect taken.status() == 409 and taken.text_at("error") == "serial_taken"
  })
}

test "an ingot that's past any one limit is refused" with scenarios {
  (kind, thickness_um, count, reason) = each(
    ("wafer", 1, 20_001, "at most 20000 pieces"),
    ("test_slice", 1, 101, "at most 100 test slices"),
    ("scrap", 909_091, 11, "length_um"),
  )

  with_server(() => {
    cuts = [1, count - 1].map(run => Run { kind, thickness_um, saw_loss_um: 0, count: run })
    refused = open_plant().technician.post("/ingots", ingot_form("CZ-2", cuts))
    expect refused.status() == 400 and refused.contains(reason)
  })
}

test "a wafer's estimate follows its valid neighbors" with scenarios {
  with_server(() => {
    plant = open_plant()
    for (slice, value) in [(1, "10"), (5, "14"), (9, "26")] { _ = plant.measure(slice, value) }
    wafer = "/ingots/{plant.ingot}/pieces?from=2&limit=1"
    resistivity = "items.0.estimates.resistivity_ohm_cm"
    expect plant.technician.get(wafer).json_at(resistivity)
      == `{"value":11.000000,"seed_side_reading":1,"tail_side_reading":2}`

    _ = plant.discard(2)
    expect plant.technician.get(wafer).json_at(resistivity)
      == `{"value":12.000000,"seed_side_reading":1,"tail_side_reading":3}`

    _ = plant.discard(1)
    expect plant.technician.get(wafer).json_at("items.0.estimates") == `{}`
  })
}

test "correcting a saw loss amends just the certificates whose pieces move" with scenarios {
  with_server(() => {
    plant = measured_plant()
    acme = add_customer(plant.manager, "Acme")
    (_, moved) = (plant.certify(acme, [2]), plant.certify(acme, [6]))

    expect plant.recut("CZ-1", shifted_cuts(), length_um: 10_000).status() == 400
    corrected = plant.recut("CZ-1", shifted_cuts(), length_um: 11_000)
    expect corrected.json_at("drafted_lots") == json.encode([moved])
    expect plant.draft(moved).json_at("wafers.0.checks.0.estimate.value") == "15.600000"
  })
}

test "a piece can change its kind only until a reading or a lot names it" with scenarios {
  has_lot = each(true, false)
  with_server(() => {
    plant = open_plant()
    last_kind = if has_lot { "wafer" } else { "test_slice" }
    expect plant.recut("CZ-1", swapped_cuts(from: "scrap", to: last_kind)).status() == 200

    _ = if has_lot {
      plant.sell(add_customer(plant.manager, "Acme"), [10])
    } else {
      plant.measure(10, "10")
    }

    expect plant.recut("CZ-1").text_at("error") == "pieces_in_use"
  })
}

// Each letter is a piece. S is a test slice and W a wafer, which take 1,000 µm with their saw
// losses, and R is a remainder of 5,000 µm that's entered as scrap.
fn lettered(letters: Str) -> List<Run> {
  letters.bytes.map(letter => match letter {
    'S' => one_slice
    'W' => one_wafer
    else => scrap(5_000)
  })
}

fn plant_with_cuts(letters: Str) -> Plant { open_plant().add_ingot("CZ-2", lettered(letters)) }

fn recut(plant: Plant, letters: Str) -> scenarios.Reply { plant.recut("CZ-2", lettered(letters)) }

fn expect_held_piece(refused: scenarios.Reply, piece: Int) {
  expect refusal(refused) == "409 pieces_in_use"
  expect refused.text_at("message").contains("piece {piece} ")
}

// The resistivities of the wafers from `first` on.
fn expect_estimates(plant: Plant, first: Int, values: [Int]) {
  page = plant.technician.get("/ingots/{plant.ingot}/pieces?from={first}")
  for at, value in values {
    expect page.json_at("items.{at}.estimates.resistivity_ohm_cm.value") == "{value}.000000"
  }
}

test "a miscount can be corrected after the first reading" with scenarios {
  with_server(() => {
    plant = plant_with_cuts("SWWSWWWWS")
    expect plant.measure(1, "10").status() == 201
    expect recut(plant, "SWWWSWWWS").status() == 200
    expect plant.measure(5, "14").status() == 201
    expect_estimates(plant, 2, [11, 12, 13])
  })
}

test "a later reading holds the pieces before it, until it's withdrawn" with scenarios {
  with_server(() => {
    plant = plant_with_cuts("SWWSWWWWS")
    for slice in [1, 4, 9] { expect plant.measure(slice, "10").status() == 201 }
    expect_held_piece(recut(plant, "SWWWSWWWS"), 9)
    _ = plant.discard(2)
    expect_held_piece(recut(plant, "SWWWSWWWS"), 9)
    _ = plant.discard(3)
    expect recut(plant, "SWWWSWWWS").status() == 200

    expect plant.technician.get("/ingots/{plant.ingot}/readings").int_at("items.1.slice") == 4
    refused = plant.measure(4, "10")
    expect refused.status() == 400 and refused.text_at("error") == "not_a_test_slice"
  })
}

test "a remainder can be cut later, and a lot holds its wafers until it's canceled" with scenarios {
  with_server(() => {
    plant = plant_with_cuts("SWWWSR")
    for (slice, value) in [(1, "10"), (5, "14")] { _ = plant.measure(slice, value) }
    acme = add_customer(plant.manager, "Acme")
    at_least_ten = `[{"property":"resistivity_ohm_cm","min":10}]`
    shipped = plant.certify(acme, [2, 3, 4], at_least_ten)
    expect plant.ship(shipped).status() == 204

    cut = recut(plant, "SWWWSWWWWS")
    expect cut.status() == 200
    expect cut.json_at("drafted_lots") == "[]" and cut.json_at("recalls") == "[]"
    expect plant.manager.get("/certificates/{shipped}/1").text_at("status") == "current"
    unread = plant.technician.get("/ingots/{plant.ingot}/pieces?from=6")
    for at in 0..4 { expect unread.json_at("items.{at}.estimates") == `{}` }
    expect plant.measure(10, "19").status() == 201
    expect_estimates(plant, 6, [15, 16, 17, 18])

    lot = plant.certify(acme, [8, 9], at_least_ten)
    expect plant.discard(3).status() == 200
    expect_held_piece(recut(plant, "SWWWSR"), 9)
    expect plant.cancel(lot).status() == 204
    expect recut(plant, "SWWWSR").status() == 200

    for is_restarted in [false, true] {
      if is_restarted {
        kill()
        start([])
      }

      expect plant.manager.get("/lots/{lot}").json_at("wafers") == "[8,9]"
      issued = plant.manager.get("/certificates/{lot}/1")
      expect issued.text_at("status") == "void"
      expect issued.json_at("wafers.0.checks.0.estimate.value") == "17.000000"
      expect issued.json_at("wafers.1.checks.0.estimate.value") == "18.000000"
    }
  })
}

test "a change to a serial's case drafts an amendment, which goes when it's changed back"
    with scenarios {
  with_server(() => {
    shop = open_shop()
    lot = shop.a.certify(shop.customer, [3], order_limits)
    lowered = shop.a.recut("a", cuts_with(9))
    expect lowered.status() == 200 and lowered.json_at("drafted_lots") == json.encode([lot])
    expect shop.a.draft(lot).json_at("changes")
      == `{"previous_serial":"A","dropped_readings":[],"added_readings":[],`
        + `"moved_readings":[],"changed_wafers":[]}`
    expect shop.buyer.get("/certificates/{lot}/1").text_at("status") == "under_review"

    restored = shop.a.recut("A", cuts_with(9))
    expect restored.status() == 200 and restored.json_at("drafted_lots") == "[]"
    expect shop.a.draft(lot).status() == 404
    expect shop.buyer.get("/certificates/{lot}/1").text_at("status") == "current"
    expect shop.a.ship(lot).status() == 204
  })
}

test "a recut is refused for its id, length, characters, held pieces and clash, in that order"
    with scenarios {
  with_server(() => {
    plant = open_shop().a
    unknown = Plant { ..plant, ingot: "unknown" }
    expect unknown.recut("B\u{2013}", cuts_with(8), length_um: 10_001).status() == 404
    expect refusal(plant.recut("B\u{2013}", cuts_with(8), length_um: 10_001))
      == "400 length_mismatch"
    expect refusal(plant.recut("B\u{2013}", cuts_with(8))) == "400 bad_serial"
    expect_held_piece(plant.recut("B", cuts_with(8)), 11)
    expect refusal(plant.recut("B", cuts_with(9))) == "409 serial_taken"
  })
}
