import server/scenarios
import ../scene { ingot_form, open_plant, with_server }

test "an ingot's length is accounted for, and each piece is located" with scenarios {
  with_server(() => {
    plant = open_plant()
    ingot = plant.technician.get("/ingots/{plant.ingot}")
    expect ingot.json_at("totals")
      == `{"wafers_um":4800,"test_slices_um":2400,"scrap_um":1000,"saw_losses_um":1800}`
    expect ingot.text_at("entered.by") == "CZ-technician"

    pieces = "/ingots/{plant.ingot}/pieces"
    page = plant.technician.get("{pieces}?from=6&limit=4")
    expect page.int_at("items.0.number") == 6 and page.int_at("items.0.start_um") == 5_000
    last = plant.technician.get("{pieces}?from={page.text_at("next")}")
    expect last.text_at("items.0.kind") == "scrap" and last.json_at("next") == "null"
    expect plant.technician.get("{pieces}?from=99").int_at("items.size") == 0
  })
}

test "cuts that don't add up, or a serial that's in use, save nothing" with scenarios {
  with_server(() => {
    technician = open_plant().technician
    short = technician.post("/ingots", ingot_form("CZ-2", 10_001))
    expect short.status() == 400 and short.text_at("error") == "length_mismatch"
    expect short.contains("add up to 10000 um")
    expect technician.post("/ingots", ingot_form("cz-1 ")).text_at("error") == "serial_taken"
    expect technician.get("/ingots").int_at("items.size") == 1
  })
}

test "a wafer's estimate follows its valid neighbors" with scenarios {
  with_server(() => {
    plant = open_plant()
    for (slice, value) in [(1, "10"), (5, "14"), (9, "26")] { _ = plant.measure(slice, value) }
    wafer = "/ingots/{plant.ingot}/pieces?from=2&limit=1"
    resistivity = "items.0.estimates.resistivity_ohm_cm"
    expect plant.technician.get(wafer).json_at(resistivity)
      == `{"value":11.000000,"seed_side_reading":1,"tail_side_reading":2}`

    _ = plant.discard(2)
    expect plant.technician.get(wafer).json_at(resistivity)
      == `{"value":12.000000,"seed_side_reading":1,"tail_side_reading":3}`

    _ = plant.discard(1)
    expect plant.technician.get(wafer).json_at("items.0.estimates") == `{}`
  })
}
