import server/scenarios
import ../scene { ingot_form, open_plant, with_server }

test "an ingot's length is accounted for, and each piece is located" with scenarios {
  with_server(() => {
    plant = open_plant()
    ingot = plant.technician.get("/ingots/{plant.ingot}")
    expect ingot.json_at("totals")
      == `{"wafers_um":4800,"test_slices_um":2400,"scrap_um":1000,"saw_losses_um":1800}`
    expect ingot.text_at("entered.by") == "CZ-technician"

    pieces = "/ingots/{plant.ingot}/pieces"
    page = plant.technician.get("{pieces}?from=6&limit=4")
    expect page.int_at("items.0.number") == 6 and page.int_at("items.0.start_um") == 5_000
    last = plant.technician.get("{pieces}?from={page.text_at("next")}")
    expect last.text_at("items.0.kind") == "scrap" and last.json_at("next") == "null"
    expect plant.technician.get("{pieces}?from=99").int_at("items.size") == 0
  })
}

test "cuts that don't add up, or a serial that's in use, save nothing" with scenarios {
  with_server(() => {
    technician = open_plant().technician
    short = technician.post("/ingots", ingot_form("CZ-2", 10_001))
    expect short.status() == 400 and short.text_at("error") == "length_mismatch"
    expect short.contains("add up to 10000 um")
    expect technician.post("/ingots", ingot_form("cz-1 ")).text_at("error") == "serial_taken"
    expect technician.get("/ingots").int_at("items.size") == 1
  })
}
