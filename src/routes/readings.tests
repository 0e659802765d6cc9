import server/scenarios
import ../scene { open_plant, with_server }

test "a test slice has one valid reading of each property" with scenarios {
  with_server(() => {
    plant = open_plant()
    expect plant.measure(1, "10.5").json_at("value") == "10.500000"
    expect plant.measure(1, "11").text_at("error") == "already_measured"
    expect plant.measure(1, "14", "oxygen_ppma").int_at("number") == 2
    for piece in [2, 10, 11] {
      expect plant.measure(piece, "1").text_at("error") == "not_a_test_slice"
    }

    for value in ["-1", "100001", "1.0000001"] { expect plant.measure(5, value).status() == 400 }
  })
}

test "a withdrawn reading is kept, with who withdrew it and why" with scenarios {
  with_server(() => {
    plant = open_plant()
    _ = plant.measure(1, "10")
    expect plant.correct_reading(1, "10").text_at("error") == "unchanged"
    expect plant.correct_reading(1, "11").int_at("number") == 2
    expect plant.correct_reading(1, "12").text_at("error") == "already_withdrawn"
    expect plant.discard(2).status() == 200
    expect plant.discard(2).text_at("error") == "already_withdrawn"
    expect plant.discard(3).status() == 404
    expect plant.measure(1, "12").int_at("number") == 3

    history = plant.manager.get("/ingots/{plant.ingot}/readings")
    expect history.json_at("items.0.value") == "10.000000"
    expect history.int_at("items.0.withdrawal.replaced_by") == 2
    expect history.text_at("items.1.withdrawal.reason") == "cracked slice"
    expect history.text_at("items.1.withdrawal.entered.by") == "CZ-technician"
  })
}
