// These tests find each route by themselves, including any that's added later.
import json
import server/access_test { Customer }
import server/request_search
import server/scenarios { anonymous }
import server/two_worlds
import ./scene { add_customer, add_person, ingot_form, log_in, measured_plant, with_server }

// Makes a customer who has an amended certificate, and a lot that's still in draft.
fn set_up_customer(name: Str) -> Customer {
  plant = measured_plant(name)
  id = add_customer(plant.manager, name)
  same_password =
    json.object().put("old_password", "{name} password").put("password", "{name} password")
  _ = add_person(plant.admin, name, "customer", id).post("/password", same_password.finish())
  (buyer, spare) = (log_in(name), log_in(name))

  // Correcting the lots' own ingot would replace the drafts that later requests name.
  mistyped = plant.technician.post("/ingots", ingot_form("{name}-22")).text_at("id")
  _ = plant.technician.put("/ingots/{mistyped}", ingot_form("{name}-2"))

  lot = plant.sell(id, [2, 6], reference: "{name} order").text_at("id")
  _ = plant.release(lot)
  _ = plant.ship(lot)
  _ = plant.correct(2, "15")
  _ = plant.discard(1)
  _ = plant.sell(id, [7], reference: "{name} reorder")
  _ = plant.release(lot)

  Customer {
    people: [buyer],
    staff: [plant.admin, plant.manager, plant.technician],
    staff_only: ["/people/*", "/customers", "/ingots/*", "/lots/*", "/drafts", "/recalls"],
    refused: [
      (plant.manager, "/people/*"),
      (plant.technician, "/people/*"),
      (plant.technician, "POST /lots/*"),
      (plant.technician, "POST /customers"),
    ],
    leavers: [(spare, spare.new_request("POST", "/logout", ""))],
  }
}

test "each route keeps customers and roles apart" with scenarios {
  set_time_limit(10m)

  // An invitation's code is meant to work for whoever holds it, since they have no login yet.
  access_test.run(with_server, set_up_customer, [:shared_input("POST /join", "code")])
}

test "no sequence of requests breaks a rule or panics" (seed: request_search.Seed) with scenarios {
  set_time_limit(10m)
  request_search.run(with_server, seed, set_up_customer)
}

test "nobody outside can tell that another customer has a certificate" with scenarios {
  two_worlds.run(with_server, worlds => {
    plant = measured_plant()
    (acme, bolt) = (add_customer(plant.manager, "Acme"), add_customer(plant.manager, "Bolt"))
    ann = add_person(plant.admin, "ann", "customer", acme)
    bo = add_person(plant.admin, "bo", "customer", bolt)
    _ = plant.certify(bolt, [3])
    lot = plant.sell(acme, [2]).text_at("id")
    _ = worlds.secretly(owner: ann, outsiders: [bo, anonymous()], () => plant.release(lot))
  })
}
