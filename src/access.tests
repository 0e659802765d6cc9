// These tests find each route by themselves, including any that's added later.
import json
import server/access_test { Customer }
import server/request_search
import server/scenarios { Reply, anonymous }
import server/two_worlds
import ./ingot_forms { sample_cuts }
import ./order_scene { fill_form, new_lots, order_form }
import ./scene { Plant, add_customer, add_person, log_in, measured_plant, with_server }

// Makes a customer who has an amended certificate, and a lot that's still in draft.
fn set_up_customer(name: Str) -> Customer {
  plant = measured_plant(name)
  id = add_customer(plant.manager, name)
  same_password =
    json.object().put("old_password", "{name} password").put("password", "{name} password")
  _ = add_person(plant.admin, name, "customer", id).post("/password", same_password.finish())
  (buyer, spare) = (log_in(name), log_in(name))

  // Correcting the lots' own ingot would replace the drafts that later requests name.
  _ = plant.add_ingot("{name}-22", sample_cuts).recut("{name}-2")

  lot = plant.sell(id, [2, 6], reference: "{name} order").text_at("id")
  _ = plant.release(lot)
  _ = plant.ship(lot)
  _ = plant.correct_reading(2, "15")
  _ = plant.discard(1)
  _ = plant.sell(id, [7], reference: "{name} reorder")
  _ = plant.release(lot)

  // A lot ships only once, so this one is left for the test to try.
  _ = plant.certify(id, [8])

  // The order gets wafers 3 and 4, and still needs another.
  _ = plant.measure(1, "10")
  for slice in [1, 5] { _ = plant.measure(slice, "15", "oxygen_ppma") }
  form = order_form(id, 3, 1, reference: "{name} contract")
  order = plant.manager.post("/orders", form).text_at("id")
  band = `[{"property":"resistivity_ohm_cm","min":12.1},{"property":"oxygen_ppma","max":20}]`
  filled = plant.manager.post("/orders/{order}/fill", fill_form([plant.ingot], band))
  drafts = new_lots(filled).map(made => plant.draft(made).text_at("id"))
  _ = plant.manager.post("/orders/{order}/release", json.object().put("drafts", drafts).finish())
  reissued = json.object().put("reference", "{name} new contract").finish()
  _ = plant.manager.post("/orders/{order}/correct", reissued)

  Customer {
    people: [buyer],
    staff: [plant.admin, plant.manager, plant.technician],
    staff_only: [
      "/people/*", "/customers", "/ingots/*", "/orders/*", "/lots/*", "/drafts", "/recalls",
    ],
    refused: [
      (plant.manager, "/people/*"),
      (plant.technician, "/people/*"),
      (plant.technician, "POST /lots/*"),
      (plant.technician, "POST /orders/*"),
      (plant.technician, "POST /customers"),
    ],
    leavers: [(spare, spare.new_request("POST", "/logout", ""))],
  }
}

test "each route keeps customers and roles apart" with scenarios {
  set_time_limit(10m)

  // An invitation's code is meant to work for whoever holds it, since they have no login yet.
  access_test.run(with_server, set_up_customer, [:shared_input("POST /join", "code")])
}

test "no sequence of requests breaks a rule or panics" (seed: request_search.Seed) with scenarios {
  set_time_limit(10m)
  request_search.run(with_server, seed, set_up_customer)
}

test "nobody outside can tell that another customer has a certificate" with scenarios {
  set_time_limit(10m)
  two_worlds.run(with_server, worlds => {
    plant = measured_plant()
    (acme, bolt) = (add_customer(plant.manager, "Acme"), add_customer(plant.manager, "Bolt"))
    ann = add_person(plant.admin, "ann", "customer", acme)
    bo = add_person(plant.admin, "bo", "customer", bolt)
    _ = plant.certify(bolt, [3])
    lot = plant.sell(acme, [2]).text_at("id")
    _ = worlds.secretly(owner: ann, outsiders: [bo, anonymous()], () => plant.release(lot))
  })
}

// What may become of a lot after its first certificate.
type Event = review | amendment | recall | cancellation

test "nobody outside can tell what became of another customer's certificate" with scenarios {
  set_time_limit(10m)
  event = each(Event.all)
  two_worlds.run(with_server, worlds => {
    plant = measured_plant()
    (acme, bolt) = (add_customer(plant.manager, "Acme"), add_customer(plant.manager, "Bolt"))
    ann = add_person(plant.admin, "ann", "customer", acme)
    bo = add_person(plant.admin, "bo", "customer", bolt)

    // They share the ingot, but only Acme's wafer relies on reading 1.
    _ = plant.certify(bolt, [6])
    lot = plant.certify(acme, [2])
    _ = worlds.secretly(
      owner: ann,
      outsiders: [bo, anonymous()],
      () => bring_about(event, plant, lot),
    )

    // A later lot's id, or a page's cursor, could count what happened before it.
    _ = plant.certify(bolt, [7])
    cursor = bo.get("/certificates?limit=1").text_at("next")
    expect bo.get("/certificates?limit=1&from={cursor}").json_at("next") == "null"
    for revision in 0..=3 {
      expect bo.get("/certificates/{lot}/{revision}").status() == 404
    }
  })
}

fn bring_about(event: Event, plant: Plant, lot: Str) -> Reply {
  match event {
    :review => plant.discard(1)
    :amendment => {
      _ = plant.correct_reading(1, "11")
      plant.release(lot)
    }
    :recall => {
      _ = plant.ship(lot)
      expect plant.discard(1).int_at("recalls.size") == 1
      plant.release(lot)
    }
    :cancellation => plant.cancel(lot)
  }
}
