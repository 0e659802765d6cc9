// Corrections and discards that haven't been saved, and the shipments that they stop.
import tasks
import server/scenarios { kill, main_host, set_disk_fault, start, wait }
import ./ingot_forms { cuts_with }
import ./order_scene { Shop, new_lots, open_shop, order_form, order_limits }
import ./scene { Plant, on_full_disk, refusal, with_server }

data Stock { plant: Plant, order: Text, lots: List<Text> }

// An ingot of 1,000 wafers, all in the 40 released lots of an order.
fn add_stock(shop: Shop) -> Stock {
  plant = shop.a.add_half_measured("large", 1_000)
  expect plant.measure(1_002, "20").status() == 201
  form = order_form(shop.customer, 1_000, limits: `[{"property":"resistivity_ohm_cm","min":10}]`)
  order = shop.manager.post("/orders", form).text_at("id")
  stock = Stock { plant, order, lots: new_lots(shop.fill(order, [plant])) }
  expect stock.lots.size == 40
  stock.release_all(shop)
  stock
}

fn Stock.release_all(self, shop: Shop) {
  drafts = @lots.map(lot => shop.manager.get("/lots/{lot}").text_at("draft"))
  expect shop.release_together(@order, drafts).status() == 201
}

// That leaves room to save a few shipments, but not a withdrawal under 40 lots.
fn nearly_fill_disk() {
  main_host().edit_disk(disk => {
    // The journal ends in zeros that are set aside for later changes.
    used = disk.files["data/state.1"].find_last_where(byte => byte != 0) else panic("it has rows")
    disk.max_file_size = used + 10_000
  })
}

fn make_room() {
  main_host().edit_disk(disk => { disk.max_file_size = 1 << 30 })
}

fn expect_unsaved(plant: Plant, lot: Str, reading: Int) {
  reply = plant.ship(lot)
  expect refusal(reply) == "409 withdrawal_unsaved"
  expect reply.text_at("message").contains("reading {reading} ")
  expect plant.manager.get("/lots/{lot}").text_at("stage") == "open"
}

test "a discard that a full disk refused stops its ingot's lots until it's saved" with scenarios {
  set_time_limit(2m)
  with_server(() => {
    shop = open_shop()
    (stock, other) = (add_stock(shop), shop.a.certify(shop.customer, [3]))
    seen = shop.buyer.get("/certificates").body
    nearly_fill_disk()
    expect refusal(stock.plant.discard(1)) == "507 full"
    wait(1s)  // The store refuses every write until it has undone the one that failed.
    for lot in stock.lots { expect_unsaved(stock.plant, lot, reading: 1) }
    expect shop.buyer.get("/certificates").body == seen
    expect shop.a.ship(other).status() == 204

    make_room()
    for lot in stock.lots { expect_unsaved(stock.plant, lot, reading: 1) }
    saved = stock.plant.discard(1)
    expect saved.status() == 200
    expect saved.int_at("drafted_lots.size") == 40 and saved.int_at("recalls.size") == 0
    expect refusal(stock.plant.ship(stock.lots[0])) == "409 not_certified"
  })
}

test "a refused correction stops shipping until that same reading is withdrawn" with scenarios {
  set_time_limit(2m)
  with_server(() => {
    shop = open_shop()
    stock = add_stock(shop)
    keyed = stock.plant.with_key("k")
    expect keyed.ship(stock.lots[0]).status() == 204
    nearly_fill_disk()
    expect stock.plant.correct_reading(1, "11").status() == 507
    make_room()
    wait(1s)
    expect keyed.ship(stock.lots[0]).status() == 204

    expect stock.plant.correct_reading(2, "21").status() == 201
    stock.release_all(shop)
    expect_unsaved(stock.plant, stock.lots[1], reading: 1)

    expect stock.plant.correct_reading(1, "11").status() == 201
    stock.release_all(shop)
    expect stock.plant.ship(stock.lots[1]).status() == 204
  })
}

test "a withdrawal that's refused for another reason stops no shipment" with scenarios {
  with_server(() => {
    shop = open_shop()
    lot = shop.a.certify(shop.customer, [3])
    expect Plant { ..shop.a, technician: shop.buyer }.discard(1).status() == 403
    expect shop.a.discard(9).status() == 404
    blank = shop.a.technician.post("/ingots/{shop.a.ingot}/readings/1/discard", `{"reason":" "}`)
    expect blank.status() == 400
    expect refusal(shop.a.correct_reading(1, "10")) == "409 unchanged"
    expect shop.a.ship(lot).status() == 204
  })
}

test "a restart forgets a refused discard" with scenarios {
  set_time_limit(2m)
  with_server(() => {
    stock = add_stock(open_shop())
    nearly_fill_disk()
    expect stock.plant.discard(1).status() == 507
    make_room()
    kill()
    start([])
    expect stock.plant.ship(stock.lots[0]).status() == 204
  })
}

test "a stopped lot gets its other refusals first, and a mistaken withdrawal doesn't free it"
    with scenarios {
  with_server(() => {
    shop = open_shop()
    (shipped, stopped) = (shop.a.certify(shop.customer, [3]), shop.a.certify(shop.customer, [4]))
    unreleased = shop.a.sell(shop.customer, [5]).text_at("id")
    expect shop.a.ship(shipped).status() == 204
    set_disk_fault(:full)
    expect shop.a.discard(2).status() == 507
    set_disk_fault(:ok)
    wait(1m)

    expect refusal(shop.a.ship(shipped)) == "409 lot_closed"
    expect refusal(shop.a.ship(unreleased)) == "409 not_certified"
    expect refusal(shop.a.correct_reading(2, "20")) == "409 unchanged"
    expect_unsaved(shop.a, stopped, reading: 2)
  })
}

test "after two refused discards, a lot ships only once both are saved" with scenarios {
  with_server(() => {
    shop = open_shop()
    lot = shop.a.certify(shop.customer, [3], order_limits)
    for reading in [1, 2] {
      expect on_full_disk(() => shop.a.discard(reading)).status() == 507
    }

    expect shop.a.discard(1).status() == 200 and shop.a.measure(1, "10").status() == 201
    expect shop.a.release(lot).status() == 201
    expect_unsaved(shop.a, lot, reading: 2)

    expect shop.a.discard(2).status() == 200 and shop.a.measure(11, "20").status() == 201
    expect shop.a.release(lot).status() == 201
    expect shop.a.ship(lot).status() == 204
  })
}

test "a refused recut or new reading stops no shipment, but any refused discard does"
    with scenarios {
  with_server(() => {
    shop = open_shop()
    first = shop.a.certify(shop.customer, [3], order_limits)
    second = shop.a.certify(shop.customer, [4], order_limits)
    expect on_full_disk(() => shop.a.recut("C", cuts_with(9))).status() == 507
    expect on_full_disk(() => shop.a.measure(1, "15", "oxygen_ppma")).status() == 507
    expect shop.a.ship(first).status() == 204

    // Neither lot uses this reading.
    expect shop.a.measure(1, "15", "oxygen_ppma").int_at("number") == 3
    expect on_full_disk(() => shop.a.discard(3)).status() == 507
    expect_unsaved(shop.a, second, reading: 3)
    expect shop.a.cancel(second).status() == 204
  })
}

// A write that's nearly out of time is passed over, in favor of those behind it.
test "a shipment doesn't overtake a discard that's behind slow fills" with scenarios {
  with_server(() => {
    shop = open_shop()
    lot = shop.a.certify(shop.customer, [3])
    (_, shipped) = shop.behind_fills(count: 40, each_takes: 4s, () => {
      wait(2s)
      tasks.all(
        () => shop.a.discard(1),
        () => {
          wait(12s)
          shop.a.ship(lot)
        },
      )
    })

    expect shipped.status() == 409
    expect shop.manager.get("/lots/{lot}").text_at("stage") == "open"
    expect shop.manager.get("/recalls").int_at("items.size") == 0
  })
}

type Seconds = Int where 0 <= it <= 5

// The server runs only 512 requests at once, so most of a flood waits before it reaches a handler.
table Queue | fills: Size {
  empty     | 0
  short     | 4
  long      | 40
  flood     | 1_500
}

test "however long the queue, a shipment stays behind an earlier withdrawal on its own ingot" (
  queue: Queue,
  each_takes: Seconds,
  late_by: Seconds,
  is_discard: Bool,
  by_manager: Bool,
) with scenarios {
  set_time_limit(10m)
  with_server(() => {
    shop = open_shop()
    other = shop.a.add_half_measured("C")
    _ = other.measure(11, "20")
    lots = [shop.a.certify(shop.customer, [3]), other.certify(shop.customer, [3])]
    sender = if by_manager { Plant { ..shop.a, technician: shop.manager } } else { shop.a }
    (_, shipped) = shop.behind_fills(queue.fills, 1s * each_takes, () => {
      wait(1s * late_by)
      tasks.all(
        () => if is_discard { sender.discard(1) } else { sender.correct_reading(1, "11") },
        () => {
          wait(12s)
          tasks.map(lots, lot => shop.a.ship(lot))
        },
      )
    })

    // A shipment may run out of time too, so it's sent again once the queue has gone.
    expect shipped[0].end is not :status(204) and shop.a.ship(lots[0]).status() == 409
    expect shipped[1].end is not :status(409)
    expect shop.manager.get("/lots/{lots[0]}").text_at("stage") == "open"
  })
}
