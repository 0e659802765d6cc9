import server/scenarios
import ./order_scene { Counts, Shop, new_lots, open_shop, order_limits }
import ./scene { Plant, refusal, with_server }

test "a fill takes free wafers that qualify, from each ingot in turn" with scenarios {
  with_server(() => {
    shop = open_shop()
    by_hand = shop.a.sell(shop.customer, [5])
    order = shop.order(8, 3)
    expect shop.counts(order) == Counts { needed: 8 }

    filled = shop.fill(order, [shop.a, shop.b])
    expect shop.picks(filled) == ["A[3,4,6]", "A[7,8]", "B[3,4,5]"]
    expect filled.text_at("id") == order and filled.int_at("reserved") == 8
    expect shop.counts(order) == Counts { reserved: 8 }
    expect shop.picks(shop.fill(order, [shop.a, shop.b])).is_empty()
    expect refusal(shop.a.sell(shop.customer, [6])) == "409 wafer_taken"
    expect shop.buyer.get("/certificates").int_at("items.size") == 0

    lot = shop.manager.get("/lots/{new_lots(filled)[0]}")
    expect lot.text_at("order") == order and lot.text_at("customer") == shop.customer
    expect lot.text_at("reference") == "PO-7" and not by_hand.body.contains(`"order"`)
    expect not shop.manager.get("/lots").json_at("items.0").contains(`"order"`)
  })
}

test "short stock leaves wafers needed until the order closes, and its lots go on" with scenarios {
  with_server(() => {
    shop = open_shop()
    c = shop.a.add_half_measured("C")
    order = shop.order(10)
    first = shop.fill(order, [c, shop.a])
    expect shop.picks(first) == ["A[3,4,5,6,7,8]"] and first.int_at("needed") == 4

    _ = c.measure(11, "20")
    second = shop.fill(order, [shop.a, c])
    expect shop.picks(second) == ["C[3,4,5,6]"]
    lots = new_lots(first) + new_lots(second)
    _ = c.cancel(lots[0])
    expect shop.counts(order) == Counts { reserved: 4, needed: 6 }

    expect shop.close(order).status() == 204 and shop.counts(order) == Counts { reserved: 4 }
    expect refusal(shop.fill(order, [shop.a])) == "409 order_closed"
    expect shop.release_together(order, shop.drafts(lots[1..])).status() == 201
    expect c.ship(lots[1]).status() == 204
    expect shop.counts(order) == Counts { shipped: 4 }

    _ = shop.fill(shop.order(1), [shop.b])
    page = c.technician.get("/orders/{order}/lots?limit=1")
    rest = c.technician.get("/orders/{order}/lots?from={page.text_at("next")}")
    expect page.json_at("items") == "[{c.technician.get("/lots/{lots[0]}").body}]"
    expect rest.int_at("items.size") == 1 and rest.text_at("items.0.id") == lots[1]
    expect c.technician.get("/orders/unknown/lots").status() == 404
  })
}

test "a guard band narrows one fill, and nothing after it" with scenarios {
  with_server(() => {
    shop = open_shop()
    order = shop.order(6)
    filled = shop.fill(order, [shop.a], `[{"property":"resistivity_ohm_cm","min":13,"max":18}]`)
    expect shop.picks(filled) == ["A[4,5,6,7,8]"] and filled.int_at("needed") == 1
    expect shop.manager.get("/lots/{new_lots(filled)[0]}").json_at("limits") == order_limits

    expect shop.a.correct_reading(1, "9").status() == 201
    expect shop.counts(order) == Counts { reserved: 5, needed: 1 }
    expect shop.picks(shop.fill(order, [shop.b], `[{"property":"oxygen_ppma","max":20}]`))
      .is_empty()
    expect shop.picks(shop.fill(order, [shop.b])) == ["B[3]"]
  })
}

test "a fill that's refused makes no lot" with scenarios {
  with_server(() => {
    shop = open_shop()
    order = shop.order(1)
    unknown = Plant { ..shop.a, ingot: "unknown" }
    expect refusal(shop.fill(order, [shop.b, unknown])) == "400 unknown_ingot"
    expect shop.fill(order, [shop.b, shop.b]).status() == 400
    expect shop.fill(order, []).status() == 400 and shop.fill(order, [shop.b], "[]").status() == 400
    expect shop.fill("unknown", [shop.b]).status() == 404
    expect Shop { ..shop, manager: shop.a.technician }.fill(order, [shop.b]).status() == 403

    var eleven = List<Plant>()
    for at in 0..10 { eleven.push(shop.a.add_half_measured("C-{at}")) }
    eleven.push(shop.b)
    expect shop.fill(order, eleven).status() == 400
    expect shop.manager.get("/lots").int_at("items.size") == 0
    expect shop.picks(shop.fill(order, eleven[1..])) == ["B[3]"]
  })
}

test "an ingot gives no more once it has 2,000 lots that aren't canceled" with scenarios {
  set_time_limit(2m)
  with_server(() => {
    shop = open_shop()
    long = shop.a.add_half_measured("L", 4_100)
    expect long.correct_reading(1, "12").status() == 201
      and long.measure(4_102, "12").status() == 201
    first = new_lots(shop.fill(shop.order(3_998, 2), [long]))
    expect first.size == 1_999

    expect shop.picks(shop.fill(shop.order(5, 3), [long, shop.a]))
      == ["L[4000,4001,4002]", "A[3,4]"]
    order = shop.order(2, 1)
    expect shop.picks(shop.fill(order, [long])).is_empty()
    _ = long.cancel(first[0])
    expect shop.picks(shop.fill(order, [long])) == ["L[2]"]
  })
}
