// Correcting an order's reference, and where the new one does and doesn't show.
import server/scenarios { Reply, kill, start }
import ./ingot_forms { cuts_with }
import ./order_scene { Counts, Shop, new_lots, open_shop }
import ./scene { refusal, with_server }

const slip = "PO-4417"
const right = "PO-4471"

test "a corrected reference shows on the order, its lots, and later fills and certificates"
    with scenarios {
  with_server(() => {
    shop = open_shop()
    order = shop.order(8, 3, slip)
    var lots = new_lots(shop.fill(order, [shop.a]))
    paths: List<Text> = [
      "/orders/{order}",
      "/lots",
      "/lots/{lots[0]}",
      "/lots/{lots[1]}",
      "/orders/{order}/lots",
    ]
    before = paths.map(path => shop.manager.get(path).body)

    corrected = shop.correct_reference(order, right)
    expect corrected.status() == 200 and corrected.body == shop.show(order).body
    expect corrected.text_at("reference") == right
    expect shop.counts(order) == Counts { reserved: 6, needed: 2 }
    expect paths.map(path => shop.manager.get(path).body)
      == before.map(body => body.replace(slip, right))

    refilled = shop.fill(order, [shop.b])
    expect shop.picks(refilled) == ["B[3,4]"] and shop.references("/lots") == [right, right, right]
    lots += new_lots(refilled)
    expect shop.release_together(order, shop.drafts(lots)).status() == 201
    expect shop.buyer.get("/certificates").int_at("items.size") == 3
    for lot in lots {
      issued = shop.buyer.get("/certificates/{lot}/1")
      expect issued.text_at("status") == "current" and issued.text_at("reference") == right
      expect shop.a.ship(lot).status() == 204
    }
  })
}

test "other orders and lots made by hand keep the same old reference" with scenarios {
  with_server(() => {
    shop = open_shop()
    _ = shop.a.sell(shop.customer, [3], reference: slip)
    (first, second) = (shop.order(2, reference: slip), shop.order(2, reference: slip))
    expect shop.picks(shop.fill(first, [shop.a])) == ["A[4,5]"]
    expect shop.picks(shop.fill(second, [shop.a])) == ["A[6,7]"]

    _ = shop.correct_reference(first, right)
    expect shop.references("/orders") == [right, slip]
    expect shop.references("/lots") == [slip, right, slip]
    expect shop.correct_reference(second, right).status() == 200
    expect shop.references("/lots") == [slip, right, right]
  })
}

test "a closed order and a canceled lot are corrected, and stay as they are" with scenarios {
  with_server(() => {
    shop = open_shop()
    order = shop.order(6, 3, slip)
    lots = new_lots(shop.fill(order, [shop.a]))
    expect shop.a.cancel(lots[0]).status() == 204 and shop.close(order).status() == 204

    corrected = shop.correct_reference(order, right)
    expect corrected.status() == 200 and corrected.text_at("stage") == "closed"
    expect shop.counts(order) == Counts { reserved: 3 }
    expect shop.references("/lots") == [right, right]
    expect shop.manager.get("/lots/{lots[0]}").text_at("stage") == "canceled"
    expect shop.a.sell(shop.customer, [3]).status() == 201
    expect refusal(shop.fill(order, [shop.a])) == "409 order_closed"

    paths: List<Text> = ["/orders", "/orders/{order}/lots", "/lots"]
    before = paths.map(path => shop.manager.get(path).body)
    kill()
    start([])
    expect paths.map(path => shop.manager.get(path).body) == before
  })
}

test "a reference can be corrected to itself, again, and back" with scenarios {
  with_server(() => {
    shop = open_shop()
    order = shop.order(3, reference: slip)
    _ = shop.fill(order, [shop.a])
    for reference in [slip, right, slip] {
      expect shop.correct_reference(order, reference).status() == 200
      expect shop.references("/orders") + shop.references("/lots") == [reference, reference]
    }
  })
}

test "a correction needs a manager, an order, and a reference alone" with scenarios {
  with_server(() => {
    shop = open_shop()
    order = shop.order(3, reference: slip)
    _ = shop.fill(order, [shop.a])
    for reference in ["", " ", "x".repeat(201), "é".repeat(101)] {
      expect shop.correct_reference(order, reference).status() == 400
    }

    for body in [`{}`, `{"reference":null}`, `{"reference":"PO-4471","quantity":4}`] {
      expect shop.manager.post("/orders/{order}/correct", body).status() == 400
    }

    expect shop.correct_reference("unknown", right).status() == 404
    for other in [shop.a.technician, shop.buyer] {
      expect Shop { ..shop, manager: other }.correct_reference(order, right).status() == 403
    }

    expect shop.references("/orders") + shop.references("/lots") == [slip, slip]
    expect shop.correct_reference(order, "x".repeat(200)).status() == 200
    expect Shop { ..shop, manager: shop.a.admin }.correct_reference(order, right).status() == 200
  })
}

test "a released certificate keeps its reference, and its recall and amendment get the new one"
    with scenarios {
  with_server(() => {
    shop = open_shop()
    order = shop.order(6, 2, slip)
    lots = new_lots(shop.fill(order, [shop.a]))
    _ = shop.release_together(order, shop.drafts(lots))
    expect shop.a.ship(lots[0]).status() == 204 and shop.a.cancel(lots[1]).status() == 204
    paths = lots.map(lot => "/certificates/{lot}/1") + ["/certificates"]
    before = paths.map(path => shop.buyer.get(path).body)

    expect shop.correct_reference(order, right).status() == 200
    expect paths.map(path => shop.buyer.get(path).body) == before
    expect shop.references("/lots") == [right, right, right]
    expect shop.a.ship(lots[2]).status() == 204

    _ = shop.a.correct_reading(1, "8")
    expect shop.references("/recalls") == [right] and shop.a.release(lots[0]).status() == 201
    waiting = shop.drafts(lots[2..])
    _ = shop.correct_reference(order, "PO-5000")
    expect shop.references("/recalls") == ["PO-5000"]
    expect shop.release_together(order, waiting).status() == 201

    _ = shop.correct_reference(order, slip)
    kill()
    start([])
    expect shop.references("/certificates") == ["PO-5000", slip, slip, right, slip]
  })
}

// The document's reference, and then the previous one if its changes give that.
fn references_in(document: Reply) -> List<Text> {
  shown: List<Text> = [document.text_at("reference")]
  if not document.contains("previous_reference") { return shown }
  shown + [document.text_at("changes.previous_reference")]
}

test "a draft shows its reference, and an amendment says if that has changed" with scenarios {
  with_server(() => {
    shop = open_shop()
    order = shop.order(3, reference: slip)
    lot = new_lots(shop.fill(order, [shop.a]))[0]
    expect references_in(shop.a.draft(lot)) == [slip] and shop.references("/drafts") == [slip]
    _ = shop.a.release(lot)
    _ = shop.correct_reference(order, right)
    expect shop.a.draft(lot).status() == 404
    expect shop.buyer.get("/certificates/{lot}/1").text_at("status") == "current"

    _ = shop.a.correct_reading(2, "21")
    draft = shop.a.draft(lot)
    expect references_in(draft) == [right, slip] and shop.references("/drafts") == [right]
    expect shop.manager.get("/drafts").text_at("items.0.changes.previous_reference") == slip
    _ = shop.correct_reference(order, slip)
    expect references_in(shop.a.draft(lot)) == [slip]
    _ = shop.correct_reference(order, right)
    expect shop.a.release_draft(lot, draft.text_at("id")).status() == 201

    _ = shop.a.correct_reading(3, "22")
    _ = shop.a.release(lot)
    paths = [1, 2, 3].map(revision => "/certificates/{lot}/{revision}")
    issued = paths.map(path => shop.buyer.get(path))
    expect issued.map(references_in) == [[slip], [right, slip], [right]]
    _ = shop.correct_reference(order, "PO-9")
    expect paths.map(path => shop.buyer.get(path).body) == issued.map(reply => reply.body)
  })
}

test "one amendment tells of a corrected serial and a corrected reference" with scenarios {
  with_server(() => {
    shop = open_shop()
    order = shop.order(3, reference: slip)
    lot = new_lots(shop.fill(order, [shop.a]))[0]
    _ = shop.a.release(lot)
    _ = shop.correct_reference(order, right)
    _ = shop.a.recut("C", cuts_with(9))
    _ = shop.a.release(lot)

    amended = shop.buyer.get("/certificates/{lot}/2")
    expect amended.text_at("reference") == right and amended.text_at("ingot_serial") == "C"
    expect amended.json_at("changes")
      == `{"previous_serial":"A","previous_reference":"PO-4417","dropped_readings":[],`
        + `"added_readings":[],"moved_readings":[],"changed_wafers":[]}`

    first = shop.buyer.get("/certificates/{lot}/1")
    expect first.text_at("status") == "superseded" and not first.body.contains(`"changes"`)
    expect first.text_at("reference") == slip and first.text_at("ingot_serial") == "A"
  })
}
