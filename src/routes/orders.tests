import server/scenarios
import ../order_scene { Shop, open_shop, order_form, order_limits }
import ../scene { refusal, with_server }

test "an order is kept as it was entered, and takes no wafers" with scenarios {
  with_server(() => {
    shop = open_shop()
    made = shop.manager.post("/orders", order_form(shop.customer, 8))
    expect made.status() == 201 and made.text_at("stage") == "open"
    expect made.text_at("customer") == shop.customer and made.text_at("reference") == "PO-7"
    expect made.int_at("quantity") == 8 and made.int_at("lot_size") == 25
    expect made.json_at("limits") == order_limits and made.text_at("entered.by") == "CZ-manager"
    expect shop.manager.get("/lots").int_at("items.size") == 0

    largest = shop.order(5_000, 5_000)
    expect shop.a.technician.get("/orders/{made.text_at("id")}").body == made.body
    page = shop.a.technician.get("/orders?limit=1")
    expect page.json_at("items") == "[{made.body}]"
    expect shop.manager.get("/orders?from={page.text_at("next")}").text_at("items.0.id") == largest
    expect shop.show("unknown").status() == 404
  })
}

test "an order needs a customer, a reference, sensible limits and sizes in range" with scenarios {
  with_server(() => {
    Shop { manager, customer, .. } = open_shop()
    expect refusal(manager.post("/orders", order_form("nobody", 1))) == "400 unknown_customer"
    for form in [
      order_form(customer, 0),
      order_form(customer, 5_001),
      order_form(customer, 1, 0),
      order_form(customer, 1, 5_001),
      order_form(customer, 1, reference: " "),
      order_form(customer, 1, limits: "[]"),
      order_form(customer, 1, limits: `[{"property":"oxygen_ppma","min":2,"max":1}]`),
      order_form(customer, 1, limits: `[{"property":"oxygen_ppma"},{"property":"oxygen_ppma"}]`),
    ] {
      expect manager.post("/orders", form).status() == 400
    }

    expect manager.get("/orders").int_at("items.size") == 0
  })
}

test "only a manager orders or closes, and an order closes once" with scenarios {
  with_server(() => {
    shop = open_shop()
    order = shop.order(1)
    expect shop.buyer.get("/orders/{order}").status() == 403
    for other in [shop.buyer, shop.a.technician] {
      expect other.post("/orders", order_form(shop.customer, 1)).status() == 403
      expect Shop { ..shop, manager: other }.close(order).status() == 403
    }

    expect shop.close(order).status() == 204 and shop.show(order).text_at("stage") == "closed"
    expect refusal(shop.close(order)) == "409 order_closed"
    expect shop.close("unknown").status() == 404
  })
}
