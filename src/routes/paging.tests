import server/scenarios
import ../order_scene { open_shop }
import ../scene { with_server }

test "a page has 1 to 200 items, and pieces are paged from 1 to past the last" with scenarios {
  with_server(() => {
    shop = open_shop()
    pieces = "/ingots/{shop.a.ingot}/pieces"
    for query in ["limit=0", "limit=201"] {
      expect shop.manager.get("{pieces}?{query}").status() == 400
      expect shop.manager.get("/lots?{query}").status() == 400
    }

    expect shop.manager.get("{pieces}?from=0").status() == 400
    last = shop.manager.get("{pieces}?from=11")
    expect last.int_at("items.size") == 1 and last.int_at("items.0.number") == 11
    expect last.json_at("next") == "null"
    expect shop.manager.get("{pieces}?from=12").body == `{"items":[],"next":null}`
  })
}
