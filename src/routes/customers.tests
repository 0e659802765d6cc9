import server/scenarios { anonymous, kill, start }
import ../scene { add_customer, log_in, with_server }

test "customers outlast a crash, and are listed in pages" with scenarios {
  with_server(() => {
    root = log_in("root")
    for name in ["Acme", "Bolt"] { _ = add_customer(root, name) }
    kill()
    start([])

    first = root.get("/customers?limit=1")
    expect first.text_at("items.0.name") == "Acme"
    second = root.get("/customers?limit=1&from={first.text_at("next")}")
    expect second.text_at("items.0.name") == "Bolt" and second.json_at("next") == "null"
  })
}

test "a customer needs a name, and strangers can't list them" with scenarios {
  with_server(() => {
    expect log_in("root").post("/customers", `{"name":" "}`).status() == 400
    expect anonymous().get("/customers").status() == 401
  })
}
