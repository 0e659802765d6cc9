import tasks
import server/scenarios { anonymous, wait }
import ../scene {
  accept_invitation, add_customer, add_person, log_in, refusal, with_key, with_server,
}

test "an invitation works once, and a removed person is shut out" with scenarios {
  with_server(() => {
    root = log_in("root")
    invited = root.post("/people", `{"name":"tess","role":"technician"}`)
    expect accept_invitation("tess", "a guess").status() == 403
    expect accept_invitation("tess", invited.text_at("code")).status() == 204
    expect accept_invitation("thief", invited.text_at("code")).status() == 403

    tess = log_in("tess")
    expect tess.get("/customers").status() == 200
    expect root.delete("/people/{invited.text_at("id")}").status() == 204
    expect tess.get("/customers").status() == 401
  })
}

test "a customer's account names a real customer, and a staff account names none" with scenarios {
  with_server(() => {
    root = log_in("root")
    acme = add_customer(root, "Acme")
    expect root.post("/people", `{"name":"ann","role":"customer"}`).status() == 400
    expect root.post("/people", `{"name":"ann","role":"customer","customer":"x"}`).status() == 400
    staff = json.object().put("name", "ann").put("role", "technician").put("customer", acme)
    expect root.post("/people", staff.finish()).status() == 400

    ann = add_person(root, "ann", "customer", acme)
    expect root.get("/people").text_at("items.1.customer") == acme
    expect ann.get("/customers").status() == 403
  })
}

test "an invitation for an unknown customer adds nobody" with scenarios {
  with_server(() => {
    root = log_in("root")
    before = root.get("/people").body
    refused = root.post("/people", `{"name":"ann","role":"customer","customer":"nobody"}`)
    expect refusal(refused) == "400 unknown_customer" and root.get("/people").body == before
  })
}

test "a retried invitation doesn't send its code again, and the first code works" with scenarios {
  with_server(() => {
    root = with_key(log_in("root"), "k")
    form = `{"name":"tess","role":"technician"}`
    (first, retried) = (root.post("/people", form), root.post("/people", form))
    expect first.status() == 201 and refusal(retried) == "409 already_done"
    expect not retried.body.contains(`"code"`) and not retried.contains(first.text_at("code"))
    expect accept_invitation("tess", first.text_at("code")).status() == 204
  })
}

test "changing a password needs the old one, and ends the old session" with scenarios {
  with_server(() => {
    root = log_in("root")
    expect root.post("/password", `{"old_password":"a guess","password":"a newer one"}`).status()
      == 403
    expect root.post("/password", `{"old_password":"root password","password":"a newer one"}`)
        .status()
      == 200
    expect root.get("/people").status() == 401
    expect anonymous().post("/login", `{"name":"root","password":"a newer one"}`).status() == 200
  })
}

test "a second invitation replaces the first, until the person has joined" with scenarios {
  with_server(() => {
    root = log_in("root")
    (acme, bolt) = (add_customer(root, "Acme"), add_customer(root, "Bolt"))
    for_acme =
      json.object().put("name", "ann").put("role", "customer").put("customer", acme).finish()
    codes = [for_acme, `{"name":"ann","role":"quality_manager"}`, for_acme.replace(acme, bolt)].map(
      form => root.post("/people", form).text_at("code")
    )
    expect codes.map(code => accept_invitation("ann", code).status()) == [403, 403, 204]

    expect root.post("/people", for_acme).status() == 409
    people = root.get("/people")
    expect people.text_at("items.1.customer") == bolt
      and people.text_at("items.1.role") == "customer"
  })
}

test "an admin's invitation can be replaced, as with a lower role" with scenarios {
  with_server(() => {
    root = log_in("root")
    mistake = root.post("/people", `{"name":"tess","role":"admin"}`)
    meant = root.post("/people", `{"name":"tess","role":"technician"}`)
    expect meant.status() == 201
    expect accept_invitation("tess", mistake.text_at("code")).status() == 403
    expect accept_invitation("tess", meant.text_at("code")).status() == 204
    expect log_in("tess").get("/people").status() == 403
  })
}

test "one admin remains, even if two remove each other at once" with scenarios {
  with_server(() => {
    root = log_in("root")
    admins = [root, add_person(root, "second", "admin")]
    paths = [0, 1].map(i => "/people/{root.get("/people").text_at("items.{i}.id")}")
    expect root.delete(paths[0]).text_at("error") == "own_account"

    statuses =
      simulate(only: [], () => tasks.map_index(2, i => admins[i].delete(paths[1 - i]).status()))
    expect statuses.count(status => status == 204) == 1
  })
}

test "an invitation lasts a week" with scenarios {
  with_server(() => {
    root = log_in("root")
    prompt = root.post("/people", `{"name":"tess","role":"technician"}`).text_at("code")
    late = root.post("/people", `{"name":"tom","role":"technician"}`).text_at("code")
    wait(167h)
    expect accept_invitation("tess", prompt).status() == 204
    wait(2h)
    expect accept_invitation("tom", late).status() == 403
  })
}

test "an invitation ends when its invitee or its admin is removed" with scenarios {
  with_server(() => {
    root = log_in("root")
    leaver = add_person(root, "leaver", "admin")
    kept = leaver.post("/people", `{"name":"tess","role":"admin"}`)
    revoked = leaver.post("/people", `{"name":"tom","role":"admin"}`)
    for id in [root.get("/people").text_at("items.1.id"), revoked.text_at("id")] {
      expect root.delete("/people/{id}").status() == 204
    }

    expect leaver.get("/people").status() == 401
    expect accept_invitation("tom", revoked.text_at("code")).status() == 403
    expect accept_invitation("tess", kept.text_at("code")).status() == 403
    expect anonymous().post("/login", `{"name":"tess","password":"tess password"}`).status() == 401
    expect add_person(root, "tess", "technician").get("/customers").status() == 200
  })
}

test "someone who joins as their admin is removed is either in or out" with scenarios {
  with_server(() => {
    root = log_in("root")
    invited = add_person(root, "leaver", "admin").post("/people", `{"name":"tess","role":"admin"}`)
    leaver = "/people/{root.get("/people").text_at("items.1.id")}"
    (joined, _) = simulate(only: [], () => {
      tasks.all(() => accept_invitation("tess", invited.text_at("code")), () => root.delete(leaver))
    })

    login = anonymous().post("/login", `{"name":"tess","password":"tess password"}`)
    expect (joined.status(), login.status()) is (204, 200) | (403, 401)
  })
}
