// Starts the server on rows that an older build could save, and that this one's rules would refuse.
import json
import server/rules
import server/saved_state
import server/scenarios { Reply, TestClient }
import server/store
import ./findings { Findings, Limit, Limits, WaferFinding }
import ./ingot_forms { Run, ingot_form }
import ./layout { Cut }
import ./lot { Lot }
import ./main
import ./order { Order }
import ./scene { admin_settings, log_in, refusal }
import ./signature { Signature }
import ./state { Customer, Ingot }
import ./words { Name, Remark }

// It has no reference of its own.
data OldCertificate { customer: Text, findings: Findings, note: Remark?, released: Signature }

type WithoutRules {
  customers: store.Table<Text, Customer> = store.Table(),
  ingots: store.Table<Text, Ingot> = store.Table(),
  orders: store.Table<Text, Order> = store.Table(),
  lots: store.Table<Text, Lot> = store.Table(),
  certificates: store.Table<(Text, Int), OldCertificate> = store.Table(),
}

WithoutRules is store.Tables

WithoutRules is saved_state.Stored {
  keeps_members = true
  fn rules(_before: WithoutRules, _after: WithoutRules, edit _tx: saved_state.Tx) {}
}

// Saves rows as an older build would have, starts this one on them, and gives the scene its admin.
fn with_old_rows(add_rows: pure fn(edit WithoutRules), scene: fn(TestClient)) {
  scenarios.run(
    () => {
      save(add_rows) catch _ { return 1 }
      main.main()
    },
    settings: admin_settings,
    () => scene(log_in("root")),
  )
}

fn save(add_rows: pure fn(edit WithoutRules)) {
  database = saved_state.Database<WithoutRules>.new()
  with saved_state.Store = database.open() {
    database.change(rules.no_caller(), (state, _) => add_rows(edit state))
    database.close()
  }
}

const entered = Signature { by: "ann", at: Moment.epoch() }

// It's a single wafer.
fn old_ingot(serial: Name) -> Ingot {
  cut = Cut { kind: :wafer, thickness_um: 800, saw_loss_um: 0 }
  Ingot { serial, layout: layout.lay_out(800, [cut]) catch _ { panic("it adds up") }, entered }
}

// Corrects an old ingot's cuts, and gives it this serial.
fn recut(root: TestClient, id: Str, serial: Str) -> Reply {
  thinner = Run { kind: "wafer", thickness_um: 700, saw_loss_um: 100 }
  root.put("/ingots/{id}", ingot_form(serial, [thinner]))
}

// Lot "l" of order "o" had a certificate, and was canceled. Lot "m" has its wafer now, and one too.
fn add_old_order(edit state: WithoutRules) {
  limits: Limits = [Limit { property: :oxygen_ppma, min: none, max: none }]
  order = Order { customer: "acme", reference: "PO-1", limits, quantity: 1, lot_size: 1, entered }
  lot = Lot {
    customer: "acme",
    ingot: "old",
    first_reference: "PO-1",
    wafers: [1],
    limits,
    entered,
  }

  wafer = WaferFinding { number: 1, start_um: 0, thickness_um: 800, qualifies: true, checks: [] }
  found = Findings { ingot_serial: "Ü-7", readings: [], wafers: [wafer] }
  issued = OldCertificate { customer: "acme", findings: found, note: none, released: entered }
  state.customers.insert("acme", Customer { name: "Acme" })
  state.ingots.insert("old", old_ingot("Ü-7"))
  state.orders.insert("o", order)
  state.lots.insert("l", Lot { ..lot, stage: :canceled, closed: entered, order: "o" })
  state.lots.insert("m", Lot { ..lot, order: "o" })
  for id in ["l", "m"] { state.certificates.insert((id, 1), issued) }
}

test "an old serial opens and may be kept, but not changed to another like it" with scenarios {
  with_old_rows(add_old_order, root => {
    expect root.get("/ingots/old").text_at("serial") == "Ü-7"

    expect recut(root, "old", "Ü-7").status() == 200
    for serial in ["Ü-8", "Ü-7 "] {
      refused = recut(root, "old", serial)
      expect refused.status() == 400 and refused.text_at("error") == "bad_serial"
    }

    expect root.post("/ingots", ingot_form("Ü-7")).text_at("error") == "bad_serial"
    expect recut(root, "old", "U-7").status() == 200
    expect recut(root, "old", "Ü-7").status() == 400
  })
}

test "an old certificate keeps its reference when its order's is corrected" with scenarios {
  with_old_rows(add_old_order, root => {
    before = root.get("/certificates/l/1")
    expect before.text_at("reference") == "PO-1"

    expect root.post("/orders/o/correct", `{"reference":"PO-2"}`).status() == 200
    expect root.get("/lots/l").text_at("reference") == "PO-2"
    expect root.get("/certificates/l/1").body == before.body
  })
}

test "an amendment to an old certificate gives the reference that it replaces" with scenarios {
  with_old_rows(add_old_order, root => {
    _ = root.post("/orders/o/correct", `{"reference":"PO-2"}`)
    _ = recut(root, "old", "Ü-7")
    draft = root.get("/lots/m/draft")
    _ = root.post("/lots/m/release", json.object().put("draft", draft.text_at("id")).finish())
    for shown in [draft, root.get("/certificates/m/2")] {
      expect shown.text_at("reference") == "PO-2"
      expect shown.text_at("changes.previous_reference") == "PO-1"
    }
  })
}

// The ids are 000, 001 and so on, which sort before any that the server makes.
fn with_old_serials(serials: [Text], scene: fn(TestClient)) {
  with_old_rows(state => {
    for at, serial in serials { state.ingots.insert(at.zero_pad(3), old_ingot(serial)) }
  }, scene)
}

fn saved_serials(root: TestClient) -> List<Text> {
  page = root.get("/ingots")
  List.filled_by(page.int_at("items.size"), at => page.text_at("items.{at}.serial"))
}

test "the first build's serials stay, though they differ only by a no-break space" with scenarios {
  serials: List<Text> = ["CZ-1", "CZ-1\u{a0}"]
  with_old_serials(serials, root => {
    expect saved_serials(root) == serials
    for at, serial in serials { expect recut(root, at.zero_pad(3), serial).status() == 200 }
    expect refusal(root.post("/ingots", ingot_form("cz-1"))) == "409 serial_taken"
    expect recut(root, "001", "CZ-2").status() == 200
    expect refusal(recut(root, "001", serials[1])) == "409 serial_taken"
  })
}

// Two of these clash exactly when they have the same number.
data Serial { is_first: Bool, is_lower: Bool, space: Space }

table Space | chars: Str {
  no_space  | ""
  plain     | " "
  no_break  | "\u{a0}"
  wide      | "\u{3000}"
}

fn Serial.spelled(self) -> Text {
  "{if @is_lower { "cz" } else { "CZ" }}-{if @is_first { 1 } else { 2 }}{@space.chars}"
}

type Serials = List<Serial> where it.size <= 4
type Place = Int where 0 <= it <= 4  // One that's past the last ingot adds another.

test "whatever serials were saved, they open and stay, and only a new one can clash" (
  saved: Serials,
  sent: List<(Place, Serial)>,
) with scenarios {
  set_time_limit(10m)
  with_old_serials(saved.map(serial => serial.spelled()), root => {
    var serials: List<Serial> = copy saved
    for (place, serial) in sent {
      is_kept = serials.get(place) == serial
      twins = serials.count(other => other.is_first == serial.is_first)
      own = if serials.get(place)?.is_first == serial.is_first { 1 } else { 0 }
      reply = if place < serials.size {
        id = root.get("/ingots").text_at("items.{place}.id")
        root.put("/ingots/{id}", ingot_form(serial.spelled()))
      } else {
        root.post("/ingots", ingot_form(serial.spelled()))
      }

      if twins > own and not is_kept {
        expect refusal(reply) == "409 serial_taken"
      } else if place < serials.size {
        expect reply.status() == 200
        serials[place] = serial
      } else {
        expect reply.status() == 201
        serials.push(serial)
      }

      expect saved_serials(root) == serials.map(kept => kept.spelled())
    }
  })
}
