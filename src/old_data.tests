// Starts the server on rows that an older build could save, and that this one's rules would refuse.
import server/rules
import server/saved_state
import server/scenarios
import server/store
import ./layout { Cut }
import ./main
import ./scene { ingot_form, log_in }
import ./signature { Signature }
import ./state { Ingot }

type WithoutRules { ingots: store.Table<Text, Ingot> = store.Table() }
WithoutRules is store.Tables

WithoutRules is saved_state.Stored {
  keeps_members = true
  fn rules(_before: WithoutRules, _after: WithoutRules, edit _tx: saved_state.Tx) {}
}

fn save_old_serial() {
  located = layout.lay_out(800, [Cut { kind: :wafer, thickness_um: 800, saw_loss_um: 0 }])
  entered = Signature { by: "ann", at: Moment.epoch() }
  database = saved_state.Database<WithoutRules>.new()
  with saved_state.Store = database.open() {
    database.change(rules.no_caller(), (state, _) => {
      state.ingots.insert("old", Ingot { serial: "Ü-7", layout: located, entered })
    })

    database.close()
  }
}

fn upgrade() -> u8 {
  save_old_serial() catch _ { return 1 }
  main.main()
}

test "an old serial opens and may be kept, but not changed to another like it" with scenarios {
  scenarios.run(upgrade, settings: ["ADMIN_NAME=root", "ADMIN_PASSWORD=root password"], () => {
    root = log_in("root")
    expect root.get("/ingots/old").text_at("serial") == "Ü-7"

    thinner = `[{"kind":"wafer","thickness_um":700,"saw_loss_um":100}]`
    expect root.put("/ingots/old", ingot_form("Ü-7", 800, thinner)).status() == 200
    for serial in ["Ü-8", "Ü-7 "] {
      refused = root.put("/ingots/old", ingot_form(serial, 800, thinner))
      expect refused.status() == 400 and refused.text_at("error") == "bad_serial"
    }

    expect root.post("/ingots", ingot_form("Ü-7")).text_at("error") == "bad_serial"
    expect root.put("/ingots/old", ingot_form("U-7", 800, thinner)).status() == 200
    expect root.put("/ingots/old", ingot_form("Ü-7", 800, thinner)).status() == 400
  })
}
