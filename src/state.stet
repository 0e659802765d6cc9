// The stored data. Rows are kept in memory, and each change is synced to a log on disk before its
// response is sent.
import server/saved_state { Tx }
import server/store
import ./words { Name }

pub data Customer { name: Name }

pub type State { pub customers: store.Table<Text, Customer> = store.Table() }
pub State is store.Tables

pub const database = saved_state.Database<State>.new()

pub State is saved_state.Stored {
  keeps_members = true

  // This runs after every change, whichever route made it. If a rule is broken, nothing is saved.
  fn rules(before: State, after: State, edit tx: Tx) {
    // A new table won't compile until it's listed here.
    State { customers } = after

    customers_stay = customers.all_changes(before.customers, (_, _, now) => now is not none)
    tx.guard_rule("a customer is never removed", customers_stay)
  }
}
