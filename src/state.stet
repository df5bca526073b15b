// The stored data, and the rules that every change to it has to follow.
import server/saved_state { Tx }
import server/store
import ./access
import ./staff { Person }

pub type State {
  pub staff: store.Table<Text, Person> = store.Table(),  // by account id
}

pub State is store.Tables

pub const database = saved_state.Database<State>.new()

pub State is saved_state.Stored {
  keeps_members = true

  // This runs after every change, whichever route made it. If a rule is broken, nothing is saved.
  fn rules(before: State, after: State, edit tx: Tx) {
    // A new table won't compile until it's listed here.
    State { staff } = after

    is_admin = tx.role >= access.admin_role
    only_admin_appoints = staff.all_changes(before.staff, (_, _, _) => is_admin)
    tx.guard_rule("only the administrator gives out jobs", only_admin_appoints)
  }
}
