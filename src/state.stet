// The stored data, and the rules that every change to it has to follow.
import server/saved_state { Tx }
import server/store
import ./access
import ./farm { Fjord, Pen, Site }
import ./growth { GrowthTables }
import ./staff { Person }

pub data PenIndexes { site: store.Index<Text> }

pub PenIndexes is store.Indexes<Text, Pen> {
  fn add_keys(edit self, _id: Text, pen: Pen) { @site.add(pen.site) }
}

pub type State {
  pub staff: store.Table<Text, Person> = store.Table(),  // by account id
  pub fjords: store.Table<Text, Fjord> = store.Table(),
  pub sites: store.Table<Text, Site> = store.Table(),
  pub growth_tables: store.Table<Text, GrowthTables> = store.Table(),  // by site
  pub pens: store.Table<Text, Pen, store.InMemory, PenIndexes> = store.Table(),
}

pub State is store.Tables

pub const database = saved_state.Database<State>.new()

pub State is saved_state.Stored {
  keeps_members = true

  // This runs after every change, whichever route made it. If a rule is broken, nothing is saved.
  fn rules(before: State, after: State, edit tx: Tx) {
    // A new table won't compile until it's listed here.
    State { staff, fjords, sites, growth_tables, pens } = after

    is_admin = tx.role >= access.admin_role
    only_admin_appoints = staff.all_changes(before.staff, (_, _, _) => is_admin)
    tx.guard_rule("only the administrator gives out jobs", only_admin_appoints)

    only_admin_sets_limits = fjords.all_changes(before.fjords, (_, _, _) => is_admin)
      and sites.all_changes(before.sites, (_, _, _) => is_admin)
      and pens.all_new_values(before.pens, pen => pen.limit_kg, _ => is_admin)
    tx.guard_rule("only the administrator sets limits and empty periods", only_admin_sets_limits)

    job = before.staff.get(tx.user_id)?.job
    only_planners = growth_tables.all_changes(before.growth_tables, (_, _, _) => job == :planner)
    tx.guard_rule("only a planner supplies growth tables", only_planners)
  }
}
