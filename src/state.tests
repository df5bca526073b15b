// These tests break each rule in `State.rules` on purpose. The routes never do, so nothing else
// would notice if a rule were weakened or removed.
import ./growth { FeedRow }

// Returns the name of the first rule that the edit breaks, or "" if it's allowed.
fn broken_rule(before: State, user_id: Str, make_edit: fn(edit State)) -> Text {
  role = if user_id == "admin" { access.admin_role } else { 0 }
  var after = copy before, tx = saved_state.fake_tx(user_id, Moment.epoch(), role)
  make_edit(edit after)
  saved_state.run_rules(before, after, edit tx)
  if tx.broken_rule is some(rule) { "{rule.text()}" } else { "" }
}

test "only the administrator gives out jobs" {
  vera = Person { name: "vera", job: :veterinarian }
  expect broken_rule(State {}, "admin", state => state.staff.put("vera", vera)) == ""
  expect broken_rule(State {}, "vera", state => state.staff.put("vera", vera))
    == "only the administrator gives out jobs"
}

test "only the administrator sets limits and empty periods" {
  rule = "only the administrator sets limits and empty periods"
  user = each("admin", "paul")
  expected = if user == "admin" { "" } else { rule }
  (fjord, site) = (Fjord { empty_periods: [] }, Site { fjord: none, limit_kg: 1 })
  pen = Pen { site: "north", limit_kg: 1 }
  expect broken_rule(State {}, user, state => state.fjords.put("long-fjord", fjord)) == expected
  expect broken_rule(State {}, user, state => state.sites.put("north", site)) == expected
  expect broken_rule(State {}, user, state => state.pens.put("north-1", pen)) == expected
}

fn with_staff() -> State {
  var state = State {}
  state.staff.put("vera", Person { name: "vera", job: :veterinarian })
  state.staff.put("paul", Person { name: "paul", job: :planner })
  state.staff.put("nils", Person { name: "nils", job: :site_manager, sites: ["north"] })
  state
}

test "only a planner supplies growth tables" {
  row = FeedRow { up_to_g: 9000, feed_percent: [0], feed_conversion: 1 }
  tables = GrowthTables { monthly_temperature_c: [8; 12], columns_up_to_c: [20], rows: [row] }
  expect broken_rule(with_staff(), "paul", state => state.growth_tables.put("north", tables)) == ""
  expect broken_rule(with_staff(), "nils", state => state.growth_tables.put("north", tables))
    == "only a planner supplies growth tables"
}
