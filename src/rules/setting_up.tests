test "only the administrator gives out jobs" {
  vera = Person { name: "vera", job: :veterinarian }
  expect broken_rule(State {}, "admin", state => state.staff.put("vera", vera)) == ""
  expect broken_rule(State {}, "vera", state => state.staff.put("vera", vera))
    == "only the administrator gives out jobs"
}

test "only the administrator sets limits and empty periods" {
  rule = "only the administrator sets limits and empty periods"
  user = each("admin", "paul")
  expected = if user == "admin" { "" } else { rule }
  (fjord, site) = (Fjord { empty_periods: [] }, Site { fjord: none, limit_kg: 1 })
  pen = Pen { site: "north", limit_kg: 1 }
  expect broken_rule(State {}, user, state => state.fjords.put("long-fjord", fjord)) == expected
  expect broken_rule(State {}, user, state => state.sites.put("north", site)) == expected
  expect broken_rule(State {}, user, state => state.pens.put("north-1", pen)) == expected
}

test "only a planner supplies growth tables" {
  tables = no_growth()
  expect broken_rule(with_staff(), "paul", state => state.growth_tables.put("north", tables)) == ""
  expect broken_rule(with_staff(), "nils", state => state.growth_tables.put("north", tables))
    == "only a planner supplies growth tables"
}

test "no fjord, site or pen is moved or removed" {
  var before = with_fish()
  before.fjords.put("long-fjord", Fjord { empty_periods: [] })
  before.sites.put("south", Site { fjord: "long-fjord", limit_kg: 1000 })
  mistake = each(0..5)
  broken = broken_rule(before, "admin", state => match mistake {
    0 => state.sites.put("south", Site { fjord: none, limit_kg: 1000 })
    1 => state.pens.put("north-2", Pen { site: "south", limit_kg: 1000 })
    2 => state.fjords.remove("long-fjord")
    3 => state.sites.remove("south")
    else => state.pens.remove("north-2")
  })

  expect broken == "no fjord, site or pen is moved or removed"
}
