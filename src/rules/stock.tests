test "a batch keeps its pen and its year class" {
  mistake = each(0..4)
  broken = broken_rule(with_fish(), "nils", state => match mistake {
    0 => state.edit_batch("smolt", batch => { batch.pen = "north-2" })
    1 => state.edit_batch("smolt", batch => { batch.site = "south" })
    2 => state.edit_batch("smolt", batch => { batch.fish.year_class = 2026 })
    else => state.batches.remove("smolt")
  })

  expect broken == "a batch keeps its pen and its year class"
}

test "no fish appears or vanishes without a record" {
  count = each(89, 90, 91)
  broken = broken_rule(with_fish(), "nils", state => {
    state.set_count(count)
    state.records.put(("smolt", "2"), record(:died, 10))
  })

  expect broken == if count == 90 { "" } else { "no fish appears or vanishes without a record" }
}

test "a record is never edited or removed" {
  broken = broken_rule(with_fish(), "nils", state => {
    state.set_count(90)
    state.records.put(("smolt", "1"), record(:stocked, 90))
  })

  expect broken == "a record is never edited or removed"
}

test "a clearance lapses when new fish join" {
  var cleared = with_fish()
  cleared.clear("north-1")
  lapses = each(false, true)
  broken = broken_rule(cleared, "nils", state => {
    state.set_count(101)
    state.records.put(("smolt", "2"), record(:stocked, 1))
    if lapses { state.note_arrival("north-1") }
  })

  expect broken == if lapses { "" } else { "a clearance lapses when new fish join" }
}

test "only a veterinarian clears a pen" {
  expect broken_rule(with_fish(), "vera", state => state.clear("north-1")) == ""
  expect broken_rule(with_fish(), "nils", state => state.clear("north-1"))
    == "only a veterinarian clears a pen"
}
