import ../fixtures/basics { fish }

// This is for cases in which the company's total is right, so that only the books can be wrong.
fn unless_right(is_right: Bool) -> Str {
  if is_right { "" } else { "each batch's and transfer's books add up" }
}

test "fish don't go from one pen to another without a transfer" {
  broken = broken_rule(with_shortfall(), "nils", state => {
    state.set_count(39)
    state.set_count(51, "arrived")
  })

  expect broken == unless_right(false)
}

test "a transfer's counts are what its own batches lost and gained" {
  before = with_shortfall()
  (is_source, is_of_sent) = (each(false, true), each(false, true))
  recounted = broken_rule(before, "nils", state => {
    if is_of_sent { state.set_tally(59, 50, 0) } else { state.set_tally(60, 51, 0) }
    if is_source { state.set_count(41) } else { state.set_count(51, "arrived") }
  })

  expect recounted == unless_right(is_source == is_of_sent)

  expect broken_rule(before, "nils", state => state.set_tally(59, 49, 0)) == unless_right(false)

  overstated = broken_rule(with_fish_in_transit(), "nils", state => {
    state.receive(50)
    state.set_tally(60, 60, 0)
    state.set_count(50)
    state.note_arrival("north-1")
  })

  expect overstated == unless_right(false)
}

test "a loss is recorded for the batch or the transfer that had it" {
  subjects = ["smolt", "arrived", "move"]
  (loser, subject) = (subjects[each(0..3)], subjects[each(0..3)])
  broken = broken_rule(with_shortfall(), "nils", state => {
    match loser {
      "smolt" => state.set_count(39)
      "arrived" => state.set_count(49, "arrived")
      else => state.set_tally(60, 50, 1)
    }

    state.records.put((subject, "2"), record(:died, 1))
  })

  expect broken == unless_right(loser == subject)
}

test "found fish are taken back first" {
  var before = with_shortfall()
  before.set_found(4)
  (sent, count, found, is_right) = each(
    (57, 40, 1, true),
    (57, 43, 4, false),
    (57, 40, 4, false),
    (54, 42, 0, true),
    (54, 43, 1, false),
    (54, 40, 0, false),
    (105, 0, 9, true),
    (105, 0, 4, false),
    (60, 40, 0, false),
  )

  broken = broken_rule(before, "nils", state => {
    state.set_tally(sent, 50, 0)
    state.set_count(count)
    state.set_found(found)
    recorded = count + sent - 100
    kind: RecordKind = if recorded > 0 { :found } else { :found_in_error }
    state.records.put(("smolt", "2"), record(kind, recorded.abs()))
  })

  expect broken == if is_right { "" } else { "found fish are taken back first" }
}

test "only the administrator stocks a pen at sea" {
  var before = with_fish()
  (user, is_at_sea) = (each("admin", "nils"), each(false, true))
  if is_at_sea {
    before.sites.put("north", Site { fjord: "long-fjord", limit_kg: 1000 })
  }

  broken = broken_rule(before, user, state => {
    state.batches.put("new", Batch { site: "north", pen: "north-2", fish: fish(5, 100, []) })
    state.records.put(("new", "1"), record(:stocked, 5))
  })

  expect broken
    == if is_at_sea and user == "nils" { "only the administrator stocks a pen at sea" } else { "" }
}
