import ../fixtures/basics { date, fast_tables }
import ../stock { Harvest }
import ../transfers { Stage }

test "an ordinary transfer is cleared and fits" {
  var before = with_transfer(:proposed)
  if each(false, true) {
    before.note_arrival("north-1")
  } else {
    before.pens.put("north-2", Pen { site: "north", limit_kg: 5 })
  }

  expect broken_by_approving(before) == "an ordinary transfer is cleared and fits"
}

test "an ordinary transfer is true to weight, when it's approved and when it's sent" {
  (is_sent, batch_g) = (each(false, true), each(1, 125, 126))
  var before = with_transfer(if is_sent { :approved } else { :proposed })
  before.edit_batch("smolt", batch => { batch.fish.average_g = batch_g })
  broken = if is_sent { broken_by_sending(before, 60, 40) } else { broken_by_approving(before) }
  expect broken == if batch_g <= 125 { "" } else { "an ordinary transfer is true to weight" }
}

test "more than three quarters of a batch has less of a margin, by the count that's sent" {
  (sent, batch_g) = (each(none, some(59), some(60)), each(105, 106))
  var before = with_transfer(if sent is none { :proposed } else { :approved })
  before.set_count(79)
  before.edit_batch("smolt", batch => { batch.fish.average_g = batch_g })
  broken = if sent is some(count) {
    broken_by_sending(before, count, 79 - count)
  } else {
    broken_by_approving(before)
  }

  expect broken
    == if batch_g == 105 or sent == 59 { "" } else { "an ordinary transfer is true to weight" }
}

test "late fish are true to today's weight, by the tables at each end" {
  (days_late, grows_at_north) = (each(2, 3), each(false, true))
  var before = with_transfer(:approved)
  before.growth_tables.put("hatchery", fast_tables())
  if grows_at_north { before.growth_tables.put("north", fast_tables()) }
  before.edit_move(move => { move.fish.weighed_on = date(-days_late) })
  before.edit_batch("smolt", batch => {
    batch.site = "hatchery"
    batch.fish.weighed_on = date(-days_late)
  })

  // The batch weighs 121 g after two days, and 134 g after three.
  expect broken_by_sending(before, 60, 40)
    == if days_late == 2 or grows_at_north { "" } else { "an ordinary transfer is true to weight" }
}

test "a postponed approval has to fit and be true to weight, but needs no clearance" {
  stage = each(Stage.proposed, Stage.approved)
  var before = with_transfer(stage)
  before.note_arrival("north-1")
  before.pens.put("north-2", Pen { site: "north", limit_kg: 6 })
  (average_g, rule) = each(
    (79, "an ordinary transfer is true to weight"),
    (80, ""),
    (100, ""),
    (101, "an ordinary transfer is cleared and fits"),
  )

  expect broken_rule(before, "nils", state => state.postpone(7, average_g))
    == if stage is :approved { rule } else { "" }
}

test "no fish are harvested before their move, when it's approved or postponed" {
  // The harvest on day 3 leaves 70 fish, and the move takes 60.
  var before = with_transfer(:approved)
  before.edit_batch("smolt", batch => {
    batch.fish.harvests = [Harvest { on: date(3), count: 30 }]
  })

  (move_day, other_day, other_count) = (each(3, 4), each(3, 4), each(10, 11))
  var other = before.transfers.get("move") else panic("it's there")
  other.fish.count = other_count
  before.transfers.put("other", other)
  before.postpone(other_day, id: "other")

  broken = if each(false, true) {
    broken_rule(before, "nils", state => state.postpone(move_day))
  } else {
    before.postpone(move_day)
    before.edit_move(move => { move.stage = :proposed })
    broken_by_approving(before)
  }

  is_short = (move_day, other_day, other_count) == (4, 4, 11)
  expect broken == if is_short { "no fish are harvested before their move" } else { "" }
}
