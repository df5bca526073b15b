import ../fixtures/basics { date }
import ../stock { Harvest, PositiveCount }

fn State.set_added(edit self, source: Size, destination: Size) {
  @edit_move(move => {
    if edit move.stage is :received(delivery) {
      delivery.added_to_plans = AddedToPlans { source, destination }
    }
  })
}

fn State.plan_smolt(edit self, count: PositiveCount) {
  @edit_batch("smolt", batch => { batch.fish.harvests = [Harvest { on: date(30), count }] })
}

test "a weight changes only by a recorded sample" {
  (is_recorded, day) = (each(false, true), each(0, 1))
  broken = broken_rule(with_fish(), "nils", state => {
    state.edit_batch("smolt", batch => {
      batch.fish.average_g = 90
      batch.fish.weighed_on = date(day)
    })

    if is_recorded { state.records.put(("smolt", "2"), record(:weighed, 100)) }
  })

  expect broken
    == if is_recorded and day == 0 { "" } else { "a weight changes only by a recorded sample" }
}

test "only a planner revises a harvest plan" {
  var before = with_fish_in_transit()
  before.receive(60)
  (user, change) = (each("paul", "nils"), each(0..4))
  broken = broken_rule(before, user, state => {
    state.edit_batch("arrived", batch => match change {
      0 => batch.fish.harvests = []
      1 => batch.fish.harvests[1].on = date(11)
      2 => batch.fish.harvests[0].count += 1
      else => batch.fish.harvests.push(Harvest { on: date(30), count: 1 })
    })
  })

  expect broken == if user == "paul" { "" } else { "only a planner revises a harvest plan" }
}

test "fish that never came leave the plan" {
  var before = with_fish_in_transit()
  before.receive(70)
  (last, first) = (each(41..=45), each(22, 25))
  broken = broken_rule(before, "nils", state => {
    state.set_tally(60, 67, 0)
    state.edit_batch("arrived", batch => {
      batch.fish.count = 67
      batch.fish.harvests[0].count = last
      batch.fish.harvests[1].count = first
    })
  })

  expect broken
    == if (last, first) == (42, 25) { "" } else { "fish that never came leave the plan" }
}

test "a recount keeps count of the fish that it adds to a plan, or takes back" {
  var before = with_shortfall()
  before.plan_smolt(40)
  before.set_added(5, 0)
  (sent, right_plan, right_added) = each((57, 43, 8), (63, 37, 2), (68, 35, 0))
  mistake = each(0..4)
  broken = broken_rule(before, "nils", state => {
    state.set_tally(sent, 50, 0)
    state.set_count(100 - sent)
    state.plan_smolt(if mistake == 1 { 40 } else { right_plan })
    state.set_added(if mistake == 2 { 5 } else { right_added }, if mistake == 3 { 1 } else { 0 })
  })

  expect broken == if mistake == 0 { "" } else { "fish that never came leave the plan" }
}

test "fish that die don't leave the last harvest" {
  var before = with_fish_in_transit()
  before.receive(70)
  broken = broken_rule(before, "nils", state => {
    state.records.put(("arrived", "2"), record(:died, 3))
    state.edit_batch("arrived", batch => {
      batch.fish.count = 67
      batch.fish.harvests[0].count = 42
    })
  })

  expect broken == "only a planner revises a harvest plan"
}

test "room is given out one change at a time" {
  rule = "room is given out one change at a time"
  var proposed = with_transfer(:proposed)
  twin = proposed.transfers.get("move") else panic("it's there")
  proposed.transfers.put("twin", twin)
  both_approved = broken_rule(proposed, "nils", state => {
    for id in ["move", "twin"] {
      state.transfers.put(id, Transfer { ..twin, stage: :approved })
    }
  })

  expect both_approved == rule

  var approved = with_transfer(:approved)
  approved.transfers.put("twin", Transfer { ..twin, stage: :approved })
  both_postponed = broken_rule(approved, "nils", state => {
    for id in ["move", "twin"] { state.postpone(7, id: id) }
  })

  expect both_postponed == rule

  both_replanned = broken_rule(with_shortfall(), "paul", state => {
    for id in ["smolt", "arrived"] {
      state.edit_batch(id, batch => { batch.fish.harvests = [Harvest { on: date(30), count: 50 }] })
    }
  })

  expect both_replanned == rule
}
