import ../fixtures/basics { date }
import ../transfers { Signatures, Stage }

test "a transfer keeps its terms and goes in order" {
  rule = "a transfer keeps its terms and goes in order"
  (proposed, approved) = (with_transfer(:proposed), with_transfer(:approved))
  expect broken_by_approving(proposed) == ""
  expect broken_rule(proposed, "nils", state => state.edit_move(move => { move.fish.count = 1 }))
    == rule
  expect broken_rule(approved, "nils", state => state.edit_move(move => { move.stage = :proposed }))
    == rule
  expect broken_rule(approved, "nils", state => state.transfers.remove("move")) == rule
}

test "a proposal is true to its batch and its pens" {
  before = with_transfer(:proposed)
  var proposal = before.transfers.get("move") else panic("it's there")
  proposal.signatures = Signatures {}
  expect broken_rule(before, "nils", state => state.transfers.put("new", proposal)) == ""
  match each(0..5) {
    0 => proposal.from_pen = "north-2"
    1 => proposal.from_site = "south"
    2 => proposal.to_site = "south"
    3 => proposal.batch = "nothing"
    else => proposal.fish.year_class = 2026
  }

  expect broken_rule(before, "nils", state => state.transfers.put("new", proposal))
    == "a proposal is true to its batch and its pens"
}

test "nobody signs for someone else" {
  job = each(Job.all)
  broken = broken_rule(with_transfer(:proposed), "nils", state => {
    state.edit_move(move => move.signatures.set(job, signature("hanna")))
  })

  expect broken == "nobody signs for someone else"
}

test "an approval has the signatures it needs" {
  var before = with_transfer(:proposed)
  match each(0..4) {
    0 => before.edit_move(move => { move.signatures.planner = none })
    1 => before.edit_move(move => { move.signatures.planner = signature("vera") })
    2 => before.staff.remove("vera")
    else => before.staff.put("nils", Person { name: "nils", job: :site_manager, sites: ["south"] })
  }

  expect broken_by_approving(before) == "an approval has the signatures it needs"
}

test "only approved fish from a cleared pen are sent, and they leave their batch" {
  var approved = with_transfer(:approved)
  out_of_order = "a transfer keeps its terms and goes in order"
  expect broken_by_sending(approved, 60, 40) == ""
  expect broken_by_sending(approved, 60, 41) == "no fish appears or vanishes without a record"
  expect broken_by_sending(approved, 61, 39) == out_of_order
  expect broken_by_sending(with_transfer(:proposed), 60, 40) == out_of_order
  approved.note_arrival("north-1")
  expect broken_by_sending(approved, 60, 40) == "an ordinary transfer is cleared and fits"
}

test "a postponement changes only the days and the weight" {
  (before, mistake) = (with_transfer(each(Stage.proposed, Stage.approved)), each(0..11))
  broken = broken_rule(before, "nils", state => {
    state.postpone(7, average_g: 110)
    state.edit_move(move => match mistake {
      0 => {}
      1 => move.batch = "others"
      2 => move.to_pen = "north-1"
      3 => move.fish.count = 59
      4 => move.fish.year_class = 2026
      5 => move.fish.harvests = []
      6 => move.fish.harvests[0].count = 61
      7 => move.fish.harvests[0].on = date(8)
      8 => move.signatures.planner = none
      9 => move.stage = if move.stage is :approved { :proposed } else { :approved }
      else => move.postponements = []
    })
  })

  expect broken == if mistake == 0 { "" } else { "a transfer keeps its terms and goes in order" }
}

test "a new transfer hasn't been postponed" {
  var before = with_transfer(:proposed)
  before.postpone(7)
  move = before.transfers.get("move") else panic("it's there")
  proposal = Transfer { ..move, signatures: Signatures {} }
  expect broken_rule(before, "nils", state => state.transfers.put("new", proposal))
    == "a transfer keeps its terms and goes in order"
}

test "no fish have been found when a transfer arrives" {
  broken = broken_rule(with_fish_in_transit(), "nils", state => {
    state.receive(60)
    state.set_found(1)
  })

  expect broken == "a transfer keeps its terms and goes in order"
}
