import ../assessment { Assessment }
import ../farm { Damage }
import ../transfers { Cancellation, Departure, Signatures, Stage }

fn State.set_damage(edit self, note: Note?) {
  damage = note.map(text => Damage { note: text, by: "nils", at: Moment.epoch() })
  expect @pens.update("north-1", pen => { pen.damage = damage })
}

test "an emergency leaves a damaged pen, with a veterinarian's signature" {
  var before = with_transfer(:proposed)
  before.note_arrival("north-1")
  before.edit_move(move => {
    move.emergency = "Torn net"
    move.waived = Assessment { obstacles: [:no_clearance], breaches: [] }
    move.signatures = Signatures { veterinarian: signature("vera") }
  })

  expect broken_by_approving(before) == "an emergency leaves a damaged pen"
  before.set_damage("Torn net")
  expect broken_by_approving(before) == ""
  before.staff.remove("vera")
  expect broken_by_approving(before) == "an approval has the signatures it needs"
}

test "an emergency saves what it overrides, when it's approved and when it's sent" {
  is_sent = each(false, true)
  var before = with_transfer(if is_sent { :approved } else { :proposed })
  before.note_arrival("north-1")
  before.edit_move(move => { move.emergency = "Torn net" })
  before.set_damage("Torn net")
  before.growth_tables.remove("north")

  var waived = Assessment { obstacles: [:no_clearance], breaches: [:no_growth_tables] }
  mistake = each(0..3)
  if mistake == 1 { waived.obstacles.clear() }
  if mistake == 2 { waived.breaches.clear() }
  broken = broken_rule(before, "nils", state => if is_sent {
    state.set_count(40)
    departure = Departure { count: 60, by: "nils", at: Moment.epoch(), waived }
    state.edit_move(move => { move.stage = :in_transit(departure) })
  } else {
    state.edit_move(move => {
      move.waived = waived
      move.stage = :approved
    })
  })

  expect broken == if mistake == 0 { "" } else { "an emergency saves what it overrides" }
}

test "no emergency outlasts a repair" {
  var before = with_transfer(each(Stage.proposed, Stage.approved))
  before.edit_move(move => { move.emergency = "Torn net" })
  (was_damaged, is_damaged, cancels) = (each(false, true), each(false, true), each(false, true))
  if was_damaged { before.set_damage("Torn net") }
  broken = broken_rule(before, "nils", state => {
    state.set_damage(if is_damaged { "Storm" } else { none })
    cancellation = Cancellation { reason: "pen repaired", by: "nils", at: Moment.epoch() }
    if cancels {
      state.edit_move(move => { move.stage = :canceled(cancellation) })
    }
  })

  expect broken
    == if cancels or was_damaged == is_damaged { "" } else { "no emergency outlasts a repair" }
}

test "no emergency is approved or sent after its last day" {
  (is_sent, age) = (each(false, true), each(72h, 72h + 1s))
  var before = with_transfer(if is_sent { :approved } else { :proposed })
  before.set_damage("Torn net")
  nothing = Assessment { obstacles: [], breaches: [] }
  before.edit_move(move => {
    move.emergency = "Torn net"
    move.proposed_at = Moment.epoch() - age
    move.waived = nothing
  })

  broken = broken_rule(before, "nils", state => if is_sent {
    state.set_count(40)
    departure = Departure { count: 60, by: "nils", at: Moment.epoch(), waived: nothing }
    state.edit_move(move => { move.stage = :in_transit(departure) })
  } else {
    state.edit_move(move => { move.stage = :approved })
  })

  expect broken == if age == 72h { "" } else { "no emergency goes ahead after its last day" }
}
