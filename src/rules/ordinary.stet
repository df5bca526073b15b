// What an ordinary transfer has to pass when it's approved or sent, or postponed once approved.
part of rules

fn rules_on_ordinary(before: State, after: State, edit tx: Tx) {
  today = time.date(tx.now)

  is_safe = all_taking_room(before, after, (id, was, transfer) => {
    needs_clearance = transfer_rules.is_going_ahead(was, transfer)
    (not needs_clearance or transfer_rules.is_cleared(before, transfer, today))
      and transfer_rules.fits(before, id, transfer, today)
  })

  kept_is_safe = tx.keeps_rule("an ordinary transfer is cleared and fits", is_safe)
  proved require kept_is_safe

  true_to_weight = all_taking_room(before, after, (_, _, transfer) => {
    transfer_rules.is_true_to_weight(before, transfer, today)
  })

  kept_true_to_weight = tx.keeps_rule("an ordinary transfer is true to weight", true_to_weight)
  proved require kept_true_to_weight

  unharvested = all_taking_room(before, after, (id, _, transfer) => {
    move = transfer.stay(today).as_leaving()
    transfer_rules.outlasts_harvests(before, id, transfer.batch, move, today)
  })

  kept_unharvested = tx.keeps_rule("no fish are harvested before their move", unharvested)
  proved require kept_unharvested
}

// Whether each ordinary transfer that takes room in this change passes. `passes` is given its id,
// what it was and what it is now.
fn all_taking_room(
  before: State,
  after: State,
  passes: fn(Str, Transfer?, Transfer) -> Bool,
) -> Bool {
  after.transfers.all_changes(before.transfers, (id, was, now) => {
    transfer = now else return true
    transfer.emergency is not none
      or not transfer_rules.takes_room(was, transfer)
      or passes(id, was, transfer)
  })
}
