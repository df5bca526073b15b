// When fish may leave, and what they become when they arrive.
part of rules

fn rules_on_shipping(before: State, after: State, edit tx: Tx) {
  State { batches, transfers, .. } = after
  today = time.date(tx.now)

  leave_in_time = transfers.all_changes(before.transfers, (_, was, now) => {
    transfer = now else return true
    was?.stage is not some(:approved)
      or transfer.stage is not :in_transit(_)
      or transfer.fish.weighed_on <= today
  })

  kept_leave_in_time = tx.keeps_rule("no fish leave before the day of their move", leave_in_time)
  proved require kept_leave_in_time

  as_approved = transfers.all_changes(before.transfers, (_, was, now) => {
    transfer = now else return true
    :received(delivery) = transfer.stage else return true
    if was?.stage is some(:received(_)) { return true }
    not before.batches.has(delivery.batch)
      and batches.get(delivery.batch) is some(batch)
      and batch_rules.is_as_approved(batch, transfer, delivery.tally.sent, today)
  })

  kept_as_approved = tx.keeps_rule("fish arrive as they were approved", as_approved)
  proved require kept_as_approved
}
