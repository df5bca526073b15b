// When fish may leave, and what they become when they arrive.
part of state

fn rules_on_shipping(before: State, after: State, edit tx: Tx) {
  State { batches, transfers, .. } = after
  today = time.date(tx.now)

  leave_in_time = transfers.all_changes(before.transfers, (_, was, now) => {
    transfer = now else return true
    was?.stage is not some(:approved)
      or transfer.stage is not :in_transit(_)
      or transfer.fish.weighed_on <= today
  })

  kept_leave_in_time = tx.keeps_rule("no fish leave before the day of their move", leave_in_time)
  proved require kept_leave_in_time

  as_approved = transfers.all_changes(before.transfers, (_, was, now) => {
    transfer = now else return true
    :received(delivery) = transfer.stage else return true
    if was?.stage is some(:received(_)) { return true }
    not before.batches.has(delivery.batch)
      and batches.get(delivery.batch) is some(batch)
      and is_as_approved(batch, transfer, delivery.tally.sent, today)
  })

  kept_as_approved = tx.keeps_rule("fish arrive as they were approved", as_approved)
  proved require kept_as_approved
}

// The count may differ from what was approved, since an arrival records what has happened.
fn is_as_approved(batch: Batch, transfer: Transfer, sent: Count, today: Date) -> Bool {
  (fish, approved) = (batch.fish, Fish { ..transfer.fish, count: sent })
  batch.site == transfer.to_site
    and batch.pen == transfer.to_pen
    and fish.year_class == approved.year_class
    and fish.average_g == approved.average_g
    and fish.weighed_on == approved.weighed_on
    and follows_plan(fish, approved, today)
}
