// Batches, their records, and the clearances of their pens.
part of state

fn rules_on_stock(before: State, after: State, edit tx: Tx) {
  State { pens, batches, records, transfers, .. } = after
  job = before.staff.get(tx.user_id)?.job

  batches_stay = batches.all_changes(before.batches, (_, was, now) => {
    batch = now else return false
    earlier = was else return true
    (batch.site, batch.pen, batch.fish.year_class)
      == (earlier.site, earlier.pen, earlier.fish.year_class)
  })

  kept_batches_stay = tx.keeps_rule("a batch keeps its pen and its year class", batches_stay)
  proved require kept_batches_stay

  fish_add_up = batches.total_change(before.batches, batch => batch.fish.count)
      + transfers.total_change(before.transfers, transfer => transfer.fish_between_pens())
    == records.total_change(before.records, record => record.change_in_fish())
  kept_fish_add_up = tx.keeps_rule("no fish appears or vanishes without a record", fish_add_up)
  proved require kept_fish_add_up

  records_stay = records.all_old_rows(before.records, _ => false)
  kept_records_stay = tx.keeps_rule("a record is never edited or removed", records_stay)
  proved require kept_records_stay

  clearances_lapse = batches.all_changes(before.batches, (_, old_batch, new_batch) => {
    batch = new_batch else return true
    had = if old_batch is some(was) and was.pen == batch.pen { was.fish.count } else { 0 }
    batch.fish.count <= had
      or (pens.get(batch.pen) is some(pen) and not has_standing(pen.clearance))
  })

  kept_clearances_lapse = tx.keeps_rule("a clearance lapses when new fish join", clearances_lapse)
  proved require kept_clearances_lapse

  only_vets_clear = pens.all_new_values(
    before.pens,
    pen => pen.clearance,
    clearance => { not has_standing(clearance) or job == :veterinarian },
  )

  kept_only_vets_clear = tx.keeps_rule("only a veterinarian clears a pen", only_vets_clear)
  proved require kept_only_vets_clear
}

fn has_standing(clearance: Clearance?) -> Bool { clearance is some(given) and not given.has_lapsed }
