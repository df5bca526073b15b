// Which transfers may be put off, and the record that's kept of it.
part of rules

fn rules_on_postponing(before: State, after: State, edit tx: Tx) {
  State { transfers, .. } = after

  all_stay = transfers.all_changes(before.transfers, (_, was, now) => {
    transfer_rules.keeps_its_postponements(was else return true, now else return false)
  })

  kept_all_stay = tx.keeps_rule("a postponement is never edited or removed", all_stay)
  proved require kept_all_stay

  on_record = transfers.all_changes(before.transfers, (_, was, now) => {
    (earlier, later) = (was else return true, now else return true)
    not transfer_rules.is_being_postponed(was, later)
      or transfer_rules.records_its_postponement(tx.user_id, tx.now, earlier, later)
  })

  kept_on_record = tx.keeps_rule("a postponement says what happened", on_record)
  proved require kept_on_record

  today = time.date(tx.now)
  in_time = transfers.all_changes(before.transfers, (_, was, now) => {
    (earlier, later) = (was else return true, now else return true)
    not transfer_rules.is_being_postponed(was, later)
      or transfer_rules.may_be_postponed_to(later.fish.weighed_on, earlier, today)
  })

  kept_in_time = tx.keeps_rule("only a waiting transfer is put off, by up to 60 days", in_time)
  proved require kept_in_time
}
