// Each batch's and each transfer's own books. The company's total alone would let fish go from one
// pen to another with no transfer.
part of rules

fn rules_on_books(before: State, after: State, edit tx: Tx) {
  State { sites, batches, transfers, .. } = after
  is_admin = tx.role >= access.admin_role

  books_add_up = ledger.all_add_up(before, after)
  kept_books_add_up = tx.keeps_rule("each batch's and transfer's books add up", books_add_up)
  proved require kept_books_add_up

  found_go_first = transfers.all_changes(before.transfers, (_, was, now) => {
    ledger.takes_back_found(before, after, was else return true, now else return true)
  })

  kept_found_go_first = tx.keeps_rule("found fish are taken back first", found_go_first)
  proved require kept_found_go_first

  by_transfer = batches.all_changes(before.batches, (id, was, now) => {
    batch = now else return true
    is_on_land = sites.get(batch.site) is some(site) and site.fjord is none
    was is not none
      or is_on_land
      or is_admin
      or ledger.transferred(before, after, id) == batch.fish.count
  })

  kept_by_transfer = tx.keeps_rule("only the administrator stocks a pen at sea", by_transfer)
  proved require kept_by_transfer
}
