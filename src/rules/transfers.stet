// What every transfer has to do: keep its terms, go in order, and be signed by the right people.
part of rules

fn rules_on_transfers(before: State, after: State, edit tx: Tx) {
  State { transfers, .. } = after

  in_order = transfers.all_changes(before.transfers, (_, was, now) => {
    now is some(transfer) and transfer_rules.goes_in_order(was, transfer)
  })

  kept_in_order = tx.keeps_rule("a transfer keeps its terms and goes in order", in_order)
  proved require kept_in_order

  true_to_life = transfers.all_changes(before.transfers, (_, was, now) => {
    was is not none or transfer_rules.names_its_ends(before, now else return true)
  })

  kept_true_to_life = tx.keeps_rule("a proposal is true to its batch and its pens", true_to_life)
  proved require kept_true_to_life

  own_signatures = transfers.all_changes(before.transfers, (_, was, now) => {
    transfer_rules.is_signed_only_by(tx.user_id, was, now else return true)
  })

  kept_own_signatures = tx.keeps_rule("nobody signs for someone else", own_signatures)
  proved require kept_own_signatures

  fully_signed = transfers.all_changes(before.transfers, (_, was, now) => {
    transfer = now else return true
    not transfer_rules.is_being_approved(was, transfer)
      or transfer_rules.has_its_signers(before, transfer)
  })

  kept_fully_signed = tx.keeps_rule("an approval has the signatures it needs", fully_signed)
  proved require kept_fully_signed
}
