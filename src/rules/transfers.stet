// What every transfer has to do: keep its terms, go in order, and be signed by the right people.
part of state

fn rules_on_transfers(before: State, after: State, edit tx: Tx) {
  State { transfers, .. } = after

  in_order = transfers.all_changes(before.transfers, (_, was, now) => {
    now is some(transfer) and goes_in_order(was, transfer)
  })

  kept_in_order = tx.keeps_rule("a transfer keeps its terms and goes in order", in_order)
  proved require kept_in_order

  true_to_life = transfers.all_changes(before.transfers, (_, was, now) => {
    was is not none or names_its_ends(before, now else return true)
  })

  kept_true_to_life = tx.keeps_rule("a proposal is true to its batch and its pens", true_to_life)
  proved require kept_true_to_life

  own_signatures = transfers.all_changes(before.transfers, (_, was, now) => {
    is_signed_only_by(tx.user_id, was, now else return true)
  })

  kept_own_signatures = tx.keeps_rule("nobody signs for someone else", own_signatures)
  proved require kept_own_signatures

  fully_signed = transfers.all_changes(before.transfers, (_, was, now) => {
    transfer = now else return true
    not is_being_approved(was, transfer) or has_its_signers(before, transfer)
  })

  kept_fully_signed = tx.keeps_rule("an approval has the signatures it needs", fully_signed)
  proved require kept_fully_signed
}

// What was signed for stays as it was proposed, unless it's postponed, and no stage is skipped or
// undone.
fn goes_in_order(was: Transfer?, now: Transfer) -> Bool {
  before = was else return now.stage is :proposed and now.postponements.is_empty()
  if is_being_postponed(was, now) { return keeps_all_but_days_and_weight(before, now) }

  unchanged = if before.stage is :proposed {
    Transfer { ..before, signatures: now.signatures, waived: now.waived, stage: now.stage }
  } else {
    Transfer { ..before, stage: now.stage }
  }

  now == unchanged and match (before.stage, now.stage) {
    (:proposed, :proposed | :approved | :canceled(_)) => true
    (:approved, :canceled(_)) => true
    (:approved, :in_transit(departure)) => departure.count <= now.fish.count
    (:in_transit(departure), :received(delivery)) => delivery.tally.sent == departure.count
      and delivery.added_to_plans is none
      and delivery.found == 0
    (:received(earlier), :received(later)) => later == Delivery {
      ..earlier,
      tally: later.tally,
      added_to_plans: later.added_to_plans,
      found: later.found,
    }
    _ => now == before
  }
}

fn keeps_all_but_days_and_weight(was: Transfer, now: Transfer) -> Bool {
  (planned, put_off) = (was.fish, now.fish)
  now == Transfer { ..was, fish: put_off, postponements: now.postponements }
    and (put_off.count, put_off.year_class) == (planned.count, planned.year_class)
    and put_off.harvests.size == planned.harvests.size
    and every at, harvest in put_off.harvests {
      harvest.count == planned.harvests[at].count
        and time.days_between(put_off.weighed_on, harvest.on)
          == time.days_between(planned.weighed_on, planned.harvests[at].on)
    }
}

// The other rules go by these fields. With the wrong `from_pen`, a transfer could borrow another
// pen's clearance or its damage.
fn names_its_ends(state: State, transfer: Transfer) -> Bool {
  source = state.batches.get(transfer.batch) else return false
  transfer.from_site == source.site
    and transfer.from_pen == source.pen
    and transfer.fish.year_class == source.fish.year_class
    and state.pens.get(transfer.to_pen)?.site == transfer.to_site
}

fn is_signed_only_by(user_id: Str, was: Transfer?, now: Transfer) -> Bool {
  is_own_or_old(user_id, was?.signatures.veterinarian, now.signatures.veterinarian)
    and is_own_or_old(user_id, was?.signatures.planner, now.signatures.planner)
    and is_own_or_old(user_id, was?.signatures.receiving_manager, now.signatures.receiving_manager)
}

fn is_own_or_old(user_id: Str, was: Signature?, now: Signature?) -> Bool {
  signature = now else return true
  signature.by == user_id or was == now
}

fn has_its_signers(state: State, transfer: Transfer) -> Bool {
  vet = transfer.signatures.veterinarian else return false
  if transfer.emergency is not none { return has_job(state, vet.by, :veterinarian) }

  planner = transfer.signatures.planner else return false
  manager = transfer.signatures.receiving_manager else return false
  vet.by != planner.by
    and vet.by != manager.by
    and planner.by != manager.by
    and has_job(state, vet.by, :veterinarian)
    and has_job(state, planner.by, :planner)
    and has_job(state, manager.by, :site_manager)
    and state.staff.get(manager.by) is some(person)
    and person.sites.has(transfer.to_site)
}

fn has_job(state: State, user_id: Str, job: Job) -> Bool { state.staff.get(user_id)?.job == job }
