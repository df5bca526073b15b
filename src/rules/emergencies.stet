// When an emergency may go ahead, and what it has to save.
part of state

// An emergency may go ahead for this many days after the one that it's proposed on. The code that
// this rule checks has a constant of its own.
const term_days = 3

fn rules_on_emergencies(before: State, after: State, edit tx: Tx) {
  State { pens, .. } = after
  today = time.date(tx.now)

  only_if_damaged = all_going_ahead(before, after, (_, emergency) => {
    before.pens.get(emergency.from_pen)?.damage is not none
  })

  kept_only_if_damaged = tx.keeps_rule("an emergency leaves a damaged pen", only_if_damaged)
  proved require kept_only_if_damaged

  // So an emergency is only ever used for the damage that it was proposed for.
  ends_with_damage = pens.all_changes(before.pens, (id, was, now) => {
    (was?.damage is none) == (now?.damage is none) or has_no_emergency(after, id)
  })

  kept_ends_with_damage = tx.keeps_rule("no emergency outlasts a repair", ends_with_damage)
  proved require kept_ends_with_damage

  is_recent = all_going_ahead(before, after, (_, emergency) => {
    today.day_number() <= time.date(emergency.proposed_at).day_number() + term_days
  })

  kept_is_recent = tx.keeps_rule("no emergency goes ahead after its last day", is_recent)
  proved require kept_is_recent

  on_record = all_going_ahead(before, after, (id, emergency) => {
    saves_what_it_overrides(before, id, emergency, today)
  })

  kept_on_record = tx.keeps_rule("an emergency saves what it overrides", on_record)
  proved require kept_on_record
}

// Whether each emergency that's approved or sent in this change passes.
fn all_going_ahead(before: State, after: State, passes: fn(Str, Transfer) -> Bool) -> Bool {
  after.transfers.all_changes(before.transfers, (id, was, now) => {
    transfer = now else return true
    transfer.emergency is none or not is_going_ahead(was, transfer) or passes(id, transfer)
  })
}

// Whether there's no emergency from the pen that could still be signed or sent.
fn has_no_emergency(state: State, pen: Str) -> Bool {
  claim if result {
    every id: Text {
      if state.transfers.row(id) is some(transfer) and transfer.from_pen == pen {
        transfer.emergency is none or transfer.stage is not :proposed | :approved
      }
    }
  }

  state.transfers.count_by(it => it.emergencies_from, pen) == 0
}

// Whether an emergency that's going ahead has saved all that stands in its way.
fn saves_what_it_overrides(state: State, id: Str, transfer: Transfer, today: Date) -> Bool {
  waived = if transfer.stage is :in_transit(departure) { departure.waived } else { transfer.waived }
  waived == assessment.assess(state, id, transfer, today)
}
