// The rules that every change to the stored data has to follow. Some look like the routes' own
// checks, and are kept apart on purpose, so that a slip in one of those can't excuse itself.
part of state

pub State is saved_state.Stored {
  keeps_members = true

  // This runs after every change, whichever route made it. If a rule is broken, nothing is saved.
  fn rules(before: State, after: State, edit tx: Tx) {
    // A new table won't compile until it's listed here.
    State {
      staff: _,
      fjords: _,
      sites: _,
      growth_tables: _,
      pens: _,
      batches: _,
      records: _,
      transfers: _,
    } = after

    // The log names the first rule that's broken.
    rules_on_setting_up(before, after, edit tx)
    rules_on_stock(before, after, edit tx)
    rules_on_transfers(before, after, edit tx)
    rules_on_ordinary(before, after, edit tx)
    rules_on_emergencies(before, after, edit tx)
    rules_on_shipping(before, after, edit tx)
    rules_on_postponing(before, after, edit tx)
    rules_on_books(before, after, edit tx)
    rules_on_projected_growth(before, after, edit tx)

    // This is only proved, since testing it would read every row.
    if not tx.skips_proof {
      proved require if before.is_valid() { after.is_valid() }
    }
  }
}

// ## What a change does to a transfer. `was` is none if it's new.

fn is_being_approved(was: Transfer?, now: Transfer) -> Bool {
  now.stage is :approved and was?.stage != :approved
}

fn is_being_postponed(was: Transfer?, now: Transfer) -> Bool {
  was is some(before) and now.postponements.size > before.postponements.size
}

// Whether it's being approved, or its fish are leaving their pen.
fn is_going_ahead(was: Transfer?, now: Transfer) -> Bool {
  now.stage is :approved | :in_transit(_) and was?.stage != now.stage
}

// Whether it's going ahead, or its approval is being carried over to new days and a new weight.
fn takes_room(was: Transfer?, now: Transfer) -> Bool {
  is_going_ahead(was, now) or (now.stage is :approved and is_being_postponed(was, now))
}
