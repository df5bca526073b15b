// What an ordinary transfer has to pass when it's approved or sent, or postponed once approved.
part of state

fn rules_on_ordinary(before: State, after: State, edit tx: Tx) {
  today = time.date(tx.now)

  is_safe = all_taking_room(before, after, (id, was, transfer) => {
    needs_clearance = is_going_ahead(was, transfer)
    (not needs_clearance or is_cleared(before, transfer, today))
      and fits(before, id, transfer, today)
  })

  kept_is_safe = tx.keeps_rule("an ordinary transfer is cleared and fits", is_safe)
  proved require kept_is_safe

  true_to_weight = all_taking_room(before, after, (_, _, transfer) => {
    is_true_to_weight(before, transfer, today)
  })

  kept_true_to_weight = tx.keeps_rule("an ordinary transfer is true to weight", true_to_weight)
  proved require kept_true_to_weight

  unharvested = all_taking_room(before, after, (id, _, transfer) => {
    move = transfer.stay(today).as_leaving()
    outlasts_harvests(before, id, transfer.batch, move, today)
  })

  kept_unharvested = tx.keeps_rule("no fish are harvested before their move", unharvested)
  proved require kept_unharvested
}

// Whether each ordinary transfer that takes room in this change passes. `passes` is given its id,
// what it was and what it is now.
fn all_taking_room(
  before: State,
  after: State,
  passes: fn(Str, Transfer?, Transfer) -> Bool,
) -> Bool {
  after.transfers.all_changes(before.transfers, (id, was, now) => {
    transfer = now else return true
    transfer.emergency is not none or not takes_room(was, transfer) or passes(id, was, transfer)
  })
}

fn is_cleared(state: State, transfer: Transfer, today: Date) -> Bool {
  state.pens.get(transfer.from_pen)?.clearance is some(clearance)
    and not clearance.has_lapsed
    and today <= clearance.valid_through
}

fn fits(state: State, id: Str, transfer: Transfer, today: Date) -> Bool {
  claim if result and state.is_valid() {
    fit.fits(state, Newcomers.of_transfer(id, transfer, today))
  }

  transfer.stay(today).unplanned() == 0
    and assessment.breaches_of_transfer(state, id, transfer, today).is_empty()
}

// Whether the fish are projected at 80% or more of what their batch weighs, or 95% if they leave
// less than a quarter of it behind. That's on the day of the move, or today if they're late.
fn is_true_to_weight(state: State, transfer: Transfer, today: Date) -> Bool {
  source = state.batches.get(transfer.batch) else return false
  day = max(transfer.fish.weighed_on.day_number(), today.day_number())
  batch_g = stay.known_grams_on(source.fish, state.growth_tables.get(source.site), day)
  projected_g = stay.known_grams_on(transfer.fish, state.growth_tables.get(transfer.to_site), day)
  if (source.fish.count - transfer.count()) * 4 < source.fish.count {
    projected_g * 20 >= batch_g * 19
  } else {
    projected_g * 5 >= batch_g * 4
  }
}

// Whether, on every day up to the transfer's `move`, the batch's plan leaves the fish that are
// still to go by it and by the approved transfers, as far as the batch has them.
pub fn outlasts_harvests(state: State, id: Str, batch: Str, move: Leaving, today: Date) -> Bool {
  source = Stay.of_batch(state.batches.get(batch) else return false, today)
  approved = site_fish.leaving_from(state, batch, :transfer(id), none, today)
  every day in today.day_number()..=move.day {
    waiting = approved.sum(other => if other.day >= day { Int(other.count) } else { 0 })
    source.count_on(day) >= min(move.count + waiting, source.fish.count)
  }
}
