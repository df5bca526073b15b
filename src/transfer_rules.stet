// What `State.rules` asks of each change to a transfer. `was` is none for a new transfer. These
// don't share the signing code's helpers, so that a slip in one of those can't excuse itself.
import time { Date }
import ./assessment
import ./fit { Newcomers }
import ./site_fish
import ./staff { Job }
import ./state { State }
import ./stay { Leaving, Stay }
import ./transfers { Delivery, Postponement, Signature, Transfer }

// What was signed for stays as it was proposed, unless it's postponed, and no stage is skipped or
// undone.
pub fn goes_in_order(was: Transfer?, now: Transfer) -> Bool {
  before = was else return now.stage is :proposed and now.postponements.is_empty()
  if is_being_postponed(was, now) { return keeps_all_but_days_and_weight(before, now) }

  unchanged = if before.stage is :proposed {
    Transfer { ..before, signatures: now.signatures, waived: now.waived, stage: now.stage }
  } else {
    Transfer { ..before, stage: now.stage }
  }

  now == unchanged and match (before.stage, now.stage) {
    (:proposed, :proposed | :approved | :canceled(_)) => true
    (:approved, :canceled(_)) => true
    (:approved, :in_transit(departure)) => departure.count <= now.fish.count
    (:in_transit(departure), :received(delivery)) => delivery.tally.sent == departure.count
      and delivery.added_to_plans is none
      and delivery.found == 0
    (:received(earlier), :received(later)) => later == Delivery {
      ..earlier,
      tally: later.tally,
      added_to_plans: later.added_to_plans,
      found: later.found,
    }
    _ => now == before
  }
}

pub fn is_being_postponed(was: Transfer?, now: Transfer) -> Bool {
  was is some(before) and now.postponements.size > before.postponements.size
}

fn keeps_all_but_days_and_weight(was: Transfer, now: Transfer) -> Bool {
  (planned, put_off) = (was.fish, now.fish)
  now == Transfer { ..was, fish: put_off, postponements: now.postponements }
    and (put_off.count, put_off.year_class) == (planned.count, planned.year_class)
    and put_off.harvests.size == planned.harvests.size
    and every at, harvest in put_off.harvests {
      harvest.count == planned.harvests[at].count
        and time.days_between(put_off.weighed_on, harvest.on)
          == time.days_between(planned.weighed_on, planned.harvests[at].on)
    }
}

// Whether the postponements that it had are all still there, in their places.
pub fn keeps_its_postponements(was: Transfer, now: Transfer) -> Bool {
  every at, earlier in was.postponements { now.postponements.get(at) == earlier }
}

// Whether there's one new postponement, which says what changed, who changed it and when.
pub fn records_its_postponement(user_id: Str, at: Moment, was: Transfer, now: Transfer) -> Bool {
  latest = now.postponements.last() else return false
  now.postponements.size == was.postponements.size + 1
    and latest == Postponement {
      from: was.fish.weighed_on,
      to: now.fish.weighed_on,
      from_average_g: was.fish.average_g,
      reason: latest.reason,
      by: user_id,
      at,
    }
}

pub fn may_be_postponed_to(move_on: Date, was: Transfer, today: Date) -> Bool {
  first_proposed = was.postponements.first()?.from else was.fish.weighed_on
  was.emergency is none
    and was.stage is :proposed | :approved
    and was.fish.weighed_on < move_on
    and today <= move_on
    and time.days_between(first_proposed, move_on) <= 60
}

// The other rules go by these fields. With the wrong `from_pen`, a transfer could borrow another
// pen's clearance or its damage.
pub fn names_its_ends(state: State, transfer: Transfer) -> Bool {
  source = state.batches.get(transfer.batch) else return false
  transfer.from_site == source.site
    and transfer.from_pen == source.pen
    and transfer.fish.year_class == source.fish.year_class
    and state.pens.get(transfer.to_pen)?.site == transfer.to_site
}

pub fn is_signed_only_by(user_id: Str, was: Transfer?, now: Transfer) -> Bool {
  is_own_or_old(user_id, was?.signatures.veterinarian, now.signatures.veterinarian)
    and is_own_or_old(user_id, was?.signatures.planner, now.signatures.planner)
    and is_own_or_old(user_id, was?.signatures.receiving_manager, now.signatures.receiving_manager)
}

fn is_own_or_old(user_id: Str, was: Signature?, now: Signature?) -> Bool {
  signature = now else return true
  signature.by == user_id or was == now
}

pub fn is_being_approved(was: Transfer?, now: Transfer) -> Bool {
  now.stage is :approved and was?.stage != :approved
}

// Whether it's being approved, or its fish are leaving their pen.
pub fn is_going_ahead(was: Transfer?, now: Transfer) -> Bool {
  now.stage is :approved | :in_transit(_) and was?.stage != now.stage
}

// Whether it's going ahead, or its approval is being carried over to new days and a new weight.
pub fn takes_room(was: Transfer?, now: Transfer) -> Bool {
  is_going_ahead(was, now) or (now.stage is :approved and is_being_postponed(was, now))
}

pub fn has_its_signers(state: State, transfer: Transfer) -> Bool {
  vet = transfer.signatures.veterinarian else return false
  if transfer.emergency is not none { return has_job(state, vet.by, :veterinarian) }

  planner = transfer.signatures.planner else return false
  manager = transfer.signatures.receiving_manager else return false
  vet.by != planner.by
    and vet.by != manager.by
    and planner.by != manager.by
    and has_job(state, vet.by, :veterinarian)
    and has_job(state, planner.by, :planner)
    and has_job(state, manager.by, :site_manager)
    and state.staff.get(manager.by) is some(person)
    and person.sites.has(transfer.to_site)
}

fn has_job(state: State, user_id: Str, job: Job) -> Bool { state.staff.get(user_id)?.job == job }

pub fn is_cleared(state: State, transfer: Transfer, today: Date) -> Bool {
  state.pens.get(transfer.from_pen)?.clearance is some(clearance)
    and not clearance.has_lapsed
    and today <= clearance.valid_through
}

// Whether the fish are projected at 80% or more of what their batch weighs, or 95% if they leave
// less than a quarter of it behind. That's on the day of the move, or today if they're late.
pub fn is_true_to_weight(state: State, transfer: Transfer, today: Date) -> Bool {
  source = state.batches.get(transfer.batch) else return false
  day = max(transfer.fish.weighed_on.day_number(), today.day_number())
  batch_g = stay.known_grams_on(source.fish, state.growth_tables.get(source.site), day)
  projected_g = stay.known_grams_on(transfer.fish, state.growth_tables.get(transfer.to_site), day)
  if (source.fish.count - transfer.count()) * 4 < source.fish.count {
    projected_g * 20 >= batch_g * 19
  } else {
    projected_g * 5 >= batch_g * 4
  }
}

// Whether, on every day up to the transfer's `move`, the batch's plan leaves the fish that are
// still to go by it and by the approved transfers, as far as the batch has them.
pub fn outlasts_harvests(state: State, id: Str, batch: Str, move: Leaving, today: Date) -> Bool {
  source = Stay.of_batch(state.batches.get(batch) else return false, today)
  approved = site_fish.leaving_from(state, batch, :transfer(id), none, today)
  every day in today.day_number()..=move.day {
    waiting = approved.sum(other => if other.day >= day { Int(other.count) } else { 0 })
    source.count_on(day) >= min(move.count + waiting, source.fish.count)
  }
}

// Whether there's no emergency from the pen that could still be signed or sent.
pub fn has_no_emergency(state: State, pen: Str) -> Bool {
  claim if result {
    every id: Text {
      if state.transfers.row(id) is some(transfer) and transfer.from_pen == pen {
        transfer.emergency is none or transfer.stage is not :proposed | :approved
      }
    }
  }

  state.transfers.count_by(it => it.emergencies_from, pen) == 0
}

// Whether an emergency that's going ahead has saved all that stands in its way.
pub fn saves_what_it_overrides(state: State, id: Str, transfer: Transfer, today: Date) -> Bool {
  waived = if transfer.stage is :in_transit(departure) { departure.waived } else { transfer.waived }
  waived == assessment.assess(state, id, transfer, today)
}

pub fn fits(state: State, id: Str, transfer: Transfer, today: Date) -> Bool {
  claim if result and state.is_valid() {
    fit.fits(state, Newcomers.of_transfer(id, transfer, today))
  }

  transfer.stay(today).unplanned() == 0
    and assessment.breaches_of_transfer(state, id, transfer, today).is_empty()
}
