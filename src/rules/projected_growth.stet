// An approval rests on a projection, so nothing may quietly change the weights and the harvest
// plans that it went by.
part of state

fn rules_on_projected_growth(before: State, after: State, edit tx: Tx) {
  State { batches, records, transfers, .. } = after
  today = time.date(tx.now)
  job = before.staff.get(tx.user_id)?.job

  only_by_sample = batches.all_changes(before.batches, (id, was, now) => {
    is_recorded = records.count_under(id) > before.records.count_under(id)
    keeps_its_weight(was?.fish else return true, now?.fish else return true, today, is_recorded)
  })

  kept_only_by_sample = tx.keeps_rule("a weight changes only by a recorded sample", only_by_sample)
  proved require kept_only_by_sample

  // If they stayed in the last harvest, fish from an earlier one could take their place.
  miscounts_leave = transfers.all_changes(before.transfers, (_, was, now) => {
    transfer = was else return true
    :received(earlier) = transfer.stage else return true
    some(:received(later)) = now?.stage else return true
    had = added_to_plans(transfer, earlier)
    has = added_to_plans(transfer, later)
    source_follows = if later.tally.sent == earlier.tally.sent {
      has.source == had.source
    } else {
      follows_recount(before, after, transfer.batch, had.source, has.source, today)
    }

    source_follows
      and if later.tally.received == earlier.tally.received {
        has.destination == had.destination
      } else {
        follows_recount(before, after, earlier.batch, had.destination, has.destination, today)
      }
  })

  kept_miscounts_leave = tx.keeps_rule("fish that never came leave the plan", miscounts_leave)
  proved require kept_miscounts_leave

  planners_replan = batches.all_changes(before.batches, (id, was, now) => {
    job == :planner
      or not is_replanned(was?.fish else return true, now?.fish else return true, today)
      or is_recounted_down(before, after, id)  // The rule above covers its plan.
  })

  kept_planners_replan = tx.keeps_rule("only a planner revises a harvest plan", planners_replan)
  proved require kept_planners_replan

  // This is only proved, since testing it would repeat the route's projection.
  if not tx.skips_proof {
    proved require every id: Text {
      if before.is_valid()
          and job == :planner
          and before.batches.row(id) is some(was)
          and batches.row(id) is some(now)
          and is_replanned(was.fish, now.fish, today) {
        fit.allows_plan(before, id, now, today)
      }
    }
  }

  // A projection goes by `before`, so two in one change could each count on the same room.
  one_at_a_time = transfers.all_changes(before.transfers, (id, was, now) => {
    not takes_room(was, now else return true)
      or (transfers.all_changes(before.transfers, (other, _, _) => other == id)
        and batches.all_changes(before.batches, (other, _, _) => other == now?.batch))
  })
    and batches.all_changes(before.batches, (id, was, now) => {
      not is_replanned(was?.fish else return true, now?.fish else return true, today)
        or job != :planner
        or (transfers.all_changes(before.transfers, (_, _, _) => false)
          and batches.all_changes(before.batches, (other, _, _) => other == id))
    })

  kept_one_at_a_time = tx.keeps_rule("room is given out one change at a time", one_at_a_time)
  proved require kept_one_at_a_time
}

// Every projection starts from a batch's weight, so only a new sample may change that.
fn keeps_its_weight(was: Fish, now: Fish, today: Date, is_recorded: Bool) -> Bool {
  (now.average_g, now.weighed_on) == (was.average_g, was.weighed_on)
    or (now.weighed_on == today and is_recorded)
}

// Whether the plan has changed, other than by taking in the fish that a recount added.
fn is_replanned(was: Fish, now: Fish, today: Date) -> Bool {
  now.harvests != was.harvests and not follows_plan(now, was, today)
}

// Until there's a recount, only the arrival can have added fish to a plan.
fn added_to_plans(transfer: Transfer, delivery: Delivery) -> AddedToPlans {
  (sent, day) = (Fish { ..transfer.fish, count: delivery.departure.count }, time.date(delivery.at))
  delivery.added_to_plans
    else AddedToPlans { source: 0, destination: uncovered(sent, delivery.tally.received, day) }
}

// Whether the fish that a recount takes away leave the plan, as far as the transfer's counts had
// added them to it. `had_added` and `added` are how many that is, before and after.
fn follows_recount(
  before: State,
  after: State,
  batch: Str,
  had_added: Int,
  added: Int,
  today: Date,
) -> Bool {
  was = before.batches.get(batch)?.fish else return false
  now = after.batches.get(batch)?.fish else return false
  if now.count >= was.count {
    return follows_plan(now, was, today) and added == had_added + uncovered(was, now.count, today)
  }

  cut = min(was.count - now.count, had_added)
  is_cut_by(cut, now, was) and added == had_added - cut
}

// Whether the plan is the one that they had, less `count` fish from its latest harvests.
fn is_cut_by(count: Int, fish: Fish, was: Fish) -> Bool {
  (was.harvests + fish.harvests).all(harvest => {
    day = harvest.on.day_number()
    stay.planned_from(fish, day) == max(stay.planned_from(was, day) - count, 0)
  })
}

// Whether the fish have the plan that they had. New fish that its remaining harvests don't cover
// have to be added to the last one.
pub fn follows_plan(fish: Fish, was: Fish, today: Date) -> Bool {
  (plan, extra) = (was.harvests, uncovered(was, fish.count, today))
  if extra == 0 { return fish.harvests == plan }

  fish.harvests.size == plan.size and any last in 0..plan.size {
    every at, harvest in fish.harvests {
      harvest.on == plan[at].on
        and harvest.on <= plan[last].on
        and harvest.count == plan[at].count + if at == last { extra } else { 0 }
    }
  }
}

pub fn uncovered(was: Fish, count: Count, today: Date) -> Int {
  due = was.harvests.sum(harvest => if harvest.on < today { 0 } else { Int(harvest.count) })
  if due == 0 { 0 } else { max(min(count - was.count, count - due), 0) }
}
