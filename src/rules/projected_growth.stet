// An approval rests on a projection, so nothing may quietly change the weights and the harvest
// plans that it went by.
part of rules

fn rules_on_projected_growth(before: State, after: State, edit tx: Tx) {
  State { batches, records, transfers, .. } = after
  today = time.date(tx.now)
  job = before.staff.get(tx.user_id)?.job

  only_by_sample = batches.all_changes(before.batches, (id, was, now) => {
    is_recorded = records.count_under(id) > before.records.count_under(id)
    batch_rules.keeps_its_weight(
      was?.fish else return true,
      now?.fish else return true,
      today,
      is_recorded,
    )
  })

  kept_only_by_sample = tx.keeps_rule("a weight changes only by a recorded sample", only_by_sample)
  proved require kept_only_by_sample

  // If they stayed in the last harvest, fish from an earlier one could take their place.
  miscounts_leave = transfers.all_changes(before.transfers, (_, was, now) => {
    transfer = was else return true
    :received(earlier) = transfer.stage else return true
    some(:received(later)) = now?.stage else return true
    had = batch_rules.added_to_plans(transfer, earlier)
    has = batch_rules.added_to_plans(transfer, later)
    source_follows = if later.tally.sent == earlier.tally.sent {
      has.source == had.source
    } else {
      plan_follows_recount(before, after, transfer.batch, had.source, has.source, today)
    }

    source_follows
      and if later.tally.received == earlier.tally.received {
        has.destination == had.destination
      } else {
        plan_follows_recount(before, after, earlier.batch, had.destination, has.destination, today)
      }
  })

  kept_miscounts_leave = tx.keeps_rule("fish that never came leave the plan", miscounts_leave)
  proved require kept_miscounts_leave

  planners_replan = batches.all_changes(before.batches, (id, was, now) => {
    job == :planner
      or not batch_rules.is_replanned(was?.fish else return true, now?.fish else return true, today)
      or ledger.is_recounted_down(before, after, id)  // The rule above covers its plan.
  })

  kept_planners_replan = tx.keeps_rule("only a planner revises a harvest plan", planners_replan)
  proved require kept_planners_replan

  // This is only proved, since testing it would repeat the route's projection.
  if not tx.skips_proof {
    proved require every id: Text {
      if before.is_valid()
          and job == :planner
          and before.batches.row(id) is some(was)
          and batches.row(id) is some(now)
          and batch_rules.is_replanned(was.fish, now.fish, today) {
        fit.allows_plan(before, id, now, today)
      }
    }
  }

  // A projection goes by `before`, so two in one change could each count on the same room.
  one_at_a_time = transfers.all_changes(before.transfers, (id, was, now) => {
    not transfer_rules.takes_room(was, now else return true)
      or (transfers.all_changes(before.transfers, (other, _, _) => other == id)
        and batches.all_changes(before.batches, (other, _, _) => other == now?.batch))
  })
    and batches.all_changes(before.batches, (id, was, now) => {
      not batch_rules.is_replanned(was?.fish else return true, now?.fish else return true, today)
        or job != :planner
        or (transfers.all_changes(before.transfers, (_, _, _) => false)
          and batches.all_changes(before.batches, (other, _, _) => other == id))
    })

  kept_one_at_a_time = tx.keeps_rule("room is given out one change at a time", one_at_a_time)
  proved require kept_one_at_a_time
}

fn plan_follows_recount(
  before: State,
  after: State,
  batch: Str,
  had: Int,
  has: Int,
  today: Date,
) -> Bool {
  was = before.batches.get(batch) else return false
  now = after.batches.get(batch) else return false
  batch_rules.follows_recount(was.fish, now.fish, had, has, today)
}
