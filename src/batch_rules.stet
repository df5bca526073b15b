// What `State.rules` asks of a batch, so that its fish can't outrun the approval that let them into
// their pen. These don't share the routes' helpers, so that a slip in one can't excuse itself.
import time { Date }
import ./stay
import ./stock { Batch, Count, Fish }
import ./transfers { AddedToPlans, Delivery, Transfer }

// The count may differ from what was approved, since an arrival records what has happened.
pub fn is_as_approved(batch: Batch, transfer: Transfer, sent: Count, today: Date) -> Bool {
  (fish, approved) = (batch.fish, Fish { ..transfer.fish, count: sent })
  batch.site == transfer.to_site
    and batch.pen == transfer.to_pen
    and fish.year_class == approved.year_class
    and fish.average_g == approved.average_g
    and fish.weighed_on == approved.weighed_on
    and follows_plan(fish, approved, today)
}

// Whether the plan has changed, other than by taking in the fish that a recount added.
pub fn is_replanned(was: Fish, now: Fish, today: Date) -> Bool {
  now.harvests != was.harvests and not follows_plan(now, was, today)
}

// Until there's a recount, only the arrival can have added fish to a plan.
pub fn added_to_plans(transfer: Transfer, delivery: Delivery) -> AddedToPlans {
  (sent, day) = (Fish { ..transfer.fish, count: delivery.departure.count }, time.date(delivery.at))
  delivery.added_to_plans
    else AddedToPlans { source: 0, destination: uncovered(sent, delivery.tally.received, day) }
}

// Whether the fish that a recount takes away leave the plan, as far as the transfer's counts had
// added them to it. `had_added` and `added` are how many that is, before and after.
pub fn follows_recount(was: Fish, now: Fish, had_added: Int, added: Int, today: Date) -> Bool {
  if now.count >= was.count {
    return follows_plan(now, was, today) and added == had_added + uncovered(was, now.count, today)
  }

  cut = min(was.count - now.count, had_added)
  is_cut_by(cut, now, was) and added == had_added - cut
}

// Whether the plan is the one that they had, less `count` fish from its latest harvests.
fn is_cut_by(count: Int, fish: Fish, was: Fish) -> Bool {
  (was.harvests + fish.harvests).all(harvest => {
    day = harvest.on.day_number()
    stay.planned_from(fish, day) == max(stay.planned_from(was, day) - count, 0)
  })
}

// Whether the fish have the plan that they had. New fish that its remaining harvests don't cover
// have to be added to the last one.
pub fn follows_plan(fish: Fish, was: Fish, today: Date) -> Bool {
  (plan, extra) = (was.harvests, uncovered(was, fish.count, today))
  if extra == 0 { return fish.harvests == plan }

  fish.harvests.size == plan.size and any last in 0..plan.size {
    every at, harvest in fish.harvests {
      harvest.on == plan[at].on
        and harvest.on <= plan[last].on
        and harvest.count == plan[at].count + if at == last { extra } else { 0 }
    }
  }
}

pub fn uncovered(was: Fish, count: Count, today: Date) -> Int {
  due = was.harvests.sum(harvest => if harvest.on < today { 0 } else { Int(harvest.count) })
  if due == 0 { 0 } else { max(min(count - was.count, count - due), 0) }
}

// Every projection starts from a batch's weight, so only a new sample may change that.
pub fn keeps_its_weight(was: Fish, now: Fish, today: Date, is_recorded: Bool) -> Bool {
  (now.average_g, now.weighed_on) == (was.average_g, was.weighed_on)
    or (now.weighed_on == today and is_recorded)
}
