// Checks that several routes make on what they're sent, and the refusals that they share.
import error
import json { Json }
import time { Date }
import server/http
import ../assessment { Assessment, Obstacle }
import ../projection { Breach }
import ../state { State }
import ../stock { Batch, HarvestPlan }
import ../transfers { Transfer }

// These two quotas bound the work of one projection. Salmon stay at sea for under two years.
const max_days_ahead = 5 * 366
const max_batches_per_site = 500

// A plan has to harvest all of its fish, and none of them before they're in the pen.
pub fn harvest_plan(harvests: HarvestPlan, count: Int, in_pen_from: Date, today: Date) {
  planned = harvests.sum(harvest => Int(harvest.count))
  error.check(planned == count, "The harvests have to add up to {count} fish.", "bad_plan")
  for harvest in harvests {
    error.check(harvest.on >= in_pen_from, "A harvest is too early.", "bad_plan")
    is_near = time.days_between(today, harvest.on) <= max_days_ahead
    error.check(is_near, "A harvest is more than five years away.", "bad_plan")
  }
}

pub fn batch_has(batch: Batch, count: Int) {
  if count > batch.fish.count {
    fail error.conflict("The batch has only {batch.fish.count} fish.", code: "not_enough_fish")
  }
}

// A transfer that's bound for the site counts as the batch that it would become. But ordinary
// proposals may have been abandoned, so they don't count against an emergency until they're
// approved.
pub fn site_is_under_quota(state: State, site: Str, is_emergency: Bool = false) {
  present = state.batches.count_by(it => it.at_site, site)
  var coming: Int = state.transfers.count_by(it => it.bound_for, site)
  if is_emergency {
    coming -= state.transfers.count_by(it => it.proposed_for, site)
  }

  if present + coming >= max_batches_per_site {
    fail error.conflict("A site can have {max_batches_per_site} batches.", code: "too_many_batches")
  }
}

pub fn wrong_status(transfer: Transfer) -> error.Error {
  error.conflict("The transfer's status is {transfer.status()}.", code: "wrong_status")
}

data Blocked is Json {
  error: Text,
  message: Text,
  obstacles: List<Obstacle>,
  breaches: List<Breach>,
}

// An error response like any other, which also says what's in the way.
pub fn blocked(found: Assessment) -> http.Response {
  message = "That can't go ahead as things are."
  Assessment { obstacles, breaches } = found
  http.json(409, json.encode(Blocked { error: "blocked", message, obstacles, breaches }))
}
