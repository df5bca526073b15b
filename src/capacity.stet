// How many of a batch's fish each pen of a site could take. An assessment decides that, so that the
// answer can't differ from a proposal's. But it projects the whole site each time, which is too
// slow to search with, so it starts from an estimate.
import json { Json }
import time { Date, DayNumber }
import ./assessment { Assessment }
import ./farm { Kilograms, PlaceId }
import ./growth { Grams, GrowthTables }
import ./projection { Overweight }
import ./shares { Shares }
import ./state { State }
import ./stay { Stay }
import ./stock { Count, Fish, HarvestPlan, PositiveCount, max_count }
import ./transfers { Transfer }

// A proposal that has no pen or count yet, and the day that it would be made.
pub data Move { batch: Text, move_on: Date, average_g: Grams, shares: Shares, today: Date }

// `limited_by` is what one more fish would meet.
pub data PenRoom { pen: PlaceId, max_count: Count, harvests: HarvestPlan, limited_by: List<Text> }
pub PenRoom is Json

// No stored transfer has this id.
const unsaved = ""

// Returns the room in each of the site's pens but the batch's own, in order of id.
pub fn room_at(state: State, site: Str, move: Move) -> List<PenRoom> {
  neighbors = neighbors_at(state, site, move)
  state.pens
    .all_with_key(it => it.site, site)
    .keys()
    .filter(pen => pen != state.batch(move.batch).pen)
    .map(pen => room_in(state, pen, move, estimate(state, pen, move, neighbors)))
}

fn room_in(state: State, pen: PlaceId, move: Move, estimated: Count) -> PenRoom {
  // If the estimate is blocked, it's by something other than weight, which blocks one fish too.
  likely = [estimated, estimated + 1, 1]
  (count, next) = search(max_count, likely, count => blockers(state, pen, move, count))
  limited_by = names(next else past_the_largest_batch(state, pen, move))
  PenRoom { pen, max_count: count, harvests: shares.plan(move.shares, count), limited_by }
}

// Returns a count up to `most` that's 0 or has no fault, and the fault of one more, unless that's
// over `most`. It tries the `likely` counts first, and then halves the range.
fn search<T>(most: Count, likely: [Int], fault: pure fn(PositiveCount) -> T?) -> (Count, T?) {
  var good = 0, bad = most + 1, found: T? = none
  while good + 1 < bad {
    count = likely.first_where(count => good < count < bad) else (good + bad) / 2
    if fault(count) is some(its_fault) {
      bad = count
      found = its_fault
    } else {
      good = count
    }
  }

  (good, found)
}

// ## What an assessment says

fn proposal(state: State, pen: PlaceId, move: Move, count: Count) -> Transfer {
  batch = state.batch(move.batch)
  Transfer {
    batch: move.batch,
    from_site: batch.site,
    from_pen: batch.pen,
    to_site: state.pen(pen).site,
    to_pen: pen,
    fish: Fish {
      count,
      year_class: batch.fish.year_class,
      average_g: move.average_g,
      weighed_on: move.move_on,
      harvests: shares.plan(move.shares, count),
    },
    proposed_by: "",
    proposed_at: move.today.start_of_day(),
  }
}

// Returns what would block the proposal once it had a clearance, if anything would.
fn blockers(state: State, pen: PlaceId, move: Move, count: Count) -> Assessment? {
  transfer = proposal(state, pen, move, count)
  var found = assessment.assess(state, unsaved, transfer, move.today)
  found.obstacles.retain(obstacle => obstacle is not :no_clearance)
  found.against(transfer)
}

// One fish more than a batch can have doesn't fit in a proposal, so it's projected beside one. The
// largest batch divides evenly by any percent, so that fish would stay until the last harvest.
fn past_the_largest_batch(state: State, pen: PlaceId, move: Move) -> Assessment {
  largest = proposal(state, pen, move, max_count)
  var site = assessment.destination_of(state, unsaved, largest, move.today)
  site.others.push(proposal(state, pen, move, 1).stay(move.today))
  Assessment { obstacles: [:not_enough_fish], breaches: site.breaches(largest.stay(move.today)) }
}

fn names(found: Assessment) -> List<Text> {
  obstacles = found.obstacles.map(obstacle => Text(obstacle.name))
  (obstacles + found.breaches.map(breach => Text(breach.kind()))).sorted()
}

// ## The estimate, which goes only by the weight limits and the fish that the batch has left

// The other fish at the site from `first` through `last`, which are the days of the move's stay.
// `source` is the batch, if it's at this site, and `site_mg` is what the `rest` weigh on each day.
data Neighbors {
  first: DayNumber,
  last: DayNumber,
  tables: GrowthTables,
  source: Stay?,
  rest: List<Stay>,
  site_mg: List<Int>,
}

fn neighbors_at(state: State, site: Str, move: Move) -> Neighbors {
  days = move.shares.map(share => share.on.day_number())
  (first, last) = (move.move_on.day_number(), days.max() else panic("shares add up to 100"))
  tables = state.growth_tables.get(site) else growth.no_growth
  var stays = assessment.stays_at(state, site, move.today)
  source = stays.swap_remove(:batch(move.batch))
  rest = stays.values()
  site_mg = stay.total_by_day(rest, tables, first, last).mg_by_day
  Neighbors { first, last, tables, source, rest, site_mg }
}

fn estimate(state: State, pen_id: PlaceId, move: Move, neighbors: Neighbors) -> Count {
  pen = state.pen(pen_id)
  pen_mg = neighbors.weigh(neighbors.rest.filter(other => other.pen == pen_id))
  left = max(assessment.fish_left_for(state, unsaved, proposal(state, pen_id, move, 1)), 0)
  (for_pen, _) = search(left, [left], count => {
    newcomers = proposal(state, pen_id, move, count).stay(move.today)
    neighbors.overweight(pen_mg, [newcomers], pen.limit_kg)
  })

  // The most is tried first, since a site that's too heavy with the batch as it is may only come
  // within its limit if enough of those fish move to an earlier harvest.
  (for_site, _) = search(for_pen, [for_pen], count => {
    var stays: List<Stay> = [proposal(state, pen_id, move, count).stay(move.today)]
    if neighbors.source is some(source) {
      stays.push(Stay { ..source, fish: Fish { ..source.fish, count: source.fish.count - count } })
    }

    neighbors.overweight(neighbors.site_mg, stays, state.site(pen.site).limit_kg)
  })

  for_site
}

fn Neighbors.weigh(self, stays: [Stay]) -> List<Int> {
  stay.total_by_day(stays, @tables, @first, @last).mg_by_day
}

// `rest_mg` is what's there on each day besides the stays.
fn Neighbors.overweight(self, rest_mg: [Int], stays: [Stay], limit_kg: Kilograms) -> Overweight? {
  added = @weigh(stays)
  projection.overweight(List.filled_by(added.size, at => rest_mg[at] + added[at]), @first, limit_kg)
}
