// How many of a batch's fish each pen of a site could take. Each count that's tried gets the same
// checks as in an assessment, but the other fish at the site are only projected once.
import json { Json }
import time { Date, DayNumber }
import ./assessment { Assessment }
import ./farm { PlaceId }
import ./growth { Grams, GrowthTables }
import ./projection { Weights }
import ./shares { Shares }
import ./state { State }
import ./stay { Biomass, Stay }
import ./stock { Count, Fish, HarvestPlan, PositiveCount, max_count }
import ./transfers { Transfer }

// A proposal that has no pen or count yet, and the day that it would be made.
pub data Move { batch: Text, move_on: Date, average_g: Grams, shares: Shares, today: Date }

// `limited_by` is what one more fish would meet.
pub data PenRoom { pen: PlaceId, max_count: Count, harvests: HarvestPlan, limited_by: List<Text> }
pub PenRoom is Json

// No stored transfer has this id.
const unsaved = ""

// Returns the room in each of the site's pens but the batch's own, in order of id.
pub fn room_at(state: State, site: Str, move: Move) -> List<PenRoom> {
  neighbors = neighbors_at(state, site, move)
  state.pens
    .all_with_key(it => it.site, site)
    .keys()
    .filter(pen => pen != state.batch(move.batch).pen)
    .map(pen => room_in(state, pen, move, neighbors))
}

fn room_in(state: State, pen: PlaceId, move: Move, neighbors: Neighbors) -> PenRoom {
  in_pen = neighbors.weigh(neighbors.rest.filter(other => other.pen == pen))

  // Within a site, too few fish can fail as well, since those that stay behind may be heavier or
  // stay longer. So the search starts from the most that the batch and the pen allow.
  (most, _) = search(max_count, [], count => {
    found = try blockers(state, pen, move, count, neighbors, in_pen)
    names(found).first_where(name => name is "not_enough_fish" | "pen_limit")
  })

  (count, next) = search(
    max_count,
    [most + 1, most],
    count => blockers(state, pen, move, count, neighbors, in_pen),
  )
  limited_by = names(next else past_the_largest_batch(state, pen, move))
  PenRoom { pen, max_count: count, harvests: shares.plan(move.shares, count), limited_by }
}

// Returns a count up to `most` that's 0 or has no fault, and the fault of one more, unless that's
// over `most`. It tries the `likely` counts first, and then halves the range.
fn search<T>(most: Count, likely: [Int], fault: pure fn(PositiveCount) -> T?) -> (Count, T?) {
  var good = 0, bad = most + 1, found: T? = none
  while good + 1 < bad {
    count = likely.first_where(count => good < count < bad) else (good + bad) / 2
    if fault(count) is some(its_fault) {
      bad = count
      found = its_fault
    } else {
      good = count
    }
  }

  (good, found)
}

// ## What an assessment says

fn proposal(state: State, pen: PlaceId, move: Move, count: Count) -> Transfer {
  batch = state.batch(move.batch)
  Transfer {
    batch: move.batch,
    from_site: batch.site,
    from_pen: batch.pen,
    to_site: state.pen(pen).site,
    to_pen: pen,
    fish: Fish {
      count,
      year_class: batch.fish.year_class,
      average_g: move.average_g,
      weighed_on: move.move_on,
      harvests: shares.plan(move.shares, count),
    },
    proposed_by: "",
    proposed_at: move.today.start_of_day(),
  }
}

// Returns what would block the proposal once it had a clearance, if anything would. `in_pen` is
// what the neighbors in that pen weigh.
fn blockers(
  state: State,
  pen: PlaceId,
  move: Move,
  count: Count,
  neighbors: Neighbors,
  in_pen: Biomass,
) -> Assessment? {
  transfer = proposal(state, pen, move, count)
  obstacles = assessment.obstacles_to(state, unsaved, transfer, move.today)
    .filter(obstacle => obstacle is not :no_clearance)
  newcomers = transfer.stay(move.today)
  breaches = assessment.destination_of(state, unsaved, transfer, move.today)
    .breaches_given(newcomers, neighbors.weights_with(newcomers, in_pen))
  Assessment { obstacles, breaches }.against(transfer)
}

// One fish more than a batch can have doesn't fit in a proposal, so it's projected beside one. The
// largest batch divides evenly by any percent, so that fish would stay until the last harvest.
fn past_the_largest_batch(state: State, pen: PlaceId, move: Move) -> Assessment {
  largest = proposal(state, pen, move, max_count)
  var site = assessment.destination_of(state, unsaved, largest, move.today)
  site.others.push(proposal(state, pen, move, 1).stay(move.today))
  Assessment { obstacles: [:not_enough_fish], breaches: site.breaches(largest.stay(move.today)) }
}

fn names(found: Assessment) -> List<Text> {
  obstacles = found.obstacles.map(obstacle => Text(obstacle.name))
  (obstacles + found.breaches.map(breach => Text(breach.kind()))).sorted()
}

// ## The weights that are the same for every count

// The other fish at the site from `first` through `last`, which are the days of the move's stay.
// `source` is the batch, if it's at this site, and `at_site` is what the `rest` weigh.
data Neighbors {
  first: DayNumber,
  last: DayNumber,
  tables: GrowthTables,
  source: Stay?,
  rest: List<Stay>,
  at_site: Biomass,
}

fn neighbors_at(state: State, site: Str, move: Move) -> Neighbors {
  days = move.shares.map(share => share.on.day_number())
  (first, last) = (move.move_on.day_number(), days.max() else panic("shares add up to 100"))
  tables = state.growth_tables.get(site) else growth.no_growth
  var stays = assessment.stays_at(state, site, move.today)
  source = stays.swap_remove(:batch(move.batch))
  rest = stays.values()
  at_site = stay.total_by_day(rest, tables, first, last)
  Neighbors { first, last, tables, source, rest, at_site }
}

fn Neighbors.weigh(self, stays: [Stay]) -> Biomass {
  stay.total_by_day(stays, @tables, @first, @last)
}

fn Neighbors.weights_with(self, newcomers: Stay, in_pen: Biomass) -> Weights {
  own = @weigh([newcomers])
  var at_site = @at_site.plus(own)
  if @source is some(source) {
    count = max(source.fish.count - newcomers.fish.count, 0)
    at_site = at_site.plus(@weigh([Stay { ..source, fish: Fish { ..source.fish, count } }]))
  }

  Weights { in_pen: in_pen.plus(own), at_site }
}
