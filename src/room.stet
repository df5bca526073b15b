// How many of a batch's fish each pen of a site could take. Each count that's tried gets the same
// checks as in an assessment, but the site's residents are only projected once.
part proofs/room

import json { Json }
import time { Date, DayNumber }
import ./assessment { Assessment }
import ./farm { PlaceId }
import ./fit { Newcomers }
import ./growth { Grams }
import ./projection { Destination, Weights }
import ./shares { Shares }
import ./site_fish
import ./site_weight { Resident, Totals }
import ./state { State }
import ./stay { Biomass, Stay }
import ./stock { Count, Fish, HarvestPlan, PositiveCount, max_count }
import ./transfers { Transfer }

// A proposal that has no pen or count yet, and the day that it would be made.
pub data Move { batch: Text, move_on: Date, average_g: Grams, shares: Shares, today: Date }

fn Move.first_day(self) -> DayNumber { @move_on.day_number() }

// Whatever the count, the last harvest gets some of the fish.
fn Move.last_day(self) -> DayNumber {
  claim any share in @shares { share.on.day_number() == result }
  claim every share in @shares { share.on.day_number() <= result }

  @shares.map(share => share.on.day_number()).max() else panic("shares add up to 100")
}

// `limited_by` is what one more fish would meet.
pub data PenRoom { pen: PlaceId, max_count: Count, harvests: HarvestPlan, limited_by: List<Text> }
pub PenRoom is Json

// No stored transfer has this id.
const unsaved = ""

// ## What the claims mean

// The route checks these dates, and the store never gives out an empty id.
spec fn Move.is_askable(self, state: State) -> Bool {
  not state.transfers.has(unsaved)
    and @today <= @move_on
    and every share in @shares { @move_on <= share.on }
}

// Whether an assessment of the proposal finds nothing but a missing clearance.
fn would_pass(state: State, pen: PlaceId, move: Move, count: Count) -> Bool {
  found = assessment.assess(state, unsaved, proposal(state, pen, move, count), move.today)
  found.breaches.is_empty() and found.obstacles.all(obstacle => obstacle is :no_clearance)
}

// Like any claim, this says nothing if the assessment would panic.
spec fn is_judged(state: State, pen: PlaceId, move: Move, count: Count, passes: Bool) -> Bool {
  opaque
  if would_pass(state, pen, move, count) returns answer { answer == passes }
}

// Rule 9 of NOTES.md. No proposal can have one fish more than the largest batch.
spec fn is_just_right(state: State, move: Move, shown: PenRoom) -> Bool {
  opaque
  count = shown.max_count
  (count == 0 or is_judged(state, shown.pen, move, count, passes: true))
    and (count == max_count or is_judged(state, shown.pen, move, count + 1, passes: false))
}

// Room is never shown for fish that don't exist, in a damaged pen, or against rules 1 and 2.
pub proof fn what_passes_is_safe(state: State, pen: PlaceId, move: Move, count: PositiveCount) {
  claim if state.is_valid() and would_pass(state, pen, move, count) returns true {
    count <= state.batch(move.batch).fish.count
      and state.pen(pen).damage is none
      and fit.fits(
        state,
        Newcomers.of_transfer(unsaved, proposal(state, pen, move, count), move.today),
      )
  }
}

// ## The search

// Returns the room in each of the site's pens but the batch's own, in order of id.
pub fn room_at(state: State, site: Str, move: Move) -> List<PenRoom> {
  claim if move.is_askable(state) {
    every shown in result { is_just_right(state, move, shown) }
  }

  claim every shown in result { shown.harvests == shares.plan(move.shares, shown.max_count) }

  at_site = weigh_site(state, site, move)
  var rooms = List<PenRoom>()
  for row in state.pens.all_with_key(it => it.site, site) {
    invariant if move.is_askable(state) {
      every shown in rooms { is_just_right(state, move, shown) }
    }

    pen = row.key()
    prove state.pens.row(pen)?.site == site
    if pen == state.batch(move.batch).pen { continue }
    rooms.push(room_in(state, Candidate(state, pen, move, at_site)))
  }

  rooms
}

fn room_in(state: State, candidate: Candidate) -> PenRoom {
  spec is_prepared = candidate.is_prepared(state)
  claim result.pen == candidate.pen
  claim result.harvests == shares.plan(candidate.move.shares, result.max_count)
  claim if is_prepared { is_just_right(state, candidate.move, result) }

  // Within a site, too few fish can fail as well, since those that stay behind may be heavier or
  // stay longer. So the search starts from the most that the batch and the pen allow.
  Candidate { pen, move, .. } = candidate
  (most, _) = search(max_count, [], count => {
    found = try blockers(state, candidate, count)
    if is_beyond_batch_or_pen(found) { found } else { none }
  })

  // `passed` and `failed` follow the two ends of the search, for the proof.
  spec var passed = 0, failed = max_count + 1
  (count, next) = search(max_count, [most + 1, most], count => {
    invariant 0 <= passed < failed <= max_count + 1

    // An assessment would accept the lower end, and refuse the upper one.
    invariant if is_prepared {
      passed == 0 or is_judged(state, pen, move, passed, passes: true)
    }

    invariant if is_prepared {
      failed > max_count or is_judged(state, pen, move, failed, passes: false)
    }

    found = blockers(state, candidate, count)
    spec passed = if found is none { count } else { passed }
    spec failed = if found is none { failed } else { count }
    found
  })

  limited_by = names(next else past_the_largest_batch(state, candidate))
  PenRoom { pen, max_count: count, harvests: shares.plan(move.shares, count), limited_by }
}

// Whether the count is more than the batch can give or the pen can hold.
fn is_beyond_batch_or_pen(found: Assessment) -> Bool {
  found.breaches.any(breach => breach is :pen_limit(_)) or found.obstacles.any(obstacle => {
    obstacle is :not_enough_fish | :harvested_before_move | :weight_below_batch
  })
}

// Returns a count up to `most` that's 0 or has no fault, and the fault of one more, unless that's
// over `most`. It tries the `likely` counts first, and then halves the range.
fn search<T>(most: Count, likely: [Int], fault: fn(PositiveCount) -> T?) -> (Count, T?) {
  var good = 0, bad = most + 1, found: T? = none
  while good + 1 < bad {
    count = likely.first_where(count => good < count < bad) else (good + bad) / 2
    if fault(count) is some(its_fault) {
      bad = count
      found = its_fault
    } else {
      good = count
    }
  }

  (good, found)
}

// ## What an assessment says

fn proposal(state: State, pen: PlaceId, move: Move, count: Count) -> Transfer {
  batch = state.batch(move.batch)
  Transfer {
    batch: move.batch,
    from_site: batch.site,
    from_pen: batch.pen,
    to_site: state.pen(pen).site,
    to_pen: pen,
    fish: Fish {
      count,
      year_class: batch.fish.year_class,
      average_g: move.average_g,
      weighed_on: move.move_on,
      harvests: shares.plan(move.shares, count),
    },
    proposed_by: "",
    proposed_at: move.today.start_of_day(),
  }
}

// Returns what would block the proposal once it had a clearance, if anything would.
fn blockers(state: State, candidate: Candidate, count: PositiveCount) -> Assessment? {
  spec is_prepared = candidate.is_prepared(state)
  claim if is_prepared {
    is_judged(state, candidate.pen, candidate.move, count, passes: result is none)
  }

  Candidate { pen, move, destination, in_pen, at_site } = candidate
  transfer = proposal(state, pen, move, count)
  obstacles = assessment.obstacles_to(state, unsaved, transfer, move.today)
  newcomers = transfer.stay(move.today)
  weights = destination.weights_given(newcomers, in_pen, at_site)

  // An assessment projects the same fish over the same days, so it has the same weights.
  proof if is_prepared { fills_the_days(move, count, newcomers) }
  proof if is_prepared and destination.weights(newcomers) returns whole {
    weights_agree(destination, newcomers, whole, weights)
  }

  breaches = destination.breaches_given(newcomers, weights)
  prove if is_prepared and assessment.assess(state, unsaved, transfer, move.today) returns found {
    found.obstacles == obstacles
  }

  prove if is_prepared and destination.breaches(newcomers) returns found { found == breaches }
  prove if is_prepared
      and assessment.breaches_of_transfer(state, unsaved, transfer, move.today) returns found {
    found == breaches
  }

  Assessment {
    obstacles: obstacles.filter(obstacle => obstacle is not :no_clearance),
    breaches,
  }.against(transfer)
}

// One fish more than a batch can have doesn't fit in a proposal, so it's projected beside one. The
// largest batch divides evenly by any percent, so that fish would stay until the last harvest.
fn past_the_largest_batch(state: State, candidate: Candidate) -> Assessment {
  Candidate { pen, move, .. } = candidate
  var destination = copy candidate.destination
  destination.residents.push(Resident { stay: proposal(state, pen, move, 1).stay(move.today) })
  largest = proposal(state, pen, move, max_count).stay(move.today)
  Assessment { obstacles: [:not_enough_fish], breaches: destination.breaches(largest) }
}

fn names(found: Assessment) -> List<Text> {
  obstacles = found.obstacles.map(obstacle => Text(obstacle.name))
  var all = (obstacles + found.breaches.map(breach => Text(breach.kind()))).sorted()
  all.dedup()
  all
}

// ## What's the same for every count

// A pen that the move could go to. `in_pen` and `at_site` are what the residents weigh on each day
// of the move's stay. `at_site` leaves out the move's own batch, which depends on the count.
data Candidate {
  pen: PlaceId,
  move: Move,
  destination: Destination,
  in_pen: Biomass,
  at_site: Totals,
}

fn Candidate.new(state: State, pen: PlaceId, move: Move, at_site: Totals) -> Candidate {
  claim result.pen == pen and result.move == move
  claim if move.is_askable(state) and is_weight_of(at_site, state, state.pen(pen).site, move) {
    result.is_prepared(state)
  }

  destination = site_fish.destination_of(state, pen, :transfer(unsaved), move.batch, move.today)
  in_pen = destination.pen_weight(pen, move.first_day(), move.last_day())
  Candidate { pen, move, destination, in_pen, at_site }
}

// This is the same for every pen, too.
fn weigh_site(state: State, site: Str, move: Move) -> Totals {
  claim is_weight_of(result, state, site, move)

  tables = state.growth_tables.get(site) else growth.no_growth
  all = site_fish.residents_at(state, site, :transfer(unsaved), move.batch, move.today)
  residents = projection.apart_from_source(all.values())
  site_weight.totals(residents, [], tables, move.first_day(), move.last_day())
}
