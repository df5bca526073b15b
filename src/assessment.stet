// What stands in the way of a transfer, judged by what's stored now.
part proofs/assessment

import json { Json }
import time { Date, DayNumber }
import ./fit { Newcomers }
import ./projection { Breach }
import ./site_fish { ResidentId }
import ./state { State, outlasts_harvests }
import ./stay { Leaving, Stay }
import ./transfers { Transfer }

// A reason to hold a transfer that doesn't come from its projection.
pub type Obstacle =
  | no_clearance
  | not_enough_fish
  | destination_damaged
  | harvest_date_passed
  | source_not_damaged
  | weight_below_batch
  | emergency_expired
  | harvested_before_move

pub Obstacle is Json

pub data Assessment { obstacles: List<Obstacle>, breaches: List<Breach> }
pub Assessment is Json

// Returns the part of this that stops the transfer, if any does. Fish in a damaged pen may escape
// or die, so an emergency goes ahead without a clearance, and whatever its weight and its
// projection say.
pub fn Assessment.against(self, transfer: Transfer) -> Assessment? {
  binding = if transfer.is_emergency() {
    obstacles = @obstacles.filter(obstacle => obstacle is not :no_clearance | :weight_below_batch)
    Assessment { obstacles, breaches: [] }
  } else {
    self
  }

  if binding.obstacles.is_empty() and binding.breaches.is_empty() { none } else { binding }
}

// Returns the part of this that stops an approval from being carried over to new days, if any does.
// The rest may be put right by the day of the move, and stops the fish from leaving if it isn't.
pub fn Assessment.against_postponing(self) -> Assessment? {
  obstacles = @obstacles.filter(obstacle => {
    obstacle is not :no_clearance | :not_enough_fish | :destination_damaged
  })

  if obstacles.is_empty() and @breaches.is_empty() { return none }
  Assessment { obstacles, breaches: @breaches }
}

// An emergency lasts for this many days after the one that it's proposed on.
const emergency_days = 3

pub fn has_expired(transfer: Transfer, today: Date) -> Bool {
  age = today.day_number() - time.date(transfer.proposed_at).day_number()
  transfer.is_emergency() and age > emergency_days
}

pub fn assess(state: State, id: Str, transfer: Transfer, today: Date) -> Assessment {
  obstacles = obstacles_to(state, id, transfer, today)
  if transfer.stay(today).unplanned() > 0 { return Assessment { obstacles, breaches: [] } }
  Assessment { obstacles, breaches: breaches_of_transfer(state, id, transfer, today) }
}

pub fn obstacles_to(state: State, id: Str, transfer: Transfer, today: Date) -> List<Obstacle> {
  var obstacles = List<Obstacle>()
  if not state.pen(transfer.from_pen).is_cleared_on(today) { obstacles.push(:no_clearance) }
  if transfer.count() > fish_left_for(state, id, transfer) { obstacles.push(:not_enough_fish) }
  if state.pen(transfer.to_pen).damage is not none { obstacles.push(:destination_damaged) }

  // A repair cancels its pen's emergencies, but it didn't in earlier releases. So this only arises
  // for an emergency that one of those left open.
  if transfer.is_emergency() and state.pen(transfer.from_pen).damage is none {
    obstacles.push(:source_not_damaged)
  }

  if has_expired(transfer, today) { obstacles.push(:emergency_expired) }
  if is_below_batch(state, transfer, today) { obstacles.push(:weight_below_batch) }
  newcomers = transfer.stay(today)
  if newcomers.unplanned() > 0 { obstacles.push(:harvest_date_passed) }
  if is_harvested_first(state, id, transfer.batch, newcomers.as_leaving(), today) {
    obstacles.push(:harvested_before_move)
  }

  obstacles
}

// Fish that waited past their harvest for a move would be missing from every projection meanwhile.
// A batch can only fall short on the day after a harvest, so those are the days to look at.
fn is_harvested_first(state: State, id: Str, batch: Str, move: Leaving, today: Date) -> Bool {
  claim if outlasts_harvests(state, id, batch, move, today) returns does { result == not does }

  source = Stay.of_batch(state.batch(batch), today)
  approved = site_fish.leaving_from(state, batch, :transfer(id), none, today)
  falls_short = source.fish.harvests.any(harvest => {
    if not source.first_day <= harvest.on.day_number() < move.day { return false }
    day = harvest.on.day_number() + 1
    waiting = approved.sum(other => if other.day >= day { Int(other.count) } else { 0 })
    source.count_on(day) < min(move.count + waiting, source.fish.count)
  })

  proof if not falls_short { lasts_through(source, move.count, approved, move.day) }
  falls_short
}

// Graded fish may be lighter than their batch, but not by much if they're most of it. Late fish are
// judged by what the projection at their destination has them weigh today.
fn is_below_batch(state: State, transfer: Transfer, today: Date) -> Bool {
  day = transfer.first_day(today)
  own_g = stay.known_grams_on(transfer.fish, state.growth_tables.get(transfer.to_site), day)
  is_most = transfer.count() * 4 > state.batch(transfer.batch).fish.count * 3
  min_percent = if is_most { 95 } else { 80 }
  own_g * 100 < batch_average_g(state, transfer.batch, day) * min_percent
}

// What a fish of the batch weighs on that day, by its own site's tables.
pub fn batch_average_g(state: State, batch_id: Str, day: DayNumber) -> Int {
  batch = state.batch(batch_id)
  stay.known_grams_on(batch.fish, state.growth_tables.get(batch.site), day)
}

// Returns what the transfer's fish would break at their destination.
pub fn breaches_of_transfer(
  state: State,
  id: Str,
  transfer: Transfer,
  today: Date,
) -> List<Breach> {
  claim if result.is_empty() and state.is_valid() {
    fit.fits(state, Newcomers.of_transfer(id, transfer, today))
  }

  (pen, own) = (transfer.to_pen, ResidentId.transfer(id))
  destination = site_fish.destination_of(state, pen, own, transfer.batch, today)
  found = destination.breaches(transfer.stay(today))
  proof if found.is_empty() and state.is_valid() {
    residents = site_fish.residents_at(state, state.pen(pen).site, own, transfer.batch, today)
    fit.fit_follows(state, Newcomers.of_transfer(id, transfer, today), residents, destination)
  }

  found
}

// A signature changes nothing that a projection goes by.
pub proof fn projects_alike(state: State, id: Str, a: Transfer, b: Transfer, today: Date) {
  claim if a.batch == b.batch
      and a.to_pen == b.to_pen
      and a.fish == b.fish
      and a.count() == b.count() {
    breaches_of_transfer(state, id, a, today) == breaches_of_transfer(state, id, b, today)
  }
}

// The fish in the transfer's batch that haven't been promised to another. An emergency comes before
// any ordinary transfer.
fn fish_left_for(state: State, id: Str, transfer: Transfer) -> Int {
  claim result <= state.batch(transfer.batch).fish.count

  var left = Int(state.batch(transfer.batch).fish.count)
  for row in state.transfers.all_with_key(it => it.approved_from, transfer.batch) {
    other = row.value()
    comes_first = other.is_emergency() or not transfer.is_emergency()
    if row.key() != id and comes_first { left -= other.fish.count }
  }

  left
}
