// What stands in the way of a transfer, judged by what's stored now.
part proofs/assessment

import json { Json }
import time { Date, DayNumber }
import ./farm { EmptyPeriod }
import ./projection { Breach, Destination }
import ./room { Newcomers }
import ./site_weight { Resident }
import ./state { State }
import ./stay { Leaving, Stay }
import ./stock { Batch }
import ./transfer_rules
import ./transfers { Transfer }

// A reason to hold a transfer that doesn't come from its projection.
pub type Obstacle =
  | no_clearance
  | not_enough_fish
  | destination_damaged
  | harvest_date_passed
  | source_not_damaged
  | weight_below_batch
  | emergency_expired
  | harvested_before_move

pub Obstacle is Json

pub data Assessment { obstacles: List<Obstacle>, breaches: List<Breach> }
pub Assessment is Json

// Returns the part of this that stops the transfer, if any does. Fish in a damaged pen may escape
// or die, so an emergency goes ahead without a clearance, and whatever its weight and its
// projection say.
pub fn Assessment.against(self, transfer: Transfer) -> Assessment? {
  binding = if transfer.is_emergency() {
    obstacles = @obstacles.filter(obstacle => obstacle is not :no_clearance | :weight_below_batch)
    Assessment { obstacles, breaches: [] }
  } else {
    self
  }

  if binding.obstacles.is_empty() and binding.breaches.is_empty() { none } else { binding }
}

// Returns the part of this that stops an approval from being carried over to new days, if any does.
// The rest may be put right by the day of the move, and stops the fish from leaving if it isn't.
pub fn Assessment.against_postponing(self) -> Assessment? {
  obstacles = @obstacles.filter(obstacle => {
    obstacle is not :no_clearance | :not_enough_fish | :destination_damaged
  })

  if obstacles.is_empty() and @breaches.is_empty() { return none }
  Assessment { obstacles, breaches: @breaches }
}

// An emergency lasts for this many days after the one that it's proposed on.
const emergency_days = 3

pub fn has_expired(transfer: Transfer, today: Date) -> Bool {
  age = today.day_number() - time.date(transfer.proposed_at).day_number()
  transfer.is_emergency() and age > emergency_days
}

pub fn assess(state: State, id: Str, transfer: Transfer, today: Date) -> Assessment {
  obstacles = obstacles_to(state, id, transfer, today)
  if transfer.stay(today).unplanned() > 0 { return Assessment { obstacles, breaches: [] } }
  Assessment { obstacles, breaches: breaches_of_transfer(state, id, transfer, today) }
}

pub fn obstacles_to(state: State, id: Str, transfer: Transfer, today: Date) -> List<Obstacle> {
  var obstacles = List<Obstacle>()
  if not state.pen(transfer.from_pen).is_cleared_on(today) { obstacles.push(:no_clearance) }
  if transfer.count() > fish_left_for(state, id, transfer) { obstacles.push(:not_enough_fish) }

  if state.pen(transfer.to_pen).damage is not none { obstacles.push(:destination_damaged) }
  if transfer.is_emergency() and state.pen(transfer.from_pen).damage is none {
    obstacles.push(:source_not_damaged)
  }

  if has_expired(transfer, today) { obstacles.push(:emergency_expired) }
  if is_below_batch(state, transfer, today) { obstacles.push(:weight_below_batch) }
  newcomers = transfer.stay(today)
  if newcomers.unplanned() > 0 { obstacles.push(:harvest_date_passed) }
  if is_harvested_first(state, id, transfer.batch, newcomers.as_leaving(), today) {
    obstacles.push(:harvested_before_move)
  }

  obstacles
}

// Fish that waited past their harvest for a move would be missing from every projection meanwhile.
// A batch can only fall short on the day after a harvest, so those are the days to look at.
fn is_harvested_first(state: State, id: Str, batch: Str, move: Leaving, today: Date) -> Bool {
  claim if transfer_rules.outlasts_harvests(state, id, batch, move, today) returns does {
    result == not does
  }

  source = Stay.of_batch(state.batch(batch), today)
  approved = leaving_from(state, batch, :transfer(id), none, today)
  falls_short = source.fish.harvests.any(harvest => {
    if not source.first_day <= harvest.on.day_number() < move.day { return false }
    day = harvest.on.day_number() + 1
    waiting = approved.sum(other => if other.day >= day { Int(other.count) } else { 0 })
    source.count_on(day) < min(move.count + waiting, source.fish.count)
  })

  proof if not falls_short { lasts_through(source, move.count, approved, move.day) }
  falls_short
}

// Graded fish may be lighter than their batch, but not by much if they're most of it. Late fish are
// judged by what the projection at their destination has them weigh today.
fn is_below_batch(state: State, transfer: Transfer, today: Date) -> Bool {
  day = transfer.first_day(today)
  own_g = stay.known_grams_on(transfer.fish, state.growth_tables.get(transfer.to_site), day)
  is_most = transfer.count() * 4 > state.batch(transfer.batch).fish.count * 3
  min_percent = if is_most { 95 } else { 80 }
  own_g * 100 < batch_average_g(state, transfer.batch, day) * min_percent
}

// What a fish of the batch weighs on that day, by its own site's tables.
pub fn batch_average_g(state: State, batch_id: Str, day: DayNumber) -> Int {
  batch = state.batch(batch_id)
  stay.known_grams_on(batch.fish, state.growth_tables.get(batch.site), day)
}

// Returns what the transfer's fish would break at their destination.
pub fn breaches_of_transfer(
  state: State,
  id: Str,
  transfer: Transfer,
  today: Date,
) -> List<Breach> {
  claim if result.is_empty() and state.is_valid() {
    room.has_room(state, Newcomers.of_transfer(id, transfer, today))
  }

  others = others_at(state, state.pen(transfer.to_pen).site, :transfer(id), transfer.batch, today)
  site = destination(state, transfer.to_pen, others.values(), [])
  found = site.breaches(transfer.stay(today))
  proof if found.is_empty() and state.is_valid() {
    room.room_follows(state, Newcomers.of_transfer(id, transfer, today), others, site)
  }

  found
}

// A signature changes nothing that a projection goes by.
pub proof fn projects_alike(state: State, id: Str, a: Transfer, b: Transfer, today: Date) {
  claim if a.batch == b.batch
      and a.to_pen == b.to_pen
      and a.fish == b.fish
      and a.count() == b.count() {
    breaches_of_transfer(state, id, a, today) == breaches_of_transfer(state, id, b, today)
  }
}

// The fish in the transfer's batch that haven't been promised to another. An emergency comes before
// any ordinary transfer.
fn fish_left_for(state: State, id: Str, transfer: Transfer) -> Int {
  claim result <= state.batch(transfer.batch).fish.count

  var left = Int(state.batch(transfer.batch).fish.count)
  for row in state.transfers.all_with_key(it => it.approved_from, transfer.batch) {
    other = row.value()
    comes_first = other.is_emergency() or not transfer.is_emergency()
    if row.key() != id and comes_first { left -= other.fish.count }
  }

  left
}

// The fish that approved transfers other than `own` are to take from a batch, to the site `to` or
// else to anywhere.
pub fn leaving_from(
  state: State,
  batch: Str,
  own: Occupant,
  to: Text?,
  today: Date,
) -> List<Leaving> {
  claim result == room.leaving_from(state, batch, own, to, today)

  leaving_by(state, batch, today, (id, transfer) => {
    own != :transfer(id) and (to is none or to == transfer.to_site)
  })
}

// The fish that are to leave a batch by those of its approved transfers that are wanted.
pub fn leaving_by(
  state: State,
  batch: Str,
  today: Date,
  is_wanted: fn(Str, Transfer) -> Bool,
) -> List<Leaving> {
  ids = state.transfers.all_with_key(it => it.approved_from, batch).keys()
  proof room.are_the_approved(state, batch, ids)
  ids.filter_map(id => {
    transfer = try state.transfers.get(id)
    if is_wanted(id, transfer) { transfer.stay(today).as_leaving() } else { none }
  })
}

// Returns what a batch would break by following a new plan, which has to harvest all of its fish.
// A first plan, harvesting today and harvesting sooner than was planned are always allowed, since
// that's how a breach is put right.
pub fn breaches_of_plan(state: State, id: Str, revised: Batch, today: Date) -> List<Breach> {
  require Stay.of_batch(revised, today).unplanned() == 0
  claim if result.is_empty() and state.is_valid() { room.allows_plan(state, id, revised, today) }
  claim if room.needs_no_room(state, id, revised, today) { result.is_empty() }

  (current, planned) = (state.batch(id).fish, Stay.of_batch(revised, today))
  is_no_later = every day in planned.first_day..=planned.last_day() {
    stay.planned_from(revised.fish, day) <= stay.planned_from(current, day)
  }

  is_for_today = revised.fish.harvests.all(harvest => harvest.on <= today)
  if is_no_later or is_for_today or is_first_plan(state, id) { return [] }

  site_id = state.pen(revised.pen).site
  others = others_at(state, site_id, :batch(id), none, today)
  own_leaving = leaving_from(state, id, :batch(id), site_id, today)
  site = destination(state, revised.pen, others.values(), own_leaving)
  found = site.breaches(planned)
  proof if found.is_empty() and state.is_valid() {
    room.room_follows(state, Newcomers.of_batch(id, revised, today), others, site)
  }

  found
}

// A batch with no harvests may have had them replaced while it was empty, and since been recounted.
fn is_first_plan(state: State, id: Str) -> Bool {
  claim result == room.has_had_no_plan(state, id)

  state.batch(id).fish.harvests.is_empty()
    and state.records.all().under(id).values().all(record => record.kind != :replanned)
}

// What takes up room at a site, by its id.
pub type Occupant = batch(Text) | transfer(Text)

// Fish that are approved to leave still count, since they may never go.
pub fn stays_at(state: State, site: Str, today: Date) -> Map<Occupant, Stay> {
  // No fish at the site are overlooked, and nor are any that are approved to come or on their way.
  claim every id: Text {
    if state.batches.row(id) is some(batch) and batch.site == site and batch.fish.count > 0 {
      result.get(:batch(id)) == Stay.of_batch(batch, today)
    }
  }

  claim every id: Text {
    if state.transfers.row(id) is some(transfer)
        and transfer.to_site == site
        and transfer.stage is :approved | :in_transit(_) {
      result.get(:transfer(id)) == transfer.stay(today)
    }
  }

  claim every id: Text {
    if result.has(:transfer(id)) { state.transfers.has(id) }
  }

  var stays = Map<Occupant, Stay>()
  for row in state.batches.all_with_key(it => it.at_site, site) {
    stays[:batch(row.key())] = Stay.of_batch(row.value(), today)
  }

  for row in state.transfers.all_with_key(it => it.bound_for, site) {
    if row.value().holds_room() { stays[:transfer(row.key())] = row.value().stay(today) }
  }

  stays
}

// Where a transfer from that batch would go. It's the same whatever the transfer's count and days.
pub fn destination_of(state: State, id: Str, batch: Str, to_pen: Str, today: Date) -> Destination {
  others = others_at(state, state.pen(to_pen).site, :transfer(id), batch, today)
  destination(state, to_pen, others.values(), [])
}

// All the fish at a site but `own`, which are to leave the batch `source` if they're a transfer.
pub fn others_at(
  state: State,
  site: Str,
  own: Occupant,
  source: Text?,
  today: Date,
) -> Map<Occupant, Resident> {
  claim if state.is_valid() { room.has_all_others(state, site, own, source, today, result) }

  var stays = stays_at(state, site, today)
  _ = stays.swap_remove(own)
  var others = Map<Occupant, Resident>()
  for who, its_stay in stays {
    invariant every done: Occupant {
      if stays.get(done) is some(fish) and not _rest.has(done) {
        others.get(done) is some(resident)
          and resident.stay == fish
          and room.has_its_moves(state, site, own, source, today, done, resident)
      }
    }

    others[who] = match who {
      :batch(id) => Resident {
        stay: its_stay,
        leaving: leaving_from(state, id, own, site, today),
        is_source: source == id,
      }
      :transfer(id) => Resident { stay: its_stay, is_move: is_approved_from(state, id, site) }
    }
  }

  others
}

// Fish that are on their way have already left their batch, so there's no doubt about that move.
fn is_approved_from(state: State, id: Str, site: Str) -> Bool {
  transfer = state.transfers.get(id) else panic("no transfer is ever removed")
  transfer.stage is :approved and state.batch(transfer.batch).site == site
}

fn destination(
  state: State,
  pen_id: Str,
  take others: List<Resident>,
  take own_leaving: List<Leaving>,
) -> Destination {
  claim room.has_terms_of(state, pen_id, result)
  claim identical(result.others, old others) and result.own_leaving == old own_leaving

  pen = state.pen(pen_id)
  site = state.site(pen.site)
  Destination {
    pen_limit_kg: pen.limit_kg,
    site_limit_kg: site.limit_kg,
    is_at_sea: site.fjord is not none,
    empty_periods: if site.fjord is some(fjord) { state.fjord(fjord).empty_periods } else { [] },
    tables: state.growth_tables.get(pen.site),
    others,
    own_leaving,
  }
}

// Fish that are projected to be in a pen during an empty period. `period` is the first such.
pub data Conflict { fish: Occupant, pen: Text, period: EmptyPeriod }
pub Conflict is Json

// No ordinary approval causes one of these, but a new period, an emergency or a late harvest can.
pub fn conflicts(state: State, site: Str, periods: [EmptyPeriod], today: Date) -> List<Conflict> {
  in_order = periods.sorted_by(period => period.first_day)
  stays_at(state, site, today).filter_map((fish, its_stay) => {
    period = try in_order.first_where(period => projection.overlaps(its_stay, period))
    Conflict { fish, pen: its_stay.pen, period }
  })
}
