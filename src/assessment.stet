// What stands in the way of a transfer, judged by what's stored now.
import json { Json }
import time { Date }
import ./projection { Breach, Destination }
import ./state { State }
import ./stay { Stay }
import ./transfers { Transfer }

// A reason to hold a transfer that doesn't come from its projection.
pub type Obstacle = no_clearance | not_enough_fish | destination_damaged | harvest_date_passed
pub Obstacle is Json

pub data Assessment { obstacles: List<Obstacle>, breaches: List<Breach> }
pub Assessment is Json

pub fn assess(state: State, transfer: Transfer, today: Date) -> Assessment {
  var obstacles = List<Obstacle>()
  if not state.pen(transfer.from_pen).is_cleared_on(today) { obstacles.push(:no_clearance) }
  if transfer.fish.count > state.batch(transfer.batch).fish.count {
    obstacles.push(:not_enough_fish)
  }

  if state.pen(transfer.to_pen).damage is not none { obstacles.push(:destination_damaged) }

  newcomers = transfer.stay(today)
  if newcomers.unplanned() > 0 {
    obstacles.push(:harvest_date_passed)
    return Assessment { obstacles, breaches: [] }
  }

  Assessment { obstacles, breaches: destination_of(state, transfer, today).breaches(newcomers) }
}

// Returns all the fish that take up room at a site, by the id of their batch.
fn stays_at(state: State, site: Str, today: Date) -> Map<Text, Stay> {
  var stays = Map<Text, Stay>()
  for row in state.batches.all_with_key(it => it.at_site, site) {
    stays[row.key()] = Stay.of_batch(row.value(), today)
  }

  stays
}

pub fn destination_of(state: State, transfer: Transfer, today: Date) -> Destination {
  var others = stays_at(state, transfer.to_site, today)

  // Fish that move within a site mustn't be counted in both pens.
  if edit others.get(transfer.batch) is some(source) {
    source.fish.count -= min(transfer.fish.count, source.fish.count)
  }

  destination(state, transfer.to_pen, others.values())
}

fn destination(state: State, pen_id: Str, take others: List<Stay>) -> Destination {
  pen = state.pen(pen_id)
  site = state.site(pen.site)
  Destination {
    pen_limit_kg: pen.limit_kg,
    site_limit_kg: site.limit_kg,
    is_at_sea: site.fjord is not none,
    empty_periods: if site.fjord is some(fjord) { state.fjord(fjord).empty_periods } else { [] },
    tables: state.growth_tables.get(pen.site),
    others,
  }
}
