// What it means for fish to have room in a pen: rules 1 and 2 of NOTES.md, in terms of the stored
// rows. Only claims use this. It reads whole tables, and shares no index or lookup with the code in
// assessment.stet, so that a slip there can't excuse itself.
part proofs/room

import time { Date, DayNumber }
import ./assessment { Occupant }
import ./farm { Fjord }
import ./growth { GrowthTables }
import ./projection { Destination }
import ./state { State }
import ./stay { Leaving, Stay }
import ./stock { Batch, Fish }
import ./transfers { Transfer }

// Fish that ask for room. So that they aren't counted twice, `own` is the transfer or the batch
// that they are, and `source` is any batch that they have yet to leave.
pub spec data Newcomers { stay: Stay, today: Date, own: Occupant, source: Text? = none }

// On every day that any of the newcomers are there, their pen and its site are within their limits,
// the fjord needn't be empty, and they meet no other year class.
pub spec fn has_room(state: State, newcomers: Newcomers) -> Bool {
  every day: DayNumber {
    if newcomers.stay.count_on(day) > 0 { has_room_on(state, newcomers, day) }
  }
}

// A batch's new plan harvests all of its fish, and they have room for the whole of their new stay
// if they need it.
pub spec fn allows_plan(state: State, id: Text, revised: Batch, today: Date) -> Bool {
  stay.due_from(revised.fish, today.day_number()) >= revised.fish.count
    and (needs_no_room(state, id, revised, today)
      or has_room(state, Newcomers.of_batch(id, revised, today)))
}

// A new plan needs no room if it's the batch's first, if it harvests no fish after today, or if it
// leaves no more of them to any later day than the old plan did.
pub spec fn needs_no_room(state: State, id: Text, revised: Batch, today: Date) -> Bool {
  current = state.batches.row(id) else return false
  is_for_today = every harvest in revised.fish.harvests { harvest.on <= today }
  is_no_later = every day: DayNumber {
    day < today.day_number() or stay.due_from(revised.fish, day) <= stay.due_from(current.fish, day)
  }

  has_had_no_plan(state, id) or is_for_today or is_no_later
}

pub spec fn has_had_no_plan(state: State, id: Text) -> Bool {
  batch = state.batches.row(id) else return false
  batch.fish.harvests.is_empty()
    and every key: (Text, Text) { key.0 != id or state.records.row(key)?.kind != :replanned }
}

spec fn has_room_on(state: State, newcomers: Newcomers, day: DayNumber) -> Bool {
  pen = state.pens.row(newcomers.stay.pen) else return false
  site = state.sites.row(pen.site) else return false
  tables = state.growth_tables.row(pen.site) else return false
  (its_pen, its_site) = (Area.pen(newcomers.stay.pen), Area.site(pen.site))

  is_within(state, newcomers, its_pen, tables, day, pen.limit_kg)
    and is_within(state, newcomers, its_site, tables, day, site.limit_kg)
    and match site.fjord {
      none => is_unmixed(state, newcomers, its_pen, day)
      some(id) => is_unmixed(state, newcomers, its_site, day)
        and state.fjords.row(id) is some(fjord)
        and is_open(fjord, day)
    }
}

spec fn is_within(
  state: State,
  newcomers: Newcomers,
  area: Area,
  tables: GrowthTables,
  day: DayNumber,
  limit_kg: Int,
) -> Bool {
  newcomers.stay.biomass_on(tables, day, []) + others_mg(state, newcomers, area, tables, day)
      <= limit_kg * 1_000_000
    // Fish that have outgrown the tables have no weight to add, so there can't be any.
    and newcomers.stay.is_projected_on(tables, day, [])
    and every who: Occupant {
      if other_in(state, newcomers, area, who) is some(other) {
        other.is_projected_on(tables, day, [])
      }
    }
}

spec fn others_mg(
  state: State,
  newcomers: Newcomers,
  area: Area,
  tables: GrowthTables,
  day: DayNumber,
) -> Int {
  occupants(state).sum(who => weight_in(state, newcomers, area, who, tables, day))
}

spec fn weight_in(
  state: State,
  newcomers: Newcomers,
  area: Area,
  who: Occupant,
  tables: GrowthTables,
  day: DayNumber,
) -> Int {
  if other_in(state, newcomers, area, who) is some(other) {
    other.biomass_on(tables, day, [])
  } else {
    0
  }
}

spec fn is_unmixed(state: State, newcomers: Newcomers, area: Area, day: DayNumber) -> Bool {
  every who: Occupant {
    if other_in(state, newcomers, area, who) is some(other) and other.count_on(day) > 0 {
      other.fish.year_class == newcomers.stay.fish.year_class
    }
  }
}

spec fn is_open(fjord: Fjord, day: DayNumber) -> Bool {
  every period in fjord.empty_periods {
    day < period.first_day.day_number() or period.last_day.day_number() < day
  }
}

// ## Which fish are where

spec type Area = pen(Text) | site(Text)

// Every batch and every transfer that the company has.
spec fn occupants(state: State) -> [Occupant] {
  state.batches.entries().map(((id, _)) => Occupant.batch(id))
    + state.transfers.entries().map(((id, _)) => Occupant.transfer(id))
}

spec fn other_in(state: State, newcomers: Newcomers, area: Area, who: Occupant) -> Stay? {
  other = try other_fish(state, newcomers, who)
  is_inside = match area {
    :pen(pen) => other.pen == pen
    :site(site) => state.pens.row(other.pen)?.site == site
  }

  if is_inside { other } else { none }
}

// The fish that are in a batch, or that a transfer has been approved to bring, apart from the
// newcomers themselves.
spec fn other_fish(state: State, newcomers: Newcomers, who: Occupant) -> Stay? {
  if who == newcomers.own { return none }
  match who {
    :batch(id) => {
      batch = try state.batches.row(id)
      leaving = if newcomers.source == id { newcomers.stay.fish.count } else { 0 }
      if batch.fish.count <= leaving { return none }
      fish = Fish { ..batch.fish, count: batch.fish.count - leaving }
      Stay { pen: batch.pen, first_day: newcomers.today.day_number(), fish }
    }
    :transfer(id) => {
      transfer = try state.transfers.row(id)
      if transfer.stage is :approved | :in_transit(_) {
        brought_by(transfer, newcomers.today)
      } else {
        none
      }
    }
  }
}

// A transfer brings the fish that were proposed, or as many of them as were sent. They come on the
// day of the move, or today if that has passed.
spec fn brought_by(transfer: Transfer, today: Date) -> Stay {
  first_day = if today < transfer.fish.weighed_on { transfer.fish.weighed_on } else { today }
  count = if transfer.stage is :in_transit(departure) {
    departure.count
  } else {
    transfer.fish.count
  }

  Stay {
    pen: transfer.to_pen,
    first_day: first_day.day_number(),
    fish: Fish { ..transfer.fish, count },
  }
}

// The fish that approved transfers other than `own` are to take from a batch.
pub spec fn leaving_from(state: State, batch: Text, own: Occupant, today: Date) -> [Leaving] {
  approved_from(state, batch).filter_map(id => {
    transfer = try state.transfers.row(id)
    if own == :transfer(id) { none } else { taken_by(brought_by(transfer, today)) }
  })
}

spec fn approved_from(state: State, batch: Text) -> [Text] {
  state.transfers.entries()
    .filter(((_, transfer)) => transfer.stage is :approved and transfer.batch == batch)
    .map(((id, _)) => id)
}

spec fn taken_by(move: Stay) -> Leaving { Leaving { day: move.first_day, count: move.fish.count } }

pub spec fn Newcomers.of_transfer(id: Text, transfer: Transfer, today: Date) -> Newcomers {
  Newcomers { stay: brought_by(transfer, today), today, own: :transfer(id), source: transfer.batch }
}

pub spec fn Newcomers.of_batch(id: Text, batch: Batch, today: Date) -> Newcomers {
  own_stay = Stay { pen: batch.pen, first_day: today.day_number(), fish: batch.fish }
  Newcomers { stay: own_stay, today, own: :batch(id) }
}
