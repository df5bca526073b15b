// What it means for fish to fit in a pen: rules 1 and 2 of NOTES.md, in terms of the stored rows.
// Only claims use this. It reads whole tables, and shares no index or lookup with the code in
// site_fish.stet, so that a slip there can't excuse itself.
part proofs/fit

import time { Date, DayNumber }
import ./farm { Fjord }
import ./growth { GrowthTables }
import ./projection { Destination }
import ./site_fish { ResidentId }
import ./site_weight { Resident }
import ./state { State }
import ./stay { Leaving, Stay }
import ./stock { Batch, Fish }
import ./transfers { Transfer }

// Fish that ask for a place. So that they aren't counted twice, `own` is the transfer or the batch
// that they are, and `source` is any batch that they have yet to leave.
pub spec data Newcomers { stay: Stay, today: Date, own: ResidentId, source: Text? = none }

// On every day that any of the newcomers are there, their pen and its site are within their limits,
// the fjord needn't be empty, and they meet no other year class.
pub spec fn fits(state: State, newcomers: Newcomers) -> Bool {
  every day: DayNumber {
    if newcomers.stay.count_on(day) > 0 { fits_on(state, newcomers, day) }
  }
}

// A batch's new plan harvests all of its fish, and they fit for the whole of their new stay if
// it needs a projection.
pub spec fn allows_plan(state: State, id: Text, revised: Batch, today: Date) -> Bool {
  stay.due_from(revised.fish, today.day_number()) >= revised.fish.count
    and (needs_no_projection(state, id, revised, today)
      or fits(state, Newcomers.of_batch(id, revised, today)))
}

// A new plan needs no projection if it's the batch's first, if it harvests no fish after today, or
// if it leaves no more of them to any later day than the old plan did.
pub spec fn needs_no_projection(state: State, id: Text, revised: Batch, today: Date) -> Bool {
  current = state.batches.row(id) else return false
  is_for_today = every harvest in revised.fish.harvests { harvest.on <= today }
  is_no_later = every day: DayNumber {
    day < today.day_number() or stay.due_from(revised.fish, day) <= stay.due_from(current.fish, day)
  }

  has_had_no_plan(state, id) or is_for_today or is_no_later
}

pub spec fn has_had_no_plan(state: State, id: Text) -> Bool {
  batch = state.batches.row(id) else return false
  batch.fish.harvests.is_empty()
    and every key: (Text, Text) { key.0 != id or state.records.row(key)?.kind != :replanned }
}

spec fn fits_on(state: State, newcomers: Newcomers, day: DayNumber) -> Bool {
  pen = state.pens.row(newcomers.stay.pen) else return false
  site = state.sites.row(pen.site) else return false
  tables = state.growth_tables.row(pen.site) else return false
  its_pen = Area.pen(newcomers.stay.pen)
  (unmoved, its_site) = (Area.site(pen.site, false), Area.site(pen.site, true))

  is_within(state, newcomers, its_pen, tables, day, pen.limit_kg)
    and is_within(state, newcomers, unmoved, tables, day, site.limit_kg)
    and is_within(state, newcomers, its_site, tables, day, site.limit_kg)
    and match site.fjord {
      none => is_unmixed(state, newcomers, its_pen, day)
      some(id) => is_unmixed(state, newcomers, its_site, day)
        and state.fjords.row(id) is some(fjord)
        and is_open(fjord, day)
    }
}

spec fn is_within(
  state: State,
  newcomers: Newcomers,
  area: Area,
  tables: GrowthTables,
  day: DayNumber,
  limit_kg: Int,
) -> Bool {
  own_gone = gone_from(state, newcomers, area, newcomers.own)
  newcomers.stay.biomass_on(tables, day, own_gone)
        + residents_mg(state, newcomers, area, tables, day)
      <= limit_kg * 1_000_000
    // Fish that have outgrown the tables have no weight to add, so there can't be any.
    and newcomers.stay.is_projected_on(tables, day, own_gone)
    and every who: ResidentId {
      if resident_in(state, newcomers, area, who) is some(its_stay) {
        its_stay.is_projected_on(tables, day, gone_from(state, newcomers, area, who))
      }
    }
}

spec fn residents_mg(
  state: State,
  newcomers: Newcomers,
  area: Area,
  tables: GrowthTables,
  day: DayNumber,
) -> Int {
  resident_ids(state).sum(who => weight_in(state, newcomers, area, who, tables, day))
}

spec fn weight_in(
  state: State,
  newcomers: Newcomers,
  area: Area,
  who: ResidentId,
  tables: GrowthTables,
  day: DayNumber,
) -> Int {
  if resident_in(state, newcomers, area, who) is some(its_stay) {
    its_stay.biomass_on(tables, day, gone_from(state, newcomers, area, who))
  } else {
    0
  }
}

spec fn is_unmixed(state: State, newcomers: Newcomers, area: Area, day: DayNumber) -> Bool {
  every who: ResidentId {
    if resident_in(state, newcomers, area, who) is some(its_stay) and its_stay.count_on(day) > 0 {
      its_stay.fish.year_class == newcomers.stay.fish.year_class
    }
  }
}

spec fn is_open(fjord: Fjord, day: DayNumber) -> Bool {
  every period in fjord.empty_periods {
    day < period.first_day.day_number() or period.last_day.day_number() < day
  }
}

// ## Which fish are where

// A site is weighed twice: with all the approved moves between its pens made, and with none made.
spec type Area = pen(Text) | site(id: Text, are_moves_made: Bool)

// Every batch and every transfer that the company has.
spec fn resident_ids(state: State) -> [ResidentId] {
  state.batches.entries().map(((id, _)) => ResidentId.batch(id))
    + state.transfers.entries().map(((id, _)) => ResidentId.transfer(id))
}

spec fn resident_in(state: State, newcomers: Newcomers, area: Area, who: ResidentId) -> Stay? {
  its_stay = try resident_stay(state, newcomers.own, newcomers.today, who)
  is_inside = match area {
    :pen(pen) => its_stay.pen == pen
    :site(site, are_moves_made) => state.pens.row(its_stay.pen)?.site == site
      and (are_moves_made or not is_approved_from(state, site, who))
  }

  if is_inside { its_stay } else { none }
}

spec fn is_approved_from(state: State, site: Text, who: ResidentId) -> Bool {
  :transfer(id) = who else return false
  transfer = state.transfers.row(id) else return false
  transfer.stage is :approved and state.batches.row(transfer.batch)?.site == site
}

// The fish that a batch is taken to lose. They only come off a site's weight, and only if they're
// counted in another of its pens. The newcomers' own move is always made.
spec fn gone_from(state: State, newcomers: Newcomers, area: Area, who: ResidentId) -> [Leaving] {
  :site(site, are_moves_made) = area else return []
  :batch(id) = who else return []
  own = if newcomers.source == id { [taken_by(newcomers.stay)] } else { [] }
  if are_moves_made {
    leaving_from(state, id, newcomers.own, site, newcomers.today) + own
  } else {
    own
  }
}

// The fish that are in a batch, or that a transfer has been approved to bring, apart from `own`.
spec fn resident_stay(state: State, own: ResidentId, today: Date, who: ResidentId) -> Stay? {
  if who == own { return none }
  match who {
    :batch(id) => {
      batch = try state.batches.row(id)
      if batch.fish.count == 0 { return none }
      Stay { pen: batch.pen, first_day: today.day_number(), fish: batch.fish }
    }
    :transfer(id) => {
      transfer = try state.transfers.row(id)
      if transfer.stage is :approved | :in_transit(_) { brought_by(transfer, today) } else { none }
    }
  }
}

// A transfer brings the fish that were proposed, or as many of them as were sent. They come on the
// day of the move, or today if that has passed.
spec fn brought_by(transfer: Transfer, today: Date) -> Stay {
  first_day = if today < transfer.fish.weighed_on { transfer.fish.weighed_on } else { today }
  count = if transfer.stage is :in_transit(departure) {
    departure.count
  } else {
    transfer.fish.count
  }

  Stay {
    pen: transfer.to_pen,
    first_day: first_day.day_number(),
    fish: Fish { ..transfer.fish, count },
  }
}

// The fish that approved transfers other than `own` are to take from a batch, to the site `to` or
// else to anywhere.
pub spec fn leaving_from(
  state: State,
  batch: Text,
  own: ResidentId,
  to: Text?,
  today: Date,
) -> [Leaving] {
  approved_from(state, batch).filter_map(id => {
    transfer = try state.transfers.row(id)
    is_wanted = own != :transfer(id) and (to is none or to == transfer.to_site)
    if is_wanted { taken_by(brought_by(transfer, today)) } else { none }
  })
}

spec fn approved_from(state: State, batch: Text) -> [Text] {
  state.transfers.entries()
    .filter(((_, transfer)) => transfer.stage is :approved and transfer.batch == batch)
    .map(((id, _)) => id)
}

spec fn taken_by(move: Stay) -> Leaving { Leaving { day: move.first_day, count: move.fish.count } }

pub spec fn Newcomers.of_transfer(id: Text, transfer: Transfer, today: Date) -> Newcomers {
  Newcomers { stay: brought_by(transfer, today), today, own: :transfer(id), source: transfer.batch }
}

pub spec fn Newcomers.of_batch(id: Text, batch: Batch, today: Date) -> Newcomers {
  own_stay = Stay { pen: batch.pen, first_day: today.day_number(), fish: batch.fish }
  Newcomers { stay: own_stay, today, own: :batch(id) }
}
