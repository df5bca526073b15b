// Why fish fit by the stored rows, if the code finds no fault with their destination.
part of fit

import ../site_fish

// Whether `residents` has all of the fish at the site but `own`, each with its moves.
pub spec fn has_all_residents(
  state: State,
  site: Text,
  own: site_fish.ResidentId,
  source: Text?,
  today: Date,
  residents: Map<site_fish.ResidentId, Resident>,
) -> Bool {
  every who: site_fish.ResidentId {
    if resident_stay(state, own, today, who) is some(its_stay)
        and state.pens.row(its_stay.pen)?.site == site {
      residents.get(who) is some(resident)
        and resident.stay == its_stay
        and has_its_moves(state, site, own, source, today, who, resident)
    }
  }
}

pub spec fn has_its_moves(
  state: State,
  site: Text,
  own: site_fish.ResidentId,
  source: Text?,
  today: Date,
  who: site_fish.ResidentId,
  resident: Resident,
) -> Bool {
  resident.is_move == is_approved_from(state, site, who) and match who {
    :batch(id) => resident.is_source == (source == id)
      and resident.leaving == leaving_from(state, id, own, site, today)
    :transfer(_) => not resident.is_source and resident.leaving.is_empty()
  }
}

// Whether the destination has the site's residents, and the newcomers' own approved moves.
pub spec fn has_fish_of(
  state: State,
  newcomers: Newcomers,
  residents: Map<site_fish.ResidentId, Resident>,
  destination: Destination,
) -> Bool {
  pen = state.pens.row(newcomers.stay.pen) else return false
  has_all_residents(state, pen.site, newcomers.own, newcomers.source, newcomers.today, residents)
    and identical(destination.residents, residents.values())
    and match newcomers.own {
      :batch(id) => newcomers.source is none
        and destination.own_leaving
          == leaving_from(state, id, newcomers.own, pen.site, newcomers.today)
      :transfer(_) => destination.own_leaving.is_empty()
    }
}

// Whether the destination has the limits, the tables and the empty periods that apply to the pen.
pub spec fn has_terms_of(state: State, pen_id: Text, destination: Destination) -> Bool {
  pen = state.pens.row(pen_id) else return false
  site = state.sites.row(pen.site) else return false
  destination.pen_limit_kg == pen.limit_kg
    and destination.site_limit_kg == site.limit_kg
    and destination.tables == state.growth_tables.row(pen.site)
    and destination.is_at_sea == (site.fjord is not none)
    and if site.fjord is some(id) {
      state.fjords.row(id)?.empty_periods == destination.empty_periods
    } else {
      true
    }
}

pub proof fn fit_follows(
  state: State,
  newcomers: Newcomers,
  residents: Map<site_fish.ResidentId, Resident>,
  destination: Destination,
) {
  require has_fish_of(state, newcomers, residents, destination),
    has_terms_of(state, newcomers.stay.pen, destination)
  require every day: DayNumber {
    if newcomers.stay.count_on(day) > 0 { destination.fits_on(newcomers.stay, day) }
  }

  claim fits(state, newcomers)

  prove every day: DayNumber {
    if newcomers.stay.count_on(day) > 0 { fits_on(state, newcomers, day) }
  } by {
    if newcomers.stay.count_on(day) > 0 {
      fit_follows_on(state, newcomers, residents, destination, day)
    }
  }
}

proof fn fit_follows_on(
  state: State,
  newcomers: Newcomers,
  residents: Map<site_fish.ResidentId, Resident>,
  destination: Destination,
  day: DayNumber,
) {
  require has_fish_of(state, newcomers, residents, destination),
    has_terms_of(state, newcomers.stay.pen, destination)
  require destination.fits_on(newcomers.stay, day)
  claim fits_on(state, newcomers, day)

  pen = state.pens.row(newcomers.stay.pen) else return
  tables = destination.tables else return
  prove every who: site_fish.ResidentId {
    if residents.get(who) is some(resident) { destination.residents.has(resident) }
  }

  pen_is_covered(state, newcomers, residents, destination, tables, day)
  prove is_within(state, newcomers, :pen(newcomers.stay.pen), tables, day, destination.pen_limit_kg)
  site_is_within(state, newcomers, residents, destination, pen.site, false, tables, day)
  site_is_within(state, newcomers, residents, destination, pen.site, true, tables, day)
}

proof fn pen_is_covered(
  state: State,
  newcomers: Newcomers,
  residents: Map<site_fish.ResidentId, Resident>,
  destination: Destination,
  tables: GrowthTables,
  day: DayNumber,
) {
  require has_fish_of(state, newcomers, residents, destination)
  claim residents_mg(state, newcomers, :pen(newcomers.stay.pen), tables, day)
    <= residents.values()
      .filter(resident => resident.stay.pen == newcomers.stay.pen)
      .sum(resident => resident.stay.known_biomass_on(tables, day, []))

  sum_is_covered(
    resident_ids(state),
    SpecMap.of(residents),
    who => weight_in(state, newcomers, :pen(newcomers.stay.pen), who, tables, day),
    resident => if resident.stay.pen == newcomers.stay.pen {
      resident.stay.known_biomass_on(tables, day, [])
    } else {
      0
    },
  )
}

proof fn site_is_within(
  state: State,
  newcomers: Newcomers,
  residents: Map<site_fish.ResidentId, Resident>,
  destination: Destination,
  site: Text,
  are_made: Bool,
  tables: GrowthTables,
  day: DayNumber,
) {
  require has_fish_of(state, newcomers, residents, destination),
    state.pens.row(newcomers.stay.pen)?.site == site
  require destination.site_is_within(newcomers.stay, are_made, tables, day)
  claim is_within(state, newcomers, :site(site, are_made), tables, day, destination.site_limit_kg)

  area = Area.site(site, are_made)
  prove every who: site_fish.ResidentId {
    if resident_in(state, newcomers, area, who) is some(its_stay) {
      residents.get(who) is some(resident)
        and destination.residents.has(resident)
        and resident.stay == its_stay
        and (are_made or not resident.is_move)
        and resident.gone(projection.judged_from(resident, newcomers.stay), are_made)
          == gone_from(state, newcomers, area, who)
    }
  }

  sum_is_covered(
    resident_ids(state),
    SpecMap.of(residents),
    who => weight_in(state, newcomers, area, who, tables, day),
    resident => resident.mg_on(
      projection.judged_from(resident, newcomers.stay),
      are_made,
      tables,
      day,
    ),
  )
}

spec fn are_distinct(keys: [site_fish.ResidentId]) -> Bool {
  every i in 0..keys.size {
    every j in 0..i { keys[i] != keys[j] }
  }
}

// If each key's weight is covered by its own entry in the map, then so is their total.
proof fn sum_is_covered(
  keys: [site_fish.ResidentId],
  map: SpecMap<site_fish.ResidentId, Resident>,
  of_key: fn(site_fish.ResidentId) -> Int,
  of_resident: fn(Resident) -> Int,
) {
  require are_distinct(keys), every resident: Resident { of_resident(resident) >= 0 }
  require every key in keys {
    of_key(key) <= if map.get(key) is some(resident) { of_resident(resident) } else { 0 }
  }

  claim keys.sum(of_key) <= map.entry_list().map(entry => entry.value).sum(of_resident)

  last = keys.last() else return

  // The last key's entry is used up, so that it can't cover another key as well.
  map_sum_without(map.entry_list(), last, entry => of_resident(entry.value))
  sum_is_covered(keys[..keys.size - 1], map.without(last), of_key, of_resident)
}

// An index's walk gives the same ids as reading the whole table.
pub proof fn are_the_approved(state: State, batch: Text, ids: [Text]) {
  require every id: Text {
    ids.has(id)
      == (state.transfers.row(id) is some(transfer)
        and transfer.stage is :approved
        and transfer.batch == batch)
  }

  require every j in 0..ids.size {
    every i in 0..j { ids[i] < ids[j] }
  }

  claim ids == approved_from(state, batch)

  all = approved_from(state, batch)
  prove every j in 0..all.size {
    every i in 0..j { all[i] < all[j] }
  }

  prove every id in all { ids.has(id) }
  prove every id in ids { all.has(id) }
  same_members_sorted(ids, all, (a, b) => a < b)
}
