// Why a destination that the code finds no fault with has room by the stored rows.
part of room

// Whether `others` has all of the other fish at the newcomers' site.
pub spec fn has_all_others(
  state: State,
  newcomers: Newcomers,
  others: Map<Occupant, Stay>,
) -> Bool {
  pen = state.pens.row(newcomers.stay.pen) else return false
  every who: Occupant {
    if other_in(state, newcomers, :site(pen.site), who) is some(other) { others.get(who) == other }
  }
}

// Whether the destination has the limits, the tables and the empty periods that apply to the pen.
pub spec fn has_terms_of(state: State, pen_id: Text, destination: Destination) -> Bool {
  pen = state.pens.row(pen_id) else return false
  site = state.sites.row(pen.site) else return false
  destination.pen_limit_kg == pen.limit_kg
    and destination.site_limit_kg == site.limit_kg
    and destination.tables == state.growth_tables.row(pen.site)
    and destination.is_at_sea == (site.fjord is not none)
    and if site.fjord is some(id) {
      state.fjords.row(id)?.empty_periods == destination.empty_periods
    } else {
      true
    }
}

pub proof fn room_follows(
  state: State,
  newcomers: Newcomers,
  others: Map<Occupant, Stay>,
  destination: Destination,
) {
  require has_all_others(state, newcomers, others),
    has_terms_of(state, newcomers.stay.pen, destination)
  require identical(destination.others, others.values())
  require every day: DayNumber {
    if newcomers.stay.count_on(day) > 0 { destination.has_room_on(newcomers.stay, day) }
  }

  claim has_room(state, newcomers)

  prove every day: DayNumber {
    if newcomers.stay.count_on(day) > 0 { has_room_on(state, newcomers, day) }
  } by {
    if newcomers.stay.count_on(day) > 0 {
      room_follows_on(state, newcomers, others, destination, day)
    }
  }
}

proof fn room_follows_on(
  state: State,
  newcomers: Newcomers,
  others: Map<Occupant, Stay>,
  destination: Destination,
  day: DayNumber,
) {
  require has_all_others(state, newcomers, others),
    has_terms_of(state, newcomers.stay.pen, destination)
  require identical(destination.others, others.values()),
    destination.has_room_on(newcomers.stay, day)
  claim has_room_on(state, newcomers, day)

  pen = state.pens.row(newcomers.stay.pen) else return
  tables = destination.tables else return
  prove every who: Occupant {
    if others.get(who) is some(other) { destination.others.has(other) }
  }

  weights_are_covered(state, newcomers, others, pen.site, tables, day)
  prove is_within(state, newcomers, :site(pen.site), tables, day, destination.site_limit_kg)
  prove is_within(state, newcomers, :pen(newcomers.stay.pen), tables, day, destination.pen_limit_kg)
}

proof fn weights_are_covered(
  state: State,
  newcomers: Newcomers,
  others: Map<Occupant, Stay>,
  site: Text,
  tables: GrowthTables,
  day: DayNumber,
) {
  require has_all_others(state, newcomers, others), state.pens.row(newcomers.stay.pen)?.site == site
  claim others_mg(state, newcomers, :site(site), tables, day)
    <= others.values().sum(other => other.biomass_on(tables, day, []))
  claim others_mg(state, newcomers, :pen(newcomers.stay.pen), tables, day)
    <= others.values()
      .filter(other => other.pen == newcomers.stay.pen)
      .sum(other => other.biomass_on(tables, day, []))

  sum_is_covered(
    occupants(state),
    SpecMap.of(others),
    who => weight_in(state, newcomers, :site(site), who, tables, day),
    other => other.biomass_on(tables, day, []),
  )

  sum_is_covered(
    occupants(state),
    SpecMap.of(others),
    who => weight_in(state, newcomers, :pen(newcomers.stay.pen), who, tables, day),
    other => if other.pen == newcomers.stay.pen { other.biomass_on(tables, day, []) } else { 0 },
  )

  filter_sum(
    others.values(),
    other => other.pen == newcomers.stay.pen,
    other => other.biomass_on(tables, day, []),
  )
}

spec fn are_distinct(keys: [Occupant]) -> Bool {
  every i in 0..keys.size {
    every j in 0..i { keys[i] != keys[j] }
  }
}

// If each key's weight is covered by its own entry in the map, then so is their total.
proof fn sum_is_covered(
  keys: [Occupant],
  map: SpecMap<Occupant, Stay>,
  of_key: fn(Occupant) -> Int,
  of_stay: fn(Stay) -> Int,
) {
  require are_distinct(keys), every stay: Stay { of_stay(stay) >= 0 }
  require every key in keys {
    of_key(key) <= if map.get(key) is some(stay) { of_stay(stay) } else { 0 }
  }

  claim keys.sum(of_key) <= map.entry_list().map(entry => entry.value).sum(of_stay)

  last = keys.last() else return

  // The last key's entry is used up, so that it can't cover another key as well.
  map_sum_without(map.entry_list(), last, entry => of_stay(entry.value))
  sum_is_covered(keys[..keys.size - 1], map.without(last), of_key, of_stay)
}

// An index's walk gives the same ids as reading the whole table.
pub proof fn are_the_approved(state: State, batch: Text, ids: [Text]) {
  require every id: Text {
    ids.has(id)
      == (state.transfers.row(id) is some(transfer)
        and transfer.stage is :approved
        and transfer.batch == batch)
  }

  require every j in 0..ids.size {
    every i in 0..j { ids[i] < ids[j] }
  }

  claim ids == approved_from(state, batch)

  all = approved_from(state, batch)
  prove every j in 0..all.size {
    every i in 0..j { all[i] < all[j] }
  }

  prove every id in all { ids.has(id) }
  prove every id in ids { all.has(id) }
  same_members_sorted(ids, all, (a, b) => a < b)
}
