// Why the weights that are kept from one count to the next are those that an assessment works out.
part of room

import ../site_fish

// Whether these are the totals of the site's residents but the move's batch, over the move's days.
spec fn is_weight_of(at_site: Totals, state: State, site: Text, move: Move) -> Bool {
  all = site_fish.residents_at(state, site, :transfer(unsaved), move.batch, move.today)
  residents = all.values().filter(resident => not resident.is_source)
  tables = state.growth_tables.row(site) else growth.no_growth
  at_site.are_of(residents, [], tables, move.first_day(), move.last_day())
}

// Whether it has the destination and the weights that an assessment of the move would.
spec fn Candidate.is_prepared(self, state: State) -> Bool {
  @move.is_askable(state)
    and is_destination(@destination, state, @pen, @move)
    and @destination.has_resident_weights(
      @pen,
      @in_pen,
      @at_site,
      @move.first_day(),
      @move.last_day(),
    )
}

// Whatever the count, the fish stay for the same days.
proof fn fills_the_days(move: Move, count: PositiveCount, newcomers: Stay) {
  require every share in move.shares { move.move_on <= share.on }
  require newcomers.first_day == move.first_day(), newcomers.fish.count == count
  require newcomers.fish.harvests == shares.plan(move.shares, count)
  claim newcomers.unplanned() == 0 and newcomers.last_day() == move.last_day()
}

spec fn is_destination(destination: Destination, state: State, pen: Text, move: Move) -> Bool {
  site_fish.destination_of(state, pen, :transfer(unsaved), move.batch, move.today) returns _
    and identical(
      destination,
      site_fish.destination_of(state, pen, :transfer(unsaved), move.batch, move.today),
    )
}

proof fn weights_agree(destination: Destination, newcomers: Stay, a: Weights, b: Weights) {
  require destination.has_weights(newcomers, a), destination.has_weights(newcomers, b)
  claim a == b
}
