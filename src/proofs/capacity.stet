// Why the weights that are kept from one count to the next are those that an assessment works out.
part of capacity

import ../site_fish

// Whether these are the other fish at the site, over the days of the move's stay.
spec fn Neighbors.are_at(self, state: State, site: Text, move: Move) -> Bool {
  residents = site_fish.residents_at(state, site, :transfer(unsaved), move.batch, move.today)
  @have_days_of(move)
    and @tables == (state.growth_tables.row(site) else growth.no_growth)
    and @at_site.are_of(
      residents.values().filter(other => not other.is_source),
      [],
      @tables,
      @first,
      @last,
    )
}

spec fn Neighbors.have_days_of(self, move: Move) -> Bool {
  @first == move.move_on.day_number()
    and (any share in move.shares { share.on.day_number() == @last })
    and every share in move.shares { share.on.day_number() <= @last }
}

// Whatever the count, the fish stay for the same days.
proof fn fills_the_days(neighbors: Neighbors, move: Move, count: PositiveCount, newcomers: Stay) {
  require neighbors.have_days_of(move), every share in move.shares { move.move_on <= share.on }
  require newcomers.first_day == neighbors.first, newcomers.fish.count == count
  require newcomers.fish.harvests == shares.plan(move.shares, count)
  claim newcomers.unplanned() == 0 and newcomers.last_day() == neighbors.last
}

spec fn is_destination(site: Destination, state: State, pen: Text, move: Move) -> Bool {
  site_fish.destination_of(state, pen, :transfer(unsaved), move.batch, move.today) returns _
    and identical(
      site,
      site_fish.destination_of(state, pen, :transfer(unsaved), move.batch, move.today),
    )
}

proof fn weights_agree(site: Destination, newcomers: Stay, a: Weights, b: Weights) {
  require site.has_weights(newcomers, a), site.has_weights(newcomers, b)
  claim a == b
}
