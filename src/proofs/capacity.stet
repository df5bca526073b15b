// Why the weights that are kept from one count to the next are those that an assessment works out.
part of capacity

// Whether these are the other fish at the site, over the days of the move's stay.
spec fn Neighbors.are_at(self, state: State, site: Text, move: Move) -> Bool {
  stays = assessment.stays_at(state, site, move.today)
  @first == move.move_on.day_number()
    and (any share in move.shares { share.on.day_number() == @last })
    and (every share in move.shares { share.on.day_number() <= @last })
    and @tables == (state.growth_tables.row(site) else growth.no_growth)
    and @source == stays.get(:batch(move.batch))
    and is_permutation(stays.values(), @rest + assessment.listed(@source))
    and @at_site.is_of(@rest, @tables, @first, @last)
}

spec fn Neighbors.is_total(self, total: Biomass, stays: [Stay]) -> Bool {
  total.is_of(stays, @tables, @first, @last)
}

spec fn Neighbors.are_weights(self, weights: Weights, stays: [Stay], pen: Text) -> Bool {
  @is_total(weights.at_site, stays)
    and @is_total(weights.in_pen, stays.filter(stay => stay.pen == pen))
}

proof fn weights_agree(
  neighbors: Neighbors,
  pen: Text,
  a: Weights,
  a_stays: [Stay],
  b: Weights,
  b_stays: [Stay],
) {
  require neighbors.are_weights(a, a_stays, pen),
    neighbors.are_weights(b, b_stays, pen),
    is_permutation(a_stays, b_stays)
  claim a == b
}
