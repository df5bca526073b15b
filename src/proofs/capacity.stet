// Why the weights that are kept from one count to the next are those that an assessment works out.
part of capacity

// Whether these are the other fish at the site, over the days of the move's stay.
spec fn Neighbors.are_at(self, state: State, site: Text, move: Move) -> Bool {
  others = assessment.others_at(state, site, :transfer(unsaved), move.batch, move.today)
  @first == move.move_on.day_number()
    and (any share in move.shares { share.on.day_number() == @last })
    and (every share in move.shares { share.on.day_number() <= @last })
    and @tables == (state.growth_tables.row(site) else growth.no_growth)
    and @at_site.are_of(projection.bystanders(others.values()), [], @tables, @first, @last)
}
