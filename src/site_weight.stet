// What a site would weigh. An approved move between its pens may be made or may not, so there are
// two totals: with all such moves made, and with none made.
part proofs/site_weight

import time { DayNumber }
import ./growth { GrowthTables }
import ./stay { Biomass, Leaving, Stay }

// Fish that are at a site, or have been promised a place there. `is_move` says that they're an
// approved move from another of its pens. `leaving` has the approved moves out of a batch: those
// within the site for an assessment, and all that are taken to go for an outlook. `is_source` marks
// the batch that the transfer being judged is from.
pub data Resident {
  stay: Stay,
  is_move: Bool = false,
  leaving: List<Leaving> = [],
  is_source: Bool = false,
}

pub data Totals { none_made: Biomass, all_made: Biomass }

// ## What the claims mean

// In each of these, `judged` is a move that's made whether or not the approved ones are.
pub spec fn Resident.gone(self, judged: [Leaving], are_made: Bool) -> [Leaving] {
  if are_made { @leaving + judged } else { judged }
}

pub spec fn Resident.mg_on(
  self,
  judged: [Leaving],
  are_made: Bool,
  tables: GrowthTables,
  day: DayNumber,
) -> Int {
  if @is_move and not are_made { return 0 }
  @stay.known_biomass_on(tables, day, @gone(judged, are_made))
}

pub spec fn Resident.outgrows(
  self,
  judged: [Leaving],
  are_made: Bool,
  tables: GrowthTables,
  first: DayNumber,
  last: DayNumber,
) -> Bool {
  (are_made or not @is_move) and @stay.outgrows(tables, first, last, @gone(judged, are_made))
}

// Whether these are what the residents weigh together on each day from `first` through `last`.
pub spec fn Totals.are_of(
  self,
  residents: [Resident],
  judged: [Leaving],
  tables: GrowthTables,
  first: DayNumber,
  last: DayNumber,
) -> Bool {
  is_total(@none_made, residents, judged, false, tables, first, last)
    and is_total(@all_made, residents, judged, true, tables, first, last)
}

pub spec fn is_total(
  total: Biomass,
  residents: [Resident],
  judged: [Leaving],
  are_made: Bool,
  tables: GrowthTables,
  first: DayNumber,
  last: DayNumber,
) -> Bool {
  total.mg_by_day.size == last - first + 1
    and total.is_outgrown
      == residents.any(one => one.outgrows(judged, are_made, tables, first, last))
    and every day in first..=last {
      total.mg_by_day[day - first] == residents.sum(one => one.mg_on(judged, are_made, tables, day))
    }
}

// ## The totals

// Returns what the residents weigh together on each day from `first` through `last`, with their
// approved moves made or not. `judged` leaves each of them either way.
pub fn total_by_day(
  residents: [Resident],
  tables: GrowthTables,
  first: DayNumber,
  last: DayNumber,
  judged: [Leaving] = [],
  are_made: Bool = true,
) -> Biomass {
  require first <= last
  claim is_total(result, residents, judged, are_made, tables, first, last)

  var total = Biomass.nothing(first, last)
  for one in residents {
    if one.is_move and not are_made { continue }
    gone = if are_made { one.leaving + judged } else { copy judged }
    total = total.plus(one.stay.biomass_by_day(tables, first, last, gone))
  }

  total
}

// Returns both totals. Fish that no approved move touches are only projected once.
pub fn totals(
  residents: [Resident],
  judged: [Leaving],
  tables: GrowthTables,
  first: DayNumber,
  last: DayNumber,
) -> Totals {
  require first <= last
  claim result.are_of(residents, judged, tables, first, last)

  proof {
    splits_by_moves(residents, judged, false, tables, first, last)
    splits_by_moves(residents, judged, true, tables, first, last)
  }

  touched = residents.filter(one => one.has_moves())
  rest = total_by_day(residents.filter(one => not one.has_moves()), tables, first, last, judged)
  Totals {
    none_made: rest.plus(total_by_day(touched, tables, first, last, judged, are_made: false)),
    all_made: rest.plus(total_by_day(touched, tables, first, last, judged, are_made: true)),
  }
}

fn Resident.has_moves(self) -> Bool { @is_move or not @leaving.is_empty() }

pub fn Totals.plus(self, other: Totals) -> Totals {
  Totals { none_made: @none_made.plus(other.none_made), all_made: @all_made.plus(other.all_made) }
}

// The site's weight, as its limit goes by: each day's greater total.
pub fn Totals.greater(self) -> Biomass {
  (unmoved, moved) = (@none_made.mg_by_day, @all_made.mg_by_day)
  Biomass {
    mg_by_day: List.filled_by(unmoved.size, at => max(unmoved[at], moved[at])),
    is_outgrown: @none_made.is_outgrown or @all_made.is_outgrown,
  }
}
