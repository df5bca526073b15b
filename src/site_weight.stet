// What a site would weigh. An approved move between its pens may be made or may not, so there are
// two totals: with all such moves made, and with none made.
import time { DayNumber }
import ./growth { GrowthTables }
import ./stay { Biomass, Leaving, Stay }

// Fish that are at a site, or have been promised a place there. `is_move` says that they're an
// approved move from another of its pens, and `leaving` has such moves out of a batch. `is_source`
// marks the batch that the transfer being judged is from.
pub data Resident {
  stay: Stay,
  is_move: Bool = false,
  leaving: List<Leaving> = [],
  is_source: Bool = false,
}

pub data Totals { none_made: Biomass, all_made: Biomass }

// ## What the claims mean

// In each of these, `judged` is a move that's made whether or not the approved ones are.
pub spec fn Resident.gone(self, judged: [Leaving], are_made: Bool) -> [Leaving] {
  if are_made { @leaving + judged } else { judged }
}

pub spec fn Resident.mg_on(
  self,
  judged: [Leaving],
  are_made: Bool,
  tables: GrowthTables,
  day: DayNumber,
) -> Int {
  if @is_move and not are_made { return 0 }
  @stay.known_biomass_on(tables, day, @gone(judged, are_made))
}

pub spec fn Resident.outgrows(
  self,
  judged: [Leaving],
  are_made: Bool,
  tables: GrowthTables,
  first: DayNumber,
  last: DayNumber,
) -> Bool {
  (are_made or not @is_move) and @stay.outgrows(tables, first, last, @gone(judged, are_made))
}

// Whether these are what the residents weigh together on each day from `first` through `last`.
pub spec fn Totals.are_of(
  self,
  residents: [Resident],
  judged: [Leaving],
  tables: GrowthTables,
  first: DayNumber,
  last: DayNumber,
) -> Bool {
  is_total(@none_made, residents, judged, false, tables, first, last)
    and is_total(@all_made, residents, judged, true, tables, first, last)
}

spec fn is_total(
  total: Biomass,
  residents: [Resident],
  judged: [Leaving],
  are_made: Bool,
  tables: GrowthTables,
  first: DayNumber,
  last: DayNumber,
) -> Bool {
  total.mg_by_day.size == last - first + 1
    and total.is_outgrown
      == residents.any(one => one.outgrows(judged, are_made, tables, first, last))
    and every day in first..=last {
      total.mg_by_day[day - first] == residents.sum(one => one.mg_on(judged, are_made, tables, day))
    }
}

// ## The totals

// Returns what the residents weigh on each of those days. `judged` leaves each of them in both.
pub fn totals(
  residents: [Resident],
  judged: [Leaving],
  tables: GrowthTables,
  first: DayNumber,
  last: DayNumber,
) -> Totals {
  require first <= last
  claim result.are_of(residents, judged, tables, first, last)

  var none_made = Biomass.nothing(first, last), all_made = Biomass.nothing(first, last)
  for one in residents {
    unmoved = one.stay.biomass_by_day(tables, first, last, judged)
    if not one.is_move { none_made = none_made.plus(unmoved) }
    all_made = if one.leaving.is_empty() {
      all_made.plus(unmoved)
    } else {
      all_made.plus(one.stay.biomass_by_day(tables, first, last, one.leaving + judged))
    }
  }

  Totals { none_made, all_made }
}

pub fn Totals.plus(self, other: Totals) -> Totals {
  Totals { none_made: @none_made.plus(other.none_made), all_made: @all_made.plus(other.all_made) }
}

// The site's weight, as its limit goes by: each day's greater total.
pub fn Totals.greater(self) -> Biomass {
  (unmoved, moved) = (@none_made.mg_by_day, @all_made.mg_by_day)
  Biomass {
    mg_by_day: List.filled_by(unmoved.size, at => max(unmoved[at], moved[at])),
    is_outgrown: @none_made.is_outgrown or @all_made.is_outgrown,
  }
}
