// Why the fish that no approved move touches can be weighed once for both totals.
part of site_weight

proof fn splits_by_moves(
  residents: [Resident],
  judged: [Leaving],
  are_made: Bool,
  tables: GrowthTables,
  first: DayNumber,
  last: DayNumber,
) {
  spec touched = residents.filter(one => one.has_moves())
  spec rest = residents.filter(one => not one.has_moves())
  claim every day in first..=last {
    residents.sum(one => one.mg_on(judged, are_made, tables, day))
      == rest.sum(one => one.mg_on(judged, true, tables, day))
        + touched.sum(one => one.mg_on(judged, are_made, tables, day))
  }

  claim residents.any(one => one.outgrows(judged, are_made, tables, first, last))
    == (rest.any(one => one.outgrows(judged, true, tables, first, last))
      or touched.any(one => one.outgrows(judged, are_made, tables, first, last)))
}
