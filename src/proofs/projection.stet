// Why the newcomers' source can be weighed apart from the other fish at the site.
part of projection

proof fn splits_at_source(
  destination: Destination,
  newcomers: Stay,
  are_made: Bool,
  tables: GrowthTables,
  first: DayNumber,
  last: DayNumber,
) {
  spec rest = destination.residents.filter(resident => not resident.is_source)
  spec source = destination.residents.filter(resident => resident.is_source)
  spec judged = [newcomers.as_leaving()]
  claim every day in first..=last {
    destination.residents.sum(
      resident => resident.mg_on(judged_from(resident, newcomers), are_made, tables, day)
    )
      == rest.sum(resident => resident.mg_on([], are_made, tables, day))
        + source.sum(resident => resident.mg_on(judged, are_made, tables, day))
  }

  claim destination.residents.any(
    resident => resident.outgrows(judged_from(resident, newcomers), are_made, tables, first, last)
  )
    == (rest.any(resident => resident.outgrows([], are_made, tables, first, last))
      or source.any(resident => resident.outgrows(judged, are_made, tables, first, last)))
}
