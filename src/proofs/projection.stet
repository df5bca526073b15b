// Why the newcomers' source can be weighed apart from the other fish at the site.
part of projection

proof fn splits_at_source(
  site: Destination,
  newcomers: Stay,
  are_made: Bool,
  tables: GrowthTables,
  first: DayNumber,
  last: DayNumber,
) {
  spec rest = site.others.filter(other => not other.is_source)
  spec source = site.others.filter(other => other.is_source)
  spec judged = [newcomers.as_leaving()]
  claim every day in first..=last {
    site.others.sum(other => other.mg_on(judged_from(other, newcomers), are_made, tables, day))
      == rest.sum(other => other.mg_on([], are_made, tables, day))
        + source.sum(other => other.mg_on(judged, are_made, tables, day))
  }

  claim site.others.any(
    other => other.outgrows(judged_from(other, newcomers), are_made, tables, first, last)
  )
    == (rest.any(other => other.outgrows([], are_made, tables, first, last))
      or source.any(other => other.outgrows(judged, are_made, tables, first, last)))
}
