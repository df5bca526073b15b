// Where a site's weight is heading, if its approved transfers go ahead.
import format
import json { Json }
import time { Date, DayNumber }
import ./assessment
import ./farm { Kilograms, PlaceId }
import ./growth { GrowthTables }
import ./projection { mg_per_kg }
import ./site_fish
import ./site_weight { Resident }
import ./state { State }
import ./transfers { Transfer }

pub data SiteDay { on: Date, site_kg: Int }
pub data Over { on: Date, projected_kg: Int }

// `peak_on` is the earliest day with the highest weight. Weights are rounded up only to be shown.
pub data Summary { limit_kg: Kilograms, peak_kg: Int, peak_on: Date, first_over: Over? }
pub Summary is Json { writes_null = true }

pub data PenSummary { pen: PlaceId, summary: format.Flat<Summary> }

pub data Outlook {
  days: List<SiteDay>,
  site: Summary,
  pens: List<PenSummary>,
  is_lower_bound: Bool,
}

pub Outlook is Json

// Whether `over` is the first day on which the residents weigh more than the limit, and is none
// only if there's no such day.
spec fn is_first_over(
  over: Over?,
  residents: [Resident],
  tables: GrowthTables,
  first: DayNumber,
  last: DayNumber,
  limit_kg: Int,
) -> Bool {
  until = if over is some(found) { Int(found.on.day_number()) } else { last + 1 }
  (every day in first..until { mg_on(residents, tables, day) <= limit_kg * 1_000_000 })
    and (over is none
      or (first <= until <= last and mg_on(residents, tables, until) > limit_kg * 1_000_000))
}

// Returns the outlook from today through the day `last`, with the pens in order of id.
pub fn of_site(state: State, site: Str, today: Date, last: DayNumber) -> Outlook {
  require today.day_number() <= last
  spec all = expected_at(state, site, today)
  spec its_tables = state.growth_tables.row(site) else growth.no_growth
  claim is_first_over(
    result.site.first_over,
    all,
    its_tables,
    today.day_number(),
    last,
    state.site(site).limit_kg,
  )
  claim every shown in result.pens {
    in_pen = all.filter(one => one.stay.pen == shown.pen)
    limit_kg = state.pen(shown.pen).limit_kg
    is_first_over(
      shown.summary.value.first_over,
      in_pen,
      its_tables,
      today.day_number(),
      last,
      limit_kg,
    )
  }

  // No pen is overlooked, and no day is shown over the site's limit without a warning by then.
  claim every id: Text {
    if state.pens.row(id)?.site == site { result.pens.any(shown => shown.pen == id) }
  }

  claim every day in result.days {
    day.site_kg <= result.site.limit_kg
      or (result.site.first_over is some(over) and over.on <= day.on)
  }

  (residents, first) = (expected_at(state, site, today), today.day_number())
  tables = state.growth_tables.get(site) else growth.no_growth
  at_site = site_weight.total_by_day(residents, tables, first, last)
  pens = state.pens.all_with_key(it => it.site, site).keys().map(pen => {
    in_pen = residents.filter(one => one.stay.pen == pen)
    PenSummary {
      pen,
      summary: format.Flat(summary_of(in_pen, tables, first, last, state.pen(pen).limit_kg)),
    }
  })

  lacks_tables = not state.growth_tables.has(site) and at_site.mg_by_day.any(mg => mg > 0)
  Outlook {
    days: List.filled_by(at_site.mg_by_day.size, at => SiteDay {
      on: Date.from_day_number(first + at),
      site_kg: at_site.mg_by_day[at].ceil_div(mg_per_kg),
    }),
    site: summarize(at_site.mg_by_day, first, state.site(site).limit_kg),
    pens,
    is_lower_bound: lacks_tables or at_site.is_outgrown,
  }
}

fn summary_of(
  residents: [Resident],
  tables: GrowthTables,
  first: DayNumber,
  last: DayNumber,
  limit_kg: Kilograms,
) -> Summary {
  claim is_first_over(result.first_over, residents, tables, first, last, limit_kg)

  summarize(site_weight.total_by_day(residents, tables, first, last).mg_by_day, first, limit_kg)
}

fn summarize(mg_by_day: [Int], first: DayNumber, limit_kg: Kilograms) -> Summary {
  peak = mg_by_day.find_max_by(mg => mg) else panic("an outlook has at least one day")
  over = projection.overweight(mg_by_day, first, limit_kg)
  Summary {
    limit_kg,
    peak_kg: mg_by_day[peak].ceil_div(mg_per_kg),
    peak_on: Date.from_day_number(first + peak),
    first_over: over.map(day => Over { on: day.on, projected_kg: day.projected_kg }),
  }
}

// The fish at the site, and those that are taken to come, each with all that's taken to leave it.
fn expected_at(state: State, site: Str, today: Date) -> List<Resident> {
  site_fish.stays_at(state, site, today).filter_map((who, its_stay) => match who {
    :batch(id) => Resident {
      stay: its_stay,
      leaving: site_fish.leaving_by(state, id, today, (_, transfer) => is_going(transfer, today)),
    }
    :transfer(id) => {
      transfer = state.transfers.get(id) else panic("no transfer is ever removed")
      if transfer.stage is :approved and not is_going(transfer, today) { return none }
      Resident { stay: its_stay }
    }
  })
}

// An approved transfer is taken to go, unless it has `emergency_expired` or `harvest_date_passed`.
fn is_going(transfer: Transfer, today: Date) -> Bool {
  not assessment.has_expired(transfer, today) and transfer.stay(today).unplanned() == 0
}

spec fn mg_on(residents: [Resident], tables: GrowthTables, day: DayNumber) -> Int {
  residents.sum(one => one.mg_on([], are_made: true, tables, day))
}
