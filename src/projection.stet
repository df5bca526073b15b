// Whether fish fit at a destination for the whole of their stay.
part proofs/projection

import json { Json }
import time { Date, DayNumber }
import ./farm { EmptyPeriod, Kilograms }
import ./growth { GrowthTables }
import ./site_weight { Resident, Totals }
import ./stay { Biomass, Leaving, Stay }

pub const mg_per_kg = 1_000_000

// The fish being judged are the newcomers, and `residents` has the rest of the site's. If the
// newcomers are a batch with a new plan, `own_leaving` has its approved moves within the site.
pub data Destination {
  pen_limit_kg: Kilograms,
  site_limit_kg: Kilograms,
  is_at_sea: Bool,
  empty_periods: List<EmptyPeriod>,
  tables: GrowthTables?,
  residents: List<Resident>,
  own_leaving: List<Leaving> = [],
}

// `on` is the first day over the limit, and `projected_kg` is that day's weight, rounded up.
pub data Overweight { on: Date, projected_kg: Int, limit_kg: Int }

// The fish that the newcomers would meet.
pub data Mixing { pen: Text, year_class: Int }

pub type Breach =
  | pen_limit(Overweight)
  | site_limit(Overweight)
  | empty_period(EmptyPeriod)
  | mixed_year_classes(Mixing)
  | no_growth_tables
  | outgrows_tables

pub Breach is Json { tag = :member("kind") }

pub fn Breach.kind(self) -> Str {
  match self {
    :pen_limit(_) => "pen_limit"
    :site_limit(_) => "site_limit"
    :empty_period(_) => "empty_period"
    :mixed_year_classes(_) => "mixed_year_classes"
    :no_growth_tables => "no_growth_tables"
    :outgrows_tables => "outgrows_tables"
  }
}

// ## What the claims mean

spec fn is_within(stays: [Stay], tables: GrowthTables, day: DayNumber, limit_kg: Int) -> Bool {
  (every stay in stays { stay.is_projected_on(tables, day, []) })
    and stays.sum(stay => stay.known_biomass_on(tables, day, [])) <= limit_kg * 1_000_000
}

// The transfer being judged takes its fish from its source, whichever other moves are made.
pub spec fn judged_from(resident: Resident, newcomers: Stay) -> [Leaving] {
  if resident.is_source { [newcomers.as_leaving()] } else { [] }
}

// What the site weighs on a day, with the approved moves within it made or not.
pub spec fn Destination.site_mg(
  self,
  newcomers: Stay,
  are_made: Bool,
  tables: GrowthTables,
  day: DayNumber,
) -> Int {
  Resident { stay: newcomers, leaving: @own_leaving }.mg_on([], are_made, tables, day)
    + @residents.sum(
      resident => resident.mg_on(judged_from(resident, newcomers), are_made, tables, day)
    )
}

pub spec fn Destination.site_outgrows(
  self,
  newcomers: Stay,
  are_made: Bool,
  tables: GrowthTables,
  first: DayNumber,
  last: DayNumber,
) -> Bool {
  Resident { stay: newcomers, leaving: @own_leaving }.outgrows([], are_made, tables, first, last)
    or @residents.any(
      resident => resident.outgrows(judged_from(resident, newcomers), are_made, tables, first, last)
    )
}

pub spec fn Destination.site_is_within(
  self,
  newcomers: Stay,
  are_made: Bool,
  tables: GrowthTables,
  day: DayNumber,
) -> Bool {
  not @site_outgrows(newcomers, are_made, tables, day, day)
    and @site_mg(newcomers, are_made, tables, day) <= @site_limit_kg * 1_000_000
}

pub spec fn Destination.pen_holds(self, pen: Text) -> [Stay] {
  @residents.filter(resident => resident.stay.pen == pen).map(resident => resident.stay)
}

spec fn Destination.is_light_enough(self, newcomers: Stay, day: DayNumber) -> Bool {
  @tables is some(tables)
    and @site_is_within(newcomers, false, tables, day)
    and @site_is_within(newcomers, true, tables, day)
    and is_within(@pen_holds(newcomers.pen) + [newcomers], tables, day, @pen_limit_kg)
}

// Whether these are the weights for the newcomers' stay. The site's is the greater of its totals.
pub spec fn Destination.has_weights(self, newcomers: Stay, weights: Weights) -> Bool {
  tables = @tables else growth.no_growth
  (first, last, at_site) = (newcomers.first_day, newcomers.last_day(), weights.at_site)
  weights.in_pen.is_of(@pen_holds(newcomers.pen) + [newcomers], tables, first, last)
    and at_site.mg_by_day.size == last - first + 1
    and at_site.is_outgrown
      == (@site_outgrows(newcomers, false, tables, first, last)
        or @site_outgrows(newcomers, true, tables, first, last))
    and every day in first..=last {
      at_site.mg_by_day[day - first]
        == max(@site_mg(newcomers, false, tables, day), @site_mg(newcomers, true, tables, day))
    }
}

// Whether these are the weights that don't depend on the newcomers' count.
pub spec fn Destination.has_resident_weights(
  self,
  pen: Text,
  of_pen: Biomass,
  of_site: Totals,
  first: DayNumber,
  last: DayNumber,
) -> Bool {
  tables = @tables else growth.no_growth
  of_pen.is_of(@pen_holds(pen), tables, first, last)
    and of_site.are_of(
      @residents.filter(resident => not resident.is_source),
      [],
      tables,
      first,
      last,
    )
}

spec fn includes(period: EmptyPeriod, day: DayNumber) -> Bool {
  period.first_day.day_number() <= day <= period.last_day.day_number()
}

// The pen and the site are within their limits, the fjord needn't be empty, and the newcomers meet
// no other year class.
pub spec fn Destination.fits_on(self, newcomers: Stay, day: DayNumber) -> Bool {
  @is_light_enough(newcomers, day)
    and (every period in @empty_periods { not includes(period, day) })
    and every resident in @residents {
      if resident.stay.count_on(day) > 0 and (@is_at_sea or resident.stay.pen == newcomers.pen) {
        resident.stay.fish.year_class == newcomers.fish.year_class
      }
    }
}

// ## The checks

// Returns each empty period that the newcomers would break, and each other kind of rule once. Their
// plan has to harvest them all.
pub fn Destination.breaches(self, newcomers: Stay) -> List<Breach> {
  require newcomers.unplanned() == 0

  // If nothing is reported, the newcomers fit on every day that any of them are there.
  claim if result.is_empty() {
    every day: DayNumber {
      if newcomers.count_on(day) > 0 { @fits_on(newcomers, day) }
    }
  }

  // An emergency goes ahead regardless, so one empty period mustn't hide another.
  claim every period: EmptyPeriod {
    result.has(:empty_period(period))
      == (@empty_periods.has(period)
        and any day: DayNumber { includes(period, day) and newcomers.count_on(day) > 0 })
  }

  @breaches_given(newcomers, @weights(newcomers))
}

// What the pen and the site would hold on each day of the newcomers' stay.
pub data Weights { in_pen: Biomass, at_site: Biomass }

// An emergency goes ahead whatever is found. So even where growth can't be projected, the limits
// are checked against the least that the fish can weigh.
pub fn Destination.weights(self, newcomers: Stay) -> Weights {
  claim @has_weights(newcomers, result)

  tables = @tables else growth.no_growth
  (first, last) = (newcomers.first_day, newcomers.last_day())
  @weights_given(
    newcomers,
    @pen_weight(newcomers.pen, first, last),
    site_weight.totals(apart_from_source(@residents), [], tables, first, last),
  )
}

// The same, given what doesn't depend on the newcomers' count: the `pen_weight`, and the totals
// of the residents `apart_from_source`.
pub fn Destination.weights_given(
  self,
  newcomers: Stay,
  of_pen: Biomass,
  of_site: Totals,
) -> Weights {
  claim if @has_resident_weights(
    newcomers.pen,
    of_pen,
    of_site,
    newcomers.first_day,
    newcomers.last_day(),
  ) {
    @has_weights(newcomers, result)
  }

  tables = @tables else growth.no_growth
  (first, last) = (newcomers.first_day, newcomers.last_day())
  proof {
    splits_at_source(self, newcomers, false, tables, first, last)
    splits_at_source(self, newcomers, true, tables, first, last)
  }

  source = @residents.filter(resident => resident.is_source)
  own = Resident { stay: newcomers, leaving: @own_leaving }
  at_site = of_site
    .plus(site_weight.totals(source, [newcomers.as_leaving()], tables, first, last))
    .plus(site_weight.totals([own], [], tables, first, last))
  Weights {
    in_pen: of_pen.plus(newcomers.biomass_by_day(tables, first, last)),
    at_site: at_site.greater(),
  }
}

// For a pen's limit, fish count from their approval to come, and until they leave.
pub fn Destination.pen_weight(self, pen: Str, first: DayNumber, last: DayNumber) -> Biomass {
  require first <= last
  claim result.is_of(@pen_holds(pen), @tables else growth.no_growth, first, last)

  staying = @residents.filter(one => one.stay.pen == pen).map(one => Resident { stay: one.stay })
  site_weight.total_by_day(staying, @tables else growth.no_growth, first, last)
}

pub fn apart_from_source(residents: [Resident]) -> List<Resident> {
  residents.filter(resident => not resident.is_source)
}

// The same as `breaches`, for a caller who has a quicker way to work out the `weights`.
pub fn Destination.breaches_given(self, newcomers: Stay, weights: Weights) -> List<Breach> {
  claim every period: EmptyPeriod {
    result.has(:empty_period(period))
      == (@empty_periods.has(period) and overlaps(newcomers, period))
  }

  var found = @weight_breaches(newcomers, weights)
  broken = @empty_periods.filter(period => overlaps(newcomers, period))
  in_order = broken.sorted_by(period => (period.first_day, period.last_day))
  found.append(in_order.map(period => Breach.empty_period(period)))
  prove every period: EmptyPeriod {
    in_order.has(period) == (@empty_periods.has(period) and overlaps(newcomers, period))
  }

  prove every period: EmptyPeriod { found.has(:empty_period(period)) == in_order.has(period) }

  if @residents.first_where(resident => @would_mix(newcomers, resident.stay)) is some(resident) {
    found.push(:mixed_year_classes(Mixing {
      pen: resident.stay.pen,
      year_class: resident.stay.fish.year_class,
    }))
  }

  found
}

fn Destination.weight_breaches(self, newcomers: Stay, weights: Weights) -> List<Breach> {
  claim if result.is_empty() and @has_weights(newcomers, weights) {
    every day in newcomers.first_day..=newcomers.last_day() { @is_light_enough(newcomers, day) }
  }

  claim every breach in result { breach is not :empty_period(_) }

  Weights { in_pen, at_site } = weights
  first = newcomers.first_day
  var found = List<Breach>()
  if overweight(in_pen.mg_by_day, first, @pen_limit_kg) is some(over) {
    found.push(:pen_limit(over))
  }

  if overweight(at_site.mg_by_day, first, @site_limit_kg) is some(over) {
    found.push(:site_limit(over))
  }

  if @tables is none { found.push(:no_growth_tables) }
  if in_pen.is_outgrown or at_site.is_outgrown { found.push(:outgrows_tables) }
  found
}

// A weight that's exactly at its limit is allowed.
pub fn overweight(mg_by_day: [Int], first_day: DayNumber, limit_kg: Kilograms) -> Overweight? {
  claim (result is none) == every mg in mg_by_day { mg <= limit_kg * 1_000_000 }

  at = try mg_by_day.find_where(mg => mg > limit_kg * mg_per_kg)
  on = Date.from_day_number(first_day + at)
  Overweight { on, projected_kg: mg_by_day[at].ceil_div(mg_per_kg), limit_kg }
}

// Whether any of the fish are in their pen during the period. A stay's count only falls, so it's
// enough to look at the first day that they could be.
pub fn overlaps(fish: Stay, period: EmptyPeriod) -> Bool {
  claim result == any day: DayNumber { includes(period, day) and fish.count_on(day) > 0 }

  day = max(fish.first_day, period.first_day.day_number())
  day <= period.last_day.day_number() and fish.count_on(day) > 0
}

// At sea, disease passes from pen to pen, so a whole site holds one year class at a time.
fn Destination.would_mix(self, newcomers: Stay, resident: Stay) -> Bool {
  (@is_at_sea or resident.pen == newcomers.pen)
    and resident.fish.year_class != newcomers.fish.year_class
    and meet(newcomers, resident)
}

fn meet(a: Stay, b: Stay) -> Bool {
  claim result == any day: DayNumber { a.count_on(day) > 0 and b.count_on(day) > 0 }

  day = max(a.first_day, b.first_day)
  a.count_on(day) > 0 and b.count_on(day) > 0
}

// ## The projection, for people to read

// `count` and `average_g` are the newcomers'. Each weight is rounded up.
pub data ProjectedDay { on: Date, count: Int, average_g: Int, pen_kg: Int, site_kg: Int }
pub ProjectedDay is Json

// Returns each day of the newcomers' stay, or none if it can't be projected.
pub fn Destination.days(self, newcomers: Stay) -> List<ProjectedDay>? {
  if newcomers.unplanned() > 0 { return none }
  tables = try @tables
  (first, last) = (newcomers.first_day, newcomers.last_day())
  Weights { in_pen, at_site } = @weights(newcomers)
  if at_site.is_outgrown { return none }

  own = newcomers.biomass_by_day(tables, first, last).mg_by_day
  List.filled_by(own.size, at => {
    count = newcomers.count_on(first + at)
    ProjectedDay {
      on: Date.from_day_number(first + at),
      count,
      average_g: own[at].ceil_div(count * 1000),
      pen_kg: in_pen.mg_by_day[at].ceil_div(mg_per_kg),
      site_kg: at_site.mg_by_day[at].ceil_div(mg_per_kg),
    }
  })
}
