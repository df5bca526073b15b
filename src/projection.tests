import ./fixtures/basics { date, fast_tables, fish }
import ./stock { PositiveCount, YearClass }

// Fish of 100 g on day 0, which gain 10% a day and are all harvested on `last`.
fn visit(
  pen: Str,
  count: PositiveCount,
  first: DayNumber,
  last: DayNumber,
  year_class: YearClass = 2027,
) -> Stay {
  var visitors = fish(count, 100, [(last, count)])
  visitors.year_class = year_class
  Stay { pen, first_day: first, fish: visitors }
}

fn site(stays: List<Stay>) -> Destination {
  Destination {
    pen_limit_kg: 121,
    site_limit_kg: 200,
    is_at_sea: true,
    empty_periods: [],
    tables: fast_tables(),
    residents: stays.map(its_stay => Resident { stay: its_stay }),
  }
}

fn over(day: DayNumber, projected_kg: Int, limit_kg: Int) -> Overweight {
  Overweight { on: date(day), projected_kg, limit_kg }
}

fn period_of(first: DayNumber, last: DayNumber) -> EmptyPeriod {
  EmptyPeriod { first_day: date(first), last_day: date(last) }
}

test "fish may grow right up to a pen's limit, and no further" {
  expect site([]).breaches(visit("a", 1000, 0, 2)) == []
  expect site([]).breaches(visit("a", 1001, 0, 2)) == [:pen_limit(over(2, 122, 121))]
  expect site([]).breaches(visit("a", 1000, 0, 4)) == [:pen_limit(over(3, 134, 121))]
}

test "other fish count toward their own pen and the whole site, while they're there" {
  newcomers = visit("a", 1000, 0, 2)
  expect site([visit("a", 100, 0, 1)]).breaches(newcomers) == []
  expect site([visit("a", 1, 2, 9)]).breaches(newcomers) == [:pen_limit(over(2, 122, 121))]
  expect site([visit("b", 652, 0, 9)]).breaches(newcomers) == []
  expect site([visit("b", 653, 0, 9)]).breaches(newcomers) == [:site_limit(over(2, 201, 200))]
  expect site([visit("b", 5000, 3, 9)]).breaches(newcomers) == []
}

test "a stay can't touch an empty period, even by a day" {
  period = period_of(5, 7)
  fjord = Destination { ..site([]), empty_periods: [period] }
  for (first, last) in [(0, 4), (8, 9)] { expect fjord.breaches(visit("a", 1, first, last)) == [] }
  for (first, last) in [(0, 5), (7, 9), (6, 6), (0, 9)] {
    expect fjord.breaches(visit("a", 1, first, last)) == [:empty_period(period)]
  }
}

test "year classes share a site at sea only one after the other" {
  older = site([visit("b", 1, 2, 4, year_class: 2026)])
  mixed: Breach = :mixed_year_classes(Mixing { pen: "b", year_class: 2026 })
  expect older.breaches(visit("a", 1, 0, 1)) == [] and older.breaches(visit("a", 1, 5, 9)) == []
  expect older.breaches(visit("a", 1, 0, 2)) == [mixed]
  expect older.breaches(visit("a", 1, 4, 9)) == [mixed]

  hatchery = Destination { ..older, is_at_sea: false }
  expect hatchery.breaches(visit("a", 1, 0, 9)) == []
  expect hatchery.breaches(visit("b", 1, 0, 9)) == [mixed]
}

test "fish whose growth can't be projected don't fit" {
  expect Destination { ..site([]), tables: none }.breaches(visit("a", 1, 0, 1))
    == [:no_growth_tables]
  expect site([]).breaches(visit("a", 1, 0, 40)) == [:outgrows_tables]
  expect site([visit("b", 1, 0, 40)]).breaches(visit("a", 1, 24, 25)) == []
}

type ModelDay = Int where 0 <= it <= 9
type ModelCount = Int where 1 <= it <= 900
data Visit { is_same_pen: Bool, is_older: Bool, count: ModelCount, from: ModelDay, extra: ModelDay }

// The claims only say that what's accepted is safe. This also checks that what's safe is accepted.
test "it agrees with a walk through the calendar" (
  mine: Visit,
  others: [Visit; 2],
  empty_day: ModelDay,
) {
  var is_safe = true, milligrams = 100_000
  for day in 0..=mine.from + mine.extra {
    present = others.filter(other => other.from <= day <= other.from + other.extra)
    at_site = mine.count + present.sum(other => Int(other.count))
    in_pen = mine.count + present.sum(other => if other.is_same_pen { Int(other.count) } else { 0 })
    is_fine = in_pen * milligrams <= 121_000_000
      and at_site * milligrams <= 200_000_000
      and day != empty_day
      and not present.any(other => other.is_older)
    if day >= mine.from and not is_fine { is_safe = false }
    milligrams += (milligrams + 9) / 10
  }

  stays = others.map(other => {
    (pen, year) =
      (if other.is_same_pen { "a" } else { "b" }, if other.is_older { 2026 } else { 2027 })
    visit(pen, other.count, other.from, other.from + other.extra, year)
  })

  fjord = Destination { ..site(stays), empty_periods: [period_of(empty_day, empty_day)] }
  expect fjord.breaches(visit("a", mine.count, mine.from, mine.from + mine.extra)).is_empty()
    == is_safe
}

test "each empty period that's broken is reported, by first day and then last" (
  mine: Visit,
  periods: [(ModelDay, ModelDay); 4],
) {
  entered = periods.map(((from, extra)) => period_of(from, from + extra))
  var expected = List<Breach>()
  for first in 0..=mine.from + mine.extra {
    for last in max(first, mine.from)..20 {
      period = period_of(first, last)
      expected.grow_by(entered.count(other => other == period), :empty_period(period))
    }
  }

  fjord = Destination { ..site([]), empty_periods: entered }
  expect fjord.breaches(visit("a", 1, mine.from, mine.from + mine.extra)) == expected
}

type HeavyCount = Int where 1 <= it <= 150
type HeavyGrams = Int where 500 <= it <= 1200
data HeavyVisit { count: HeavyCount, grams: HeavyGrams, from: ModelDay, extra: ModelDay }

fn HeavyVisit.stay(self, pen: Str) -> Stay {
  Stay { pen, first_day: @from, fish: fish(@count, @grams, [(@from + @extra, @count)]) }
}

// The least that the fish can weigh on that day. They never lose weight.
fn HeavyVisit.least_mg(self, day: Int, has_tables: Bool) -> Int {
  if not @from <= day <= @from + @extra { return 0 }
  var each_mg = @grams * 1000
  for _ in 0..day {
    if has_tables and each_mg <= 1_000_000 { each_mg += (each_mg + 9) / 10 }
  }

  each_mg * @count
}

// An emergency goes ahead whatever is reported, so one breach mustn't hide another.
test "a limit that's sure to be broken is reported, even if some growth can't be projected" (
  mine: HeavyVisit,
  in_pen: HeavyVisit,
  elsewhere: HeavyVisit,
  has_tables: Bool,
) {
  var pen_breach: Breach? = none, site_breach: Breach? = none
  for day in reverse mine.from..mine.from + mine.extra + 1 {
    pen_mg = mine.least_mg(day, has_tables) + in_pen.least_mg(day, has_tables)
    site_mg = pen_mg + elsewhere.least_mg(day, has_tables)
    if pen_mg > 121_000_000 {
      pen_breach = :pen_limit(over(day, pen_mg.ceil_div(1_000_000), 121))
    }

    if site_mg > 200_000_000 {
      site_breach = :site_limit(over(day, site_mg.ceil_div(1_000_000), 200))
    }
  }

  var destination = site([in_pen.stay("a"), elsewhere.stay("b")])
  if not has_tables { destination.tables = none }
  found = destination.breaches(mine.stay("a"))
  expect found.first_where(breach => breach is :pen_limit(_)) == pen_breach
  expect found.first_where(breach => breach is :site_limit(_)) == site_breach
  expect found.has(:no_growth_tables) == not has_tables
}
