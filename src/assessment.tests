// The claims say that what's accepted has room. This checks the converse too: that nothing is
// refused for another pen's limit, another fjord's period, or fish that are elsewhere or not
// coming.
import time { DayNumber }
import ./farm { EmptyPeriod, Fjord, Pen, Site }
import ./projection { Overweight }
import ./replanning
import ./salmon { Source, walk }
import ./site_fish
import ./stay { fast_tables, fish }
import ./stock { Batch, PositiveCount }
import ./transfers { Cancellation, Departure, Stage }

pub table Place | site: Str  | limit_kg: Int {
  north1        | "north"    | 60
  north2        | "north"    | 90
  south1        | "south"    | 70
  tank1         | "hatchery" | 50
  tank2         | "hatchery" | 80
}

table site_limit_kg(site: Str) -> Int {
  "north" => 120
  "south" => 65
  else    => 100
}

table empty_day(site: Str) -> Int? {
  "north" => 6
  "south" => 4
  else    => none
}

pub fn date(day: DayNumber) -> Date { Date.from_day_number(day) }

pub fn empty_farm() -> State {
  var state = State {}
  for place in Place.all {
    if empty_day(place.site) is some(day) {
      period = EmptyPeriod { first_day: date(day), last_day: date(day) }
      state.fjords.put("{place.site}-fjord", Fjord { empty_periods: [period] })
    }

    fjord = empty_day(place.site).map(_ => "{place.site}-fjord")
    state.sites.put(place.site, Site { fjord, limit_kg: site_limit_kg(place.site) })
    state.growth_tables.put(place.site, fast_tables())
    state.pens.put(place.name, Pen { site: place.site, limit_kg: place.limit_kg })
  }

  state
}

pub type Days = Int where 0 <= it <= 4
pub type Hundreds = Int where 1 <= it <= 6
pub type Kind = batch | proposed | approved | half_sent | canceled

// Fish of 100 g, which come on the day `from`, and are harvested `days` later. A batch is there
// from day 0.
pub data Group {
  kind: Kind,
  place: Place,
  is_older: Bool,
  hundreds: Hundreds,
  from: Days,
  days: Days,
}

fn Group.weighed_day(self) -> Int {
  if @kind is :batch { 0 } else { @from }
}

fn Group.fish(self) -> stock.Fish {
  count: PositiveCount = @hundreds * 100
  var planned = fish(count, 100, [(@from + @days, count)])
  planned.weighed_on = date(@weighed_day())
  if @is_older { planned.year_class = 2026 }
  planned
}

fn Group.transfer(self, source: Place) -> Transfer {
  at = Moment.epoch()
  stage: Stage = match @kind {
    :batch | :proposed => :proposed
    :approved => :approved
    :half_sent => :in_transit(Departure { count: @hundreds * 50, by: "hanna", at })
    :canceled => :canceled(Cancellation { reason: "Storm", by: "hanna", at })
  }

  Transfer {
    batch: "source",
    from_site: source.site,
    from_pen: source.name,
    to_site: @place.site,
    to_pen: @place.name,
    fish: @fish(),
    proposed_by: "hanna",
    proposed_at: at,
    stage,
  }
}

pub fn Group.add_to(self, edit state: State, id: Str, source: Place) {
  if @kind is :batch {
    state.batches.put(id, Batch { site: @place.site, pen: @place.name, fish: @fish() })
  } else {
    state.transfers.put(id, @transfer(source))
  }
}

// What the group would weigh on that day, in milligrams.
fn Group.weight_on(self, day: Int) -> Int {
  if not @weighed_day() <= day <= @from + @days { return 0 }
  var each_mg = 100_000
  for _ in @weighed_day()..day { each_mg += (each_mg + 9) / 10 }
  each_mg * @hundreds * if @kind is :half_sent { 50 } else { 100 }
}

fn expected_breaches(mine: Group, others: [Group]) -> Set<Text> {
  site = mine.place.site
  var found = Set<Text>()
  for day in mine.from..=mine.from + mine.days {
    present =
      others.filter(other => other.kind is not :proposed | :canceled and other.weight_on(day) > 0)
    at_site = present.filter(other => other.place.site == site) + [mine]
    in_pen = at_site.filter(group => group.place == mine.place)
    if in_pen.sum(group => group.weight_on(day)) > mine.place.limit_kg * 1_000_000 {
      found.add("pen")
    }

    if at_site.sum(group => group.weight_on(day)) > site_limit_kg(site) * 1_000_000 {
      found.add("site")
    }

    if empty_day(site) == day { found.add("empty") }
    neighbors = if site == "hatchery" { in_pen } else { at_site }
    if neighbors.any(group => group.is_older != mine.is_older) { found.add("mixed") }
  }

  found
}

fn name_of(breach: Breach) -> Text {
  match breach {
    :pen_limit(_) => "pen"
    :site_limit(_) => "site"
    :empty_period(_) => "empty"
    :mixed_year_classes(_) => "mixed"
    :no_growth_tables | :outgrows_tables => "unknown"
  }
}

test "a transfer's breaches agree with a walk through the calendar" (
  wanted: Group,
  others: [Group; 4],
  source: Place,
) {
  // A proposal for the pen that its fish are in is refused.
  for place in Place.all.filter(place => place != source) {
    mine = Group {
      ..wanted,
      place,
      kind: if wanted.kind is :batch | :canceled { :proposed } else { wanted.kind },
    }

    var state = empty_farm()
    state.transfers.put("mine", mine.transfer(source))

    // The source has just these fish, so nothing of it is left to count.
    moving = stock.Fish { ..mine.fish(), count: mine.transfer(source).count() }
    state.batches.put("source", Batch { site: source.site, pen: source.name, fish: moving })
    for at, other in others { other.add_to(edit state, "{at}", source) }

    found = breaches_of_transfer(state, "mine", mine.transfer(source), date(0))
    expect Set.of(found.map(breach => name_of(breach))) == expected_breaches(mine, others)
  }
}

// Some fish, and the day that they're harvested or moved.
data Lot { day: Days, count: Hundreds }

// Whether every move finds its fish in the pen, when each takes those that are due soonest.
fn all_find_their_fish(harvests: [Lot], moves: [Lot]) -> Bool {
  var due = harvests.flat_map(lot => List.filled(lot.count, lot.day)).sorted()
  for move in moves.sorted_by(lot => lot.day) {
    due.retain(day => day >= move.day)
    if due.size < move.count { return false }
    due.remove_range(0, move.count)
  }

  true
}

test "a move is held up just when it, or an approved one, wouldn't find its fish" (
  harvests: [Lot; 3],
  moves: [Lot; 4],
) {
  var state = empty_farm(), approved = List<Lot>()
  plan = harvests.map(lot => (DayNumber(lot.day), PositiveCount(lot.count * 100)))
  planned = fish(plan.sum(harvest => Int(harvest.1)), 100, plan)
  state.batches.put("source", Batch { site: "hatchery", pen: "tank1", fish: planned })
  state.growth_tables.remove("hatchery")
  for at, move in moves {
    group = Group {
      kind: :approved,
      place: :north1,
      is_older: false,
      hundreds: move.count,
      from: move.day,
      days: 0,
    }

    passes = obstacles_to(state, "{at}", group.transfer(:tank1), date(0)) == [:no_clearance]
    expect passes == all_find_their_fish(harvests, approved + [move])
    if passes {
      group.add_to(edit state, "{at}", :tank1)
      approved.push(move)
    }
  }
}

// A group that's moved from the first or the second of two batches.
data Trip { group: Group, is_from_first: Bool }

fn Trip.transfer(self, sources: [Source; 2]) -> Transfer {
  at = if @is_from_first { 0 } else { 1 }
  Transfer { ..@group.transfer(sources[at].place), batch: "batch {at}" }
}

// Half of the trips are approved, whatever kind was drawn.
fn farm_with_trips(sources: [Source; 2], trips: [Trip; 4]) -> State {
  var state = empty_farm()
  for at, source in sources { state.batches.put("batch {at}", source.batch()) }
  for at, trip in trips {
    var transfer = trip.transfer(sources)
    if at % 2 == 0 { transfer.stage = :approved }
    state.transfers.put("{at}", transfer)
  }

  state
}

// The site's weight in kg on each of those days: the greater of two walks through the calendar, in
// both of which the transfer "mine" is made. None if any fish there have outgrown the tables.
fn site_kg(state: State, site: Str, today: Int, first: Int, last: Int) -> List<Int>? {
  var kg = List.filled(last - first + 1, 0)
  for are_made in [false, true] {
    days = walk(state, site, today, (id, transfer) => {
      transfer.to_site == site and (are_made or id == "mine" or transfer.from_site != site)
    })

    for at, salmon in days[first - today..last - today + 1] {
      if salmon.any(one => one.is_outgrown) { return none }
      kg[at] = max(kg[at], salmon.sum(one => one.mg).ceil_div(1_000_000))
    }
  }

  kg
}

fn expect_site_limit(found: [Breach], kg_by_day: List<Int>?, first: Int, limit_kg: Int) {
  expect found.has(:outgrows_tables) == (kg_by_day is none)
  kg = kg_by_day else return
  expected = kg.find_where(day_kg => day_kg > limit_kg).map(at => {
    Breach.site_limit(Overweight { on: date(first + at), projected_kg: kg[at], limit_kg })
  })

  expect found.first_where(breach => breach is :site_limit(_)) == expected
}

test "a transfer's site weighs what its fish do, with all moves within it made or with none" (
  sources: [Source; 2],
  trips: [Trip; 4],
  wanted: Trip,
  today: Days,
) {
  for place in Place.all {
    var state = farm_with_trips(sources, trips), trip = copy wanted
    trip.group = Group { ..trip.group, place, kind: :approved }
    mine = trip.transfer(sources)
    (first, last) = (max(trip.group.from, today), trip.group.from + trip.group.days)
    if mine.from_pen == mine.to_pen or last < today { continue }  // These are never projected.

    state.transfers.put("mine", mine)
    expected = site_kg(state, place.site, today, first, last)
    days = site_fish.destination_of(state, mine.to_pen, :transfer("mine"), mine.batch, date(today))
      .days(mine.stay(date(today)))
    expect days.map(all => all.map(day => day.site_kg)) == expected
    found = breaches_of_transfer(state, "mine", mine, date(today))
    expect_site_limit(found, expected, first, site_limit_kg(place.site))
  }
}

test "a new plan's site is weighed in the same way" (
  sources: [Source; 2],
  trips: [Trip; 4],
  today: Days,
) {
  // The plan ends on day 9, so it's later than any that was drawn, and has to be projected.
  var state = farm_with_trips(sources, trips), revised = sources[0].batch()
  half = revised.fish.count / 2
  revised.fish.harvests = fish(half * 2, 100, [(today + 1, half), (9, half)]).harvests
  if replanning.is_first_plan(state, "batch 0") { return }

  found = replanning.breaches_of_plan(state, "batch 0", revised, date(today))
  state.batches.put("batch 0", revised)
  expected = site_kg(state, revised.site, today, today, 9)
  expect_site_limit(found, expected, today, site_limit_kg(revised.site))
}
