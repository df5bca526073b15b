// The claims say that what's accepted has room. This checks the converse too: that nothing is
// refused for another pen's limit, another fjord's period, or fish that are elsewhere or not
// coming.
import time { DayNumber }
import ./farm { Fjord, Pen, Site }
import ./stay { fast_tables, fish }
import ./stock { PositiveCount }
import ./transfers { Cancellation, Departure, Stage }

pub table Place | site: Str  | limit_kg: Int {
  north1        | "north"    | 60
  north2        | "north"    | 90
  south1        | "south"    | 70
  tank1         | "hatchery" | 50
  tank2         | "hatchery" | 80
}

table site_limit_kg(site: Str) -> Int {
  "north" => 120
  "south" => 65
  else    => 100
}

table empty_day(site: Str) -> Int? {
  "north" => 6
  "south" => 4
  else    => none
}

pub fn date(day: DayNumber) -> Date { Date.from_day_number(day) }

pub fn empty_farm() -> State {
  var state = State {}
  for place in Place.all {
    if empty_day(place.site) is some(day) {
      period = EmptyPeriod { first_day: date(day), last_day: date(day) }
      state.fjords.put("{place.site}-fjord", Fjord { empty_periods: [period] })
    }

    fjord = empty_day(place.site).map(_ => "{place.site}-fjord")
    state.sites.put(place.site, Site { fjord, limit_kg: site_limit_kg(place.site) })
    state.growth_tables.put(place.site, fast_tables())
    state.pens.put(place.name, Pen { site: place.site, limit_kg: place.limit_kg })
  }

  state
}

pub type Days = Int where 0 <= it <= 4
pub type Hundreds = Int where 1 <= it <= 6
pub type Kind = batch | proposed | approved | half_sent | canceled

// Fish of 100 g, which come on the day `from`, and are harvested `days` later. A batch is there
// from day 0.
pub data Group {
  kind: Kind,
  place: Place,
  is_older: Bool,
  hundreds: Hundreds,
  from: Days,
  days: Days,
}

fn Group.weighed_day(self) -> Int {
  if @kind is :batch { 0 } else { @from }
}

fn Group.fish(self) -> stock.Fish {
  count: PositiveCount = @hundreds * 100
  var planned = fish(count, 100, [(@from + @days, count)])
  planned.weighed_on = date(@weighed_day())
  if @is_older { planned.year_class = 2026 }
  planned
}

fn Group.transfer(self, source: Place) -> Transfer {
  at = Moment.epoch()
  stage: Stage = match @kind {
    :batch | :proposed => :proposed
    :approved => :approved
    :half_sent => :in_transit(Departure { count: @hundreds * 50, by: "hanna", at })
    :canceled => :canceled(Cancellation { reason: "Storm", by: "hanna", at })
  }

  Transfer {
    batch: "source",
    from_site: source.site,
    from_pen: source.name,
    to_site: @place.site,
    to_pen: @place.name,
    fish: @fish(),
    proposed_by: "hanna",
    proposed_at: at,
    stage,
  }
}

pub fn Group.add_to(self, edit state: State, id: Str, source: Place) {
  if @kind is :batch {
    state.batches.put(id, Batch { site: @place.site, pen: @place.name, fish: @fish() })
  } else {
    state.transfers.put(id, @transfer(source))
  }
}

// What the group would weigh on that day, in milligrams.
fn Group.weight_on(self, day: Int) -> Int {
  if not @weighed_day() <= day <= @from + @days { return 0 }
  var each_mg = 100_000
  for _ in @weighed_day()..day { each_mg += (each_mg + 9) / 10 }
  each_mg * @hundreds * if @kind is :half_sent { 50 } else { 100 }
}

fn expected_breaches(mine: Group, others: [Group]) -> Set<Text> {
  site = mine.place.site
  var found = Set<Text>()
  for day in mine.from..=mine.from + mine.days {
    present =
      others.filter(other => other.kind is not :proposed | :canceled and other.weight_on(day) > 0)
    at_site = present.filter(other => other.place.site == site) + [mine]
    in_pen = at_site.filter(group => group.place == mine.place)
    if in_pen.sum(group => group.weight_on(day)) > mine.place.limit_kg * 1_000_000 {
      found.add("pen")
    }

    if at_site.sum(group => group.weight_on(day)) > site_limit_kg(site) * 1_000_000 {
      found.add("site")
    }

    if empty_day(site) == day { found.add("empty") }
    neighbors = if site == "hatchery" { in_pen } else { at_site }
    if neighbors.any(group => group.is_older != mine.is_older) { found.add("mixed") }
  }

  found
}

fn name_of(breach: Breach) -> Text {
  match breach {
    :pen_limit(_) => "pen"
    :site_limit(_) => "site"
    :empty_period(_) => "empty"
    :mixed_year_classes(_) => "mixed"
    :no_growth_tables | :outgrows_tables => "unknown"
  }
}

test "a transfer's breaches agree with a walk through the calendar" (
  wanted: Group,
  others: [Group; 4],
  source: Place,
) {
  for place in Place.all {
    mine = Group {
      ..wanted,
      place,
      kind: if wanted.kind is :batch | :canceled { :proposed } else { wanted.kind },
    }

    var state = empty_farm()
    state.transfers.put("mine", mine.transfer(source))

    // The source has just these fish, so nothing of it is left to count.
    moving = stock.Fish { ..mine.fish(), count: mine.transfer(source).count() }
    state.batches.put("source", Batch { site: source.site, pen: source.name, fish: moving })
    for at, other in others { other.add_to(edit state, "{at}", source) }

    found = breaches_of_transfer(state, "mine", mine.transfer(source), date(0))
    expect Set.of(found.map(breach => name_of(breach))) == expected_breaches(mine, others)
  }
}

// Some fish, and the day that they're harvested or moved.
data Lot { day: Days, count: Hundreds }

// Whether every move finds its fish in the pen, when each takes those that are due soonest.
fn all_find_their_fish(harvests: [Lot], moves: [Lot]) -> Bool {
  var due = harvests.flat_map(lot => List.filled(lot.count, lot.day)).sorted()
  for move in moves.sorted_by(lot => lot.day) {
    due.retain(day => day >= move.day)
    if due.size < move.count { return false }
    due.remove_range(0, move.count)
  }

  true
}

test "a move is held up just when it, or an approved one, wouldn't find its fish" (
  harvests: [Lot; 3],
  moves: [Lot; 4],
) {
  var state = empty_farm(), approved = List<Lot>()
  plan = harvests.map(lot => (DayNumber(lot.day), PositiveCount(lot.count * 100)))
  planned = fish(plan.sum(harvest => Int(harvest.1)), 100, plan)
  state.batches.put("source", Batch { site: "hatchery", pen: "tank1", fish: planned })
  state.growth_tables.remove("hatchery")
  for at, move in moves {
    group = Group {
      kind: :approved,
      place: :north1,
      is_older: false,
      hundreds: move.count,
      from: move.day,
      days: 0,
    }

    passes = obstacles_to(state, "{at}", group.transfer(:tank1), date(0)) == [:no_clearance]
    expect passes == all_find_their_fish(harvests, approved + [move])
    if passes {
      group.add_to(edit state, "{at}", :tank1)
      approved.push(move)
    }
  }
}
