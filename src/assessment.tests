// The claims say that what's accepted has room. This checks the converse too: that nothing is
// refused for another pen's limit, another fjord's period, or fish that are elsewhere or not
// coming.
import time { DayNumber }
import ./fixtures/basics { date, fish }
import ./fixtures/salmon { expect_site_limit, site_kg }
import ./fixtures/small_farm {
  Days, Group, Hundreds, Place, Source, Trip, empty_day, empty_farm, farm_with_trips, site_limit_kg,
}
import ./stock { Batch, PositiveCount }

// What the group would weigh on that day, in milligrams.
fn Group.weight_on(self, day: Int) -> Int {
  if not @weighed_day() <= day <= @from + @days { return 0 }
  var each_mg = 100_000
  for _ in @weighed_day()..day { each_mg += (each_mg + 9) / 10 }
  each_mg * @hundreds * if @kind is :half_sent { 50 } else { 100 }
}

fn expected_breaches(mine: Group, others: [Group]) -> Set<Text> {
  site = mine.place.site
  var found = Set<Text>()
  for day in mine.from..=mine.from + mine.days {
    present =
      others.filter(other => other.kind is not :proposed | :canceled and other.weight_on(day) > 0)
    at_site = present.filter(other => other.place.site == site) + [mine]
    in_pen = at_site.filter(group => group.place == mine.place)
    if in_pen.sum(group => group.weight_on(day)) > mine.place.limit_kg * 1_000_000 {
      found.add("pen")
    }

    if at_site.sum(group => group.weight_on(day)) > site_limit_kg(site) * 1_000_000 {
      found.add("site")
    }

    if empty_day(site) == day { found.add("empty") }
    neighbors = if site == "hatchery" { in_pen } else { at_site }
    if neighbors.any(group => group.is_older != mine.is_older) { found.add("mixed") }
  }

  found
}

fn name_of(breach: Breach) -> Text {
  match breach {
    :pen_limit(_) => "pen"
    :site_limit(_) => "site"
    :empty_period(_) => "empty"
    :mixed_year_classes(_) => "mixed"
    :no_growth_tables | :outgrows_tables => "unknown"
  }
}

test "a transfer's breaches agree with a walk through the calendar" (
  wanted: Group,
  others: [Group; 4],
  source: Place,
) {
  // A proposal for the pen that its fish are in is refused.
  for place in Place.all.filter(place => place != source) {
    mine = Group {
      ..wanted,
      place,
      kind: if wanted.kind is :batch | :canceled { :proposed } else { wanted.kind },
    }

    var state = empty_farm()
    state.transfers.put("mine", mine.transfer(source))

    // The source has just these fish, so nothing of it is left to count.
    moving = stock.Fish { ..mine.fish(), count: mine.transfer(source).count() }
    state.batches.put("source", Batch { site: source.site, pen: source.name, fish: moving })
    for at, other in others { other.add_to(edit state, "{at}", source) }

    found = breaches_of_transfer(state, "mine", mine.transfer(source), date(0))
    expect Set.of(found.map(breach => name_of(breach))) == expected_breaches(mine, others)
  }
}

// Some fish, and the day that they're harvested or moved.
data Lot { day: Days, count: Hundreds }

// Whether every move finds its fish in the pen, when each takes those that are due soonest.
fn all_find_their_fish(harvests: [Lot], moves: [Lot]) -> Bool {
  var due = harvests.flat_map(lot => List.filled(lot.count, lot.day)).sorted()
  for move in moves.sorted_by(lot => lot.day) {
    due.retain(day => day >= move.day)
    if due.size < move.count { return false }
    due.remove_range(0, move.count)
  }

  true
}

test "a move is held up just when it, or an approved one, wouldn't find its fish" (
  harvests: [Lot; 3],
  moves: [Lot; 4],
) {
  var state = empty_farm(), approved = List<Lot>()
  plan = harvests.map(lot => (DayNumber(lot.day), PositiveCount(lot.count * 100)))
  planned = fish(plan.sum(harvest => Int(harvest.1)), 100, plan)
  state.batches.put("source", Batch { site: "hatchery", pen: "tank1", fish: planned })
  state.growth_tables.remove("hatchery")
  for at, move in moves {
    group = Group {
      kind: :approved,
      place: :north1,
      is_older: false,
      hundreds: move.count,
      from: move.day,
      days: 0,
    }

    passes = obstacles_to(state, "{at}", group.transfer(:tank1), date(0)) == [:no_clearance]
    expect passes == all_find_their_fish(harvests, approved + [move])
    if passes {
      group.add_to(edit state, "{at}", :tank1)
      approved.push(move)
    }
  }
}

test "a transfer's site weighs what its fish do, with all moves within it made or with none" (
  sources: [Source; 2],
  trips: [Trip; 4],
  wanted: Trip,
  today: Days,
) {
  for place in Place.all {
    var state = farm_with_trips(sources, trips), trip = copy wanted
    trip.group = Group { ..trip.group, place, kind: :approved }
    mine = trip.transfer(sources)
    (first, last) = (max(trip.group.from, today), trip.group.from + trip.group.days)
    if mine.from_pen == mine.to_pen or last < today { continue }  // These are never projected.

    state.transfers.put("mine", mine)
    expected = site_kg(state, place.site, today, first, last)
    days = site_fish.destination_of(state, mine.to_pen, :transfer("mine"), mine.batch, date(today))
      .days(mine.stay(date(today)))
    expect days.map(all => all.map(day => day.site_kg)) == expected
    found = breaches_of_transfer(state, "mine", mine, date(today))
    expect_site_limit(found, expected, first, site_limit_kg(place.site))
  }
}
