// How many of a group of fish are in their pen on each day to come, and what they weigh.
import time { Date, DayNumber }
import ./growth { GrowthTables, Milligrams }
import ./stock { Batch, Count, Fish }

// Fish that are in a pen from `first_day`. That's today, unless they have yet to be moved there.
pub data Stay { pen: Text, first_day: DayNumber, fish: Fish }

pub fn Stay.of_batch(batch: Batch, today: Date) -> Stay {
  Stay { pen: batch.pen, first_day: today.day_number(), fish: batch.fish }
}

// Fish that a transfer is to take out of their pen. They no longer count there on that day.
pub data Leaving { day: DayNumber, count: Count }

// The same fish, as the pen that they come from sees them.
pub fn Stay.as_leaving(self) -> Leaving { Leaving { day: @first_day, count: @fish.count } }

// How many fish the plan harvests on that day or later. Claims use this one, and code the next.
pub spec fn due_from(fish: Fish, day: Int) -> Int {
  fish.harvests.filter(harvest => day <= harvest.on.day_number()).sum(harvest => harvest.count)
}

pub fn planned_from(fish: Fish, day: DayNumber) -> Int {
  claim result >= 0
  claim result == due_from(fish, day)

  fish.harvests.sum(harvest => if harvest.on.day_number() >= day { Int(harvest.count) } else { 0 })
}

// Fish whose harvest is overdue, or that never had a plan. Nothing says when they'll leave, so a
// projection has them stay for good.
pub fn Stay.unplanned(self) -> Int { max(@fish.count - planned_from(@fish, @first_day), 0) }

// Fish still count on the day of their harvest. If some have died or left since the plan was made,
// they're taken to be those that were to go first, which keeps the most fish for longest.
pub fn Stay.count_on(self, day: DayNumber) -> Count {
  // Fish only leave by the harvests that have passed. `short` is those that the plan expects and
  // the pen no longer has.
  claim if day < @first_day {
    result == 0
  } else {
    passed = due_from(@fish, @first_day) - due_from(@fish, day)
    short = max(due_from(@fish, @first_day) - @fish.count, 0)
    result == @fish.count - max(passed - short, 0)
  }

  if day < @first_day { 0 } else { min(@fish.count, @unplanned() + planned_from(@fish, day)) }
}

// The day of the last harvest.
pub fn Stay.last_day(self) -> DayNumber {
  claim result >= @first_day
  claim result == @first_day or @fish.harvests.any(harvest => harvest.on.day_number() == result)
  claim every harvest in @fish.harvests { harvest.on.day_number() <= result }

  var last = @first_day
  for harvest in @fish.harvests { last = max(last, harvest.on.day_number()) }
  last
}

// How many of the fish are left on a day, if transfers take some of them too. Those come out of the
// earliest harvests from their day on, once any unplanned fish have gone.
pub spec fn Stay.left_on(self, leaving: [Leaving], day: DayNumber) -> Count {
  // A transfer takes no more fish than it moves, and none before its day.
  claim @count_on(day) - taken_through(leaving, day) <= result <= @count_on(day)
  decreases max(day - @first_day, 0)

  if day < @first_day { return 0 }
  prove taken_through(leaving, day) == taken_through(leaving, day - 1) + taken_on(leaving, day)
  prove due_from(@fish, day) <= due_from(@fish, day - 1)
  unharvested = if day == @first_day {
    @fish.count
  } else {
    after_harvest(@left_on(leaving, day - 1), due_from(@fish, day - 1), due_from(@fish, day))
  }

  max(unharvested - taken_on(leaving, day), 0)
}

// A day's harvest takes what was planned for it, but no fish that later ones call for.
spec fn after_harvest(count: Int, due: Int, due_later: Int) -> Int {
  min(count, max(count - (due - due_later), due_later))
}

spec fn taken_through(leaving: [Leaving], day: Int) -> Int {
  leaving.sum(move => if move.day <= day { move.count } else { 0 })
}

spec fn taken_on(leaving: [Leaving], day: Int) -> Int {
  leaving.sum(move => if move.day == day { move.count } else { 0 })
}

spec fn harvested_on(fish: Fish, day: Int) -> Int {
  fish.harvests.sum(harvest => if harvest.on.day_number() == day { harvest.count } else { 0 })
}

// Returns how many fish are taken on each day from `first` through `last`.
fn taken_by_day(leaving: [Leaving], first: DayNumber, last: DayNumber) -> List<Int> {
  require first <= last
  claim result.size == last - first + 1
  claim every day in first..=last { result[day - first] == taken_on(leaving, day) }

  var taken = List.filled(last - first + 1, 0)
  for move in leaving {
    if first <= move.day <= last { taken[move.day - first] += move.count }
  }

  taken
}

// Returns how many fish the plan harvests on each of those days.
fn harvested_by_day(fish: Fish, first: DayNumber, last: DayNumber) -> List<Int> {
  require first <= last
  claim result.size == last - first + 1
  claim every day in first..=last { result[day - first] == harvested_on(fish, day) }

  var harvested = List.filled(last - first + 1, 0)
  for harvest in fish.harvests {
    day = harvest.on.day_number()
    if first <= day <= last { harvested[day - first] += harvest.count }
  }

  harvested
}

// Returns how many of the fish are left on each day from `first` through `last`.
fn Stay.left_by_day(self, leaving: [Leaving], first: DayNumber, last: DayNumber) -> List<Count> {
  require first <= last
  claim result.size == last - first + 1
  claim every day in first..=last { result[day - first] == @left_on(leaving, day) }

  var counts = List.filled(last - first + 1, Count(0))
  if last < @first_day { return counts }

  harvested = harvested_by_day(@fish, @first_day, last)
  moved = taken_by_day(leaving, @first_day, last)
  var count = @fish.count, due = planned_from(@fish, @first_day)
  for day in @first_day..last + 1 {
    invariant due == due_from(@fish, day)
    invariant count
      == if day == @first_day {
        @fish.count
      } else {
        after_harvest(@left_on(leaving, day - 1), due_from(@fish, day - 1), due)
      }

    // Moved fish are gone before the day is counted, but harvested fish only go after it.
    count = max(count - moved[day - @first_day], 0)
    if day >= first { counts[day - first] = count }
    due -= harvested[day - @first_day]
    count = min(count, max(count - harvested[day - @first_day], due))
  }

  counts
}

// What one of the fish weighs on a day, or none if it has outgrown the tables by then.
pub spec fn weight_on(fish: Fish, tables: GrowthTables, day: DayNumber) -> Milligrams? {
  decreases max(day - fish.weighed_on.day_number(), 0)

  if day <= fish.weighed_on.day_number() { return fish.average_g * 1000 }
  tables.grow(try weight_on(fish, tables, day - 1), day - 1)
}

// The same, but fish that have outgrown the tables keep the last weight that's known.
spec fn known_weight_on(fish: Fish, tables: GrowthTables, day: DayNumber) -> Milligrams {
  decreases max(day - fish.weighed_on.day_number(), 0)

  if day <= fish.weighed_on.day_number() { return fish.average_g * 1000 }
  weight_on(fish, tables, day) else known_weight_on(fish, tables, day - 1)
}

// Returns what one of the fish weighs on a day, in grams and rounded up. If their growth can't be
// projected that far, it's the last weight that's known.
pub fn known_grams_on(fish: Fish, tables: GrowthTables?, day: DayNumber) -> Int {
  claim result >= fish.average_g
  claim if tables is none { result == fish.average_g }
  claim if tables is some(table) and weight_on(fish, table, day) is some(mg) {
    (result - 1) * 1000 < mg <= result * 1000
  }

  // Fish that outgrow the tables are no lighter than they were on any day before.
  claim every earlier: DayNumber {
    if earlier <= day and tables is some(table) and weight_on(fish, table, earlier) is some(mg) {
      mg <= result * 1000
    }
  }

  given = tables else return fish.average_g
  var weight: Milligrams = fish.average_g * 1000, grown_to = fish.weighed_on.day_number()
  while grown_to < day {
    invariant weight_on(fish, given, grown_to) == weight

    weight = given.grow(weight, grown_to) else {
      proof stays_outgrown(fish, given, grown_to + 1, day)
      break
    }

    grown_to += 1
  }

  weight.ceil_div(1000)
}

proof fn stays_outgrown(fish: Fish, tables: GrowthTables, first: DayNumber, last: DayNumber) {
  require weight_on(fish, tables, first) is none
  claim every day: DayNumber {
    if first <= day <= last { weight_on(fish, tables, day) is none }
  }

  decreases max(last - first, 0)

  if first < last { stays_outgrown(fish, tables, first, last - 1) }
}

proof fn keeps_known_weight(fish: Fish, tables: GrowthTables, first: DayNumber, last: DayNumber) {
  require first < last, fish.weighed_on.day_number() <= first
  require weight_on(fish, tables, first + 1) is none
  claim weight_on(fish, tables, last) is none
  claim known_weight_on(fish, tables, last) == known_weight_on(fish, tables, first)
  decreases last - first

  if first + 1 < last { keeps_known_weight(fish, tables, first, last - 1) }
}

pub spec fn Stay.is_projected_on(
  self,
  tables: GrowthTables,
  day: DayNumber,
  leaving: [Leaving],
) -> Bool {
  @left_on(leaving, day) == 0 or weight_on(@fish, tables, day) is not none
}

pub spec fn Stay.outgrows(
  self,
  tables: GrowthTables,
  first: DayNumber,
  last: Int,
  leaving: [Leaving],
) -> Bool {
  any day: DayNumber {
    first <= day <= last and not @is_projected_on(tables, day, leaving)
  }
}

// What all of the fish weigh on a day, in milligrams.
pub spec fn Stay.biomass_on(self, tables: GrowthTables, day: DayNumber, leaving: [Leaving]) -> Int {
  @left_on(leaving, day) * (weight_on(@fish, tables, day) else 0)
}

// The same, at their last known weight.
pub spec fn Stay.known_biomass_on(
  self,
  tables: GrowthTables,
  day: DayNumber,
  leaving: [Leaving],
) -> Int {
  @left_on(leaving, day) * known_weight_on(@fish, tables, day)
}

// Fish that outgrow the tables while they're still in their pen are held at the weight that they
// had reached. So if `is_outgrown`, the weights are only the least that they can be.
pub data Biomass { mg_by_day: List<Int>, is_outgrown: Bool }

// Whether this is what the stays weigh together on each day from `first` through `last`.
pub spec fn Biomass.is_of(
  self,
  stays: [Stay],
  tables: GrowthTables,
  first: DayNumber,
  last: DayNumber,
) -> Bool {
  @mg_by_day.size == last - first + 1
    and @is_outgrown == stays.any(stay => stay.outgrows(tables, first, last, []))
    and every day in first..=last {
      @mg_by_day[day - first] == stays.sum(stay => stay.known_biomass_on(tables, day, []))
    }
}

pub fn Biomass.nothing(first: DayNumber, last: DayNumber) -> Biomass {
  Biomass { mg_by_day: List.filled(last - first + 1, 0), is_outgrown: false }
}

pub fn Biomass.plus(self, other: Biomass) -> Biomass {
  require other.mg_by_day.size == @mg_by_day.size

  mg_by_day = List.filled_by(@mg_by_day.size, at => @mg_by_day[at] + other.mg_by_day[at])
  Biomass { mg_by_day, is_outgrown: @is_outgrown or other.is_outgrown }
}

// Returns the fish's total weight on each day from `first` through `last`, without any that are
// `leaving` by then.
pub fn Stay.biomass_by_day(
  self,
  tables: GrowthTables,
  first: DayNumber,
  last: DayNumber,
  leaving: [Leaving] = [],
) -> Biomass {
  require first <= last
  claim result.mg_by_day.size == last - first + 1
  claim every day in first..=last {
    result.mg_by_day[day - first] == @known_biomass_on(tables, day, leaving)
  }

  claim result.is_outgrown == @outgrows(tables, first, last, leaving)

  var biomass = List<Int>(), is_outgrown = false
  var weight: Milligrams = @fish.average_g * 1000
  var grown_to = @fish.weighed_on.day_number()
  counts = @left_by_day(leaving, first, last)
  for day in first..last + 1 {
    invariant @fish.weighed_on.day_number() <= grown_to <= max(day, @fish.weighed_on.day_number())

    // The weight carries over from one day to the next, so no day's growth is worked out twice.
    invariant weight_on(@fish, tables, grown_to) == weight

    count = counts[day - first]
    while count > 0 and grown_to < day {
      invariant weight_on(@fish, tables, grown_to) == weight

      weight = tables.grow(weight, grown_to) else {
        proof keeps_known_weight(@fish, tables, grown_to, day)
        is_outgrown = true
        break
      }

      grown_to += 1
    }

    biomass.push(count * weight)
  }

  Biomass { mg_by_day: biomass, is_outgrown }
}
