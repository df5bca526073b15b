import ./assessment { Days, Group, Place, date, empty_farm }
import ./stay { fish }
import ./stock { Batch, PositiveCount }

type Tens = Int where 1 <= it <= 40

// The batch "source", which has `tens` times 10 fish, whatever its plan says. If they're heavy,
// they outgrow the tables on day 4.
data Source { place: Place, tens: Tens, harvests: [(Days, Tens)?; 2], is_heavy: Bool }

fn Source.fish(self) -> Fish {
  plan = @harvests.filter_map(harvest => {
    (day, tens) = try harvest
    (DayNumber(day * 2), PositiveCount(tens * 10))
  })

  fish(@tens * 10, if @is_heavy { 800 } else { 100 }, plan)
}

// One fish in the model, with the day of its harvest if it has one to come.
data Salmon { pen: Text, mg: Int, harvest_day: Int?, is_of_source: Bool, is_outgrown: Bool = false }

// Lists the fish one by one, with those that stay longest first.
fn one_by_one(pen: Str, id: Str, group: Fish, count: Int, today: Int) -> List<Salmon> {
  var days = List<Int?>()
  for harvest in reverse group.harvests.sorted_by(harvest => harvest.on) {
    if harvest.on >= date(today) { days.grow_by(harvest.count, harvest.on.day_number()) }
  }

  while days.size < count { days.insert(0, none) }
  days[..count].map(harvest_day => {
    Salmon { pen, mg: group.average_g * 1000, harvest_day, is_of_source: id == "source" }
  })
}

fn Salmon.feed(edit self, has_tables: Bool) {
  if has_tables and @mg <= 1_000_000 { @mg += (@mg + 9) / 10 } else { @is_outgrown = true }
}

// Fish leave from those that have no plan, and then from the earliest harvest.
fn take_from_source(edit salmon: List<Salmon>, count: Int) {
  for _ in 0..count {
    unplanned = salmon.find_where(one => one.is_of_source and one.harvest_day is none)
    at = unplanned else salmon.find_last_where(one => one.is_of_source) else return
    _ = salmon.remove(at)
  }
}

fn is_taken_to_go(transfer: Transfer, today: Int) -> Bool {
  is_expired = transfer.emergency is not none and today > 3
  transfer.stage is :approved
    and not is_expired
    and transfer.fish.harvests.all(harvest => harvest.on >= date(today))
}

// Returns the fish at the site on each of ten days. Every transfer was proposed on day 0.
fn walk(state: State, site: Str, today: Int) -> List<List<Salmon>> {
  var salmon = List<Salmon>(), days = List<List<Salmon>>()
  has_tables = state.growth_tables.has(site)
  for day in today..today + 10 {
    for row in state.batches.all() {
      batch = row.value()
      if day != today or batch.site != site { continue }
      for weighed in one_by_one(batch.pen, row.key(), batch.fish, batch.fish.count, day) {
        var one = copy weighed
        for _ in 0..day { one.feed(has_tables) }
        salmon.push(one)
      }
    }

    for transfer in state.transfers.all().values() {
      moved_on = transfer.fish.weighed_on.day_number()
      if day != max(moved_on, today) { continue }
      is_going = is_taken_to_go(transfer, today)
      if is_going { take_from_source(edit salmon, transfer.fish.count) }
      if transfer.to_site == site and (is_going or transfer.stage is :in_transit(_)) {
        for weighed in one_by_one(transfer.to_pen, "", transfer.fish, transfer.count(), day) {
          var one = copy weighed
          for _ in moved_on..day { one.feed(has_tables) }
          salmon.push(one)
        }
      }
    }

    days.push(salmon)
    salmon.retain(one => one.harvest_day != day)
    for edit one in salmon { one.feed(has_tables) }
  }

  days
}

fn expect_summary(summary: Summary, mg_by_day: [Int], today: Int, limit_kg: Int) {
  var peak = 0, first_over: Over? = none
  for at, mg in mg_by_day {
    if mg > mg_by_day[peak] { peak = at }
    if mg > limit_kg * 1_000_000 and first_over is none {
      first_over = Over { on: date(today + at), projected_kg: (mg + 999_999) / 1_000_000 }
    }
  }

  peak_kg = (mg_by_day[peak] + 999_999) / 1_000_000
  expect summary == Summary { limit_kg, peak_kg, peak_on: date(today + peak), first_over }
}

data Other { group: Group, is_emergency: Bool }

test "an outlook agrees with following each fish through the calendar" (
  source: Source,
  others: [Other; 4],
  today: Days,
  south_has_tables: Bool,
) {
  var state = empty_farm()
  if not south_has_tables { state.growth_tables.remove("south") }
  state.batches.put("source", Batch {
    site: source.place.site,
    pen: source.place.name,
    fish: source.fish(),
  })

  for at, other in others {
    other.group.add_to(edit state, "{at}", source.place)
    if other.is_emergency {
      _ = state.transfers.update("{at}", move => { move.emergency = "Torn net" })
    }
  }

  for site in ["north", "south", "hatchery"] {
    (outlook, days) = (of_site(state, site, date(today), today + 9), walk(state, site, today))
    site_mg = days.map(salmon => salmon.sum(one => one.mg))
    expect outlook.days == List.filled_by(10, at => {
      SiteDay { on: date(today + at), site_kg: (site_mg[at] + 999_999) / 1_000_000 }
    })

    expect_summary(outlook.site, site_mg, today, state.site(site).limit_kg)
    places = Place.all.filter(place => place.site == site)
    expect outlook.pens.map(pen => Text(pen.pen)) == places.map(place => Text(place.name))
    for at, place in places {
      pen_mg = days.map(salmon => salmon.filter(one => one.pen == place.name).sum(one => one.mg))
      expect_summary(outlook.pens[at].summary.value, pen_mg, today, place.limit_kg)
    }

    is_unknown = not state.growth_tables.has(site)
    expect outlook.is_lower_bound
      == days.any(salmon => salmon.any(one => is_unknown or one.is_outgrown))
  }
}

test "weights are compared before they're rounded" {
  summary = summarize([1_000_001, 2_000_000, 2_000_001, 2_000_002, 2_000_002], 10, 2)
  over = Over { on: date(12), projected_kg: 3 }
  expect summary == Summary { limit_kg: 2, peak_kg: 3, peak_on: date(13), first_over: over }
}
