import ./fixtures/basics { date }
import ./fixtures/salmon { walk }
import ./fixtures/small_farm { Days, Group, Place, Source, empty_farm }

// Every transfer was proposed on day 0.
fn is_taken_to_go(transfer: Transfer, today: Int) -> Bool {
  is_expired = transfer.emergency is not none and today > 3
  not is_expired and transfer.fish.harvests.all(harvest => harvest.on >= date(today))
}

fn expect_summary(summary: Summary, mg_by_day: [Int], today: Int, limit_kg: Int) {
  var peak = 0, first_over: Over? = none
  for at, mg in mg_by_day {
    if mg > mg_by_day[peak] { peak = at }
    if mg > limit_kg * 1_000_000 and first_over is none {
      first_over = Over { on: date(today + at), projected_kg: (mg + 999_999) / 1_000_000 }
    }
  }

  peak_kg = (mg_by_day[peak] + 999_999) / 1_000_000
  expect summary == Summary { limit_kg, peak_kg, peak_on: date(today + peak), first_over }
}

data Other { group: Group, is_emergency: Bool }

test "an outlook agrees with following each fish through the calendar" (
  source: Source,
  others: [Other; 4],
  today: Days,
  south_has_tables: Bool,
) {
  var state = empty_farm()
  if not south_has_tables { state.growth_tables.remove("south") }
  state.batches.put("source", source.batch())
  for at, other in others {
    other.group.add_to(edit state, "{at}", source.place)
    if other.is_emergency {
      _ = state.transfers.update("{at}", move => { move.emergency = "Torn net" })
    }
  }

  for site in ["north", "south", "hatchery"] {
    outlook = of_site(state, site, date(today), today + 9)
    days = walk(state, site, today, (_, transfer) => is_taken_to_go(transfer, today))
    site_mg = days.map(salmon => salmon.sum(one => one.mg))
    expect outlook.days == List.filled_by(10, at => {
      SiteDay { on: date(today + at), site_kg: (site_mg[at] + 999_999) / 1_000_000 }
    })

    expect_summary(outlook.site, site_mg, today, state.site(site).limit_kg)
    places = Place.all.filter(place => place.site == site)
    expect outlook.pens.map(pen => Text(pen.pen)) == places.map(place => Text(place.name))
    for at, place in places {
      pen_mg = days.map(salmon => salmon.filter(one => one.pen == place.name).sum(one => one.mg))
      expect_summary(outlook.pens[at].summary.value, pen_mg, today, place.limit_kg)
    }

    is_unknown = not state.growth_tables.has(site)
    expect outlook.is_lower_bound
      == days.any(salmon => salmon.any(one => is_unknown or one.is_outgrown))
  }
}

test "weights are compared before they're rounded" {
  summary = summarize([1_000_001, 2_000_000, 2_000_001, 2_000_002, 2_000_002], 10, 2)
  over = Over { on: date(12), projected_kg: 3 }
  expect summary == Summary { limit_kg: 2, peak_kg: 3, peak_on: date(13), first_over: over }
}
