import ./fixtures/basics { date, fish }
import ./fixtures/salmon { expect_site_limit, site_kg }
import ./fixtures/small_farm { Days, Source, Trip, farm_with_trips, site_limit_kg }

test "a new plan's site weighs what its fish do, with all moves within it made or with none" (
  sources: [Source; 2],
  trips: [Trip; 4],
  today: Days,
) {
  // The plan ends on day 9, so it's later than any that was drawn, and has to be projected.
  var state = farm_with_trips(sources, trips), revised = sources[0].batch()
  count = revised.fish.count
  if count < 2 or is_first_plan(state, "batch 0") { return }
  revised.fish.harvests =
    fish(count, 100, [(today + 1, count / 2), (9, count - count / 2)]).harvests

  found = breaches_of_plan(state, "batch 0", revised, date(today))
  state.batches.put("batch 0", revised)
  expected = site_kg(state, revised.site, today, today, 9)
  expect_site_limit(found, expected, today, site_limit_kg(revised.site))
}
