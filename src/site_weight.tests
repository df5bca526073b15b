import ./fixtures/basics { fast_tables, fish }

test "residents add up, each on the days of its own stay" {
  early = Stay { pen: "a", first_day: 0, fish: fish(2, 100, [(2, 2)]) }
  late = Stay { pen: "b", first_day: 2, fish: fish(1, 100, [(3, 1)]) }
  expect total_by_day([early, late].map(stay => Resident { stay }), fast_tables(), 1, 4)
    == Biomass { mg_by_day: [220_000, 363_000, 133_100, 0], is_outgrown: false }
}
