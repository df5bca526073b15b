import ./fixtures/basics { fast_tables, fish }
import ./stock { PositiveCount }

fn counts(first_day: DayNumber, count: Count, harvests: [(DayNumber, PositiveCount)]) -> List<Int> {
  stay = Stay { pen: "a", first_day, fish: fish(count, 100, harvests) }
  List.filled_by(6, day => Int(stay.count_on(day)))
}

test "fish count from their arrival through the day of their harvest, in any order" {
  expect counts(1, 10, [(2, 4), (4, 6)]) == [0, 10, 10, 6, 6, 0]
  expect counts(1, 10, [(4, 6), (2, 3), (2, 1)]) == [0, 10, 10, 6, 6, 0]
  expect counts(1, 10, [(1, 10)]) == [0, 10, 0, 0, 0, 0]
}

test "every harvest that's still to come counts" {
  expect counts(0, 10, [(0, 1), (2, 2), (3, 3), (4, 4)]) == [10, 9, 9, 7, 4, 0]
}

test "fish that have died are taken from the earliest harvest" {
  expect counts(0, 7, [(2, 4), (4, 6)]) == [7, 7, 7, 6, 6, 0]
  expect counts(0, 5, [(2, 4), (4, 6)]) == [5, 5, 5, 5, 5, 0]
}

test "fish with no plan, or whose harvest is overdue, stay for good" {
  expect counts(0, 10, []) == [10, 10, 10, 10, 10, 10]
  expect counts(3, 10, [(2, 4), (4, 6)]) == [0, 0, 0, 10, 10, 4]
  expect counts(3, 6, [(2, 4), (4, 6)]) == [0, 0, 0, 6, 6, 0]
}

test "fish that leave come out of the earliest harvests from their day on" {
  stay = Stay { pen: "a", first_day: 0, fish: fish(10, 100, [(1, 5), (4, 5)]) }
  expect stay.left_by_day([Leaving { day: 1, count: 3 }], 0, 5) == [10, 7, 5, 5, 5, 0]
  expect stay.left_by_day([Leaving { day: 2, count: 3 }], 0, 5) == [10, 10, 2, 2, 2, 0]
  expect stay.left_by_day([Leaving { day: 3, count: 9 }], 2, 5) == [5, 0, 0, 0]
}

test "fish grow from the day that they were weighed" {
  stay = Stay { pen: "a", first_day: 0, fish: fish(2, 100, [(2, 2)]) }
  expect stay.biomass_by_day(fast_tables(), 1, 3)
    == Biomass { mg_by_day: [220_000, 242_000, 0], is_outgrown: false }
}

test "outgrowing the tables only matters while the fish are in the pen" {
  harvest_day = each(2, 3)
  stay = Stay { pen: "a", first_day: 0, fish: fish(1, 900, [(harvest_day, 1)]) }
  expect stay.biomass_by_day(fast_tables(), 0, 9).is_outgrown == (harvest_day == 3)
}
