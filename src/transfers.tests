import ./stock { Harvest }

fn date(text: Str) -> Date { Date.parse(text) else panic("it's a date") }

// One harvest is on the day of the move, and the others are out of order, two of them on one day.
fn planned(move_on: Str, early: Str, late: Str, average_g: Grams) -> Fish {
  harvests = [(late, 40), (move_on, 10), (early, 30), (late, 20)].map(((on, count)) => Harvest {
    on: date(on),
    count,
  })

  Fish { count: 100, year_class: 2027, average_g, weighed_on: date(move_on), harvests }
}

test "each harvest moves with the move, across a year's end and a leap day" {
  at = Moment.epoch()
  proposed = Transfer {
    batch: "smolt",
    from_site: "hatchery",
    from_pen: "tank",
    to_site: "north",
    to_pen: "north-1",
    fish: planned("2027-12-28", "2028-02-22", "2029-02-22", 100),
    proposed_by: "hanna",
    proposed_at: at,
    stage: :approved,
  }

  var transfer = copy proposed
  transfer.postpone(date("2028-01-04"), 110, "Gale", "hanna", at)
  expect transfer.fish == planned("2028-01-04", "2028-02-29", "2029-03-01", 110)
  transfer.postpone(date("2028-01-05"), 90, "No boat", "henrik", at + 1h)
  expect transfer.fish == planned("2028-01-05", "2028-03-01", "2029-03-02", 90)

  expect Transfer { ..transfer, fish: proposed.fish, postponements: [] } == proposed
  expect transfer.first_move_on() == proposed.move_on()
  expect proposed.first_move_on() == proposed.move_on()
  expect transfer.postponements.map(one => "{one.from} {one.to} {one.from_average_g} {one.by}")
    == ["2027-12-28 2028-01-04 100 hanna", "2028-01-04 2028-01-05 110 henrik"]
}
