import ../fixtures/basics { date }

test "no fish leave before the day of their move" {
  var approved = with_transfer(:approved)
  approved.edit_move(move => {
    move.fish.weighed_on = date(1)
    move.fish.harvests[0].on = date(1)
  })

  expect broken_by_sending(approved, 60, 40) == "no fish leave before the day of their move"
}

test "fish arrive as they were approved" {
  (before, count) = (with_fish_in_transit(), each(50, 60, 70))
  expect broken_rule(before, "nils", state => state.receive(count)) == ""

  mistake = each(0..9)
  broken = broken_rule(before, "nils", state => {
    state.receive(count)
    state.note_arrival("north-1")
    state.edit_batch("arrived", batch => match mistake {
      0 => batch.pen = "north-1"
      1 => batch.site = "south"
      2 => batch.fish.year_class = 2026
      3 => batch.fish.average_g = 99
      4 => batch.fish.weighed_on = date(1)
      5 => batch.fish.harvests = []
      6 => batch.fish.harvests[0].on = date(21)
      7 => batch.fish.harvests[0].count += 1
      else => batch.fish.harvests[1].count += 1
    })
  })

  expect broken == "fish arrive as they were approved"
}
