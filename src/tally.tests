test "a loss can explain fish that are short, and no others" {
  expect Tally(100, 90, 4).with_loss(6) == Tally(100, 90, 10)
  expect Tally(100, 90, 4).with_loss(7) is none
  expect Tally(100, 110, 0).with_loss(1) is none
}

test "a recount moves a discrepancy toward zero, and not past it" {
  received = each(85..105)
  expect (Tally(100, 90, 4).with_counts(100, received) is not none) == (91 <= received <= 96)
  expect (Tally(90, 100, 0).with_counts(90, received) is not none) == (90 <= received <= 99)
  expect Tally(100, 100, 0).with_counts(100, received) is none
}
