test "a loss can explain fish that are short, and no others" {
  expect Tally(100, 90, 4).with_loss(6) == Tally(100, 90, 10)
  expect Tally(100, 90, 4).with_loss(7) is none
  expect Tally(100, 110, 0).with_loss(1) is none
}

test "a recount may move a discrepancy either way, and past zero" {
  received = each(85..105)
  expect (Tally(100, 90, 4).with_counts(100, received, 4) is none) == (received == 90)
  expect (Tally(90, 100, 0).with_counts(90, received, 0) is none) == (received == 100)
  expect (Tally(100, 100, 0).with_counts(100, received, 0) is none) == (received == 100)
}

test "a recount can't leave more fish lost than were sent" {
  expect Tally(100, 90, 4).with_counts(100, 90, 100) == Tally(100, 90, 100)
  expect Tally(100, 90, 4).with_counts(100, 90, 101) is none
  expect Tally(100, 90, 4).with_counts(3, 90, 4) is none
}
