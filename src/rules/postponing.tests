import ../fixtures/basics { date }
import ../transfers { Cancellation, Departure }

const put_off_in_time = "only a waiting transfer is put off, by up to 60 days"

test "a postponement is never edited or removed" {
  var before = with_transfer(:approved)
  before.postpone(7)
  expect broken_rule(before, "nils", state => state.edit_move(move => move.postponements.clear()))
    == "a transfer keeps its terms and goes in order"

  is_postponed_again = each(false, true)
  broken = broken_rule(before, "nils", state => {
    if is_postponed_again { state.postpone(14) }
    state.edit_move(move => { move.postponements[0].reason = "No boat" })
  })

  expect broken
    == if is_postponed_again {
      "a postponement is never edited or removed"
    } else {
      "a transfer keeps its terms and goes in order"
    }
}

test "a postponement says what happened" {
  mistake = each(0..6)
  broken = broken_rule(with_transfer(:approved), "nils", state => {
    state.postpone(7, average_g: 110)
    state.edit_move(move => match mistake {
      0 => move.postponements[0].from = date(1)
      1 => move.postponements[0].to = date(6)
      2 => move.postponements[0].from_average_g = 110
      3 => move.postponements[0].by = "paul"
      4 => move.postponements[0].at += 1s
      else => move.postponements.push(move.postponements[0])
    })
  })

  expect broken == "a postponement says what happened"
}

test "a move is put off to a later day that hasn't passed, within 60 of the first" {
  var before = with_transfer(:approved)
  before.edit_move(move => { move.fish.weighed_on = date(-5) })
  (is_second, day) = (each(false, true), each(-1, 0, 7, 8, 55, 56))
  if is_second { before.postpone(7) }
  earliest = if is_second { 8 } else { 0 }
  expect broken_rule(before, "nils", state => state.postpone(day))
    == if earliest <= day <= 55 { "" } else { put_off_in_time }
}

test "no emergency is postponed, nor a transfer that has left or been canceled" {
  var before = with_transfer(:approved)
  (by, at, kind) = ("nils", Moment.epoch(), each(0..3))
  before.edit_move(move => match kind {
    0 => move.emergency = "Torn net"
    1 => move.stage = :in_transit(Departure { count: 60, by, at })
    else => move.stage = :canceled(Cancellation { reason: "Storm", by, at })
  })

  expect broken_rule(before, "nils", state => state.postpone(7)) == put_off_in_time
}
