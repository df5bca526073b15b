// Fish can't wait in their pen, past their harvest, for a later move. The site north is in another
// fjord than the pens a, b and c.
import server/scenarios { day, move_clock }
import ./company {
  Proposal, approve, assessment_of, clear_pen, postpone, problems, propose, refusal, room_at, send,
  set_empty_periods, set_plan, sign, stock_planned, stock_until, with_three_pens,
}

with scenarios

test "fish can't wait through an empty period for a move" {
  with_three_pens(farm => {
    set_empty_periods(farm, [(110, 150)])
    batch = stock_until(farm, "a", 100_000, 4000, 100)
    clear_pen(farm, "a")
    all = Proposal { batch, to_pen: "b", count: 100_000, average_g: 4000 }
    path = propose(farm.nils, all.for_days(151, 200))
    expect problems(farm.vera.get("{path}/assessment")) == "harvested_before_move"
    expect refusal(sign(farm.vera, path)) == "409 blocked"
    expect room_at(farm, "sea", batch, 151, 200)[0] == "b 0 harvested_before_move"

    far = Proposal { ..all, to_pen: "north-1" }
    expect problems(assessment_of(farm.nils, far.for_days(101, 150))) == "harvested_before_move"
    _ = approve(farm, farm.nils, far.for_days(100, 150))
  })
}

test "the fish that a harvest leaves are shared by every move that waits for them" {
  with_three_pens(farm => {
    batch = stock_planned(farm, "a", 4000, [(10, 50_000), (100, 50_000)])
    clear_pen(farm, "a")
    _ = approve(
      farm,
      farm.nils,
      Proposal { batch, count: 30_000, average_g: 4000 }.for_days(20, 100),
    )
    for move_day in [15, 30] {
      expect room_at(farm, "north", batch, move_day, 100)[1]
        == "north-2 20000 harvested_before_move"
    }

    expect room_at(farm, "north", batch, 5, 100)[1] == "north-2 70000 not_enough_fish"
    rest = Proposal { batch, to_pen: "north-2", count: 70_000, average_g: 4000 }
    path = approve(farm, farm.nils, rest.for_days(5, 100))
    expect postpone(farm.nils, path, 10, 4000).status() == 200
    blocked = postpone(farm.nils, path, 11, 4000)
    expect refusal(blocked) == "409 blocked" and problems(blocked) == "harvested_before_move"

    // Too few fish don't stop a postponement, and mustn't hide what does.
    deaths = `{"cause":"died","count":10}`
    expect farm.nils.post("/batches/{batch}/removals", deaths).status() == 200
    expect problems(postpone(farm.nils, path, 11, 4000)) == "harvested_before_move"
    expect set_plan(farm.paul, batch, [(100, 99_990)]).status() == 200
    expect postpone(farm.nils, path, 11, 4000).status() == 200
  })
}

test "a new plan may harvest fish that were to move, and they can still go if they're overdue" {
  with_three_pens(farm => {
    batch = stock_until(farm, "a", 1000, 4000, 100)
    clear_pen(farm, "a")
    path =
      approve(farm, farm.nils, Proposal { batch, count: 1000, average_g: 4000 }.for_days(5, 100))
    expect set_plan(farm.paul, batch, [(2, 1000)]).status() == 200
    expect problems(farm.vera.get("{path}/assessment")) == "harvested_before_move"
    expect farm.vera.get(path).text_at("status") == "approved"

    move_clock(day * 3)
    expect problems(farm.vera.get("{path}/assessment")) == ""
    move_clock(day * 2)
    expect send(farm.nils, path, 1000).status() == 200
  })
}

test "overdue fish cover a late move until an earlier one takes them, and it stays approved" {
  with_three_pens(farm => {
    batch = stock_planned(farm, "a", 4000, [(0, 50_000), (10, 50_000)])
    clear_pen(farm, "a")
    move_clock(day)
    half = Proposal { batch, count: 50_000, average_g: 4000 }
    first = approve(farm, farm.nils, half.for_days(5, 100))
    second = approve(farm, farm.nils, half.for_days(20, 100))

    move_clock(day * 4)
    expect problems(farm.vera.get("{second}/assessment")) == ""
    expect send(farm.nils, first, 50_000).status() == 200
    expect problems(farm.vera.get("{second}/assessment")) == "harvested_before_move"
    expect farm.vera.get(second).text_at("status") == "approved"
  })
}
