// How many of a batch's fish each pen could take.
import server/scenarios { Reply }
import ./company {
  Company, Proposal, approve, clear_pen, on_day, one_percent_tables, problems, propose, question,
  rooms, set_empty_periods, set_tables, stock, stock_until, with_three_pens,
}

with scenarios

fn ask(farm: Company, body: Str) -> Reply { farm.sara.post("/sites/sea/room", body) }

test "each pen's room goes by its own fish and the site's, including those approved to come" {
  with_three_pens(farm => {
    batch = stock(farm.hanna, "hatchery-1", 300_000, 4000)
    _ = stock_until(farm, "b", 100_000, 5000, 100)
    expect farm.nils.put("/pens/c/damage", `{"note":"Torn net"}`).status() == 200
    asked = question(batch, [(30, 100)])
    room = ask(farm, asked)
    expect room.status() == 200 and room.int_at("average_g") == 4000
    expect rooms(room) == ["a 195000 pen_limit", "b 70000 pen_limit", "c 0 destination_damaged"]
    expect room.json_at("pens.0.harvests") == `[{"on":"2027-03-31","count":195000}]`
    expect room.json_at("pens.2.harvests") == "[]"
    expect farm.vera.get("/transfers").int_at("items.size") == 0

    to_a = Proposal { batch, to_pen: "a", average_g: 4000, harvest_on: on_day(30) }
    for (count, found) in [(195_000, "no_clearance"), (195_001, "no_clearance pen_limit")] {
      path = propose(farm.hanna, Proposal { ..to_a, count })
      expect problems(farm.vera.get("{path}/assessment")) == found
    }

    expect farm.admin.put("/sites/sea", `{"fjord":"bay","limit_kg":1000000}`).status() == 200
    expect rooms(ask(farm, asked))[..2] == ["a 125000 site_limit", "b 70000 pen_limit"]
    clear_pen(farm, "hatchery-1")
    _ = approve(farm, farm.hanna, Proposal { ..to_a, count: 100_000 })
    expect rooms(ask(farm, asked))[..2] == ["a 25000 site_limit", "b 25000 site_limit"]
  })
}

test "room has a plan for its count, and says what else stands in the way" {
  with_three_pens(farm => {
    (batch, split) = (stock(farm.hanna, "hatchery-1", 1001, 4000), [(10, 40), (20, 60)])
    room = ask(farm, question(batch, split))
    expect rooms(room)[0] == "a 1001 not_enough_fish"
    expect room.json_at("pens.0.harvests")
      == `[{"on":"2027-03-11","count":400},{"on":"2027-03-21","count":601}]`

    single = stock(farm.hanna, "hatchery-1", 1, 4000)
    expect ask(farm, question(single, split)).json_at("pens.0.harvests")
      == `[{"on":"2027-03-21","count":1}]`
    expect farm.hanna.post("/batches/{single}/removals", `{"cause":"died","count":1}`).status()
      == 200
    expect rooms(ask(farm, question(single, split)))[0] == "a 0 not_enough_fish"

    expect rooms(ask(farm, question(batch, split, average_g: 3199)))[0] == "a 0 weight_below_batch"
    set_empty_periods(farm, [(20, 60)])
    expect rooms(ask(farm, question(batch, split)))[0] == "a 0 empty_period"
    expect rooms(ask(farm, question(batch, split, average_g: 3199)))[0]
      == "a 0 empty_period weight_below_batch"
  })
}

test "room allows for growth, so an early harvest makes more" {
  with_three_pens(farm => {
    set_tables(farm, "sea", one_percent_tables)
    batch = stock(farm.hanna, "hatchery-1", 1_000_000, 1000)
    expect rooms(ask(farm, question(batch, [(120, 100)])))[0] == "a 236327 pen_limit"
    halves = ask(farm, question(batch, [(120, 50), (30, 50)]))
    expect rooms(halves)[0] == "a 472654 pen_limit"
    expect halves.json_at("pens.0.harvests")
      == `[{"on":"2027-03-31","count":236327},{"on":"2027-06-29","count":236327}]`
  })
}

test "fish that move within their site aren't counted twice" {
  with_three_pens(farm => {
    expect farm.admin.put("/sites/sea", `{"fjord":"bay","limit_kg":600000}`).status() == 200
    batch = stock_until(farm, "a", 150_000, 4000, 100)
    clear_pen(farm, "a")
    expect rooms(ask(farm, question(batch, [(100, 100)], move_day: 10)))
      == ["b 150000 not_enough_fish site_limit", "c 150000 not_enough_fish site_limit"]
  })
}

test "the weight defaults to the batch's on the day of the move, if a proposal could have that" {
  with_three_pens(farm => {
    set_tables(farm, "hatchery", one_percent_tables)
    batch = stock(farm.hanna, "hatchery-1", 10, 1000)
    expect ask(farm, question(batch, [(30, 100)], move_day: 30)).int_at("average_g") == 1348

    giants = stock(farm.hanna, "hatchery-1", 10, 50_000)
    expect ask(farm, question(giants, [(30, 100)], move_day: 1)).status() == 400
    expect rooms(ask(farm, question(giants, [(30, 100)], move_day: 1, average_g: 50_000)))[0]
      == "a 10 not_enough_fish"
  })
}

test "room is only given for terms that a proposal could have" {
  with_three_pens(farm => {
    batch = stock(farm.hanna, "hatchery-1", 1001, 4000)
    most = List.filled_by(24, at => (1830 - at, if at == 0 { 77 } else { 1 }))
    expect ask(farm, question(batch, most)).status() == 200
    for refused in [
      question(batch, [(10, 40), (20, 50)]),
      question(batch, [(10, 40), (10, 60)]),
      question(batch, [(10, 0), (20, 100)]),
      question(batch, [(10, -10), (20, 110)]),
      question(batch, [(10, 41), (20, 59)]).replace(":41", ":40.5").replace(":59", ":59.5"),
      question(batch, []),
      question(batch, List.filled_by(25, day => (day, 4))),
      question(batch, [(10, 99), (1831, 1)]),
      question(batch, [(9, 1), (20, 99)], move_day: 10),
      question(batch, [(10, 100)], move_day: -1),
      question(batch, [(10, 100)], average_g: 0),
      question(batch, [(10, 100)], average_g: 50_001),
      question("nothing", [(10, 100)]),
    ] {
      expect ask(farm, refused).status() == 400
    }

    expect farm.sara.post("/sites/nowhere/room", question(batch, [(10, 100)])).status() == 404
  })
}
