import server/scenarios { day, move_clock }
import ./company {
  Company, Proposal, approve, cleared_smolt, day_of, problems, propose, receive, recount, refusal,
  send, set_plan, stock, stock_planned, with_company, with_large_pens,
}

with scenarios

// Puts 1,000 fish of 100 g in north-1, and returns their batch's id.
fn stock_north(farm: Company, year_class: Int, harvest_on: Str) -> Text {
  stock_planned(farm, "north-1", 100, all_on(harvest_on), year_class)
}

// A plan that harvests all 1,000 fish on that date.
fn all_on(date: Str) -> List<(Int, Int)> { [(day_of(date), 1000)] }

// A plan that harvests `late` of them on 1 August, and the rest on 1 April.
fn split(late: Int) -> List<(Int, Int)> {
  [(day_of("2027-08-01"), late), (day_of("2027-04-01"), 1000 - late)]
}

test "a planner can put off a harvest, but not into an empty period" {
  with_company(farm => {
    batch = stock_north(farm, 2027, "2027-08-01")
    expect set_plan(farm.nils, batch, all_on("2027-08-31")).status() == 403
    expect refusal(set_plan(farm.paul, batch, all_on("2027-02-28"))) == "400 bad_plan"
    expect set_plan(farm.paul, batch, all_on("2027-08-31")).text_at("harvests.0.on") == "2027-08-31"
    expect problems(set_plan(farm.paul, batch, all_on("2027-09-01"))) == "empty_period"
    expect farm.paul.get("/batches/{batch}").text_at("harvests.0.on") == "2027-08-31"
  })
}

test "a harvest can't be put off into room that has been promised" {
  with_company(farm => {
    batch = stock_north(farm, 2026, "2027-03-31")
    _ = approve(farm, farm.hanna, Proposal {
      ..cleared_smolt(farm),
      move_on: "2027-04-01",
      average_g: 137,
    })

    expect problems(set_plan(farm.paul, batch, all_on("2027-04-01"))) == "mixed_year_classes"
  })
}

test "a harvest can always be brought forward, even if that isn't yet enough" {
  with_company(farm => {
    batch = stock_north(farm, 2027, "2027-10-15")
    expect set_plan(farm.paul, batch, all_on("2027-09-15")).status() == 200
    expect problems(set_plan(farm.paul, batch, all_on("2027-09-16"))) == "empty_period"
  })
}

test "moving fish from an early harvest to a later one is checked, though no date changes" {
  with_company(farm => {
    batch = stock_north(farm, 2027, "2027-08-01")
    expect set_plan(farm.paul, batch, split(500)).status() == 200

    // On 1 August each fish weighs 459 g, and on 1 April 137 g.
    expect farm.admin.put("/pens/north-1", `{"site":"north","limit_kg":275}`).status() == 200
    expect problems(set_plan(farm.paul, batch, split(600))) == "pen_limit"
    expect set_plan(farm.paul, batch, split(599)).status() == 200
  })
}

test "fish whose harvest is overdue keep their room until they get a new plan" {
  with_company(farm => {
    batch = stock_north(farm, 2026, "2027-03-01")
    path =
      propose(farm.hanna, Proposal { ..cleared_smolt(farm), move_on: "2027-04-01", average_g: 137 })
    expect problems(farm.vera.get("{path}/assessment")) == ""
    move_clock(day)
    expect problems(farm.vera.get("{path}/assessment")) == "mixed_year_classes"
    expect set_plan(farm.paul, batch, all_on("2027-03-10")).status() == 200
    expect problems(farm.vera.get("{path}/assessment")) == ""
  })
}

test "a fjord lists the fish that a new empty period or a late harvest leaves in the way" {
  with_company(farm => {
    conflicts = "/fjords/long-fjord/conflicts"
    batch = stock_north(farm, 2027, "2027-03-01")
    transfer = farm.paul.get(approve(farm, farm.hanna, cleared_smolt(farm))).text_at("id")
    expect farm.paul.get(conflicts).int_at("items.size") == 0

    move_clock(day)
    overdue = farm.paul.get(conflicts)
    expect overdue.int_at("items.size") == 1 and overdue.int_at("items.0.conflicts.size") == 1
    expect overdue.text_at("items.0.conflicts.0.fish.batch") == batch

    july = `{"empty_periods":[{"first_day":"2027-07-05","last_day":"2027-07-25"}]}`
    expect farm.admin.put("/fjords/long-fjord", july).status() == 200
    expect farm.paul.get(conflicts).text_at("items.0.conflicts.1.fish.transfer") == transfer
  })
}

// Has 1,000 fish approved for north-1, to be harvested on 2 March (400) and 1 August (600).
fn approve_two_harvests(farm: Company) -> Text {
  approve(farm, farm.hanna, Proposal {
    ..cleared_smolt(farm),
    count: 1000,
    early_harvests: [(1, 400)],
  })
}

test "fish that a recount adds after the first harvest join the last one" {
  with_company(farm => {
    path = approve_two_harvests(farm)
    expect send(farm.hanna, path, 1000).status() == 200
    batch = "/batches/{receive(farm.nils, path, 990).text_at("arrival.batch")}"
    move_clock(day)
    expect farm.nils.post("{batch}/removals", `{"cause":"harvested","count":390}`).status() == 200
    move_clock(day)

    expect recount(farm.nils, path, "received", 1000).status() == 200
    expect farm.paul.get("/fjords/long-fjord/conflicts").int_at("items.size") == 0
    expect farm.paul.get(batch).int_at("harvests.1.count") == 610
  })
}

test "once a harvest's date has passed, only the fish for the later ones may leave" {
  with_company(farm => {
    path = approve_two_harvests(farm)
    move_clock(day * 2)
    expect problems(send(farm.hanna, path, 601)) == "harvest_date_passed"
    expect send(farm.hanna, path, 600).status() == 200

    batch = "/batches/{receive(farm.nils, path, 605).text_at("arrival.batch")}"
    expect farm.paul.get(batch).int_at("harvests.1.count") == 605
  })
}

test "a miscount at arrival doesn't let the first harvest be put off" {
  with_company(farm => {
    // On 1 August 600 fish weigh 276 kg, and all 1,000 would weigh 459.
    expect farm.admin.put("/pens/north-1", `{"site":"north","limit_kg":300}`).status() == 200
    path = approve_two_harvests(farm)
    expect send(farm.hanna, path, 1000).status() == 200
    batch = receive(farm.nils, path, 1400).text_at("arrival.batch")
    expect recount(farm.nils, path, "received", 1000).text_at("status") == "completed"

    all_late = set_plan(farm.paul, batch, all_on("2027-08-01"))
    expect all_late.status() == 409 and problems(all_late) == "pen_limit"
    expect farm.paul.get("/batches/{batch}").json_at("harvests")
      == farm.paul.get(path).json_at("harvests")
  })
}

test "a recount leaves the plan that the right count would have, however late the fish came" {
  with_company(farm => {
    path = approve_two_harvests(farm)
    (days_late, sent, counted, right, last_harvest) = each(
      (0, 1000, 1400, 1100, 700),
      (0, 800, 900, 800, 600),
      (0, 800, 1100, 800, 600),
      (2, 600, 900, 600, 600),
    )

    move_clock(day * days_late)
    expect send(farm.hanna, path, sent).status() == 200
    batch = "/batches/{receive(farm.nils, path, counted).text_at("arrival.batch")}"
    move_clock(day * 2)
    expect recount(farm.nils, path, "received", right).status() == 200
    expect farm.paul.get(batch).int_at("harvests.0.count") == 400
    expect farm.paul.get(batch).int_at("harvests.1.count") == last_harvest
  })
}

test "miscounted fish come out of the latest harvests of a plan that was revised meanwhile" {
  with_company(farm => {
    path = approve_two_harvests(farm)
    expect send(farm.hanna, path, 1000).status() == 200
    batch = receive(farm.nils, path, 1400).text_at("arrival.batch")
    revised = [(day_of("2027-08-01"), 100), (1, 400), (day_of("2027-07-31"), 900)]
    expect set_plan(farm.paul, batch, revised).status() == 200

    expect recount(farm.nils, path, "received", 1000).status() == 200
    expect farm.paul.get("/batches/{batch}").json_at("harvests")
      == `[{"on":"2027-03-02","count":400},{"on":"2027-07-31","count":600}]`
  })
}

test "a recount that's undone leaves the destination's plan as it was" {
  with_company(farm => {
    path = approve_two_harvests(farm)
    expect send(farm.hanna, path, 1000).status() == 200
    batch = "/batches/{receive(farm.nils, path, 990).text_at("arrival.batch")}"
    move_clock(day * 2)
    expect farm.nils.post("{batch}/removals", `{"cause":"harvested","count":390}`).status() == 200

    for (received, last_harvest) in [
      (1000, 610),
      (1400, 1010),
      (995, 605),
      (990, 600),
      (900, 600),
    ] {
      expect recount(farm.nils, path, "received", received).status() == 200
      expect farm.paul.get(batch).int_at("harvests.1.count") == last_harvest
    }
  })
}

test "a recount that's undone doesn't let the source's first harvest be put off" {
  with_company(farm => {
    smolt = Proposal { ..cleared_smolt(farm), count: 49_000, harvest_on: "2027-03-02" }
    path = approve(farm, farm.hanna, smolt)
    expect send(farm.hanna, path, 49_000).status() == 200
    expect receive(farm.nils, path, 49_000).status() == 200
    planned = set_plan(farm.paul, smolt.batch, split(600))
    expect farm.admin.put("/pens/hatchery-1", `{"site":"hatchery","limit_kg":300}`).status() == 200

    expect recount(farm.hanna, path, "sent", 48_600).status() == 200
    expect farm.paul.get("/batches/{smolt.batch}").int_at("harvests.0.count") == 1000
    expect recount(farm.hanna, path, "sent", 49_000).status() == 200
    expect farm.paul.get("/batches/{smolt.batch}").body == planned.body
    expect problems(set_plan(farm.paul, smolt.batch, all_on("2027-08-01"))) == "pen_limit"
  })
}

test "a batch's first plan is accepted in a pen that's over its limit, and the next is checked" {
  with_large_pens(farm => {
    batch = stock(farm.admin, "north-1", 200_000, 4000)
    expect refusal(set_plan(farm.paul, batch, [(0, 199_999)])) == "400 bad_plan"
    expect set_plan(farm.paul, batch, [(0, 100_000), (5, 100_000)]).status() == 200
    put_off = set_plan(farm.paul, batch, [(0, 100_000), (6, 100_000)])
    expect refusal(put_off) == "409 blocked" and problems(put_off) == "pen_limit"
  })
}

test "overdue fish can be planned for today in an empty period, but no later" {
  with_large_pens(farm => {
    batch = stock_north(farm, 2027, "2027-03-01")
    move_clock(day)
    from_today = `{"empty_periods":[{"first_day":"2027-03-02","last_day":"2027-03-31"}]}`
    expect farm.admin.put("/fjords/long-fjord", from_today).status() == 200

    expect refusal(set_plan(farm.paul, batch, [(2, 1000)])) == "409 blocked"
    expect refusal(set_plan(farm.paul, batch, [(1, 999), (2, 1)])) == "409 blocked"
    expect set_plan(farm.paul, batch, [(1, 400), (1, 600)]).status() == 200
  })
}

test "a batch whose plan was emptied doesn't get a second first plan" {
  with_company(farm => {
    path = approve_two_harvests(farm)
    expect send(farm.hanna, path, 1000).status() == 200
    batch = receive(farm.nils, path, 0).text_at("arrival.batch")
    expect set_plan(farm.paul, batch, []).status() == 200
    expect recount(farm.nils, path, "received", 1000).status() == 200
    expect farm.paul.get("/batches/{batch}").json_at("harvests") == "[]"
    expect problems(set_plan(farm.paul, batch, all_on("2027-09-01"))) == "empty_period"
  })
}
