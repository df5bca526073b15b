import server/scenarios { day, move_clock }
import ./company {
  Proposal, assessment_of, clear_pen, cleared_smolt, on_day, problems, propose, set_empty_periods,
  stock_hatchery, stock_until, with_company, with_three_pens,
}

with scenarios

test "an assessment projects the fish day by day" {
  with_company(farm => {
    reply = assessment_of(farm.hanna, cleared_smolt(farm))
    expect problems(reply) == "" and reply.int_at("days.size") == 154
    expect reply.json_at("days.0")
      == `{"on":"2027-03-01","count":30000,"average_g":100,"pen_kg":3000,"site_kg":3000}`

    // 100 g × 1.01^153 is 458.3 g. Rounding each day up to a milligram makes it 458.5 g.
    expect reply.text_at("days.153.on") == "2027-08-01"
    expect reply.int_at("days.153.average_g") == 459
    expect reply.int_at("days.153.pen_kg") == 13_755
  })
}

test "an assessment finds each kind of breach" {
  with_company(farm => {
    good = cleared_smolt(farm)
    for (proposal, found) in [
      (Proposal { ..good, count: 50_000 }, "pen_limit"),
      (Proposal { ..good, harvest_on: "2027-08-31" }, ""),
      (Proposal { ..good, harvest_on: "2027-09-01" }, "empty_period"),
      (Proposal { ..good, count: 1, average_g: 7999 }, "outgrows_tables"),
    ] {
      expect problems(assessment_of(farm.hanna, proposal)) == found
    }

    older = `{"count":40000,"year_class":2026,"average_g":100}`
    expect farm.admin.post("/pens/north-2/batches", older).status() == 201
    expect problems(assessment_of(farm.hanna, good)) == "site_limit mixed_year_classes"
    expect problems(assessment_of(farm.hanna, Proposal { ..good, to_pen: "south-1" })) == ""
  })
}

test "an assessment finds each kind of obstacle" {
  with_company(farm => {
    smolt = cleared_smolt(farm)
    path = "{propose(farm.hanna, smolt)}/assessment"
    _ = stock_hatchery(farm)
    _ = farm.hanna.post("/batches/{smolt.batch}/removals", `{"cause":"died","count":20001}`)
    _ = farm.nils.put("/pens/north-1/damage", `{"note":"Torn net"}`)
    expect problems(farm.vera.get(path)) == "no_clearance not_enough_fish destination_damaged"

    for_today = Proposal { ..smolt, count: 1, to_pen: "south-1", harvest_on: "2027-03-01" }
    late = "{propose(farm.hanna, for_today)}/assessment"
    move_clock(day)
    expect problems(farm.vera.get(late)) == "no_clearance harvest_date_passed"
  })
}

test "fish that move within a site are counted once" {
  with_company(farm => {
    within = Proposal { ..cleared_smolt(farm), to_pen: "hatchery-2" }
    reply = assessment_of(farm.hanna, within)
    expect problems(reply) == ""
    expect reply.int_at("days.0.pen_kg") == 3000 and reply.int_at("days.0.site_kg") == 5000
  })
}

test "an empty period that's entered twice is two breaches, but a batch is one conflict" {
  with_three_pens(farm => {
    set_empty_periods(farm, [(300, 310), (5, 50), (5, 50)])
    batch = stock_until(farm, "a", 1000, 4000, 400)
    clear_pen(farm, "a")
    listed = farm.vera.get("/fjords/bay/conflicts")
    expect listed.int_at("items.size") == 1 and listed.int_at("items.0.conflicts.size") == 1
    expect listed.text_at("items.0.conflicts.0.fish.batch") == batch
    expect listed.text_at("items.0.conflicts.0.period.first_day") == on_day(5)
    expect listed.text_at("items.0.conflicts.0.period.last_day") == on_day(50)

    all = Proposal { batch, to_pen: "b", count: 1000, average_g: 4000 }.for_days(0, 400)
    assessed = assessment_of(farm.nils, all)
    expect problems(assessed) == "empty_period empty_period empty_period"
    for at, first_day in [5, 5, 300] {
      expect assessed.text_at("breaches.{at}.first_day") == on_day(first_day)
    }
  })
}
