// A site has to be within its limit whether all of its approved moves between pens are made or none
// is, but no fish count twice.
import tasks
import server/scenarios { day, move_clock }
import ./company {
  Company, Proposal, approve, assessment_of, clear_pen, on_day, one_percent_tables, postpone,
  problems, propose, propose_emergency, question, room_at, rooms, send, set_plan, set_tables, sign,
  sign_all, stock, stock_planned, stock_until, with_three_pens,
}

with scenarios

fn with_limited_site(scene: fn(Company)) {
  with_three_pens(farm => {
    expect farm.admin.put("/sites/sea", `{"fjord":"bay","limit_kg":700000}`).status() == 200
    scene(farm)
  })
}

// The site also has 600 tonnes in the pen a until day 100. The scene gets a proposal to move 400 of
// them to b today, and a tank's batch of 200,000 fish of 1,000 g.
fn with_full_pen(scene: fn(Company, Proposal, Str)) {
  with_limited_site(farm => {
    batch = stock_until(farm, "a", 150_000, 4000, 100)
    clear_pen(farm, "a")
    to_b = Proposal { batch, to_pen: "b", count: 100_000, average_g: 4000 }
    scene(farm, to_b.for_days(0, 100), stock(farm.hanna, "hatchery-1", 200_000, 1000))
  })
}

test "fish that move after a partial harvest are counted once" {
  with_limited_site(farm => {
    set_tables(farm, "sea", one_percent_tables)
    batch = stock_planned(farm, "a", 4000, [(10, 50_000), (100, 50_000)])
    clear_pen(farm, "a")
    room = farm.sara.post("/sites/sea/room", question(batch, [(100, 100)], move_day: 20))
    expect rooms(room)[0] == "b 50000 harvested_before_move" and room.int_at("average_g") == 4881

    rest = Proposal { batch, to_pen: "b", count: 50_000, average_g: 4881 }.for_days(20, 100)
    assessed = assessment_of(farm.nils, rest)
    expect problems(assessed) == "" and assessed.text_at("days.80.on") == on_day(100)
    expect assessed.int_at("days.80.site_kg") == 540_993

    _ = approve(farm, farm.nils, rest)
    tank = stock(farm.hanna, "hatchery-1", 1000, 1000)
    few = Proposal { batch: tank, to_pen: "c", count: 1000, average_g: 1000 }.for_days(100, 100)
    expect assessment_of(farm.hanna, few).int_at("days.0.site_kg") == 541_993
  })
}

test "approved moves within a site take no room from each other, a new plan or other fish" {
  with_full_pen((farm, to_b, tank) => {
    first = approve(farm, farm.nils, Proposal { ..to_b, count: 20_000 })
    second = approve(farm, farm.nils, Proposal { ..to_b, to_pen: "c", count: 50_000 })
    expect room_at(farm, "sea", tank, 0, 100)[1] == "b 100000 site_limit"
    expect set_plan(farm.paul, to_b.batch, [(120, 150_000)]).status() == 200
    expect send(farm.nils, first, 20_000).status() == 200
    expect send(farm.nils, second, 50_000).status() == 200
  })
}

test "a move within a site takes room only if it would make the site heavier" {
  with_full_pen((farm, to_b, tank) => {
    (average_g, harvest_day, room) = each((4000, 20, 100_000), (4400, 100, 60_000))
    _ = approve(farm, farm.nils, Proposal { ..to_b, average_g }.for_days(5, harvest_day))
    expect room_at(farm, "sea", tank, 30, 90)[2] == "c {room} site_limit"
  })
}

test "a postponement is judged with the site's other moves made, and without them" {
  with_full_pen((farm, to_b, _) => {
    _ = approve(farm, farm.nils, Proposal { ..to_b, average_g: 4400 })
    path = approve(farm, farm.nils, Proposal { ..to_b, to_pen: "c", count: 50_000 })
    expect problems(postpone(farm.nils, path, 1, 5201)) == "site_limit"
    expect postpone(farm.nils, path, 1, 5200).status() == 200
  })
}

test "fish that are approved to leave the site count until they go" {
  with_full_pen((farm, to_b, tank) => {
    path = approve(farm, farm.nils, Proposal { ..to_b, to_pen: "north-1" })
    expect room_at(farm, "sea", tank, 30, 90)[2] == "c 100000 site_limit"
    expect send(farm.nils, path, 100_000).status() == 200
    expect room_at(farm, "sea", tank, 30, 90)[2] == "c 200000 not_enough_fish"
  })
}

test "an expired emergency is left out of the outlook, but holds its room until it's canceled" {
  with_full_pen((farm, to_b, tank) => {
    expect farm.nils.put("/pens/a/damage", `{"note":"Torn net"}`).status() == 200
    path = propose_emergency(farm.nils, Proposal { ..to_b, average_g: 4400 })
    expect sign(farm.vera, path).text_at("status") == "approved"
    expect farm.vera.get("/sites/sea/outlook").int_at("site.peak_kg") == 640_000

    move_clock(day * 4)
    expect farm.vera.get("/sites/sea/outlook").int_at("site.peak_kg") == 600_000
    expect room_at(farm, "sea", tank, 4, 100)[2] == "c 60000 site_limit"
    expect farm.nils.post("{path}/cancellation", `{"reason":"Too late"}`).status() == 200
    expect room_at(farm, "sea", tank, 4, 100)[2] == "c 100000 site_limit"
  })
}

test "when two moves race to add weight that the site can only take once, one is approved" {
  with_full_pen((farm, to_b, _) => {
    heavier = Proposal { ..to_b, count: 60_000, average_g: 5000 }
    paths = ["b", "c"].map(to_pen => propose(farm.nils, Proposal { ..heavier, to_pen }))
    for path in paths { sign_all([farm.vera, farm.paul], path) }

    replies = simulate(only: [], () => tasks.map_index(2, at => sign(farm.nils, paths[at])))
    expect replies.map(reply => reply.status()).sorted() == [200, 409]
    expect farm.vera.get("/sites/sea/outlook").int_at("site.peak_kg") == 660_000
  })
}
