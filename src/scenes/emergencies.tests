import tasks
import server/scenarios { day, move_clock }
import ./company {
  Company, Proposal, approve, clear_pen, cleared_smolt, count_of, problems, propose,
  propose_emergency, receive, refusal, room_at, send, set_empty_periods, sign, stock,
  stock_hatchery, stock_until, with_company, with_three_pens,
}

with scenarios

fn report_damage(farm: Company) {
  expect farm.hanna.put("/pens/hatchery-1/damage", `{"note":"Cracked tank"}`).status() == 200
}

fn report_repair(farm: Company) {
  expect farm.hanna.delete("/pens/hatchery-1/damage").status() == 204
}

fn status_of(farm: Company, path: Str) -> Text { farm.vera.get(path).text_at("status") }

// All 50,000 fish, which would outgrow the pen and stay into the empty period.
fn whole(batch: Str) -> Proposal { Proposal { batch, count: 50_000, harvest_on: "2027-09-02" } }

test "a veterinarian alone can get fish out of a damaged pen, and what that breaks is saved" {
  with_company(farm => {
    batch = stock_hatchery(farm)
    unneeded = farm.hanna.post("/emergency-transfers", whole(batch).emergency_json())
    expect refusal(unneeded) == "409 not_damaged"
    report_damage(farm)
    path = propose_emergency(farm.hanna, whole(batch))
    assessed = farm.vera.get("{path}/assessment")
    expect problems(assessed) == "no_clearance pen_limit site_limit empty_period"
    expect assessed.json_at("is_blocked") == "false"

    for other in [farm.hanna, farm.nils, farm.paul] { expect sign(other, path).status() == 403 }
    expect refusal(send(farm.hanna, path, 50_000)) == "409 wrong_status"
    expect sign(farm.vera, path).text_at("status") == "approved"
    expect send(farm.hanna, path, 50_000).status() == 200

    arrived = receive(farm.nils, path, 50_000)
    expect arrived.text_at("status") == "completed"
      and arrived.text_at("emergency") == "Losing water"
    expect arrived.json_at("waived.obstacles") == assessed.json_at("obstacles")
    expect arrived.json_at("waived.breaches") == assessed.json_at("breaches")
  })
}

test "a repair closes the emergency path, and a damaged pen can't take the fish" {
  with_company(farm => {
    batch = stock_hatchery(farm)
    report_damage(farm)
    path = propose_emergency(farm.hanna, whole(batch))
    _ = farm.nils.put("/pens/north-1/damage", `{"note":"Torn net"}`)
    expect problems(sign(farm.vera, path)) == "destination_damaged"
    _ = farm.nils.delete("/pens/north-1/damage")

    report_repair(farm)
    expect refusal(sign(farm.vera, path)) == "409 wrong_status"
    unneeded = farm.hanna.post("/emergency-transfers", whole(batch).emergency_json())
    expect refusal(unneeded) == "409 not_damaged"
    report_damage(farm)
    expect refusal(sign(farm.vera, path)) == "409 wrong_status"
    again = propose_emergency(farm.hanna, whole(batch))
    expect sign(farm.vera, again).status() == 200
    report_repair(farm)
    expect refusal(send(farm.hanna, again, 50_000)) == "409 wrong_status"
  })
}

test "an emergency takes fish promised to an ordinary transfer, but not to another emergency" {
  with_company(farm => {
    smolt = cleared_smolt(farm)
    ordinary = approve(farm, farm.hanna, smolt)
    report_damage(farm)
    expect sign(farm.vera, propose_emergency(farm.hanna, whole(smolt.batch))).status() == 200
    expect problems(sign(farm.vera, propose_emergency(farm.hanna, whole(smolt.batch))))
      == "not_enough_fish"
    expect problems(send(farm.hanna, ordinary, 1)) == "not_enough_fish pen_limit"
  })
}

test "two emergencies whose fish have partly escaped block each other, until one is canceled" {
  with_three_pens(farm => {
    batch = stock_until(farm, "a", 100_000, 4000, 100)
    clear_pen(farm, "a")
    expect farm.nils.put("/pens/a/damage", `{"note":"Torn net"}`).status() == 200
    half = Proposal { batch, count: 50_000, average_g: 4000 }.for_days(0, 100)
    paths = ["b", "c"].map(to_pen => propose_emergency(farm.nils, Proposal { ..half, to_pen }))
    for path in paths { expect sign(farm.vera, path).text_at("status") == "approved" }

    escape = `{"cause":"escaped","count":50000}`
    expect farm.nils.post("/batches/{batch}/removals", escape).status() == 200
    for path in paths {
      stopped = send(farm.nils, path, 1)
      expect refusal(stopped) == "409 blocked" and problems(stopped) == "not_enough_fish"
    }

    expect farm.nils.post("{paths[1]}/cancellation", `{"reason":"They're gone"}`).status() == 200
    expect send(farm.nils, paths[0], 50_000).status() == 200
  })
}

test "damage doesn't excuse an ordinary transfer" {
  with_company(farm => {
    batch = stock_hatchery(farm)
    report_damage(farm)
    path = propose(farm.hanna, Proposal { batch, count: 50_000 })
    expect problems(sign(farm.vera, path)) == "no_clearance pen_limit"
    expect farm.vera.get("{path}/assessment").json_at("is_blocked") == "true"
  })
}

test "what an emergency overrides when its fish leave is saved too" {
  with_company(farm => {
    batch = cleared_smolt(farm).batch
    report_damage(farm)
    path = propose_emergency(farm.hanna, whole(batch))
    approved = sign(farm.vera, path)
    expect approved.json_at("waived.obstacles") == "[]"

    // The veterinarian finds disease, and older fish are entered at the destination.
    expect farm.vera.delete("/pens/hatchery-1/clearance").status() == 204
    older = `{"count":10,"year_class":2026,"average_g":100}`
    expect farm.admin.post("/pens/north-2/batches", older).status() == 201
    assessed = farm.vera.get("{path}/assessment")
    expect problems(assessed) == "no_clearance pen_limit site_limit empty_period mixed_year_classes"

    expect send(farm.hanna, path, 50_000).status() == 200
    arrived = receive(farm.nils, path, 50_000)
    expect arrived.contains("no_clearance") and arrived.contains("mixed_year_classes")
    expect arrived.json_at("departure.waived.obstacles") == assessed.json_at("obstacles")
    expect arrived.json_at("departure.waived.breaches") == assessed.json_at("breaches")
    expect arrived.json_at("waived") == approved.json_at("waived")
  })
}

test "fish that outgrow the tables don't hide the limits that an emergency breaks" {
  with_company(farm => {
    large = `{"count":1,"year_class":2027,"average_g":7900}`
    expect farm.admin.post("/pens/north-2/batches", large).status() == 201
    batch = cleared_smolt(farm).batch
    report_damage(farm)
    path = propose_emergency(farm.hanna, whole(batch))
    assessed = farm.vera.get("{path}/assessment")
    expect problems(assessed) == "pen_limit site_limit outgrows_tables empty_period"
    expect sign(farm.vera, path).json_at("waived.breaches") == assessed.json_at("breaches")
  })
}

test "a repair cancels an emergency, so new damage needs a new signature" {
  with_company(farm => {
    smolt = Proposal { batch: stock_hatchery(farm), count: 50_000 }
    report_damage(farm)
    first = propose_emergency(farm.hanna, smolt)
    expect sign(farm.vera, first).text_at("status") == "approved"
    expect farm.hanna.put("/pens/hatchery-1/damage", `{"note":"It's worse"}`).status() == 200
    expect status_of(farm, first) == "approved"

    report_repair(farm)
    canceled = farm.vera.get(first)
    expect canceled.text_at("status") == "canceled"
    expect canceled.text_at("cancellation.reason") == "pen repaired"
    expect canceled.text_at("cancellation.by") == farm.ids["hanna"]

    report_damage(farm)
    expect refusal(send(farm.hanna, first, 50_000)) == "409 wrong_status"
    second = propose_emergency(farm.hanna, smolt)
    expect sign(farm.vera, second).text_at("status") == "approved"
    expect send(farm.hanna, second, 50_000).status() == 200
    report_repair(farm)
    expect status_of(farm, second) == "in_transit"
  })
}

test "a repair cancels each waiting emergency from its pen, and nothing else" {
  with_company(farm => {
    other_batch = Proposal { batch: stock_hatchery(farm), count: 10, to_pen: "south-1" }
    smolt = Proposal { ..cleared_smolt(farm), count: 10 }
    other_pen = Proposal { batch: stock(farm.hanna, "hatchery-2", 10, 100), count: 10 }
    report_damage(farm)
    expect farm.hanna.put("/pens/hatchery-2/damage", `{"note":"Leak"}`).status() == 200

    (signed, withdrawn) =
      (propose_emergency(farm.hanna, smolt), propose_emergency(farm.hanna, smolt))
    expect sign(farm.vera, signed).status() == 200
    expect farm.paul.post("{withdrawn}/cancellation", `{"reason":"No boat"}`).status() == 200
    paths = [
      signed,
      propose_emergency(farm.hanna, other_batch),
      propose_emergency(farm.hanna, other_pen),
      propose(farm.hanna, smolt),
      approve(farm, farm.hanna, smolt),
    ]

    report_repair(farm)
    expect paths.map(path => status_of(farm, path)).join(" ")
      == "canceled canceled proposed proposed approved"
    expect farm.vera.get(withdrawn).text_at("cancellation.reason") == "No boat"
  })
}

test "an emergency can be signed and sent on the day that it's proposed, and the three after" {
  with_company(farm => {
    smolt = Proposal { batch: stock_hatchery(farm), count: 10 }
    report_damage(farm)
    paths = List.filled_by(4, _ => propose_emergency(farm.hanna, smolt))
    [sent_in_time, sent_late, signed_in_time, signed_late] = paths else panic("there are four")
    for path in [sent_in_time, sent_late] { expect sign(farm.vera, path).status() == 200 }

    move_clock(day * 3 + 14h + 58m)  // Just before midnight on 4 March.
    expect send(farm.hanna, sent_in_time, 10).status() == 200
    expect sign(farm.vera, signed_in_time).status() == 200

    move_clock(2m)
    for late in [
      send(farm.hanna, sent_late, 10),
      send(farm.hanna, signed_in_time, 10),
      sign(farm.vera, signed_late),
    ] {
      expect refusal(late) == "409 blocked" and problems(late) == "emergency_expired"
    }

    expect receive(farm.nils, sent_in_time, 10).status() == 200
    expect status_of(farm, sent_late) == "approved"
    expect farm.vera.get("{sent_late}/assessment").json_at("is_blocked") == "true"
    expect farm.vera.post("{sent_late}/cancellation", `{"reason":"Too late"}`).status() == 200
  })
}

test "when a repair races a signature and a departure, the emergency is canceled or has left" {
  with_company(farm => {
    batch = stock_hatchery(farm)
    report_damage(farm)
    path = propose_emergency(farm.hanna, whole(batch))
    replies = simulate(only: [], () => tasks.map_index(3, i => match i {
      0 => sign(farm.vera, path)
      1 => send(farm.hanna, path, 50_000)
      else => farm.hanna.delete("/pens/hatchery-1/damage")
    }))

    has_left = replies[1].status() == 200
    expect status_of(farm, path) == if has_left { "in_transit" } else { "canceled" }
    expect count_of(farm, batch) == if has_left { 0 } else { 50_000 }
  })
}

test "abandoned proposals don't stop an emergency" {
  set_time_limit(120s)
  with_company(farm => {
    smolt = Proposal { batch: stock_hatchery(farm), count: 10 }
    for _ in 0..500 { _ = propose(farm.hanna, smolt) }
    expect refusal(farm.hanna.post("/transfers", smolt.json())) == "409 too_many_batches"

    report_damage(farm)
    path = propose_emergency(farm.hanna, smolt)
    expect sign(farm.vera, path).text_at("status") == "approved"
    expect send(farm.hanna, path, 10).status() == 200
    expect receive(farm.nils, path, 10).text_at("status") == "completed"
  })
}

test "an emergency shows and saves every empty period that it breaks, in order" {
  with_three_pens(farm => {
    set_empty_periods(farm, [(300, 310), (5, 50), (500, 510)])
    batch = stock_until(farm, "north-1", 1000, 4000, 100)
    expect farm.nils.put("/pens/north-1/damage", `{"note":"Torn net"}`).status() == 200
    rescue = Proposal { batch, to_pen: "a", count: 1000, average_g: 4000 }.for_days(0, 400)
    first = `{"kind":"empty_period","first_day":"2027-03-06","last_day":"2027-04-20"}`
    second = `{"kind":"empty_period","first_day":"2027-12-26","last_day":"2028-01-05"}`
    both = "[{first},{second}]"
    expect room_at(farm, "sea", batch, 0, 400)[0] == "a 0 empty_period"
    expect sign(farm.vera, propose(farm.nils, rescue)).json_at("breaches") == both

    path = propose_emergency(farm.nils, rescue)
    expect farm.vera.get("{path}/assessment").json_at("breaches") == both
    expect sign(farm.vera, path).json_at("waived.breaches") == both
    expect send(farm.nils, path, 1000).json_at("departure.waived.breaches") == both
  })
}
