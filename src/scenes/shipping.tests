import server/scenarios { day, move_clock }
import ./company {
  Proposal, approve, clear_pen, cleared_smolt, count_of, problems, propose, receive, refusal, send,
  sign, stock_hatchery, with_company, with_three_pens,
}

with scenarios

test "fish leave one batch and arrive as another" {
  with_company(farm => {
    smolt = cleared_smolt(farm)
    clear_pen(farm, "north-1")
    path = approve(farm, farm.hanna, smolt)
    expect refusal(receive(farm.nils, path, 30_000)) == "409 wrong_status"
    expect send(farm.nils, path, 30_000).status() == 403
    expect refusal(send(farm.hanna, path, 30_001)) == "409 too_many_fish"
    expect send(farm.hanna, path, 29_000).text_at("status") == "in_transit"
    expect count_of(farm, smolt.batch) == 21_000
    expect refusal(send(farm.hanna, path, 1000)) == "409 wrong_status"
    expect refusal(farm.hanna.post("{path}/cancellation", `{"reason":"No"}`)) == "409 wrong_status"

    expect receive(farm.hanna, path, 29_000).status() == 403
    expect receive(farm.nils, path, 0, died: 29_001).status() == 400
    arrived = receive(farm.nils, path, 28_950, died: 50)
    expect arrived.text_at("status") == "completed"
    expect arrived.json_at("tally") == `{"sent":29000,"received":28950,"lost":50,"discrepancy":0}`
    expect count_of(farm, arrived.text_at("arrival.batch")) == 28_950
    expect farm.vera.get("/pens/north-1").text_at("clearance.status") == "lapsed"
    expect refusal(receive(farm.nils, path, 1)) == "409 wrong_status"
  })
}

test "fish can't leave unapproved or early, but they can leave late" {
  with_company(farm => {
    smolt = Proposal { ..cleared_smolt(farm), move_on: "2027-03-02" }
    expect refusal(send(farm.hanna, propose(farm.hanna, smolt), 1)) == "409 wrong_status"
    path = approve(farm, farm.hanna, smolt)
    expect refusal(send(farm.hanna, path, 1)) == "409 too_early"
    move_clock(day * 5)
    expect send(farm.hanna, path, 1).status() == 200
  })
}

test "what has changed since the approval can stop the fish from leaving" {
  with_company(farm => {
    path = approve(farm, farm.hanna, cleared_smolt(farm))
    _ = stock_hatchery(farm)
    expect problems(send(farm.hanna, path, 30_000)) == "no_clearance"
    clear_pen(farm, "hatchery-1")

    expect farm.admin.put("/pens/north-1", `{"site":"north","limit_kg":10000}`).status() == 200
    expect problems(send(farm.hanna, path, 30_000)) == "pen_limit"
    expect send(farm.hanna, path, 20_000).status() == 200
  })
}

test "fish take up room once, in transit and after they arrive" {
  with_company(farm => {
    smolt = Proposal { ..cleared_smolt(farm), count: 25_000 }
    (first, second) = (approve(farm, farm.hanna, smolt), propose(farm.hanna, smolt))
    expect send(farm.hanna, first, 20_000).status() == 200
    expect farm.vera.get("{second}/assessment").int_at("days.0.pen_kg") == 4500
    expect receive(farm.nils, first, 19_000, died: 1000).status() == 200
    expect farm.vera.get("{second}/assessment").int_at("days.0.pen_kg") == 4400
    expect problems(sign(farm.vera, second)) == "pen_limit"
  })
}

test "fish beyond those that were planned for join the last harvest" {
  with_company(farm => {
    path = approve(farm, farm.hanna, cleared_smolt(farm))
    expect send(farm.hanna, path, 30_000).status() == 200
    arrived = receive(farm.nils, path, 30_200)
    expect arrived.text_at("status") == "discrepancy"
      and arrived.int_at("tally.discrepancy") == -200
    batch = farm.nils.get("/batches/{arrived.text_at("arrival.batch")}")
    expect batch.json_at("harvests") == `[{"on":"2027-08-01","count":30200}]`
  })
}

test "a boat can't turn back from a damaged pen, and its arrival is taken at any size" {
  with_three_pens(farm => {
    few = Proposal { ..cleared_smolt(farm), to_pen: "a", count: 1000 }.for_days(0, 100)
    path = approve(farm, farm.hanna, few)
    expect send(farm.hanna, path, 1000).status() == 200
    expect farm.nils.put("/pens/a/damage", `{"note":"Torn net"}`).status() == 200
    expect refusal(farm.nils.post("{path}/cancellation", `{"reason":"Torn"}`)) == "409 wrong_status"

    expect receive(farm.nils, path, 10_000_001).status() == 400
    arrived = receive(farm.nils, path, 10_000_000)
    expect arrived.text_at("status") == "discrepancy"
    expect arrived.int_at("tally.discrepancy") == -9_999_000
    batch = farm.nils.get("/batches/{arrived.text_at("arrival.batch")}")
    expect batch.text_at("pen") == "a" and batch.int_at("count") == 10_000_000
  })
}
