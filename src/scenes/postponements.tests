// Putting off a transfer without signing it again.
import json
import server/scenarios { Reply, day, kill, move_clock, start }
import ./company {
  Company, Proposal, clear_pen, on_day, postpone, problems, propose_emergency, receive, refusal,
  send, sign, stock, with_three_pens,
}

with scenarios

// Harvests of 40,000 and 60,000 fish on those days.
fn plan(first: Int, second: Int) -> Text {
  "[\{\"on\":\"{on_day(first)}\",\"count\":40000},\{\"on\":\"{on_day(second)}\",\"count\":60000}]"
}

// Proposes 100,000 of a tank's 120,000 fish of 100 g for the pen a on day 2, and returns the path.
fn propose_move(farm: Company) -> Text {
  batch = stock(farm.hanna, "hatchery-1", 120_000, 100)
  clearance = json.object().put("arrivals", 1).put("valid_through", on_day(20))
  expect farm.vera.put("/pens/hatchery-1/clearance", clearance.finish()).status() == 200
  terms = "\"to_pen\":\"a\",\"move_on\":\"{on_day(2)}\",\"count\":100000,\"average_g\":100"
  body = "\{\"batch\":\"{batch}\",{terms},\"harvests\":{plan(100, 130)}}"
  "/transfers/{farm.hanna.post("/transfers", body).text_at("id")}"
}

fn with_approved_move(scene: fn(Company, Str)) {
  with_three_pens(farm => {
    path = propose_move(farm)
    for signer in [farm.vera, farm.paul, farm.nils] { expect sign(signer, path).status() == 200 }
    scene(farm, path)
  })
}

// Each postponement's days and earlier weight.
fn history(transfer: Reply) -> List<(Text, Text, Int)> {
  List.filled_by(
    transfer.int_at("postponements.size"),
    at => (
      transfer.text_at("postponements.{at}.from"),
      transfer.text_at("postponements.{at}.to"),
      transfer.int_at("postponements.{at}.from_average_g"),
    ),
  )
}

test "a postponed transfer keeps its approval, and is projected over its new days" {
  with_approved_move((farm, path) => {
    approved = farm.vera.get(path)
    expect approved.json_at("postponements") == "[]"

    move_clock(day)
    postponed = postpone(farm.hanna, path, 9)
    expect postponed.status() == 200 and postponed.body == farm.vera.get(path).body
    for field in ["id", "status", "signatures", "batch", "count", "to_pen", "proposed_at"] {
      expect postponed.json_at(field) == approved.json_at(field)
    }

    expect postponed.text_at("move_on") == on_day(9) and postponed.int_at("average_g") == 110
    expect postponed.json_at("harvests") == plan(107, 137)
    expect history(postponed) == [(on_day(2), on_day(9), 100)]
    expect postponed.text_at("postponements.0.reason") == "gale"
    expect postponed.text_at("postponements.0.by") == farm.ids["hanna"]
    expect postponed.text_at("postponements.0.at").starts_with(on_day(1))

    assessed = farm.vera.get("{path}/assessment")
    expect assessed.int_at("days.size") == 129
    expect assessed.text_at("days.0.on") == on_day(9)
    expect assessed.text_at("days.128.on") == on_day(137)
    outlook = farm.vera.get("/sites/sea/outlook")
    expect outlook.text_at("pens.0.pen") == "a" and outlook.int_at("pens.0.peak_kg") == 11_000
    expect outlook.text_at("pens.0.peak_on") == on_day(9)
  })
}

test "postponed fish leave and arrive by the new day and weight" {
  with_approved_move((farm, path) => {
    expect postpone(farm.hanna, path, 9).status() == 200
    move_clock(day * 2)
    expect refusal(send(farm.hanna, path, 100_000)) == "409 too_early"
    move_clock(day * 7)
    expect send(farm.hanna, path, 100_000).status() == 200
    expect refusal(postpone(farm.hanna, path, 10)) == "409 wrong_status"

    arrived = receive(farm.nils, path, 100_000)
    expect history(arrived) == [(on_day(2), on_day(9), 100)]
    expect refusal(postpone(farm.hanna, path, 10)) == "409 wrong_status"
    batch = farm.nils.get("/batches/{arrived.text_at("arrival.batch")}")
    expect batch.int_at("average_g") == 110 and batch.text_at("weighed_on") == on_day(9)
    expect batch.json_at("harvests") == plan(107, 137)
  })
}

test "a postponed proposal keeps the signatures that it has" {
  with_three_pens(farm => {
    path = propose_move(farm)
    signatures = sign(farm.vera, path).json_at("signatures")
    postponed = postpone(farm.hanna, path, 9)
    expect postponed.text_at("status") == "proposed"
    expect postponed.json_at("signatures") == signatures
    expect sign(farm.paul, path).text_at("status") == "proposed"
    expect sign(farm.nils, path).text_at("status") == "approved"
  })
}

test "a move can be put off again, up to 60 days after the first day proposed" {
  with_approved_move((farm, path) => {
    expect postpone(farm.hanna, path, 9).status() == 200
    expect postpone(farm.hanna, path, 62, 150).json_at("harvests") == plan(160, 190)
    for move_on in [61, 62, 63] { expect postpone(farm.hanna, path, move_on).status() == 400 }

    kill()
    start([])
    expect history(farm.vera.get(path))
      == [(on_day(2), on_day(9), 100), (on_day(9), on_day(62), 110)]
  })
}

test "a move that's late can be put off to today, but not to the past" {
  with_approved_move((farm, path) => {
    move_clock(day * 5)
    expect postpone(farm.hanna, path, 4).status() == 400
    expect postpone(farm.hanna, path, 5).json_at("harvests") == plan(103, 133)
    expect send(farm.hanna, path, 100_000).status() == 200
  })
}

test "postponing needs no clearance, but leaving still does" {
  with_approved_move((farm, path) => {
    expect farm.vera.delete("/pens/hatchery-1/clearance").status() == 204
    expect postpone(farm.hanna, path, 9).text_at("status") == "approved"
    move_clock(day * 9)
    blocked = send(farm.hanna, path, 100_000)
    expect refusal(blocked) == "409 blocked" and problems(blocked) == "no_clearance"
    clear_pen(farm, "hatchery-1")
    expect send(farm.hanna, path, 100_000).status() == 200
  })
}

test "only the sending manager postpones, and only an ordinary transfer that's waiting" {
  with_approved_move((farm, path) => {
    approved = farm.vera.get(path)
    for other in [farm.nils, farm.vera, farm.paul, farm.admin] {
      expect postpone(other, path, 9).status() == 403
    }

    expect postpone(farm.hanna, "/transfers/nothing", 9).status() == 404
    for bad in [
      `{"move_on":"2027-03-10","average_g":110}`,
      `{"move_on":"2027-03-10","reason":"gale"}`,
      `{"move_on":"2027-03-10","average_g":110,"reason":" "}`,
      `{"move_on":"2027-03-10","average_g":0,"reason":"gale"}`,
      `{"move_on":"2027-03-10","average_g":50001,"reason":"gale"}`,
      `{"move_on":"9999-12-31","average_g":110,"reason":"gale"}`,
    ] {
      expect farm.hanna.post("{path}/postponement", bad).status() == 400
    }

    expect farm.vera.get(path).body == approved.body

    expect farm.hanna.post("{path}/cancellation", `{"reason":"No boat"}`).status() == 200
    expect refusal(postpone(farm.hanna, path, 9)) == "409 wrong_status"

    expect farm.hanna.put("/pens/hatchery-1/damage", `{"note":"Cracked tank"}`).status() == 200
    rescue = propose_emergency(farm.hanna, Proposal { batch: approved.text_at("batch") })
    expect refusal(postpone(farm.hanna, rescue, 9)) == "409 is_emergency"
    expect sign(farm.vera, rescue).text_at("status") == "approved"
    expect refusal(postpone(farm.hanna, rescue, 9)) == "409 is_emergency"
    expect farm.hanna.post("{rescue}/cancellation", `{"reason":"Patched"}`).status() == 200
    expect refusal(postpone(farm.hanna, rescue, 9)) == "409 wrong_status"
  })
}

test "an approval isn't carried into an empty period" {
  with_approved_move((farm, path) => {
    period = "[\{\"first_day\":\"{on_day(137)}\",\"last_day\":\"{on_day(200)}\"}]"
    expect farm.admin.put("/fjords/bay", "\{\"empty_periods\":{period}}").status() == 200
    expect farm.vera.delete("/pens/hatchery-1/clearance").status() == 204
    approved = farm.vera.get(path)

    blocked = postpone(farm.hanna, path, 9)
    expect refusal(blocked) == "409 blocked" and problems(blocked) == "empty_period"
    expect farm.vera.get(path).body == approved.body
    expect postpone(farm.hanna, path, 8).text_at("status") == "approved"
  })
}

test "an approval isn't carried over at a weight that breaks a limit, or is under the batch's" {
  with_approved_move((farm, path) => {
    expect problems(postpone(farm.hanna, path, 9, 79)) == "weight_below_batch"
    expect postpone(farm.hanna, path, 9, 80).status() == 200
    expect problems(postpone(farm.hanna, path, 10, 7801)) == "pen_limit"
    expect postpone(farm.hanna, path, 10, 7800).status() == 200
    expect problems(postpone(farm.hanna, path, 11, 31_201)) == "pen_limit site_limit"
  })
}
