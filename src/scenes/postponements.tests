// Putting off a transfer without signing it again.
import json
import tasks
import server/scenarios { Reply, day, kill, move_clock, start }
import ./company {
  Company, Proposal, approve, clear_pen, cleared_smolt, harvests_json, on_day, postpone, problems,
  propose, propose_emergency, receive, refusal, room_at, send, set_empty_periods, sign, sign_all,
  stock, with_company, with_three_pens,
}

with scenarios

// Harvests of 40,000 and 60,000 fish on those days.
fn plan(first: Int, second: Int) -> Text { harvests_json([(first, 40_000), (second, 60_000)]) }

// A move of 100,000 of a tank's 120,000 fish of 100 g to the pen a on day 2, with `plan(100, 130)`.
fn planned_move(farm: Company) -> Proposal {
  batch = stock(farm.hanna, "hatchery-1", 120_000, 100)
  clearance = json.object().put("arrivals", 1).put("valid_through", on_day(20))
  expect farm.vera.put("/pens/hatchery-1/clearance", clearance.finish()).status() == 200
  Proposal { batch, to_pen: "a", count: 100_000, early_harvests: [(100, 40_000)] }.for_days(2, 130)
}

fn with_approved_move(scene: fn(Company, Str)) {
  with_three_pens(farm => scene(farm, approve(farm, farm.hanna, planned_move(farm))))
}

// Each postponement's days and earlier weight.
fn history(transfer: Reply) -> List<(Text, Text, Int)> {
  List.filled_by(
    transfer.int_at("postponements.size"),
    at => (
      transfer.text_at("postponements.{at}.from"),
      transfer.text_at("postponements.{at}.to"),
      transfer.int_at("postponements.{at}.from_average_g"),
    ),
  )
}

test "a postponed transfer keeps its approval, and is projected over its new days" {
  with_approved_move((farm, path) => {
    approved = farm.vera.get(path)
    expect approved.json_at("postponements") == "[]"

    move_clock(day)
    postponed = postpone(farm.hanna, path, 9)
    expect postponed.status() == 200 and postponed.body == farm.vera.get(path).body
    for field in ["id", "status", "signatures", "batch", "count", "to_pen", "proposed_at"] {
      expect postponed.json_at(field) == approved.json_at(field)
    }

    expect postponed.text_at("move_on") == on_day(9) and postponed.int_at("average_g") == 110
    expect postponed.json_at("harvests") == plan(107, 137)
    expect history(postponed) == [(on_day(2), on_day(9), 100)]
    expect postponed.text_at("postponements.0.reason") == "gale"
    expect postponed.text_at("postponements.0.by") == farm.ids["hanna"]
    expect postponed.text_at("postponements.0.at").starts_with(on_day(1))

    assessed = farm.vera.get("{path}/assessment")
    expect assessed.int_at("days.size") == 129
    expect assessed.text_at("days.0.on") == on_day(9)
    expect assessed.text_at("days.128.on") == on_day(137)
    outlook = farm.vera.get("/sites/sea/outlook")
    expect outlook.text_at("pens.0.pen") == "a" and outlook.int_at("pens.0.peak_kg") == 11_000
    expect outlook.text_at("pens.0.peak_on") == on_day(9)
  })
}

test "postponed fish leave and arrive by the new day and weight" {
  with_approved_move((farm, path) => {
    expect postpone(farm.hanna, path, 9).status() == 200
    move_clock(day * 2)
    expect refusal(send(farm.hanna, path, 100_000)) == "409 too_early"
    move_clock(day * 7)
    expect send(farm.hanna, path, 100_000).status() == 200
    expect refusal(postpone(farm.hanna, path, 10)) == "409 wrong_status"

    arrived = receive(farm.nils, path, 100_000)
    expect history(arrived) == [(on_day(2), on_day(9), 100)]
    expect refusal(postpone(farm.hanna, path, 10)) == "409 wrong_status"
    batch = farm.nils.get("/batches/{arrived.text_at("arrival.batch")}")
    expect batch.int_at("average_g") == 110 and batch.text_at("weighed_on") == on_day(9)
    expect batch.json_at("harvests") == plan(107, 137)
  })
}

test "a postponed proposal keeps the signatures that it has" {
  with_three_pens(farm => {
    path = propose(farm.hanna, planned_move(farm))
    signatures = sign(farm.vera, path).json_at("signatures")
    postponed = postpone(farm.hanna, path, 9)
    expect postponed.text_at("status") == "proposed"
    expect postponed.json_at("signatures") == signatures
    expect sign(farm.paul, path).text_at("status") == "proposed"
    expect sign(farm.nils, path).text_at("status") == "approved"
  })
}

test "a move can be put off again, up to 60 days after the first day proposed" {
  with_approved_move((farm, path) => {
    expect postpone(farm.hanna, path, 9).status() == 200
    expect postpone(farm.hanna, path, 62, 150).json_at("harvests") == plan(160, 190)
    for move_on in [61, 62, 63] { expect postpone(farm.hanna, path, move_on).status() == 400 }

    kill()
    start([])
    expect history(farm.vera.get(path))
      == [(on_day(2), on_day(9), 100), (on_day(9), on_day(62), 110)]
  })
}

test "a move that's late can be put off to today, but not to the past" {
  with_approved_move((farm, path) => {
    move_clock(day * 5)
    expect postpone(farm.hanna, path, 4).status() == 400
    expect postpone(farm.hanna, path, 5).json_at("harvests") == plan(103, 133)
    expect send(farm.hanna, path, 100_000).status() == 200
  })
}

test "postponing needs no clearance, but leaving still does" {
  with_approved_move((farm, path) => {
    expect farm.vera.delete("/pens/hatchery-1/clearance").status() == 204
    expect postpone(farm.hanna, path, 9).text_at("status") == "approved"
    move_clock(day * 9)
    blocked = send(farm.hanna, path, 100_000)
    expect refusal(blocked) == "409 blocked" and problems(blocked) == "no_clearance"
    clear_pen(farm, "hatchery-1")
    expect send(farm.hanna, path, 100_000).status() == 200
  })
}

test "only the sending manager postpones, and only an ordinary transfer that's waiting" {
  with_approved_move((farm, path) => {
    approved = farm.vera.get(path)
    for other in [farm.nils, farm.vera, farm.paul, farm.admin] {
      expect postpone(other, path, 9).status() == 403
    }

    expect postpone(farm.hanna, "/transfers/nothing", 9).status() == 404
    for bad in [
      `{"move_on":"2027-03-10","average_g":110}`,
      `{"move_on":"2027-03-10","reason":"gale"}`,
      `{"move_on":"2027-03-10","average_g":110,"reason":" "}`,
      `{"move_on":"2027-03-10","average_g":0,"reason":"gale"}`,
      `{"move_on":"2027-03-10","average_g":50001,"reason":"gale"}`,
      `{"move_on":"9999-12-31","average_g":110,"reason":"gale"}`,
    ] {
      expect farm.hanna.post("{path}/postponement", bad).status() == 400
    }

    expect farm.vera.get(path).body == approved.body

    expect farm.hanna.post("{path}/cancellation", `{"reason":"No boat"}`).status() == 200
    expect refusal(postpone(farm.hanna, path, 9)) == "409 wrong_status"

    expect farm.hanna.put("/pens/hatchery-1/damage", `{"note":"Cracked tank"}`).status() == 200
    rescue = propose_emergency(farm.hanna, Proposal { batch: approved.text_at("batch") })
    expect refusal(postpone(farm.hanna, rescue, 9)) == "409 is_emergency"
    expect sign(farm.vera, rescue).text_at("status") == "approved"
    expect refusal(postpone(farm.hanna, rescue, 9)) == "409 is_emergency"
    expect farm.hanna.post("{rescue}/cancellation", `{"reason":"Patched"}`).status() == 200
    expect refusal(postpone(farm.hanna, rescue, 9)) == "409 wrong_status"
  })
}

test "an approval isn't carried into an empty period" {
  with_approved_move((farm, path) => {
    set_empty_periods(farm, [(137, 200)])
    expect farm.vera.delete("/pens/hatchery-1/clearance").status() == 204
    approved = farm.vera.get(path)

    blocked = postpone(farm.hanna, path, 9)
    expect refusal(blocked) == "409 blocked" and problems(blocked) == "empty_period"
    expect farm.vera.get(path).body == approved.body
    expect postpone(farm.hanna, path, 8).text_at("status") == "approved"
  })
}

test "an approval isn't carried over at a weight that breaks a limit, or is under the batch's" {
  with_approved_move((farm, path) => {
    expect problems(postpone(farm.hanna, path, 9, 94)) == "weight_below_batch"
    expect postpone(farm.hanna, path, 9, 95).status() == 200
    expect problems(postpone(farm.hanna, path, 10, 7801)) == "pen_limit"
    expect postpone(farm.hanna, path, 10, 7800).status() == 200
    expect problems(postpone(farm.hanna, path, 11, 31_201)) == "pen_limit site_limit"
  })
}

test "a proposal may be put off into an empty period, but then can't be approved" {
  with_company(farm => {
    path = propose(farm.hanna, Proposal { ..cleared_smolt(farm), count: 100 })
    sign_all([farm.vera, farm.paul], path)
    expect postpone(farm.hanna, path, 31, 140).text_at("harvests.0.on") == "2027-09-01"
    expect problems(sign(farm.nils, path)) == "empty_period"
  })
}

test "the new weight is compared with what the batch will have grown to" {
  with_company(farm => {
    path = approve(farm, farm.hanna, cleared_smolt(farm))
    expect problems(postpone(farm.hanna, path, 30, 107)) == "weight_below_batch"
    expect postpone(farm.hanna, path, 30, 108).status() == 200
    expect farm.vera.get("{path}/assessment").int_at("batch_average_g") == 135
  })
}

test "too few fish and a damaged destination stop the departure, and not the postponement" {
  with_company(farm => {
    smolt = cleared_smolt(farm)
    path = approve(farm, farm.hanna, smolt)
    deaths = `{"cause":"died","count":20001}`
    expect farm.hanna.post("/batches/{smolt.batch}/removals", deaths).status() == 200
    expect farm.nils.put("/pens/north-1/damage", `{"note":"Torn net"}`).status() == 200
    expect postpone(farm.hanna, path, 1).text_at("status") == "approved"
    move_clock(day)
    expect problems(send(farm.hanna, path, 30_000)) == "not_enough_fish destination_damaged"
  })
}

test "no harvest is put off to more than five years from today" {
  with_company(farm => {
    path = propose(farm.hanna, Proposal { ..cleared_smolt(farm), harvest_on: on_day(1829) })
    expect refusal(postpone(farm.hanna, path, 2)) == "400 bad_plan"
    expect postpone(farm.hanna, path, 1).status() == 200
    move_clock(day)
    expect postpone(farm.hanna, path, 2).status() == 200
  })
}

// 500 tonnes of the batch for the pen a, which has room for that once but not twice.
fn heavy_stay(batch: Str, first: Int, last: Int) -> Proposal {
  Proposal { batch, to_pen: "a", count: 100_000, average_g: 5000 }.for_days(first, last)
}

fn heavy_batch(farm: Company) -> Text {
  batch = stock(farm.hanna, "hatchery-1", 300_000, 5000)
  clear_pen(farm, "hatchery-1")
  batch
}

test "a postponement gives up the room on its old days, and can't take another's" {
  with_three_pens(farm => {
    batch = heavy_batch(farm)
    path = approve(farm, farm.hanna, heavy_stay(batch, 2, 10))
    _ = approve(farm, farm.hanna, heavy_stay(batch, 20, 30))
    expect [2, 19].map(on => room_at(farm, "sea", batch, on, on)[0])
      == ["a 56000 pen_limit", "a 100000 not_enough_fish"]

    expect problems(postpone(farm.hanna, path, 12, 5000)) == "pen_limit"
    expect postpone(farm.hanna, path, 11, 6000).status() == 200
    expect [2, 19].map(on => room_at(farm, "sea", batch, on, on)[0])
      == ["a 100000 not_enough_fish", "a 36000 pen_limit"]

    source = farm.vera.get("/sites/hatchery/outlook")
    expect [10, 11].map(on => source.int_at("days.{on}.site_kg")) == [1_500_000, 1_000_000]
  })
}

test "when a postponement and an approval race for the same room, only one gets it" {
  with_three_pens(farm => {
    batch = heavy_batch(farm)
    early = approve(farm, farm.hanna, heavy_stay(batch, 2, 10))
    late = propose(farm.hanna, heavy_stay(batch, 20, 30))
    sign_all([farm.vera, farm.paul], late)
    replies = simulate(only: [], () => tasks.map_index(2, i => {
      if i == 0 { postpone(farm.hanna, early, 15, 5000) } else { sign(farm.nils, late) }
    }))

    expect replies.map(reply => reply.status()).sorted() == [200, 409]
    expect farm.vera.get("/sites/sea/outlook").int_at("pens.0.peak_kg") == 500_000
  })
}

test "when postponements race with a departure, each one that's taken is kept" {
  with_company(farm => {
    path = approve(farm, farm.hanna, cleared_smolt(farm))
    replies = simulate(only: [], () => tasks.map_index(3, i => {
      if i == 0 { send(farm.hanna, path, 30_000) } else { postpone(farm.hanna, path, i) }
    }))

    (outcome, transfer) = (replies.map(reply => reply.status()), farm.vera.get(path))
    expect history(transfer) == match outcome {
      [200, 409, 409] => []
      [409, 400, 200] => [(on_day(0), on_day(2), 100)]
      [409, 200, 200] => [(on_day(0), on_day(1), 100), (on_day(1), on_day(2), 110)]
      else => panic("no order of the three gives {outcome}")
    }
  })
}
