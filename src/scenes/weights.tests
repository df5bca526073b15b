// A proposal's weight has to be near its batch's.
import json
import server/scenarios { day, move_clock }
import ./company {
  Company, Proposal, Tables, approve, assessment_of, clear_pen, one_percent_tables, postpone,
  problems, propose, propose_emergency, question, refusal, rooms, send, set_tables, sign,
  steady_tables, stock, stock_until, with_large_pens, with_three_pens,
}

with scenarios

// A proposal to move the whole of a cleared batch of 200,000 fish, at their true weight.
fn cleared_batch(farm: Company, average_g: Int) -> Proposal {
  batch = stock(farm.hanna, "hatchery-1", 200_000, average_g)
  clear_pen(farm, "hatchery-1")
  Proposal { batch, count: 200_000, average_g }
}

fn weigh(farm: Company, batch: Str, average_g: Int) {
  form = json.object().put("average_g", average_g)
  expect farm.hanna.post("/batches/{batch}/weighings", form.finish()).status() == 200
}

test "fish can't be approved or sent at less than 80% of their batch's weight" {
  with_large_pens(farm => {
    whole = cleared_batch(farm, 5000)
    half = Proposal { ..whole, count: 100_000 }
    for light in [Proposal { ..whole, average_g: 500 }, Proposal { ..half, average_g: 3999 }] {
      path = propose(farm.hanna, light)
      for signer in [farm.vera, farm.paul, farm.nils] {
        expect refusal(sign(signer, path)) == "409 blocked"
      }

      assessed = farm.vera.get("{path}/assessment")
      expect problems(assessed) == "weight_below_batch"
      expect assessed.int_at("batch_average_g") == 5000
    }

    graded = approve(farm, farm.hanna, Proposal { ..half, average_g: 4000 })
    weigh(farm, whole.batch, 5001)
    stopped = send(farm.hanna, graded, 100_000)
    expect refusal(stopped) == "409 blocked" and problems(stopped) == "weight_below_batch"
  })
}

test "more than three quarters of a batch needs 95% of its weight" {
  with_three_pens(farm => {
    batch = stock_until(farm, "north-1", 200_000, 4800, 100)
    clear_pen(farm, "north-1")
    light = Proposal { batch, to_pen: "a", count: 200_000, average_g: 3840 }
    for (count, average_g, found) in [
      (200_000, 3840, "weight_below_batch"),
      (150_001, 3840, "weight_below_batch"),
      (150_000, 3840, ""),
      (160_000, 4559, "weight_below_batch"),
      (160_000, 4560, ""),
    ] {
      expect problems(assessment_of(farm.nils, Proposal { ..light, count, average_g })) == found
    }

    room = farm.sara.post("/sites/sea/room", question(batch, [(100, 100)], average_g: 3840))
    expect rooms(room)[0] == "a 150000 weight_below_batch"

    expect farm.nils.put("/pens/north-1/damage", `{"note":"Torn net"}`).status() == 200
    approved = sign(farm.vera, propose_emergency(farm.nils, light))
    expect approved.text_at("status") == "approved"
    expect approved.json_at("waived.obstacles") == `["weight_below_batch"]`
  })
}

test "at departure, the margin goes by the fish that are sent and those that are still there" {
  with_large_pens(farm => {
    graded = Proposal { ..cleared_batch(farm, 5000), count: 150_000, average_g: 4000 }
    path = approve(farm, farm.hanna, graded)
    deaths = `{"cause":"died","count":4}`
    expect farm.hanna.post("/batches/{graded.batch}/removals", deaths).status() == 200
    expect problems(postpone(farm.hanna, path, 1, 4749)) == "weight_below_batch"
    expect problems(send(farm.hanna, path, 149_998)) == "weight_below_batch"
    expect send(farm.hanna, path, 149_997).status() == 200
  })
}

test "once half of a batch has gone, the other half is most of what's left" {
  with_three_pens(farm => {
    batch = stock_until(farm, "a", 100_000, 5000, 100)
    clear_pen(farm, "a")
    half = Proposal { batch, count: 50_000, average_g: 4000 }.for_days(0, 100)
    (first, second) = (approve(farm, farm.nils, half), approve(farm, farm.nils, half))
    expect send(farm.nils, first, 50_000).status() == 200
    for count in [50_000, 37_501] {
      stopped = send(farm.nils, second, count)
      expect refusal(stopped) == "409 blocked" and problems(stopped) == "weight_below_batch"
    }

    expect send(farm.nils, second, 37_500).status() == 200
  })
}

test "a batch's weight is grown to the day of the move, by its own site's tables" {
  with_large_pens(farm => {
    set_tables(farm, "hatchery", steady_tables)
    later = Proposal { ..cleared_batch(farm, 1000), move_on: "2027-03-31" }
    for average_g in [1280, 1281] {
      assessed = assessment_of(farm.hanna, Proposal { ..later, average_g })
      expect assessed.int_at("batch_average_g") == 1348
      expect problems(assessed) == if average_g == 1280 { "weight_below_batch" } else { "" }
    }
  })
}

test "where growth can't be projected, a batch has its last known weight" {
  with_large_pens(farm => {
    expect farm.admin.put("/sites/new", `{"fjord":null,"limit_kg":1000}`).status() == 200
    expect farm.admin.put("/pens/new-1", `{"site":"new","limit_kg":1000}`).status() == 200
    job = `{"job":"site_manager","sites":["new"]}`
    expect farm.admin.put("/staff/{farm.ids["hanna"]}", job).status() == 200
    batch = stock(farm.hanna, "new-1", 10, 1000)
    path = propose(farm.hanna, Proposal { batch, count: 10, move_on: "2027-03-31" })
    expect farm.vera.get("{path}/assessment").int_at("batch_average_g") == 1000

    // The fish weigh 1,010 g after a day, and 1,020.1 g after two, which is past the last row.
    short_tables = Tables { ..steady_tables, up_to_g: 1010 }
    set_tables(farm, "new", short_tables)
    expect farm.vera.get("{path}/assessment").int_at("batch_average_g") == 1021
  })
}

test "late fish are compared with what their batch weighs today" {
  with_three_pens(farm => {
    set_tables(farm, "hatchery", one_percent_tables)
    grows_there_too = each(false, true)
    if grows_there_too {
      set_tables(farm, "sea", one_percent_tables)
    } else {
      expect farm.admin.put("/pens/a", `{"site":"sea","limit_kg":400000}`).status() == 200
    }

    batch = stock(farm.hanna, "hatchery-1", 190_000, 2000)
    clear_pen(farm, "hatchery-1")
    path = approve(
      farm,
      farm.hanna,
      Proposal { batch, to_pen: "a", count: 190_000, average_g: 2000 }.for_days(0, 40),
    )
    for (days_on, batch_g, is_light) in [(5, 2103, false), (1, 2124, true), (22, 2643, true)] {
      move_clock(day * days_on)
      assessed = farm.vera.get("{path}/assessment")
      expect assessed.int_at("batch_average_g") == batch_g
      expect problems(assessed)
        == if is_light and not grows_there_too { "weight_below_batch" } else { "" }
    }

    sent = send(farm.hanna, path, 190_000)
    expect if grows_there_too { sent.status() == 200 } else { refusal(sent) == "409 blocked" }
  })
}

test "a late move goes by a weighing since its day, grown to today" {
  with_large_pens(farm => {
    set_tables(farm, "hatchery", steady_tables)
    proposal = cleared_batch(farm, 1000)
    assessment = "{approve(farm, farm.hanna, proposal)}/assessment"
    move_clock(day * 25)
    weigh(farm, proposal.batch, 1052)
    expect problems(farm.vera.get(assessment)) == ""

    move_clock(day)
    expect farm.vera.get(assessment).int_at("batch_average_g") == 1063
    expect problems(farm.vera.get(assessment)) == "weight_below_batch"
  })
}

test "an emergency overrides a weight below its batch's, and saves that" {
  with_large_pens(farm => {
    light = Proposal { ..cleared_batch(farm, 5000), count: 1000, average_g: 500 }
    expect farm.hanna.put("/pens/hatchery-1/damage", `{"note":"Cracked tank"}`).status() == 200
    path = propose_emergency(farm.hanna, light)
    approved = sign(farm.vera, path)
    expect approved.text_at("status") == "approved"
    expect approved.json_at("waived.obstacles") == `["weight_below_batch"]`
    expect send(farm.hanna, path, 1000).json_at("departure.waived") == approved.json_at("waived")
  })
}
