import json
import tasks
import server/scenarios { Reply, TestClient }
import ./company {
  Company, Proposal, approve, clear_pen, cleared_smolt, count_of, receive, refusal, send,
  with_company,
}

with scenarios

data Delivered { path: Text, source: Text, destination: Text }

fn deliver(farm: Company, sent: Int, received: Int) -> Delivered {
  smolt = Proposal { ..cleared_smolt(farm), count: sent, harvest_on: "2027-04-01" }
  path = approve(farm, smolt)
  expect send(farm.hanna, path, sent).status() == 200
  arrived = receive(farm.nils, path, received)
  Delivered { path, source: smolt.batch, destination: arrived.text_at("arrival.batch") }
}

fn record_loss(manager: TestClient, path: Str, count: Int) -> Reply {
  loss = json.object().put("cause", "escaped").put("count", count).put("note", "Hose came off")
  manager.post("{path}/losses", loss.finish())
}

fn recount(manager: TestClient, path: Str, of: Str, count: Int) -> Reply {
  form = json.object().put("of", of).put("count", count).put("note", "Counter's log")
  manager.post("{path}/recounts", form.finish())
}

test "a shortfall stays open until losses and recounts explain it" {
  with_company(farm => {
    Delivered { path, source, destination } = deliver(farm, 1000, 900)
    expect farm.paul.get("/transfers?status=discrepancy").int_at("items.0.tally.discrepancy") == 100
    expect record_loss(farm.hanna, path, 50).status() == 403
    expect refusal(record_loss(farm.nils, path, 101)) == "409 does_not_explain"
    expect record_loss(farm.nils, path, 50).int_at("tally.discrepancy") == 50

    expect recount(farm.nils, path, "sent", 980).status() == 403
    expect recount(farm.hanna, path, "received", 930).status() == 403
    expect recount(farm.hanna, path, "sent", 980).int_at("tally.discrepancy") == 30
    expect count_of(farm, source) == 49_020

    clear_pen(farm, "north-1")
    closed = recount(farm.nils, path, "received", 930)
    expect closed.json_at("tally") == `{"sent":980,"received":930,"lost":50,"discrepancy":0}`
    expect closed.text_at("status") == "completed" and count_of(farm, destination) == 930
    expect farm.vera.get("/pens/north-1").text_at("clearance.status") == "lapsed"
    expect refusal(recount(farm.nils, path, "received", 929)) == "409 does_not_explain"

    records = farm.paul.get("{path}/records")
    expect records.int_at("items.size") == 3 and records.text_at("items.0.note") == "Hose came off"
  })
}

test "a surplus is explained by recounts, and may show that the source's books were short" {
  with_company(farm => {
    Delivered { path, source, destination } = deliver(farm, 49_990, 50_100)
    expect refusal(record_loss(farm.nils, path, 1)) == "409 does_not_explain"
    expect recount(farm.nils, path, "received", 50_050).int_at("tally.discrepancy") == -60
    expect recount(farm.hanna, path, "sent", 50_050).text_at("status") == "completed"
    expect count_of(farm, source) == 0 and count_of(farm, destination) == 50_050

    records = farm.paul.get("/batches/{source}/records")
    expect records.text_at("items.1.kind") == "found" and records.int_at("items.1.count") == 50
  })
}

test "a recount can't take back fish that have since been harvested" {
  with_company(farm => {
    Delivered { path, destination, .. } = deliver(farm, 100, 110)
    _ = farm.nils.post("/batches/{destination}/removals", `{"cause":"harvested","count":105}`)
    expect refusal(recount(farm.nils, path, "received", 100)) == "409 not_enough_fish"
    expect recount(farm.nils, path, "received", 105).status() == 200
  })
}

test "when both managers explain the same fish at once, only one of them does" {
  with_company(farm => {
    path = deliver(farm, 1000, 900).path
    statuses = simulate(only: [], () => tasks.map_index(2, i => {
      if i == 0 {
        record_loss(farm.nils, path, 100).status()
      } else {
        recount(farm.hanna, path, "sent", 900).status()
      }
    }))

    expect statuses.has(200) and statuses.has(409)
    expect farm.paul.get(path).int_at("tally.discrepancy") == 0
  })
}
