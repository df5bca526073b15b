import json
import tasks
import server/scenarios { Reply, TestClient }
import ./company {
  Company, Proposal, approve, clear_pen, cleared_smolt, count_of, receive, recount, refusal, send,
  stock, with_company, with_large_pens,
}

with scenarios

data Delivered { path: Text, source: Text, destination: Text }

fn deliver(farm: Company, sent: Int, received: Int) -> Delivered {
  smolt = Proposal { ..cleared_smolt(farm), count: sent, harvest_on: "2027-04-01" }
  path = approve(farm, farm.hanna, smolt)
  expect send(farm.hanna, path, sent).status() == 200
  arrived = receive(farm.nils, path, received)
  Delivered { path, source: smolt.batch, destination: arrived.text_at("arrival.batch") }
}

fn record_loss(manager: TestClient, path: Str, count: Int) -> Reply {
  loss = json.object().put("cause", "escaped").put("count", count).put("note", "Hose came off")
  manager.post("{path}/losses", loss.finish())
}

test "a shortfall stays open until losses and recounts explain it" {
  with_company(farm => {
    Delivered { path, source, destination } = deliver(farm, 1000, 900)
    expect farm.paul.get("/transfers?status=discrepancy").int_at("items.0.tally.discrepancy") == 100
    expect record_loss(farm.hanna, path, 50).status() == 403
    expect refusal(record_loss(farm.nils, path, 101)) == "409 does_not_explain"
    expect record_loss(farm.nils, path, 50).int_at("tally.discrepancy") == 50

    expect recount(farm.nils, path, "sent", 980).status() == 403
    expect recount(farm.hanna, path, "received", 930).status() == 403
    expect recount(farm.hanna, path, "sent", 980).int_at("tally.discrepancy") == 30
    expect count_of(farm, source) == 49_020

    clear_pen(farm, "north-1")
    closed = recount(farm.nils, path, "received", 930)
    expect closed.json_at("tally") == `{"sent":980,"received":930,"lost":50,"discrepancy":0}`
    expect closed.text_at("status") == "completed" and count_of(farm, destination) == 930
    expect farm.vera.get("/pens/north-1").text_at("clearance.status") == "lapsed"
    expect refusal(recount(farm.nils, path, "received", 930)) == "409 does_not_explain"

    records = farm.paul.get("{path}/records")
    expect records.int_at("items.size") == 3 and records.text_at("items.0.note") == "Hose came off"
  })
}

test "a surplus is explained by recounts, and may show that the source's books were short" {
  with_company(farm => {
    Delivered { path, source, destination } = deliver(farm, 49_990, 50_100)
    expect refusal(record_loss(farm.nils, path, 1)) == "409 does_not_explain"
    expect recount(farm.nils, path, "received", 50_050).int_at("tally.discrepancy") == -60
    expect recount(farm.hanna, path, "sent", 50_050).text_at("status") == "completed"
    expect count_of(farm, source) == 0 and count_of(farm, destination) == 50_050

    records = farm.paul.get("/batches/{source}/records")
    expect records.text_at("items.1.kind") == "found" and records.int_at("items.1.count") == 50
  })
}

// Each of a batch's records, as in "stocked 100".
fn records_of(farm: Company, batch: Str) -> List<Text> {
  records = farm.paul.get("/batches/{batch}/records")
  List.filled_by(records.int_at("items.size"), at => {
    "{records.text_at("items.{at}.kind")} {records.int_at("items.{at}.count")}"
  })
}

test "a lower count of the fish sent first takes back those that were found" {
  with_large_pens(farm => {
    source = stock(farm.hanna, "hatchery-1", 120_000, 100)
    clear_pen(farm, "hatchery-1")
    path = approve(farm, farm.hanna, Proposal { batch: source, count: 100_000 })
    expect send(farm.hanna, path, 100_000).status() == 200
    expect receive(farm.nils, path, 100_000).status() == 200

    for sent in [1_000_000, 500_000] {
      expect recount(farm.hanna, path, "sent", sent).text_at("status") == "discrepancy"
      expect count_of(farm, source) == 0
      expect farm.vera.get("/pens/hatchery-1").text_at("clearance.status") == "valid"
    }

    expect recount(farm.hanna, path, "sent", 100_000).text_at("status") == "completed"
    expect count_of(farm, source) == 20_000
    expect farm.vera.get("/pens/hatchery-1").text_at("clearance.status") == "lapsed"
    expect records_of(farm, source)
      == ["stocked 120000", "found 880000", "found_in_error 500000", "found_in_error 380000"]
  })
}

test "a recount doesn't take back the fish that another transfer found" {
  with_company(farm => {
    smolt = Proposal { ..cleared_smolt(farm), count: 25_000, harvest_on: "2027-04-01" }
    (first, second) = (approve(farm, farm.hanna, smolt), approve(farm, farm.hanna, smolt))
    for path in [first, second] {
      expect send(farm.hanna, path, 25_000).status() == 200
      expect receive(farm.nils, path, 25_000).status() == 200
    }

    expect recount(farm.hanna, first, "sent", 25_100).status() == 200
    expect recount(farm.hanna, second, "sent", 24_970).status() == 200
    expect count_of(farm, smolt.batch) == 30
    expect recount(farm.hanna, first, "sent", 25_000).status() == 200
    expect count_of(farm, smolt.batch) == 30
    expect records_of(farm, smolt.batch) == ["stocked 50000", "found 100", "found_in_error 100"]
  })
}

test "a recount can't take back fish that have since been harvested" {
  with_company(farm => {
    Delivered { path, destination, .. } = deliver(farm, 100, 110)
    _ = farm.nils.post("/batches/{destination}/removals", `{"cause":"harvested","count":105}`)
    expect refusal(recount(farm.nils, path, "received", 100)) == "409 not_enough_fish"
    expect recount(farm.nils, path, "received", 105).status() == 200
  })
}

test "when both managers explain the same fish at once, they aren't counted twice unnoticed" {
  with_company(farm => {
    path = deliver(farm, 1000, 900).path
    statuses = simulate(only: [], () => tasks.map_index(2, i => {
      if i == 0 {
        record_loss(farm.nils, path, 100).status()
      } else {
        recount(farm.hanna, path, "sent", 900).status()
      }
    }))

    // The loss is refused if it comes second. The recount is always taken, and may reopen it.
    expect statuses == [409, 200] or statuses == [200, 200]
    transfer = farm.paul.get(path)
    expect (transfer.text_at("status"), transfer.int_at("tally.discrepancy"))
      == if statuses[0] == 409 { ("completed", 0) } else { ("discrepancy", -100) }
  })
}

test "a mistyped number of deaths is put right, and a completed transfer can be reopened" {
  with_large_pens(farm => {
    source = stock(farm.hanna, "hatchery-1", 200_000, 5000)
    clear_pen(farm, "hatchery-1")
    path = approve(farm, farm.hanna, Proposal { batch: source, count: 100_000, average_g: 5000 })
    expect send(farm.hanna, path, 100_000).status() == 200
    arrived = receive(farm.nils, path, 99_940, died: 600)
    expect arrived.int_at("tally.discrepancy") == -540

    for other in [farm.hanna, farm.vera] { expect recount(other, path, "died", 60).status() == 403 }
    corrected = recount(farm.nils, path, "died", 60)
    expect corrected.int_at("tally.lost") == 60 and corrected.text_at("status") == "completed"
    expect refusal(recount(farm.nils, path, "died", 60)) == "409 does_not_explain"
    expect refusal(recount(farm.nils, path, "escaped", 99_941)) == "409 does_not_explain"
    records = farm.paul.get("{path}/records")
    expect records.int_at("items.size") == 2
    expect records.text_at("items.0.kind") == "died" and records.int_at("items.0.count") == 600
    expect records.text_at("items.1.kind") == "recounted_died"
    expect records.int_at("items.1.count") == 60

    reopened = recount(farm.nils, path, "received", 99_000)
    expect reopened.text_at("status") == "discrepancy"
    expect reopened.int_at("tally.discrepancy") == 940
    expect count_of(farm, arrived.text_at("arrival.batch")) == 99_000

    expect farm.vera.get("/pens/hatchery-1").text_at("clearance.status") == "valid"
    expect recount(farm.hanna, path, "sent", 99_060).text_at("status") == "completed"
    expect count_of(farm, source) == 100_940
    expect farm.vera.get("/pens/hatchery-1").text_at("clearance.status") == "lapsed"
  })
}

test "when a cause is recounted twice at once, it's corrected once" {
  with_company(farm => {
    path = deliver(farm, 1000, 900).path
    expect record_loss(farm.nils, path, 100).status() == 200
    statuses = simulate(only: [], () => {
      tasks.map_index(2, _ => recount(farm.nils, path, "escaped", 60).status())
    })

    expect statuses.has(200) and statuses.has(409)
    expect farm.paul.get(path).int_at("tally.lost") == 60
  })
}
