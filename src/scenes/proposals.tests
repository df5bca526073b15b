import server/scenarios
import ./company { Proposal, propose, refusal, stock_hatchery, with_company }

with scenarios

test "the manager of the fish's site proposes a transfer" {
  with_company(farm => {
    proposal = Proposal { batch: stock_hatchery(farm) }
    for other in [farm.nils, farm.paul, farm.admin] {
      expect other.post("/transfers", proposal.json()).status() == 403
    }

    transfer = farm.vera.get(propose(farm.hanna, proposal))
    expect transfer.text_at("status") == "proposed" and transfer.int_at("year_class") == 2027
    expect transfer.text_at("from_pen") == "hatchery-1" and transfer.text_at("to_pen") == "north-1"
    expect transfer.json_at("postponements") == "[]"
  })
}

test "a proposal that makes no sense is refused" {
  with_company(farm => {
    good = Proposal { batch: stock_hatchery(farm) }
    for bad in [
      Proposal { ..good, batch: "nothing" },
      Proposal { ..good, to_pen: "nowhere" },
      Proposal { ..good, to_pen: "hatchery-1" },
      Proposal { ..good, count: 0 },
      Proposal { ..good, average_g: 0 },
      Proposal { ..good, move_on: "2027-02-28" },
      Proposal { ..good, move_on: "2027-08-02" },
      Proposal { ..good, move_on: "9999-12-31", harvest_on: "9999-12-31" },
    ] {
      expect farm.hanna.post("/transfers", bad.json()).status() == 400
    }

    too_many = Proposal { ..good, count: 50_001 }
    expect refusal(farm.hanna.post("/transfers", too_many.json())) == "409 not_enough_fish"
    expect farm.vera.get("/transfers").int_at("items.size") == 0
  })
}

test "the sender or a signer can call a transfer off, once" {
  with_company(farm => {
    (proposal, reason) = (Proposal { batch: stock_hatchery(farm) }, `{"reason":"Storm"}`)
    for person in [farm.hanna, farm.nils, farm.vera, farm.paul] {
      path = "{propose(farm.hanna, proposal)}/cancellation"
      expect farm.sara.post(path, reason).status() == 403
      expect person.post(path, reason).text_at("cancellation.reason") == "Storm"
      expect refusal(person.post(path, reason)) == "409 wrong_status"
    }

    _ = propose(farm.hanna, proposal)
    expect farm.vera.get("/transfers").text_at("items.0.status") == "proposed"
    expect farm.vera.get("/transfers?status=canceled").int_at("items.size") == 4
    expect farm.vera.get("/transfers?status=proposed").int_at("items.size") == 1
  })
}
