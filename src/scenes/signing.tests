import tasks
import server/scenarios
import ./company {
  Proposal, approve, clear_pen, cleared_smolt, hire, problems, propose, refusal, sign, sign_all,
  stock_hatchery, with_company,
}

with scenarios

test "the last of three signatures approves a transfer, whoever gives it" {
  with_company(farm => {
    smolt = Proposal { ..cleared_smolt(farm), count: 100 }
    signers = [farm.vera, farm.paul, farm.nils]
    for first in 0..3 {
      path = propose(farm.hanna, smolt)
      for other in [farm.hanna, farm.sara, farm.admin] { expect sign(other, path).status() == 403 }
      for _ in 0..3 {
        expect sign(signers[first], path).text_at("status") == "proposed"
      }

      expect sign(signers[(first + 1) % 3], path).text_at("status") == "proposed"
      approved = sign(signers[(first + 2) % 3], path)
      expect approved.text_at("status") == "approved"
      expect approved.text_at("signatures.receiving_manager.by") == farm.ids["nils"]
      expect refusal(sign(farm.vera, path)) == "409 wrong_status"
    }
  })
}

test "a signature counts only while its signer has that job" {
  with_company(farm => {
    path = propose(farm.hanna, cleared_smolt(farm))
    (viggo, _) = hire(farm.admin, "viggo", `{"job":"veterinarian"}`)
    sign_all([farm.vera, farm.nils], path)
    expect refusal(sign(viggo, path)) == "409 already_signed"

    expect farm.admin.put("/staff/{farm.ids["vera"]}", `{"job":"planner"}`).status() == 200
    expect sign(farm.vera, path).text_at("status") == "proposed"
    expect sign(viggo, path).text_at("status") == "approved"
  })
}

test "what has changed since the first signatures can stop the last" {
  with_company(farm => {
    path = propose(farm.hanna, cleared_smolt(farm))
    sign_all([farm.vera, farm.paul], path)

    _ = stock_hatchery(farm)
    blocked = sign(farm.nils, path)
    expect refusal(blocked) == "409 blocked" and problems(blocked) == "no_clearance"
    clear_pen(farm, "hatchery-1")

    july = `{"empty_periods":[{"first_day":"2027-07-05","last_day":"2027-07-25"}]}`
    expect farm.admin.put("/fjords/long-fjord", july).status() == 200
    expect problems(sign(farm.nils, path)) == "empty_period"
    expect farm.nils.get(path).text_at("status") == "proposed"
  })
}

test "an approved transfer holds its room and its fish until it's called off" {
  with_company(farm => {
    smolt = Proposal { ..cleared_smolt(farm), count: 25_000 }
    first = approve(farm, farm.hanna, smolt)
    expect problems(farm.vera.get("{first}/assessment")) == ""
    same_room = propose(farm.hanna, smolt)
    same_fish = propose(farm.hanna, Proposal { ..smolt, count: 25_001, to_pen: "north-2" })
    expect problems(sign(farm.vera, same_room)) == "pen_limit"
    expect problems(sign(farm.vera, same_fish)) == "not_enough_fish"

    expect farm.paul.post("{first}/cancellation", `{"reason":"No boat"}`).status() == 200
    for path in [same_room, same_fish] { expect sign(farm.vera, path).status() == 200 }
  })
}

test "when two transfers race for the same room, only one is approved" {
  with_company(farm => {
    smolt = Proposal { ..cleared_smolt(farm), count: 25_000 }
    paths = [propose(farm.hanna, smolt), propose(farm.hanna, smolt)]
    signers = [farm.vera, farm.paul, farm.nils]
    _ = simulate(only: [], () => tasks.map_index(6, i => sign(signers[i % 3], paths[i / 3])))
    expect farm.vera.get("/transfers?status=approved").int_at("items.size") == 1
  })
}
