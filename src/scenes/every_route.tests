// These two tests find each route by themselves, including any that's added later. If they can't
// make a request work, have `work_a_season` send that route one.
import server/access_test { Customer }
import server/request_search
import server/scenarios
import ./company {
  Company, Proposal, Tables, approve, cleared_smolt, hire, join, postpone, propose,
  propose_emergency, question, receive, recount, send, set_plan, set_tables, set_up_company, sign,
  steady_tables, stock_until, with_server,
}

with scenarios

// Leaves a transfer at each stage.
fn work_a_season(farm: Company) {
  two_columns = Tables { ..steady_tables, columns_up_to_c: [5, 20], feed_percent: [0.5, 1.1] }
  set_tables(farm, "south", two_columns)
  _ = stock_until(farm, "south-2", 9, 90, 19)

  smolt = Proposal { ..cleared_smolt(farm), count: 10, harvest_on: "2027-03-20" }
  batch = "/batches/{smolt.batch}"
  _ = farm.hanna.post("{batch}/removals", `{"cause":"died","count":49900}`)
  _ = farm.hanna.post("{batch}/weighings", `{"average_g":101}`)
  _ = set_plan(farm.paul, smolt.batch, [(19, 100)])
  _ = farm.hanna.post("{propose(farm.hanna, smolt)}/cancellation", `{"reason":"Storm"}`)
  _ = farm.hanna.post("/sites/north/room", question(smolt.batch, [(19, 100)]))
  _ = propose(farm.hanna, smolt)
  expect postpone(farm.hanna, approve(farm, farm.hanna, smolt), 2).status() == 200
  _ = approve(farm, farm.hanna, smolt)
  _ = send(farm.hanna, approve(farm, farm.hanna, smolt), 10)

  short = approve(farm, farm.hanna, smolt)
  _ = send(farm.hanna, short, 10)
  _ = receive(farm.nils, short, 5, died: 1)
  _ = farm.nils.post("{short}/losses", `{"cause":"escaped","count":1,"note":"Hose"}`)
  _ = recount(farm.nils, short, "received", 6)
  _ = recount(farm.hanna, short, "sent", 11)
  for cause in ["died", "escaped", "missing"] { _ = recount(farm.nils, short, cause, 2) }

  _ = farm.hanna.put("/pens/hatchery-1/damage", `{"note":"Cracked tank"}`)
  rescue = Proposal { ..smolt, to_pen: "south-1", harvest_on: "2027-09-02" }
  expect sign(farm.vera, propose_emergency(farm.hanna, rescue)).status() == 200
}

// There's one company, so every "customer" is a group of its staff.
fn set_up_staff(name: Str) -> Customer {
  farm = set_up_company(name)
  work_a_season(farm)
  (stranger, _) = join("{name}-stranger")
  (leaver, leaver_id) = hire(farm.admin, "{name}-leaver", `{"job":"planner"}`)
  expect farm.admin.delete("/staff/{leaver_id}").status() == 204

  but_own_account = "/* except /join /login /logout /password /healthz"
  setting_up = "PUT DELETE /staff/:id /fjords/:id /sites/:id /pens/:id"
  Customer {
    people: [farm.admin, farm.hanna, farm.nils, farm.vera, farm.paul, stranger, leaver],
    refused: [
      (stranger, but_own_account),
      (leaver, but_own_account),
      (farm.nils, setting_up),
      (farm.vera, setting_up),
      (farm.paul, setting_up),
      (farm.admin, "POST /transfers/* /emergency-transfers"),
    ],
  }
}

test "no route is open to someone who doesn't have the job for it" {
  set_time_limit(5m)
  access_test.run(with_server, set_up_staff, [:shared("/*")])
}

test "no sequence of requests breaks a rule, panics or gets a 500" (seed: request_search.Seed) {
  set_time_limit(5m)
  request_search.run(with_server, seed, set_up_staff)
}
