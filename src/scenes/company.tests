// Helpers for the tests that run the real server on a simulated network, disk and clock. Each scene
// begins on Monday 2027-03-01.
import json
import time { Date }
import server/scenarios { Reply, TestClient, anonymous, as_user }
import ../main

// ## The server and its accounts

pub fn with_server(scene: fn()) {
  scenarios.run(main.main, settings: ["ADMIN_NAME=admin", "ADMIN_PASSWORD=admin password"], scene)
}

fn send_login(path: Str, name: Str) -> Reply {
  anonymous().post(path, "name={name}&password={name}+password", :form)
}

pub fn log_in(name: Str) -> TestClient { as_user(name).with_login(send_login("/login", name)) }

// Returns the new member's client and id.
pub fn join(name: Str) -> (TestClient, Text) {
  reply = send_login("/join", name)
  (as_user(name).with_login(reply), reply.text_at("id"))
}

pub fn hire(admin: TestClient, name: Str, appointment: Str) -> (TestClient, Text) {
  (client, id) = join(name)
  expect admin.put("/staff/{id}", appointment).status() == 200
  (client, id)
}

// The status and the error code, as in "403 no_job".
pub fn refusal(reply: Reply) -> Text { "{reply.status()} {reply.text_at("error")}" }

// ## Growth tables

// Growth tables with one row, for water that's 8 °C all year.
pub data Tables {
  up_to_g: Int,
  feed_percent: List<F64>,
  feed_conversion: F64,
  columns_up_to_c: List<Int> = [20],
}

// Fish gain 1% a day, so they double in 70 days.
pub const steady_tables = Tables { up_to_g: 8000, feed_percent: [1.1], feed_conversion: 1.1 }

// The same, up to the most that fish can be given as weighing.
pub const one_percent_tables = Tables { up_to_g: 50_000, feed_percent: [1.0], feed_conversion: 1.0 }

pub fn Tables.json(self) -> Text {
  Tables { up_to_g, feed_percent, feed_conversion, columns_up_to_c } = self
  json.object()
    .put("monthly_temperature_c", List.filled(12, 8))
    .put("columns_up_to_c", columns_up_to_c)
    .put("rows", [RowForm { up_to_g, feed_percent, feed_conversion }])
    .finish()
}

data RowForm is json.Json { up_to_g: Int, feed_percent: List<F64>, feed_conversion: F64 }

pub fn set_tables(farm: Company, site: Str, tables: Tables) {
  expect farm.paul.put("/sites/{site}/growth-tables", tables.json()).status() == 204
}

// ## Companies to start from

pub data Company {
  admin: TestClient,
  hanna: TestClient,     // manages the hatchery
  nils: TestClient,      // manages the site north
  sara: TestClient,      // manages the site south
  vera: TestClient,      // the veterinarian
  paul: TestClient,      // the planner
  ids: Map<Text, Text>,  // their account ids, by name
}

// A hatchery, and the sites north and south in a fjord that stands empty for September. Each site
// may hold 30 tonnes, and has two pens that may hold 20. `prefix` goes before each person's name.
pub fn set_up_company(prefix: Str = "") -> Company {
  admin = log_in("admin")
  september = `{"empty_periods":[{"first_day":"2027-09-01","last_day":"2027-09-30"}]}`
  expect admin.put("/fjords/long-fjord", september).status() == 200
  for site in ["hatchery", "north", "south"] { put_site(admin, site, 30_000, 20_000) }

  var ids = Map<Text, Text>()
  company = Company {
    admin,
    hanna: hire_into(
      edit ids,
      admin,
      "{prefix}hanna",
      `{"job":"site_manager","sites":["hatchery"]}`,
    ),
    nils: hire_into(edit ids, admin, "{prefix}nils", `{"job":"site_manager","sites":["north"]}`),
    sara: hire_into(edit ids, admin, "{prefix}sara", `{"job":"site_manager","sites":["south"]}`),
    vera: hire_into(edit ids, admin, "{prefix}vera", `{"job":"veterinarian"}`),
    paul: hire_into(edit ids, admin, "{prefix}paul", `{"job":"planner"}`),
    ids,
  }

  for site in ["hatchery", "north", "south"] { set_tables(company, site, steady_tables) }

  company
}

fn put_site(admin: TestClient, site: Str, limit_kg: Int, pen_limit_kg: Int) {
  fjord = if site == "hatchery" { "null" } else { `"long-fjord"` }
  expect admin.put("/sites/{site}", "\{\"fjord\":{fjord},\"limit_kg\":{limit_kg}}").status() == 200
  pen = json.object().put("site", site).put("limit_kg", pen_limit_kg).finish()
  for number in 1..=2 {
    expect admin.put("/pens/{site}-{number}", pen).status() == 200
  }
}

fn hire_into(edit ids: Map<Text, Text>, admin: TestClient, name: Str, job: Str) -> TestClient {
  (client, id) = hire(admin, name, job)
  ids[name] = id
  client
}

pub fn with_company(scene: fn(Company)) { with_server(() => scene(set_up_company())) }

// The same company, but each pen may hold 780 tonnes, the sites have room, and no fish are fed.
pub fn with_large_pens(scene: fn(Company)) {
  with_company(farm => {
    no_feed = Tables { ..steady_tables, feed_percent: [0.0] }
    for site in ["hatchery", "north", "south"] {
      put_site(farm.admin, site, 10_000_000, 780_000)
      set_tables(farm, site, no_feed)
    }

    scene(farm)
  })
}

// The same again, with the site "sea", which Nils manages. It may hold 3,120 tonnes, in the pens a,
// b and c, and its fjord "bay" has no empty period.
pub fn with_three_pens(scene: fn(Company)) {
  with_large_pens(farm => {
    expect farm.admin.put("/fjords/bay", `{"empty_periods":[]}`).status() == 200
    expect farm.admin.put("/sites/sea", `{"fjord":"bay","limit_kg":3120000}`).status() == 200
    for pen in ["c", "a", "b"] {
      expect farm.admin.put("/pens/{pen}", `{"site":"sea","limit_kg":780000}`).status() == 200
    }

    job = `{"job":"site_manager","sites":["north","sea"]}`
    expect farm.admin.put("/staff/{farm.ids["nils"]}", job).status() == 200
    set_tables(farm, "sea", Tables { ..one_percent_tables, feed_percent: [0.0] })
    scene(farm)
  })
}

// ## Days

const first_day = Date { year: 2027, month: 3, day: 1 }

// The date that many days into a scene.
pub fn on_day(days: Int) -> Text { "{first_day.plus_days(days) else panic("it's near")}" }

// How many days into a scene that date is.
pub fn day_of(date: Str) -> Int {
  time.days_between(first_day, Date.parse(date) else panic("it's a date"))
}

// ## Fish and their pens

// Enters fish that are all to be harvested on that day, and returns their batch's id.
pub fn stock_until(farm: Company, pen: Str, count: Int, average_g: Int, day: Int) -> Text {
  stock_planned(farm, pen, average_g, [(day, count)])
}

// The same, for several harvests. Each is a day and a count.
pub fn stock_planned(
  farm: Company,
  pen: Str,
  average_g: Int,
  harvests: [(Int, Int)],
  year_class: Int = 2027,
) -> Text {
  count = harvests.sum(harvest => harvest.1)
  fish = json.object().put("count", count).put("year_class", year_class).put("average_g", average_g)
  planned = fish.put("harvests", harvest_forms(harvests))
  farm.admin.post("/pens/{pen}/batches", planned.finish()).text_at("id")
}

pub fn set_plan(planner: TestClient, batch: Str, harvests: [(Int, Int)]) -> Reply {
  plan = json.object().put("harvests", harvest_forms(harvests))
  planner.put("/batches/{batch}/harvests", plan.finish())
}

// Gives the fjord "bay" these empty periods. Each is a first and a last day.
pub fn set_empty_periods(farm: Company, periods: [(Int, Int)]) {
  forms =
    periods.map(((first, last)) => PeriodForm { first_day: on_day(first), last_day: on_day(last) })
  fjord = json.object().put("empty_periods", forms)
  expect farm.admin.put("/fjords/bay", fjord.finish()).status() == 200
}

data PeriodForm is json.Json { first_day: Text, last_day: Text }

// Puts fish with no plan in a pen, and returns their batch's id.
pub fn stock(keeper: TestClient, pen: Str, count: Int, average_g: Int) -> Text {
  fish = json.object().put("count", count).put("year_class", 2027).put("average_g", average_g)
  keeper.post("/pens/{pen}/batches", fish.finish()).text_at("id")
}

pub fn stock_hatchery(farm: Company) -> Text { stock(farm.hanna, "hatchery-1", 50_000, 100) }

// The veterinarian clears the fish that are in the pen now, for the rest of the year.
pub fn clear_pen(farm: Company, pen: Str) {
  arrivals = farm.vera.get("/pens/{pen}").int_at("arrivals")
  form = json.object().put("arrivals", arrivals).put("valid_through", "2027-12-31").finish()
  expect farm.vera.put("/pens/{pen}/clearance", form).status() == 200
}

// ## Transfers

// By default, 30,000 fish that grow from 3 tonnes to 13.8 by their harvest. Each of the
// `early_harvests` is a day and a count, and the rest of the fish are harvested on `harvest_on`.
pub data Proposal {
  batch: Text,
  to_pen: Text = "north-1",
  move_on: Text = "2027-03-01",
  count: Int = 30_000,
  average_g: Int = 100,
  early_harvests: List<(Int, Int)> = [],
  harvest_on: Text = "2027-08-01",
}

pub fn Proposal.json(self) -> Text { @json_with("move_on", @move_on) }

// Asks for the same move as an emergency, which is always for today.
pub fn Proposal.emergency_json(self) -> Text { @json_with("reason", "Losing water") }

fn Proposal.json_with(self, name: Str, value: Str) -> Text {
  last = HarvestForm { on: @harvest_on, count: @count - @early_harvests.sum(harvest => harvest.1) }
  json.object()
    .put("batch", @batch)
    .put("to_pen", @to_pen)
    .put(name, value)
    .put("count", @count)
    .put("average_g", @average_g)
    .put("harvests", harvest_forms(@early_harvests) + [last])
    .finish()
}

// The same proposal, for a move and a harvest on those days.
pub fn Proposal.for_days(self, move_day: Int, harvest_day: Int) -> Proposal {
  Proposal { ..self, move_on: on_day(move_day), harvest_on: on_day(harvest_day) }
}

data HarvestForm is json.Json { on: Text, count: Int }

fn harvest_forms(harvests: [(Int, Int)]) -> List<HarvestForm> {
  harvests.map(((day, count)) => HarvestForm { on: on_day(day), count })
}

// The harvests as a reply shows them.
pub fn harvests_json(harvests: [(Int, Int)]) -> Text { json.encode(harvest_forms(harvests)) }

// Returns the new transfer's path.
pub fn propose(manager: TestClient, proposal: Proposal) -> Text {
  reply = manager.post("/transfers", proposal.json())
  expect reply.status() == 201
  "/transfers/{reply.text_at("id")}"
}

pub fn propose_emergency(manager: TestClient, proposal: Proposal) -> Text {
  reply = manager.post("/emergency-transfers", proposal.emergency_json())
  expect reply.status() == 201
  "/transfers/{reply.text_at("id")}"
}

// A proposal that nothing stands in the way of.
pub fn cleared_smolt(farm: Company) -> Proposal {
  batch = stock_hatchery(farm)
  clear_pen(farm, "hatchery-1")
  Proposal { batch }
}

// The obstacles and breaches in a reply, as in "no_clearance pen_limit".
pub fn problems(reply: Reply) -> Text {
  obstacles = List.filled_by(reply.int_at("obstacles.size"), at => reply.text_at("obstacles.{at}"))
  breaches =
    List.filled_by(reply.int_at("breaches.size"), at => reply.text_at("breaches.{at}.kind"))
  (obstacles + breaches).join(" ")
}

pub fn sign(signer: TestClient, path: Str) -> Reply { signer.post("{path}/signatures", "") }

pub fn sign_all(signers: [TestClient], path: Str) {
  for signer in signers { expect sign(signer, path).status() == 200 }
}

// Has a transfer to one of Nils's pens proposed and signed, and returns its path.
pub fn approve(farm: Company, sender: TestClient, proposal: Proposal) -> Text {
  path = propose(sender, proposal)
  sign_all([farm.vera, farm.paul, farm.nils], path)
  path
}

// Makes the proposal, and returns its assessment.
pub fn assessment_of(manager: TestClient, proposal: Proposal) -> Reply {
  manager.get("{propose(manager, proposal)}/assessment")
}

pub fn postpone(manager: TestClient, path: Str, day: Int, average_g: Int = 110) -> Reply {
  form = json.object().put("move_on", on_day(day)).put("average_g", average_g).put("reason", "gale")
  manager.post("{path}/postponement", form.finish())
}

pub fn send(manager: TestClient, path: Str, count: Int) -> Reply {
  manager.post("{path}/departure", json.object().put("count", count).finish())
}

pub fn receive(manager: TestClient, path: Str, count: Int, died: Int = 0) -> Reply {
  manager.post("{path}/arrival", json.object().put("count", count).put("died", died).finish())
}

pub fn count_of(farm: Company, batch: Str) -> Int {
  farm.vera.get("/batches/{batch}").int_at("count")
}

pub fn recount(manager: TestClient, path: Str, of: Str, count: Int) -> Reply {
  form = json.object().put("of", of).put("count", count).put("note", "Counter's log")
  manager.post("{path}/recounts", form.finish())
}

// ## Room

// A request for room. Each harvest is a day and a percent.
pub fn question(
  batch: Str,
  harvests: [(Int, Int)],
  move_day: Int = 0,
  average_g: Int? = none,
) -> Text {
  listed = harvests.map(((day, percent)) => ShareForm { on: on_day(day), percent })
  json.encode(Question { batch, move_on: on_day(move_day), harvests: listed, average_g })
}

data ShareForm { on: Text, percent: Int }

data Question is json.Json {
  batch: Text,
  move_on: Text,
  harvests: List<ShareForm>,
  average_g: Int?,
}

// Each pen's room, as in "a 100 pen_limit".
pub fn rooms(reply: Reply) -> List<Text> {
  List.filled_by(reply.int_at("pens.size"), at => {
    limits = json.decode<List<Text>>(reply.json_at("pens.{at}.limited_by")) catch _ {
      panic("it's a list")
    }

    "{reply.text_at("pens.{at}.pen")} {reply.int_at("pens.{at}.max_count")} {limits.join(" ")}"
  })
}

// The room in each of the site's pens, for fish that come and are all harvested on those days.
pub fn room_at(
  farm: Company,
  site: Str,
  batch: Str,
  move_day: Int,
  harvest_day: Int,
) -> List<Text> {
  rooms(farm.sara.post("/sites/{site}/room", question(batch, [(harvest_day, 100)], move_day)))
}
