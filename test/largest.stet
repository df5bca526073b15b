// Takes the largest inputs that the quotas allow through the built server: sites that are full of
// batches, the largest growth tables, the most empty periods, and five years of harvests. Then it
// kills the server, and checks that the result was on the disk.
import exec
import format
import json { Json }
import settings
import time { Date }
import web

const batches_per_site = 500
const days_ahead = 1829
const no_limit_kg = 1_000_000_000

// ## The server and its staff

fn start() -> exec.Child {
  program = settings.program("PROGRAM") else panic("PROGRAM isn't set")
  options = exec.Start {
    output: :pipe,
    error: :discard,
    env: [
      exec.Variable { name: "ADMIN_NAME", value: "admin" },
      exec.Variable { name: "ADMIN_PASSWORD", value: "admin password" },
    ],
    overrides: exec.any_environment(),
  }

  :started(server) = exec.start(program, options) else panic("the server didn't start")
  if Exec.stream(server, :output)?.next() is none { panic("the server didn't start") }
  server
}

// Fails unless the response is a success, and comes within ten seconds.
fn call(client: web.Client, method: Str, path: Url, body: Str = "") -> json.Doc {
  began = Clock.monotonic()
  response = client.request(path, web.Request { method, body: :bytes("application/json", body) })
  took = Clock.monotonic() - began
  if took > 50ms { Console.print("{method} {Str(path)} took {took}") }
  if took > 10s { panic("a request took over ten seconds") }
  json.parse(if response.body.is_empty() { "null".bytes } else { response.body })
}

fn sign_in(path: Url, name: Str) -> (web.Client, Text) {
  url = settings.url("URL") else panic("URL isn't set")
  var client = web.Client { site: web.site(url) }
  login = json.object().put("name", name).put("password", "{name} password").finish()
  member = call(client, "POST", path, login)
  client.auth = web.bearer_from_secret(member.at("token").text(), url)
  (client, member.at("id").text())
}

fn hire(admin: web.Client, name: Str, appointment: Str) -> web.Client {
  (client, id) = sign_in("/join", name)
  _ = call(admin, "PUT", "/staff/{id}", appointment)
  client
}

// `manager` manages both ends of each transfer.
data Team { admin: web.Client, manager: web.Client, vet: web.Client, planner: web.Client }

// ## The largest values

fn in_days(days: Int) -> Date {
  time.date(Clock.now()).plus_days(days) else panic("it's near")
}

data Harvest is Json { on: Date, count: Int }
data Share is Json { on: Date, percent: Int }
data Period is Json { first_day: Date, last_day: Date }
data Row is Json { up_to_g: Int, feed_percent: List<F64>, feed_conversion: F64 }

// The fish are always in the last row and the last column, which take longest to find.
fn largest_tables() -> Text {
  rows = List.filled_by(100, at => Row {
    up_to_g: if at == 99 { 50_000 } else { at + 1 },
    feed_percent: List.filled(50, 0.25),
    feed_conversion: 1.15,
  })

  json.object()
    .put("monthly_temperature_c", List.filled(12, 25))
    .put("columns_up_to_c", List.filled_by(50, at => F64(at + 1) / 2.0))
    .put("rows", rows)
    .finish()
}

fn harvests(last_day: Int, count: Int = 100) -> List<Harvest> {
  List.filled_by(24, at => Harvest { on: in_days(last_day - at), count })
}

fn shares() -> List<Share> {
  List.filled_by(24, at => {
    Share { on: in_days(days_ahead - at), percent: if at == 0 { 77 } else { 1 } }
  })
}

// ## Requests

fn Team.set_site_limit(self, site: Str, limit_kg: Int) {
  form = json.object().put("fjord", "fjord").put("limit_kg", limit_kg)
  _ = call(@admin, "PUT", "/sites/{site}", form.finish())
}

// Its pens are numbered from 0, as in "sea-0".
fn Team.add_site(self, site: Str, pens: Int) {
  @set_site_limit(site, no_limit_kg)
  _ = call(@planner, "PUT", "/sites/{site}/growth-tables", largest_tables())
  form = json.object().put("site", site).put("limit_kg", no_limit_kg).finish()
  for pen in 0..pens { _ = call(@admin, "PUT", "/pens/{site}-{pen}", form) }
}

// Returns the new batch's id. By default, it has a plan for all of its fish.
fn Team.stock(self, pen: Str, count: Int = 2400, is_planned: Bool = true) -> Text {
  plan: List<Harvest> = if is_planned { harvests(days_ahead - 1, count / 24) } else { [] }
  fish = json.object().put("count", count).put("year_class", 2027).put("average_g", 100)
  call(@admin, "POST", "/pens/{pen}/batches", fish.put("harvests", plan).finish()).at("id").text()
}

fn Team.clear(self, pen: Str, arrivals: Int) {
  clearance = json.object().put("arrivals", arrivals).put("valid_through", in_days(7))
  _ = call(@vet, "PUT", "/pens/{pen}/clearance", clearance.finish())
}

fn Team.set_plan(self, batch: Str, plan: [Harvest]) {
  _ = call(
    @planner,
    "PUT",
    "/batches/{batch}/harvests",
    json.object().put("harvests", plan).finish(),
  )
}

// The terms of a transfer, apart from its day or its reason.
data Move is Json {
  batch: Text,
  to_pen: Text,
  count: Int = 2400,
  average_g: Int = 100,
  harvests: List<Harvest>,
}

data Proposal is Json { move: format.Flat<Move>, move_on: Date? = none, reason: Text? = none }

// This and the next return the transfer's id.
fn Team.propose(self, move: Move, day: Int) -> Text {
  proposal = Proposal { move: format.Flat(move), move_on: in_days(day) }
  call(@manager, "POST", "/transfers", json.encode(proposal)).at("id").text()
}

fn Team.propose_emergency(self, move: Move) -> Text {
  proposal = Proposal { move: format.Flat(move), reason: "Torn net" }
  call(@manager, "POST", "/emergency-transfers", json.encode(proposal)).at("id").text()
}

fn Team.approve(self, id: Str) {
  for signer in [@vet, @planner, @manager] {
    _ = call(signer, "POST", "/transfers/{id}/signatures")
  }
}

// This gives the longest reason that's allowed.
fn Team.postpone(self, id: Str, day: Int) {
  delay =
    json.object().put("move_on", in_days(day)).put("average_g", 200).put("reason", "g".repeat(1000))
  _ = call(@manager, "POST", "/transfers/{id}/postponement", delay.finish())
}

fn Team.transfer(self, id: Str) -> json.Doc { call(@vet, "GET", "/transfers/{id}") }

// Lowers the site's limit to that much over the peak of its longest outlook.
fn Team.leave_room(self, site: Str, spare_kg: Int) {
  outlook = call(@planner, "GET", "/sites/{site}/outlook?days=1831")
  if outlook.at("days").items().count() != 1831 { panic("the outlook is cut short") }
  @set_site_limit(site, outlook.at("site").at("peak_kg").int() + spare_kg)
}

fn Team.room(self, site: Str, batch: Str) -> json.Doc {
  terms = json.object().put("batch", batch).put("move_on", in_days(0)).put("harvests", shares())
  call(@planner, "POST", "/sites/{site}/room", terms.put("average_g", 200).finish())
}

// ## The steps

// The fjord has the most empty periods, and they all begin after the last harvest.
fn set_up() -> Team {
  admin = sign_in("/login", "admin").0
  periods =
    List.filled_by(200, at => Period { first_day: in_days(2000 + at), last_day: in_days(3000) })
  _ = call(admin, "PUT", "/fjords/fjord", json.object().put("empty_periods", periods).finish())
  (manager, manager_id) = sign_in("/join", "nils")
  vet = hire(admin, "vera", `{"job":"veterinarian"}`)
  team = Team { admin, manager, vet, planner: hire(admin, "paul", `{"job":"planner"}`) }

  for (site, pens) in [("sea", 2), ("spare", 1), ("wide", 20), ("busy", 20)] {
    team.add_site(site, pens)
  }

  _ = call(admin, "PUT", "/staff/{manager_id}", `{"job":"site_manager","sites":["sea","busy"]}`)
  team
}

// Leaves the site "sea" one batch short of its quota, and returns a move into its full pen.
fn fill_a_pen(team: Team) -> Move {
  batch = team.stock("sea-0")
  for _ in 2..batches_per_site { _ = team.stock("sea-1") }
  team.clear("sea-0", arrivals: 1)
  Move { batch, to_pen: "sea-1", harvests: harvests(days_ahead - 1) }
}

// The last postponement is of an approved transfer, so it's projected. Returns the transfer's id.
fn put_off_to_the_limit(team: Team, move: Move) -> Text {
  id = team.propose(Move { ..move, harvests: harvests(days_ahead - 60) }, 0)
  for day in 1..60 { team.postpone(id, day) }
  team.approve(id)
  team.postpone(id, 60)
  _ = call(team.manager, "POST", "/transfers/{id}/cancellation", `{"reason":"No boat"}`)
  id
}

// One repair cancels a whole site's worth of emergencies, and an approved one to the full pen.
fn repair_a_pen(team: Team, move: Move) {
  _ = call(team.manager, "PUT", "/pens/sea-0/damage", `{"note":"Torn net"}`)
  elsewhere = Move { ..move, to_pen: "spare-0" }
  for _ in 0..batches_per_site { _ = team.propose_emergency(elsewhere) }
  id = team.propose_emergency(move)
  _ = call(team.vet, "POST", "/transfers/{id}/signatures")
  _ = call(team.manager, "DELETE", "/pens/sea-0/damage")
  if team.transfer(id).at("status").text() != "canceled" {
    panic("an emergency outlasts the repair")
  }
}

// Takes a proposal from its assessment to its arrival, and then puts its harvests off by a day.
fn carry_out(team: Team, id: Str) {
  days = call(team.vet, "GET", "/transfers/{id}/assessment").at("days").items().count()
  if days < days_ahead - 1 { panic("the projection is cut short") }

  team.approve(id)
  _ = call(team.manager, "POST", "/transfers/{id}/departure", `{"count":2400}`)
  arrived = call(team.manager, "POST", "/transfers/{id}/arrival", `{"count":2400}`)
  team.set_plan(arrived.at("arrival").at("batch").text(), harvests(days_ahead))
  _ = call(team.planner, "GET", "/fjords/fjord/conflicts")
}

// The site's limit leaves room for only part of the batch `own`, and less still of `outside`, so
// each pen's count has to be searched for.
fn look_ahead(team: Team) {
  for at in 1..batches_per_site { _ = team.stock("wide-{at % 20}") }
  own = team.stock("wide-0", 10_000_000, is_planned: false)
  outside = team.stock("spare-0", 10_000_000, is_planned: false)
  team.leave_room("wide", 1_000_000)
  for (batch, pens) in [(own, 19), (outside, 20)] {
    room = team.room("wide", batch)
    found = room.at("pens").items().filter(pen => 0 < pen.at("max_count").int() < 10_000_000)
    if found.size != pens { panic("a pen has no room, or room for every fish") }
  }
}

// Approves a move of fish that are harvested on the day that they come.
fn move_for_a_day(team: Team, batch: Str, day: Int) {
  plan = [Harvest { on: in_days(day), count: 2400 }]
  team.approve(team.propose(Move { batch, to_pen: "busy-1", average_g: 200, harvests: plan }, day))
}

// Each of the site's batches has an approved move, so each is projected for both totals. One has a
// move on each of 100 days, and the site's limit leaves room for only part of the rest of it.
fn move_within_a_site(team: Team) {
  small = List.filled_by(199, _ => team.stock("busy-0"))
  large = team.stock("busy-0", 9_600_000)
  team.clear("busy-0", arrivals: 200)
  for batch in small { move_for_a_day(team, batch, 1) }
  for day in 1..=100 { move_for_a_day(team, large, day) }

  long = Move { batch: large, to_pen: "busy-2", average_g: 200, harvests: harvests(days_ahead - 1) }
  id = team.propose(long, 0)
  team.approve(id)
  team.postpone(id, 1)
  team.set_plan(large, harvests(days_ahead, 400_000))

  team.leave_room("busy", 20_000_000)
  room = team.room("busy", large)
  found = room.at("pens").items().filter(pen => pen.at("limited_by").item(0).text() == "site_limit")
  if found.size != 19 or found.any(pen => pen.at("max_count").int() == 0) {
    panic("a pen has no room, or isn't limited by the site")
  }
}

fn main() {
  var server = start()
  team = set_up()
  move = fill_a_pen(team)
  postponed = put_off_to_the_limit(team, move)
  completed = team.propose(move, 0)
  repair_a_pen(team, move)
  carry_out(team, completed)
  look_ahead(team)
  move_within_a_site(team)

  _ = exec.stop(server, :kill, 0s)
  server = start()
  if team.transfer(completed).at("status").text() != "completed" { panic("the transfer is lost") }
  if team.transfer(postponed).at("postponements").items().count() != 60 {
    panic("a postponement is lost")
  }

  if exec.stop(server, :term, 10s) is not :exited(0) { panic("the server didn't stop cleanly") }
}
