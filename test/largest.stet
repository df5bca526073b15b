// Takes the largest transfer that the quotas allow through the built server: a pen that's full of
// batches, the largest growth tables, the most empty periods, and five years of harvests. On the
// way, another such transfer is postponed 60 times, a repair cancels a whole site's worth of
// emergencies, and a full site of 20 pens is asked for its room and its outlook. Another
// is filled with approved moves between its pens. Then it kills the server, and checks that the
// result was on the disk.
import exec
import json { Json }
import settings
import time { Date }
import web

const batches_per_site = 500
const days_ahead = 1829

fn start() -> exec.Child {
  program = settings.program("PROGRAM") else panic("PROGRAM isn't set")
  options = exec.Start {
    output: :pipe,
    error: :discard,
    env: [
      exec.Variable { name: "ADMIN_NAME", value: "admin" },
      exec.Variable { name: "ADMIN_PASSWORD", value: "admin password" },
    ],
    overrides: exec.any_environment(),
  }

  :started(server) = exec.start(program, options) else panic("the server didn't start")
  if Exec.stream(server, :output)?.next() is none { panic("the server didn't start") }
  server
}

// Fails unless the response is a success, and comes within ten seconds.
fn call(client: web.Client, method: Str, path: Url, body: Str = "") -> json.Doc {
  began = Clock.monotonic()
  response = client.request(path, web.Request { method, body: :bytes("application/json", body) })
  took = Clock.monotonic() - began
  if took > 50ms { Console.print("{method} {Str(path)} took {took}") }
  if took > 10s { panic("a request took over ten seconds") }
  json.parse(if response.body.is_empty() { "null".bytes } else { response.body })
}

fn sign_in(path: Url, name: Str) -> (web.Client, Text) {
  url = settings.url("URL") else panic("URL isn't set")
  var client = web.Client { site: web.site(url) }
  login = json.object().put("name", name).put("password", "{name} password").finish()
  member = call(client, "POST", path, login)
  client.auth = web.bearer_from_secret(member.at("token").text(), url)
  (client, member.at("id").text())
}

fn hire(admin: web.Client, name: Str, appointment: Str) -> web.Client {
  (client, id) = sign_in("/join", name)
  _ = call(admin, "PUT", "/staff/{id}", appointment)
  client
}

fn in_days(days: Int) -> Date {
  time.date(Clock.now()).plus_days(days) else panic("it's near")
}

data Harvest is Json { on: Date, count: Int }
data Share is Json { on: Date, percent: Int }
data Period is Json { first_day: Date, last_day: Date }
data Row is Json { up_to_g: Int, feed_percent: List<F64>, feed_conversion: F64 }

// The fish are always in the last row and the last column, which take longest to find.
fn largest_tables() -> Text {
  rows = List.filled_by(100, at => Row {
    up_to_g: if at == 99 { 50_000 } else { at + 1 },
    feed_percent: List.filled(50, 0.25),
    feed_conversion: 1.15,
  })

  json.object()
    .put("monthly_temperature_c", List.filled(12, 25))
    .put("columns_up_to_c", List.filled_by(50, at => F64(at + 1) / 2.0))
    .put("rows", rows)
    .finish()
}

fn harvests(last_day: Int) -> List<Harvest> {
  List.filled_by(24, at => Harvest { on: in_days(last_day - at), count: 100 })
}

fn shares() -> List<Share> {
  List.filled_by(24, at => {
    Share { on: in_days(days_ahead - at), percent: if at == 0 { 77 } else { 1 } }
  })
}

// The site's limit leaves room for only part of the batch `own`, and less still of `outside`, so
// each pen's count has to be searched for.
fn look_ahead(admin: web.Client, planner: web.Client, stocking: Str) {
  _ = call(admin, "PUT", "/sites/wide", `{"fjord":"fjord","limit_kg":1000000000}`)
  _ = call(planner, "PUT", "/sites/wide/growth-tables", largest_tables())
  for pen in 0..20 {
    _ = call(admin, "PUT", "/pens/wide-{pen}", `{"site":"wide","limit_kg":1000000000}`)
  }

  for at in 1..batches_per_site {
    _ = call(admin, "POST", "/pens/wide-{at % 20}/batches", stocking)
  }

  most = `{"count":10000000,"year_class":2027,"average_g":100}`
  own = call(admin, "POST", "/pens/wide-0/batches", most).at("id").text()
  outside = call(admin, "POST", "/pens/spare/batches", most).at("id").text()

  outlook = call(planner, "GET", "/sites/wide/outlook?days=1831")
  if outlook.at("days").items().count() != 1831 { panic("the outlook is cut short") }
  limit = json.object()
    .put("fjord", "fjord")
    .put("limit_kg", outlook.at("site").at("peak_kg").int() + 1_000_000)
  _ = call(admin, "PUT", "/sites/wide", limit.finish())

  terms = json.object().put("move_on", in_days(0)).put("harvests", shares()).put("average_g", 200)
  for (batch, pens) in [(own, 19), (outside, 20)] {
    room = call(planner, "POST", "/sites/wide/room", (copy terms).put("batch", batch).finish())
    found = room.at("pens").items().filter(pen => 0 < pen.at("max_count").int() < 10_000_000)
    if found.size != pens { panic("a pen has no room, or room for every fish") }
  }
}

// This gives the longest reason that's allowed.
fn postpone(manager: web.Client, id: Str, day: Int) {
  delay =
    json.object().put("move_on", in_days(day)).put("average_g", 200).put("reason", "g".repeat(1000))
  _ = call(manager, "POST", "/transfers/{id}/postponement", delay.finish())
}

// The last postponement is of an approved transfer, so it's projected. Returns the transfer's id.
fn put_off_to_the_limit(
  manager: web.Client,
  vet: web.Client,
  planner: web.Client,
  batch: Str,
) -> Text {
  proposal = json.object()
    .put("batch", batch)
    .put("to_pen", "full")
    .put("move_on", in_days(0))
    .put("count", 2400)
    .put("average_g", 100)
    .put("harvests", harvests(days_ahead - 60))
  id = call(manager, "POST", "/transfers", proposal.finish()).at("id").text()
  for day in 1..60 { postpone(manager, id, day) }
  for signer in [vet, planner, manager] { _ = call(signer, "POST", "/transfers/{id}/signatures") }
  postpone(manager, id, 60)
  _ = call(manager, "POST", "/transfers/{id}/cancellation", `{"reason":"No boat"}`)
  id
}

// Proposes a move of 2,400 fish, has everyone sign it, and returns its id.
fn approve(
  manager: web.Client,
  vet: web.Client,
  planner: web.Client,
  batch: Str,
  to_pen: Str,
  day: Int,
  plan: [Harvest],
) -> Text {
  proposal = json.object()
    .put("batch", batch)
    .put("to_pen", to_pen)
    .put("move_on", in_days(day))
    .put("count", 2400)
    .put("average_g", 200)
    .put("harvests", plan)
  id = call(manager, "POST", "/transfers", proposal.finish()).at("id").text()
  for signer in [vet, planner, manager] { _ = call(signer, "POST", "/transfers/{id}/signatures") }
  id
}

// Each of the site's batches has an approved move, so each is projected for both totals. One has a
// move on each of 100 days, and the site's limit leaves room for only part of the rest of it.
fn move_within_a_site(admin: web.Client, vet: web.Client, planner: web.Client, stocking: Str) {
  _ = call(admin, "PUT", "/sites/busy", `{"fjord":"fjord","limit_kg":1000000000}`)
  _ = call(planner, "PUT", "/sites/busy/growth-tables", largest_tables())
  for pen in 0..20 {
    _ = call(admin, "PUT", "/pens/busy-{pen}", `{"site":"busy","limit_kg":1000000000}`)
  }

  manager = hire(admin, "sara", `{"job":"site_manager","sites":["busy"]}`)
  small = List.filled_by(
    199,
    _ => Text(call(admin, "POST", "/pens/busy-0/batches", stocking).at("id").text()),
  )
  most = json.object()
    .put("count", 9_600_000)
    .put("year_class", 2027)
    .put("average_g", 100)
    .put("harvests", harvests(days_ahead - 1).map(harvest => Harvest { ..harvest, count: 400_000 }))
  large = call(admin, "POST", "/pens/busy-0/batches", most.finish()).at("id").text()
  clearance = json.object().put("arrivals", 200).put("valid_through", in_days(7)).finish()
  _ = call(vet, "PUT", "/pens/busy-0/clearance", clearance)
  for batch in small {
    _ = approve(manager, vet, planner, batch, "busy-1", 1, [
      Harvest { on: in_days(1), count: 2400 },
    ])
  }

  for day in 1..=100 {
    _ = approve(manager, vet, planner, large, "busy-1", day, [
      Harvest { on: in_days(day), count: 2400 },
    ])
  }

  id = approve(manager, vet, planner, large, "busy-2", 0, harvests(days_ahead - 1))
  postpone(manager, id, 1)
  later = harvests(days_ahead).map(harvest => Harvest { ..harvest, count: 400_000 })
  _ = call(
    planner,
    "PUT",
    "/batches/{large}/harvests",
    json.object().put("harvests", later).finish(),
  )

  peak_kg = call(planner, "GET", "/sites/busy/outlook?days=1831").at("site").at("peak_kg").int()
  limit = json.object().put("fjord", "fjord").put("limit_kg", peak_kg + 20_000_000)
  _ = call(admin, "PUT", "/sites/busy", limit.finish())
  terms = json.object().put("batch", large).put("move_on", in_days(0)).put("harvests", shares())
  room = call(planner, "POST", "/sites/busy/room", terms.put("average_g", 200).finish())
  found = room.at("pens").items().filter(pen => pen.at("limited_by").item(0).text() == "site_limit")
  if found.size != 19 or found.any(pen => pen.at("max_count").int() == 0) {
    panic("a pen has no room, or isn't limited by the site")
  }
}

fn main() {
  var server = start()
  admin = sign_in("/login", "admin").0
  periods =
    List.filled_by(200, at => Period { first_day: in_days(2000 + at), last_day: in_days(3000) })
  _ = call(admin, "PUT", "/fjords/fjord", json.object().put("empty_periods", periods).finish())
  _ = call(admin, "PUT", "/sites/sea", `{"fjord":"fjord","limit_kg":1000000000}`)
  _ = call(admin, "PUT", "/pens/source", `{"site":"sea","limit_kg":1000000000}`)
  _ = call(admin, "PUT", "/pens/full", `{"site":"sea","limit_kg":1000000000}`)
  manager = hire(admin, "nils", `{"job":"site_manager","sites":["sea"]}`)
  vet = hire(admin, "vera", `{"job":"veterinarian"}`)
  planner = hire(admin, "paul", `{"job":"planner"}`)
  _ = call(planner, "PUT", "/sites/sea/growth-tables", largest_tables())

  fish =
    json.object().put("count", 2400).put("average_g", 100).put("harvests", harvests(days_ahead - 1))
  stocking = (copy fish).put("year_class", 2027).finish()
  source = call(admin, "POST", "/pens/source/batches", stocking).at("id").text()
  for _ in 2..batches_per_site { _ = call(admin, "POST", "/pens/full/batches", stocking) }
  clearance = json.object().put("arrivals", 1).put("valid_through", in_days(7)).finish()
  _ = call(vet, "PUT", "/pens/source/clearance", clearance)
  postponed = put_off_to_the_limit(manager, vet, planner, source)

  terms = fish.put("batch", source)
  proposal = (copy terms).put("to_pen", "full").put("move_on", in_days(0)).finish()
  id = call(manager, "POST", "/transfers", proposal).at("id").text()
  if call(vet, "GET", "/transfers/{id}/assessment").at("days").items().count() < days_ahead - 1 {
    panic("the projection is cut short")
  }

  _ = call(admin, "PUT", "/sites/spare", `{"fjord":"fjord","limit_kg":1000000000}`)
  _ = call(admin, "PUT", "/pens/spare", `{"site":"spare","limit_kg":1000000000}`)
  _ = call(manager, "PUT", "/pens/source/damage", `{"note":"Torn net"}`)
  to_full = (copy terms).put("to_pen", "full").put("reason", "Torn net").finish()
  to_spare = terms.put("to_pen", "spare").put("reason", "Torn net").finish()
  for _ in 0..batches_per_site { _ = call(manager, "POST", "/emergency-transfers", to_spare) }
  emergency = call(manager, "POST", "/emergency-transfers", to_full).at("id").text()
  _ = call(vet, "POST", "/transfers/{emergency}/signatures")
  _ = call(manager, "DELETE", "/pens/source/damage")
  if call(vet, "GET", "/transfers/{emergency}").at("status").text() != "canceled" {
    panic("an emergency outlasts the repair")
  }

  _ = call(vet, "POST", "/transfers/{id}/signatures")
  _ = call(planner, "POST", "/transfers/{id}/signatures")
  _ = call(manager, "POST", "/transfers/{id}/signatures")
  _ = call(manager, "POST", "/transfers/{id}/departure", `{"count":2400}`)
  arrived = call(manager, "POST", "/transfers/{id}/arrival", `{"count":2400}`)
  batch = arrived.at("arrival").at("batch").text()
  later = json.object().put("harvests", harvests(days_ahead)).finish()
  _ = call(planner, "PUT", "/batches/{batch}/harvests", later)
  _ = call(planner, "GET", "/fjords/fjord/conflicts")
  look_ahead(admin, planner, stocking)
  move_within_a_site(admin, vet, planner, stocking)

  _ = exec.stop(server, :kill, 0s)
  server = start()
  if call(vet, "GET", "/transfers/{id}").at("status").text() != "completed" {
    panic("the transfer is lost")
  }

  if call(vet, "GET", "/transfers/{postponed}").at("postponements").items().count() != 60 {
    panic("a postponement is lost")
  }

  if exec.stop(server, :term, 10s) is not :exited(0) { panic("the server didn't stop cleanly") }
}
