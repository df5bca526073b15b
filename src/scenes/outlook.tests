// Where a site's weight is heading.
import json
import server/scenarios { Reply, day, move_clock }
import ./company {
  Company, Proposal, Tables, approve, clear_pen, on_day, one_percent_tables, propose,
  propose_emergency, send, set_plan, set_tables, sign, sign_all, stock, stock_until,
  with_three_pens,
}

with scenarios

fn outlook(farm: Company, query: Str = "") -> Reply { farm.sara.get("/sites/sea/outlook{query}") }

// Each pen's peak, as in "a 600000 2027-03-01".
fn peaks(reply: Reply) -> List<Text> {
  List.filled_by(reply.int_at("pens.size"), at => {
    ["pen", "peak_kg", "peak_on"]
      .map(field => reply.json_at("pens.{at}.{field}"))
      .join(" ")
      .replace(`"`, "")
  })
}

data Day { on: Text, site_kg: Int }
data Days is json.Json { days: List<Day> }

fn site_kg(reply: Reply) -> List<Int> {
  shown = json.try_decode<Days>(reply.body) else panic("it has days")
  shown.days.map(one => one.site_kg)
}

test "splitting a pen raises no false alarm" {
  with_three_pens(farm => {
    expect farm.admin.put("/sites/sea", `{"fjord":"bay","limit_kg":600000}`).status() == 200
    batch = stock_until(farm, "a", 150_000, 4000, 100)
    clear_pen(farm, "a")
    half = Proposal {
      batch,
      to_pen: "b",
      move_on: on_day(10),
      count: 75_000,
      average_g: 4000,
      harvest_on: on_day(100),
    }

    path = propose(farm.nils, half)
    sign_all([farm.vera, farm.paul], path)
    expect peaks(outlook(farm))[1] == "b 0 2027-03-01"

    expect sign(farm.nils, path).text_at("status") == "approved"
    split = outlook(farm)
    expect site_kg(split) == List.filled(101, 600_000) + List.filled(629, 0)
    expect split.json_at("days.101") == `{"on":"2027-06-10","site_kg":0}`
    expect peaks(split) == ["a 600000 2027-03-01", "b 300000 2027-03-11", "c 0 2027-03-01"]
    expect split.json_at("site")
      == `{"limit_kg":600000,"peak_kg":600000,"peak_on":"2027-03-01","first_over":null}`
    expect split.json_at("pens.1")
      == `{"pen":"b","limit_kg":780000,"peak_kg":300000,"peak_on":"2027-03-11","first_over":null}`
    for at in 0..3 { expect split.json_at("pens.{at}.first_over") == "null" }
  })
}

test "a heavier sample shows the day that a pen will go over its limit" {
  with_three_pens(farm => {
    set_tables(farm, "sea", one_percent_tables)
    batch = stock_until(farm, "a", 200_000, 3000, 20)
    expect peaks(outlook(farm))[0] == "a 732117 2027-03-21"
    expect outlook(farm).json_at("pens.0.first_over") == "null"

    expect farm.nils.post("/batches/{batch}/weighings", `{"average_g":3300}`).status() == 200
    heavier = outlook(farm)
    expect peaks(heavier)[0] == "a 805328 2027-03-21"
    expect heavier.json_at("pens.0.first_over") == `{"on":"2027-03-18","projected_kg":781643}`
    expect heavier.json_at("is_lower_bound") == "false"
    expect outlook(farm, "?days=17").json_at("pens.0.first_over") == "null"
    expect outlook(farm, "?days=18").text_at("pens.0.first_over.on") == "2027-03-18"
  })
}

test "an outlook is for 1 to 1,831 days, at a site that exists" {
  with_three_pens(farm => {
    for days in [1, 1831] {
      expect outlook(farm, "?days={days}").int_at("days.size") == days
    }

    for days in ["0", "1832", "-1", "1.5", "week"] {
      expect outlook(farm, "?days={days}").status() == 400
    }

    expect farm.sara.get("/sites/nowhere/outlook").status() == 404
  })
}

test "fish that have no tables, or outgrow them, count at their last known weight" {
  with_three_pens(farm => {
    expect farm.admin.put("/sites/new", `{"fjord":"bay","limit_kg":3120000}`).status() == 200
    expect farm.admin.put("/pens/new-1", `{"site":"new","limit_kg":780000}`).status() == 200
    expect farm.sara.get("/sites/new/outlook").json_at("is_lower_bound") == "false"
    _ = stock_until(farm, "new-1", 200_000, 3300, 20)
    unknown = farm.sara.get("/sites/new/outlook")
    expect unknown.json_at("is_lower_bound") == "true"
    expect peaks(unknown) == ["new-1 660000 2027-03-01"]

    // The fish weigh 3,333 g after a day, which is past the last row.
    short_tables = Tables { ..one_percent_tables, up_to_g: 3300 }
    set_tables(farm, "new", short_tables)
    expect farm.sara.get("/sites/new/outlook?days=2").json_at("is_lower_bound") == "false"
    outgrown = farm.sara.get("/sites/new/outlook?days=3")
    expect outgrown.json_at("is_lower_bound") == "true"
    expect site_kg(outgrown) == [660_000, 666_600, 666_600]
  })
}

test "an emergency is taken to go until it expires" {
  with_three_pens(farm => {
    batch = stock(farm.admin, "a", 100_000, 4000)
    expect farm.nils.put("/pens/a/damage", `{"note":"Torn net"}`).status() == 200
    all = Proposal { batch, to_pen: "b", count: 100_000, average_g: 4000, harvest_on: on_day(30) }
    expect sign(farm.vera, propose_emergency(farm.nils, all)).text_at("status") == "approved"

    move_clock(day * 3)
    expect peaks(outlook(farm))[..2] == ["a 0 2027-03-04", "b 400000 2027-03-04"]
    move_clock(day)
    expect peaks(outlook(farm))[..2] == ["a 400000 2027-03-05", "b 0 2027-03-05"]
    expect site_kg(outlook(farm)) == List.filled(730, 400_000)
  })
}

test "an outlook is the same before approved fish leave for another site as after" {
  with_three_pens(farm => {
    batch = stock_until(farm, "a", 150_000, 1000, 6)
    expect set_plan(farm.paul, batch, [(1, 50_000), (4, 50_000), (6, 50_000)]).status() == 200
    clear_pen(farm, "a")
    path = approve(farm, farm.nils, Proposal { batch, move_on: on_day(3), average_g: 1000 })
    expect farm.vera.get(path).text_at("status") == "approved"
    expected = [150_000, 150_000, 100_000, 70_000, 70_000, 50_000, 50_000, 0]
    expect site_kg(outlook(farm, "?days=8")) == expected

    move_clock(day * 3)
    harvest = `{"cause":"harvested","count":50000}`
    expect farm.nils.post("/batches/{batch}/removals", harvest).status() == 200
    expect site_kg(outlook(farm, "?days=5")) == expected[3..]
    expect send(farm.nils, path, 30_000).status() == 200
    expect site_kg(outlook(farm, "?days=5")) == expected[3..]
    expect farm.sara.get("/sites/north/outlook").int_at("site.peak_kg") == 30_000
  })
}
