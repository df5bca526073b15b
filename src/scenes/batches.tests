import server/scenarios { day, move_clock }
import ./company { count_of, refusal, stock, stock_hatchery, with_company }

with scenarios

test "a batch's count and weight follow its records" {
  with_company(farm => {
    batch = "/batches/{stock_hatchery(farm)}"
    expect farm.hanna.post("{batch}/removals", `{"cause":"died","count":40}`).int_at("count")
      == 49_960
    move_clock(day * 2)
    weighed = farm.hanna.post("{batch}/weighings", `{"average_g":104}`)
    expect weighed.int_at("average_g") == 104 and weighed.text_at("weighed_on") == "2027-03-03"

    too_many = farm.hanna.post("{batch}/removals", `{"cause":"harvested","count":49961}`)
    expect refusal(too_many) == "409 not_enough_fish"
    expect farm.vera.get("/pens/hatchery-1/batches").int_at("items.size") == 1
    expect farm.hanna.post("{batch}/removals", `{"cause":"harvested","count":49960}`).status()
      == 200
    expect farm.vera.get("/pens/hatchery-1/batches").int_at("items.size") == 0

    records = farm.vera.get("{batch}/records")
    for at, kind in ["stocked", "died", "weighed", "harvested"] {
      expect records.text_at("items.{at}.kind") == kind
      expect records.text_at("items.{at}.by") == farm.ids["hanna"]
    }
  })
}

test "only a site's own manager keeps its books" {
  with_company(farm => {
    batch = "/batches/{stock_hatchery(farm)}"
    for other in [farm.nils, farm.paul, farm.admin] {
      expect other.post("{batch}/removals", `{"cause":"died","count":1}`).status() == 403
      expect other.post("{batch}/weighings", `{"average_g":1}`).status() == 403
    }
  })
}

test "a manager can't put fish in the sea without a transfer" {
  with_company(farm => {
    fish = `{"count":1000,"year_class":2027,"average_g":100}`
    expect refusal(farm.nils.post("/pens/north-1/batches", fish)) == "403 needs_transfer"
    expect farm.nils.post("/pens/hatchery-1/batches", fish).status() == 403
    expect farm.admin.post("/pens/north-1/batches", fish).status() == 201
  })
}

test "a harvest plan has to take every fish, within five years from today" {
  with_company(farm => {
    for harvest in [
      `"2027-08-01","count":999`,
      `"2027-08-01","count":1001`,
      `"2027-02-28","count":1000`,
      `"9999-12-31","count":1000`,
    ] {
      fish = `{"count":1000,"year_class":2027,"average_g":100,"harvests":[{"on":` + harvest + "}]}"
      expect refusal(farm.admin.post("/pens/north-1/batches", fish)) == "400 bad_plan"
    }
  })
}

test "a write that's repeated with its key is done once, for a day" {
  with_company(farm => {
    batch = stock(farm.hanna, "hatchery-1", 1000, 100)
    keyed = farm.hanna.with_header("idempotency-key", "deaths")
    for (later, left) in [(0h, 900), (23h, 900), (2h, 800)] {
      move_clock(later)
      expect keyed.post("/batches/{batch}/removals", `{"cause":"died","count":100}`).status() == 200
      expect count_of(farm, batch) == left
    }
  })
}
