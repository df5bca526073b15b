import server/scenarios { day, move_clock }
import ./company { clear_pen, refusal, stock_hatchery, with_company }

with scenarios

test "a clearance lapses when new fish join the pen, but not when fish leave" {
  with_company(farm => {
    batch = stock_hatchery(farm)
    clear_pen(farm, "hatchery-1")
    expect farm.hanna.post("/batches/{batch}/removals", `{"cause":"died","count":1}`).status()
      == 200
    expect farm.hanna.get("/pens/hatchery-1").text_at("clearance.status") == "valid"

    _ = stock_hatchery(farm)
    expect farm.hanna.get("/pens/hatchery-1").text_at("clearance.status") == "lapsed"
    clear_pen(farm, "hatchery-1")
    expect farm.hanna.get("/pens/hatchery-1").text_at("clearance.status") == "valid"
  })
}

test "a clearance can't cover fish that came after the examination" {
  with_company(farm => {
    for _ in 0..2 { _ = stock_hatchery(farm) }
    stale =
      farm.vera.put("/pens/hatchery-1/clearance", `{"arrivals":1,"valid_through":"2027-03-14"}`)
    expect refusal(stale) == "409 new_fish_arrived"
  })
}

test "only a veterinarian gives or withdraws a clearance, and it lasts through its last day" {
  with_company(farm => {
    (path, form) = ("/pens/hatchery-1/clearance", `{"arrivals":0,"valid_through":"2027-03-02"}`)
    expect farm.hanna.put(path, form).status() == 403
    expect farm.vera.put(path, form).status() == 200
    for status in ["valid", "expired"] {
      move_clock(day)
      expect farm.hanna.get("/pens/hatchery-1").text_at("clearance.status") == status
    }

    expect farm.vera.put(path, form).status() == 400
    expect farm.hanna.delete(path).status() == 403
    expect farm.vera.delete(path).status() == 204
    expect farm.hanna.get("/pens/hatchery-1").json_at("clearance") == "null"
  })
}

test "a site's manager reports damage and repairs" {
  with_company(farm => {
    expect farm.sara.put("/pens/north-1/damage", `{"note":"Torn net"}`).status() == 403
    expect farm.nils.put("/pens/north-1/damage", `{"note":"Torn net"}`).status() == 200
    expect farm.admin.put("/pens/north-1", `{"site":"north","limit_kg":1}`).status() == 200
    expect farm.vera.get("/pens/north-1").text_at("damage.note") == "Torn net"
    expect farm.sara.delete("/pens/north-1/damage").status() == 403
    expect farm.nils.delete("/pens/north-1/damage").status() == 204
    expect farm.vera.get("/pens/north-1").json_at("damage") == "null"
  })
}
