import server/scenarios
import ./company { Tables, refusal, steady_tables, with_company }

with scenarios

test "the administrator sets up places, and the staff can read them" {
  with_company(farm => {
    expect farm.vera.get("/fjords").text_at("items.0.empty_periods.0.last_day") == "2027-09-30"
    expect farm.vera.get("/sites").int_at("items.size") == 3
    first = farm.vera.get("/sites/north/pens?limit=1")
    expect first.text_at("items.0.id") == "north-1"
    second = farm.vera.get("/sites/north/pens?from={first.text_at("next")}")
    expect second.text_at("items.0.id") == "north-2"

    raised = `{"site":"north","limit_kg":25000}`
    expect farm.nils.put("/pens/north-1", raised).status() == 403
    expect farm.paul.put("/fjords/long-fjord", `{"empty_periods":[]}`).status() == 403
    expect farm.admin.put("/pens/north-1", raised).status() == 200
    expect farm.nils.get("/pens/north-1").int_at("limit_kg") == 25_000
  })
}

test "a place has to be somewhere that exists, and stays there" {
  with_company(farm => {
    admin = farm.admin
    expect admin.put("/sites/west", `{"limit_kg":1}`).status() == 400
    expect admin.put("/sites/west", `{"fjord":"nowhere","limit_kg":1}`).status() == 400
    expect admin.put("/pens/west-1", `{"site":"west","limit_kg":1}`).status() == 400
    expect refusal(admin.put("/sites/north", `{"fjord":null,"limit_kg":1}`)) == "409 cannot_move"
    expect refusal(admin.put("/pens/north-1", `{"site":"south","limit_kg":1}`)) == "409 cannot_move"

    backward = `{"empty_periods":[{"first_day":"2027-09-02","last_day":"2027-09-01"}]}`
    expect admin.put("/fjords/long-fjord", backward).status() == 400

    nils = "/staff/{farm.ids["nils"]}"
    expect admin.put(nils, `{"job":"site_manager","sites":["west"]}`).status() == 400
    expect admin.put(nils, `{"job":"planner","sites":["north"]}`).status() == 400
  })
}

test "a planner supplies a site's growth tables" {
  with_company(farm => {
    path = "/sites/north/growth-tables"
    expect farm.nils.get(path).int_at("rows.0.up_to_g") == 8000
    expect refusal(farm.nils.put(path, steady_tables.json())) == "403 wrong_job"
    expect farm.paul.put("/sites/west/growth-tables", steady_tables.json()).status() == 404

    too_cold = farm.paul.put(path, Tables { ..steady_tables, columns_up_to_c: [7] }.json())
    expect too_cold.status() == 400 and too_cold.contains("a column for each month")
  })
}
