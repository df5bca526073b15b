import server/scenarios { anonymous, kill, start }
import ./company { hire, join, log_in, refusal, with_server }

with scenarios

test "an account gives access only while it has a job" {
  with_server(() => {
    admin = log_in("admin")
    (vera, id) = join("vera")
    expect anonymous().get("/staff").status() == 401
    expect refusal(vera.get("/staff")) == "403 no_job"
    expect vera.put("/staff/{id}", `{"job":"veterinarian"}`).status() == 403
    expect admin.put("/staff/nobody", `{"job":"veterinarian"}`).status() == 404
    expect admin.put("/staff/{id}", `{"job":"veterinarian"}`).status() == 200

    kill()
    start([])
    expect vera.get("/staff").text_at("items.0.job") == "veterinarian"
    expect admin.delete("/staff/{id}").status() == 204
    expect refusal(vera.get("/staff")) == "403 no_job"
  })
}

test "a new password replaces the old one, and ends its sessions" {
  with_server(() => {
    (vera, _) = hire(log_in("admin"), "vera", `{"job":"veterinarian"}`)
    change = `{"password":"vera password","new_password":"something else"}`
    expect vera.post("/password", change).status() == 200
    expect vera.get("/staff").status() == 401
    expect anonymous().post("/login", `{"name":"vera","password":"vera password"}`).status() == 401
    expect anonymous().post("/login", `{"name":"vera","password":"something else"}`).status() == 200
  })
}

test "logging out ends that session, and no other" {
  with_server(() => {
    _ = hire(log_in("admin"), "vera", `{"job":"veterinarian"}`)
    (first, second) = (log_in("vera"), log_in("vera"))
    expect first.post("/logout", "").status() == 204
    expect first.get("/sites").status() == 401
    expect second.get("/sites").status() == 200
  })
}
