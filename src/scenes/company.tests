// Helpers for the tests that run the real server on a simulated network, disk and clock. Each scene
// begins on Monday 2027-03-01.
import server/scenarios { Reply, TestClient, anonymous, as_user }
import ../main

pub fn with_server(scene: fn()) {
  scenarios.run(main.main, settings: ["ADMIN_NAME=admin", "ADMIN_PASSWORD=admin password"], scene)
}

fn send_login(path: Str, name: Str) -> Reply {
  anonymous().post(path, "name={name}&password={name}+password", :form)
}

pub fn log_in(name: Str) -> TestClient { as_user(name).with_login(send_login("/login", name)) }

// Returns the new member's client and id.
pub fn join(name: Str) -> (TestClient, Text) {
  reply = send_login("/join", name)
  (as_user(name).with_login(reply), reply.text_at("id"))
}

pub fn hire(admin: TestClient, name: Str, appointment: Str) -> (TestClient, Text) {
  (client, id) = join(name)
  expect admin.put("/staff/{id}", appointment).status() == 200
  (client, id)
}

// The status and the error code, as in "403 no_job".
pub fn refusal(reply: Reply) -> Text { "{reply.status()} {reply.text_at("error")}" }
