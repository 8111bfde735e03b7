// What the scenario tests share. They run the real server on a simulated network, disk and clock.
import json
import server/scenarios { Reply, TestClient, anonymous, as_user, becomes_true }
import ./main

pub fn with_server(scenario: fn()) {
  scenarios.run(main.main, settings: ["SEARCH_EFFORT=1"], scenario)
}

pub fn sign_up(name: Str) -> TestClient {
  as_user(name).with_login(anonymous().post("/join", "name={name}&password={name}+password", :form))
}

pub fn log_in(name: Str) -> TestClient {
  as_user(name)
    .with_login(anonymous().post("/login", "name={name}&password={name}+password", :form))
}

pub fn ask_for_design(
  lab: TestClient,
  tubes: Int,
  max_positives: Int,
  max_pool_size: Int,
) -> Reply {
  needs = json.object()
    .put("name", "{lab.name}'s screen")
    .put("tubes", tubes)
    .put("max_positives", max_positives)
    .put("max_pool_size", max_pool_size)
  lab.post("/designs", needs.finish())
}

pub fn is_ready(lab: TestClient, id: Str) -> Bool {
  lab.get("/designs/{id}").text_at("status") == "ready"
}

// Asks for a design, waits until it's ready, and returns its id.
pub fn ready_design(lab: TestClient, tubes: Int, max_positives: Int, max_pool_size: Int) -> Text {
  id = ask_for_design(lab, tubes, max_positives, max_pool_size).text_at("id")
  expect becomes_true(1m, () => is_ready(lab, id))
  id
}
