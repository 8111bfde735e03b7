// What the scenario tests share. They run the real server on a simulated network, disk and clock.
import json
import server/scenarios { Reply, TestClient, anonymous, as_user }
import ./main

pub fn with_server(scenario: fn()) { scenarios.run(main.main, scenario) }

pub fn sign_up(name: Str) -> TestClient {
  as_user(name).with_login(anonymous().post("/join", "name={name}&password={name}+password", :form))
}

pub fn log_in(name: Str) -> TestClient {
  as_user(name)
    .with_login(anonymous().post("/login", "name={name}&password={name}+password", :form))
}

pub fn ask_for_design(
  lab: TestClient,
  tubes: Int,
  max_positives: Int,
  max_pool_size: Int,
) -> Reply {
  needs = json.object()
    .put("name", "{lab.name}'s screen")
    .put("tubes", tubes)
    .put("max_positives", max_positives)
    .put("max_pool_size", max_pool_size)
  lab.post("/designs", needs.finish())
}
