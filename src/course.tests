// Helpers for the tests that run the real server on a simulated network, disk and clock.
import json
import server/scenarios { Reply, TestClient, anonymous, as_user }
import ./main

pub fn with_server(scene: fn()) {
  settings: List<Text> = ["LEADER_EMAIL=leader@example.com", "LEADER_PASSWORD=leader password"]
  scenarios.run(main.main, settings: settings, scene)
}

pub fn try_log_in(name: Str, password: Str) -> Reply {
  login = json.object().put("name", "{name}@example.com").put("password", password)
  anonymous().post("/login", login.finish())
}

pub fn log_in(name: Str) -> TestClient {
  as_user(name).with_login(try_log_in(name, "{name} password"))
}
