// Helpers for the tests that run the real server on a simulated network, disk and clock. A scene
// begins on 2027-03-01, just after 09:00 UTC.
import json
import server/scenarios { Reply, TestClient, anonymous, as_user }
import ./main

pub fn with_server(scene: fn()) {
  scenarios.run(main.main, settings: ["MANAGER_NAME=mia", "MANAGER_PASSWORD=mia password"], scene)
}

pub fn signed_in(name: Str) -> TestClient {
  as_user(name)
    .with_login(anonymous().post("/login", "name={name}&password={name}+password", :form))
}

pub fn hire(manager: TestClient, name: Str, role: Str) -> Reply {
  body = json.object().put("name", name).put("password", "{name} password").put("role", role)
  manager.post("/crew", body.finish())
}
