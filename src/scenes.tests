// Steps that the scenes share. A scene runs the real server on a simulated network, disk and clock,
// and starts on Monday 2027-03-01, just after 09:00 UTC.
import json
import server/scenarios { Reply, TestClient, anonymous, as_user }
import ./main

pub fn with_server(scene: fn()) {
  scenarios.run(main.main, settings: ["STEWARD_NAME=sam", "STEWARD_PASSWORD=sam password"], scene)
}

pub fn log_in(name: Str) -> TestClient {
  as_user(name)
    .with_login(anonymous().post("/login", "name={name}&password={name}+password", :form))
}

pub fn steward() -> TestClient { log_in("sam") }

pub fn invite(by: TestClient) -> Text { by.post("/invitations", "").text_at("invitation") }

pub fn join(name: Str, code: Str) -> Reply {
  form = json.object().put("name", name).put("password", "{name} password").put("invitation", code)
  anonymous().post("/join", form.finish())
}

pub fn housemate(name: Str) -> TestClient {
  as_user(name).with_login(join(name, invite(steward())))
}
