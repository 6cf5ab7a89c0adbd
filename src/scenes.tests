// Steps that the scenes share. A scene runs the real server on a simulated network, disk and clock,
// and starts on Monday 2027-03-01, just after 09:00 UTC.
import json
import server/scenarios { Reply, TestClient, anonymous, as_user, move_clock, wait }
import ./main

pub fn with_server(scene: fn()) {
  scenarios.run(main.main, settings: ["STEWARD_NAME=sam", "STEWARD_PASSWORD=sam password"], scene)
}

pub fn with_server_in(zone: Str, scene: fn()) {
  scenarios.run(
    main.main,
    settings: ["STEWARD_NAME=sam", "STEWARD_PASSWORD=sam password", "TIME_ZONE={zone}"],
    scene,
  )
}

pub fn log_in(name: Str) -> TestClient {
  as_user(name)
    .with_login(anonymous().post("/login", "name={name}&password={name}+password", :form))
}

pub fn steward() -> TestClient { log_in("sam") }

pub fn invite(by: TestClient) -> Text { by.post("/invitations", "").text_at("invitation") }

pub fn join(name: Str, code: Str) -> Reply {
  form = json.object().put("name", name).put("password", "{name} password").put("invitation", code)
  anonymous().post("/join", form.finish())
}

pub fn housemate(name: Str) -> TestClient {
  as_user(name).with_login(join(name, invite(steward())))
}

// The path in a reply to the item of `list` that has this name, such as "members.2".
pub fn path_to(reply: Reply, list: Str, name: Str) -> Text {
  for at in 0..reply.int_at("{list}.size") {
    if reply.text_at("{list}.{at}.name") == name { return "{list}.{at}" }
  }

  panic("nothing in the list has that name")
}

pub fn id_of(asker: TestClient, name: Str) -> Text {
  listed = asker.get("/members")
  listed.text_at("{path_to(listed, "members", name)}.id")
}

// `place` is "away" or "home".
pub fn set_days(by: TestClient, name: Str, place: Str, first_day: Str, last_day: Str) -> Reply {
  stay = json.object().put("first_day", first_day).put("last_day", last_day)
  by.post("/members/{id_of(by, name)}/{place}", stay.finish())
}

// Moves the clock on, and gives the server a moment to do what has come due.
pub fn pass(time: Duration) {
  move_clock(time)
  wait(3s)
}

// Posts the month's only job, and returns its id. It starts at 100 points, and climbs by 10 an
// hour.
pub fn post_drains() -> Text {
  sam = steward()
  expect sam.put("/pool", `{"points":100}`).status() == 204
  drains =
    `{"name":"drains","effort":5,"every_days":31,"hours_until_urgent":20,"first_day":"2027-03-01"}`
  expect sam.post("/chores", drains).status() == 201
  pass(0s)
  job_for(sam, "drains")
}

// The id of this chore's job on the board.
pub fn job_for(asker: TestClient, name: Str) -> Text {
  board = asker.get("/board")
  board.text_at("{path_to(board, "jobs", name)}.id")
}

pub fn act(member: TestClient, job: Str, action: Str) -> Reply {
  member.post("/jobs/{job}/{action}", "")
}

// The worker does this chore's job, and the judge confirms it.
pub fn finish(worker: TestClient, judge: TestClient, name: Str) {
  job = job_for(worker, name)
  for action in ["claim", "done"] { expect act(worker, job, action).status() == 200 }
  expect act(judge, job, "confirm").status() == 200
}
