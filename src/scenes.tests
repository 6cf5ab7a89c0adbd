// Steps that the scenes share. A scene runs the real server on a simulated network, disk and clock,
// and starts on Monday 2027-03-01, just after 09:00 UTC.
import json { Json }
import server/scenarios { Reply, TestClient, anonymous, as_user, move_clock, start, wait }
import ./main

pub fn with_server(scene: fn()) {
  scenarios.run(main.main, settings: ["STEWARD_NAME=sam", "STEWARD_PASSWORD=sam password"], scene)
}

pub fn with_server_in(zone: Str, scene: fn()) {
  scenarios.run(
    main.main,
    settings: ["STEWARD_NAME=sam", "STEWARD_PASSWORD=sam password", "TIME_ZONE={zone}"],
    scene,
  )
}

// Starts today's server on what an earlier version saved, this long after 09:00 UTC on March 1.
pub fn with_old_house(journal: [u8], later: Duration, zone: Str = "UTC", scene: fn()) {
  scenarios.run(main.main, autostart: false, files: [("data/state.1", journal)], () => {
    move_clock(later)
    start(["TIME_ZONE={zone}"])
    pass(0s)
    scene()
  })
}

pub fn log_in(name: Str) -> TestClient {
  as_user(name)
    .with_login(anonymous().post("/login", "name={name}&password={name}+password", :form))
}

pub fn steward() -> TestClient { log_in("sam") }

pub fn invite(by: TestClient) -> Text { by.post("/invitations", "").text_at("invitation") }

pub fn join(name: Str, code: Str) -> Reply {
  form = json.object().put("name", name).put("password", "{name} password").put("invitation", code)
  anonymous().post("/join", form.finish())
}

pub fn housemate(name: Str) -> TestClient {
  as_user(name).with_login(join(name, invite(steward())))
}

// The path in a reply to the item of `list` that has this name, such as "members.2".
pub fn path_to(reply: Reply, list: Str, name: Str) -> Text {
  for at in 0..reply.int_at("{list}.size") {
    if reply.text_at("{list}.{at}.name") == name { return "{list}.{at}" }
  }

  panic("nothing in the list has that name")
}

pub fn id_of(asker: TestClient, name: Str) -> Text {
  listed = asker.get("/members")
  listed.text_at("{path_to(listed, "members", name)}.id")
}

// `place` is "away" or "home".
pub fn set_days(by: TestClient, name: Str, place: Str, first_day: Str, last_day: Str) -> Reply {
  stay = json.object().put("first_day", first_day).put("last_day", last_day)
  by.post("/members/{id_of(by, name)}/{place}", stay.finish())
}

pub fn mark_away(names: [Str], first_day: Str, last_day: Str) {
  for name in names {
    expect set_days(steward(), name, "away", first_day, last_day).status() == 204
  }
}

pub fn move_out(name: Str) {
  expect steward().post("/members/{id_of(steward(), name)}/move-out", "").status() == 204
}

// The steward closes a month, and clears these members.
pub fn close(month: Str, names: [Str] = []) -> Reply {
  sam = steward()
  body = json.object().put("clear", names.map(name => id_of(sam, name))).finish()
  sam.post("/months/{month}/close", if names.is_empty() { "" } else { body })
}

// Moves the clock on, and gives the server a moment to do what has come due.
pub fn pass(time: Duration) {
  move_clock(time)
  wait(3s)
}

// This and the next two log Sam in, unless `by` is given. A simulation gets more runs if its set-up
// has fewer logins.
pub fn set_pool(points: Int, by: TestClient? = none) {
  sam = by else steward()
  expect sam.put("/pool", json.object().put("points", points).finish()).status() == 204
}

data NewChore is Json {
  name: Text,
  effort: Int,
  every_days: Int,
  first_day: Text?,
  hours_until_urgent: Int?,
  hours_to_finish: Int?,
}

// What's left out isn't sent, so it gets the server's default.
pub fn add_chore(
  name: Str,
  effort: Int,
  every_days: Int,
  first_day: Str? = none,
  hours_until_urgent: Int? = none,
  hours_to_finish: Int? = none,
  by: TestClient? = none,
) {
  new = NewChore { name, effort, every_days, first_day, hours_until_urgent, hours_to_finish }
  sam = by else steward()
  expect sam.post("/chores", json.encode(new)).status() == 201
}

// Adds a chore whose first day is March 1, and waits for its job.
pub fn add_for_today(
  name: Str,
  effort: Int,
  every_days: Int,
  hours_until_urgent: Int? = none,
  hours_to_finish: Int? = none,
  by: TestClient? = none,
) {
  add_chore(name, effort, every_days, "2027-03-01", hours_until_urgent, hours_to_finish, by)
  pass(0s)
}

pub fn chore_id(asker: TestClient, name: Str) -> Text {
  listed = asker.get("/chores")
  listed.text_at("{path_to(listed, "chores", name)}.id")
}

// `changes` is JSON. This doesn't wait for any job that they make due.
pub fn change_chore(name: Str, changes: Str) {
  sam = steward()
  expect sam.patch("/chores/{chore_id(sam, name)}", changes).status() == 200
}

pub fn remove_chore(name: Str) {
  sam = steward()
  expect sam.delete("/chores/{chore_id(sam, name)}").status() == 204
}

// Posts the month's only job, and returns its id. It starts at 100 points, and climbs by 10 an
// hour.
pub fn post_drains() -> Text {
  sam = steward()
  set_pool(100, by: sam)
  add_for_today("drains", effort: 5, every_days: 31, hours_until_urgent: 20, by: sam)
  job_for(sam, "drains")
}

pub data Listed is Json {
  id: Text,
  name: Text,
  status: Text,
  starting_reward: Int,
  reward: Int,
  worker: Text?,
}

data Board is Json { jobs: List<Listed> }

pub fn board(asker: TestClient) -> List<Listed> {
  json.try_decode<Board>(asker.get("/board").body)?.jobs else panic("that's not a board")
}

// The statuses of the jobs on the board. Each chore's go from its oldest to its newest.
pub fn statuses(asker: TestClient) -> Text { board(asker).map(job => job.status).join(" ") }

// The id of this chore's newest job on the board.
pub fn job_for(asker: TestClient, name: Str) -> Text {
  board(asker).last_where(job => job.name == name)?.id else panic("it has no job on the board")
}

pub fn act(member: TestClient, job: Str, action: Str) -> Reply {
  member.post("/jobs/{job}/{action}", "")
}

// The status of a refused request, and its error's code.
pub fn refusal(reply: Reply) -> (Int, Text) { (reply.status(), reply.text_at("error")) }

// The member offers a job to the housemate with this name.
pub fn offer(member: TestClient, job: Str, name: Str) -> Reply {
  member.post("/jobs/{job}/offer", json.object().put("to", id_of(member, name)).finish())
}

// The worker claims this chore's job and reports it. Returns its id.
pub fn report(worker: TestClient, name: Str) -> Text {
  job = job_for(worker, name)
  for action in ["claim", "done"] { expect act(worker, job, action).status() == 200 }
  job
}

// The worker does this chore's job, and the judge confirms it.
pub fn finish(worker: TestClient, judge: TestClient, name: Str) {
  expect act(judge, report(worker, name), "confirm").status() == 200
}

// Sam, Ann and Bo share a pool of 900. These chores have just been posted, all at the same effort,
// and come round again on April 1 and May 2.
pub fn with_new_chores(names: [Str], scene: fn(TestClient, TestClient, TestClient)) {
  with_server(() => {
    (sam, ann, bo) = (steward(), housemate("ann"), housemate("bo"))
    set_pool(900, by: sam)
    for name in names { add_for_today(name, effort: 5, every_days: 31) }
    scene(sam, ann, bo)
  })
}

// That house with only the Drains, a day later, when they're worth 1,800.
pub fn with_day_old_drains(scene: fn()) {
  with_new_chores(["Drains"], (_, _, _) => {
    pass(24h)
    scene()
  })
}

// The same, once Ann has done that job and Bo has confirmed it.
pub fn with_drains_done(scene: fn()) {
  with_day_old_drains(() => {
    finish(log_in("ann"), log_in("bo"), "Drains")
    scene()
  })
}

// One figure from each row of a month's balances.
pub fn column(month: Str, figure: Str) -> List<Int> {
  statement = steward().get("/balances?month={month}")
  List.filled_by(
    statement.int_at("balances.size"),
    at => statement.int_at("balances.{at}.{figure}"),
  )
}

pub fn earned_and_pending(member: TestClient) -> (Int, Int) {
  own = member.get("/me/balance")
  (own.int_at("earned"), own.int_at("pending"))
}
