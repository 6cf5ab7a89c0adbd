// Tests that find every route by themselves. Each feature's own scenes are beside its routes.
import json
import server/access_test { Customer }
import server/request_search
import server/scenarios
import ./scenes { housemate, log_in, steward, with_server }

fn set_up_member(name: Str) -> Customer {
  (member, spare, sam) = (housemate(name), log_in(name), steward())
  _ = sam.post("/members/{scenes.id_of(sam, "sam")}/make-steward", "")
  for place in ["away", "home", "away"] {
    _ = scenes.set_days(member, name, place, "2027-03-02", "2027-03-04")
  }

  chore = json.object()
    .put("name", name)
    .put("effort", 1)
    .put("every_days", 1)
    .put("first_day", "2027-03-01")
  _ = sam.post("/chores", chore.finish())
  scenes.pass(0s)
  job = scenes.job_for(member, name)
  _ = scenes.act(sam, job, "claim")
  _ = scenes.offer(sam, job, name)
  for action in ["accept", "drop", "claim", "done"] { _ = scenes.act(member, job, action) }
  _ = scenes.act(sam, job, "send-back")
  _ = scenes.act(member, job, "done")
  _ = scenes.act(sam, job, "confirm")

  gone = housemate("former_{name}")
  _ = sam.post("/members/{scenes.id_of(sam, "former_{name}")}/move-out", "")

  Customer {
    people: [member],
    staff: [sam],
    staff_only: [
      "/invitations",
      "/pool",
      "/balances",
      "/months/:month/close",
      "POST PATCH DELETE /chores/*",
      "/members/:id/move-out",
    ],
    refused: [(gone, "/* except /login /join /healthz")],
    leavers: [(spare, spare.new_request("POST", "/logout", ""))],
  }
}

// Housemates share the house's rows, so this is about strangers and the steward's routes.
test "each route admits only those that it's for" with scenarios {
  set_time_limit(5m)

  // A new steward would change who the staff are in the middle of this test, so residents.tests
  // checks who may appoint one.
  access_test.run(with_server, set_up_member, [
    :shared("/*"),
    :untested("/members/:id/make-steward"),
  ])
}

test "no sequence of requests breaks a rule" (seed: request_search.Seed) with scenarios {
  set_time_limit(5m)
  request_search.run(with_server, seed, set_up_member)
}

// It's still February 28 there, so the house opens in February.
const far_west = "Pacific/Honolulu"

// This leaves the house's date back in a closed month, which is where a route could spoil it.
fn set_up_and_close(name: Str) -> Customer {
  scenarios.start(["TIME_ZONE=UTC"])
  customer = set_up_member(name)
  _ = scenes.close("2027-02")
  scenarios.start(["TIME_ZONE={far_west}"])
  customer
}

fn with_server_far_west(scene: fn()) { scenes.with_server_in(far_west, scene) }

test "no sequence of requests breaks a rule once a month is closed" (seed: request_search.Seed)
    with scenarios {
  set_time_limit(5m)
  request_search.run(with_server_far_west, seed, set_up_and_close)
}
