import tasks
import server/scenarios { TestClient, day, move_clock, send_sigterm, start }
import ./scenes { act, housemate, pass, path_to, post_drains, set_days, steward, with_server }

// A member's days at home and their share, as the steward sees them.
fn owed(sam: TestClient, name: Str, month: Str) -> (Int, Int) {
  statement = sam.get("/balances?month={month}")
  row = path_to(statement, "balances", name)
  (statement.int_at("{row}.days_at_home"), statement.int_at("{row}.share"))
}

test "shares follow the days at home, counted from the day of joining" with scenarios {
  with_server(() => {
    (sam, ann) = (steward(), housemate("ann"))
    scenes.set_pool(1000)
    expect owed(sam, "ann", "2027-03") == (31, 500)

    expect set_days(ann, "ann", "away", "2027-03-21", "2027-04-30").status() == 204
    move_clock(day * 21)
    _ = housemate("bo")
    expect owed(sam, "sam", "2027-03") == (31, 508)
    expect owed(sam, "ann", "2027-03") == (20, 328)
    expect owed(sam, "bo", "2027-03") == (10, 164)
    expect owed(sam, "ann", "2027-04") == (0, 0)
    expect owed(sam, "bo", "2027-04") == (30, 500)
  })
}

test "a member sees only their own balance" with scenarios {
  with_server(() => {
    ann = housemate("ann")
    expect ann.get("/balances").status() == 403
    own = ann.get("/me/balance")
    expect own.text_at("name") == "ann" and own.int_at("share") == 5000
    expect ann.get("/me/balance?month=2027-02").status() == 404
  })
}

test "a new pool leaves earlier months as they were" with scenarios {
  with_server(() => {
    scenes.set_pool(700)
    move_clock(day * 62)
    sam = steward()
    scenes.set_pool(900)
    expect sam.put("/pool", `{"points":0}`).status() == 400
    for (month, pool) in [("2027-03", 700), ("2027-04", 700), ("2027-05", 900), ("9999-12", 900)] {
      expect sam.get("/balances?month={month}").int_at("pool") == pool
    }
  })
}

test "a month with nobody at home has nothing to share" with scenarios {
  with_server(() => {
    sam = steward()
    expect set_days(sam, "sam", "away", "2027-08-01", "2027-08-31").status() == 204
    expect owed(sam, "sam", "2027-08") == (0, 0)
    for month in ["2027-08", "0000-01"] {
      expect sam.get("/balances?month={month}").int_at("pool") == 0
    }
  })
}

test "the current month is the one in the house's time zone" with scenarios {
  with_server(() => {
    send_sigterm()
    start(["TIME_ZONE=Pacific/Honolulu"])
    expect steward().get("/balances").text_at("month") == "2027-02"
  })
}

fn earned_pending_and_balance(member: TestClient, month: Str) -> (Int, Int, Int) {
  own = member.get("/me/balance?month={month}")
  (own.int_at("earned"), own.int_at("pending"), own.int_at("balance"))
}

test "a reward is pending until it's confirmed, and counts in the month of the work"
    with scenarios {
  with_server(() => {
    (ann, job) = (housemate("ann"), post_drains())
    pass(3h)
    for action in ["claim", "done"] {
      expect act(ann, job, action).status() == 200
      expect earned_pending_and_balance(ann, "2027-03") == (0, 130, -50)
    }

    pass(day * 35)
    in_april = scenes.log_in("ann")
    expect earned_pending_and_balance(in_april, "2027-04") == (0, 0, -50)
    expect act(steward(), job, "confirm").status() == 200
    expect earned_pending_and_balance(in_april, "2027-03") == (130, 0, 80)
    expect earned_pending_and_balance(in_april, "2027-04") == (0, 0, -50)
  })
}

test "whatever fails while two housemates confirm a job, it's paid once" with scenarios {
  with_server(() => {
    (ann, judges, job) = (housemate("ann"), [steward(), housemate("bo")], post_drains())
    for action in ["claim", "done"] { expect act(ann, job, action).status() == 200 }
    replies = simulate(() => tasks.map_index(2, i => act(judges[i], job, "confirm")))

    acknowledged = replies.count(reply => reply.end is :status(200))
    expect acknowledged <= 1
    if acknowledged == 1 { expect earned_pending_and_balance(ann, "2027-03").0 == 100 }

    // Someone who got no reply tries again.
    _ = act(judges[0], job, "confirm")
    expect earned_pending_and_balance(ann, "2027-03").0 == 100
  })
}
