// Figures are for Sam, Ann and Bo, in that order. Each scene begins on March 2.
import json
import tasks
import server/scenarios { day, power_loss, start }
import ./scenes {
  act, close, column, housemate, log_in, mark_away, pass, refusal, set_days, set_pool, steward,
  with_drains_done,
}

fn is_closed(month: Str) -> Bool {
  closed = steward().get("/balances?month={month}").json_at("closed")
  expect closed == "true" or closed == "false"
  expect log_in("ann").get("/me/balance?month={month}").json_at("closed") == closed
  closed == "true"
}

test "the steward closes months in order, once they're over and their work is judged"
    with scenarios {
  scenes.with_day_old_drains(() => {
    job = scenes.report(log_in("ann"), "Drains")
    pass(day * 29)
    expect log_in("ann").post("/months/2027-03/close", "").status() == 403
    expect refusal(close("2027-03")) == (409, "month_not_over")
    expect refusal(close("9999-12")) == (409, "month_not_over")
    expect close("2027-02").status() == 404

    pass(day * 31)
    expect refusal(close("2027-04")) == (409, "earlier_month_open")
    refused = close("2027-03")
    expect refusal(refused) == (409, "unconfirmed_work")
      and refused.text_at("message").ends_with(" 1")
    expect act(log_in("bo"), job, "confirm").status() == 200
    expect not is_closed("2027-03")

    open = steward().get("/balances?month=2027-03")
    closed = close("2027-03")
    expect closed.json_at("closed") == "true" and is_closed("2027-03") and not is_closed("2027-04")
    expect closed.json_at("balances") == open.json_at("balances")
    expect closed.body == steward().get("/balances?month=2027-03").body
    expect column("2027-03", "carried_forward") == [-600, 1200, -600]
    expect refusal(close("2027-03")) == (409, "already_closed")
    expect close("2027-04").status() == 200
    expect column("9999-12", "brought_forward") == [-600, 1200, -600]
  })
}

test "a month ends at the house's midnight" with scenarios {
  scenes.with_server_in("America/New_York", () => {
    pass(day * 30 + 18h + 59m)
    expect refusal(close("2027-03")) == (409, "month_not_over")
    pass(1m)
    expect close("2027-03").status() == 200
  })
}

test "a closing with a malformed month or body is refused before anything else" with scenarios {
  scenes.with_server(() => {
    for month in ["March", "2027-3", "2027-13", "2027-03-01"] {
      expect close(month).status() == 400
    }

    for body in ["\{", "[]", `{"clear":"bo"}`, `{"clear":[1]}`, `{"claer":[]}`] {
      expect steward().post("/months/2027-02/close", body).status() == 400
    }

    for body in ["\{}", `{"clear":[]}`, `{"clear":["nobody"]}`] {
      expect steward().post("/months/2027-02/close", body).status() == 404
    }
  })
}

test "a cleared member carries 0, and the others take on their standing" with scenarios {
  (names, carried) = each<(List<Str>, List<Int>)>(
    (["bo"], [-900, 900, 0]),
    (["bo", "bo"], [-900, 900, 0]),
    (["sam", "ann", "bo"], [0, 0, 0]),
  )
  with_drains_done(() => {
    pass(day * 30)
    expect close("2027-03", names).status() == 200
    expect column("2027-03", "standing") == [-600, 1200, -600]
    expect column("2027-03", "carried_forward") == carried
    expect column("2027-04", "brought_forward") == carried
  })
}

test "only someone in the month's balances can be cleared" with scenarios {
  with_drains_done(() => {
    pass(day * 30)
    _ = housemate("cy")
    expect close("2027-03", ["bo", "cy"]).status() == 400
    expect not is_closed("2027-03")
    expect column("2027-03", "carried_forward") == [-600, 1200, -600]
  })
}

test "if those who stay were all away, they take equal parts of a cleared member's standing"
    with scenarios {
  with_drains_done(() => {
    mark_away(["sam", "ann"], "2027-03-01", "2027-03-31")
    expect column("2027-03", "standing") == [0, 1800, -1800]
    pass(day * 30)
    expect close("2027-03", ["bo"]).status() == 200
    expect column("2027-03", "carried_forward") == [-900, 900, 0]
  })
}

test "a month's days can be corrected until it's closed, and then nothing changes it"
    with scenarios {
  with_drains_done(() => {
    pass(day * 30)
    sam = steward()
    mark_away(["bo"], "2027-03-30", "2027-03-31")
    expect column("2027-03", "standing") == [-613, 1187, -574]
    expect column("2027-04", "brought_forward") == [-613, 1187, -574]

    closed = close("2027-03")
    expect refusal(set_days(sam, "bo", "away", "2027-03-29", "2027-04-02")) == (409, "month_closed")
    expect refusal(set_days(sam, "bo", "away", "2027-02-28", "2027-04-01")) == (409, "month_closed")
    expect column("2027-04", "days_at_home") == [30, 30, 30]
    expect refusal(set_days(sam, "bo", "home", "2027-03-30", "2027-03-30")) == (409, "month_closed")

    set_pool(500)
    scenes.move_out("bo")
    power_loss()
    start([])
    expect sam.get("/balances?month=2027-03").body == closed.body
  })
}

test "whatever fails while a month is closed twice and corrected, it has one set of figures"
    with scenarios {
  with_drains_done(() => {
    pass(day * 30)
    (sam, bo) = (steward(), scenes.id_of(steward(), "bo"))
    requests: List<(Text, Text)> = [
      ("/months/2027-03/close", ""),
      ("/months/2027-03/close", json.object().put("clear", [bo]).finish()),
      ("/members/{bo}/away", `{"first_day":"2027-03-30","last_day":"2027-03-31"}`),
    ]
    replies = simulate(() => tasks.map_index(3, at => sam.post(requests[at].0, requests[at].1)))

    march = sam.get("/balances?month=2027-03")
    closings = replies.filter(reply => reply.end is :status(200))
    expect closings.size <= 1 and closings.all(reply => reply.body == march.body)

    days_away = sam.get("/members/{bo}/away?month=2027-03").int_at("days.size")
    expect march.int_at("balances.2.days_at_home") == 31 - days_away
    if replies[2].end is :status(204) { expect days_away == 2 }
    expect column("2027-04", "brought_forward") == column("2027-03", "carried_forward")
  })
}

fn moved(name: Str, way: Str) -> Text {
  listed = log_in("ann").get("/members")
  listed.text_at("{scenes.path_to(listed, "members", name)}.moved_{way}")
}

test "if the date goes back past a closing, what's done counts from the day after it"
    with scenarios {
  setback = each("time zone", "clock, to before the house opened")
  with_drains_done(() => {
    pass(day * 29 + 15h + 30m)
    job = scenes.job_for(steward(), "Drains")
    reward = act(log_in("bo"), job, "claim").int_at("reward")
    march = close("2027-03").body
    if setback == "time zone" { start(["TIME_ZONE=America/New_York"]) } else { pass(day * -40) }

    (sam, ann, bo) = (steward(), log_in("ann"), log_in("bo"))
    expect sam.get("/balances").text_at("month") < "2027-04"
    expect refusal(close("2027-03")) == (409, "already_closed")
    expect refusal(set_days(bo, "bo", "away", "2027-03-31", "2027-03-31")) == (409, "month_closed")
    expect column("2027-04", "pending") == [0, 0, reward]

    for step in 0..5 {
      expect sam.get("/balances?month=2027-03").body == march
      match step {
        0 => expect act(bo, job, "done").text_at("done_on") == "2027-04-01"
        1 => expect act(ann, job, "confirm").status() == 200
        2 => set_pool(500)
        3 => _ = housemate("cy")
        else => scenes.move_out("bo")
      }
    }

    expect sam.get("/balances?month=2027-03").body == march
    expect moved("cy", "in") == "2027-04-01" and moved("bo", "out") == "2027-04-01"
    april = sam.get("/balances?month=2027-04")
    expect april.int_at("pool") == 500 and april.int_at("balances.size") == 4
    for (name, brought, earned) in [
      ("sam", -600, 0),
      ("ann", 1200, 0),
      ("bo", -600, reward),
      ("cy", 0, 0),
    ] {
      row = scenes.path_to(april, "balances", name)
      expect (april.int_at("{row}.brought_forward"), april.int_at("{row}.earned"))
        == (brought, earned)
    }

    start(["STEWARD_NAME=tess", "STEWARD_PASSWORD=tess password"])
    expect moved("tess", "in") == "2027-04-01"
  })
}
