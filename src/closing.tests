// Figures are for Sam, Ann and Bo, in that order. Each scene begins on March 2.
import server/scenarios { Reply, day }
import ./scenes {
  act, close, column, housemate, log_in, mark_away, pass, steward, with_drains_done,
}

fn conflict(reply: Reply) -> Text {
  expect reply.status() == 409
  reply.text_at("error")
}

fn is_closed(month: Str) -> Bool {
  closed = steward().get("/balances?month={month}").json_at("closed")
  expect closed == "true" or closed == "false"
  expect log_in("ann").get("/me/balance?month={month}").json_at("closed") == closed
  closed == "true"
}

test "the steward closes months in order, once they're over and their work is judged"
    with scenarios {
  scenes.with_three_and_drains(() => {
    job = scenes.report(log_in("ann"), "Drains")
    pass(day * 29)
    expect log_in("ann").post("/months/2027-03/close", "").status() == 403
    expect conflict(close("2027-03")) == "month_not_over"
    expect conflict(close("9999-12")) == "month_not_over"
    expect close("2027-02").status() == 404

    pass(day * 31)
    expect conflict(close("2027-04")) == "earlier_month_open"
    refused = close("2027-03")
    expect conflict(refused) == "unconfirmed_work" and refused.text_at("message").ends_with(" 1")
    expect act(log_in("bo"), job, "confirm").status() == 200
    expect not is_closed("2027-03")

    open = steward().get("/balances?month=2027-03")
    closed = close("2027-03")
    expect closed.json_at("closed") == "true" and is_closed("2027-03") and not is_closed("2027-04")
    expect closed.json_at("balances") == open.json_at("balances")
    expect closed.body == steward().get("/balances?month=2027-03").body
    expect column("2027-03", "carried_forward") == [-600, 1200, -600]
    expect conflict(close("2027-03")) == "already_closed"
    expect close("2027-04").status() == 200
    expect column("9999-12", "brought_forward") == [-600, 1200, -600]
  })
}

test "a month ends at the house's midnight" with scenarios {
  scenes.with_server_in("America/New_York", () => {
    pass(day * 30 + 18h + 59m)
    expect conflict(close("2027-03")) == "month_not_over"
    pass(1m)
    expect close("2027-03").status() == 200
  })
}

test "a malformed month or body is refused before anything else" with scenarios {
  scenes.with_server(() => {
    for month in ["March", "2027-3", "2027-13", "2027-03-01"] {
      expect close(month).status() == 400
    }

    for body in ["\{", "[]", `{"clear":"bo"}`, `{"clear":[1]}`, `{"claer":[]}`] {
      expect steward().post("/months/2027-02/close", body).status() == 400
    }

    for body in ["\{}", `{"clear":[]}`, `{"clear":["nobody"]}`] {
      expect steward().post("/months/2027-02/close", body).status() == 404
    }
  })
}

test "a cleared member carries 0, and the others take on their standing" with scenarios {
  (names, carried) = each<(List<Str>, List<Int>)>(
    (["bo"], [-900, 900, 0]),
    (["bo", "bo"], [-900, 900, 0]),
    (["sam", "ann", "bo"], [0, 0, 0]),
  )
  with_drains_done(() => {
    pass(day * 30)
    expect close("2027-03", names).status() == 200
    expect column("2027-03", "standing") == [-600, 1200, -600]
    expect column("2027-03", "carried_forward") == carried
    expect column("2027-04", "brought_forward") == carried
  })
}

test "only someone in the month's balances can be cleared" with scenarios {
  with_drains_done(() => {
    pass(day * 30)
    _ = housemate("cy")
    expect close("2027-03", ["bo", "cy"]).status() == 400
    expect not is_closed("2027-03")
    expect column("2027-03", "carried_forward") == [-600, 1200, -600]
  })
}

test "if the others were all away, they take on equal parts" with scenarios {
  with_drains_done(() => {
    mark_away(["sam", "ann"], "2027-03-01", "2027-03-31")
    expect column("2027-03", "standing") == [0, 1800, -1800]
    pass(day * 30)
    expect close("2027-03", ["bo"]).status() == 200
    expect column("2027-03", "carried_forward") == [-900, 900, 0]
  })
}
