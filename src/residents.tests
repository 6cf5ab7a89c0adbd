import server/scenarios { anonymous, day, kill, start }
import ./main
import ./scenes { act, housemate, id_of, pass, path_to, post_drains, steward, with_server }

test "the steward is the first member, and is added only once" with scenarios {
  with_server(() => {
    kill()
    start([])
    listed = steward().get("/members")
    expect listed.int_at("members.size") == 1
    expect listed.text_at("members.0.name") == "sam"
    expect listed.text_at("members.0.moved_in") == "2027-03-01"
    expect anonymous().get("/members").status() == 401
  })
}

test "someone who moves out is locked out, and owes only for the days before" with scenarios {
  with_server(() => {
    (sam, ann) = (steward(), housemate("ann"))
    pass(day * 9)
    leave = "/members/{id_of(sam, "ann")}/move-out"
    expect sam.post(leave, "").status() == 204
    expect ann.get("/board").status() == 401
    expect anonymous().post("/login", "name=ann&password=ann+password", :form).status() == 403
    expect sam.post(leave, "").status() == 409

    march = sam.get("/balances")
    expect march.int_at("{path_to(march, "balances", "ann")}.share") == 10_000 * 9 / 40
    expect sam.get("/balances?month=2027-04").int_at("balances.size") == 1
  })
}

test "a leaver's job goes back on the board, unless it's done and gets confirmed" with scenarios {
  verdict = each("none", "send-back", "confirm")
  with_server(() => {
    (sam, ann, job) = (steward(), housemate("ann"), post_drains())
    expect act(ann, job, "claim").status() == 200
    if verdict != "none" { expect act(ann, job, "done").status() == 200 }
    scenes.move_out("ann")
    if verdict != "none" { expect act(sam, job, verdict).status() == 200 }

    expected = if verdict == "confirm" { "confirmed" } else { "open" }
    expect sam.get("/jobs/{job}").text_at("status") == expected
  })
}

test "only a signed-in steward can hand the office over" with scenarios {
  with_server(() => {
    (sam, logged_out, ann) = (steward(), steward(), housemate("ann"))
    expect logged_out.post("/logout", "").status() == 204
    promote = "/members/{id_of(sam, "ann")}/make-steward"
    expect ann.post(promote, "").status() == 403
    expect logged_out.post(promote, "").status() == 401
    expect anonymous().post(promote, "").status() == 401
    expect ann.get("/balances").status() == 403 and sam.get("/balances").status() == 200
  })
}

test "the steward hands over before leaving, and their invitations end" with scenarios {
  with_server(() => {
    (sam, ann) = (steward(), housemate("ann"))
    (code, leave) = (scenes.invite(sam), "/members/{id_of(sam, "sam")}/move-out")
    expect sam.post(leave, "").status() == 403

    expect sam.post("/members/{id_of(sam, "ann")}/make-steward", "").status() == 204
    kill()
    start([])
    expect sam.get("/balances").status() == 403
    expect scenes.join("bo", code).status() == 403
    expect ann.post(leave, "").status() == 204
  })
}

test "a lost steward is replaced by starting the server with a new one" with scenarios {
  with_server(() => {
    sam = steward()
    code = scenes.invite(sam)
    kill()
    start(["STEWARD_NAME=tess", "STEWARD_PASSWORD=tess password"])
    tess = scenes.log_in("tess")
    expect sam.post("/members/{id_of(tess, "sam")}/make-steward", "").status() == 403
    expect scenes.join("bo", code).status() == 403
    expect tess.post("/members/{id_of(tess, "sam")}/move-out", "").status() == 204
  })
}

type Succession = handover_to_ann | new_name_at_start | members_name_at_start | plain_restart

test "the last one appointed is the only steward, and only their invitations work" with scenarios {
  steps = [each(Succession.all), each(Succession.all)]
  with_server(() => {
    var clients = Map.of(["ann", "bo"], name => (Text(name), housemate(name)))
    clients["sam"] = steward()
    var in_office: Text = "sam"
    for at, step in steps {
      outgoing = scenes.log_in(in_office)
      code = scenes.invite(outgoing)
      match step {
        :handover_to_ann => {
          expect outgoing.post("/members/{id_of(outgoing, "ann")}/make-steward", "").status() == 204
          in_office = "ann"
        }
        :new_name_at_start => {
          in_office = "steward{at}"
          start(["STEWARD_NAME={in_office}", "STEWARD_PASSWORD={in_office} password"])
          clients[in_office] = scenes.log_in(in_office)
        }
        :members_name_at_start => start(["STEWARD_NAME=bo", "STEWARD_PASSWORD=bo password"])
        :plain_restart => start([])
      }

      for name, client in clients {
        expect client.get("/balances").status() == if name == in_office { 200 } else { 403 }
      }

      is_appointment = step is :handover_to_ann | :new_name_at_start
      expect scenes.join("guest{at}", code).status() == if is_appointment { 403 } else { 201 }
    }
  })
}

test "a new house won't start without a steward" with scenarios {
  scenarios.run(main.main, autostart: false, () => {
    expect scenarios.start_command("").wait_for_exit(10s) == 2
  })
}

test "a leaver's work shows in the balances, even with no day here that month" with scenarios {
  // Bo leaves on the day that he joins, or on the 1st of the next month.
  (days_later, month) = each((0, "2027-03"), (31, "2027-04"))
  with_server(() => {
    (_, job) = (housemate("bo"), post_drains())
    expect act(scenes.log_in("bo"), job, "claim").status() == 200
    expect act(scenes.log_in("bo"), job, "done").status() == 200
    pass(day * days_later)
    (sam, bo) = (steward(), scenes.log_in("bo"))
    expect act(sam, job, "send-back").status() == 200
    expect act(bo, job, "done").status() == 200
    scenes.move_out("bo")

    for (earned, pending) in [(0, 100), (100, 0)] {
      if earned > 0 { expect act(sam, job, "confirm").status() == 200 }
      statement = sam.get("/balances?month={month}")
      row = path_to(statement, "balances", "bo")
      expect statement.int_at("{row}.earned") == earned
      expect statement.int_at("{row}.pending") == pending
      expect statement.int_at("{row}.share") == 0
    }

    expect sam.get("/balances?month=2027-05").int_at("balances.size") == 1
  })
}

test "a steward who appoints themselves stays in office, and their invitations end" with scenarios {
  scenes.with_new_chores(["Drains"], (sam, _, _) => {
    code = scenes.invite(sam)
    expect sam.post("/members/{id_of(sam, "sam")}/make-steward", "").status() == 204
    expect sam.get("/members").json_at("members.0.is_steward") == "true"
    expect scenes.refusal(scenes.join("dee", code)) == (403, "bad_invitation")
  })
}
