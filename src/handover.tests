// Handing a job over to a housemate. Figures are for Sam, Ann and Bo, in that order.
import json { Json }
import tasks
import server/scenarios { TestClient, kill, start }
import ./scenes {
  act, column, id_of, log_in, offer, pass, refusal, steward, with_day_old_drains, with_new_chores,
}

data Shown is Json {
  reward: Int,
  worker: Text?,
  offered_to: Text?,
  finish_by: Moment?,
  held_because: Text?,
}

fn shown(job: Str) -> Shown {
  json.try_decode<Shown>(steward().get("/jobs/{job}").body) else panic("that's not a job")
}

fn id(name: Str) -> Text { id_of(steward(), name) }

const not_offered = (409, "not_offered")

// When the job has to be finished, to the minute.
fn due(job: Str) -> Text {
  steward().get("/jobs/{job}").text_at("finish_by").first_bytes(16)
}

// Returns the reward that the job is accepted at.
fn hand_over(job: Str, holder: Str, housemate: Str) -> Int {
  expect offer(log_in(holder), job, housemate).status() == 200
  act(log_in(housemate), job, "accept").int_at("reward")
}

// Ann has claimed the Drains for 1,800, at 09:00 on March 2. The scene is given the job's id.
fn with_anns_drains(scene: fn(Text, TestClient, TestClient, TestClient)) {
  with_day_old_drains(() => {
    (sam, ann, bo) = (steward(), log_in("ann"), log_in("bo"))
    job = scenes.job_for(ann, "Drains")
    expect act(ann, job, "claim").int_at("reward") == 1800
    scene(job, sam, ann, bo)
  })
}

test "a job that's on offer stays its holder's, and shows who it's offered to" with scenarios {
  with_anns_drains((job, sam, ann, _) => {
    claimed = shown(job)
    expect offer(ann, job, "bo").text_at("offered_to") == id("bo")
    expect shown(job) == Shown { ..claimed, offered_to: id("bo") }
    for list in ["/board", "/jobs"] {
      expect sam.get(list).text_at("jobs.0.worker") == id("ann")
      expect sam.get(list).text_at("jobs.0.offered_to") == id("bo")
    }

    expect column("2027-03", "pending") == [0, 1800, 0]
  })
}

test "whoever accepts steps into the holder's place, and is paid" with scenarios {
  with_anns_drains((job, _, ann, bo) => {
    claimed = shown(job)
    expect offer(ann, job, "bo").status() == 200
    pass(6h)
    expect act(bo, job, "accept").body == bo.get("/jobs/{job}").body
    expect shown(job) == Shown { ..claimed, worker: id("bo"), held_because: "handed_over" }
    expect column("2027-03", "pending") == [0, 0, 1800]
    expect act(ann, job, "done").status() == 403

    expect act(bo, job, "done").status() == 200 and act(ann, job, "confirm").status() == 200
    expect column("2027-03", "standing") == [-600, -600, 1200]
  })
}

test "a job can be offered on, even to someone away, and the offer survives a crash"
    with scenarios {
  with_anns_drains((job, sam, _, bo) => {
    scenes.mark_away(["sam"], "2027-03-02", "2027-03-02")
    expect hand_over(job, "ann", "bo") == 1800 and offer(bo, job, "sam").status() == 200
    kill()
    start([])
    expect act(sam, job, "accept").int_at("reward") == 1800 and due(job) == "2027-03-03T09:00"
    expect refusal(act(sam, job, "accept")) == not_offered
  })
}

test "offering and accepting are refused in order, and that changes nothing" with scenarios {
  with_day_old_drains(() => {
    (ann, bo, job) = (log_in("ann"), log_in("bo"), scenes.job_for(steward(), "Drains"))
    _ = scenes.housemate("cy")
    scenes.move_out("cy")
    expect offer(ann, "unknown", "cy").status() == 404
    expect act(ann, "unknown", "accept").status() == 404
    expect refusal(act(ann, job, "accept")) == not_offered
    for name in ["bo", "cy"] { expect refusal(offer(ann, job, name)) == (409, "not_held") }

    expect act(ann, job, "claim").status() == 200
    for name in ["sam", "bo", "cy"] { expect refusal(offer(bo, job, name)) == (403, "not_yours") }
    expect refusal(act(bo, job, "accept")) == not_offered

    offered = offer(ann, job, "bo")
    expect refusal(bo.post("/jobs/{job}/offer", `{}`)) == (403, "not_yours")
    for name in ["ann", "cy"] { expect offer(ann, job, name).status() == 400 }
    expect ann.post("/jobs/{job}/offer", `{"to":"unknown"}`).status() == 400
    for body in ["", "[]", `{"to":`, `{"to":7}`, `{"too":"bo"}`] {
      for target in [job, "unknown"] {
        expect ann.post("/jobs/{target}/offer", body).status() == 400
      }
    }

    for other in [steward(), ann] { expect refusal(act(other, job, "accept")) == not_offered }
    expect ann.get("/jobs/{job}").body == offered.body and shown(job).offered_to == id("bo")
  })
}

test "an offer can be replaced or withdrawn, and ends if the housemate moves out" with scenarios {
  with_anns_drains((job, sam, ann, bo) => {
    claimed = shown(job)
    for withdrawal in [`{}`, `{"to":null}`] {
      for name in ["bo", "sam"] {
        expect offer(ann, job, name).text_at("offered_to") == id(name)
      }

      expect refusal(act(bo, job, "accept")) == not_offered
      expect ann.post("/jobs/{job}/offer", withdrawal).status() == 200
      expect refusal(act(sam, job, "accept")) == not_offered
      expect shown(job) == claimed
    }

    _ = scenes.housemate("cy")
    expect offer(ann, job, "bo").status() == 200
    scenes.move_out("cy")
    expect shown(job).offered_to == id("bo")
    scenes.move_out("bo")
    expect shown(job) == claimed and not ann.get("/board").contains("offered_to")
  })
}

test "an offer ends when its holder reports or loses the job" with scenarios {
  ending = each("done", "drop", "out of time", "moved out")
  with_anns_drains((job, _, ann, bo) => {
    expect offer(ann, job, "bo").status() == 200
    match ending {
      "out of time" => pass(24h)
      "moved out" => scenes.move_out("ann")
      else => expect act(ann, job, ending).status() == 200
    }

    expect shown(job).offered_to is none and refusal(act(bo, job, "accept")) == not_offered
    if ending == "drop" { expect not act(ann, job, "claim").contains("offered_to") }
  })
}

test "a job that's sent back has to be offered afresh" with scenarios {
  with_anns_drains((job, sam, ann, bo) => {
    expect offer(ann, job, "bo").status() == 200 and act(ann, job, "done").status() == 200
    pass(1h)
    expect act(sam, job, "send-back").status() == 200
    expect shown(job).offered_to is none and refusal(act(bo, job, "accept")) == not_offered
    expect hand_over(job, "ann", "bo") == 1800 and due(job) == "2027-03-03T10:00"
  })
}

test "accepting a job doesn't count as being assigned it" with scenarios {
  with_day_old_drains(() => {
    job = scenes.job_for(steward(), "Drains")
    pass(24h)
    expect shown(job).worker == id("sam") and hand_over(job, "sam", "ann") == 2700
    expect act(log_in("ann"), job, "drop").status() == 200
    pass(0s)
    expect shown(job).worker == id("ann") and shown(job).held_because == "assigned"
  })
}

test "handing a job over buys no time, and doesn't raise its reward" with scenarios {
  with_new_chores(["Drains"], (sam, ann, bo) => {
    job = scenes.job_for(ann, "Drains")
    expect act(ann, job, "claim").int_at("reward") == 900 and offer(ann, job, "bo").status() == 200
    pass(23h)
    expect act(bo, job, "accept").status() == 200
    pass(1h)
    expect shown(job).worker is none and act(sam, job, "claim").int_at("reward") == 900
  })
}

test "anyone who has had the job before gets it back at their first reward" with scenarios {
  (worker, reward, earned) = each(("ann", 900, [0, 900, 0]), ("bo", 1800, [0, 0, 1800]))
  with_new_chores(["Drains"], (sam, ann, bo) => {
    job = scenes.job_for(ann, "Drains")
    for action in ["claim", "drop"] { expect act(ann, job, action).int_at("reward") == 900 }
    pass(24h)
    expect act(bo, job, "claim").int_at("reward") == 1800
    expect hand_over(job, "bo", "ann") == 900
    if worker == "bo" { expect hand_over(job, "ann", "bo") == 1800 }
    expect act(log_in(worker), job, "done").status() == 200
    expect act(sam, job, "confirm").int_at("reward") == reward
    expect column("2027-03", "earned") == earned
  })
}

test "dropping a job that was handed over earns neither of its holders more" with scenarios {
  with_anns_drains((job, sam, ann, bo) => {
    expect hand_over(job, "ann", "bo") == 1800 and act(bo, job, "drop").status() == 200
    pass(12h)
    expect [sam, ann, bo].map(member => member.get("/jobs/{job}").int_at("reward"))
      == [2250, 1800, 1800]
  })
}

test "an offer shows everyone what the housemate would get by accepting it" with scenarios {
  with_new_chores(["Drains"], (sam, ann, bo) => {
    job = scenes.job_for(ann, "Drains")
    for action in ["claim", "drop"] { expect act(ann, job, action).status() == 200 }
    pass(24h)
    expect act(bo, job, "claim").int_at("reward") == 1800
    expect offer(bo, job, "ann").int_at("offered_reward") == 900
    for viewer in [sam, ann, bo] {
      for (path, at) in [("/board", "jobs.0."), ("/jobs", "jobs.0."), ("/jobs/{job}", "")] {
        reply = viewer.get(path)
        expect (reply.int_at("{at}reward"), reply.int_at("{at}offered_reward")) == (1800, 900)
      }
    }

    expect offer(bo, job, "sam").int_at("offered_reward") == 1800
    withdrawn = bo.post("/jobs/{job}/offer", `{}`)
    expect withdrawn.status() == 200 and not withdrawn.contains("offered_reward")
    expect hand_over(job, "bo", "ann") == 900
    expect not ann.get("/jobs/{job}").contains("offered_reward")
  })
}

test "when accepting races with the holder's change of mind, just one succeeds" with scenarios {
  (action, body) = each(("offer", `{}`), ("drop", ""), ("done", ""))
  with_anns_drains((job, _, ann, bo) => {
    expect offer(ann, job, "bo").status() == 200
    replies = simulate(only: [], () => tasks.map_index(2, i => {
      if i == 0 { ann.post("/jobs/{job}/{action}", body) } else { act(bo, job, "accept") }
    }))

    statuses = replies.map(reply => reply.status())
    expect statuses == if shown(job).worker == id("bo") { [403, 200] } else { [200, 409] }
  })
}
