// Handing a job over to a housemate. Figures are for Sam, Ann and Bo, in that order.
import json { Json }
import server/scenarios { TestClient }
import ./scenes { act, column, id_of, log_in, offer, pass, steward, with_three_and_drains }

data Shown is Json {
  reward: Int,
  worker: Text?,
  offered_to: Text?,
  finish_by: Moment?,
  held_because: Text?,
}

fn shown(job: Str) -> Shown {
  json.try_decode<Shown>(steward().get("/jobs/{job}").body) else panic("that's not a job")
}

fn id(name: Str) -> Text { id_of(steward(), name) }

// Ann has claimed the Drains for 1,800, at 09:00 on March 2. The scene is given the job's id.
fn with_anns_drains(scene: fn(Text, TestClient, TestClient, TestClient)) {
  with_three_and_drains(() => {
    (sam, ann, bo) = (steward(), log_in("ann"), log_in("bo"))
    job = scenes.job_for(ann, "Drains")
    expect act(ann, job, "claim").int_at("reward") == 1800
    scene(job, sam, ann, bo)
  })
}

test "a job that's on offer stays its holder's, and shows who it's offered to" with scenarios {
  with_anns_drains((job, sam, ann, _) => {
    claimed = shown(job)
    expect offer(ann, job, "bo").text_at("offered_to") == id("bo")
    expect shown(job) == Shown { ..claimed, offered_to: id("bo") }
    for list in ["/board", "/jobs"] {
      expect sam.get(list).text_at("jobs.0.worker") == id("ann")
      expect sam.get(list).text_at("jobs.0.offered_to") == id("bo")
    }

    expect column("2027-03", "pending") == [0, 1800, 0]
  })
}

test "an offer is refused in the ticket's order, and that changes nothing" with scenarios {
  with_three_and_drains(() => {
    (ann, bo, job) = (log_in("ann"), log_in("bo"), scenes.job_for(steward(), "Drains"))
    _ = scenes.housemate("cy")
    scenes.move_out("cy")
    expect offer(ann, "unknown", "cy").status() == 404
    for name in ["bo", "cy"] { expect refusal(offer(ann, job, name)) == (409, "not_held") }

    expect act(ann, job, "claim").status() == 200
    for name in ["sam", "bo", "cy"] { expect refusal(offer(bo, job, name)) == (403, "not_yours") }

    offered = offer(ann, job, "bo")
    expect refusal(bo.post("/jobs/{job}/offer", `{}`)) == (403, "not_yours")
    for name in ["ann", "cy"] { expect offer(ann, job, name).status() == 400 }
    expect ann.post("/jobs/{job}/offer", `{"to":"unknown"}`).status() == 400
    for body in ["", "[]", `{"to":`, `{"to":7}`, `{"too":"bo"}`] {
      for target in [job, "unknown"] {
        expect ann.post("/jobs/{target}/offer", body).status() == 400
      }
    }

    expect ann.get("/jobs/{job}").body == offered.body and shown(job).offered_to == id("bo")
  })
}

fn refusal(reply: scenarios.Reply) -> (Int, Text) { (reply.status(), reply.text_at("error")) }

test "an offer can be replaced or withdrawn, and ends if the housemate moves out" with scenarios {
  with_anns_drains((job, _, ann, _) => {
    claimed = shown(job)
    for withdrawal in [`{}`, `{"to":null}`] {
      for name in ["bo", "sam"] {
        expect offer(ann, job, name).text_at("offered_to") == id(name)
      }

      expect ann.post("/jobs/{job}/offer", withdrawal).status() == 200
      expect shown(job) == claimed
    }

    _ = scenes.housemate("cy")
    expect offer(ann, job, "bo").status() == 200
    scenes.move_out("cy")
    expect shown(job).offered_to == id("bo")
    scenes.move_out("bo")
    expect shown(job) == claimed and not ann.get("/board").contains("offered_to")
  })
}

test "an offer ends when its holder reports or loses the job" with scenarios {
  ending = each("done", "drop", "out of time", "moved out")
  with_anns_drains((job, _, ann, _) => {
    expect offer(ann, job, "bo").status() == 200
    match ending {
      "out of time" => pass(24h)
      "moved out" => scenes.move_out("ann")
      else => expect act(ann, job, ending).status() == 200
    }

    expect shown(job).offered_to is none
    if ending == "drop" { expect not act(ann, job, "claim").contains("offered_to") }
  })
}
