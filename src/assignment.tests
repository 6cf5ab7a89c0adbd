// Who is assigned a job that nobody has claimed, when, and for what reward.
import sim
import tasks
import server/scenarios { TestClient, day, kill, move_clock, start, wait }
import ./scenes {
  act, add_chore, add_for_today, close, column, housemate, id_of, job_for, log_in, mark_away,
  move_out, pass, post_drains, remove_chore, set_days, set_pool, steward, with_drains_done,
  with_new_chores, with_server,
}

fn is_assigned(asker: TestClient, job: Str, name: Str) -> Bool {
  shown = asker.get("/jobs/{job}")
  shown.text_at("held_because") == "assigned" and shown.text_at("worker") == id_of(asker, name)
}

// Sam earns 30 points for a chore that's then removed, so that there's something to be behind on.
fn put_sam_ahead(sam: TestClient, judge: TestClient) {
  set_pool(30)
  add_for_today("plants", effort: 1, every_days: 31)
  scenes.finish(sam, judge, "plants")
  remove_chore("plants")
  set_pool(10_000)
}

// Leaves Ann with the largest fair share, and so furthest behind, then Bo, and then Sam.
fn uneven_house() -> (TestClient, TestClient, TestClient) {
  (sam, bo, ann) = (steward(), housemate("bo"), housemate("ann"))
  expect set_days(bo, "bo", "away", "2027-03-25", "2027-03-31").status() == 204
  expect set_days(sam, "sam", "away", "2027-03-20", "2027-03-31").status() == 204
  put_sam_ahead(sam, bo)
  (ann, bo, sam)
}

test "an urgent job goes to whoever is furthest behind, even if the server was down"
    with scenarios {
  with_server(() => {
    ((ann, _, _), job) = (uneven_house(), post_drains())
    pass(19h + 59m)
    expect ann.get("/jobs/{job}").text_at("status") == "open"

    kill()
    move_clock(3h)
    start([])
    pass(0s)
    expect is_assigned(ann, job, "ann")
    expect ann.get("/me/balance").int_at("pending") == 300
  })
}

test "an urgent job skips anyone who's away, and waits if everyone is" with scenarios {
  with_server(() => {
    ((_, _, sam), job) = (uneven_house(), post_drains())
    for (name, back_after) in [("ann", "2027-03-03"), ("bo", "2027-03-02"), ("sam", "2027-03-02")] {
      expect set_days(sam, name, "away", "2027-03-02", back_after).status() == 204
    }

    pass(20h)
    expect sam.get("/jobs/{job}").text_at("status") == "open"
    pass(20h)
    expect is_assigned(sam, job, "bo")
  })
}

test "with nobody at home, an urgent job can be claimed at its climb between the hourly tries"
    with scenarios {
  with_new_chores(["Drains"], (sam, ann, bo) => {
    mark_away(["sam", "ann", "bo"], "2027-03-03", "2027-03-03")
    job = job_for(ann, "Drains")
    expect act(ann, job, "claim").int_at("reward") == 900
    pass(24h)
    pass(24h)
    expect scenes.statuses(sam) == "open"
    pass(15m)
    expect act(bo, job, "claim").int_at("reward") == 1809
  })
}

test "a job that's dropped or left undone goes round the house, and back at its old reward"
    with scenarios {
  with_server(() => {
    ((ann, bo, _), job) = (uneven_house(), post_drains())
    expect act(ann, job, "claim").int_at("reward") == 100
    expect act(ann, job, "drop").status() == 200
    pass(20h)
    expect is_assigned(ann, job, "ann") and act(ann, job, "drop").status() == 200
    pass(0s)
    expect is_assigned(ann, job, "bo")

    expect act(bo, job, "drop").status() == 200
    pass(0s)
    expect is_assigned(ann, job, "sam")

    pass(24h)
    expect is_assigned(ann, job, "ann")
    expect ann.get("/jobs/{job}").int_at("reward") == 100
  })
}

test "earned and pending points both count, so leftovers are spread out" with scenarios {
  with_server(() => {
    (ann, _, sam) = uneven_house()
    for name in ["bins", "hall", "oven"] { add_chore(name, effort: 1, every_days: 31) }
    pass(15h)
    scenes.finish(ann, sam, "bins")
    pass(48h)
    board = sam.get("/board")
    workers = [board.text_at("jobs.0.worker"), board.text_at("jobs.1.worker")]
    expect workers.has(id_of(sam, "bo")) and workers.has(id_of(sam, "sam"))
  })
}

test "a job that's being taken from someone doesn't count as their pending work" with scenarios {
  ending = each("dropped", "out of time")
  with_server(() => {
    (sam, ann) = (steward(), housemate("ann"))
    put_sam_ahead(sam, ann)
    job = post_drains()
    expect set_days(sam, "sam", "away", "2027-03-22", "2027-03-31").status() == 204
    expect set_days(ann, "ann", "away", "2027-03-02", "2027-03-02").status() == 204
    pass(20h)
    expect set_days(ann, "ann", "home", "2027-03-02", "2027-03-02").status() == 204
    expect is_assigned(sam, job, "sam") and act(sam, job, "drop").status() == 200
    pass(0s)
    expect is_assigned(sam, job, "ann") and ann.get("/me/balance").int_at("pending") == 300

    // Each has now been assigned it once. Ann's standing is -18, and Sam's is 18.
    if ending == "dropped" { expect act(ann, job, "drop").status() == 200 }
    pass(if ending == "dropped" { 0s } else { 24h })
    expect is_assigned(sam, job, "ann")
  })
}

test "a job that ran out of time while the server was down doesn't count as pending work"
    with scenarios {
  with_server(() => {
    ((ann, _, sam), drains) = (uneven_house(), post_drains())
    add_for_today("bins", effort: 5, every_days: 31)
    expect act(ann, job_for(ann, "bins"), "claim").int_at("reward") == 50

    // The drains come due first, while Ann's name is still on the bins.
    kill()
    move_clock(25h)
    start([])
    pass(0s)
    expect is_assigned(sam, drains, "ann")
  })
}

test "a leaver isn't given a job, even if the clock is set back to before they left"
    with scenarios {
  with_server(() => {
    ((_, _, sam), job) = (uneven_house(), post_drains())
    expect act(sam, job, "claim").status() == 200 and act(sam, job, "done").status() == 200
    for name in ["bo", "sam"] {
      expect set_days(sam, name, "away", "2027-03-02", "2027-03-02").status() == 204
    }

    pass(40h)
    move_out("ann")
    expect act(log_in("bo"), job, "send-back").status() == 200

    // It's March 2 again, when Ann was the only one at home.
    move_clock(-2h)
    expect act(sam, job, "drop").status() == 200
    pass(0s)
    expect sam.get("/jobs/{job}").text_at("status") == "open"
  })
}

test "claiming and dropping a job doesn't excuse whoever is furthest behind" with scenarios {
  with_server(() => {
    ((ann, _, _), job) = (uneven_house(), post_drains())
    for action in ["claim", "drop"] { expect act(ann, job, action).status() == 200 }
    pass(20h)
    expect is_assigned(ann, job, "ann")
  })
}

test "an urgent job's holder can't keep it by dropping it and claiming it straight back"
    with scenarios {
  with_server(() => {
    ((ann, _, sam), job) = (uneven_house(), post_drains())
    expect act(sam, job, "claim").status() == 200
    pass(23h)
    expect act(sam, job, "drop").status() == 200
    expect act(sam, job, "claim").status() == 409
    pass(0s)
    expect is_assigned(sam, job, "ann")
  })
}

test "a claim that races with the assignment either stands or is refused" with scenarios {
  with_server(() => {
    // Everyone is level, so Sam is first in line. A longer set-up would leave fewer runs.
    (sam, claimers, job) = (steward(), [housemate("ann"), housemate("bo")], post_drains())
    replies = simulate(only: [], () => {
      move_clock(20h - 3s)
      wait(500ms * Sim.below(8))  // The job falls due during this, and the server notices later.
      tasks.map_index(2, i => act(claimers[i], job, "claim"))
    })

    pass(0s)
    match replies.filter(reply => reply.status() == 200) {
      [] => expect is_assigned(sam, job, "sam")
      [won] => expect sam.get("/jobs/{job}").body == won.body
      else => panic("two members got one job")
    }
  })
}

// Lets the Drains go unclaimed from April 1 to April 3, and returns who was assigned them.
fn aprils_assignee() -> Text {
  pass(day * 2)
  job = steward().get("/jobs/{job_for(steward(), "Drains")}")
  expect job.text_at("held_because") == "assigned"
  job.text_at("worker")
}

test "a leftover goes to the lowest standing, with what was brought forward" with scenarios {
  closes_march = each(false, true)
  with_drains_done(() => {
    mark_away(["sam"], "2027-03-17", "2027-03-31")
    pass(day * 30)
    if closes_march { expect close("2027-03").status() == 200 }
    expect aprils_assignee() == id_of(steward(), "bo")
  })
}

test "work that's pending from an earlier month counts toward who gets a leftover" with scenarios {
  scenes.with_day_old_drains(() => {
    _ = scenes.report(steward(), "Drains")
    expect column("2027-03", "standing") == [0, 0, 0]
    pass(day * 30)
    expect aprils_assignee() == id_of(steward(), "ann")
  })
}

test "if the date goes back past a closing, a leftover goes by the standings after it"
    with scenarios {
  with_drains_done(() => {
    pass(day * 29 + 15h + 30m)
    expect close("2027-03", ["sam"]).status() == 200
    start(["TIME_ZONE=America/New_York"])
    add_chore("Bins", effort: 1, every_days: 31, first_day: "2027-03-31", hours_until_urgent: 1)
    for time in [0s, 1h] { pass(time) }

    // Sam and Bo were level in March, but Sam has started afresh.
    job = steward().get("/jobs/{job_for(steward(), "Bins")}")
    expect job.text_at("worker") == id_of(steward(), "bo")
  })
}

// The reward at which the job is now assigned to this member.
fn assigned_reward(job: Str, name: Str) -> Int {
  shown = steward().get("/jobs/{job}")
  expect shown.text_at("held_because") == "assigned"
  expect shown.text_at("worker") == id_of(steward(), name)
  shown.int_at("reward")
}

test "time in someone's hands is left out of a claim's reward, but not an assignment's"
    with scenarios {
  with_new_chores(["Drains"], (_, ann, bo) => {
    job = job_for(ann, "Drains")
    expect act(ann, job, "claim").int_at("reward") == 900
    pass(24h)
    pass(12h)
    expect bo.get("/jobs/{job}").int_at("reward") == 1350
    pass(12h)
    expect assigned_reward(job, "sam") == 2700
  })
}

test "sitting on a job earns its holder no more, and costs the next assignee nothing"
    with scenarios {
  with_new_chores(["Drains"], (sam, ann, bo) => {
    add_chore("Plants", effort: 5, every_days: 31, first_day: "2027-04-01")
    job = job_for(sam, "Drains")
    for _ in 0..3 {
      expect act(sam, job, "claim").int_at("reward") == 900
      pass(23h)
      expect act(sam, job, "drop").status() == 200
    }

    pass(0s)
    expect assigned_reward(job, "sam") == 900 and act(sam, job, "drop").status() == 200
    pass(0s)
    expect assigned_reward(job, "ann") == 2700 and act(ann, job, "done").status() == 200
    expect act(bo, job, "confirm").int_at("reward") == 2700

    // Nor has it taught the chore anything.
    april = sam.get("/plan?month=2027-04")
    expect [0, 1].map(at => april.int_at("turns.{at}.starting_reward")) == [450, 450]
  })
}
