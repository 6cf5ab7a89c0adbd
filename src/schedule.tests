import sim
import tasks
import server/scenarios { TestClient, kill, move_clock, start, wait }
import ./scenes {
  act, add_chore, add_for_today, change_chore, housemate, id_of, pass, post_drains, remove_chore,
  set_days, set_pool, steward, with_server,
}

fn is_assigned(asker: TestClient, job: Str, name: Str) -> Bool {
  shown = asker.get("/jobs/{job}")
  shown.text_at("held_because") == "assigned" and shown.text_at("worker") == id_of(asker, name)
}

// Sam earns 30 points for a chore that's then removed, so that there's something to be behind on.
fn put_sam_ahead(sam: TestClient, judge: TestClient) {
  set_pool(30)
  add_for_today("plants", effort: 1, every_days: 31)
  scenes.finish(sam, judge, "plants")
  remove_chore("plants")
  set_pool(10_000)
}

// Leaves Ann with the largest fair share, and so furthest behind, then Bo, and then Sam.
fn uneven_house() -> (TestClient, TestClient, TestClient) {
  (sam, bo, ann) = (steward(), housemate("bo"), housemate("ann"))
  expect set_days(bo, "bo", "away", "2027-03-25", "2027-03-31").status() == 204
  expect set_days(sam, "sam", "away", "2027-03-20", "2027-03-31").status() == 204
  put_sam_ahead(sam, bo)
  (ann, bo, sam)
}

test "an urgent job goes to whoever is furthest behind, even if the server was down"
    with scenarios {
  with_server(() => {
    ((ann, _, _), job) = (uneven_house(), post_drains())
    pass(19h + 59m)
    expect ann.get("/jobs/{job}").text_at("status") == "open"

    kill()
    move_clock(3h)
    start([])
    pass(0s)
    expect is_assigned(ann, job, "ann")
    expect ann.get("/me/balance").int_at("pending") == 300
  })
}

test "it skips anyone who's away, and waits if everyone is" with scenarios {
  with_server(() => {
    ((_, _, sam), job) = (uneven_house(), post_drains())
    for (name, back_after) in [("ann", "2027-03-03"), ("bo", "2027-03-02"), ("sam", "2027-03-02")] {
      expect set_days(sam, name, "away", "2027-03-02", back_after).status() == 204
    }

    pass(20h)
    expect sam.get("/jobs/{job}").text_at("status") == "open"
    pass(20h)
    expect is_assigned(sam, job, "bo")
  })
}

test "a job that's dropped or left undone goes round the house, and back at its old reward"
    with scenarios {
  with_server(() => {
    ((ann, bo, _), job) = (uneven_house(), post_drains())
    expect act(ann, job, "claim").int_at("reward") == 100
    expect act(ann, job, "drop").status() == 200
    pass(20h)
    expect is_assigned(ann, job, "ann") and act(ann, job, "drop").status() == 200
    pass(0s)
    expect is_assigned(ann, job, "bo")

    expect act(bo, job, "drop").status() == 200
    pass(0s)
    expect is_assigned(ann, job, "sam")

    pass(24h)
    expect is_assigned(ann, job, "ann")
    expect ann.get("/jobs/{job}").int_at("reward") == 100
  })
}

test "a claim that runs out counts as a drop" with scenarios {
  with_server(() => {
    (sam, ann) = (steward(), housemate("ann"))
    add_chore("bins", effort: 1, every_days: 7, hours_to_finish: 2)
    pass(15h)
    expect act(ann, scenes.job_for(ann, "bins"), "claim").int_at("reward") == 2000
    pass(2h)
    expect sam.get("/board").text_at("jobs.0.status") == "open"
    pass(24h)
    expect sam.get("/board").int_at("jobs.0.reward") == 4000
    expect ann.get("/board").int_at("jobs.0.reward") == 2000
  })
}

test "earned and pending points both count, so leftovers are spread out" with scenarios {
  with_server(() => {
    (ann, _, sam) = uneven_house()
    for name in ["bins", "hall", "oven"] { add_chore(name, effort: 1, every_days: 31) }
    pass(15h)
    scenes.finish(ann, sam, "bins")
    pass(48h)
    board = sam.get("/board")
    workers = [board.text_at("jobs.0.worker"), board.text_at("jobs.1.worker")]
    expect workers.has(id_of(sam, "bo")) and workers.has(id_of(sam, "sam"))
  })
}

test "a claim that races with the assignment either stands or is refused" with scenarios {
  with_server(() => {
    ((ann, bo, sam), job) = (uneven_house(), post_drains())
    claimers = [bo, sam]
    replies = simulate(only: [], () => {
      move_clock(20h - 3s)
      wait(500ms * Sim.below(8))  // The job falls due during this, and the server notices later.
      tasks.map_index(2, i => act(claimers[i], job, "claim"))
    })

    pass(0s)
    match replies.filter(reply => reply.status() == 200) {
      [] => expect is_assigned(ann, job, "ann")
      [won] => expect ann.get("/jobs/{job}").body == won.body
      else => panic("two members got one job")
    }
  })
}

test "a job that's being taken from someone doesn't count as their pending work" with scenarios {
  ending = each("dropped", "out of time")
  with_server(() => {
    (sam, ann) = (steward(), housemate("ann"))
    put_sam_ahead(sam, ann)
    job = post_drains()
    expect set_days(sam, "sam", "away", "2027-03-22", "2027-03-31").status() == 204
    expect set_days(ann, "ann", "away", "2027-03-02", "2027-03-02").status() == 204
    pass(20h)
    expect set_days(ann, "ann", "home", "2027-03-02", "2027-03-02").status() == 204
    expect is_assigned(sam, job, "sam") and act(sam, job, "drop").status() == 200
    pass(0s)
    expect is_assigned(sam, job, "ann") and ann.get("/me/balance").int_at("pending") == 300

    // Each has now been assigned it once. Ann's standing is -18, and Sam's is 18.
    if ending == "dropped" { expect act(ann, job, "drop").status() == 200 }
    pass(if ending == "dropped" { 0s } else { 24h })
    expect is_assigned(sam, job, "ann")
  })
}

test "nor does another job that ran out of time while the server was down" with scenarios {
  with_server(() => {
    ((ann, _, sam), drains) = (uneven_house(), post_drains())
    add_for_today("bins", effort: 5, every_days: 31)
    expect act(ann, scenes.job_for(ann, "bins"), "claim").int_at("reward") == 50

    // The drains come due first, while Ann's name is still on the bins.
    kill()
    move_clock(25h)
    start([])
    pass(0s)
    expect is_assigned(sam, drains, "ann")
  })
}

test "a leaver isn't given a job, even if the clock is set back to before they left"
    with scenarios {
  with_server(() => {
    ((_, _, sam), job) = (uneven_house(), post_drains())
    expect act(sam, job, "claim").status() == 200 and act(sam, job, "done").status() == 200
    for name in ["bo", "sam"] {
      expect set_days(sam, name, "away", "2027-03-02", "2027-03-02").status() == 204
    }

    pass(40h)
    scenes.move_out("ann")
    expect act(scenes.log_in("bo"), job, "send-back").status() == 200

    // It's March 2 again, when Ann was the only one at home.
    move_clock(-2h)
    expect act(sam, job, "drop").status() == 200
    pass(0s)
    expect sam.get("/jobs/{job}").text_at("status") == "open"
  })
}

test "an urgent job's holder can't keep it by dropping it and claiming it straight back"
    with scenarios {
  with_server(() => {
    ((ann, _, sam), job) = (uneven_house(), post_drains())
    expect act(sam, job, "claim").status() == 200
    pass(23h)
    expect act(sam, job, "drop").status() == 200
    expect act(sam, job, "claim").status() == 409
    pass(0s)
    expect is_assigned(sam, job, "ann")
  })
}

test "claiming and dropping a job doesn't excuse whoever is furthest behind" with scenarios {
  with_server(() => {
    ((ann, _, _), job) = (uneven_house(), post_drains())
    for action in ["claim", "drop"] { expect act(ann, job, action).status() == 200 }
    pass(20h)
    expect is_assigned(ann, job, "ann")
  })
}

test "correcting the time zone doesn't post a turn twice" with scenarios {
  with_server(() => {
    (sam, ann) = (steward(), housemate("ann"))
    add_chore("gutters", effort: 1, every_days: 366)
    pass(15h)

    // It's the afternoon before the gutters' day there.
    start(["TIME_ZONE=Pacific/Honolulu"])
    scenes.finish(ann, sam, "gutters")
    pass(12h)
    expect sam.get("/jobs").int_at("jobs.size") == 1
  })
}

type DateShift = zone_goes_west | zone_goes_east | clock_goes_back

test "a turn is posted once, however and whenever the house's date shifts" with scenarios {
  (shift, shift_at) = (each(DateShift.all), each(0..8))
  (east, west) = ("Pacific/Kiritimati", "Pacific/Pago_Pago")  // They're 25 hours apart.
  scenes.with_server_in(if shift is :zone_goes_east { west } else { east }, () => {
    (sam, ann) = (steward(), housemate("ann"))
    add_chore("bins", effort: 1, every_days: 7, first_day: "2027-03-03")
    for step in 0..10 {
      pass(7h)
      if step == shift_at {
        match shift {
          :zone_goes_west => start(["TIME_ZONE={west}"])
          :zone_goes_east => start(["TIME_ZONE={east}"])
          :clock_goes_back => move_clock(-7h)
        }

        pass(0s)
      }

      if sam.get("/board").int_at("jobs.size") > 0 { scenes.finish(ann, sam, "bins") }
    }

    expect sam.get("/jobs").int_at("jobs.size") == 1
  })
}

test "a turn that was posted late isn't posted again when the clock is set back" with scenarios {
  is_respaced = each(false, true)
  with_server(() => {
    (sam, ann) = (steward(), housemate("ann"))
    add_chore("bins", effort: 1, every_days: 2)

    // The turn of March 2 passes while the server is down, so it posts that of March 4.
    kill()
    move_clock(64h)
    start([])
    pass(0s)
    move_clock(-2h)
    scenes.finish(ann, sam, "bins")
    if is_respaced { change_chore("bins", `{"every_days":1}`) }
    pass(12h)
    expect sam.get("/jobs").int_at("jobs.size") == 1
    pass(if is_respaced { 24h } else { 48h })
    expect sam.get("/jobs").int_at("jobs.size") == 2
  })
}
