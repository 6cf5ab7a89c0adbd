// Today's untaken jobs follow the steward's changes.
import tasks
import server/scenarios { TestClient, kill, move_clock, start }
import ./scenes {
  act, add_chore, add_for_today, change_chore, housemate, job_for, pass, remove_chore, set_pool,
  steward, with_server,
}

fn start_of(asker: TestClient, name: Str) -> Int {
  asker.get("/jobs/{job_for(asker, name)}").int_at("starting_reward")
}

fn starts(asker: TestClient) -> (Int, Int) {
  (start_of(asker, "Drains"), start_of(asker, "Dishes"))
}

test "today's jobs follow a new chore and a new pool, and yesterday's don't" with scenarios {
  with_server(() => {
    sam = steward()
    add_for_today("Drains", effort: 5, every_days: 14)
    drains = "/jobs/{job_for(sam, "Drains")}"
    posted = sam.get(drains)
    expect posted.int_at("starting_reward") == 3334

    pass(1m)
    add_for_today("Dishes", effort: 2, every_days: 1)
    expect starts(sam) == (649, 260)
    for field in ["status", "posted_at", "urgent_at"] {
      expect sam.get(drains).text_at(field) == posted.text_at(field)
    }

    pass(59m)
    set_pool(1000)
    expect starts(sam) == (65, 26)

    // The drains have waited for half of their 48 hours.
    pass(23h)
    set_pool(10_000)
    expect starts(sam) == (65, 26)
    expect sam.get(drains).int_at("reward") == 130
  })
}

test "a job that anyone has taken keeps its start" with scenarios {
  how = each("claimed", "dropped", "assigned")
  with_server(() => {
    (sam, ann) = (steward(), housemate("ann"))
    hours = if how == "assigned" { 1 } else { 48 }
    add_for_today("Drains", effort: 5, every_days: 14, hours_until_urgent: hours)
    job = job_for(ann, "Drains")
    if how == "assigned" {
      pass(1h)
    } else {
      expect act(ann, job, "claim").int_at("reward") == 3334
    }

    if how == "dropped" { expect act(ann, job, "drop").status() == 200 }

    add_for_today("Dishes", effort: 2, every_days: 1)
    expect starts(sam) == (3334, 260)
    expect ann.get("/jobs/{job}").int_at("reward") == if how == "assigned" { 10_002 } else { 3334 }
  })
}

test "today's jobs follow a changed or removed chore, but keep their other terms" with scenarios {
  with_server(() => {
    sam = steward()
    add_for_today("Drains", effort: 5, every_days: 14)
    add_for_today("Dishes", effort: 2, every_days: 1)
    job = "/jobs/{job_for(sam, "Drains")}"
    urgent_at = sam.get(job).text_at("urgent_at")
    pass(12h)
    change_chore("Drains", `{"name":"Pipes","effort":6,"hours_until_urgent":1}`)
    pass(0s)
    expect starts(sam) == (750, 250)
    expect sam.get(job).int_at("reward") == 1125 and sam.get(job).text_at("urgent_at") == urgent_at

    withdrawn = "/jobs/{job_for(sam, "Dishes")}"
    remove_chore("Dishes")
    expect start_of(sam, "Drains") == 3334 and sam.get(withdrawn).int_at("starting_reward") == 250
  })
}

test "a job keeps its start if its chore has no turn today" with scenarios {
  with_server(() => {
    sam = steward()
    add_chore("Bins", effort: 1, every_days: 7)

    // The turn of March 2 is posted on March 3.
    kill()
    move_clock(48h)
    start([])
    pass(0s)
    set_pool(1000)
    expect start_of(sam, "Bins") == 2000
  })
}

test "a claim that races with a new pool is paid from the start that its job keeps" with scenarios {
  with_server(() => {
    (sam, ann) = (steward(), housemate("ann"))
    add_for_today("Dishes", effort: 2, every_days: 1)
    job = job_for(ann, "Dishes")
    replies = simulate(only: [], () => tasks.map_index(2, i => {
      if i == 0 { act(ann, job, "claim") } else { sam.put("/pool", `{"points":3100}`) }
    }))

    reward = replies[0].int_at("reward")
    expect replies[1].status() == 204 and reward is 100 | 323
    expect start_of(sam, "Dishes") == reward and scenes.earned_and_pending(ann) == (0, reward)
  })
}
