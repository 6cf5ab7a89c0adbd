import tasks
import server/scenarios { kill, start }
import ./scenes { act, add_chore, housemate, pass, post_drains, set_pool, steward, with_server }

test "a claim fixes the reward, and whoever drops the job gets no more" with scenarios {
  with_server(() => {
    (ann, bo, job) = (housemate("ann"), housemate("bo"), post_drains())
    pass(3h)
    expect act(ann, job, "claim").int_at("reward") == 130
    pass(5h)
    set_pool(9999)
    expect bo.get("/jobs/{job}").int_at("reward") == 130
    expect act(bo, job, "drop").status() == 403
    expect act(ann, job, "drop").text_at("status") == "open"

    kill()
    start([])
    pass(4h)
    expect bo.get("/board").int_at("jobs.0.reward") == 170
    expect ann.get("/board").int_at("jobs.0.reward") == 130
    expect act(ann, job, "claim").int_at("reward") == 130
    expect act(ann, "unknown", "claim").status() == 404
  })
}

test "a claim that runs out counts as a drop" with scenarios {
  with_server(() => {
    (sam, ann) = (steward(), housemate("ann"))
    add_chore("bins", effort: 1, every_days: 7, hours_to_finish: 2)
    pass(15h)
    expect act(ann, scenes.job_for(ann, "bins"), "claim").int_at("reward") == 2000
    pass(2h)
    expect sam.get("/board").text_at("jobs.0.status") == "open"
    pass(24h)
    expect sam.get("/board").int_at("jobs.0.reward") == 4000
    expect ann.get("/board").int_at("jobs.0.reward") == 2000
  })
}

test "when three members claim a job at once, one gets it" with scenarios {
  with_server(() => {
    (members, job) = ([steward(), housemate("ann"), housemate("bo")], post_drains())
    statuses =
      simulate(only: [], () => tasks.map_index(3, i => act(members[i], job, "claim").status()))
    expect statuses.sorted() == [200, 409, 409]
  })
}

test "a housemate confirms the work or sends it back, and the reward stays" with scenarios {
  with_server(() => {
    (ann, bo, job) = (housemate("ann"), housemate("bo"), post_drains())
    pass(3h)
    expect act(ann, job, "claim").status() == 200
    expect act(bo, job, "confirm").text_at("error") == "not_reported"
    expect act(bo, job, "done").text_at("error") == "not_yours"
    expect act(ann, job, "done").text_at("status") == "reported"
    expect act(ann, job, "confirm").text_at("error") == "own_work"
    expect act(bo, job, "send-back").text_at("held_because") == "sent_back"
    expect act(bo, job, "claim").text_at("error") == "not_open"

    pass(5h)
    expect act(ann, job, "done").status() == 200
    expect act(bo, job, "confirm").int_at("reward") == 130
    expect act(bo, job, "confirm").status() == 409
    expect bo.get("/board").int_at("jobs.size") == 0
    expect bo.get("/jobs").text_at("jobs.0.confirmed_by") == scenes.id_of(bo, "bo")
  })
}

test "a job whose start rounds to 0 still climbs to 2" with scenarios {
  scenes.with_new_chores(["Drains", "Plants"], (sam, _, _) => {
    set_pool(1)
    jobs = ["Drains", "Plants"].map(name => "/jobs/{scenes.job_for(sam, name)}")
    expect jobs.map(job => sam.get(job).int_at("starting_reward")) == [1, 0]
    pass(24h)
    expect jobs.map(job => sam.get(job).int_at("reward")) == [2, 1]
    pass(24h)
    expect jobs.map(job => sam.get(job).int_at("reward")) == [3, 2]
    expect jobs.all(job => sam.get(job).text_at("held_because") == "assigned")
  })
}

test "a page of jobs has a limit from 1 to 200" with scenarios {
  scenes.with_new_chores(["Drains"], (_, ann, _) => {
    expect [0, 1, 200, 201].map(limit => ann.get("/jobs?limit={limit}").status())
      == [400, 200, 200, 400]
  })
}
