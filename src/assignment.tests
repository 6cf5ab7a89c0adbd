// What an assigned job pays. schedule.tests covers who gets it, and when.
import server/scenarios
import ./scenes { act, add_chore, id_of, job_for, pass, steward, with_new_chores }

// The reward at which the job is now assigned to this member.
fn assigned_reward(job: Str, name: Str) -> Int {
  shown = steward().get("/jobs/{job}")
  expect shown.text_at("held_because") == "assigned"
  expect shown.text_at("worker") == id_of(steward(), name)
  shown.int_at("reward")
}

test "time in someone's hands is left out of a claim's reward, but not an assignment's"
    with scenarios {
  with_new_chores(["Drains"], (_, ann, bo) => {
    job = job_for(ann, "Drains")
    expect act(ann, job, "claim").int_at("reward") == 900
    pass(24h)
    pass(12h)
    expect bo.get("/jobs/{job}").int_at("reward") == 1350
    pass(12h)
    expect assigned_reward(job, "sam") == 2700
  })
}

test "sitting on a job earns its holder no more, and costs the next assignee nothing"
    with scenarios {
  with_new_chores(["Drains"], (sam, ann, bo) => {
    add_chore("Plants", effort: 5, every_days: 31, first_day: "2027-04-01")
    job = job_for(sam, "Drains")
    for _ in 0..3 {
      expect act(sam, job, "claim").int_at("reward") == 900
      pass(23h)
      expect act(sam, job, "drop").status() == 200
    }

    pass(0s)
    expect assigned_reward(job, "sam") == 900 and act(sam, job, "drop").status() == 200
    pass(0s)
    expect assigned_reward(job, "ann") == 2700 and act(ann, job, "done").status() == 200
    expect act(bo, job, "confirm").int_at("reward") == 2700

    // Nor has it taught the chore anything.
    april = sam.get("/plan?month=2027-04")
    expect [0, 1].map(at => april.int_at("turns.{at}.starting_reward")) == [450, 450]
  })
}
