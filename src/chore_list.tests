import json
import server/scenarios
import ./scenes {
  act, add_chore, add_for_today, change_chore, housemate, pass, post_drains, remove_chore, steward,
  with_server,
}

test "the steward's chores start tomorrow, and share the pool" with scenarios {
  with_server(() => {
    (sam, ann) = (steward(), housemate("ann"))
    drains = `{"name":"drains","effort":8,"every_days":30}`
    expect ann.post("/chores", drains).status() == 403
    expect sam.post("/chores", drains).text_at("first_day") == "2027-03-02"
    expect ann.get("/plan").int_at("turns.0.starting_reward") == 10_000

    add_chore("plants", effort: 1, every_days: 7, first_day: "2027-03-20")
    expect ann.get("/chores").int_at("chores.size") == 2
    planned = ann.get("/plan")
    expect planned.int_at("turns.size") == 3
    expect planned.int_at("turns.0.starting_reward") == 8000
    expect planned.int_at("turns.2.starting_reward") == 1000
    expect planned.text_at("turns.2.day") == "2027-03-27"
  })
}

test "a chore with bad terms is refused" with scenarios {
  with_server(() => {
    sam = steward()
    bodies = [
      `{"name":" ","effort":1,"every_days":1}`,
      `{"name":"a","effort":0,"every_days":1}`,
      `{"name":"a","effort":1,"every_days":0}`,
      `{"name":"a","effort":1,"every_days":1,"hours_until_urgent":0}`,
      `{"name":"a","effort":1,"every_days":1,"hours_until_urgnet":5}`,
      `{"name":"a","effort":1,"every_days":1,"first_day":"2027-02-28"}`,
      `{"name":"a","effort":1,"every_days":1,"first_day":"9999-12-31"}`,
    ]
    for body in bodies { expect sam.post("/chores", body).status() == 400 }
  })
}

test "new terms apply from the chore's next job" with scenarios {
  with_server(() => {
    (sam, ann, _) = (steward(), housemate("ann"), post_drains())
    drains = "/chores/{scenes.chore_id(sam, "drains")}"
    expect sam.patch(drains, `{"name":"pipes","hours_until_urgent":1}`).int_at("effort") == 5
    pass(3h)
    expect ann.get("/board").int_at("jobs.0.reward") == 130
    scenes.finish(ann, sam, "drains")

    respace("pipes", 2)
    pass(24h)
    expect ann.get("/board").int_at("jobs.size") == 0
    pass(12h)
    expect ann.get("/board").text_at("jobs.0.name") == "pipes"
  })
}

// Passes this many days, and expects one job to be posted on the last of them and none before.
fn expect_next_job_in(days: Int) {
  jobs = steward().get("/jobs").int_at("jobs.size")
  if days > 1 { pass(24h * (days - 1)) }
  expect steward().get("/jobs").int_at("jobs.size") == jobs
  pass(24h)
  expect steward().get("/jobs").int_at("jobs.size") == jobs + 1
}

// Ann reports the Drains of March 1 at once. It's then 09:00 on March 31, the day before they're
// due again.
fn with_drains_due_tomorrow(is_confirmed: Bool, scene: fn()) {
  scenes.with_new_chores(["Drains"], (sam, ann, _) => {
    job = scenes.report(ann, "Drains")
    if is_confirmed { expect act(sam, job, "confirm").status() == 200 }
    pass(24h * 30)
    scene()
  })
}

fn respace(name: Str, every_days: Int) {
  change_chore(name, json.object().put("every_days", every_days).finish())
}

test "a turn that a new spacing makes due or overdue is posted at once" with scenarios {
  ((every_days, days_to_next), is_confirmed) = (each((30, 30), (20, 10)), each(false, true))
  with_drains_due_tomorrow(is_confirmed, () => {
    respace("Drains", every_days)
    pass(0s)
    jobs = steward().get("/jobs")
    expect jobs.int_at("jobs.size") == 2 and jobs.int_at("jobs.0.starting_reward") == 450
    _ = scenes.report(scenes.log_in("ann"), "Drains")
    expect_next_job_in(days_to_next)
  })
}

test "a wider spacing puts the next turn off" with scenarios {
  with_drains_due_tomorrow(each(false, true), () => {
    respace("Drains", 40)
    expect_next_job_in(10)
  })
}

type Spacing = Int where 1 <= it <= 31
type DaysLater = Int where 0 <= it <= 30

test "whenever the spacing changes, no turn since the report is skipped or posted early" (
  spacing: Spacing,
  reported_after: DaysLater,
  changed_after: DaysLater,
  is_confirmed: Bool,
) with scenarios {
  with_server(() => {
    ann = housemate("ann")
    add_for_today("Drains", effort: 5, every_days: 366, hours_to_finish: 999)
    job = scenes.job_for(ann, "Drains")
    expect act(ann, job, "claim").status() == 200
    pass(24h * reported_after)
    expect act(scenes.log_in("ann"), job, "done").status() == 200
    if is_confirmed { expect act(steward(), job, "confirm").status() == 200 }

    pass(24h * changed_after)
    respace("Drains", spacing)
    pass(0s)
    days_to_go = spacing - reported_after % spacing - changed_after
    expect steward().get("/jobs").int_at("jobs.size") == if days_to_go > 0 { 1 } else { 2 }
    if days_to_go > 0 { expect_next_job_in(days_to_go) }
  })
}

test "a new spacing doesn't move a chore's first turn" with scenarios {
  with_server(() => {
    add_chore("bins", effort: 1, every_days: 7, first_day: "2027-03-05")
    respace("bins", 1)
    expect_next_job_in(4)
  })
}

test "a new effort changes a chore's part of the pool" with scenarios {
  with_server(() => {
    sam = steward()
    add_chore("oven", effort: 1, every_days: 31)
    add_chore("hall", effort: 1, every_days: 31)
    change_chore("oven", `{"effort":3}`)
    expect sam.get("/plan").int_at("turns.0.starting_reward") == 7500
  })
}

test "a removed chore's job is withdrawn, unless its holder goes on to do it" with scenarios {
  ending = each("unclaimed", "dropped", "out of time", "done")
  with_server(() => {
    (sam, ann, job) = (steward(), housemate("ann"), post_drains())
    if ending != "unclaimed" { expect act(ann, job, "claim").status() == 200 }
    remove_chore("drains")

    if ending == "dropped" { expect act(ann, job, "drop").status() == 200 }
    if ending == "out of time" { pass(24h) }
    if ending == "done" {
      expect act(ann, job, "done").status() == 200
      expect act(sam, job, "confirm").status() == 200
      expect ann.get("/me/balance").int_at("earned") == 100
    } else {
      expect sam.get("/jobs/{job}").text_at("status") == "withdrawn"
    }

    expect sam.get("/board").int_at("jobs.size") == 0
  })
}

test "a new spacing posts nothing while the chore's job is held" with scenarios {
  scenes.with_new_chores(["Drains"], (sam, ann, _) => {
    job = scenes.job_for(ann, "Drains")
    expect act(ann, job, "claim").status() == 200
    respace("Drains", 1)
    pass(23h)
    expect sam.get("/jobs").int_at("jobs.size") == 1
    expect act(ann, job, "done").int_at("reward") == 900

    pass(15h + 58m)
    expect sam.get("/jobs").int_at("jobs.size") == 1
    pass(2m)
    jobs = sam.get("/jobs")
    expect jobs.int_at("jobs.size") == 2 and jobs.int_at("jobs.0.starting_reward") == 29
  })
}

test "a withdrawn job keeps its start, and shows no reward" with scenarios {
  scenes.with_new_chores(["Drains"], (sam, _, _) => {
    pass(24h)
    remove_chore("Drains")
    expect scenes.statuses(sam) == ""
    jobs = sam.get("/jobs")
    expect jobs.text_at("jobs.0.status") == "withdrawn"
    expect jobs.int_at("jobs.0.starting_reward") == 900 and jobs.int_at("jobs.0.reward") == 0
  })
}

test "a chore's first day can be up to 366 days ahead" with scenarios {
  scenes.with_new_chores(["Drains"], (sam, _, _) => {
    terms = json.object().put("name", "Gutters").put("effort", 5).put("every_days", 31)
    (first_day, status) = each(("2028-03-01", 201), ("2028-03-02", 400))
    expect sam.post("/chores", terms.put("first_day", first_day).finish()).status() == status
  })
}
