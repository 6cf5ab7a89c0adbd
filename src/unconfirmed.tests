// Chores keep coming while their work waits to be confirmed.
import sim
import tasks
import server/scenarios { TestClient, move_clock, wait }
import ./scenes {
  act, add_chore, add_for_today, change_chore, earned_and_pending, housemate, pass, report,
  statuses, steward, with_server,
}

// Ann claims the daily dishes at 09:00 on March 1, for 323, and reports them.
fn first_report(ann: TestClient) -> Text {
  add_for_today("Dishes", effort: 2, every_days: 1)
  report(ann, "Dishes")
}

test "the next turn is posted without a confirmation, and confirming adds none" with scenarios {
  with_server(() => {
    (sam, ann, bo) = (steward(), housemate("ann"), housemate("bo"))
    anns = first_report(ann)
    pass(15h)
    expect statuses(sam) == "reported open"
    expect sam.get("/board").int_at("jobs.1.starting_reward") == 323
    expect earned_and_pending(ann) == (0, 323)

    bos = report(bo, "Dishes")
    pass(9h)
    for job in [bos, anns] { expect act(sam, job, "confirm").status() == 200 }
    for member in [ann, bo] { expect earned_and_pending(member) == (323, 0) }
    pass(14h + 58m)
    expect statuses(sam) == ""
    pass(2m)
    expect statuses(sam) == "open"
  })
}

test "a newest job that's sent back and reported again that day delays nothing" with scenarios {
  with_server(() => {
    (sam, ann) = (steward(), housemate("ann"))
    job = first_report(ann)
    pass(11h)
    expect act(sam, job, "send-back").status() == 200
    pass(1h)
    expect act(ann, job, "done").status() == 200
    pass(3h)
    expect statuses(sam) == "reported open"
  })
}

test "its chore waits until the day after it's reported again" with scenarios {
  is_dropped = each(false, true)
  with_server(() => {
    (sam, ann) = (steward(), housemate("ann"))
    job = first_report(ann)
    pass(11h)
    expect act(sam, job, "send-back").status() == 200
    if is_dropped { expect act(ann, job, "drop").status() == 200 }
    pass(12h)
    expect statuses(sam) == if is_dropped { "open" } else { "held" }

    if is_dropped { expect act(ann, job, "claim").status() == 200 }
    expect act(ann, job, "done").status() == 200
    pass(15h + 58m)
    expect statuses(sam) == "reported"
    pass(2m)
    expect statuses(sam) == "reported open"
  })
}

type Ending = reported | dropped | out_of_time | moved_out | moved_out_first

test "an older job that's sent back doesn't affect posting, and never reopens" with scenarios {
  ending = each(Ending.all)
  with_server(() => {
    (sam, ann, bo) = (steward(), housemate("ann"), housemate("bo"))
    anns = first_report(ann)
    pass(15h)
    _ = report(bo, "Dishes")
    pass(9h)
    if ending is :moved_out_first { scenes.move_out("ann") }
    expect act(sam, anns, "send-back").status() == 200
    pass(23h)
    if ending is not :moved_out_first { expect statuses(sam) == "held reported open" }

    match ending {
      :reported =>
        expect act(ann, anns, "done").status() == 200 and act(sam, anns, "confirm").status() == 200
      :dropped => expect act(ann, anns, "drop").text_at("status") == "withdrawn"
      :moved_out => scenes.move_out("ann")
      :out_of_time | :moved_out_first => {}
    }

    // Her job would now be urgent, and another midnight passes.
    pass(1h)
    expect statuses(sam) == "reported open"
    pass(15h)
    expect statuses(sam) == "reported open"
    expect sam.get("/jobs/{anns}").text_at("status")
      == if ending is :reported { "confirmed" } else { "withdrawn" }

    balances = sam.get("/balances")
    row = scenes.path_to(balances, "balances", "ann")
    expect balances.int_at("{row}.earned") == if ending is :reported { 323 } else { 0 }
    expect balances.int_at("{row}.pending") == 0 and earned_and_pending(bo) == (0, 323)
  })
}

test "a send-back that races with midnight leaves one job that can reopen" with scenarios {
  with_server(() => {
    (sam, ann) = (steward(), housemate("ann"))
    job = first_report(ann)
    _ = simulate(only: [], () => {
      move_clock(15h - 6s)
      wait(500ms * Sim.below(12))  // Midnight comes during this, and the server notices later.
      tasks.map_index(2, i => if i == 0 {
        act(sam, job, "send-back")
      } else {
        act(ann, job, "drop")
      })
    })

    wait(10s)
    _ = act(ann, job, "drop")  // Her first try may have come before the job was sent back.
    expect statuses(sam) == "open"
    is_replaced = sam.get("/jobs").int_at("jobs.size") == 2
    expect sam.get("/jobs/{job}").text_at("status")
      == if is_replaced { "withdrawn" } else { "open" }
  })
}

// Dishes from March 1 and plants from April 1, at the same effort. Ann claims the first three
// dishes 12 hours after each is posted, and reports them. It's then 13:00 on March 3.
fn three_slow_reports(ann: TestClient) -> List<Text> {
  add_for_today("Dishes", effort: 2, every_days: 1)
  add_chore("Plants", effort: 2, every_days: 1, first_day: "2027-04-01")
  var jobs = List<Text>()
  for hours_after in [3, 12, 1] {
    pass(12h)
    jobs.push(report(ann, "Dishes"))
    pass(1h * hours_after)
  }

  jobs
}

// The least and the most that April's dishes start at, and then the same for its plants.
fn april_starts(asker: TestClient) -> List<Int> {
  planned = asker.get("/plan?month=2027-04")
  [0, 1].flat_map(chore => {
    starts = List.filled_by(30, day => planned.int_at("turns.{2 * day + chore}.starting_reward"))
    [starts.sorted()[0], starts.sorted()[29]]
  })
}

test "jobs that were posted at the same old price correct it once, in any order" with scenarios {
  (first, is_clock_set_back) = (each(0..3), each(false, true))
  with_server(() => {
    (sam, ann) = (steward(), housemate("ann"))
    jobs = three_slow_reports(ann)
    if is_clock_set_back { pass(-48h) }
    for step in 0..3 {
      expect act(sam, jobs[(first + step) % 3], "confirm").int_at("reward") == 484
      expect april_starts(sam) == [185, 186, 148, 148]
    }

    expect earned_and_pending(ann) == (1452, 0)
    pass(if is_clock_set_back { 59h } else { 11h })
    pass(12h)
    scenes.finish(ann, sam, "Dishes")
    expect april_starts(sam) == [198, 198, 135, 136]
  })
}

test "a job that teaches nothing doesn't stop another from teaching" with scenarios {
  with_server(() => {
    (sam, ann) = (steward(), housemate("ann"))
    add_for_today("Dishes", effort: 5, every_days: 1)
    at_old_effort = report(ann, "Dishes")
    change_chore("Dishes", `{"effort":2}`)
    add_chore("Plants", effort: 2, every_days: 1, first_day: "2027-04-01")
    pass(15h)
    pass(12h)
    expect act(sam, at_old_effort, "confirm").status() == 200
    scenes.finish(ann, sam, "Dishes")
    expect april_starts(sam) == [185, 186, 148, 148]
  })
}

test "confirmations that arrive together are all paid, and teach once" with scenarios {
  with_server(() => {
    (sam, ann) = (steward(), housemate("ann"))
    jobs = three_slow_reports(ann)
    answers =
      simulate(only: [], () => tasks.map_index(3, i => act(sam, jobs[i], "confirm").status()))
    expect answers == [200, 200, 200] and earned_and_pending(ann) == (1452, 0)
    expect april_starts(sam) == [185, 186, 148, 148]
  })
}
