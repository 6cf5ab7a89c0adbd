// Chores keep coming while their work waits to be confirmed.
import sim
import tasks
import server/scenarios { TestClient, move_clock, wait }
import ./scenes {
  act, add_for_today, earned_and_pending, housemate, pass, report, statuses, steward, with_server,
}

// Ann claims the daily dishes at 09:00 on March 1, for 323, and reports them.
fn first_report(ann: TestClient) -> Text {
  add_for_today("Dishes", effort: 2, every_days: 1)
  report(ann, "Dishes")
}

test "the next turn is posted without a confirmation, and confirming adds none" with scenarios {
  with_server(() => {
    (sam, ann, bo) = (steward(), housemate("ann"), housemate("bo"))
    anns = first_report(ann)
    pass(15h)
    expect statuses(sam) == "reported open"
    expect sam.get("/board").int_at("jobs.1.starting_reward") == 323
    expect earned_and_pending(ann) == (0, 323)

    bos = report(bo, "Dishes")
    pass(9h)
    for job in [bos, anns] { expect act(sam, job, "confirm").status() == 200 }
    for member in [ann, bo] { expect earned_and_pending(member) == (323, 0) }
    pass(14h + 58m)
    expect statuses(sam) == ""
    pass(2m)
    expect statuses(sam) == "open"
  })
}

test "a newest job that's sent back and reported again that day delays nothing" with scenarios {
  with_server(() => {
    (sam, ann) = (steward(), housemate("ann"))
    job = first_report(ann)
    pass(11h)
    expect act(sam, job, "send-back").status() == 200
    pass(1h)
    expect act(ann, job, "done").status() == 200
    pass(3h)
    expect statuses(sam) == "reported open"
  })
}

test "its chore waits until the day after it's reported again" with scenarios {
  is_dropped = each(false, true)
  with_server(() => {
    (sam, ann) = (steward(), housemate("ann"))
    job = first_report(ann)
    pass(11h)
    expect act(sam, job, "send-back").status() == 200
    if is_dropped { expect act(ann, job, "drop").status() == 200 }
    pass(12h)
    expect statuses(sam) == if is_dropped { "open" } else { "held" }

    if is_dropped { expect act(ann, job, "claim").status() == 200 }
    expect act(ann, job, "done").status() == 200
    pass(15h + 58m)
    expect statuses(sam) == "reported"
    pass(2m)
    expect statuses(sam) == "reported open"
  })
}

type Ending = reported | dropped | out_of_time | moved_out | moved_out_first

test "an older job that's sent back doesn't affect posting, and never reopens" with scenarios {
  ending = each(Ending.all)
  with_server(() => {
    (sam, ann, bo) = (steward(), housemate("ann"), housemate("bo"))
    anns = first_report(ann)
    pass(15h)
    _ = report(bo, "Dishes")
    pass(9h)
    if ending is :moved_out_first { scenes.move_out("ann") }
    expect act(sam, anns, "send-back").status() == 200
    pass(23h)
    if ending is not :moved_out_first { expect statuses(sam) == "held reported open" }

    match ending {
      :reported =>
        expect act(ann, anns, "done").status() == 200 and act(sam, anns, "confirm").status() == 200
      :dropped => expect act(ann, anns, "drop").text_at("status") == "withdrawn"
      :moved_out => scenes.move_out("ann")
      :out_of_time | :moved_out_first => {}
    }

    // Her job would now be urgent, and another midnight passes.
    pass(1h)
    expect statuses(sam) == "reported open"
    pass(15h)
    expect statuses(sam) == "reported open"
    expect sam.get("/jobs/{anns}").text_at("status")
      == if ending is :reported { "confirmed" } else { "withdrawn" }

    balances = sam.get("/balances")
    row = scenes.path_to(balances, "balances", "ann")
    expect balances.int_at("{row}.earned") == if ending is :reported { 323 } else { 0 }
    expect balances.int_at("{row}.pending") == 0 and earned_and_pending(bo) == (0, 323)
  })
}

test "a send-back that races with midnight leaves one job that can reopen" with scenarios {
  with_server(() => {
    (sam, ann) = (steward(), housemate("ann"))
    job = first_report(ann)
    _ = simulate(only: [], () => {
      move_clock(15h - 6s)
      wait(500ms * Sim.below(12))  // Midnight comes during this, and the server notices later.
      tasks.map_index(2, i => if i == 0 {
        act(sam, job, "send-back")
      } else {
        act(ann, job, "drop")
      })
    })

    wait(10s)
    _ = act(ann, job, "drop")  // Her first try may have come before the job was sent back.
    expect statuses(sam) == "open"
    is_replaced = sam.get("/jobs").int_at("jobs.size") == 2
    expect sam.get("/jobs/{job}").text_at("status")
      == if is_replaced { "withdrawn" } else { "open" }
  })
}
