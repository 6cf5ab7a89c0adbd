// When a chore's turns are posted, even while its work awaits confirmation or the date shifts.
// chore_list.tests covers a new spacing.
import sim
import tasks
import server/scenarios { TestClient, day, kill, move_clock, start, wait }
import ./scenes {
  act, add_chore, add_for_today, change_chore, earned_and_pending, finish, housemate, job_for,
  move_out, pass, report, statuses, steward, with_server,
}

test "a chore is posted once, at midnight on its first day" with scenarios {
  with_server(() => {
    sam = steward()
    add_chore("bins", effort: 1, every_days: 7)
    pass(14h + 58m)
    expect sam.get("/board").int_at("jobs.size") == 0
    pass(2m)
    expect sam.get("/board").int_at("jobs.0.reward") == 2000

    kill()
    start([])
    pass(day * 8)
    expect sam.get("/board").int_at("jobs.size") == 1
  })
}

test "a chore comes round again once it's reported, and missed turns don't pile up" with scenarios {
  with_server(() => {
    (sam, ann) = (steward(), housemate("ann"))
    add_chore("dishes", effort: 1, every_days: 1)
    pass(day)
    finish(ann, sam, "dishes")
    pass(1h)
    expect sam.get("/board").int_at("jobs.size") == 0

    pass(14h)
    second = job_for(ann, "dishes")
    for action in ["claim", "done"] { expect act(ann, second, action).status() == 200 }
    pass(day * 4)
    expect act(sam, second, "confirm").status() == 200
    pass(0s)
    expect sam.get("/board").int_at("jobs.size") == 1

    newest = sam.get("/jobs?limit=2")
    expect newest.text_at("jobs.0.status") == "open" and newest.text_at("jobs.1.id") == second
    expect sam.get("/jobs?from={newest.text_at("next")}").int_at("jobs.size") == 1
  })
}

// Ann claims the daily dishes at 09:00 on March 1, for 323, and reports them.
fn first_report(ann: TestClient) -> Text {
  add_for_today("Dishes", effort: 2, every_days: 1)
  report(ann, "Dishes")
}

test "the next turn is posted without a confirmation, and confirming adds none" with scenarios {
  with_server(() => {
    (sam, ann, bo) = (steward(), housemate("ann"), housemate("bo"))
    anns = first_report(ann)
    pass(15h)
    expect statuses(sam) == "reported open"
    expect sam.get("/board").int_at("jobs.1.starting_reward") == 323
    expect earned_and_pending(ann) == (0, 323)

    bos = report(bo, "Dishes")
    pass(9h)
    for job in [bos, anns] { expect act(sam, job, "confirm").status() == 200 }
    for member in [ann, bo] { expect earned_and_pending(member) == (323, 0) }
    pass(14h + 58m)
    expect statuses(sam) == ""
    pass(2m)
    expect statuses(sam) == "open"
  })
}

test "a newest job that's sent back and reported again that day delays nothing" with scenarios {
  with_server(() => {
    (sam, ann) = (steward(), housemate("ann"))
    job = first_report(ann)
    pass(11h)
    expect act(sam, job, "send-back").status() == 200
    pass(1h)
    expect act(ann, job, "done").status() == 200
    pass(3h)
    expect statuses(sam) == "reported open"
  })
}

test "a chore whose newest job is sent back waits until the day after it's reported again"
    with scenarios {
  is_dropped = each(false, true)
  with_server(() => {
    (sam, ann) = (steward(), housemate("ann"))
    job = first_report(ann)
    pass(11h)
    expect act(sam, job, "send-back").status() == 200
    if is_dropped { expect act(ann, job, "drop").status() == 200 }
    pass(12h)
    expect statuses(sam) == if is_dropped { "open" } else { "held" }

    if is_dropped { expect act(ann, job, "claim").status() == 200 }
    expect act(ann, job, "done").status() == 200
    pass(15h + 58m)
    expect statuses(sam) == "reported"
    pass(2m)
    expect statuses(sam) == "reported open"
  })
}

type Ending = reported | dropped | out_of_time | moved_out | moved_out_first

test "an older job that's sent back doesn't affect posting, and never reopens" with scenarios {
  ending = each(Ending.all)
  with_server(() => {
    (sam, ann, bo) = (steward(), housemate("ann"), housemate("bo"))
    anns = first_report(ann)
    pass(15h)
    _ = report(bo, "Dishes")
    pass(9h)
    if ending is :moved_out_first { move_out("ann") }
    expect act(sam, anns, "send-back").status() == 200
    pass(23h)
    if ending is not :moved_out_first { expect statuses(sam) == "held reported open" }

    match ending {
      :reported =>
        expect act(ann, anns, "done").status() == 200 and act(sam, anns, "confirm").status() == 200
      :dropped => expect act(ann, anns, "drop").text_at("status") == "withdrawn"
      :moved_out => move_out("ann")
      :out_of_time | :moved_out_first => {}
    }

    // Her job would now be urgent, and another midnight passes.
    pass(1h)
    expect statuses(sam) == "reported open"
    pass(15h)
    expect statuses(sam) == "reported open"
    expect sam.get("/jobs/{anns}").text_at("status")
      == if ending is :reported { "confirmed" } else { "withdrawn" }

    balances = sam.get("/balances")
    row = scenes.path_to(balances, "balances", "ann")
    expect balances.int_at("{row}.earned") == if ending is :reported { 323 } else { 0 }
    expect balances.int_at("{row}.pending") == 0 and earned_and_pending(bo) == (0, 323)
  })
}

test "a send-back that races with midnight leaves one job that can reopen" with scenarios {
  with_server(() => {
    (sam, ann) = (steward(), housemate("ann"))
    job = first_report(ann)
    _ = simulate(only: [], () => {
      move_clock(15h - 6s)
      wait(500ms * Sim.below(12))  // Midnight comes during this, and the server notices later.
      tasks.map_index(2, i => if i == 0 {
        act(sam, job, "send-back")
      } else {
        act(ann, job, "drop")
      })
    })

    wait(10s)
    _ = act(ann, job, "drop")  // Her first try may have come before the job was sent back.
    expect statuses(sam) == "open"
    is_replaced = sam.get("/jobs").int_at("jobs.size") == 2
    expect sam.get("/jobs/{job}").text_at("status")
      == if is_replaced { "withdrawn" } else { "open" }
  })
}

test "correcting the time zone doesn't post a turn twice" with scenarios {
  with_server(() => {
    (sam, ann) = (steward(), housemate("ann"))
    add_chore("gutters", effort: 1, every_days: 366)
    pass(15h)

    // It's the afternoon before the gutters' day there.
    start(["TIME_ZONE=Pacific/Honolulu"])
    finish(ann, sam, "gutters")
    pass(12h)
    expect sam.get("/jobs").int_at("jobs.size") == 1
  })
}

type DateShift = zone_goes_west | zone_goes_east | clock_goes_back

test "a turn is posted once, however and whenever the house's date shifts" with scenarios {
  (shift, shift_at) = (each(DateShift.all), each(0..8))
  (east, west) = ("Pacific/Kiritimati", "Pacific/Pago_Pago")  // They're 25 hours apart.
  scenes.with_server_in(if shift is :zone_goes_east { west } else { east }, () => {
    (sam, ann) = (steward(), housemate("ann"))
    add_chore("bins", effort: 1, every_days: 7, first_day: "2027-03-03")
    for step in 0..10 {
      pass(7h)
      if step == shift_at {
        match shift {
          :zone_goes_west => start(["TIME_ZONE={west}"])
          :zone_goes_east => start(["TIME_ZONE={east}"])
          :clock_goes_back => move_clock(-7h)
        }

        pass(0s)
      }

      if sam.get("/board").int_at("jobs.size") > 0 { finish(ann, sam, "bins") }
    }

    expect sam.get("/jobs").int_at("jobs.size") == 1
  })
}

test "a turn that was posted late isn't posted again when the clock is set back" with scenarios {
  is_respaced = each(false, true)
  with_server(() => {
    (sam, ann) = (steward(), housemate("ann"))
    add_chore("bins", effort: 1, every_days: 2)

    // The turn of March 2 passes while the server is down, so it posts that of March 4.
    kill()
    move_clock(64h)
    start([])
    pass(0s)
    move_clock(-2h)
    finish(ann, sam, "bins")
    if is_respaced { change_chore("bins", `{"every_days":1}`) }
    pass(12h)
    expect sam.get("/jobs").int_at("jobs.size") == 1
    pass(if is_respaced { 24h } else { 48h })
    expect sam.get("/jobs").int_at("jobs.size") == 2
  })
}
