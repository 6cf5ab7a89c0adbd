import server/scenarios { start }
import ./scenes { act, log_in, pass, statuses, steward, with_old_house }

// A store's journal, as the version before `Chore.newest` wrote it in a scene. On March 1, Sam
// added the daily Dishes, and Ann claimed them for 323.
const held: [u8] = embed "old_houses/held.journal"

// The same, after she had reported them that day.
const reported: [u8] = embed "old_houses/reported.journal"

// The same again, but with the chore added at 12:00 UTC and not at 09:00.
const reported_at_noon: [u8] = embed "old_houses/reported_at_noon.journal"

test "a job that an earlier version posted is its chore's newest" with scenarios {
  with_old_house(held, 1h, () => {
    (sam, ann) = (steward(), log_in("ann"))
    expect act(ann, scenes.job_for(ann, "Dishes"), "drop").text_at("status") == "open"
    scenes.finish(ann, sam, "Dishes")
    expect ann.get("/me/balance").int_at("earned") == 323
    pass(14h)
    expect sam.get("/board").int_at("jobs.size") == 1
  })
}

test "an old job's turn isn't posted again if the time zone moves west at the upgrade"
    with scenarios {
  // It's still February 28 there.
  with_old_house(held, 0s, zone: "Pacific/Honolulu", () => {
    (sam, ann) = (steward(), log_in("ann"))
    job = scenes.job_for(ann, "Dishes")
    expect act(ann, job, "done").status() == 200 and act(sam, job, "confirm").status() == 200
    pass(12h)
    expect sam.get("/jobs").int_at("jobs.size") == 1
  })
}

test "a chore that an earlier version left waiting on a report comes round again" with scenarios {
  with_old_house(reported, 24h * 4, () => {
    (sam, ann) = (steward(), log_in("ann"))
    expect statuses(sam) == "reported open"
    board = sam.get("/board")
    expect board.int_at("jobs.1.starting_reward") == 323

    // Neither a restart, a confirmation nor the next midnight adds a job.
    start([])
    expect act(sam, board.text_at("jobs.0.id"), "confirm").int_at("reward") == 323
    expect scenes.earned_and_pending(ann) == (323, 0)
    pass(24h)
    expect statuses(sam) == "open"

    _ = scenes.report(ann, "Dishes")
    pass(14h)
    expect statuses(sam) == "reported"
    pass(1h)
    expect statuses(sam) == "reported open"
  })
}

test "a chore that an earlier version left waiting isn't posted before the day after its report"
    with scenarios {
  with_old_house(reported, 14h, () => {
    expect statuses(steward()) == "reported"
    pass(1h)
    expect statuses(steward()) == "reported open"
  })
}

test "no turn is skipped if the time zone moves east at the upgrade" with scenarios {
  // The job was posted on March 1 in the old zone, at what's March 2 in the new one.
  with_old_house(reported_at_noon, 4h, zone: "Pacific/Kiritimati", () => {
    expect statuses(steward()) == "reported open"
  })
}

test "an earlier version's house has standings from the month that it opened" with scenarios {
  with_old_house(reported, 24h * 62, () => {
    expect scenes.close("2027-02").status() == 404
    expect scenes.close("2027-03").text_at("error") == "unconfirmed_work"
    sam = steward()
    expect act(sam, sam.get("/board").text_at("jobs.0.id"), "confirm").status() == 200
    expect scenes.column("2027-05", "brought_forward") == [-108, 215, -107]  // Three live here.
    expect scenes.close("2027-03").status() == 200
  })
}

test "a job that was claimed under an earlier version can be handed over" with scenarios {
  with_old_house(held, 1h, () => {
    (sam, ann) = (steward(), log_in("ann"))
    (job, board) = (scenes.job_for(ann, "Dishes"), ann.get("/board"))
    expect not board.contains("offered_to") and scenes.offer(ann, job, "sam").status() == 200
    accepted = act(sam, job, "accept")
    expect accepted.int_at("reward") == 323
    expect accepted.text_at("finish_by") == board.text_at("jobs.0.finish_by")
  })
}
