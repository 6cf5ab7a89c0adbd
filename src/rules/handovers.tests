import ./trial {
  broken_rule, claimed_by_ann, first_day, house, is_allowed, move_out, offered_by_ann, untaken,
}

test "only its holder offers a job, to a housemate" {
  var before = house()
  move_out(edit before, "cy")
  before.jobs.put("job", claimed_by_ann(1h))
  (by, name) = (each("ann", "bo", ""), each("bo", "cy", "a stranger"))
  expect is_allowed(before, by, state => state.jobs.put("job", offered_by_ann(name)))
    == (by == "ann" and name == "bo")

  // Nobody else withdraws the offer, unless Bo moves out.
  before.jobs.put("job", offered_by_ann("bo"))
  expect is_allowed(before, by, state => state.jobs.put("job", offered_by_ann(none)))
    == (by == "ann")
  expect is_allowed(before, by, state => {
    move_out(edit state, "bo")
    state.jobs.put("job", offered_by_ann(none))
  })
}

test "a job doesn't come to its holder already on offer" {
  var before = house(), job = claimed_by_ann(1h)
  job.report_done("ann", first_day)
  before.jobs.put("job", job)
  job.send_back("bo", Moment.epoch())
  job.offer_handover("ann", "bo")
  expect broken_rule(before, "bo", state => state.jobs.put("job", job))
    == "only its holder offers a job, to a housemate"
}

// Ann claimed it this long after it was posted, and Bo has accepted her offer.
fn handed_to_bo(after: Duration) -> Job {
  var job = claimed_by_ann(after)
  job.offer_handover("ann", "bo")
  job.accept_handover("bo", Moment.epoch())
  job
}

test "a job is handed over only when both agree" {
  (by, offered_to) = (each("ann", "bo", "cy", ""), each(some("bo"), some("cy"), none))
  var before = house()
  before.jobs.put("job", offered_by_ann(offered_to))
  expect is_allowed(before, by, state => state.jobs.put("job", handed_to_bo(1h)))
    == (by == "bo" and offered_to == "bo")

  // Nor can it be passed off as an assignment, or be handed over by nobody.
  var job = offered_by_ann(offered_to)
  job.release(Moment.epoch())
  job.assign_to("bo", Moment.epoch() + 1h)
  rule = "a job is handed over only when both agree"
  expect broken_rule(before, "ann", state => state.jobs.put("job", job)) == rule
  before.jobs.put("job", untaken())
  expect broken_rule(before, by, state => state.jobs.put("job", handed_to_bo(1h))) == rule
}

test "handing a job over buys no time" {
  var before = house()
  before.jobs.put("job", offered_by_ann("bo"))
  expect broken_rule(before, "bo", state => state.jobs.put("job", handed_to_bo(1h + 1ms)))
    == "handing a job over buys no time"
}

test "a handover sets no new reward, and isn't an assignment" {
  var before = house(), job = offered_by_ann("bo")
  before.jobs.put("job", job)

  // Bo takes it at a later climb, or is assigned it, and it comes back to him through Ann.
  job.release(Moment.epoch())
  if each(true, false) {
    job.claim_for("bo", Moment.epoch() + 9h)
  } else {
    job.assign_to("bo", Moment.epoch())
  }

  job.release(Moment.epoch())
  job.claim_for("ann", Moment.epoch() + 1h)
  job.offer_handover("ann", "bo")
  job.accept_handover("bo", Moment.epoch())
  expect broken_rule(before, "bo", state => state.jobs.put("job", job))
    == "a handover sets no new reward, and isn't an assignment"
}
