import ./trial { claimed_by_ann, first_day, house, is_allowed, move_out, offered_by_ann }

test "nobody loses a job that they're entitled to" {
  var before = house(), job = claimed_by_ann(1h)
  before.jobs.put("job", job)
  job.release(Moment.epoch())
  by = each("ann", "bo", "")
  expect is_allowed(before, by, state => state.jobs.put("job", job)) == (by == "ann")
  expect is_allowed(before, "bo", state => {
    move_out(edit state, "ann")
    state.jobs.put("job", job)
  })

  // Her 24 hours end just as this change is made, or a moment after it.
  for (claimed_at, is_late) in [(-24h, true), (-24h + 1ms, false)] {
    var late = claimed_by_ann(claimed_at)
    before.jobs.put("job", late)
    late.release(Moment.epoch())
    expect is_allowed(before, "", state => state.jobs.put("job", late)) == is_late
  }
}

test "being offered a job lets a housemate take it over, and do nothing else with it" {
  var before = house(), job = offered_by_ann("bo")
  before.jobs.put("job", job)
  job.accept_handover("bo", Moment.epoch())
  expect is_allowed(before, "bo", state => state.jobs.put("job", job))
  job.drop_by("bo", Moment.epoch())
  expect not is_allowed(before, "bo", state => state.jobs.put("job", job))
}

test "reported work only goes back to its worker" {
  var before = house(), job = claimed_by_ann(1h)
  job.report_done("ann", first_day)
  before.jobs.put("job", job)
  job.send_back("bo", Moment.epoch())
  expect is_allowed(before, "bo", state => state.jobs.put("job", job))
  expect not is_allowed(before, "ann", state => state.jobs.put("job", job))

  job.release(Moment.epoch())
  expect not is_allowed(before, "bo", state => state.jobs.put("job", job))
  job.claim_for("bo", Moment.epoch())
  expect not is_allowed(before, "bo", state => state.jobs.put("job", job))
}
