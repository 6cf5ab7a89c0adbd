import ./trial { claimed_by_ann, drains, due, first_day, house, is_allowed, untaken }

fn post_newer(edit state: State) {
  state.jobs.put("newer", untaken())
  state.chores.put("drains", drains("newer", none))
}

test "only a chore's newest job is open" {
  var before = house(), job = untaken()
  before.jobs.put("job", job)
  expect not is_allowed(before, "", post_newer)
  expect not is_allowed(before, "", state => state.jobs.put("newer", untaken()))

  job.claim_for("ann", Moment.epoch())
  job.report_done("ann", first_day)
  before.jobs.put("job", job)
  expect is_allowed(before, "", post_newer)

  post_newer(edit before)
  job.send_back("bo", Moment.epoch())
  before.jobs.put("job", job)
  job.release(Moment.epoch())
  expect not is_allowed(before, "ann", state => state.jobs.put("job", job))
  job.withdraw_if_open()
  expect is_allowed(before, "ann", state => state.jobs.put("job", job))

  // Nor can an older job be made the newest again.
  var newer = claimed_by_ann(0h)
  newer.report_done("ann", first_day)
  before.jobs.put("newer", newer)
  expect not is_allowed(before, "", state => state.chores.put("drains", drains("job", due)))
}

test "a chore never waits for a confirmation" {
  var before = house(), job = claimed_by_ann(1h)
  before.jobs.put("job", job)
  expect is_allowed(before, "", state => state.chores.put("drains", drains("job", none)))

  before.chores.put("drains", drains("job", none))
  job.report_done("ann", first_day)
  expect not is_allowed(before, "ann", state => state.jobs.put("job", job))
  expect is_allowed(before, "ann", state => {
    state.jobs.put("job", job)
    state.chores.put("drains", drains("job", due))
  })

  var reported = house()
  reported.jobs.put("job", job)
  expect not is_allowed(reported, "", state => state.chores.put("drains", drains("job", none)))
}
