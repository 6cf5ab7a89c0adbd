import time { Date }
import ./trial { claimed_by_ann, first_day, house, is_allowed, save }

test "only its holder reports a job done" {
  var before = house(), job = claimed_by_ann(-30h)
  before.jobs.put("job", job)
  job.report_done("ann", first_day)
  expect is_allowed(before, "ann", state => state.jobs.put("job", job))
  expect not is_allowed(before, "bo", state => state.jobs.put("job", job))
  expect not is_allowed(house(), "ann", state => state.jobs.put("job", job))
}

test "only reported work is confirmed, by the caller and for good" {
  var job = claimed_by_ann(1h), held = house(), reported = house(), confirmed = house()
  held.jobs.put("job", job)
  job.report_done("ann", first_day)
  reported.jobs.put("job", job)
  _ = job.confirm("bo")
  save(edit confirmed, job, "ann", 104)

  expect is_allowed(reported, "bo", state => save(edit state, job, "ann", 104))
  expect not is_allowed(reported, "ann", state => save(edit state, job, "ann", 104))
  expect not is_allowed(held, "bo", state => save(edit state, job, "ann", 104))

  // Confirming can't move the work to another day.
  var redated = claimed_by_ann(1h)
  redated.report_done("ann", Date { ..first_day, day: 2 })
  _ = redated.confirm("bo")
  expect not is_allowed(reported, "bo", state => save(edit state, redated, "ann", 104))

  reopened = claimed_by_ann(1h)
  expect not is_allowed(confirmed, "bo", state => save(edit state, reopened, "ann", 0))
}

test "earnings are the sum of confirmed rewards" {
  var job = claimed_by_ann(1h), before = house()
  job.report_done("ann", first_day)
  before.jobs.put("job", job)
  expect not is_allowed(before, "bo", state => save(edit state, job, "ann", 104))

  _ = job.confirm("bo")
  expect not is_allowed(before, "bo", state => save(edit state, job, "ann", 208))
  expect not is_allowed(before, "bo", state => save(edit state, job, "bo", 104))
}
