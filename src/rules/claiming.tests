import ./trial { broken_rule, claimed_by_ann, house, is_allowed, untaken }

test "a claim is the caller's own, at that moment's price" {
  (member, claimed_at) = (each("ann", "bo"), each(0h, 9h))
  var job = untaken()
  var before = house()
  before.jobs.put("job", job)
  job.claim_for(member, Moment.epoch() + claimed_at)
  expect is_allowed(before, "ann", state => state.jobs.put("job", job))
    == (member == "ann" and claimed_at == 0h)
}

test "a job is claimed only while it's open and not yet due" {
  // The job is due to be assigned a moment after this change is made, or just as it is.
  (age, is_due) = each((48h - 1ms, false), (48h, true))
  posted_at = Moment.epoch() - age
  var job = untaken(posted_at)

  // Ann has had it before, so her reward is the same at any moment.
  job.claim_for("ann", posted_at)
  job.release(posted_at)
  var before = house()
  before.jobs.put("job", job)
  job.claim_for("ann", posted_at)
  expect is_allowed(before, "ann", state => state.jobs.put("job", job)) == not is_due

  before.jobs.put("job", job)
  job.release(posted_at)
  job.claim_for("ann", posted_at + 1h)
  expect broken_rule(before, "ann", state => state.jobs.put("job", job))
    == "a job is claimed only while it's open and not yet due"
}

test "a job that anyone has taken keeps its start" {
  var before = house(), cheaper = untaken()
  before.jobs.put("job", cheaper)
  cheaper.reprice_if_untaken(99)
  expect is_allowed(before, "bo", state => state.jobs.put("job", cheaper))

  // Ann's reward differs too, so a later rule would also refuse this.
  before.jobs.put("job", claimed_by_ann(0h))
  cheaper.claim_for("ann", Moment.epoch())
  expect broken_rule(before, "ann", state => state.jobs.put("job", cheaper))
    == "a job that anyone has taken keeps its start"
}

test "the reward that a member took a job at never changes" {
  var before = house(), dropped = claimed_by_ann(1h)
  before.jobs.put("job", dropped)
  dropped.drop_by("ann", Moment.epoch() + 2h)
  dearer = claimed_by_ann(9h)
  expect is_allowed(before, "ann", state => state.jobs.put("job", dropped))
  expect not is_allowed(before, "ann", state => state.jobs.put("job", dearer))
  expect not is_allowed(before, "ann", state => state.jobs.remove("job"))
}
