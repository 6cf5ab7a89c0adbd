// These tests break each rule in `State.rules` on purpose. The routes never do, so nothing else
// would notice if a rule were weakened or removed.
import ./chore { Terms }

const first_day = Date { year: 2027, month: 3, day: 1 }

fn house() -> State {
  var state = State {}
  for name in ["ann", "bo"] {
    state.residents.put(name, Resident { name, moved_in: first_day })
  }

  state
}

// Returns whether the rules let `user_id` make this edit.
fn is_allowed(before: State, user_id: Str, make_edit: fn(edit State)) -> Bool {
  var after = copy before, tx = saved_state.fake_tx(user_id, Moment.epoch())
  make_edit(edit after)
  saved_state.run_rules(before, after, edit tx)
  tx.broken_rule is none
}

test "everyone who has lived here stays on record" {
  newcomer = Resident { name: "cy", moved_in: Date { ..first_day, day: 2 } }
  expect is_allowed(house(), "cy", state => state.residents.put("cy", newcomer))
  expect not is_allowed(house(), "ann", state => state.residents.put("bo", newcomer))
  expect not is_allowed(house(), "ann", state => state.residents.remove("bo"))
}

fn claimed_by_ann(after: Duration) -> Job {
  var job = Job("drains", Terms { name: "drains", effort: 1, every_days: 7 }, 100, Moment.epoch())
  job.claim_for("ann", Moment.epoch() + after)
  job
}

test "the reward that a member took a job at never changes" {
  var before = house(), dropped = claimed_by_ann(1h)
  before.jobs.put("job", dropped)
  dropped.drop_by("ann", Moment.epoch() + 2h)
  dearer = claimed_by_ann(9h)
  expect is_allowed(before, "ann", state => state.jobs.put("job", dropped))
  expect not is_allowed(before, "ann", state => state.jobs.put("job", dearer))
  expect not is_allowed(before, "ann", state => state.jobs.remove("job"))
}

fn save(edit state: State, job: Job, member: Str, earned: Int) {
  state.jobs.put("job", job)
  state.earned.put((first_day.year_month(), member), earned)
}

test "only reported work is confirmed, by the caller and for good" {
  var job = claimed_by_ann(1h), held = house(), reported = house(), confirmed = house()
  held.jobs.put("job", job)
  job.report_done("ann", first_day)
  reported.jobs.put("job", job)
  _ = job.confirm("bo")
  save(edit confirmed, job, "ann", 104)

  expect is_allowed(reported, "bo", state => save(edit state, job, "ann", 104))
  expect not is_allowed(reported, "ann", state => save(edit state, job, "ann", 104))
  expect not is_allowed(held, "bo", state => save(edit state, job, "ann", 104))
  reopened = claimed_by_ann(1h)
  expect not is_allowed(confirmed, "bo", state => save(edit state, reopened, "ann", 0))
}

test "earnings are the sum of confirmed rewards" {
  var job = claimed_by_ann(1h), before = house()
  job.report_done("ann", first_day)
  before.jobs.put("job", job)
  expect not is_allowed(before, "bo", state => save(edit state, job, "ann", 104))

  _ = job.confirm("bo")
  expect not is_allowed(before, "bo", state => save(edit state, job, "ann", 208))
  expect not is_allowed(before, "bo", state => save(edit state, job, "bo", 104))
}
