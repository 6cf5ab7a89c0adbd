// These tests break each rule in `State.rules` on purpose. The routes never do, so nothing else
// would notice if a rule were weakened or removed.
import ./chore { Posting, Terms }

const first_day = Date { year: 2027, month: 3, day: 1 }
const terms = Terms { name: "drains", effort: 1, every_days: 7 }
const due = Moment.epoch() + 24h

// The chore that these tests' jobs belong to.
fn drains(newest: Str, next_post: Moment?) -> Chore {
  Chore {
    terms,
    first_day,
    value: 1000,
    next_post,
    newest: Posting { job: newest, day: first_day },
  }
}

fn house() -> State {
  var state = State {}
  state.chores.put("drains", drains("job", due))
  for name in ["ann", "bo"] {
    state.residents.put(name, Resident { name, moved_in: first_day })
  }

  state
}

// Returns the name of the first rule that stops `user_id` from making this edit.
fn broken_rule(before: State, user_id: Str, make_edit: fn(edit State)) -> Text? {
  var after = copy before, tx = saved_state.fake_tx(user_id, Moment.epoch())
  make_edit(edit after)
  saved_state.run_rules(before, after, edit tx)
  tx.broken_rule.map(broken => "{broken.text()}")
}

fn is_allowed(before: State, user_id: Str, make_edit: fn(edit State)) -> Bool {
  broken_rule(before, user_id, make_edit) is none
}

test "everyone who has lived here stays on record" {
  newcomer = Resident { name: "cy", moved_in: Date { ..first_day, day: 2 } }
  expect is_allowed(house(), "cy", state => state.residents.put("cy", newcomer))
  expect not is_allowed(house(), "ann", state => state.residents.put("bo", newcomer))
  expect not is_allowed(house(), "ann", state => state.residents.remove("bo"))

  leaver = Resident { name: "bo", moved_in: first_day, moved_out: first_day }
  expect is_allowed(house(), "ann", state => state.residents.put("bo", leaver))
  var before = house()
  before.residents.put("bo", leaver)
  returned = Resident { ..leaver, moved_out: none }
  expect not is_allowed(before, "ann", state => state.residents.put("bo", returned))
}

fn untaken(posted_at: Moment = Moment.epoch()) -> Job { Job("drains", terms, 100, posted_at) }

fn claimed_by_ann(after: Duration) -> Job {
  var job = untaken()
  job.claim_for("ann", Moment.epoch() + after)
  job
}

test "the reward that a member took a job at never changes" {
  var before = house(), dropped = claimed_by_ann(1h)
  before.jobs.put("job", dropped)
  dropped.drop_by("ann", Moment.epoch() + 2h)
  dearer = claimed_by_ann(9h)
  expect is_allowed(before, "ann", state => state.jobs.put("job", dropped))
  expect not is_allowed(before, "ann", state => state.jobs.put("job", dearer))
  expect not is_allowed(before, "ann", state => state.jobs.remove("job"))
}

test "a claim is the caller's own, at that moment's price" {
  (member, claimed_at) = (each("ann", "bo"), each(0h, 9h))
  var job = untaken()
  var before = house()
  before.jobs.put("job", job)
  job.claim_for(member, Moment.epoch() + claimed_at)
  expect is_allowed(before, "ann", state => state.jobs.put("job", job))
    == (member == "ann" and claimed_at == 0h)
}

test "a job is claimed only while it's open and not yet due" {
  // The job is due to be assigned a moment after this change is made, or just as it is.
  (age, is_due) = each((48h - 1ms, false), (48h, true))
  posted_at = Moment.epoch() - age
  var job = untaken(posted_at)

  // Ann has had it before, so her reward is the same at any moment.
  job.claim_for("ann", posted_at)
  job.release(posted_at)
  var before = house()
  before.jobs.put("job", job)
  job.claim_for("ann", posted_at)
  expect is_allowed(before, "ann", state => state.jobs.put("job", job)) == not is_due

  before.jobs.put("job", job)
  job.release(posted_at)
  job.claim_for("ann", posted_at + 1h)
  expect broken_rule(before, "ann", state => state.jobs.put("job", job))
    == "a job is claimed only while it's open and not yet due"
}

test "nobody loses a job that they're entitled to" {
  var before = house(), job = claimed_by_ann(1h)
  before.jobs.put("job", job)
  job.release(Moment.epoch())
  by = each("ann", "bo", "")
  expect is_allowed(before, by, state => state.jobs.put("job", job)) == (by == "ann")
  expect is_allowed(before, "bo", state => {
    move_out(edit state, "ann")
    state.jobs.put("job", job)
  })

  // Her 24 hours end just as this change is made, or a moment after it.
  for (claimed_at, is_late) in [(-24h, true), (-24h + 1ms, false)] {
    var late = claimed_by_ann(claimed_at)
    before.jobs.put("job", late)
    late.release(Moment.epoch())
    expect is_allowed(before, "", state => state.jobs.put("job", late)) == is_late
  }
}

fn offered_by_ann(housemate: Text?) -> Job {
  var job = claimed_by_ann(1h)
  job.offer_handover("ann", housemate)
  job
}

fn move_out(edit state: State, name: Str) {
  state.residents.put(name, Resident { name, moved_in: first_day, moved_out: first_day })
}

test "only its holder offers a job, to a housemate" {
  var before = house()
  move_out(edit before, "cy")
  before.jobs.put("job", claimed_by_ann(1h))
  (by, name) = (each("ann", "bo", ""), each("bo", "cy", "a stranger"))
  expect is_allowed(before, by, state => state.jobs.put("job", offered_by_ann(name)))
    == (by == "ann" and name == "bo")

  // Nobody else withdraws the offer, unless Bo moves out.
  before.jobs.put("job", offered_by_ann("bo"))
  expect is_allowed(before, by, state => state.jobs.put("job", offered_by_ann(none)))
    == (by == "ann")
  expect is_allowed(before, by, state => {
    move_out(edit state, "bo")
    state.jobs.put("job", offered_by_ann(none))
  })
}

test "being offered a job lets a housemate take it over, and do nothing else with it" {
  var before = house(), job = offered_by_ann("bo")
  before.jobs.put("job", job)
  job.accept_handover("bo", Moment.epoch())
  expect is_allowed(before, "bo", state => state.jobs.put("job", job))
  job.drop_by("bo", Moment.epoch())
  expect not is_allowed(before, "bo", state => state.jobs.put("job", job))
}

// Ann claimed it this long after it was posted, and Bo has accepted her offer.
fn handed_to_bo(after: Duration) -> Job {
  var job = claimed_by_ann(after)
  job.offer_handover("ann", "bo")
  job.accept_handover("bo", Moment.epoch())
  job
}

test "a job is handed over only when both agree" {
  (by, offered_to) = (each("ann", "bo", "cy", ""), each(some("bo"), some("cy"), none))
  var before = house()
  before.jobs.put("job", offered_by_ann(offered_to))
  expect is_allowed(before, by, state => state.jobs.put("job", handed_to_bo(1h)))
    == (by == "bo" and offered_to == "bo")

  // Nor can it be passed off as an assignment, or be handed over by nobody.
  var job = offered_by_ann(offered_to)
  job.release(Moment.epoch())
  job.assign_to("bo", Moment.epoch() + 1h)
  rule = "a job is handed over only when both agree"
  expect broken_rule(before, "ann", state => state.jobs.put("job", job)) == rule
  before.jobs.put("job", untaken())
  expect broken_rule(before, by, state => state.jobs.put("job", handed_to_bo(1h))) == rule
}

test "handing a job over buys no time" {
  var before = house()
  before.jobs.put("job", offered_by_ann("bo"))
  expect broken_rule(before, "bo", state => state.jobs.put("job", handed_to_bo(1h + 1ms)))
    == "handing a job over buys no time"
}

test "a handover sets no new reward, and isn't an assignment" {
  var before = house(), job = offered_by_ann("bo")
  before.jobs.put("job", job)

  // Bo takes it at a later climb, or is assigned it, and it comes back to him through Ann.
  job.release(Moment.epoch())
  if each(true, false) {
    job.claim_for("bo", Moment.epoch() + 9h)
  } else {
    job.assign_to("bo", Moment.epoch())
  }

  job.release(Moment.epoch())
  job.claim_for("ann", Moment.epoch() + 1h)
  job.offer_handover("ann", "bo")
  job.accept_handover("bo", Moment.epoch())
  expect broken_rule(before, "bo", state => state.jobs.put("job", job))
    == "a handover sets no new reward, and isn't an assignment"
}

test "a job doesn't come to its holder already on offer" {
  var before = house(), job = claimed_by_ann(1h)
  job.report_done("ann", first_day)
  before.jobs.put("job", job)
  job.send_back("bo", Moment.epoch())
  job.offer_handover("ann", "bo")
  expect broken_rule(before, "bo", state => state.jobs.put("job", job))
    == "only its holder offers a job, to a housemate"
}

test "reported work only goes back to its worker" {
  var before = house(), job = claimed_by_ann(1h)
  job.report_done("ann", first_day)
  before.jobs.put("job", job)
  job.send_back("bo", Moment.epoch())
  expect is_allowed(before, "bo", state => state.jobs.put("job", job))
  expect not is_allowed(before, "ann", state => state.jobs.put("job", job))

  job.release(Moment.epoch())
  expect not is_allowed(before, "bo", state => state.jobs.put("job", job))
  job.claim_for("bo", Moment.epoch())
  expect not is_allowed(before, "bo", state => state.jobs.put("job", job))
}

test "only its holder reports a job done" {
  var before = house(), job = claimed_by_ann(-30h)
  before.jobs.put("job", job)
  job.report_done("ann", first_day)
  expect is_allowed(before, "ann", state => state.jobs.put("job", job))
  expect not is_allowed(before, "bo", state => state.jobs.put("job", job))
  expect not is_allowed(house(), "ann", state => state.jobs.put("job", job))
}

fn save(edit state: State, job: Job, member: Str, earned: Int) {
  state.jobs.put("job", job)
  state.earned.put((first_day.year_month(), member), earned)
}

test "only reported work is confirmed, by the caller and for good" {
  var job = claimed_by_ann(1h), held = house(), reported = house(), confirmed = house()
  held.jobs.put("job", job)
  job.report_done("ann", first_day)
  reported.jobs.put("job", job)
  _ = job.confirm("bo")
  save(edit confirmed, job, "ann", 104)

  expect is_allowed(reported, "bo", state => save(edit state, job, "ann", 104))
  expect not is_allowed(reported, "ann", state => save(edit state, job, "ann", 104))
  expect not is_allowed(held, "bo", state => save(edit state, job, "ann", 104))

  // Confirming can't move the work to another day.
  var redated = claimed_by_ann(1h)
  redated.report_done("ann", Date { ..first_day, day: 2 })
  _ = redated.confirm("bo")
  expect not is_allowed(reported, "bo", state => save(edit state, redated, "ann", 104))

  reopened = claimed_by_ann(1h)
  expect not is_allowed(confirmed, "bo", state => save(edit state, reopened, "ann", 0))
}

test "only someone who lives here takes or confirms a job" {
  var before = house()
  move_out(edit before, "cy")
  name = each("bo", "cy", "a stranger", "")

  var taken = claimed_by_ann(1h), done = claimed_by_ann(1h)
  taken.release(Moment.epoch())
  before.jobs.put("job", taken)
  taken.claim_for(name, Moment.epoch())
  expect is_allowed(before, name, state => state.jobs.put("job", taken)) == (name == "bo")

  done.report_done("ann", first_day)
  before.jobs.put("job", done)
  _ = done.confirm(name)
  expect is_allowed(before, name, state => save(edit state, done, "ann", 104)) == (name == "bo")
}

test "earnings are the sum of confirmed rewards" {
  var job = claimed_by_ann(1h), before = house()
  job.report_done("ann", first_day)
  before.jobs.put("job", job)
  expect not is_allowed(before, "bo", state => save(edit state, job, "ann", 104))

  _ = job.confirm("bo")
  expect not is_allowed(before, "bo", state => save(edit state, job, "ann", 208))
  expect not is_allowed(before, "bo", state => save(edit state, job, "bo", 104))
}

test "a job that anyone has taken keeps its start" {
  var before = house(), cheaper = untaken()
  before.jobs.put("job", cheaper)
  cheaper.reprice_if_untaken(99)
  expect is_allowed(before, "bo", state => state.jobs.put("job", cheaper))

  // Ann's reward differs too, so a later rule would also refuse this.
  before.jobs.put("job", claimed_by_ann(0h))
  cheaper.claim_for("ann", Moment.epoch())
  expect broken_rule(before, "ann", state => state.jobs.put("job", cheaper))
    == "a job that anyone has taken keeps its start"
}

fn post_newer(edit state: State) {
  state.jobs.put("newer", untaken())
  state.chores.put("drains", drains("newer", none))
}

test "only a chore's newest job is open" {
  var before = house(), job = untaken()
  before.jobs.put("job", job)
  expect not is_allowed(before, "", post_newer)
  expect not is_allowed(before, "", state => state.jobs.put("newer", untaken()))

  job.claim_for("ann", Moment.epoch())
  job.report_done("ann", first_day)
  before.jobs.put("job", job)
  expect is_allowed(before, "", post_newer)

  post_newer(edit before)
  job.send_back("bo", Moment.epoch())
  before.jobs.put("job", job)
  job.release(Moment.epoch())
  expect not is_allowed(before, "ann", state => state.jobs.put("job", job))
  job.withdraw_if_open()
  expect is_allowed(before, "ann", state => state.jobs.put("job", job))

  // Nor can an older job be made the newest again.
  var newer = claimed_by_ann(0h)
  newer.report_done("ann", first_day)
  before.jobs.put("newer", newer)
  expect not is_allowed(before, "", state => state.chores.put("drains", drains("job", due)))
}

test "a chore never waits for a confirmation" {
  var before = house(), job = claimed_by_ann(1h)
  before.jobs.put("job", job)
  expect is_allowed(before, "", state => state.chores.put("drains", drains("job", none)))

  before.chores.put("drains", drains("job", none))
  job.report_done("ann", first_day)
  expect not is_allowed(before, "ann", state => state.jobs.put("job", job))
  expect is_allowed(before, "ann", state => {
    state.jobs.put("job", job)
    state.chores.put("drains", drains("job", due))
  })

  var reported = house()
  reported.jobs.put("job", job)
  expect not is_allowed(reported, "", state => state.chores.put("drains", drains("job", none)))
}

const march = first_day.year_month()
const april = YearMonth { year: 2027, month: 4 }

fn figures_of(name: Str) -> Figures {
  entry = figures.Entry {
    member: name,
    name,
    days_at_home: 31,
    earned: 0,
    pending: 0,
    brought_forward: 0,
    starts_afresh: false,
    is_newcomer: false,
  }

  Figures([entry], 900)
}

fn close_month(edit state: State, month: YearMonth) {
  state.closed_months.put(month, figures_of("ann"))
}

test "a closed month's figures never change" {
  var before = house()
  close_month(edit before, march)
  rule = "a closed month's figures never change"
  expect broken_rule(before, "ann", state => state.closed_months.put(march, figures_of("bo")))
    == rule
  expect broken_rule(before, "ann", state => state.closed_months.remove(march)) == rule
}

test "months close in order, once their work is judged" {
  var before = house(), job = claimed_by_ann(1h)
  expect is_allowed(before, "ann", state => close_month(edit state, march))
  expect not is_allowed(before, "ann", state => close_month(edit state, april))

  close_month(edit before, march)
  expect is_allowed(before, "ann", state => close_month(edit state, april))
  job.report_done("ann", april.last_day())
  before.jobs.put("job", job)
  expect not is_allowed(before, "ann", state => close_month(edit state, april))
}

test "a closed month's days away never change" {
  var before = house()
  before.days_away.put(("ann", first_day), ())
  close_month(edit before, march)
  expect is_allowed(before, "ann", state => state.days_away.put(("ann", april.first_day()), ()))
  expect not is_allowed(before, "ann", state => state.days_away.put(("ann", march.last_day()), ()))
  expect not is_allowed(before, "ann", state => state.days_away.remove(("ann", first_day)))
}

test "a report or a move is dated after the closed months" {
  day = each(Date { ..first_day, month: 2 }, march.last_day(), april.first_day())
  var before = house(), job = claimed_by_ann(1h)
  before.jobs.put("job", job)
  close_month(edit before, march)
  job.report_done("ann", day)
  (newcomer, leaver) = (
    Resident { name: "cy", moved_in: day },
    Resident { name: "bo", moved_in: first_day, moved_out: day },
  )

  is_open = day > march.last_day()
  expect is_allowed(before, "ann", state => state.jobs.put("job", job)) == is_open
  expect is_allowed(before, "ann", state => state.residents.put("cy", newcomer)) == is_open
  expect is_allowed(before, "ann", state => state.residents.put("bo", leaver)) == is_open
}

test "a closed month's pool never changes" {
  var before = house()
  close_month(edit before, march)
  expect is_allowed(before, "ann", state => state.pools.put(april.first_day(), 500))
  expect not is_allowed(before, "ann", state => state.pools.put(first_day, 500))
}

test "no work is paid in a closed month" {
  var before = house(), job = claimed_by_ann(1h)
  job.report_done("ann", first_day)
  before.jobs.put("job", job)
  close_month(edit before, march)
  _ = job.confirm("bo")
  expect broken_rule(before, "bo", state => save(edit state, job, "ann", 104))
    == "no work is paid in a closed month"
}
