// A small house in which this folder's tests break each rule on purpose. The routes never do, so
// nothing else would notice if a rule were weakened, or left out of `State.rules`.
import time { Date }
import server/saved_state
import ../chore { Chore, Posting, Terms }
import ../job { Job }
import ../state { Resident, State }

pub const first_day = Date { year: 2027, month: 3, day: 1 }
const terms = Terms { name: "drains", effort: 1, every_days: 7 }
pub const due = Moment.epoch() + 24h

// The chore that these tests' jobs belong to.
pub fn drains(newest: Str, next_post: Moment?) -> Chore {
  Chore {
    terms,
    first_day,
    value: 1000,
    next_post,
    newest: Posting { job: newest, day: first_day },
  }
}

pub fn house() -> State {
  var state = State {}
  state.chores.put("drains", drains("job", due))
  for name in ["ann", "bo"] {
    state.residents.put(name, Resident { name, moved_in: first_day })
  }

  state
}

// Returns the name of the first rule that stops `user_id` from making this edit.
pub fn broken_rule(before: State, user_id: Str, make_edit: fn(edit State)) -> Text? {
  var after = copy before, tx = saved_state.fake_tx(user_id, Moment.epoch())
  make_edit(edit after)
  saved_state.run_rules(before, after, edit tx)
  tx.broken_rule.map(broken => "{broken.text()}")
}

pub fn is_allowed(before: State, user_id: Str, make_edit: fn(edit State)) -> Bool {
  broken_rule(before, user_id, make_edit) is none
}

pub fn untaken(posted_at: Moment = Moment.epoch()) -> Job { Job("drains", terms, 100, posted_at) }

pub fn claimed_by_ann(after: Duration) -> Job {
  var job = untaken()
  job.claim_for("ann", Moment.epoch() + after)
  job
}

pub fn offered_by_ann(housemate: Text?) -> Job {
  var job = claimed_by_ann(1h)
  job.offer_handover("ann", housemate)
  job
}

pub fn move_out(edit state: State, name: Str) {
  state.residents.put(name, Resident { name, moved_in: first_day, moved_out: first_day })
}

pub fn save(edit state: State, job: Job, member: Str, earned: Int) {
  state.jobs.put("job", job)
  state.earned.put((first_day.year_month(), member), earned)
}
