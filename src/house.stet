// The changes that have to keep several tables in step.
import error
import ./calendar
import ./chore { plan }
import ./climb { top_markup }
import ./job { Job }
import ./learning
import ./ledger
import ./rules/pay { credit_for }
import ./state { State }

// Once a chore's newest job is reported, its next turn is the first after the day of that report.
pub fn schedule_if_reported(edit state: State, id: Str, job: Job) {
  :reported(report) = job.status else return
  if not state.is_newest(id, job) { return }
  var chore = state.chores.get(job.chore) else panic("a removed chore has no newest job")
  chore.schedule_after(report.done_on)
  state.chores.put(job.chore, chore)
}

// Confirms a job, pays its worker, and learns from their claim.
pub fn confirm(edit state: State, id: Str, housemate: Str) {
  // A chore that had to be forced on someone never gets cheaper for it.
  claim if (old state).jobs.row(id) is some(done) and not done.times_assigned.is_empty() {
    value_of(state, done.chore) >= value_of(old state, done.chore)
  }

  // A job that was priced before the steward's latest guess says nothing about that guess.
  claim if (old state).jobs.row(id) is some(done)
      and (old state).chores.row(done.chore)?.terms.effort != some(done.terms.effort) {
    value_of(state, done.chore) == value_of(old state, done.chore)
  }

  // A lesson covers all the chore's jobs so far. One of those only changes the value again by
  // adding to a run of assignments.
  claim if (old state).jobs.row(id) is some(done)
      and (old state).chores.row(done.chore) is some(earlier)
      and value_of(state, done.chore) != earlier.value {
    if earlier.newest_at_last_lesson is some(newest) and id <= newest {
      not done.times_assigned.is_empty() and earlier.assigned_in_a_row >= 1
    } else {
      state.chores.row(done.chore)?.newest_at_last_lesson == earlier.newest?.job
    }
  }

  // Each assigned job adds to the run. From the third, one that climbed all the way leaves its
  // chore level with every other, or above.
  claim if succeeds
      and (old state).jobs.row(id) is some(done)
      and (old state).chores.row(done.chore) is some(earlier)
      and done.terms.effort == earlier.terms.effort
      and not done.times_assigned.is_empty() {
    state.chores.row(done.chore)?.assigned_in_a_row == earlier.assigned_in_a_row + 1
      and (earlier.assigned_in_a_row < 2
        or not climbed_to_the_top(done)
        or has_caught_up(state, done.chore))
  }

  // Confirming neither brings a turn forward nor adds one.
  claim every chore: Text {
    state.chores.row(chore)?.next_post == (old state).chores.row(chore)?.next_post
      and state.chores.row(chore)?.scheduled_for == (old state).chores.row(chore)?.scheduled_for
  }

  var job = error.found(state.jobs.get(id))
  payment = job.confirm(housemate)
  state.jobs.put(id, job)

  key = (payment.done_on.year_month(), payment.member)
  state.earned.put(key, (state.earned.get(key) else 0) + payment.reward)
  learning.learn_from(edit state, id, job, payment.member)
}

spec fn climbed_to_the_top(job: Job) -> Bool {
  job.status is :reported(report) and job.first_prices.get(report.member)?.markup == top_markup
}

spec fn has_caught_up(state: State, id: Text) -> Bool {
  own = state.chores.row(id) else return false
  every (_, other) in state.chores.entries() {
    learning.is_level_or_above(own.value, own.terms.effort, other)
  }
}

spec fn value_of(state: State, chore: Text) -> Int { state.chores.row(chore)?.value else 0 }

// Call this before saving a job that's held by or offered to someone who may have moved out, that a
// newer job may have replaced, or whose chore may be gone.
pub fn tidy(state: State, id: Str, edit job: Job, now: Moment) {
  if job.status is :held(hold) and not state.lives_here(hold.member) { job.release(now) }
  if job.offered_to() is some(housemate) and not state.lives_here(housemate) { job.end_offer() }
  if not state.is_newest(id, job) { job.withdraw_if_open() }
}

pub fn tidy_board(edit state: State, now: Moment) {
  for id in state.jobs.all_by(it => it.live_for_chore).keys() {
    // Tidying changes nobody's pay, as the proof of `State.rules` needs to know.
    invariant identical(state.earned, old state.earned)

    saved = state.jobs.get(id) else panic("a job is never removed")
    var job = copy saved
    tidy(state, id, edit job, now)
    prove credit_for(job) == credit_for(saved)
    if job != saved { state.jobs.put(id, job) }
  }
}

// Call this after a change to the chores or the pool. It gives each job that was posted today, and
// that nobody has taken, the start that the plan now has for its chore today.
pub fn reprice_todays_jobs(edit state: State, now: Moment) {
  claim identical(state.pools, old state.pools)

  today = calendar.of_house().day_of(now)
  month = today.year_month()
  for turn in plan(state.chores.all().to_list(), month, ledger.pool_of(state, month)) {
    if turn.day != today { continue }
    id = state.chores.get(turn.chore)?.newest?.job else continue
    saved = state.jobs.get(id) else panic("a job is never removed")
    if calendar.of_house().day_of(saved.posted_at) != today { continue }

    var job = copy saved
    job.reprice_if_untaken(turn.starting_reward)
    if job != saved { state.jobs.put(id, job) }
  }
}
