// The changes that have to keep several tables in step.
import error
import ./calendar
import ./job { Job }
import ./learning
import ./state { State }

// Confirms a job, pays its worker, learns from their claim, and schedules its chore's next turn.
pub fn confirm(edit state: State, id: Str, housemate: Str) {
  var job = error.found(state.jobs.get(id))
  payment = job.confirm(housemate)
  state.jobs.put(id, job)

  key = (payment.done_on.year_month(), payment.member)
  state.earned.put(key, (state.earned.get(key) else 0) + payment.reward)

  // Only the worker's own first claim counts, so dropping a job and waiting can't raise a value.
  var chore = state.chores.get(job.chore) else return
  claimed_at = job.accepted_by(payment.member).markup
  usual = learning.usual_markup(state.chores.all().values())
  chore.value = learning.learn(chore.value, chore.terms.effort, claimed_at, usual)
  chore.next_post = calendar.of_house().start_of(chore.turn_after(payment.done_on))
  state.chores.put(job.chore, chore)
}

// Call this before saving a job that may have gone back on the board.
pub fn tidy(state: State, edit job: Job) {
  if not state.chores.has(job.chore) { job.withdraw_if_open() }
}

pub fn tidy_board(edit state: State) {
  for (id, saved) in state.live_jobs() {
    var job = copy saved
    tidy(state, edit job)
    if job != saved { state.jobs.put(id, job) }
  }
}
