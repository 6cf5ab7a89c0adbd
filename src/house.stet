// The changes to a job that reach beyond its own row.
import error
import ./state { State }

// Confirms a job, and pays its worker.
pub fn confirm(edit state: State, id: Str, housemate: Str) {
  var job = error.found(state.jobs.get(id))
  payment = job.confirm(housemate)
  state.jobs.put(id, job)

  key = (payment.done_on.year_month(), payment.member)
  state.earned.put(key, (state.earned.get(key) else 0) + payment.reward)
}
