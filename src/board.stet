// The routes for the job board.
import error
import json { Json }
import server/http { Request, Response, SignedIn }
import server/saved_state { Tx }
import server/verbs { Verbs }
import ./job { Job }
import ./state { database }

pub fn add_routes(edit router: http.Router<Text>) {
  router.read("GET /board", show_board)
  router.read("GET /jobs/:id", show_job)
  router.write("POST /jobs/:id/claim", claim_job)
  router.write("POST /jobs/:id/drop", drop_job)
}

data JobView is Json {
  id: Text,
  chore: Text,
  name: Text,
  status: Text,
  starting_reward: Int,
  reward: Int,  // the worker's, or if there's none, what the viewer would get by claiming it now
  posted_at: Moment,
  worker: Text?,
  finish_by: Moment? = none,
}

fn view(id: Str, job: Job, viewer: Str, now: Moment) -> JobView {
  var shown = JobView {
    id,
    chore: job.chore,
    name: job.terms.name,
    status: job.status.word(),
    starting_reward: job.starting_reward,
    reward: job.offer_to(job.worker() else viewer, now).reward,
    posted_at: job.posted_at,
    worker: job.worker(),
  }

  if job.status is :held(hold) { shown.finish_by = hold.finish_by }
  shown
}

data JobList is Json { jobs: List<JobView> }

fn show_board(caller: SignedIn<Text>, request: Request) -> JobList {
  now = Clock.now()
  database.read(request, state => JobList {
    jobs: state.live_jobs().map(((id, job)) => view(id, job, caller.id, now)),
  })
}

fn show_job(caller: SignedIn<Text>, request: Request, id: Str) -> JobView {
  now = Clock.now()
  database.read(request, state => view(id, error.found(state.jobs.get(id)), caller.id, now))
}

fn claim_job(caller: SignedIn<Text>, request: Request, id: Str) -> Response {
  change_job(caller, request, id, (job, tx) => job.claim_for(tx.user_id, tx.now))
}

fn drop_job(caller: SignedIn<Text>, request: Request, id: Str) -> Response {
  change_job(caller, request, id, (job, tx) => job.drop_by(tx.user_id, tx.now))
}

fn change_job(
  caller: SignedIn<Text>,
  request: Request,
  id: Str,
  change: fn(edit Job, Tx) fails error.Error,
) -> Response {
  database.write(request, caller, (state, tx) => {
    var job = error.found(state.jobs.get(id))
    change(edit job, tx)
    state.jobs.put(id, job)
    http.json_of(200, view(id, job, tx.user_id, tx.now))
  })
}
