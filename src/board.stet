// The routes for the job board.
import error
import json { Json }
import time { Date }
import server/http { Request, Response, SignedIn }
import server/saved_state { Tx }
import server/verbs { Verbs }
import ./calendar
import ./house
import ./job { HoldReason, Job }
import ./state { State, database }

pub fn add_routes(edit router: http.Router<Text>) {
  router.read("GET /board", show_board)
  router.read("GET /jobs", show_history)
  router.read("GET /jobs/:id", show_job)
  router.write("POST /jobs/:id/claim", claim_job)
  router.write("POST /jobs/:id/drop", drop_job)
  router.write("POST /jobs/:id/offer", offer_job)
  router.write("POST /jobs/:id/accept", accept_job)
  router.write("POST /jobs/:id/done", report_done)
  router.write("POST /jobs/:id/confirm", confirm)
  router.write("POST /jobs/:id/send-back", send_back)
}

data JobView is Json {
  id: Text,
  chore: Text,
  name: Text,
  status: Text,
  starting_reward: Int,
  reward: Int,  // the worker's, or if there's none, what the viewer would get by claiming it now
  posted_at: Moment,
  urgent_at: Moment,
  worker: Text?,
  offered_to: Text?,
  offered_reward: Int?,  // what that housemate would get by accepting
  finish_by: Moment? = none,
  held_because: HoldReason? = none,
  done_on: Date? = none,
  confirmed_by: Text? = none,
}

fn view(id: Str, job: Job, viewer: Str, now: Moment) -> JobView {
  shown = JobView {
    id,
    chore: job.chore,
    name: job.terms.name,
    status: job.status.word(),
    starting_reward: job.starting_reward,
    reward: job.price_for(job.worker() else viewer, now).reward,
    posted_at: job.posted_at,
    urgent_at: job.posted_at + job.terms.time_until_urgent(),
    worker: job.worker(),
    offered_to: job.offered_to(),
    offered_reward: job.handover_price()?.reward,
  }

  match job.status {
    :open(_) => shown
    :withdrawn => JobView { ..shown, reward: 0 }
    :held(hold) => JobView { ..shown, finish_by: hold.finish_by, held_because: hold.reason }
    :reported(report) => JobView { ..shown, done_on: report.done_on }
    :confirmed(paid) => JobView { ..shown, done_on: paid.done_on, confirmed_by: paid.confirmed_by }
  }
}

data JobList is Json { jobs: List<JobView> }

fn show_board(caller: SignedIn<Text>, request: Request) -> JobList {
  now = Clock.now()
  database.read(request, state => JobList {
    jobs: state.live_jobs().map(((id, job)) => view(id, job, caller.id, now)),
  })
}

type PageSize = Int where 1 <= it <= 200
data WhichPage is http.Query { from: Text = "", limit: PageSize = 50 }
data JobPage is Json { jobs: List<JobView>, next: Text? }

fn show_history(caller: SignedIn<Text>, request: Request, which: WhichPage) -> JobPage {
  now = Clock.now()
  database.read(request, state => {
    newest_first = state.jobs.all().reversed()
    page = newest_first.page(which.from, which.limit, (id, job) => view(id, job, caller.id, now))
    JobPage { jobs: page.items, next: page.next }
  })
}

fn show_job(caller: SignedIn<Text>, request: Request, id: Str) -> JobView {
  now = Clock.now()
  database.read(request, state => view(id, error.found(state.jobs.get(id)), caller.id, now))
}

fn claim_job(caller: SignedIn<Text>, request: Request, id: Str) -> Response {
  change_job(caller, request, id, (job, _, tx) => job.claim_for(tx.user_id, tx.now))
}

fn drop_job(caller: SignedIn<Text>, request: Request, id: Str) -> Response {
  change_job(caller, request, id, (job, _, tx) => job.drop_by(tx.user_id, tx.now))
}

data Handover is Json { to: Text? }

fn offer_job(caller: SignedIn<Text>, request: Request, id: Str, handover: Handover) -> Response {
  change_job(caller, request, id, (job, state, tx) => {
    job.offer_handover(tx.user_id, handover.to)

    // This refusal comes after the job's own.
    if handover.to is some(housemate) {
      error.check(state.lives_here(housemate), "a job can only be offered to a current member")
    }
  })
}

fn accept_job(caller: SignedIn<Text>, request: Request, id: Str) -> Response {
  change_job(caller, request, id, (job, _, tx) => job.accept_handover(tx.user_id, tx.now))
}

fn report_done(caller: SignedIn<Text>, request: Request, id: Str) -> Response {
  change_job(caller, request, id, (job, state, tx) => {
    job.report_done(tx.user_id, state.day_to_record(calendar.of_house().day_of(tx.now)))
  })
}

fn send_back(caller: SignedIn<Text>, request: Request, id: Str) -> Response {
  change_job(caller, request, id, (job, _, tx) => job.send_back(tx.user_id, tx.now))
}

fn confirm(caller: SignedIn<Text>, request: Request, id: Str) -> Response {
  database.write(request, caller, (state, tx) => {
    check_lives_here(state, tx.user_id)
    house.confirm(edit state, id, tx.user_id)
    changed_job(state, tx, id)
  })
}

fn change_job(
  caller: SignedIn<Text>,
  request: Request,
  id: Str,
  change: fn(edit Job, State, Tx) fails error.Error,
) -> Response {
  database.write(request, caller, (state, tx) => {
    check_lives_here(state, tx.user_id)
    var job = error.found(state.jobs.get(id))
    change(edit job, state, tx)
    house.tidy(state, id, edit job, tx.now)
    state.jobs.put(id, job)
    house.schedule_if_reported(edit state, id, job)
    changed_job(state, tx, id)
  })
}

// Sign-in already keeps everyone else out, but the proof of `State.rules` can't see that.
fn check_lives_here(state: State, member: Str) {
  if not state.lives_here(member) { fail error.forbidden() }
}

fn changed_job(state: State, tx: Tx, id: Str) -> Response {
  job = state.jobs.get(id) else panic("a job is never removed")
  http.json_of(200, view(id, job, tx.user_id, tx.now))
}
