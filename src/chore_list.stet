// The routes for the steward's list of chores, and the month's plan that follows from it.
import error
import format
import json { Json }
import time { Date, YearMonth }
import server/http { Created, Reply, Request, Response, SignedIn, Staff }
import server/verbs { Verbs }
import ./calendar { WhichMonth }
import ./chore { Chore, Terms, plan }
import ./house
import ./learning
import ./ledger
import ./state { State, database }

const max_chores = 200
const max_days_ahead = 366

pub fn add_routes(edit router: http.Router<Text>) {
  router.read("GET /chores", list)
  router.write("POST /chores", add)
  router.write("PATCH /chores/:id", change)
  router.write("DELETE /chores/:id", remove)
  router.read("GET /plan", show_plan)
}

data ChoreView is Json { id: Text, terms: format.Flat<Terms>, first_day: Date }
data ChoreList is Json { chores: List<ChoreView> }

fn view(id: Str, chore: Chore) -> ChoreView {
  ChoreView { id, terms: format.Flat(chore.terms), first_day: chore.first_day }
}

fn list(_: SignedIn<Text>, request: Request) -> ChoreList {
  database.read(request, state => ChoreList {
    chores: state.chores.all().to_list().map(((id, chore)) => view(id, chore)),
  })
}

data NewChore is Json { terms: format.Flat<Terms>, first_day: Date? }

fn add(steward: Staff<Text>, request: Request, new: NewChore) -> Response {
  database.write(request, steward, (state, tx) => {
    if state.chores.size() >= max_chores {
      fail error.conflict("the house already has {max_chores} chores", code: "too_many")
    }

    // Starting tomorrow lets the steward finish the list before anything is priced. The first chore
    // could otherwise be claimed while it had the pool to itself.
    today = calendar.of_house().day_of(tx.now)
    first_day = new.first_day else calendar.days_after(today, 1)
    error.check(
      0 <= time.days_between(today, first_day) <= max_days_ahead,
      "first_day has to be today or in the next {max_days_ahead} days",
    )

    terms = new.terms.value
    id = tx.new_id()
    value = learning.guessed_value(state, id, terms.effort)
    var chore = Chore { terms, first_day, value }
    chore.schedule(first_day)
    state.chores.insert(id, chore)
    house.reprice_todays_jobs(edit state, tx.now)
    Created(view(id, chore)).respond()
  })
}

fn change(steward: Staff<Text>, request: Request, id: Str, patch: http.Patch<Terms>) -> Response {
  database.write(request, steward, (state, tx) => {
    earlier = error.found(state.chores.get(id))
    terms = patch.applied_to(earlier.terms)
    var chore = Chore { ..earlier, terms }
    if terms.effort != earlier.terms.effort { learning.start_over(state, id, edit chore) }
    if terms.every_days != earlier.terms.every_days { reschedule(state, edit chore, tx.now) }

    state.chores.put(id, chore)
    house.reprice_todays_jobs(edit state, tx.now)
    http.json_of(200, view(id, chore))
  })
}

// Moves the turn that a chore awaits onto its new spacing. If that's today or past, it's due at
// once.
fn reschedule(state: State, edit chore: Chore, now: Moment) {
  if chore.newest is some(newest) and state.jobs.get(newest.job)?.done_on() is some(done_on) {
    chore.schedule_after(done_on)
  } else if chore.next_post is some(next_post) and next_post > now {
    chore.schedule_after(calendar.of_house().day_of(now))
  }
}

fn remove(steward: Staff<Text>, request: Request, id: Str) -> Response {
  database.write(request, steward, (state, tx) => {
    if not state.chores.has(id) { fail error.not_found() }
    state.chores.remove(id)
    house.tidy_board(edit state, tx.now)
    house.reprice_todays_jobs(edit state, tx.now)
    http.empty(204)
  })
}

data TurnView { chore: Text, day: Date, starting_reward: Int }
data PlanView is Json { month: YearMonth, pool: Int, turns: List<TurnView> }

fn show_plan(_: SignedIn<Text>, request: Request, which: WhichMonth) -> PlanView {
  month = which.or_current()
  database.read(request, state => {
    pool = ledger.pool_of(state, month)
    turns = plan(state.chores.all().to_list(), month, pool).map(turn => TurnView {
      chore: turn.chore,
      day: turn.day,
      starting_reward: turn.starting_reward,
    })

    PlanView { month, pool, turns }
  })
}
