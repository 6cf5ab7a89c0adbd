// What the house does by itself as time passes.
import server/http
import server/jobs
import server/saved_state { Tx }
import ./assignment
import ./calendar
import ./chore { Posting, plan }
import ./house
import ./job { Job }
import ./ledger
import ./state { State, database }

pub fn add_work(edit router: http.Router<Text>) {
  router.background(
    () => jobs.when_due(database, state => state.chores.times(it => it.posts), post)
  )
  router.background(
    () => jobs.when_due(database, state => state.jobs.times(it => it.deadlines), step_in)
  )
}

// Puts a chore's turn on the board, at what the month's plan now gives it.
fn post(edit state: State, edit tx: Tx, id: Str) {
  var chore = state.chores.get(id) else panic("a row that's due is there")
  today = calendar.of_house().day_of(tx.now)

  // The newest job was sent back after its report had scheduled this turn.
  if state.has_job_to_do(chore) {
    chore.next_post = none
    return state.chores.put(id, chore)
  }

  // The house has moved to a time zone where that day hasn't begun.
  if chore.scheduled_for is some(turn) and today < turn {
    chore.schedule(turn)
    return state.chores.put(id, chore)
  }

  day = chore.current_turn(today)
  month = day.year_month()
  turns = plan(state.chores.all().to_list(), month, ledger.pool_of(state, month))
  planned = turns.first_where(turn => turn.chore == id and turn.day == day)
    else panic("a chore's current turn is in its month's plan")

  job_id = tx.new_id()
  state.jobs.insert(job_id, Job(id, chore.terms, planned.starting_reward, tx.now))
  chore.newest = Posting { job: job_id, day: today }
  chore.next_post = none
  state.chores.put(id, chore)
}

// At a job's deadline, takes it from a holder who has run out of time, and assigns it if it's
// urgent.
fn step_in(edit state: State, edit tx: Tx, id: Str) {
  var job = state.jobs.get(id) else panic("a row that's due is there")
  if job.is_out_of_time(tx.now) { job.release(tx.now) }
  house.tidy(state, id, edit job, tx.now)
  if job.needs_assigning(tx.now) { assignment.assign(state, edit job, calendar.now_at(tx.now)) }
  state.jobs.put(id, job)
}
