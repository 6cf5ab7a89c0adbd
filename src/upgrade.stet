// Bringing up to date what an earlier version saved. That version gave a chore one unfinished job
// at a time, didn't record it as the chore's newest, and scheduled nothing until it was confirmed.
import server/rules
import ./calendar
import ./chore { Posting }
import ./house
import ./job { Job }
import ./state { State, database }

// Call this before serving. It leaves data that's up to date as it is.
pub fn run() {
  saved = database.state()
  for (id, _) in saved.live_jobs().filter(((_, job)) => is_unrecorded(saved, job)) {
    database.change(rules.no_caller(), (state, tx) => {
      tx.allow_when_full()
      record_as_newest(edit state, id)
    })
  }
}

fn is_unrecorded(state: State, job: Job) -> Bool {
  job.is_live() and state.chores.get(job.chore) is some(chore) and chore.newest is none
}

fn record_as_newest(edit state: State, id: Str) {
  job = state.jobs.get(id) else panic("a job is never removed")
  if not is_unrecorded(state, job) { panic("nothing else runs during an upgrade") }
  var chore = state.chores.get(job.chore) else panic("an unrecorded job has a chore")

  // The stored day comes first, since the time zone may have moved since the job was posted.
  day = chore.scheduled_for else calendar.of_house().day_of(job.posted_at)
  chore.newest = Posting { job: id, day }
  state.chores.put(job.chore, chore)
  house.schedule_if_reported(edit state, id, job)
}
