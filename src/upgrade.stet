// Bringing up to date what an earlier version saved. That version gave a chore one unfinished job
// at a time, didn't record it as the chore's newest, and scheduled nothing until it was confirmed.
import server/rules
import ./calendar
import ./chore { Posting }
import ./house
import ./state { State, database }

// Call this before serving. It leaves data that's up to date as it is.
pub fn run() {
  for id in unrecorded_jobs(database.state()) {
    database.change(rules.no_caller(), (state, tx) => {
      tx.allow_when_full()
      record_as_newest(edit state, id)
    })
  }
}

fn unrecorded_jobs(state: State) -> List<Text> {
  state.live_jobs()
    .filter(((_, job)) => state.chores.get(job.chore) is some(chore) and chore.newest is none)
    .map(((id, _)) => id)
}

fn record_as_newest(edit state: State, id: Str) {
  job = state.jobs.get(id) else panic("a job is never removed")
  var chore = state.chores.get(job.chore) else panic("nothing else runs during an upgrade")

  // The time zone may have moved west since it was posted.
  posted_on = calendar.of_house().day_of(job.posted_at)
  chore.newest = Posting { job: id, day: max(posted_on, chore.scheduled_for else posted_on) }
  state.chores.put(job.chore, chore)
  house.schedule_if_reported(edit state, id, job)
}
