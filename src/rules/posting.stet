// The rules on which of a chore's jobs is open, and when the chore waits.
import server/saved_state { Tx }
import ../state { State }

// A job is posted or reopened only as its chore's newest. It stays the newest until it's no longer
// to do, and only a new job replaces it.
pub fn only_newest_jobs_open(before: State, after: State, edit tx: Tx) {
  opens_as_newest = after.jobs.all_changes(before.jobs, (id, was, now) => {
    later = now else return true
    earlier = was else return after.is_newest(id, later)
    is_reopened = later.status is :open(_) and earlier.status is not :open(_)
    later.chore == earlier.chore and (not is_reopened or after.is_newest(id, later))
  })

  holds = opens_as_newest and after.chores.all_changes(before.chores, (_, was, now) => {
    (earlier, later) = (was else return true, now else return true)
    if earlier.newest is none or later.newest == earlier.newest { return true }
    not after.has_job_to_do(earlier)
      and later.newest is some(posted)
      and not before.jobs.has(posted.job)
  })

  kept = tx.keeps_rule("only a chore's newest job is open", holds)
  proved require kept
}

// A chore loses its next turn only while its newest job is to do, and has one as soon as it isn't.
pub fn chores_wait_only_for_work(before: State, after: State, edit tx: Tx) {
  stops_for_work = after.chores.all_changes(before.chores, (_, was, now) => {
    later = now else return true
    if later.next_post is not none or after.has_job_to_do(later) { return true }
    was is some(earlier) and earlier.next_post is none and earlier.newest == later.newest
  })

  holds = stops_for_work and after.jobs.all_changes(before.jobs, (id, was, now) => {
    (earlier, later) = (was else return true, now else return true)
    is_just_done = earlier.is_still_to_do() and not later.is_still_to_do()
    if not (is_just_done and after.is_newest(id, later)) { return true }
    after.chores.get(later.chore)?.next_post is not none
  })

  kept = tx.keeps_rule("a chore never waits for a confirmation", holds)
  proved require kept
}
