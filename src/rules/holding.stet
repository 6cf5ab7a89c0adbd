// The rule on keeping a job that you've taken.
import server/saved_state { Tx }
import ../job { Hold, Status }
import ../state { State }

pub fn jobs_stay_with_their_workers(before: State, after: State, edit tx: Tx) {
  holds = after.jobs.all_changes(before.jobs, (_, was, now) => {
    earlier = was else return true
    later = now else return false
    keeps_worker_safe(after, earlier.status, later.status, tx.user_id, tx.now)
  })

  kept = tx.keeps_rule("nobody loses a job that they're entitled to", holds)
  proved require kept
}

// A holder keeps a job until they give it up, report it, run out of time or move out, or the
// housemate to whom they've offered it takes it over. Reported work is only confirmed, or sent back
// to its worker, and by someone else.
fn keeps_worker_safe(state: State, earlier: Status, later: Status, by: Str, now: Moment) -> Bool {
  if later.without_offer() == earlier.without_offer() { return true }
  match earlier {
    :held(hold) => hold.member == by
      or has_lapsed(state, hold, now)
      or (hold.offered_to == by and later is :held(next) and next.member == by)
    :reported(report) => report.member != by and match later {
      :confirmed(_) => true
      :held(hold) => hold.member == report.member and hold.finish_by > now
      else => not state.lives_here(report.member)
    }
    :open(_) | :confirmed(_) | :withdrawn => true
  }
}

pub fn has_lapsed(state: State, hold: Hold, now: Moment) -> Bool {
  hold.finish_by <= now or not state.lives_here(hold.member)
}

// Whether this hold is a new one, and not the earlier one with a change to its offer.
pub fn is_new_hold(earlier: Status?, later: Hold) -> Bool {
  earlier?.without_offer() != some(Status.held(later).without_offer())
}
