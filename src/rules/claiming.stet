// The rules on claiming a job, and on the price that taking it fixes.
import server/saved_state { Tx }
import ./holding { is_new_hold }
import ../job { Status }
import ../state { State }

pub fn claims_are_fair(before: State, after: State, edit tx: Tx) {
  holds = after.jobs.all_changes(before.jobs, (_, was, now) => {
    later = now else return true
    member = new_claimer(was?.status, later.status) else return true
    earlier = was else return false
    member == tx.user_id
      and later.first_prices.get(member) == some(earlier.price_for(member, tx.now))
  })

  kept = tx.keeps_rule("a claim is the caller's own, at that moment's price", holds)
  proved require kept
}

// The timer runs a little after a deadline, and a claim mustn't get in ahead of it.
pub fn claims_are_in_time(before: State, after: State, edit tx: Tx) {
  holds = after.jobs.all_changes(before.jobs, (_, was, now) => {
    later = now else return true
    if new_claimer(was?.status, later.status) is none { return true }
    earlier = was else return false
    earlier.status is :open(_) and earlier.deadline() is some(assign_at) and tx.now < assign_at
  })

  kept = tx.keeps_rule("a job is claimed only while it's open and not yet due", holds)
  proved require kept
}

// Who has claimed a job, if that's what this change of status is.
fn new_claimer(earlier: Status?, later: Status) -> Text? {
  :held(hold) = later else return none
  if hold.reason is :claimed and is_new_hold(earlier, hold) { hold.member } else { none }
}

pub fn taken_jobs_keep_their_starts(before: State, after: State, edit tx: Tx) {
  holds = after.jobs.all_changes(before.jobs, (_, was, now) => {
    earlier = was else return true
    earlier.first_prices.is_empty() or now?.starting_reward == some(earlier.starting_reward)
  })

  kept = tx.keeps_rule("a job that anyone has taken keeps its start", holds)
  proved require kept
}

pub fn first_prices_never_change(before: State, after: State, edit tx: Tx) {
  holds = after.jobs.all_changes(before.jobs, (_, was, now) => {
    earlier = was else return true
    later = now else return false
    earlier.first_prices.all((member, price) => later.first_prices.get(member) == some(price))
  })

  kept = tx.keeps_rule("the reward that a member took a job at never changes", holds)
  proved require kept
}
