// The rules on offering a job to a housemate, and on handing it over.
import server/saved_state { Tx }
import ./holding { has_lapsed, is_new_hold }
import ../job { Hold, Job, Status }
import ../state { State }

pub fn only_holders_offer(before: State, after: State, edit tx: Tx) {
  holds = after.jobs.all_changes(before.jobs, (_, was, now) => {
    some(:held(later)) = now?.status else return true
    keeps_offer_to_holder(after, was?.status, later, tx.user_id)
  })

  kept = tx.keeps_rule("only its holder offers a job, to a housemate", holds)
  proved require kept
}

// A hold begins with no offer. Only its holder changes that, unless the housemate has moved out.
fn keeps_offer_to_holder(state: State, earlier: Status?, later: Hold, by: Str) -> Bool {
  if is_new_hold(earlier, later) { return later.offered_to is none }
  if earlier == some(:held(later)) { return true }
  match later.offered_to {
    some(housemate) => later.member == by and housemate != by and state.lives_here(housemate)
    none => later.member == by
      or (earlier is some(:held(hold))
        and hold.offered_to is some(gone)
        and not state.lives_here(gone))
  }
}

pub fn both_sides_agree(before: State, after: State, edit tx: Tx) {
  holds = all_handovers(before, after, tx.now, (_, _, from, to) => {
    from.offered_to == to.member and to.member == tx.user_id
  })

  kept = tx.keeps_rule("a job is handed over only when both agree", holds)
  proved require kept
}

pub fn finish_time_stays(before: State, after: State, edit tx: Tx) {
  holds = all_handovers(before, after, tx.now, (_, _, from, to) => to.finish_by == from.finish_by)
  kept = tx.keeps_rule("handing a job over buys no time", holds)
  proved require kept
}

pub fn reward_and_assignments_stay(before: State, after: State, edit tx: Tx) {
  holds = all_handovers(before, after, tx.now, (earlier, later, from, to) => {
    promised = earlier.first_prices.get(to.member) else earlier.first_prices.get(from.member)
    later.first_prices.get(to.member) == promised and later.times_assigned == earlier.times_assigned
  })

  kept = tx.keeps_rule("a handover sets no new reward, and isn't an assignment", holds)
  proved require kept
}

// Tests each job that has been handed over, given the job and its hold before and after. Any hold
// that takes another's place is a handover, whatever its `reason`, unless it's an assignment and
// the other had lapsed.
fn all_handovers(
  before: State,
  after: State,
  moment: Moment,
  is_allowed: fn(Job, Job, Hold, Hold) -> Bool,
) -> Bool {
  after.jobs.all_changes(before.jobs, (_, was, now) => {
    later = now else return true
    :held(to) = later.status else return true
    if not is_new_hold(was?.status, to) { return true }
    if was is some(earlier) and earlier.status is :held(from) {
      (to.reason is :assigned and has_lapsed(after, from, moment))
        or is_allowed(earlier, later, from, to)
    } else {
      to.reason is not :handed_over
    }
  })
}
