// The rules on who is on record, and who may work.
import time { YearMonth }
import server/saved_state { Tx }
import ../state { State }

// Earlier months' shares are worked out from these rows.
pub fn everyone_stays_on_record(before: State, after: State, edit tx: Tx) {
  holds = after.residents.all_changes(before.residents, (_, was, now) => {
    earlier = was else return true
    later = now else return false
    later.moved_in == earlier.moved_in
      and (not earlier.has_left() or later.moved_out == earlier.moved_out)
  })

  kept = tx.keeps_rule("everyone who has lived here stays on record", holds)
  proved require kept
}

// A timer has no caller, so this also means that nothing is confirmed automatically.
pub fn only_members_take_or_confirm(before: State, after: State, edit tx: Tx) {
  holds = after.jobs.all_changes(before.jobs, (_, was, now) => match now?.status {
    some(:held(hold)) => was?.status == now?.status or after.lives_here(hold.member)
    some(:confirmed(payment)) =>
      was?.status == now?.status or after.lives_here(payment.confirmed_by)
    else => true
  })

  kept = tx.keeps_rule("only someone who lives here takes or confirms a job", holds)
  proved require kept
}

// The balances list people from `residents`, so anyone else's points would be missing from them.
pub spec fn knows_its_workers(state: State) -> Bool {
  workers_are_known = every id: Text {
    if state.jobs.row(id)?.worker() is some(worker) { state.residents.row(worker) is not none }
  }

  workers_are_known and every key: (YearMonth, Text) {
    if state.earned.row(key) is not none { state.residents.row(key.1) is not none }
  }
}

pub proof fn a_new_house_knows_its_workers() { claim knows_its_workers(State {}) }
