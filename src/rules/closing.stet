// The rules on closing a month, and on what can't change afterward.
import time { YearMonth }
import server/saved_state { Tx }
import ../state { State }

pub fn figures_never_change(before: State, after: State, edit tx: Tx) {
  holds = after.closed_months.all_old_rows(before.closed_months, _ => false)
  kept = tx.keeps_rule("a closed month's figures never change", holds)
  proved require kept
}

pub fn months_close_in_order(before: State, after: State, edit tx: Tx) {
  holds = after.closed_months.all_changes(before.closed_months, (month, _, _) => {
    month == before.next_month_to_close() and before.reports_awaiting_judgment(month) == 0
  })

  kept = tx.keeps_rule("months close in order, once their work is judged", holds)
  proved require kept
}

pub fn days_away_never_change(before: State, after: State, edit tx: Tx) {
  holds = after.days_away.all_changes(
    before.days_away,
    (key, _, _) => not before.is_closed(key.1.year_month()),
  )
  kept = tx.keeps_rule("a closed month's days away never change", holds)
  proved require kept
}

pub fn reports_are_dated_later(before: State, after: State, edit tx: Tx) {
  holds = after.jobs.all_changes(before.jobs, (_, was, now) => {
    some(:reported(report)) = now?.status else return true
    was?.status == now?.status or before.is_after_closed_months(report.done_on)
  })

  kept = tx.keeps_rule("a report is dated after the closed months", holds)
  proved require kept
}

pub fn moves_are_dated_later(before: State, after: State, edit tx: Tx) {
  holds = after.residents.all_changes(before.residents, (_, was, now) => {
    later = now else return true
    if was is none and not before.is_after_closed_months(later.moved_in) { return false }
    gone = later.moved_out else return true
    was?.moved_out == later.moved_out or before.is_after_closed_months(gone)
  })

  kept = tx.keeps_rule("a move is dated after the closed months", holds)
  proved require kept
}

pub fn pools_never_change(before: State, after: State, edit tx: Tx) {
  holds =
    after.pools.all_changes(before.pools, (day, _, _) => not before.is_closed(day.year_month()))
  kept = tx.keeps_rule("a closed month's pool never changes", holds)
  proved require kept
}

// This rule's proof rests on `closed_work_is_judged`, which `State.rules` shows stays true.
pub fn earnings_never_change(before: State, after: State, edit tx: Tx) {
  holds = after.earned.all_changes(before.earned, (key, _, _) => not before.is_closed(key.0))
  tx.guard_rule("no work is paid in a closed month", holds)
  if not tx.skips_proof {
    proved require if closed_work_is_judged(before) { holds }
  }
}

// Otherwise work could be confirmed that its month's saved figures would never show.
pub spec fn closed_work_is_judged(state: State) -> Bool {
  every id: Text {
    if state.jobs.row(id)?.status is some(:reported(report)) {
      state.closed_months.row(report.done_on.year_month()) is none
    }
  }
}

pub proof fn closed_work_is_judged_while_no_month_is_closed(state: State) {
  require every month: YearMonth { state.closed_months.row(month) is none }
  claim closed_work_is_judged(state)
}
