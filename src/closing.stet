// Closing a month, which saves its figures for good.
import error
import time { YearMonth }
import ./calendar { Now }
import ./ledger
import ./pending { Pending }
import ./state { State }

// Those who are `cleared` carry 0 out of the month.
pub fn close_month(edit state: State, month: YearMonth, cleared: Set<Text>, now: Now) {
  claim if fails { identical(state, old state) }
  claim if succeeds {
    now.day.year_month() > month
      and state.closed_months.row(month) is some(saved)
      and saved == ledger.open_figures(old state, month, Pending(old state, now), cleared)
      and ledger.are_true(saved.pool, saved.balances, old state, month, Pending(old state, now))
      and every row in saved.balances {
        if cleared.has(row.member) { row.carried_forward == 0 }
      }
  }

  if month < state.opening_month() { fail error.not_found() }
  if state.is_closed(month) {
    fail error.conflict("this month is already closed", code: "already_closed")
  }

  if now.day <= month.last_day() {
    fail error.conflict("this month hasn't ended", code: "month_not_over")
  }

  if month != state.next_month_to_close() {
    fail error.conflict("an earlier month has to be closed first", code: "earlier_month_open")
  }

  waiting = state.reports_awaiting_judgment(month)
  if waiting > 0 {
    fail error.conflict(
      "jobs reported in this month that await judgment: {waiting}",
      code: "unconfirmed_work",
    )
  }

  figures = ledger.open_figures(state, month, Pending(state, now), cleared)
  error.check(
    cleared.all(member => figures.balances.any(row => row.member == member)),
    "someone to be cleared isn't in this month's balances",
  )
  state.closed_months.insert(month, figures)
}
