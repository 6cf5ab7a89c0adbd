// The steps behind the claims that no points are lost between one month and the next.
part of ledger

// What `last_balances_before` finds, without skipping ahead.
spec fn month_by_month(state: State, month: YearMonth, pending: Pending) -> List<Balance>? {
  claim if result is some(balances) { balances.size <= Size.max_items() }
  decreases calendar.number_of(month)

  if month == calendar.first_month { return List<Balance>() }
  previous = calendar.month_before(month)
  if state.closed_months.row(previous) is some(saved) { return saved.balances }
  earlier = try month_by_month(state, previous, pending)
  if is_quiet(state, previous, earlier) { return earlier }
  if can_be_carried(earlier, state) { worked_out(state, previous, pending, earlier) } else { none }
}

// A recursive spec can only call code whose result is optional.
fn worked_out(
  state: State,
  month: YearMonth,
  pending: Pending,
  earlier: List<Balance>,
) -> List<Balance>? {
  proved require can_be_carried(earlier, state)

  work_out(state, month, pending, earlier, cleared: Set()).balances
}

proof fn quiet_months_change_nothing(
  state: State,
  since: YearMonth,
  until: YearMonth,
  pending: Pending,
  earlier: List<Balance>,
) {
  require since <= until, identical(month_by_month(state, since, pending), some(earlier))
  require every month: YearMonth {
    if since <= month < until {
      state.closed_months.row(month) is none and is_quiet(state, month, earlier)
    }
  }

  claim identical(month_by_month(state, until, pending), some(earlier))
  decreases calendar.number_of(until)

  if since < until {
    quiet_months_change_nothing(state, since, calendar.month_before(until), pending, earlier)
  }
}

proof fn one_row_each(balances: [Balance], member: Text) {
  require balances.all_distinct(row => row.member)
  claim every row in balances {
    if row.member == member { carried_by(balances, member) == row.carried_forward }
  }

  claim if every row in balances { row.member != member } { carried_by(balances, member) == 0 }
  decreases balances.size

  if balances.size > 0 { one_row_each(balances[..balances.size - 1], member) }
}

// Adding up what each resident carries gives the same as adding up the rows.
proof fn nothing_is_dropped(balances: [Balance], residents: [(Text, Resident)]) {
  require residents.all_distinct(resident => resident.0)
  require every row in balances {
    any resident in residents { resident.0 == row.member }
  }

  claim residents.sum(resident => carried_by(balances, resident.0))
    == balances.sum(row => row.carried_forward)
  decreases balances.size

  last = balances.last() else return
  rest = balances[..balances.size - 1]
  at = residents.find_where(resident => resident.0 == last.member) else return
  nothing_is_dropped(rest, residents)
  sum_differs_at(
    residents,
    at,
    resident => carried_by(balances, resident.0),
    resident => carried_by(rest, resident.0),
  )
}
