// What each member owes and has earned in a month. Until the month is closed, it's worked out
// afresh from the stored rows, so a change to anyone's days at home moves everyone's shares at
// once.
part ledger_proofs

import json { Json }
import time { Date, YearMonth }
import ./calendar { Now }
import ./facts
import ./figures { Balance, Entry, Figures, carried_by }
import ./pending { Pending }
import ./points { Pool }
import ./presence
import ./state { Resident, State }

const default_pool: Pool = 10_000

// A pool applies from the month in which it was set until it's set again.
pub fn pool_of(state: State, month: YearMonth) -> Pool {
  claim if every set_on: Date {
    set_on > month.first_day() or state.pools.row(set_on) is none
  } {
    result == default_pool
  }

  claim every set_on: Date {
    if is_latest_pool(state, set_on, month.first_day()) { state.pools.row(set_on) == some(result) }
  }

  so_far = state.pools.all().to_list().filter(((set_on, _)) => set_on <= month.first_day())
  so_far.max_by(((set_on, _)) => set_on)?.1 else default_pool
}

spec fn is_latest_pool(state: State, set_on: Date, day: Date) -> Bool {
  set_on <= day and state.pools.row(set_on) is not none and every later: Date {
    if set_on < later <= day { state.pools.row(later) is none }
  }
}

pub data Statement is Json { month: YearMonth, closed: Bool, pool: Int, balances: List<Balance> }

// Nobody is listed twice, and nobody on record is left out who lived here or has points.
spec fn lists_the_house(
  balances: [Balance],
  state: State,
  month: YearMonth,
  pending: Pending,
) -> Bool {
  balances.all_distinct(row => row.member) and every (member, _) in state.residents.entries() {
    if has_part_in(state, member, month, pending) {
      any row in balances { row.member == member }
    }
  }
}

spec fn has_part_in(state: State, member: Text, month: YearMonth, pending: Pending) -> Bool {
  facts.days_lived_here(state, member, month) > 0
    or facts.earned(state, member, month) != 0
    or pending.in_month(member, month) != 0
}

spec fn is_true_to_record(row: Balance, state: State, month: YearMonth, pending: Pending) -> Bool {
  state.residents.row(row.member)?.name == some(row.name)
    and row.days_at_home == facts.days_at_home(state, row.member, month)
    and row.earned == facts.earned(state, row.member, month)
    and row.pending == pending.in_month(row.member, month)
    and (row.carried_forward == 0 or not facts.has_left_by(state, row.member, month))
}

// These are the month's figures by the rows that are stored now.
pub spec fn are_true(
  pool: Int,
  balances: [Balance],
  state: State,
  month: YearMonth,
  pending: Pending,
) -> Bool {
  lists_the_house(balances, state, month, pending)
    and figures.are_divided_by_days(balances, pool, pool_of(state, month))
    and every row in balances {
      is_true_to_record(row, state, month, pending)
        and figures.adds_up(row)
        and figures.has_harmless_share(row)
    }
}

// Someone who moved in this month and stays on carries just their own standing, so long as anyone
// who came earlier stays on too.
spec fn spares_newcomers(
  balances: [Balance],
  state: State,
  month: YearMonth,
  cleared: Set<Text>,
) -> Bool {
  every newcomer in balances {
    every other in balances {
      if stays_on(state, newcomer.member, month, cleared)
          and stays_on(state, other.member, month, cleared)
          and not facts.came_before(state, newcomer.member, month)
          and facts.came_before(state, other.member, month) {
        newcomer.carried_forward == newcomer.standing
      }
    }
  }
}

spec fn stays_on(state: State, member: Text, month: YearMonth, cleared: Set<Text>) -> Bool {
  not cleared.has(member) and not facts.has_left_by(state, member, month)
}

// Each row brings forward what its member carried, and nobody who carried anything is left out.
pub spec fn follows_on(later: [Balance], earlier: [Balance]) -> Bool {
  (every row in later { row.brought_forward == carried_by(earlier, row.member) })
    and every member: Text {
      if carried_by(earlier, member) != 0 {
        any row in later { row.member == member }
      }
    }
}

// Has a balance for everyone who lives here for any of the month, or has points in it, or brings
// any into it.
pub fn statement(state: State, month: YearMonth, now: Now) -> Statement {
  claim result.balances.sum(row => row.share) == result.pool
  claim result.balances.sum(row => row.standing) == 0
  claim result.balances.sum(row => row.carried_forward) == 0
  claim result.balances == figures_for(state, month, Pending(state, now)).balances
  claim match state.closed_months.row(month) {
    some(saved) => result.closed and result.pool == saved.pool and result.balances == saved.balances
    none => not result.closed
      and are_true(result.pool, result.balances, state, month, Pending(state, now))
  }

  // Unlike `figures_for`, this needn't read the board for a closed month.
  found = state.closed_months.get(month)
    else open_figures(state, month, Pending(state, now), cleared: Set())
  Statement { month, closed: state.is_closed(month), pool: found.pool, balances: found.balances }
}

pub fn figures_for(state: State, month: YearMonth, pending: Pending) -> Figures {
  state.closed_months.get(month) else open_figures(state, month, pending, cleared: Set())
}

// The figures of a month that isn't closed yet, if these members were cleared.
pub fn open_figures(
  state: State,
  month: YearMonth,
  pending: Pending,
  cleared: Set<Text>,
) -> Figures {
  claim are_true(result.pool, result.balances, state, month, pending)
  claim spares_newcomers(result.balances, state, month, cleared)
  claim every row in result.balances {
    if cleared.has(row.member) { row.carried_forward == 0 }
  }

  // These two are the halves of `what_is_carried_out_is_brought_in`.
  claim month_by_month(state, month, pending) is some(earlier)
    and follows_on(result.balances, earlier)
  claim if identical(cleared, Set<Text>()) and state.closed_months.row(month) is none {
    every next: YearMonth {
      if next > month and calendar.month_before(next) == month {
        month_by_month(state, next, pending) is some(last) and every member: Text {
          carried_by(last, member) == carried_by(result.balances, member)
        }
      }
    }
  }

  earlier = last_balances_before(state, month, pending)
  found = work_out(state, month, pending, earlier, cleared)

  prove every member: Text {
    if cleared.is_empty() and is_quiet(state, month, earlier) {
      carried_by(found.balances, member) == carried_by(earlier, member)
    }
  } by {
    one_row_each(found.balances, member)
  }

  found
}

// `later` is an open month's figures, or those that are saved when it's closed.
pub proof fn what_is_carried_out_is_brought_in(
  state: State,
  month: YearMonth,
  pending: Pending,
  cleared: Set<Text>,
) {
  require month > calendar.first_month
  claim if figures_for(state, calendar.month_before(month), pending) returns earlier {
    if open_figures(state, month, pending, cleared) returns later {
      follows_on(later.balances, earlier.balances)
    }
  }
}

// Rows whose `carried_forward` can be brought into a month with none of it lost.
spec fn can_be_carried(balances: [Balance], state: State) -> Bool {
  balances.sum(row => row.carried_forward) == 0
    and every row in balances { state.residents.row(row.member) is not none }
}

// The balances of the last closed or busy month before this one. What they carry forward is what's
// brought into it.
fn last_balances_before(state: State, month: YearMonth, pending: Pending) -> List<Balance> {
  claim can_be_carried(result, state)
  claim identical(month_by_month(state, month, pending), some(result))

  var balances = List<Balance>(), since = calendar.first_month
  if state.closed_months.all().before(month).keys().max() is some(closed) {
    balances = state.closed_months.get(closed)?.balances else panic("it's one of the table's keys")
    if not balances.all(row => state.residents.has(row.member)) {
      panic("everyone stays on record")
    }

    since = calendar.month_after(closed)
  }

  while next_busy_month(state, since, balances) is some(busy) and busy < month {
    invariant can_be_carried(balances, state) and since <= month
    invariant every open: YearMonth {
      if since <= open < month { state.closed_months.row(open) is none }
    }

    invariant identical(month_by_month(state, since, pending), some(balances))

    proof quiet_months_change_nothing(state, since, busy, pending, balances)
    spec earlier = balances
    balances = work_out(state, busy, pending, balances, cleared: Set()).balances
    prove identical(worked_out(state, busy, pending, earlier), some(balances))
    since = calendar.month_after(busy)
  }

  proof quiet_months_change_nothing(state, since, month, pending, balances)
  balances
}

// The first month from `since` on that has earnings, or by whose end someone who brings points has
// moved out. Until then, everyone carries out just what they brought in.
fn next_busy_month(state: State, since: YearMonth, earlier: [Balance]) -> YearMonth? {
  claim if result is some(busy) { busy >= since and not is_quiet(state, busy, earlier) }
  claim every month: YearMonth {
    if month >= since and not (result is some(busy) and busy <= month) {
      is_quiet(state, month, earlier)
    }
  }

  earning = first_month_with_earnings(state, since)
  leaving = earlier.filter_map(row => leaving_month(state, row)).min()
  first_leaving = max(since, leaving else return earning)
  min(first_leaving, earning else first_leaving)
}

fn first_month_with_earnings(state: State, since: YearMonth) -> YearMonth? {
  claim if result is some(first) {
    first >= since and any member: Text { state.earned.row((first, member)) is not none }
  }

  claim every month: YearMonth, member: Text {
    if month >= since and state.earned.row((month, member)) is not none {
      result is some(first) and first <= month
    }
  }

  keys = state.earned.all_by(it => it.month).from(since).limit(1).keys()
  prove every key: (YearMonth, Text) {
    if key.0 >= since and state.earned.row(key) is not none {
      keys.size == 1 and not (key.0 < keys[0].0)
    }
  }

  keys.first()?.0
}

fn leaving_month(state: State, row: Balance) -> YearMonth? {
  if row.carried_forward == 0 { return none }
  state.residents.get(row.member)?.moved_out?.year_month()
}

spec fn is_quiet(state: State, month: YearMonth, earlier: [Balance]) -> Bool {
  (every member: Text { state.earned.row((month, member)) is none }) and every row in earlier {
    row.carried_forward == 0 or not facts.has_left_by(state, row.member, month)
  }
}

fn work_out(
  state: State,
  month: YearMonth,
  pending: Pending,
  earlier: [Balance],
  cleared: Set<Text>,
) -> Figures {
  proved require can_be_carried(earlier, state)
  claim are_true(result.pool, result.balances, state, month, pending)
  claim follows_on(result.balances, earlier)
  claim spares_newcomers(result.balances, state, month, cleared)
  claim every row in result.balances {
    if cleared.has(row.member) { row.carried_forward == 0 }
  }

  claim if is_quiet(state, month, earlier) and cleared.is_empty() {
    every row in result.balances { row.carried_forward == row.brought_forward }
  }

  proof nothing_is_dropped(earlier, state.residents.entries())
  Figures(entries_for(state, month, pending, earlier, cleared), pool_of(state, month))
}

fn entries_for(
  state: State,
  month: YearMonth,
  all_pending: Pending,
  earlier: [Balance],
  cleared: Set<Text>,
) -> List<Entry> {
  claim result.all_distinct(entry => entry.member)
  claim every (member, _) in state.residents.entries() {
    if has_part_in(state, member, month, all_pending) or carried_by(earlier, member) != 0 {
      any entry in result { entry.member == member }
    }
  }

  claim every entry in result {
    state.residents.row(entry.member)?.name == some(entry.name)
      and entry.days_at_home == facts.days_at_home(state, entry.member, month)
      and entry.earned == facts.earned(state, entry.member, month)
      and entry.pending == all_pending.in_month(entry.member, month)
      and entry.brought_forward == carried_by(earlier, entry.member)
      and entry.starts_afresh
        == (cleared.has(entry.member) or facts.has_left_by(state, entry.member, month))
      and entry.is_newcomer == not facts.came_before(state, entry.member, month)
  }

  claim result.sum(entry => entry.brought_forward)
    == state.residents.entries().sum(resident => carried_by(earlier, resident.0))

  days = calendar.days_of(month)
  brought = figures.carried_by_member(earlier)
  residents = state.residents.all().to_list()
  var entries = List<Entry>()
  for at, (member, resident) in residents {
    invariant every entry in entries {
      every i in at..residents.size { entry.member != residents[i].0 }
    }

    invariant every (done, _) in residents[..at] {
      if has_part_in(state, done, month, all_pending) or carried_by(earlier, done) != 0 {
        any entry in entries { entry.member == done }
      }
    }

    invariant entries.sum(entry => entry.brought_forward)
      == residents[..at].sum(done => carried_by(earlier, done.0))

    earned = state.earned.get((month, member)) else 0
    pending = all_pending.in_month(member, month)
    brought_forward = brought.get(member) else 0

    // Someone can work on the day that they move out, which isn't a day of living here.
    has_points = earned != 0 or pending != 0 or brought_forward != 0
    if not has_points and not days.any(day => resident.lives_here_on(day)) { continue }

    has_left = resident.moved_out is some(gone) and gone <= month.last_day()
    entries.push(Entry {
      member,
      name: resident.name,
      days_at_home: presence.days_at_home(state, member, resident, month),
      earned,
      pending,
      brought_forward,
      starts_afresh: has_left or cleared.has(member),
      is_newcomer: resident.moved_in >= month.first_day(),
    })
  }

  entries
}
