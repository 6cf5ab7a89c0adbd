// What each member owes and has earned in a month. Until the month is closed, it's worked out
// afresh from the stored rows, so a change to anyone's days at home moves everyone's shares at
// once.
import json { Json }
import time { Date, YearMonth }
import ./calendar { Now }
import ./facts
import ./figures { Balance, Entry, Figures }
import ./pending { Pending }
import ./points { Pool }
import ./presence
import ./state { State }

const default_pool: Pool = 10_000

// A pool applies from the month in which it was set until it's set again.
pub fn pool_of(state: State, month: YearMonth) -> Pool {
  claim if every set_on: Date {
    set_on > month.first_day() or state.pools.row(set_on) is none
  } {
    result == default_pool
  }

  claim every set_on: Date {
    if is_latest_pool(state, set_on, month.first_day()) { state.pools.row(set_on) == some(result) }
  }

  so_far = state.pools.all().to_list().filter(((set_on, _)) => set_on <= month.first_day())
  so_far.max_by(((set_on, _)) => set_on)?.1 else default_pool
}

spec fn is_latest_pool(state: State, set_on: Date, day: Date) -> Bool {
  set_on <= day and state.pools.row(set_on) is not none and every later: Date {
    if set_on < later <= day { state.pools.row(later) is none }
  }
}

pub data Statement is Json { month: YearMonth, closed: Bool, pool: Int, balances: List<Balance> }

spec fn total_days(balances: [Balance]) -> Int { balances.sum(balance => balance.days_at_home) }

// Nobody is listed twice, and nobody on record is left out who was at home or has points.
spec fn lists_the_house(balances: [Balance], state: State, month: YearMonth, now: Now) -> Bool {
  has_no_repeats(balances) and every (member, _) in state.residents.entries() {
    if has_part_in(state, member, month, facts.pending(state, member, month, now)) {
      any row in balances { row.member == member }
    }
  }
}

spec fn has_no_repeats(balances: [Balance]) -> Bool {
  every i in 0..balances.size {
    every j in 0..i { balances[i].member != balances[j].member }
  }
}

spec fn has_part_in(state: State, member: Text, month: YearMonth, pending: Int) -> Bool {
  facts.days_at_home(state, member, month) > 0
    or facts.earned(state, member, month) != 0
    or pending != 0
}

spec fn is_true_to_record(row: Balance, state: State, month: YearMonth, now: Now) -> Bool {
  state.residents.row(row.member)?.name == some(row.name)
    and row.days_at_home == facts.days_at_home(state, row.member, month)
    and row.earned == facts.earned(state, row.member, month)
    and row.pending == facts.pending(state, row.member, month, now)
    and row.balance == row.earned - row.share
}

// Has a balance for everyone who lives here for any of the month, or has points in it, or brings
// any into it.
pub fn statement(state: State, month: YearMonth, now: Now) -> Statement {
  claim result.balances.sum(balance => balance.share) == result.pool
  claim if total_days(result.balances) > 0 {
    result.pool == pool_of(state, month) and every balance in result.balances {
      points.is_proportional(
        balance.share,
        result.pool,
        balance.days_at_home,
        total_days(result.balances),
      )
    }
  }

  claim lists_the_house(result.balances, state, month, now)
  claim every row in result.balances { is_true_to_record(row, state, month, now) }

  // Nobody owes for a month that they spent away, or is owed points just for living here.
  claim every balance in result.balances {
    balance.share >= 0 and (balance.days_at_home > 0 or balance.share == 0)
  }

  figures = figures_for(state, month, Pending(state, now))
  Statement {
    month,
    closed: state.is_closed(month),
    pool: figures.pool,
    balances: figures.balances,
  }
}

pub fn figures_for(state: State, month: YearMonth, pending: Pending) -> Figures {
  state.closed_months.get(month) else open_figures(state, month, pending, cleared: Set())
}

// The figures of a month that isn't closed yet, if these members were cleared.
pub fn open_figures(
  state: State,
  month: YearMonth,
  pending: Pending,
  cleared: Set<Text>,
) -> Figures {
  work_out(state, month, pending, brought_into(state, month, pending), cleared)
}

// What each member carries out of the month before this one.
fn brought_into(state: State, month: YearMonth, pending: Pending) -> Map<Text, Int> {
  var brought = Map<Text, Int>(), since = calendar.first_month
  if state.closed_months.all().before(month).keys().max() is some(closed) {
    figures = state.closed_months.get(closed) else panic("it's one of the table's keys")
    brought = figures.carried_by_member()
    since = calendar.month_after(closed)
  }

  while next_busy_month(state, since, brought) is some(busy) and busy < month {
    brought = work_out(state, busy, pending, brought, cleared: Set()).carried_by_member()
    since = calendar.month_after(busy)
  }

  brought
}

// The first month from `since` on that has earnings, or by whose end someone who brings points has
// moved out. Until then, everyone carries out just what they brought in.
fn next_busy_month(state: State, since: YearMonth, brought: Map<Text, Int>) -> YearMonth? {
  var months = state.earned.all().from(since).limit(1).keys().map(key => key.0)
  for member, amount in brought {
    if amount != 0 and state.residents.get(member)?.moved_out is some(gone) {
      months.push(max(gone.year_month(), since))
    }
  }

  months.min()
}

fn work_out(
  state: State,
  month: YearMonth,
  pending: Pending,
  brought: Map<Text, Int>,
  cleared: Set<Text>,
) -> Figures {
  Figures(entries_for(state, month, pending, brought, cleared), pool_of(state, month))
}

fn entries_for(
  state: State,
  month: YearMonth,
  all_pending: Pending,
  brought: Map<Text, Int>,
  cleared: Set<Text>,
) -> List<Entry> {
  claim result.all_distinct(entry => entry.member)
  claim every (member, _) in state.residents.entries() {
    if has_part_in(state, member, month, all_pending.in_month(member, month)) {
      any entry in result { entry.member == member }
    }
  }

  claim every entry in result {
    state.residents.row(entry.member)?.name == some(entry.name)
      and entry.days_at_home == facts.days_at_home(state, entry.member, month)
      and entry.earned == facts.earned(state, entry.member, month)
      and entry.pending == all_pending.in_month(entry.member, month)
  }

  days = calendar.days_of(month)
  residents = state.residents.all().to_list()
  var entries = List<Entry>()
  for at, (member, resident) in residents {
    invariant every entry in entries {
      every i in at..residents.size { entry.member != residents[i].0 }
    }

    invariant every (done, _) in residents[..at] {
      if has_part_in(state, done, month, all_pending.in_month(done, month)) {
        any entry in entries { entry.member == done }
      }
    }

    earned = state.earned.get((month, member)) else 0
    pending = all_pending.in_month(member, month)
    brought_forward = brought.get(member) else 0

    // Someone can work on the day that they move out, which isn't a day of living here.
    has_points = earned != 0 or pending != 0 or brought_forward != 0
    if not has_points and not days.any(day => resident.lives_here_on(day)) { continue }

    has_left = resident.moved_out is some(gone) and gone <= month.last_day()
    entries.push(Entry {
      member,
      name: resident.name,
      days_at_home: presence.days_at_home(state, member, resident, month),
      earned,
      pending,
      brought_forward,
      starts_afresh: has_left or cleared.has(member),
    })
  }

  entries
}
