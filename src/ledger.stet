// What each member owes and has earned in a month. It's worked out afresh from the stored rows, so
// a change to anyone's days at home moves everyone's shares at once.
import json { Json }
import time { Date, YearMonth }
import ./calendar { Now }
import ./facts
import ./job { Job }
import ./points { Pool }
import ./standings
import ./state { Resident, State }

const default_pool: Pool = 10_000

// A pool applies from the month in which it was set until it's set again.
pub fn pool_of(state: State, month: YearMonth) -> Pool {
  claim if every set_on: Date {
    set_on > month.first_day() or state.pools.row(set_on) is none
  } {
    result == default_pool
  }

  claim every set_on: Date {
    if is_latest_pool(state, set_on, month.first_day()) { state.pools.row(set_on) == some(result) }
  }

  so_far = state.pools.all().to_list().filter(((set_on, _)) => set_on <= month.first_day())
  so_far.max_by(((set_on, _)) => set_on)?.1 else default_pool
}

spec fn is_latest_pool(state: State, set_on: Date, day: Date) -> Bool {
  set_on <= day and state.pools.row(set_on) is not none and every later: Date {
    if set_on < later <= day { state.pools.row(later) is none }
  }
}

pub fn is_at_home(state: State, member: Str, resident: Resident, day: Date) -> Bool {
  resident.lives_here_on(day) and not state.days_away.has((member, day))
}

pub data Balance is Json {
  member: Text,
  name: Text,
  days_at_home: Size,
  share: Int,
  earned: Int,
  pending: Int,  // the rewards of jobs that they've taken and that aren't confirmed yet
  balance: Int,
  fair_share: Int,  // their part of what the house has earned, where `share` is of the pool
}

// What the stored rows say of one member's month, before anything is divided.
data Entry { member: Text, name: Text, days_at_home: Size, earned: Int, pending: Int }

pub data Statement is Json { month: YearMonth, pool: Int, balances: List<Balance> }

spec fn total_days(balances: [Balance]) -> Int { balances.sum(balance => balance.days_at_home) }

// Nobody is listed twice, and nobody on record is left out who was at home or has points.
spec fn lists_the_house(balances: [Balance], state: State, month: YearMonth, now: Now) -> Bool {
  has_no_repeats(balances) and every (member, _) in state.residents.entries() {
    if has_part_in(state, member, month, now) {
      any row in balances { row.member == member }
    }
  }
}

spec fn has_no_repeats(balances: [Balance]) -> Bool {
  every i in 0..balances.size {
    every j in 0..i { balances[i].member != balances[j].member }
  }
}

spec fn has_part_in(state: State, member: Text, month: YearMonth, now: Now) -> Bool {
  facts.days_at_home(state, member, month) > 0
    or facts.earned(state, member, month) != 0
    or facts.pending(state, member, month, now) != 0
}

spec fn is_true_to_record(row: Balance, state: State, month: YearMonth, now: Now) -> Bool {
  state.residents.row(row.member)?.name == some(row.name)
    and row.days_at_home == facts.days_at_home(state, row.member, month)
    and row.earned == facts.earned(state, row.member, month)
    and row.pending == facts.pending(state, row.member, month, now)
    and row.balance == row.earned - row.share
}

// Has a balance for everyone who lives here for any of the month, or has points in it.
pub fn statement(state: State, month: YearMonth, now: Now) -> Statement {
  claim result.balances.sum(balance => balance.share) == result.pool
  claim if total_days(result.balances) > 0 {
    result.pool == pool_of(state, month) and every balance in result.balances {
      points.is_proportional(
        balance.share,
        result.pool,
        balance.days_at_home,
        total_days(result.balances),
      )
    }
  }

  claim lists_the_house(result.balances, state, month, now)
  claim every row in result.balances { is_true_to_record(row, state, month, now) }

  // Nobody owes for a month that they spent away, or is owed points just for living here.
  claim every balance in result.balances {
    balance.share >= 0 and (balance.days_at_home > 0 or balance.share == 0)
  }

  entries = entries_for(state, month, now)
  days = entries.map(entry => Int(entry.days_at_home))
  pool = if days.sum() == 0 { 0 } else { Int(pool_of(state, month)) }
  shares = points.divide(pool, days) else List.filled(entries.size, 0)
  fair_shares = standings.fair_shares(entries.map(entry => entry.earned), days)

  balances = List.filled_by(entries.size, at => Balance {
    member: entries[at].member,
    name: entries[at].name,
    days_at_home: entries[at].days_at_home,
    share: shares[at],
    earned: entries[at].earned,
    pending: entries[at].pending,
    balance: entries[at].earned - shares[at],
    fair_share: fair_shares[at],
  })

  Statement { month, pool, balances }
}

fn entries_for(state: State, month: YearMonth, now: Now) -> List<Entry> {
  claim result.all_distinct(entry => entry.member)
  claim every (member, _) in state.residents.entries() {
    if has_part_in(state, member, month, now) {
      any entry in result { entry.member == member }
    }
  }

  claim every entry in result {
    state.residents.row(entry.member)?.name == some(entry.name)
      and entry.days_at_home == facts.days_at_home(state, entry.member, month)
      and entry.earned == facts.earned(state, entry.member, month)
      and entry.pending == facts.pending(state, entry.member, month, now)
  }

  days = calendar.days_of(month)
  all_pending = pending_by_member(state, month, now)
  residents = state.residents.all().to_list()
  var entries = List<Entry>()
  for at, (member, resident) in residents {
    invariant every entry in entries {
      every i in at..residents.size { entry.member != residents[i].0 }
    }

    invariant every (done, _) in residents[..at] {
      if has_part_in(state, done, month, now) {
        any entry in entries { entry.member == done }
      }
    }

    earned = state.earned.get((month, member)) else 0
    pending = all_pending.get(member) else 0
    days_at_home = days.count(day => is_at_home(state, member, resident, day))
    prove days_at_home == facts.days_at_home(state, member, month)

    // Someone can work on the day that they move out, which isn't a day of living here.
    if earned == 0 and pending == 0 and not days.any(day => resident.lives_here_on(day)) {
      continue
    }

    entries.push(Entry { member, name: resident.name, days_at_home, earned, pending })
  }

  entries
}

fn pending_by_member(state: State, month: YearMonth, now: Now) -> Map<Text, Int> {
  claim every member: Text {
    (result.get(member) else 0) == facts.pending(state, member, month, now)
  }

  live = state.live_jobs()
  var pending = Map<Text, Int>()
  for at, (_, job) in live {
    invariant every member: Text {
      (pending.get(member) else 0)
        == live[..at].sum(((_, done)) => facts.pending_on(done, member, month, now))
    }

    worker = awaiting_pay(job, month, now) else continue
    pending.get_or_insert(worker, 0) += job.accepted_by(worker).reward
  }

  prove every member: Text {
    live.sum(((_, job)) => facts.pending_on(job, member, month, now))
      == facts.pending(state, member, month, now)
  } by {
    same_sum(live, state.jobs.entries(), job => facts.pending_on(job, member, month, now))
  }

  pending
}

// Adding up some of the jobs gives the same as adding up all, if the others add nothing.
proof fn same_sum(part: [(Text, Job)], whole: [(Text, Job)], amount: fn(Job) -> Int) {
  require part.all_distinct(row => row.0), whole.all_distinct(row => row.0)
  require every row in part {
    any other in whole { identical(other, row) }
  }

  require every other in whole {
    amount(other.1) == 0 or any row in part { row.0 == other.0 }
  }

  claim part.sum(row => amount(row.1)) == whole.sum(row => amount(row.1))
  decreases part.size

  last = part.last() else return
  at = whole.find_where(other => other.0 == last.0) else return
  same_sum(part[..part.size - 1], whole.without(at), amount)
}

// Work counts in the month that it's done, so a job that's still held counts in the current one.
// It stops counting when its time runs out, even if the house hasn't taken it back yet.
fn awaiting_pay(job: Job, month: YearMonth, now: Now) -> Text? {
  match job.status {
    :held(hold) if now.moment < hold.finish_by and now.day.year_month() == month => hold.member
    :reported(report) if report.done_on.year_month() == month => report.member
    else => none
  }
}
