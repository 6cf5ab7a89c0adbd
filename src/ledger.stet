// What each member owes for a month. It's worked out afresh from the stored rows, so a change to
// anyone's days at home moves everyone's shares at once.
import json { Json }
import time { Date, YearMonth }
import ./calendar
import ./points { Pool }
import ./state { Resident, State }

const default_pool: Pool = 10_000

// A pool applies from the month in which it was set until it's set again.
pub fn pool_of(state: State, month: YearMonth) -> Pool {
  state.pools.all().through(month.first_day()).values().last() else default_pool
}

pub fn is_at_home(state: State, member: Str, resident: Resident, day: Date) -> Bool {
  resident.lives_here_on(day) and not state.days_away.has((member, day))
}

pub data Balance is Json { member: Text, name: Text, days_at_home: Size, share: Int = 0 }
pub data Statement is Json { month: YearMonth, pool: Int, balances: List<Balance> }

spec fn total_days(balances: [Balance]) -> Int { balances.sum(balance => balance.days_at_home) }

// Has a balance for everyone who lives here for any of the month.
pub fn statement(state: State, month: YearMonth) -> Statement {
  claim result.balances.sum(balance => balance.share) == result.pool
  claim if total_days(result.balances) > 0 {
    result.pool == pool_of(state, month) and every balance in result.balances {
      points.is_proportional(
        balance.share,
        result.pool,
        balance.days_at_home,
        total_days(result.balances),
      )
    }
  }

  // Nobody owes for a month that they spent away, or is owed points just for living here.
  claim every balance in result.balances {
    balance.share >= 0 and (balance.days_at_home > 0 or balance.share == 0)
  }

  unshared = balances_before_sharing(state, month)
  pool = pool_of(state, month)
  shares = points.divide(pool, unshared.map(balance => Int(balance.days_at_home)))
    else return Statement { month, pool: 0, balances: unshared }

  balances = List.filled_by(unshared.size, at => Balance { ..unshared[at], share: shares[at] })
  Statement { month, pool, balances }
}

fn balances_before_sharing(state: State, month: YearMonth) -> List<Balance> {
  claim every balance in result { balance.share == 0 }

  days = calendar.days_of(month)
  var balances = List<Balance>()
  for (member, resident) in state.residents.all().to_list() {
    if not days.any(day => resident.lives_here_on(day)) { continue }
    days_at_home = days.count(day => is_at_home(state, member, resident, day))
    balances.push(Balance { member, name: resident.name, days_at_home })
  }

  balances
}
