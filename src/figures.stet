// One month's figures, and how they follow from each member's days and points.
import json { Json }
import server/store
import ./points { Pool }
import ./standings

pub data Balance is Json {
  member: Text,
  name: Text,
  days_at_home: Size,
  share: Int,
  earned: Int,
  pending: Int,  // the rewards of jobs that they've taken and that aren't confirmed yet
  balance: Int,
  fair_share: Int,  // their part of what the house has earned, where `share` is of the pool
  brought_forward: Int,
  standing: Int,
  carried_forward: Int,
}

// What the stored rows say of one member's month, before anything is divided.
pub data Entry {
  member: Text,
  name: Text,
  days_at_home: Size,
  earned: Int,
  pending: Int,
  brought_forward: Int,
  starts_afresh: Bool,
  is_newcomer: Bool,
}

pub type Figures { pub readonly pool: Int, pub readonly balances: List<Balance> }
  claim @balances.sum(row => row.share) == @pool
  claim @balances.sum(row => row.standing) == 0
  claim @balances.sum(row => row.carried_forward) == 0

pub Figures is store.Row
pub Figures is Equal

spec fn total_days(balances: [Balance]) -> Int { balances.sum(row => row.days_at_home) }

// Shares divide the pool, and fair shares all that was earned, in proportion to days at home.
pub spec fn are_divided_by_days(balances: [Balance], pool: Int, full_pool: Int) -> Bool {
  (all_days, all_earned) = (total_days(balances), balances.sum(row => row.earned))
  if all_days == 0 {
    return pool == 0 and every row in balances { row.share == 0 and row.fair_share == row.earned }
  }

  pool == full_pool and every row in balances {
    points.is_proportional(row.share, pool, row.days_at_home, all_days)
      and points.is_proportional(row.fair_share, all_earned, row.days_at_home, all_days)
  }
}

// Nobody owes for a month that they spent away, or is owed points just for living here.
pub spec fn has_harmless_share(row: Balance) -> Bool {
  row.share >= 0 and (row.days_at_home > 0 or row.share == 0)
}

pub spec fn adds_up(row: Balance) -> Bool {
  row.balance == row.earned - row.share
    and row.standing == row.brought_forward + row.earned - row.fair_share
}

spec fn is_row_for(row: Balance, entry: Entry) -> Bool {
  row.member == entry.member
    and row.name == entry.name
    and row.days_at_home == entry.days_at_home
    and row.earned == entry.earned
    and row.pending == entry.pending
    and row.brought_forward == entry.brought_forward
    and (not entry.starts_afresh or row.carried_forward == 0)
}

pub fn Figures.new(entries: [Entry], full_pool: Pool) -> Figures {
  proved require entries.sum(entry => entry.brought_forward) == 0
  claim result.balances.size == entries.size
  claim every at, row in result.balances { is_row_for(row, entries[at]) }
  claim every row in result.balances { adds_up(row) and has_harmless_share(row) }
  claim are_divided_by_days(result.balances, result.pool, full_pool)
  claim if every entry in entries {
    entry.earned == 0 and (entry.brought_forward == 0 or not entry.starts_afresh)
  } {
    every row in result.balances { row.carried_forward == row.brought_forward }
  }

  claim every at, entry in entries {
    every other in entries {
      if entry.is_newcomer
          and not (entry.starts_afresh or other.starts_afresh or other.is_newcomer) {
        result.balances[at].carried_forward == result.balances[at].standing
      }
    }
  }

  days = entries.map(entry => Int(entry.days_at_home))
  pool = if days.sum() == 0 { 0 } else { Int(full_pool) }
  shares = points.divide(pool, days) else List.filled(entries.size, 0)
  fair_shares = standings.fair_shares(entries.map(entry => entry.earned), days)
  all_standings = List.filled_by(
    entries.size,
    at => entries[at].brought_forward + entries[at].earned - fair_shares[at],
  )
  prove all_standings.sum()
    == entries.sum(entry => entry.brought_forward)
      + entries.sum(entry => entry.earned)
      - fair_shares.sum()
  carried = standings.carry(
    all_standings,
    days,
    entries.map(entry => entry.starts_afresh),
    entries.map(entry => entry.is_newcomer),
  )

  prove if every entry in entries { entry.earned == 0 } {
    every at, entry in entries { all_standings[at] == entry.brought_forward }
  }

  balances = List.filled_by(entries.size, at => Balance {
    member: entries[at].member,
    name: entries[at].name,
    days_at_home: entries[at].days_at_home,
    share: shares[at],
    earned: entries[at].earned,
    pending: entries[at].pending,
    balance: entries[at].earned - shares[at],
    fair_share: fair_shares[at],
    brought_forward: entries[at].brought_forward,
    standing: all_standings[at],
    carried_forward: carried[at],
  })

  prove total_days(balances) == days.sum()
  prove balances.sum(row => row.earned) == entries.map(entry => entry.earned).sum()
  Figures { pool, balances }
}

pub spec fn carried_by(balances: [Balance], member: Text) -> Int {
  balances.sum(row => if row.member == member { row.carried_forward } else { 0 })
}

pub fn carried_by_member(balances: [Balance]) -> Map<Text, Int> {
  claim every member: Text { (result.get(member) else 0) == carried_by(balances, member) }

  var carried = Map<Text, Int>()
  for at, row in balances {
    invariant every member: Text {
      (carried.get(member) else 0) == carried_by(balances[..at], member)
    }

    carried.get_or_insert(row.member, 0) += row.carried_forward
  }

  carried
}
