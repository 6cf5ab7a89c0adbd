// One month's figures, and how they follow from each member's days and points.
import json { Json }
import server/store
import ./points { Pool }
import ./standings

pub data Balance is Json {
  member: Text,
  name: Text,
  days_at_home: Size,
  share: Int,
  earned: Int,
  pending: Int,  // the rewards of jobs that they've taken and that aren't confirmed yet
  balance: Int,
  fair_share: Int,  // their part of what the house has earned, where `share` is of the pool
  brought_forward: Int,
  standing: Int,
  carried_forward: Int,
}

// What the stored rows say of one member's month, before anything is divided.
pub data Entry {
  member: Text,
  name: Text,
  days_at_home: Size,
  earned: Int,
  pending: Int,
  brought_forward: Int,
  starts_afresh: Bool,
}

pub type Figures { pub readonly pool: Int, pub readonly balances: List<Balance> }

pub Figures is store.Row
pub Figures is Equal

pub fn Figures.new(entries: [Entry], full_pool: Pool) -> Figures {
  days = entries.map(entry => Int(entry.days_at_home))
  pool = if days.sum() == 0 { 0 } else { Int(full_pool) }
  shares = points.divide(pool, days) else List.filled(entries.size, 0)
  fair_shares = standings.fair_shares(entries.map(entry => entry.earned), days)
  all_standings = List.filled_by(
    entries.size,
    at => entries[at].brought_forward + entries[at].earned - fair_shares[at],
  )
  carried = standings.carry(all_standings, days, entries.map(entry => entry.starts_afresh))

  balances = List.filled_by(entries.size, at => Balance {
    member: entries[at].member,
    name: entries[at].name,
    days_at_home: entries[at].days_at_home,
    share: shares[at],
    earned: entries[at].earned,
    pending: entries[at].pending,
    balance: entries[at].earned - shares[at],
    fair_share: fair_shares[at],
    brought_forward: entries[at].brought_forward,
    standing: all_standings[at],
    carried_forward: carried[at],
  })

  Figures { pool, balances }
}

pub fn Figures.carried_by_member(self) -> Map<Text, Int> {
  Map.of(@balances, row => (row.member, row.carried_forward))
}
