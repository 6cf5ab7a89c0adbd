// The stored data, and the rules that every change to it has to follow.
import time { Date }
import server/saved_state { Tx }
import server/store
import ./chore { Chore }
import ./points { Pool }

// Someone who lives in the house, or once did.
pub data Resident { name: Text, moved_in: Date }

pub fn Resident.lives_here_on(self, day: Date) -> Bool { @moved_in <= day }

pub type State {
  pub residents: store.Table<Text, Resident> = store.Table(),    // by account id
  pub invitations: store.Table<Text, Moment> = store.Table(),    // expiry, by the hash of the code
  pub days_away: store.Table<(Text, Date), ()> = store.Table(),  // by member and day
  pub pools: store.Table<Date, Pool> = store.Table(),            // by the first day of a month
  pub chores: store.Table<Text, Chore> = store.Table(),
}

pub State is store.Tables

pub const database = saved_state.Database<State>.new()

pub State is saved_state.Stored {
  keeps_members = true

  fn rules(before: State, after: State, edit tx: Tx) {
    State { residents, invitations: _, days_away: _, pools: _, chores: _ } = after

    // Earlier months' shares are worked out from these rows.
    stays_on_record = residents.all_changes(before.residents, (_, was, now) => {
      was is none or now?.moved_in == was?.moved_in
    })

    tx.guard_rule("everyone who has lived here stays on record", stays_on_record)
  }
}
