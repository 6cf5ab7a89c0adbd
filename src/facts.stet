// What the stored rows say about a member, for claims to use. These deliberately share no helper
// with the code that they check, so that one slip can't change both.
import time { Date, YearMonth }
import ./calendar
import ./state { State }

pub spec fn is_home_on(state: State, member: Text, day: Date) -> Bool {
  resident = state.residents.row(member) else return false
  if day < resident.moved_in { return false }
  if resident.moved_out is some(gone) and day >= gone { return false }
  state.days_away.row((member, day)) is none
}

pub spec fn days_at_home(state: State, member: Text, month: YearMonth) -> Int {
  calendar.days_of(month).count(day => is_home_on(state, member, day))
}

pub spec fn earned(state: State, member: Text, month: YearMonth) -> Int {
  state.earned.row((month, member)) else 0
}
