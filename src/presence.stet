// When a member is at home.
import time { Date, YearMonth }
import ./facts
import ./state { Resident, State }

pub fn is_at_home(state: State, member: Str, resident: Resident, day: Date) -> Bool {
  resident.lives_here_on(day) and not state.days_away.has((member, day))
}

// A request can need this for every member in years of months, so it doesn't look each day up.
pub fn days_at_home(state: State, member: Str, resident: Resident, month: YearMonth) -> Size {
  claim if state.residents.row(member) == some(resident) {
    result == facts.days_at_home(state, member, month)
  }

  first = max(month.first_day(), resident.moved_in)
  var last = month.last_day()
  if first > last or not resident.lives_here_on(first) { return 0 }
  if resident.moved_out is some(gone) and gone <= last { last = gone.with_day(gone.day - 1) }

  away = state.days_away.all().from((member, first)).through((member, last)).count()
  last.day - first.day + 1 - away
}
