// When a member is at home.
import time { Date, YearMonth }
import ./facts
import ./state { Resident, State }
import ./calendar

pub fn is_at_home(state: State, member: Str, resident: Resident, day: Date) -> Bool {
  resident.lives_here_on(day) and not state.days_away.has((member, day))
}

pub fn days_at_home(state: State, member: Text, resident: Resident, month: YearMonth) -> Size {
  claim if state.residents.row(member) == some(resident) {
    result == facts.days_at_home(state, member, month)
  }

  // A request can need this for every member in years of months, so it seldom looks each day up.
  if resident.lives_here_on(month.first_day()) and resident.lives_here_on(month.last_day()) {
    return month.last_day().day - days_away(state, member, month)
  }

  calendar.days_of(month).count(day => is_at_home(state, member, resident, day))
}

fn days_away(state: State, member: Text, month: YearMonth) -> Int {
  claim result
    == calendar.days_of(month).count(day => state.days_away.row((member, day)) is not none)

  spec days = calendar.days_of(month)

  proof one_row_a_day(state.days_away.rows_with(it => it.in_month, (member, month)), member, days)
  state.days_away.count_by(it => it.in_month, (member, month))
}

proof fn one_row_a_day(rows: SpecMap<(Text, Date), ()>, member: Text, days: [Date]) {
  require days.all_distinct(day => day)
  require every key: (Text, Date) {
    if rows.get(key) is not none { key.0 == member and days.has(key.1) }
  }

  claim rows.size() == days.count(day => rows.get((member, day)) is not none)
  decreases days.size

  last = days.last() else return
  one_row_a_day(rows.without((member, last)), member, days[..days.size - 1])
}
