// The routes for the days that members spend away. A day is either marked as away or not, so trips
// that overlap never count twice.
import error
import json { Json }
import time { Date }
import server/http { MaybeStaff, Request, Response, SignedIn }
import server/verbs { Verbs }
import ./calendar { WhichMonth }
import ./state { State, database }

// This bounds how much one member can store, and catches a mistyped year.
const max_days_from_today = 731

pub fn add_routes(edit router: http.Router<Text>) {
  router.read("GET /members/:id/away", list)
  router.write("POST /members/:id/away", mark_away)
  router.write("POST /members/:id/home", mark_home)
}

data DaysAway is Json { days: List<Date> }

fn list(_: SignedIn<Text>, request: Request, id: Str, which: WhichMonth) -> DaysAway {
  month = which.or_current()
  database.read(request, state => {
    if not state.residents.has(id) { fail error.not_found() }
    DaysAway { days: calendar.days_of(month).filter(day => state.days_away.has((id, day))) }
  })
}

data Stay is Json { first_day: Date, last_day: Date }
type Whereabouts = home | away

fn mark_away(by: MaybeStaff<Text>, request: Request, id: Str, stay: Stay) -> Response {
  mark(by, request, id, stay, :away)
}

fn mark_home(by: MaybeStaff<Text>, request: Request, id: Str, stay: Stay) -> Response {
  mark(by, request, id, stay, :home)
}

fn mark(
  by: MaybeStaff<Text>,
  request: Request,
  member: Str,
  stay: Stay,
  whereabouts: Whereabouts,
) -> Response {
  is_steward = by.staff is not none
  database.write(request, by.caller, (state, tx) => {
    if not state.residents.has(member) { fail error.not_found() }
    today = calendar.of_house().day_of(tx.now)

    // Otherwise a member could shed their share at the end of a month that they spent at home.
    if not is_steward and (member != tx.user_id or stay.first_day < today) {
      fail error.forbidden(
        "only the steward can change past days, or someone else's",
        code: "steward_only",
      )
    }

    mark_days(edit state, member, stay.days(today), whereabouts)
    http.empty(204)
  })
}

fn mark_days(edit state: State, member: Str, days: [Date], whereabouts: Whereabouts) {
  claim every key: (Text, Date) {
    if (old state).is_closed(key.1.year_month()) {
      state.days_away.row(key) == (old state).days_away.row(key)
    }
  }

  if days.any(day => state.is_closed(day.year_month())) {
    fail error.conflict("some of those days are in a closed month", code: "month_closed")
  }

  for day in days {
    match whereabouts {
      :away => state.days_away.put((member, day), ())
      :home => state.days_away.remove((member, day))
    }
  }
}

fn Stay.days(self, today: Date) -> List<Date> {
  error.check(@first_day <= @last_day, "last_day is before first_day")
  error.check(
    [@first_day, @last_day].all(day => time.days_between(today, day).abs() <= max_days_from_today),
    "days have to be within {max_days_from_today} days of today",
  )
  @first_day.through(@last_day)
}
