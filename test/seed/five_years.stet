// Writes the data of a full house that hasn't closed a month in five years, for five_years.py. The
// built server's clock can't be moved, so it can't get there by itself.
//
// Don't follow the warning to `stet accept` this file. Its tables would get a history of their own,
// and the server would refuse them.
import time { Date, YearMonth }
import server/rules
import server/saved_state
import server/store
import /src/calendar
import /src/chore { Chore, Posting, Terms }
import /src/job { Job }
import /src/state { Resident }

// The tables that this fills, as the server names them, but without its rules.
type Seed {
  residents: store.Table<Text, Resident> = store.Table(),
  days_away: store.Table<(Text, Date), ()> = store.Table(),
  chores: store.Table<Text, Chore> = store.Table(),
  jobs: store.Table<Text, Job> = store.Table(),
  earned: store.Table<(YearMonth, Text), Int> = store.Table(),
}

Seed is store.Tables

Seed is saved_state.Stored {
  keeps_members = true
  fn rules(_before: Seed, _after: Seed, edit _tx: saved_state.Tx) {}
}

const database = saved_state.Database<Seed>.new()

// They earn something every month, and are away every other day.
fn Seed.add_member(edit self, number: Int, moved_in: Date, moved_out: Date?, today: Date) {
  id = "m{number.zero_pad(32)}"
  @residents.put(id, Resident { name: "member{number}", moved_in, moved_out })
  last_day = moved_out else today
  for at, day in moved_in.through(last_day) {
    if (at + number) % 2 == 0 { @days_away.put((id, day), ()) }
  }

  for at, month in moved_in.year_month().through(last_day.year_month()) {
    @earned.put((month, id), (number * 7919 + at * 104_729) % 6_000_000)
  }
}

// The room changes hands once a year.
fn Seed.fill_room(edit self, room: Int, today: Date) {
  var moved_in = calendar.days_after(today, -5 * 366)
  for years_ago in reverse 0..5 {
    moved_out = calendar.days_after(today, -years_ago * 365 - room % 365 - 2)
    @add_member(room * 6 + years_ago, moved_in, moved_out, today)
    moved_in = moved_out
  }

  @add_member(room * 6 + 5, moved_in, none, today)
}

fn Seed.add_leftover(edit self, id: Str, now: Moment, today: Date) {
  terms = Terms { name: "drains", effort: 1, every_days: 7 }
  @jobs.put(id, Job(id, terms, 100, now - terms.time_until_urgent()))
  @chores.put(id, Chore {
    terms,
    first_day: today,
    value: 1000,
    newest: Posting { job: id, day: today },
  })
}

fn main() {
  now = Clock.now()
  today = (calendar.in_zone("UTC") else panic("that's a zone")).day_of(now)
  with saved_state.Store = database.open() {
    // The steward takes the last of the 500 rooms when the server starts.
    for room in 0..499 {
      database.change(rules.no_caller(), (seed, _) => seed.fill_room(room, today))
    }

    for number in 0..50 {
      database.change(rules.no_caller(), (seed, _) => seed.add_leftover("job{number}", now, today))
    }
  }
}
