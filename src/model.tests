// A slow, plain house, written from README.md and NOTES.md for long_run.tests to compare the server
// with. It imports none of the server's code, so that one slip can't be in both.
import json { Json }
import time { Date, YearMonth }

pub data Person {
  id: Text,
  name: Text,
  first_day: Date,
  left_on: Date? = none,
  away: Set<Date> = Set(),
}

fn Person.lives_here(self, day: Date) -> Bool {
  day >= @first_day and (@left_on is none or (@left_on is some(left) and day < left))
}

fn Person.is_home(self, day: Date) -> Bool { @lives_here(day) and not @away.has(day) }

pub data House {
  now: Moment,
  people: List<Person> = [],           // in order of joining
  pools: List<(YearMonth, Int)> = [],  // in the order that they were set
}

// The house is nine hours ahead of UTC all year, which shows up a day that's taken from UTC.
pub const time_zone = "Asia/Tokyo"

pub fn day_of(moment: Moment) -> Date { Date.from_day_number((moment + 9h).seconds() / 86_400) }

pub fn House.today(self) -> Date { day_of(@now) }

pub fn House.day_in(self, days: Int) -> Date { day_of(@now + 24h * days) }

pub fn House.month(self) -> YearMonth { @today().year_month() }

pub fn House.current_people(self) -> List<Person> {
  @people.filter(person => person.left_on is none)
}

pub fn House.person(self, id: Str) -> edit Person {
  @people.first_where(person => person.id == id) else panic("nobody has that id")
}

pub fn House.move_out(edit self, id: Str) { @person(id).left_on = @today() }

pub fn House.pool(self, month: YearMonth) -> Int {
  @pools.last_where(((set_in, _)) => set_in <= month)?.1 else 10_000
}

pub data Row is Json {
  member: Text,
  days_at_home: Int,
  share: Int = 0,
  earned: Int = 0,
  pending: Int = 0,
  balance: Int = 0,
}

pub fn House.balances(self, month: YearMonth) -> List<Row> {
  days = month.first_day().through(month.last_day())
  var rows = List<Row>()
  for person in @people {
    row = Row { member: person.id, days_at_home: days.count(day => person.is_home(day)) }
    if days.any(day => person.lives_here(day)) { rows.push(row) }
  }

  shares = divide(@pool(month), rows.map(row => row.days_at_home))
  for at, edit row in rows {
    row.share = shares[at]
    row.balance = row.earned - row.share
  }

  rows
}

// Rounds each part down, and gives what's left to those that lost the most by it.
fn divide(pool: Int, weights: [Int]) -> List<Int> {
  total = weights.sum()
  if total == 0 { return weights.map(_ => 0) }
  var parts = weights.map(weight => pool * weight / total)
  by_loss = List.filled_by(weights.size, at => at).sorted_by(at => -(pool * weights[at] % total))
  for at in by_loss.first_items(pool - parts.sum()) { parts[at] += 1 }
  parts
}
