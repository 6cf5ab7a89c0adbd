// A slow, plain house, written from README.md and NOTES.md for long_run.tests to compare the server
// with. It imports none of the server's code, so that one slip can't be in both.
import json { Json }
import time { Date, YearMonth }
import ./model_job { Action, Chore, Job, Shown }

pub data Person {
  id: Text,
  name: Text,
  first_day: Date,
  left_on: Date? = none,
  away: Set<Date> = Set(),
}

fn Person.lives_here(self, day: Date) -> Bool {
  day >= @first_day and (@left_on is none or (@left_on is some(left) and day < left))
}

fn Person.is_home(self, day: Date) -> Bool { @lives_here(day) and not @away.has(day) }

pub data House {
  now: Moment,
  people: List<Person> = [],           // in order of joining
  pools: List<(YearMonth, Int)> = [],  // in the order that they were set
  chores: List<Chore> = [],
  jobs: List<Job> = [],
  closed: Map<YearMonth, List<Text>> = Map(),  // who was cleared in each
}

// The house is nine hours ahead of UTC all year, which shows up a day that's taken from UTC.
pub const time_zone = "Asia/Tokyo"

pub fn day_of(moment: Moment) -> Date { Date.from_day_number((moment + 9h).seconds() / 86_400) }

pub fn House.today(self) -> Date { day_of(@now) }

pub fn House.day_in(self, days: Int) -> Date { day_of(@now + 24h * days) }

pub fn House.month(self) -> YearMonth { @today().year_month() }

pub fn House.current_people(self) -> List<Person> {
  @people.filter(person => person.left_on is none)
}

pub fn House.person(self, id: Str) -> edit Person {
  @people.first_where(person => person.id == id) else panic("nobody has that id")
}

pub fn House.move_out(edit self, id: Str) {
  @person(id).left_on = @today()
  for edit job in @jobs {
    if job.offered_to == id { job.offered_to = none }
  }
}

// A job that's already on the board keeps its own copy of the old terms.
pub fn House.change_chore(edit self, at: Int, changed: Chore) {
  earlier = copy @chores[at]
  last_done = @jobs.last_where(job => job.chore.id == changed.id)?.done_on else @today()
  next_post = if earlier.next_post is none or changed.every_days == earlier.every_days {
    earlier.next_post
  } else {
    some(changed.nearest_turn(Date.from_day_number(last_done.day_number() + 1), 1))
  }

  @chores[at] = Chore { ..changed, next_post }
}

pub fn House.pool(self, month: YearMonth) -> Int {
  @pools.last_where(((set_in, _)) => set_in <= month)?.1 else 10_000
}

pub data Row is Json {
  member: Text,
  days_at_home: Int,
  share: Int = 0,
  earned: Int = 0,
  pending: Int = 0,
  balance: Int = 0,
  fair_share: Int = 0,
  brought_forward: Int = 0,
  standing: Int = 0,
  carried_forward: Int = 0,
}

// Goes through every month since the house opened, and works out the closed ones afresh too.
pub fn House.balances(self, month: YearMonth) -> List<Row> {
  var rows = List<Row>()
  for next in @people[0].first_day.year_month().through(month) {
    rows = @balances_after(rows, next)
  }

  rows
}

fn House.balances_after(self, month_before: [Row], month: YearMonth) -> List<Row> {
  days = month.first_day().through(month.last_day())
  var rows = List<Row>()
  for person in @people {
    var row = Row { member: person.id, days_at_home: days.count(day => person.is_home(day)) }
    row.brought_forward =
      month_before.first_where(earlier => earlier.member == person.id)?.carried_forward else 0
    for job in @jobs {
      work_day = if job.status is :held { some(@today()) } else { job.done_on }
      if job.worker != person.id or work_day?.year_month() != month { continue }
      if job.status is :confirmed {
        row.earned += job.reward()
      } else {
        row.pending += job.reward()
      }
    }

    has_points = row.earned + row.pending > 0 or row.brought_forward != 0
    if has_points or days.any(day => person.lives_here(day)) { rows.push(row) }
  }

  weights = rows.map(row => row.days_at_home)
  shares = divide(@pool(month), weights)
  fair_shares = divide(rows.sum(row => row.earned), weights)
  for at, edit row in rows {
    row.share = shares[at]
    row.balance = row.earned - row.share
    row.fair_share = if weights.sum() == 0 { row.earned } else { fair_shares[at] }
    row.standing = row.brought_forward + row.earned - row.fair_share
  }

  leavers = @people.filter(person => person.left_on is some(left) and left <= month.last_day())
  starting_afresh = leavers.map(person => person.id) + (@closed.get(month) else [])
  newcomers = @people.filter(person => person.first_day.year_month() == month)
  carry_forward(edit rows, starting_afresh, newcomers.map(person => person.id))
  rows
}

fn carry_forward(edit rows: List<Row>, starting_afresh: [Text], newcomers: [Text]) {
  total = rows.filter(row => starting_afresh.has(row.member)).sum(row => row.standing)
  others =
    List.filled_by(rows.size, at => at).filter(at => not starting_afresh.has(rows[at].member))
  for at in others { rows[at].carried_forward = rows[at].standing }

  old_hands = others.filter(at => not newcomers.has(rows[at].member))
  heirs = if old_hands.is_empty() { others } else { old_hands }
  days = heirs.map(at => rows[at].days_at_home)
  parts = divide(total.abs(), if days.sum() > 0 { days } else { days.map(_ => 1) })
  for nth, at in heirs { rows[at].carried_forward += total.sign() * parts[nth] }
}

// The status that the server should answer a closing with, and its error code if that's 409.
pub fn House.answer_to_closing(self, month: YearMonth, cleared: [Text]) -> (Int, Text) {
  opened = @people[0].first_day.year_month()
  if month < opened { return (404, "") }
  if @closed.has(month) { return (409, "already_closed") }
  if month >= @month() { return (409, "month_not_over") }
  if opened.through(month).any(earlier => earlier < month and not @closed.has(earlier)) {
    return (409, "earlier_month_open")
  }

  if @jobs.any(job => job.status is :reported and job.done_on?.year_month() == month) {
    return (409, "unconfirmed_work")
  }

  listed = @balances(month).map(row => row.member)
  (if cleared.all(id => listed.has(id)) { 200 } else { 400 }, "")
}

// Rounds each part down, and gives what's left to those that lost the most by it.
fn divide(pool: Int, weights: [Int]) -> List<Int> {
  total = weights.sum()
  if total == 0 { return weights.map(_ => 0) }
  var parts = weights.map(weight => pool * weight / total)
  by_loss = List.filled_by(weights.size, at => at).sorted_by(at => -(pool * weights[at] % total))
  for at in by_loss.first_items(pool - parts.sum()) { parts[at] += 1 }
  parts
}

fn House.newest_job(self, chore: Str) -> Text? {
  @jobs.last_where(job => job.chore.id == chore)?.id
}

// Takes an action that the server has accepted. `reward` is the one in its reply.
pub fn House.act(edit self, at: Int, action: Action, member: Str, reward: Int) {
  (now, today, tomorrow) = (@now, @today(), @day_in(1))
  is_newest = @newest_job(@jobs[at].chore.id) == @jobs[at].id
  edit job = @jobs[at]
  match action {
    :claims => job.claim_for(member, reward, now)
    :drops => job.drop(now)
    :offers => panic("an offer also says who it's to")
    :accepts => job.hand_over(member, reward)
    :sends_back => job.hold(now)
    :reports => {
      job.status = :reported
      job.done_on = today
      job.offered_to = none
    }
    :confirms => {
      expect reward == job.reward()
      job.status = :confirmed
    }
  }

  for edit chore in @chores {
    if chore.id != job.chore.id or not is_newest { continue }
    if action is :reports { chore.next_post = chore.nearest_turn(tomorrow, 1) }
    if action is :sends_back { chore.next_post = none }
  }
}

// Makes or withdraws an offer, and returns the status that the server should answer with.
pub fn House.offer(edit self, at: Int, member: Str, to: Text?) -> Int {
  status = @jobs[at].answer(:offers, member)
  if status != 200 { return status }
  if to is some(other) and (other == member or @person(other).left_on is not none) { return 400 }
  @jobs[at].offered_to = to
  200
}

// Takes jobs back from those who are late or gone, and withdraws those that have been replaced or
// whose chores have been removed.
pub fn House.take_back_jobs(edit self) {
  members = @current_people().map(person => person.id)
  newest_jobs = @chores.filter_map(chore => @newest_job(chore.id))
  for edit job in @jobs {
    if job.status is :held and (job.is_late(@now) or not members.any(id => job.worker == id)) {
      job.drop(@now)
    }

    if job.status is :open and not newest_jobs.has(job.id) { job.status = :withdrawn }
  }
}

fn House.unpaid(self, member: Str) -> Int {
  @jobs.filter(job => job.is_live() and job.worker == member).sum(job => job.reward())
}

fn House.next_in_line(self, job: Job) -> Text? {
  at_home = @balances(@month()).filter(row => @person(row.member).is_home(@today()))
  at_home.min_by(
    row => (job.assignees.count(id => id == row.member), row.standing + @unpaid(row.member))
  )?.member
}

// The house once its urgent jobs have gone to the workers on the server's board, or none if that
// breaks rule 6. Jobs that are urgent together may be assigned in any order, so this tries each.
pub fn House.after_assigning(self, board: [Shown]) -> House? {
  var is_done = true
  for at, job in @jobs {
    if job.status is not :open or job.assign_at > @now { continue }
    is_done = false
    shown = board.first_where(other => other.id == job.id) else return none
    if shown.worker != @next_in_line(job) { continue }

    var next = copy self
    match shown.worker {
      some(worker) => next.jobs[at].assign_to(worker, shown.reward, @now)
      none => next.jobs[at].assign_at = @now + 1h
    }

    if next.after_assigning(board) is some(finished) { return finished }
  }

  if is_done { self } else { none }
}
