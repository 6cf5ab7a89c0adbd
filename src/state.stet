// The stored data, and the rules that every change to it has to follow.
import time { Date, YearMonth }
import server/saved_state { Tx }
import server/store
import ./calendar { Now }
import ./chore { Chore }
import ./figures { Figures }
import ./job { Hold, Job, Status }
import ./points { Pool }

// Someone who lives in the house, or once did.
pub data Resident { name: Text, moved_in: Date, moved_out: Date? = none }

pub fn Resident.has_left(self) -> Bool { @moved_out is not none }

pub fn Resident.lives_here_on(self, day: Date) -> Bool {
  @moved_in <= day and not (@moved_out is some(gone) and gone <= day)
}

pub data ChoreIndexes { posts: store.Due }

pub ChoreIndexes is store.Indexes<Text, Chore> {
  fn add_keys(edit self, _id: Text, chore: Chore) { @posts.add(chore.next_post) }
}

pub data JobIndexes { live_for_chore: store.Index<Text>, deadlines: store.Due }

pub JobIndexes is store.Indexes<Text, Job> {
  fn add_keys(edit self, _id: Text, job: Job) {
    if job.is_live() { @live_for_chore.add(job.chore) }
    @deadlines.add(job.deadline())
  }
}

// These two repeat part of a row's key, since a proof can't follow a range of those tables' keys.
pub data AwayIndexes { in_month: store.Index<(Text, YearMonth)> }

pub AwayIndexes is store.Indexes<(Text, Date), ()> {
  fn add_keys(edit self, key: (Text, Date), _row: ()) { @in_month.add((key.0, key.1.year_month())) }
}

pub data EarnedIndexes { month: store.Index<YearMonth> }

pub EarnedIndexes is store.Indexes<(YearMonth, Text), Int> {
  fn add_keys(edit self, key: (YearMonth, Text), _total: Int) { @month.add(key.0) }
}

pub type State {
  pub residents: store.Table<Text, Resident> = store.Table(),  // by account id
  pub invitations: store.Table<Text, Moment> = store.Table(),  // expiry, by the hash of the code

  // By member and day.
  pub days_away: store.Table<(Text, Date), (), store.InMemory, AwayIndexes> = store.Table(),

  pub pools: store.Table<Date, Pool> = store.Table(),  // by the first day of a month
  pub chores: store.Table<Text, Chore, store.InMemory, ChoreIndexes> = store.Table(),
  pub jobs: store.Table<Text, Job, store.InMemory, JobIndexes> = store.Table(),

  // By month and member.
  pub earned: store.Table<(YearMonth, Text), Int, store.InMemory, EarnedIndexes> = store.Table(),

  pub closed_months: store.Table<YearMonth, Figures> = store.Table(),
}

pub State is store.Tables

pub const database = saved_state.Database<State>.new()

pub fn State.lives_here(self, member: Str) -> Bool { @residents.get(member)?.has_left() == false }

// Whether this job is its chore's newest. None of a removed chore's jobs is.
pub fn State.is_newest(self, id: Str, job: Job) -> Bool {
  @chores.get(job.chore)?.newest is some(newest) and newest.job == id
}

pub fn State.has_job_to_do(self, chore: Chore) -> Bool {
  newest = chore.newest else return false
  job = @jobs.get(newest.job) else panic("a job is never removed")
  job.is_still_to_do()
}

pub fn State.live_jobs(self) -> List<(Text, Job)> {
  claim result.all_distinct(row => row.0)
  claim every (id, job) in result { identical(@jobs.row(id), some(job)) }
  claim every (id, job) in @jobs.entries() {
    if job.status is not :confirmed(_) | :withdrawn {
      any row in result { row.0 == id }
    }
  }

  // Going by way of a Map shows a proof that no job comes twice.
  @jobs.all_by(it => it.live_for_chore).to_map().map((id, job) => (id, job))
}

pub fn State.reports_awaiting_judgment(self, month: YearMonth) -> Int {
  @live_jobs()
    .count(((_, job)) => job.status is :reported(report) and report.done_on.year_month() == month)
}

pub fn State.opening_month(self) -> YearMonth {
  first_day = @residents.all().values().map(resident => resident.moved_in).min()
    else panic("a house has a steward")
  first_day.year_month()
}

pub fn State.is_closed(self, month: YearMonth) -> Bool { @closed_months.has(month) }

pub fn State.last_closed_month(self) -> YearMonth? {
  claim if result is some(last) { @closed_months.row(last) is not none }
  claim every month: YearMonth {
    if @closed_months.row(month) is not none { result is some(last) and month <= last }
  }

  @closed_months.all().keys().max()
}

pub fn State.next_month_to_close(self) -> YearMonth {
  calendar.month_after(@last_closed_month() else return @opening_month())
}

fn State.is_after_closed_months(self, day: Date) -> Bool {
  not (@last_closed_month() is some(closed) and day.year_month() <= closed)
}

// The day that a report, a move or a new pool counts from. That's today, unless the house's date
// has gone back past the end of a closed month.
pub fn State.day_to_record(self, today: Date) -> Date {
  claim result >= today and @is_after_closed_months(result)
  claim if @is_after_closed_months(today) {
    result == today
  } else {
    result.day == 1 and @last_closed_month()?.months_until(result.year_month()) == some(1)
  }

  closed = @last_closed_month() else return today
  max(today, calendar.month_after(closed).first_day())
}

// The month that work counts in if it's done today.
pub fn State.working_month(self, now: Now) -> YearMonth { @day_to_record(now.day).year_month() }

pub State is saved_state.Stored {
  keeps_members = true

  fn rules(before: State, after: State, edit tx: Tx) {
    State { residents, invitations: _, days_away, pools, chores: _, jobs, earned, closed_months } =
      after

    // Earlier months' shares are worked out from these rows.
    stays_on_record = residents.all_changes(before.residents, (_, was, now) => {
      earlier = was else return true
      later = now else return false
      later.moved_in == earlier.moved_in
        and (not earlier.has_left() or later.moved_out == earlier.moved_out)
    })

    kept_record = tx.keeps_rule("everyone who has lived here stays on record", stays_on_record)
    proved require kept_record

    // A timer has no caller, so this also means that nothing is confirmed automatically.
    members_only = jobs.all_changes(before.jobs, (_, was, now) => match now?.status {
      some(:held(hold)) => was?.status == now?.status or after.lives_here(hold.member)
      some(:confirmed(payment)) =>
        was?.status == now?.status or after.lives_here(payment.confirmed_by)
      else => true
    })

    kept_members =
      tx.keeps_rule("only someone who lives here takes or confirms a job", members_only)
    proved require kept_members

    claims_are_fair = jobs.all_changes(before.jobs, (_, was, now) => {
      later = now else return true
      member = new_claimer(was?.status, later.status) else return true
      earlier = was else return false
      member == tx.user_id
        and later.first_prices.get(member) == some(earlier.price_for(member, tx.now))
    })

    kept_claims =
      tx.keeps_rule("a claim is the caller's own, at that moment's price", claims_are_fair)
    proved require kept_claims

    // The timer runs a little after a deadline, and a claim mustn't get in ahead of it.
    claims_are_in_time = jobs.all_changes(before.jobs, (_, was, now) => {
      later = now else return true
      if new_claimer(was?.status, later.status) is none { return true }
      earlier = was else return false
      earlier.status is :open(_) and earlier.deadline() is some(assign_at) and tx.now < assign_at
    })

    kept_leftovers =
      tx.keeps_rule("a job is claimed only while it's open and not yet due", claims_are_in_time)
    proved require kept_leftovers

    starts_are_fixed = jobs.all_changes(before.jobs, (_, was, now) => {
      earlier = was else return true
      earlier.first_prices.is_empty() or now?.starting_reward == some(earlier.starting_reward)
    })

    kept_starts = tx.keeps_rule("a job that anyone has taken keeps its start", starts_are_fixed)
    proved require kept_starts

    prices_are_fixed = jobs.all_changes(before.jobs, (_, was, now) => {
      earlier = was else return true
      later = now else return false
      earlier.first_prices.all((member, price) => later.first_prices.get(member) == some(price))
    })

    kept_prices =
      tx.keeps_rule("the reward that a member took a job at never changes", prices_are_fixed)
    proved require kept_prices

    only_newest_opens = after.opens_only_newest_jobs(before)
    kept_newest = tx.keeps_rule("only a chore's newest job is open", only_newest_opens)
    proved require kept_newest

    chores_keep_coming = after.waits_only_for_work(before)
    kept_coming = tx.keeps_rule("a chore never waits for a confirmation", chores_keep_coming)
    proved require kept_coming

    stays_with_worker = jobs.all_changes(before.jobs, (_, was, now) => {
      earlier = was else return true
      later = now else return false
      after.keeps_worker_safe(earlier.status, later.status, tx.user_id, tx.now)
    })

    kept_worker = tx.keeps_rule("nobody loses a job that they're entitled to", stays_with_worker)
    proved require kept_worker

    only_holder_offers = jobs.all_changes(before.jobs, (_, was, now) => {
      some(:held(later)) = now?.status else return true
      after.keeps_offer_to_holder(was?.status, later, tx.user_id)
    })

    kept_offering =
      tx.keeps_rule("only its holder offers a job, to a housemate", only_holder_offers)
    proved require kept_offering

    both_agree = after.all_handovers(before, tx.now, (_, _, from, to) => {
      from.offered_to == to.member and to.member == tx.user_id
    })

    kept_agreement = tx.keeps_rule("a job is handed over only when both agree", both_agree)
    proved require kept_agreement

    time_is_kept =
      after.all_handovers(before, tx.now, (_, _, from, to) => to.finish_by == from.finish_by)
    kept_time = tx.keeps_rule("handing a job over buys no time", time_is_kept)
    proved require kept_time

    place_is_kept = after.all_handovers(before, tx.now, (earlier, later, from, to) => {
      promised = earlier.first_prices.get(to.member) else earlier.first_prices.get(from.member)
      later.first_prices.get(to.member) == promised
        and later.times_assigned == earlier.times_assigned
    })

    kept_place =
      tx.keeps_rule("a handover sets no new reward, and isn't an assignment", place_is_kept)
    proved require kept_place

    holder_reports = jobs.all_changes(
      before.jobs,
      (_, was, now) => match (was?.status, now?.status) {
        (some(:reported(earlier)), some(:reported(later))) => later == earlier
        (earlier, some(:reported(report))) => earlier is some(:held(hold))
          and hold.member == report.member
          and hold.member == tx.user_id
        else => true
      },
    )
    kept_report = tx.keeps_rule("only its holder reports a job done", holder_reports)
    proved require kept_report

    housemate_confirms = jobs.all_changes(
      before.jobs,
      (_, was, now) => match (was?.status, now?.status) {
        (some(:confirmed(payment)), later) => later == some(:confirmed(payment))
        (earlier, some(:confirmed(payment))) => earlier is some(:reported(report))
          and report.member == payment.member
          and report.done_on == payment.done_on
          and payment.confirmed_by == tx.user_id
        else => true
      },
    )
    kept_confirmation = tx.keeps_rule(
      "only reported work is confirmed, by the caller and for good",
      housemate_confirms,
    )
    proved require kept_confirmation

    earnings_add_up = after.earnings_follow_jobs(before)
    kept_earnings = tx.keeps_rule("earnings are the sum of confirmed rewards", earnings_add_up)
    proved require kept_earnings

    closed_for_good = closed_months.all_old_rows(before.closed_months, _ => false)
    kept_closed = tx.keeps_rule("a closed month's figures never change", closed_for_good)
    proved require kept_closed

    closes_in_turn = closed_months.all_changes(before.closed_months, (month, _, _) => {
      month == before.next_month_to_close() and before.reports_awaiting_judgment(month) == 0
    })

    kept_turn = tx.keeps_rule("months close in order, once their work is judged", closes_in_turn)
    proved require kept_turn

    days_are_open = days_away.all_changes(
      before.days_away,
      (key, _, _) => not before.is_closed(key.1.year_month()),
    )
    kept_days = tx.keeps_rule("a closed month's days away never change", days_are_open)
    proved require kept_days

    reports_are_open = jobs.all_changes(before.jobs, (_, was, now) => {
      some(:reported(report)) = now?.status else return true
      was?.status == now?.status or before.is_after_closed_months(report.done_on)
    })

    kept_reports = tx.keeps_rule("a report is dated after the closed months", reports_are_open)
    proved require kept_reports

    moves_are_open = residents.all_changes(before.residents, (_, was, now) => {
      later = now else return true
      if was is none and not before.is_after_closed_months(later.moved_in) { return false }
      gone = later.moved_out else return true
      was?.moved_out == later.moved_out or before.is_after_closed_months(gone)
    })

    kept_moves = tx.keeps_rule("a move is dated after the closed months", moves_are_open)
    proved require kept_moves

    pools_are_open =
      pools.all_changes(before.pools, (day, _, _) => not before.is_closed(day.year_month()))
    kept_pools = tx.keeps_rule("a closed month's pool never changes", pools_are_open)
    proved require kept_pools

    pay_is_open = earned.all_changes(before.earned, (key, _, _) => not before.is_closed(key.0))
    tx.guard_rule("no work is paid in a closed month", pay_is_open)

    if not tx.skips_proof {
      proved require if before.closed_work_is_judged() { after.closed_work_is_judged() }
      proved require if before.closed_work_is_judged() { pay_is_open }
      proved require if before.knows_its_workers() { after.knows_its_workers() }
    }
  }
}

// The balances list people from `residents`, so anyone else's points would be missing from them.
spec fn State.knows_its_workers(self) -> Bool {
  workers_are_known = every id: Text {
    if @jobs.row(id)?.worker() is some(worker) { @residents.row(worker) is not none }
  }

  workers_are_known and every key: (YearMonth, Text) {
    if @earned.row(key) is not none { @residents.row(key.1) is not none }
  }
}

pub proof fn a_new_house_knows_its_workers() { claim State {}.knows_its_workers() }

// Otherwise work could be confirmed that its month's saved figures would never show.
spec fn State.closed_work_is_judged(self) -> Bool {
  every id: Text {
    if @jobs.row(id)?.status is some(:reported(report)) {
      @closed_months.row(report.done_on.year_month()) is none
    }
  }
}

pub proof fn that_holds_until_a_month_is_closed(state: State) {
  require every month: YearMonth { state.closed_months.row(month) is none }
  claim state.closed_work_is_judged()
}

// Whether this hold is a new one, and not the earlier one with a change to its offer.
fn is_new_hold(earlier: Status?, later: Hold) -> Bool {
  earlier?.without_offer() != some(Status.held(later).without_offer())
}

// Who has claimed a job, if that's what this change of status is.
fn new_claimer(earlier: Status?, later: Status) -> Text? {
  :held(hold) = later else return none
  if hold.reason is :claimed and is_new_hold(earlier, hold) { hold.member } else { none }
}

fn State.has_lapsed(self, hold: Hold, now: Moment) -> Bool {
  hold.finish_by <= now or not @lives_here(hold.member)
}

// A holder keeps a job until they give it up, report it, run out of time or move out, or the
// housemate to whom they've offered it takes it over. Reported work is only confirmed, or sent back
// to its worker, and by someone else.
fn State.keeps_worker_safe(self, earlier: Status, later: Status, by: Str, now: Moment) -> Bool {
  if later.without_offer() == earlier.without_offer() { return true }
  match earlier {
    :held(hold) => hold.member == by
      or @has_lapsed(hold, now)
      or (hold.offered_to == by and later is :held(next) and next.member == by)
    :reported(report) => report.member != by and match later {
      :confirmed(_) => true
      :held(hold) => hold.member == report.member and hold.finish_by > now
      else => not @lives_here(report.member)
    }
    :open(_) | :confirmed(_) | :withdrawn => true
  }
}

// A hold begins with no offer. Only its holder changes that, unless the housemate has moved out.
fn State.keeps_offer_to_holder(self, earlier: Status?, later: Hold, by: Str) -> Bool {
  if is_new_hold(earlier, later) { return later.offered_to is none }
  if earlier == some(:held(later)) { return true }
  match later.offered_to {
    some(housemate) => later.member == by and housemate != by and @lives_here(housemate)
    none => later.member == by
      or (earlier is some(:held(hold)) and hold.offered_to is some(gone) and not @lives_here(gone))
  }
}

// Tests each job that has been handed over, given the job and its hold before and after. Any hold
// that takes another's place is a handover, whatever its `reason`, unless it's an assignment and
// the other had lapsed.
fn State.all_handovers(
  self,
  before: State,
  moment: Moment,
  is_allowed: fn(Job, Job, Hold, Hold) -> Bool,
) -> Bool {
  @jobs.all_changes(before.jobs, (_, was, now) => {
    later = now else return true
    :held(to) = later.status else return true
    if not is_new_hold(was?.status, to) { return true }
    if was is some(earlier) and earlier.status is :held(from) {
      (to.reason is :assigned and @has_lapsed(from, moment)) or is_allowed(earlier, later, from, to)
    } else {
      to.reason is not :handed_over
    }
  })
}

// A job is posted or reopened only as its chore's newest. It stays the newest until it's no longer
// to do, and only a new job replaces it.
fn State.opens_only_newest_jobs(self, before: State) -> Bool {
  opens_as_newest = @jobs.all_changes(before.jobs, (id, was, now) => {
    later = now else return true
    earlier = was else return @is_newest(id, later)
    is_reopened = later.status is :open(_) and earlier.status is not :open(_)
    later.chore == earlier.chore and (not is_reopened or @is_newest(id, later))
  })

  opens_as_newest and @chores.all_changes(before.chores, (_, was, now) => {
    (earlier, later) = (was else return true, now else return true)
    if earlier.newest is none or later.newest == earlier.newest { return true }
    not @has_job_to_do(earlier) and later.newest is some(posted) and not before.jobs.has(posted.job)
  })
}

// A chore loses its next turn only while its newest job is to do, and has one as soon as it isn't.
fn State.waits_only_for_work(self, before: State) -> Bool {
  stops_for_work = @chores.all_changes(before.chores, (_, was, now) => {
    later = now else return true
    if later.next_post is not none or @has_job_to_do(later) { return true }
    was is some(earlier) and earlier.next_post is none and earlier.newest == later.newest
  })

  stops_for_work and @jobs.all_changes(before.jobs, (id, was, now) => {
    (earlier, later) = (was else return true, now else return true)
    is_just_done = earlier.is_still_to_do() and not later.is_still_to_do()
    if not (is_just_done and @is_newest(id, later)) { return true }
    @chores.get(later.chore)?.next_post is not none
  })
}

// Whether each total in `earned` has moved by just what its confirmed jobs have since `before`.
fn State.earnings_follow_jobs(self, before: State) -> Bool {
  @jobs.totals_match(
    before.jobs,
    key: job => credit_for(job).0,
    amount: job => credit_for(job).1,
    totals: @earned,
    totals_before: before.earned,
    total: total => total,
  )
}

// The row of `earned` that a job adds to, and how much. Until it's confirmed, it adds 0 to
// nobody's.
pub fn credit_for(job: Job) -> ((YearMonth, Text), Int) {
  :confirmed(payment) = job.status else return ((YearMonth { year: 0, month: 1 }, ""), 0)
  ((payment.done_on.year_month(), payment.member), payment.reward)
}
