// The stored data, and the list of the rules that every change to it has to follow. Those are
// written out in rules/, which has a module for each subject.
part closed_months

import time { Date, YearMonth }
import server/saved_state { Tx }
import server/store
import ./calendar { Now }
import ./chore { Chore }
import ./figures { Figures }
import ./job { Job }
import ./points { Pool }
import ./rules/claiming
import ./rules/closing { closed_work_is_judged }
import ./rules/handovers
import ./rules/holding
import ./rules/membership { knows_its_workers }
import ./rules/pay
import ./rules/posting

// Someone who lives in the house, or once did.
pub data Resident { name: Text, moved_in: Date, moved_out: Date? = none }

pub fn Resident.has_left(self) -> Bool { @moved_out is not none }

pub fn Resident.lives_here_on(self, day: Date) -> Bool {
  @moved_in <= day and not (@moved_out is some(gone) and gone <= day)
}

pub data ChoreIndexes { posts: store.Due }

pub ChoreIndexes is store.Indexes<Text, Chore> {
  fn add_keys(edit self, _id: Text, chore: Chore) { @posts.add(chore.next_post) }
}

pub data JobIndexes { live_for_chore: store.Index<Text>, deadlines: store.Due }

pub JobIndexes is store.Indexes<Text, Job> {
  fn add_keys(edit self, _id: Text, job: Job) {
    if job.is_live() { @live_for_chore.add(job.chore) }
    @deadlines.add(job.deadline())
  }
}

// These two repeat part of a row's key, since a proof can't follow a range of those tables' keys.
pub data AwayIndexes { in_month: store.Index<(Text, YearMonth)> }

pub AwayIndexes is store.Indexes<(Text, Date), ()> {
  fn add_keys(edit self, key: (Text, Date), _row: ()) { @in_month.add((key.0, key.1.year_month())) }
}

pub data EarnedIndexes { month: store.Index<YearMonth> }

pub EarnedIndexes is store.Indexes<(YearMonth, Text), Int> {
  fn add_keys(edit self, key: (YearMonth, Text), _total: Int) { @month.add(key.0) }
}

pub type State {
  pub residents: store.Table<Text, Resident> = store.Table(),  // by account id
  pub invitations: store.Table<Text, Moment> = store.Table(),  // expiry, by the hash of the code

  // By member and day.
  pub days_away: store.Table<(Text, Date), (), store.InMemory, AwayIndexes> = store.Table(),

  pub pools: store.Table<Date, Pool> = store.Table(),  // by the first day of a month
  pub chores: store.Table<Text, Chore, store.InMemory, ChoreIndexes> = store.Table(),
  pub jobs: store.Table<Text, Job, store.InMemory, JobIndexes> = store.Table(),

  // By month and member.
  pub earned: store.Table<(YearMonth, Text), Int, store.InMemory, EarnedIndexes> = store.Table(),

  pub closed_months: store.Table<YearMonth, Figures> = store.Table(),
}

pub State is store.Tables

pub const database = saved_state.Database<State>.new()

pub fn State.lives_here(self, member: Str) -> Bool { @residents.get(member)?.has_left() == false }

// Whether this job is its chore's newest. None of a removed chore's jobs is.
pub fn State.is_newest(self, id: Str, job: Job) -> Bool {
  @chores.get(job.chore)?.newest is some(newest) and newest.job == id
}

pub fn State.has_job_to_do(self, chore: Chore) -> Bool {
  newest = chore.newest else return false
  job = @jobs.get(newest.job) else panic("a job is never removed")
  job.is_still_to_do()
}

pub fn State.live_jobs(self) -> List<(Text, Job)> {
  claim result.all_distinct(row => row.0)
  claim every (id, job) in result { identical(@jobs.row(id), some(job)) }
  claim every (id, job) in @jobs.entries() {
    if job.status is not :confirmed(_) | :withdrawn {
      any row in result { row.0 == id }
    }
  }

  // Going by way of a Map shows a proof that no job comes twice.
  @jobs.all_by(it => it.live_for_chore).to_map().map((id, job) => (id, job))
}

pub State is saved_state.Stored {
  keeps_members = true

  fn rules(before: State, after: State, edit tx: Tx) {
    membership.everyone_stays_on_record(before, after, edit tx)
    membership.only_members_take_or_confirm(before, after, edit tx)

    claiming.claims_are_fair(before, after, edit tx)
    claiming.claims_are_in_time(before, after, edit tx)
    claiming.taken_jobs_keep_their_starts(before, after, edit tx)
    claiming.first_prices_never_change(before, after, edit tx)

    posting.only_newest_jobs_open(before, after, edit tx)
    posting.chores_wait_only_for_work(before, after, edit tx)

    holding.jobs_stay_with_their_workers(before, after, edit tx)

    handovers.only_holders_offer(before, after, edit tx)
    handovers.both_sides_agree(before, after, edit tx)
    handovers.finish_time_stays(before, after, edit tx)
    handovers.reward_and_assignments_stay(before, after, edit tx)

    pay.only_holders_report(before, after, edit tx)
    pay.only_reports_are_confirmed(before, after, edit tx)
    pay.earnings_follow_jobs(before, after, edit tx)

    closing.figures_never_change(before, after, edit tx)
    closing.months_close_in_order(before, after, edit tx)
    closing.days_away_never_change(before, after, edit tx)
    closing.reports_are_dated_later(before, after, edit tx)
    closing.moves_are_dated_later(before, after, edit tx)
    closing.pools_never_change(before, after, edit tx)
    closing.earnings_never_change(before, after, edit tx)

    // Every change keeps these two facts true of all the stored rows. Having a `proved require`
    // here also lets those in the rules above be proved from each route's and timer's own change.
    if not tx.skips_proof {
      proved require if closed_work_is_judged(before) { closed_work_is_judged(after) }
      proved require if knows_its_workers(before) { knows_its_workers(after) }
    }
  }
}
