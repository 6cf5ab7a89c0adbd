// What the stored rows say about a member, for claims to use. These deliberately share no helper
// with the code that they check, so that one slip can't change both.
import time { Date, YearMonth }
import ./calendar { Now }
import ./job { Job }
import ./state { State }

pub spec fn is_current_member(state: State, member: Text) -> Bool {
  state.residents.row(member) is some(resident) and resident.moved_out is none
}

pub spec fn lives_here_on(state: State, member: Text, day: Date) -> Bool {
  resident = state.residents.row(member) else return false
  if day < resident.moved_in { return false }
  not (resident.moved_out is some(gone) and day >= gone)
}

pub spec fn is_home_on(state: State, member: Text, day: Date) -> Bool {
  lives_here_on(state, member, day) and state.days_away.row((member, day)) is none
}

pub spec fn has_left_by(state: State, member: Text, month: YearMonth) -> Bool {
  state.residents.row(member)?.moved_out is some(gone) and gone.year_month() <= month
}

pub spec fn came_before(state: State, member: Text, month: YearMonth) -> Bool {
  state.residents.row(member) is some(resident) and resident.moved_in.year_month() < month
}

pub spec fn days_lived_here(state: State, member: Text, month: YearMonth) -> Int {
  calendar.days_of(month).count(day => lives_here_on(state, member, day))
}

pub spec fn days_at_home(state: State, member: Text, month: YearMonth) -> Int {
  calendar.days_of(month).count(day => is_home_on(state, member, day))
}

pub spec fn earned(state: State, member: Text, month: YearMonth) -> Int {
  state.earned.row((month, member)) else 0
}

// The rewards of all the jobs that they've reported and nobody has judged, or that they hold and
// still have time for.
pub spec fn all_pending(state: State, member: Text, now: Now) -> Int {
  state.jobs.entries().sum(((_, job)) => unpaid_on(job, member, now.moment))
}

// The part of that which was reported in this month, or is held in it.
pub spec fn pending(state: State, member: Text, month: YearMonth, now: Now) -> Int {
  this_month = state.working_month(now)
  state.jobs.entries().sum(((_, job)) => pending_on(job, member, month, this_month, now.moment))
}

pub spec fn unpaid_on(job: Job, member: Text, now: Moment) -> Int {
  counts = match job.status {
    :held(hold) => hold.member == member and hold.finish_by > now
    :reported(report) => report.member == member
    :open(_) | :confirmed(_) | :withdrawn => false
  }

  if counts { job.first_prices.get(member)?.reward else 0 } else { 0 }
}

pub spec fn pending_on(
  job: Job,
  member: Text,
  month: YearMonth,
  this_month: YearMonth,
  now: Moment,
) -> Int {
  counts_in = if job.status is :reported(report) { report.done_on.year_month() } else { this_month }
  if counts_in == month { unpaid_on(job, member, now) } else { 0 }
}
