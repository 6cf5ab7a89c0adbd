// Giving an urgent job that nobody has claimed to whoever is furthest behind.
import ./calendar { Now }
import ./facts
import ./figures { Balance }
import ./job { Job }
import ./ledger
import ./pending { Pending }
import ./presence
import ./state { State }

const wait_for_someone_home = 1h

// Assigns an open job, or if nobody is at home, leaves it to be tried again.
pub fn assign(state: State, edit job: Job, now: Now) {
  require job.status is :open(_)
  claim succeeds

  claim if job.status is :held(hold) {
    is_next_in_line(
      hold.member,
      ledger.statement(state, state.working_month(now), now).balances,
      state,
      old job,
      now,
    ) and job.first_prices.get(hold.member)?.reward == reward_due(old job, hold.member)
  } else {
    job.status is :open(_)
      and every (member, _) in state.residents.entries() { not can_be_asked(state, member, now) }
  }

  // The chore learns from the same climb as it would from a claim.
  claim if job.status is :held(hold) {
    job.first_prices.get(hold.member)?.markup == (old job).price_for(hold.member, now.moment).markup
  }

  pending = Pending(state, now)
  balances = ledger.figures_for(state, state.working_month(now), pending).balances
  candidates = balances.map(row => as_candidate(row, pending, state, job, now))

  // Whoever is at home today lives here in the month that counts, and so is a candidate.
  spec day = state.day_to_record(now.day)
  prove calendar.days_of(day.year_month())[day.day - 1] == day
  prove every (member, _) in state.residents.entries() {
    if can_be_asked(state, member, now) {
      facts.days_lived_here(state, member, day.year_month()) > 0
    }
  }

  match furthest_behind(candidates) {
    some(chosen) => {
      prove is_next_in_line(chosen.member, balances, state, job, now)
      job.assign_to(chosen.member, now.moment)
    }
    none => job.put_off_assigning(now.moment + wait_for_someone_home)
  }
}

spec fn reward_due(job: Job, assignee: Text) -> Int {
  job.first_prices.get(assignee)?.reward else max(3 * job.starting_reward, 2)
}

spec fn can_be_asked(state: State, member: Text, now: Now) -> Bool {
  facts.is_home_on(state, member, now.day) and facts.is_current_member(state, member)
}

// `chosen` is at home, and nobody else at home has been assigned the job less often, or as often
// and is further behind. Only the standings come from `balances`.
spec fn is_next_in_line(
  chosen: Text,
  balances: [Balance],
  state: State,
  job: Job,
  now: Now,
) -> Bool {
  can_be_asked(state, chosen, now) and any own in balances {
    own.member == chosen and every other in balances {
      if can_be_asked(state, other.member, now) {
        (own_times, other_times) =
          (job.times_assigned.get(chosen) else 0, job.times_assigned.get(other.member) else 0)
        own_times < other_times
          or (own_times == other_times
            and once_paid(own, state, now) <= once_paid(other, state, now))
      }
    }
  }
}

spec fn once_paid(row: Balance, state: State, now: Now) -> Int {
  row.standing + facts.all_pending(state, row.member, now)
}

// `standing` has all of the member's pending work added. Counting that work keeps a whole night's
// leftovers from landing on one person.
data Candidate { member: Text, is_at_home: Bool, times_assigned: Int, standing: Int }

fn as_candidate(row: Balance, pending: Pending, state: State, job: Job, now: Now) -> Candidate {
  claim result.is_at_home == can_be_asked(state, row.member, now)

  // A leaver could seem to be at home if the clock were set back, but they're locked out.
  is_at_home = state.residents.get(row.member) is some(resident)
    and not resident.has_left()
    and presence.is_at_home(state, row.member, resident, now.day)

  times_assigned = job.times_assigned.get(row.member) else 0
  standing = row.standing + pending.in_all(row.member)
  Candidate { member: row.member, is_at_home, times_assigned, standing }
}

// Someone who has been assigned the job is passed over until everyone else at home has been as
// often. Otherwise it would go back for ever to a member who never does anything.
fn furthest_behind(candidates: [Candidate]) -> Candidate? {
  claim (result is not none) == candidates.any(candidate => candidate.is_at_home)
  claim if result is some(chosen) { candidates.has(chosen) and chosen.is_at_home }
  claim if result is some(chosen) {
    every other in candidates {
      if other.is_at_home {
        chosen.times_assigned < other.times_assigned
          or (chosen.times_assigned == other.times_assigned and chosen.standing <= other.standing)
      }
    }
  }

  candidates
    .filter(candidate => candidate.is_at_home)
    .min_by(candidate => (candidate.times_assigned, candidate.standing))
}
