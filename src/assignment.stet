// Choosing who gets an urgent job that nobody has claimed.
import ./calendar { Now }
import ./job { Job }
import ./ledger
import ./state { State }

// `standing` is this month's balance once the member's pending work is paid. Counting that work
// keeps a whole night's leftovers from landing on one person.
data Candidate { member: Text, is_at_home: Bool, drops: Int, standing: Int }

pub fn assignee(state: State, job: Job, now: Now) -> Text? {
  candidates = ledger.statement(state, now.day.year_month(), now).balances.map(row => Candidate {
    member: row.member,
    is_at_home: state.residents.get(row.member) is some(resident)
      and ledger.is_at_home(state, row.member, resident, now.day),
    drops: job.drops.get(row.member) else 0,
    standing: row.balance + row.pending,
  })

  furthest_behind(candidates)?.member
}

// Someone who has dropped the job is passed over until everyone else at home has dropped it as
// often. Otherwise it would go back for ever to a member who never does anything.
fn furthest_behind(candidates: [Candidate]) -> Candidate? {
  claim (result is not none) == candidates.any(candidate => candidate.is_at_home)
  claim if result is some(chosen) { candidates.has(chosen) and chosen.is_at_home }
  claim if result is some(chosen) {
    every other in candidates {
      if other.is_at_home {
        chosen.drops < other.drops
          or (chosen.drops == other.drops and chosen.standing <= other.standing)
      }
    }
  }

  candidates
    .filter(candidate => candidate.is_at_home)
    .min_by(candidate => (candidate.drops, candidate.standing))
}
