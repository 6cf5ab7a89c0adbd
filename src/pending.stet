// The rewards of jobs that members have taken, and that aren't confirmed yet.
import time { YearMonth }
import ./calendar { Now }
import ./facts
import ./job { Job }
import ./state { State }

// One pass over the board serves every month that a request has to work out.
pub type Pending {
  by_month: Map<(YearMonth, Text), Int> = Map(),
  by_member: Map<Text, Int> = Map(),
}

pub fn Pending.in_month(self, member: Str, month: YearMonth) -> Int {
  @by_month.get((month, member)) else 0
}

pub fn Pending.in_all(self, member: Str) -> Int { @by_member.get(member) else 0 }

pub fn Pending.new(state: State, now: Now) -> Pending {
  claim every member: Text, month: YearMonth {
    result.in_month(member, month) == facts.pending(state, member, month, now)
  }

  claim every member: Text {
    result.in_all(member) == facts.all_pending(state, member, now)
  }

  live = state.live_jobs()
  this_month = state.working_month(now)
  var pending = Pending {}
  for at, (_, job) in live {
    invariant every member: Text, month: YearMonth {
      pending.in_month(member, month) == live[..at].sum(
        ((_, done)) => facts.pending_on(done, member, month, this_month, now.moment)
      )
    }

    invariant every member: Text {
      pending.in_all(member)
        == live[..at].sum(((_, done)) => facts.unpaid_on(done, member, now.moment))
    }

    (counts_in, worker) = awaiting_pay(job, this_month, now.moment) else continue
    reward = job.first_price_of(worker).reward
    pending.by_month.get_or_insert((counts_in, worker), 0) += reward
    pending.by_member.get_or_insert(worker, 0) += reward
  }

  prove every member: Text, month: YearMonth {
    live.sum(((_, job)) => facts.pending_on(job, member, month, this_month, now.moment))
      == facts.pending(state, member, month, now)
  } by {
    same_sum(
      live,
      state.jobs.entries(),
      job => facts.pending_on(job, member, month, this_month, now.moment),
    )
  }

  prove every member: Text {
    live.sum(((_, job)) => facts.unpaid_on(job, member, now.moment))
      == facts.all_pending(state, member, now)
  } by {
    same_sum(live, state.jobs.entries(), job => facts.unpaid_on(job, member, now.moment))
  }

  pending
}

// Adding up some of the jobs gives the same as adding up all, if the others add nothing.
proof fn same_sum(part: [(Text, Job)], whole: [(Text, Job)], amount: fn(Job) -> Int) {
  require part.all_distinct(row => row.0), whole.all_distinct(row => row.0)
  require every row in part {
    any other in whole { identical(other, row) }
  }

  require every other in whole {
    amount(other.1) == 0 or any row in part { row.0 == other.0 }
  }

  claim part.sum(row => amount(row.1)) == whole.sum(row => amount(row.1))
  decreases part.size

  last = part.last() else return
  at = whole.find_where(other => other.0 == last.0) else return
  same_sum(part[..part.size - 1], whole.without(at), amount)
}

// Work counts in the month that it's done, so a job that's still held counts in the current one.
// It stops counting when its time runs out, even if the house hasn't taken it back yet.
fn awaiting_pay(job: Job, this_month: YearMonth, now: Moment) -> (YearMonth, Text)? {
  match job.status {
    :held(hold) if now < hold.finish_by => (this_month, hold.member)
    :reported(report) => (report.done_on.year_month(), report.member)
    else => none
  }
}
