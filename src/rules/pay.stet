// The rules on reporting work, confirming it and being paid for it.
import time { YearMonth }
import server/saved_state { Tx }
import ../job { Job }
import ../state { State }

pub fn only_holders_report(before: State, after: State, edit tx: Tx) {
  holds = after.jobs.all_changes(before.jobs, (_, was, now) => match (was?.status, now?.status) {
    (some(:reported(earlier)), some(:reported(later))) => later == earlier
    (earlier, some(:reported(report))) =>
      earlier is some(:held(hold)) and hold.member == report.member and hold.member == tx.user_id
    else => true
  })

  kept = tx.keeps_rule("only its holder reports a job done", holds)
  proved require kept
}

pub fn only_reports_are_confirmed(before: State, after: State, edit tx: Tx) {
  holds = after.jobs.all_changes(before.jobs, (_, was, now) => match (was?.status, now?.status) {
    (some(:confirmed(payment)), later) => later == some(:confirmed(payment))
    (earlier, some(:confirmed(payment))) => earlier is some(:reported(report))
      and report.member == payment.member
      and report.done_on == payment.done_on
      and payment.confirmed_by == tx.user_id
    else => true
  })

  kept = tx.keeps_rule("only reported work is confirmed, by the caller and for good", holds)
  proved require kept
}

pub fn earnings_follow_jobs(before: State, after: State, edit tx: Tx) {
  holds = totals_move_with_jobs(before, after)
  kept = tx.keeps_rule("earnings are the sum of confirmed rewards", holds)
  proved require kept
}

// Whether each total in `earned` has moved by just as much as its confirmed jobs have.
fn totals_move_with_jobs(before: State, after: State) -> Bool {
  after.jobs.totals_match(
    before.jobs,
    key: job => credit_for(job).0,
    amount: job => credit_for(job).1,
    totals: after.earned,
    totals_before: before.earned,
    total: total => total,
  )
}

// The row of `earned` that a job adds to, and how much. Until it's confirmed, it adds 0 to
// nobody's.
pub fn credit_for(job: Job) -> ((YearMonth, Text), Int) {
  :confirmed(payment) = job.status else return ((YearMonth { year: 0, month: 1 }, ""), 0)
  ((payment.done_on.year_month(), payment.member), payment.reward)
}
