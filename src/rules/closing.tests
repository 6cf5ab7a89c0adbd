import time { Date }
import ./trial { broken_rule, claimed_by_ann, first_day, house, is_allowed, save }
import ../figures { Figures }
import ../state { Resident }

const march = first_day.year_month()
const april = YearMonth { year: 2027, month: 4 }

fn figures_of(name: Str) -> Figures {
  entry = figures.Entry {
    member: name,
    name,
    days_at_home: 31,
    earned: 0,
    pending: 0,
    brought_forward: 0,
    starts_afresh: false,
    is_newcomer: false,
  }

  Figures([entry], 900)
}

fn close_month(edit state: State, month: YearMonth) {
  state.closed_months.put(month, figures_of("ann"))
}

test "a closed month's figures never change" {
  var before = house()
  close_month(edit before, march)
  rule = "a closed month's figures never change"
  expect broken_rule(before, "ann", state => state.closed_months.put(march, figures_of("bo")))
    == rule
  expect broken_rule(before, "ann", state => state.closed_months.remove(march)) == rule
}

test "months close in order, once their work is judged" {
  var before = house(), job = claimed_by_ann(1h)
  expect is_allowed(before, "ann", state => close_month(edit state, march))
  expect not is_allowed(before, "ann", state => close_month(edit state, april))

  close_month(edit before, march)
  expect is_allowed(before, "ann", state => close_month(edit state, april))
  job.report_done("ann", april.last_day())
  before.jobs.put("job", job)
  expect not is_allowed(before, "ann", state => close_month(edit state, april))
}

test "a closed month's days away never change" {
  var before = house()
  before.days_away.put(("ann", first_day), ())
  close_month(edit before, march)
  expect is_allowed(before, "ann", state => state.days_away.put(("ann", april.first_day()), ()))
  expect not is_allowed(before, "ann", state => state.days_away.put(("ann", march.last_day()), ()))
  expect not is_allowed(before, "ann", state => state.days_away.remove(("ann", first_day)))
}

test "a report or a move is dated after the closed months" {
  day = each(Date { ..first_day, month: 2 }, march.last_day(), april.first_day())
  var before = house(), job = claimed_by_ann(1h)
  before.jobs.put("job", job)
  close_month(edit before, march)
  job.report_done("ann", day)
  (newcomer, leaver) = (
    Resident { name: "cy", moved_in: day },
    Resident { name: "bo", moved_in: first_day, moved_out: day },
  )

  is_open = day > march.last_day()
  expect is_allowed(before, "ann", state => state.jobs.put("job", job)) == is_open
  expect is_allowed(before, "ann", state => state.residents.put("cy", newcomer)) == is_open
  expect is_allowed(before, "ann", state => state.residents.put("bo", leaver)) == is_open
}

test "a closed month's pool never changes" {
  var before = house()
  close_month(edit before, march)
  expect is_allowed(before, "ann", state => state.pools.put(april.first_day(), 500))
  expect not is_allowed(before, "ann", state => state.pools.put(first_day, 500))
}

test "no work is paid in a closed month" {
  var before = house(), job = claimed_by_ann(1h)
  job.report_done("ann", first_day)
  before.jobs.put("job", job)
  close_month(edit before, march)
  _ = job.confirm("bo")
  expect broken_rule(before, "bo", state => save(edit state, job, "ann", 104))
    == "no work is paid in a closed month"
}
