// What confirmations teach, in houses of any shape. These call `confirm` without a server.
import time { Date }
import ./chore { Chore, Effort, Posting, Terms, Value, max_value }

const first_day = Date { year: 2027, month: 3, day: 1 }

fn add_chore(edit state: State, id: Str, effort: Effort, every_days: Int, value: Value) {
  state.chores.put(id, Chore { terms: Terms { name: id, effort, every_days }, first_day, value })
}

fn chore_in(state: State, id: Str) -> Chore { state.chores.get(id) else panic("it was added") }

// Posts a job, has `take_job` give it to Ann, and reports it. Returns its id.
fn do_job(edit state: State, chore_id: Str, take_job: fn(edit Job)) -> Text {
  id = state.jobs.size().zero_pad(5)
  chore = Chore { ..chore_in(state, chore_id), newest: Posting { job: id, day: first_day } }
  var job = Job(chore_id, chore.terms, 100, Moment.epoch())
  take_job(edit job)
  job.report_done("ann", first_day) catch _ { panic("it's Ann's") }
  state.jobs.put(id, job)
  state.chores.put(chore_id, chore)
  id
}

// Ann claims it after these hours, or if that's all 48, she's assigned it.
fn take_after(edit job: Job, hours: Int) {
  now = Moment.epoch() + 1h * hours
  {
    if hours < 48 { job.claim_for("ann", now) } else { job.assign_to("ann", now) }
  } catch _ {
    panic("it's open")
  }
}

type Spacing = Int where 1 <= it <= 31
type Delay = Int where 0 <= it <= 70
type HoursWaited = Int where 0 <= it < 48

// `value` is whatever was learned earlier. With no `claimed_after`, it's always assigned.
data Habit {
  effort: Effort,
  value: Value,
  every_days: Spacing,
  claimed_after: HoursWaited?,
  days_to_confirm: Delay,
}

type Habits = List<Habit> where it.size <= 5

test "from its third confirmed job on, a chore that's always assigned is level with the dearest" (
  habits: Habits,
) {
  var state = State {}, reported = List<(Int, Int, Text)>(), confirmed = Map<Int, Int>()
  for at, habit in habits {
    add_chore(edit state, "{at}", habit.effort, habit.every_days, habit.value)
  }

  for day in 0..170 {
    for at, habit in habits {
      if day % habit.every_days != 0 { continue }
      id = do_job(edit state, "{at}", job => take_after(edit job, habit.claimed_after else 48))
      reported.push((day + habit.days_to_confirm, at, id))
    }

    for (_, at, id) in reported.filter(((confirm_on, _, _)) => confirm_on == day) {
      confirm(edit state, id, "bo")
      confirmed.increment(at)
      if habits[at].claimed_after is not none or (confirmed.get(at) else 0) < 3 { continue }

      own = chore_in(state, "{at}")
      for other in state.chores.all().values() {
        in_proportion = other.value * own.terms.effort / other.terms.effort
        expect 100 * own.value >= 85 * min(in_proportion, max_value)
      }
    }
  }
}

// Cheap begins at an eighth of Dear's value, and learns from the jobs that `take_job` gives to Ann.
// Returns its value after each. Dear is frequent enough for the usual climb to be the top.
fn values_after(jobs: Int, take_job: fn(edit Job, Int)) -> List<Int> {
  var state = State {}
  add_chore(edit state, "dear", 5, 1, 40_000)
  add_chore(edit state, "cheap", 5, 30, 5000)
  var values = List<Int>()
  for nth in 0..jobs {
    id = do_job(edit state, "cheap", job => take_job(edit job, nth))
    confirm(edit state, id, "bo") catch _ { panic("it's reported") }
    values.push(chore_in(state, "cheap").value)
  }

  values
}

test "a second assignment in a row doubles a cheap chore, and a third makes it level" {
  expect values_after(4, (job, _) => take_after(edit job, 48)) == [5000, 10_000, 40_000, 40_000]
}

test "a job that isn't assigned ends the run" {
  values = values_after(6, (job, nth) => take_after(edit job, if nth % 2 == 0 { 48 } else { 47 }))
  expect values.all(value => value <= 5000)
}

test "a job that was held catches up only for its part of the climb" {
  (hours_held, values) = each((48, [5000, 5000, 5000]), (24, [5000, 7500, 23_750]))
  expect values == values_after(3, (job, _) => {
    job.claim_for("bo", Moment.epoch()) catch _ { panic("it's open") }
    job.release(Moment.epoch() + 1h * hours_held)
    take_after(edit job, 48)
  })
}
