// A chore that keeps having to be assigned catches up with the others. The first tests call
// `house.confirm` in houses of any shape, and the rest run the real server.
import json { Json }
import time { Date }
import server/scenarios { TestClient }
import ./chore { Chore, Effort, Posting, Terms, Value, max_value }
import ./house
import ./job { Job }
import ./scenes { Listed, act, add_chore, change_chore, housemate, log_in, pass, steward }
import ./state { State }

const first_day = Date { year: 2027, month: 3, day: 1 }

fn put_chore(edit state: State, id: Str, effort: Effort, every_days: Int, value: Value) {
  state.chores.put(id, Chore { terms: Terms { name: id, effort, every_days }, first_day, value })
}

fn chore_in(state: State, id: Str) -> Chore { state.chores.get(id) else panic("it was added") }

// Posts a job, has `take_job` give it to Ann, and reports it. Returns its id.
fn do_job(edit state: State, chore_id: Str, take_job: fn(edit Job)) -> Text {
  id = state.jobs.size().zero_pad(5)
  chore = Chore { ..chore_in(state, chore_id), newest: Posting { job: id, day: first_day } }
  var job = Job(chore_id, chore.terms, 100, Moment.epoch())
  take_job(edit job)
  job.report_done("ann", first_day) catch _ { panic("it's Ann's") }
  state.jobs.put(id, job)
  state.chores.put(chore_id, chore)
  id
}

// Ann claims it after these hours, or if that's all 48, she's assigned it.
fn take_after(edit job: Job, hours: Int) {
  now = Moment.epoch() + 1h * hours
  {
    if hours < 48 { job.claim_for("ann", now) } else { job.assign_to("ann", now) }
  } catch _ {
    panic("it's open")
  }
}

type Spacing = Int where 1 <= it <= 31
type Delay = Int where 0 <= it <= 70
type HoursWaited = Int where 0 <= it < 48

// `value` is whatever was learned earlier. With no `claimed_after`, it's always assigned.
data Habit {
  effort: Effort,
  value: Value,
  every_days: Spacing,
  claimed_after: HoursWaited?,
  days_to_confirm: Delay,
}

type Habits = List<Habit> where it.size <= 5

test "from its third confirmed job on, a chore that's always assigned is level with the dearest" (
  habits: Habits,
) {
  var state = State {}, reported = List<(Int, Int, Text)>(), confirmed = Map<Int, Int>()
  for at, habit in habits {
    put_chore(edit state, "{at}", habit.effort, habit.every_days, habit.value)
  }

  for day in 0..170 {
    for at, habit in habits {
      if day % habit.every_days != 0 { continue }
      id = do_job(edit state, "{at}", job => take_after(edit job, habit.claimed_after else 48))
      reported.push((day + habit.days_to_confirm, at, id))
    }

    for (_, at, id) in reported.filter(((confirm_on, _, _)) => confirm_on == day) {
      house.confirm(edit state, id, "bo")
      confirmed.increment(at)
      if habits[at].claimed_after is not none or (confirmed.get(at) else 0) < 3 { continue }

      own = chore_in(state, "{at}")
      for other in state.chores.all().values() {
        in_proportion = other.value * own.terms.effort / other.terms.effort
        expect 100 * own.value >= 85 * min(in_proportion, max_value)
      }
    }
  }
}

// Cheap begins at an eighth of Dear's value, and learns from the jobs that `take_job` gives to Ann.
// Returns its value after each. Dear is frequent enough for the usual climb to be the top.
fn values_after(jobs: Int, take_job: fn(edit Job, Int)) -> List<Int> {
  var state = State {}
  put_chore(edit state, "dear", 5, 1, 40_000)
  put_chore(edit state, "cheap", 5, 30, 5000)
  var values = List<Int>()
  for nth in 0..jobs {
    id = do_job(edit state, "cheap", job => take_job(edit job, nth))
    house.confirm(edit state, id, "bo") catch _ { panic("it's reported") }
    values.push(chore_in(state, "cheap").value)
  }

  values
}

test "a second assignment in a row doubles a cheap chore, and a third makes it level" {
  expect values_after(4, (job, _) => take_after(edit job, 48)) == [5000, 10_000, 40_000, 40_000]
}

test "a job that isn't assigned ends its chore's run of assignments" {
  values = values_after(6, (job, nth) => take_after(edit job, if nth % 2 == 0 { 48 } else { 47 }))
  expect values.all(value => value <= 5000)
}

test "a job that was held catches up only for its part of the climb" {
  (hours_held, values) = each((48, [5000, 5000, 5000]), (24, [5000, 7500, 23_750]))
  expect values == values_after(3, (job, _) => {
    job.claim_for("bo", Moment.epoch()) catch _ { panic("it's open") }
    job.release(Moment.epoch() + 1h * hours_held)
    take_after(edit job, 48)
  })
}

data Turn is Json { chore: Text, starting_reward: Int }
data Plan is Json { turns: List<Turn> }

// Sam, Ann and Bo, with Dishes and Drains at the same effort.
type Household {
  clients: List<(Text, TestClient)> = [],  // by id, with Sam first and Ann second
  is_drains_confirmed_first: Bool = false,
  half_days: Int = 0,
  drains_assigned: Int = 0,
}

// Both chores begin on March 2, and this ends 12 hours before that.
fn Household.new(dishes_every_days: Int) -> Household {
  for name in ["ann", "bo"] { _ = housemate(name) }
  for (name, every_days) in [("Dishes", dishes_every_days), ("Drains", 30)] {
    add_chore(name, effort: 5, every_days: every_days)
  }

  pass(3h)
  Household {}
}

// Ann claims the jobs that she wants. Each job that's taken is reported and confirmed at once.
fn Household.live_half_a_day(edit self, is_wanted: fn(Listed) -> Bool) {
  pass(12h)
  if @half_days % 28 == 0 {  // Sessions don't last for months.
    @clients = ["sam", "ann", "bo"].map(name => {
      client = log_in(name)
      (scenes.id_of(client, name), client)
    })
  }

  @half_days += 1
  (anns_id, ann) = @clients[1]
  board = scenes.board(ann)
  for job in if @is_drains_confirmed_first { board.reversed() } else { board } {
    if job.worker is none {
      if not is_wanted(job) { continue }
      expect act(ann, job.id, "claim").status() == 200
    } else if job.name == "Drains" {
      @drains_assigned += 1
    }

    // This puts the worker first, and then a housemate.
    by_turn = @clients.sorted_by(((id, _)) => id != (job.worker else anns_id))
    expect act(by_turn[0].1, job.id, "done").status() == 200
    expect act(by_turn[1].1, job.id, "confirm").status() == 200
  }
}

// What Dishes and Drains start at, in the plan for a month that has both.
fn Household.starts(self) -> (Int, Int) {
  sam = @clients[0].1
  plan = json.try_decode<Plan>(sam.get("/plan?month=2027-06").body) else panic("that's not a plan")
  starts = ["Dishes", "Drains"].map(name => {
    id = scenes.chore_id(sam, name)
    plan.turns.first_where(turn => turn.chore == id)?.starting_reward else panic("it has a turn")
  })

  (starts[0], starts[1])
}

fn are_level(starts: (Int, Int)) -> Bool {
  100 * min(starts.0, starts.1) >= 85 * max(starts.0, starts.1)
}

fn Household.live_until_three_drains_are_assigned(edit self, is_wanted: fn(Listed) -> Bool) {
  while @drains_assigned < 3 { @live_half_a_day(is_wanted) }
}

const half_days_in_a_year = 2 * 366

test "chores that are always assigned end up level, whatever their spacing and order"
    with scenarios {
  (dishes_every_days, is_drains_confirmed_first) = each((1, false), (30, false), (30, true))
  scenes.with_server(() => {
    var household = Household { ..Household(dishes_every_days), is_drains_confirmed_first }
    household.live_until_three_drains_are_assigned(_ => false)
    for _ in 0..half_days_in_a_year {
      expect are_level(household.starts())
      household.live_half_a_day(_ => false)
    }
  })
}

// A job has waited 36 hours when its reward is two and a half times its start.
fn is_dishes_after_36_hours(job: Listed) -> Bool {
  job.name == "Dishes" and job.reward >= 5 * job.starting_reward / 2
}

test "a chore that's always assigned passes one that's claimed slowly" with scenarios {
  scenes.with_server(() => {
    var household = Household(dishes_every_days: 1)
    household.live_until_three_drains_are_assigned(is_dishes_after_36_hours)
    for _ in 0..half_days_in_a_year {
      (dishes, drains) = household.starts()
      expect drains > dishes
      household.live_half_a_day(is_dishes_after_36_hours)
    }
  })
}

test "chores end up level in a house that stops claiming" with scenarios {
  scenes.with_server(() => {
    var household = Household(dishes_every_days: 1)
    for _ in 0..2 * 30 { household.live_half_a_day(_ => true) }
    household.live_until_three_drains_are_assigned(_ => false)
    expect are_level(household.starts())
  })
}

test "a new effort ends a run of assignments" with scenarios {
  scenes.with_server(() => {
    // The Plants go at once, so a new guess is worth less for its effort than the Dishes are.
    var household = Household(dishes_every_days: 1)
    add_chore("Plants", effort: 5, every_days: 1)
    household.live_until_three_drains_are_assigned(job => job.name == "Plants")
    expect are_level(household.starts())

    for body in [`{"effort":6}`, `{"effort":5}`] { change_chore("Drains", body) }
    while household.drains_assigned < 4 { household.live_half_a_day(job => job.name == "Plants") }
    expect not are_level(household.starts())
  })
}

test "a new guess is on the scale of chores that have caught up" with scenarios {
  scenes.with_server(() => {
    // The Drains rise for a year, and then the Dishes catch up with them.
    var household = Household(dishes_every_days: 1)
    for _ in 0..half_days_in_a_year { household.live_half_a_day(is_dishes_after_36_hours) }
    for _ in 0..2 * 14 { household.live_half_a_day(_ => false) }
    expect are_level(household.starts())

    change_chore("Drains", `{"effort":10}`)
    (dishes_start, drains_start) = household.starts()
    expect are_level((2 * dishes_start, drains_start))
  })
}

// A store's journal, as the version before catching up wrote it in a scene. Nobody claimed the
// daily Dishes or the Drains from March 2 until June 9.
const stuck: [u8] = embed "old_houses/stuck.journal"

test "a chore that an earlier version left underpriced catches up" with scenarios {
  scenes.with_old_house(stuck, 24h * 100, () => {
    var household = Household {}
    household.live_half_a_day(_ => false)
    expect household.starts() == (329, 135)
    household.live_until_three_drains_are_assigned(_ => false)
    expect are_level(household.starts())
  })
}
