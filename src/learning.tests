// A chore's guessed value and its lessons, first by the formulas alone and then on the real server.
// catching_up.tests covers runs of assigned jobs.
import json
import tasks
import time { Date }
import server/scenarios { TestClient }
import ./chore { Days, Terms, plan }
import ./scenes {
  act, add_chore, add_for_today, change_chore, earned_and_pending, finish, housemate, job_for,
  log_in, offer, pass, report, set_pool, steward, with_new_chores, with_server,
}

expect value_after_lesson(6000, 5, 1000, 1500) == 5000
expect value_after_lesson(6000, 5, 1500, 1500) == 6000
expect value_after_lesson(6000, 5, 3000, 1500) == 9000
expect value_after_lesson(510, 5, 1000, 3000) == 500
expect value_after_lesson(max_value, 100, 3000, 1000) == max_value

const first_day = Date { year: 2027, month: 4, day: 1 }

// A chore that somebody takes as soon as it's worth `price`.
data Demand { every_days: Days, price: Int }

fn starting_rewards(chores: [Chore], pool: Int) -> List<Int> {
  turns =
    plan(List.filled_by(chores.size, at => ("{at}", chores[at])), first_day.year_month(), pool)
  turns.first_items(chores.size).map(turn => turn.starting_reward)
}

// The starting rewards after a year, in a house whose steward guessed that all chores are alike.
fn after_a_year(demands: [Demand], pool: Int) -> List<Int> {
  var chores = demands.map(demand => Chore {
    terms: Terms { name: "a chore", effort: 10, every_days: demand.every_days },
    first_day,
    value: first_value(10, []),
  })

  for day in 0..365 {
    for at, demand in demands {
      if day % demand.every_days != 0 { continue }
      start = starting_rewards(chores, pool)[at]
      claimed_at = (demand.price * no_markup / start).clamp(no_markup, top_markup)
      chores[at].value = value_after_lesson(chores[at].value, 10, claimed_at, usual_markup(chores))
    }
  }

  starting_rewards(chores, pool)
}

test "starting values settle in proportion to what the house asks for each chore" {
  plants = Demand { every_days: 3, price: 60 }
  dishes = Demand { every_days: 1, price: 300 }
  drains = Demand { every_days: 30, price: 2400 }

  // They ask for 12,000 a month in all, so each should start at about half of its price.
  demands = [plants, dishes, drains]
  for at, start in after_a_year(demands, 6000) {
    expect (2 * start - demands[at].price).abs() <= demands[at].price / 20
  }
}

test "a chore doesn't end up dearer just by coming round more often" {
  demands = [Demand { every_days: 1, price: 200 }, Demand { every_days: 30, price: 200 }]
  for start in after_a_year(demands, 3100) { expect 98 <= start <= 102 }
}

test "a chore that went slowly starts higher next time, and a quick one lower" with scenarios {
  with_server(() => {
    (sam, ann) = (steward(), housemate("ann"))
    add_chore("plants", effort: 3, every_days: 7)
    add_chore("drains", effort: 3, every_days: 7)
    pass(15h)

    // Ann's second claim of the plants is late, but her first shows what they were worth to her.
    for action in ["claim", "drop"] {
      expect act(ann, job_for(ann, "plants"), action).int_at("starting_reward") == 1000
    }

    pass(24h)
    for name in ["drains", "plants"] { finish(ann, sam, name) }

    // The values are now 4.5 and 2.7, and the week's 2,000 points are divided between them.
    pass(24h * 6)
    for (name, reward) in [("drains", 1250), ("plants", 750)] {
      expect ann.get("/jobs/{job_for(ann, name)}").int_at("starting_reward") == reward
    }
  })
}

test "a chore that had to be assigned doesn't start lower next time" with scenarios {
  with_server(() => {
    (sam, ann) = (steward(), housemate("ann"))
    for name in ["plants", "drains"] {
      add_chore(name, effort: 3, every_days: 7, hours_until_urgent: 24)
    }

    // Ann takes the drains at once and never does them, so their reward never climbs.
    pass(15h)
    drains = job_for(ann, "drains")
    expect act(ann, drains, "claim").status() == 200
    pass(12h)
    finish(ann, sam, "plants")
    pass(12h)
    expect sam.get("/jobs/{drains}").text_at("held_because") == "assigned"
    expect act(sam, drains, "done").status() == 200 and act(ann, drains, "confirm").status() == 200

    // The values are now 4.5 and still 3.
    pass(24h * 6)
    expect ann.get("/jobs/{job_for(ann, "drains")}").int_at("starting_reward") == 800
  })
}

test "a job that's handed over gives a lesson from the climb at which its reward was fixed"
    with scenarios {
  worker = each("ann", "bo")
  with_new_chores(["Drains", "Plants"], (sam, ann, bo) => {
    job = job_for(ann, "Drains")
    pass(24h)
    expect act(ann, job, "claim").int_at("reward") == 900
    pass(6h)
    if worker == "bo" {
      expect offer(ann, job, "bo").status() == 200
        and act(bo, job, "accept").int_at("reward") == 900
    }

    expect act(log_in(worker), job, "done").status() == 200
    expect act(sam, job, "confirm").status() == 200

    april = sam.get("/plan?month=2027-04")
    expect april.text_at("turns.0.chore") == sam.get("/jobs/{job}").text_at("chore")
    expect [0, 1].map(at => april.int_at("turns.{at}.starting_reward")) == [540, 360]
  })
}

// Dishes from March 1 and plants from April 1, at the same effort. Ann claims the first three
// dishes 12 hours after each is posted, and reports them. It's then 13:00 on March 3.
fn three_slow_reports(ann: TestClient) -> List<Text> {
  add_for_today("Dishes", effort: 2, every_days: 1)
  add_chore("Plants", effort: 2, every_days: 1, first_day: "2027-04-01")
  var jobs = List<Text>()
  for hours_after in [3, 12, 1] {
    pass(12h)
    jobs.push(report(ann, "Dishes"))
    pass(1h * hours_after)
  }

  jobs
}

// The least and the most that April's dishes start at, and then the same for its plants.
fn april_starts(asker: TestClient) -> List<Int> {
  planned = asker.get("/plan?month=2027-04")
  [0, 1].flat_map(chore => {
    starts = List.filled_by(30, day => planned.int_at("turns.{2 * day + chore}.starting_reward"))
    [starts.sorted()[0], starts.sorted()[29]]
  })
}

test "jobs that were posted at the same old price give one lesson, in any order" with scenarios {
  (first, is_clock_set_back) = (each(0..3), each(false, true))
  with_server(() => {
    (sam, ann) = (steward(), housemate("ann"))
    jobs = three_slow_reports(ann)
    if is_clock_set_back { pass(-48h) }
    for step in 0..3 {
      expect act(sam, jobs[(first + step) % 3], "confirm").int_at("reward") == 484
      expect april_starts(sam) == [185, 186, 148, 148]
    }

    expect earned_and_pending(ann) == (1452, 0)
    pass(if is_clock_set_back { 59h } else { 11h })
    pass(12h)
    finish(ann, sam, "Dishes")
    expect april_starts(sam) == [198, 198, 135, 136]
  })
}

test "a job that was posted at an old effort doesn't stop a later one from giving a lesson"
    with scenarios {
  with_server(() => {
    (sam, ann) = (steward(), housemate("ann"))
    add_for_today("Dishes", effort: 5, every_days: 1)
    at_old_effort = report(ann, "Dishes")
    change_chore("Dishes", `{"effort":2}`)
    add_chore("Plants", effort: 2, every_days: 1, first_day: "2027-04-01")
    pass(15h)
    pass(12h)
    expect act(sam, at_old_effort, "confirm").status() == 200
    finish(ann, sam, "Dishes")
    expect april_starts(sam) == [185, 186, 148, 148]
  })
}

test "confirmations that arrive together are all paid, and give one lesson" with scenarios {
  with_server(() => {
    (sam, ann) = (steward(), housemate("ann"))
    jobs = three_slow_reports(ann)
    answers =
      simulate(only: [], () => tasks.map_index(3, i => act(sam, jobs[i], "confirm").status()))
    expect answers == [200, 200, 200] and earned_and_pending(ann) == (1452, 0)
    expect april_starts(sam) == [185, 186, 148, 148]
  })
}

test "a new effort replaces what was learned, even from a job that's confirmed later"
    with scenarios {
  is_confirmed_first = each(true, false)
  with_server(() => {
    (sam, ann) = (steward(), housemate("ann"))
    add_chore("oven", effort: 1, every_days: 31)
    add_chore("hall", effort: 1, every_days: 31)
    pass(15h)
    pass(24h)
    if is_confirmed_first { finish(ann, sam, "oven") }
    change_chore("oven", `{"effort":3}`)
    if not is_confirmed_first { finish(ann, sam, "oven") }
    expect sam.get("/plan").int_at("turns.0.starting_reward") == 7500
  })
}

type HoursWaited = Int where 0 <= it <= 23
type History = List<HoursWaited> where it.size <= 4

test "whatever a chore's history, a new effort alone sets its worth" (
  history: History,
  has_late_confirmation: Bool,
  effort: Effort,
) with scenarios {
  with_server(() => {
    (sam, ann) = (steward(), housemate("ann"))
    set_pool(1_000_000)
    first_effort = if effort == 10 { 11 } else { 10 }
    add_chore("dishes", effort: first_effort, every_days: 1)
    add_chore("hall", effort: 7, every_days: 31)
    pass(15h)
    for hours in history {
      pass(1h * hours)
      finish(ann, sam, "dishes")
      pass(1h * (24 - hours))
    }

    pass(20h)
    change_chore("dishes", json.object().put("effort", effort).finish())
    if has_late_confirmation { finish(ann, sam, "dishes") }

    // The hall has learned nothing, so the two start in the ratio of their efforts.
    planned = sam.get("/plan")
    dishes_start = planned.int_at("turns.0.starting_reward")
    hall_start = planned.int_at("turns.1.starting_reward")
    expect (dishes_start * 7 - hall_start * effort).abs() < 7 + effort
  })
}
