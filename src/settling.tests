// Whether starting values settle on the real server, where jobs get assigned and turns are skipped.
// learning.tests asks the same of the formula alone.
import server/scenarios
import ./scenes { Listed, act, add_chore, housemate, log_in, pass, set_pool, steward, with_server }

// Somebody takes each chore as soon as it's worth its price. The steward guesses that they're
// alike.
table Demand | every_days: Int | price: Int {
  plants     | 3               | 60
  dishes     | 1               | 300
  drains     | 14              | 2400
}

fn demand_for(job: Listed) -> Demand { Demand.from_name(job.name) else panic("it was added") }

// Ann does whatever she's been assigned or finds worth doing, and Sam confirms it. Returns those
// jobs as she found them, so an assigned one is "held".
fn live_a_week(is_claiming: Bool = true) -> List<Listed> {
  (sam, ann) = (steward(), log_in("ann"))
  var done = List<Listed>()
  for _ in 0..7 * 12 {
    pass(2h)
    for job in scenes.board(ann) {
      if job.status == "open" {
        if not is_claiming or job.reward < demand_for(job).price { continue }
        expect act(ann, job.id, "claim").status() == 200
      }

      expect act(ann, job.id, "done").status() == 200
      expect act(sam, job.id, "confirm").status() == 200
      done.push(job)
    }
  }

  done
}

fn live_weeks(count: Int) -> List<Listed> {
  var done = List<Listed>()
  for _ in 0..count { done.append(live_a_week()) }
  done
}

// The average start of this chore's jobs, in thousandths of its price.
fn part_of_price(jobs: [Listed], demand: Demand) -> Int {
  own = jobs.filter(job => demand_for(job) == demand)
  1000 * own.sum(job => job.starting_reward) / (own.size * demand.price)
}

fn have_settled(jobs: [Listed]) -> Bool {
  parts = Demand.all.map(demand => part_of_price(jobs, demand))
  parts.all(part => parts.all(other => 10 * part <= 11 * other))
}

fn set_up_house(pool: Int) {
  _ = housemate("ann")
  set_pool(pool)
  scenes.mark_away(["sam"], "2027-03-01", "2027-12-31")
  for demand in Demand.all {
    add_chore(demand.name, effort: 10, every_days: demand.every_days)
  }
}

test "starting values settle at what the house asks, despite assignments and skipped turns"
    with scenarios {
  set_time_limit(5m)

  // The house asks for about 15,000 a month.
  pool = each(6000, 11_000)
  with_server(() => {
    set_up_house(pool)

    // At first the plants are far too dear, and the drains so cheap that they have to be assigned.
    early = live_weeks(4)
    expect part_of_price(early, :plants) > 5 * part_of_price(early, :drains)
    expect early.any(job => demand_for(job) is :drains and job.status == "held")

    _ = live_weeks(16)
    late = live_weeks(12)
    expect have_settled(late)

    // With the smaller pool, the dishes wait over a day and so miss turns, and in a busy month even
    // the top reward falls short of the drains' price.
    if pool == 6000 {
      expect late.count(job => demand_for(job) is :dishes) < 12 * 7 * 2 / 3
      expect late.any(job => job.status == "held")
    } else {
      expect late.all(job => job.status == "open")
    }
  })
}

test "starting values settle again after weeks in which nobody claims anything" with scenarios {
  set_time_limit(5m)
  with_server(() => {
    set_up_house(8000)
    _ = live_weeks(20)
    for _ in 0..2 { _ = live_a_week(is_claiming: false) }

    // The plants have caught up with the drains, and are far too dear again.
    expect part_of_price(live_a_week(is_claiming: false), :plants) > 2000
    _ = live_weeks(4)
    expect have_settled(live_weeks(12))
  })
}
