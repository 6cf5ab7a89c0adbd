// A chore that keeps having to be assigned catches up with the others.
import json { Json }
import server/scenarios { TestClient }
import ./scenes { Listed, act, add_chore, change_chore, housemate, log_in, pass, steward }

data Turn is Json { chore: Text, starting_reward: Int }
data Plan is Json { turns: List<Turn> }

// Sam, Ann and Bo, with Dishes and Drains at the same effort.
type House {
  clients: List<(Text, TestClient)> = [],  // by id, with Sam first and Ann second
  is_drains_confirmed_first: Bool = false,
  half_days: Int = 0,
  drains_assigned: Int = 0,
}

// Both chores begin on March 2, and this ends 12 hours before that.
fn House.new(dishes_every_days: Int) -> House {
  for name in ["ann", "bo"] { _ = housemate(name) }
  for (name, every_days) in [("Dishes", dishes_every_days), ("Drains", 30)] {
    add_chore(name, effort: 5, every_days: every_days)
  }

  pass(3h)
  House {}
}

// Ann claims the jobs that she wants. Each job that's taken is reported and confirmed at once.
fn House.live_half_a_day(edit self, is_wanted: fn(Listed) -> Bool) {
  pass(12h)
  if @half_days % 28 == 0 {  // Sessions don't last for months.
    @clients = ["sam", "ann", "bo"].map(name => {
      client = log_in(name)
      (scenes.id_of(client, name), client)
    })
  }

  @half_days += 1
  (anns_id, ann) = @clients[1]
  board = scenes.board(ann)
  for job in if @is_drains_confirmed_first { board.reversed() } else { board } {
    if job.worker is none {
      if not is_wanted(job) { continue }
      expect act(ann, job.id, "claim").status() == 200
    } else if job.name == "Drains" {
      @drains_assigned += 1
    }

    // This puts the worker first, and then a housemate.
    by_turn = @clients.sorted_by(((id, _)) => id != (job.worker else anns_id))
    expect act(by_turn[0].1, job.id, "done").status() == 200
    expect act(by_turn[1].1, job.id, "confirm").status() == 200
  }
}

// What Dishes and Drains start at, in the plan for a month that has both.
fn House.starts(self) -> (Int, Int) {
  sam = @clients[0].1
  plan = json.try_decode<Plan>(sam.get("/plan?month=2027-06").body) else panic("that's not a plan")
  starts = ["Dishes", "Drains"].map(name => {
    id = scenes.chore_id(sam, name)
    plan.turns.first_where(turn => turn.chore == id)?.starting_reward else panic("it has a turn")
  })

  (starts[0], starts[1])
}

fn are_level(starts: (Int, Int)) -> Bool {
  100 * min(starts.0, starts.1) >= 85 * max(starts.0, starts.1)
}

fn House.live_until_three_drains_are_assigned(edit self, is_wanted: fn(Listed) -> Bool) {
  while @drains_assigned < 3 { @live_half_a_day(is_wanted) }
}

const half_days_in_a_year = 2 * 366

test "chores that are always assigned end up level, whatever their spacing and order"
    with scenarios {
  (dishes_every_days, is_drains_confirmed_first) = each((1, false), (30, false), (30, true))
  scenes.with_server(() => {
    var house = House { ..House(dishes_every_days), is_drains_confirmed_first }
    house.live_until_three_drains_are_assigned(_ => false)
    for _ in 0..half_days_in_a_year {
      expect are_level(house.starts())
      house.live_half_a_day(_ => false)
    }
  })
}

// A job has waited 36 hours when its reward is two and a half times its start.
fn is_dishes_after_36_hours(job: Listed) -> Bool {
  job.name == "Dishes" and job.reward >= 5 * job.starting_reward / 2
}

test "one that's always assigned passes one that's claimed slowly" with scenarios {
  scenes.with_server(() => {
    var house = House(dishes_every_days: 1)
    house.live_until_three_drains_are_assigned(is_dishes_after_36_hours)
    for _ in 0..half_days_in_a_year {
      (dishes, drains) = house.starts()
      expect drains > dishes
      house.live_half_a_day(is_dishes_after_36_hours)
    }
  })
}

test "they end up level in a house that stops claiming" with scenarios {
  scenes.with_server(() => {
    var house = House(dishes_every_days: 1)
    for _ in 0..2 * 30 { house.live_half_a_day(_ => true) }
    house.live_until_three_drains_are_assigned(_ => false)
    expect are_level(house.starts())
  })
}

test "a new effort ends a run of assignments" with scenarios {
  scenes.with_server(() => {
    // The Plants go at once, so a new guess is worth less for its effort than the Dishes are.
    var house = House(dishes_every_days: 1)
    add_chore("Plants", effort: 5, every_days: 1)
    house.live_until_three_drains_are_assigned(job => job.name == "Plants")
    expect are_level(house.starts())

    for body in [`{"effort":6}`, `{"effort":5}`] { change_chore("Drains", body) }
    while house.drains_assigned < 4 { house.live_half_a_day(job => job.name == "Plants") }
    expect not are_level(house.starts())
  })
}

test "a new guess is on the scale of chores that have caught up" with scenarios {
  scenes.with_server(() => {
    // The Drains rise for a year, and then the Dishes catch up with them.
    var house = House(dishes_every_days: 1)
    for _ in 0..half_days_in_a_year { house.live_half_a_day(is_dishes_after_36_hours) }
    for _ in 0..2 * 14 { house.live_half_a_day(_ => false) }
    expect are_level(house.starts())

    change_chore("Drains", `{"effort":10}`)
    (dishes_start, drains_start) = house.starts()
    expect are_level((2 * dishes_start, drains_start))
  })
}

// A store's journal, as the version before catching up wrote it in a scene. Nobody claimed the
// daily Dishes or the Drains from March 2 until June 9.
const stuck: [u8] = embed "old_houses/stuck.journal"

test "and in one that an earlier version left stuck" with scenarios {
  scenes.with_old_house(stuck, 24h * 100, () => {
    var house = House {}
    house.live_half_a_day(_ => false)
    expect house.starts() == (329, 135)
    house.live_until_three_drains_are_assigned(_ => false)
    expect are_level(house.starts())
  })
}
