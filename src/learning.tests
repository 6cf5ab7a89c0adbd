import time { Date }
import ./chore { Days, Terms, plan }

expect value_after_lesson(6000, 5, 1000, 1500) == 5000
expect value_after_lesson(6000, 5, 1500, 1500) == 6000
expect value_after_lesson(6000, 5, 3000, 1500) == 9000
expect value_after_lesson(510, 5, 1000, 3000) == 500
expect value_after_lesson(max_value, 100, 3000, 1000) == max_value

const first_day = Date { year: 2027, month: 4, day: 1 }

// A chore that somebody takes as soon as it's worth `price`.
data Demand { every_days: Days, price: Int }

fn starting_rewards(chores: [Chore], pool: Int) -> List<Int> {
  turns =
    plan(List.filled_by(chores.size, at => ("{at}", chores[at])), first_day.year_month(), pool)
  turns.first_items(chores.size).map(turn => turn.starting_reward)
}

// The starting rewards after a year, in a house whose steward guessed that all chores are alike.
fn after_a_year(demands: [Demand], pool: Int) -> List<Int> {
  var chores = demands.map(demand => Chore {
    terms: Terms { name: "a chore", effort: 10, every_days: demand.every_days },
    first_day,
    value: first_value(10, []),
  })

  for day in 0..365 {
    for at, demand in demands {
      if day % demand.every_days != 0 { continue }
      start = starting_rewards(chores, pool)[at]
      claimed_at = (demand.price * no_markup / start).clamp(no_markup, top_markup)
      chores[at].value = value_after_lesson(chores[at].value, 10, claimed_at, usual_markup(chores))
    }
  }

  starting_rewards(chores, pool)
}

test "starting values settle in proportion to what the house asks for each chore" {
  plants = Demand { every_days: 3, price: 60 }
  dishes = Demand { every_days: 1, price: 300 }
  drains = Demand { every_days: 30, price: 2400 }

  // They ask for 12,000 a month in all, so each should start at about half of its price.
  demands = [plants, dishes, drains]
  for at, start in after_a_year(demands, 6000) {
    expect (2 * start - demands[at].price).abs() <= demands[at].price / 20
  }
}

test "a chore doesn't end up dearer just by coming round more often" {
  demands = [Demand { every_days: 1, price: 200 }, Demand { every_days: 30, price: 200 }]
  for start in after_a_year(demands, 3100) { expect 98 <= start <= 102 }
}
