// How a reward climbs while its job waits on the board.
import ./points

// A reward in thousandths of where it started.
pub type Markup = Int where no_markup <= it <= top_markup

pub const no_markup = 1000
pub const top_markup = 3000

pub type StartingReward = Int where 0 <= it <= points.max_pool
pub type Reward = Int where 0 <= it <= 3 * points.max_pool

// What a job pays whoever takes it. `markup` is how far the job had climbed on the board, even if
// the reward is an assignee's.
pub data Price { reward: Reward, markup: Markup }

pub fn top_reward(start: StartingReward) -> Reward { max(3 * start, 2) }

// The reward climbs evenly to three times its start, which it reaches after `climb_time`.
pub fn price_after(start: StartingReward, waited: Duration, climb_time: Duration) -> Price {
  require waited >= 0s, climb_time > 0s
  claim start <= result.reward <= max(3 * start, 2)
  claim if waited == 0s { result.reward == start }
  claim if waited >= climb_time { result.reward == max(3 * start, 2) }

  rise = (top_markup - no_markup) * min(waited, climb_time).micros() / climb_time.micros()

  // A small pool can round a start down to 0, and that has to climb too.
  Price { reward: start + max(start, 1) * rise / no_markup, markup: no_markup + rise }
}

pub proof fn waiting_never_lowers_a_reward(
  start: StartingReward,
  shorter: Duration,
  longer: Duration,
  climb_time: Duration,
) {
  require 0s <= shorter <= longer, climb_time > 0s
  claim price_after(start, shorter, climb_time).reward
    <= price_after(start, longer, climb_time).reward
}

expect price_after(100, 12h, 48h) == Price { reward: 150, markup: 1500 }
expect price_after(100, 500h, 48h) == Price { reward: 300, markup: 3000 }
expect price_after(0, 24h, 48h).reward == 1
expect price_after(points.max_pool, 24h * 366, 24h * 366).reward == 3_000_000_000
