// The arithmetic of standings. Each list here has an item for each row of a month's balances.
import ./points

// Each member's part of all that was earned, by their days at home. If nobody has any, it's what
// they earned themselves.
pub fn fair_shares(earned: [Int], days_at_home: [Int]) -> List<Int> {
  require earned.size == days_at_home.size

  points.divide(earned.sum(), days_at_home) else copy earned
}

expect fair_shares([0, 1800, 0], [16, 31, 31]) == [369, 716, 715]
expect fair_shares([0, 1800, 0], [0, 0, 0]) == [0, 1800, 0]
expect fair_shares([], []).is_empty()
