// The arithmetic of standings. Each list here has an item for each row of a month's balances.
import ./points

// Each member's part of all that was earned, by their days at home. If nobody has any, it's what
// they earned themselves.
pub fn fair_shares(earned: [Int], days_at_home: [Int]) -> List<Int> {
  require earned.size == days_at_home.size
  claim result.size == earned.size and result.sum() == earned.sum()
  claim if every amount in earned { amount == 0 } {
    every part in result { part == 0 }
  }

  claim if days_at_home.sum() == 0 {
    result == earned
  } else {
    every at, part in result {
      points.is_proportional(part, earned.sum(), days_at_home[at], days_at_home.sum())
    }
  }

  points.divide(earned.sum(), days_at_home) else copy earned
}

expect fair_shares([0, 1800, 0], [16, 31, 31]) == [369, 716, 715]
expect fair_shares([0, 1800, 0], [0, 0, 0]) == [0, 1800, 0]
expect fair_shares([], []).is_empty()

// What each member carries into the next month. Those who start afresh carry 0, and the total of
// their standings is divided among the others by days at home, or equally if they have none.
// Newcomers take no part of it, unless all of those others are newcomers.
pub fn carry(
  standings: [Int],
  days_at_home: [Int],
  starts_afresh: [Bool],
  is_newcomer: [Bool],
) -> List<Int> {
  require days_at_home.size == standings.size, starts_afresh.size == standings.size
  require is_newcomer.size == standings.size
  require every days in days_at_home { days >= 0 }
  claim result.size == standings.size
  claim if standings.sum() == 0 { result.sum() == 0 }
  claim every at, carried in result {
    if starts_afresh[at] { carried == 0 }
  }

  // Nobody's standing moves unless someone has left one behind.
  claim if every at, standing in standings { standing == 0 or not starts_afresh[at] } {
    result == standings
  }

  claim every at in 0..result.size {
    every other in 0..result.size {
      if is_newcomer[at] and not (starts_afresh[at] or starts_afresh[other] or is_newcomer[other]) {
        result[at] == standings[at]
      }
    }
  }

  size = standings.size
  stayers = starts_afresh.map(is_afresh => not is_afresh)
  old_hands = List.filled_by(size, at => stayers[at] and not is_newcomer[at])
  takes_part = if old_hands.has(true) { old_hands } else { stayers }

  left_behind = List.filled_by(size, at => if starts_afresh[at] { standings[at] } else { 0 })
  by_days = List.filled_by(size, at => if takes_part[at] { days_at_home[at] } else { 0 })
  equally = List.filled_by(size, at => if takes_part[at] { 1 } else { 0 })
  weights = if by_days.sum() > 0 { by_days } else { equally }
  parts = points.divide(left_behind.sum(), weights) else return List.filled(size, 0)
  List.filled_by(size, at => standings[at] - left_behind[at] + parts[at])
}

const nobody = [false, false, false]
const the_first = [true, false, false]
const the_last = [false, false, true]

expect carry([-716, 1085, -369], [31, 31, 16], the_last, nobody) == [-901, 901, 0]
expect carry([-1, -4, 5], [31, 31, 16], the_last, nobody) == [2, -2, 0]
expect carry([0, 9, -9], [0, 31, 31], the_last, nobody) == [0, 0, 0]
expect carry([0, 9, -9], [0, 0, 31], the_last, nobody) == [-5, 5, 0]
expect carry([9, -9], [31, 31], [true, true], [false, false]) == [0, 0]
expect carry([2, 7, -9], [31, 0, 31], the_last, the_first) == [2, -2, 0]
expect carry([2, 7, -9], [20, 10, 31], the_last, [true, true, false]) == [-4, 4, 0]
