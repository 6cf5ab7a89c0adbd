// Points, which are whole numbers, and how to divide them without losing any.

pub const max_pool = 1_000_000_000

pub type Pool = Int where 1 <= it <= max_pool

type WholeAmount = Decimal(0)

// `part` is less than one point from the exact `total * weight / all_weights`.
pub spec fn is_proportional(part: Int, total: Int, weight: Int, all_weights: Int) -> Bool {
  (part - 1) * all_weights < total * weight < (part + 1) * all_weights
}

// Divides the total in proportion to the weights. Returns none if they're all 0. A negative total
// is divided as if it were positive.
pub fn divide(total: Int, weights: [Int]) -> List<Int>? {
  require every weight in weights { weight >= 0 }
  claim (result is none) == (weights.sum() == 0)
  claim if result is some(parts) { parts.size == weights.size and parts.sum() == total }
  claim if result is some(parts) {
    every at in 0..weights.size {
      is_proportional(parts[at], total, weights[at], weights.sum())
    }
  }

  parts = try WholeAmount.units(total).split_by_weights(weights)
  parts.map(part => part.units)
}

expect divide(100, [1, 1, 1]) == some([34, 33, 33])
expect divide(-100, [1, 1, 1]) == some([-34, -33, -33])
expect divide(10, [31, 0, 14]) == some([7, 0, 3])
expect divide(10, [0, 0]) is none
expect divide(10, []) is none
