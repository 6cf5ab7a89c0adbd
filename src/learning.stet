// Learning what each chore is worth from how far its reward had to climb.
//
// A chore that needs a higher markup than is usual in the house gains value, and one that goes for
// a lower markup loses some. The values settle when every chore goes about as quickly as the rest.
//
// An assigned job only shows that the house asks more than its top reward, and not how much more.
// So a chore that keeps being assigned also catches up with the dearest.
import ./chore { Chore, Effort, Value, max_value }
import ./climb { Markup, no_markup, top_markup }

// How far the values have risen above the steward's guesses, averaged over all turns. Slow claims
// raise this until it matches them, so a house that's slow at everything doesn't keep inflating its
// daily chores at the cost of its monthly ones.
pub fn usual_markup(chores: [Chore]) -> Markup { min(average_markup(chores), top_markup) }

// Catching up can take this far past the top.
fn average_markup(chores: [Chore]) -> Int {
  if chores.is_empty() { return no_markup }
  values = chores.sum(chore => chore.value * turns_in_a_million_days(chore))
  guesses = chores.sum(chore => chore.terms.effort * turns_in_a_million_days(chore))
  max(values / guesses, no_markup)
}

fn turns_in_a_million_days(chore: Chore) -> Int { 1_000_000 / chore.terms.every_days }

// Puts a new guess on the same scale as the values that have been learned for the other chores.
pub fn first_value(effort: Effort, others: [Chore]) -> Value {
  min(effort * average_markup(others), max_value)
}

// Moves a value halfway to what one claim says that it should be.
pub fn learn(value: Value, effort: Effort, claimed_at: Markup, usual: Markup) -> Value {
  claim if claimed_at <= usual { result <= value }
  claim if claimed_at >= usual { result >= value }

  // One odd claim can't wreck a chore's value.
  claim 2 * value / 3 <= result <= 2 * value

  // Stopping at a tenth of the guess lets a chore recover soon after its one fan moves out.
  least = min(value, effort * no_markup / 10)
  (value * (usual + claimed_at) / (2 * usual)).clamp(least, max_value)
}

// What a chore is worth at least, given its run of assigned jobs, the last of which had `climbed`
// on the board.
pub fn catch_up(chore: Chore, climbed: Markup, chores: [Chore]) -> Value {
  claim if chore.assigned_in_a_row >= 3 and climbed == top_markup {
    every other in chores { is_level_or_above(result, chore.terms.effort, other) }
  }

  // It never lowers a value, or takes it past the dearest.
  claim result >= chore.value
  claim result == chore.value or any other in chores {
    result * other.terms.effort <= other.value * chore.terms.effort
  }

  // Neither one assignment nor time in someone's hands raises it.
  claim if chore.assigned_in_a_row < 2 or climbed == no_markup { result == chore.value }

  if chore.assigned_in_a_row < 2 { return chore.value }
  dearest = chores.map(other => other.value * chore.terms.effort / other.terms.effort).max()
    else return chore.value

  // Doubling first gets a chore that's only a little too cheap claimed, before it can overshoot.
  most = if chore.assigned_in_a_row == 2 { min(2 * chore.value, max_value) } else { max_value }
  gap = dearest.clamp(chore.value, most) - chore.value
  chore.value + gap * (climbed - no_markup) / (top_markup - no_markup)
}

// This value is as much for its effort as the other chore's, apart from rounding, or can't be more.
pub spec fn is_level_or_above(value: Int, effort: Int, other: Chore) -> Bool {
  value == max_value or (value + 1) * other.terms.effort > other.value * effort
}
