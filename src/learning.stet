// Learning what each chore is worth from how far its reward had to climb. A chore's value begins at
// the steward's guess, and a confirmed job can move it in two ways.
//
// A lesson: a chore that needs a higher markup than is usual in the house gains value, and one that
// goes for a lower markup loses some. The values settle when every chore goes about as quickly as
// the rest.
//
// Catching up: an assigned job only shows that the house asks more than its top reward, and not how
// much more. So a chore with a run of assigned jobs also rises toward the dearest.
//
// The claims on `house.confirm` say what these do together.
import ./chore { Chore, Effort, Value, max_value }
import ./climb { Markup, no_markup, top_markup }
import ./job { Job }
import ./state { State }

// The value of the steward's guess at this chore's effort. Its scale comes from the other chores,
// so that nothing learned about this one carries over.
pub fn guessed_value(state: State, id: Str, effort: Effort) -> Value {
  others = state.chores.all().to_list().filter(row => row.0 != id).map(row => row.1)
  first_value(effort, others)
}

// Call this when a chore has been given a new effort, which replaces what was learned.
pub fn start_over(state: State, id: Str, edit chore: Chore) {
  chore.value = guessed_value(state, id, chore.terms.effort)
  chore.assigned_in_a_row = 0
}

// Moves a chore's value for a job that has just been confirmed.
pub fn learn_from(edit state: State, id: Str, job: Job, worker: Str) {
  var chore = state.chores.get(job.chore) else return

  // A job that was priced before the steward's latest guess says nothing about that guess.
  if job.terms.effort != chore.terms.effort { return }

  // Only the worker's own first price counts, so dropping a job and waiting can't raise a value.
  climbed = job.first_price_of(worker).markup
  chores = state.chores.all().values()

  var value = chore.value
  if gives_a_lesson(chore, id) {
    value = value_after_lesson(chore.value, chore.terms.effort, climbed, usual_markup(chores))
    chore.newest_at_last_lesson = chore.newest?.job
  }

  if job.times_assigned.is_empty() {
    chore.assigned_in_a_row = 0
  } else {
    // An assigned job never lowers a value. It wasn't a quick one, even if it was held for too long
    // to climb.
    value = max(value, chore.value)

    chore.assigned_in_a_row += 1
    if caught_up_value(chore, climbed, chores) is some(caught_up) { value = max(value, caught_up) }
  }

  chore.value = value
  state.chores.put(job.chore, chore)
}

// Jobs that were posted before the last lesson were priced without it, and would only repeat it.
fn gives_a_lesson(chore: Chore, job_id: Str) -> Bool {
  not (chore.newest_at_last_lesson is some(newest) and job_id <= newest)
}

// How far the values have risen above the steward's guesses, averaged over all turns. Catching up
// can take this far past the top markup.
fn average_markup(chores: [Chore]) -> Int {
  if chores.is_empty() { return no_markup }
  values = chores.sum(chore => chore.value * turns_in_a_million_days(chore))
  guesses = chores.sum(chore => chore.terms.effort * turns_in_a_million_days(chore))
  max(values / guesses, no_markup)
}

fn turns_in_a_million_days(chore: Chore) -> Int { 1_000_000 / chore.terms.every_days }

// Puts a new guess on the same scale as the values that have been learned for the other chores.
fn first_value(effort: Effort, others: [Chore]) -> Value {
  min(effort * average_markup(others), max_value)
}

// The markup that leaves a value as it is. Slow claims raise this until it matches them, so a house
// that's slow at everything doesn't keep inflating its daily chores at the cost of its monthly
// ones.
fn usual_markup(chores: [Chore]) -> Markup { min(average_markup(chores), top_markup) }

// Moves a value halfway to what one claim says that it should be.
fn value_after_lesson(value: Value, effort: Effort, claimed_at: Markup, usual: Markup) -> Value {
  claim if claimed_at <= usual { result <= value }
  claim if claimed_at >= usual { result >= value }

  // One odd claim can't wreck a chore's value.
  claim 2 * value / 3 <= result <= 2 * value

  // Stopping at a tenth of the guess lets a chore recover soon after its one fan moves out.
  least = min(value, effort * no_markup / 10)
  (value * (usual + claimed_at) / (2 * usual)).clamp(least, max_value)
}

// What a chore is worth at least, given its run of assigned jobs, the last of which had `climbed`
// on the board. Returns none if the run is too short to tell.
fn caught_up_value(chore: Chore, climbed: Markup, chores: [Chore]) -> Value? {
  claim if chore.assigned_in_a_row >= 3 and climbed == top_markup {
    every other in chores {
      result is some(value) and is_level_or_above(value, chore.terms.effort, other)
    }
  }

  // It never lowers a value, or takes it past the dearest.
  claim if result is some(value) { value >= chore.value }
  claim if result is some(value) and value != chore.value {
    any other in chores {
      value * other.terms.effort <= other.value * chore.terms.effort
    }
  }

  // Neither one assignment nor time in someone's hands raises it.
  claim if chore.assigned_in_a_row < 2 { result is none }
  claim if result is some(value) and climbed == no_markup { value == chore.value }

  if chore.assigned_in_a_row < 2 { return none }
  dearest = try chores.map(other => other.value * chore.terms.effort / other.terms.effort).max()

  // Doubling first gets a chore that's only a little too cheap claimed, before it can overshoot.
  most = if chore.assigned_in_a_row == 2 { min(2 * chore.value, max_value) } else { max_value }
  gap = dearest.clamp(chore.value, most) - chore.value
  chore.value + gap * (climbed - no_markup) / (top_markup - no_markup)
}

// This value is as much for its effort as the other chore's, apart from rounding, or can't be more.
pub spec fn is_level_or_above(value: Int, effort: Int, other: Chore) -> Bool {
  value == max_value or (value + 1) * other.terms.effort > other.value * effort
}
