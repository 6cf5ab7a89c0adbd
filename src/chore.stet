// A chore, the days on which it comes round, and what each of those turns starts at.
import json { Json }
import time { Date, YearMonth }
import ./calendar
import ./points { Pool }

pub type Name = Text
  where not it.is_blank() and it.char_count() <= 200, "must have 1 to 200 characters"

pub type Effort = Int where 1 <= it <= 100
pub type Days = Int where 1 <= it <= 366
pub type Hours = Int where 1 <= it <= 366 * 24

// What the steward decides about a chore. `effort` is a first guess at its worth, next to the
// other chores' efforts.
pub data Terms is Json {
  name: Name,
  effort: Effort,
  every_days: Days,
  hours_until_urgent: Hours = 48,
  hours_to_finish: Hours = 24,
}

pub fn Terms.time_until_urgent(self) -> Duration { 1h * @hours_until_urgent }

// What one turn is worth, in thousandths of an effort. Only the ratios between values affect
// rewards.
pub type Value = Int where 100 <= it <= max_value

pub const max_value = 10_000_000

// A chore has one job at a time, so it has no `next_post` while its last job is unfinished.
pub data Chore { terms: Terms, first_day: Date, value: Value, next_post: Moment? = none }

fn Chore.has_turn_on(self, day: Date) -> Bool {
  day >= @first_day and time.days_between(@first_day, day) % @terms.every_days == 0
}

// The latest turn on or before `day`, or the first turn if that's still to come.
pub fn Chore.current_turn(self, day: Date) -> Date {
  elapsed = max(time.days_between(@first_day, day), 0)
  calendar.days_after(@first_day, elapsed - elapsed % @terms.every_days)
}

pub fn Chore.turn_after(self, day: Date) -> Date {
  if day < @first_day { return @first_day }
  calendar.days_after(@current_turn(day), @terms.every_days)
}

pub data PlannedTurn { chore: Text, day: Date, value: Value, starting_reward: Int = 0 }

// Rescales the chores' values, so that all of the month's turns together start at the pool.
pub fn plan(chores: [(Text, Chore)], month: YearMonth, pool: Pool) -> List<PlannedTurn> {
  claim result.is_empty() or result.sum(turn => turn.starting_reward) == pool
  claim every turn in result {
    points.is_proportional(turn.starting_reward, pool, turn.value, result.sum(other => other.value))
  }

  turns = turns_in(chores, month)
  if turns.is_empty() { return [] }
  rewards =
    points.divide(pool, turns.map(turn => Int(turn.value))) else panic("every value is above 0")
  List.filled_by(turns.size, at => PlannedTurn { ..turns[at], starting_reward: rewards[at] })
}

fn turns_in(chores: [(Text, Chore)], month: YearMonth) -> List<PlannedTurn> {
  var turns = List<PlannedTurn>()
  for day in calendar.days_of(month) {
    for (id, chore) in chores {
      if chore.has_turn_on(day) {
        turns.push(PlannedTurn { chore: id, day, value: chore.value })
      }
    }
  }

  turns
}
