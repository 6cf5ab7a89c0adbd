// A chore, the days on which it comes round, and what each of those turns starts at.
import json { Json }
import time { Date, YearMonth }
import ./calendar
import ./points { Pool }

pub type Name = Text
  where not it.is_blank() and it.char_count() <= 200, "must have 1 to 200 characters"

pub type Effort = Int where 1 <= it <= 100
pub type Days = Int where 1 <= it <= 366
pub type Hours = Int where 1 <= it <= 366 * 24

// What the steward decides about a chore. `effort` is a first guess at its worth, next to the
// other chores' efforts.
pub data Terms is Json {
  name: Name,
  effort: Effort,
  every_days: Days,
  hours_until_urgent: Hours = 48,
  hours_to_finish: Hours = 24,
}

pub fn Terms.time_until_urgent(self) -> Duration { 1h * @hours_until_urgent }

// What one turn is worth, in thousandths of an effort. Only the ratios between values affect
// rewards.
pub type Value = Int where 100 <= it <= max_value

pub const max_value = 10_000_000

// A job, and the house's day when it was posted.
pub data Posting { job: Text, day: Date }

pub data Chore {
  terms: Terms,
  first_day: Date,
  value: Value,

  // This is none while the chore waits for its newest job to be reported.
  next_post: Moment? = none,

  // The day that `next_post` was last set for. A new time zone or a corrected clock can take the
  // house's date back, so that moment alone doesn't say which turn is meant.
  scheduled_for: Date? = none,

  newest: Posting? = none,

  // The id of the job that was newest at the chore's last lesson. Ids sort in the order of
  // posting, even if the clock is set back.
  newest_at_last_lesson: Text? = none,

  // Its run: how many assigned jobs have been confirmed since one that wasn't assigned.
  assigned_in_a_row: Int = 0,
}

pub fn Chore.schedule(edit self, turn: Date) {
  @scheduled_for = turn
  @next_post = calendar.of_house().start_of(turn)
}

// Schedules the first turn after `day`, but never one that the newest job has already covered, as
// it may have if the house's date has gone back.
pub fn Chore.schedule_after(edit self, day: Date) {
  claim @scheduled_for is some(turn)
    and is_uncovered_turn(old self, turn, day)
    and every other: Date {
      if other < turn { not is_uncovered_turn(old self, other, day) }
    }

  @schedule(@turn_after(max(day, @newest?.day else day)))
}

fn Chore.has_turn_on(self, day: Date) -> Bool {
  day >= @first_day and time.days_between(@first_day, day) % @terms.every_days == 0
}

// The latest turn on or before `day`, or the first turn if that's still to come.
pub fn Chore.current_turn(self, day: Date) -> Date {
  elapsed = max(time.days_between(@first_day, day), 0)
  calendar.days_after(@first_day, elapsed - elapsed % @terms.every_days)
}

pub fn Chore.turn_after(self, day: Date) -> Date {
  if day < @first_day { return @first_day }
  calendar.days_after(@current_turn(day), @terms.every_days)
}

pub data PlannedTurn { chore: Text, day: Date, value: Value, starting_reward: Int = 0 }

// The claims' own account of the schedule. It shares no helper with `has_turn_on`.
spec fn is_due(chore: Chore, day: Date) -> Bool {
  elapsed = time.epoch_day(day) - time.epoch_day(chore.first_day)
  elapsed >= 0 and elapsed % chore.terms.every_days == 0
}

spec fn is_uncovered_turn(chore: Chore, turn: Date, after: Date) -> Bool {
  is_due(chore, turn) and turn > after and not (chore.newest is some(newest) and turn <= newest.day)
}

// A turn for each chore on each of these days that it's due, at its value, and no others.
spec fn are_all_turns(turns: [PlannedTurn], chores: [(Text, Chore)], days: [Date]) -> Bool {
  outline(turns) == days.flat_map(day => due_on(chores, day))
}

spec fn outline(turns: [PlannedTurn]) -> [(Text, Date, Int)] {
  turns.map(turn => (turn.chore, turn.day, Int(turn.value)))
}

spec fn due_on(chores: [(Text, Chore)], day: Date) -> [(Text, Date, Int)] {
  chores
    .filter(((_, chore)) => is_due(chore, day))
    .map(((id, chore)) => (id, day, Int(chore.value)))
}

// Rescales the chores' values, so that all of the month's turns together start at the pool.
pub fn plan(chores: [(Text, Chore)], month: YearMonth, pool: Pool) -> List<PlannedTurn> {
  claim are_all_turns(result, chores, calendar.days_of(month))
  claim result.is_empty() or result.sum(turn => turn.starting_reward) == pool
  claim every turn in result {
    points.is_proportional(turn.starting_reward, pool, turn.value, result.sum(other => other.value))
  }

  turns = turns_in(chores, month)
  if turns.is_empty() { return [] }
  rewards =
    points.divide(pool, turns.map(turn => Int(turn.value))) else panic("every value is above 0")
  List.filled_by(turns.size, at => PlannedTurn { ..turns[at], starting_reward: rewards[at] })
}

fn turns_in(chores: [(Text, Chore)], month: YearMonth) -> List<PlannedTurn> {
  claim are_all_turns(result, chores, calendar.days_of(month))

  days = calendar.days_of(month)
  var turns = List<PlannedTurn>()
  for done, day in days {
    invariant are_all_turns(turns, chores, days[..done])

    for at, (id, chore) in chores {
      invariant outline(turns)
        == days[..done].flat_map(earlier => due_on(chores, earlier)) + due_on(chores[..at], day)

      if chore.has_turn_on(day) {
        turns.push(PlannedTurn { chore: id, day, value: chore.value })
      }
    }
  }

  turns
}
