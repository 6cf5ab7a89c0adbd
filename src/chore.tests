const march = YearMonth { year: 2027, month: 3 }

fn date(text: Str) -> Date { Date.parse(text) else panic("that's a date") }

fn sample(every_days: Days, first_day: Str, value: Value = 1000) -> Chore {
  Chore {
    terms: Terms { name: "a chore", effort: 1, every_days },
    first_day: date(first_day),
    value,
  }
}

test "a weekly chore keeps its weekday from month to month" {
  turns = plan([("bins", sample(7, "2027-02-23"))], march, 500)
  expect turns.map(turn => Int(turn.day.day)) == [2, 9, 16, 23, 30]
  expect turns.all(turn => turn.starting_reward == 100)
}

test "each turn's part of the pool goes by its chore's value" {
  chores: List<(Text, Chore)> = [
    ("plants", sample(1, "2027-03-29")),
    ("drains", sample(30, "2027-03-15", 7000)),
  ]
  turns = plan(chores, march, 101).map(turn => "{turn.chore} {turn.starting_reward}")
  expect turns == ["drains 71", "plants 10", "plants 10", "plants 10"]
}

expect plan([("gutters", sample(7, "2027-04-01"))], march, 100).is_empty()

test "the next turn is the first one after the work was done" {
  bins = sample(7, "2027-03-02")
  expect bins.turn_after(date("2027-03-01")) == date("2027-03-02")
  expect bins.turn_after(date(each("2027-03-02", "2027-03-08"))) == date("2027-03-09")
  expect bins.turn_after(date("2027-03-09")) == date("2027-03-16")
}

type DaysLater = Int where -400 <= it <= 4000

test "the current turn is always in its month's plan" (every_days: Days, days_later: DaysLater) {
  chore = sample(every_days, "2027-03-31")
  turn = chore.current_turn(calendar.days_after(chore.first_day, days_later))
  expect plan([("a", chore)], turn.year_month(), 100).any(planned => planned.day == turn)
}
