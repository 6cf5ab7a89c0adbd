// These tests break each rule in `State.rules` on purpose. The routes never do, so nothing else
// would notice if a rule were weakened or removed.

const first_day = Date { year: 2027, month: 3, day: 1 }

fn house() -> State {
  var state = State {}
  for name in ["ann", "bo"] {
    state.residents.put(name, Resident { name, moved_in: first_day })
  }

  state
}

// Returns whether the rules let `user_id` make this edit.
fn is_allowed(before: State, user_id: Str, make_edit: fn(edit State)) -> Bool {
  var after = copy before, tx = saved_state.fake_tx(user_id, Moment.epoch())
  make_edit(edit after)
  saved_state.run_rules(before, after, edit tx)
  tx.broken_rule is none
}

test "everyone who has lived here stays on record" {
  newcomer = Resident { name: "cy", moved_in: Date { ..first_day, day: 2 } }
  expect is_allowed(house(), "cy", state => state.residents.put("cy", newcomer))
  expect not is_allowed(house(), "ann", state => state.residents.put("bo", newcomer))
  expect not is_allowed(house(), "ann", state => state.residents.remove("bo"))
}
