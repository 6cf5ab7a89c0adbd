import time { Date }
import ./trial { claimed_by_ann, first_day, house, is_allowed, move_out, save }
import ../state { Resident }

test "everyone who has lived here stays on record" {
  newcomer = Resident { name: "cy", moved_in: Date { ..first_day, day: 2 } }
  expect is_allowed(house(), "cy", state => state.residents.put("cy", newcomer))
  expect not is_allowed(house(), "ann", state => state.residents.put("bo", newcomer))
  expect not is_allowed(house(), "ann", state => state.residents.remove("bo"))

  leaver = Resident { name: "bo", moved_in: first_day, moved_out: first_day }
  expect is_allowed(house(), "ann", state => state.residents.put("bo", leaver))
  var before = house()
  before.residents.put("bo", leaver)
  returned = Resident { ..leaver, moved_out: none }
  expect not is_allowed(before, "ann", state => state.residents.put("bo", returned))
}

test "only someone who lives here takes or confirms a job" {
  var before = house()
  move_out(edit before, "cy")
  name = each("bo", "cy", "a stranger", "")

  var taken = claimed_by_ann(1h), done = claimed_by_ann(1h)
  taken.release(Moment.epoch())
  before.jobs.put("job", taken)
  taken.claim_for(name, Moment.epoch())
  expect is_allowed(before, name, state => state.jobs.put("job", taken)) == (name == "bo")

  done.report_done("ann", first_day)
  before.jobs.put("job", done)
  _ = done.confirm(name)
  expect is_allowed(before, name, state => save(edit state, done, "ann", 104)) == (name == "bo")
}
