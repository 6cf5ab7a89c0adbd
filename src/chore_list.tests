import server/scenarios
import ./scenes { housemate, steward, with_server }

test "the steward's chores start tomorrow, and share the pool" with scenarios {
  with_server(() => {
    (sam, ann) = (steward(), housemate("ann"))
    drains = `{"name":"drains","effort":8,"every_days":30}`
    expect ann.post("/chores", drains).status() == 403
    expect sam.post("/chores", drains).text_at("first_day") == "2027-03-02"
    expect ann.get("/plan").int_at("turns.0.starting_reward") == 10_000

    plants = `{"name":"plants","effort":1,"every_days":7,"first_day":"2027-03-20"}`
    expect sam.post("/chores", plants).status() == 201
    expect ann.get("/chores").int_at("chores.size") == 2
    planned = ann.get("/plan")
    expect planned.int_at("turns.size") == 3
    expect planned.int_at("turns.0.starting_reward") == 8000
    expect planned.int_at("turns.2.starting_reward") == 1000
    expect planned.text_at("turns.2.day") == "2027-03-27"
  })
}

test "a chore with bad terms is refused" with scenarios {
  with_server(() => {
    sam = steward()
    bodies = [
      `{"name":" ","effort":1,"every_days":1}`,
      `{"name":"a","effort":0,"every_days":1}`,
      `{"name":"a","effort":1,"every_days":0}`,
      `{"name":"a","effort":1,"every_days":1,"hours_until_urgent":0}`,
      `{"name":"a","effort":1,"every_days":1,"hours_until_urgnet":5}`,
      `{"name":"a","effort":1,"every_days":1,"first_day":"2027-02-28"}`,
      `{"name":"a","effort":1,"every_days":1,"first_day":"9999-12-31"}`,
    ]
    for body in bodies { expect sam.post("/chores", body).status() == 400 }
  })
}
