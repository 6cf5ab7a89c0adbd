import server/scenarios { day, move_clock }
import ./scenes { housemate, id_of, set_days, steward, with_server }

test "overlapping trips merge, and coming home early shortens one" with scenarios {
  with_server(() => {
    ann = housemate("ann")
    expect set_days(ann, "ann", "away", "2027-03-29", "2027-03-30").status() == 204
    expect set_days(ann, "ann", "away", "2027-03-30", "2027-04-05").status() == 204
    expect set_days(ann, "ann", "home", "2027-04-02", "2027-04-30").status() == 204

    path = "/members/{id_of(ann, "ann")}/away"
    expect ann.get(path).json_at("days") == `["2027-03-29","2027-03-30","2027-03-31"]`
    expect ann.get("{path}?month=2027-04").json_at("days") == `["2027-04-01"]`
  })
}

test "only the steward changes past days away, or someone else's" with scenarios {
  with_server(() => {
    (ann, sam) = (housemate("ann"), steward())
    move_clock(day * 9)
    for place in ["away", "home"] {
      expect set_days(ann, "ann", place, "2027-03-10", "2027-03-10").status() == 204
      expect set_days(ann, "ann", place, "2027-03-09", "2027-03-10").status() == 403
      expect set_days(ann, "sam", place, "2027-03-20", "2027-03-21").status() == 403
      expect set_days(sam, "ann", place, "2027-03-02", "2027-03-03").status() == 204
    }
  })
}

test "days away that are backward, far off or nobody's are refused" with scenarios {
  with_server(() => {
    sam = steward()
    expect set_days(sam, "sam", "away", "2027-03-05", "2027-03-04").status() == 400
    expect set_days(sam, "sam", "away", "2027-03-05", "9999-12-31").status() == 400
    expect set_days(sam, "sam", "away", "0001-01-01", "2027-03-05").status() == 400
    stay = `{"first_day":"2027-03-05","last_day":"2027-03-05"}`
    expect sam.post("/members/nobody/away", stay).status() == 404
  })
}

test "a day away can be up to 731 days ahead" with scenarios {
  with_server(() => {
    ann = housemate("ann")
    expect set_days(ann, "ann", "away", "2029-03-01", "2029-03-01").status() == 204
    expect set_days(ann, "ann", "away", "2029-03-02", "2029-03-02").status() == 400
  })
}
