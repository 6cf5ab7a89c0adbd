import server/scenarios { kill, move_clock, start }
import ./scenes { add_chore, change_chore, housemate, pass, steward, with_server }

test "correcting the time zone doesn't post a turn twice" with scenarios {
  with_server(() => {
    (sam, ann) = (steward(), housemate("ann"))
    add_chore("gutters", effort: 1, every_days: 366)
    pass(15h)

    // It's the afternoon before the gutters' day there.
    start(["TIME_ZONE=Pacific/Honolulu"])
    scenes.finish(ann, sam, "gutters")
    pass(12h)
    expect sam.get("/jobs").int_at("jobs.size") == 1
  })
}

type DateShift = zone_goes_west | zone_goes_east | clock_goes_back

test "a turn is posted once, however and whenever the house's date shifts" with scenarios {
  (shift, shift_at) = (each(DateShift.all), each(0..8))
  (east, west) = ("Pacific/Kiritimati", "Pacific/Pago_Pago")  // They're 25 hours apart.
  scenes.with_server_in(if shift is :zone_goes_east { west } else { east }, () => {
    (sam, ann) = (steward(), housemate("ann"))
    add_chore("bins", effort: 1, every_days: 7, first_day: "2027-03-03")
    for step in 0..10 {
      pass(7h)
      if step == shift_at {
        match shift {
          :zone_goes_west => start(["TIME_ZONE={west}"])
          :zone_goes_east => start(["TIME_ZONE={east}"])
          :clock_goes_back => move_clock(-7h)
        }

        pass(0s)
      }

      if sam.get("/board").int_at("jobs.size") > 0 { scenes.finish(ann, sam, "bins") }
    }

    expect sam.get("/jobs").int_at("jobs.size") == 1
  })
}

test "a turn that was posted late isn't posted again when the clock is set back" with scenarios {
  is_respaced = each(false, true)
  with_server(() => {
    (sam, ann) = (steward(), housemate("ann"))
    add_chore("bins", effort: 1, every_days: 2)

    // The turn of March 2 passes while the server is down, so it posts that of March 4.
    kill()
    move_clock(64h)
    start([])
    pass(0s)
    move_clock(-2h)
    scenes.finish(ann, sam, "bins")
    if is_respaced { change_chore("bins", `{"every_days":1}`) }
    pass(12h)
    expect sam.get("/jobs").int_at("jobs.size") == 1
    pass(if is_respaced { 24h } else { 48h })
    expect sam.get("/jobs").int_at("jobs.size") == 2
  })
}
