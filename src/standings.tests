// Figures are for Sam, Ann and Bo, in that order.
import server/scenarios { day }
import ./scenes {
  column, housemate, log_in, mark_away, move_out, pass, remove_chore, steward, with_drains_done,
}

test "fair shares divide what was earned, and shares still divide the pool" with scenarios {
  with_drains_done(() => {
    expect column("2027-03", "share") == [300, 300, 300]
    expect column("2027-03", "balance") == [-300, 1500, -300]
    expect column("2027-03", "fair_share") == [600, 600, 600]
    expect column("2027-04", "fair_share") == [0, 0, 0]
  })
}

test "fair shares go by days at home" with scenarios {
  with_drains_done(() => {
    mark_away(["sam"], "2027-03-17", "2027-03-31")
    expect column("2027-03", "fair_share") == [369, 716, 715]
    expect column("2027-03", "standing") == [-369, 1084, -715]
  })
}

test "with nobody at home, a fair share is the member's own earnings" with scenarios {
  with_drains_done(() => {
    mark_away(["sam", "ann", "bo"], "2027-03-01", "2027-03-31")
    expect steward().get("/balances").int_at("pool") == 0
    expect column("2027-03", "fair_share") == [0, 1800, 0]
    expect column("2027-03", "standing") == [0, 0, 0]
  })
}

test "standings are carried into every later month" with scenarios {
  with_drains_done(() => {
    expect column("2027-03", "brought_forward") == [0, 0, 0]
    expect column("2027-03", "standing") == [-600, 1200, -600]
    expect column("2027-03", "carried_forward") == [-600, 1200, -600]
    for month in ["2027-04", "9999-12"] {
      expect column(month, "brought_forward") == [-600, 1200, -600]
      own = log_in("ann").get("/me/balance?month={month}")
      for figure in [
        "share", "balance", "fair_share", "brought_forward", "standing", "carried_forward",
      ] {
        expect own.int_at(figure) == column(month, figure)[1]
      }
    }

    pass(day * 30)
    _ = housemate("cy")
    expect column("2027-04", "brought_forward") == [-600, 1200, -600, 0]
  })
}

test "a leaver's standing is divided among those who stay" with scenarios {
  with_drains_done(() => {
    pass(day * 15)
    move_out("bo")
    expect column("2027-03", "fair_share") == [716, 715, 369]
    expect column("2027-03", "standing") == [-716, 1085, -369]
    expect column("2027-03", "carried_forward") == [-901, 901, 0]
    expect column("2027-04", "brought_forward") == [-901, 901]
  })
}

test "someone who leaves on the 1st is listed for what they bring forward" with scenarios {
  // Nothing is earned in April, or in the months up to July 1.
  (days_later, month, next) = each((30, "2027-04", "2027-05"), (121, "2027-07", "2027-08"))
  with_drains_done(() => {
    pass(day * days_later)
    move_out("bo")
    expect column("2027-03", "carried_forward") == [-600, 1200, -600]
    expect column(month, "days_at_home")[2] == 0
    expect column(month, "brought_forward") == [-600, 1200, -600]
    expect column(month, "carried_forward") == [-900, 900, 0]
    for later in [next, "9999-12"] { expect column(later, "brought_forward") == [-900, 900] }
  })
}

// Ann has done the Drains, and no more are posted. It's then 09:00 on March 2.
fn with_no_more_chores(scene: fn()) {
  with_drains_done(() => {
    remove_chore("Drains")
    scene()
  })
}

test "a newcomer takes no part of a leaver's standing" with scenarios {
  are_others_away = each(false, true)
  with_no_more_chores(() => {
    if are_others_away { mark_away(["sam", "ann"], "2027-04-01", "2027-04-30") }
    pass(day * 30)
    move_out("bo")
    if are_others_away { pass(day * 29) }
    _ = housemate("cy")
    expect column("2027-04", "brought_forward") == [-600, 1200, -600, 0]
    expect column("2027-04", "carried_forward") == [-900, 900, 0, 0]
  })
}

test "a newcomer takes no part of a cleared member's standing" with scenarios {
  with_no_more_chores(() => {
    pass(day * 30)
    _ = housemate("cy")
    pass(day * 30)
    expect scenes.close("2027-03").status() == 200
    expect scenes.close("2027-04", ["bo"]).status() == 200
    expect column("2027-04", "carried_forward") == [-900, 900, 0, 0]
  })
}

test "if everyone moved in that month, they all take a part of a leaver's standing" with scenarios {
  with_no_more_chores(() => {
    pass(day * 15)
    move_out("bo")
    _ = housemate("cy")
    expect column("2027-03", "carried_forward") == [-725, 1075, 0, -350]
  })
}

test "work from before the house opened changes nobody's standing" with scenarios {
  scenes.with_day_old_drains(() => {
    pass(day * -2)
    scenes.finish(log_in("ann"), log_in("bo"), "Drains")
    expect column("2027-02", "earned") == [900] and column("2027-02", "carried_forward") == [0]
    expect column("2027-03", "standing") == [0, 0, 0]
  })
}
