// Figures are for Sam, Ann and Bo, in that order.
import server/scenarios
import ./scenes { column, set_days, steward, with_drains_done }

fn mark_away(names: [Str], first_day: Str, last_day: Str) {
  for name in names {
    expect set_days(steward(), name, "away", first_day, last_day).status() == 204
  }
}

test "fair shares divide what was earned, and shares still divide the pool" with scenarios {
  with_drains_done(() => {
    expect column("2027-03", "share") == [300, 300, 300]
    expect column("2027-03", "balance") == [-300, 1500, -300]
    expect column("2027-03", "fair_share") == [600, 600, 600]
    expect column("2027-04", "fair_share") == [0, 0, 0]
  })
}

test "fair shares go by days at home" with scenarios {
  with_drains_done(() => {
    mark_away(["sam"], "2027-03-17", "2027-03-31")
    expect column("2027-03", "fair_share") == [369, 716, 715]
  })
}

test "with nobody at home, a fair share is the member's own earnings" with scenarios {
  with_drains_done(() => {
    mark_away(["sam", "ann", "bo"], "2027-03-01", "2027-03-31")
    expect steward().get("/balances").int_at("pool") == 0
    expect column("2027-03", "fair_share") == [0, 1800, 0]
  })
}
