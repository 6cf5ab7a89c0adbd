fn hour(count: Int) -> Moment { Moment.epoch() + 1h * count }

// It starts at 100 points, and climbs by 10 an hour to 300.
fn drains() -> Job {
  Job(
    "drains",
    Terms { name: "drains", effort: 1, every_days: 7, hours_until_urgent: 20 },
    100,
    hour(0),
  )
}

test "a reward climbs until it's claimed, and then stays" {
  var job = drains()
  expect job.offer_to("ann", hour(2)).reward == 120
  job.claim_for("ann", hour(3))
  expect job.offer_to("ann", hour(15)).reward == 130
  expect job.claim_for("bo", hour(4)) fails error.Error { status: 409, .. }
}

test "a dropped job climbs on from where it stopped, but not for whoever dropped it" {
  var job = drains()
  job.claim_for("ann", hour(3))
  job.drop_by("ann", hour(10))
  expect job.offer_to("bo", hour(10)).reward == 130
  expect job.offer_to("bo", hour(12)).reward == 150

  // Passing it through a friend's hands doesn't help.
  job.claim_for("bo", hour(12))
  job.drop_by("bo", hour(12))
  job.claim_for("ann", hour(19))
  expect job.offer_to("ann", hour(19)).reward == 130
}

test "only its holder can drop a job" {
  var job = drains()
  expect job.drop_by("ann", hour(1)) fails error.Error { status: 409, .. }
  job.claim_for("ann", hour(1))
  expect job.drop_by("bo", hour(1)) fails error.Error { status: 403, .. }
}

test "a clock that's set back doesn't take a reward below its start" {
  expect drains().offer_to("ann", hour(-5)).reward == 100
}
