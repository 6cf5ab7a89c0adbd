fn hour(count: Int) -> Moment { Moment.epoch() + 1h * count }

// It starts at 100 points, and climbs by 10 an hour to 300.
fn drains() -> Job {
  Job(
    "drains",
    Terms { name: "drains", effort: 1, every_days: 7, hours_until_urgent: 20 },
    100,
    hour(0),
  )
}

test "a reward climbs until it's claimed, and then stays" {
  var job = drains()
  expect job.price_for("ann", hour(2)).reward == 120
  job.claim_for("ann", hour(3))
  expect job.price_for("ann", hour(15)).reward == 130
  expect job.claim_for("bo", hour(4)) fails error.Error { status: 409, .. }
}

test "a dropped job climbs on from where it stopped, but not for whoever dropped it" {
  var job = drains()
  job.claim_for("ann", hour(3))
  job.drop_by("ann", hour(10))
  expect job.price_for("bo", hour(10)).reward == 130
  expect job.price_for("bo", hour(12)).reward == 150

  // Passing it through a friend's hands doesn't help.
  job.claim_for("bo", hour(12))
  job.drop_by("bo", hour(12))
  job.claim_for("ann", hour(19))
  expect job.price_for("ann", hour(19)).reward == 130
}

test "only its holder can drop a job" {
  var job = drains()
  expect job.drop_by("ann", hour(1)) fails error.Error { status: 409, .. }
  job.claim_for("ann", hour(1))
  expect job.drop_by("bo", hour(1)) fails error.Error { status: 403, .. }
}

test "an offer can't be accepted once the holder's time has run out" {
  var job = drains()
  job.claim_for("ann", hour(1))
  job.offer_handover("ann", "bo")
  expect job.accept_handover("bo", hour(25)) fails error.Error { status: 409, .. }
  job.accept_handover("bo", hour(25) - 1ms)
  expect job.deadline() == hour(25)
}

test "a clock that's set back doesn't take a reward below its start" {
  expect drains().price_for("ann", hour(-5)).reward == 100
}

const today = Date { year: 2027, month: 3, day: 1 }

type Member = ann | bo | cy
type Action = claims | is_assigned | drops | reports | confirms | sends_back
type HoursLater = Int where -3 <= it <= 12
data Step { member: Member, action: Action, hours_later: HoursLater }

// This keeps its own account of what each member was told, and doesn't look at the job's.
test "whatever happens to a job, it pays what its worker was last told, and no more than at any drop" (
  steps: List<Step>,
) {
  var job = drains(), now = hour(0), told = Map<Text, List<Int>>(), payments = 0
  for step in steps {
    member = step.member.name
    now += 1h * step.hours_later
    shown = job.price_for(member, now).reward
    {
      match step.action {
        :claims => {
          job.claim_for(member, now)
          told.get_or_insert(member, []).push(shown)
        }
        :is_assigned => {
          job.assign_to(member, now)
          reward = if told.has(member) { shown } else { 300 }
          told.get_or_insert(member, []).push(reward)
        }
        :drops => job.drop_by(member, now)
        :reports => job.report_done(member, today)
        :sends_back => job.send_back(member, now)
        :confirms => {
          payment = job.confirm(member)
          rewards = told.get(payment.member) else panic("the worker never claimed it")
          payments += 1
          expect payments == 1 and payment.member != member
          expect rewards.last() == some(payment.reward)
            and rewards.all(reward => payment.reward <= reward)
        }
      }
    } catch error.Error { status: 403 | 409, .. } {}
  }
}
