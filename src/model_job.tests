// The chores and jobs of the plain house in model.tests.
import json { Json }
import time { Date }

pub data Chore is Json {
  id: Text,
  every_days: Int,
  hours_until_urgent: Int,
  hours_to_finish: Int,
  first_day: Date,
  next_post: Date? = none,
}

pub fn Chore.has_turn_on(self, day: Date) -> Bool {
  day >= @first_day and (day.day_number() - @first_day.day_number()) % @every_days == 0
}

// The nearest turn to `day`, looking forward if `step` is 1 and back if it's -1.
pub fn Chore.nearest_turn(self, day: Date, step: Int) -> Date {
  var turn = day
  while not @has_turn_on(turn) { turn = Date.from_day_number(turn.day_number() + step) }
  turn
}

pub type Status = open | held | reported | confirmed | withdrawn

// A job as the server shows it.
pub data Shown is Json {
  id: Text,
  chore: Text,
  status: Status,
  starting_reward: Int,
  reward: Int,
  worker: Text?,
  offered_to: Text?,
  offered_reward: Int?,
}

pub data Job {
  id: Text,
  chore: Chore,
  start: Int,
  posted_on: Date,
  assign_at: Moment,
  since: Moment,  // when it was last put on the board, taken from it or sent back
  status: Status = :open,
  worker: Text? = none,
  offered_to: Text? = none,
  done_on: Date? = none,
  waited: Duration = 0s,
  promised: Map<Text, Int> = Map(),  // what each member was told when they first took it
  assignees: List<Text> = [],
}

pub fn Job.is_live(self) -> Bool { @status is :open | :held | :reported }

pub fn Job.reward(self) -> Int {
  @promised.get(@worker else return 0) else panic("they took it")
}

// The model only knows to within a few seconds when each of the server's timers ran.
const slack = 1m

// Whether this is what the member should get by claiming it now.
pub fn Job.is_right_reward(self, member: Str, reward: Int, now: Moment) -> Bool {
  if @promised.get(member) is some(promised) { return reward == promised }
  waited = @waited + (now - @since)
  @reward_after(waited - slack) <= reward <= @reward_after(waited + slack)
}

fn Job.reward_after(self, waited: Duration) -> Int {
  thousandths = (2000 * waited.seconds() / (3600 * @chore.hours_until_urgent)).clamp(0, 2000)
  @start + max(@start, 1) * thousandths / 1000
}

pub fn Job.claim_for(edit self, member: Str, reward: Int, now: Moment) {
  expect @is_right_reward(member, reward, now)
  @give_to(member, reward, now)
}

pub fn Job.assign_to(edit self, member: Str, reward: Int, now: Moment) {
  expect reward == (@promised.get(member) else @reward_after(1h * @chore.hours_until_urgent))
  @give_to(member, reward, now)
  @assignees.push(member)
}

fn Job.give_to(edit self, member: Str, reward: Int, now: Moment) {
  @promised[member] = reward
  @waited += now - @since
  @worker = member
  @hold(now)
}

pub fn Job.hold(edit self, now: Moment) {
  @status = :held
  @since = now
}

pub fn Job.is_late(self, now: Moment) -> Bool { now >= @since + 1h * @chore.hours_to_finish }

pub fn Job.drop(edit self, now: Moment) {
  @status = :open
  @worker = none
  @offered_to = none
  @since = now
}

// Rules 1 and 2 hold the housemate to any reward that they had before.
pub fn Job.offered_reward(self) -> Int? { @promised.get(try @offered_to) else @reward() }

// Its time runs on, and it pays what the board has been showing.
pub fn Job.hand_over(edit self, member: Str, reward: Int) {
  expect reward == @offered_reward()
  @promised[member] = reward
  @worker = member
  @offered_to = none
}

pub type Action = claims | drops | offers | accepts | reports | confirms | sends_back

// The status that the server should answer with.
pub fn Job.answer(self, action: Action, member: Str) -> Int {
  is_own = @worker == member
  match (action, @status) {
    (:claims, :open) => 200
    (:drops | :offers | :reports, :held) => if is_own { 200 } else { 403 }
    (:accepts, :held) if @offered_to == member => 200
    (:confirms | :sends_back, :reported) => if is_own { 403 } else { 200 }
    else => 409
  }
}
