// One turn of a chore, from when it's posted. Only this module can change a job.
//
// A job's price is what it pays whoever takes it. An offer is always a holder's, to hand it over.
import error
import time { Date }
import server/store
import ./chore { Terms }
import ./climb { Price, Reward, StartingReward }

pub type HoldReason = claimed | assigned | sent_back | handed_over

// `offered_to` is the housemate who may take the job over. That offer ends with the hold.
pub data Hold { member: Text, finish_by: Moment, reason: HoldReason, offered_to: Text? = none }

pub data Report { member: Text, done_on: Date }
pub data Payment { member: Text, done_on: Date, reward: Reward, confirmed_by: Text }

pub type Status =
  | open(since: Moment)
  | held(Hold)
  | reported(Report)
  | confirmed(Payment)
  | withdrawn

pub fn Status.word(self) -> Str {
  match self {
    :open(_) => "open"
    :held(_) => "held"
    :reported(_) => "reported"
    :confirmed(_) => "confirmed"
    :withdrawn => "withdrawn"
  }
}

// An offer to a housemate can come and go while the rest of a status stays as it is.
pub fn Status.without_offer(self) -> Status {
  if self is :held(hold) { :held(Hold { ..hold, offered_to: none }) } else { self }
}

pub type Job {
  pub readonly chore: Text,
  pub readonly terms: Terms,  // as they were when it was posted
  pub readonly starting_reward: StartingReward,
  pub readonly posted_at: Moment,
  pub readonly status: Status,

  // The price at which each member first took it. They get the same if they take it again.
  pub readonly first_prices: Map<Text, Price> = Map(),

  // How often it has been assigned to each member.
  pub readonly times_assigned: Map<Text, Int> = Map(),

  // When to give it to someone, if it's open then.
  assign_at: Moment,

  // Its time on the board before it was last taken. Time in someone's hands doesn't count, so
  // nobody can sit on a job to raise what a friend can claim it for.
  waited_earlier: Wait = 0s,
}
  claim if @status is :held(hold) { @first_prices.has(hold.member) }
  claim if @status is :reported(report) { @first_prices.has(report.member) }
  claim if @status is :confirmed(payment) {
    @first_prices.get(payment.member)?.reward == some(payment.reward)
      and payment.confirmed_by != payment.member
  }
  claim every method { keeps_first_prices(old self, self) }
  claim every method { pays_new_assignee_the_top(old self, self) }

type Wait = Duration where it >= 0s

pub Job is store.Row {
  removed = ["drops"]
  first_prices as "accepted"
}

pub Job is Equal

spec fn keeps_first_prices(earlier: Job, later: Job) -> Bool {
  every member, price in earlier.first_prices { later.first_prices.get(member) == some(price) }
}

spec fn pays_new_assignee_the_top(earlier: Job, later: Job) -> Bool {
  :held(hold) = later.status else return true
  if hold.reason is not :assigned or earlier.first_prices.has(hold.member) { return true }
  later.first_prices.get(hold.member)?.reward == max(3 * later.starting_reward, 2)
}

pub fn Job.new(chore: Str, terms: Terms, starting_reward: StartingReward, now: Moment) -> Job {
  assign_at = now + terms.time_until_urgent()
  Job { chore, terms, starting_reward, posted_at: now, status: :open(now), assign_at }
}

pub fn Job.worker(self) -> Text? {
  match @status {
    :open(_) | :withdrawn => none
    :held(hold) => hold.member
    :reported(report) => report.member
    :confirmed(payment) => payment.member
  }
}

pub fn Job.offered_to(self) -> Text? {
  if @status is :held(hold) { hold.offered_to } else { none }
}

pub fn Job.done_on(self) -> Date? {
  match @status {
    :open(_) | :held(_) | :withdrawn => none
    :reported(report) => report.done_on
    :confirmed(payment) => payment.done_on
  }
}

pub fn Job.first_price_of(self, worker: Str) -> Price {
  @first_prices.get(worker) else panic("a job's worker has a first price")
}

pub fn Job.is_live(self) -> Bool { @status is :open(_) | :held(_) | :reported(_) }

pub fn Job.is_still_to_do(self) -> Bool { @status is :open(_) | :held(_) }

fn Job.waited(self, now: Moment) -> Wait {
  // `now` is before `since` only if the machine's clock has been set back.
  if @status is :open(since) and now > since {
    @waited_earlier + (now - since)
  } else {
    @waited_earlier
  }
}

// What this member would earn by claiming the job now.
pub fn Job.price_for(self, member: Str, now: Moment) -> Price {
  claim match @first_prices.get(member) {
    some(first) => result == first
    none => @starting_reward <= result.reward <= max(3 * @starting_reward, 2)
  }

  @first_prices.get(member)
    else climb.price_after(@starting_reward, @waited(now), @terms.time_until_urgent())
}

// A new assignee gets the top reward, however long others have held the job.
fn Job.assignment_price(self, member: Str, now: Moment) -> Price {
  @first_prices.get(member)
    else Price { ..@price_for(member, now), reward: climb.top_reward(@starting_reward) }
}

// Gives it a new start, if it's open and nobody has ever taken it.
pub fn Job.reprice_if_untaken(edit self, starting_reward: StartingReward) {
  claim identical(self, Job { ..old self, starting_reward: @starting_reward })

  if @status is :open(_) and @first_prices.is_empty() { @starting_reward = starting_reward }
}

pub fn Job.claim_for(edit self, member: Str, now: Moment) {
  claim succeeds == (old @status is :open(_) and now < old @assign_at)
  claim if succeeds {
    @status is :held(hold)
      and hold.member == member
      and @first_prices.get(member) == some((old self).price_for(member, now))
  }

  if @needs_assigning(now) {
    fail error.conflict("this job is urgent, and is being assigned", code: "being_assigned")
  }

  @give_to(member, :claimed, now)
}

pub fn Job.assign_to(edit self, member: Str, now: Moment) {
  @give_to(member, :assigned, now)
  @times_assigned.increment(member)
}

fn Job.give_to(edit self, member: Str, reason: HoldReason, now: Moment) {
  if @status is not :open(_) { fail error.conflict("this job isn't open", code: "not_open") }
  @first_prices[member] = if reason is :assigned {
    @assignment_price(member, now)
  } else {
    @price_for(member, now)
  }

  @waited_earlier = @waited(now)
  @status = :held(@new_hold(member, reason, now))
}

fn Job.new_hold(self, member: Str, reason: HoldReason, now: Moment) -> Hold {
  Hold { member, finish_by: now + 1h * @terms.hours_to_finish, reason }
}

// Replaces any earlier offer. With no housemate, it just withdraws that.
pub fn Job.offer_handover(edit self, member: Str, housemate: Text?) {
  hold = @check_held_by(member)
  error.check(housemate != member, "you can't offer a job to yourself")
  @status = :held(Hold { ..hold, offered_to: housemate })
}

pub fn Job.end_offer(edit self) { @status = @status.without_offer() }

// What the housemate to whom it's offered would get by accepting.
pub fn Job.handover_price(self) -> Price? {
  claim (result is none) == (@offered_to() is none)

  :held(hold) = @status else return none

  // Anyone who has had it before keeps their first reward, or they could drop a job and have a
  // friend hand it back at a higher one.
  @first_prices.get(try hold.offered_to) else @first_price_of(hold.member)
}

// The member steps into the holder's place. An offer lapses with the holder's time, even if the
// house hasn't taken the job back yet.
pub fn Job.accept_handover(edit self, member: Str, now: Moment) {
  claim succeeds
    == (old @status is :held(offered) and offered.offered_to == member and now < offered.finish_by)
  claim if succeeds { @status is :held(taken) and taken.member == member }
  claim if succeeds { @first_prices.get(member) == (old self).handover_price() }

  // Changing hands moves neither its climb nor the moment when it's urgent.
  claim identical(self, Job { ..old self, status: @status, first_prices: @first_prices })

  if @offered_to() != member or @is_out_of_time(now) {
    fail error.conflict("this job isn't on offer to you", code: "not_offered")
  }

  :held(hold) = @status else panic("only a held job is on offer")
  @first_prices[member] = @handover_price() else panic("it's on offer to this member")
  @status = :held(Hold { member, finish_by: hold.finish_by, reason: :handed_over })
}

pub fn Job.drop_by(edit self, member: Str, now: Moment) {
  _ = @check_held_by(member)
  @release(now)
}

// Puts it back on the board, if anyone is holding it.
pub fn Job.release(edit self, now: Moment) {
  if @status is :held(_) { @status = :open(now) }
}

// A job that someone has taken stays theirs, since its reward was promised.
pub fn Job.withdraw_if_open(edit self) {
  if @status is :open(_) { @status = :withdrawn }
}

// When the house has to step in, unless a member acts first.
pub fn Job.deadline(self) -> Moment? {
  match @status {
    :open(_) => @assign_at
    :held(hold) => hold.finish_by
    :reported(_) | :confirmed(_) | :withdrawn => none
  }
}

pub fn Job.is_out_of_time(self, now: Moment) -> Bool {
  @status is :held(hold) and hold.finish_by <= now
}

pub fn Job.needs_assigning(self, now: Moment) -> Bool { @status is :open(_) and @assign_at <= now }

pub fn Job.put_off_assigning(edit self, until: Moment) { @assign_at = until }

fn Job.check_held_by(self, member: Str) -> Hold {
  :held(hold) = @status else fail error.conflict("nobody is holding this job", code: "not_held")
  if hold.member != member {
    fail error.forbidden("this job is someone else's", code: "not_yours")
  }

  hold
}

pub fn Job.report_done(edit self, member: Str, today: Date) {
  _ = @check_held_by(member)
  @status = :reported(Report { member, done_on: today })
}

pub fn Job.confirm(edit self, housemate: Str) -> Payment {
  Report { member, done_on } = @report_to_judge(housemate)
  payment = Payment {
    member,
    done_on,
    reward: @first_price_of(member).reward,
    confirmed_by: housemate,
  }

  @status = :confirmed(payment)
  payment
}

// It goes back to its worker and not to the board, where the housemate could claim finished work.
pub fn Job.send_back(edit self, housemate: Str, now: Moment) {
  report = @report_to_judge(housemate)
  @status = :held(@new_hold(report.member, :sent_back, now))
}

fn Job.report_to_judge(self, housemate: Str) -> Report {
  :reported(report) =
    @status else fail error.conflict("this job isn't waiting to be confirmed", code: "not_reported")
  if report.member == housemate {
    fail error.forbidden("a housemate has to judge your work", code: "own_work")
  }

  report
}
