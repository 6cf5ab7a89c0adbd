// Runs the real server through months of mixed events, and compares it with model.tests after each.
import json { Json }
import random
import sim
import time { Date, YearMonth }
import server/scenarios { TestClient, checkpoint, day, kill, move_clock, power_loss, start }
import ./model { House, Person, Row }
import ./model_job { Action, Chore, Job, Shown }
import ./scenes { with_server_in }

const max_people = 5
const max_chores = 4

type Run {
  house: House,
  clients: Map<Text, TestClient> = Map(),
  read_out: Map<YearMonth, Text> = Map(),  // the reply to each closing
  dice: random.Rng,
}

fn clock() -> Moment { Moment.from_ms(checkpoint().at) }

fn Run.new(seed: u64) -> Run {
  var run = Run { house: House { now: clock() }, dice: random.new(seed) }
  run.admit("sam", scenes.steward())
  run
}

fn Run.client(self, id: Str) -> TestClient { @clients.get(id) else panic("they've logged in") }

fn Run.steward(self) -> TestClient { @client(@house.people[0].id) }

fn Run.anyone(edit self) -> Person {
  @dice.choice(@house.current_people()) else panic("the steward never leaves")
}

fn Run.admit(edit self, name: Str, client: TestClient) {
  id = scenes.id_of(client, name)
  @clients[id] = client
  @house.people.push(Person { id, name, first_day: @house.today() })
}

fn Run.join(edit self) {
  if @house.current_people().size == max_people { return }
  name = "member{@house.people.size}"
  @admit(name, scenarios.as_user(name).with_login(scenes.join(name, scenes.invite(@steward()))))
}

fn Run.move_out(edit self) {
  leaver = @anyone()
  if leaver.name == "sam" { return }
  expect @steward().post("/members/{leaver.id}/move-out", "").status() == 204
  @house.move_out(leaver.id)
}

fn Run.mark_days(edit self, people: [Person], place: Str, first: Int, last: Int) {
  (first_day, last_day) = (@house.day_in(first), @house.day_in(last))
  stay = json.object().put("first_day", "{first_day}").put("last_day", "{last_day}").finish()
  is_closed = first_day.through(last_day).any(date => @house.closed.has(date.year_month()))
  for person in people {
    expect @steward().post("/members/{person.id}/{place}", stay).status()
      == if is_closed { 409 } else { 204 }
    if is_closed { continue }
    edit away = @house.person(person.id).away
    for date in first_day.through(last_day) {
      if place == "away" { _ = away.add(date) } else { _ = away.swap_remove(date) }
    }
  }
}

fn Run.change_plans(edit self, place: Str) {
  (person, first) = (@anyone(), @dice.between(-6, 6))
  @mark_days([person], place, first, first + @dice.below(10))
}

fn Run.set_pool(edit self) {
  points = [7, 100, 1001, 10_000, 1_000_000_000][@dice.below(5)]
  expect @steward().put("/pool", json.object().put("points", points).finish()).status() == 204
  @house.pools.push((@house.month(), points))
  @reprice_jobs()
}

// It's usually the first month that's open, and now and then one on either side of it.
fn Run.close_month(edit self) {
  offset = @house.closed.size + [0, 0, 0, -1, 1][@dice.below(5)]
  month = @house.people[0].first_day.year_month().plus_months(offset) else panic("it's in 2027")
  cleared = List.filled_by(@dice.below(3), _ => @house.people[@dice.below(@house.people.size)].id)
  reply = @steward().post("/months/{month}/close", json.object().put("clear", cleared).finish())

  (status, code) = @house.answer_to_closing(month, cleared)
  expect reply.status() == status and (status != 409 or reply.text_at("error") == code)
  if status == 200 {
    @house.closed[month] = cleared
    @read_out[month] = reply.body
  }
}

fn Run.any_terms(edit self, first_day: Date? = none) -> Text {
  terms = json.object()
    .put("name", "a chore")
    .put("effort", @dice.between(1, 9))
    .put("every_days", [1, 2, 7, 30][@dice.below(4)])
    .put("hours_until_urgent", [6, 24, 48][@dice.below(3)])
    .put("hours_to_finish", [3, 24, 72][@dice.below(3)])
  if first_day is some(date) { terms.put("first_day", "{date}").finish() } else { terms.finish() }
}

fn Run.add_chore(edit self) {
  if @house.chores.size == max_chores { return }
  starts_today = @dice.chance(0.5)
  terms = @any_terms(first_day: if starts_today { @house.today() } else { none })
  chore = json.decode<Chore>(@steward().post("/chores", terms).body)
  @house.chores.push(Chore { ..chore, next_post: @house.day_in(if starts_today { 0 } else { 1 }) })
  @reprice_jobs()
}

fn Run.change_chore(edit self) {
  if @house.chores.is_empty() { return }
  (at, terms) = (@dice.below(@house.chores.size), @any_terms())
  changed = json.decode<Chore>(@steward().patch("/chores/{@house.chores[at].id}", terms).body)
  @house.change_chore(at, changed)
  @reprice_jobs()
}

fn Run.remove_chore(edit self) {
  gone = @dice.choice(@house.chores) else return
  expect @steward().delete("/chores/{gone.id}").status() == 204
  @house.chores.retain(chore => chore.id != gone.id)
  @reprice_jobs()
}

table route(action: Action) -> Str {
  :claims     => "claim"
  :drops      => "drop"
  :offers     => "offer"
  :accepts    => "accept"
  :reports    => "done"
  :confirms   => "confirm"
  :sends_back => "send-back"
}

// Someone acts on a job. It's usually an action that they may take, and now and then any at all.
fn Run.work(edit self, action: Action) {
  is_careless = @dice.chance(0.1)
  var choices = List<(Int, Text)>()
  for at, job in @house.jobs {
    for person in @house.current_people() {
      if is_careless or job.answer(action, person.id) == 200 { choices.push((at, person.id)) }
    }
  }

  (at, member) = @dice.choice(choices.last_items(max_chores * max_people)) else return
  if action is :offers { return @offer(at, member) }
  job = @house.jobs[at]
  reply = scenes.act(@client(member), job.id, route(action))
  expect reply.status() == job.answer(action, member)
  if reply.status() == 200 { @house.act(at, action, member, reply.int_at("reward")) }
}

// It's usually to a current member, and now and then to nobody or to anyone who has lived here.
fn Run.offer(edit self, at: Int, member: Str) {
  to: Text? = match @dice.below(8) {
    0 => none
    1 => @dice.choice(@house.people)?.id
    else => @anyone().id
  }

  body = if to is some(id) { json.object().put("to", id).finish() } else { `{}` }
  reply = @client(member).post("/jobs/{@house.jobs[at].id}/{route(:offers)}", body)
  expect reply.status() == @house.offer(at, member, to)
}

fn Run.skip_hours(edit self, hours: Int) {
  monday = @house.today().monday()
  move_clock(1h * hours)

  // Sessions don't last for months.
  if model.day_of(clock()).monday() != monday {
    for person in @house.current_people() { @clients[person.id] = scenes.log_in(person.name) }
  }
}

fn Run.have_outage(edit self) {
  if @dice.chance(0.5) { kill() } else { power_loss() }
  move_clock(1h * @dice.below(72))
  start([])
  @skip_hours(0)
}

table Event     | weight: F64 {
  hours_pass    | 25
  claiming      | 12
  dropping      | 6
  offering      | 10
  accepting     | 10
  reporting     | 14
  confirming    | 12
  sending_back  | 3
  new_chore     | 3
  chore_change  | 2
  chore_removal | 0.5
  outage        | 1
  joining       | 2
  moving_out    | 2
  trip          | 3
  early_return  | 1
  house_holiday | 0.5
  new_pool      | 1
  closing       | 4
}

fn Run.have_event(edit self) {
  match Event.all[@dice.weighted(Event.all.map(event => event.weight)) else panic("none is 0")] {
    :hours_pass => @skip_hours(@dice.between(1, 36))
    :claiming => @work(:claims)
    :dropping => @work(:drops)
    :offering => @work(:offers)
    :accepting => @work(:accepts)
    :reporting => @work(:reports)
    :confirming => @work(:confirms)
    :sending_back => @work(:sends_back)
    :new_chore => @add_chore()
    :chore_change => @change_chore()
    :chore_removal => @remove_chore()
    :outage => @have_outage()
    :joining => @join()
    :moving_out => @move_out()
    :trip => @change_plans("away")
    :early_return => @change_plans("home")
    :house_holiday => @mark_days(@house.current_people(), "away", 0, 2)
    :new_pool => @set_pool()
    :closing => @close_month()
  }

  @settle()
}

fn Run.settle(edit self) {
  scenes.pass(0s)
  @house.now = clock()
}

data Turn is Json { chore: Text, day: Date, starting_reward: Int }
data Plan is Json { turns: List<Turn> }

// The server's starting reward for a turn, from a plan that has to keep rule 5. What the chores
// have learned isn't modeled.
fn Run.planned_start(self, chore: Chore, turn_day: Date) -> Int {
  month = turn_day.year_month()
  turns = json.decode<Plan>(@steward().get("/plan?month={month}").body).turns
  expect turns.sum(turn => turn.starting_reward) == @house.pool(month)
  days = month.first_day().through(month.last_day())
  expect turns.size == @house.chores.sum(other => days.count(date => other.has_turn_on(date)))
  turns.first_where(turn => turn.chore == chore.id and turn.day == turn_day)?.starting_reward
    else panic("the turn isn't in the plan")
}

// Today's untaken jobs follow each of the steward's changes to the plan.
fn Run.reprice_jobs(edit self) {
  today = @house.today()
  for at, job in copy @house.jobs {
    if job.status is not :open or job.posted_on != today or not job.promised.is_empty() { continue }
    chore = @house.chores.first_where(listed => listed.id == job.chore.id) else continue
    if chore.has_turn_on(today) { @house.jobs[at].start = @planned_start(chore, today) }
  }
}

fn Run.post_due_chores(edit self, board: [Shown]) {
  (now, today) = (@house.now, @house.today())
  for at, chore in copy @house.chores {
    if not (chore.next_post is some(next_post) and next_post <= today) { continue }
    id = board.last_where(shown => shown.chore == chore.id)?.id else panic("it wasn't posted")
    expect not @house.jobs.any(job => job.id == id)
    planned = @planned_start(chore, chore.nearest_turn(today, -1))
    assign_at = now + 1h * chore.hours_until_urgent
    @house.jobs.push(Job { id, chore, start: planned, posted_on: today, assign_at, since: now })
    @house.chores[at].next_post = none
  }
}

data Board is Json { jobs: List<Shown> }

// Has the model do what the server's timers should have done, and compares the two boards.
fn Run.check_board(edit self) {
  viewer = @anyone().id
  board = json.decode<Board>(@client(viewer).get("/board").body).jobs
  @house.take_back_jobs()
  @post_due_chores(board)
  @house = @house.after_assigning(board) else panic("an urgent job didn't go to the right member")

  live = @house.jobs.filter(job => job.is_live())
  expect board.size == live.size
  for job in live {
    shown = board.first_where(other => other.id == job.id) else panic("a job is missing")
    expect (shown.status, shown.worker, shown.offered_to, shown.starting_reward)
      == (job.status, job.worker, job.offered_to, job.start)
    expect shown.offered_reward == job.offered_reward()
    expect job.is_right_reward(job.worker else viewer, shown.reward, @house.now)
  }
}

data Statement is Json { closed: Bool, pool: Int, balances: List<Row> }

fn Run.check_balances(self, month: YearMonth) {
  body = @steward().get("/balances?month={month}").body
  if @read_out.get(month) is some(at_closing) { expect body == at_closing }
  shown = json.decode<Statement>(body)
  expect shown.closed == @house.closed.has(month)
  expect shown.balances == @house.balances(month)
  is_empty = shown.balances.all(row => row.days_at_home == 0)
  expect shown.pool == if is_empty { 0 } else { @house.pool(month) }
  expect shown.balances.sum(row => row.share) == shown.pool
  expect shown.balances.sum(row => row.standing) == 0
  expect shown.balances.sum(row => row.carried_forward) == 0
}

test "the server agrees with a plain house through months of mixed events" (seed: sim.Seed)
    with scenarios {
  set_time_limit(5m)
  with_server_in(model.time_zone, () => {
    var run = Run(u64(seed))
    (opened, first_month) = (run.house.now, run.house.month())
    for _ in 0..3 {
      run.join()
      run.add_chore()
      run.settle()
      run.check_board()
    }

    while run.house.now < opened + day * 100 {
      run.have_event()
      run.check_board()
      run.check_balances(run.house.month())
    }

    // Nothing that happened later may have spoiled an earlier month, and standings last.
    for month in first_month.through(run.house.day_in(70).year_month()) {
      run.check_balances(month)
    }

    expect run.house.jobs.count(job => job.status is :confirmed) >= 10
  })
}
