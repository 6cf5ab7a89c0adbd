// Runs the real server through months of mixed events, and compares it with model.tests after each.
import json { Json }
import random
import time { Date, YearMonth }
import server/scenarios { TestClient, checkpoint, day, kill, move_clock, power_loss, start }
import ./model { House, Person, Row }
import ./scenes { with_server_in }

const max_people = 5

type Run { house: House, clients: Map<Text, TestClient> = Map(), dice: random.Rng }

fn clock() -> Moment { Moment.from_ms(checkpoint().at) }

fn Run.new(seed: u64) -> Run {
  var run = Run { house: House { now: clock() }, dice: random.new(seed) }
  run.admit("sam", scenes.steward())
  run
}

fn Run.client(self, id: Str) -> TestClient { @clients.get(id) else panic("they've logged in") }

fn Run.steward(self) -> TestClient { @client(@house.people[0].id) }

fn Run.anyone(edit self) -> Person {
  @dice.choice(@house.current_people()) else panic("the steward never leaves")
}

fn Run.admit(edit self, name: Str, client: TestClient) {
  id = scenes.id_of(client, name)
  @clients[id] = client
  @house.people.push(Person { id, name, first_day: @house.today() })
}

fn Run.join(edit self) {
  if @house.current_people().size == max_people { return }
  name = "member{@house.people.size}"
  @admit(name, scenarios.as_user(name).with_login(scenes.join(name, scenes.invite(@steward()))))
}

fn Run.move_out(edit self) {
  leaver = @anyone()
  if leaver.name == "sam" { return }
  expect @steward().post("/members/{leaver.id}/move-out", "").status() == 204
  @house.move_out(leaver.id)
}

fn Run.mark_days(edit self, people: [Person], place: Str, first: Int, last: Int) {
  (first_day, last_day) = (@house.day_in(first), @house.day_in(last))
  stay = json.object().put("first_day", "{first_day}").put("last_day", "{last_day}").finish()
  for person in people {
    expect @steward().post("/members/{person.id}/{place}", stay).status() == 204
    edit away = @house.person(person.id).away
    for date in first_day.through(last_day) {
      if place == "away" { _ = away.add(date) } else { _ = away.swap_remove(date) }
    }
  }
}

fn Run.change_plans(edit self, place: Str) {
  (person, first) = (@anyone(), @dice.between(-6, 6))
  @mark_days([person], place, first, first + @dice.below(10))
}

fn Run.set_pool(edit self) {
  points = [7, 100, 1001, 10_000, 1_000_000_000][@dice.below(5)]
  expect @steward().put("/pool", json.object().put("points", points).finish()).status() == 204
  @house.pools.push((@house.month(), points))
}

fn Run.skip_hours(edit self, hours: Int) {
  monday = @house.today().monday()
  move_clock(1h * hours)

  // Sessions don't last for months.
  if model.day_of(clock()).monday() != monday {
    for person in @house.current_people() { @clients[person.id] = scenes.log_in(person.name) }
  }
}

fn Run.have_outage(edit self) {
  if @dice.chance(0.5) { kill() } else { power_loss() }
  move_clock(1h * @dice.below(72))
  start([])
  @skip_hours(0)
}

table Event     | weight: F64 {
  hours_pass    | 25
  outage        | 1
  joining       | 2
  moving_out    | 2
  trip          | 3
  early_return  | 1
  house_holiday | 0.5
  new_pool      | 1
}

fn Run.have_event(edit self) {
  match Event.all[@dice.weighted(Event.all.map(event => event.weight)) else panic("none is 0")] {
    :hours_pass => @skip_hours(@dice.between(1, 36))
    :outage => @have_outage()
    :joining => @join()
    :moving_out => @move_out()
    :trip => @change_plans("away")
    :early_return => @change_plans("home")
    :house_holiday => @mark_days(@house.current_people(), "away", 0, 2)
    :new_pool => @set_pool()
  }

  scenes.pass(0s)
  @house.now = clock()
}

data Statement is Json { pool: Int, balances: List<Row> }

fn Run.check_balances(self, month: YearMonth) {
  shown = json.decode<Statement>(@steward().get("/balances?month={month}").body)
  expect shown.balances == @house.balances(month)
  is_empty = shown.balances.all(row => row.days_at_home == 0)
  expect shown.pool == if is_empty { 0 } else { @house.pool(month) }
  expect shown.balances.sum(row => row.share) == shown.pool
}

test "the server agrees with a plain house through months of mixed events" with scenarios {
  set_time_limit(5m)
  seed = each(0..4)
  with_server_in(model.time_zone, () => {
    var run = Run(u64(seed))
    (opened, first_month) = (run.house.now, run.house.month())
    while run.house.now < opened + day * 100 {
      run.have_event()
      run.check_balances(run.house.month())
    }

    // Nothing that happened later may have spoiled an earlier month.
    for month in first_month.through(run.house.month()) { run.check_balances(month) }
  })
}
