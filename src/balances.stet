// The routes for the monthly pool, the balances and closing a month.
import error
import format
import json { Json }
import time { YearMonth }
import server/http { Request, Response, SignedIn, Staff }
import server/verbs { Verbs }
import ./calendar { WhichMonth }
import ./closing
import ./figures { Balance }
import ./house
import ./ledger { Statement }
import ./points { Pool }
import ./state { database }

pub fn add_routes(edit router: http.Router<Text>) {
  router.write("PUT /pool", set_pool)
  router.read("GET /balances", show_all)
  router.read("GET /me/balance", show_own)
  router.write("POST /months/:month/close", close_month)
}

data NewPool is Json { points: Pool }

fn set_pool(steward: Staff<Text>, request: Request, new: NewPool) -> Response {
  database.write(request, steward, (state, tx) => {
    month = state.day_to_record(calendar.of_house().day_of(tx.now)).year_month()
    state.pools.put(month.first_day(), new.points)
    house.reprice_todays_jobs(edit state, tx.now)
    http.empty(204)
  })
}

fn show_all(_: Staff<Text>, request: Request, which: WhichMonth) -> Statement {
  (month, now) = (which.or_current(), calendar.now_at(Clock.now()))
  database.read(request, state => ledger.statement(state, month, now))
}

data OwnBalance is Json { row: format.Flat<Balance>, closed: Bool }

fn show_own(caller: SignedIn<Text>, request: Request, which: WhichMonth) -> OwnBalance {
  (month, now) = (which.or_current(), calendar.now_at(Clock.now()))
  statement = database.read(request, state => ledger.statement(state, month, now))
  own = statement.balances.first_where(balance => balance.member == caller.id)
    else fail error.not_found()
  OwnBalance { row: format.Flat(own), closed: statement.closed }
}

data Closing is Json { clear: List<Text> = [] }

// `month` is a Str because the library answers 404, and not 400, for a path that doesn't fit.
fn close_month(
  steward: Staff<Text>,
  request: Request,
  month: Str,
  body: http.Body,
  form: http.Later<Closing>,
) -> Response {
  ended = YearMonth.parse(month) else fail error.bad_request("a month is written like 2027-03")
  cleared = if body.bytes.is_empty() { Set<Text>() } else { Set.of(form.read().clear) }
  database.write(request, steward, (state, tx) => {
    now = calendar.now_at(tx.now)
    closing.close_month(edit state, ended, cleared, now)
    http.json_of(200, ledger.statement(state, ended, now))
  })
}
