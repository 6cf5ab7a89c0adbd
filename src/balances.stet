// The routes for the monthly pool and the balances.
import error
import json { Json }
import server/http { Request, Response, SignedIn, Staff }
import server/verbs { Verbs }
import ./calendar { WhichMonth }
import ./figures { Balance }
import ./house
import ./ledger { Statement }
import ./points { Pool }
import ./state { database }

pub fn add_routes(edit router: http.Router<Text>) {
  router.write("PUT /pool", set_pool)
  router.read("GET /balances", show_all)
  router.read("GET /me/balance", show_own)
}

data NewPool is Json { points: Pool }

fn set_pool(steward: Staff<Text>, request: Request, new: NewPool) -> Response {
  database.write(request, steward, (state, tx) => {
    month = calendar.of_house().day_of(tx.now).year_month()
    state.pools.put(month.first_day(), new.points)
    house.reprice_todays_jobs(edit state, tx.now)
    http.empty(204)
  })
}

fn show_all(_: Staff<Text>, request: Request, which: WhichMonth) -> Statement {
  (month, now) = (which.or_current(), calendar.now_at(Clock.now()))
  database.read(request, state => ledger.statement(state, month, now))
}

fn show_own(caller: SignedIn<Text>, request: Request, which: WhichMonth) -> Balance {
  (month, now) = (which.or_current(), calendar.now_at(Clock.now()))
  statement = database.read(request, state => ledger.statement(state, month, now))
  statement.balances.first_where(balance => balance.member == caller.id) else fail error.not_found()
}
